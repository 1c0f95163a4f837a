// Exact fractions of any size, for chances and costs.
import big { Integer }
import system

// A fraction is kept in its lowest terms, so `==` compares values.
pub type Fraction { numerator: Integer, denominator: Integer }
  claim @denominator.value() > 0

pub spec fn Fraction.top(self) -> Int { @numerator.value() }
pub spec fn Fraction.bottom(self) -> Int { @denominator.value() }

// Whether this fraction equals top / bottom.
pub spec fn Fraction.is_ratio(self, top: Int, bottom: Int) -> Bool {
  @top() * bottom == top * @bottom()
}

pub spec fn Fraction.is_at_most(self, other: Fraction) -> Bool {
  @top() * other.bottom() <= other.top() * @bottom()
}

pub fn whole(number: Int) -> Fraction {
  claim result.top() == number and result.bottom() == 1

  Fraction { numerator: Integer.from_int(number), denominator: Integer.from_int(1) }
}

// The library doesn't prove its gcd, so this checks that nothing is left over.
fn divide_exactly(number: Integer, factor: Integer) -> Integer {
  claim result.value() * factor.value() == number.value()

  division = number.div_rem_floor(factor) else panic("a common factor isn't zero")
  if not division.remainder.is_zero() { panic("a common factor leaves no remainder") }
  division.quotient
}

fn in_lowest_terms(numerator: Integer, denominator: Integer) -> Fraction {
  proved require denominator.value() > 0
  claim result.is_ratio(numerator.value(), denominator.value())

  factor = numerator.magnitude.gcd(denominator.magnitude).to_integer()
  Fraction {
    numerator: divide_exactly(numerator, factor),
    denominator: divide_exactly(denominator, factor),
  }
}

pub fn Fraction.plus(self, other: Fraction) -> Fraction {
  claim result.is_ratio(
    @top() * other.bottom() + other.top() * @bottom(),
    @bottom() * other.bottom(),
  )

  in_lowest_terms(
    @numerator.mul(other.denominator).add(other.numerator.mul(@denominator)),
    @denominator.mul(other.denominator),
  )
}

pub fn Fraction.times(self, other: Fraction) -> Fraction {
  claim result.is_ratio(@top() * other.top(), @bottom() * other.bottom())

  in_lowest_terms(@numerator.mul(other.numerator), @denominator.mul(other.denominator))
}

pub fn Fraction.divided_by(self, other: Fraction) -> Fraction {
  require other.is_positive()
  claim result.is_ratio(@top() * other.bottom(), @bottom() * other.top())

  in_lowest_terms(@numerator.mul(other.denominator), @denominator.mul(other.numerator))
}

pub fn Fraction.is_positive(self) -> Bool {
  claim result == (@top() > 0)

  not @numerator.negative and not @numerator.is_zero()
}

pub fn Fraction.is_below(self, other: Fraction) -> Bool {
  claim result == not other.is_at_most(self)

  @numerator.mul(other.denominator).compare(other.numerator.mul(@denominator)) < 0
}

// The schoolbook sum of some fractions, which cancels nothing, is sum_top / sum_bottom.
pub spec fn sum_top(terms: [Fraction]) -> Int {
  last = terms.last() else return 0
  rest = terms[..terms.size - 1]
  sum_top(rest) * last.bottom() + last.top() * sum_bottom(rest)
}

pub spec fn sum_bottom(terms: [Fraction]) -> Int {
  claim result > 0

  last = terms.last() else return 1
  sum_bottom(terms[..terms.size - 1]) * last.bottom()
}

pub spec fn totals_one(terms: [Fraction]) -> Bool { sum_top(terms) == sum_bottom(terms) }

pub fn sum(terms: [Fraction]) -> Fraction {
  claim result.is_ratio(sum_top(terms), sum_bottom(terms))

  var total = whole(0)
  for at, term in terms {
    invariant total.is_ratio(sum_top(terms[..at]), sum_bottom(terms[..at]))

    total = total.plus(term)
  }

  total
}

proof fn cancel(factor: Int, left: Int, right: Int) {
  require factor > 0, left * factor == right * factor
  claim left == right
}

// Scales some weights so that they total one.
pub fn normalized(weights: [Fraction]) -> List<Fraction> {
  require sum(weights).is_positive()
  claim result.size == weights.size
  claim totals_one(result)

  total = sum(weights)
  var shares = List<Fraction>()
  for at, weight in weights {
    // The shares so far add up to the weights so far, divided by the total.
    invariant sum_top(shares) * sum_bottom(weights[..at]) * total.top()
      == sum_top(weights[..at]) * sum_bottom(shares) * total.bottom()

    shares.push(weight.divided_by(total))
  }

  proof cancel(sum_bottom(weights) * total.top(), sum_top(shares), sum_bottom(shares))
  shares
}

fn parse_digits(text: Str) -> Integer? {
  (try big.Nat.parse_decimal(text, system.no_limit)).to_integer()
}

fn power_of_ten(exponent: Size) -> Integer { Integer.from_int(10).pow(exponent) }

fn quotient(numerator: Integer, denominator: Integer) -> Fraction? {
  if denominator.negative or denominator.is_zero() { return none }
  in_lowest_terms(numerator, denominator)
}

fn parse_unsigned(text: Str) -> Fraction? {
  if text.cut('/') is (top, some(bottom)) {
    return quotient(try parse_digits(top), try parse_digits(bottom))
  }

  (units, after_point) = text.trim_suffix("%").cut('.')
  decimals = after_point else ""
  places = decimals.size + if text.ends_with("%") { 2 } else { 0 }
  quotient(try parse_digits("{units}{decimals}"), power_of_ten(places))
}

// Reads a number such as 40, -2.5, 3/10 or 12.5%.
pub fn parse(text: Str) -> Fraction? {
  magnitude = text.strip_prefix("-") else return parse_unsigned(text)
  (try parse_unsigned(magnitude)).times(whole(-1))
}

pub Fraction is Shown {
  fn text(self) -> Text {
    if @denominator.to_int() == 1 { "{@numerator}" } else { "{@numerator}/{@denominator}" }
  }
}

// Counts in units of the last place. Halves go to even, so two rounded chances still total 100%.
fn Fraction.rounded(self, places: Size) -> Integer {
  @numerator.mul(power_of_ten(places)).div_rounded(@denominator, :half_even)
    else panic("a denominator isn't zero")
}

pub fn Fraction.rounds_like(self, other: Fraction, places: Size) -> Bool {
  @rounded(places) == other.rounded(places)
}

// Writes a decimal with at most this many places. One that had to be rounded begins with ≈.
pub fn Fraction.decimal(self, places: Size) -> Text {
  rounded = @rounded(places)
  digits = rounded.magnitude.decimal().pad_start(places + 1, '0')
  point = digits.size - places
  var written = "{if rounded.negative { "-" } else { "" }}{digits[..point]}.{digits[point..]}"
  if quotient(rounded, power_of_ten(places)) != self { return "≈{written.trim_suffix(".")}" }

  while written.ends_with("0") { _ = written.pop() }
  written.trim_suffix(".")
}
