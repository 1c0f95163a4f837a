// Exact fractions of any size, for chances and costs.
import big { Integer }
import system
import ./ratio { Ratio }

// A fraction is kept in its lowest terms, so `==` compares values.
pub type Fraction { numerator: Integer, denominator: Integer }
  claim @denominator.value() > 0

pub spec fn Fraction.value(self) -> Ratio {
  Ratio { top: @numerator.value(), bottom: @denominator.value() }
}

pub spec fn values(terms: [Fraction]) -> [Ratio] { terms.map(term => term.value()) }

pub spec fn Fraction.is_at_most(self, other: Fraction) -> Bool {
  @value().is_at_most(other.value())
}

pub fn whole(number: Int) -> Fraction {
  claim result.value() == ratio.whole(number)

  Fraction { numerator: Integer.from_int(number), denominator: Integer.from_int(1) }
}

// The library doesn't prove its gcd, so this checks that nothing is left over.
fn divide_exactly(number: Integer, factor: Integer) -> Integer {
  claim result.value() * factor.value() == number.value()

  division = number.div_rem_floor(factor) else panic("a common factor isn't zero")
  if not division.remainder.is_zero() { panic("a common factor leaves no remainder") }
  division.quotient
}

fn in_lowest_terms(numerator: Integer, denominator: Integer) -> Fraction {
  proved require denominator.value() > 0
  claim result.value().equals(Ratio { top: numerator.value(), bottom: denominator.value() })

  factor = numerator.magnitude.gcd(denominator.magnitude).to_integer()
  Fraction {
    numerator: divide_exactly(numerator, factor),
    denominator: divide_exactly(denominator, factor),
  }
}

pub fn Fraction.plus(self, other: Fraction) -> Fraction {
  claim result.value().equals(@value().plus(other.value()))

  in_lowest_terms(
    @numerator.mul(other.denominator).add(other.numerator.mul(@denominator)),
    @denominator.mul(other.denominator),
  )
}

pub fn Fraction.minus(self, other: Fraction) -> Fraction {
  claim result.value().plus(other.value()).equals(@value())

  in_lowest_terms(
    @numerator.mul(other.denominator).sub(other.numerator.mul(@denominator)),
    @denominator.mul(other.denominator),
  )
}

pub fn Fraction.times(self, other: Fraction) -> Fraction {
  claim result.value().equals(@value().times(other.value()))

  in_lowest_terms(@numerator.mul(other.numerator), @denominator.mul(other.denominator))
}

pub fn Fraction.divided_by(self, other: Fraction) -> Fraction {
  require other.is_positive()
  claim result.value().times(other.value()).equals(@value())

  in_lowest_terms(@numerator.mul(other.denominator), @denominator.mul(other.numerator))
}

pub fn Fraction.is_positive(self) -> Bool {
  claim result == (@value().top > 0)

  not @numerator.negative and not @numerator.is_zero()
}

pub fn Fraction.is_below(self, other: Fraction) -> Bool {
  claim result == not other.is_at_most(self)

  @numerator.mul(other.denominator).compare(other.numerator.mul(@denominator)) < 0
}

pub spec fn total_of(terms: [Fraction]) -> Ratio { ratio.sum(values(terms)) }

pub spec fn totals_one(terms: [Fraction]) -> Bool { total_of(terms).equals(ratio.whole(1)) }

pub fn sum(terms: [Fraction]) -> Fraction {
  claim result.value().equals(total_of(terms))
  claim if terms.size > 0 and terms.all(term => term.is_positive()) { result.is_positive() }

  var total = whole(0)
  for at, term in terms {
    invariant total.value().equals(total_of(terms[..at]))

    spec exact = total.value().plus(term.value())
    proof ratio.add_equals(total.value(), term.value(), total_of(terms[..at]), term.value())
    prove values(terms[..at + 1]) == values(terms[..at]) + [term.value()]
    total = total.plus(term)
    proof ratio.equals_carries(total.value(), exact, total_of(terms[..at + 1]))
  }

  total
}

// Scales some weights so that they total one.
pub fn normalized(weights: [Fraction]) -> List<Fraction> {
  require sum(weights).is_positive()
  claim result.size == weights.size
  claim totals_one(result)
  claim ratio.are_shares_of(values(result), values(weights))
  claim every at, weight in weights { result[at].is_positive() == weight.is_positive() }

  total = sum(weights)
  shares = weights.map(weight => weight.divided_by(total))
  prove every at, share in shares {
    share.value().times(total_of(weights)).equals(weights[at].value())
      and share.is_positive() == weights[at].is_positive()
  } by {
    ratio.same_share(share.value(), total.value(), total_of(weights), weights[at].value())
  }

  proof ratio.shares_total_one(values(shares), values(weights))
  shares
}

fn parse_digits(text: Str) -> Integer? {
  (try big.Nat.parse_decimal(text, system.no_limit)).to_integer()
}

fn power_of_ten(exponent: Size) -> Integer { Integer.from_int(10).pow(exponent) }

fn quotient(numerator: Integer, denominator: Integer) -> Fraction? {
  if denominator.negative or denominator.is_zero() { return none }
  in_lowest_terms(numerator, denominator)
}

fn parse_unsigned(text: Str) -> Fraction? {
  if text.cut('/') is (top, some(bottom)) {
    return quotient(try parse_digits(top), try parse_digits(bottom))
  }

  (units, after_point) = text.trim_suffix("%").cut('.')
  decimals = after_point else ""
  places = decimals.size + if text.ends_with("%") { 2 } else { 0 }
  quotient(try parse_digits("{units}{decimals}"), power_of_ten(places))
}

// Reads a number such as 40, -2.5, 3/10 or 12.5%.
pub fn parse(text: Str) -> Fraction? {
  magnitude = text.strip_prefix("-") else return parse_unsigned(text)
  (try parse_unsigned(magnitude)).times(whole(-1))
}

pub Fraction is Shown {
  fn text(self) -> Text {
    if @denominator.to_int() == 1 { "{@numerator}" } else { "{@numerator}/{@denominator}" }
  }
}

// Counts in units of the last place. Halves go to even, so two rounded chances still total 100%.
pub fn Fraction.rounded(self, places: Size) -> Integer {
  claim result.value() == @value().rounded(places)

  @numerator.mul(power_of_ten(places)).div_rounded(@denominator, :half_even)
    else panic("a denominator isn't zero")
}

pub fn Fraction.nearest_whole(self) -> Fraction {
  Fraction { numerator: @rounded(0), denominator: Integer.from_int(1) }
}

pub fn Fraction.rounds_like(self, other: Fraction, places: Size) -> Bool {
  claim result == (@value().rounded(places) == other.value().rounded(places))

  proof @rounded(places).equals_by_value(other.rounded(places))
  @rounded(places) == other.rounded(places)
}

// Writes a decimal with at most this many places. One that had to be rounded begins with ≈.
pub fn Fraction.decimal(self, places: Size) -> Text {
  // Without a ≈, rounding has lost nothing.
  claim result.starts_with("≈")
    or @value().rounded(places) * @value().bottom == @value().top * big.power(10, places)

  rounded = @rounded(places)
  digits = rounded.magnitude.decimal().pad_start(places + 1, '0')
  point = digits.size - places
  var written = "{if rounded.negative { "-" } else { "" }}{digits[..point]}.{digits[point..]}"
  if quotient(rounded, power_of_ten(places)) != self { return "≈{written.trim_suffix(".")}" }

  while written.ends_with("0") { _ = written.pop() }
  written.trim_suffix(".")
}
