// Schoolbook arithmetic on ratios, which cancels nothing. Claims use it to say what a fraction is
// worth, and it never runs.
import big

pub spec data Ratio { top: Int, bottom: Int } where bottom > 0

pub spec fn whole(number: Int) -> Ratio { Ratio { top: number, bottom: 1 } }

pub spec fn Ratio.equals(self, other: Ratio) -> Bool { @top * other.bottom == other.top * @bottom }

pub spec fn Ratio.is_at_most(self, other: Ratio) -> Bool {
  @top * other.bottom <= other.top * @bottom
}

pub spec fn Ratio.plus(self, other: Ratio) -> Ratio {
  Ratio { top: @top * other.bottom + other.top * @bottom, bottom: @bottom * other.bottom }
}

pub spec fn Ratio.times(self, other: Ratio) -> Ratio {
  Ratio { top: @top * other.top, bottom: @bottom * other.bottom }
}

// The nearest whole number of units of the last place. A half goes to even.
pub spec fn Ratio.rounded(self, places: Int) -> Int {
  scaled = @top * big.power(10, places)
  below = scaled.floor_div(@bottom)
  twice_over = 2 * scaled.floor_mod(@bottom)
  if twice_over < @bottom or (twice_over == @bottom and below % 2 == 0) { below } else { below + 1 }
}

pub spec fn sum(terms: [Ratio]) -> Ratio {
  claim if terms.size > 0 and terms.all(term => term.top > 0) { result.top > 0 }

  last = terms.last() else return whole(0)
  sum(terms[..terms.size - 1]).plus(last)
}

// Adds up each chance times its value.
pub spec fn mean(chances: [Ratio], values: [Ratio]) -> Ratio {
  if chances.is_empty() or values.is_empty() { return whole(0) }

  rest = mean(chances[..chances.size - 1], values[..values.size - 1])
  rest.plus(chances[chances.size - 1].times(values[values.size - 1]))
}

// Each share is its weight, divided by the sum of the weights.
pub spec fn are_shares_of(shares: [Ratio], weights: [Ratio]) -> Bool {
  shares.size == weights.size
    and every at, share in shares { share.times(sum(weights)).equals(weights[at]) }
}

pub proof fn equals_carries(a: Ratio, b: Ratio, c: Ratio) {
  require a.equals(b), b.equals(c)
  claim a.equals(c)
}

pub proof fn add_equals(a: Ratio, b: Ratio, c: Ratio, d: Ratio) {
  require a.equals(c), b.equals(d)
  claim a.plus(b).equals(c.plus(d))
}

proof fn add_scaled(a: Ratio, b: Ratio, factor: Ratio, c: Ratio, d: Ratio) {
  require a.times(factor).equals(c), b.times(factor).equals(d)
  claim a.plus(b).times(factor).equals(c.plus(d))
}

proof fn sum_scaled(terms: [Ratio], factor: Ratio, scaled: [Ratio]) {
  require terms.size == scaled.size
  require every at, term in terms { term.times(factor).equals(scaled[at]) }
  claim sum(terms).times(factor).equals(sum(scaled))

  if terms.size > 0 {
    last = terms.size - 1
    sum_scaled(terms[..last], factor, scaled[..last])
    add_scaled(sum(terms[..last]), terms[last], factor, sum(scaled[..last]), scaled[last])
  }
}

proof fn cancel(a: Ratio, factor: Ratio) {
  require factor.top > 0, a.times(factor).equals(factor)
  claim a.equals(whole(1))
}

pub proof fn shares_total_one(shares: [Ratio], weights: [Ratio]) {
  require sum(weights).top > 0, are_shares_of(shares, weights)
  claim sum(shares).equals(whole(1))

  sum_scaled(shares, sum(weights), weights)
  cancel(sum(shares), sum(weights))
}

// A share is the same of any total that has the same value.
pub proof fn same_share(share: Ratio, total: Ratio, equal: Ratio, weight: Ratio) {
  require total.top > 0, total.equals(equal), share.times(total).equals(weight)
  claim share.times(equal).equals(weight)
  claim (share.top > 0) == (weight.top > 0)
}

pub proof fn parts_total_mean(parts: [Ratio], chances: [Ratio], values: [Ratio]) {
  require parts.size == chances.size, parts.size == values.size
  require every at, part in parts { part.equals(chances[at].times(values[at])) }
  claim sum(parts).equals(mean(chances, values))

  if parts.size > 0 {
    last = parts.size - 1
    parts_total_mean(parts[..last], chances[..last], values[..last])
    rest = mean(chances[..last], values[..last])
    add_equals(sum(parts[..last]), parts[last], rest, chances[last].times(values[last]))
  }
}

pub proof fn order_carries(a: Ratio, b: Ratio, c: Ratio) {
  require a.is_at_most(b), b.is_at_most(c)
  claim a.is_at_most(c)
}

proof fn plus_keeps_order(a: Ratio, b: Ratio, c: Ratio, d: Ratio) {
  require a.is_at_most(c), b.is_at_most(d)
  claim a.plus(b).is_at_most(c.plus(d))
}

pub proof fn mean_keeps_order(chances: [Ratio], low: [Ratio], high: [Ratio]) {
  require low.size == chances.size, high.size == chances.size
  require every at, chance in chances { chance.top > 0 and low[at].is_at_most(high[at]) }
  claim mean(chances, low).is_at_most(mean(chances, high))

  if chances.size > 0 {
    last = chances.size - 1
    mean_keeps_order(chances[..last], low[..last], high[..last])
    plus_keeps_order(
      mean(chances[..last], low[..last]),
      chances[last].times(low[last]),
      mean(chances[..last], high[..last]),
      chances[last].times(high[last]),
    )
  }
}
