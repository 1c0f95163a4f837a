// Costs that follow a straight line as one number moves.
import ./fraction { Fraction }
import ./ratio { Ratio }

pub data Linear { at_zero: Fraction, slope: Fraction }

spec fn Linear.value_at(self, number: Ratio) -> Ratio {
  @at_zero.value().plus(@slope.value().times(number))
}

spec fn Linear.is_at_most(self, other: Linear, number: Ratio) -> Bool {
  @value_at(number).is_at_most(other.value_at(number))
}

// It costs no more than the other at this number, or just above it.
spec fn Linear.leads(self, other: Linear, number: Ratio) -> Bool {
  @is_at_most(other, number)
    and (not other.is_at_most(self, number) or @slope.is_at_most(other.slope))
}

pub fn through(at_zero: Fraction, at_one: Fraction) -> Linear {
  Linear { at_zero, slope: at_one.minus(at_zero) }
}

pub fn sum(costs: [Linear]) -> Linear {
  Linear {
    at_zero: fraction.sum(costs.map(cost => cost.at_zero)),
    slope: fraction.sum(costs.map(cost => cost.slope)),
  }
}

pub fn Linear.at(self, number: Fraction) -> Fraction {
  claim result.value().equals(@value_at(number.value()))

  rise = @slope.times(number)
  cost = @at_zero.plus(rise)
  proof {
    start = @at_zero.value()
    ratio.add_equals(start, rise.value(), start, @slope.value().times(number.value()))
  }

  cost
}

fn Linear.is_below(self, other: Linear, number: Fraction) -> Bool {
  claim result == not other.is_at_most(self, number.value())

  (own, others) = (@at(number), other.at(number))
  own.is_below(others)
}

// The number at which a line with a lower slope meets this one.
pub fn Linear.crossing(self, other: Linear) -> Fraction {
  require other.slope.is_below(@slope)
  claim @value_at(result.value()).equals(other.value_at(result.value()))

  (gap, closing) = (other.at_zero.minus(@at_zero), @slope.minus(other.slope))
  number = gap.divided_by(closing)
  proof meets(self, other, gap.value(), closing.value(), number.value())
  number
}

// Whether this costs less than the other just above `number`.
fn Linear.undercuts(self, other: Linear, number: Fraction) -> Bool {
  claim result == not other.leads(self, number.value())

  @is_below(other, number) or (not other.is_below(self, number) and @slope.is_below(other.slope))
}

// `is_cheapest` marks `cost` and all that tie with it. They stay cheapest as far as `to`.
pub data Lead { cost: Linear, is_cheapest: List<Bool>, to: Fraction }

// Finds the costs that are cheapest just above `from`, and how long that lasts, up to `limit`.
pub fn lead(costs: [Linear], from: Fraction, limit: Fraction) -> Lead {
  require from.is_below(limit)
  claim not result.to.is_at_most(from) and result.to.is_at_most(limit)
  claim costs.has(result.cost) and result.is_cheapest.size == costs.size

  // Ends included, nothing costs less, and what's marked costs the same. Between the ends, the rest
  // cost more.
  claim every at, cost in costs {
    every number: Ratio {
      is_right_at(result, cost, result.is_cheapest[at], from, number)
    }
  }

  var best = costs[0]
  for at, cost in costs {
    invariant costs.has(best) and every passed in costs[..at] { best.leads(passed, from.value()) }

    if cost.undercuts(best, from) {
      prove every passed in costs[..at] { cost.leads(passed, from.value()) } by {
        lead_carries(cost, best, passed, from.value())
      }

      best = cost
    }
  }

  var to = limit
  for at, cost in costs {
    invariant every passed in costs[..at] { best.is_at_most(passed, to.value()) }

    if cost.is_below(best, to) {
      spec was = to.value()
      to = best.crossing(cost)
      proof crosses_between(best, cost, from.value(), to.value(), was)
      proof ratio.order_carries(to.value(), was, limit.value())
      prove every passed in costs[..at] { best.is_at_most(passed, to.value()) } by {
        holds_between(best, passed, from.value(), to.value(), was)
      }
    }
  }

  found = Lead { cost: best, is_cheapest: costs.map(cost => not best.undercuts(cost, from)), to }
  prove every at, cost in costs {
    every number: Ratio {
      is_right_at(found, cost, found.is_cheapest[at], from, number)
    }
  } by {
    lead_lasts(found.cost, cost, from.value(), number, found.to.value())
  }

  found
}

spec fn is_right_at(
  found: Lead,
  cost: Linear,
  is_marked: Bool,
  from: Fraction,
  number: Ratio,
) -> Bool {
  if not from.value().is_at_most(number) or not number.is_at_most(found.to.value()) { return true }

  is_inside = not number.is_at_most(from.value()) and not found.to.value().is_at_most(number)
  ties = cost.is_at_most(found.cost, number)
  found.cost.is_at_most(cost, number) and if is_marked { ties } else { not (is_inside and ties) }
}

// How much more the second line costs than the first is in proportion to `base + rate * number`.
spec fn base(a: Linear, b: Linear) -> Int {
  excess(a.at_zero.value(), b.at_zero.value()) * a.slope.value().bottom * b.slope.value().bottom
}

spec fn rate(a: Linear, b: Linear) -> Int {
  excess(a.slope.value(), b.slope.value()) * a.at_zero.value().bottom * b.at_zero.value().bottom
}

spec fn excess(a: Ratio, b: Ratio) -> Int { b.top * a.bottom - a.top * b.bottom }

spec fn margin(a: Linear, b: Linear, number: Ratio) -> Int {
  base(a, b) * number.bottom + rate(a, b) * number.top
}

proof fn by_margin(a: Linear, b: Linear, number: Ratio) {
  claim a.is_at_most(b, number) == (margin(a, b, number) >= 0)
  claim b.is_at_most(a, number) == (margin(a, b, number) <= 0)
  claim a.slope.is_at_most(b.slope) == (rate(a, b) >= 0)
  claim b.slope.is_at_most(a.slope) == (rate(a, b) <= 0)

  prove excess(a.value_at(number), b.value_at(number)) == margin(a, b, number) * number.bottom
}

// Whether `total` has a sign that the sum of `a` and `b` could have, whatever their sizes.
spec fn adds_signs(total: Int, a: Int, b: Int) -> Bool {
  if a == 0 and b == 0 { return total == 0 }
  if a >= 0 and b >= 0 { return total > 0 }
  if a <= 0 and b <= 0 { return total < 0 }
  true
}

// A margin at one number is the margin at another, plus the trend between them.
proof fn margin_moves(start: Int, slope: Int, from: Ratio, to: Ratio) {
  spec before = start * from.bottom + slope * from.top
  spec after = start * to.bottom + slope * to.top
  spec trend = if from.equals(to) { 0 } else if from.is_at_most(to) { slope } else { -slope }
  claim adds_signs(after, before, trend)
}

// Two lines meet once the rate at which they're closing has used up the gap between them.
proof fn meets(a: Linear, b: Linear, gap: Ratio, closing: Ratio, number: Ratio) {
  require gap.plus(a.at_zero.value()).equals(b.at_zero.value())
  require closing.plus(b.slope.value()).equals(a.slope.value()), number.times(closing).equals(gap)
  claim a.value_at(number).equals(b.value_at(number))

  (start, rise) = (a.at_zero.value(), b.slope.value().times(number))
  ratio.equals_carries(
    a.slope.value().times(number),
    closing.plus(b.slope.value()).times(number),
    gap.plus(rise),
  )
  ratio.equals_carries(a.value_at(number), gap.plus(start).plus(rise), b.value_at(number))
}

proof fn lead_carries(a: Linear, b: Linear, c: Linear, number: Ratio) {
  require a.leads(b, number), b.leads(c, number)
  claim a.leads(c, number)
}

proof fn holds_between(a: Linear, b: Linear, from: Ratio, number: Ratio, to: Ratio) {
  require from.is_at_most(number), number.is_at_most(to), a.is_at_most(b, from), a.is_at_most(b, to)
  claim a.is_at_most(b, number)

  by_margin(a, b, from)
  by_margin(a, b, number)
  by_margin(a, b, to)
  margin_moves(base(a, b), rate(a, b), from, number)
  margin_moves(base(a, b), rate(a, b), to, number)
}

proof fn crosses_between(a: Linear, b: Linear, from: Ratio, number: Ratio, to: Ratio) {
  require a.leads(b, from), not a.is_at_most(b, to), not a.slope.is_at_most(b.slope)
  require a.value_at(number).equals(b.value_at(number))
  claim not number.is_at_most(from) and number.is_at_most(to)

  by_margin(a, b, from)
  by_margin(a, b, number)
  by_margin(a, b, to)
  margin_moves(base(a, b), rate(a, b), from, number)
}

// A line that leads at `from`, and is no higher at `to`, is never passed on the way. The other ties
// with it either all the way or at no number between.
proof fn lead_lasts(a: Linear, b: Linear, from: Ratio, number: Ratio, to: Ratio) {
  require a.leads(b, from), a.is_at_most(b, to)
  claim if from.is_at_most(number) and number.is_at_most(to) {
    a.is_at_most(b, number)
      and if b.leads(a, from) {
        b.is_at_most(a, number)
      } else {
        number.is_at_most(from) or to.is_at_most(number) or not b.is_at_most(a, number)
      }
  }

  by_margin(a, b, from)
  by_margin(a, b, number)
  by_margin(a, b, to)
  margin_moves(base(a, b), rate(a, b), from, number)
  margin_moves(base(a, b), rate(a, b), to, number)
}
