// Costs that follow a straight line as one number moves.
import ./fraction { Fraction }

pub data Linear { at_zero: Fraction, slope: Fraction }

pub fn through(at_zero: Fraction, at_one: Fraction) -> Linear {
  Linear { at_zero, slope: at_one.minus(at_zero) }
}

pub fn sum(costs: [Linear]) -> Linear {
  Linear {
    at_zero: fraction.sum(costs.map(cost => cost.at_zero)),
    slope: fraction.sum(costs.map(cost => cost.slope)),
  }
}

pub fn Linear.at(self, number: Fraction) -> Fraction { @at_zero.plus(@slope.times(number)) }

// The number at which a line with a lower slope meets this one.
pub fn Linear.crossing(self, other: Linear) -> Fraction {
  require other.slope.is_below(@slope)

  other.at_zero.minus(@at_zero).divided_by(@slope.minus(other.slope))
}

// Whether this costs less than the other just above `number`.
fn Linear.undercuts(self, other: Linear, number: Fraction) -> Bool {
  (own, others) = (@at(number), other.at(number))
  own.is_below(others) or (not others.is_below(own) and @slope.is_below(other.slope))
}

// `is_cheapest` marks `cost` and all that tie with it. They stay cheapest as far as `to`.
pub data Lead { cost: Linear, is_cheapest: List<Bool>, to: Fraction }

// Finds the costs that are cheapest just above `from`, and how long that lasts, up to `limit`.
pub fn lead(costs: [Linear], from: Fraction, limit: Fraction) -> Lead {
  var best = costs[0]
  for cost in costs {
    if cost.undercuts(best, from) { best = cost }
  }

  var to = limit
  for cost in costs {
    if cost.at(to).is_below(best.at(to)) { to = best.crossing(cost) }
  }

  Lead { cost: best, is_cheapest: costs.map(cost => not best.undercuts(cost, from)), to }
}
