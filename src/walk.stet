// Steps along the paths through a network that can happen.
//
// The paths are walked in the timeline's order, where evidence may come before its cause. So a
// listed chance is counted at the step where the last variable in its table gets a state. Before it
// takes a branch, the walk asks its look-ahead whether the causes to come could explain the path.
import ./fraction { Fraction }
import ./lookahead { Lookahead }
import ./network { Network }

// `states` is indexed by variable, and is current for the steps that the walk has passed.
pub type Walk {
  pub readonly source: read Network,
  pub readonly order: [Size],
  counted_at: List<List<Size>>,
  states: List<Size>,
  ahead: Lookahead,
}

pub fn Walk.new(source: Network, order: [Size]) -> Walk {
  Walk {
    source,
    order,
    counted_at: source.chances_by_step(order),
    states: List.filled(order.size, 0),
    ahead: Lookahead(source, order),
  }
}

pub fn Walk.open_states(self, step: Size) -> List<Size> {
  variable = @source.variables[@order[step]]
  match variable.kind {
    :choice(offered, _) => offered.at(@states)
    :chance(_) => List.filled_by(variable.states.size, state => state)
  }
}

// Takes a branch, and returns the chance that's counted there, or none if it can't happen.
pub fn Walk.enter(edit self, step: Size, state: Size) -> Fraction? {
  @states[@order[step]] = state
  listed = @listed_chance(@source, step)
  if listed.is_positive() and @ahead.can_explain(step, @states) { listed } else { none }
}

// `numbers` is the walk's network, or one that differs from it only in its chances and amounts.
pub fn Walk.listed_chance(self, numbers: Network, step: Size) -> Fraction {
  // Most steps count just one chance. Starting from it, and not from one, saves a multiplication
  // and its cancelling, which is about a sixth of a typical walk's time.
  [first, ..] = @counted_at[step] else return fraction.whole(1)
  var product = copy numbers.chance_at(first, @states)
  for id in @counted_at[step][1..] { product = product.times(numbers.chance_at(id, @states)) }
  product
}

// What the path costs, once it has passed every step.
pub fn Walk.total_cost(self, numbers: Network) -> Fraction {
  fraction.sum(numbers.costs.map(part => copy part.amounts.at(@states)))
}
