// Steps along the paths through a network that can happen.
//
// The paths are walked in the timeline's order, where evidence may come before its cause. So a
// listed chance is counted at the step where the last variable in its table gets a state. Before it
// takes a branch, the walk looks ahead at the causes of what it has passed, to see that the branch
// can happen.
import graph
import ./fraction { Fraction }
import ./network { Network }
import ./timeline

// `states` is indexed by variable, and is current for the steps that the walk has passed.
pub type Walk {
  pub readonly source: read Network,
  pub readonly order: [Size],
  counted_at: List<List<Size>>,
  ahead: List<List<Cause>>,
  states: List<Size>,
}

pub fn Walk.new(source: Network, order: [Size]) -> Walk {
  by_cause = timeline.causes_first(source.variables)
  Walk {
    source,
    order,
    counted_at: chances_by_step(source, order),
    ahead: List.filled_by(order.size, step => causes_ahead(source, order[..step + 1], by_cause)),
    states: List.filled(order.size, 0),
  }
}

pub fn Walk.open_states(self, step: Size) -> List<Size> {
  variable = @source.variables[@order[step]]
  match variable.kind {
    :choice(offered, _) => offered.at(@states)
    :chance(_) => List.filled_by(variable.states.size, state => state)
  }
}

// Takes a branch, and returns the chance that's counted there, or none if it can't happen.
pub fn Walk.enter(edit self, step: Size, state: Size) -> Fraction? {
  @states[@order[step]] = state
  listed = @listed_chance(@source, step)
  if listed.is_positive() and can_explain(@source, @ahead[step], edit @states) {
    listed
  } else {
    none
  }
}

// `numbers` is the walk's network, or one that differs from it only in its chances and amounts.
pub fn Walk.listed_chance(self, numbers: Network, step: Size) -> Fraction {
  var product = fraction.whole(1)
  for id in @counted_at[step] { product = product.times(chance_of(numbers, id, @states)) }
  product
}

// What the path costs, once it has passed every step.
pub fn Walk.total_cost(self, numbers: Network) -> Fraction {
  fraction.sum(numbers.costs.map(part => copy part.amounts.at(@states)))
}

// Lists for each step the chances whose tables can first be looked up there. `order` may leave out
// variables that don't influence the rest.
fn chances_by_step(source: Network, order: [Size]) -> List<List<Size>> {
  var counted_at = List<List<Size>>.filled(order.size, [])
  for id in order {
    variable = source.variables[id]
    if variable.is_choice() { continue }

    step = order.find_last_where(other => other == id or variable.given().has(other))
      else panic("the order has this variable")
    counted_at[step].push(id)
  }

  counted_at
}

// `counted` has the chances whose tables can first be looked up once this variable has a state.
data Cause { variable: Size, counted: List<Size> }

// The chances that haven't been passed yet but influence one that has, in the order of `by_cause`.
fn causes_ahead(source: Network, passed: [Size], by_cause: [Size]) -> List<Cause> {
  influences = graph.reachable(passed, effect => copy source.variables[effect].given())
  ahead = by_cause.filter(id => influences.has(id) and not passed.has(id))
  counted_at = chances_by_step(source, passed + ahead)
  List.filled_by(ahead.size, at => Cause {
    variable: ahead[at],
    counted: counted_at[passed.size + at],
  })
}

// Whether these causes can turn out in some way that allows the states before them. It overwrites
// their own states as it searches.
fn can_explain(source: Network, causes: [Cause], edit states: [Size]) -> Bool {
  [cause, ..] = causes else return true
  for state in 0..source.variables[cause.variable].states.size {
    states[cause.variable] = state
    is_allowed = cause.counted.all(id => chance_of(source, id, states).is_positive())
    if is_allowed and can_explain(source, causes[1..], edit states) { return true }
  }

  false
}

// What a chance's table lists for its own state, given the states of its causes.
fn chance_of(source: Network, id: Size, states: [Size]) -> read Fraction {
  :chance(chances) = source.variables[id].kind else panic("only chances are counted")
  chances.at(states)[states[id]]
}
