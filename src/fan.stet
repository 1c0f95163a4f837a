// Unfolds a network into its solved decision tree.
//
// The paths are walked in the timeline's order, where evidence may come before its cause. So a
// listed chance is counted at the step where the last variable in its table gets a state. A branch
// weighs the product of those, summed over the paths below it, and scaling a fork's weights to
// total one is then Bayes' rule.
import graph
import ./fraction { Fraction }
import ./network { Network }
import ./timeline
import ./tree { Branch, NodeId, Tree }

pub type Role =
  | choice
  | observed  // A chance that's learned in time for a choice.
  | hidden    // A chance that no choice sees.

// `evidence` names the earlier observations whose influence from this step was reversed.
pub data Step { name: Text, states: List<Text>, role: Role, evidence: List<Text> }

// The tree's endings come one step after the last of `steps`.
pub data Fan { title: Text?, unit: Text?, steps: List<Step>, tree: Tree, root: NodeId }

pub fn unfold(source: Network) -> Fan {
  order = timeline.order(source.variables)
  var walk = Walk {
    source,
    order,
    counted_at: chances_by_step(source, order),
    states: List.filled(order.size, 0),
    tree: Tree(),
  }

  whole = walk.unfold_from(0) else panic("the chances of all the paths total one")
  steps = List.filled_by(order.size, step => describe_step(source, order, step))
  Fan { title: source.title, unit: source.unit, steps, tree: take walk.tree, root: whole.root }
}

// Lists for each step the chances whose tables can first be looked up there.
fn chances_by_step(source: Network, order: [Size]) -> List<List<Size>> {
  var counted_at = List<List<Size>>.filled(order.size, [])
  for id, variable in source.variables {
    if variable.is_choice() { continue }

    step = order.find_last_where(other => other == id or variable.given().has(other))
      else panic("the timeline has every variable")
    counted_at[step].push(id)
  }

  counted_at
}

// `states` is indexed by variable, and is current for the steps that the walk has passed.
type Walk {
  source: read Network,
  order: [Size],
  counted_at: List<List<Size>>,
  states: List<Size>,
  tree: Tree,
}

data Subtree { root: NodeId, weight: Fraction }

// Returns none if the path so far turns out to be impossible.
fn Walk.unfold_from(edit self, step: Size) -> Subtree? {
  claim if result is some(subtree) { subtree.weight.is_positive() }

  if step == @order.size {
    cost = fraction.sum(@source.costs.map(costs => copy costs.at(@states)))
    return Subtree { root: @tree.add_ending(step, cost), weight: fraction.whole(1) }
  }

  var branches = List<Branch>(), weights = List<Fraction>()
  for state in @open_states(step) {
    invariant weights.size == branches.size and weights.all(weight => weight.is_positive())

    @states[@order[step]] = state
    listed = @listed_chance(step)
    if not listed.is_positive() { continue }

    rest = @unfold_from(step + 1) else continue
    branches.push(Branch { state, next: rest.root })
    weights.push(listed.times(rest.weight))
  }

  if branches.is_empty() { return none }

  if @source.variables[@order[step]].is_choice() {
    if weights.any(weight => weight != weights[0]) {
      panic("a choice can't change the chance of what was observed before it")
    }

    // allow(slow-guard): adding a fork visits each of its branches anyway.
    return Subtree { root: @tree.add_choice(step, branches), weight: weights[0] }
  }

  // allow(slow-guard): adding a fork visits each of its branches anyway.
  Subtree { root: @tree.add_chance(step, branches, weights), weight: fraction.sum(weights) }
}

fn Walk.open_states(self, step: Size) -> List<Size> {
  variable = @source.variables[@order[step]]
  match variable.kind {
    :choice(offered, _) => offered.at(@states)
    :chance(_) => List.filled_by(variable.states.size, state => state)
  }
}

fn Walk.listed_chance(self, step: Size) -> Fraction {
  var product = fraction.whole(1)
  for id in @counted_at[step] {
    :chance(chances) = @source.variables[id].kind else panic("only chances are counted")
    product = product.times(chances.at(@states)[@states[id]])
  }

  product
}

fn describe_step(source: Network, order: [Size], step: Size) -> Step {
  variable = source.variables[order[step]]
  role: Role = if variable.is_choice() {
    :choice
  } else if order[step..].any(later => source.variables[later].is_choice()) {
    :observed
  } else {
    :hidden
  }

  // An influence that runs through something already learned tells the forecaster nothing more.
  unlearned = order[step..]
  evidence = order[..step].filter(earlier => {
    graph
      .reachable([earlier], effect => {
        source.variables[effect].given().filter(cause => unlearned.has(cause))
      })
      .has(order[step])
  })

  Step {
    name: variable.name,
    states: variable.states,
    role,
    evidence: evidence.map(earlier => source.variables[earlier].name),
  }
}
