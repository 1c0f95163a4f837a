// Unfolds a network into its solved decision tree.
//
// A branch weighs the product of the chances that the walk counts, summed over the paths below it.
// Scaling a fork's weights to total one is then Bayes' rule.
import graph
import ./fraction { Fraction }
import ./network { Network, Variable }
import ./timeline
import ./tree { Branch, Node, NodeId, Tree }
import ./walk { Walk }

pub type Role =
  | choice
  | observed  // A chance that's learned in time for a choice.
  | hidden    // A chance that no choice sees.

// `variable` is a position in the network. `evidence` names the earlier observations whose
// influence from this step was reversed.
pub data Step { variable: Size, name: Text, states: List<Text>, role: Role, evidence: List<Text> }

// The tree's endings come one step after the last of `steps`.
pub data Fan { title: Text?, unit: Text?, steps: List<Step>, tree: Tree, root: NodeId }

// Every variable comes once, and what comes before a choice is exactly what it knows.
spec fn is_whole_timeline(order: [Size], variables: [Variable]) -> Bool {
  order.all(id => id < variables.size)
    and (every id in 0..variables.size { order.has(id) })
    and timeline.has_no_repeats(order)
    and timeline.never_peeks(variables, order)
    and timeline.never_lags(variables, order)
    and timeline.settles_options(variables, order)
}

// A fork is the same kind as its step's variable, and an ending comes after every step.
spec fn is_in_place(node: Node, variables: [Variable], order: [Size]) -> Bool {
  if node.kind is :ending { return node.step == order.size }

  id = order.get(node.step) else return false
  variable = variables.get(id) else return false
  variable.is_choice() == (node.kind is :choice(_))
}

// Whether a forecaster who's at this choice knows which way the other fork goes.
spec fn Fan.knows(self, source: Network, choice: NodeId, other: NodeId) -> Bool {
  chosen = @steps.get(@tree.nodes[choice].step) else return false
  event = @steps.get(@tree.nodes[other].step) else return false
  timeline.is_known_at(source.variables, chosen.variable, event.variable)
}

// Each choice on the route knows every fork before it, and none that comes after it.
spec fn Fan.never_peeks(self, source: Network, route: [NodeId]) -> Bool {
  every now, choice in route {
    if @tree.nodes[choice].kind is :choice(_) {
      every then, other in route { @knows(source, choice, other) == (then < now) }
    }
  }
}

pub fn unfold(source: Network) -> Fan {
  claim if succeeds { result.root < result.tree.nodes.size }
  claim if succeeds {
    is_whole_timeline(result.steps.map(step => step.variable), source.variables)
  }

  claim if succeeds {
    every step in result.steps {
      source.variables.get(step.variable) is some(variable)
        and step.name == variable.name
        and step.states == variable.states
    }
  }

  claim if succeeds {
    every node in result.tree.nodes {
      is_in_place(node, source.variables, result.steps.map(step => step.variable))
    }
  }

  claim if succeeds {
    every route: List<NodeId> {
      if result.tree.has_route(route) { result.never_peeks(source, route) }
    }
  }

  order = timeline.order(source.variables)
  var unfolding = Unfolding { walk: Walk(source, order), tree: Tree() }
  whole = unfolding.unfold_from(0)
  steps = List.filled_by(order.size, step => describe_step(source, order, step))
  solved = Fan {
    title: source.title,
    unit: source.unit,
    steps,
    tree: take unfolding.tree,
    root: whole.root,
  }

  prove every route: List<NodeId> {
    if solved.tree.has_route(route) { solved.never_peeks(source, route) }
  } by {
    route_never_peeks(solved, source, order, route)
  }

  solved
}

type Unfolding { walk: Walk, tree: Tree }

spec fn Unfolding.is_on_timeline(self) -> Bool {
  every node in @tree.nodes { is_in_place(node, @walk.source.variables, @walk.order) }
}

data Subtree { root: NodeId, weight: Fraction }

// The path so far has to be one that can happen, so no time goes on a dead end.
fn Unfolding.unfold_from(edit self, step: Size) -> Subtree {
  proved require @is_on_timeline()
  claim @is_on_timeline()
  claim @walk.order == old @walk.order and @walk.source == old @walk.source
  claim (old @tree.nodes).is_prefix_of(@tree.nodes)
  claim result.weight.is_positive()
  claim result.root < @tree.nodes.size and @tree.nodes[result.root].step >= step

  if step == @walk.order.size {
    cost = @walk.total_cost(@walk.source)
    return Subtree { root: @tree.add_ending(step, cost), weight: fraction.whole(1) }
  }

  var branches = List<Branch>(), weights = List<Fraction>()
  for state in @walk.open_states(step) {
    invariant every branch in branches {
      branch.next < @tree.nodes.size and @tree.nodes[branch.next].step > step
    }

    listed = @walk.enter(step, state) else continue
    rest = @unfold_from(step + 1)
    branches.push(Branch { state, next: rest.root })
    weights.push(listed.times(rest.weight))
  }

  if branches.is_empty() { panic("the walk only enters a path that can happen") }

  if @walk.source.variables[@walk.order[step]].is_choice() {
    if weights.any(weight => weight != weights[0]) {
      panic("a choice can't change the chance of what was observed before it")
    }

    // allow(slow-guard): adding a fork visits each of its branches anyway.
    return Subtree { root: @tree.add_choice(step, branches), weight: weights[0] }
  }

  // allow(slow-guard): adding a fork visits each of its branches anyway.
  Subtree { root: @tree.add_chance(step, branches, weights), weight: fraction.sum(weights) }
}

fn describe_step(source: Network, order: [Size], step: Size) -> Step {
  variable = source.variables[order[step]]
  role: Role = if variable.is_choice() {
    :choice
  } else if order[step..].any(later => source.variables[later].is_choice()) {
    :observed
  } else {
    :hidden
  }

  // An influence that runs through something already learned tells the forecaster nothing more.
  unlearned = order[step..]
  evidence = order[..step].filter(earlier => {
    graph
      .reachable([earlier], effect => {
        source.variables[effect].given().filter(cause => unlearned.has(cause))
      })
      .has(order[step])
  })

  Step {
    variable: order[step],
    name: variable.name,
    states: variable.states,
    role,
    evidence: evidence.map(earlier => source.variables[earlier].name),
  }
}

proof fn route_never_peeks(solved: Fan, source: Network, order: [Size], route: [NodeId]) {
  require solved.tree.has_route(route)
  require solved.steps.map(step => step.variable) == order,
    order.all(id => id < source.variables.size)
  require timeline.has_no_repeats(order)
  require timeline.never_peeks(source.variables, order),
    timeline.never_lags(source.variables, order)
  require every node in solved.tree.nodes { is_in_place(node, source.variables, order) }
  claim solved.never_peeks(source, route)

  nodes = solved.tree.nodes
  prove every late in 0..route.size {
    every early in 0..late { nodes[route[early]].step < nodes[route[late]].step }
  } by {
    tree.routes_run_forward(solved.tree, route, early, late)
  }

  prove every now, choice in order {
    if source.variables[choice].is_choice() {
      every then, other in order {
        timeline.is_known_at(source.variables, choice, other) == (then < now)
      }
    }
  }
}
