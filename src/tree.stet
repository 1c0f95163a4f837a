// A decision tree that's built backward from its endings, and works out each fork's expected cost
// as the fork is added. Identical nodes are stored once, so several branches can lead to one node.
import ./fraction { Fraction }
import ./ratio { Ratio }

// A node's position in its tree.
pub type NodeId = Size

pub data Branch { state: Size, next: NodeId }

// A fork's list has an item for each of its branches.
pub type Kind = ending | chance(chances: List<Fraction>) | choice(is_chosen: List<Bool>)

// `step` is the node's place on the timeline. `cost` is the expected total, counting what was spent
// on the way here.
pub data Node { step: Size, kind: Kind, branches: List<Branch>, cost: Fraction }

pub type Tree { pub readonly nodes: List<Node> = [], ids: Map<Node, NodeId> = Map() }
  claim every id, node in @nodes { node.branches.all(branch => branch.next < id) }
  claim every node in @nodes { is_sound(node, @nodes) }
  // A node has only one id, so none is stored twice.
  claim every id, node in @nodes { @ids.get(node) == id }
  claim every node, id in @ids { id < @nodes.size and @nodes[id] == node }

pub spec fn costs_after(branches: [Branch], nodes: [Node]) -> [Ratio] {
  require branches.all(branch => branch.next < nodes.size)

  branches.map(branch => nodes[branch.next].cost.value())
}

spec fn is_sound(node: Node, nodes: [Node]) -> Bool {
  if node.branches.any(branch => branch.next >= nodes.size) { return false }
  if node.branches.any(branch => nodes[branch.next].step <= node.step) { return false }

  match node.kind {
    :ending => node.branches.is_empty()
    :chance(chances) => {
      expected = ratio.mean(fraction.values(chances), costs_after(node.branches, nodes))
      chances.size == node.branches.size
        and chances.all(chance => chance.value().top > 0)
        and fraction.totals_one(chances)
        and node.cost.value().equals(expected)
    }
    :choice(is_chosen) => {
      if is_chosen.size != node.branches.size { return false }

      marks_just_the_cheapest = every at, option in node.branches {
        is_chosen[at] == every other in node.branches {
          nodes[option.next].cost.is_at_most(nodes[other.next].cost)
        }
      }

      costs_what_is_chosen = any at, option in node.branches {
        is_chosen[at] and node.cost == nodes[option.next].cost
      }

      marks_just_the_cheapest and costs_what_is_chosen
    }
  }
}

// Whether each of these nodes has a branch to the next.
pub spec fn Tree.has_route(self, route: [NodeId]) -> Bool {
  route.all(id => id < @nodes.size) and every at in 1..route.size {
    @nodes[route[at - 1]].branches.any(branch => branch.next == route[at])
  }
}

// No node has changed, and none is new except perhaps the one with this id.
spec fn adds_only(was: [Node], now: [Node], id: NodeId) -> Bool {
  id < now.size and was.is_prefix_of(now) and every added in was.size..now.size { added == id }
}

pub fn Tree.new() -> Tree { Tree {} }

fn Tree.share(edit self, take node: Node) -> NodeId {
  proved require is_sound(node, @nodes)
  claim adds_only(old @nodes, @nodes, result)
  claim @nodes[result] == old node

  if @ids.get(node) is some(known) { return known }

  prove every kept in @nodes + [node] { is_sound(kept, @nodes + [node]) } by {
    stays_sound(kept, @nodes, node)
  }

  id = @nodes.size
  @ids[node] = id
  @nodes.push(node)
  id
}

pub fn Tree.add_ending(edit self, step: Size, cost: Fraction) -> NodeId {
  claim adds_only(old @nodes, @nodes, result)
  claim @nodes[result] == Node { step, kind: :ending, branches: [], cost }

  @share(Node { step, kind: :ending, branches: [], cost })
}

// Each branch's chance is in proportion to its weight.
pub fn Tree.add_chance(edit self, step: Size, branches: [Branch], weights: [Fraction]) -> NodeId {
  require branches.size == weights.size, branches.all(branch => branch.next < @nodes.size)
  proved require weights.all(weight => weight.is_positive())
  proved require branches.all(branch => @nodes[branch.next].step > step)
  claim adds_only(old @nodes, @nodes, result)
  claim if branches.any(branch => branch.next != result) {
    fork = @nodes[result]
    fork.step == step
      and fork.branches == branches
      and fork.kind is :chance(shares)
      and ratio.are_shares_of(fraction.values(shares), fraction.values(weights))
  } else {
    @nodes == old @nodes
  }

  // An event that makes no difference here needs no fork.
  if branches.all(branch => branch.next == branches[0].next) { return branches[0].next }

  chances = fraction.normalized(weights)
  parts = List.filled_by(branches.size, at => chances[at].times(@nodes[branches[at].next].cost))
  cost = fraction.sum(parts)
  proof {
    shares = fraction.values(chances)
    costs = costs_after(branches, @nodes)
    ratio.parts_total_mean(fraction.values(parts), shares, costs)
    ratio.equals_carries(cost.value(), fraction.total_of(parts), ratio.mean(shares, costs))
  }

  @share(Node { step, kind: :chance(chances), branches, cost })
}

pub fn Tree.add_choice(edit self, step: Size, branches: [Branch]) -> NodeId {
  require branches.size > 0, branches.all(branch => branch.next < @nodes.size)
  proved require branches.all(branch => @nodes[branch.next].step > step)
  claim adds_only(old @nodes, @nodes, result)
  claim @nodes[result].step == step
    and @nodes[result].branches == branches
    and @nodes[result].kind is :choice(_)

  costs = branches.map(branch => @nodes[branch.next].cost)
  is_chosen = mark_cheapest(costs)
  best = is_chosen.find(true) else panic("one of the options is the cheapest")
  @share(Node { step, kind: :choice(is_chosen), branches, cost: costs[best] })
}

fn mark_cheapest(costs: [Fraction]) -> List<Bool> {
  claim result.size == costs.size
  claim every at, cost in costs {
    result[at] == every other in costs { cost.is_at_most(other) }
  }

  costs.map(cost => not costs.any(other => other.is_below(cost)))
}

pub fn Node.is_tied_at(self, branch: Size) -> Bool {
  @kind is :choice(is_chosen) and is_chosen[branch] and is_chosen.count(chosen => chosen) > 1
}

// Whether a forecaster who's at this node, and chooses well, might go along this branch.
pub fn Node.may_follow(self, branch: Size) -> Bool {
  if @kind is :choice(is_chosen) { is_chosen[branch] } else { true }
}

// Says of each node whether a cheapest plan from `root` can reach it.
pub fn Tree.reached_by_plan(self, root: NodeId) -> List<Bool> {
  var is_reached = List.filled(@nodes.size, false)
  is_reached[root] = true
  for id, node in reverse @nodes {
    for at, branch in node.branches {
      if is_reached[id] and node.may_follow(at) { is_reached[branch.next] = true }
    }
  }

  is_reached
}

proof fn stays_sound(node: Node, nodes: [Node], added: Node) {
  require is_sound(node, nodes)
  claim is_sound(node, nodes + [added])

  prove costs_after(node.branches, nodes + [added]) == costs_after(node.branches, nodes)
}

pub proof fn routes_run_forward(solved: Tree, route: [NodeId], early: Int, late: Int) {
  require solved.has_route(route), 0 <= early < late < route.size
  decreases late
  claim solved.nodes[route[early]].step < solved.nodes[route[late]].step

  if early < late - 1 { routes_run_forward(solved, route, early, late - 1) }
}
