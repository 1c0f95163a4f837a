// Proves that no plan does better than the thickened one. A plan's cost is worked out here from a
// tree's chances and endings alone, without the expected costs that the tree stores.
//
// A path lists the branches that have been taken, by their positions. A plan is any function that's
// given the path to a choice, and picks one of its branches.
import ./fraction
import ./ratio { Ratio }
import ./tree { Node, NodeId, Tree }

// A pick that's out of range counts as the first branch.
spec fn picked(choice: Node, pick: Int) -> Int {
  if 0 <= pick < choice.branches.size { pick } else { 0 }
}

spec fn expected_cost(solved: Tree, id: NodeId, path: [Int], plan: fn([Int]) -> Int) -> Ratio {
  require id < solved.nodes.size
  decreases (id, solved.nodes[id].branches.size + 1)

  node = solved.nodes[id]
  costs = branch_costs(solved, id, node.branches.size, path, plan)
  match node.kind {
    :ending => node.cost.value()
    :chance(chances) => ratio.mean(fraction.values(chances), costs)
    :choice(_) => costs[picked(node, plan(path))]
  }
}

// The expected cost after each of a fork's first `count` branches.
spec fn branch_costs(
  solved: Tree,
  id: NodeId,
  count: Int,
  path: [Int],
  plan: fn([Int]) -> Int,
) -> [Ratio] {
  require id < solved.nodes.size, 0 <= count <= solved.nodes[id].branches.size
  decreases (id, count)
  claim result.size == count

  if count == 0 { return [] }

  at = count - 1
  next = solved.nodes[id].branches[at].next
  branch_costs(solved, id, at, path, plan) + [expected_cost(solved, next, path + [at], plan)]
}

// Whether the plan picks a thickened option at each choice that it reaches.
spec fn keeps_to_chosen(solved: Tree, id: NodeId, path: [Int], plan: fn([Int]) -> Int) -> Bool {
  require id < solved.nodes.size
  decreases id

  node = solved.nodes[id]
  if node.kind is :choice(is_chosen) {
    at = picked(node, plan(path))
    return is_chosen[at] and keeps_to_chosen(solved, node.branches[at].next, path + [at], plan)
  }

  every at, branch in node.branches { keeps_to_chosen(solved, branch.next, path + [at], plan) }
}

pub proof fn no_plan_is_cheaper(solved: Tree, id: NodeId, path: [Int], plan: fn([Int]) -> Int) {
  require id < solved.nodes.size
  decreases id

  spec shown = solved.nodes[id].cost.value()
  spec paid = expected_cost(solved, id, path, plan)
  claim shown.is_at_most(paid)
  claim if keeps_to_chosen(solved, id, path, plan) { paid.equals(shown) }

  node = solved.nodes[id]
  shown_after = tree.costs_after(node.branches, solved.nodes)
  paid_after = branch_costs(solved, id, node.branches.size, path, plan)

  prove every at, branch in node.branches {
    shown_after[at].is_at_most(paid_after[at])
      and if keeps_to_chosen(solved, branch.next, path + [at], plan) {
        paid_after[at].equals(shown_after[at])
      }
  } by {
    no_plan_is_cheaper(solved, branch.next, path + [at], plan)
  }

  if node.kind is :chance(listed) {
    chances = fraction.values(listed)
    mean = ratio.mean(chances, shown_after)
    prove paid == ratio.mean(chances, paid_after)
    ratio.mean_keeps_order(chances, shown_after, paid_after)
    ratio.order_carries(shown, mean, paid)
    if keeps_to_chosen(solved, id, path, plan) {
      ratio.mean_keeps_order(chances, paid_after, shown_after)
      ratio.order_carries(paid, mean, shown)
    }
  }

  if node.kind is :choice(_) {
    at = picked(node, plan(path))
    prove paid == paid_after[at]
    ratio.order_carries(shown, shown_after[at], paid)
    if keeps_to_chosen(solved, id, path, plan) { ratio.order_carries(paid, shown_after[at], shown) }
  }
}
