// The words and numbers that the picture and the outline have in common.
import ./fan { Fan }
import ./tree { Node }

// No option that isn't cheapest rounds like its choice.
spec fn shows_near_misses(node: Node, nodes: [Node], places: Size) -> Bool {
  every at, branch in node.branches {
    if node.kind is :choice(is_chosen) and not is_chosen[at] {
      not nodes[branch.next].cost.rounds_like(node.cost, places)
    }
  }
}

// No two endings with different costs round alike.
spec fn shows_endings_apart(nodes: [Node], places: Size) -> Bool {
  every node in nodes {
    every other in nodes {
      if node.kind is :ending and other.kind is :ending and node.cost != other.cost {
        not node.cost.rounds_like(other.cost, places)
      }
    }
  }
}

spec fn is_clear_at(nodes: [Node], places: Size) -> Bool {
  shows_endings_apart(nodes, places)
    and every node in nodes { shows_near_misses(node, nodes, places) }
}

// Costs are written with two decimal places, or as many more as it takes for no near miss to look
// like a tie.
pub fn cost_places(solved: Fan) -> Size {
  claim result >= 2 and is_clear_at(solved.tree.nodes, result)
  claim every fewer in 2..result { not is_clear_at(solved.tree.nodes, fewer) }

  nodes = solved.tree.nodes
  var places: Size = 2
  while nodes.any(node => has_false_tie(node, nodes, places)) { places += 1 }
  places
}

fn has_false_tie(node: Node, nodes: [Node], places: Size) -> Bool {
  any at, branch in node.branches {
    not node.may_follow(at) and nodes[branch.next].cost.rounds_like(node.cost, places)
  }
}

pub fn verdict(solved: Fan, places: Size) -> Text {
  cost = solved.tree.nodes[solved.root].cost
  var text = cost.decimal(places)
  if text.starts_with("≈") { text = "{cost} {text}" }
  if solved.unit is some(unit) { text += " ({unit})" }
  "Lowest expected cost: {text}"
}
