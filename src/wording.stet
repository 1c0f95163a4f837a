// The words and numbers that the picture and the outline have in common.
import ./fan { Fan }
import ./tree { Node }

// Costs are written with two decimal places, or as many more as it takes for no near miss to look
// like a tie.
pub fn cost_places(solved: Fan) -> Size {
  nodes = solved.tree.nodes
  var places: Size = 2
  while nodes.any(node => has_false_tie(node, nodes, places)) { places += 1 }
  places
}

fn has_false_tie(node: Node, nodes: [Node], places: Size) -> Bool {
  any at, branch in node.branches {
    not node.may_follow(at) and nodes[branch.next].cost.rounds_like(node.cost, places)
  }
}

pub fn verdict(solved: Fan, places: Size) -> Text {
  cost = solved.tree.nodes[solved.root].cost
  var text = cost.decimal(places)
  if text.starts_with("≈") { text = "{cost} {text}" }
  if solved.unit is some(unit) { text += " ({unit})" }
  "Lowest expected cost: {text}"
}
