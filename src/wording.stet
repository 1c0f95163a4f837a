// Words and numbers that several outputs share. `cost_places` and `verdict` are for the tree, in
// its picture and its outline. `exactly` and `with_unit` also serve the report and chart of --vary.
import big { Integer }
import ./fan { Fan }
import ./fraction { Fraction }
import ./tree { Node, NodeId }

const usual_tree_places = 2

// README.md gives this number as proved, and the claims of `cost_places` only know it by name.
claim usual_tree_places == 2

spec fn shown(node: Node, places: Int) -> Int { node.cost.value().rounded(places) }

// No option that isn't cheapest rounds like its choice.
spec fn shows_near_misses(node: Node, nodes: [Node], places: Size) -> Bool {
  every at, branch in node.branches {
    if node.kind is :choice(is_chosen)
        and is_chosen.get(at) == false
        and nodes.get(branch.next) is some(option) {
      shown(option, places) != shown(node, places)
    }
  }
}

// No two endings with different costs round alike.
spec fn shows_endings_apart(nodes: [Node], places: Size) -> Bool {
  every node in nodes {
    every other in nodes {
      if node.kind is :ending and other.kind is :ending and node.cost != other.cost {
        shown(node, places) != shown(other, places)
      }
    }
  }
}

spec fn is_clear_at(nodes: [Node], places: Size) -> Bool {
  shows_endings_apart(nodes, places)
    and every node in nodes { shows_near_misses(node, nodes, places) }
}

// Costs are written with the fewest decimal places at which no near miss looks like a tie and no
// ending looks like another, starting from those that were asked for, or else the usual. Costs that
// differ at some places can round alike at the next, so each count is tried against the whole tree.
pub fn cost_places(solved: Fan, asked: Size?) -> Size {
  claim result >= (asked else usual_tree_places) and is_clear_at(solved.tree.nodes, result)
  claim every fewer in (asked else usual_tree_places)..result {
    not is_clear_at(solved.tree.nodes, fewer)
  }

  nodes = solved.tree.nodes
  var places: Size = asked else usual_tree_places
  while has_alike_endings(nodes, places) or nodes.any(node => has_false_tie(node, nodes, places)) {
    places += 1
  }

  places
}

fn has_alike_endings(nodes: [Node], places: Size) -> Bool {
  claim result == not shows_endings_apart(nodes, places)

  var first_to_show = Map<Integer, NodeId>()
  for id, node in nodes {
    invariant every number, first in first_to_show {
      first < id and nodes[first].kind is :ending and shown(nodes[first], places) == number.value()
    }

    invariant every passed in nodes[..id] {
      if passed.kind is :ending {
        any number, first in first_to_show {
          number.value() == shown(passed, places)
            and first < id
            and nodes[first].cost == passed.cost
        }
      }
    }

    if node.kind is not :ending { continue }

    first = first_to_show.get_or_insert(node.cost.rounded(places), id)
    if nodes[first].cost != node.cost { return true }
  }

  prove every a, _ in first_to_show {
    every b, _ in first_to_show { (a == b) == (a.value() == b.value()) }
  } by {
    a.equals_by_value(b)
  }

  false
}

fn has_false_tie(node: Node, nodes: [Node], places: Size) -> Bool {
  claim result == not shows_near_misses(node, nodes, places)

  any at, branch in node.branches {
    not node.may_follow(at) and nodes[branch.next].cost.rounds_like(node.cost, places)
  }
}

pub fn verdict(solved: Fan, places: Size) -> Text {
  cost = exactly(solved.tree.nodes[solved.root].cost, places)
  with_unit("Lowest expected cost: {cost}", solved.unit)
}

// A decimal if these places hold the number, or else its fraction and then the rounded decimal.
pub fn exactly(number: Fraction, places: Size) -> Text {
  decimal = number.decimal(places)
  if decimal.starts_with("≈") { "{number} {decimal}" } else { decimal }
}

pub fn with_unit(text: Str, unit: Text?) -> Text {
  if unit is some(name) { "{text} ({name})" } else { text }
}
