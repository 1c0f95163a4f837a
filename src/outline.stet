// Writes a solved tree as indented text.
import ./fan { Fan }
import ./tree { Node, NodeId }
import ./wording

pub fn write(solved: Fan, asked_places: Size? = none) -> Text {
  places = wording.cost_places(solved, asked_places)
  var outline = Outline { solved, places, ways_in: count_ways_in(solved.tree.nodes) }
  if solved.title is some(title) { outline.text += "{title}\n" }
  outline.text += "{wording.verdict(solved, places)}\n"
  for step in solved.steps {
    if step.evidence.size > 0 {
      outline.text += "Reversed: {step.name}, given {step.evidence.join(", ")}\n"
    }
  }

  outline.text += "\n"
  outline.add_node(solved.root, "")
  outline.text
}

fn count_ways_in(nodes: [Node]) -> List<Int> {
  var counts = List.filled(nodes.size, 0)
  for node in nodes {
    for branch in node.branches { counts[branch.next] += 1 }
  }

  counts
}

// A shared fork is written out once, with a number that its later uses refer to.
type Outline {
  solved: read Fan,
  places: Size,
  ways_in: List<Int>,
  numbers: Map<NodeId, Int> = Map(),
  text: Text = "",
}

fn Outline.add_node(edit self, id: NodeId, indent: Str) {
  node = @solved.tree.nodes[id]
  cost = node.cost.decimal(@places)
  if node.kind == :ending { return @text.add("{cost}\n") }

  step = @solved.steps[node.step]
  @text += "{step.name}: {cost}"
  if @numbers.get(id) is some(number) { return @text.add(", same as [{number}]\n") }

  if @ways_in[id] > 1 {
    number = @numbers.size + 1
    @numbers[id] = number
    @text += " [{number}]"
  }

  @text += "\n"
  for at, branch in node.branches {
    (corner, rail) = if at == node.branches.size - 1 { ("└", " ") } else { ("├", "│") }
    @text += "{indent}{corner}{branch_text(node, at, step.states[branch.state])} → "
    @add_node(branch.next, "{indent}{rail}  ")
  }
}

fn branch_text(fork: Node, at: Size, name: Str) -> Text {
  if fork.kind is :chance(chances) { return "─ {chances[at]} {name}" }
  if not fork.may_follow(at) { return "─ {name}" }
  if fork.is_tied_at(at) { "━ {name} (tie)" } else { "━ {name} (best)" }
}
