// These tests read the SVG back, as someone looking at the picture would.
import random
import ./model { Length }
import ./reader
import ./tree_viewer { Color, SeenBranch, SeenNode, Stroke }

const storm: Str = embed "../examples/storm.txt"
const tie: Str = embed "../examples/tie.txt"

fn look_at(source: Str) -> List<SeenNode> {
  tree_viewer.look_at(draw(fan.unfold(reader.read(source))))
}

// Each branch's name and detail, and whether it's thick.
fn SeenNode.options(self) -> List<(Text, Text, Bool)> {
  @branches.map(branch => (branch.name, branch.detail, branch.is_thick()))
}

fn SeenNode.exact_cost(self) -> Fraction {
  fraction.parse(@tooltip.cut_last(' ').1 else "") else panic("a tooltip ends with a number")
}

fn SeenBranch.number(self) -> Fraction {
  fraction.parse(@detail.cut(' ').0.trim_prefix("≈")) else panic("a detail begins with a number")
}

test "the storm's picture thickens the pit, and draws each ending once" {
  nodes = look_at(storm)
  expect nodes[0].options()
    == [("close now", "40", false), ("wait", "38.8", false), ("dig a pit", "31.4", true)]
  expect nodes.filter(node => node.shape == "ending").map(node => node.label).join(" ")
    == "40 42 402 2 45 405 5"
}

test "a tie is thickened twice, and says so" {
  expect look_at(tie)[0].options()
    == [("close now", "36 (tie)", true), ("dig a pit", "36 (tie)", true)]
}

test "a heading says when its chances were reversed" {
  svg = draw(fan.unfold(reader.read(tie)))
  expect svg.contains(">reversed, given test pit<") and svg.count("reversed") == 1
}

test "a rare event doesn't look impossible" {
  nodes = look_at("chance a: b, c\n  1/30000 b, 29999/30000 c\ncost fee\n  given a\n  b: 1\n  c: 0")
  expect nodes[0].branches.map(branch => branch.detail)
    == ["1/30000 (≈0.003%)", "29999/30000 (≈99.997%)"]
}

test "the places that were asked for change a picture's costs, but no chance or tooltip" {
  nodes = tree_viewer.look_at(draw(fan.unfold(reader.read(tie)), 0))
  pit = nodes[nodes[0].branches[1].next]
  expect pit.branches.map(branch => branch.detail)
    == ["5/18 (≈27.8%)", "5/36 (≈13.9%)", "7/12 (≈58.3%)"]

  road = nodes[pit.branches[2].next]
  expect road.label == "≈32" and road.tooltip == "expected cost 222/7"
  expect road.options() == [("closed", "42", false), ("open", "≈32", true)]
}

test "in any picture, chances total one and just the cheapest options are thick" (
  seed: u64,
  length: Length,
) {
  nodes = look_at(model.generate(seed, length).source())
  for node in nodes {
    numbers = node.branches.map(branch => branch.number())
    match node.shape {
      "ending" => expect nodes.count(other => other == node) == 1
      "chance" => {
        expect fraction.sum(numbers) == fraction.whole(1)
        expect not node.branches.any(branch => branch.is_thick() or branch.is_struck)
      }
      else => for at, branch in node.branches {
        is_cheapest = not numbers.any(other => other.is_below(numbers[at]))
        has_equal = numbers.count(other => other == numbers[at]) > 1
        expect branch.is_thick() == is_cheapest
        expect branch.is_struck == not is_cheapest
        expect branch.detail.ends_with("(tie)") == (is_cheapest and has_equal)
      }
    }
  }
}

test "a line runs through the columns that it skips, to its node" {
  nodes = look_at(storm)
  close_now = nodes[0].branches[0]
  expect close_now.legs.size == 3 and nodes[close_now.next].heading == "road"

  closed = nodes[close_now.next].branches[0]
  expect closed.legs.size == 3 and nodes[closed.next].tooltip == "total cost 40"
}

test "following the lines of any picture gives back the tree" (seed: u64, length: Length) {
  asked: Size? = each(none, 0, 6)
  solved = fan.unfold(reader.read(model.generate(seed, length).source()))
  nodes = tree_viewer.look_at(draw(solved, asked))
  places = wording.cost_places(solved, asked)
  expect nodes.size == solved.tree.nodes.size

  // Lines run to the right, so each badge has been reached by the time that it's looked at.
  var ids = List<NodeId?>.filled(nodes.size, none)
  ids[0] = solved.root
  for position, seen in nodes {
    node = solved.tree.nodes[ids[position] else panic("no line leads to a badge")]
    expect seen.shape == match node.kind {
      :ending => "ending"
      :chance(_) => "chance"
      :choice(_) => "choice"
    }

    expect seen.heading == (solved.steps.get(node.step)?.name else "total cost")
    expect seen.exact_cost() == node.cost and seen.label == node.cost.decimal(places)
    expect seen.branches.size == node.branches.size
    for at, branch in node.branches {
      line = seen.branches[at]
      expect line.name == "s{branch.state}"
      if node.kind is :chance(chances) {
        expect line.number() == chances[at]
      } else {
        expect line.detail.trim_suffix(" (tie)") == nodes[line.next].label
      }

      expect (ids[line.next] else branch.next) == branch.next
      ids[line.next] = branch.next
    }
  }
}

// How the legend says that a branch should look, going by the exact costs in the picture.
fn due_stroke(nodes: [SeenNode], fork: SeenNode, at: Size, is_on_plan: Bool) -> Stroke {
  if fork.shape == "chance" {
    return Stroke { color: if is_on_plan { :blue } else { :gray }, is_thick: false }
  }

  costs = fork.branches.map(branch => nodes[branch.next].exact_cost())
  if costs.any(other => other.is_below(costs[at])) {
    return Stroke { color: :gray, is_thick: false }
  }

  if not is_on_plan { return Stroke { color: :gray, is_thick: true } }

  color: Color = if costs.count(other => other == costs[at]) > 1 { :orange } else { :blue }
  Stroke { color, is_thick: true }
}

// Where lines merge, a stroke may be covered by one that's at least as thick, but gray never stands
// in for the plan's colors.
fn shows(painted: [Stroke], due: Stroke) -> Bool {
  any at, stroke in painted {
    is_covered = painted[at + 1..].any(later => later.is_thick or not stroke.is_thick)
    not is_covered
      and (stroke.is_thick or not due.is_thick)
      and (stroke.color != :gray or due.color == :gray)
  }
}

fn expect_just_the_plan_in_color(nodes: [SeenNode]) {
  var is_on_plan = List.filled(nodes.size, false), due_along = Map<Text, List<Stroke>>()
  is_on_plan[0] = true
  for position, node in nodes {
    expect node.border == if is_on_plan[position] { :blue } else { :gray }
    for at, branch in node.branches {
      due = due_stroke(nodes, node, at, is_on_plan[position])
      if due.color != :gray { is_on_plan[branch.next] = true }

      expect branch.legs[0].strokes == [due]
      for leg in branch.legs {
        expect shows(leg.strokes, due)
        due_along.get_or_insert(leg.course, []).push(due)
      }
    }
  }

  for node in nodes {
    for leg in node.branches.flat_map(branch => copy branch.legs) {
      expect leg.strokes.all(stroke => due_along[leg.course].has(stroke))
    }
  }
}

test "the examples' plans are in color from end to end, and nothing else is" {
  expect_just_the_plan_in_color(look_at(each(storm, tie)))
}

test "any cheapest plan is in color from end to end, and nothing else is" (
  seed: u64,
  length: Length,
) {
  expect_just_the_plan_in_color(look_at(model.generate(seed, length).source()))
}

// Writes cost rows that begin with `start`, and often stop caring about the `left` events after it.
fn rows_that_end_early(start: [Text], left: Size, edit rng: random.Rng) -> Text {
  if left == 0 or (start.size > 1 and rng.below(3) == 0) {
    return "  {(start + List<Text>.filled(left, "*")).join(", ")}: {rng.below(3)}\n"
  }

  rows_that_end_early(start + ["yes"], left - 1, edit rng)
    + rows_that_end_early(start + ["no"], left - 1, edit rng)
}

// The model's networks seldom send lines of different kinds along one lane.
test "the plan is in color where many lines merge on the way to few endings" (seed: u64) {
  var rng = random.new(seed), source = ""
  for event in ["a", "b", "c", "d", "e"] {
    source += if rng.below(2) == 0 {
      "choice {event}: yes, no\n"
    } else {
      "chance {event}: yes, no\n  1/2 yes, 1/2 no\n"
    }
  }

  source += "cost total\n  given a, b, c, d, e\n{rows_that_end_early([], 5, edit rng)}"
  expect_just_the_plan_in_color(look_at(source))
}

test "the plan stays in color along a lane that it shares with a thick gray line" {
  nodes = look_at("""
    choice first move: wait, shoot
    choice road: closed, open
    chance slab: weak, strong
      1/2 weak, 1/2 strong
    chance bus: passing, away
      1/2 passing, 1/2 away
    cost total
      given first move, road, slab, bus
      *, closed, *, *: 40
      wait, open, weak, *: 40
      wait, open, strong, *: 0
      shoot, open, *, passing: 400
      shoot, open, *, away: 0
    """)

  slab = nodes[nodes[nodes[0].branches[0].next].branches[1].next]
  expect slab.branches[0].name == "weak"
  expect slab.branches[0].legs[1].strokes
    == [Stroke { color: :gray, is_thick: true }, Stroke { color: :blue, is_thick: false }]
}
