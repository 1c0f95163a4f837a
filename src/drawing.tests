// These tests read the SVG back, as someone looking at the picture would.
import ./model { Length }
import ./reader
import ./viewer { SeenBranch, SeenNode }

const storm: Str = embed "../examples/storm.txt"
const tie: Str = embed "../examples/tie.txt"

fn look_at(source: Str) -> List<SeenNode> { viewer.look_at(draw(fan.unfold(reader.read(source)))) }

// Each branch's name and detail, and whether it's thick.
fn SeenNode.options(self) -> List<(Text, Text, Bool)> {
  @branches.map(branch => (branch.name, branch.detail, branch.is_thick()))
}

fn SeenNode.exact_cost(self) -> Fraction {
  fraction.parse(@tooltip.cut_last(' ').1 else "") else panic("a tooltip ends with a number")
}

fn SeenBranch.number(self) -> Fraction {
  fraction.parse(@detail.cut(' ').0.trim_prefix("≈")) else panic("a detail begins with a number")
}

test "the storm's picture thickens the pit, and draws each ending once" {
  nodes = look_at(storm)
  expect nodes[0].options()
    == [("close now", "40", false), ("wait", "38.8", false), ("dig a pit", "31.4", true)]
  expect nodes.filter(node => node.shape == "ending").map(node => node.label).join(" ")
    == "40 42 402 2 45 405 5"
}

test "a tie is thickened twice, and says so" {
  expect look_at(tie)[0].options()
    == [("close now", "36 (tie)", true), ("dig a pit", "36 (tie)", true)]
}

test "a rare event doesn't look impossible" {
  nodes = look_at("chance a: b, c\n  1/30000 b, 29999/30000 c\ncost fee\n  given a\n  b: 1\n  c: 0")
  expect nodes[0].branches.map(branch => branch.detail)
    == ["1/30000 (≈0.003%)", "29999/30000 (≈99.997%)"]
}

test "in any picture, chances total one and just the cheapest options are thick" (
  seed: u64,
  length: Length,
) {
  nodes = look_at(model.generate(seed, length).source())
  for node in nodes {
    numbers = node.branches.map(branch => branch.number())
    match node.shape {
      "ending" => expect nodes.count(other => other == node) == 1
      "chance" => {
        expect fraction.sum(numbers) == fraction.whole(1)
        expect not node.branches.any(branch => branch.is_thick() or branch.is_struck)
      }
      else => for at, branch in node.branches {
        is_cheapest = not numbers.any(other => other.is_below(numbers[at]))
        has_equal = numbers.count(other => other == numbers[at]) > 1
        expect branch.is_thick() == is_cheapest
        expect branch.is_struck == not is_cheapest
        expect branch.detail.ends_with("(tie)") == (is_cheapest and has_equal)
      }
    }
  }
}

test "a line runs through the columns that it skips, to its node" {
  nodes = look_at(storm)
  close_now = nodes[0].branches[0]
  expect close_now.legs.size == 3 and nodes[close_now.next].heading == "road"

  closed = nodes[close_now.next].branches[0]
  expect closed.legs.size == 3 and nodes[closed.next].tooltip == "total cost 40"
}

test "following the lines of any picture gives back the tree" (seed: u64, length: Length) {
  solved = fan.unfold(reader.read(model.generate(seed, length).source()))
  nodes = viewer.look_at(draw(solved))
  places = wording.cost_places(solved)
  expect nodes.size == solved.tree.nodes.size

  // Lines run to the right, so each badge has been reached by the time that it's looked at.
  var ids = List<NodeId?>.filled(nodes.size, none)
  ids[0] = solved.root
  for position, seen in nodes {
    node = solved.tree.nodes[ids[position] else panic("no line leads to a badge")]
    expect seen.shape == match node.kind {
      :ending => "ending"
      :chance(_) => "chance"
      :choice(_) => "choice"
    }

    expect seen.heading == (solved.steps.get(node.step)?.name else "total cost")
    expect seen.exact_cost() == node.cost and seen.label == node.cost.decimal(places)
    expect seen.branches.size == node.branches.size
    for at, branch in node.branches {
      line = seen.branches[at]
      expect line.name == "s{branch.state}"
      if node.kind is :chance(chances) {
        expect line.number() == chances[at]
      } else {
        expect line.detail.trim_suffix(" (tie)") == nodes[line.next].label
      }

      expect (ids[line.next] else branch.next) == branch.next
      ids[line.next] = branch.next
    }
  }
}

test "a damaged network is drawn, or refused at one of its lines" (position: u16, new_byte: u8?) {
  var damaged = copy storm.bytes
  index = Int(position) % damaged.size
  if new_byte is some(byte) { damaged[index] = byte } else { damaged.truncate(index) }

  source = damaged.utf8_lossy()
  solved = fan.unfold(reader.read(source)) catch mistake {
    expect 1 <= mistake.line <= max(source.lines().size, 1)
    return
  }

  expect draw(solved).ends_with("</svg>\n")
}
