// These tests read the SVG back, as someone looking at the picture would.
import ./model
import ./reader

const storm: Str = embed "../examples/storm.txt"
const tie: Str = embed "../examples/tie.txt"

data SeenBranch { name: Text, detail: Text, is_thick: Bool }
data SeenNode { shape: Text, label: Text, branches: List<SeenBranch> }

fn between(text: Str, start: Str, end: Str) -> Text {
  (text.cut_text(start).1 else panic("the picture lacks {start}")).cut_text(end).0
}

fn attribute(element: Str, name: Str) -> F64 {
  between(element, " {name}='", "'").to_float() else panic("{name} isn't a number")
}

// Finds the line that leaves a badge and runs below a label, and says whether it's thick.
fn is_thick_below(svg: Str, badge: Str, label: Str) -> Bool {
  x = attribute(badge, "x") + attribute(badge, "width")
  y = attribute(badge, "y") + attribute(badge, "height") / 2.0
  (to_x, to_y) = (attribute(label, "x"), attribute(label, "y") + 6.0)
  bend = (x + to_x) / 2.0
  course: Text = if y == to_y { "H{to_x}" } else { "C{bend} {y} {bend} {to_y} {to_x} {to_y}" }
  attribute(between(svg, "M{x} {y}{course}H", "/>"), "stroke-width") > 3.0
}

fn look_at(source: Str) -> List<SeenNode> {
  svg = draw(fan.unfold(reader.read(source)))
  badges = svg.split_text("<g class='").list()
  nodes = badges[1..].map(badge => {
    texts = badge.split_text("<text").list()
    label = between(texts[1], ">", "<")

    // The legend's badges are blank.
    branches = List.filled_by(
      if label.is_empty() { 0 } else { texts.size / 2 - 1 },
      at => SeenBranch {
        name: between(texts[2 + 2 * at], ">", "<"),
        detail: between(texts[3 + 2 * at], ">", "<"),
        is_thick: is_thick_below(svg, badge, texts[2 + 2 * at]),
      },
    )

    SeenNode { shape: badge.cut('\'').0, label, branches }
  })

  nodes.filter(node => not node.label.is_empty())
}

fn SeenBranch.number(self) -> Fraction {
  fraction.parse(@detail.cut(' ').0.trim_prefix("≈")) else panic("a detail begins with a number")
}

test "the storm's picture thickens the pit, and draws each ending once" {
  nodes = look_at(storm)
  expect nodes[0].branches == [
    SeenBranch { name: "close now", detail: "40", is_thick: false },
    SeenBranch { name: "wait", detail: "38.8", is_thick: false },
    SeenBranch { name: "dig a pit", detail: "31.4", is_thick: true },
  ]
  expect nodes.filter(node => node.shape == "ending").map(node => node.label).join(" ")
    == "40 42 402 2 45 405 5"
}

test "a tie is thickened twice, and says so" {
  expect look_at(tie)[0].branches == [
    SeenBranch { name: "close now", detail: "36 (tie)", is_thick: true },
    SeenBranch { name: "dig a pit", detail: "36 (tie)", is_thick: true },
  ]
}

test "a rare event doesn't look impossible" {
  nodes = look_at("chance a: b, c\n  1/30000 b, 29999/30000 c\ncost fee\n  given a\n  b: 1\n  c: 0")
  expect nodes[0].branches.map(branch => branch.detail)
    == ["1/30000 (≈0.003%)", "29999/30000 (≈99.997%)"]
}

test "in any picture, chances total one and just the cheapest options are thick" (
  seed: u64,
  length: model.Length,
) {
  nodes = look_at(model.generate(seed, length).source())
  for node in nodes {
    numbers = node.branches.map(branch => branch.number())
    match node.shape {
      "ending" => expect nodes.count(other => other == node) == 1
      "chance" => {
        expect fraction.sum(numbers) == fraction.whole(1)
        expect not node.branches.any(branch => branch.is_thick)
      }
      else => for at, branch in node.branches {
        is_cheapest = not numbers.any(other => other.is_below(numbers[at]))
        has_equal = numbers.count(other => other == numbers[at]) > 1
        expect branch.is_thick == is_cheapest
        expect branch.detail.ends_with("(tie)") == (is_cheapest and has_equal)
      }
    }
  }
}

test "a damaged network is drawn, or refused at one of its lines" (position: u16, new_byte: u8?) {
  var damaged = copy storm.bytes
  index = Int(position) % damaged.size
  if new_byte is some(byte) { damaged[index] = byte } else { damaged.truncate(index) }

  source = damaged.utf8_lossy()
  solved = fan.unfold(reader.read(source)) catch mistake {
    expect 1 <= mistake.line <= max(source.lines().size, 1)
    return
  }

  expect draw(solved).ends_with("</svg>\n")
}
