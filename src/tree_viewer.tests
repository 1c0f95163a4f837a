// Reads the tree's picture back, as someone looking at it would. It only goes by where things are
// drawn, and shares no code with the program.
import ./svg_text { Spot, attribute, between, pixels, stroke_width }

// A stretch of line from one column to the next. `course` is its SVG path.
pub data Leg { course: Text, strokes: List<Stroke> = [] }

// A later stroke is painted over an earlier one.
pub data Stroke { color: Color, is_thick: Bool }

pub type Color = gray | blue | orange

// `next` is the position of the node that the last leg touches.
pub data SeenBranch { name: Text, detail: Text, is_struck: Bool, legs: List<Leg>, next: Size }

pub data SeenNode {
  shape: Text,
  heading: Text,
  label: Text,
  tooltip: Text,
  border: Color,
  branches: List<SeenBranch>,
}

pub fn SeenBranch.is_thick(self) -> Bool { @legs[0].strokes.any(stroke => stroke.is_thick) }

data Line { points: List<Spot>, leg: Leg }

// `lines` are listed by where they start, and `badges` by the middle of their left side.
data Page { lines: Map<Spot, List<Line>>, badges: Map<Spot, Size> }

// The root comes first.
pub fn look_at(svg: Str) -> List<SeenNode> {
  parts = svg.split_text("<g class='").list()

  // The legend's badges are blank.
  badges = parts[1..].filter(badge => not content(badge.cut_text("<text").1 else "").is_empty())
  var page = Page { lines: read_lines(svg).group_by(line => line.points[0]), badges: Map() }
  for position, badge in badges { page.badges[left_of(badge)] = position }

  badges.map(badge => {
    texts = badge.split_text("<text").list()
    SeenNode {
      shape: badge.cut('\'').0,
      heading: content(between(parts[0], "<text x='{left_of(badge).x}'", "\n")),
      label: content(texts[1]),
      tooltip: between(badge, "<title>", "<"),
      border: color_of(badge),
      branches: texts[2..].chunks(2).map(pair => page.follow(badge, pair[0], pair[1])),
    }
  })
}

// Follows the line that leaves a badge and runs between two labels, until it touches another badge.
fn Page.follow(self, badge: Str, above: Str, below: Str) -> SeenBranch {
  left = left_of(badge)
  leaving = @lines[Spot { ..left, x: left.x + pixels(badge, "width") }].filter(line => {
    Spot { x, y } = line.points[1]
    x == pixels(above, "x") and pixels(above, "y") < y < pixels(below, "y")
  })

  [first] = leaving else panic("a branch has one line")
  var legs: List<Leg> = [first.leg], end = first.end()
  while not @badges.has(end) {
    some([lane]) = @lines.get(end) else panic("a line stops short, or splits")
    legs.push(lane.leg)
    end = lane.end()
  }

  // A strike begins just below the line that it crosses.
  is_struck = below.contains(" {first.points[1].y + 5}l")
  SeenBranch { name: content(above), detail: content(below), is_struck, legs, next: @badges[end] }
}

fn Line.end(self) -> Spot { @points[@points.size - 1] }

fn read_lines(svg: Str) -> List<Line> {
  var legs = Map<Text, Leg>()
  for path in between(svg, "<g fill='none'>\n", "</g>").lines() {
    course = attribute(path, "d")
    stroke = Stroke { color: color_of(path), is_thick: stroke_width(path) > 3.0 }
    legs.get_or_insert(course, Leg { course }).strokes.push(stroke)
  }

  legs.values().map(leg => Line { points: points_along(leg.course), leg })
}

// An M or a C ends with the x and y that it goes to, and an H with just the x.
fn points_along(path: Str) -> List<Spot> {
  var points = List<Spot>()
  for move in path[1..].replace("H", "C").split('C') {
    numbers = move.words().map(word => word.to_int() else panic("a path has whole numbers"))
    points.push(match numbers.last_items(2) {
      [x, y] => Spot { x, y }
      else => Spot { x: numbers[0], y: points[points.size - 1].y }
    })
  }

  points
}

fn left_of(badge: Str) -> Spot {
  Spot { x: pixels(badge, "x"), y: pixels(badge, "y") + pixels(badge, "height") / 2 }
}

fn color_of(element: Str) -> Color {
  match attribute(element, "stroke") {
    "#a3adb8" => :gray
    "#1660a8" => :blue
    "#d97a06" => :orange
    else => panic("a stroke has an unknown color")
  }
}

fn content(element: Str) -> Text { between(element, ">", "<") }
