// Reads a picture back, as someone looking at it would. It only goes by where things are drawn, and
// shares no code with the program.

// A stretch of line from one column to the next. `course` is its SVG path.
pub data Leg { course: Text, strokes: List<Stroke> = [] }

// A later stroke is painted over an earlier one.
pub data Stroke { color: Color, is_thick: Bool }

pub type Color = gray | blue | orange

// `next` is the position of the node that the last leg touches.
pub data SeenBranch { name: Text, detail: Text, is_struck: Bool, legs: List<Leg>, next: Size }

pub data SeenNode {
  shape: Text,
  heading: Text,
  label: Text,
  tooltip: Text,
  border: Color,
  branches: List<SeenBranch>,
}

pub fn SeenBranch.is_thick(self) -> Bool { @legs[0].strokes.any(stroke => stroke.is_thick) }

type Spot = (Int, Int)

data Line { points: List<Spot>, leg: Leg }

// `lines` are listed by where they start, and `badges` by the middle of their left side.
data Page { lines: Map<Spot, List<Line>>, badges: Map<Spot, Size> }

// The root comes first.
pub fn look_at(svg: Str) -> List<SeenNode> {
  parts = svg.split_text("<g class='").list()

  // The legend's badges are blank.
  badges = parts[1..].filter(badge => not content(badge.cut_text("<text").1 else "").is_empty())
  var page = Page { lines: read_lines(svg).group_by(line => line.points[0]), badges: Map() }
  for position, badge in badges { page.badges[left_of(badge)] = position }

  badges.map(badge => {
    texts = badge.split_text("<text").list()
    SeenNode {
      shape: badge.cut('\'').0,
      heading: content(between(parts[0], "<text x='{left_of(badge).0}'", "\n")),
      label: content(texts[1]),
      tooltip: between(badge, "<title>", "<"),
      border: color_of(badge),
      branches: texts[2..].chunks(2).map(pair => page.follow(badge, pair[0], pair[1])),
    }
  })
}

// Follows the line that leaves a badge and runs between two labels, until it touches another badge.
fn Page.follow(self, badge: Str, above: Str, below: Str) -> SeenBranch {
  (left, middle) = left_of(badge)
  leaving = @lines[(left + attribute(badge, "width"), middle)].filter(line => {
    (x, y) = line.points[1]
    x == attribute(above, "x") and attribute(above, "y") < y < attribute(below, "y")
  })

  [first] = leaving else panic("a branch has one line")
  var legs: List<Leg> = [first.leg], end = first.end()
  while not @badges.has(end) {
    some([lane]) = @lines.get(end) else panic("a line stops short, or splits")
    legs.push(lane.leg)
    end = lane.end()
  }

  // A strike begins just below the line that it crosses.
  is_struck = below.contains(" {first.points[1].1 + 5}l")
  SeenBranch { name: content(above), detail: content(below), is_struck, legs, next: @badges[end] }
}

fn Line.end(self) -> Spot { @points[@points.size - 1] }

fn read_lines(svg: Str) -> List<Line> {
  var legs = Map<Text, Leg>()
  for path in between(svg, "<g fill='none'>\n", "</g>").lines() {
    course = between(path, " d='", "'")
    width = between(path, " stroke-width='", "'").to_float() else panic("a width is a number")
    stroke = Stroke { color: color_of(path), is_thick: width > 3.0 }
    legs.get_or_insert(course, Leg { course }).strokes.push(stroke)
  }

  legs.values().map(leg => Line { points: points_along(leg.course), leg })
}

// An M or a C ends with the x and y that it goes to, and an H with just the x.
fn points_along(path: Str) -> List<Spot> {
  var points = List<Spot>()
  for move in path[1..].replace("H", "C").split('C') {
    numbers = move.words().map(word => word.to_int() else panic("a path has whole numbers"))
    points.push(match numbers.last_items(2) {
      [x, y] => (x, y)
      else => (numbers[0], points[points.size - 1].1)
    })
  }

  points
}

fn left_of(badge: Str) -> Spot {
  (attribute(badge, "x"), attribute(badge, "y") + attribute(badge, "height") / 2)
}

fn color_of(element: Str) -> Color {
  match between(element, " stroke='", "'") {
    "#a3adb8" => :gray
    "#1660a8" => :blue
    "#d97a06" => :orange
    else => panic("a stroke has an unknown color")
  }
}

fn between(text: Str, start: Str, end: Str) -> Text {
  (text.cut_text(start).1 else panic("the picture lacks {start}")).cut_text(end).0
}

fn content(element: Str) -> Text { between(element, ">", "<") }

fn attribute(element: Str, name: Str) -> Int {
  between(element, " {name}='", "'").to_int() else panic("{name} isn't a number")
}
