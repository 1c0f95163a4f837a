// The picture's pens, fonts and shapes, and the SVG that they make. Styles are written as
// attributes, since slide programs often ignore a style sheet.
import markup
import unicode
import unicode/wrapping
import ./palette

// Later pens are drawn over earlier ones, so gray never hides the plan.
pub table Pen  | color: Literal     | width: F64 {
  aside        | palette.light_gray | 1.2
  chosen_aside | palette.light_gray | 5.0
  on_plan      | palette.blue       | 1.8
  chosen       | palette.blue       | 5.0
  tied         | "#d97a06"          | 5.0
}

pub fn Pen.hides(self, other: Pen) -> Bool { Int(self) >= Int(other) and @width >= other.width }

pub table Font | size: Int | weight: Int | color: Literal {
  title        | 22        | 700         | palette.ink
  subtitle     | 15        | 400         | palette.blue
  strong       | 13        | 700         | palette.ink
  plain        | 13        | 400         | palette.ink
  faint        | 13        | 400         | palette.dark_gray
  note         | 11        | 400         | palette.dark_gray
  reversed     | 11        | 700         | "#8331a7"
  tie          | 11        | 700         | "#a85a00"
  tag          | 13        | 700         | palette.white
}

pub table Shape | radius: Int | fill: Literal {
  choice        | 0           | "#cfe3f7"
  chance        | 11          | palette.white
  ending        | 4           | "#f6efd9"
}

pub const margin = 24  // The space around a whole picture.
pub const box_height = 22

pub data Point { x: Int, y: Int }

// An SVG can't measure its text, so this is a generous guess for Helvetica, in hundredths of an em.
fn char_width(char: Char) -> Int {
  match char {
    ' ' | 'i' | 'j' | 'l' | 'I' | 'f' | 't' | '.' | ',' | '/' | '\'' => 34
    'm' | 'w' | 'M' | 'W' | '%' | '@' => 98
    'a'..='z' | '0'..='9' => 61
    else => 80 * unicode.char_width(char)
  }
}

pub fn Font.measure(self, text: Str) -> Int {
  (text.char_list().sum(char_width) * @size).ceil_div(100)
}

pub fn Font.wrap(self, text: Str, width: Int) -> List<Text> {
  wrapping.at_spaces(text, F64(width), word => F64(@measure(word)))
}

// Bands are at the back, then lines, and then boxes and text, whatever order they're added in.
pub type Canvas { bands: List<Html> = [], lines: List<(Pen, Html)> = [], marks: List<Html> = [] }

pub fn Canvas.new() -> Canvas { Canvas {} }

pub fn Canvas.band(edit self, corner: Point, width: Int, height: Int) {
  @bands.push(
    "<rect x='{corner.x}' y='{corner.y}' width='{width}' height='{height}' rx='8' fill='#f3f6f9'/>\n"
  )
}

// Joins the points from left to right, with a line that's level as it passes each of them.
pub fn Canvas.line(edit self, pen: Pen, points: [Point]) {
  var path = "M{points[0].x} {points[0].y}"
  for at in 1..points.size {
    (from, to) = (points[at - 1], points[at])
    middle = (from.x + to.x) / 2
    path += if from.y == to.y {
      "H{to.x}"
    } else {
      "C{middle} {from.y} {middle} {to.y} {to.x} {to.y}"
    }
  }

  @lines.push((pen, "<path d='{path}' stroke='{pen.color}' stroke-width='{pen.width}'/>\n"))
}

// Two slashes across a line are the usual mark for an option that's rejected.
pub fn Canvas.strike(edit self, at: Point) {
  path = "M{at.x - 4} {at.y + 5}l4 -10m0 10l4 -10"
  @marks.push("<path d='{path}' stroke='#b3362c' stroke-width='1.3'/>\n")
}

pub data Stroke { color: Literal, width: F64, dashes: Literal = "none" }

// Joins the points with straight lines, over all that's been drawn so far.
pub fn Canvas.rule(edit self, stroke: Stroke, points: [Point]) {
  course = points.map(point => "{point.x},{point.y}").join(" ")
  @marks.push(
    "<polyline points='{course}' fill='none' stroke='{stroke.color}' stroke-width='{stroke.width}' stroke-dasharray='{stroke.dashes}' stroke-linecap='round'/>\n"
  )
}

pub fn Canvas.ring(edit self, stroke: Stroke, center: Point, radius: Int) {
  @marks.push(
    "<circle cx='{center.x}' cy='{center.y}' r='{radius}' fill='none' stroke='{stroke.color}' stroke-width='{stroke.width}'/>\n"
  )
}

// `at` is the start of the baseline, or its "middle" or "end" if `anchor` says so.
pub fn Canvas.text(edit self, font: Font, at: Point, text: Str, anchor: Literal = "start") {
  @marks.push(text_element(font, at, anchor, text))
}

// Writes from bottom to top, around the middle of the baseline.
pub fn Canvas.upward_text(edit self, font: Font, middle: Point, text: Str) {
  element = text_element(font, middle, "middle", text)
  @marks.push("<g transform='rotate(-90 {middle.x} {middle.y})'>{element}</g>\n")
}

pub fn tag_width(label: Str) -> Int { max(box_height, Font.tag.measure(label) + 8) }

// A short label in white, on a round patch of color.
pub fn Canvas.tag(edit self, color: Literal, center: Point, label: Str) {
  width = tag_width(label)
  @marks.push(
    "<rect x='{center.x - width / 2}' y='{center.y - box_height / 2}' width='{width}' height='{box_height}' rx='{box_height / 2}' fill='{color}'/>\n"
  )

  @text(:tag, Point { ..center, y: center.y + 5 }, label, "middle")
}

fn text_element(font: Font, at: Point, anchor: Literal, text: Str) -> Html {
  "<text x='{at.x}' y='{at.y}' text-anchor='{anchor}' font-size='{font.size}' font-weight='{font.weight}' fill='{font.color}'>{text}</text>\n"
}

pub data Badge { shape: Shape, is_on_plan: Bool, label: Text, tooltip: Text }

// `left` is the middle of the badge's left side.
pub fn Canvas.badge(edit self, badge: Badge, left: Point, width: Int) {
  (pen, font) = if badge.is_on_plan { (Pen.on_plan, Font.strong) } else { (Pen.aside, Font.faint) }
  label = text_element(font, Point { x: left.x + width / 2, y: left.y + 5 }, "middle", badge.label)
  @marks.push("""
    <g class='{badge.shape}'><title>{badge.tooltip}</title>
    <rect x='{left.x}' y='{left.y - box_height / 2}' width='{width}' height='{box_height}'
      rx='{badge.shape.radius}' fill='{badge.shape.fill}'
      stroke='{pen.color}' stroke-width='{pen.width}'/>
    {label}</g>

    """)
}

pub fn Canvas.svg(self, title: Str, width: Int, height: Int) -> Text {
  lines = @lines.sorted_by(line => Int(line.0)).map(line => copy line.1)
  picture: Html = """
    <svg xmlns='http://www.w3.org/2000/svg' width='{width}' height='{height}'
      viewBox='0 0 {width} {height}' font-family='Helvetica, Arial, Liberation Sans, sans-serif'>
    <title>{title}</title>
    <rect width='{width}' height='{height}' fill='{palette.white}'/>
    {@bands}<g fill='none'>
    {lines}</g>
    {@marks}</svg>

    """

  picture.xml()
}
