// Reads a chart's SVG back as labels, lines and rings. It shares only its guess at a text's width
// with the program.
import ./canvas { Font }

pub data Spot { x: Int, y: Int }

// A tag's box is its patch of color, and `color` is then the patch's.
pub data SeenLabel {
  text: Text,
  color: Text,
  is_tag: Bool,
  left: Int,
  top: Int,
  right: Int,
  bottom: Int,
}

pub data SeenLine { color: Text, width: F64, is_dashed: Bool, points: List<Spot> }

pub data Sheet {
  width: Int,
  height: Int,
  labels: List<SeenLabel> = [],
  lines: List<SeenLine> = [],
  rings: List<Spot> = [],
}

pub fn read(svg: Str) -> Sheet {
  var sheet = Sheet { width: number(svg, "width"), height: number(svg, "height") }
  elements = svg.lines()
  for at, element in elements {
    if element.contains("<text") { sheet.labels.push(read_label(element, elements[at - 1])) }
    if element.starts_with("<polyline") { sheet.lines.push(read_line(element)) }
    if element.starts_with("<circle") {
      sheet.rings.push(Spot { x: number(element, "cx"), y: number(element, "cy") })
    }
  }

  sheet
}

fn read_label(element: Str, before: Str) -> SeenLabel {
  text = between(between(element, "<text", "/text>"), ">", "<")
  if before.starts_with("<rect x=") {
    (left, top) = (number(before, "x"), number(before, "y"))
    (right, bottom) = (left + number(before, "width"), top + number(before, "height"))
    return SeenLabel {
      text,
      color: attribute(before, "fill"),
      is_tag: true,
      left,
      top,
      right,
      bottom,
    }
  }

  size = number(element, "font-size")
  font = Font.all.first_where(font => font.size == size) else panic("the font is the canvas's")
  length = font.measure(text)
  behind = match attribute(element, "text-anchor") {
    "start" => 0
    "middle" => length / 2
    else => length
  }

  (x, y) = (number(element, "x"), number(element, "y"))
  (left, top, right, bottom) = if element.contains("rotate(-90 {x} {y})") {
    (x - size, y + behind - length, x + size / 4, y + behind)
  } else {
    (x - behind, y - size, x - behind + length, y + size / 4)
  }

  SeenLabel { text, color: attribute(element, "fill"), is_tag: false, left, top, right, bottom }
}

fn read_line(element: Str) -> SeenLine {
  points = attribute(element, "points").words().map(pair => {
    (x, y) = pair.cut(',')
    Spot { x: whole(x), y: whole(y else "") }
  })

  SeenLine {
    color: attribute(element, "stroke"),
    width: attribute(element, "stroke-width").to_float() else panic("a width is a number"),
    is_dashed: attribute(element, "stroke-dasharray") != "none",
    points,
  }
}

pub fn Sheet.label(self, text: Str) -> SeenLabel {
  @labels.first_where(label => label.text == text and not label.is_tag)
    else panic("the chart lacks '{text}'")
}

pub fn SeenLabel.middle(self) -> Spot { Spot { x: (@left + @right) / 2, y: (@top + @bottom) / 2 } }

// The labels that run off the sheet, and the pairs that overlap.
pub fn Sheet.clashes(self) -> List<Text> {
  var found = List<Text>()
  for at, a in @labels {
    if a.left < 0 or a.top < 0 or a.right > @width or a.bottom > @height { found.push(a.text) }
    for b in @labels[..at] {
      if a.left < b.right and b.left < a.right and a.top < b.bottom and b.top < a.bottom {
        found.push("{a.text} / {b.text}")
      }
    }
  }

  found
}

fn between(text: Str, start: Str, end: Str) -> Text {
  (text.cut_text(start).1 else panic("the chart lacks {start}")).cut_text(end).0
}

fn attribute(element: Str, name: Str) -> Text { between(element, " {name}='", "'") }

fn whole(text: Str) -> Int { text.to_int() else panic("'{text}' isn't a whole number") }

fn number(element: Str, name: Str) -> Int { whole(attribute(element, name)) }
