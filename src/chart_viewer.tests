// Reads a chart's SVG back as labels, lines and rings. It shares only its guess at a text's width
// with the program.
import ./canvas { Font }
import ./numbers { integer }
import ./svg_text { Spot, attribute, between, pixels, stroke_width }

// A tag's box is its patch of color, and `color` is then the patch's.
pub data SeenLabel {
  text: Text,
  color: Text,
  is_tag: Bool,
  left: Int,
  top: Int,
  right: Int,
  bottom: Int,
}

pub data SeenLine { color: Text, width: F64, is_dashed: Bool, points: List<Spot> }

pub data Sheet {
  width: Int,
  height: Int,
  labels: List<SeenLabel> = [],
  lines: List<SeenLine> = [],
  rings: List<Spot> = [],
}

pub fn read(svg: Str) -> Sheet {
  var sheet = Sheet { width: pixels(svg, "width"), height: pixels(svg, "height") }
  elements = svg.lines()
  for at, element in elements {
    if element.contains("<text") { sheet.labels.push(read_label(element, elements[at - 1])) }
    if element.starts_with("<polyline") { sheet.lines.push(read_line(element)) }
    if element.starts_with("<circle") {
      sheet.rings.push(Spot { x: pixels(element, "cx"), y: pixels(element, "cy") })
    }
  }

  sheet
}

fn read_label(element: Str, before: Str) -> SeenLabel {
  text = between(between(element, "<text", "/text>"), ">", "<")
  if before.starts_with("<rect x=") {
    (left, top) = (pixels(before, "x"), pixels(before, "y"))
    (right, bottom) = (left + pixels(before, "width"), top + pixels(before, "height"))
    return SeenLabel {
      text,
      color: attribute(before, "fill"),
      is_tag: true,
      left,
      top,
      right,
      bottom,
    }
  }

  size = pixels(element, "font-size")
  font = Font.all.first_where(font => font.size == size) else panic("the font is the canvas's")
  length = font.measure(text)
  behind = match attribute(element, "text-anchor") {
    "start" => 0
    "middle" => length / 2
    else => length
  }

  (x, y) = (pixels(element, "x"), pixels(element, "y"))
  (left, top, right, bottom) = if element.contains("rotate(-90 {x} {y})") {
    (x - size, y + behind - length, x + size / 4, y + behind)
  } else {
    (x - behind, y - size, x - behind + length, y + size / 4)
  }

  SeenLabel { text, color: attribute(element, "fill"), is_tag: false, left, top, right, bottom }
}

fn read_line(element: Str) -> SeenLine {
  points = attribute(element, "points").words().map(pair => {
    (x, y) = pair.cut(',')
    Spot { x: integer(x), y: integer(y else "") }
  })

  SeenLine {
    color: attribute(element, "stroke"),
    width: stroke_width(element),
    is_dashed: attribute(element, "stroke-dasharray") != "none",
    points,
  }
}

pub fn Sheet.label(self, text: Str) -> SeenLabel {
  @labels.first_where(label => label.text == text and not label.is_tag)
    else panic("the chart lacks '{text}'")
}

pub fn SeenLabel.middle(self) -> Spot { Spot { x: (@left + @right) / 2, y: (@top + @bottom) / 2 } }

// The labels that run off the sheet, and the pairs that overlap.
pub fn Sheet.clashes(self) -> List<Text> {
  var found = List<Text>()
  for at, a in @labels {
    if a.left < 0 or a.top < 0 or a.right > @width or a.bottom > @height { found.push(a.text) }
    for b in @labels[..at] {
      if a.left < b.right and b.left < a.right and a.top < b.bottom and b.top < a.bottom {
        found.push("{a.text} / {b.text}")
      }
    }
  }

  found
}
