// Picks an SVG's text apart, for the viewers of the tree and of the chart.
import ./numbers

pub data Spot { x: Int, y: Int }

pub fn between(text: Str, start: Str, end: Str) -> Text {
  (text.cut_text(start).1 else panic("the picture lacks {start}")).cut_text(end).0
}

pub fn attribute(element: Str, name: Str) -> Text { between(element, " {name}='", "'") }

pub fn pixels(element: Str, name: Str) -> Int { numbers.integer(attribute(element, name)) }

pub fn stroke_width(element: Str) -> F64 {
  attribute(element, "stroke-width").to_float() else panic("a width is a number")
}
