// Writes the ranges of a moving number, and their plans, as text.
import ./dial { Dial }
import ./fraction { Fraction }
import ./sweep { Range, Sweep }
import ./wording

pub const places = 4

pub fn write(swept: Sweep) -> Text {
  var text = ""
  if swept.title is some(title) { text += "{title}\n" }
  text += "{varying(swept.dial)}\n"
  for at, range in swept.ranges {
    text += "\n{heading(at + 1, range)} {costs(range, swept.unit)}\n"
    for line in swept.lines(range) { text += "{"  ".repeat(line.depth + 1)}{line.text}\n" }
  }

  text
}

fn number(value: Fraction) -> Text { wording.exactly(value, places) }

pub fn varying(moving: Dial) -> Text {
  "Varying line {moving.line}, {moving.subject}, {as_written(moving)}"
}

pub fn as_written(moving: Dial) -> Text { "written as {number(moving.written)}" }

pub fn heading(plan_number: Int, range: Range) -> Text {
  "Plan {plan_number}, from {number(range.from)} to {number(range.to)},"
}

pub fn costs(range: Range, unit: Text?) -> Text {
  (first, last) = (range.cost.at(range.from), range.cost.at(range.to))
  wording.with_unit("costs {number(first)} to {number(last)}", unit)
}
