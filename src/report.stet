// Puts the ranges of a moving number into words. `write` makes the whole report for --text, and the
// chart and its roster use the same phrases and places.
import ./dial { Dial }
import ./sweep { Range, Sweep }
import ./wording { exactly }

const usual_vary_places = 4

// The decimal places for the plans' costs, and for the moving number.
pub data Places { cost: Size, number: Size }

// The places that were asked for are for costs, so a moving chance keeps the usual ones.
pub fn Places.new(moving: Dial, asked: Size?) -> Places {
  cost = asked else usual_vary_places
  Places { cost, number: if moving.spot is :amount(_, _) { cost } else { usual_vary_places } }
}

pub fn write(swept: Sweep, asked_places: Size? = none) -> Text {
  places = Places(swept.dial, asked_places)
  var text = ""
  if swept.title is some(title) { text += "{title}\n" }
  text += "{varying(swept.dial, places)}\n"
  for at, range in swept.ranges {
    text += "\n{heading(at + 1, range, places)} {costs(range, swept.unit, places)}\n"
    for line in swept.lines(range) { text += "{"  ".repeat(line.depth + 1)}{line.text}\n" }
  }

  text
}

pub fn varying(moving: Dial, places: Places) -> Text {
  "Varying line {moving.line}, {moving.subject}, {as_written(moving, places)}"
}

pub fn as_written(moving: Dial, places: Places) -> Text {
  "written as {exactly(moving.written, places.number)}"
}

pub fn heading(plan_number: Int, range: Range, places: Places) -> Text {
  (from, to) = (exactly(range.from, places.number), exactly(range.to, places.number))
  "Plan {plan_number}, from {from} to {to},"
}

pub fn costs(range: Range, unit: Text?, places: Places) -> Text {
  (first, last) = (range.cost.at(range.from), range.cost.at(range.to))
  wording.with_unit("costs {exactly(first, places.cost)} to {exactly(last, places.cost)}", unit)
}
