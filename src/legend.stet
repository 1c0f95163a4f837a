// The key below the picture.
import ./canvas { Badge, Canvas, Font, Pen, Point, Shape }

pub const height = 78
const sample = 28
const gap = 20

const shape_meanings: List<(Shape, Text)> = [
  (:choice, "choice, with its expected total cost"),
  (:chance, "chance, with its expected total cost"),
  (:ending, "ending, shared if identical"),
]

const pen_meanings: List<(Pen, Text)> = [
  (:chosen, "cheapest plan"),
  (:tied, "tied for cheapest"),
  (:chosen_aside, "cheapest, if you were there"),
  (:aside, "costs more"),
]

// Returns how far to the right it reaches.
pub fn draw(edit sheet: Canvas, left: Int, top: Int) -> Int {
  var shapes = Point { x: left, y: top + 26 }, pens = Point { x: left, y: top + 54 }
  for (shape, meaning) in shape_meanings {
    sheet.badge(Badge { shape, is_on_plan: true, label: "", tooltip: meaning }, shapes, sample)
    shapes.x = explain(edit sheet, Point { ..shapes, x: shapes.x + sample }, meaning)
  }

  for (pen, meaning) in pen_meanings {
    end = Point { ..pens, x: pens.x + sample }
    sheet.line(pen, [pens, end])
    if pen == :aside { sheet.strike(Point { ..pens, x: pens.x + sample / 2 }) }
    pens.x = explain(edit sheet, end, meaning)
  }

  max(shapes.x, pens.x)
}

// Writes what a sample means after its end, and returns where the next sample can start.
fn explain(edit sheet: Canvas, end: Point, meaning: Str) -> Int {
  sheet.text(:note, Point { x: end.x + 7, y: end.y + 4 }, meaning)
  end.x + Font.note.measure(meaning) + gap
}
