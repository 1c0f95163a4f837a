// The numbered plans beside the chart, in the text's words.
import ./canvas { Canvas, Font, Point }
import ./palette
import ./report { Places }
import ./sweep { Sweep }

const line_height = 18
const indent = 16
const gap = 24

const colors: List<Literal> = [
  palette.blue,
  "#d06a00",
  "#1e8449",
  "#c0262d",
  "#7b3fb5",
  "#0b8a94",
  "#8a5424",
  "#d1388f",
  "#76800c",
  "#23286b",
]

// `plan` is the position of its range.
pub fn color_of(plan: Size) -> Literal { colors[plan % colors.size] }

// `x` is measured from the left of the plan's tag.
data Row { x: Int, font: Font, text: Text }

data Entry { rows: List<Row>, width: Int, height: Int }

fn describe(swept: Sweep, plan: Size, places: Places) -> Entry {
  range = swept.ranges[plan]
  x = canvas.tag_width("{swept.ranges.size}") + 8
  var rows: List<Row> = [
    Row { x, font: :strong, text: report.heading(plan + 1, range, places) },
    Row { x, font: :faint, text: report.costs(range, swept.unit, places) },
  ]

  for line in swept.lines(range) {
    rows.push(Row { x: x + indent * line.depth, font: :plain, text: line.text })
  }

  width = rows.map(row => row.x + row.font.measure(row.text)).max() else panic("it has a heading")
  Entry { rows, width, height: rows.size * line_height + gap / 2 }
}

// `starts` has the top left of each entry, and `corner` is the bottom right of them all.
data Columns { starts: List<Point>, corner: Point }

// An entry that would go past `bottom` begins a new column.
fn fill_columns(entries: [Entry], start: Point, bottom: Int) -> Columns {
  var filled = Columns { starts: [], corner: start }, at = start
  for entry in entries {
    if at.y > start.y and at.y + entry.height > bottom {
      at = Point { x: filled.corner.x + gap, y: start.y }
    }

    filled.starts.push(at)
    at.y += entry.height
    filled.corner = Point {
      x: max(filled.corner.x, at.x + entry.width),
      y: max(filled.corner.y, at.y),
    }
  }

  filled
}

// The columns reach down to `bottom`, or further if the picture would be too wide for a slide.
// Returns the bottom right corner of what it drew.
pub fn draw(edit sheet: Canvas, swept: Sweep, places: Places, start: Point, bottom: Int) -> Point {
  entries = List.filled_by(swept.ranges.size, plan => describe(swept, plan, places))
  var limit = bottom, columns = fill_columns(entries, start, limit)
  while 9 * columns.corner.x > 16 * limit {
    limit += limit / 20
    columns = fill_columns(entries, start, limit)
  }

  for plan, at in columns.starts {
    label = "{plan + 1}"
    center = Point { x: at.x + canvas.tag_width(label) / 2, y: at.y + line_height / 2 }
    sheet.tag(color_of(plan), center, label)
    for number, row in entries[plan].rows {
      sheet.text(
        row.font,
        Point { x: at.x + row.x, y: center.y + 5 + number * line_height },
        row.text,
      )
    }
  }

  columns.corner
}
