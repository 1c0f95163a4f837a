// The two lines at the top of the tree's picture and of the chart.
import ./canvas { Canvas, Font, Point, margin }

const title_baseline = 42
const subtitle_baseline = 66

// Returns how far to the right they reach.
pub fn draw(edit sheet: Canvas, title: Str, subtitle: Str) -> Int {
  sheet.text(:title, Point { x: margin, y: title_baseline }, title)
  sheet.text(:subtitle, Point { x: margin, y: subtitle_baseline }, subtitle)
  margin + max(Font.title.measure(title), Font.subtitle.measure(subtitle))
}
