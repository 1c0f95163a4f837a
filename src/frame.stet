// A chart's two axes, with their ticks, grid and names.
import ./axis { Axis, Tick }
import ./canvas { Canvas, Font, Point, Stroke }
import ./fraction { Fraction }
import ./palette

const edge = Stroke { color: palette.dark_gray, width: 1.2 }
const grid = Stroke { color: "#edf0f4", width: 1.0 }
const gap = 10
const name_room = 28

pub data Scale { axis: Axis, name: Text }

// `corner` is the top left of the area between the axes.
pub type Frame {
  pub readonly across: Scale,
  pub readonly up: Scale,
  pub readonly corner: Point,
  pub readonly width: Int,
  pub readonly height: Int,
}

fn widest(ticks: [Tick]) -> Int {
  ticks.map(tick => Font.faint.measure(tick.label)).max() else panic("an axis has ticks")
}

// The labels begin at `start.x`, and the area at `start.y`. It's at least as large as it's asked to
// be, and larger if its own labels need that.
pub fn Frame.new(across: Scale, up: Scale, start: Point, width: Int, height: Int) -> Frame {
  ticks = across.axis.ticks()
  ticks_width = (ticks.size + 1) * (widest(ticks) + gap)
  indent = name_room + max(widest(up.axis.ticks()) + gap, widest(ticks) / 2)
  Frame {
    across,
    up,
    corner: Point { ..start, x: start.x + indent },
    width: max(width, max(ticks_width, Font.plain.measure(across.name))),
    height: max(height, Font.plain.measure(up.name)),
  }
}

pub fn Frame.right(self) -> Int { @corner.x + @width }

pub fn Frame.bottom(self) -> Int { @corner.y + @height }

pub fn Frame.x(self, number: Fraction) -> Int { @corner.x + @across.axis.pixel(number, @width) }

pub fn Frame.y(self, number: Fraction) -> Int { @bottom() - @up.axis.pixel(number, @height) }

// Returns the bottom right corner of what it drew.
pub fn Frame.draw(self, edit sheet: Canvas) -> Point {
  (left, right, bottom) = (@corner.x, @right(), @bottom())
  rising = @up.axis.ticks()
  for tick in rising {
    y = @y(tick.number)
    sheet.rule(grid, [Point { x: left, y }, Point { x: right, y }])
    sheet.text(:faint, Point { x: left - gap, y: y + 4 }, tick.label, "end")
  }

  ticks = @across.axis.ticks()
  for tick in ticks {
    x = @x(tick.number)
    sheet.rule(edge, [Point { x, y: bottom }, Point { x, y: bottom + 5 }])
    sheet.text(:faint, Point { x, y: bottom + 23 }, tick.label, "middle")
  }

  sheet.rule(edge, [@corner, Point { x: left, y: bottom }, Point { x: right, y: bottom }])
  sheet.text(:plain, Point { x: left + @width / 2, y: bottom + 46 }, @across.name, "middle")
  beside = Point { x: left - widest(rising) - 2 * gap - 4, y: @corner.y + @height / 2 }
  sheet.upward_text(:plain, beside, @up.name)
  Point { x: right + widest(ticks) / 2, y: bottom + 50 }
}
