// Draws each plan's expected cost against the moving number.
//
// The lowest cost bends only downward, and no plan's line goes under it. So the space below it is
// free for the plans' numbers, and lines leave the chart only by its top and sides.
import ./axis { Axis, Label }
import ./canvas { Canvas, Font, Point, Stroke, margin }
import ./fraction { Fraction }
import ./frame { Frame, Scale }
import ./linear { Linear }
import ./palette
import ./report { Places }
import ./roster { color_of }
import ./sweep { Range, Sweep }
import ./titles
import ./wording

const roster_top = 90
const marks_bottom = 110
const least_width = 560
const gap = 8
const tag_height = canvas.box_height + 4
const leader_length = 32

const key = "A plan is thick where it's cheapest, and gray elsewhere. Dashed lines mark the flips."

const elsewhere = Stroke { color: palette.light_gray, width: 1.2 }
const flip_stroke = Stroke { color: palette.dark_gray, width: 1.0, dashes: "4 4" }
const written_stroke = Stroke { color: palette.ink, width: 1.4 }

// What's labeled above the chart: a flip, the number as written, or a plan whose line leaves there.
type Meaning = flip | written | plan(Size)

data Mark { number: Fraction, meaning: Meaning, label: Text }

fn Mark.size(self) -> Size {
  gap + if @meaning is :plan(_) { canvas.tag_width(@label) } else { Font.strong.measure(@label) }
}

type Chart { swept: read Sweep, area: Frame, sheet: Canvas }

pub fn draw(swept: Sweep, asked_places: Size? = none) -> Text {
  places = Places(swept.dial, asked_places)
  (across, up) = (Axis(swept.dial.from, swept.dial.to), cost_axis(swept.ranges))
  marks = find_marks(swept, places, across, up)
  var chart = Chart { swept, area: fit_frame(swept, across, up, marks), sheet: Canvas() }

  title = swept.title else "Cheapest plans"
  titles_right = titles.draw(edit chart.sheet, title, report.varying(swept.dial, places))
  corner = chart.draw_plot(marks)
  roster_start = Point { x: corner.x + margin, y: roster_top }
  end = roster.draw(edit chart.sheet, swept, places, roster_start, corner.y)
  chart.sheet.svg(title, max(end.x, titles_right) + margin, max(end.y, corner.y) + margin)
}

// The frame has room for the marks along its top, and for every plan's tag along its bottom and its
// right side.
fn fit_frame(swept: Sweep, across: Axis, up: Axis, marks: [Mark]) -> Frame {
  count = swept.ranges.size
  width = max(least_width, max(marks.sum(mark => mark.size()), count * tag_room(swept)))
  height = max(width * 3 / 4, count * tag_height)

  // Crowded marks are pushed far aside, and their lines need more height to be told apart.
  top = marks_bottom + max(leader_length, 6 * marks.size)
  Frame(
    Scale { axis: across, name: across_name(swept) },
    Scale { axis: up, name: wording.with_unit("Expected cost", swept.unit) },
    Point { x: margin, y: top },
    width,
    height,
  )
}

fn tag_room(swept: Sweep) -> Size { canvas.tag_width("{swept.ranges.size}") + gap }

fn across_name(swept: Sweep) -> Text {
  name = "{swept.dial.subject}, on line {swept.dial.line}"
  if swept.dial.spot is :amount(_, _) { wording.with_unit(name, swept.unit) } else { name }
}

// It spans the lowest costs, with room below for tags, and above for the other lines.
fn cost_axis(ranges: [Range]) -> Axis {
  var low = ranges[0].cost.at(ranges[0].from), high = low
  for range in ranges {
    cost = range.cost.at(range.to)
    if cost.is_below(low) { low = cost }
    if high.is_below(cost) { high = cost }
  }

  // A cost that never changes has no span of its own.
  span = [high.minus(low), high, fraction.whole(0).minus(low)].first_where(
    size => size.is_positive()
  ) else fraction.whole(1)
  Axis(low.minus(span.divided_by(fraction.whole(8))), high.plus(span.divided_by(fraction.whole(4))))
}

// The numbers at which a plan's line comes into the chart, and leaves it.
fn visible(cost: Linear, across: Axis, up: Axis) -> (Fraction, Fraction) {
  top = linear.through(up.high, up.high)
  (
    if up.has(cost.at(across.low)) { across.low } else { top.crossing(cost) },
    if up.has(cost.at(across.high)) { across.high } else { cost.crossing(top) },
  )
}

spec fn shows_flips_apart(flips: [Fraction], places: Int) -> Bool {
  every at in 1..flips.size {
    flips[at - 1].value().rounded(places) != flips[at].value().rounded(places)
  }
}

// Places are added until no flip looks like the next.
fn flip_places(flips: [Fraction], fewest: Size) -> Size {
  claim result >= fewest and shows_flips_apart(flips, result)
  claim every fewer in fewest..result { not shows_flips_apart(flips, fewer) }

  var places = fewest
  while any at in 1..flips.size { flips[at - 1].rounds_like(flips[at], places) } { places += 1 }
  places
}

// Lists them from left to right.
fn find_marks(swept: Sweep, places: Places, across: Axis, up: Axis) -> List<Mark> {
  flips = swept.ranges[1..].map(range => range.from)
  shown = flip_places(flips, places.number)
  var marks = flips.map(number => Mark { number, meaning: :flip, label: number.decimal(shown) })
  if across.has(swept.dial.written) {
    label = report.as_written(swept.dial, places)
    marks.push(Mark { number: swept.dial.written, meaning: :written, label })
  }

  for plan, range in swept.ranges {
    number = visible(range.cost, across, up).1
    if number != across.high {
      marks.push(Mark { number, meaning: :plan(plan), label: "{plan + 1}" })
    }
  }

  marks.sort_with((a, b) => a.number.is_below(b.number))
  marks
}

// Draws the frame, all that's in and around it, and the key. Returns their bottom right corner.
fn Chart.draw_plot(edit self, marks: [Mark]) -> Point {
  corner = @area.draw(edit @sheet)
  @draw_lines()
  @draw_marks(marks)
  @tag_ranges()
  @tag_right_ends()

  bottom = corner.y + margin
  @sheet.text(:note, Point { x: @area.corner.x, y: bottom }, key)
  Point { x: max(corner.x, @area.right() + leader_length + tag_room(@swept)), y: bottom }
}

fn Chart.point(self, cost: Linear, number: Fraction) -> Point {
  Point { x: @area.x(number), y: @area.y(cost.at(number)) }
}

fn Chart.draw_lines(edit self) {
  var thick = List<(Literal, Point, Point)>()
  for plan, range in @swept.ranges {
    (from, to) = visible(range.cost, @area.across.axis, @area.up.axis)
    @sheet.rule(elsewhere, [@point(range.cost, from), @point(range.cost, to)])
    thick.push((color_of(plan), @point(range.cost, range.from), @point(range.cost, range.to)))
  }

  // The narrowest go on top, where they still show as dots.
  thick.sort_by(((_, start, end)) => start.x - end.x)
  for (color, start, end) in thick { @sheet.rule(Stroke { color, width: 5.0 }, [start, end]) }
}

fn Chart.draw_marks(edit self, marks: [Mark]) {
  (left, top) = (@area.corner.x, @area.corner.y)
  labels = marks.map(mark => Label { wanted: @area.x(mark.number) - left, size: mark.size() })
  for at, start in axis.spread(labels, @area.width) {
    mark = marks[at]
    end = Point { x: left + start + mark.size() / 2, y: marks_bottom }
    if mark.meaning is :plan(plan) {
      center = Point { ..end, y: end.y - canvas.box_height / 2 }
      @tag(plan, center, end, Point { x: @area.x(mark.number), y: top })
      continue
    }

    range = @swept.ranges.first_where(range => not range.to.is_below(mark.number))
      else panic("the ranges cover the axis")
    lowest = @point(range.cost, mark.number)
    (stroke, font, radius) = if mark.meaning == :flip {
      (flip_stroke, Font.plain, 6)
    } else {
      (written_stroke, Font.strong, 9)
    }

    @sheet.rule(stroke, [Point { ..lowest, y: @area.bottom() }, Point { ..lowest, y: top }, end])
    @sheet.ring(written_stroke, lowest, radius)
    @sheet.text(font, Point { ..end, y: end.y - 6 }, mark.label, "middle")
  }
}

// Writes a plan's number at `center`, with a line from its `edge` to `target`.
fn Chart.tag(edit self, plan: Size, center: Point, edge: Point, target: Point) {
  @sheet.rule(Stroke { color: color_of(plan), width: 1.2, dashes: "1 3" }, [edge, target])
  @sheet.tag(color_of(plan), center, "{plan + 1}")
}

// Points to the middle of each thick line, from below.
fn Chart.tag_ranges(edit self) {
  (left, size) = (@area.corner.x, tag_room(@swept))
  middles = @swept.ranges.map(range => {
    @point(range.cost, range.from.plus(range.to).divided_by(fraction.whole(2)))
  })

  labels = middles.map(middle => Label { wanted: middle.x - left, size })
  for plan, start in axis.spread(labels, @area.width) {
    edge = Point { x: left + start + size / 2, y: @area.bottom() - tag_height }
    @tag(plan, Point { ..edge, y: edge.y + canvas.box_height / 2 }, edge, middles[plan])
  }
}

// A range may be too narrow to see, so each line also has its number where it leaves the chart.
// Later plans are cheaper at the right side, so these come out from top to bottom.
fn Chart.tag_right_ends(edit self) {
  last = @area.across.axis.high
  var ends = List<(Size, Point)>()
  for plan, range in @swept.ranges {
    if @area.up.axis.has(range.cost.at(last)) { ends.push((plan, @point(range.cost, last))) }
  }

  top = @area.corner.y
  labels = ends.map(((_, end)) => Label { wanted: end.y - top, size: tag_height })
  for at, start in axis.spread(labels, @area.height) {
    (plan, end) = ends[at]
    edge = Point { x: end.x + leader_length, y: top + start + tag_height / 2 }
    @tag(plan, Point { ..edge, x: edge.x + canvas.tag_width("{plan + 1}") / 2 }, edge, end)
  }
}
