import ./chart_viewer { SeenLabel, SeenLine, Sheet }
import ./dial { Request }
import ./model { Length }
import ./moves
import ./numbers { float }
import ./reader
import ./svg_text { Spot }

const pit: Str = embed "../examples/pit.txt"

fn swept_from(source: Str, request: Request) -> Sweep { sweep.vary(reader.read(source), request) }

// Turns numbers into pixels, going by an axis's first and last ticks.
data Ruler { first: F64, first_pixel: F64, pixels_each: F64 }

fn ruler(ticks: [SeenLabel], pixel: fn(SeenLabel) -> Int) -> Ruler {
  values = ticks.map(tick => tick.text.to_float() else panic("a tick is a number"))
  length = F64(pixel(ticks[ticks.size - 1]) - pixel(ticks[0]))
  Ruler {
    first: values[0],
    first_pixel: F64(pixel(ticks[0])),
    pixels_each: length / (values[ticks.size - 1] - values[0]),
  }
}

// The ticks and the spot are each rounded to a pixel.
fn Ruler.shows(self, number: Fraction, pixel: Int) -> Bool {
  (@first_pixel + (float(number) - @first) * @pixels_each - F64(pixel)).abs() < 1.6
}

fn Sheet.ticks(self) -> List<SeenLabel> {
  @labels.filter(label => label.color == "#5b6875" and label.text.to_float() is not none)
}

// `corners` are the top left, bottom left and bottom right of the axes.
data Plot { seen: Sheet, corners: List<Spot>, across: Ruler, up: Ruler }

fn look_at(swept: Sweep, asked: Size? = none) -> Plot {
  seen = chart_viewer.read(draw(swept, asked))
  corners = (seen.lines.first_where(line => line.points.size == 3) else panic("it has axes")).points
  ticks = seen.ticks()
  across = ruler(ticks.filter(tick => tick.top > corners[1].y), tick => tick.middle().x)
  up = ruler(ticks.filter(tick => tick.top <= corners[1].y), tick => tick.bottom - 7)
  Plot { seen, corners, across, up }
}

fn Plot.shows(self, spot: Spot, range: Range, number: Fraction) -> Bool {
  @across.shows(number, spot.x) and @up.shows(range.cost.at(number), spot.y)
}

fn Plot.is_on_edge(self, spot: Spot) -> Bool {
  (left, top, right, bottom) = (@corners[0].x, @corners[0].y, @corners[2].x, @corners[2].y)
  left <= spot.x <= right
    and top <= spot.y <= bottom
    and (spot.x == left or spot.x == right or spot.y == top)
}

fn is_along(spot: Spot, line: SeenLine) -> Bool {
  (from, to) = (line.points[0], line.points[1])
  (run, rise) = (to.x - from.x, to.y - from.y)
  off = (run * (spot.y - from.y) - rise * (spot.x - from.x)).abs()
  from.x <= spot.x <= to.x and off <= 2 * (run * run + rise * rise).isqrt()
}

// Where the lines from a tag lead.
fn Plot.targets(self, tag: SeenLabel) -> List<Spot> {
  @seen.lines.filter_map(line => {
    start = line.points[0]
    touches = tag.left <= start.x <= tag.right and tag.top <= start.y <= tag.bottom
    if touches and line.is_dashed and line.color == tag.color { line.points[1] } else { none }
  })
}

// Writes out the list of plans. A tag begins each, and is followed by two rows of heading.
fn listed_plans(seen: Sheet) -> Text {
  first =
    seen.labels.find_where(label => label.text.starts_with("Plan 1,")) else panic("it has a list")
  labels = seen.labels[first - 1..]
  var text = "", tag = 0
  for at, label in labels {
    if label.is_tag { tag = at }

    if at == tag + 1 {
      expect label.text.starts_with("Plan {labels[tag].text},")
      expect labels[tag].top < label.middle().y < labels[tag].bottom
      text += "\n{label.text} "
    } else if at > tag {
      expect label.top >= labels[at - 1].bottom
      depth = (label.left - labels[tag + 1].left) / 16
      text += "{"  ".repeat(if at == tag + 2 { 0 } else { depth + 1 })}{label.text}\n"
    }
  }

  text
}

fn expect_true_chart(swept: Sweep, asked: Size? = none) {
  plot = look_at(swept, asked)
  expect plot.seen.clashes() == []
  expect listed_plans(plot.seen) == "\n{report.write(swept, asked).cut_text("\n\n").1 else ""}"
  expect plot.across.shows(swept.dial.from, plot.corners[1].x)
  expect plot.across.shows(swept.dial.to, plot.corners[2].x)

  thick = plot.seen.lines.filter(line => line.width > 3.0)
  gray = plot.seen.lines.filter(line => line.color == "#a3adb8")
  expect thick.size == swept.ranges.size and gray.size == swept.ranges.size
  for at, range in swept.ranges {
    tags = plot.seen.labels.filter(label => label.is_tag and label.text == "{at + 1}")
    expect tags.size == 3 and tags.all(tag => tag.color == tags[0].color)
    own = thick.first_where(line => {
      line.color == tags[0].color
        and plot.shows(line.points[0], range, range.from)
        and plot.shows(line.points[1], range, range.to)
    }) else panic("a plan has a thick line over its range, in its tags' color")

    expect gray[at].points.all(end => plot.is_on_edge(end))
    expect own.points.all(end => is_along(end, gray[at]))

    targets = tags.flat_map(tag => plot.targets(tag))
    expect targets.size == 2 and targets.has(gray[at].points[1])
    expect targets.any(target => is_along(target, own))
    expect at == 0 or plot.seen.rings.any(ring => plot.shows(ring, range, range.from))
  }

  written = swept.dial.written
  holding = swept.ranges.filter(
    range => not written.is_below(range.from) and not range.to.is_below(written)
  )
  expect plot.seen.rings.size == swept.ranges.size - 1 + min(holding.size, 1)
  expect plot.seen.labels.count(label => label.text.starts_with("written as"))
    == min(holding.size, 1)
  expect holding.all(range => plot.seen.rings.any(ring => plot.shows(ring, range, written)))
}

test "any number's chart has its lines, tags and marks in the right places" (
  seed: u64,
  length: Length,
  pick: u16,
) {
  (_, swept) = moves.random_sweep(seed, length, pick, "-7/3", "2")
  expect_true_chart(swept, each(none, 0, 6))
}

test "the chart names its axes, its flips and the number as written" {
  swept = swept_from(pit, Request { line: 29, from: "-10", to: "200" })
  expect_true_chart(swept)

  seen = look_at(swept).seen
  expect seen.label("Is the road safe?").top < seen.label("written as 40").top
  expect seen.label("≈20.6897").right
    < seen.label("written as 40").left
    < seen.label("≈127.2727").left
  expect seen.label("Expected cost (thousands of dollars)").right
    < seen.label("cost consequences, on line 29 (thousands of dollars)").left
}

// The flips' labels and the number as written, from left to right.
fn Plot.marks(self) -> List<Text> {
  @seen.labels
    .filter(label => not label.is_tag and 80 < label.top < marks_bottom)
    .filter(label => label.right <= @corners[2].x)
    .map(label => label.text)
}

test "a moving amount's marks have the places that were asked for" {
  source = pit.replace("closed, *:    40", "closed, *: 40.5")
  swept = swept_from(source, Request { line: 29, from: "-10", to: "200" })
  expect look_at(swept, 0).marks() == ["≈21", "written as 81/2 ≈40", "≈127"]
  expect look_at(swept, 6).marks() == ["≈20.689655", "written as 40.5", "≈127.272727"]
  expect look_at(swept, 0).seen.label("Varying line 29, cost consequences, written as 81/2 ≈40").top
    < marks_bottom
}

test "a moving chance's marks keep their places" {
  swept = swept_from(pit, Request { line: 7, outcome: "weak" })
  expect look_at(swept, each(0, 6)).marks() == ["≈0.0682", "written as 0.25", "≈0.4559"]
}

test "flips get more places than were asked for, if two would look alike" {
  source = pit.replace("open, weak:   200", "open, weak: 0.4").replace("pit: 5", "pit: 0.01")
  swept = swept_from(source, Request { line: 29, from: "0", to: "1" })
  expect look_at(swept, 0).marks() == ["≈0.0", "≈0.3"]
  expect_true_chart(swept, 0)
}

test "the ticks are the same with any places" {
  swept = swept_from(pit, Request { line: 29, from: "20.5", to: "20.75" })
  ticks = look_at(swept, each(0, 6)).seen.ticks().map(tick => tick.text)
  expect ticks == look_at(swept).seen.ticks().map(tick => tick.text) and ticks.has("20.55")
}

test "the number as written is marked at either end, but not beyond" {
  (from, to) = each(("1/4", "1"), ("0", "1/4"), ("0.2501", "1"), ("0", "0.2499"))
  expect_true_chart(swept_from(pit, Request { line: 7, outcome: "weak", from, to }))
}

// The flips are `apart` from each other, and the first is that far above `first`.
fn many_ways(count: Int, first: Str, apart: Str) -> Sweep {
  ways = List.filled_by(count, way => "way {way}")
  var source = "chance slide: yes, no\n  1/2 yes, 1/2 no\nchoice road: {ways.join(", ")}\n"
  source += "cost harm\n  given road, slide\n"
  var flip = numbers.number(first), base = fraction.whole(0)
  for at, way in ways {
    source += "  {way}, no: {base}\n  {way}, yes: {base.plus(fraction.whole(count / 2 - at))}\n"
    flip = flip.plus(numbers.number(apart))
    base = base.plus(flip)
  }

  swept_from(source, Request { line: 2, outcome: "yes" })
}

test "no labels overlap with many plans whose flips are almost together" {
  count = each(10, 40)
  swept = many_ways(count, each("0", "1/2", "0.9999"), each("1/1000000", "1/7{"0".repeat(20)}"))
  expect swept.ranges.size == count
  expect_true_chart(swept)
}

test "ten plans have ten colors, and no two flips look alike" {
  labels = look_at(many_ways(10, "1/3", "1/1000000")).seen.labels
  expect Set.of(labels.filter(label => label.is_tag).map(tag => tag.color)).size == 10
  expect Set.of(labels.map(label => label.text).filter(text => text.starts_with("≈0.3333"))).size
    == 9
}

test "long plans go in columns, so that the picture keeps a slide's shape" {
  var source = "chance slab: weak, strong\n  1/4 weak, 3/4 strong\n"
  for pit_number in 1..=3 {
    source += "chance pit {pit_number}: fails, holds\n  given slab\n  strong: 0.1 fails, 0.9 holds\n"
    source += "  weak: 0.{5 + pit_number} fails, 0.{5 - pit_number} holds\n"
  }

  source += "choice road: closed, open\n  knows pit 1, pit 2, pit 3\n"
  source += "cost harm\n  given road, slab\n  closed, *: 40\n  open, weak: 400\n  open, strong: 0\n"
  swept = swept_from(source, Request { line: 2, outcome: "weak" })
  expect swept.ranges.size == 9
  expect_true_chart(swept)

  seen = look_at(swept).seen
  expect seen.height < seen.width < 2 * seen.height
}

test "long names make room for themselves" {
  long = "a very long name ".repeat(12)
  name = each("Is the road safe?", "thousands of dollars", "slab", "carry on")
  expect_true_chart(swept_from(pit.replace(name, long.trim()), Request {
    line: 7,
    outcome: "weak",
  }))
}
