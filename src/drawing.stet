// Draws a solved tree from left to right, under a heading for each step.
import ./canvas { Badge, Canvas, Font, Pen, Point, Shape, margin }
import ./fan { Fan, Role }
import ./fraction { Fraction }
import ./layout { Column, Slot }
import ./legend
import ./titles
import ./tree { Node, NodeId }
import ./wording

const padding = 10
const spread = 26  // A fork's branches fan out over this width, before their labels begin.
const line_height = 15
const bands_top = 82

// Where a column is across the page. Its badges are at its left, and its labels to their right.
data Band { left: Int, badge_width: Int, right: Int, heading: List<(Font, Text)> }

type Drawing { solved: read Fan, places: Size, is_on_plan: List<Bool>, sheet: Canvas }

pub fn draw(solved: Fan, asked_places: Size? = none) -> Text {
  var drawing = Drawing {
    solved,
    places: wording.cost_places(solved, asked_places),
    is_on_plan: solved.tree.reached_by_plan(solved.root),
    sheet: Canvas(),
  }

  title = solved.title else "Decision tree"
  titles_right = titles.draw(edit drawing.sheet, title, wording.verdict(solved, drawing.places))
  corner = drawing.draw_tree()
  legend_right = legend.draw(edit drawing.sheet, margin, corner.y)
  width = max(corner.x, max(titles_right, legend_right)) + margin
  drawing.sheet.svg(title, width, corner.y + legend.height)
}

// Returns the bottom right corner of what it drew.
fn Drawing.draw_tree(edit self) -> Point {
  var columns = layout.arrange(@solved.tree.nodes, @solved.root)
  bands = @measure_bands(columns)
  top = bands_top + 2 * padding + line_height * largest(bands.map(band => band.heading.size))
  for edit column in columns {
    for edit slot in column.slots { slot.y += top }
  }

  bottom = padding + largest(columns.flat_map(column => column.slots.map(slot => slot.bottom())))
  for band in bands { @draw_band(band, bottom) }

  var arriving: List<List<Pen>> = [[:on_plan]]
  for at, column in columns {
    band = bands[at]
    for slot in column.slots {
      if not slot.is_lane { @draw_node(slot, band) }
    }

    if columns.get(at + 1) is some(next) {
      arriving = @draw_lines(column, band, arriving, next, bands[at + 1].left)
    }
  }

  Point { x: bands[bands.size - 1].right + padding, y: bottom }
}

fn largest(lengths: [Int]) -> Int { lengths.max() else 0 }

fn Drawing.measure_bands(self, columns: [Column]) -> List<Band> {
  var bands = List<Band>(), left = margin + padding
  for at, column in columns {
    nodes = column.slots.filter(slot => not slot.is_lane).map(slot => @solved.tree.nodes[slot.node])
    badge_width = 16 + largest(nodes.map(node => Font.strong.measure(node.cost.decimal(@places))))
    needed = max(badge_width + largest(nodes.map(node => @fan_width(node))), 70)
    heading = @heading(column.step, needed)
    right = left + max(needed, largest(heading.map(((font, text)) => font.measure(text))))
    bands.push(Band { left, badge_width, right, heading })
    if columns.get(at + 1) is some(next) { left = right + gutter_width(column, next) }
  }

  bands
}

fn Drawing.fan_width(self, node: Node) -> Int {
  largest(List.filled_by(node.branches.size, at => {
    name = Font.strong.measure(@branch_name(node, at))
    spread + max(name, Font.note.measure(@branch_detail(node, at)))
  }))
}

// A gutter widens for steep lines, so that they can still be told apart.
fn gutter_width(column: Column, next: Column) -> Int {
  var climb = 0
  for slot in column.slots {
    for exit, target in slot.exits {
      climb = max(climb, (next.slots[target].y - slot.exit_y(exit)).abs())
    }
  }

  3 * padding + 4 * climb.isqrt()
}

table caption(role: Role) -> Str {
  :choice   => "choice"
  :observed => "observed"
  :hidden   => "unknown when choosing"
}

fn Drawing.heading(self, at: Size, width: Int) -> List<(Font, Text)> {
  step = @solved.steps.get(at) else return [(:strong, "total cost")]
  var parts: List<(Font, Text)> = [(:strong, step.name), (:note, caption(step.role))]
  if step.evidence.size > 0 {
    parts.push((:reversed, "reversed, given {step.evidence.join(", ")}"))
  }

  parts.flat_map(((font, text)) => font.wrap(text, width).map(line => (font, copy line)))
}

fn Drawing.branch_name(self, fork: Node, at: Size) -> Text {
  @solved.steps[fork.step].states[fork.branches[at].state]
}

// What's written below a branch: an outcome's chance, or an option's expected cost.
fn Drawing.branch_detail(self, fork: Node, at: Size) -> Text {
  if fork.kind is :chance(chances) { return "{chances[at]} ({percent(chances[at])})" }

  cost = @solved.tree.nodes[fork.branches[at].next].cost.decimal(@places)
  if fork.is_tied_at(at) { "{cost} (tie)" } else { cost }
}

// A branch's chance is strictly between 0 and 1, and mustn't be rounded to look like either.
fn percent(chance: Fraction) -> Text {
  var places: Size = 1
  while [0, 1].any(end => chance.rounds_like(fraction.whole(end), places + 2)) { places += 1 }
  "{chance.times(fraction.whole(100)).decimal(places)}%"
}

fn Drawing.branch_pen(self, id: NodeId, at: Size) -> Pen {
  fork = @solved.tree.nodes[id]
  if fork.kind is :chance(_) {
    return if @is_on_plan[id] { :on_plan } else { :aside }
  }

  if not fork.may_follow(at) { return :aside }
  if not @is_on_plan[id] { return :chosen_aside }
  if fork.is_tied_at(at) { :tied } else { :chosen }
}

fn Drawing.draw_band(edit self, band: Band, bottom: Int) {
  corner = Point { x: band.left - padding, y: bands_top }
  @sheet.band(corner, band.right + padding - corner.x, bottom - bands_top)
  for row, (font, text) in band.heading {
    @sheet.text(font, Point { x: band.left, y: bands_top + 2 * padding + row * line_height }, text)
  }
}

fn Drawing.draw_node(edit self, slot: Slot, band: Band) {
  node = @solved.tree.nodes[slot.node]
  is_on_plan = @is_on_plan[slot.node]
  (shape, meaning) = match node.kind {
    :ending => (Shape.ending, "total cost")
    :chance(_) => (Shape.chance, "expected cost")
    :choice(_) => (Shape.choice, "expected cost")
  }

  badge = Badge {
    shape,
    is_on_plan,
    label: node.cost.decimal(@places),
    tooltip: "{meaning} {node.cost}",
  }

  @sheet.badge(badge, Point { x: band.left, y: slot.y }, band.badge_width)

  x = band.left + band.badge_width + spread
  for at in 0..node.branches.size {
    y = slot.exit_y(at)
    name_font: Font = if not (is_on_plan and node.may_follow(at)) {
      :faint
    } else if shape == :choice {
      :strong
    } else {
      :plain
    }

    @sheet.text(name_font, Point { x, y: y - 6 }, @branch_name(node, at))

    detail_font: Font = if node.is_tied_at(at) { :tie } else { :note }
    @sheet.text(detail_font, Point { x, y: y + 14 }, @branch_detail(node, at))
    if not node.may_follow(at) { @sheet.strike(Point { x: band.right + 3, y }) }
  }
}

// Draws the lines from one column to the next. `arriving` has the pens that lead to each slot and
// don't hide each other, which a lane carries on with. Returns the same for the next column.
fn Drawing.draw_lines(
  edit self,
  column: Column,
  band: Band,
  arriving: [List<Pen>],
  next: Column,
  next_left: Int,
) -> List<List<Pen>> {
  var leaving = List<List<Pen>>.filled(next.slots.size, [])
  for position, slot in column.slots {
    start = Point { x: band.left + if slot.is_lane { 0 } else { band.badge_width }, y: slot.y }
    for exit, target in slot.exits {
      pens: List<Pen> = if slot.is_lane {
        arriving[position]
      } else {
        [@branch_pen(slot.node, exit)]
      }

      y = slot.exit_y(exit)
      course = [
        start,
        Point { x: start.x + spread, y },
        Point { x: band.right + padding, y },
        Point { x: next_left, y: next.slots[target].y },
      ]

      for pen in pens {
        @sheet.line(pen, course)
        merge_pen(edit leaving[target], pen)
      }
    }
  }

  leaving
}

fn merge_pen(edit visible: List<Pen>, pen: Pen) {
  if visible.any(other => other.hides(pen)) { return }

  visible.retain(other => not pen.hides(other))
  visible.push(pen)
}
