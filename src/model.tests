// Random networks, and two slow, obvious ways to solve them. They share no code with the program:
// they count in whole numbers and never reverse a chance, and one tries every possible plan.
import random

// Chances are counted in quarters, and costs in a few sixths, so that zeros and ties are common.
pub const quarters = 4
pub const sixths = 6

// A row as it's written, where none stands for a *. It holds a chance's quarters for each state, or
// 1 for each option that's on offer, or a single cost.
pub data Row { pattern: List<Int?>, values: List<Int> }

// `cells` has the values for each combination of `given`. The model solves with those, and the
// program only sees the rows.
pub data Grid { given: List<Int>, rows: List<Row>, cells: List<List<Int>> }

// `sees` has all the chances that a choice has observed, and `news` those since the last choice.
pub data Event { size: Int, is_choice: Bool, sees: List<Int>, news: List<Int>, grid: Grid }

pub data Model { events: List<Event> = [], costs: List<Grid> = [] }

// A drill has up to two choices. An exercise has three or four, with chances between them.
pub type Length = drill | exercise

// Says of each event whether it's a choice.
fn random_story(length: Length, edit rng: random.Rng) -> List<Bool> {
  match length {
    :drill => {
      var story = List<Bool>()
      for _ in 0..3 + rng.below(4) {
        story.push(story.count(is_choice => is_choice) < 2 and rng.below(3) == 0)
      }

      story
    }
    :exercise => {
      // The slab, dig, the pit, shoot, the shot, open, and up to two more events anywhere.
      var story: List<Bool> = [false, true, false, true, false, true]
      if rng.below(2) == 0 { story.insert(rng.below(story.size + 1), false) }
      if rng.below(4) == 0 { story.insert(rng.below(story.size + 1), true) }
      story
    }
  }
}

pub fn generate(seed: u64, length: Length) -> Model {
  var rng = random.new(seed), model = Model {}, seen = List<Int>(), chosen = List<Int>()
  for id, is_choice in random_story(length, edit rng) {
    size = 2 + rng.below(3) / 2
    unseen = model.ids().filter(other => not chosen.has(other) and not seen.has(other))
    news: List<Int> = if is_choice { some_of(unseen, edit rng) } else { [] }
    seen += news

    given = some_of(if is_choice { seen + chosen } else { model.ids() }, edit rng)
    grid = model.random_grid(given, edit rng, (edit dice) => {
      var counts = List.filled(size, 0)
      for _ in 0..quarters { counts[dice.below(size)] += 1 }
      if is_choice { counts.map(count => min(count, 1)) } else { counts }
    })

    model.events.push(Event { size, is_choice, sees: seen, news, grid })
    if is_choice { chosen.push(id) }
  }

  // One cost comes in halves or wholes, and the other in thirds or wholes.
  for part in [sixths / 2, sixths / 3] {
    unit = if rng.below(3) == 0 { sixths } else { part }
    given = some_of(model.ids(), edit rng)
    model.costs.push(model.random_grid(given, edit rng, (edit dice) => [
      unit * (dice.below(6) - 1),
    ]))
  }

  model
}

const max_plans = 2500

// Draws networks until one has few enough plans to try them all.
pub fn generate_with_few_plans(seed: u64, length: Length) -> Model {
  var rng = random.new(seed)
  loop {
    model = generate(u64(rng.below(1 << 48)), length)
    if model.plan_count() <= F64(max_plans) { return model }
  }
}

// Each row starts from a cell that's still blank, and its stars take in other blank cells too.
fn Model.random_grid(
  self,
  given: [Int],
  edit rng: random.Rng,
  random_values: fn(edit random.Rng) -> List<Int>,
) -> Grid {
  combinations = @combinations(given)
  stars_in_six = rng.below(3)
  var grid = Grid { given, rows: [], cells: List.filled(combinations.size, []) }
  var starts = List.filled_by(combinations.size, cell => cell)
  rng.shuffle(edit starts)
  for start in starts {
    if not grid.cells[start].is_empty() { continue }

    var pattern = List<Int?>()
    for state in combinations[start] {
      pattern.push(if rng.below(6) < stars_in_six { none } else { state })
    }

    row = Row { pattern, values: random_values(edit rng) }
    for cell in @cells_under(given, row) {
      if grid.cells[cell].is_empty() { grid.cells[cell] = row.values }
    }

    grid.rows.push(row)
  }

  grid
}

fn Model.cells_under(self, given: [Int], row: Row) -> List<Int> {
  var cells: List<Int> = [0]
  for column, id in given {
    size = @events[id].size
    states: List<Int> = if row.pattern[column] is some(state) {
      [state]
    } else {
      List.filled_by(size, state => state)
    }

    cells = cells.flat_map(cell => states.map(state => cell * size + state))
  }

  cells
}

// Whether two rows of some table match the same combination, and disagree about it.
pub fn Model.has_overlap(self) -> Bool {
  any grid in @events.map(event => event.grid) + @costs {
    grid.rows.any(row => @cells_under(grid.given, row).any(cell => grid.cells[cell] != row.values))
  }
}

fn some_of(ids: [Int], edit rng: random.Rng) -> List<Int> {
  var picked = ids.filter(_ => rng.below(2) == 0)
  rng.shuffle(edit picked)
  picked
}

fn Model.ids(self) -> List<Int> { List.filled_by(@events.size, id => id) }

pub fn Model.choices(self) -> List<Int> { @ids().filter(id => @events[id].is_choice) }

// The chances that some choice sees.
pub fn Model.observed(self) -> List<Int> { @events.flat_map(event => copy event.news) }

fn Model.combinations(self, ids: [Int]) -> List<List<Int>> {
  tuples(ids.map(id => @events[id].size))
}

fn tuples(sizes: [Int]) -> List<List<Int>> {
  var found: List<List<Int>> = [[]]
  for size in sizes {
    found = found.flat_map(start => List.filled_by(size, state => start + [state]))
  }

  found
}

// A world has a state for every event.
fn Model.position(self, ids: [Int], world: [Int]) -> Int {
  var position = 0
  for id in ids { position = position * @events[id].size + world[id] }
  position
}

fn Model.entry(self, id: Int, world: [Int]) -> Int {
  grid = @events[id].grid
  grid.cells[@position(grid.given, world)][world[id]]
}

// The world's chance, given its choices, is this over `scale`.
fn Model.weight(self, world: [Int]) -> Int {
  var weight = 1
  for id, event in @events {
    if not event.is_choice { weight *= @entry(id, world) }
  }

  weight
}

pub fn Model.scale(self) -> Int { quarters.pow(@events.count(event => not event.is_choice)) }

fn Model.is_offered(self, world: [Int]) -> Bool {
  every id, event in @events { not event.is_choice or @entry(id, world) == 1 }
}

// This is in sixths.
fn Model.cost(self, world: [Int]) -> Int {
  @costs.sum(grid => grid.cells[@position(grid.given, world)][0])
}

pub data World { states: List<Int>, weight: Int, cost: Int, is_offered: Bool }

// The worlds that chance doesn't rule out, even if their choices aren't on offer.
pub fn Model.possible_worlds(self) -> List<World> {
  @combinations(@ids()).filter_map(states => {
    weight = @weight(states)
    if weight == 0 { return none }
    World { states, weight, cost: @cost(states), is_offered: @is_offered(states) }
  })
}

// A plan gives each choice an option for each combination of what it has seen.
fn Model.plan_count(self) -> F64 {
  var count = 1.0
  for event in @events {
    if event.is_choice {
      count *= F64(event.size).pow(F64(@combinations(event.sees).size))
    }
  }

  count
}

// Returns the lowest expected cost of any plan, in sixths and times `scale`.
pub fn Model.cheapest(self) -> Int {
  @cheapest_among(@possible_worlds(), @choices()) else panic("every choice has an option")
}

fn Model.cheapest_among(self, worlds: [World], choices: [Int]) -> Int? {
  [choice, ..] = choices else {
    if not worlds.all(world => world.is_offered) { return none }
    return worlds.sum(world => world.weight * world.cost)
  }

  event = @events[choice]
  tuples(@combinations(event.sees).map(_ => event.size))
    .filter_map(rule => {
      followed =
        worlds.filter(world => world.states[choice] == rule[@position(event.sees, world.states)])
      @cheapest_among(followed, choices[1..])
    })
    .min()
}

// Gives the same answer where there are too many plans to try. Worlds that look alike to a choice
// have to share an option, and each such group can pick its own.
pub fn Model.cheapest_by_groups(self, worlds: [World], choices: [Int]) -> Int {
  offered = worlds.filter(world => world.is_offered)
  [choice, ..] = choices else return offered.sum(world => world.weight * world.cost)
  offered.group_by(world => @position(@events[choice].sees, world.states)).values().sum(alike => {
    by_option = alike.group_by(world => world.states[choice]).values()
    by_option.map(taken => @cheapest_by_groups(taken, choices[1..])).min()
      else panic("a group isn't empty")
  })
}

fn listed(prefix: Str, numbers: [Int]) -> Text {
  numbers.map(number => "{prefix}{number}").join(", ")
}

fn state_or_star(state: Int?) -> Text {
  if state is some(number) { "s{number}" } else { "*" }
}

fn Model.grid_text(self, grid: Grid, row_text: fn([Int]) -> Text) -> Text {
  if grid.given.is_empty() { return "  {row_text(grid.rows[0].values)}\n" }

  var text = "  given {listed("", grid.given)}\n"
  for row in grid.rows {
    text += "  {row.pattern.map(state_or_star).join(", ")}: {row_text(row.values)}\n"
  }

  text
}

// Each event is named by its number. The chances are written with effects above their causes,
// and every other row of a choice lists its options backward.
pub fn Model.source(self) -> Text {
  var text = ""
  for id, event in @events {
    var states = List.filled_by(event.size, state => state)
    if event.is_choice {
      text += "choice {id}: {listed("s", states)}\n"
      if event.news.size > 0 { text += "  knows {listed("", event.news)}\n" }
      text += @grid_text(event.grid, row => {
        states.reverse()
        listed("s", states.filter(state => row[state] == 1))
      })
    } else {
      rows = @grid_text(
        event.grid,
        row => states.map(state => "{row[state]}/{quarters} s{state}").join(", "),
      )
      text = "chance {id}: {listed("s", states)}\n{rows}{text}"
    }
  }

  for number, grid in @costs {
    text += "cost fee {number}\n{@grid_text(grid, row => "{row[0]}/{sixths}")}"
  }

  text
}

// A number that can move: a cost's amount, or else the chance of `outcome`. `owner` is the position
// of the cost or the event.
pub data Movable { line: Int, owner: Int, row: Int, outcome: Int? }

pub fn Model.movables(self) -> List<Movable> {
  lines = @source().lines().map(line => "{line.cut(':').0}")
  var found = List<Movable>()
  for owner, grid in @costs {
    for row in 0..grid.rows.size {
      line = row_line(lines, "cost fee {owner}", grid, row)
      found.push(Movable { line, owner, row, outcome: none })
    }
  }

  for owner, event in @events {
    if event.is_choice { continue }

    for row, written in event.grid.rows {
      line = row_line(lines, "chance {owner}", event.grid, row)
      for outcome, count in written.values {
        if count < quarters { found.push(Movable { line, owner, row, outcome }) }
      }
    }
  }

  found
}

fn row_line(lines: [Text], heading: Str, grid: Grid, row: Int) -> Int {
  above = lines.find_where(line => line == heading) else panic("the heading was written")
  above + row + if grid.given.is_empty() { 2 } else { 3 }
}

// The worlds once a number has moved. Their weights total `weight`, for any one plan, and their
// costs are counted in parts of `unit`.
pub data Moved { worlds: List<World>, weight: Int, unit: Int }

// Writes top/bottom in, and scales the rest so that all the numbers stay whole.
pub fn Model.moved(self, movable: Movable, top: Int, bottom: Int) -> Moved {
  var changed = copy self
  outcome = movable.outcome else {
    for edit grid in changed.costs { grid.cells = grid.cells.map(cell => [cell[0] * bottom]) }
    for cell in @cells_won(@costs[movable.owner], movable.row) {
      changed.costs[movable.owner].cells[cell] = [top * sixths]
    }

    return Moved { worlds: changed.possible_worlds(), weight: @scale(), unit: sixths * bottom }
  }

  grid = @events[movable.owner].grid
  written = grid.rows[movable.row].values
  others = quarters - written[outcome]
  edit cells = changed.events[movable.owner].grid.cells
  cells = cells.map(cell => cell.map(count => count * others * bottom))
  for cell in @cells_won(grid, movable.row) {
    cells[cell] = written.map(count => count * quarters * (bottom - top))
    cells[cell][outcome] = top * quarters * others
  }

  Moved { worlds: changed.possible_worlds(), weight: @scale() * others * bottom, unit: sixths }
}

// The cells where a row is the first match.
fn Model.cells_won(self, grid: Grid, row: Int) -> List<Int> {
  taken = grid.rows[..row].flat_map(above => @cells_under(grid.given, above))
  @cells_under(grid.given, grid.rows[row]).filter(cell => not taken.has(cell))
}

// The cheapest plan, in the lines that `--vary` writes.
pub fn Model.plan(self, worlds: [World]) -> List<Text> {
  order = @choices().flat_map(choice => @events[choice].news + [choice])
  @plan_along(order, worlds.filter(world => world.is_offered))
}

fn Model.plan_along(self, order: [Int], worlds: [World]) -> List<Text> {
  [id, ..] = order else return []
  by_state = worlds.group_by(world => world.states[id])
  var states = by_state.keys().sorted()
  if @events[id].is_choice {
    later = @choices().filter(choice => choice > id)
    costs = Map.of(states, state => (state, @cheapest_by_groups(by_state[state], later)))
    states.retain(state => costs[state] == costs.values().min())
  }

  under = states.map(state => @plan_along(order[1..], by_state[state]))
  if not @events[id].is_choice and under.all(lines => lines == under[0]) { return under[0] }

  var lines = List<Text>()
  for at, state in states {
    lines.push(
      if not @events[id].is_choice {
        "if {id}: s{state}"
      } else if states.size > 1 {
        "{id}: s{state} (tie)"
      } else {
        "{id}: s{state}"
      }
    )

    lines += under[at].map(line => "  {line}")
  }

  lines
}
