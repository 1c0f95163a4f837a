// Tables that give a value for each combination of some variables' states.

// A row's pattern has a state for each of its table's columns, or none to match any state.
pub data Row<T> { line: Int, pattern: List<Size?>, value: T }

// `given` has the variable of each column. The first row that matches wins.
pub data Table<T> { given: List<Size>, rows: List<Row<T>> }

pub type Flaw =
  | gap(states: List<Size>)  // No row matches these states of the columns.
  | unused_row(line: Int)    // The rows above this one match all that it does.

// A cell of a pattern accepts the state that it names, and a star accepts any.
fn accepts(cell: Size?, state: Size) -> Bool { cell is none or cell == state }

// `states` has the state of each variable in the network. The table mustn't have a gap.
pub fn Table.at(self, states: [Size]) -> read T {
  row = @rows.first_where(row => row.first_miss(@given, states) is none)
    else panic("a table with a gap is refused when it's read")

  row.value
}

// Variables whose states are enough to pick the row that `at` does: those that the row names, and
// one that stops each row above it.
pub fn Table.deciders(self, states: [Size]) -> List<Size> {
  var found = List<Size>()
  for row in @rows {
    if row.first_miss(@given, states) is some(variable) {
      found.push_unique(variable)
      continue
    }

    for column, variable in @given {
      if row.pattern[column] is not none { found.push_unique(variable) }
    }

    break
  }

  found
}

fn Row.first_miss(self, given: [Size], states: [Size]) -> Size? {
  for column, variable in given {
    if not accepts(@pattern[column], states[variable]) { return variable }
  }

  none
}

// The position of the row that was written on this line.
pub fn Table.row_on(self, line: Int) -> Size? { @rows.find_where(row => row.line == line) }

// `sizes` says how many states each column has. A gap is reported before an unused row, and either
// is the first of its kind.
pub fn Table.flaw(self, sizes: [Size]) -> Flaw? {
  patterns = @rows.map(row => row.pattern[..])
  ends = patterns.map(pattern => (pattern.find_last_where(state => state is not none) else -1) + 1)
  grid = Grid { sizes, patterns, ends }
  all_rows = List.filled_by(@rows.size, row => row)
  if grid.has_gap(0, all_rows) { return :gap(grid.first_gap(all_rows)) }

  var has_won = List.filled(@rows.size, false)
  grid.mark_winners(0, all_rows, all_rows, edit has_won)
  :unused_row(@rows[try has_won.find(false)].line)
}

// A table's patterns, which are checked a column at a time. Each method's `rows` are those that
// match the states before its `column`, in order. A row has only stars from its column in `ends`.
type Grid { sizes: [Size], patterns: List<[Size?]>, ends: List<Int> }

fn Grid.matching(self, column: Size, state: Size, rows: [Int]) -> List<Int> {
  rows.filter(row => accepts(@patterns[row][column], state))
}

fn Grid.has_only_stars_from(self, column: Size, row: Int) -> Bool { @ends[row] <= column }

// A state that none of the rows names. Only their stars match it, and those match every state. So
// it's the one place to look for a gap, or for a win by a row with a star.
fn Grid.unnamed_state(self, column: Size, rows: [Int]) -> Size? {
  var is_named = List.filled(@sizes[column], false)
  for row in rows {
    if @patterns[row][column] is some(state) { is_named[state] = true }
  }

  is_named.find(false)
}

fn Grid.has_gap(self, column: Size, rows: [Int]) -> Bool {
  if rows.is_empty() { return true }
  if rows.any(row => @has_only_stars_from(column, row)) { return false }
  if @unnamed_state(column, rows) is some(state) { return @has_gap_under(column, state, rows) }

  any state in 0..@sizes[column] { @has_gap_under(column, state, rows) }
}

fn Grid.has_gap_under(self, column: Size, state: Size, rows: [Int]) -> Bool {
  @has_gap(column + 1, @matching(column, state, rows))
}

// There has to be a gap.
fn Grid.first_gap(self, take rows: List<Int>) -> List<Size> {
  var states = List<Size>()
  for column in 0..@sizes.size {
    var state: Size = 0
    while not @has_gap_under(column, state, rows) { state += 1 }
    rows = @matching(column, state, rows)
    states.push(state)
  }

  states
}

// Marks each of the `candidates` that wins, by being the first match for some combination. They're
// some of `rows`, in order. The other rows only matter as they may match first.
fn Grid.mark_winners(self, column: Size, rows: [Int], candidates: [Int], edit has_won: [Bool]) {
  // The top row matches whatever states are to come, so it wins here, and no other can.
  if @has_only_stars_from(column, rows[0]) {
    has_won[rows[0]] = true
    return
  }

  undecided = @within_reach(column, rows, candidates).filter(row => not has_won[row])
  lowest = undecided.last() else return
  rivals = down_to(lowest, rows)
  unnamed = @unnamed_state(column, rivals)
  for state in 0..@sizes[column] {
    tried = undecided.filter(row => is_worth_trying(@patterns[row][column], state, unnamed))
    if tried.is_empty() { continue }

    @mark_winners(column + 1, @matching(column, state, rivals), tried, edit has_won)
  }
}

// Leaves out the candidates that are below a row with only stars left, which always matches first.
fn Grid.within_reach(self, column: Size, rows: [Int], candidates: [Int]) -> [Int] {
  catch_all = rows.first_where(row => @has_only_stars_from(column, row)) else return candidates
  down_to(catch_all, candidates)
}

fn down_to(lowest: Int, rows: [Int]) -> [Int] { rows[..rows.partition_point(row => row <= lowest)] }

// Whether to look under this state for a win by a row with this cell. A star has the fewest rivals
// under an unnamed state, so if there's one, it needn't be tried under any other.
fn is_worth_trying(cell: Size?, state: Size, unnamed: Size?) -> Bool {
  if cell is none and unnamed is some(best) { state == best } else { accepts(cell, state) }
}
