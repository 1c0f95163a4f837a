// Tables that give a value for each combination of some variables' states.

// A row's pattern has a state for each of its table's columns, or none to match any state.
pub data Row<T> { line: Int, pattern: List<Size?>, value: T }

// `given` has the variable of each column. The first row that matches wins.
pub data Table<T> { given: List<Size>, rows: List<Row<T>> }

pub type Flaw =
  | gap(states: List<Size>)  // No row matches these states of the columns.
  | unused_row(line: Int)    // The rows above this one match all that it does.

fn Row.accepts(self, column: Int, state: Size) -> Bool {
  @pattern[column] is none or @pattern[column] == state
}

// `states` has the state of each variable in the network. The table mustn't have a gap.
pub fn Table.at(self, states: [Size]) -> read T {
  row = @rows.first_where(row => {
    every column, variable in @given { row.accepts(column, states[variable]) }
  }) else panic("a table with a gap is refused when it's read")

  row.value
}

// Variables whose states are enough to pick the row that `at` does: those that the row names, and
// one that stops each row above it.
pub fn Table.deciders(self, states: [Size]) -> List<Size> {
  var found = List<Size>()
  for row in @rows {
    if row.first_miss(@given, states) is some(variable) {
      found.push_unique(variable)
      continue
    }

    for column, variable in @given {
      if row.pattern[column] is not none { found.push_unique(variable) }
    }

    break
  }

  found
}

fn Row.first_miss(self, given: [Size], states: [Size]) -> Size? {
  for column, variable in given {
    if not @accepts(column, states[variable]) { return variable }
  }

  none
}

// The position of the row that was written on this line.
pub fn Table.row_on(self, line: Int) -> Size? { @rows.find_where(row => row.line == line) }

// `sizes` says how many states each column has. A gap is reported before an unused row, and either
// is the first of its kind.
pub fn Table.flaw(self, sizes: [Size]) -> Flaw? {
  patterns = @rows.map(row => row.pattern[..])
  ends = patterns.map(pattern => (pattern.find_last_where(state => state is not none) else -1) + 1)
  grid = Grid { sizes, patterns, ends }
  all_rows = List.filled_by(@rows.size, row => row)
  if grid.has_gap(0, all_rows) { return :gap(grid.first_gap(all_rows)) }

  var is_used = List.filled(@rows.size, false)
  grid.mark_used(0, all_rows, all_rows, edit is_used)
  :unused_row(@rows[try is_used.find(false)].line)
}

// A table's patterns, which are checked a column at a time. Each method's `rows` are those that
// match the states before its `column`, in order. A row has only stars from its column in `ends`.
type Grid { sizes: [Size], patterns: List<[Size?]>, ends: List<Int> }

fn Grid.matching(self, column: Size, state: Size, rows: [Int]) -> List<Int> {
  rows.filter(row => (@patterns[row][column] else state) == state)
}

// A state that none of the rows names. Only their stars match it, and those match every state. So
// it's the one place to look for a gap, or for a win by a row with a star.
fn Grid.unnamed_state(self, column: Size, rows: [Int]) -> Size? {
  var is_named = List.filled(@sizes[column], false)
  for row in rows {
    if @patterns[row][column] is some(state) { is_named[state] = true }
  }

  is_named.find(false)
}

fn Grid.has_gap(self, column: Size, rows: [Int]) -> Bool {
  if rows.is_empty() { return true }
  if rows.any(row => @ends[row] <= column) { return false }
  if @unnamed_state(column, rows) is some(state) { return @has_gap_under(column, state, rows) }

  any state in 0..@sizes[column] { @has_gap_under(column, state, rows) }
}

fn Grid.has_gap_under(self, column: Size, state: Size, rows: [Int]) -> Bool {
  @has_gap(column + 1, @matching(column, state, rows))
}

// There has to be a gap.
fn Grid.first_gap(self, take rows: List<Int>) -> List<Size> {
  var states = List<Size>()
  for column in 0..@sizes.size {
    var state: Size = 0
    while not @has_gap_under(column, state, rows) { state += 1 }
    rows = @matching(column, state, rows)
    states.push(state)
  }

  states
}

// Marks those of `asked` that are the first match for some combination. They're among `rows`.
fn Grid.mark_used(self, column: Size, rows: [Int], asked: [Int], edit is_used: [Bool]) {
  // No row can win below one that matches all the rest.
  full = rows.first_where(row => @ends[row] <= column)
  doubted = asked.filter(row => not is_used[row] and row <= (full else row))
  last = doubted.last() else return
  if full == rows[0] {
    is_used[last] = true
    return
  }

  rivals = rows[..rows.partition_point(row => row <= last)]
  unnamed = @unnamed_state(column, rivals)
  for state in 0..@sizes[column] {
    hopeful = doubted.filter(row => (@patterns[row][column] else unnamed else state) == state)
    if hopeful.is_empty() { continue }

    @mark_used(column + 1, @matching(column, state, rivals), hopeful, edit is_used)
  }
}
