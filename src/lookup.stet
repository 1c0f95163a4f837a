// Tables that give a value for each combination of some variables' states.

// A row's pattern has a state for each of its table's columns, or none to match any state.
pub data Row<T> { line: Int, pattern: List<Size?>, value: T }

// `given` has the variable of each column. The first row that matches wins.
pub data Table<T> { given: List<Size>, rows: List<Row<T>> }

pub type Flaw =
  | gap(states: List<Size>)  // No row matches these states of the columns.
  | unused_row(line: Int)    // The rows above this one match all that it does.

fn Row.accepts(self, column: Int, state: Size) -> Bool {
  @pattern[column] is none or @pattern[column] == state
}

// `states` has the state of each variable in the network. The table mustn't have a gap.
pub fn Table.at(self, states: [Size]) -> read T {
  row = @rows.first_where(row => {
    every column, variable in @given { row.accepts(column, states[variable]) }
  }) else panic("a table with a gap is refused when it's read")

  row.value
}

// Variables whose states are enough to pick the row that `at` does: those that the row names, and
// one that stops each row above it.
pub fn Table.deciders(self, states: [Size]) -> List<Size> {
  var found = List<Size>()
  for row in @rows {
    if row.first_miss(@given, states) is some(variable) {
      found.push_unique(variable)
      continue
    }

    for column, variable in @given {
      if row.pattern[column] is not none { found.push_unique(variable) }
    }

    break
  }

  found
}

fn Row.first_miss(self, given: [Size], states: [Size]) -> Size? {
  for column, variable in given {
    if not @accepts(column, states[variable]) { return variable }
  }

  none
}

// The position of the row that was written on this line.
pub fn Table.row_on(self, line: Int) -> Size? { @rows.find_where(row => row.line == line) }

// `sizes` says how many states each column has.
pub fn Table.flaw(self, sizes: [Size]) -> Flaw? {
  var is_used = List.filled(@rows.size, false)
  all_rows = List.filled_by(@rows.size, row => row)
  if @find_gap(sizes, [], all_rows, edit is_used) is some(states) { return :gap(states) }

  :unused_row(@rows[try is_used.find(false)].line)
}

// Tries the combinations that begin with `prefix`, which the rows in `candidates` match, and marks
// each row that wins. It stops at a row that matches all the rest, so a wide table stays cheap.
fn Table.find_gap(
  self,
  sizes: [Size],
  prefix: [Size],
  candidates: [Int],
  edit is_used: [Bool],
) -> List<Size>? {
  column = prefix.size
  first = candidates.first() else return prefix + List<Size>.filled(sizes.size - column, 0)
  if @rows[first].pattern[column..].all(state => state is none) {
    is_used[first] = true
    return none
  }

  for state in 0..sizes[column] {
    matching = candidates.filter(row => @rows[row].accepts(column, state))
    gap = @find_gap(sizes, prefix + [state], matching, edit is_used)
    if gap is not none { return gap }
  }

  none
}
