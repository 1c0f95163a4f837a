// Reads a network from its text, and checks its names and tables. README.md describes the format.
import ./comments { hides_no_comment }
import ./fraction { Fraction }
import ./lookup { Row, Table }
import ./network { Cost, Kind, Lines, Network, Variable }
import ./syntax { Entry, Line, Mistake }

// A declaration whose names have been checked. That's done first, so that an entry can refer to one
// below it.
data Declared { name: Text, states: List<Text> }

spec fn names_hide_no_comment(variable: Variable) -> Bool {
  hides_no_comment(variable.name) and every state in variable.states { hides_no_comment(state) }
}

pub fn read(source: Str) -> Network {
  // In the name of a choice, chance, cost, option or outcome, each # has a digit right after it.
  claim if succeeds {
    result.variables.all(names_hide_no_comment)
      and result.costs.all(cost => hides_no_comment(cost.name))
  }

  // No two costs have the same name.
  claim if succeeds {
    every late, cost in result.costs {
      every early in 0..late { result.costs[early].name != cost.name }
    }
  }

  entries = syntax.entries(source)
  declared = declare_variables(entries)
  var built = Network {}
  for entry in entries {
    match entry.keyword {
      :title => set_once(edit built.title, entry)
      :unit => set_once(edit built.unit, entry)
      :cost => built.costs.push(read_cost(entry, built.costs, declared))
      :choice | :chance => {
        own = declared[built.variables.size]
        kind = read_kind(entry, own, declared)
        lines = lines_of(entry)
        built.variables.push(Variable { name: own.name, lines, states: own.states, kind })
      }
    }
  }

  if declared.is_empty() {
    fail Mistake { line: 1, message: "there's no choice or chance to draw" }
  }

  built
}

fn lines_of(entry: Entry) -> Lines {
  heading = entry.heading.number
  Lines {
    heading,
    given: entry.given?.number else heading,
    knows: entry.knows?.number else heading,
  }
}

fn set_once(edit setting: Text?, entry: Entry) {
  if setting is not none {
    fail entry.heading.mistake("there's already a {entry.keyword}")
  }

  setting = entry.heading.text
}

fn declare_variables(entries: [Entry]) -> List<Declared> {
  claim if succeeds {
    every own in result {
      hides_no_comment(own.name) and every state in own.states { hides_no_comment(state) }
    }
  }

  var declared = List<Declared>()
  for entry in entries {
    if entry.keyword is not :choice | :chance { continue }

    heading = entry.heading
    written = entry.declaration
      else fail heading.mistake("expected '{entry.keyword} NAME: FIRST, SECOND, ...'")
    name = heading.name(written.name)
    if declared.any(other => other.name == name) {
      fail heading.mistake("there's already a choice or chance called '{name}'")
    }

    declared.push(Declared { name, states: heading.states(written.states) })
  }

  declared
}

fn Declared.state(self, name: Str, line: Line) -> Size {
  @states.find_where(state => state == name)
    else fail line.mistake("'{@name}' has no '{name}', only: {@states.join(", ")}")
}

fn read_variables(list: Line?, declared: [Declared]) -> List<Size> {
  line = list else return []
  line.names(line.text).map(name => {
    declared.find_where(variable => variable.name == name)
      else fail line.mistake("there's no choice or chance called '{name}'")
  })
}

fn read_kind(entry: Entry, own: Declared, declared: [Declared]) -> Kind {
  if entry.keyword == :chance {
    return :chance(read_table(entry, declared, line => read_chances(line, own)))
  }

  knows = read_variables(entry.knows, declared)
  if entry.given is none and entry.rows.is_empty() {
    every_option = List<Size>.filled_by(own.states.size, state => state)
    row = Row<List<Size>> { line: entry.heading.number, pattern: [], value: every_option }
    return :choice(Table { given: [], rows: [row] }, knows)
  }

  // The options are sorted, or forks that differ only in their order wouldn't be shared.
  offered = read_table(entry, declared, line => {
    line.names(line.text).map(name => own.state(name, line)).sorted()
  })

  :choice(offered, knows)
}

fn read_cost(entry: Entry, earlier: [Cost], declared: [Declared]) -> Cost {
  name = entry.heading.name(entry.heading.text)
  if earlier.any(other => other.name == name) {
    fail entry.heading.mistake("there's already a cost called '{name}'")
  }

  amounts = read_table(entry, declared, line => {
    fraction.parse(line.text)
      else fail line.mistake("expected a cost such as 40, 2.5 or -1/3, but found '{line.text}'")
  })

  Cost { name, amounts }
}

// Reads "1/4 weak, 3/4 strong", or just "weak" for a certainty. What's left out can't happen.
fn read_chances(line: Line, own: Declared) -> List<Fraction> {
  parts: Text = if own.states.has(line.text) { "1 {line.text}" } else { line.text }
  var listed = List<Fraction?>.filled(own.states.size, none)
  for part in parts.split(',') {
    (number, rest) = part.trim().cut(' ')
    (some(chance), some(name)) = (fraction.parse(number), rest) else fail line.mistake(
      "expected a chance such as '1/4 {own.states[0]}', but found '{part.trim()}'"
    )

    state = own.state(name, line)
    if listed[state] is not none { fail line.mistake("'{name}' is listed twice") }
    if chance.is_below(fraction.whole(0)) { fail line.mistake("a chance can't be negative") }
    listed[state] = chance
  }

  chances = listed.map(chance => chance else fraction.whole(0))
  total = fraction.sum(chances)
  if total != fraction.whole(1) { fail line.mistake("these chances total {total}, not 1") }
  chances
}

fn read_table<T: Owned>(
  entry: Entry,
  declared: [Declared],
  read_value: fn(Line) -> T fails Mistake,
) -> Table<T> {
  given = read_variables(entry.given, declared)
  columns = given.map(variable => declared[variable])
  rows = entry.rows.map(line => {
    (pattern, rest) = read_pattern(line, columns)
    Row { line: line.number, pattern, value: read_value(rest) }
  })

  if rows.is_empty() {
    fail entry.heading.mistake("this {entry.keyword} needs an indented row")
  }

  read = Table { given, rows }
  flaw = read.flaw(columns.map(column => column.states.size)) else return read
  match flaw {
    :unused_row(line) => fail Mistake { line, message: "the rows above already cover this one" }
    :gap(states) => {
      names = List.filled_by(states.size, column => columns[column].states[states[column]])
      fail entry.heading.mistake("this {entry.keyword} has no row for '{names.join(", ")}'")
    }
  }
}

// Returns what's before a row's colon, and the rest of the row.
fn read_pattern(line: Line, columns: [Declared]) -> (List<Size?>, Line) {
  if columns.is_empty() {
    if line.text.has(':') { fail line.mistake("a row with a colon needs a 'given' line") }
    return ([], line)
  }

  (before, after) = line.text.cut(':')
  cells = before.split(',').list()
  if after is none or cells.size != columns.size {
    names = columns.map(column => column.name).join(", ")
    fail line.mistake("expected a value or * for each of '{names}', and then a colon")
  }

  var pattern = List<Size?>()
  for column, cell in cells {
    pattern.push(if cell.trim() == "*" { none } else { columns[column].state(cell.trim(), line) })
  }

  (pattern, Line { number: line.number, text: line.text[before.size + 1..].trim() })
}
