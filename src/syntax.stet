// Splits a network's text into entries. An entry is a heading, and the indented lines below it.
import ./comments { hides_no_comment }

// Something that the instructor has to mend. Lines count from 1.
pub data Mistake { line: Int, message: Text }

pub data Line { number: Int, text: Text }

pub fn Line.mistake(self, message: Str) -> Mistake { Mistake { line: @number, message } }

pub type Keyword = title | unit | choice | chance | cost

// `heading`, `given` and `knows` hold what follows their first word.
pub data Entry {
  keyword: Keyword,
  heading: Line,
  given: Line? = none,
  knows: Line? = none,
  rows: List<Line> = [],
}

pub fn entries(source: Str) -> List<Entry> {
  var found = List<Entry>()
  lines = source.trim_prefix("\u{feff}").lines()
  for index, raw in lines {
    line = Line { number: index + 1, text: content_of(raw) }
    if raw.trim_end().chars.any(is_unusual_line_break) {
      fail line.mistake("this line ends with an unusual line break. Save the file with LF or CR LF")
    }

    if line.text.is_empty() { continue }
    if line.text.chars.any(char => char.is_unsafe_to_print()) {
      fail line.mistake("this line has a control character")
    }

    if raw[0].is_space() {
      if found.is_empty() {
        fail line.mistake("this indented line has no heading above it")
      }

      edit entry = found[found.size - 1]
      if entry.is_lone_outcome(line, lines[index + 1..]) {
        entry.rows.push(line)
      } else {
        entry.add_detail(line)
      }
    } else {
      found.push(start_entry(line))
    }
  }

  found
}

// An editor may begin a new line at one of these, while a comment or a name would run on past it.
fn is_unusual_line_break(char: Char) -> Bool {
  char is '\r' | '\u{b}' | '\u{c}' | '\u{85}' | '\u{2028}' | '\u{2029}'
}

fn content_of(raw: Str) -> Text { comments.without_comment(raw.words().list().join(" ")) }

fn start_entry(line: Line) -> Entry {
  (word, rest) = line.text.cut(' ')
  keyword = Keyword.from_name(word)
    else fail line.mistake("expected title, unit, choice, chance or cost, or an indented line")
  text = rest else fail line.mistake("expected something after '{word}'")
  Entry { keyword, heading: Line { number: line.number, text } }
}

// A chance's only indented line is a row if it's one of the outcomes, even one such as "given up".
fn Entry.is_lone_outcome(self, line: Line, below: [Str]) -> Bool {
  if @keyword != :chance or @given is not none or not @rows.is_empty() { return false }

  next = below.first_where(raw => not content_of(raw).is_empty())
  if next is some(raw) and raw[0].is_space() { return false }

  outcomes = @heading.text.cut(':').1 else return false
  outcomes.split(',').any(outcome => outcome.trim() == line.text)
}

fn Entry.add_detail(edit self, line: Line) {
  if @keyword is :title | :unit { fail line.mistake("a {@keyword} has no indented lines") }

  (word, some(text)) = line.text.cut(' ') else return @rows.push(line)
  if line.text.has(':') or word is not "given" | "knows" { return @rows.push(line) }
  if word == "knows" and @keyword != :choice { fail line.mistake("only a choice has 'knows'") }

  edit list = if word == "given" { @given } else { @knows }
  if list is not none {
    fail line.mistake("this {@keyword} already has a '{word}' line")
  }

  list = Line { number: line.number, text }
}

// Checks a name that was written on this line.
pub fn Line.name(self, written: Str) -> Text {
  claim if succeeds { hides_no_comment(result) }

  name = written.trim()
  if name.is_empty() { fail @mistake("a name is missing") }
  if comments.fault_in_name(name) is some(fault) { fail @mistake(fault) }
  if name == "*" or name.has(',') or name.has(':') { fail @mistake("'{name}' can't be a name") }
  name
}

// Reads different names with commas between them.
pub fn Line.names(self, written: Str) -> List<Text> {
  claim if succeeds { result.all(name => hides_no_comment(name)) }

  var names = List<Text>()
  for part in written.split(',') {
    name = @name(part)
    if names.has(name) { fail @mistake("'{name}' is listed twice") }
    names.push(name)
  }

  names
}

// Reads a heading's options or outcomes.
pub fn Line.states(self, written: Str) -> List<Text> {
  states = @names(written)
  for state in states {
    if comments.fault_in_state(state) is some(fault) { fail @mistake(fault) }
  }

  states
}
