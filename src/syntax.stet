// Splits a network's text into entries. An entry is a heading, and the indented lines below it.
import ./comments { hides_no_comment }

// Something that the instructor has to mend. Lines count from 1.
pub data Mistake { line: Int, message: Text }

pub data Line { number: Int, text: Text }

pub fn Line.mistake(self, message: Str) -> Mistake { Mistake { line: @number, message } }

pub type Keyword = title | unit | choice | chance | cost

// What a choice's or a chance's heading has before and after its colon. The names are unchecked.
pub data Declaration { name: Text, states: List<Text> }

// `heading`, `given` and `knows` hold what follows their first word.
pub data Entry {
  keyword: Keyword,
  heading: Line,
  declaration: Declaration? = none,
  given: Line? = none,
  knows: Line? = none,
  rows: List<Line> = [],
}

pub fn entries(source: Str) -> List<Entry> { blocks(source).map(read_entry) }

// A line as it is in the file. It's only checked when it's read, so that the topmost mistake is
// the one that's reported.
data RawLine { number: Int, text: Str, has_content: Bool }

// A heading, and all the lines from there to the next.
data Block { heading: RawLine, below: List<RawLine> = [] }

fn blocks(source: Str) -> List<Block> {
  var found = List<Block>()
  for index, text in source.trim_prefix("\u{feff}").lines() {
    raw = RawLine { number: index + 1, text, has_content: comments.has_content(text) }
    if raw.has_content and not text[0].is_space() {
      found.push(Block { heading: raw })
    } else if edit found.last() is some(block) {
      block.below.push(raw)
    } else {
      line = raw.read()
      if raw.has_content {
        fail line.mistake("this indented line has no heading above it")
      }
    }
  }

  found
}

fn RawLine.read(self) -> Line {
  line = Line { number: @number, text: comments.content_of(@text) }
  if @text.trim_end().chars.any(is_unusual_line_break) {
    fail line.mistake("this line ends with an unusual line break. Save the file with LF or CR LF")
  }

  if line.text.chars.any(char => char.is_unsafe_to_print()) {
    fail line.mistake("this line has a control character")
  }

  line
}

// An editor may begin a new line at one of these, while a comment or a name would run on past it.
fn is_unusual_line_break(char: Char) -> Bool {
  char is '\r' | '\u{b}' | '\u{c}' | '\u{85}' | '\u{2028}' | '\u{2029}'
}

fn read_entry(block: Block) -> Entry {
  var entry = start_entry(block.heading.read())
  has_one_detail = block.below.count(raw => raw.has_content) == 1
  for raw in block.below {
    line = raw.read()
    if not raw.has_content { continue }

    // A chance's only indented line is a row if it's an outcome, even one such as "given up".
    if has_one_detail and entry.has_outcome(line.text) {
      entry.rows.push(line)
    } else {
      entry.add_detail(line)
    }
  }

  entry
}

fn start_entry(line: Line) -> Entry {
  (word, rest) = line.text.cut(' ')
  keyword = Keyword.from_name(word)
    else fail line.mistake("expected title, unit, choice, chance or cost, or an indented line")
  text = rest else fail line.mistake("expected something after '{word}'")
  declaration = if keyword is :choice | :chance { read_declaration(text) } else { none }
  Entry { keyword, heading: Line { number: line.number, text }, declaration }
}

fn read_declaration(heading: Str) -> Declaration? {
  (name, states) = heading.cut(':')
  Declaration { name: name.trim(), states: split_list(try states) }
}

fn split_list(written: Str) -> List<Text> { written.split(',').map(part => copy part.trim()) }

fn Entry.has_outcome(self, name: Str) -> Bool {
  @keyword == :chance and @declaration is some(declared) and declared.states.has(name)
}

fn Entry.add_detail(edit self, line: Line) {
  if @keyword is :title | :unit { fail line.mistake("a {@keyword} has no indented lines") }

  (word, some(text)) = line.text.cut(' ') else return @rows.push(line)
  if line.text.has(':') or word is not "given" | "knows" { return @rows.push(line) }
  if word == "knows" and @keyword != :choice { fail line.mistake("only a choice has 'knows'") }

  edit list = if word == "given" { @given } else { @knows }
  if list is not none {
    fail line.mistake("this {@keyword} already has a '{word}' line")
  }

  list = Line { number: line.number, text }
}

// Checks a name that was written on this line, and has been trimmed.
pub fn Line.name(self, name: Str) -> Text {
  claim if succeeds { hides_no_comment(result) }

  if name.is_empty() { fail @mistake("a name is missing") }
  if comments.fault_in_name(name) is some(fault) { fail @mistake(fault) }
  if name == "*" or name.has(',') or name.has(':') { fail @mistake("'{name}' can't be a name") }
  name
}

// Reads different names with commas between them.
pub fn Line.names(self, written: Str) -> List<Text> {
  claim if succeeds { result.all(name => hides_no_comment(name)) }

  @different_names(split_list(written))
}

fn Line.different_names(self, listed: [Text]) -> List<Text> {
  claim if succeeds { result.all(name => hides_no_comment(name)) }

  var names = List<Text>()
  for part in listed {
    name = @name(part)
    if names.has(name) { fail @mistake("'{name}' is listed twice") }
    names.push(name)
  }

  names
}

// Checks the options or outcomes of this heading's declaration.
pub fn Line.states(self, listed: [Text]) -> List<Text> {
  states = @different_names(listed)
  for state in states {
    if comments.fault_in_state(state) is some(fault) { fail @mistake(fault) }
  }

  states
}
