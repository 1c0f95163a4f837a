fn refusal(source: Str) -> Text {
  _ = entries(source) catch mistake { return "{mistake.line}: {mistake.message}" }
  "accepted"
}

test "indented lines belong to the heading above them" {
  source =
    "\u{feff}# A drill\r\nchoice  path #3: a, b # why\r\n\r\n\tknows x\n  given y\n  given up: a #"
  expect entries(source) == [
    Entry {
      keyword: :choice,
      heading: Line { number: 2, text: "path #3: a, b" },
      declaration: Declaration { name: "path #3", states: ["a", "b"] },
      knows: Line { number: 4, text: "x" },
      given: Line { number: 5, text: "y" },
      rows: [Line { number: 6, text: "given up: a" }],
    },
  ]
}

test "a line that's out of place is refused" {
  expect refusal("\n  a") == "2: this indented line has no heading above it"
  expect refusal("event x")
    == "1: expected title, unit, choice, chance or cost, or an indented line"
  expect refusal("cost") == "1: expected something after 'cost'"
  expect refusal("title x\n  y") == "2: a title has no indented lines"
  expect refusal("chance x\n  knows y") == "2: only a choice has 'knows'"
  expect refusal("cost x\n  given y\n  given z") == "3: this cost already has a 'given' line"
  expect refusal("title \u{1b}[2J") == "1: this line has a control character"
}

test "of two lines that are out of place or damaged, the topmost is refused" {
  expect refusal("cost x\n  knows y\n  \u{1b}") == "2: only a choice has 'knows'"
  expect refusal("cost x\n  \u{1b}\n  knows y") == "2: this line has a control character"
  expect refusal("cost\n\u{1b}") == "1: expected something after 'cost'"

  // Whether line 2 is out of place depends on what's below the damaged comment.
  start = "chance x: knows y, a\n  knows y\n# one\rtwo\n"
  expect refusal(start).starts_with("3: this line ends with an unusual line break")
  expect refusal(start + "  a") == "2: only a choice has 'knows'"
}

test "names are trimmed, and can't be mistaken for punctuation or each other" {
  line = Line { number: 7, text: "" }
  expect line.names(" close now , wait") == ["close now", "wait"]
  expect line.names("a,") fails Mistake { line: 7, message: "a name is missing" }
  expect line.names("a, *") fails Mistake { line: 7, message: "'*' can't be a name" }
  expect line.names("6:00") fails Mistake { line: 7, message: "'6:00' can't be a name" }
  expect line.names("a, b, a") fails Mistake { line: 7, message: "'a' is listed twice" }
}

test "a comment can't swallow the row after a lone carriage return" {
  expect refusal("cost harm\n  given road\n  # the worst case\r  open: 400\n  *: 10")
    == "3: this line ends with an unusual line break. Save the file with LF or CR LF"
}

const storm: Str = embed "../examples/storm.txt"

test "whatever ends a line, the file reads the same or is refused at that line" {
  usual = ["\n", "\r\n", "\r\r\n"]
  ending = each("\n", "\r\n", "\r\r\n", "\r", "\u{b}", "\u{c}", "\u{85}", "\u{2028}", "\u{2029}")
  lines = storm.lines()
  for at in 1..lines.size {
    if lines[at].is_empty() { continue }

    read = entries(lines[..at].join("\n") + ending + lines[at..].join("\n")) catch mistake {
      expect mistake.line == at and not usual.has(ending)
      continue
    }

    expect read.map(entry => entry.wording()) == entries(storm).map(entry => entry.wording())
  }
}

// All of an entry but its line numbers.
fn Entry.wording(self) -> (Keyword, Text, Text?, Text?, List<Text>) {
  (@keyword, @heading.text, @given?.text, @knows?.text, @rows.map(row => row.text))
}
