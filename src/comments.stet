// All the rules for #, which begins a comment, but may also number something, as in "path #3".

fn begins_as_comment(text: Str) -> Bool { text.starts_with("#") }

// Whether a line is neither blank nor all comment.
pub fn has_content(line: Str) -> Bool {
  text = line.trim_start()
  not text.is_empty() and not begins_as_comment(text)
}

// A line's words before any comment, with single spaces between them. A # inside a line only begins
// a comment if it stands alone.
pub fn content_of(line: Str) -> Text {
  if not has_content(line) { return "" }

  spaced = line.words().list().join(" ")
  spaced.cut_text(" # ").0.trim_suffix(" #")
}

// Each # has a digit right after it, so it wasn't meant to begin a comment.
pub spec fn hides_no_comment(name: Str) -> Bool {
  every at, byte in name.bytes {
    if byte == '#' { at + 1 < name.size and '0' <= name[at + 1] <= '9' }
  }
}

// Says why a name is refused, if one of its #s may have been meant to begin a comment.
pub fn fault_in_name(name: Str) -> Text? {
  claim (result is none) == hides_no_comment(name)

  for at, byte in name.bytes {
    if byte == '#' and name.get(at + 1) is not some('0'..='9') {
      return "'{name}' can't be a name, since a # in one needs a digit right after it."
        + " To write a comment, put a space on each side of the #"
    }
  }

  none
}

// Says why a good name still can't be an option or outcome, which a row may begin with.
pub fn fault_in_state(name: Str) -> Text? {
  if not begins_as_comment(name) { return none }
  "'{name}' can't be an option or outcome, since its # would begin a comment in a row"
}
