import ./drawing
import ./fan

const storm: Str = embed "../examples/storm.txt"
const slab = "chance slab: weak, strong\n  1/4 weak, 3/4 strong\n"

fn refusal(source: Str) -> Text {
  _ = read(source) catch mistake { return "{mistake.line}: {mistake.message}" }
  "accepted"
}

test "the example is read" {
  parsed = read(storm)
  expect parsed.title == "Storm morning on Larch Pass" and parsed.unit == "thousands of dollars"
  expect parsed.variables.map(variable => variable.name)
    == ["first move", "slab", "test pit", "nearby slopes", "road", "avalanche"]

  dug_weak_open_hit: List<Size> = [2, 0, 0, 2, 1, 0]
  expect parsed.variables[2].kind is :chance(pit)
    and "{pit.at(dug_weak_open_hit)}" == "[4/5, 1/5, 0]"
  expect parsed.variables[3].kind is :chance(slopes)
    and "{slopes.at(dug_weak_open_hit)}" == "[0, 0, 1]"
  expect parsed.variables[4].kind is :choice(offered, [2, 3]) and offered.at([0]) == [0]
  expect parsed.costs.map(cost => "{cost.amounts.at(dug_weak_open_hit)}") == ["5", "400"]
}

test "an outcome's name may begin with a number" {
  expect refusal("chance snow: 30 cm, 60 cm\n  {each("30 cm", "1/3 30 cm, 2/3 60 cm")}")
    == "accepted"
}

test "chances that don't total exactly one are refused" {
  heading = "chance slab: weak, strong\n  "
  expect refusal(heading + "0.333 weak, 2/3 strong") == "2: these chances total 2999/3000, not 1"
  expect refusal(heading + "60% weak, 60% strong") == "2: these chances total 6/5, not 1"
  expect refusal(heading + "3/2 weak, -1/2 strong") == "2: a chance can't be negative"
  expect refusal(heading + "1/2 weak, 1/2 weak") == "2: 'weak' is listed twice"
  expect refusal(heading + "1/2, 1/2") == "2: expected a chance such as '1/4 weak', but found '1/2'"
  expect refusal(heading + "1 soft") == "2: 'slab' has no 'soft', only: weak, strong"
}

test "a mistake in a heading is refused" {
  expect refusal("") == "1: there's no choice or chance to draw"
  expect refusal("choice road") == "1: expected 'choice NAME: FIRST, SECOND, ...'"
  expect refusal(slab + "choice slab: a") == "3: there's already a choice or chance called 'slab'"
  expect refusal(slab + "title a\ntitle b") == "4: there's already a title"
  expect refusal(slab + "cost fee: 5") == "3: 'fee: 5' can't be a name"
}

test "a mistake in a table is refused" {
  expect refusal(slab + "cost fee") == "3: this cost needs an indented row"
  expect refusal(slab + "cost fee\n  weak: 1") == "4: a row with a colon needs a 'given' line"
  expect refusal(slab + "cost fee\n  given wind") == "4: there's no choice or chance called 'wind'"

  costs = slab + "cost fee\n  given slab\n  "
  expect refusal(costs + "weak: 1") == "3: this cost has no row for 'strong'"
  expect refusal(costs + "*: 0\n  weak: 1") == "6: the rows above already cover this one"
  expect refusal(costs + "*: $5") == "5: expected a cost such as 40, 2.5 or -1/3, but found '$5'"
  expect refusal(costs + each("1", "weak, weak: 1"))
    == "5: expected a value or * for each of 'slab', and then a colon"
}

test "an option whose rows would be taken for comments is refused" {
  expect refusal("choice path: #1, #2\ncost harm\n  given path\n  #1: 400\n  *: 10")
    == "1: '#1' can't be an option or outcome, since its # would begin a comment in a row"
}

// Has the two names at the start, in the middle and at the end of each kind of row.
fn network_naming(first: Str, second: Str) -> Text {
  """
    choice path: {first}, {second}, other
    chance slide: {first}, {second}, other
      given path
      {first}: {second}
      {second}: 1/4 {second}, 3/4 {first}
      *: other
    choice detour: {first}, {second}, other
      given path
      {second}: {first}
      *: {second}, other
    cost harm
      given slide, detour
      {first}, {second}: 400
      *, *: 10
    """
}

fn Network.tables(self) -> (List<Kind>, List<Cost>) {
  (@variables.map(variable => variable.kind), @costs)
}

test "whatever an option or outcome is called, it means the same in every row or is refused" {
  start = each("", "#", "# ", "path ", "given ", "knows ", "cost ", "1/2 ", "*", "-")
  name = "{start}{each("a", "#", "3", "#3", "a #", "a#")}"
  is_allowed = name != "a" and not name.starts_with("#") and not name.replace("#3", "").has('#')
  named = read(network_naming(name, "a")) catch mistake {
    expect mistake.line == 1 and not is_allowed
    return
  }

  expect is_allowed and named.tables() == read(network_naming("x", "y")).tables()
}

test "whichever entry is pasted again, and wherever, it's refused at the later heading" {
  lines = storm.lines()
  starts = syntax.entries(storm).map(entry => entry.heading.number - 1) + [lines.size]
  for entry in 0..starts.size - 1 {
    start = starts[entry]
    pasted = lines[start..starts[entry + 1]]
    for at in starts {
      later = if at <= start { start + pasted.size } else { at }
      expect refusal((lines[..at] + pasted + lines[at..]).join("\n"))
        .starts_with("{later + 1}: there's already a ")
    }
  }
}

test "a cost's name is taken whatever its rows are, and however it's spaced" {
  first = slab + "cost late fee\n  1\ncost other\n  2\n"
  heading = each("cost late fee", "cost  late \t fee ", "cost late fee # again")
  rows = each("", "  1", "  2", "  much", "  given slab\n  *: 1", "  given wind\n  *: 1")
  expect refusal("{first}{heading}\n{rows}") == "7: there's already a cost called 'late fee'"
}

test "a stray word on any indented line is refused at that line" {
  lines = storm.lines()
  for at, line in lines {
    if not line.starts_with(" ") or line.has('#') { continue }

    damaged = "{lines[..=at].join("\n")} oops\n{lines[at + 1..].join("\n")}"
    expect read(damaged) fails Mistake { line: at + 1, .. }
  }
}

test "a damaged network is drawn, or refused at one of its lines" (position: u16, new_byte: u8?) {
  var damaged = copy storm.bytes
  index = Int(position) % damaged.size
  if new_byte is some(byte) { damaged[index] = byte } else { damaged.truncate(index) }

  source = damaged.utf8_lossy()
  solved = fan.unfold(read(source)) catch mistake {
    expect 1 <= mistake.line <= max(source.lines().size, 1)
    return
  }

  expect drawing.draw(solved).ends_with("</svg>\n")
}

test "whatever an outcome is called, it's certain as a chance's only line" {
  start = each("", "given ", "knows ", "given  given ", "cost ", "1/2 ")
  name = "{start}{each("up", "slab", "given")}"
  above = each("", "\n  # why\n")
  below = each("", " # why\n", "\r\n  # why\r\n \r\n# more\r\ncost fee\r\n  1")
  heading = "{slab}chance search: {each("{name} , found", "found,{name}")}\n{above}"
  expect read("{heading}  {name}{below}") == read("{heading}  1 {name}{below}")
}

test "any other line that begins with 'given' or 'knows' keeps its meaning" {
  search = slab + "chance search: given slab, knows slab, found\n"
  gap = each("", "\n", "# why\n")
  expect read("{search}  given slab\n{gap}  *: given slab").variables[1].given() == [0]
  expect read("{search}  *: given slab\n{gap}  given slab").variables[1].given() == [0]
  expect refusal("{search}  knows slab\n{gap}  found") == "4: only a choice has 'knows'"
  expect refusal("{search}  found\n  knows slab") == "5: only a choice has 'knows'"
  expect refusal("{search}  given slab\n  given slab")
    == "5: this chance already has a 'given' line"

  expect refusal("{search}  knows Slab") == "4: only a choice has 'knows'"
  expect refusal("{search}  given sla") == "4: there's no choice or chance called 'sla'"
  expect refusal("{search}  given slab, knows slab")
    == "4: there's no choice or chance called 'knows slab'"
  expect refusal("chance given up: a, b\n  given up")
    == "2: there's no choice or chance called 'up'"

  expect read("{slab}choice road: knows slab, open\n  knows slab").variables[1].knows() == [0]
  expect refusal("choice road: given up, open\n  given up")
    == "2: there's no choice or chance called 'up'"
}

test "any name in any heading is kept whole if each # numbers something, or else refused there" {
  good = ["#0", "#9", " #3", "#12 more ideas", " #1#2"]
  bad = ["#", "#a", " #TODO", "# later", "##3", " #-1", "#/", "#٣", "#３", "#\u{a0}3", "#1 #x"]
  at = each(0..16)
  name = "x{(good[..] + bad)[at]}"
  entry = each(
    "choice {name}: a, b",
    "choice road: {name}, b",
    "choice road: a, {name} # why",
    "chance {name}: a, b\n  a",
    "chance wind: {name}, b\n  b",
    "chance wind: a, {name}\n  a",
    "cost {name}\n  1",
  )

  parsed = read(slab + entry) catch mistake {
    expect at >= good.size and mistake.line == 3 and mistake.message.contains("To write a comment")
    return
  }

  names = parsed.variables.flat_map(variable => variable.states + [variable.name])
  expect at < good.size and (names + parsed.costs.map(cost => cost.name)).has(name)
}

test "a comment in a name is refused as one, even if it has a comma or a colon" {
  heading = each("cost fee #ask Jo, or Al", "cost fee #TODO: ask", "choice road: a, b #TODO: ask")
  expect read(slab + heading) fails Mistake { line: 3, .. }
  expect refusal(slab + heading).contains("To write a comment")
}
