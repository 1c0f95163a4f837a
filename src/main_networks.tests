// The networks that the command accepts and refuses: their names, comments and tables.
import server/scenarios { CommandResult }
import ./main { expect_text, refused, road, run_on, with_tool }

const closure = "cost closure\n  given road\n  closed: 40\n  *: 0\n"

fn comment_refused(line: Int, name: Str) -> CommandResult {
  refused(
    1,
    "line {line}: '{name}' can't be a name, since a # in one needs a digit right after it."
      + " To write a comment, put a space on each side of the #",
  )
}

// Just one of 30 chances happens, and the cost has a row for each, from the last to the first.
fn wide_table() -> Text {
  numbers = List.filled_by(30, at => at + 1)
  var network = "chance where: {numbers.map(number => "p{number}").join(", ")}\n"
  network += "  {numbers.map(number => "1/30 p{number}").join(", ")}\n"
  for number in numbers {
    network += "chance h{number}: y, n\n  given where\n  p{number}: y\n  *: n\n"
  }

  network += "cost c\n  given {numbers.map(number => "h{number}").join(", ")}\n"
  for number in reverse numbers {
    network += "  {numbers.map(other => if other == number { "y" } else { "*" }).join(", ")}"
    network += ": {number}\n"
  }

  network
}

test "a cost that's pasted twice is refused" with scenarios {
  network = """
    choice road: closed, open
    chance slab: weak, strong
      1/4 weak, 3/4 strong
    cost closure
      given road
      closed: 40
      open: 0
    cost hit
      given road, slab
      open, weak: 200
      *, *: 0
    cost closure
      given road
      closed: 40
      open: 0
    """

  with_tool(() => {
    expect run_on(network, "--text")
      == refused(1, "line 12: there's already a cost called 'closure'")
  })
}

test "a cost may have a choice's name, or another cost's in different case" with scenarios {
  network =
    "choice road: closed, open\ncost road\n  given road\n  closed: 40\n  open: 50\ncost Road\n  3\n"
  with_tool(() => {
    expect run_on(network, "--text") == CommandResult {
      stdout: "Lowest expected cost: 43\n\nroad: 43\n├━ closed (best) → 43\n└─ open → 53\n",
    }
  })
}

test "a lone outcome called 'given up' is certain" with scenarios {
  network = """
    choice road: closed, open
    chance search: given up, found
      given up
    cost harm
      given road, search
      closed, *: 40
      open, given up: 70
      open, found: 10
    """

  with_tool(() => {
    expect run_on(network, "--text") == CommandResult {
      stdout: "Lowest expected cost: 40\n\nroad: 40\n├━ closed (best) → 40\n└─ open → 70\n",
    }
  })
}

test "a comment with no space beside its # is refused, and doesn't become an option"
    with scenarios {
  slab = "chance slab: weak, strong# ask about wet, icy\n  1/4 weak, 3/4 icy\n"
  with_tool(() => {
    expect run_on("choice road: closed, open #TODO add escort, detour\n{closure}", "--text")
      == comment_refused(1, "open #TODO add escort")
    expect run_on("choice road: closed, open# later, detour\n{closure}", "--text")
      == comment_refused(1, "open# later")
    expect run_on(road + slab, "--text") == comment_refused(6, "strong# ask about wet")
  })
}

test "a # is still fine before a digit, and in a title, a unit or a comment" with scenarios {
  network = """
    title Drill #B
    unit k# of dollars
    #a note, with a comma
    choice route #1: path #3, path#12 # add an escort, detour
    cost harm #2
      given route #1
      path #3: 40 # my guess
      *: 10
    """

  expect_text(
    network,
    "",
    """
      Drill #B
      Lowest expected cost: 10 (k# of dollars)

      route #1: 10
      ├─ path #3 → 40
      └━ path#12 (best) → 10

      """,
  )
}

test "a wide table is accepted at once, with its rows from the last column to the first"
    with scenarios {
  var outline = "Lowest expected cost: 15.5\n\nwhere: 15.5\n"
  for number in 1..30 { outline += "├─ 1/30 p{number} → {number}\n" }
  expect_text("{wide_table()}  {"*, ".repeat(29)}*: 0\n", "", "{outline}└─ 1/30 p30 → 30\n")
}

test "a wide table's missing row is named at once" with scenarios {
  with_tool(() => {
    expect run_on(wide_table(), "--text")
      == refused(1, "line 123: this cost has no row for '{"n, ".repeat(29)}n'")
  })
}
