// The networks that the command accepts and refuses: their names, comments, tables and causes.
import server/scenarios { CommandResult }
import ./main { expect_text, refused, road, run_on, with_tool }

const closure = "cost closure\n  given road\n  closed: 40\n  *: 0\n"

fn comment_refused(line: Int, name: Str) -> CommandResult {
  refused(
    1,
    "line {line}: '{name}' can't be a name, since a # in one needs a digit right after it."
      + " To write a comment, put a space on each side of the #",
  )
}

// Just one of 30 chances happens, and the cost has a row for each, from the last to the first.
fn wide_table() -> Text {
  numbers = List.filled_by(30, at => at + 1)
  var network = "chance where: {numbers.map(number => "p{number}").join(", ")}\n"
  network += "  {numbers.map(number => "1/30 p{number}").join(", ")}\n"
  for number in numbers {
    network += "chance h{number}: y, n\n  given where\n  p{number}: y\n  *: n\n"
  }

  network += "cost c\n  given {numbers.map(number => "h{number}").join(", ")}\n"
  for number in reverse numbers {
    network += "  {numbers.map(other => if other == number { "y" } else { "*" }).join(", ")}"
    network += ": {number}\n"
  }

  network
}

test "a cost that's pasted twice is refused" with scenarios {
  network = """
    choice road: closed, open
    chance slab: weak, strong
      1/4 weak, 3/4 strong
    cost closure
      given road
      closed: 40
      open: 0
    cost hit
      given road, slab
      open, weak: 200
      *, *: 0
    cost closure
      given road
      closed: 40
      open: 0
    """

  with_tool(() => {
    expect run_on(network, "--text")
      == refused(1, "line 12: there's already a cost called 'closure'")
  })
}

test "a cost may have a choice's name, or another cost's in different case" with scenarios {
  network =
    "choice road: closed, open\ncost road\n  given road\n  closed: 40\n  open: 50\ncost Road\n  3\n"
  with_tool(() => {
    expect run_on(network, "--text") == CommandResult {
      stdout: "Lowest expected cost: 43\n\nroad: 43\n├━ closed (best) → 43\n└─ open → 53\n",
    }
  })
}

test "a lone outcome called 'given up' is certain" with scenarios {
  network = """
    choice road: closed, open
    chance search: given up, found
      given up
    cost harm
      given road, search
      closed, *: 40
      open, given up: 70
      open, found: 10
    """

  with_tool(() => {
    expect run_on(network, "--text") == CommandResult {
      stdout: "Lowest expected cost: 40\n\nroad: 40\n├━ closed (best) → 40\n└─ open → 70\n",
    }
  })
}

test "a row may begin with 'given', in a file with CR LF" with scenarios {
  network = """
    chance slab: weak, strong
      1/4 weak, 3/4 strong
    chance search: given slab, found
      given slab

      # the rows
      weak: given slab
      strong: found
    cost harm
      given search
      given slab: 80
      found: 0
    """

  expect_text(
    "{network}\n".replace("\n", "\r\n"),
    "",
    """
      Lowest expected cost: 20

      slab: 20
      ├─ 1/4 weak → 80
      └─ 3/4 strong → 0

      """,
  )
}

test "a comment with no space beside its # is refused, and doesn't become an option"
    with scenarios {
  slab = "chance slab: weak, strong# ask about wet, icy\n  1/4 weak, 3/4 icy\n"
  with_tool(() => {
    expect run_on("choice road: closed, open #TODO add escort, detour\n{closure}", "--text")
      == comment_refused(1, "open #TODO add escort")
    expect run_on("choice road: closed, open# later, detour\n{closure}", "--text")
      == comment_refused(1, "open# later")
    expect run_on(road + slab, "--text") == comment_refused(6, "strong# ask about wet")
  })
}

test "an option can't begin with #, even straight after a comma" with scenarios {
  network = "title Which path?\nchoice route: path #2,#3\n"
  with_tool(() => {
    expect run_on(network, "--text") == refused(
      1,
      "line 2: '#3' can't be an option or outcome, since its # would begin a comment in a row",
    )
  })
}

test "a # is still fine before a digit, and in a title, a unit or a comment" with scenarios {
  network = """
    title Drill #B
    unit k# of dollars
    #a note, with a comma
    choice route #1: path #3, path#12 # add an escort, detour
    cost harm #2
      given route #1
      path #3: 40 # my guess
      *: 10
    """

  expect_text(
    network,
    "",
    """
      Drill #B
      Lowest expected cost: 10 (k# of dollars)

      route #1: 10
      ├─ path #3 → 40
      └━ path#12 (best) → 10

      """,
  )
}

test "of two useless rows, the topmost is refused" with scenarios {
  network = """
    choice road: closed, open
    chance slab: weak, strong, icy
      1/4 weak, 1/2 strong, 1/4 icy
    cost harm
      given road, slab
      closed, weak: 45
      open, weak: 200
      closed, *: 40
      *, weak: 100
      *, *: 0
      open, icy: 5
    """

  with_tool(() => {
    expect run_on(network, "--text") == refused(1, "line 9: the rows above already cover this one")
  })
}

test "a missing row is refused before a useless one" with scenarios {
  network = """
    choice road: closed, open
    chance slab: weak, strong, icy
      1/4 weak, 1/2 strong, 1/4 icy
    cost harm
      given slab, road
      weak, *: 200
      weak, open: 100
      icy, open: 5
      strong, closed: 40
    """

  with_tool(() => {
    expect run_on(network, "--text")
      == refused(1, "line 4: this cost has no row for 'strong, open'")
  })
}

test "a wide table is accepted at once, with its rows from the last column to the first"
    with scenarios {
  var outline = "Lowest expected cost: 15.5\n\nwhere: 15.5\n"
  for number in 1..30 { outline += "├─ 1/30 p{number} → {number}\n" }
  expect_text("{wide_table()}  {"*, ".repeat(29)}*: 0\n", "", "{outline}└─ 1/30 p30 → 30\n")
}

test "a wide table's missing row is named at once" with scenarios {
  with_tool(() => {
    expect run_on(wide_table(), "--text")
      == refused(1, "line 123: this cost has no row for '{"n, ".repeat(29)}n'")
  })
}

test "two reports may share a radio and a slab, which are both hidden" with scenarios {
  network = """
    chance slab: weak, strong
      1/4 weak, 3/4 strong
    chance radio: works, down
      4/5 works, 1/5 down
    chance north: alarm, clear, silent
      given radio, slab
      down, *: silent
      works, weak: alarm
      works, strong: clear
    chance south: alarm, clear, silent
      given radio, slab
      down, *: silent
      works, weak: 1/2 alarm, 1/2 clear
      works, strong: clear
    choice road: closed, open
      knows south, north
    cost harm
      given road, slab
      closed, *: 40
      open, weak: 200
      open, strong: 0
    """

  expect_text(
    network,
    "",
    """
      Lowest expected cost: 16
      Reversed: slab, given south, north
      Reversed: radio, given south, north

      south: 16
      ├─ 1/10 alarm → road: 40 [1]
      │  ├━ closed (best) → 40
      │  └─ open → 200
      ├─ 7/10 clear → north: ≈5.71
      │  ├─ 1/7 alarm → road: 40, same as [1]
      │  └─ 6/7 clear → road: 0
      │     ├─ closed → 40
      │     └━ open (best) → 0
      └─ 1/5 silent → road: 40
         ├━ closed (best) → 40
         └─ open → slab: 50
            ├─ 1/4 weak → 200
            └─ 3/4 strong → 0

      """,
  )
}
