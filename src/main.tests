// These tests run the real main on a simulated machine.
import server/scenarios { CommandResult, check_all_or_nothing, read_file, run_command, write_file }

const road = "choice road: closed, open\ncost delay\n  given road\n  closed: 40\n  open: 0\n"
const road_outline = "Lowest expected cost: 0\n\nroad: 0\n├─ closed → 40\n└━ open (best) → 0\n"

fn with_tool(scene: fn()) {
  scenarios.run(main, autostart: false, files: [("road", road), ("saved", "old")], scene)
}

fn refused(exit_code: u8, message: Str) -> CommandResult {
  CommandResult { exit_code, stderr: "fans: {message}\n" }
}

test "the picture is printed or saved" with scenarios {
  picture = drawing.draw(fan.unfold(reader.read(road)))
  with_tool(() => {
    expect run_command("road") == CommandResult { stdout: picture }
    expect run_command("road -o saved") == CommandResult {}
    expect read_file("saved") == picture
  })
}

test "the outline is printed or saved" with scenarios {
  with_tool(() => {
    expect run_command("road --text") == CommandResult { stdout: road_outline }
    expect run_command("- --text", input: road) == CommandResult { stdout: road_outline }
    expect run_command("road --text -o saved") == CommandResult {}
    expect read_file("saved") == road_outline
  })
}

test "each failure has its exit code, and changes no file" with scenarios {
  with_tool(() => {
    write_file("binary", [0xff])
    expect run_command("- -o saved", input: "chance a: b, c\n  1/2 b")
      == refused(1, "line 2: these chances total 1/2, not 1")
    expect run_command("missing -o saved") == refused(2, "\"missing\": no such file or folder")
    expect run_command("binary") == refused(2, "the network isn't UTF-8 text")
    expect run_command("road -o ./road") == refused(2, "--out would overwrite the network")
    expect run_command("road -o no/folder").exit_code == 3
    expect read_file("saved") == "old" and read_file("road") == road
  })
}

test "whatever fails, the saved file is the old one or the new one" with scenarios {
  with_tool(() => check_all_or_nothing("road -o saved"))
}

test "a network that comes by standard input isn't overwritten either" with scenarios {
  with_tool(() => {
    expect run_command("- -o road", input: road) == refused(2, "--out would overwrite the network")
    expect read_file("road") == road
  })
}

fn outline_of(network: Str) -> CommandResult { run_command("- --text", input: network) }

test "a cost that's pasted twice is refused" with scenarios {
  network = """
    choice road: closed, open
    chance slab: weak, strong
      1/4 weak, 3/4 strong
    cost closure
      given road
      closed: 40
      open: 0
    cost hit
      given road, slab
      open, weak: 200
      *, *: 0
    cost closure
      given road
      closed: 40
      open: 0
    """

  with_tool(() => {
    expect outline_of(network) == refused(1, "line 12: there's already a cost called 'closure'")
  })
}

test "a cost may have a choice's name, or another cost's in different case" with scenarios {
  network =
    "choice road: closed, open\ncost road\n  given road\n  closed: 40\n  open: 50\ncost Road\n  3\n"
  with_tool(() => {
    expect outline_of(network) == CommandResult {
      stdout: "Lowest expected cost: 43\n\nroad: 43\n├━ closed (best) → 43\n└─ open → 53\n",
    }
  })
}

test "a lone outcome called 'given up' is certain" with scenarios {
  network = """
    choice road: closed, open
    chance search: given up, found
      given up
    cost harm
      given road, search
      closed, *: 40
      open, given up: 70
      open, found: 10
    """

  with_tool(() => {
    expect outline_of(network) == CommandResult {
      stdout: "Lowest expected cost: 40\n\nroad: 40\n├━ closed (best) → 40\n└─ open → 70\n",
    }
  })
}

const pit: Str = embed "../examples/pit.txt"

fn expect_report(network: Str, options: Str, report: Str) {
  with_tool(() => {
    expect run_command("- {options} --text", input: network) == CommandResult { stdout: report }
  })
}

test "a chance moves from 0 to 1" with scenarios {
  expect_report(
    pit,
    "--vary 7 --outcome weak",
    """
      Is the road safe?
      Varying line 7, chance slab: weak, written as 0.25

      Plan 1, from 0 to 3/44 ≈0.0682, costs 0 to 150/11 ≈13.6364 (thousands of dollars)
        first move: carry on
          road: open

      Plan 2, from 3/44 ≈0.0682 to 31/68 ≈0.4559, costs 150/11 ≈13.6364 to 40 (thousands of dollars)
        first move: dig a pit
          if test pit: fails
            road: closed
          if test pit: holds
            road: open

      Plan 3, from 31/68 ≈0.4559 to 1, costs 40 to 40 (thousands of dollars)
        first move: close now
          road: closed

      """,
  )
}

test "a cost moves, in a row with a *" with scenarios {
  expect_report(
    pit,
    "--vary 29 --from -10 --to 200",
    """
      Is the road safe?
      Varying line 29, cost consequences, written as 40

      Plan 1, from -10 to 600/29 ≈20.6897, costs -10 to 600/29 ≈20.6897 (thousands of dollars)
        first move: close now
          road: closed

      Plan 2, from 600/29 ≈20.6897 to 1400/11 ≈127.2727, costs 600/29 ≈20.6897 to 50 (thousands of dollars)
        first move: dig a pit
          if test pit: fails
            road: closed
          if test pit: holds
            road: open

      Plan 3, from 1400/11 ≈127.2727 to 200, costs 50 to 50 (thousands of dollars)
        first move: carry on
          road: open

      """,
  )
}

test "an observation's chance moves from a percentage" with scenarios {
  expect_report(
    pit,
    "--vary 11 --outcome fails --from 25%",
    """
      Is the road safe?
      Varying line 11, chance test pit: fails, written as 0.8

      Plan 1, from 0.25 to 0.45, costs 40 to 40 (thousands of dollars)
        first move: close now
          road: closed

      Plan 2, from 0.45 to 1, costs 40 to 18 (thousands of dollars)
        first move: dig a pit
          if test pit: fails
            road: closed
          if test pit: holds
            road: open

      """,
  )
}

test "an outcome that the row leaves out moves" with scenarios {
  network = """
    chance snow: light, heavy, extreme
      75% light, 25% heavy
    choice gun: shoot, hold fire
    choice road: closed, open
      knows snow
    cost rounds
      given gun
      shoot: 10
      hold fire: 0
    cost harm
      given road, snow, gun
      closed, *, *: 60
      open, light, *: 0
      open, heavy, shoot: 40
      open, heavy, hold fire: 50
      open, extreme, shoot: 20
      open, extreme, hold fire: 500
    """

  expect_report(
    network,
    "--vary 2 --outcome extreme",
    """
      Varying line 2, chance snow: extreme, written as 0

      Plan 1, from 0 to 0.2, costs 12.5 to 22
        gun: hold fire
          if snow: light
            road: open
          if snow: heavy
            road: open
          if snow: extreme
            road: closed

      Plan 2, from 0.2 to 1, costs 22 to 30
        gun: shoot
          road: open

      """,
  )
}

test "a narrow flip is found, and a plan that's cheapest at one number isn't listed"
    with scenarios {
  network = """
    choice road: open, escort, one lane, detour, closed
    chance slide: yes, no
      0.1 yes, 0.9 no
    cost harm
      given road, slide
      open, yes:     100
      open, no:      0
      escort, yes:   75
      escort, no:    25
      one lane, yes: 60
      one lane, no:  40
      detour, *:     50.0001
      closed, *:     50.0001
    """

  expect_report(
    network,
    "--vary 3 --outcome yes",
    """
      Varying line 3, chance slide: yes, written as 0.1

      Plan 1, from 0 to 0.5, costs 0 to 50
        road: open

      Plan 2, from 0.5 to 100001/200000 ≈0.5000, costs 50 to 50.0001
        road: one lane

      Plan 3, from 100001/200000 ≈0.5000 to 1, costs 50.0001 to 50.0001
        road: detour (tie)
        road: closed (tie)

      """,
  )
}

fn vary_pit(options: Str) -> CommandResult { run_command("- {options}", input: pit) }

test "a number that can't move is refused by its option, and changes no file" with scenarios {
  with_tool(() => {
    expect vary_pit("--vary 19 --from 0 --to 1 --text")
      == refused(2, "--vary: line 19 isn't a row of a chance or a cost")
    expect vary_pit("--vary 13 --outcome 'not dug' --text") == refused(
      2,
      "--outcome: 'not dug' is certain there, which leaves no proportions to share by",
    )

    expect vary_pit("--vary 7 --outcome weak --to 101% --text")
      == refused(2, "--to is a chance here, so it has to be from 0 to 1")
    expect vary_pit("--vary 29 --from -1/3 --to -.5 -o saved")
      == refused(2, "--from has to be below --to")
    expect read_file("saved") == "old"
  })
}

test "the options that go with --vary are refused without it" with scenarios {
  option = each("--from", "--to", "--outcome")
  with_tool(() => {
    expect vary_pit("{option} 1") == refused(2, "{option} needs --vary (see --help)")
  })
}

test "a faulty network is refused as it is without --vary" with scenarios {
  network = each("chance a: b, c\n  1/2 b", "choice road: closed, open\n  knows road")
  with_tool(() => {
    plain = run_command("-", input: network)
    expect plain.exit_code == 1 and run_command("- --vary 2 --to x", input: network) == plain
  })
}

test "an outcome may begin with a dash, and a small number keeps its fraction" with scenarios {
  expect_report(
    "chance air: -cold, warm\n  1/32 -cold, 31/32 warm\ncost heat\n  -1/100000",
    "--vary 2 --outcome -cold",
    """
      Varying line 2, chance air: -cold, written as 1/32 ≈0.0312

      Plan 1, from 0 to 1, costs -1/100000 ≈0.0000 to -1/100000 ≈0.0000

      """,
  )
}

test "the chart is printed or saved, but never over the network" with scenarios {
  request = Request { line: 4, from: "-1", to: "50" }
  picture = chart.draw(sweep.vary(reader.read(road), request))
  options = "--vary 4 --from -1 --to 50"
  with_tool(() => {
    expect run_command("- {options}", input: road) == CommandResult { stdout: picture }
    expect run_command("road {options} -o saved") == CommandResult {}
    expect read_file("saved") == picture
    expect run_command("road {options} -o road") == refused(2, "--out would overwrite the network")
  })
}

test "a tree is written with no places" with scenarios {
  expect_report(
    pit,
    "--places 0",
    """
      Is the road safe?
      Lowest expected cost: 26 (thousands of dollars)
      Reversed: slab, given test pit

      first move: 26
      ├─ close now → road: 40
      │  └━ closed (best) → 40
      ├━ dig a pit (best) → test pit: 26
      │  ├─ 11/40 fails → road: 45
      │  │  ├━ closed (best) → 45
      │  │  └─ open → slab: ≈150
      │  │     ├─ 8/11 weak → 205
      │  │     └─ 3/11 strong → 5
      │  └─ 29/40 holds → road: ≈19
      │     ├─ closed → 45
      │     └━ open (best) → slab: ≈19
      │        ├─ 2/29 weak → 205
      │        └─ 27/29 strong → 5
      └─ carry on → road: 50
         └━ open (best) → slab: 50
            ├─ 1/4 weak → 200
            └─ 3/4 strong → 0

      """,
  )
}

test "with no places, a half rounds to even and zero has no sign" with scenarios {
  network = """
    choice road: open, escort, detour, closed
    chance slide: yes, no
      0.1 yes, 0.9 no
    cost harm
      given road, slide
      open, yes: 10.5
      open, no: -0.4
      escort, *: 2.5
      detour, *: 3.5
      closed, *: 20
    """

  expect_report(
    network,
    "--places 0",
    """
      Lowest expected cost: 69/100 ≈1

      road: ≈1
      ├━ open (best) → slide: ≈1
      │  ├─ 1/10 yes → ≈10
      │  └─ 9/10 no → ≈0
      ├─ escort → ≈2
      ├─ detour → ≈4
      └─ closed → 20

      """,
  )
}

test "with more places, only a rounded cost has trailing zeros" with scenarios {
  network = """
    unit millions of dollars
    choice road: open, escort, detour, closed
    chance slide: yes, no
      1/3 yes, 2/3 no
    cost harm
      given road, slide
      open, yes: 1
      open, no: -0.125
      escort, *: 0.25
      detour, *: 2/3
      closed, *: 0.50004
    """

  expect_report(
    network,
    "--places 4",
    """
      Lowest expected cost: 0.25 (millions of dollars)

      road: 0.25
      ├━ open (tie) → slide: 0.25
      │  ├─ 1/3 yes → 1
      │  └─ 2/3 no → -0.125
      ├━ escort (tie) → 0.25
      ├─ detour → ≈0.6667
      └─ closed → ≈0.5000

      """,
  )
}

test "a cost is rounded once, and the lowest follows its fraction" with scenarios {
  network = """
    choice road: open, closed
    chance slide: yes, no
      1/2 yes, 1/2 no
    cost harm
      given road, slide
      open, yes: 7.3
      open, no: -7.8
      closed, *: 1.149
    """

  expect_report(
    network,
    "--places 1",
    """
      Lowest expected cost: -1/4 ≈-0.2

      road: ≈-0.2
      ├━ open (best) → slide: ≈-0.2
      │  ├─ 1/2 yes → 7.3
      │  └─ 1/2 no → -7.8
      └─ closed → ≈1.1

      """,
  )
}

test "places are added to those asked for, if two endings would look alike" with scenarios {
  network = """
    chance slide: small, large
      1/3 small, 2/3 large
    cost harm
      given slide
      small: 2
      large: 2.25
    """

  expect_report(
    network,
    "--places 0",
    """
      Lowest expected cost: 13/6 ≈2.2

      slide: ≈2.2
      ├─ 1/3 small → 2
      └─ 2/3 large → ≈2.2

      """,
  )
}

test "the picture has the places that were asked for" with scenarios {
  picture = drawing.draw(fan.unfold(reader.read(pit)), 6)
  expect picture.contains(">≈150.454545<")
  with_tool(() => {
    expect vary_pit("--places 6") == CommandResult { stdout: picture }
  })
}

test "wrong places are refused before the network is read, and change no file" with scenarios {
  places = each("7", "-1", "1.5", "two", "''", "99999999999999999999", "")
  network = each("road --text", "faulty", "missing", "road --vary 4 --from 0 --to 1")
  with_tool(() => {
    write_file("faulty", "chance slide: yes, no\n  0.1 yes, 0.8 no\n")
    ran = run_command("{network} -o saved --places {places}")
    expect ran.exit_code == 2 and ran.stdout == ""
    expect ran.stderr.contains("--places") and ran.stderr.lines().size == 1
    expect read_file("saved") == "old"
  })
}

test "a moving amount has the places that costs have" with scenarios {
  expect_report(
    pit,
    "--vary 29 --from -10 --to 200.5 --places 0",
    """
      Is the road safe?
      Varying line 29, cost consequences, written as 40

      Plan 1, from -10 to 600/29 ≈21, costs -10 to 600/29 ≈21 (thousands of dollars)
        first move: close now
          road: closed

      Plan 2, from 600/29 ≈21 to 1400/11 ≈127, costs 600/29 ≈21 to 50 (thousands of dollars)
        first move: dig a pit
          if test pit: fails
            road: closed
          if test pit: holds
            road: open

      Plan 3, from 1400/11 ≈127 to 401/2 ≈200, costs 50 to 50 (thousands of dollars)
        first move: carry on
          road: open

      """,
  )
}

test "a moving chance keeps four places, whatever costs have" with scenarios {
  expect_report(
    pit,
    "--vary 7 --outcome weak --places 1",
    """
      Is the road safe?
      Varying line 7, chance slab: weak, written as 0.25

      Plan 1, from 0 to 3/44 ≈0.0682, costs 0 to 150/11 ≈13.6 (thousands of dollars)
        first move: carry on
          road: open

      Plan 2, from 3/44 ≈0.0682 to 31/68 ≈0.4559, costs 150/11 ≈13.6 to 40 (thousands of dollars)
        first move: dig a pit
          if test pit: fails
            road: closed
          if test pit: holds
            road: open

      Plan 3, from 31/68 ≈0.4559 to 1, costs 40 to 40 (thousands of dollars)
        first move: close now
          road: closed

      """,
  )
}

test "the chart has the places that were asked for" with scenarios {
  picture = chart.draw(sweep.vary(reader.read(pit), Request { line: 29, from: "0", to: "200" }), 1)
  expect picture.contains(">≈127.3<")
  with_tool(() => {
    expect vary_pit("--vary 29 --from 0 --to 200 --places 1") == CommandResult { stdout: picture }
  })
}

fn note_refused(line: Int, name: Str) -> CommandResult {
  refused(
    1,
    "line {line}: '{name}' can't be a name, since a # in one needs a digit right after it."
      + " To write a comment, put a space on each side of the #",
  )
}

const closure = "cost closure\n  given road\n  closed: 40\n  *: 0\n"

test "a note with no space beside its # is refused, and doesn't become an option" with scenarios {
  slab = "chance slab: weak, strong# ask about wet, icy\n  1/4 weak, 3/4 icy\n"
  with_tool(() => {
    expect outline_of("choice road: closed, open #TODO add escort, detour\n{closure}")
      == note_refused(1, "open #TODO add escort")
    expect outline_of("choice road: closed, open# later, detour\n{closure}")
      == note_refused(1, "open# later")
    expect outline_of(road + slab) == note_refused(6, "strong# ask about wet")
  })
}

test "a # is still fine before a digit, and in a title, a unit or a comment" with scenarios {
  network = """
    title Drill #B
    unit k# of dollars
    #a note, with a comma
    choice route #1: path #3, path#12 # add an escort, detour
    cost harm #2
      given route #1
      path #3: 40 # my guess
      *: 10
    """

  expect_report(
    network,
    "",
    """
      Drill #B
      Lowest expected cost: 10 (k# of dollars)

      route #1: 10
      ├─ path #3 → 40
      └━ path#12 (best) → 10

      """,
  )
}

// Just one of 30 chances happens, and the cost has a row for each, from the last to the first.
fn wide_table() -> Text {
  numbers = List.filled_by(30, at => at + 1)
  var network = "chance where: {numbers.map(number => "p{number}").join(", ")}\n"
  network += "  {numbers.map(number => "1/30 p{number}").join(", ")}\n"
  for number in numbers {
    network += "chance h{number}: y, n\n  given where\n  p{number}: y\n  *: n\n"
  }

  network += "cost c\n  given {numbers.map(number => "h{number}").join(", ")}\n"
  for number in reverse numbers {
    network += "  {numbers.map(other => if other == number { "y" } else { "*" }).join(", ")}"
    network += ": {number}\n"
  }

  network
}

test "a wide table is accepted at once, with its rows from the last column to the first"
    with scenarios {
  var outline = "Lowest expected cost: 15.5\n\nwhere: 15.5\n"
  for number in 1..30 { outline += "├─ 1/30 p{number} → {number}\n" }
  expect_report("{wide_table()}  {"*, ".repeat(29)}*: 0\n", "", "{outline}└─ 1/30 p30 → 30\n")
}

test "a wide table's missing row is named at once" with scenarios {
  with_tool(() => {
    expect outline_of(wide_table())
      == refused(1, "line 123: this cost has no row for '{"n, ".repeat(29)}n'")
  })
}
