// The command with --places: for a tree, then with --vary, and then with a wrong number.
import server/scenarios { CommandResult, read_file, run_command, write_file }
import ./chart
import ./dial { Request }
import ./drawing
import ./fan
import ./main { expect_text, pit, run_on, with_tool }
import ./reader
import ./sweep

test "a tree is written with no places" with scenarios {
  expect_text(
    pit,
    "--places 0",
    """
      Is the road safe?
      Lowest expected cost: 26 (thousands of dollars)
      Reversed: slab, given test pit

      first move: 26
      ├─ close now → road: 40
      │  └━ closed (best) → 40
      ├━ dig a pit (best) → test pit: 26
      │  ├─ 11/40 fails → road: 45
      │  │  ├━ closed (best) → 45
      │  │  └─ open → slab: ≈150
      │  │     ├─ 8/11 weak → 205
      │  │     └─ 3/11 strong → 5
      │  └─ 29/40 holds → road: ≈19
      │     ├─ closed → 45
      │     └━ open (best) → slab: ≈19
      │        ├─ 2/29 weak → 205
      │        └─ 27/29 strong → 5
      └─ carry on → road: 50
         └━ open (best) → slab: 50
            ├─ 1/4 weak → 200
            └─ 3/4 strong → 0

      """,
  )
}

test "with no places, a half rounds to even and zero has no sign" with scenarios {
  network = """
    choice road: open, escort, detour, closed
    chance slide: yes, no
      0.1 yes, 0.9 no
    cost harm
      given road, slide
      open, yes: 10.5
      open, no: -0.4
      escort, *: 2.5
      detour, *: 3.5
      closed, *: 20
    """

  expect_text(
    network,
    "--places 0",
    """
      Lowest expected cost: 69/100 ≈1

      road: ≈1
      ├━ open (best) → slide: ≈1
      │  ├─ 1/10 yes → ≈10
      │  └─ 9/10 no → ≈0
      ├─ escort → ≈2
      ├─ detour → ≈4
      └─ closed → 20

      """,
  )
}

test "with more places, only a rounded cost has trailing zeros" with scenarios {
  network = """
    unit millions of dollars
    choice road: open, escort, detour, closed
    chance slide: yes, no
      1/3 yes, 2/3 no
    cost harm
      given road, slide
      open, yes: 1
      open, no: -0.125
      escort, *: 0.25
      detour, *: 2/3
      closed, *: 0.50004
    """

  expect_text(
    network,
    "--places 4",
    """
      Lowest expected cost: 0.25 (millions of dollars)

      road: 0.25
      ├━ open (tie) → slide: 0.25
      │  ├─ 1/3 yes → 1
      │  └─ 2/3 no → -0.125
      ├━ escort (tie) → 0.25
      ├─ detour → ≈0.6667
      └─ closed → ≈0.5000

      """,
  )
}

test "a cost is rounded once, and the lowest follows its fraction" with scenarios {
  network = """
    choice road: open, closed
    chance slide: yes, no
      1/2 yes, 1/2 no
    cost harm
      given road, slide
      open, yes: 7.3
      open, no: -7.8
      closed, *: 1.149
    """

  expect_text(
    network,
    "--places 1",
    """
      Lowest expected cost: -1/4 ≈-0.2

      road: ≈-0.2
      ├━ open (best) → slide: ≈-0.2
      │  ├─ 1/2 yes → 7.3
      │  └─ 1/2 no → -7.8
      └─ closed → ≈1.1

      """,
  )
}

test "places are added to those asked for, if two endings would look alike" with scenarios {
  network = """
    chance slide: small, large
      1/3 small, 2/3 large
    cost harm
      given slide
      small: 2
      large: 2.25
    """

  expect_text(
    network,
    "--places 0",
    """
      Lowest expected cost: 13/6 ≈2.2

      slide: ≈2.2
      ├─ 1/3 small → 2
      └─ 2/3 large → ≈2.2

      """,
  )
}

test "the picture has the places that were asked for" with scenarios {
  picture = drawing.draw(fan.unfold(reader.read(pit)), 6)
  expect picture.contains(">≈150.454545<")
  with_tool(() => {
    expect run_on(pit, "--places 6") == CommandResult { stdout: picture }
  })
}

test "a moving amount has the places that costs have" with scenarios {
  expect_text(
    pit,
    "--vary 29 --from -10 --to 200.5 --places 0",
    """
      Is the road safe?
      Varying line 29, cost consequences, written as 40

      Plan 1, from -10 to 600/29 ≈21, costs -10 to 600/29 ≈21 (thousands of dollars)
        first move: close now
          road: closed

      Plan 2, from 600/29 ≈21 to 1400/11 ≈127, costs 600/29 ≈21 to 50 (thousands of dollars)
        first move: dig a pit
          if test pit: fails
            road: closed
          if test pit: holds
            road: open

      Plan 3, from 1400/11 ≈127 to 401/2 ≈200, costs 50 to 50 (thousands of dollars)
        first move: carry on
          road: open

      """,
  )
}

test "a moving chance keeps four places, whatever costs have" with scenarios {
  expect_text(
    pit,
    "--vary 7 --outcome weak --places 1",
    """
      Is the road safe?
      Varying line 7, chance slab: weak, written as 0.25

      Plan 1, from 0 to 3/44 ≈0.0682, costs 0 to 150/11 ≈13.6 (thousands of dollars)
        first move: carry on
          road: open

      Plan 2, from 3/44 ≈0.0682 to 31/68 ≈0.4559, costs 150/11 ≈13.6 to 40 (thousands of dollars)
        first move: dig a pit
          if test pit: fails
            road: closed
          if test pit: holds
            road: open

      Plan 3, from 31/68 ≈0.4559 to 1, costs 40 to 40 (thousands of dollars)
        first move: close now
          road: closed

      """,
  )
}

test "the chart has the places that were asked for" with scenarios {
  picture = chart.draw(sweep.vary(reader.read(pit), Request { line: 29, from: "0", to: "200" }), 1)
  expect picture.contains(">≈127.3<")
  with_tool(() => {
    expect run_on(pit, "--vary 29 --from 0 --to 200 --places 1")
      == CommandResult { stdout: picture }
  })
}

test "wrong places are refused before the network is read, and change no file" with scenarios {
  places = each("7", "-1", "1.5", "two", "''", "99999999999999999999", "")
  network = each("road --text", "faulty", "missing", "road --vary 4 --from 0 --to 1")
  with_tool(() => {
    write_file("faulty", "chance slide: yes, no\n  0.1 yes, 0.8 no\n")
    ran = run_command("{network} -o saved --places {places}")
    expect ran.exit_code == 2 and ran.stdout == ""
    expect ran.stderr.contains("--places") and ran.stderr.lines().size == 1
    expect read_file("saved") == "old"
  })
}
