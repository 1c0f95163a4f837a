// The command with --vary: the reports that it writes, and then what it refuses.
import server/scenarios { read_file, run_command }
import ./main { expect_text, pit, refused, run_on, with_tool }

test "a chance moves from 0 to 1" with scenarios {
  expect_text(
    pit,
    "--vary 7 --outcome weak",
    """
      Is the road safe?
      Varying line 7, chance slab: weak, written as 0.25

      Plan 1, from 0 to 3/44 ≈0.0682, costs 0 to 150/11 ≈13.6364 (thousands of dollars)
        first move: carry on
          road: open

      Plan 2, from 3/44 ≈0.0682 to 31/68 ≈0.4559, costs 150/11 ≈13.6364 to 40 (thousands of dollars)
        first move: dig a pit
          if test pit: fails
            road: closed
          if test pit: holds
            road: open

      Plan 3, from 31/68 ≈0.4559 to 1, costs 40 to 40 (thousands of dollars)
        first move: close now
          road: closed

      """,
  )
}

test "a cost moves, in a row with a *" with scenarios {
  expect_text(
    pit,
    "--vary 29 --from -10 --to 200",
    """
      Is the road safe?
      Varying line 29, cost consequences, written as 40

      Plan 1, from -10 to 600/29 ≈20.6897, costs -10 to 600/29 ≈20.6897 (thousands of dollars)
        first move: close now
          road: closed

      Plan 2, from 600/29 ≈20.6897 to 1400/11 ≈127.2727, costs 600/29 ≈20.6897 to 50 (thousands of dollars)
        first move: dig a pit
          if test pit: fails
            road: closed
          if test pit: holds
            road: open

      Plan 3, from 1400/11 ≈127.2727 to 200, costs 50 to 50 (thousands of dollars)
        first move: carry on
          road: open

      """,
  )
}

test "an observation's chance moves from a percentage" with scenarios {
  expect_text(
    pit,
    "--vary 11 --outcome fails --from 25%",
    """
      Is the road safe?
      Varying line 11, chance test pit: fails, written as 0.8

      Plan 1, from 0.25 to 0.45, costs 40 to 40 (thousands of dollars)
        first move: close now
          road: closed

      Plan 2, from 0.45 to 1, costs 40 to 18 (thousands of dollars)
        first move: dig a pit
          if test pit: fails
            road: closed
          if test pit: holds
            road: open

      """,
  )
}

test "an outcome that the row leaves out moves" with scenarios {
  network = """
    chance snow: light, heavy, extreme
      75% light, 25% heavy
    choice gun: shoot, hold fire
    choice road: closed, open
      knows snow
    cost rounds
      given gun
      shoot: 10
      hold fire: 0
    cost harm
      given road, snow, gun
      closed, *, *: 60
      open, light, *: 0
      open, heavy, shoot: 40
      open, heavy, hold fire: 50
      open, extreme, shoot: 20
      open, extreme, hold fire: 500
    """

  expect_text(
    network,
    "--vary 2 --outcome extreme",
    """
      Varying line 2, chance snow: extreme, written as 0

      Plan 1, from 0 to 0.2, costs 12.5 to 22
        gun: hold fire
          if snow: light
            road: open
          if snow: heavy
            road: open
          if snow: extreme
            road: closed

      Plan 2, from 0.2 to 1, costs 22 to 30
        gun: shoot
          road: open

      """,
  )
}

test "a narrow flip is found, and a plan that's cheapest at one number isn't listed"
    with scenarios {
  network = """
    choice road: open, escort, one lane, detour, closed
    chance slide: yes, no
      0.1 yes, 0.9 no
    cost harm
      given road, slide
      open, yes:     100
      open, no:      0
      escort, yes:   75
      escort, no:    25
      one lane, yes: 60
      one lane, no:  40
      detour, *:     50.0001
      closed, *:     50.0001
    """

  expect_text(
    network,
    "--vary 3 --outcome yes",
    """
      Varying line 3, chance slide: yes, written as 0.1

      Plan 1, from 0 to 0.5, costs 0 to 50
        road: open

      Plan 2, from 0.5 to 100001/200000 ≈0.5000, costs 50 to 50.0001
        road: one lane

      Plan 3, from 100001/200000 ≈0.5000 to 1, costs 50.0001 to 50.0001
        road: detour (tie)
        road: closed (tie)

      """,
  )
}

test "an outcome may begin with a dash, and a small number keeps its fraction" with scenarios {
  expect_text(
    "chance air: -cold, warm\n  1/32 -cold, 31/32 warm\ncost heat\n  -1/100000",
    "--vary 2 --outcome -cold",
    """
      Varying line 2, chance air: -cold, written as 1/32 ≈0.0312

      Plan 1, from 0 to 1, costs -1/100000 ≈0.0000 to -1/100000 ≈0.0000

      """,
  )
}

test "a number that can't move is refused by its option, and changes no file" with scenarios {
  with_tool(() => {
    expect run_on(pit, "--vary 19 --from 0 --to 1 --text")
      == refused(2, "--vary: line 19 isn't a row of a chance or a cost")
    expect run_on(pit, "--vary 13 --outcome 'not dug' --text") == refused(
      2,
      "--outcome: 'not dug' is certain there, which leaves no proportions to share by",
    )

    expect run_on(pit, "--vary 7 --outcome weak --to 101% --text")
      == refused(2, "--to is a chance here, so it has to be from 0 to 1")
    expect run_on(pit, "--vary 29 --from -1/3 --to -.5 -o saved")
      == refused(2, "--from has to be below --to")
    expect read_file("saved") == "old"
  })
}

test "the options that go with --vary are refused without it" with scenarios {
  option = each("--from", "--to", "--outcome")
  with_tool(() => {
    expect run_on(pit, "{option} 1") == refused(2, "{option} needs --vary (see --help)")
  })
}

test "a faulty network is refused as it is without --vary" with scenarios {
  network = each("chance a: b, c\n  1/2 b", "choice road: closed, open\n  knows road")
  with_tool(() => {
    plain = run_command("-", input: network)
    expect plain.exit_code == 1 and run_command("- --vary 2 --to x", input: network) == plain
  })
}
