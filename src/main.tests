// These tests run the real main on a simulated machine.
import server/scenarios { CommandResult, check_all_or_nothing, read_file, run_command, write_file }

const road = "choice road: closed, open\ncost delay\n  given road\n  closed: 40\n  open: 0\n"
const road_outline = "Lowest expected cost: 0\n\nroad: 0\n├─ closed → 40\n└━ open (best) → 0\n"

fn with_tool(scene: fn()) {
  scenarios.run(main, autostart: false, files: [("road", road), ("saved", "old")], scene)
}

fn refused(exit_code: u8, message: Str) -> CommandResult {
  CommandResult { exit_code, stderr: "fans: {message}\n" }
}

test "the picture is printed or saved" with scenarios {
  picture = drawing.draw(fan.unfold(reader.read(road)))
  with_tool(() => {
    expect run_command("road") == CommandResult { stdout: picture }
    expect run_command("road -o saved") == CommandResult {}
    expect read_file("saved") == picture
  })
}

test "the outline is printed or saved" with scenarios {
  with_tool(() => {
    expect run_command("road --text") == CommandResult { stdout: road_outline }
    expect run_command("- --text", input: road) == CommandResult { stdout: road_outline }
    expect run_command("road --text -o saved") == CommandResult {}
    expect read_file("saved") == road_outline
  })
}

test "each failure has its exit code, and changes no file" with scenarios {
  with_tool(() => {
    write_file("binary", [0xff])
    expect run_command("- -o saved", input: "chance a: b, c\n  1/2 b")
      == refused(1, "line 2: these chances total 1/2, not 1")
    expect run_command("missing -o saved") == refused(2, "\"missing\": no such file or folder")
    expect run_command("binary") == refused(2, "the network isn't UTF-8 text")
    expect run_command("road -o ./road") == refused(2, "--out would overwrite the network")
    expect run_command("road -o no/folder").exit_code == 3
    expect read_file("saved") == "old" and read_file("road") == road
  })
}

test "whatever fails, the saved file is the old one or the new one" with scenarios {
  with_tool(() => check_all_or_nothing("road -o saved"))
}

test "a network that comes by standard input isn't overwritten either" with scenarios {
  with_tool(() => {
    expect run_command("- -o road", input: road) == refused(2, "--out would overwrite the network")
    expect read_file("road") == road
  })
}

fn outline_of(network: Str) -> CommandResult { run_command("- --text", input: network) }

test "a cost that's pasted twice is refused" with scenarios {
  network = """
    choice road: closed, open
    chance slab: weak, strong
      1/4 weak, 3/4 strong
    cost closure
      given road
      closed: 40
      open: 0
    cost hit
      given road, slab
      open, weak: 200
      *, *: 0
    cost closure
      given road
      closed: 40
      open: 0
    """

  with_tool(() => {
    expect outline_of(network) == refused(1, "line 12: there's already a cost called 'closure'")
  })
}

test "a cost may have a choice's name, or another cost's in different case" with scenarios {
  network =
    "choice road: closed, open\ncost road\n  given road\n  closed: 40\n  open: 50\ncost Road\n  3\n"
  with_tool(() => {
    expect outline_of(network) == CommandResult {
      stdout: "Lowest expected cost: 43\n\nroad: 43\n├━ closed (best) → 43\n└─ open → 53\n",
    }
  })
}

test "a lone outcome called 'given up' is certain" with scenarios {
  network = """
    choice road: closed, open
    chance search: given up, found
      given up
    cost harm
      given road, search
      closed, *: 40
      open, given up: 70
      open, found: 10
    """

  with_tool(() => {
    expect outline_of(network) == CommandResult {
      stdout: "Lowest expected cost: 40\n\nroad: 40\n├━ closed (best) → 40\n└─ open → 70\n",
    }
  })
}
