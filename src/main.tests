// These tests run the real main on a simulated machine.
import server/scenarios { CommandResult, check_all_or_nothing, read_file, run_command, write_file }

const road = "choice road: closed, open\ncost delay\n  given road\n  closed: 40\n  open: 0\n"
const road_outline = "Lowest expected cost: 0\n\nroad: 0\n├─ closed → 40\n└━ open (best) → 0\n"

fn with_tool(scene: fn()) {
  scenarios.run(main, autostart: false, files: [("road", road), ("saved", "old")], scene)
}

fn refused(exit_code: u8, message: Str) -> CommandResult {
  CommandResult { exit_code, stderr: "fans: {message}\n" }
}

test "the picture is printed or saved" with scenarios {
  picture = drawing.draw(fan.unfold(reader.read(road)))
  with_tool(() => {
    expect run_command("road") == CommandResult { stdout: picture }
    expect run_command("road -o saved") == CommandResult {}
    expect read_file("saved") == picture
  })
}

test "the outline is printed or saved" with scenarios {
  with_tool(() => {
    expect run_command("road --text") == CommandResult { stdout: road_outline }
    expect run_command("- --text", input: road) == CommandResult { stdout: road_outline }
    expect run_command("road --text -o saved") == CommandResult {}
    expect read_file("saved") == road_outline
  })
}

test "each failure has its exit code, and changes no file" with scenarios {
  with_tool(() => {
    write_file("binary", [0xff])
    expect run_command("- -o saved", input: "chance a: b, c\n  1/2 b")
      == refused(1, "line 2: these chances total 1/2, not 1")
    expect run_command("missing -o saved") == refused(2, "\"missing\": no such file or folder")
    expect run_command("binary") == refused(2, "the network isn't UTF-8 text")
    expect run_command("road -o ./road") == refused(2, "--out would overwrite the network")
    expect run_command("road -o no/folder").exit_code == 3
    expect read_file("saved") == "old" and read_file("road") == road
  })
}

test "whatever fails, the saved file is the old one or the new one" with scenarios {
  with_tool(() => check_all_or_nothing("road -o saved"))
}

test "a network that comes by standard input isn't overwritten either" with scenarios {
  with_tool(() => {
    expect run_command("- -o road", input: road) == refused(2, "--out would overwrite the network")
    expect read_file("road") == road
  })
}
