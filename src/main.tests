// These tests run the real main on a simulated machine. This file has the helpers, and the tests of
// files and exit codes. The other main_*.tests each have one topic.
import server/scenarios { CommandResult, check_all_or_nothing, read_file, run_command, write_file }

pub const pit: Str = embed "../examples/pit.txt"
pub const road = "choice road: closed, open\ncost delay\n  given road\n  closed: 40\n  open: 0\n"
const road_outline = "Lowest expected cost: 0\n\nroad: 0\n├─ closed → 40\n└━ open (best) → 0\n"

// If a picture is meant to change, save the command's new output over its file, and look at it.
const tie: Str = embed "../examples/tie.txt"
const tie_tree: Str = embed "../test/pictures/tie_tree.svg"
const pit_chart: Str = embed "../test/pictures/pit_chart.svg"

// The machine starts with two files, "road" and "saved".
pub fn with_tool(scene: fn()) {
  scenarios.run(main, autostart: false, files: [("road", road), ("saved", "old")], scene)
}

// Gives the command this network on its standard input.
pub fn run_on(network: Str, options: Str) -> CommandResult {
  run_command("- {options}", input: network)
}

pub fn refused(exit_code: u8, message: Str) -> CommandResult {
  CommandResult { exit_code, stderr: "fans: {message}\n" }
}

// Checks all that --text prints, which is an outline, or a report if the options have --vary.
pub fn expect_text(network: Str, options: Str, text: Str) {
  with_tool(() => {
    expect run_on(network, "{options} --text") == CommandResult { stdout: text }
  })
}

test "the picture is printed or saved" with scenarios {
  picture = drawing.draw(fan.unfold(reader.read(road)))
  with_tool(() => {
    expect run_command("road") == CommandResult { stdout: picture }
    expect run_command("road -o saved") == CommandResult {}
    expect read_file("saved") == picture
  })
}

test "the outline is printed or saved" with scenarios {
  with_tool(() => {
    expect run_command("road --text") == CommandResult { stdout: road_outline }
    expect run_command("- --text", input: road) == CommandResult { stdout: road_outline }
    expect run_command("road --text -o saved") == CommandResult {}
    expect read_file("saved") == road_outline
  })
}

test "the chart is printed or saved, but never over the network" with scenarios {
  request = Request { line: 4, from: "-1", to: "50" }
  picture = chart.draw(sweep.vary(reader.read(road), request))
  options = "--vary 4 --from -1 --to 50"
  with_tool(() => {
    expect run_command("- {options}", input: road) == CommandResult { stdout: picture }
    expect run_command("road {options} -o saved") == CommandResult {}
    expect read_file("saved") == picture
    expect run_command("road {options} -o road") == refused(2, "--out would overwrite the network")
  })
}

test "a whole tree and a whole chart are drawn as their saved pictures are" with scenarios {
  with_tool(() => {
    write_file("tie", tie)
    write_file("pit", pit)
    expect run_command("tie") == CommandResult { stdout: tie_tree }
    expect run_command("pit --vary 7 --outcome weak") == CommandResult { stdout: pit_chart }
  })
}

test "each failure has its exit code, and changes no file" with scenarios {
  with_tool(() => {
    write_file("binary", [0xff])
    expect run_command("- -o saved", input: "chance a: b, c\n  1/2 b")
      == refused(1, "line 2: these chances total 1/2, not 1")
    expect run_command("missing -o saved") == refused(2, "\"missing\": no such file or folder")
    expect run_command("binary") == refused(2, "the network isn't UTF-8 text")
    expect run_command("road -o ./road") == refused(2, "--out would overwrite the network")
    expect run_command("road -o no/folder").exit_code == 3
    expect read_file("saved") == "old" and read_file("road") == road
  })
}

test "a network that comes by standard input isn't overwritten either" with scenarios {
  with_tool(() => {
    expect run_command("- -o road", input: road) == refused(2, "--out would overwrite the network")
    expect read_file("road") == road
  })
}

test "whatever fails, the saved file is the old one or the new one" with scenarios {
  with_tool(() => check_all_or_nothing("road -o saved"))
}
