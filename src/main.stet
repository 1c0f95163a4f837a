// The command. It exits with 1 for a mistake in the network, 2 for a wrong option or input that
// can't be read, and 3 if the output can't be written.
import cli
import io
import system
import ./chart
import ./dial { Refusal, Request }
import ./drawing
import ./fan
import ./outline
import ./reader
import ./report
import ./sweep
import ./syntax { Mistake }

type PlaceCount = Int where 0 <= it <= 6, "has to be a whole number from 0 to 6"

// Unfolds a network of choices and chances into a decision tree, and finds the cheapest plan.
data Options {
  network: cli.FileOrDash,  // the network to read, or - for standard input
  out: cli.File?,           // save to this file, and don't print
  text: Bool,               // write a text outline in place of the SVG
  places: PlaceCount?,      // write costs with N decimal places, from 0 to 6
  vary: Int?,               // move the number in this line's row, and report the cheapest plans
  outcome: cli.AnyText?,    // in a chance's row, the outcome whose chance moves
  from: Text?,              // where the number starts, which for a chance is 0 by default
  to: Text?,                // where it ends, which for a chance is 1 by default
}
  where vary is not none or outcome is none, "--outcome needs --vary",
    vary is not none or from is none, "--from needs --vary",
    vary is not none or to is none, "--to needs --vary"

Options is cli.Cli {
  network as "NETWORK",
  out as "-o --out",
  places as "--places N",
  vary as "--vary LINE",
  outcome as "--outcome NAME",
  from as "--from A",
  to as "--to B"
}

fn report_error(exit_code: u8, message: Str) -> u8 {
  io.report(exit_code, "fans: {system.unquoted_line(message)}")
}

// This goes by the contents, since a pipe doesn't say which file the network came from.
fn Options.would_overwrite(self, network: [u8]) -> Bool {
  output = @out?.path() else return false
  found = io.stat(output) else return false
  found.kind == :file and 0 < found.size == network.size and io.read(output) == network
}

fn Options.render(self, source: Str) -> Text {
  network = reader.read(source)
  if @vary is some(line) {
    request = Request { line, outcome: @outcome?.text(), from: @from, to: @to }
    swept = sweep.vary(network, request)
    return if @text { report.write(swept, @places) } else { chart.draw(swept, @places) }
  }

  solved = fan.unfold(network)
  if @text { outline.write(solved, @places) } else { drawing.draw(solved, @places) }
}

fn main() -> u8 {
  options = cli.read<Options>("fans") catch e { return cli.report(e) }
  input = io.reader_or_stdin(options.network.path()).read_all() catch e {
    return report_error(2, "{e}")
  }

  source = input.utf8() else return report_error(2, "the network isn't UTF-8 text")
  would_overwrite = options.would_overwrite(input) catch e { return report_error(3, "{e}") }
  if would_overwrite { return report_error(2, "--out would overwrite the network") }

  output = options.render(source) catch e {
    return match e {
      Mistake(mistake) => report_error(1, "line {mistake.line}: {mistake.message}")
      Refusal(refusal) => report_error(2, refusal.message)
    }
  }

  io.save_or_print(options.out?.path(), add => add(output)) catch e {
    return report_error(3, "{e}")
  }

  0
}
