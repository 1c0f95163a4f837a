// The command. It exits with 1 for a mistake in the network, 2 for a wrong option or input that
// can't be read, and 3 if the output can't be written.
import cli
import io
import system
import ./drawing
import ./fan
import ./outline
import ./reader

// Unfolds a network of choices and chances into a decision tree, and finds the cheapest plan.
data Options {
  network: cli.FileOrDash,  // the network to read, or - for standard input
  out: cli.File?,           // save to this file, and don't print
  text: Bool,               // write a text outline in place of the SVG
}

Options is cli.Cli { network as "NETWORK", out as "-o --out" }

fn report_error(exit_code: u8, message: Str) -> u8 {
  io.report(exit_code, "fans: {system.unquoted_line(message)}")
}

fn Options.would_overwrite_network(self) -> Bool {
  @network.path() is some(input) and @out is some(output) and io.is_same_file(input, output.path())
}

fn main() -> u8 {
  options = cli.read<Options>("fans") catch e { return cli.report(e) }
  input = io.reader_or_stdin(options.network.path()).read_all() catch e {
    return report_error(2, "{e}")
  }

  source = input.utf8() else return report_error(2, "the network isn't UTF-8 text")
  would_overwrite = options.would_overwrite_network() catch e { return report_error(3, "{e}") }
  if would_overwrite { return report_error(2, "--out would overwrite the network") }

  solved = fan.unfold(reader.read(source)) catch mistake {
    return report_error(1, "line {mistake.line}: {mistake.message}")
  }

  output = if options.text { outline.write(solved) } else { drawing.draw(solved) }
  io.save_or_print(options.out?.path(), add => add(output)) catch e {
    return report_error(3, "{e}")
  }

  0
}
