import cli
import io
import system
import ./scenario { Scenario }

// Ages an oil spill under many weather histories, and says how long each skimmer stays useful.
data Options {
  // the spill, the oil, the weather and the equipment, or - for standard input
  file: cli.FileOrDash,
}

Options is cli.Cli { file as "SCENARIO" }

fn complain(exit_code: u8, message: Str) -> u8 {
  io.report(exit_code, "thickens: {system.unquoted_line(message)}")
}

fn main() -> u8 {
  options = cli.read<Options>("thickens") catch e { return cli.report(e) }
  bytes = io.reader_or_stdin(options.file.path()).read_all() catch e { return complain(2, "{e}") }
  text = bytes.utf8() else return complain(1, "the scenario isn't UTF-8 text")
  _ = Scenario.parse(text) catch e { return complain(1, e.problem) }
  Console.print("The scenario is valid.")
  0
}
