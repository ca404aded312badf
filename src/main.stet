import cli
import io
import system
import ./dispatch { Dispatch, suggest_dispatch }
import ./ensemble { Ensemble, HistoryCount, HourCount }
import ./equipment { Cost }
import ./forecast { Forecast }
import ./logbook { logbook }
import ./report { report }
import ./scenario { Scenario }
import ./standby { choose_standby }

// Ages an oil spill under many weather histories, and says how long each skimmer stays useful.
data Options {
  file: cli.FileOrDash,            // the spill, oil, weather and equipment, or - for standard input
  hours: HourCount = 72,           // how long to follow the spill
  histories: HistoryCount = 4096,  // how many possible slicks to follow
  seed: Int = 1,                   // another number gives other histories
  budget: Cost?,                   // the most that calling out standby tanks may cost
  show: HistoryCount?,             // print this one history hour by hour, in place of the forecast
} where (show else 1) <= histories, "--show can't be above --histories"

Options is cli.Cli { file as "SCENARIO" }

fn complain(exit_code: u8, message: Str) -> u8 {
  io.report(exit_code, "thickens: {system.unquoted_line(message)}")
}

fn main() -> u8 {
  options = cli.read<Options>("thickens") catch e { return cli.report(e) }
  bytes = io.reader_or_stdin(options.file.path()).read_all() catch e { return complain(2, "{e}") }
  text = bytes.utf8() else return complain(1, "the scenario isn't UTF-8 text")
  listed = Scenario.parse(text) catch e { return complain(1, e.problem) }
  ensemble = Ensemble { histories: options.histories, hours: options.hours, seed: options.seed }
  choice = choose_standby(listed, ensemble, options.budget)
  Dispatch { scenario, order } = (choice?.chosen.dispatch else suggest_dispatch(listed, ensemble))
  output = match options.show {
    some(history) => logbook(scenario, ensemble, order, history)
    none => {
      advice = choice.map(made => made.advice())
      report(scenario, ensemble, Forecast.new(scenario, ensemble, order), advice)
    }
  }

  io.with_stdout(add => add(output)) catch e { return complain(3, "the report is incomplete: {e}") }
  0
}
