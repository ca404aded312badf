// Runs the real main on a simulated machine. These tests are of its input, options and exit codes,
// and those in end_to_end/ are of what it prints.
import server/scenarios { CommandResult, run_command }
import ./samples { example, steady }

// The machine has the example in bonny.txt.
pub fn with_tool(scene: fn()) {
  scenarios.run(main, autostart: false, files: [("bonny.txt", example)], scene)
}

// The arguments for a scenario on standard input.
pub fn command_for(ensemble: Ensemble, budget: Cost?) -> Text {
  limit = if budget is some(most) { "--budget {most}" } else { "" }
  "- --histories {ensemble.histories} --hours {ensemble.hours} --seed {ensemble.seed} {limit}"
}

test "a scenario comes from a file or from standard input" with scenarios {
  with_tool(() => {
    from_file = run_command("bonny.txt --histories 20")
    expect from_file.exit_code == 0
    expect run_command("- --histories 20", input: example) == from_file
  })
}

test "a bad scenario exits with 1, and a missing one with 2" with scenarios {
  with_tool(() => {
    expect run_command("-", input: "spill")
      == CommandResult { exit_code: 1, stderr: "thickens: line 1: spill needs amount=\n" }
    missing = each("x", "missing.txt")
    expect run_command(missing)
      == CommandResult { exit_code: 2, stderr: "thickens: \"{missing}\": no such file or folder\n" }
  })
}

test "an option out of range is refused" with scenarios {
  with_tool(() => {
    option = each(
      "--hours 0",
      "--hours 8761",
      "--histories 0",
      "--histories 1000001",
      "--show 0",
      "--show 4097",
      "--budget -1",
      "--budget 1000000000001",
      "--budget 1.5",
    )
    result = run_command("bonny.txt {option}")
    expect result.exit_code == 2 and result.stdout == ""
  })
}

test "a history beyond the last can't be shown" with scenarios {
  with_tool(() => {
    result = run_command("- --histories 20 --show 21", input: steady)
    expect result.exit_code == 2 and result.stdout == ""
    expect result.stderr.contains("--show can't be above --histories")
  })
}
