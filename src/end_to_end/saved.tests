// Compares the command's whole output with one in test/saved/. There NAME.txt is a scenario, and
// NAME.out is what the command prints for it.
import server/scenarios { CommandResult, run_command }
import ../main { with_tool }

const saved_files: [(Str, Str)] = embed "../../test/saved/"

pub fn saved(file_name: Str) -> Str {
  saved_files.first_where(file => file.0 == file_name)?.1 else panic("no such file in test/saved/")
}

pub fn expect_saved(name: Str, options: Str) {
  expect_output(saved("{name}.txt"), options, saved("{name}.out"))
}

// The command succeeds, and prints just this.
pub fn expect_output(input: Str, options: Str, output: Str) {
  with_tool(() => {
    expect run_command("- {options}", input: input) == CommandResult { stdout: output }
  })
}
