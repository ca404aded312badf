// These tests run the real main on a simulated machine.
import server/scenarios { CommandResult, run_command }
import ./samples { example, steady }

fn with_tool(scene: fn()) {
  scenarios.run(main, autostart: false, files: [("bonny.txt", example)], scene)
}

test "a scenario comes from a file or from standard input" with scenarios {
  with_tool(() => {
    from_file = run_command("bonny.txt --histories 20")
    expect from_file.exit_code == 0
    expect run_command("- --histories 20", input: example) == from_file
  })
}

test "a bad scenario exits with 1, and a missing one with 2" with scenarios {
  with_tool(() => {
    expect run_command("-", input: "spill")
      == CommandResult { exit_code: 1, stderr: "thickens: line 1: spill needs amount=\n" }
    expect run_command("x")
      == CommandResult { exit_code: 2, stderr: "thickens: \"x\": no such file or folder\n" }
  })
}

test "an option out of range is refused" with scenarios {
  with_tool(() => {
    option = each(
      "--hours 0",
      "--hours 8761",
      "--histories 0",
      "--histories 1000001",
      "--show 0",
      "--show 4097",
    )
    result = run_command("bonny.txt {option}")
    expect result.exit_code == 2 and result.stdout == ""
  })
}

test "one history is shown hour by hour" with scenarios {
  input = steady + """
    skimmer name=Weir kind=weir arrives=1h rate=10m3/h swath=20m
    tank name=Bladder arrives=0h capacity=15m3
    """
  with_tool(() => {
    expect run_command("- --hours 4 --histories 20 --show 18", input: input).stdout == """
      HISTORY 18, with 1,000 m3 spilled. Volumes are in m3.
      Hour  Wind  Waves  Viscosity  Water  Film  Floating  Evaporated  Dispersed  Recovered  Skimmer > tank, oil and water
             m/s      m        cSt      %    mm
       0-1   4.0   0.50         72     16  8.14       846         154      0.280          0
       1-2   4.0   0.50        142     28  5.88       818         180      0.548        2.2  Weir > Bladder 10
       2-3   4.0   0.50        244     38  4.82       801         195      0.792        3.1  Weir > Bladder 5.0
       3-4   4.0   0.50        382     45  4.18       790         205        1.0        3.1

      """
  })
}

const steady_input: Str = embed "../test/steady.txt"
const steady_report: Str = embed "../test/steady.out"

test "the whole report on a spill with nothing uncertain" with scenarios {
  with_tool(() => {
    expect run_command("- --hours 12 --histories 20", input: steady_input)
      == CommandResult { stdout: steady_report }
  })
}

// The words of the first line that begins with `label`, with the figures as plain numbers.
fn words_of(output: Str, label: Str) -> List<Text> {
  line =
    output.lines().first_where(line => line.trim().starts_with(label)) else panic("no such line")
  line.words().map(word => word.replace(",", ""))
}

test "the forecast's percentiles are of the histories that --show prints" with scenarios {
  command = "bonny.txt --hours 12 --histories 20 --seed 3"
  with_tool(() => {
    var last_hours = List<List<Text>>()
    for history in 1..=20 {
      last_hours.push(words_of(run_command("{command} --show {history}").stdout, "11-12"))
    }

    forecast = run_command(command).stdout
    for at, label in ["Floating", "Evaporated", "Dispersed", "Recovered"] {
      shown = last_hours
        .map(words => words[6 + at])
        .sorted_by(text => text.to_float() else panic("no number"))
      expect shown[1] != shown[17]
      expect words_of(forecast, label)[1..4] == [shown[1], shown[9], shown[17]]
    }
  })
}
