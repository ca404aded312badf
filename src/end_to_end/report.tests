// What the report and --show say about the oil, the windows and the storage.
import server/scenarios { run_command }
import ../main { with_tool }
import ./read_back { words_of }
import ./saved { expect_saved, saved }

test "the whole report on a spill with nothing uncertain" with scenarios {
  expect_saved("steady", "--hours 12 --histories 20")
}

test "the whole report on one history of one hour" with scenarios {
  expect_saved("one_hour", "--hours 1 --histories 1")
}

test "each skimmer that's held back has its own reason" with scenarios {
  expect_saved("held_back", "--hours 12 --histories 20")
}

test "one history is shown hour by hour" with scenarios {
  expect_saved("one_weir_show", "--hours 4 --histories 20 --show 18")
}

test "the forecast's percentiles are of the histories that --show prints" with scenarios {
  command = "bonny.txt --hours 12 --histories 20 --seed 3"
  with_tool(() => {
    var last_hours = List<List<Text>>()
    for history in 1..=20 {
      last_hours.push(words_of(run_command("{command} --show {history}").stdout, "11-12"))
    }

    forecast = run_command(command).stdout
    for at, label in ["Floating", "Evaporated", "Dispersed", "Recovered"] {
      shown = last_hours
        .map(words => words[6 + at])
        .sorted_by(text => text.to_float() else panic("no number"))
      expect shown[1] != shown[17]
      expect words_of(forecast, label)[1..4] == [shown[1], shown[9], shown[17]]
    }
  })
}

test "in seas where nothing can work, no kind has a workable hour" with scenarios {
  expect_saved("rough_seas", "--hours 12 --histories 20")
}

test "a kind's workable hours are whole hours of the shift, in waves up to its limit"
    with scenarios {
  expect_saved("shift_and_waves", "--hours 24 --histories 20")
}

test "with no film limit, a window still ends when the slick has been cleared" with scenarios {
  expect_saved("slick_cleared", "--hours 72 --histories 20")
}

test "with no film limit, a window still ends when the sea has taken the oil" with scenarios {
  input = """
    spill amount=10m3
    oil viscosity=10cSt distilled=20% max_water=0%
    weather wind=20m/s waves=0.3m temperature=28C
    skimmer name=Brush kind=brush arrives=0h rate=50m3/h swath=20m min_film=0mm
    """
  command = "- --hours 240 --histories 20"
  with_tool(() => {
    output = run_command(command, input: input).stdout
    expect words_of(output, "Floating")[4] == "0"
    expect words_of(output, "Brush")[6..9] == ["slick", "too", "thin"]
    expect output == run_command(command, input: input.replace("=0mm", "=0.001mm")).stdout
  })
}

// The skimmer can't draw a whole liter, and the film takes a day to get down to 0.001mm.
test "in a calm, a window stays open on the last trace of a small spill" with scenarios {
  expect_saved("calm_trace", "--hours 36 --histories 20")
}

test "a long forecast says why an hour of sure work looks unlikely" with scenarios {
  expect_saved("short_spell", "--hours 168 --histories 20")
}

// With a tank from the start, the skimmer would be done before the oil took up much water.
test "less room isn't offered as the way to keep every skimmer working" with scenarios {
  with_tool(() => {
    output = run_command("- --hours 12 --histories 20", input: saved("late_tanks.txt")).stdout
    expect words_of(output, "Every skimmer").last() == "147"
    expect output.lines().first_where(line => line.starts_with("For nine"))
      == "For nine histories in ten, find room for 260 m3."
  })
}
