// These tests run the real main on a simulated machine.
import sim
import server/scenarios { CommandResult, run_command }
import ./end_to_end/read_back { after_calls, printed_plan, relisted, ways_to_call, words_of }
import ./end_to_end/saved { expect_output, expect_saved, saved }
import ./plain_dispatch { PlainTrials, plain_average_oil, plain_order, plain_quickest_first }
import ./plain_forecast { plain_forecast }
import ./plain_standby { oil_after, plain_choice }
import ./samples { any_budget, any_scenario, any_standby_scenario, example, steady }

pub fn with_tool(scene: fn()) {
  scenarios.run(main, autostart: false, files: [("bonny.txt", example)], scene)
}

test "a scenario comes from a file or from standard input" with scenarios {
  with_tool(() => {
    from_file = run_command("bonny.txt --histories 20")
    expect from_file.exit_code == 0
    expect run_command("- --histories 20", input: example) == from_file
  })
}

test "a bad scenario exits with 1, and a missing one with 2" with scenarios {
  with_tool(() => {
    expect run_command("-", input: "spill")
      == CommandResult { exit_code: 1, stderr: "thickens: line 1: spill needs amount=\n" }
    expect run_command("x")
      == CommandResult { exit_code: 2, stderr: "thickens: \"x\": no such file or folder\n" }
  })
}

test "an option out of range is refused" with scenarios {
  with_tool(() => {
    option = each(
      "--hours 0",
      "--hours 8761",
      "--histories 0",
      "--histories 1000001",
      "--show 0",
      "--show 4097",
      "--budget -1",
      "--budget 1000000000001",
      "--budget 1.5",
    )
    result = run_command("bonny.txt {option}")
    expect result.exit_code == 2 and result.stdout == ""
  })
}

test "one history is shown hour by hour" with scenarios {
  expect_saved("one_weir_show", "--hours 4 --histories 20 --show 18")
}

test "the whole report on a spill with nothing uncertain" with scenarios {
  expect_saved("steady", "--hours 12 --histories 20")
}

test "the forecast's percentiles are of the histories that --show prints" with scenarios {
  command = "bonny.txt --hours 12 --histories 20 --seed 3"
  with_tool(() => {
    var last_hours = List<List<Text>>()
    for history in 1..=20 {
      last_hours.push(words_of(run_command("{command} --show {history}").stdout, "11-12"))
    }

    forecast = run_command(command).stdout
    for at, label in ["Floating", "Evaporated", "Dispersed", "Recovered"] {
      shown = last_hours
        .map(words => words[6 + at])
        .sorted_by(text => text.to_float() else panic("no number"))
      expect shown[1] != shown[17]
      expect words_of(forecast, label)[1..4] == [shown[1], shown[9], shown[17]]
    }
  })
}

test "a # in a name is part of it, and one after white space begins a comment" with scenarios {
  input = """
    #A note at the start of a line.
    spill amount=1000m3\t#A note after a tab.
    oil viscosity=10cSt distilled=20% max_water=70%
    weather wind=4m/s waves=0.5m temperature=25C
    skimmer kind=brush arrives=0h rate=20m3/h swath=20m name=Brush#1 #max_waves=0.1m
    tank arrives=0h capacity=40m3 name=Barge#2 turnaround=2h # See Barge#3.
    """
  expect_output(input, "--hours 12 --histories 20 --show 1", saved("hash_in_name_show.out"))
}

test "a no-break or wide space parts words, and a # after one begins a comment" with scenarios {
  input = """
    spill amount=1000m3\u{a0}#Pasted from a message.
    oil viscosity=10cSt distilled=20% max_water=70%
    weather wind=4m/s waves=0.5m temperature=25C
    skimmer kind=brush arrives=0h rate=20m3/h\u{3000}swath=20m name=Brush\u{202f}#max_waves=0.1m
    tank arrives=0h capacity=40m3 name=Barge\u{a0}turnaround=2h
    """
  expect_output(input, "--hours 12 --histories 20 --show 1", saved("pasted_spaces_show.out"))
}

test "a field that's joined to a name is refused" with scenarios {
  input = steady + """
    skimmer name=Brush kind=brush arrives=0h rate=20m3/h swath=20m
    tank arrives=0h capacity=40m3 name=Barge,turnaround=2h
    """
  with_tool(() => {
    expect run_command("-", input: input) == CommandResult {
      exit_code: 1,
      stderr: "thickens: line 5: the name Barge,turnaround=2h can't have = in it. Put a space before each field\n",
    }
  })
}

test "a # in a capacity is refused" with scenarios {
  input = "{steady}tank name=Barge arrives=0h capacity=40m3#big turnaround=2h\n"
  with_tool(() => {
    expect run_command("-", input: input) == CommandResult {
      exit_code: 1,
      stderr: "thickens: line 4: capacity must be a number followed by m3 or bbl\n",
    }
  })
}

test "in seas where nothing can work, no kind has a workable hour" with scenarios {
  expect_saved("rough_seas", "--hours 12 --histories 20")
}

test "a kind's workable hours are whole hours of the shift, in waves up to its limit"
    with scenarios {
  expect_saved("shift_and_waves", "--hours 24 --histories 20")
}

test "with no film limit, a window still ends when the slick has been cleared" with scenarios {
  expect_saved("slick_cleared", "--hours 72 --histories 20")
}

test "so it does when the sea has taken the oil" with scenarios {
  input = """
    spill amount=10m3
    oil viscosity=10cSt distilled=20% max_water=0%
    weather wind=20m/s waves=0.3m temperature=28C
    skimmer name=Brush kind=brush arrives=0h rate=50m3/h swath=20m min_film=0mm
    """
  command = "- --hours 240 --histories 20"
  with_tool(() => {
    output = run_command(command, input: input).stdout
    expect words_of(output, "Floating")[4] == "0"
    expect words_of(output, "Brush")[6..9] == ["slick", "too", "thin"]
    expect output == run_command(command, input: input.replace("=0mm", "=0.001mm")).stdout
  })
}

test "a long forecast says why an hour of sure work looks unlikely" with scenarios {
  expect_saved("short_spell", "--hours 168 --histories 20")
}

// With a tank from the start, the skimmer would be done before the oil took up much water.
test "less room isn't offered as the way to keep every skimmer working" with scenarios {
  with_tool(() => {
    output = run_command("- --hours 12 --histories 20", input: saved("late_tanks.txt")).stdout
    expect words_of(output, "Every skimmer").last() == "147"
    expect output.lines().first_where(line => line.starts_with("For nine"))
      == "For nine histories in ten, find room for 260 m3."
  })
}

test "a small tank that's listed first doesn't starve a skimmer" with scenarios {
  expect_saved("line_first", "--hours 24 --histories 20")
}

test "tanks stay as listed if largest first recovers less, or the same" with scenarios {
  expect_saved(each("boat_first", "late_tanks"), "--hours 12 --histories 20")
}

test "a standby boat that shuttles is taken before the team's own barge" with scenarios {
  expect_saved("shuttle_standby", "--hours 72 --histories 20")
}

test "tanks go by their turnarounds in whole hours, and then largest first" with scenarios {
  expect_saved("shuttle_first", "--hours 24 --histories 20")
}

test "tanks stay largest first if going by their turnarounds is no better" with scenarios {
  expect_saved("shuttle_no_gain", "--hours 24 --histories 20")
}

test "a history takes the largest free tank, however full, and equal ones as listed"
    with scenarios {
  expect_saved("largest_tank_show", "--hours 12 --histories 20 --show 1")
}

fn plain_oil(scenario: Scenario, ensemble: Ensemble, order: [Size]) -> F64 {
  PlainTrials.new(scenario, ensemble).recovered(order, ensemble.batch_count())
}

test "the printed plan does as well as with the tanks as listed, largest first or quickest first" (
  seed: u16,
) with scenarios {
  input = any_scenario()
  ensemble = Ensemble { histories: 5, hours: 12, seed }
  listed = Scenario.parse(input)
  largest = relisted(input, listed.tanks.sorted_by(tank => -tank.capacity).map(tank => tank.name))
  quickest = Scenario { ..listed, tanks: plain_quickest_first(listed.tanks) }
  with_tool(() => {
    output = run_command("- --histories 5 --hours 12 --seed {seed}", input: input).stdout
    (scenario, order) = printed_plan(input, output)
    oil = plain_oil(scenario, ensemble, order)
    expect oil >= plain_oil(listed, ensemble, plain_order(listed, ensemble))
    for other in [largest, quickest] {
      expect oil * 1.001 >= plain_oil(other, ensemble, plain_order(other, ensemble))
    }
  })
}

test "the forecast and --show are both of the printed plan" (seed: u16) with scenarios {
  input = any_scenario()
  ensemble = Ensemble { histories: 20, hours: 12, seed }
  history = 1 + Sim.below(20)
  command = "- --histories 20 --hours 12 --seed {seed}"
  with_tool(() => {
    output = run_command(command, input: input).stdout
    (scenario, order) = printed_plan(input, output)
    expect output.contains("\nTake tanks") == (order.size > 0 and scenario.tanks.size > 1)
    expect output == report(scenario, ensemble, plain_forecast(scenario, ensemble, order))
    expect run_command("{command} --show {history}", input: input).stdout
      == logbook(scenario, ensemble, order, history)
  })
}

test "a history has the standby tanks that the budget buys, called at hour 0" with scenarios {
  expect_output(
    saved("standby_shift.txt"),
    "--hours 28 --histories 20 --budget 1000 --show 1",
    saved("standby_shift_show.out"),
  )
}

test "a standby tank with another's name, or an eleventh, is a mistake" with scenarios {
  start = "{steady}skimmer name=Brush kind=brush arrives=0h rate=20m3/h swath=20m\n"
  barges = """
    tank name=Barge arrives=0h capacity=40m3
    standby name=Barge notice=2h capacity=400m3 cost=1200
    """
  totes =
    "ABCDEFGHIJK".char_list().map(c => "standby name=Tote-{c} notice=1h capacity=30m3 cost=50")
  with_tool(() => {
    expect run_command("-", input: start + barges)
      == CommandResult { exit_code: 1, stderr: "thickens: line 6: Barge is already listed\n" }
    expect run_command("-", input: start + totes.join("\n")) == CommandResult {
      exit_code: 1,
      stderr: "thickens: line 15: there can be at most 10 standby tanks\n",
    }
  })
}

test "without a standby line, the budget changes nothing" with scenarios {
  command = "bonny.txt --hours 12 --histories 20 {each("", "--show 2")}"
  budget = each(0, 1_000_000_000_000)
  with_tool(() => {
    expect run_command("{command} --budget {budget}") == run_command(command)
  })
}

test "a barge that gets 99% of the oil is called, and not a tanker" with scenarios {
  expect_saved("standby_barge", "--hours 24 --histories 20")
}

test "with a shift line, each call has its day and time" with scenarios {
  expect_saved("standby_shift", "--hours 28 --histories 20 --budget 1000")
}

// With these notices, the call could wait until 02:00, 19:00 and 06:00.
test "a call at night or at the shift's end is brought forward, and one at its start isn't"
    with scenarios {
  evening = "hour 4 (day 1, 18:00)"
  (notice, call) = each((4, evening), (11, evening), (0, "hour 16 (day 2, 06:00)"))
  input = saved("call_at_night.txt").replace("notice=4h", "notice={notice}h")
  expect_output(
    input,
    "--hours 30 --histories 20",
    saved("call_at_night.out").replace(evening, call),
  )
}

test "a call needs no whole working hour" with scenarios {
  expect_saved("call_half_past", "--hours 30 --histories 20")
}

test "a call with no earlier hour in the shift is at hour 0" with scenarios {
  expect_saved("call_at_once", "--hours 24 --histories 20")
}

test "a call is brought forward into a shift that runs past midnight" with scenarios {
  expect_saved("call_night_shift", "--hours 30 --histories 20")
}

test "bringing one call forward doesn't put off another" with scenarios {
  expect_saved("call_two_tanks", "--hours 60 --histories 20")
}

// Calling Barge at once, and Bladder at its hour, would recover 102 of the 132 m3.
test "a team with two calls to make is warned against making only one early" with scenarios {
  expect_saved("call_some_early", "--hours 24 --histories 20")
}

test "a standby tank sends a skimmer that would be held back" with scenarios {
  expect_saved("standby_weir", "--hours 12 --histories 20")
}

test "none is called if one is over budget and the other too late" with scenarios {
  expect_saved("standby_none", "--hours 12 --histories 20 --budget 1199")
}

test "of sets that cost the same, the first single tank is called" with scenarios {
  expect_saved("standby_ties", "--hours 12 --histories 20")
}

test "without a skimmer, standby lines change nothing" with scenarios {
  command = "- --hours 12 --histories 20 {each("", "--show 2")}"
  input = "{steady}standby name=Barge notice=0h capacity=400m3 cost=0"
  with_tool(() => {
    expect run_command(command, input: input) == run_command(command, input: steady)
  })
}

fn command_for(ensemble: Ensemble, budget: Cost?) -> Text {
  limit = if budget is some(most) { "--budget {most}" } else { "" }
  "- --histories {ensemble.histories} --hours {ensemble.hours} --seed {ensemble.seed} {limit}"
}

test "a team that calls as late as printed keeps to its budget, and reaches the bar" (seed: u16)
    with scenarios {
  (input, budget) = (any_standby_scenario(), any_budget())
  ensemble = Ensemble { histories: 5, hours: 12, seed }
  plain = plain_choice(Scenario.parse(input), ensemble, budget)
  with_tool(() => {
    output = run_command(command_for(ensemble, budget), input: input).stdout
    (called, paid) = after_calls(input, output, true)
    if budget is some(most) { expect paid <= most }

    (scenario, order) = printed_plan(called, output)
    oil = plain_average_oil(scenario, ensemble, order)
    expect oil >= plain.bar

    // Paying for tanks is never worse than calling none.
    expect oil >= plain.sets[0].oil
  })
}

// Two skimmers share these tanks, so one that comes early can be filled by the worse of them.
test "a team that meets every deadline reaches the bar, unless it was warned" (seed: u16)
    with scenarios {
  var input = steady.replace("max_water=70%", "max_water=0%") + """
    shift spilled_at={Sim.below(24)}:00 starts=06:00 ends=19:00
    skimmer name=Disc kind=disc arrives=0h rate=10m3/h swath=50m
    skimmer name=Brush kind=brush arrives=0h rate=20m3/h swath=10m

    """
  for name in ["X", "Y", "Z"][..=Sim.below(3)] {
    input.add("standby name={name} notice={Sim.below(7)}h capacity={20 + 20 * Sim.below(5)}m3 ")
    input.add("cost={1 + Sim.below(3)}\n")
  }

  listed = Scenario.parse(input)
  ensemble = Ensemble { histories: 1, hours: 24, seed }
  plain = plain_choice(listed, ensemble, none)
  with_tool(() => {
    output = run_command(command_for(ensemble, none), input: input).stdout
    ways = ways_to_call(listed, output)

    // The warning allows the first way, which is all at hour 0, and the last.
    is_warned = output.contains("\nMake every call at hour 0, or each at the hour shown.")
    for at, hours in ways {
      if is_warned and 0 < at < ways.size - 1 { continue }
      expect oil_after(listed, ensemble, plain, hours) >= plain.bar
    }
  })
}

// The team can't list the boat first, so the plan has to be as good as if they had.
test "with a barge and a standby boat, neither order of the two clearly beats the plan" (seed: u16)
    with scenarios {
  input = steady + """
    skimmer name=Brush kind=brush arrives={Sim.below(3)}h rate={10 + 10 * Sim.below(4)}m3/h swath=20m
    tank name=Barge arrives={Sim.below(3)}h capacity={20 + 20 * Sim.below(10)}m3
    standby name=Boat notice={Sim.below(3)}h capacity={5 + 5 * Sim.below(20)}m3 turnaround={Sim.below(5)}h cost=1
    """
  listed = Scenario.parse(input)
  both = listed.tanks + [listed.standby[0].tank]
  ensemble = Ensemble { histories: 1, hours: 12, seed }
  with_tool(() => {
    output = run_command(command_for(ensemble, none), input: input).stdout
    (scenario, order) = printed_plan(after_calls(input, output, false).0, output)
    oil = plain_average_oil(scenario, ensemble, order)

    // A boat that adds under 1% isn't called.
    share = if scenario.tanks.size == 2 { 1.0 } else { 0.99 }
    for tanks in [copy both, both.reversed()] {
      expect oil * 1.001 >= share * plain_average_oil(Scenario { ..listed, tanks }, ensemble, [0])
    }
  })
}

// Bringing A's call forward from hour 2 to hour 0, with B's left at hour 9, would lose 25 of 150
// m3.
test "a team that follows calls that were brought forward still reaches the bar" with scenarios {
  input = steady.replace("max_water=70%", "max_water=0%") + """
    shift spilled_at=03:00 starts=06:00 ends=19:00
    skimmer name=Belt kind=belt arrives=0h rate=10m3/h swath=90m efficiency=100%
    tank name=Own arrives=2h capacity=25m3 turnaround=3h
    standby name=A notice=4h capacity=45m3 turnaround=4h cost=2
    standby name=B notice=4h capacity=40m3 turnaround=4h cost=1
    """
  ensemble = Ensemble { histories: 5, hours: 30, seed: 1 }
  with_tool(() => {
    output = run_command(command_for(ensemble, none), input: input).stdout
    expect (words_of(output, "A ")[4], words_of(output, "B ")[4]) == ("0", "6")

    (scenario, order) = printed_plan(after_calls(input, output, true).0, output)
    expect plain_average_oil(scenario, ensemble, order).to_fixed(1) == "150.0"
  })
}

test "the rest of the report, and --show, are those of the chosen tanks alone" (seed: u16)
    with scenarios {
  input = any_standby_scenario()
  command = command_for(Ensemble { histories: 20, hours: 12, seed }, any_budget())
  show = "{command} --show {1 + Sim.below(20)}"
  with_tool(() => {
    output = run_command(command, input: input).stdout
    (called, _) = after_calls(input, output, false)
    others = output.split_text("\n\n").filter(section => not section.starts_with("STANDBY"))
    expect others.join("\n\n") == run_command(command, input: called).stdout
    expect run_command(show, input: input) == run_command(show, input: called)
  })
}
