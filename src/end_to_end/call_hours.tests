// The hours by which the report says to call, and what a team recovers by following them.
import sim
import server/scenarios { run_command }
import ../ensemble { Ensemble }
import ../main { command_for, with_tool }
import ../plain_dispatch { plain_average_oil }
import ../plain_standby { oil_after, plain_choice }
import ../samples { any_budget, any_standby_scenario, water_free }
import ../scenario { Scenario }
import ./read_back { after_calls, printed_plan, ways_to_call, words_of }
import ./saved { expect_output, expect_saved, saved }

test "with a shift line, each call has its day and time" with scenarios {
  expect_saved("standby_shift", "--hours 28 --histories 20 --budget 1000")
}

// With these notices, the call could wait until 02:00, 19:00 and 06:00.
test "a call at night or at the shift's end is brought forward, and one at its start isn't"
    with scenarios {
  evening = "hour 4 (day 1, 18:00)"
  (notice, call) = each((4, evening), (11, evening), (0, "hour 16 (day 2, 06:00)"))
  input = saved("call_at_night.txt").replace("notice=4h", "notice={notice}h")
  expect_output(
    input,
    "--hours 30 --histories 20",
    saved("call_at_night.out").replace(evening, call),
  )
}

test "a call needs no whole working hour" with scenarios {
  expect_saved("call_half_past", "--hours 30 --histories 20")
}

test "a call with no earlier hour in the shift is at hour 0" with scenarios {
  expect_saved("call_at_once", "--hours 24 --histories 20")
}

test "a call is brought forward into a shift that runs past midnight" with scenarios {
  expect_saved("call_night_shift", "--hours 30 --histories 20")
}

test "bringing one call forward doesn't put off another" with scenarios {
  expect_saved("call_two_tanks", "--hours 60 --histories 20")
}

// Calling Barge at once, and Bladder at its hour, would recover 102 of the 132 m3.
test "a team with two calls to make is warned against making only one early" with scenarios {
  expect_saved("call_some_early", "--hours 24 --histories 20")
}

test "a team that calls as late as printed keeps to its budget, and reaches the bar" (seed: u16)
    with scenarios {
  (input, budget) = (any_standby_scenario(), any_budget())
  ensemble = Ensemble { histories: 5, hours: 12, seed }
  plain = plain_choice(Scenario.parse(input), ensemble, budget)
  with_tool(() => {
    output = run_command(command_for(ensemble, budget), input: input).stdout
    (called, paid) = after_calls(input, output, true)
    if budget is some(most) { expect paid <= most }

    (scenario, order) = printed_plan(called, output)
    oil = plain_average_oil(scenario, ensemble, order)
    expect oil >= plain.bar

    // Paying for tanks is never worse than calling none.
    expect oil >= plain.sets[0].oil
  })
}

// Two skimmers share these tanks, so one that comes early can be filled by the worse of them.
test "a team that meets every deadline reaches the bar, unless it was warned" (seed: u16)
    with scenarios {
  var input = water_free + """
    shift spilled_at={Sim.below(24)}:00 starts=06:00 ends=19:00
    skimmer name=Disc kind=disc arrives=0h rate=10m3/h swath=50m
    skimmer name=Brush kind=brush arrives=0h rate=20m3/h swath=10m

    """
  for name in ["X", "Y", "Z"][..=Sim.below(3)] {
    input.add("standby name={name} notice={Sim.below(7)}h capacity={20 + 20 * Sim.below(5)}m3 ")
    input.add("cost={1 + Sim.below(3)}\n")
  }

  listed = Scenario.parse(input)
  ensemble = Ensemble { histories: 1, hours: 24, seed }
  plain = plain_choice(listed, ensemble, none)
  with_tool(() => {
    output = run_command(command_for(ensemble, none), input: input).stdout
    ways = ways_to_call(listed, output)

    // The warning allows the first way, which is all at hour 0, and the last.
    is_warned = output.contains("\nMake every call at hour 0, or each at the hour shown.")
    for at, hours in ways {
      if is_warned and 0 < at < ways.size - 1 { continue }
      expect oil_after(listed, ensemble, plain, hours) >= plain.bar
    }
  })
}

// Bringing A's call forward from hour 2 to hour 0, with B's left at hour 9, would lose 25 of 150
// m3.
test "a team that follows calls that were brought forward still reaches the bar" with scenarios {
  input = water_free + """
    shift spilled_at=03:00 starts=06:00 ends=19:00
    skimmer name=Belt kind=belt arrives=0h rate=10m3/h swath=90m efficiency=100%
    tank name=Own arrives=2h capacity=25m3 turnaround=3h
    standby name=A notice=4h capacity=45m3 turnaround=4h cost=2
    standby name=B notice=4h capacity=40m3 turnaround=4h cost=1
    """
  ensemble = Ensemble { histories: 5, hours: 30, seed: 1 }
  with_tool(() => {
    output = run_command(command_for(ensemble, none), input: input).stdout
    expect (words_of(output, "A ")[4], words_of(output, "B ")[4]) == ("0", "6")

    (scenario, order) = printed_plan(after_calls(input, output, true).0, output)
    expect plain_average_oil(scenario, ensemble, order).to_fixed(1) == "150.0"
  })
}
