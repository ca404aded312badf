// Which standby tanks the report says to call.
import sim
import server/scenarios { run_command }
import ../ensemble { Ensemble }
import ../main { command_for, with_tool }
import ../plain_dispatch { plain_average_oil }
import ../samples { any_budget, any_standby_scenario, steady }
import ../scenario { Scenario }
import ./read_back { after_calls, printed_plan }
import ./saved { expect_output, expect_saved, saved }

test "a barge that gets 99% of the oil is called, and not a tanker" with scenarios {
  expect_saved("standby_barge", "--hours 24 --histories 20")
}

test "a standby tank sends a skimmer that would be held back" with scenarios {
  expect_saved("standby_weir", "--hours 12 --histories 20")
}

test "none is called if one is over budget and the other too late" with scenarios {
  expect_saved("standby_none", "--hours 12 --histories 20 --budget 1199")
}

test "of sets that cost the same, the first single tank is called" with scenarios {
  expect_saved("standby_ties", "--hours 12 --histories 20")
}

test "the whole report with ranges, standby tanks and more histories than the search sees"
    with scenarios {
  expect_saved("bonny_standby", "--histories 5000 --seed 7")
}

test "a history has the standby tanks that the budget buys, called at hour 0" with scenarios {
  expect_output(
    saved("standby_shift.txt"),
    "--hours 28 --histories 20 --budget 1000 --show 1",
    saved("standby_shift_show.out"),
  )
}

test "without a standby line, the budget changes nothing" with scenarios {
  command = "bonny.txt --hours 12 --histories 20 {each("", "--show 2")}"
  budget = each(0, 1_000_000_000_000)
  with_tool(() => {
    expect run_command("{command} --budget {budget}") == run_command(command)
  })
}

test "without a skimmer, standby lines change nothing" with scenarios {
  command = "- --hours 12 --histories 20 {each("", "--show 2")}"
  input = "{steady}standby name=Barge notice=0h capacity=400m3 cost=0"
  with_tool(() => {
    expect run_command(command, input: input) == run_command(command, input: steady)
  })
}

// The team can't list the boat first, so the plan has to be as good as if they had.
test "with a barge and a standby boat, neither order of the two clearly beats the plan" (seed: u16)
    with scenarios {
  input = steady + """
    skimmer name=Brush kind=brush arrives={Sim.below(3)}h rate={10 + 10 * Sim.below(4)}m3/h swath=20m
    tank name=Barge arrives={Sim.below(3)}h capacity={20 + 20 * Sim.below(10)}m3
    standby name=Boat notice={Sim.below(3)}h capacity={5 + 5 * Sim.below(20)}m3 turnaround={Sim.below(5)}h cost=1
    """
  listed = Scenario.parse(input)
  both = listed.tanks + [listed.standby[0].tank]
  ensemble = Ensemble { histories: 1, hours: 12, seed }
  with_tool(() => {
    output = run_command(command_for(ensemble, none), input: input).stdout
    (scenario, order) = printed_plan(after_calls(input, output, false).0, output)
    oil = plain_average_oil(scenario, ensemble, order)

    // A boat that adds under 1% isn't called.
    share = if scenario.tanks.size == 2 { 1.0 } else { 0.99 }
    for tanks in [copy both, both.reversed()] {
      expect oil * 1.001 >= share * plain_average_oil(Scenario { ..listed, tanks }, ensemble, [0])
    }
  })
}

test "the rest of the report, and --show, are those of the chosen tanks alone" (seed: u16)
    with scenarios {
  input = any_standby_scenario()
  command = command_for(Ensemble { histories: 20, hours: 12, seed }, any_budget())
  show = "{command} --show {1 + Sim.below(20)}"
  with_tool(() => {
    output = run_command(command, input: input).stdout
    (called, _) = after_calls(input, output, false)
    others = output.split_text("\n\n").filter(section => not section.starts_with("STANDBY"))
    expect others.join("\n\n") == run_command(command, input: called).stdout
    expect run_command(show, input: input) == run_command(show, input: called)
  })
}
