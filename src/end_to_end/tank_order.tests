// The order in which the report says to take the tanks.
import sim
import server/scenarios { run_command }
import ../ensemble { Ensemble }
import ../logbook { logbook }
import ../main { with_tool }
import ../plain_dispatch { PlainTrials, plain_order, plain_quickest_first }
import ../plain_forecast { plain_forecast }
import ../report { report }
import ../samples { any_scenario }
import ../scenario { Scenario }
import ./read_back { printed_plan, relisted }
import ./saved { expect_saved }

fn plain_oil(scenario: Scenario, ensemble: Ensemble, order: [Size]) -> F64 {
  PlainTrials.new(scenario, ensemble).recovered(order, ensemble.batch_count())
}

test "a small tank that's listed first doesn't starve a skimmer" with scenarios {
  expect_saved("line_first", "--hours 24 --histories 20")
}

test "tanks stay as listed if largest first recovers less, or the same" with scenarios {
  expect_saved(each("boat_first", "late_tanks"), "--hours 12 --histories 20")
}

test "a standby boat that shuttles is taken before the team's own barge" with scenarios {
  expect_saved("shuttle_standby", "--hours 72 --histories 20")
}

test "tanks go by their turnarounds in whole hours, and then largest first" with scenarios {
  expect_saved("shuttle_first", "--hours 24 --histories 20")
}

test "tanks stay largest first if going by their turnarounds is no better" with scenarios {
  expect_saved("shuttle_no_gain", "--hours 24 --histories 20")
}

test "a history takes the largest free tank, however full, and equal ones as listed"
    with scenarios {
  expect_saved("largest_tank_show", "--hours 12 --histories 20 --show 1")
}

test "the printed plan does as well as with the tanks as listed, largest first or quickest first" (
  seed: u16,
) with scenarios {
  input = any_scenario()
  ensemble = Ensemble { histories: 5, hours: 12, seed }
  listed = Scenario.parse(input)
  largest = relisted(input, listed.tanks.sorted_by(tank => -tank.capacity).map(tank => tank.name))
  quickest = Scenario { ..listed, tanks: plain_quickest_first(listed.tanks) }
  with_tool(() => {
    output = run_command("- --histories 5 --hours 12 --seed {seed}", input: input).stdout
    (scenario, order) = printed_plan(input, output)
    oil = plain_oil(scenario, ensemble, order)
    expect oil >= plain_oil(listed, ensemble, plain_order(listed, ensemble))
    for other in [largest, quickest] {
      expect oil * 1.001 >= plain_oil(other, ensemble, plain_order(other, ensemble))
    }
  })
}

test "the forecast and --show are both of the printed plan" (seed: u16) with scenarios {
  input = any_scenario()
  ensemble = Ensemble { histories: 20, hours: 12, seed }
  history = 1 + Sim.below(20)
  command = "- --histories 20 --hours 12 --seed {seed}"
  with_tool(() => {
    output = run_command(command, input: input).stdout
    (scenario, order) = printed_plan(input, output)
    expect output.contains("\nTake tanks") == (order.size > 0 and scenario.tanks.size > 1)
    expect output == report(scenario, ensemble, plain_forecast(scenario, ensemble, order))
    expect run_command("{command} --show {history}", input: input).stdout
      == logbook(scenario, ensemble, order, history)
  })
}
