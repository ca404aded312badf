import sim
import ./ensemble { Ensemble }
import ./equipment { Cost }
import ./standby {
  call_hours, choose_standby, expect_plain_advice, hours_for, offering, pure_skimming, ten_hours,
}

// A takes three hours to fill, and B two. The first to be put off gets the last of the ten.
test "the costliest call is put off first, and equal ones as listed" {
  expect hours_for(offering([("A", 30.0, 2), ("B", 20.0, 1)])) == [7, 5]
  expect hours_for(offering([("A", 30.0, 1), ("B", 20.0, 2)])) == [5, 8]
  expect hours_for(offering([("A", 30.0, 1), ("B", 20.0, 1)])) == [7, 5]
}

// The tote takes an hour to fill, and the skimmer is idle from hour 5.
test "a call is put off only while the tank still arrives before the forecast ends" {
  (notice, hour) = each((0.0, some(9)), (2.5, some(6)), (9.0, some(0)), (9.1, none))
  listed = Scenario.parse(
    pure_skimming + """
      tank name=Own arrives=0h capacity=50m3
      standby name=Tote notice={notice}h capacity=5m3 cost=1
      """
  )
  expect hours_for(listed) == [hour]
}

// Calls at hours 0 to 4 recover 85, 85, 85, 75 and 85 m3, as the two boats' trips overlap or not.
test "a call stops before the first hour that misses the bar, even if a later one wouldn't" {
  listed = Scenario.parse(
    pure_skimming + """
      tank name=Own arrives=1h capacity=25m3 turnaround=3h
      standby name=Boat notice=0h capacity=30m3 turnaround=2h cost=1
      """
  )
  choice = choose_standby(listed, ten_hours, none) else panic("there's a choice")
  expect call_hours(listed, choice) == [2]
  expect choice.chosen.reaches_bar(with_call(Map(), "Boat", 4))
}

// These are small, so several are called, and one's delay leaves less for the others.
test "tanks that compete for a skimmer's last hours get the plain advice" (seed: Int) {
  var text = "{pure_skimming}"
  for name in ["A", "B", "C", "D"] {
    text.add("standby name={name} notice={Sim.below(3)}h capacity={5 + 5 * Sim.below(6)}m3 ")
    text.add("cost={Sim.below(3)} {sim.one_of(["", "", "turnaround=4h"])}\n")
  }

  budget = Cost(2 + Sim.below(7))
  expect_plain_advice(Scenario.parse(text), Ensemble { ..ten_hours, seed }, budget)
}

fn with_day_shift(spill_hour: Int, tanks: Str) -> Scenario {
  Scenario.parse("{pure_skimming}shift spilled_at={spill_hour}:00 starts=06:00 ends=19:00\n{tanks}")
}

const one_day = Ensemble { histories: 1, hours: 24, seed: 1 }

// After a spill at 01:00, A can be called by hour 3, at night, and B by hour 7.
const clashing_boats = """
  tank name=Own arrives=0h capacity=5m3 turnaround=6h
  standby name=A notice=3h capacity=45m3 turnaround=3h cost=3
  standby name=B notice=4h capacity=30m3 turnaround=4h cost=1
  """

// With A called at hour 0, calling B at hour 7 recovers 115 m3, where hour 6 recovers 120.
test "a call comes earlier still if bringing another forward would miss the bar" {
  listed = with_day_shift(1, clashing_boats)
  choice = choose_standby(listed, one_day, none) else panic("there's a choice")
  expect choice.chosen.latest_ignoring_shift() == Map.of_pairs([("A", Hours(3)), ("B", Hours(7))])
  expect not choice.chosen.reaches_bar(Map.of_pairs([("A", Hours(0)), ("B", Hours(7))]))
  expect call_hours(listed, choice) == [0, 6]
}

// After a spill at 13:00, both can be called by hour 14, at night.
const clashing_barges = """
  tank name=Own arrives=3h capacity=25m3 turnaround=6h
  standby name=A notice=6h capacity=35m3 turnaround=3h cost=2
  standby name=B notice=5h capacity=35m3 turnaround=3h cost=1
  """

// Calling both at hour 5 recovers 80 m3, where calling both at once recovers 85.
test "if two calls can't both be at the shift's end, the costlier one is" {
  listed = with_day_shift(13, clashing_barges)
  choice =
    choose_standby(listed, Ensemble { ..one_day, hours: 23 }, none) else panic("there's a choice")
  expect choice.chosen.latest_ignoring_shift() == Map.of_pairs([("A", Hours(14)), ("B", Hours(14))])
  expect not choice.chosen.reaches_bar(Map.of_pairs([("A", Hours(5)), ("B", Hours(5))]))
  expect call_hours(listed, choice) == [5, 0]
}

test "tanks whose calls clash get the plain advice, whenever the spill is" {
  listed = with_day_shift(each(0..24), each(clashing_boats, clashing_barges))
  expect_plain_advice(listed, Ensemble { ..one_day, hours: each(23, 24) }, none)
}

test "any tanks that come and go get the plain advice, with any shift" (seed: Int) {
  shift =
    sim.one_of(["starts=06:00 ends=19:00", "starts=20:00 ends=04:00", "starts=8:15 ends=16:45"])
  spilled_at = "{Sim.below(24)}:{sim.one_of(["00", "15", "45"])}"
  var text = "{pure_skimming}shift spilled_at={spilled_at} {shift}\n"
  for name in ["A", "B", "C"] {
    text.add("standby name={name} notice={Sim.below(7)}h capacity={5 + 5 * Sim.below(9)}m3 ")
    text.add("cost={Sim.below(3)} {sim.one_of(["", "turnaround=2h", "turnaround=4h"])}\n")
  }

  ensemble = Ensemble { histories: 1, hours: 16 + Sim.below(20), seed }
  expect_plain_advice(Scenario.parse(text), ensemble, none)
}
