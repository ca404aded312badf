import sim
import ./plain_standby { plain_call_hours, plain_choice }
import ./samples { any_budget, any_standby_scenario, water_free }

// This skimmer pumps 10 m3 of pure oil in every hour that it has a tank.
const pure_skimming =
  water_free + "skimmer name=Belt kind=belt arrives=0h rate=10m3/h swath=90m efficiency=100%\n"

const ten_hours = Ensemble { histories: 1, hours: 10, seed: 1 }

// Each tank is a name, its cubic meters and its cost.
fn offering(tanks: [(Str, F64, Int)]) -> Scenario {
  lines = tanks.map(
    ((name, volume, cost)) => "standby name={name} notice=0h capacity={volume}m3 cost={cost}\n"
  )
  Scenario.parse(pure_skimming + lines.join(""))
}

fn chosen_names(tanks: [(Str, F64, Int)], budget: Cost? = none) -> List<Text> {
  choice = choose_standby(offering(tanks), ten_hours, budget) else panic("there's a choice")
  choice.chosen.called.map(offer => offer.tank.name)
}

test "a cheaper set is chosen only if it has 99% of the most oil" {
  expect chosen_names([("Dear", 100.0, 9), ("Cheap", 99.1, 8)]) == ["Cheap"]
  expect chosen_names([("Dear", 100.0, 9), ("Cheap", 98.9, 8)]) == ["Dear"]
}

test "the calls may cost all of the budget, and the bar comes from what it can buy" {
  tanks = [("A", 50.0, 6), ("B", 20.0, 4), ("Free", 10.0, 0)]
  expect chosen_names(tanks, 10) == ["A", "B", "Free"]
  expect chosen_names(tanks, 9) == ["A", "Free"]
  expect chosen_names(tanks, 0) == ["Free"]
  expect chosen_names(tanks[..2], 3) == []
}

test "without a budget, the calls may cost more than any budget could be" {
  most = 1_000_000_000_000
  expect chosen_names([("A", 50.0, most), ("B", 50.0, most)]) == ["A", "B"]
}

test "ties go to fewer tanks, then more oil, then the earliest-listed tank" {
  expect chosen_names([("A", 50.0, 1), ("B", 50.0, 1), ("C", 99.5, 2)]) == ["C"]
  expect chosen_names([("A", 99.5, 2), ("B", 100.0, 2)]) == ["B"]
  expect chosen_names([("A", 80.0, 5), ("B", 50.0, 3), ("C", 50.0, 3), ("D", 20.0, 1)])
    == ["A", "D"]
}

test "there's nothing to choose without a skimmer, or without a standby line" {
  no_skimmer = Scenario { ..offering([("A", 50.0, 0)]), skimmers: [] }
  expect choose_standby(each(no_skimmer, offering([])), ten_hours, none) is none
}

fn call_hours(listed: Scenario, choice: Choice) -> List<Int?> {
  calls = choice.advice().calls
  listed.standby.map(offer => calls.get(offer.tank.name).map(hour => Int(hour)))
}

fn hours_for(listed: Scenario) -> List<Int?> {
  call_hours(listed, choose_standby(listed, ten_hours, none) else panic("there's a choice"))
}

// A takes three hours to fill, and B two. The first to be put off gets the last of the ten.
test "the costliest call is put off first, and equal ones as listed" {
  expect hours_for(offering([("A", 30.0, 2), ("B", 20.0, 1)])) == [7, 5]
  expect hours_for(offering([("A", 30.0, 1), ("B", 20.0, 2)])) == [5, 8]
  expect hours_for(offering([("A", 30.0, 1), ("B", 20.0, 1)])) == [7, 5]
}

// The tote takes an hour to fill, and the skimmer is idle from hour 5.
test "a call is put off only while the tank still arrives before the forecast ends" {
  (notice, hour) = each((0.0, some(9)), (2.5, some(6)), (9.0, some(0)), (9.1, none))
  listed = Scenario.parse(
    pure_skimming + """
      tank name=Own arrives=0h capacity=50m3
      standby name=Tote notice={notice}h capacity=5m3 cost=1
      """
  )
  expect hours_for(listed) == [hour]
}

// Calls at hours 0 to 4 recover 85, 85, 85, 75 and 85 m3, as the two boats' trips overlap or not.
test "a call stops before the first hour that misses the bar, even if a later one wouldn't" {
  listed = Scenario.parse(
    pure_skimming + """
      tank name=Own arrives=1h capacity=25m3 turnaround=3h
      standby name=Boat notice=0h capacity=30m3 turnaround=2h cost=1
      """
  )
  choice = choose_standby(listed, ten_hours, none) else panic("there's a choice")
  expect call_hours(listed, choice) == [2]
  expect choice.reaches_bar(with_call(Map(), "Boat", 4))
}

fn adds_for(listed: Scenario, budget: Cost?) -> List<Text> {
  choice = choose_standby(listed, ten_hours, budget) else panic("there's a choice")
  choice.advice().adds.map(oil => oil.to_fixed(1))
}

test "what a tank adds is counted beside the chosen ones, even if it's over budget" {
  listed = offering([("A", 70.0, 5), ("B", 60.0, 5)])
  expect adds_for(listed, 0) == ["70.0", "60.0"]
  expect adds_for(listed, 5) == ["70.0", "30.0"]
  expect adds_for(listed, 10) == ["40.0", "30.0"]
}

// With the line first, the tub is never used.
test "a tank that gains nothing isn't called even though it's free" {
  listed = Scenario.parse(
    pure_skimming + """
      standby name=Tub notice=0h capacity=11m3 cost=0
      standby name=Line notice=0h capacity=10m3 turnaround=0h cost=1
      """
  )
  expect hours_for(listed) == [none, 0]
  expect adds_for(listed, none) == ["0.0", "100.0"]
}

// The boats take turns. In every order the tub comes first, and its last cubic meter wastes an
// hour.
test "a free tank that loses oil isn't called, and it adds 0" {
  listed = Scenario.parse(
    pure_skimming + """
      standby name=Tub notice=0h capacity=11m3 turnaround=1h cost=0
      standby name=A notice=0h capacity=10m3 turnaround=1h cost=1
      standby name=B notice=0h capacity=10m3 turnaround=1h cost=1
      """
  )
  choice = choose_standby(listed, ten_hours, none) else panic("there's a choice")
  expect choice.oil_with(listed.standby) < choice.chosen.oil
  expect hours_for(listed) == [none, 1, 0]
  expect adds_for(listed, none) == ["0.0", "50.0", "50.0"]
}

fn expect_plain_advice(listed: Scenario, ensemble: Ensemble, budget: Cost?) {
  choice = choose_standby(listed, ensemble, budget) else panic("there's a choice")
  plain = plain_choice(listed, ensemble, budget)
  expect choice.chosen.dispatch == plain.chosen.dispatch
  expect (choice.chosen.oil, choice.bar) == (plain.chosen.oil, plain.bar)
  expect call_hours(listed, choice) == plain_call_hours(listed, ensemble, plain)

  advice = choice.advice()
  expect (advice.cost, advice.gain) == (plain.chosen.cost, plain.chosen.oil - plain.sets[0].oil)
  expect advice.adds == List.filled_by(listed.standby.size, at => plain.adds(at))
}

test "any scenario gets the plain choice, call hours and gains" (seed: Int) {
  listed = Scenario.parse(any_standby_scenario())
  ensemble = Ensemble { histories: sim.one_of([1, 5, 20]), hours: 1 + Sim.below(14), seed }
  expect_plain_advice(listed, ensemble, any_budget())
}

// These are small, so several are called, and one's delay leaves less for the others.
test "tanks that compete for a skimmer's last hours get the plain advice" (seed: Int) {
  var text = "{pure_skimming}"
  for name in ["A", "B", "C", "D"] {
    text.add("standby name={name} notice={Sim.below(3)}h capacity={5 + 5 * Sim.below(6)}m3 ")
    text.add("cost={Sim.below(3)} {sim.one_of(["", "", "turnaround=4h"])}\n")
  }

  budget = Cost(2 + Sim.below(7))
  expect_plain_advice(Scenario.parse(text), Ensemble { ..ten_hours, seed }, budget)
}

fn with_day_shift(spill_hour: Int, tanks: Str) -> Scenario {
  Scenario.parse("{pure_skimming}shift spilled_at={spill_hour}:00 starts=06:00 ends=19:00\n{tanks}")
}

const one_day = Ensemble { histories: 1, hours: 24, seed: 1 }

// After a spill at 01:00, A can be called by hour 3, at night, and B by hour 7.
const clashing_boats = """
  tank name=Own arrives=0h capacity=5m3 turnaround=6h
  standby name=A notice=3h capacity=45m3 turnaround=3h cost=3
  standby name=B notice=4h capacity=30m3 turnaround=4h cost=1
  """

// With A called at hour 0, calling B at hour 7 recovers 115 m3, where hour 6 recovers 120.
test "a call comes earlier still if bringing another forward would miss the bar" {
  listed = with_day_shift(1, clashing_boats)
  choice = choose_standby(listed, one_day, none) else panic("there's a choice")
  expect choice.latest_calls() == Map.of_pairs([("A", Hours(3)), ("B", Hours(7))])
  expect not choice.reaches_bar(Map.of_pairs([("A", Hours(0)), ("B", Hours(7))]))
  expect call_hours(listed, choice) == [0, 6]
}

// After a spill at 13:00, both can be called by hour 14, at night.
const clashing_barges = """
  tank name=Own arrives=3h capacity=25m3 turnaround=6h
  standby name=A notice=6h capacity=35m3 turnaround=3h cost=2
  standby name=B notice=5h capacity=35m3 turnaround=3h cost=1
  """

// Calling both at hour 5 recovers 80 m3, where calling both at once recovers 85.
test "if two calls can't both be at the shift's end, the costlier one is" {
  listed = with_day_shift(13, clashing_barges)
  choice =
    choose_standby(listed, Ensemble { ..one_day, hours: 23 }, none) else panic("there's a choice")
  expect choice.latest_calls() == Map.of_pairs([("A", Hours(14)), ("B", Hours(14))])
  expect not choice.reaches_bar(Map.of_pairs([("A", Hours(5)), ("B", Hours(5))]))
  expect call_hours(listed, choice) == [5, 0]
}

test "tanks whose calls clash get the plain advice, whenever the spill is" {
  listed = with_day_shift(each(0..24), each(clashing_boats, clashing_barges))
  expect_plain_advice(listed, Ensemble { ..one_day, hours: each(23, 24) }, none)
}

test "any tanks that come and go get the plain advice, with any shift" (seed: Int) {
  shift =
    sim.one_of(["starts=06:00 ends=19:00", "starts=20:00 ends=04:00", "starts=8:15 ends=16:45"])
  spilled_at = "{Sim.below(24)}:{sim.one_of(["00", "15", "45"])}"
  var text = "{pure_skimming}shift spilled_at={spilled_at} {shift}\n"
  for name in ["A", "B", "C"] {
    text.add("standby name={name} notice={Sim.below(7)}h capacity={5 + 5 * Sim.below(9)}m3 ")
    text.add("cost={Sim.below(3)} {sim.one_of(["", "turnaround=2h", "turnaround=4h"])}\n")
  }

  ensemble = Ensemble { histories: 1, hours: 16 + Sim.below(20), seed }
  expect_plain_advice(Scenario.parse(text), ensemble, none)
}
