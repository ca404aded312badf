import sim
import ./plain_standby { plain_call_hours, plain_choice }
import ./samples { any_budget, any_standby_scenario, water_free }

// This skimmer pumps 10 m3 of pure oil in every hour that it has a tank.
pub const pure_skimming =
  water_free + "skimmer name=Belt kind=belt arrives=0h rate=10m3/h swath=90m efficiency=100%\n"

pub const ten_hours = Ensemble { histories: 1, hours: 10, seed: 1 }

// Each tank is a name, its cubic meters and its cost.
pub fn offering(tanks: [(Str, F64, Int)]) -> Scenario {
  lines = tanks.map(
    ((name, volume, cost)) => "standby name={name} notice=0h capacity={volume}m3 cost={cost}\n"
  )
  Scenario.parse(pure_skimming + lines.join(""))
}

fn chosen_names(tanks: [(Str, F64, Int)], budget: Cost? = none) -> List<Text> {
  choice = choose_standby(offering(tanks), ten_hours, budget) else panic("there's a choice")
  choice.chosen.called.map(offer => offer.tank.name)
}

test "a cheaper set is chosen only if it has 99% of the most oil" {
  expect chosen_names([("Dear", 100.0, 9), ("Cheap", 99.1, 8)]) == ["Cheap"]
  expect chosen_names([("Dear", 100.0, 9), ("Cheap", 98.9, 8)]) == ["Dear"]
}

test "the calls may cost all of the budget, and the bar comes from what it can buy" {
  tanks = [("A", 50.0, 6), ("B", 20.0, 4), ("Free", 10.0, 0)]
  expect chosen_names(tanks, 10) == ["A", "B", "Free"]
  expect chosen_names(tanks, 9) == ["A", "Free"]
  expect chosen_names(tanks, 0) == ["Free"]
  expect chosen_names(tanks[..2], 3) == []
}

test "without a budget, the calls may cost more than any budget could be" {
  most = 1_000_000_000_000
  expect chosen_names([("A", 50.0, most), ("B", 50.0, most)]) == ["A", "B"]
}

test "ties go to fewer tanks, then more oil, then the earliest-listed tank" {
  expect chosen_names([("A", 50.0, 1), ("B", 50.0, 1), ("C", 99.5, 2)]) == ["C"]
  expect chosen_names([("A", 99.5, 2), ("B", 100.0, 2)]) == ["B"]
  expect chosen_names([("A", 80.0, 5), ("B", 50.0, 3), ("C", 50.0, 3), ("D", 20.0, 1)])
    == ["A", "D"]
}

test "there's nothing to choose without a skimmer, or without a standby line" {
  no_skimmer = Scenario { ..offering([("A", 50.0, 0)]), skimmers: [] }
  expect choose_standby(each(no_skimmer, offering([])), ten_hours, none) is none
}

pub fn call_hours(listed: Scenario, choice: Choice) -> List<Int?> {
  calls = choice.advice().calls
  listed.standby.map(offer => calls.get(offer.tank.name).map(hour => Int(hour)))
}

pub fn hours_for(listed: Scenario) -> List<Int?> {
  call_hours(listed, choose_standby(listed, ten_hours, none) else panic("there's a choice"))
}

fn adds_for(listed: Scenario, budget: Cost?) -> List<Text> {
  choice = choose_standby(listed, ten_hours, budget) else panic("there's a choice")
  choice.advice().adds.map(oil => oil.to_fixed(1))
}

test "what a tank adds is counted beside the chosen ones, even if it's over budget" {
  listed = offering([("A", 70.0, 5), ("B", 60.0, 5)])
  expect adds_for(listed, 0) == ["70.0", "60.0"]
  expect adds_for(listed, 5) == ["70.0", "30.0"]
  expect adds_for(listed, 10) == ["40.0", "30.0"]
}

// With the line first, the tub is never used.
test "a tank that gains nothing isn't called even though it's free" {
  listed = Scenario.parse(
    pure_skimming + """
      standby name=Tub notice=0h capacity=11m3 cost=0
      standby name=Line notice=0h capacity=10m3 turnaround=0h cost=1
      """
  )
  expect hours_for(listed) == [none, 0]
  expect adds_for(listed, none) == ["0.0", "100.0"]
}

// The boats take turns. In every order the tub comes first, and its last cubic meter wastes an
// hour.
test "a free tank that loses oil isn't called, and it adds 0" {
  listed = Scenario.parse(
    pure_skimming + """
      standby name=Tub notice=0h capacity=11m3 turnaround=1h cost=0
      standby name=A notice=0h capacity=10m3 turnaround=1h cost=1
      standby name=B notice=0h capacity=10m3 turnaround=1h cost=1
      """
  )
  choice = choose_standby(listed, ten_hours, none) else panic("there's a choice")
  expect choice.oil_with(listed.standby) < choice.oil_with(choice.chosen.called)
  expect hours_for(listed) == [none, 1, 0]
  expect adds_for(listed, none) == ["0.0", "50.0", "50.0"]
}

pub fn expect_plain_advice(listed: Scenario, ensemble: Ensemble, budget: Cost?) {
  choice = choose_standby(listed, ensemble, budget) else panic("there's a choice")
  plain = plain_choice(listed, ensemble, budget)
  expect choice.chosen.dispatch == plain.chosen.dispatch
  expect (choice.oil_with(choice.chosen.called), choice.chosen.bar) == (plain.chosen.oil, plain.bar)
  expect call_hours(listed, choice) == plain_call_hours(listed, ensemble, plain)

  advice = choice.advice()
  expect (advice.cost, advice.gain) == (plain.chosen.cost, plain.chosen.oil - plain.sets[0].oil)
  expect advice.adds == List.filled_by(listed.standby.size, at => plain.adds(at))
}

test "any scenario gets the plain choice, call hours and gains" (seed: Int) {
  listed = Scenario.parse(any_standby_scenario())
  ensemble = Ensemble { histories: sim.one_of([1, 5, 20]), hours: 1 + Sim.below(14), seed }
  expect_plain_advice(listed, ensemble, any_budget())
}
