import sim
import ./plain_dispatch { PlainTrials, plain_average_oil, plain_dispatch, plain_listed_or_largest }
import ./samples { any_scenario, example, steady, water_free }

fn suggested_names(equipment: Str) -> List<Text> {
  scenario = Scenario.parse(steady + equipment)
  order = suggest_dispatch(scenario, Ensemble { histories: 1, hours: 24, seed: 1 }).order
  order.map(at => scenario.skimmers[at].name)
}

test "the only tank goes to the stronger skimmer while it lasts" {
  expect suggested_names("""
    skimmer name=Brush kind=brush arrives=0h rate=5m3/h swath=20m
    skimmer name=Disc kind=disc arrives=1h rate=30m3/h swath=20m
    tank name=Barge arrives=0h capacity=9000m3
    """)
    == ["Disc", "Brush"]
}

test "with tanks to spare, skimmers go in the order that they arrive" {
  expect suggested_names("""
    skimmer name=Brush kind=brush arrives=3h rate=5m3/h swath=20m
    skimmer name=Weir kind=weir arrives=1h rate=5m3/h swath=20m
    tank name=A arrives=0h capacity=9000m3
    tank name=B arrives=0h capacity=9000m3
    """)
    == ["Weir", "Brush"]
}

test "skimmers that would each fill the only tank with water are all held back" {
  expect suggested_names("""
    skimmer name=A kind=suction arrives=0h rate=100m3/h swath=20m efficiency=5%
    skimmer name=B kind=suction arrives=0h rate=90m3/h swath=20m efficiency=5%
    skimmer name=Brush kind=brush arrives=4h rate=20m3/h swath=20m
    tank name=Bladder arrives=0h capacity=100m3
    """)
    == ["Brush"]
}

test "a skimmer that's too late, or has no tank, isn't sent" {
  late = "skimmer name=Disc kind=disc arrives=20h rate=5m3/h swath=20m"
  expect suggested_names("{late}\ntank name=A arrives=0h capacity=99m3") == []
  expect suggested_names(late.replace("20h", "0h")) == []
  expect suggested_names("") == []
}

fn suggested_tanks(line_capacity: Str) -> List<Text> {
  listed = Scenario.parse(
    steady + """
      skimmer name=Brush kind=brush arrives=0h rate=10m3/h swath=20m
      tank name=Line arrives=0h capacity={line_capacity} turnaround=0h
      tank name=Barge arrives=0h capacity=9000m3
      """
  )
  dispatch = suggest_dispatch(listed, Ensemble { histories: 1, hours: 24, seed: 1 })
  dispatch.scenario.tanks.map(tank => tank.name)
}

// The line takes 0.09% less than the skimmer could pump, and then 0.11% less.
test "the largest tank goes first only to gain more than 0.1%" {
  expect suggested_tanks("9.991m3") == ["Line", "Barge"]
  expect suggested_tanks("9.989m3") == ["Barge", "Line"]
}

// The skimmer could pump 240 m3, and the line would take it all. What a tank lacks of a whole
// hour's 10 m3 is lost.
fn first_of_three(tote_capacity: Str, barge_capacity: Str) -> Text {
  listed = Scenario.parse(
    water_free + """
      skimmer name=Brush kind=brush arrives=0h rate=10m3/h swath=20m
      tank name=Tote arrives=0h capacity={tote_capacity}
      tank name=Barge arrives=0h capacity={barge_capacity}
      tank name=Line arrives=0h capacity=10m3 turnaround=0h
      """
  )
  suggest_dispatch(listed, Ensemble { histories: 1, hours: 24, seed: 1 }).scenario.tanks[0].name
}

test "the quickest tank goes first only to gain more than 0.1% on the plan that would be used" {
  expect first_of_three("5m3", "239.8m3") == "Barge"
  expect first_of_three("5m3", "239.7m3") == "Line"

  // The barge doesn't gain enough on the tote, so it's the tote that the line has to beat.
  expect first_of_three("9.8m3", "239.9m3") == "Tote"
  expect first_of_three("9.7m3", "239.9m3") == "Line"
}

// As listed, neither ever reaches the barge, so it doesn't matter which goes first.
test "with the largest tank first, the skimmers get an order of their own" {
  equipment = """
    skimmer name=Weak kind=brush arrives=0h rate=2m3/h swath=20m
    skimmer name=Strong kind=brush arrives=0h rate=30m3/h swath=20m
    tank name=A arrives=0h capacity=2m3 turnaround=0h
    tank name=B arrives=0h capacity=2m3 turnaround=0h

    """
  expect suggested_names(equipment) == ["Weak", "Strong"]
  expect suggested_names("{equipment}tank name=Barge arrives=0h capacity=9000m3")
    == ["Strong", "Weak"]
}

// The most that any order can recover, if it begins with `start`.
fn best_possible(trials: Trials, scenario: Scenario, start: [Size]) -> F64 {
  var best = trials.evaluate(scenario, start).recovered
  for at in 0..scenario.skimmers.size {
    if not start.has(at) {
      best = max(best, best_possible(trials, scenario, start + [Size(at)]))
    }
  }

  best
}

test "on the example, no order at all is clearly better" {
  listed = Scenario.parse(example)

  // The second has more histories than places are screened on.
  ensemble = Ensemble { histories: each(16, 96), hours: 36, seed: 1 }
  Dispatch { scenario, order } = suggest_dispatch(listed, ensemble)
  recovered = Trials.new(scenario, ensemble).evaluate(scenario, order).recovered
  [bladder, workboat, barge] = listed.tanks else panic("it has three tanks")
  for tanks in [
    [bladder, workboat, barge],
    [barge, workboat, bladder],
    [workboat, barge, bladder],
  ] {
    other = Scenario { ..listed, tanks: copy tanks[..] }
    expect recovered * 1.001 >= best_possible(Trials.new(other, ensemble), other, [])
  }
}

test "no skimmer is sent twice, and no single change would clearly help" (seed: Int) {
  ensemble = Ensemble { histories: 5, hours: 14, seed }
  Dispatch { scenario, order } = suggest_dispatch(Scenario.parse(any_scenario()), ensemble)
  trials = Trials.new(scenario, ensemble)
  recovered = trials.evaluate(scenario, order).recovered
  expect Set.of(order).size == order.size
  for skimmer in 0..scenario.skimmers.size {
    others = order.filter(other => other != skimmer)
    is_sent = order.has(skimmer)
    if is_sent {
      expect trials.evaluate(scenario, others).recovered < recovered
    }

    for at in 0..=others.size {
      moved = trials.evaluate(scenario, others[..at] + [Size(skimmer)] + others[at..]).recovered
      expect moved <= recovered * if is_sent { 1.001 } else { 1.0 }
    }
  }
}

test "any scenario gets the plain search's order, and the same volume for it" (seed: Int) {
  listed = Scenario.parse(any_scenario())
  ensemble = Ensemble { histories: sim.one_of([1, 20, 70]), hours: 1 + Sim.below(14), seed }
  dispatch = suggest_dispatch(listed, ensemble)
  expect dispatch == plain_dispatch(listed, ensemble)
  Dispatch { scenario, order } = dispatch
  expect Trials.new(scenario, ensemble).evaluate(scenario, order).recovered
    == PlainTrials.new(scenario, ensemble).recovered(order, ensemble.batch_count())
}

test "the example gets the plain search's order, with all its trial histories" {
  scenario = Scenario.parse(example)
  ensemble = Ensemble { histories: 600, hours: 30, seed: 1 }
  expect suggest_dispatch(scenario, ensemble) == plain_dispatch(scenario, ensemble)
}

// They're about an hour's pumping or a few, so their order matters, and they often tie.
fn any_competing_tanks() -> Scenario {
  var text = steady.replace("4m/s", "2..8m/s")
  for name in ["Brush", "Belt"][..=Sim.below(2)] {
    text.add("skimmer name={name} kind={name.lower_ascii()} arrives={Sim.below(3)}h ")
    text.add("rate={10 + 10 * Sim.below(3)}m3/h swath=20m\n")
  }

  for index in 0..2 + Sim.below(4) {
    capacity = sim.one_of([5, 20, 25, 60, 100])
    trips =
      sim.one_of(["", "", "turnaround=0h", "turnaround=1.5h", "turnaround=2h", "turnaround=5h"])
    text.add("tank name=T{index} arrives={Sim.below(3)}h capacity={capacity}m3 {trips}\n")
  }

  Scenario.parse(text)
}

test "tanks that compete get the plain order, which never recovers less than two orders would" (
  seed: Int,
) {
  listed = any_competing_tanks()
  ensemble = Ensemble { histories: sim.one_of([1, 5, 70]), hours: 12, seed }
  dispatch = suggest_dispatch(listed, ensemble)
  expect dispatch == plain_dispatch(listed, ensemble)

  of_two = plain_listed_or_largest(listed, ensemble)
  expect plain_average_oil(dispatch.scenario, ensemble, dispatch.order)
    >= plain_average_oil(of_two.scenario, ensemble, of_two.order)
}

test "the same trials serve other tanks, and average only the histories that the search sees" {
  listed = Scenario.parse(example)
  ensemble = Ensemble { histories: each(5, 70, 600), hours: 12, seed: 1 }
  trials = Trials.new(Scenario { ..listed, tanks: [] }, ensemble)
  dispatch = best_dispatch(trials, listed)
  expect dispatch == suggest_dispatch(listed, ensemble)
  expect trials.average_oil(dispatch.scenario, dispatch.order)
    == plain_average_oil(dispatch.scenario, ensemble, dispatch.order)
}
