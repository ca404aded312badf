import sim
import ../aging { Batch }
import ../plain_forecast { collected_by_skimmer }
import ../response { simulate_response }
import ../rows { Lane }
import ../samples { all_skimmers, any_fleet, any_order, any_scenario, offshore }
import ../scenario { Scenario }

fn check_operation(
  scenario: Scenario,
  order: [Size],
  seed: Int,
  batch_count: Size,
  hour_count: Size,
) {
  batches = List.filled_by(batch_count, index => Batch.new(scenario, seed, index, hour_count))
  runs = batches.map(batch => simulate_response(scenario, order, batch))
  fleet = Fleet.new(scenario.skimmers, order)
  var operation = Operation.new(scenario, batches.map(batch => batch.spilled))
  var hauling = copy operation, hauls = Hauls.new(fleet, batch_count)
  for hour in 0..hour_count {
    now = batches.map(batch => batch.hours[hour])
    operation.weather(now)
    hauling.weather(now)
    if scenario.shift.covers(hour) {
      operation.skim(fleet, scenario.tanks, Hours(hour), now)
      hauling.skim_into(fleet, scenario.tanks, Hours(hour), now, edit hauls)
    }

    for at, run in runs {
      expect operation.patches[at].ledger == run.hours[hour].ledger
      expect hauling.patches[at].ledger == run.hours[hour].ledger
    }
  }

  for at, run in runs {
    collected = collected_by_skimmer(batches[at], run)
    for place, skimmer in order { expect hauls.at(at, place) == collected[skimmer] }
  }
}

test "any operation recovers exactly what the plain response does" (seed: Int) {
  scenario = Scenario.parse(any_scenario())
  check_operation(scenario, any_order(scenario), seed, 1 + Sim.below(3), 20)
}

test "a fleet that's too large for one bench recovers what the plain response does" (seed: Int) {
  scenario = Scenario.parse(any_fleet())
  check_operation(scenario, any_order(scenario), seed, 2, 6)
}

test "a whole group of the offshore example recovers what the plain response does" {
  scenario = Scenario.parse(offshore)
  check_operation(scenario, all_skimmers(scenario), 1, group_size, 168)
}

// Lane k of the copy follows another history, with the guest at a place of its own.
test "a guest works as if it had been put at its place in the order" (seed: Int) {
  is_large = Sim.below(2) == 0
  scenario = Scenario.parse(if is_large { any_fleet() } else { any_scenario() })
  order = any_order(scenario)
  [.., guest] = order else return
  others = order[..order.size - 1]
  batch = Batch.new(scenario, seed, 0, if is_large { 5 } else { 14 })
  var picks: Picks = [0; lanes], places = [i32(0); lanes]
  for k in 0..lanes {
    (picks[k], places[k]) = (Lane(Sim.below(lanes)), i32(Sim.below(order.size + 1)))
  }

  fleet = Fleet.new(scenario.skimmers, order)
  var operation = Operation.new(scenario, [batch.spilled]).pick([Source { batch: 0, picks }])
  for hour, now in batch.hours {
    conditions = [now.pick(picks)]
    operation.weather(conditions)
    if not scenario.shift.covers(hour) { continue }
    operation.skim_with_guest(fleet, scenario.tanks, Hours(hour), conditions, [places])
  }

  for k, place in places {
    sent = if place > others.size {
      copy others
    } else {
      others[..Int(place)] + [guest] + others[Int(place)..]
    }

    recovered = simulate_response(scenario, sent, batch).ledger.recovered
    expect operation.patches[0].ledger.recovered[k] == recovered[Int(picks[k])]
  }
}
