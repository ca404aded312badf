import ../aging { Batch }
import ../plain_forecast { collected_by_skimmer, total_collected, with_bottomless_tanks }
import ../response { simulate_response }
import ../samples { all_skimmers, any_scenario, offshore }
import ../scenario { Scenario }

fn check_unlimited(text: Str, seed: Int, hour_count: Size) {
  scenario = with_bottomless_tanks(Scenario.parse(text))
  order = all_skimmers(scenario).reversed()
  batches = List.filled_by(3, index => Batch.new(scenario, seed, index, hour_count))
  fleet = Fleet.new(scenario.skimmers, order)
  var unlimited = Unlimited.new(scenario, fleet, batches.map(batch => batch.spilled))
  for hour in 0..hour_count {
    now = batches.map(batch => batch.hours[hour])
    unlimited.advance(fleet, Hours(hour), scenario.shift.covers(hour), now)
  }

  for at, batch in batches {
    run = simulate_response(scenario, order, batch)
    expect unlimited.patches[at].ledger.recovered == run.ledger.recovered

    // These add the same numbers, one by the hour and the other by the skimmer.
    plain = total_collected(collected_by_skimmer(batch, run))
    for k in 0..lanes {
      expect unlimited.totals[at].oil[k].is_near(plain.oil[k], 1e-13 * plain.oil[k])
      expect unlimited.totals[at].liquid[k].is_near(plain.liquid[k], 1e-13 * plain.liquid[k])
    }
  }
}

test "never short of a tank, any fleet collects what the plain response does" (seed: Int) {
  check_unlimited(any_scenario(), seed, 20)
}

test "never short of a tank, the offshore fleet collects what the plain response does" {
  check_unlimited(offshore, 1, 168)
}
