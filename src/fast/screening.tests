import sim
import ../aging { Start }
import ../ensemble { Ensemble }
import ../plain_dispatch { PlainTrials }
import ../samples { all_skimmers, any_fleet, any_scenario, offshore }

fn check_screening(scenario: Scenario, ensemble: Ensemble, guest: Size) {
  others = all_skimmers(scenario).filter(at => at != guest)
  orders = List.filled_by(others.size + 1, at => others[..at] + [guest] + others[at..]) + [others]
  starts = List.filled_by(ensemble.batch_count(), at => Start.draw(scenario, ensemble.seed, at))
  group = TrialGroup.new(starts, ensemble.histories, ensemble.hours)
  plain = PlainTrials.new(scenario, ensemble)
  expect screen(scenario, group, Fleet.new(scenario.skimmers, others + [guest]))
    == orders.map(order => plain.recovered(order, ensemble.batch_count()))
}

test "every place recovers exactly what it does in the plain search" (seed: Int) {
  is_large = Sim.below(8) == 0
  scenario = Scenario.parse(if is_large { any_fleet() } else { any_scenario() })
  if scenario.skimmers.is_empty() { return }
  histories = 1 + Sim.below(if is_large { 4 } else { 64 })
  hours = 1 + Sim.below(if is_large { 3 } else { 20 })
  check_screening(scenario, Ensemble { histories, hours, seed }, Sim.below(scenario.skimmers.size))
}

test "every place of an offshore disc, weir or brush recovers what it does in the plain search" {
  ensemble = Ensemble { histories: 18, hours: 80, seed: 1 }
  check_screening(Scenario.parse(offshore), ensemble, each(0, 3, 5))
}
