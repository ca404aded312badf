import ./samples { any_scenario }

test "the average fates add up to the average spill" (seed: Int, extra: u8) {
  scenario = Scenario.parse(any_scenario())
  order = List.filled_by(scenario.skimmers.size, index => Size(index))
  fate = Forecast.new(scenario, Ensemble { histories: 1 + extra % 40, hours: 12, seed }, order).fate
  total = fate.floating.mean + fate.evaporated.mean + fate.dispersed.mean + fate.recovered.mean
  expect (total / fate.spilled.mean).is_near(1.0, 1e-12)
  expect fate.spilled.low >= scenario.spill.amount.low * 0.999999
  expect fate.spilled.high <= scenario.spill.amount.high * 1.000001
}
