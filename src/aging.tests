import ./samples { any_spill, never_thickening, steady }

test "a day's aging agrees with the formulas, worked by hand" {
  hours = Batch.new(Scenario.parse(steady), 1, 0, 24).hours

  // (0.165 * 20 + 0.045 * 10) * ln 60 is 15.354%, and 0.7 * (1 - e^(-0.18 / 0.7)) is 0.15872.
  expect hours[0].evaporating.all(share => share.is_near(0.15354, 0.00001))
  expect hours[0].water.all(share => share.is_near(0.15872, 0.00001))

  // After 1,440 minutes, 27.271% has evaporated, and the emulsion is 69.854% water.
  var left: F32 = 1.0
  for hour in hours { left *= 1.0 - hour.evaporating[0] }
  expect left.is_near(0.72729, 0.00001)
  expect hours[23].water[0].is_near(0.69854, 0.00001)

  // 10 * e^2.7271 * e^(2.5 * 0.69854 / (1 - 0.65 * 0.69854)) is 3,746.
  expect hours[23].viscosity[0].is_near(3746.0, 2.0)
}

test "oil is thinner in warmer water" {
  scenario = Scenario.parse(never_thickening.replace("25C", "35C"))

  // 10 * e^(5000 * (1 / 308.15 - 1 / 298.15)) is 5.803.
  expect Batch.new(scenario, 1, 0, 1).hours[0].viscosity[0].is_near(5.803, 0.001)
}

test "any oil only thickens, and its shares stay in range" (seed: Int) {
  scenario = Scenario.parse(any_spill())
  hours = Batch.new(scenario, seed, 0, 30).hours
  for at, hour in hours {
    for k in 0..lanes {
      expect 0.0 <= hour.evaporating[k] <= 1.0
      expect 0.0 <= F64(hour.water[k]) <= scenario.oil.max_water.high / 100.0 + 1e-6
      expect hour.viscosity[k].is_finite() and hour.viscosity[k] > 0.0
      if at > 0 {
        expect hour.viscosity[k] >= hours[at - 1].viscosity[k] * 0.99999
      }
    }
  }
}

test "histories differ by lane, batch and seed, and otherwise repeat" {
  scenario = Scenario.parse(steady.replace("4m/s", "2..8m/s"))
  wind = Batch.new(scenario, 1, 0, 5).hours[4].wind
  expect wind[0] != wind[1]
  expect Batch.new(scenario, 1, 0, 9).hours[4].wind == wind
  expect not Batch.new(scenario, 1, 1, 5).hours[4].wind.any(speed => wind.has(speed))
  expect not Batch.new(scenario, 2, 0, 5).hours[4].wind.any(speed => wind.has(speed))
}
