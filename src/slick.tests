import ./aging { Batch }
import ./plain_slick { PlainSlick }
import ./samples { any_spill, steady }
import ./scenario { Scenario }

test "the first hour agrees with the formulas, worked by hand" {
  batch = Batch.new(Scenario.parse(steady), 1, 0, 1)
  var slick = Slick.new(batch.spilled)
  slick.weather_for_hour(batch.hours[0])

  // The area is the root of 1,080,000 * 1000^(4/3), and 846.4 m3 are left to cover it.
  expect slick.area[0].is_near(103_923.0, 1.0)
  expect slick.film()[0].is_near(0.008142, 0.000001)

  // At 72.27 cSt, the rate is 2.75 / (1 + 1200 * 8.501 * 0.8145), or 0.000331, of what's left.
  expect 279_000 < slick.ledger.dispersed[0] < 281_000
}

test "an untouched slick follows the plain model" (seed: Int) {
  batch = Batch.new(Scenario.parse(any_spill()), seed, 0, 24)
  var slick = Slick.new(batch.spilled)
  var models = batch.spilled.map(volume => PlainSlick { floating: F64(volume) })
  for now in batch.hours {
    slick.weather_for_hour(now)
    for k, edit model in models {
      model.weather(F64(now.evaporating[k]), F64(now.wind[k]), F64(now.viscosity[k]))
      spilled = F64(batch.spilled[k])
      expect (F64(slick.ledger.floating[k]) / 1e9).is_near(model.floating / spilled, 1e-5)
      expect (F64(slick.ledger.evaporated[k]) / 1e9).is_near(model.evaporated / spilled, 1e-5)
      expect (F64(slick.ledger.dispersed[k]) / 1e9).is_near(model.dispersed / spilled, 1e-5)
      expect (F64(slick.area[k]) / model.area).is_near(1.0, 1e-4)
    }
  }
}
