// How much room the recovered oil and water take.
import parallel
import ./ensemble { Ensemble }
import ./equipment { Tank, max_liters }
import ./estimate { Estimate }
import ./collected { Collected, collected_by_skimmer }
import ./response { simulate_response }
import ./scenario { Scenario }

// Everything that's pumped during the forecast, in cubic meters.
pub data Storage { oil: Estimate, water: Estimate, liquid: Estimate }

pub fn Storage.of(ensemble: Ensemble, batches: [Collected]) -> Storage {
  Storage {
    oil: ensemble.estimate(batches, (batch, k) => batch.oil[k]),
    water: ensemble.estimate(batches, (batch, k) => batch.liquid[k] - batch.oil[k]),
    liquid: ensemble.estimate(batches, (batch, k) => batch.liquid[k]),
  }
}

// What would be pumped if storage never held anything up. The skimmers that were held back work
// too, after those in `order`, since a shortage of tanks may be why they were.
pub fn Storage.unlimited(scenario: Scenario, ensemble: Ensemble, order: [Size]) -> Storage {
  everyone = List.filled_by(scenario.skimmers.size, at => Size(at))
  full_order = order + everyone.filter(at => not order.has(at))

  // This is emptied after every hour, and no pump can overfill it in one.
  bottomless = Tank { name: "bottomless", arrives: 0, capacity: max_liters, turnaround: 0 }
  ample = Scenario { ..scenario, tanks: List.filled(everyone.size, bottomless) }
  Storage.of(ensemble, parallel.filled_by(ensemble.batch_count(), index => {
    batch = ensemble.batch(ample, index)
    Collected.total(collected_by_skimmer(batch, simulate_response(ample, full_order, batch)))
  }))
}
