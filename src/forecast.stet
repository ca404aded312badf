// Runs every history, on all cores, and sums up what happened.
import parallel
import ./ensemble { Ensemble }
import ./estimate { Estimate }
import ./ledger { Ledger, whole_spill }
import ./response { simulate_response }
import ./rows { Counts, Floats }
import ./scenario { Scenario }

// Where the oil is at the forecast's end, in cubic meters.
pub data Fate {
  floating: Estimate,
  evaporated: Estimate,
  dispersed: Estimate,
  recovered: Estimate,
  spilled: Estimate,
}

pub data Forecast { fate: Fate }

// What's kept of a batch once it has run.
data Outcome { spilled: Floats, ledger: Ledger }

pub fn Forecast.new(scenario: Scenario, ensemble: Ensemble, order: [Size]) -> Forecast {
  outcomes = parallel.filled_by(ensemble.batch_count(), index => {
    batch = ensemble.batch(scenario, index)
    Outcome { spilled: batch.spilled, ledger: simulate_response(scenario, order, batch).ledger }
  })

  Forecast { fate: estimate_fate(ensemble, outcomes) }
}

fn estimate_fate(ensemble: Ensemble, outcomes: [Outcome]) -> Fate {
  Fate {
    floating: estimate_oil(ensemble, outcomes, outcome => outcome.ledger.floating),
    evaporated: estimate_oil(ensemble, outcomes, outcome => outcome.ledger.evaporated),
    dispersed: estimate_oil(ensemble, outcomes, outcome => outcome.ledger.dispersed),
    recovered: estimate_oil(ensemble, outcomes, outcome => outcome.ledger.recovered),
    spilled: ensemble.estimate(outcomes, (outcome, k) => F64(outcome.spilled[k])),
  }
}

// Estimates a volume that's counted in the ledger's parts, in cubic meters.
fn estimate_oil(ensemble: Ensemble, outcomes: [Outcome], parts: fn(Outcome) -> Counts) -> Estimate {
  ensemble.estimate(outcomes, (outcome, k) => {
    F64(parts(outcome)[k]) / F64(whole_spill) * F64(outcome.spilled[k])
  })
}
