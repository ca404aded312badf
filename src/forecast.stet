// Runs every history, on all cores, and sums up what happened.
import parallel
import ./ensemble { Ensemble }
import ./equipment { Kind }
import ./estimate { Estimate }
import ./ledger { Ledger, whole_spill }
import ./response { simulate_response }
import ./rows { Counts, Floats }
import ./scenario { Scenario }
import ./window { BatchWindows, Window }

// Where the oil is at the forecast's end, in cubic meters.
pub data Fate {
  floating: Estimate,
  evaporated: Estimate,
  dispersed: Estimate,
  recovered: Estimate,
  spilled: Estimate,
}

// `windows` follows the scenario's skimmers, and `kind_windows` follows Kind.all.
pub data Forecast { fate: Fate, windows: List<Window>, kind_windows: List<Window> }

// What's kept of a batch once it has run.
data Outcome {
  spilled: Floats,
  ledger: Ledger,
  windows: List<BatchWindows>,
  kind_windows: List<BatchWindows>,
}

pub fn Forecast.new(scenario: Scenario, ensemble: Ensemble, order: [Size]) -> Forecast {
  outcomes = parallel.filled_by(ensemble.batch_count(), index => {
    run_batch(scenario, ensemble, order, index)
  })

  Forecast {
    fate: estimate_fate(ensemble, outcomes),
    windows: parallel.filled_by(scenario.skimmers.size, at => {
      Window.of(
        ensemble,
        scenario.skimmers[at].arrives,
        outcomes.map(outcome => outcome.windows[at]),
      )
    }),
    kind_windows: parallel.filled_by(Kind.all.size, at => {
      Window.of(ensemble, 0, outcomes.map(outcome => outcome.kind_windows[at]))
    }),
  }
}

fn run_batch(scenario: Scenario, ensemble: Ensemble, order: [Size], index: Size) -> Outcome {
  batch = ensemble.batch(scenario, index)
  run = simulate_response(scenario, order, batch)
  used = ensemble.lanes_used(index)
  Outcome {
    spilled: batch.spilled,
    ledger: run.ledger,
    windows: scenario.skimmers.map(skimmer => {
      BatchWindows.measure(skimmer.limits, skimmer.arrives, scenario.shift, batch, run, used)
    }),
    kind_windows: Kind.all.map(kind => {
      BatchWindows.measure(kind.limits(), 0, scenario.shift, batch, run, used)
    }),
  }
}

fn estimate_fate(ensemble: Ensemble, outcomes: [Outcome]) -> Fate {
  Fate {
    floating: estimate_oil(ensemble, outcomes, outcome => outcome.ledger.floating),
    evaporated: estimate_oil(ensemble, outcomes, outcome => outcome.ledger.evaporated),
    dispersed: estimate_oil(ensemble, outcomes, outcome => outcome.ledger.dispersed),
    recovered: estimate_oil(ensemble, outcomes, outcome => outcome.ledger.recovered),
    spilled: ensemble.estimate(outcomes, (outcome, k) => F64(outcome.spilled[k])),
  }
}

// Estimates a volume that's counted in the ledger's parts, in cubic meters.
fn estimate_oil(ensemble: Ensemble, outcomes: [Outcome], parts: fn(Outcome) -> Counts) -> Estimate {
  ensemble.estimate(outcomes, (outcome, k) => {
    F64(parts(outcome)[k]) / F64(whole_spill) * F64(outcome.spilled[k])
  })
}
