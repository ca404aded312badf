// Runs every history, on all cores, and sums up what happened.
import parallel
import ./collected { Collected, collected_by_skimmer }
import ./ensemble { Ensemble }
import ./equipment { Kind }
import ./estimate { Estimate }
import ./ledger { Ledger, cubic_meters }
import ./response { simulate_response }
import ./rows { Counts, Floats }
import ./scenario { Scenario }
import ./storage { Storage }
import ./window { BatchWindows, Window }

// Where the oil is at the forecast's end, in cubic meters.
pub data Fate {
  floating: Estimate,
  evaporated: Estimate,
  dispersed: Estimate,
  recovered: Estimate,
  spilled: Estimate,
}

// What one skimmer that's sent out collects, in cubic meters. `liquid` is the oil and the water.
// `chance` is the share of histories in which it collects anything.
pub data Haul { skimmer: Size, chance: F64, oil: Estimate, liquid: Estimate }

// `hauls` is in dispatch order. `windows` follows the scenario's skimmers, and `kind_windows`
// follows Kind.all.
pub data Forecast {
  fate: Fate,
  hauls: List<Haul>,
  storage: Storage,
  unlimited_storage: Storage,
  windows: List<Window>,
  kind_windows: List<Window>,
}

// What's kept of a batch once it has run.
data Outcome {
  spilled: Floats,
  ledger: Ledger,
  collected: List<Collected>,
  windows: List<BatchWindows>,
  kind_windows: List<BatchWindows>,
}

pub fn Forecast.new(scenario: Scenario, ensemble: Ensemble, order: [Size]) -> Forecast {
  outcomes = parallel.filled_by(ensemble.batch_count(), index => {
    run_batch(scenario, ensemble, order, index)
  })

  Forecast {
    fate: estimate_fate(ensemble, outcomes),
    hauls: parallel.map(order, at => Haul {
      skimmer: at,
      chance: ensemble.share(outcomes, (outcome, k) => outcome.collected[at].liquid[k] > 0.0),
      oil: ensemble.estimate(outcomes, (outcome, k) => outcome.collected[at].oil[k]),
      liquid: ensemble.estimate(outcomes, (outcome, k) => outcome.collected[at].liquid[k]),
    }),
    storage: Storage.of(ensemble, outcomes.map(outcome => Collected.total(outcome.collected))),
    unlimited_storage: Storage.unlimited(scenario, ensemble, order),
    windows: parallel.filled_by(scenario.skimmers.size, at => {
      Window.of(
        ensemble,
        scenario.skimmers[at].arrives,
        outcomes.map(outcome => outcome.windows[at]),
      )
    }),
    kind_windows: parallel.filled_by(Kind.all.size, at => {
      Window.of(ensemble, 0, outcomes.map(outcome => outcome.kind_windows[at]))
    }),
  }
}

fn run_batch(scenario: Scenario, ensemble: Ensemble, order: [Size], index: Size) -> Outcome {
  batch = ensemble.batch(scenario, index)
  run = simulate_response(scenario, order, batch)
  used = ensemble.lanes_used(index)
  Outcome {
    spilled: batch.spilled,
    ledger: run.ledger,
    collected: collected_by_skimmer(batch, run),
    windows: scenario.skimmers.map(skimmer => {
      BatchWindows.measure(skimmer.limits, skimmer.arrives, scenario.shift, batch, run, used)
    }),
    kind_windows: Kind.all.map(kind => {
      BatchWindows.measure(kind.limits(), 0, scenario.shift, batch, run, used)
    }),
  }
}

fn estimate_fate(ensemble: Ensemble, outcomes: [Outcome]) -> Fate {
  Fate {
    floating: estimate_oil(ensemble, outcomes, outcome => outcome.ledger.floating),
    evaporated: estimate_oil(ensemble, outcomes, outcome => outcome.ledger.evaporated),
    dispersed: estimate_oil(ensemble, outcomes, outcome => outcome.ledger.dispersed),
    recovered: estimate_oil(ensemble, outcomes, outcome => outcome.ledger.recovered),
    spilled: ensemble.estimate(outcomes, (outcome, k) => F64(outcome.spilled[k])),
  }
}

// Estimates a volume that's counted in the ledger's parts, in cubic meters.
fn estimate_oil(ensemble: Ensemble, outcomes: [Outcome], parts: fn(Outcome) -> Counts) -> Estimate {
  ensemble.estimate(outcomes, (outcome, k) => cubic_meters(parts(outcome)[k], outcome.spilled[k]))
}
