// A slow model of the forecast. It runs the plain response on each batch, keeps every outcome and
// sorts them. Tests hold forecast.stet and src/fast to it.
import ./aging { Batch }
import ./collected { Collected }
import ./ensemble { Ensemble, lanes_used }
import ./equipment { Kind, Limits, Tank, max_liters }
import ./estimate { Estimate }
import ./forecast { Fate, Forecast, Haul, Storage }
import ./ledger { Ledger, cubic_meters }
import ./response { Run, simulate_response }
import ./rows { Counts, Floats, lanes, zero_counts }
import ./samples { all_skimmers }
import ./scenario { Scenario }
import ./shift { Shift }
import ./skimming { oil_in, suits_oil, suits_sea }
import ./window { Ending, Window, max_periods, period_hours }

// What's kept of a batch once it has run.
data Outcome {
  spilled: Floats,
  ledger: Ledger,
  collected: List<Collected>,
  windows: List<BatchWindows>,
  kind_windows: List<BatchWindows>,
}

pub fn plain_forecast(scenario: Scenario, ensemble: Ensemble, order: [Size]) -> Forecast {
  outcomes =
    List.filled_by(ensemble.batch_count(), index => { run_batch(scenario, ensemble, order, index) })

  Forecast {
    fate: estimate_fate(ensemble, outcomes),
    hauls: order.map(at => Haul {
      skimmer: at,
      chance: share(ensemble, outcomes, (outcome, k) => outcome.collected[at].liquid[k] > 0.0),
      oil: estimate(ensemble, outcomes, (outcome, k) => outcome.collected[at].oil[k]),
      oil_share: estimate(ensemble, outcomes, (outcome, k) => outcome.collected[at].oil[k]).mean
        / estimate(ensemble, outcomes, (outcome, k) => outcome.collected[at].liquid[k]).mean,
    }),
    storage: storage_of(ensemble, outcomes.map(outcome => total_collected(outcome.collected))),
    unlimited_storage: unlimited_storage(scenario, ensemble, order),
    windows: List.filled_by(scenario.skimmers.size, at => {
      window_of(
        ensemble,
        scenario.skimmers[at].arrives,
        outcomes.map(outcome => outcome.windows[at]),
      )
    }),
    kind_windows: List.filled_by(Kind.all.size, at => {
      window_of(ensemble, 0, outcomes.map(outcome => outcome.kind_windows[at]))
    }),
  }
}

fn run_batch(scenario: Scenario, ensemble: Ensemble, order: [Size], index: Size) -> Outcome {
  batch = ensemble.batch(scenario, index)
  run = simulate_response(scenario, order, batch)
  used = lanes_used(ensemble, index)
  Outcome {
    spilled: batch.spilled,
    ledger: run.ledger,
    collected: collected_by_skimmer(batch, run),
    windows: scenario.skimmers.map(skimmer => {
      BatchWindows.measure(skimmer.limits, skimmer.arrives, scenario.shift, batch, run, used)
    }),
    kind_windows: Kind.all.map(kind => {
      BatchWindows.measure(kind.limits(), 0, scenario.shift, batch, run, used)
    }),
  }
}

fn estimate_fate(ensemble: Ensemble, outcomes: [Outcome]) -> Fate {
  Fate {
    floating: estimate_oil(ensemble, outcomes, outcome => outcome.ledger.floating),
    evaporated: estimate_oil(ensemble, outcomes, outcome => outcome.ledger.evaporated),
    dispersed: estimate_oil(ensemble, outcomes, outcome => outcome.ledger.dispersed),
    recovered: estimate_oil(ensemble, outcomes, outcome => outcome.ledger.recovered),
    spilled: estimate(ensemble, outcomes, (outcome, k) => F64(outcome.spilled[k])),
  }
}

// Estimates a volume that's counted in the ledger's parts, in cubic meters.
fn estimate_oil(ensemble: Ensemble, outcomes: [Outcome], parts: fn(Outcome) -> Counts) -> Estimate {
  estimate(ensemble, outcomes, (outcome, k) => cubic_meters(parts(outcome)[k], outcome.spilled[k]))
}

fn storage_of(ensemble: Ensemble, batches: [Collected]) -> Storage {
  Storage {
    oil: estimate(ensemble, batches, (batch, k) => batch.oil[k]),
    water: estimate(ensemble, batches, (batch, k) => batch.liquid[k] - batch.oil[k]),
    liquid: estimate(ensemble, batches, (batch, k) => batch.liquid[k]),
  }
}

// What would be pumped if storage never held anything up. The skimmers that were held back work
// too, after those in `order`, since a shortage of tanks may be why they were.
fn unlimited_storage(scenario: Scenario, ensemble: Ensemble, order: [Size]) -> Storage {
  full_order = order + all_skimmers(scenario).filter(at => not order.has(at))
  ample = with_bottomless_tanks(scenario)
  storage_of(ensemble, List.filled_by(ensemble.batch_count(), index => {
    batch = ensemble.batch(ample, index)
    total_collected(collected_by_skimmer(batch, simulate_response(ample, full_order, batch)))
  }))
}

// There's a tank for each skimmer. It's emptied after every hour, and no pump can overfill it in
// one.
pub fn with_bottomless_tanks(scenario: Scenario) -> Scenario {
  bottomless = Tank { name: "bottomless", arrives: 0, capacity: max_liters, turnaround: 0 }
  Scenario { ..scenario, tanks: List.filled(scenario.skimmers.size, bottomless) }
}

// The windows in one batch. `timeline` counts workable hours.
data BatchWindows {
  closes: Counts,
  endings: [Ending; lanes],
  workable_hours: Counts,
  timeline: [u16; max_periods],
}

// Only the first `lane_count` lanes count in the timeline.
simd fn BatchWindows.measure(
  limits: Limits,
  arrives: Int,
  shift: Shift,
  batch: Batch,
  run: Run,
  lane_count: Size,
) -> BatchWindows {
  var closes = zero_counts, workable_hours = zero_counts, timeline = [u16(0); max_periods]
  period = period_hours(batch.hours.size)
  used = i32(lane_count)
  for hour, now in batch.hours {
    film = run.hours[hour].film
    is_at_work = hour >= arrives and shift.covers(hour)
    this_hour = i32(hour)
    var workable_lanes: i32 = 0
    for k in 0..lanes {
      is_open = (closes[k] == this_hour) & suits_oil(limits, now.viscosity[k], film[k])
      is_workable = is_open & is_at_work & suits_sea(limits, now.waves[k])

      // These count hours and lanes, so they can't wrap, and a guard would stop vectorization.
      closes[k] = closes[k] +% i32(is_open)
      workable_hours[k] = workable_hours[k] +% i32(is_workable)
      workable_lanes = workable_lanes +% i32(is_workable & (i32(k) < used))
    }

    timeline[hour / period] += u16(workable_lanes)
  }

  BatchWindows { closes, endings: endings_at(closes, limits, batch), workable_hours, timeline }
}

fn endings_at(closes: Counts, limits: Limits, batch: Batch) -> [Ending; lanes] {
  var endings = [Ending.still_open; lanes]
  for k in 0..lanes {
    now = batch.hours.get(closes[k]) else continue
    endings[k] = if now.viscosity[k] > limits.max_viscosity { :too_thick } else { :too_thin }
  }

  endings
}

fn window_of(ensemble: Ensemble, arrives: Int, batches: [BatchWindows]) -> Window {
  period = period_hours(ensemble.hours)
  Window {
    closes: estimate(ensemble, batches, (batch, k) => F64(batch.closes[k])),
    usual_ending: Ending.all.max_by(ending => {
      share(ensemble, batches, (batch, k) => batch.endings[k] == ending)
    }) else panic("there are endings"),
    in_time: share(ensemble, batches, (batch, k) => batch.closes[k] > arrives),
    workable_hours: estimate(ensemble, batches, (batch, k) => F64(batch.workable_hours[k])),
    timeline: List.filled_by(ensemble.hours.ceil_div(period), at => {
      hours = min(period, ensemble.hours - at * period)
      F64(batches.sum(batch => Int(batch.timeline[at]))) / F64(hours * ensemble.histories)
    }),
  }
}

pub simd fn collected_by_skimmer(batch: Batch, run: Run) -> List<Collected> {
  var totals = List.filled(run.roster.skimmers.size, Collected {})
  for job in run.roster.assignments {
    oil = oil_in(job.liters, run.roster.skimmers[job.skimmer], batch.hours[job.hour])
    edit total = totals[job.skimmer]
    for k in 0..lanes {
      total.oil[k] += F64(oil[k])
      total.liquid[k] += F64(F32(job.liters[k]) / 1000.0)
    }
  }

  totals
}

pub fn total_collected(parts: [Collected]) -> Collected {
  var total = Collected {}
  for part in parts {
    for k in 0..lanes {
      total.oil[k] += part.oil[k]
      total.liquid[k] += part.liquid[k]
    }
  }

  total
}

// `results` has an item for each batch, and `value` reads one lane of it. The last batch's spare
// lanes are left out.
fn estimate<T>(ensemble: Ensemble, results: [T], value: fn(T, Size) -> F64) -> Estimate {
  require results.size == ensemble.batch_count()

  plain_estimate(List.filled_by(ensemble.histories, at => value(results[at / lanes], at % lanes)))
}

// The share of the histories that pass a test, with the same arguments as `estimate`.
fn share<T>(ensemble: Ensemble, results: [T], passes: fn(T, Size) -> Bool) -> F64 {
  require results.size == ensemble.batch_count()

  var count = 0
  for at in 0..ensemble.histories { count += Int(passes(results[at / lanes], at % lanes)) }
  F64(count) / F64(ensemble.histories)
}

test "spare lanes aren't counted" {
  ensemble = Ensemble { histories: 17, hours: 1, seed: 1 }
  expect estimate(ensemble, [0, 16], (first, k) => F64(first + k)).mean == 8.0
  expect share(ensemble, [0, 16], (first, k) => first + k >= 16) == 1.0 / 17.0
}

pub fn plain_estimate(take values: List<F64>) -> Estimate {
  require values.size > 0

  values.sort_by(value => value)
  Estimate {
    low: percentile(values, 10),
    typical: percentile(values, 50),
    high: percentile(values, 90),
    mean: values.sum() / F64(values.size),
  }
}

// Returns the least value that at least this percentage of them don't exceed.
fn percentile(sorted: [F64], percent: Int) -> F64 {
  sorted[(sorted.size * percent).ceil_div(100) - 1]
}

expect plain_estimate([7.0]) == Estimate { low: 7.0, typical: 7.0, high: 7.0, mean: 7.0 }
expect plain_estimate([9.0, 1.0, 2.0]) == Estimate { low: 1.0, typical: 2.0, high: 9.0, mean: 4.0 }

expect plain_estimate(List.filled_by(100, i => F64(100 - i)))
  == Estimate { low: 10.0, typical: 50.0, high: 90.0, mean: 50.5 }
