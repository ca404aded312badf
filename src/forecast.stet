// Runs every history, on all cores, and sums up what happened.
import parallel
import ./ensemble { Ensemble }
import ./estimate { Estimate }
import ./fast/pool { pool_batches }
import ./fast/tally { Study, Tally }
import ./order { has_no_repeats }
import ./rows { lanes }
import ./scenario { Scenario }
import ./window { Window }

// Where the oil is at the forecast's end, in cubic meters.
pub data Fate {
  floating: Estimate,
  evaporated: Estimate,
  dispersed: Estimate,
  recovered: Estimate,
  spilled: Estimate,
}

// What one skimmer that's sent out collects, in cubic meters. `chance` is the share of histories in
// which it collects anything, and `oil_share` is the share of oil in all that it pumps.
pub data Haul { skimmer: Size, chance: F64, oil: Estimate, oil_share: F64 }

// Everything that's pumped during the forecast, in cubic meters.
pub data Storage { oil: Estimate, water: Estimate, liquid: Estimate }

// `hauls` is in dispatch order. `windows` follows the scenario's skimmers, and `kind_windows`
// follows Kind.all.
pub data Forecast {
  fate: Fate,
  hauls: List<Haul>,
  storage: Storage,
  unlimited_storage: Storage,
  windows: List<Window>,
  kind_windows: List<Window>,
}

// Histories are run in rounds, each of which narrows down what the next has to keep.
const first_round_pools = 4
const round_growth = 4

// In standard deviations. Fewer than one forecast in a thousand should miss a percentile, and have
// to be run again.
const first_margin = 5.0

pub fn Forecast.new(scenario: Scenario, ensemble: Ensemble, order: [Size]) -> Forecast {
  proved require has_no_repeats(order)

  run_until_exact(Study.new(scenario, ensemble, order), first_round_pools, first_margin)
}

// It ends, since with a wide enough margin every value is kept.
fn run_until_exact(study: Study, first_pools: Size, least_margin: F64) -> Forecast {
  var margin = least_margin
  loop {
    if sum_up(study, run_rounds(study, first_pools, margin)) is some(forecast) { return forecast }
    margin *= 2.0
  }
}

fn run_rounds(study: Study, first_pools: Size, margin: F64) -> Tally {
  pool_count = study.ensemble.batch_count().ceil_div(pool_batches)
  var tally = Tally.new(study), done = 0
  while done < pool_count {
    if done > 0 { tally.narrow(study.ensemble.histories, margin) }
    end = min(max(first_pools, done * round_growth), pool_count)
    tally.make_room(min(end * pool_batches * lanes, study.ensemble.histories))
    tally = run_round(study, tally, done, end)
    done = end
  }

  tally
}

// Pools are merged as they finish, so that few are held at once, but always in order, so that the
// sums are the same on every run. `early` has those that finished before their turn.
data Round { tally: Tally, started: Size, merged: Size, early: Map<Int, Tally> = Map() }

// It's more than most machines have cores.
const most_pools_at_once = 256

fn run_round(study: Study, take tally: Tally, first: Size, end: Size) -> Tally {
  blank = tally.blank(study)
  round = parallel.work_through(
    Round { tally, started: first, merged: first },
    at_once: most_pools_at_once,
    next: (edit round) => if round.started < end {
      replace(edit round.started, round.started + 1)
    } else {
      none
    },
    run: (take index) => {
      var part = copy blank
      part.run_pool(study, index)
      (index, part)
    },
    finish: (edit round, take finished) => {
      round.early[finished.0] = take finished.1
      while round.early.swap_remove(round.merged) is some(part) {
        round.tally.merge(part)
        round.merged += 1
      }
    },
  )

  take round.tally
}

// Returns none if the tally missed a percentile.
fn sum_up(study: Study, take tally: Tally) -> Forecast? {
  estimates = try tally.estimates()
  histories = F64(study.ensemble.histories)
  windows = tally.windows.windows(study.subjects, study.ensemble)
  Forecast {
    fate: Fate {
      floating: estimates.of(:floating),
      evaporated: estimates.of(:evaporated),
      dispersed: estimates.of(:dispersed),
      recovered: estimates.of(:recovered),
      spilled: estimates.of(:spilled),
    },
    hauls: List.filled_by(tally.hauls.size, place => Haul {
      skimmer: study.fleet.members[place].skimmer,
      chance: F64(tally.hauls[place].histories) / histories,
      oil: estimates.of_haul(place),
      // A ratio of the sums could differ from this ratio of the means in its last bit.
      oil_share: (tally.hauls[place].oil / histories) / (tally.hauls[place].liquid / histories),
    }),
    storage: Storage {
      oil: estimates.of(:oil),
      water: estimates.of(:water),
      liquid: estimates.of(:liquid),
    },
    unlimited_storage: Storage {
      oil: estimates.of(:unlimited_oil),
      water: estimates.of(:unlimited_water),
      liquid: estimates.of(:unlimited_liquid),
    },
    windows: take windows.of_skimmers,
    kind_windows: take windows.of_kinds,
  }
}
