// The histories on which orders are tried, and how much oil an order recovers in them.
import parallel
import ./aging { Start }
import ./ensemble { Ensemble }
import ./fast/fleet { Fleet }
import ./fast/operation { even_group_size }
import ./fast/pool { Pool }
import ./fast/screening { max_screened_batches, screen }
import ./fast/trial_group { TrialGroup }
import ./order { has_no_repeats }
import ./rows { lanes }
import ./scenario { Scenario }

// Orders are compared on the same histories, so a few hundred are enough to tell them apart.
const trial_histories = 512

// The histories depend only on the spill, the oil and the weather. So they're drawn and aged once,
// and then serve any scenario that has the same three, whatever its tanks.
pub type Trials {
  screened: TrialGroup,    // the first batches, on which a skimmer is tried at every place
  rest: List<TrialGroup>,  // the others, sorted so that those in a batch are alike
  origins: List<Size>,     // where each of the rest was before they were sorted
}

// An order, and the cubic meters that it recovers in all the histories together.
pub type Plan { pub readonly order: List<Size>, pub readonly recovered: F64 }
  claim has_no_repeats(@order)

// An order, and the cubic meters that it recovers in just the screened histories.
pub data Candidate { order: List<Size>, screened_oil: F64 }

pub fn Trials.new(scenario: Scenario, whole: Ensemble) -> Trials {
  ensemble = Ensemble { ..whole, histories: min(whole.histories, trial_histories) }
  screened_count = min(ensemble.batch_count(), max_screened_batches)
  screened = TrialGroup.new(
    List.filled_by(screened_count, index => Start.draw(scenario, ensemble.seed, index)),
    min(ensemble.histories, screened_count * lanes),
    ensemble.hours,
  )
  if screened_count == ensemble.batch_count() { return Trials { screened, rest: [], origins: [] } }

  Pool { starts, origins } = Pool.draw(scenario, ensemble, screened_count, ensemble.batch_count())
  size = even_group_size(starts.size)
  rest = parallel.filled_by(starts.size.ceil_div(size), at => {
    histories = min(size * lanes, origins.size - at * size * lanes)
    TrialGroup.new(starts[at * size..].first_items(size), histories, ensemble.hours)
  })

  Trials { screened, rest, origins }
}

// The cubic meters that are recovered on average, with the tanks in the scenario's order.
pub fn Trials.average_oil(self, scenario: Scenario, order: [Size]) -> F64 {
  proved require has_no_repeats(order)

  @evaluate(scenario, order).recovered / F64(@screened.histories + @origins.size)
}

pub fn Trials.evaluate(self, scenario: Scenario, order: [Size]) -> Plan {
  proved require has_no_repeats(order)

  fleet = Fleet.new(scenario.skimmers, order)
  volumes = @screened.finish(scenario, fleet, @screened.fork(scenario, fleet, 0))
  candidate = Candidate { order: copy order, screened_oil: add_by_batch(0.0, volumes) }
  @complete(scenario, [candidate], 0)[0]
}

// The cubic meters that are recovered in the screened histories with the skimmer at each place
// among the others, and then with it held back.
pub fn Trials.screen_places(self, scenario: Scenario, others: [Size], skimmer: Size) -> List<F64> {
  proved require has_no_repeats(others) and not others.has(skimmer)

  screen(scenario, @screened, Fleet.new(scenario.skimmers, others + [skimmer]))
}

// Runs the candidates on the rest of the histories. Their orders differ only in skimmers that
// haven't arrived before `fork_hour`, so the earlier hours are run just once.
pub fn Trials.complete(
  self,
  scenario: Scenario,
  candidates: [Candidate],
  fork_hour: Size,
) -> List<Plan> {
  proved require every candidate in candidates { has_no_repeats(candidate.order) }

  fleets = candidates.map(candidate => Fleet.new(scenario.skimmers, candidate.order))
  by_group = parallel.map(@rest, group => {
    fork = group.fork(scenario, fleets[0], fork_hour)
    parallel.map(fleets, fleet => group.finish(scenario, fleet, fork))
  })

  List.filled_by(candidates.size, index => {
    var volumes = List.filled(@origins.size, 0.0)
    for at, volume in by_group.flat_map(by_candidate => by_candidate[index]) {
      volumes[@origins[at]] = volume
    }

    Candidate { order, screened_oil } = candidates[index]
    Plan { order, recovered: add_by_batch(screened_oil, volumes) }
  })
}

// Plans that recover the same have to tie exactly, so histories are always added up this way.
fn add_by_batch(start: F64, volumes: [F64]) -> F64 {
  var total = start
  for batch in volumes.chunks(lanes) { total += batch.sum() }
  total
}
