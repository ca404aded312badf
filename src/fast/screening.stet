// Tries one skimmer, the guest, at every place in an order.
//
// Here the lanes of a batch are mostly one history, with the guest at different places. They share
// their weather, so few of them sit idle. And passing a skimmer that never works in the same hour
// as the guest changes nothing, so a history needs only a lane for each place that may matter.
import masks
import parallel
import ../aging { Conditions }
import ../equipment { Hours, Limits }
import ../ledger { cubic_meters }
import ../rows { Counts, Lane, lanes }
import ../scenario { Scenario }
import ./fleet { Fleet, can_work }
import ./operation { Source, even_group_size }
import ./trial_group { Fork, TrialGroup }

// Most places for a skimmer are ruled out on just this many batches. Another number would change
// the orders that are found, and a set of any more histories wouldn't fit in a u64.
pub const max_screened_batches = 4

// A history, with the guest at any place from this one until the next trial's.
data Trial { history: Size, place: Size }

// A batch of trials. Any spare lanes repeat the last.
data TrialBatch { source: Source, places: Counts, trial_count: Size }

// The guest is the fleet's last skimmer. Returns the cubic meters recovered with it at each place,
// and then with it held back.
pub fn screen(scenario: Scenario, group: TrialGroup, fleet: Fleet) -> List<F64> {
  require group.spilled.size <= max_screened_batches
  proved require identical(fleet.skimmers, scenario.skimmers)

  guest = fleet.members.last() else panic("there's a guest")
  fork = group.fork(scenario, fleet, guest.arrives)
  meetings = find_meetings(scenario, group, fleet, fork)
  var trials = List<Trial>()
  for history in 0..group.histories {
    trials.push(Trial { history, place: 0 })
    for place, histories in meetings {
      if (histories >> history) & 1 == 1 { trials.push(Trial { history, place: place + 1 }) }
    }
  }

  var batches = List<TrialBatch>()
  for same_batch in trials.chunks_by(trial => trial.history / lanes) {
    for some_trials in same_batch.chunks(lanes) { batches.push(TrialBatch.of(some_trials)) }
  }

  volumes = parallel.map(
    batches.chunks(even_group_size(batches.size)).list(),
    part => run(scenario, group, fleet, fork, part),
  )
  totals_by_place(trials, volumes.flatten(), fleet.members.size + 1)
}

// For each skimmer, the histories in which it may work in the same hour as the guest.
// The guest meets itself whenever it may work, so the place after that, held back, gets a trial.
simd fn find_meetings(
  scenario: Scenario,
  group: TrialGroup,
  fleet: Fleet,
  fork: Fork,
) -> List<u64> {
  guest = fleet.members.last() else panic("there's a guest")
  var meetings = List.filled(fleet.members.size, u64(0))
  var able = List.filled(fleet.classes.size, u64(0))
  for hour in fork.hour..group.hour_count {
    if not scenario.shift.covers(hour) or hour < guest.arrives { continue }
    if may_work(fleet.classes[guest.class], group.at(hour), fork) == 0 { continue }
    for class, limits in fleet.classes { able[class] = may_work(limits, group.at(hour), fork) }
    for place, member in fleet.members {
      if member.arrives <= hour { meetings[place] |= able[member.class] & able[guest.class] }
    }
  }

  meetings
}

// A film only gets thinner, so the fork's is the best that any later hour can have.
inline fn may_work(limits: Limits, now: [Conditions], fork: Fork) -> u64 {
  var histories: u64 = 0
  for batch, patch in fork.operation.patches {
    hour = now[batch]
    able = masks.bitmask_x16(k => can_work(limits, hour.viscosity[k], hour.waves[k], patch.film[k]))
    histories |= u64(able) << (batch * lanes)
  }

  histories
}

fn TrialBatch.of(trials: [Trial]) -> TrialBatch {
  var source = Source { batch: trials[0].history / lanes, picks: [0; lanes] }
  var places = [i32(0); lanes]
  for k in 0..lanes {
    trial = trials[min(k, trials.size - 1)]
    source.picks[k] = Lane(trial.history % lanes)
    places[k] = i32(trial.place)
  }

  TrialBatch { source, places, trial_count: trials.size }
}

// Returns the cubic meters recovered in each trial.
simd fn run(
  scenario: Scenario,
  group: TrialGroup,
  fleet: Fleet,
  fork: Fork,
  batches: [TrialBatch],
) -> List<F64> {
  proved require identical(fleet.skimmers, scenario.skimmers) and fork.is_of(group, scenario)
  claim result.size == batches.sum(batch => batch.trial_count)

  sources = batches.map(batch => batch.source)
  places = batches.map(batch => batch.places)
  var operation = fork.operation.pick(sources), now = List<Conditions>()
  spec picked = operation
  for hour in fork.hour..group.hour_count {
    invariant if hour == fork.hour {
      identical(operation, picked)
    } else {
      operation.hours_passed == hour
    }

    conditions = group.at(hour)
    now.clear()
    for source in sources { now.push(conditions[source.batch].pick(source.picks)) }
    prove now.size == sources.size and every at, source in sources {
      source.batch < conditions.size
        and identical(now[at], conditions[source.batch].pick(source.picks))
    }

    prove hour > fork.hour or operation.is_ready(hour, now)
    if hour > fork.hour { operation.weather(now) }
    if not scenario.shift.covers(hour) { continue }
    if fleet.is_done_with(operation.patches, now) { break }
    operation.skim_with_guest(fleet, scenario.tanks, Hours(hour), now, places)
  }

  var volumes = List<F64>()
  for at, batch in batches {
    for k in 0..batch.trial_count {
      spilled = group.spilled[batch.source.batch][Int(batch.source.picks[k])]
      volumes.push(cubic_meters(operation.patches[at].ledger.recovered[k], spilled))
    }
  }

  volumes
}

// It adds up each batch of histories, and then the batches, so that places tie exactly when they do
// in the plain search.
simd fn totals_by_place(trials: [Trial], volumes: [F64], place_count: Size) -> List<F64> {
  var totals = List.filled(place_count, 0.0), in_batch = List.filled(place_count, 0.0)
  for at, trial in trials {
    next = trials.get(at + 1)
    end = if next is some(later) and later.history == trial.history {
      later.place
    } else {
      place_count
    }

    for edit volume in in_batch[trial.place..end] { volume += volumes[at] }
    if next is some(later) and later.history / lanes == trial.history / lanes { continue }
    for place, edit total in totals { total += replace(edit in_batch[place], 0.0) }
  }

  totals
}
