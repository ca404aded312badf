// A slow model of the search, for the order of the skimmers and among the three orders of the
// tanks. It runs the plain response for every order that it tries. Tests hold dispatch.stet and
// fast/screening.stet to it, so it shares neither their code nor their constants.
import ./aging { Batch }
import ./dispatch { Dispatch }
import ./ensemble { Ensemble, lanes_used }
import ./equipment { Tank }
import ./ledger { cubic_meters }
import ./response { simulate_response }
import ./samples { all_skimmers }
import ./scenario { Scenario }

// Orders are compared on the same histories, so a few hundred are enough to tell them apart.
const trial_histories = 512

// Most places for a skimmer are ruled out on just this many batches.
const screening_batches = 4

// A reordering has to gain this share of the oil, so that the order isn't shuffled for nothing.
const worthwhile_gain = 0.001

pub type PlainTrials { scenario: read Scenario, ensemble: Ensemble, batches: List<Batch> }

// `recovered` is the total over the trials, in cubic meters.
data Plan { order: List<Size>, recovered: F64 }

// Searches once more with the shortest turnaround first, which has to be clearly better than the
// plan from the other two orders.
pub fn plain_dispatch(listed: Scenario, ensemble: Ensemble) -> Dispatch {
  so_far = plain_listed_or_largest(listed, ensemble)
  scenario = Scenario { ..listed, tanks: plain_quickest_first(listed.tanks) }
  third = PlainTrials.new(scenario, ensemble).evaluate(plain_order(scenario, ensemble))
  if is_clearly_better(third, PlainTrials.new(so_far.scenario, ensemble).evaluate(so_far.order)) {
    Dispatch { scenario, order: third.order }
  } else {
    so_far
  }
}

pub fn plain_quickest_first(listed: [Tank]) -> List<Tank> {
  var tanks = List<Tank>()
  for tank in listed {
    tanks.insert(tanks.count(earlier => not overtakes(tank, earlier)), tank)
  }

  tanks
}

fn overtakes(tank: Tank, earlier: Tank) -> Bool {
  if tank.turnaround == earlier.turnaround { return tank.capacity > earlier.capacity }
  away = tank.turnaround else return false
  earlier_away = earlier.turnaround else return true
  away < earlier_away
}

// Searches with the tanks as listed, and again with the largest first, which has to be clearly
// better.
pub fn plain_listed_or_largest(listed: Scenario, ensemble: Ensemble) -> Dispatch {
  var tanks = List<Tank>()
  for tank in listed.tanks {
    tanks.insert(tanks.count(earlier => earlier.capacity >= tank.capacity), tank)
  }

  largest_first = Scenario { ..listed, tanks }
  first = PlainTrials.new(listed, ensemble).evaluate(plain_order(listed, ensemble))
  second = PlainTrials.new(largest_first, ensemble).evaluate(plain_order(largest_first, ensemble))
  if is_clearly_better(second, first) {
    Dispatch { scenario: largest_first, order: second.order }
  } else {
    Dispatch { scenario: listed, order: first.order }
  }
}

// Returns the skimmers to send, by their positions in the scenario. It's a local search from two
// starts. Starting from nobody finds the cases where several skimmers are only worth holding back
// together.
pub fn plain_order(scenario: Scenario, ensemble: Ensemble) -> List<Size> {
  trials = PlainTrials.new(scenario, ensemble)
  skimmers = scenario.skimmers
  everyone = all_skimmers(scenario)
  by_urgency = everyone.sorted_by(at => (skimmers[at].arrives, skimmers[at].limits.max_viscosity))
  by_efficiency = by_urgency.sorted_by(at => -skimmers[at].efficiency)

  from_everyone = trials.improve(by_urgency, by_efficiency)
  from_nobody = trials.improve([], by_efficiency)
  if is_clearly_better(from_nobody, from_everyone) {
    from_nobody.order
  } else {
    from_everyone.order
  }
}

pub fn PlainTrials.new(scenario: Scenario, whole: Ensemble) -> PlainTrials {
  ensemble = Ensemble { ..whole, histories: min(whole.histories, trial_histories) }
  batches = List.filled_by(ensemble.batch_count(), index => ensemble.batch(scenario, index))
  PlainTrials { scenario, ensemble, batches }
}

fn PlainTrials.evaluate(self, order: [Size]) -> Plan {
  Plan { order: copy order, recovered: @recovered(order, @batches.size) }
}

pub fn PlainTrials.recovered(self, order: [Size], batch_count: Size) -> F64 {
  volumes = List.filled_by(batch_count, index => {
    batch = @batches[index]
    parts = simulate_response(@scenario, order, batch).ledger.recovered
    var volume = 0.0
    for k in 0..lanes_used(@ensemble, index) { volume += cubic_meters(parts[k], batch.spilled[k]) }
    volume
  })

  volumes.sum()
}

pub fn plain_average_oil(scenario: Scenario, ensemble: Ensemble, order: [Size]) -> F64 {
  trials = PlainTrials.new(scenario, ensemble)
  trials.evaluate(order).recovered / F64(trials.ensemble.histories)
}

// Reconsiders each skimmer in turn, until none of them moves. That has to happen, since each change
// recovers more oil, or the same oil with fewer skimmers.
fn PlainTrials.improve(self, start: [Size], skimmers: [Size]) -> Plan {
  var plan = @evaluate(start), turn = 0, turns_unchanged = 0
  while turns_unchanged < skimmers.size {
    next = @reconsider(plan, skimmers[turn % skimmers.size])
    turns_unchanged = if next.order == plan.order { turns_unchanged + 1 } else { 1 }
    plan = next
    turn += 1
  }

  plan
}

// Tries the skimmer at its most promising place in the order, and held back.
fn PlainTrials.reconsider(self, plan: Plan, skimmer: Size) -> Plan {
  others = plan.order.filter(other => other != skimmer)
  held_back = @evaluate(others)
  placed = @evaluate(@best_insertion(others, skimmer))
  if held_back.recovered >= plan.recovered {
    return if placed.recovered > held_back.recovered { placed } else { held_back }
  }

  if is_clearly_better(placed, plan) { placed } else { plan }
}

// Of places that are equally good, it takes the last.
fn PlainTrials.best_insertion(self, others: [Size], skimmer: Size) -> List<Size> {
  orders = List.filled_by(others.size + 1, at => others[..at] + [skimmer] + others[at..])
  volumes = orders.map(order => @recovered(order, min(@batches.size, screening_batches)))
  var best = others.size
  for at in reverse 0..others.size {
    if volumes[at] > volumes[best] { best = at }
  }

  orders[best]
}

fn is_clearly_better(a: Plan, b: Plan) -> Bool {
  a.recovered > b.recovered * (1.0 + worthwhile_gain)
}
