// Searches for the dispatch order that recovers the most oil on average. A skimmer that's earlier
// in the order has first call on the tanks. One that would fill them with water, which a better
// skimmer could have filled with oil, may be held back. A small tank that's taken first can hold a
// skimmer up, and a large one can leave a shuttle idle, so three orders of the tanks are tried.
import parallel
import ./aging { Start }
import ./ensemble { Ensemble }
import ./equipment { Tank }
import ./fast/fleet { Fleet }
import ./fast/operation { even_group_size }
import ./fast/pool { Pool }
import ./fast/screening { screen }
import ./fast/trial_group { Fork, TrialGroup }
import ./order { has_no_repeats }
import ./rows { lanes }
import ./scenario { Scenario }

// Orders are compared on the same histories, so a few hundred are enough to tell them apart.
const trial_histories = 512

// Most places for a skimmer are ruled out on just this many batches.
const screening_batches = 4

// A reordering has to gain this share of the oil, so that the order isn't shuffled for nothing.
const worthwhile_gain = 0.001

const most_turns_at_once = 2

// `screened` has the first batches. `rest` has the other histories, sorted as `origins` says. They
// don't depend on the tanks, so the trials for each list of tanks share them.
pub type Trials {
  pub readonly scenario: read Scenario,
  screened: Frozen<TrialGroup>,
  rest: Frozen<List<TrialGroup>>,
  origins: List<Size>,
}

// `recovered` is the total over the trials, in cubic meters.
type Plan { order: List<Size>, recovered: F64 }
  claim has_no_repeats(@order)

// `scenario` has its tanks in the order in which they're taken. `order` has the skimmers to send,
// by their positions in it.
pub data Dispatch { scenario: Scenario, order: List<Size> }

pub fn suggest_dispatch(listed: Scenario, ensemble: Ensemble) -> Dispatch {
  claim has_no_repeats(result.order)

  // Every tank keeps its own figures, and only their order can change.
  claim is_permutation(result.scenario.tanks, listed.tanks)
  claim identical(result.scenario, Scenario { ..listed, tanks: result.scenario.tanks })

  if listed.skimmers.is_empty() { return Dispatch { scenario: listed, order: [] } }
  Trials.new(listed, ensemble).suggest(listed.tanks)
}

// The dispatch for the scenario as it would be with these tanks in place of its own.
pub fn Trials.suggest(self, tanks: [Tank]) -> Dispatch {
  claim has_no_repeats(result.order)
  claim is_permutation(result.scenario.tanks, tanks)
  claim identical(result.scenario, Scenario { ..@scenario, tanks: result.scenario.tanks })

  scenarios = orders_to_try(tanks).map(ordered => Scenario { ..@scenario, tanks: ordered })
  plans = parallel.map(scenarios, scenario => Trials { ..self, scenario }.search())
  var best = 0
  for at in 1..plans.size {
    if is_clearly_better(plans[at], plans[best]) { best = at }
  }

  Dispatch { scenario: scenarios[best], order: plans[best].order }
}

// As listed, largest first, and shortest turnaround first. An order that repeats an earlier one is
// left out, since its search would find the same plan.
fn orders_to_try(tanks: [Tank]) -> List<List<Tank>> {
  claim result.size > 0 and every ordered in result { is_permutation(ordered, tanks) }

  var orders: List<List<Tank>> = [copy tanks]
  orders.push_unique(tanks.sorted_by(tank => -tank.capacity))
  orders.push_unique(
    tanks.sorted_by(tank => (tank.turnaround is none, tank.turnaround else 0, -tank.capacity))
  )
  orders
}

// The cubic meters that are recovered on average, if both of these orders are kept as they are.
pub fn Trials.average_oil(self, tanks: [Tank], order: [Size]) -> F64 {
  proved require has_no_repeats(order)

  scenario = Scenario { ..@scenario, tanks }
  Trials { ..self, scenario }.evaluate(order).recovered / F64(@screened.histories + @origins.size)
}

// It's a local search from two starts. Starting from nobody finds the cases where several skimmers
// are only worth holding back together.
fn Trials.search(self) -> Plan {
  skimmers = @scenario.skimmers
  everyone = List.filled_by(skimmers.size, at => Size(at))
  by_urgency = everyone.sorted_by(at => (skimmers[at].arrives, skimmers[at].limits.max_viscosity))
  by_efficiency = by_urgency.sorted_by(at => -skimmers[at].efficiency)

  starts: List<List<Size>> = [by_urgency, []]
  plans = parallel.map(starts, start => @improve(start, by_efficiency))
  (from_everyone, from_nobody) = (plans[0], plans[1])
  if is_clearly_better(from_nobody, from_everyone) { from_nobody } else { from_everyone }
}

pub fn Trials.new(scenario: Scenario, whole: Ensemble) -> Trials {
  claim identical(result.scenario, scenario)

  ensemble = Ensemble { ..whole, histories: min(whole.histories, trial_histories) }
  screened_count = min(ensemble.batch_count(), screening_batches)
  screened = Frozen.of(
    TrialGroup.new(
      List.filled_by(screened_count, index => Start.draw(scenario, ensemble.seed, index)),
      min(ensemble.histories, screened_count * lanes),
      ensemble.hours,
    )
  )
  if screened_count == ensemble.batch_count() {
    return Trials { scenario, screened, rest: Frozen.of([]), origins: [] }
  }

  Pool { starts, origins } = Pool.draw(scenario, ensemble, screened_count, ensemble.batch_count())
  size = even_group_size(starts.size)
  rest = parallel.filled_by(starts.size.ceil_div(size), at => {
    histories = min(size * lanes, origins.size - at * size * lanes)
    TrialGroup.new(starts[at * size..].first_items(size), histories, ensemble.hours)
  })

  Trials { scenario, screened, rest: Frozen.of(rest), origins }
}

fn Trials.evaluate(self, order: [Size]) -> Plan {
  proved require has_no_repeats(order)

  fleet = Fleet.new(@scenario.skimmers, order)
  volumes = @screened.finish(@scenario, fleet, @screened.fork(@scenario, fleet, 0))
  @complete([Plan { order: copy order, recovered: add_by_batch(0.0, volumes) }], 0)[0]
}

// Adds the rest of the histories to plans that count only the screened ones. Their orders differ
// only in skimmers that haven't arrived before `fork_hour`.
fn Trials.complete(self, plans: [Plan], fork_hour: Size) -> List<Plan> {
  fleets = plans.map(plan => Fleet.new(@scenario.skimmers, plan.order))
  by_group = parallel.map(@rest, group => {
    fork = group.fork(@scenario, fleets[0], fork_hour)
    parallel.map(fleets, fleet => group.finish(@scenario, fleet, fork))
  })

  List.filled_by(plans.size, index => {
    var volumes = List.filled(@origins.size, 0.0)
    for at, volume in by_group.flat_map(by_plan => by_plan[index]) {
      volumes[@origins[at]] = volume
    }

    Plan { ..plans[index], recovered: add_by_batch(plans[index].recovered, volumes) }
  })
}

// Plans that recover the same have to tie exactly, so histories are always added up this way.
fn add_by_batch(start: F64, volumes: [F64]) -> F64 {
  var total = start
  for batch in volumes.chunks(lanes) { total += batch.sum() }
  total
}

// Reconsiders each skimmer in turn, until none of them moves. That has to happen, since each change
// recovers more oil, or the same oil with fewer skimmers.
fn Trials.improve(self, start: [Size], skimmers: [Size]) -> Plan {
  proved require has_no_repeats(start)

  var plan = @evaluate(start), turn = 0, turns_unchanged = 0
  while turns_unchanged < skimmers.size {
    // The longer a plan has stood, the likelier it is to stand, so several turns are tried at once.
    ahead = min((turns_unchanged / 4).clamp(1, most_turns_at_once), skimmers.size - turns_unchanged)
    nexts =
      parallel.filled_by(ahead, at => @reconsider(plan, skimmers[(turn + at) % skimmers.size]))
    for next in take nexts {
      turn += 1
      if next.order != plan.order {
        (plan, turns_unchanged) = (next, 1)
        break
      }

      turns_unchanged += 1
    }
  }

  plan
}

// Tries the skimmer at its most promising place in the order, and held back.
fn Trials.reconsider(self, plan: Plan, skimmer: Size) -> Plan {
  others = plan.order.filter(other => other != skimmer)
  volumes = screen(@scenario, @screened, Fleet.new(@scenario.skimmers, others + [skimmer]))
  place = best_place(volumes[..=others.size])
  candidates = [
    Plan { order: others, recovered: volumes[others.size + 1] },
    Plan { order: others[..place] + [skimmer] + others[place..], recovered: volumes[place] },
  ]

  // One of them may be the plan itself, which needn't be tried again.
  tried = @complete(
    candidates.filter(other => other.order != plan.order),
    @scenario.skimmers[skimmer].arrives,
  )
  held_back = tried.first_where(other => other.order == candidates[0].order) else plan
  placed = tried.first_where(other => other.order == candidates[1].order) else plan
  if held_back.recovered >= plan.recovered {
    return if placed.recovered > held_back.recovered { placed } else { held_back }
  }

  if is_clearly_better(placed, plan) { placed } else { plan }
}

// Of places that are equally good, it takes the last.
fn best_place(volumes: [F64]) -> Size {
  var best = volumes.size - 1
  for at in reverse 0..volumes.size {
    if volumes[at] > volumes[best] { best = at }
  }

  best
}

fn is_clearly_better(a: Plan, b: Plan) -> Bool {
  a.recovered > b.recovered * (1.0 + worthwhile_gain)
}
