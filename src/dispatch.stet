// Searches for the dispatch order that recovers the most oil on average. A skimmer that's earlier
// in the order has first call on the tanks. One that would fill them with water, which a better
// skimmer could have filled with oil, may be held back. A small tank that's taken first can hold a
// skimmer up, and a large one can leave a shuttle idle, so three orders of the tanks are tried.
import parallel
import ./ensemble { Ensemble }
import ./equipment { Tank }
import ./order { has_no_repeats }
import ./scenario { Scenario }
import ./trials { Candidate, Plan, Trials }

// A reordering has to gain this share of the oil, so that the order isn't shuffled for nothing.
const worthwhile_gain = 0.001

const most_turns_at_once = 2

// `scenario` has its tanks in the order in which they're taken. `order` has the skimmers to send,
// by their positions in it.
pub data Dispatch { scenario: Scenario, order: List<Size> }

pub fn suggest_dispatch(listed: Scenario, ensemble: Ensemble) -> Dispatch {
  claim has_no_repeats(result.order)

  // Every tank keeps its own figures, and only their order can change.
  claim is_permutation(result.scenario.tanks, listed.tanks)
  claim identical(result.scenario, Scenario { ..listed, tanks: result.scenario.tanks })

  if listed.skimmers.is_empty() { return Dispatch { scenario: listed, order: [] } }
  best_dispatch(Trials.new(listed, ensemble), listed)
}

// The same, on histories that have already been drawn.
pub fn best_dispatch(trials: Trials, listed: Scenario) -> Dispatch {
  claim has_no_repeats(result.order)
  claim is_permutation(result.scenario.tanks, listed.tanks)
  claim identical(result.scenario, Scenario { ..listed, tanks: result.scenario.tanks })

  scenarios = orders_to_try(listed.tanks).map(tanks => Scenario { ..listed, tanks })
  plans = parallel.map(scenarios, scenario => Search { trials, scenario }.best_plan())
  var best = 0
  for at in 1..plans.size {
    if is_clearly_better(plans[at], plans[best]) { best = at }
  }

  Dispatch { scenario: scenarios[best], order: plans[best].order }
}

// As listed, largest first, and shortest turnaround first. An order that repeats an earlier one is
// left out, since its search would find the same plan.
fn orders_to_try(tanks: [Tank]) -> List<List<Tank>> {
  claim result.size > 0 and every ordered in result { is_permutation(ordered, tanks) }

  var orders: List<List<Tank>> = [copy tanks]
  orders.push_unique(tanks.sorted_by(tank => -tank.capacity))
  orders.push_unique(
    tanks.sorted_by(tank => (tank.turnaround is none, tank.turnaround else 0, -tank.capacity))
  )
  orders
}

// The search for the skimmers' order, with the tanks in one of theirs.
type Search { trials: read Trials, scenario: read Scenario }

// It's a local search from two starts. Starting from nobody finds the cases where several skimmers
// are only worth holding back together.
fn Search.best_plan(self) -> Plan {
  skimmers = @scenario.skimmers
  everyone = List.filled_by(skimmers.size, at => Size(at))
  by_urgency = everyone.sorted_by(at => (skimmers[at].arrives, skimmers[at].limits.max_viscosity))
  by_efficiency = by_urgency.sorted_by(at => -skimmers[at].efficiency)

  starts: List<List<Size>> = [by_urgency, []]
  plans = parallel.map(starts, start => @improve(start, by_efficiency))
  (from_everyone, from_nobody) = (plans[0], plans[1])
  if is_clearly_better(from_nobody, from_everyone) { from_nobody } else { from_everyone }
}

// Reconsiders each skimmer in turn, until none of them moves. That has to happen, since each change
// recovers more oil, or the same oil with fewer skimmers.
fn Search.improve(self, start: [Size], skimmers: [Size]) -> Plan {
  proved require has_no_repeats(start)

  var plan = @trials.evaluate(@scenario, start), turn = 0, turns_unchanged = 0
  while turns_unchanged < skimmers.size {
    // The longer a plan has stood, the likelier it is to stand, so several turns are tried at once.
    ahead = min((turns_unchanged / 4).clamp(1, most_turns_at_once), skimmers.size - turns_unchanged)
    nexts =
      parallel.filled_by(ahead, at => @reconsider(plan, skimmers[(turn + at) % skimmers.size]))
    for next in take nexts {
      turn += 1
      if next.order != plan.order {
        (plan, turns_unchanged) = (next, 1)
        break
      }

      turns_unchanged += 1
    }
  }

  plan
}

// Tries the skimmer at its most promising place in the order, and held back.
fn Search.reconsider(self, plan: Plan, skimmer: Size) -> Plan {
  others = plan.order.filter(other => other != skimmer)
  volumes = @trials.screen_places(@scenario, others, skimmer)
  place = best_place(volumes[..=others.size])
  left_out = Candidate { order: others, screened_oil: volumes[others.size + 1] }
  put_in = Candidate {
    order: others[..place] + [skimmer] + others[place..],
    screened_oil: volumes[place],
  }

  // One of them may be the plan itself, which needn't be tried again.
  match plan.order.find(skimmer) {
    none => next_plan(plan, held_back: plan, placed: @complete([put_in], skimmer)[0])
    some(at) if at == place =>
      next_plan(plan, held_back: @complete([left_out], skimmer)[0], placed: plan)
    some(_) => {
      both = @complete([left_out, put_in], skimmer)
      next_plan(plan, held_back: both[0], placed: both[1])
    }
  }
}

// The candidates differ only in this skimmer, so they're the same until it arrives.
fn Search.complete(self, candidates: [Candidate], skimmer: Size) -> List<Plan> {
  proved require every candidate in candidates { has_no_repeats(candidate.order) }

  @trials.complete(@scenario, candidates, @scenario.skimmers[skimmer].arrives)
}

// A skimmer is sent only if it adds oil, and one that's already sent moves only for a clear gain.
fn next_plan(plan: Plan, held_back: Plan, placed: Plan) -> Plan {
  if held_back.recovered >= plan.recovered {
    return if placed.recovered > held_back.recovered { placed } else { held_back }
  }

  if is_clearly_better(placed, plan) { placed } else { plan }
}

// Of places that are equally good, it takes the last.
fn best_place(volumes: [F64]) -> Size {
  var best = volumes.size - 1
  for at in reverse 0..volumes.size {
    if volumes[at] > volumes[best] { best = at }
  }

  best
}

fn is_clearly_better(a: Plan, b: Plan) -> Bool {
  a.recovered > b.recovered * (1.0 + worthwhile_gain)
}
