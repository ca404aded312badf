// Chooses which standby tanks to call out, and finds how late each call can be made.
import parallel
import ./dispatch { Dispatch, best_dispatch }
import ./ensemble { Ensemble, HourCount }
import ./equipment { Cost, Hours, Standby, Tank }
import ./order { has_no_repeats }
import ./scenario { Scenario }
import ./shift { Shift }
import ./trials { Trials }

// The bar is this share of the most oil that the budget can buy.
const bar_share = 0.99

// What the search finds if these tanks are called at hour 0. `oil` is the average over its
// histories, in cubic meters.
pub data Outcome { called: List<Standby>, dispatch: Dispatch, oil: F64 }

// The response has the team's own tanks and those that were called, and no other.
spec fn Outcome.is_of(self, listed: Scenario) -> Bool {
  is_permutation(@dispatch.scenario.tanks, listed.tanks + @called.map(offer => offer.tank))
    and identical(@dispatch.scenario, Scenario { ..listed, tanks: @dispatch.scenario.tanks })
    and has_no_repeats(@dispatch.order)
}

// `judged` has every set that's within the budget.
pub type Choice {
  pub readonly chosen: Outcome,
  judged: List<Outcome>,
  bar: F64,
  listed: read Scenario,
  trials: Trials,
  hours: HourCount,
}
  claim has_no_repeats(@chosen.dispatch.order)
  claim @trials.average_oil(@chosen.dispatch.scenario, @chosen.dispatch.order) >= @bar

// Returns none if there's nothing to choose. One more tank can lose oil, by holding a skimmer up,
// and two can gain more than the sum of their gains, so every set that's affordable is searched.
pub fn choose_standby(listed: Scenario, ensemble: Ensemble, budget: Cost?) -> Choice? {
  claim (result is none) == (listed.skimmers.is_empty() or listed.standby.is_empty())
  claim if result is some(choice) {
    choice.chosen.is_of(listed)
      and every offer in choice.chosen.called { listed.standby.has(offer) }
  }

  claim if result is some(choice) and budget is some(limit) {
    choice.chosen.called.sum(offer => offer.cost) <= limit
  }

  if listed.skimmers.is_empty() or listed.standby.is_empty() { return none }
  trials = Trials.new(listed, ensemble)
  affordable = all_sets(listed.standby).filter(called => is_affordable(called, budget))
  judged = parallel.map(affordable, called => judge(trials, listed, called))
  bar = bar_share * (judged.map(outcome => outcome.oil).max() else panic("calling none is free"))
  chosen = cheapest_reaching(judged, bar, listed.standby)
  Choice { chosen, judged, bar, listed, trials, hours: ensemble.hours }
}

// Each has its tanks in their listed order.
fn all_sets(standby: [Standby]) -> List<List<Standby>> {
  claim every set in result {
    every offer in set { standby.has(offer) }
  }

  var sets: List<List<Standby>> = [[]]
  for offer in standby { sets.append(sets.map(set => set + [offer])) }
  sets
}

fn cost_of(called: [Standby]) -> Int { called.sum(offer => Int(offer.cost)) }

fn is_affordable(called: [Standby], budget: Cost?) -> Bool {
  if budget is some(limit) { cost_of(called) <= limit } else { true }
}

fn judge(trials: Trials, listed: Scenario, called: [Standby]) -> Outcome {
  claim result.called == called and result.is_of(listed)
  claim identical(result.oil, trials.average_oil(result.dispatch.scenario, result.dispatch.order))

  tanks = listed.tanks + called.map(offer => offer.tank)
  dispatch = best_dispatch(trials, Scenario { ..listed, tanks })
  oil = trials.average_oil(dispatch.scenario, dispatch.order)
  Outcome { called, dispatch, oil }
}

// Ties go to fewer tanks, then more oil, then the earliest-listed tank that the other set lacks.
fn cheapest_reaching(judged: [Outcome], bar: F64, standby: [Standby]) -> Outcome {
  claim result.oil >= bar and any outcome in judged { identical(outcome, result) }

  judged.filter(outcome => outcome.oil >= bar).min_by(outcome => {
    lacks = standby.map(offer => not outcome.called.has(offer))
    (cost_of(outcome.called), outcome.called.size, -outcome.oil, lacks)
  }) else panic("the set with the most oil reaches the bar")
}

// The hour at which each chosen tank is called, by its name.
pub type Calls = Map<Text, Hours>

// `adds` follows the scenario's standby tanks, and `gain` is over calling none. Both are average
// oil, in cubic meters.
pub data Advice { calls: Calls, cost: Int, adds: List<F64>, gain: F64 }

pub fn Choice.advice(self) -> Advice {
  // A team that makes these calls reaches the bar, and they're for just the chosen tanks.
  claim if @reaches_bar(result.calls) returns reached { reached }
  claim every name: Text {
    result.calls.has(name) == @chosen.called.any(offer => offer.tank.name == name)
  }

  // Somebody is there to make each call, and none is later than it could be put off.
  claim if @latest_calls() returns latest { can_be_made(result.calls, latest, @listed.shift) }

  Advice {
    calls: @calls_in_shift(@latest_calls()),
    cost: cost_of(@chosen.called),
    adds: parallel.map(@listed.standby, offer => @added_by(offer)),
    gain: @chosen.oil - @oil_with([]),
  }
}

// The calls are for the same tanks as `limits`, and no later. Each is at hour 0 or in the shift.
spec fn can_be_made(calls: Calls, limits: Calls, shift: Shift) -> Bool {
  (every name: Text { calls.has(name) == limits.has(name) })
    and every name, hour in calls { hour <= limits[name] and (hour == 0 or shift.is_on_at(hour)) }
}

fn Choice.added_by(self, offer: Standby) -> F64 {
  with_it = @listed.standby.filter(other => other == offer or @chosen.called.has(other))
  without_it = with_it.filter(other => other != offer)
  max(@oil_with(with_it) - @oil_with(without_it), 0.0)
}

// A set that's over budget hasn't been searched yet.
fn Choice.oil_with(self, called: [Standby]) -> F64 {
  @judged.first_where(outcome => outcome.called == called)?.oil
    else judge(@trials, @listed, called).oil
}

// Puts off each call in turn, costliest first, until the next hour would miss the bar. A later
// call can recover more than an earlier one, so no hour can be skipped.
fn Choice.latest_calls(self) -> Calls {
  claim if @reaches_bar(result) returns reached { reached }
  claim every name: Text {
    result.has(name) == @chosen.called.any(offer => offer.tank.name == name)
  }

  var calls = @calls_at_once()
  for offer in @costliest_first() {
    // Calls at hour 0 reach the bar, and a call only moves to an hour that has been tried.
    invariant if @reaches_bar(calls) returns reached { reached }

    Tank { name, arrives, .. } = offer.tank
    in_time = List.filled_by(max(@hours - 1 - arrives, 0), at => Hours(at + 1))
    first_miss =
      parallel.find_where(in_time, hour => not @reaches_bar(with_call(calls, name, hour)))
    if in_time[..first_miss else in_time.size].last() is some(hour) {
      calls = with_call(calls, name, hour)
    }
  }

  calls
}

// Brings the calls that are outside the shift forward into it. An earlier call can recover less, by
// changing which tank is free when, so the new hours have to be tried together.
fn Choice.calls_in_shift(self, latest: Calls) -> Calls {
  proved require if @reaches_bar(latest) returns reached { reached }
  proved require every name: Text {
    latest.has(name) == @chosen.called.any(offer => offer.tank.name == name)
  }

  claim if @reaches_bar(result) returns reached { reached }
  claim can_be_made(result, latest, @listed.shift)

  wanted = brought_forward(latest, @listed.shift)
  if wanted == latest { return latest }
  if @reaches_bar(wanted) { wanted } else { @calls_up_to(wanted) }
}

fn brought_forward(calls: Calls, shift: Shift) -> Calls {
  claim can_be_made(result, calls, shift)

  var earlier = copy calls
  for _, edit hour in earlier { hour = Hours(shift.bring_forward(hour)) }
  earlier
}

// Calls at hour 0 reach the bar. From there, each call in turn takes the latest hour in the shift,
// up to the one that's wanted, that still does.
fn Choice.calls_up_to(self, wanted: Calls) -> Calls {
  proved require every name: Text {
    wanted.has(name) == @chosen.called.any(offer => offer.tank.name == name)
  }

  claim if @reaches_bar(result) returns reached { reached }
  claim can_be_made(result, wanted, @listed.shift)

  var calls = @calls_at_once()
  for offer in @costliest_first() {
    invariant if @reaches_bar(calls) returns reached { reached }
    invariant can_be_made(calls, wanted, @listed.shift)

    name = offer.tank.name
    for hour in reverse 1..=wanted[name] {
      if not @listed.shift.is_on_at(hour) { continue }
      tried = with_call(copy calls, name, hour)
      if @reaches_bar(tried) {
        calls = tried
        break
      }
    }
  }

  calls
}

fn Choice.calls_at_once(self) -> Calls {
  Map.of(@chosen.called, offer => (offer.tank.name, Hours(0)))
}

fn Choice.costliest_first(self) -> List<Standby> { @chosen.called.sorted_by(offer => -offer.cost) }

fn with_call(take calls: Calls, name: Str, hour: Hours) -> Calls {
  calls[name] = hour
  calls
}

// The skimmers and the tanks keep the orders that were found for calls at hour 0.
fn Choice.reaches_bar(self, calls: Calls) -> Bool {
  Dispatch { scenario, order } = @chosen.dispatch
  @trials.average_oil(Scenario { ..scenario, tanks: delayed(scenario.tanks, calls) }, order) >= @bar
}

fn delayed(tanks: [Tank], calls: Calls) -> List<Tank> {
  claim if every _, hour in calls { hour == 0 } { identical(result, tanks) }

  tanks.map(tank => {
    hour = calls.get(tank.name) else return tank
    Tank { ..tank, arrives: tank.arrives + hour }
  })
}
