// Chooses which standby tanks to call out, and says what each adds. ./calls finds when to call.
import parallel
import ./calls { Callout, Calls, are_for_just, can_be_made }
import ./dispatch { Dispatch, best_dispatch }
import ./ensemble { Ensemble }
import ./equipment { Cost, Standby }
import ./order { has_no_repeats }
import ./scenario { Scenario }
import ./trials { Trials }

// The bar is this share of the most oil that the budget can buy.
const bar_share = 0.99

// What the search finds if these tanks are called at hour 0. `oil` is the average over its
// histories, in cubic meters.
data Outcome { called: List<Standby>, dispatch: Dispatch, oil: F64 }

// The response has the team's own tanks and those that were called, and no other.
spec fn uses_just(dispatch: Dispatch, listed: Scenario, called: [Standby]) -> Bool {
  is_permutation(dispatch.scenario.tanks, listed.tanks + called.map(offer => offer.tank))
    and identical(dispatch.scenario, Scenario { ..listed, tanks: dispatch.scenario.tanks })
    and has_no_repeats(dispatch.order)
}

// `judged` has every set that's within the budget.
pub type Choice { pub readonly chosen: Callout, judged: List<Outcome>, listed: read Scenario }

// Returns none if there's nothing to choose. One more tank can lose oil, by holding a skimmer up,
// and two can gain more than the sum of their gains, so every set that's affordable is searched.
pub fn choose_standby(listed: Scenario, ensemble: Ensemble, budget: Cost?) -> Choice? {
  claim (result is none) == (listed.skimmers.is_empty() or listed.standby.is_empty())
  claim if result is some(choice) {
    uses_just(choice.chosen.dispatch, listed, choice.chosen.called)
      and every offer in choice.chosen.called { listed.standby.has(offer) }
  }

  claim if result is some(choice) and budget is some(limit) {
    choice.chosen.called.sum(offer => offer.cost) <= limit
  }

  if listed.skimmers.is_empty() or listed.standby.is_empty() { return none }
  trials = Trials.new(listed, ensemble)
  affordable = all_sets(listed.standby).filter(called => is_affordable(called, budget))
  judged = parallel.map(affordable, called => judge(trials, listed, called))
  bar = bar_share * (judged.map(outcome => outcome.oil).max() else panic("calling none is free"))
  Outcome { called, dispatch, .. } = cheapest_reaching(judged, bar, listed.standby)
  Choice { chosen: Callout.new(called, dispatch, bar, trials, ensemble.hours), judged, listed }
}

// Each has its tanks in their listed order.
fn all_sets(standby: [Standby]) -> List<List<Standby>> {
  claim every set in result {
    every offer in set { standby.has(offer) }
  }

  var sets: List<List<Standby>> = [[]]
  for offer in standby { sets.append(sets.map(set => set + [offer])) }
  sets
}

fn cost_of(called: [Standby]) -> Int { called.sum(offer => Int(offer.cost)) }

fn is_affordable(called: [Standby], budget: Cost?) -> Bool {
  if budget is some(limit) { cost_of(called) <= limit } else { true }
}

fn judge(trials: Trials, listed: Scenario, called: [Standby]) -> Outcome {
  claim result.called == called and uses_just(result.dispatch, listed, called)
  claim identical(result.oil, trials.average_oil(result.dispatch.scenario, result.dispatch.order))

  tanks = listed.tanks + called.map(offer => offer.tank)
  dispatch = best_dispatch(trials, Scenario { ..listed, tanks })
  oil = trials.average_oil(dispatch.scenario, dispatch.order)
  Outcome { called, dispatch, oil }
}

// Ties go to fewer tanks, then more oil, then the earliest-listed tank that the other set lacks.
fn cheapest_reaching(judged: [Outcome], bar: F64, standby: [Standby]) -> Outcome {
  claim result.oil >= bar and any outcome in judged { identical(outcome, result) }

  judged.filter(outcome => outcome.oil >= bar).min_by(outcome => {
    lacks = standby.map(offer => not outcome.called.has(offer))
    (cost_of(outcome.called), outcome.called.size, -outcome.oil, lacks)
  }) else panic("the set with the most oil reaches the bar")
}

// `adds` follows the scenario's standby tanks, and `gain` is over calling none. Both are average
// oil, in cubic meters.
pub data Advice { calls: Calls, cost: Int, adds: List<F64>, gain: F64 }

pub fn Choice.advice(self) -> Advice {
  claim @chosen.keeps_to_bar(result.calls) and are_for_just(result.calls, @chosen.called)

  // Somebody is there to make each call, and none is later than it could be put off.
  claim if @chosen.latest_ignoring_shift() returns latest {
    can_be_made(result.calls, latest, @chosen.dispatch.scenario.shift)
  }

  Advice {
    calls: @chosen.printed_calls(),
    cost: cost_of(@chosen.called),
    adds: parallel.map(@listed.standby, offer => @added_by(offer)),
    gain: @oil_with(@chosen.called) - @oil_with([]),
  }
}

fn Choice.added_by(self, offer: Standby) -> F64 {
  with_it = @listed.standby.filter(other => other == offer or @chosen.called.has(other))
  without_it = with_it.filter(other => other != offer)
  max(@oil_with(with_it) - @oil_with(without_it), 0.0)
}

// A set that's over budget hasn't been searched yet.
fn Choice.oil_with(self, called: [Standby]) -> F64 {
  @judged.first_where(outcome => outcome.called == called)?.oil
    else judge(@chosen.trials, @listed, called).oil
}
