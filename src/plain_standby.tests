// A slow model of which standby tanks are called and when, by README.md's rules, on the plain
// search. Tests hold standby.stet and calls.stet to it.
import ./dispatch { Dispatch }
import ./ensemble { Ensemble }
import ./equipment { Hours }
import ./plain_dispatch { plain_average_oil, plain_dispatch }
import ./scenario { Scenario }

// A set of standby tanks. Bit `at` of `mask` is the one that's listed at that position.
pub data PlainSet { mask: Int, cost: Int, count: Int, dispatch: Dispatch, oil: F64 }

pub fn PlainSet.has(self, at: Int) -> Bool { (@mask >> at) & 1 == 1 }

// `sets` has every set, even those that are over budget, each at the position of its mask.
pub data PlainChoice { sets: List<PlainSet>, bar: F64, chosen: PlainSet }

pub fn plain_choice(listed: Scenario, ensemble: Ensemble, budget: Int?) -> PlainChoice {
  sets = List.filled_by(1 << listed.standby.size, mask => plain_set(listed, ensemble, mask))
  within = sets.filter(set => set.cost <= (budget else set.cost))
  var most = 0.0
  for set in within { most = max(most, set.oil) }

  bar = 0.99 * most
  reaching = within.filter(set => set.oil >= bar)
  chosen = reaching.first_where(set => reaching.all(other => not beats(other, set)))
  PlainChoice { sets, bar, chosen: chosen else panic("one is unbeaten") }
}

pub fn PlainChoice.adds(self, at: Int) -> F64 {
  change = @sets[@chosen.mask | (1 << at)].oil - @sets[@chosen.mask & ~(1 << at)].oil
  if change < 0.0 { 0.0 } else { change }
}

fn plain_set(listed: Scenario, ensemble: Ensemble, mask: Int) -> PlainSet {
  var scenario = copy listed, cost = 0, count = 0
  for at, offer in listed.standby {
    if (mask >> at) & 1 == 0 { continue }
    scenario.tanks.push(offer.tank)
    cost += offer.cost
    count += 1
  }

  dispatch = plain_dispatch(scenario, ensemble)
  oil = plain_average_oil(dispatch.scenario, ensemble, dispatch.order)
  PlainSet { mask, cost, count, dispatch, oil }
}

fn beats(a: PlainSet, b: PlainSet) -> Bool {
  if a.cost != b.cost { return a.cost < b.cost }
  if a.count != b.count { return a.count < b.count }
  if a.oil != b.oil { return a.oil > b.oil }
  for at in 0..10 {
    if a.has(at) != b.has(at) { return a.has(at) }
  }

  false
}

// The hour of each standby tank's call, as they're listed, or none if it isn't called.
pub fn plain_call_hours(listed: Scenario, ensemble: Ensemble, choice: PlainChoice) -> List<Int?> {
  latest = plain_latest_hours(listed, ensemble, choice)
  wanted = latest.map(call => call.map(hour => hours_to_call(listed, hour).last() else 0))
  if oil_after(listed, ensemble, choice, wanted) >= choice.bar { return wanted }

  // The bar outranks the hours that are wanted.
  var hours: List<Int?> = wanted.map(call => call.map(_ => 0))
  for at in List.filled_by(hours.size, at => at).sorted_by(at => -listed.standby[at].cost) {
    limit = wanted[at] else continue
    for hour in hours_to_call(listed, limit) {
      var later = copy hours
      later[at] = hour
      if oil_after(listed, ensemble, choice, later) >= choice.bar { hours = later }
    }
  }

  hours
}

// The hours from 0 to `last` whose clock time is in the shift.
fn hours_to_call(listed: Scenario, last: Int) -> List<Int> {
  List.filled_by(last + 1, hour => hour).filter(hour => {
    :daily(spilled_at, starts, ends) = listed.shift else return true
    time = (spilled_at + 60 * hour) % 1440
    if starts < ends { starts <= time and time < ends } else { starts <= time or time < ends }
  })
}

pub fn oil_after(listed: Scenario, ensemble: Ensemble, choice: PlainChoice, hours: [Int?]) -> F64 {
  var scenario = copy choice.chosen.dispatch.scenario
  for at, offer in listed.standby {
    hour = hours[at] else continue
    place = scenario.tanks.find(offer.tank) else panic("it was called")
    scenario.tanks[place].arrives += Hours(hour)
  }

  plain_average_oil(scenario, ensemble, choice.chosen.dispatch.order)
}

// How late each call can be put off, whatever the clock says.
fn plain_latest_hours(listed: Scenario, ensemble: Ensemble, choice: PlainChoice) -> List<Int?> {
  var hours = List<Int?>.filled(listed.standby.size, none)
  var scenario = copy choice.chosen.dispatch.scenario
  for _ in 0..choice.chosen.count {
    var costliest = -1
    for at, offer in listed.standby {
      if not choice.chosen.has(at) or hours[at] is not none { continue }
      if costliest < 0 or offer.cost > listed.standby[costliest].cost { costliest = at }
    }

    place = scenario.tanks.find(listed.standby[costliest].tank) else panic("it was called")
    var hour = 0
    loop {
      var later = copy scenario
      later.tanks[place].arrives += 1
      if later.tanks[place].arrives >= ensemble.hours { break }
      if plain_average_oil(later, ensemble, choice.chosen.dispatch.order) < choice.bar { break }
      scenario = later
      hour += 1
    }

    hours[costliest] = hour
  }

  hours
}
