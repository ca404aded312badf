// Finds the "Call by" hour of each standby tank that has been chosen. `Callout.printed_calls` is
// the way in.
import parallel
import ./dispatch { Dispatch }
import ./ensemble { HourCount }
import ./equipment { Hours, Standby, Tank }
import ./order { has_no_repeats }
import ./scenario { Scenario }
import ./shift { Shift }
import ./trials { Trials }

// The hour at which each tank is called, by its name.
pub type Calls = Map<Text, Hours>

// The tanks to call, and a dispatch that reaches the bar if they're all called at hour 0. The bar
// is the average oil to be recovered in the trials, in cubic meters.
pub type Callout {
  pub readonly called: List<Standby>,
  pub readonly dispatch: Dispatch,
  pub readonly bar: F64,
  pub readonly trials: Trials,
  hours: HourCount,
}
  claim has_no_repeats(@dispatch.order)
  claim @trials.average_oil(@dispatch.scenario, @dispatch.order) >= @bar

pub fn Callout.new(
  take called: List<Standby>,
  take dispatch: Dispatch,
  bar: F64,
  take trials: Trials,
  hours: HourCount,
) -> Callout {
  proved require has_no_repeats(dispatch.order)
  proved require trials.average_oil(dispatch.scenario, dispatch.order) >= bar

  Callout { called, dispatch, bar, trials, hours }
}

// A team that makes these calls reaches the bar. Finding that out takes a whole simulation, which
// isn't proved to return, so this speaks only of a run that does.
pub spec fn Callout.keeps_to_bar(self, calls: Calls) -> Bool {
  if @reaches_bar(calls) returns reached { reached }
}

// Each of these tanks has a call, and no other does.
pub spec fn are_for_just(calls: Calls, called: [Standby]) -> Bool {
  every name: Text {
    calls.has(name) == called.any(offer => offer.tank.name == name)
  }
}

// The calls are for the same tanks as `limits`, and no later. Each is at hour 0 or in the shift.
pub spec fn can_be_made(calls: Calls, limits: Calls, shift: Shift) -> Bool {
  (every name: Text { calls.has(name) == limits.has(name) })
    and every name, hour in calls { hour <= limits[name] and (hour == 0 or shift.is_on_at(hour)) }
}

// The hours that the report prints. The calls are put off as far as they can be, and any that's
// then outside the shift is brought forward into it.
pub fn Callout.printed_calls(self) -> Calls {
  claim @keeps_to_bar(result) and are_for_just(result, @called)
  claim if @latest_ignoring_shift() returns latest {
    can_be_made(result, latest, @dispatch.scenario.shift)
  }

  latest = @latest_ignoring_shift()
  wanted = moved_into_shift(latest, @dispatch.scenario.shift)
  if wanted == latest { return latest }

  // An earlier call can recover less, by changing which tank is free when.
  if @reaches_bar(wanted) { wanted } else { @fallback_calls(wanted) }
}

// Puts off each call in turn, costliest first, until the next hour would miss the bar. A later
// call can recover more than an earlier one, so no hour can be skipped.
pub fn Callout.latest_ignoring_shift(self) -> Calls {
  claim @keeps_to_bar(result) and are_for_just(result, @called)

  var calls = @calls_at_once()
  for offer in @costliest_first() {
    // Calls at hour 0 reach the bar, and a call only moves to an hour that has been tried.
    invariant @keeps_to_bar(calls)

    Tank { name, arrives, .. } = offer.tank
    in_time = List.filled_by(max(@hours - 1 - arrives, 0), at => Hours(at + 1))
    first_miss =
      parallel.find_where(in_time, hour => not @reaches_bar(with_call(calls, name, hour)))
    if in_time[..first_miss else in_time.size].last() is some(hour) {
      calls = with_call(calls, name, hour)
    }
  }

  calls
}

// It goes by the clock alone, so the new hours may miss the bar.
fn moved_into_shift(calls: Calls, shift: Shift) -> Calls {
  claim can_be_made(result, calls, shift)

  var earlier = copy calls
  for _, edit hour in earlier { hour = Hours(shift.bring_forward(hour)) }
  earlier
}

// This is for the rare case in which the wanted hours miss the bar. Calls at hour 0 reach it. From
// there, each call in turn takes the latest hour in the shift, up to its wanted one, that still
// does.
fn Callout.fallback_calls(self, wanted: Calls) -> Calls {
  proved require are_for_just(wanted, @called)
  claim @keeps_to_bar(result) and can_be_made(result, wanted, @dispatch.scenario.shift)

  shift = @dispatch.scenario.shift
  var calls = @calls_at_once()
  for offer in @costliest_first() {
    invariant @keeps_to_bar(calls) and can_be_made(calls, wanted, shift)

    name = offer.tank.name
    for hour in reverse 1..=wanted[name] {
      if not shift.is_on_at(hour) { continue }
      tried = with_call(copy calls, name, hour)
      if @reaches_bar(tried) {
        calls = tried
        break
      }
    }
  }

  calls
}

fn Callout.calls_at_once(self) -> Calls { Map.of(@called, offer => (offer.tank.name, Hours(0))) }

fn Callout.costliest_first(self) -> List<Standby> { @called.sorted_by(offer => -offer.cost) }

fn with_call(take calls: Calls, name: Str, hour: Hours) -> Calls {
  calls[name] = hour
  calls
}

// The skimmers and the tanks keep the orders that were found for calls at hour 0.
fn Callout.reaches_bar(self, calls: Calls) -> Bool {
  Dispatch { scenario, order } = @dispatch
  @trials.average_oil(Scenario { ..scenario, tanks: delayed(scenario.tanks, calls) }, order) >= @bar
}

fn delayed(tanks: [Tank], calls: Calls) -> List<Tank> {
  claim if every _, hour in calls { hour == 0 } { identical(result, tanks) }

  tanks.map(tank => {
    hour = calls.get(tank.name) else return tank
    Tank { ..tank, arrives: tank.arrives + hour }
  })
}
