// A group of histories that's aged once, so that many orders can be tried on it.
import ../aging { Conditions, Start }
import ../equipment { Hours }
import ../ledger { cubic_meters }
import ../rows { Floats, lanes }
import ../scenario { Scenario }
import ./aging as fast_aging { Aging }
import ./fleet { Fleet }
import ./operation { Operation }

pub type TrialGroup {
  pub readonly histories: Size,
  pub readonly hour_count: Size,
  pub readonly spilled: List<Floats>,
  conditions: List<Conditions>,  // every batch's first hour, then every batch's second, and so on
}

// The last batch's lanes beyond `histories` are spare.
pub fn TrialGroup.new(starts: [Start], histories: Size, hour_count: Size) -> TrialGroup {
  var aging = Aging.new(starts), conditions = List<Conditions>()
  conditions.reserve(hour_count * starts.size)
  for _ in 0..hour_count {
    aging.advance()
    conditions.extend(aging.now)
  }

  TrialGroup { histories, hour_count, spilled: starts.map(start => start.spilled), conditions }
}

pub fn TrialGroup.at(self, hour: Size) -> [Conditions] {
  claim identical(result, @conditions_in(hour))

  @conditions.chunk(hour, @spilled.size)
}

pub spec fn TrialGroup.conditions_in(self, hour: Int) -> [Conditions] {
  opaque
  start = hour * @spilled.size
  if 0 <= start and start + @spilled.size <= @conditions.size {
    @conditions[start..start + @spilled.size]
  } else {
    []
  }
}

// An operation that has weathered for `hour`, but not yet skimmed in it. Orders that differ only in
// skimmers that haven't arrived can all go on from there.
pub data Fork { hour: Size, operation: Operation }

pub spec fn Fork.is_of(self, group: TrialGroup, scenario: Scenario) -> Bool {
  identical(@operation.scenario, scenario)
    and @operation.is_ready(@hour, group.conditions_in(@hour))
}

pub fn TrialGroup.fork(self, scenario: Scenario, fleet: Fleet, latest: Size) -> Fork {
  proved require identical(fleet.skimmers, scenario.skimmers)
  claim result.is_of(self, scenario)

  hour = min(latest, @hour_count - 1)
  var operation = Operation.new(scenario, @spilled)
  for earlier in 0..hour {
    operation.weather(@at(earlier))
    if not scenario.shift.covers(earlier) { continue }
    operation.skim(fleet, scenario.tanks, Hours(earlier), @at(earlier))
  }

  operation.weather(@at(hour))
  Fork { hour, operation }
}

// Runs on to the end, and returns the cubic meters recovered in each history.
pub fn TrialGroup.finish(self, scenario: Scenario, fleet: Fleet, fork: Fork) -> List<F64> {
  proved require identical(fleet.skimmers, scenario.skimmers) and fork.is_of(self, scenario)

  var operation = copy fork.operation
  for hour in fork.hour..@hour_count {
    invariant if hour == fork.hour {
      operation.is_ready(hour, @conditions_in(hour))
    } else {
      operation.hours_passed == hour
    }

    if hour > fork.hour { operation.weather(@at(hour)) }
    if not scenario.shift.covers(hour) { continue }
    if fleet.is_done_with(operation.patches, @at(hour)) { break }
    operation.skim(fleet, scenario.tanks, Hours(hour), @at(hour))
  }

  List.filled_by(@histories, at => {
    (batch, k) = (at / lanes, at % lanes)
    cubic_meters(operation.patches[batch].ledger.recovered[k], @spilled[batch][k])
  })
}
