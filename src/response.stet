// Follows a batch of slicks, and the equipment that works on them, to the forecast's end.
import ./aging { Batch, Conditions }
import ./equipment { Hours }
import ./ledger { Ledger }
import ./roster { Roster }
import ./rows { Floats, any_nonzero }
import ./scenario { Scenario }
import ./skimming { offered_liters, oil_in }
import ./slick { Slick }

// One hour of a batch. `film` is what the first skimmer found, and `ledger` what the last one left.
pub data Snapshot { area: Floats, film: Floats, ledger: Ledger }

pub data Run { hours: List<Snapshot>, ledger: Ledger, roster: Roster }

// `order` lists the skimmers that are sent out, by their positions in the scenario. In each hour,
// the slick weathers first, and then they choose tanks and skim in that order.
pub simd fn simulate_response(scenario: Scenario, order: [Size], batch: Batch) -> Run {
  require every skimmer in order { skimmer < scenario.skimmers.size }

  var slick = Slick.new(batch.spilled), roster = Roster.new(scenario.skimmers, scenario.tanks)
  var hours = List<Snapshot>()
  hours.reserve(batch.hours.size)
  for hour, now in batch.hours {
    slick.weather_for_hour(now)
    film = slick.film()
    if scenario.shift.covers(hour) {
      for skimmer in order { skim(edit slick, edit roster, skimmer, Hours(hour), now) }
    }

    hours.push(Snapshot { area: slick.area, film, ledger: slick.ledger })
  }

  Run { hours, ledger: slick.ledger, roster }
}

inline fn skim(
  edit slick: Slick,
  edit roster: Roster,
  skimmer: Size,
  hour: Hours,
  now: Conditions,
) {
  offered = offered_liters(roster.skimmers[skimmer], now, slick.film(), slick.area)
  stored = roster.assign(hour, skimmer, offered)
  if any_nonzero(stored) { slick.recover(oil_in(stored, roster.skimmers[skimmer], now)) }
}
