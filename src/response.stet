// Follows a batch of slicks, and the equipment that works on them, to the forecast's end. This is
// the plain way, which keeps every assignment. The logbook shows it, and tests hold ./fast to it.
import ./aging { Batch, Conditions }
import ./equipment { Hours, Skimmer }
import ./ledger { Ledger }
import ./roster { Assignment, Roster }
import ./rows { Floats, any_nonzero, lanes }
import ./scenario { Scenario }
import ./skimming { offered_liters, oil_in }
import ./slick { Slick }

// One hour of a batch. `film` is what the first skimmer found, and `ledger` what the last one left.
pub data Snapshot { area: Floats, film: Floats, ledger: Ledger }

pub data Run { hours: List<Snapshot>, ledger: Ledger, roster: Roster }

// The assignment is within the skimmer's pump rate, and its limits for viscosity and waves.
spec fn is_within_limits(job: Assignment, skimmers: [Skimmer], hours: [Conditions]) -> Bool {
  job.skimmer < skimmers.size and job.hour < hours.size and every k in 0..lanes {
    if job.liters[k] > 0 {
      job.liters[k] <= skimmers[job.skimmer].hourly_liters
        and hours[job.hour].viscosity[k] <= skimmers[job.skimmer].limits.max_viscosity
        and hours[job.hour].waves[k] <= skimmers[job.skimmer].limits.max_waves
    }
  }
}

spec fn keeps_limits(roster: Roster, hours: [Conditions]) -> Bool {
  every at in 0..roster.assignments.size {
    is_within_limits(roster.assignments[at], roster.skimmers, hours)
  }
}

// `order` lists the skimmers that are sent out, by their positions in the scenario. In each hour,
// the slick weathers first, and then they choose tanks and skim in that order.
pub simd fn simulate_response(scenario: Scenario, order: [Size], batch: Batch) -> Run {
  require every skimmer in order { skimmer < scenario.skimmers.size }
  claim identical(result.roster.skimmers, scenario.skimmers)
  claim identical(result.roster.tanks, scenario.tanks)
  claim keeps_limits(result.roster, batch.hours)

  var slick = Slick.new(batch.spilled), roster = Roster.new(scenario.skimmers, scenario.tanks)
  var hours = List<Snapshot>()
  hours.reserve(batch.hours.size)
  for hour, now in batch.hours {
    slick.weather_for_hour(now)
    film = slick.film()
    if scenario.shift.covers(hour) {
      for skimmer in order {
        skim(edit slick, edit roster, skimmer, Hours(hour), batch.hours)
      }
    }

    hours.push(Snapshot { area: slick.area, film, ledger: slick.ledger })
  }

  Run { hours, ledger: slick.ledger, roster }
}

inline fn skim(
  edit slick: Slick,
  edit roster: Roster,
  skimmer: Size,
  hour: Hours,
  hours: [Conditions],
) {
  proved require keeps_limits(roster, hours)
  claim identical(roster.skimmers, old roster.skimmers)
    and identical(roster.tanks, old roster.tanks)
  claim keeps_limits(roster, hours)

  now = hours[hour]
  offered = offered_liters(roster.skimmers[skimmer], now, slick.film(), slick.area)
  stored = roster.assign(hour, skimmer, offered)
  if any_nonzero(stored) { slick.recover(oil_in(stored, roster.skimmers[skimmer], now)) }
}
