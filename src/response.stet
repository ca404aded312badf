// Follows a batch of slicks, and the equipment that works on them, to the forecast's end. This is
// the plain way, which keeps every assignment. The logbook shows it, and tests hold ./fast to it.
import ./aging { Batch, Conditions }
import ./equipment { Hours, Skimmer }
import ./history { Journal, is_in_shift, job_is_allowed, jobs_account_for_their_oil, parts_in }
import ./ledger { Ledger }
import ./roster { Assignment, Roster, jobs_in }
import ./rows { Floats, any_nonzero, lanes }
import ./scenario { Scenario }
import ./skimming { offered_liters, oil_in }
import ./slick { Slick }
import ./tank_rules { Job }

// One hour of a batch. `film` is what the first skimmer found, and `ledger` what the last one left.
pub data Snapshot { area: Floats, film: Floats, ledger: Ledger }

pub data Run { hours: List<Snapshot>, ledger: Ledger, roster: Roster, journal: ProofOnly<Journal> }

// The assignment is within the skimmer's pump rate, and its limits for viscosity and waves.
spec fn is_within_limits(job: Assignment, skimmers: [Skimmer], hours: [Conditions]) -> Bool {
  job.skimmer < skimmers.size and job.hour < hours.size and every k in 0..lanes {
    if job.liters[k] > 0 {
      job.liters[k] <= skimmers[job.skimmer].hourly_liters
        and hours[job.hour].viscosity[k] <= skimmers[job.skimmer].limits.max_viscosity
        and hours[job.hour].waves[k] <= skimmers[job.skimmer].limits.max_waves
    }
  }
}

spec fn keeps_limits(roster: Roster, hours: [Conditions]) -> Bool {
  every at in 0..roster.assignments.size {
    is_within_limits(roster.assignments[at], roster.skimmers, hours)
  }
}

// The journal's jobs are the roster's assignments.
spec fn has_same_jobs(journal: Journal, roster: Roster) -> Bool {
  every k in 0..lanes { journal.histories[k].jobs == jobs_in(roster.assignments, k) }
}

// `order` lists the skimmers that are sent out, by their positions in the scenario. In each hour,
// the slick weathers first, and then they choose tanks and skim in that order.
pub simd fn simulate_response(scenario: Scenario, order: [Size], batch: Batch) -> Run {
  require every skimmer in order { skimmer < scenario.skimmers.size }
  claim identical(result.roster.skimmers, scenario.skimmers)
  claim identical(result.roster.tanks, scenario.tanks)
  claim keeps_limits(result.roster, batch.hours)

  // The assignments keep a History's rules, and they caught all the oil that was recovered.
  claim identical(result.journal.scenario, scenario)
    and identical(result.journal.hours, batch.hours)
  claim has_same_jobs(result.journal, result.roster)
  claim every k in 0..lanes {
    result.ledger.recovered[k] == parts_in(result.journal.histories[k].catches)
  }

  var slick = Slick.new(batch.spilled), roster = Roster.new(scenario.skimmers, scenario.tanks)
  var hours = List<Snapshot>()
  var journal: ProofOnly<Journal> = proof_only(Journal.new(scenario, slick.part_volume))
  hours.reserve(batch.hours.size)
  for hour, now in batch.hours {
    invariant follows(journal, slick, roster)

    slick.weather_for_hour(now)
    journal = proof_only(journal.after_hour(now, slick.ledger, slick.area))
    film = slick.film()
    if scenario.shift.covers(hour) {
      for skimmer in order {
        invariant identical(journal.scenario, scenario)
          and identical(journal.hours, batch.hours[..=hour])
        invariant follows(journal, slick, roster)

        skim(edit slick, edit roster, edit journal, skimmer, Hours(hour), batch.hours)
      }
    }

    hours.push(Snapshot { area: slick.area, film, ledger: slick.ledger })
  }

  Run { hours, ledger: slick.ledger, roster, journal }
}

spec fn follows(journal: Journal, slick: Slick, roster: Roster) -> Bool {
  journal.accounts_for(slick.ledger, slick.part_volume, slick.area)
    and identical(journal.scenario.skimmers, roster.skimmers)
    and has_same_jobs(journal, roster)
}

inline fn skim(
  edit slick: Slick,
  edit roster: Roster,
  edit journal: ProofOnly<Journal>,
  skimmer: Size,
  hour: Hours,
  hours: [Conditions],
) {
  proved require keeps_limits(roster, hours) and follows(journal, slick, roster)
  proved require hour < hours.size and identical(journal.hours, hours[..=hour])
  proved require is_in_shift(journal.scenario, hour)
  claim identical(roster.skimmers, old roster.skimmers)
    and identical(roster.tanks, old roster.tanks)
  claim keeps_limits(roster, hours) and follows(journal, slick, roster)
  claim identical(journal.scenario, old journal.scenario)
    and identical(journal.hours, old journal.hours)

  now = hours[hour]
  offered = offered_liters(roster.skimmers[skimmer], now, slick.film(), slick.area)
  stored = roster.assign(hour, skimmer, offered)
  if not any_nonzero(stored) { return }
  oil = oil_in(stored, roster.skimmers[skimmer], now)
  spec jobs = range_list(0, lanes).map(k => Job {
    hour,
    skimmer,
    tank: jobs_in(roster.assignments, k).last()?.tank else 0,
    liters: stored[k],
  })

  // The offer kept the limits, and the roster the rest.
  prove every k in 0..lanes {
    stored[k] == 0 or journal.histories[k].allows(jobs[k], oil[k])
  } by {
    if stored[k] != 0 {
      job_is_allowed(journal, slick.ledger, slick.part_volume, slick.area, now, k, jobs[k], oil[k])
    }
  }

  spec before = slick.ledger
  slick.recover(oil)
  proof jobs_account_for_their_oil(
    journal, jobs, oil, before, slick.ledger, slick.part_volume, slick.area,
  )
  journal = proof_only(journal.after_jobs(jobs, oil))
}
