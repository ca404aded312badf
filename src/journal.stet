// The histories of a whole batch, and how a simulation's proofs add to them.
part of history

// There's a history for each lane. `hours` has the conditions that the batch has been through.
pub spec type Journal {
  pub readonly scenario: Scenario,
  pub readonly hours: List<Conditions>,
  pub readonly histories: List<History>,
}
  claim @histories.size == lanes
  claim every history in @histories {
    identical(history.scenario, @scenario) and history.hours.size == @hours.size
  }
  claim every k in 0..lanes {
    every at, now in @hours { has_conditions(@histories[k].hours[at], now, k) }
  }

pub spec fn has_conditions(hour: Hour, now: Conditions, k: Int) -> Bool {
  require 0 <= k < lanes

  identical(hour.viscosity, now.viscosity[k])
    and identical(hour.waves, now.waves[k])
    and identical(hour.water, now.water[k])
}

pub spec fn Journal.new(scenario: Scenario, part_volume: Floats) -> Journal {
  histories = range_list(0, lanes)
    .map(k => History { scenario, part_volume: part_volume[k], hours: [], jobs: [], catches: [] })
  Journal { scenario, hours: [], histories }
}

// In each lane, the oil recovered is exactly what the jobs caught, and the slick is the one that
// the next job would be judged on.
pub spec fn Journal.accounts_for(self, ledger: Ledger, part_volume: Floats, area: Floats) -> Bool {
  every k, history in @histories {
    ledger.recovered[k] == parts_in(history.catches)
      and identical(history.part_volume, part_volume[k])
      and (history.hours.size == 0
        or (identical(history.hours[history.hours.size - 1].area, area[k])
          and history.hours[history.hours.size - 1].parts_left
            == ledger.floating[k] + ledger.recovered[k]))
  }
}

// It has got to this hour, whose conditions are `now`.
pub spec fn Journal.is_at(self, hour: Int, now: Conditions) -> Bool {
  0 <= hour == @hours.size - 1 and identical(@hours[hour], now)
}

pub spec fn Journal.is_idle(self, skimmer: Int) -> Bool {
  every history in @histories { not history.has_worked(skimmer) }
}

// The ledger and the area are as the hour's weathering left them.
pub spec fn Journal.after_hour(self, now: Conditions, ledger: Ledger, area: Floats) -> Journal {
  opaque

  claim identical(result.scenario, @scenario) and identical(result.hours, @hours + [now])
  claim every skimmer: Int { result.is_idle(skimmer) }
  claim every k, history in result.histories {
    history.jobs == @histories[k].jobs
      and identical(history.catches, @histories[k].catches)
      and identical(history.part_volume, @histories[k].part_volume)
      and identical(history.hours[@hours.size].area, area[k])
      and history.hours[@hours.size].parts_left == ledger.floating[k] + ledger.recovered[k]
  }

  histories = range_list(0, lanes).map(k => @histories[k].after_hour(Hour {
    viscosity: now.viscosity[k],
    waves: now.waves[k],
    water: now.water[k],
    area: area[k],
    parts_left: ledger.floating[k] + ledger.recovered[k],
  }))

  Journal { scenario: @scenario, hours: @hours + [now], histories }
}

// Lane k of the result is a copy of lane `picks[k]`.
pub spec fn Journal.pick(self, picks: Picks) -> Journal {
  opaque

  claim identical(result.scenario, @scenario) and result.hours.size == @hours.size
  claim every at, now in @hours { identical(result.hours[at], now.pick(picks)) }
  claim every k in 0..lanes { identical(result.histories[k], @histories[picks[k]]) }

  Journal {
    scenario: @scenario,
    hours: @hours.map(now => now.pick(picks)),
    histories: range_list(0, lanes).map(k => @histories[picks[k]]),
  }
}

pub spec fn Journal.allows(self, jobs: [Job], oil: Floats) -> Bool {
  jobs.size == lanes and every k in 0..lanes {
    if jobs[k].liters == 0 { is_no_oil(oil[k]) } else { @histories[k].allows(jobs[k], oil[k]) }
  }
}

// A NaN recovers nothing, just as 0 does.
pub spec fn is_no_oil(oil: F32) -> Bool { oil == 0.0 or oil.is_nan() }

// Takes a job for each lane.
pub spec fn Journal.after_jobs(self, jobs: [Job], oil: Floats) -> Journal {
  opaque

  require @allows(jobs, oil)
  claim identical(result.scenario, @scenario) and identical(result.hours, @hours)
  claim every k in 0..lanes {
    identical(result.histories[k], @histories[k].after_job(jobs[k], oil[k]))
  }

  claim every k in 0..lanes {
    result.histories[k].jobs
      == if jobs[k].liters == 0 { @histories[k].jobs } else { @histories[k].jobs + [jobs[k]] }
  }

  claim every k in 0..lanes {
    every other: Int {
      result.histories[k].has_worked(other)
        == (@histories[k].has_worked(other) or (other == jobs[k].skimmer and jobs[k].liters != 0))
    }
  }

  Journal {
    ..self,
    histories: range_list(0, lanes).map(k => @histories[k].after_job(jobs[k], oil[k])),
  }
}

// This oil, and no other, has left the slick.
pub spec fn has_recovered(before: Ledger, after: Ledger, oil: Floats, part_volume: Floats) -> Bool {
  every k in 0..lanes {
    after.recovered[k]
        == before.recovered[k] + parts_for(oil[k], part_volume[k], before.floating[k])
      and after.floating[k] + after.recovered[k] == before.floating[k] + before.recovered[k]
  }
}

// A job that keeps the rules by the slick's own figures keeps them by the journal's.
pub proof fn job_is_allowed(
  journal: Journal,
  ledger: Ledger,
  part_volume: Floats,
  area: Floats,
  now: Conditions,
  k: Int,
  job: Job,
  oil: F32,
) {
  require 0 <= k < lanes and 0 <= job.skimmer < journal.scenario.skimmers.size

  spec skimmer = journal.scenario.skimmers[job.skimmer]

  require journal.accounts_for(ledger, part_volume, area), journal.is_at(job.hour, now)
  require is_in_shift(journal.scenario, job.hour), skimmer.arrives <= job.hour
  require not journal.histories[k].has_worked(job.skimmer)
  require now.viscosity[k] <= skimmer.limits.max_viscosity, now.waves[k] <= skimmer.limits.max_waves
  require F32(ledger.floating[k]) * part_volume[k] / area[k] > skimmer.limits.min_film
  require 0 < job.liters <= skimmer.hourly_liters
    and is_a_thousandth(oil, F32(i32(job.liters)) * (skimmer.efficiency * (1.0 - now.water[k])))

  claim journal.histories[k].allows(job, oil)
}

pub proof fn jobs_account_for_their_oil(
  journal: Journal,
  jobs: [Job],
  oil: Floats,
  before: Ledger,
  after: Ledger,
  part_volume: Floats,
  area: Floats,
) {
  require journal.allows(jobs, oil), journal.accounts_for(before, part_volume, area)
  require has_recovered(before, after, oil, part_volume)
  claim journal.after_jobs(jobs, oil).accounts_for(after, part_volume, area)

  prove every k in 0..lanes {
    if jobs[k].liters == 0 { parts_for(oil[k], part_volume[k], before.floating[k]) == 0 }
  }
}

// A group has a journal for each batch.
pub spec fn are_at(journals: [Journal], scenario: Scenario, hour: Int, now: [Conditions]) -> Bool {
  journals.size == now.size and every batch, journal in journals {
    identical(journal.scenario, scenario) and journal.is_at(hour, now[batch])
  }
}
