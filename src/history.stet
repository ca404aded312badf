// What has happened in each history, and the rules that skimmers keep. Only proofs use it, so it
// costs nothing. Every simulation proves that a Journal accounts for all the oil that it has
// recovered, and can only add a job to one by proving that the rules allow it.
import ./aging { Conditions }
import ./fast/quick_math { thousandth, thousandth_is_close }
import ./ledger { Ledger, whole_spill }
import ./rows { Floats, Picks, lanes }
import ./scenario { Scenario }
import ./tank_rules { Job }

// An hour, once the slick has weathered. `parts_left` is what hasn't evaporated or dispersed.
pub spec data Hour { viscosity: F32, waves: F32, water: F32, area: F32, parts_left: Int }

// The oil in a job's liquid, in cubic meters, and the parts of the ledger that it recovered.
pub spec data Catch { oil: F32, parts: Int }

pub spec type History {
  pub readonly scenario: Scenario,
  pub readonly part_volume: F32,  // the cubic meters in one of the ledger's parts
  pub readonly hours: List<Hour>,
  pub readonly jobs: List<Job>,
  pub readonly catches: List<Catch>,  // one for each job
}
  claim @catches.size == @jobs.size
  claim every job in @jobs { 0 <= job.hour < @hours.size }

  // Each job is allowed, on the slick that the earlier ones left, and recovers the oil in it.
  claim every at, job in @jobs {
    is_allowed(
      @scenario,
      job,
      @hours[job.hour],
      @part_volume,
      parts_in(@catches[..at]),
      @catches[at],
    )
  }

  // No skimmer has two jobs in an hour.
  claim every later in 0..@jobs.size {
    every earlier in 0..later {
      @jobs[earlier].hour != @jobs[later].hour or @jobs[earlier].skimmer != @jobs[later].skimmer
    }
  }

// The skimmer has arrived, and can stand the oil and the waves.
pub spec fn may_work(scenario: Scenario, skimmer: Int, hour: Int, now: Hour) -> Bool {
  0 <= skimmer < scenario.skimmers.size
    and scenario.skimmers[skimmer].arrives <= hour
    and now.viscosity <= scenario.skimmers[skimmer].limits.max_viscosity
    and now.waves <= scenario.skimmers[skimmer].limits.max_waves
}

// `recovered` is the parts that were recovered before this job.
pub spec fn is_allowed(
  scenario: Scenario,
  job: Job,
  now: Hour,
  part_volume: F32,
  recovered: Int,
  caught: Catch,
) -> Bool {
  if not may_work(scenario, job.skimmer, job.hour, now) { return false }
  skimmer = scenario.skimmers[job.skimmer]
  floating = now.parts_left - recovered
  is_in_shift(scenario, job.hour)
    and 0 < job.liters <= skimmer.hourly_liters
    and 0 <= floating <= whole_spill
    and F32(i32(floating)) * part_volume / now.area > skimmer.limits.min_film
    and is_a_thousandth(caught.oil, F32(i32(job.liters)) * (skimmer.efficiency * (1.0 - now.water)))
    and caught.parts == parts_for(caught.oil, part_volume, floating)
}

pub spec fn is_in_shift(scenario: Scenario, hour: Int) -> Bool {
  0 <= hour <= Size.largest() and scenario.shift.covers(hour)
}

// The plain simulation divides, and the fast one has a cheaper way to the same answer.
pub spec fn is_a_thousandth(cubic_meters: F32, liters: F32) -> Bool {
  identical(cubic_meters, liters / 1000.0) or identical(cubic_meters, thousandth(liters))
}

pub spec fn parts_for(oil: F32, part_volume: F32, floating: Int) -> Int {
  min((oil / part_volume).to_int_clamped(0, whole_spill), floating)
}

// This oil, and no other, has left the slick.
pub spec fn has_recovered(before: Ledger, after: Ledger, oil: Floats, part_volume: Floats) -> Bool {
  every k in 0..lanes {
    after.recovered[k]
        == before.recovered[k] + parts_for(oil[k], part_volume[k], before.floating[k])
      and after.floating[k] + after.recovered[k] == before.floating[k] + before.recovered[k]
  }
}

pub spec fn parts_in(catches: [Catch]) -> Int { catches.sum(caught => caught.parts) }

pub spec fn History.has_worked(self, skimmer: Int) -> Bool {
  opaque
  any job in @jobs { job.hour == @hours.size - 1 and job.skimmer == skimmer }
}

// What the job would recover if it came next.
pub spec fn History.catch_of(self, oil: F32) -> Catch {
  require @hours.size > 0

  floating = @hours[@hours.size - 1].parts_left - parts_in(@catches)
  Catch { oil, parts: parts_for(oil, @part_volume, floating) }
}

pub spec fn History.allows(self, job: Job, oil: F32) -> Bool {
  opaque
  0 <= job.hour == @hours.size - 1
    and not @has_worked(job.skimmer)
    and is_allowed(
      @scenario,
      job,
      @hours[job.hour],
      @part_volume,
      parts_in(@catches),
      @catch_of(oil),
    )
}

// A job of 0 liters stands for none.
pub spec fn History.after_job(self, job: Job, oil: F32) -> History {
  opaque

  require job.liters == 0 or @allows(job, oil)
  claim every other: Int {
    result.has_worked(other) == (@has_worked(other) or (other == job.skimmer and job.liters != 0))
  }

  if job.liters == 0 { return self }
  History { ..self, jobs: @jobs + [job], catches: @catches + [@catch_of(oil)] }
}

spec fn History.after_hour(self, hour: Hour) -> History {
  claim every skimmer: Int { not result.has_worked(skimmer) }

  History { ..self, hours: @hours + [hour] }
}

// The histories of a batch, one for each lane. `hours` has the conditions that it has been through.
pub spec type Journal {
  pub readonly scenario: Scenario,
  pub readonly hours: List<Conditions>,
  pub readonly histories: List<History>,
}
  claim @histories.size == lanes
  claim every history in @histories {
    identical(history.scenario, @scenario) and history.hours.size == @hours.size
  }
  claim every k in 0..lanes {
    every at, now in @hours { has_conditions(@histories[k].hours[at], now, k) }
  }

pub spec fn has_conditions(hour: Hour, now: Conditions, k: Int) -> Bool {
  require 0 <= k < lanes

  identical(hour.viscosity, now.viscosity[k])
    and identical(hour.waves, now.waves[k])
    and identical(hour.water, now.water[k])
}

pub spec fn Journal.new(scenario: Scenario, part_volume: Floats) -> Journal {
  histories = range_list(0, lanes)
    .map(k => History { scenario, part_volume: part_volume[k], hours: [], jobs: [], catches: [] })
  Journal { scenario, hours: [], histories }
}

// In each lane, the oil recovered is exactly what the jobs caught, and the slick is the one that
// the next job would be judged on.
pub spec fn Journal.accounts_for(self, ledger: Ledger, part_volume: Floats, area: Floats) -> Bool {
  every k, history in @histories {
    ledger.recovered[k] == parts_in(history.catches)
      and identical(history.part_volume, part_volume[k])
      and (history.hours.size == 0
        or (identical(history.hours[history.hours.size - 1].area, area[k])
          and history.hours[history.hours.size - 1].parts_left
            == ledger.floating[k] + ledger.recovered[k]))
  }
}

// It has got to this hour, whose conditions are `now`.
pub spec fn Journal.is_at(self, hour: Int, now: Conditions) -> Bool {
  0 <= hour == @hours.size - 1 and identical(@hours[hour], now)
}

pub spec fn Journal.is_idle(self, skimmer: Int) -> Bool {
  every history in @histories { not history.has_worked(skimmer) }
}

// The ledger and the area are as the hour's weathering left them.
pub spec fn Journal.after_hour(self, now: Conditions, ledger: Ledger, area: Floats) -> Journal {
  opaque

  claim identical(result.scenario, @scenario) and identical(result.hours, @hours + [now])
  claim every skimmer: Int { result.is_idle(skimmer) }
  claim every k, history in result.histories {
    history.jobs == @histories[k].jobs
      and identical(history.catches, @histories[k].catches)
      and identical(history.part_volume, @histories[k].part_volume)
      and identical(history.hours[@hours.size].area, area[k])
      and history.hours[@hours.size].parts_left == ledger.floating[k] + ledger.recovered[k]
  }

  histories = range_list(0, lanes).map(k => @histories[k].after_hour(Hour {
    viscosity: now.viscosity[k],
    waves: now.waves[k],
    water: now.water[k],
    area: area[k],
    parts_left: ledger.floating[k] + ledger.recovered[k],
  }))

  Journal { scenario: @scenario, hours: @hours + [now], histories }
}

// Lane k of the result is a copy of lane `picks[k]`.
pub spec fn Journal.pick(self, picks: Picks) -> Journal {
  opaque

  claim identical(result.scenario, @scenario) and result.hours.size == @hours.size
  claim every at, now in @hours { identical(result.hours[at], now.pick(picks)) }
  claim every k in 0..lanes { identical(result.histories[k], @histories[picks[k]]) }

  Journal {
    scenario: @scenario,
    hours: @hours.map(now => now.pick(picks)),
    histories: range_list(0, lanes).map(k => @histories[picks[k]]),
  }
}

pub spec fn Journal.allows(self, jobs: [Job], oil: Floats) -> Bool {
  jobs.size == lanes and every k in 0..lanes {
    if jobs[k].liters == 0 { is_no_oil(oil[k]) } else { @histories[k].allows(jobs[k], oil[k]) }
  }
}

// A NaN recovers nothing, just as 0 does.
pub spec fn is_no_oil(oil: F32) -> Bool { oil == 0.0 or oil.is_nan() }

// Takes a job for each lane.
pub spec fn Journal.after_jobs(self, jobs: [Job], oil: Floats) -> Journal {
  opaque

  require @allows(jobs, oil)
  claim identical(result.scenario, @scenario) and identical(result.hours, @hours)
  claim every k in 0..lanes {
    identical(result.histories[k], @histories[k].after_job(jobs[k], oil[k]))
  }

  claim every k in 0..lanes {
    result.histories[k].jobs
      == if jobs[k].liters == 0 { @histories[k].jobs } else { @histories[k].jobs + [jobs[k]] }
  }

  claim every k in 0..lanes {
    every other: Int {
      result.histories[k].has_worked(other)
        == (@histories[k].has_worked(other) or (other == jobs[k].skimmer and jobs[k].liters != 0))
    }
  }

  Journal {
    ..self,
    histories: range_list(0, lanes).map(k => @histories[k].after_job(jobs[k], oil[k])),
  }
}

pub proof fn jobs_account_for_their_oil(
  journal: Journal,
  jobs: [Job],
  oil: Floats,
  before: Ledger,
  after: Ledger,
  part_volume: Floats,
  area: Floats,
) {
  require journal.allows(jobs, oil), journal.accounts_for(before, part_volume, area)
  require has_recovered(before, after, oil, part_volume)
  claim journal.after_jobs(jobs, oil).accounts_for(after, part_volume, area)

  prove every k in 0..lanes {
    if jobs[k].liters == 0 { parts_for(oil[k], part_volume[k], before.floating[k]) == 0 }
  }
}

// A group has a journal for each batch.
pub spec fn are_at(journals: [Journal], scenario: Scenario, hour: Int, now: [Conditions]) -> Bool {
  journals.size == now.size and every batch, journal in journals {
    identical(journal.scenario, scenario) and journal.is_at(hour, now[batch])
  }
}

// Whatever the formulas say, a job recovers no more oil than the liquid that went into its tank,
// apart from rounding. These are the ranges that a scenario can give.
pub proof fn no_job_recovers_more_than_it_pumps(
  scenario: Scenario,
  job: Job,
  now: Hour,
  part_volume: F32,
  recovered: Int,
  caught: Catch,
) {
  require is_allowed(scenario, job, now, part_volume, recovered, caught)
  require 0 <= job.skimmer < scenario.skimmers.size
    and 0.0 <= scenario.skimmers[job.skimmer].efficiency <= 1.0
  require 0.0 <= now.water <= 1.0, 1e-13 <= part_volume <= 1.0
  claim caught.parts >= 0
    and F64(caught.parts) * F64(part_volume) <= F64(job.liters) / 1000.0 * 1.00001

  spec liters = F32(i32(job.liters))
  spec share = scenario.skimmers[job.skimmer].efficiency * (1.0 - now.water)
  prove 0.0 <= share <= 1.0
  prove 1.0 <= liters <= 1.1e9 and F64(liters) <= F64(job.liters) * 1.000001
  prove 0.0 <= liters * share <= 1.2e9 and F64(liters * share) <= F64(job.liters) * 1.000002
  thousandth_is_close(liters * share)
  prove -1e-20 <= caught.oil <= 2e6 and F64(caught.oil) <= F64(job.liters) / 1000.0 * 1.000004
  prove F64(caught.oil / part_volume) * F64(part_volume) <= F64(job.liters) / 1000.0 * 1.000006
  prove F64(caught.parts) <= max(F64(caught.oil / part_volume), 0.0)
}
