// What has happened in each history, and the rules that skimmers keep. Only proofs use it, so it
// costs nothing. Every simulation proves that its histories account for all the oil that it has
// recovered, and can only add a job to one by proving that the rules allow it.
part journal

import ./aging { Conditions }
import ./fast/quick_math { thousandth, thousandth_is_close }
import ./ledger { Ledger, whole_spill }
import ./rows { Floats, Picks, lanes }
import ./scenario { Scenario }
import ./tank_rules { Job }

// An hour, once the slick has weathered. `parts_left` is what hasn't evaporated or dispersed.
pub spec data Hour { viscosity: F32, waves: F32, water: F32, area: F32, parts_left: Int }

// The oil in a job's liquid, in cubic meters, and the parts of the ledger that it recovered.
pub spec data Catch { oil: F32, parts: Int }

pub spec type History {
  pub readonly scenario: Scenario,
  pub readonly part_volume: F32,  // the cubic meters in one of the ledger's parts
  pub readonly hours: List<Hour>,
  pub readonly jobs: List<Job>,
  pub readonly catches: List<Catch>,  // one for each job
}
  claim @catches.size == @jobs.size
  claim every job in @jobs { 0 <= job.hour < @hours.size }

  // Each job is allowed, on the slick that the earlier ones left, and recovers the oil in it.
  claim every at, job in @jobs {
    is_allowed(
      @scenario,
      job,
      @hours[job.hour],
      @part_volume,
      parts_in(@catches[..at]),
      @catches[at],
    )
  }

  // No skimmer has two jobs in an hour.
  claim every later in 0..@jobs.size {
    every earlier in 0..later {
      @jobs[earlier].hour != @jobs[later].hour or @jobs[earlier].skimmer != @jobs[later].skimmer
    }
  }

// The skimmer has arrived, and can stand the oil and the waves.
pub spec fn may_work(scenario: Scenario, skimmer: Int, hour: Int, now: Hour) -> Bool {
  0 <= skimmer < scenario.skimmers.size
    and scenario.skimmers[skimmer].arrives <= hour
    and now.viscosity <= scenario.skimmers[skimmer].limits.max_viscosity
    and now.waves <= scenario.skimmers[skimmer].limits.max_waves
}

// `recovered` is the parts that were recovered before this job.
pub spec fn is_allowed(
  scenario: Scenario,
  job: Job,
  now: Hour,
  part_volume: F32,
  recovered: Int,
  caught: Catch,
) -> Bool {
  if not may_work(scenario, job.skimmer, job.hour, now) { return false }
  skimmer = scenario.skimmers[job.skimmer]
  floating = now.parts_left - recovered
  is_in_shift(scenario, job.hour)
    and 0 < job.liters <= skimmer.hourly_liters
    and 0 <= floating <= whole_spill
    and F32(i32(floating)) * part_volume / now.area > skimmer.limits.min_film
    and is_a_thousandth(caught.oil, F32(i32(job.liters)) * (skimmer.efficiency * (1.0 - now.water)))
    and caught.parts == parts_for(caught.oil, part_volume, floating)
}

pub spec fn is_in_shift(scenario: Scenario, hour: Int) -> Bool {
  0 <= hour <= Size.largest() and scenario.shift.covers(hour)
}

// The plain simulation divides, and the fast one has a cheaper way to the same answer.
pub spec fn is_a_thousandth(cubic_meters: F32, liters: F32) -> Bool {
  identical(cubic_meters, liters / 1000.0) or identical(cubic_meters, thousandth(liters))
}

pub spec fn parts_for(oil: F32, part_volume: F32, floating: Int) -> Int {
  min((oil / part_volume).to_int_clamped(0, whole_spill), floating)
}

pub spec fn parts_in(catches: [Catch]) -> Int { catches.sum(caught => caught.parts) }

pub spec fn History.has_worked(self, skimmer: Int) -> Bool {
  opaque
  any job in @jobs { job.hour == @hours.size - 1 and job.skimmer == skimmer }
}

// What the job would recover if it came next.
pub spec fn History.catch_of(self, oil: F32) -> Catch {
  require @hours.size > 0

  floating = @hours[@hours.size - 1].parts_left - parts_in(@catches)
  Catch { oil, parts: parts_for(oil, @part_volume, floating) }
}

pub spec fn History.allows(self, job: Job, oil: F32) -> Bool {
  opaque
  0 <= job.hour == @hours.size - 1
    and not @has_worked(job.skimmer)
    and is_allowed(
      @scenario,
      job,
      @hours[job.hour],
      @part_volume,
      parts_in(@catches),
      @catch_of(oil),
    )
}

// A job of 0 liters stands for none.
pub spec fn History.after_job(self, job: Job, oil: F32) -> History {
  opaque

  require job.liters == 0 or @allows(job, oil)
  claim every other: Int {
    result.has_worked(other) == (@has_worked(other) or (other == job.skimmer and job.liters != 0))
  }

  if job.liters == 0 { return self }
  History { ..self, jobs: @jobs + [job], catches: @catches + [@catch_of(oil)] }
}

spec fn History.after_hour(self, hour: Hour) -> History {
  claim every skimmer: Int { not result.has_worked(skimmer) }

  History { ..self, hours: @hours + [hour] }
}

// Whatever the formulas say, a job recovers no more oil than the liquid that went into its tank,
// apart from rounding. That the efficiency, the water and the spill are in range is only tested.
pub proof fn no_job_recovers_more_than_it_pumps(
  scenario: Scenario,
  job: Job,
  now: Hour,
  part_volume: F32,
  recovered: Int,
  caught: Catch,
) {
  require is_allowed(scenario, job, now, part_volume, recovered, caught)
  require 0 <= job.skimmer < scenario.skimmers.size
    and 0.0 <= scenario.skimmers[job.skimmer].efficiency <= 1.0
  require 0.0 <= now.water <= 1.0, 1e-13 <= part_volume <= 1.0
  claim caught.parts >= 0
    and F64(caught.parts) * F64(part_volume) <= F64(job.liters) / 1000.0 * 1.00001

  spec liters = F32(i32(job.liters))
  spec share = scenario.skimmers[job.skimmer].efficiency * (1.0 - now.water)
  prove 0.0 <= share <= 1.0
  prove 1.0 <= liters <= 1.1e9 and F64(liters) <= F64(job.liters) * 1.000001
  prove 0.0 <= liters * share <= 1.2e9 and F64(liters * share) <= F64(job.liters) * 1.000002
  thousandth_is_close(liters * share)
  prove -1e-20 <= caught.oil <= 2e6 and F64(caught.oil) <= F64(job.liters) / 1000.0 * 1.000004
  prove F64(caught.oil / part_volume) * F64(part_volume) <= F64(job.liters) / 1000.0 * 1.000006
  prove F64(caught.parts) <= max(F64(caught.oil / part_volume), 0.0)
}
