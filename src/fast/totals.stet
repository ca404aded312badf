// Adds up what has been collected, and says what that has to come to.
import ../collected { Collected }
import ../history { Catch, History, Journal }
import ../rows { Floats, lanes }
import ../tank_rules { Job }
import ./quick_math { thousandth, thousandth_of_nothing }

// One lane of a Collected.
pub spec data Total { oil: F64, liquid: F64 }

pub spec fn total_in(collected: Collected, k: Int) -> Total {
  require 0 <= k < lanes

  Total { oil: collected.oil[k], liquid: collected.liquid[k] }
}

pub spec fn Total.plus(self, liters: i32, oil: F32) -> Total {
  if liters == 0 { return self }
  Total { oil: @oil + F64(oil), liquid: @liquid + F64(thousandth(F32(liters))) }
}

// What one skimmer's jobs come to, or with none, everyone's.
pub spec fn total_of(jobs: [Job], catches: [Catch], skimmer: Int?) -> Total {
  if jobs.size == 0 or catches.size == 0 { return Total { oil: 0.0, liquid: 0.0 } }
  job = jobs[jobs.size - 1]
  before = total_of(jobs[..jobs.size - 1], catches[..catches.size - 1], skimmer)
  if skimmer is some(one) and one != job.skimmer { return before }
  before.plus(i32.of(job.liters) else 0, catches[catches.size - 1].oil)
}

pub spec fn haul_of(history: History, skimmer: Int?) -> Total {
  opaque
  total_of(history.jobs, history.catches, skimmer)
}

// It's the exact total. Only an oil's share of water that isn't a number could make its oil a NaN.
pub spec fn Total.is_exactly(self, exact: Total) -> Bool {
  identical(@liquid, exact.liquid)
    and (identical(@oil, exact.oil) or @oil.is_nan())
    and not identical(@liquid, -0.0)
    and not identical(@oil, -0.0)
}

pub spec fn oil_in(liters: i32, efficiency: F32, water: F32) -> F32 {
  thousandth(F32(liters) * (efficiency * (1.0 - water)))
}

// Adding the same job to both keeps a total exact.
pub proof fn stays_exact(total: Total, exact: Total, liters: i32, oil: F32) {
  require total.is_exactly(exact)
  claim total.plus(liters, oil).is_exactly(exact.plus(liters, oil))

  adding(total.oil, oil)
  adding(total.liquid, thousandth(F32(liters)))
}

// The code adds 0 in a lane that had no job, which changes nothing.
pub proof fn collecting_is_exact(
  before: Total,
  after: Total,
  exact: Total,
  liters: i32,
  efficiency: F32,
  water: F32,
) {
  spec oil = oil_in(liters, efficiency, water)

  require before.plus(liters, oil).is_exactly(exact)
  require identical(after.oil, before.oil + F64(oil))
  require identical(after.liquid, before.liquid + F64(thousandth(F32(liters))))

  claim after.is_exactly(exact)

  thousandth_of_nothing(F32(liters) * (efficiency * (1.0 - water)))
  adding(before.liquid, thousandth(F32(liters)))
}

// Adding 0 would change -0, but a sum that starts from 0 never gets there.
proof fn adding(sum: F64, term: F32) {
  claim if not identical(sum, -0.0) { not identical(sum + F64(term), -0.0) }
  claim if not identical(sum, -0.0) and term == 0.0 { identical(sum + F64(term), sum) }
  claim if sum.is_nan() or term.is_nan() { (sum + F64(term)).is_nan() }
}

pub proof fn jobs_add_to_hauls(journal: Journal, jobs: [Job], oil: Floats, k: Int, skimmer: Int?) {
  require 0 <= k < lanes and journal.allows(jobs, oil)

  spec before = haul_of(journal.histories[k], skimmer)
  claim identical(
    haul_of(journal.after_jobs(jobs, oil).histories[k], skimmer),
    if skimmer is some(one) and one != jobs[k].skimmer {
      before
    } else {
      before.plus(i32.of(jobs[k].liters) else 0, oil[k])
    },
  )
}

pub spec fn have_same_hauls(before: [Journal], after: [Journal]) -> Bool {
  before.size == after.size and every batch in 0..after.size {
    every k in 0..lanes {
      every skimmer: Int? {
        identical(
          haul_of(after[batch].histories[k], skimmer),
          haul_of(before[batch].histories[k], skimmer),
        )
      }
    }
  }
}

pub inline fn collect(edit total: Collected, oil: Floats, liters: Floats) {
  claim every k in 0..lanes {
    identical(total.oil[k], old total.oil[k] + F64(oil[k]))
      and identical(total.liquid[k], old total.liquid[k] + F64(thousandth(liters[k])))
  }

  for k in 0..lanes {
    total.oil[k] += F64(oil[k])
    total.liquid[k] += F64(thousandth(liters[k]))
  }
}
