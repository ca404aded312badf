// Why filling a hold keeps a journal within the tank rules. None of it is built.
part of hold

pub spec fn leaves_other_tanks(before: Journal, after: Journal, tank: Int) -> Bool {
  opaque
  every other: Hold {
    every at: Int {
      if at != tank and other.follows(before, at) { other.follows(after, at) }
    }
  }
}

pub proof fn filling_follows_jobs(
  before: Hold,
  after: Hold,
  berth: Berth,
  tank: Int,
  hour: Int,
  journal: Journal,
  jobs: [Job],
  oil: Floats,
) {
  require 0 <= tank < journal.scenario.tanks.size
    and berth.is_for(journal.scenario.tanks[tank], hour)
  require before.follows(journal, tank), fits_tanks(journal)
  require jobs.size == lanes and every k in 0..lanes {
    jobs[k].tank == tank
      and jobs[k].hour == hour
      and keeps_state(before, after, k, berth, hour, jobs[k].liters)
  }

  require journal.allows(jobs, oil)

  spec next = journal.after_jobs(jobs, oil)
  claim after.follows(next, tank) and fits_tanks(next) and leaves_other_tanks(journal, next, tank)
}
