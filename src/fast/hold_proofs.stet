// Why filling a hold keeps a journal within the tank rules. None of it is built.
part of hold

pub spec fn leaves_other_tanks(before: Journal, after: Journal, tank: Int) -> Bool {
  opaque
  every other: Hold {
    every at: Int {
      if at != tank and other.follows(before, at) { other.follows(after, at) }
    }
  }
}

pub proof fn filling_follows_jobs(
  before: Hold,
  after: Hold,
  berth: Berth,
  tank: Int,
  hour: Int,
  journal: Journal,
  jobs: [Job],
  oil: Floats,
) {
  require 0 <= tank < journal.scenario.tanks.size
    and berth.is_for(journal.scenario.tanks[tank], hour)
  require before.follows(journal, tank), fits_tanks(journal)
  require jobs.size == lanes and every k in 0..lanes {
    jobs[k].tank == tank
      and jobs[k].hour == hour
      and keeps_state(before, after, k, berth, hour, jobs[k].liters)
  }

  require journal.allows(jobs, oil)

  spec next = journal.after_jobs(jobs, oil)
  claim after.follows(next, tank) and fits_tanks(next) and leaves_other_tanks(journal, next, tank)

  spec tanks = journal.scenario.tanks
  prove every k in 0..lanes {
    before.is_in(k, tanks[tank], tank_state(tanks[tank], tank, journal.histories[k].jobs))
  }

  prove every k in 0..lanes {
    every at in 0..tanks.size {
      tank_state(tanks[at], at, next.histories[k].jobs)
        == if at == tank and jobs[k].liters != 0 {
          tank_state(tanks[at], at, journal.histories[k].jobs)
            .after(tanks[at], hour, jobs[k].liters)
        } else {
          tank_state(tanks[at], at, journal.histories[k].jobs)
        }
    }
  }

  prove every k in 0..lanes { keeps_tank_rules(tanks, next.histories[k].jobs) }
}
