// What a tank may take, stated once for both simulations. Only proofs use it.
import ./equipment { Tank }

// An assignment in one history. The skimmer and the tank are positions in the scenario.
pub spec data Job { hour: Int, skimmer: Int, tank: Int, liters: Int }

// `free_at` is the first hour in which the tank can take a job.
pub spec data TankState { load: Int, free_at: Int }

// A tank is emptied only by unloading, which keeps it away for its whole turnaround.
pub spec fn TankState.after(self, tank: Tank, hour: Int, liters: Int) -> TankState {
  load = @load + liters
  if tank.turnaround is some(away) and (away == 0 or load == tank.capacity) {
    TankState { load: 0, free_at: hour + 1 + away }
  } else {
    TankState { load, free_at: hour + 1 }
  }
}

pub spec fn TankState.can_take(self, tank: Tank, hour: Int, liters: Int) -> Bool {
  hour >= @free_at and 0 < liters <= tank.capacity - @load
}

// The state that these jobs leave the tank in, if it's at position `at`.
pub spec fn tank_state(tank: Tank, at: Int, jobs: [Job]) -> TankState {
  job = jobs.last() else return TankState { load: 0, free_at: tank.arrives }
  before = tank_state(tank, at, jobs[..jobs.size - 1])
  if job.tank == at { before.after(tank, job.hour, job.liters) } else { before }
}

// Each job is for a tank that's there and free, and has room for all of it.
pub spec fn keeps_tank_rules(tanks: [Tank], jobs: [Job]) -> Bool {
  job = jobs.last() else return true
  earlier = jobs[..jobs.size - 1]
  keeps_tank_rules(tanks, earlier)
    and 0 <= job.tank < tanks.size
    and tank_state(tanks[job.tank], job.tank, earlier)
      .can_take(tanks[job.tank], job.hour, job.liters)
}

spec fn liters_into(at: Int, jobs: [Job]) -> Int {
  jobs.sum(job => if job.tank == at { job.liters } else { 0 })
}

// The lemmas below say what those rules prevent, in terms of the jobs alone.

// A tank takes nothing before it arrives, and has at most one job in an hour.
pub proof fn tank_is_never_double_booked(tanks: [Tank], at: Int, jobs: [Job]) {
  require keeps_tank_rules(tanks, jobs), 0 <= at < tanks.size
  claim every job in jobs {
    if job.tank == at {
      tanks[at].arrives <= job.hour < tank_state(tanks[at], at, jobs).free_at
    }
  }

  claim every later in 0..jobs.size {
    every earlier in 0..later {
      if jobs[earlier].tank == at and jobs[later].tank == at {
        jobs[earlier].hour < jobs[later].hour
      }
    }
  }

  state_is_in_range(tanks, at, jobs)
  if jobs.size > 0 {
    tank_is_never_double_booked(tanks, at, jobs[..jobs.size - 1])
  }
}

// A tank that can't unload never takes more than its capacity in all.
pub proof fn full_tank_stays_full(tanks: [Tank], at: Int, jobs: [Job]) {
  require keeps_tank_rules(tanks, jobs), 0 <= at < tanks.size, tanks[at].turnaround is none
  claim liters_into(at, jobs) == tank_state(tanks[at], at, jobs).load <= tanks[at].capacity

  if jobs.size > 0 { full_tank_stays_full(tanks, at, jobs[..jobs.size - 1]) }
}

// If a tank takes more than its capacity from one job to another, it had time to unload between.
pub proof fn unloading_takes_its_time(tanks: [Tank], jobs: [Job], first: Int) {
  require keeps_tank_rules(tanks, jobs), 0 <= first < jobs.size

  spec last = jobs[jobs.size - 1]

  require jobs[first].tank == last.tank

  claim if liters_into(last.tank, jobs[first..]) > tanks[last.tank].capacity {
    tanks[last.tank].turnaround is some(away) and last.hour > jobs[first].hour + away
  }

  state_is_in_range(tanks, last.tank, jobs[..jobs.size - 1])
  if first < jobs.size - 1 {
    holds_it_or_has_left(tanks, last.tank, jobs[..jobs.size - 1], first)
  }
}

proof fn holds_it_or_has_left(tanks: [Tank], at: Int, jobs: [Job], first: Int) {
  require keeps_tank_rules(tanks, jobs), 0 <= at < tanks.size
  require 0 <= first < jobs.size, jobs[first].tank == at

  spec state = tank_state(tanks[at], at, jobs)
  claim state.free_at > jobs[first].hour
  claim liters_into(at, jobs[first..]) <= state.load
    or (tanks[at].turnaround is some(away) and state.free_at > jobs[first].hour + away)

  state_is_in_range(tanks, at, jobs[..jobs.size - 1])
  if first < jobs.size - 1 {
    holds_it_or_has_left(tanks, at, jobs[..jobs.size - 1], first)
  }
}

proof fn state_is_in_range(tanks: [Tank], at: Int, jobs: [Job]) {
  require keeps_tank_rules(tanks, jobs), 0 <= at < tanks.size

  spec state = tank_state(tanks[at], at, jobs)
  claim 0 <= state.load <= tanks[at].capacity and state.free_at >= tanks[at].arrives

  if jobs.size > 0 { state_is_in_range(tanks, at, jobs[..jobs.size - 1]) }
}
