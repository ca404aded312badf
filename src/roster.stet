// Who pumps into which tank, in each hour of each history in a batch. Liquid can only be collected
// by booking it here, so the rules about arrivals, storage and double booking are this type's.
import ./equipment { Hours, Skimmer, Tank }
import ./rows { Counts, any_nonzero, lanes, overwritten, zero_counts }
import ./tank_rules { Job, TankState, keeps_tank_rules, tank_state }

// It's made only in the lanes where `liters` isn't 0. There, `load` is what the tank then holds.
pub data Assignment { hour: Hours, skimmer: Size, tank: Size, liters: Counts, load: Counts }

pub type Roster {
  pub readonly skimmers: [Skimmer],
  pub readonly tanks: [Tank],
  pub readonly assignments: List<Assignment>,
  pub readonly loads: List<Counts>,
  // The first hour in which each piece can take an assignment.
  skimmer_free_at: List<Counts>,
  tank_free_at: List<Counts>,
}
  claim @skimmer_free_at.size == @skimmers.size
  claim @tank_free_at.size == @tanks.size and @loads.size == @tanks.size
  claim every job in @assignments { job.skimmer < @skimmers.size and job.tank < @tanks.size }

  // Nothing works before it arrives, and no tank overflows.
  claim every job in @assignments { is_possible(job, @skimmers[job.skimmer], @tanks[job.tank]) }

  // Nothing has two assignments in an hour.
  claim every later in 0..@assignments.size {
    every earlier in 0..later { not clash(@assignments[earlier], @assignments[later]) }
  }

  // A tank takes only what it has room for, and nothing while it's away to unload.
  claim every k in 0..lanes { keeps_tank_rules(@tanks, jobs_in(@assignments, k)) }

  // These are why the rules above go on holding.
  claim every at in 0..@tanks.size {
    every k in 0..lanes {
      tank_state(@tanks[at], at, jobs_in(@assignments, k))
        == TankState { load: @loads[at][k], free_at: @tank_free_at[at][k] }
    }
  }
  claim every k in 0..lanes {
    every job in jobs_in(@assignments, k) {
      0 <= job.skimmer < @skimmers.size and @skimmer_free_at[job.skimmer][k] > job.hour
    }
  }
  claim every at in 0..@skimmers.size {
    every k in 0..lanes { @skimmer_free_at[at][k] >= @skimmers[at].arrives }
  }
  claim every at in 0..@tanks.size {
    every k in 0..lanes {
      @tank_free_at[at][k] >= @tanks[at].arrives and 0 <= @loads[at][k] <= @tanks[at].capacity
    }
  }
  claim every job in @assignments {
    every k in 0..lanes {
      if job.liters[k] != 0 {
        @skimmer_free_at[job.skimmer][k] > job.hour and @tank_free_at[job.tank][k] > job.hour
      }
    }
  }

// The assignments that were made in one lane.
pub spec fn jobs_in(assignments: [Assignment], k: Int) -> [Job] {
  require 0 <= k < lanes

  last = assignments.last() else return []
  earlier = jobs_in(assignments[..assignments.size - 1], k)
  job = Job { hour: last.hour, skimmer: last.skimmer, tank: last.tank, liters: last.liters[k] }
  if job.liters == 0 { earlier } else { earlier + [job] }
}

pub spec fn is_possible(job: Assignment, skimmer: Skimmer, tank: Tank) -> Bool {
  every k in 0..lanes {
    if job.liters[k] != 0 {
      job.hour >= skimmer.arrives
        and job.hour >= tank.arrives
        and 0 < job.liters[k] <= job.load[k] <= tank.capacity
    }
  }
}

pub spec fn clash(a: Assignment, b: Assignment) -> Bool {
  a.hour == b.hour
    and (a.skimmer == b.skimmer or a.tank == b.tank)
    and any k in 0..lanes { a.liters[k] != 0 and b.liters[k] != 0 }
}

// The earlier assignments are kept, and any new ones are for this hour, skimmer and offer.
pub spec fn only_adds(
  before: [Assignment],
  after: [Assignment],
  hour: Int,
  skimmer: Int,
  offered: Counts,
) -> Bool {
  before.size <= after.size
    and every at in 0..before.size { after[at] == before[at] }
    and every at in before.size..after.size {
      after[at].hour == hour
        and after[at].skimmer == skimmer
        and every k in 0..lanes { after[at].liters[k] <= max(offered[k], 0) }
    }
}

// There's one more job, into some tank, unless `liters` is 0.
pub spec fn adds_job(before: [Job], after: [Job], hour: Int, skimmer: Int, liters: Int) -> Bool {
  if liters == 0 { return after == before }
  after.last() is some(job) and after == before + [Job { hour, skimmer, tank: job.tank, liters }]
}

spec fn is_busy_if_used(was_free_at: Counts, free_at: Counts, hour: Int, liters: Counts) -> Bool {
  every k in 0..lanes {
    if liters[k] == 0 { free_at[k] == was_free_at[k] } else { was_free_at[k] <= hour < free_at[k] }
  }
}

pub fn Roster.new(skimmers: [Skimmer], tanks: [Tank]) -> Roster {
  Roster {
    skimmers,
    tanks,
    assignments: [],
    loads: List.filled(tanks.size, zero_counts),
    skimmer_free_at: skimmers.map(skimmer => [i32(skimmer.arrives); lanes]),
    tank_free_at: tanks.map(tank => [i32(tank.arrives); lanes]),
  }
}

// In each lane, gives the skimmer the first tank that's free and has room. Returns how many of the
// offered liters were stored.
pub inline fn Roster.assign(edit self, hour: Hours, skimmer: Size, offered: Counts) -> Counts {
  require skimmer < @skimmers.size
  claim every k in 0..lanes { 0 <= result[k] <= max(offered[k], 0) }
  claim identical(@skimmers, old @skimmers) and identical(@tanks, old @tanks)
  claim only_adds(old @assignments, @assignments, hour, skimmer, offered)

  // What's stored is one assignment, for a skimmer that had none in this hour.
  claim every k in 0..lanes {
    adds_job(jobs_in(old @assignments, k), jobs_in(@assignments, k), hour, skimmer, result[k])
  }

  claim every k in 0..lanes {
    if result[k] != 0 {
      @skimmers[skimmer].arrives <= hour
        and every job in jobs_in(old @assignments, k) { job.skimmer != skimmer or job.hour < hour }
    }
  }

  var stored = zero_counts
  for tank in 0..@tanks.size {
    if not any_nonzero(when_free(offered, @skimmer_free_at[skimmer], hour)) { break }
    liters = @book(hour, skimmer, tank, offered)
    for k in 0..lanes { stored[k] = max(stored[k], liters[k]) }
  }

  stored
}

inline fn Roster.book(
  edit self,
  hour: Hours,
  skimmer: Size,
  tank: Size,
  offered: Counts,
) -> Counts {
  require skimmer < @skimmers.size, tank < @tanks.size
  claim every k in 0..lanes { 0 <= result[k] <= max(offered[k], 0) }
  claim identical(@skimmers, old @skimmers) and identical(@tanks, old @tanks)
  claim only_adds(old @assignments, @assignments, hour, skimmer, offered)

  claim every k in 0..lanes {
    adds_job(jobs_in(old @assignments, k), jobs_in(@assignments, k), hour, skimmer, result[k])
  }

  claim is_busy_if_used((old @skimmer_free_at)[skimmer], @skimmer_free_at[skimmer], hour, result)

  // A full tank takes nothing, and only a tank that can unload is ever emptied.
  claim every k in 0..lanes { (old @loads)[tank][k] + result[k] <= @tanks[tank].capacity }
  claim every k in 0..lanes {
    @loads[tank][k] == (old @loads)[tank][k] + result[k]
      or (@loads[tank][k] == 0 and @tanks[tank].turnaround is not none)
  }

  wanted = when_free(when_free(offered, @skimmer_free_at[skimmer], hour), @tank_free_at[tank], hour)
  (liters, load) = pour(wanted, @loads[tank], @tanks[tank].capacity)
  if not any_nonzero(liters) { return liters }

  next_hour = i32(hour) + 1
  back_at = next_hour + (@tanks[tank].turnaround else 0)
  emptied = emptied_lanes(@tanks[tank], liters, load)
  @assignments.push(Assignment { hour, skimmer, tank, liters, load })
  @skimmer_free_at[skimmer] = overwritten(@skimmer_free_at[skimmer], liters, next_hour)
  @tank_free_at[tank] =
    overwritten(overwritten(@tank_free_at[tank], liters, next_hour), emptied, back_at)
  @loads[tank] = overwritten(load, emptied, 0)
  liters
}

inline fn when_free(offered: Counts, free_at: Counts, hour: i32) -> Counts {
  claim every k in 0..lanes {
    result[k] == if free_at[k] <= hour { max(offered[k], 0) } else { 0 }
  }

  var wanted = zero_counts
  for k in 0..lanes {
    wanted[k] = if free_at[k] <= hour { max(offered[k], 0) } else { 0 }
  }

  wanted
}

// Returns how much fits in a tank, and what the tank then holds. The sums are proved not to wrap.
inline fn pour(wanted: Counts, before: Counts, capacity: i32) -> (Counts, Counts) {
  proved require every k in 0..lanes { wanted[k] >= 0 and 0 <= before[k] <= capacity }
  claim every k in 0..lanes { result.0[k] == min(wanted[k], capacity - before[k]) }
  claim every k in 0..lanes { result.1[k] == before[k] + result.0[k] }

  var liters = zero_counts, load = zero_counts
  for k in 0..lanes {
    liters[k] = min(wanted[k], capacity -% before[k])
    load[k] = before[k] +% liters[k]
  }

  (liters, load)
}

// Returns a mask of the lanes in which the tank is emptied after taking these liters.
inline fn emptied_lanes(tank: Tank, liters: Counts, load: Counts) -> Counts {
  proved require every k in 0..lanes { 0 <= load[k] <= tank.capacity }
  claim every k in 0..lanes {
    result[k]
      == if tank.turnaround is some(away) and (away == 0 or load[k] == tank.capacity) {
        liters[k]
      } else {
        0
      }
  }

  turnaround = tank.turnaround else return zero_counts
  least_load: i32 = if turnaround == 0 { 0 } else { tank.capacity }
  var emptied = zero_counts
  for k in 0..lanes {
    emptied[k] = if load[k] >= least_load { liters[k] } else { 0 }
  }

  emptied
}
