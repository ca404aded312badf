// The tanks' side of an operation.
part hold_proofs

import masks
import ../equipment { Hours, Liters, Tank }
import ../history { Journal }
import ../rows { Counts, Floats, Picks, lanes, picked, zero_counts }
import ../tank_rules { Job, TankState, keeps_tank_rules, tank_state }

// One tank, in one batch. It has room whenever it's free.
pub type Hold { room: [Liters; lanes], free_at: Counts }

// One lane is in this state. A tank that's full for good is kept as one that never comes back.
pub spec fn Hold.is_in(self, k: Int, tank: Tank, state: TankState) -> Bool {
  require 0 <= k < lanes

  if state.load == tank.capacity {
    return @room[k] == tank.capacity and @free_at[k] == i32.max_value() and tank.turnaround is none
  }

  0 <= state.load < tank.capacity
    and (tank.turnaround != 0 or state.load == 0)
    and @room[k] == tank.capacity - state.load
    and @free_at[k] == state.free_at
}

// In every lane, it's in the state that the journal's jobs left the tank at position `at` in.
pub spec fn Hold.follows(self, journal: Journal, at: Int) -> Bool {
  opaque
  tanks = journal.scenario.tanks
  0 <= at < tanks.size and every k in 0..lanes {
    @is_in(k, tanks[at], tank_state(tanks[at], at, journal.histories[k].jobs))
  }
}

pub spec fn fits_tanks(journal: Journal) -> Bool {
  opaque
  every history in journal.histories { keeps_tank_rules(journal.scenario.tanks, history.jobs) }
}

pub fn Hold.new(tank: Tank) -> Hold {
  Hold { room: [tank.capacity; lanes], free_at: [i32(tank.arrives); lanes] }
}

pub inline fn Hold.pick(self, picks: Picks) -> Hold {
  Hold { room: picked(@room, picks), free_at: picked(@free_at, picks) }
}

pub inline fn Hold.is_free(self, k: Size, hour: Hours) -> Bool { @free_at[k] <= hour }

pub inline fn Hold.is_free_anywhere(self, hour: Hours) -> Bool {
  masks.bitmask_x16(k => @is_free(k, hour)) != 0
}

// A tank's rules in one hour. If filling leaves it with `emptied_at` liters of room or less, it's
// emptied, and is free again at `back_at`. One that can't unload never comes back.
pub data Berth {
  tank: ProofOnly<Int>,
  first_hold: Size,
  capacity: Liters,
  emptied_at: i32,
  back_at: i32,
}

pub spec fn Berth.is_for(self, tank: Tank, hour: Int) -> Bool {
  @capacity == tank.capacity
    and @emptied_at == (if tank.turnaround == 0 { tank.capacity - 1 } else { 0 })
    and @back_at == if tank.turnaround is some(away) { hour + 1 + away } else { i32.max_value() }
}

pub fn Berth.new(tank: Tank, at: ProofOnly<Int>, first_hold: Size, hour: Hours) -> Berth {
  claim result.is_for(tank, hour) and result.tank == at and result.first_hold == first_hold
  claim result.back_at > hour and result.capacity == tank.capacity
  claim if tank.turnaround is none { result.back_at == i32.max_value() }

  Berth {
    tank: at,
    first_hold,
    capacity: tank.capacity,
    emptied_at: if tank.turnaround == 0 { tank.capacity - 1 } else { 0 },
    back_at: if tank.turnaround is some(away) { i32(hour) + 1 + away } else { i32.max_value() },
  }
}

pub spec fn keeps_state(
  before: Hold,
  after: Hold,
  k: Int,
  berth: Berth,
  hour: Int,
  liters: Int,
) -> Bool {
  require 0 <= k < lanes

  every tank: Tank {
    every state: TankState {
      if berth.is_for(tank, hour) and before.is_in(k, tank, state) {
        if liters == 0 {
          after.is_in(k, tank, state)
        } else {
          state.can_take(tank, hour, liters)
            and after.is_in(k, tank, state.after(tank, hour, liters))
        }
      }
    }
  }
}

// Takes as much of what's offered as fits, in the lanes where it's free and somebody is waiting.
// Returns the liters.
pub inline fn Hold.fill(
  edit self,
  berth: Berth,
  hour: Hours,
  waiting: [u32; lanes],
  offered: [Liters; lanes],
) -> Counts {
  // It takes only what it has room for, only when it's free, and then no more in this hour.
  claim every k in 0..lanes { 0 <= result[k] <= min(offered[k], old @room[k]) }
  claim every k in 0..lanes {
    if result[k] != 0 {
      old @free_at[k] <= hour and @free_at[k] >= min(hour + 1, berth.back_at)
    }
  }

  claim every k in 0..lanes {
    if waiting[k] != 0 and old @free_at[k] <= hour { result[k] == min(offered[k], old @room[k]) }
  }

  claim every k in 0..lanes { waiting[k] != 0 or result[k] == 0 }
  claim every k in 0..lanes {
    @room[k] == old @room[k] - result[k]
      or (@room[k] == berth.capacity and @free_at[k] == berth.back_at)
  }

  // Those are the tank rules, so it's away for its whole turnaround, and only then.
  claim every k in 0..lanes { keeps_state(old self, self, k, berth, hour, result[k]) }

  var liters = zero_counts
  for k in 0..lanes {
    poured = if (waiting[k] != 0) & @is_free(k, hour) { min(offered[k], @room[k]) } else { 0 }
    room = @room[k] - poured
    is_emptied = room <= berth.emptied_at
    @room[k] = if is_emptied { berth.capacity } else { room }
    @free_at[k] = if is_emptied {
      berth.back_at
    } else if poured != 0 {
      hour + 1
    } else {
      @free_at[k]
    }

    liters[k] = poured
  }

  liters
}
