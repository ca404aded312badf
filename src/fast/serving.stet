// One step of one batch: a tank is offered to a waiting skimmer in each lane.
import arrays
import ../aging { Conditions }
import ../equipment { Hours }
import ../history { Journal, is_in_shift, is_no_oil }
import ../rows { Counts, Floats, lanes, zero_floats }
import ../tank_rules { Job }
import ./hold { Berth, Hold, filling_follows_jobs, fits_tanks, leaves_other_tanks }
import ./lineup {
  Bench, Seat, SeatRow, Seats, has_seat, is_fair_offer, seat_bit, seat_count, seat_sets,
  single_seat,
}
import ./patch { Patch, job_is_allowed, will_follow_jobs }
import ./quick_math { thousandth, thousandth_of_nothing }
import ./totals { haul_of, jobs_add_to_hauls, oil_in }

// `seats` has the seat that had its turn in each lane, if any. `oil` is in liters too.
pub data Serving { seats: Seats, liters: Counts, oil: Floats }

// Everyone who's waiting has arrived, can work in this hour, and hasn't yet.
pub spec fn may_wait(
  journal: Journal,
  bench: Bench,
  waiting: Seats,
  hour: Int,
  now: Conditions,
) -> Bool {
  opaque
  journal.is_at(hour, now)
    and is_in_shift(journal.scenario, hour)
    and identical(bench.skimmers, journal.scenario.skimmers)
    and bench.are_able(waiting, now)
    and (every skimmer in bench.seated { bench.skimmers[skimmer].arrives <= hour })
    and every k in 0..lanes {
      every seat, skimmer in bench.seated {
        if has_seat(waiting[k], seat) { not journal.histories[k].has_worked(skimmer) }
      }
    }
}

// The skimmer hasn't worked in this hour, and isn't waiting to.
pub spec fn is_spare(journal: Journal, bench: Bench, waiting: Seats, k: Int, skimmer: Int) -> Bool {
  opaque

  require 0 <= k < lanes

  not journal.histories[k].has_worked(skimmer) and every seat, seated in bench.seated {
    if seated == skimmer { not has_seat(waiting[k], seat) }
  }
}

pub spec fn keeps_spares(
  bench: Bench,
  before: Journal,
  waited: Seats,
  after: Journal,
  waiting: Seats,
) -> Bool {
  every k in 0..lanes {
    every skimmer: Int {
      if is_spare(before, bench, waited, k, skimmer) { is_spare(after, bench, waiting, k, skimmer) }
    }
  }
}

// In each lane, either the proposed seat had its turn and stopped waiting, or nothing happened.
pub spec fn has_served(
  before: Seats,
  after: Seats,
  seats: SeatRow,
  served: Seats,
  liters: Counts,
) -> Bool {
  every k in 0..lanes {
    (if served[k] == 0 { liters[k] == 0 } else { has_seat(before[k], seats[k]) })
      and every seat in 0..seat_count {
        has_seat(after[k], seat)
          == (has_seat(before[k], seat) and (served[k] == 0 or seat != seats[k]))
      }
  }
}

// The liters went to the haul of the skimmer in each lane's seat, and to no other.
pub spec fn has_hauled(
  before: Journal,
  after: Journal,
  bench: Bench,
  seats: SeatRow,
  liters: Counts,
  now: Conditions,
) -> Bool {
  opaque
  every k in 0..lanes {
    every at, skimmer in bench.skimmers {
      identical(
        haul_of(after.histories[k], at),
        if bench.seated.get(seats[k]) == at {
          haul_of(before.histories[k], at)
            .plus(liters[k], oil_in(liters[k], skimmer.efficiency, now.water[k]))
        } else {
          haul_of(before.histories[k], at)
        },
      )
    }
  }
}

pub spec fn cubic_meters_in(liters: Floats) -> Floats {
  claim every k in 0..lanes { identical(result[k], thousandth(liters[k])) }

  arrays.map(liters, x => thousandth(x))
}

// `seats` proposes whose turn it is, and the rules hold whatever it says. The caller has to recover
// the oil from the patch.
pub inline fn serve(
  bench: Bench,
  seats: SeatRow,
  berth: Berth,
  hour: Hours,
  now: Conditions,
  patch: Patch,
  edit waiting: Seats,
  edit hold: Hold,
  edit journal: ProofOnly<Journal>,
) -> Serving {
  spec tank = berth.tank
  proved require patch.follows(journal) and may_wait(journal, bench, waiting, hour, now)
  proved require 0 <= tank < journal.scenario.tanks.size
    and berth.is_for(journal.scenario.tanks[tank], hour)
  proved require hold.follows(journal, tank) and fits_tanks(journal)
  claim identical(journal.scenario, old journal.scenario)
    and identical(journal.hours, old journal.hours)
  claim patch.will_follow(journal, cubic_meters_in(result.oil))
    and may_wait(journal, bench, waiting, hour, now)
  claim hold.follows(journal, tank) and fits_tanks(journal)
  claim leaves_other_tanks(old journal, journal, tank)
  claim keeps_spares(bench, old journal, old waiting, journal, waiting)
  claim has_served(old waiting, waiting, seats, result.seats, result.liters)
  claim has_hauled(old journal, journal, bench, seats, result.liters, now)

  (offered, oil_share) = bench.offers(seats, now, patch)
  served = take_turns(seats, hold, hour, edit waiting)
  liters = hold.fill(berth, hour, served, offered)
  var oil = zero_floats
  for k in 0..lanes { oil[k] = F32(liters[k]) * oil_share[k] }

  spec jobs = jobs_for(bench, seats, tank, hour, liters)
  prove took_turns(old waiting, waiting, seats, liters)
  proof served_jobs_are_allowed(
    journal,
    bench,
    old waiting,
    waiting,
    seats,
    tank,
    hour,
    now,
    patch,
    liters,
    oil_share,
    oil,
  )
  proof nobody_is_served_twice(
    journal,
    bench,
    old waiting,
    waiting,
    seats,
    tank,
    hour,
    now,
    liters,
    cubic_meters_in(oil),
  )
  proof filling_follows_jobs(old hold, hold, berth, tank, hour, journal, jobs, cubic_meters_in(oil))
  proof will_follow_jobs(patch, journal, jobs, cubic_meters_in(oil))
  journal = proof_only(journal.after_jobs(jobs, cubic_meters_in(oil)))
  Serving { seats: served, liters, oil }
}

// Takes each lane's seat out of `waiting`, if it's there and the tank is free. Returns those seats.
inline fn take_turns(seats: SeatRow, hold: Hold, hour: Hours, edit waiting: Seats) -> Seats {
  claim every k in 0..lanes { result[k] == 0 or has_seat((old waiting)[k], seats[k]) }
  claim every k in 0..lanes {
    every seat in 0..seat_count {
      has_seat(waiting[k], seat)
        == (has_seat((old waiting)[k], seat) and (result[k] == 0 or seat != seats[k]))
    }
  }

  var served = [u32(0); lanes]
  for k in 0..lanes {
    served[k] = if hold.is_free(k, hour) { waiting[k] & seat_bit(seats[k]) } else { 0 }
  }

  for k in 0..lanes { waiting[k] ^= served[k] }
  served
}

spec fn jobs_for(bench: Bench, seats: SeatRow, tank: Int, hour: Int, liters: Counts) -> [Job] {
  range_list(0, lanes)
    .map(k => Job { hour, skimmer: bench.seated.get(seats[k]) else 0, tank, liters: liters[k] })
}

// Nobody has started waiting, and whoever pumped was waiting and has stopped.
spec fn took_turns(before: Seats, after: Seats, seats: SeatRow, liters: Counts) -> Bool {
  every k in 0..lanes {
    (every seat in 0..seat_count { has_seat(before[k], seat) or not has_seat(after[k], seat) })
      and (liters[k] == 0 or (has_seat(before[k], seats[k]) and not has_seat(after[k], seats[k])))
  }
}

proof fn served_jobs_are_allowed(
  journal: Journal,
  bench: Bench,
  before: Seats,
  after: Seats,
  seats: SeatRow,
  tank: Int,
  hour: Int,
  now: Conditions,
  patch: Patch,
  liters: Counts,
  oil_share: Floats,
  oil: Floats,
) {
  require patch.follows(journal),
    may_wait(journal, bench, before, hour, now),
    took_turns(before, after, seats, liters)
  require every k in 0..lanes {
    liters[k] >= 0
      and identical(oil[k], F32(liters[k]) * oil_share[k])
      and (seats[k] >= bench.seated.size
        or is_fair_offer(
          bench.skimmers[bench.seated[seats[k]]],
          liters[k],
          oil_share[k],
          now.water[k],
          patch.film[k],
        ))
  }

  spec jobs = jobs_for(bench, seats, tank, hour, liters)
  claim journal.allows(jobs, cubic_meters_in(oil))
    and has_hauled(
      journal,
      journal.after_jobs(jobs, cubic_meters_in(oil)),
      bench,
      seats,
      liters,
      now,
    )

  unfold may_wait(journal, bench, before, hour, now)
  prove every k in 0..lanes { liters[k] != 0 or is_no_oil(thousandth(oil[k])) } by {
    thousandth_of_nothing(oil[k])
  }

  prove every k in 0..lanes {
    liters[k] == 0 or journal.histories[k].allows(jobs[k], thousandth(oil[k]))
  } by {
    if liters[k] != 0 {
      prove has_seat(before[k], seats[k]) and seats[k] < bench.seated.size
      job_is_allowed(patch, journal, now, k, jobs[k], thousandth(oil[k]))
    }
  }

  prove journal.allows(jobs, cubic_meters_in(oil))
  spec next = journal.after_jobs(jobs, cubic_meters_in(oil))
  prove every k in 0..lanes {
    every at, skimmer in bench.skimmers {
      identical(
        haul_of(next.histories[k], at),
        if bench.seated.get(seats[k]) == at {
          haul_of(journal.histories[k], at)
            .plus(liters[k], oil_in(liters[k], skimmer.efficiency, now.water[k]))
        } else {
          haul_of(journal.histories[k], at)
        },
      )
    }
  } by {
    jobs_add_to_hauls(journal, jobs, cubic_meters_in(oil), k, at)
  }
}

proof fn nobody_is_served_twice(
  journal: Journal,
  bench: Bench,
  before: Seats,
  after: Seats,
  seats: SeatRow,
  tank: Int,
  hour: Int,
  now: Conditions,
  liters: Counts,
  oil: Floats,
) {
  spec jobs = jobs_for(bench, seats, tank, hour, liters)

  require may_wait(journal, bench, before, hour, now),
    took_turns(before, after, seats, liters),
    journal.allows(jobs, oil)

  spec next = journal.after_jobs(jobs, oil)
  claim may_wait(next, bench, after, hour, now)
    and keeps_spares(bench, journal, before, next, after)

  unfold may_wait(journal, bench, before, hour, now)
  prove every k in 0..lanes {
    liters[k] == 0 or (seats[k] < bench.seated.size and jobs[k].skimmer == bench.seated[seats[k]])
  }

  prove every k in 0..lanes {
    every seat, skimmer in bench.seated {
      if has_seat(after[k], seat) { not next.histories[k].has_worked(skimmer) }
    }
  }
}
