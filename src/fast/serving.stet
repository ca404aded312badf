// One step of one batch: a tank is offered to a waiting skimmer in each lane.
part serving_proofs

import ../aging { Conditions }
import ../equipment { Hours }
import ../history { Journal, is_in_shift, is_no_oil, job_is_allowed }
import ../rows { Counts, Floats, lanes, zero_floats }
import ../tank_rules { Job }
import ./bench { Bench, is_fair_offer }
import ./hold { Berth, Hold, filling_follows_jobs, fits_tanks, leaves_other_tanks }
import ./patch { Patch, will_follow_jobs }
import ./quick_math { thousandth, thousandth_of_nothing }
import ./seats { Seat, SeatRow, Seats, has_seat, seat_bit, seat_count }
import ./totals { haul_of, jobs_add_to_hauls, oil_in }

// `seats` has the seat that had its turn in each lane, if any. `oil` is in liters too.
pub data Serving { seats: Seats, liters: Counts, oil: Floats }

// `seats` proposes whose turn it is, and the rules hold whatever it says. The caller has to recover
// the oil from the patch.
pub inline fn serve(
  bench: Bench,
  seats: SeatRow,
  berth: Berth,
  hour: Hours,
  now: Conditions,
  patch: Patch,
  edit waiting: Seats,
  edit hold: Hold,
  edit journal: ProofOnly<Journal>,
) -> Serving {
  spec tank = berth.tank
  proved require patch.follows(journal) and may_wait(journal, bench, waiting, hour, now)
  proved require 0 <= tank < journal.scenario.tanks.size
    and berth.is_for(journal.scenario.tanks[tank], hour)
  proved require hold.follows(journal, tank) and fits_tanks(journal)
  claim identical(journal.scenario, old journal.scenario)
    and identical(journal.hours, old journal.hours)
  claim patch.will_follow(journal, cubic_meters_in(result.oil))
    and may_wait(journal, bench, waiting, hour, now)
  claim hold.follows(journal, tank) and fits_tanks(journal)
  claim leaves_other_tanks(old journal, journal, tank)
  claim keeps_spares(bench, old journal, old waiting, journal, waiting)
  claim has_served(old waiting, waiting, seats, result.seats, result.liters)
  claim has_hauled(old journal, journal, bench, seats, result.liters, now)

  (offered, oil_share) = bench.offers(seats, now, patch)
  served = take_turns(seats, hold, hour, edit waiting)
  liters = hold.fill(berth, hour, served, offered)
  var oil = zero_floats
  for k in 0..lanes { oil[k] = F32(liters[k]) * oil_share[k] }

  spec jobs = jobs_for(bench, seats, tank, hour, liters)
  proof served_jobs_are_allowed(
    journal,
    bench,
    old waiting,
    waiting,
    seats,
    tank,
    hour,
    now,
    patch,
    liters,
    oil_share,
    oil,
  )
  proof nobody_is_served_twice(
    journal,
    bench,
    old waiting,
    waiting,
    seats,
    tank,
    hour,
    now,
    liters,
    cubic_meters_in(oil),
  )
  proof filling_follows_jobs(old hold, hold, berth, tank, hour, journal, jobs, cubic_meters_in(oil))
  proof will_follow_jobs(patch, journal, jobs, cubic_meters_in(oil))
  journal = proof_only(journal.after_jobs(jobs, cubic_meters_in(oil)))
  Serving { seats: served, liters, oil }
}

// Takes each lane's seat out of `waiting`, if it's there and the tank is free. Returns those seats.
inline fn take_turns(seats: SeatRow, hold: Hold, hour: Hours, edit waiting: Seats) -> Seats {
  claim every k in 0..lanes { result[k] == 0 or has_seat((old waiting)[k], seats[k]) }
  claim every k in 0..lanes {
    every seat in 0..seat_count {
      has_seat(waiting[k], seat)
        == (has_seat((old waiting)[k], seat) and (result[k] == 0 or seat != seats[k]))
    }
  }

  var served = [u32(0); lanes]
  for k in 0..lanes {
    served[k] = if hold.is_free(k, hour) { waiting[k] & seat_bit(seats[k]) } else { 0 }
  }

  for k in 0..lanes { waiting[k] ^= served[k] }
  served
}
