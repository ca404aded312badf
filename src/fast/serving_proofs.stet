// What a step needs and does, and its lemmas. None of it is built.
part of serving

// Everyone who's waiting has arrived, can work in this hour, and hasn't yet.
pub spec fn may_wait(
  journal: Journal,
  bench: Bench,
  waiting: Seats,
  hour: Int,
  now: Conditions,
) -> Bool {
  opaque
  journal.is_at(hour, now)
    and is_in_shift(journal.scenario, hour)
    and identical(bench.skimmers, journal.scenario.skimmers)
    and bench.are_able(waiting, now)
    and (every skimmer in bench.seated { bench.skimmers[skimmer].arrives <= hour })
    and every k in 0..lanes {
      every seat, skimmer in bench.seated {
        if has_seat(waiting[k], seat) { not journal.histories[k].has_worked(skimmer) }
      }
    }
}

// The skimmer hasn't worked in this hour, and isn't waiting to.
pub spec fn is_spare(journal: Journal, bench: Bench, waiting: Seats, k: Int, skimmer: Int) -> Bool {
  opaque

  require 0 <= k < lanes

  not journal.histories[k].has_worked(skimmer) and every seat, seated in bench.seated {
    if seated == skimmer { not has_seat(waiting[k], seat) }
  }
}

pub spec fn keeps_spares(
  bench: Bench,
  before: Journal,
  waited: Seats,
  after: Journal,
  waiting: Seats,
) -> Bool {
  every k in 0..lanes {
    every skimmer: Int {
      if is_spare(before, bench, waited, k, skimmer) { is_spare(after, bench, waiting, k, skimmer) }
    }
  }
}

// In each lane, either the proposed seat had its turn and stopped waiting, or nothing happened.
pub spec fn has_served(
  before: Seats,
  after: Seats,
  seats: SeatRow,
  served: Seats,
  liters: Counts,
) -> Bool {
  every k in 0..lanes {
    (if served[k] == 0 { liters[k] == 0 } else { has_seat(before[k], seats[k]) })
      and every seat in 0..seat_count {
        has_seat(after[k], seat)
          == (has_seat(before[k], seat) and (served[k] == 0 or seat != seats[k]))
      }
  }
}

// The liters went to the haul of the skimmer in each lane's seat, and to no other.
pub spec fn has_hauled(
  before: Journal,
  after: Journal,
  bench: Bench,
  seats: SeatRow,
  liters: Counts,
  now: Conditions,
) -> Bool {
  opaque
  every k in 0..lanes {
    every at, skimmer in bench.skimmers {
      identical(
        haul_of(after.histories[k], at),
        if bench.seated.get(seats[k]) == at {
          haul_of(before.histories[k], at)
            .plus(liters[k], oil_in(liters[k], skimmer.efficiency, now.water[k]))
        } else {
          haul_of(before.histories[k], at)
        },
      )
    }
  }
}

pub spec fn cubic_meters_in(liters: Floats) -> Floats {
  claim every k in 0..lanes { identical(result[k], thousandth(liters[k])) }

  var cubic_meters = zero_floats
  for k in 0..lanes { cubic_meters[k] = thousandth(liters[k]) }
  cubic_meters
}

spec fn jobs_for(bench: Bench, seats: SeatRow, tank: Int, hour: Int, liters: Counts) -> [Job] {
  range_list(0, lanes)
    .map(k => Job { hour, skimmer: bench.seated.get(seats[k]) else 0, tank, liters: liters[k] })
}

// Nobody has started waiting, and whoever pumped was waiting and has stopped.
spec fn took_turns(before: Seats, after: Seats, seats: SeatRow, liters: Counts) -> Bool {
  every k in 0..lanes {
    (every seat in 0..seat_count { has_seat(before[k], seat) or not has_seat(after[k], seat) })
      and (liters[k] == 0 or (has_seat(before[k], seats[k]) and not has_seat(after[k], seats[k])))
  }
}

proof fn served_jobs_are_allowed(
  journal: Journal,
  bench: Bench,
  before: Seats,
  after: Seats,
  seats: SeatRow,
  tank: Int,
  hour: Int,
  now: Conditions,
  patch: Patch,
  liters: Counts,
  oil_share: Floats,
  oil: Floats,
) {
  require patch.follows(journal),
    may_wait(journal, bench, before, hour, now),
    took_turns(before, after, seats, liters)
  require every k in 0..lanes {
    liters[k] >= 0
      and identical(oil[k], F32(liters[k]) * oil_share[k])
      and (seats[k] >= bench.seated.size
        or is_fair_offer(
          bench.skimmers[bench.seated[seats[k]]],
          liters[k],
          oil_share[k],
          now.water[k],
          patch.film[k],
        ))
  }

  spec jobs = jobs_for(bench, seats, tank, hour, liters)
  claim journal.allows(jobs, cubic_meters_in(oil))
    and has_hauled(
      journal,
      journal.after_jobs(jobs, cubic_meters_in(oil)),
      bench,
      seats,
      liters,
      now,
    )

  unfold may_wait(journal, bench, before, hour, now)
  prove every k in 0..lanes { liters[k] != 0 or is_no_oil(thousandth(oil[k])) } by {
    thousandth_of_nothing(oil[k])
  }

  prove every k in 0..lanes {
    liters[k] == 0 or journal.histories[k].allows(jobs[k], thousandth(oil[k]))
  } by {
    if liters[k] != 0 {
      prove has_seat(before[k], seats[k]) and seats[k] < bench.seated.size
      job_is_allowed(
        journal,
        patch.ledger,
        patch.part_volume,
        patch.area,
        now,
        k,
        jobs[k],
        thousandth(oil[k]),
      )
    }
  }

  prove journal.allows(jobs, cubic_meters_in(oil))
  spec next = journal.after_jobs(jobs, cubic_meters_in(oil))
  prove every k in 0..lanes {
    every at, skimmer in bench.skimmers {
      identical(
        haul_of(next.histories[k], at),
        if bench.seated.get(seats[k]) == at {
          haul_of(journal.histories[k], at)
            .plus(liters[k], oil_in(liters[k], skimmer.efficiency, now.water[k]))
        } else {
          haul_of(journal.histories[k], at)
        },
      )
    }
  } by {
    jobs_add_to_hauls(journal, jobs, cubic_meters_in(oil), k, at)
  }
}

proof fn nobody_is_served_twice(
  journal: Journal,
  bench: Bench,
  before: Seats,
  after: Seats,
  seats: SeatRow,
  tank: Int,
  hour: Int,
  now: Conditions,
  liters: Counts,
  oil: Floats,
) {
  spec jobs = jobs_for(bench, seats, tank, hour, liters)

  require may_wait(journal, bench, before, hour, now),
    took_turns(before, after, seats, liters),
    journal.allows(jobs, oil)

  spec next = journal.after_jobs(jobs, oil)
  claim may_wait(next, bench, after, hour, now)
    and keeps_spares(bench, journal, before, next, after)

  prove every k in 0..lanes {
    every seat, skimmer in bench.seated {
      if has_seat(after[k], seat) { not next.histories[k].has_worked(skimmer) }
    }
  }
}
