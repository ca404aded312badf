// Why the steps that are noted go to the right skimmers. None of it is built.
part of hauls

// What really happened in one lane: the step and the liters of each seat, and the seat of each
// step.
spec data Tab { step_of: List<Int>, poured: List<i32>, seat_of: List<Int> }
  where step_of.size == seat_count and poured.size == seat_count and seat_of.size == max_steps

spec fn blank_tabs() -> [Tab] {
  zeros = range_list(0, seat_count).map(_ => 0)
  poured = range_list(0, seat_count).map(_ => i32(0))
  range_list(0, lanes).map(_ => Tab { step_of: zeros, poured, seat_of: zeros })
}

spec fn Tab.after(self, served: u32, seat: Seat, step: Step, liters: i32) -> Tab {
  if served == 0 { return self }
  Tab {
    step_of: @step_of.with_item_at(seat, step),
    poured: @poured.with_item_at(seat, liters),
    seat_of: @seat_of.with_item_at(step, seat),
  }
}

spec fn is_served(notes: Notes, k: Int, waiting: u32, seat: Int) -> Bool {
  0 <= k < lanes and has_seat(notes.waited[k], seat) and not has_seat(waiting, seat)
}

// What's noted for this step, if it's in one of the first `block_count` blocks.
spec fn found_below(notes: Notes, step: Int, k: Int, block_count: Int) -> F32 {
  require 0 <= k < lanes

  if 0 <= step < max_steps and step / 8 < block_count {
    notes.liters[step / 8][step % 8][k]
  } else {
    0.0
  }
}

// The seats that were served and the steps that were taken pair off, in the same order.
spec fn is_in_order(notes: Notes, k: Int, waiting: u32, end: Int) -> Bool {
  opaque

  require 0 <= k < lanes

  tab = notes.tabs[k]
  (every seat in 0..seat_count {
    has_seat(notes.waited[k], seat) or not has_seat(waiting, seat)
  })
    and (every seat, step in tab.step_of {
      if is_served(notes, k, waiting, seat) {
        has_step(notes.taken[k], step)
          and tab.seat_of[step] == seat
          and identical(notes.liters[step / 8][step % 8][k], F32(tab.poured[seat]))
      } else {
        tab.poured[seat] == 0
      }
    })
    and (every step, seat in tab.seat_of {
      if has_step(notes.taken[k], step) {
        step < end
          and step <= notes.last_step
          and is_served(notes, k, waiting, seat)
          and tab.step_of[seat] == step
      }
    })
    and every later in 0..seat_count {
      every earlier in 0..later {
        if is_served(notes, k, waiting, later) and has_seat(notes.waited[k], earlier) {
          not has_seat(waiting, earlier) and tab.step_of[earlier] < tab.step_of[later]
        }
      }
    }
}

// The totals will be exact once each seat's liters are added.
spec fn is_owed(
  totals: [Collected],
  k: Int,
  poured: [i32],
  fleet: Fleet,
  places: [Size],
  history: History,
  water: F32,
) -> Bool {
  opaque

  require 0 <= k < lanes

  totals.size == fleet.members.size
    and places.size <= poured.size
    and (every seat, place in places {
      place < totals.size
        and total_in(totals[place], k)
          .plus(poured[seat], oil_in(poured[seat], fleet.members[place].efficiency, water))
          .is_exactly(haul_of(history, fleet.members[place].skimmer))
    })
    and every place, member in fleet.members {
      places.has(place) or total_in(totals[place], k).is_exactly(haul_of(history, member.skimmer))
    }
}

pub spec fn has_begun(before: Notes, after: Notes, waiting: Seats) -> Bool {
  identical(after.totals, before.totals)
    and after.waited == waiting
    and (every k in 0..lanes { after.taken[k] == 0 })
    and after.tabs == blank_tabs()
}

pub proof fn noting_begins(
  before: Notes,
  after: Notes,
  fleet: Fleet,
  places: [Size],
  journal: Journal,
  now: Conditions,
  waiting: Seats,
) {
  require before.is_counted(fleet, journal), has_begun(before, after, waiting)
  require places.size <= seat_count and every place in places { place < fleet.members.size }
  claim after.is_noting(fleet, places, journal, now, waiting, 0)
}

pub proof fn noting_goes_on(
  notes: Notes,
  fleet: Fleet,
  places: [Size],
  journal: Journal,
  now: Conditions,
  waiting: Seats,
  end: Int,
  later_end: Int,
) {
  require notes.is_noting(fleet, places, journal, now, waiting, end), end <= later_end
  claim notes.is_noting(fleet, places, journal, now, waiting, later_end)
}

pub spec fn has_noted(
  before: Notes,
  after: Notes,
  step: Step,
  served: Seats,
  seats: SeatRow,
  liters: Counts,
) -> Bool {
  identical(after.totals, before.totals)
    and after.waited == before.waited
    and after.last_step == step
    and every k in 0..lanes {
      after.taken[k]
          == (if served[k] != 0 { before.taken[k] | step_bit(step) } else { before.taken[k] })
        and after.tabs[k] == before.tabs[k].after(served[k], seats[k], step, liters[k])
        and every other in 0..max_steps {
          identical(
            after.liters[other / 8][other % 8][k],
            if other == step { F32(liters[k]) } else { before.liters[other / 8][other % 8][k] },
          )
        }
    }
}

pub proof fn step_is_noted(
  before: Notes,
  after: Notes,
  fleet: Fleet,
  places: [Size],
  bench: Bench,
  now: Conditions,
  step: Step,
  journal: Journal,
  next: Journal,
  waited: Seats,
  waiting: Seats,
  seats: SeatRow,
  served: Seats,
  liters: Counts,
) {
  require before.is_noting(fleet, places, journal, now, waited, step),
    bench.has_seated(fleet, places)
  require every k in 0..lanes { is_first_seat(waited[k], seats[k]) }
  require has_served(waited, waiting, seats, served, liters),
    has_hauled(journal, next, bench, seats, liters, now)
  require has_noted(before, after, step, served, seats, liters)
  claim after.is_noting(fleet, places, next, now, waiting, step + 1)

  prove every k in 0..lanes { is_in_order(after, k, waiting[k], step + 1) } by {
    order_is_kept(before, after, k, step, waited, waiting, seats, served, liters)
  }

  prove every k in 0..lanes {
    is_owed(after.totals, k, after.tabs[k].poured, fleet, places, next.histories[k], now.water[k])
  } by {
    prove is_in_order(before, k, waited[k], step)
    debt_is_kept(
      before.totals,
      k,
      before.tabs[k].poured,
      after.tabs[k].poured,
      fleet,
      places,
      bench,
      now,
      journal,
      next,
      seats,
      liters,
    )
  }
}

proof fn order_is_kept(
  before: Notes,
  after: Notes,
  k: Int,
  step: Step,
  waited: Seats,
  waiting: Seats,
  seats: SeatRow,
  served: Seats,
  liters: Counts,
) {
  require 0 <= k < lanes
    and is_in_order(before, k, waited[k], step)
    and is_first_seat(waited[k], seats[k])
  require has_served(waited, waiting, seats, served, liters),
    has_noted(before, after, step, served, seats, liters)
  claim is_in_order(after, k, waiting[k], step + 1)
}

proof fn debt_is_kept(
  totals: [Collected],
  k: Int,
  before: [i32],
  after: [i32],
  fleet: Fleet,
  places: [Size],
  bench: Bench,
  now: Conditions,
  journal: Journal,
  next: Journal,
  seats: SeatRow,
  liters: Counts,
) {
  require 0 <= k < lanes
    and is_owed(totals, k, before, fleet, places, journal.histories[k], now.water[k])
  require bench.has_seated(fleet, places), has_hauled(journal, next, bench, seats, liters, now)
  require 0 <= k < lanes
    and before.size == seat_count
    and after.size == seat_count
    and every seat in 0..seat_count {
      if seat == seats[k] and liters[k] != 0 {
        before[seat] == 0 and after[seat] == liters[k]
      } else {
        after[seat] == before[seat]
      }
    }

  claim is_owed(totals, k, after, fleet, places, next.histories[k], now.water[k])

  if liters[k] != 0 and seats[k] < places.size {
    spec member = fleet.members[places[seats[k]]]
    spec oil = oil_in(liters[k], member.efficiency, now.water[k])
    stays_exact(
      total_in(totals[places[seats[k]]], k),
      haul_of(journal.histories[k], member.skimmer),
      liters[k],
      oil,
    )
  }
}

// `steps` has the steps of the seats that are left to settle.
spec fn has_steps_left(notes: Notes, k: Int, steps: u32, seats: u32) -> Bool {
  opaque

  require 0 <= k < lanes

  every step, seat in notes.tabs[k].seat_of {
    has_step(steps, step) == (has_step(notes.taken[k], step) and has_seat(seats, seat))
  }
}

spec fn poured_left(notes: Notes, k: Int, seats: u32) -> [i32] {
  opaque

  require 0 <= k < lanes
  claim result.size == seat_count and every seat in 0..seat_count {
    result[seat] == if has_seat(seats, seat) { notes.tabs[k].poured[seat] } else { 0 }
  }

  range_list(0, seat_count)
    .map(seat => if has_seat(seats, seat) { notes.tabs[k].poured[seat] } else { i32(0) })
}

spec fn are_left(
  totals: [Collected],
  notes: Notes,
  seats: u32,
  fleet: Fleet,
  places: [Size],
  journal: Journal,
  now: Conditions,
) -> Bool {
  every k in 0..lanes {
    is_owed(
      totals,
      k,
      poured_left(notes, k, seats),
      fleet,
      places,
      journal.histories[k],
      now.water[k],
    )
  }
}

proof fn settling_begins(
  notes: Notes,
  fleet: Fleet,
  places: [Size],
  journal: Journal,
  now: Conditions,
  waiting: Seats,
  seats: u32,
) {
  require notes.is_noting(fleet, places, journal, now, waiting, max_steps)
  require every k in 0..lanes {
    every seat in 0..seat_count {
      has_seat(seats, seat) or not has_seat(notes.waited[k] ^ waiting[k], seat)
    }
  }

  claim every k in 0..lanes {
    is_in_order(notes, k, waiting[k], max_steps) and has_steps_left(notes, k, notes.taken[k], seats)
  }

  claim are_left(notes.totals, notes, seats, fleet, places, journal, now)

  prove every k in 0..lanes {
    every seat in 0..seat_count {
      has_seat(seats, seat) or not is_served(notes, k, waiting[k], seat)
    }
  }
}

spec fn has_taken_step(is_served: Bool, before: u32, after: u32, step: u32) -> Bool {
  if is_served {
    step == before.leading_zeros() and after == before ^ step_bit(Step(step % max_steps))
  } else {
    step == max_steps and after == before
  }
}

proof fn first_step_is_the_seats(
  notes: Notes,
  k: Int,
  waiting: u32,
  seats: u32,
  seat: Seat,
  before: u32,
  after: u32,
  step: u32,
) {
  require 0 <= k < lanes
    and is_in_order(notes, k, waiting, max_steps)
    and has_steps_left(notes, k, before, seats)
    and has_taken_step(has_seat(notes.waited[k] ^ waiting, seat), before, after, step)
  require seats != 0, is_first_seat(seats, seat)
  claim has_steps_left(notes, k, after, seats ^ seat_bit(seat))
  claim identical(
    found_below(notes, step, k, notes.last_step / 8 + 1),
    F32(notes.tabs[k].poured[seat]),
  )

  unfold is_in_order(notes, k, waiting, max_steps)
  unfold has_steps_left(notes, k, before, seats)
  leading_zeros_give_first_seat(before)
  prove has_seat(notes.waited[k] ^ waiting, seat) == is_served(notes, k, waiting, seat)

  if is_served(notes, k, waiting, seat) {
    prove has_step(before, step)
    prove every other in 0..max_steps {
      has_step(after, other) == (has_step(before, other) and other != step)
    }
  }
}

proof fn seat_is_settled(
  before: [Collected],
  after: [Collected],
  notes: Notes,
  seats: u32,
  seat: Seat,
  fleet: Fleet,
  places: [Size],
  journal: Journal,
  now: Conditions,
) {
  require are_left(before, notes, seats, fleet, places, journal, now),
    is_rising(places),
    has_seat(seats, seat)
  require after.size == before.size
    and seat < places.size
    and places[seat] < min(after.size, fleet.members.size)
    and (every place in 0..after.size {
      place == places[seat] or identical(after[place], before[place])
    })
    and every k in 0..lanes {
      identical(
        after[places[seat]].oil[k],
        before[places[seat]].oil[k] + F64(
          oil_in(notes.tabs[k].poured[seat], fleet.members[places[seat]].efficiency, now.water[k])
        ),
      )
        and identical(
          after[places[seat]].liquid[k],
          before[places[seat]].liquid[k] + F64(thousandth(F32(notes.tabs[k].poured[seat]))),
        )
    }

  claim are_left(after, notes, seats ^ seat_bit(seat), fleet, places, journal, now)

  spec place = places[seat]

  prove every k in 0..lanes {
    is_owed(
      after,
      k,
      poured_left(notes, k, seats ^ seat_bit(seat)),
      fleet,
      places,
      journal.histories[k],
      now.water[k],
    )
  } by {
    collecting_is_exact(
      total_in(before[place], k),
      total_in(after[place], k),
      haul_of(journal.histories[k], fleet.members[place].skimmer),
      notes.tabs[k].poured[seat],
      fleet.members[place].efficiency,
      now.water[k],
    )
  }
}

proof fn settling_ends(
  notes: Notes,
  noted: Notes,
  fleet: Fleet,
  places: [Size],
  journal: Journal,
  now: Conditions,
) {
  require are_left(notes.totals, noted, 0, fleet, places, journal, now)
  claim notes.is_counted(fleet, journal)

  prove is_owed(
    notes.totals,
    0,
    poured_left(noted, 0, 0),
    fleet,
    places,
    journal.histories[0],
    now.water[0],
  )
  prove every place, member in fleet.members {
    every k in 0..lanes {
      total_in(notes.totals[place], k).is_exactly(haul_of(journal.histories[k], member.skimmer))
    }
  } by {
    prove is_owed(
      notes.totals,
      k,
      poured_left(noted, k, 0),
      fleet,
      places,
      journal.histories[k],
      now.water[k],
    )
  }
}
