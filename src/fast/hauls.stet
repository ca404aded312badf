// What each skimmer has collected in each lane of a group.
//
// The lanes of a step may each have another skimmer, so a step's liters are only noted. In a lane,
// the first skimmer that was waiting got the first step that had a tank, the second got the second,
// and so on. From that, a row is put together afterward for each skimmer.
part hauls_proofs

import ../aging { Conditions }
import ../collected { Collected }
import ../history { History, Journal }
import ../rows { Counts, Floats, lanes, zero_floats }
import ./bench { Bench }
import ./fleet { Fleet }
import ./lineup { is_rising }
import ./quick_math { thousandth }
import ./seats {
  Seat, SeatRow, Seats, has_seat, is_first_seat, leading_zeros_give_first_seat, seat_bit,
  seat_count, single_seat,
}
import ./serving { has_hauled, has_served }
import ./totals { collect, collecting_is_exact, haul_of, oil_in, stays_exact, total_in }

// The most steps that can be noted before they're settled.
pub const max_steps = seat_count

pub type Step = Int where 0 <= it < max_steps

// A set of steps is kept just as a set of seats is, so that the lemmas in ./seats serve for both.
// That's why there are as many steps as seats.
inline fn step_bit(step: Step) -> u32 { seat_bit(Seat(step)) }

spec fn has_step(steps: u32, step: Int) -> Bool { has_seat(steps, step) }

// One batch's steps. `taken` has the steps in which a lane's next skimmer had its turn, with the
// first as the top bit.
pub type Notes {
  waited: Seats = [0; lanes],
  taken: [u32; lanes] = [0; lanes],
  liters: [[Floats; 8]; max_steps / 8] = [[zero_floats; 8]; max_steps / 8],
  last_step: Step = 0,
  totals: List<Collected>,                                // in dispatch order
  tabs: ProofOnly<List<Tab>> = proof_only(blank_tabs()),  // for each lane
}
  claim @tabs.size == lanes

pub type Hauls { pub readonly batches: List<Notes> }

// Each skimmer's totals are the sums of its jobs in the journals.
pub spec fn Hauls.are_counted(self, fleet: Fleet, journals: [Journal]) -> Bool {
  @batches.size == journals.size
    and every batch, notes in @batches { notes.is_counted(fleet, journals[batch]) }
}

pub spec fn Notes.is_counted(self, fleet: Fleet, journal: Journal) -> Bool {
  opaque
  @totals.size == fleet.members.size and every place, member in fleet.members {
    every k in 0..lanes {
      total_in(@totals[place], k).is_exactly(haul_of(journal.histories[k], member.skimmer))
    }
  }
}

// They will be once it's settled. It has only steps below `end`, and `places` says who has each
// seat.
pub spec fn Notes.is_noting(
  self,
  fleet: Fleet,
  places: [Size],
  journal: Journal,
  now: Conditions,
  waiting: Seats,
  end: Int,
) -> Bool {
  opaque
  every k in 0..lanes {
    is_in_order(self, k, waiting[k], end)
      and is_owed(@totals, k, @tabs[k].poured, fleet, places, journal.histories[k], now.water[k])
  }
}

pub fn Hauls.new(fleet: Fleet, batch_count: Size) -> Hauls {
  claim result.batches.size == batch_count
  claim every notes in result.batches {
    every journal: Journal { journal.hours.size > 0 or notes.is_counted(fleet, journal) }
  }

  Hauls {
    batches: List.filled_by(batch_count, _ => Notes {
      totals: List.filled(fleet.members.size, Collected {}),
    }),
  }
}

pub inline fn Hauls.empty() -> Hauls { Hauls { batches: [] } }

// What the skimmer at that place in the order has collected.
pub inline fn Hauls.at(self, batch: Size, place: Size) -> read Collected {
  @batches[batch].totals[place]
}

// Call this before the first step, with who's waiting in each batch.
pub inline fn Hauls.begin(edit self, waiting: [Seats]) {
  claim @batches.size == old @batches.size and every batch, notes in @batches {
    batch < waiting.size and has_begun((old @batches)[batch], notes, waiting[batch])
  }

  for batch, edit notes in @batches {
    notes.waited = waiting[batch]
    notes.taken = [0; lanes]
    notes.last_step = 0
    notes.tabs = proof_only(blank_tabs())
  }
}

// `served` is the seat that had its turn in each lane, if any, and `seats` is its number.
pub inline fn Hauls.note(
  edit self,
  batch: Size,
  step: Step,
  served: Seats,
  seats: ProofOnly<SeatRow>,
  liters: Counts,
) {
  claim batch < @batches.size == old @batches.size
    and has_noted((old @batches)[batch], @batches[batch], step, served, seats, liters)
  claim every other, notes in @batches { other == batch or identical(notes, (old @batches)[other]) }

  edit notes = @batches[batch]
  for k in 0..lanes {
    notes.taken[k] = if served[k] != 0 { notes.taken[k] | step_bit(step) } else { notes.taken[k] }
  }

  var row = zero_floats
  for k in 0..lanes { row[k] = F32(liters[k]) }
  notes.liters[step / 8][step % 8] = row
  notes.last_step = step
  notes.tabs = proof_only(
    range_list(0, lanes).map(k => notes.tabs[k].after(served[k], seats[k], step, liters[k]))
  )
}

// Adds what was noted to the totals. `places` says who has each seat.
pub simd fn Hauls.settle(
  edit self,
  fleet: Fleet,
  places: [Size],
  now: [Conditions],
  waiting: [Seats],
  journals: ProofOnly<List<Journal>>,
) {
  proved require is_rising(places) and places.size <= seat_count
  proved require @batches.size == journals.size and every batch, notes in @batches {
    batch < now.size
      and batch < waiting.size
      and notes.is_noting(fleet, places, journals[batch], now[batch], waiting[batch], max_steps)
  }

  claim @are_counted(fleet, journals)

  for batch, edit notes in @batches {
    notes.settle(fleet, places, now[batch], waiting[batch], proof_only(journals[batch]))
  }
}

inline fn Notes.settle(
  edit self,
  fleet: Fleet,
  places: [Size],
  now: Conditions,
  waiting: Seats,
  journal: ProofOnly<Journal>,
) {
  proved require is_rising(places)
    and places.size <= seat_count
    and @is_noting(fleet, places, journal, now, waiting, max_steps)
  claim @is_counted(fleet, journal)

  spec noted = old self
  var served = [u32(0); lanes], any_served: u32 = 0
  for k in 0..lanes { served[k] = @waited[k] ^ waiting[k] }
  for k in 0..lanes {
    invariant every done in 0..k {
      every seat in 0..seat_count {
        has_seat(any_served, seat) or not has_seat(served[done], seat)
      }
    }

    any_served |= served[k]
  }

  var taken = copy @taken
  proof settling_begins(noted, fleet, places, journal, now, waiting, any_served)
  while any_served != 0 {
    invariant every k in 0..lanes { has_steps_left(noted, k, taken[k], any_served) }

    // The totals lack just the liters of the seats that are left.
    invariant are_left(@totals, noted, any_served, fleet, places, journal, now)

    spec (seats_left, steps_left, totals) = (any_served, taken, @totals)
    seat = Seat(any_served.leading_zeros())
    any_served ^= seat_bit(seat)
    steps = take_steps(seat, served, edit taken)
    place = places[Int(seat)]
    efficiency = fleet.members[place].efficiency
    liters = @liters_at(steps)
    proof leading_zeros_give_first_seat(seats_left)
    prove every k in 0..lanes {
      has_steps_left(noted, k, taken[k], any_served)
        and identical(liters[k], F32(noted.tabs[k].poured[seat]))
    } by {
      first_step_is_the_seats(
        noted,
        k,
        waiting[k],
        seats_left,
        seat,
        steps_left[k],
        taken[k],
        steps[k],
      )
    }

    var oil = zero_floats
    for k in 0..lanes {
      oil[k] = thousandth(liters[k] * (efficiency * (1.0 - now.water[k])))
    }

    collect(edit @totals[place], oil, liters)
    proof seat_is_settled(totals, @totals, noted, seats_left, seat, fleet, places, journal, now)
  }

  proof settling_ends(self, noted, fleet, places, journal, now)
}

// In the lanes where the seat was served, takes the first of the steps. The others get `max_steps`.
inline fn take_steps(seat: Seat, served: Seats, edit taken: [u32; lanes]) -> [u32; lanes] {
  claim every k in 0..lanes {
    has_taken_step(has_seat(served[k], seat), (old taken)[k], taken[k], result[k])
  }

  var steps = [u32(0); lanes]
  for k in 0..lanes {
    proof single_seat(served[k], seat)
    is_served = (served[k] & seat_bit(seat)) != 0
    steps[k] = if is_served { u32(taken[k].leading_zeros()) } else { max_steps }
    taken[k] = if is_served { taken[k] ^ step_bit(Step(steps[k] % max_steps)) } else { taken[k] }
  }

  steps
}

// Takes each lane from its own step, or 0 for `max_steps`. It's a tree of blends over each block of
// eight steps, which is much quicker than moving the lanes one at a time.
inline fn Notes.liters_at(self, steps: [u32; lanes]) -> Floats {
  claim every k in 0..lanes {
    identical(result[k], found_below(self, steps[k], k, @last_step / 8 + 1))
  }

  var liters = zero_floats
  for block, rows in @liters[..=@last_step / 8] {
    invariant every k in 0..lanes { identical(liters[k], found_below(self, steps[k], k, block)) }

    for k in 0..lanes {
      step = steps[k]
      a = if (step & 1) != 0 { rows[1][k] } else { rows[0][k] }
      b = if (step & 1) != 0 { rows[3][k] } else { rows[2][k] }
      c = if (step & 1) != 0 { rows[5][k] } else { rows[4][k] }
      d = if (step & 1) != 0 { rows[7][k] } else { rows[6][k] }
      low = if (step & 2) != 0 { b } else { a }
      high = if (step & 2) != 0 { d } else { c }
      found = if (step & 4) != 0 { high } else { low }
      liters[k] = if step / 8 == u32(block) { found } else { liters[k] }
    }
  }

  liters
}
