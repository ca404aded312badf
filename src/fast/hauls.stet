// What each skimmer has collected in each lane of a group.
//
// The lanes of a step may each have another skimmer, so a step's liters are only noted. In a lane,
// the first skimmer that was waiting got the first step that had a tank, the second got the second,
// and so on. From that, a row is put together afterward for each skimmer.
import ../aging { Conditions }
import ../collected { Collected }
import ../rows { Floats, lanes, zero_floats }
import ./lineup { Fleet, Seat, Seats, seat_bit }
import ./quick_math { thousandth }
import ./totals { collect }

// The most steps that can be noted before they're settled.
pub const max_steps = 32

pub type Step = Int where 0 <= it < max_steps

// One batch's steps. `taken` has the steps in which a lane's next skimmer had its turn, with the
// first as the top bit.
data Notes {
  waited: Seats = [0; lanes],
  taken: [u32; lanes] = [0; lanes],
  liters: [[Floats; 8]; max_steps / 8] = [[zero_floats; 8]; max_steps / 8],
  last_step: Step = 0,
  totals: List<Collected>,  // in dispatch order
}

pub type Hauls { batches: List<Notes> }

pub fn Hauls.new(fleet: Fleet, batch_count: Size) -> Hauls {
  Hauls {
    batches: List.filled_by(batch_count, _ => Notes {
      totals: List.filled(fleet.members.size, Collected {}),
    }),
  }
}

// What the skimmer at that place in the order has collected.
pub inline fn Hauls.at(self, batch: Size, place: Size) -> read Collected {
  @batches[batch].totals[place]
}

// Call this before the first step, with who's waiting in each batch.
pub inline fn Hauls.begin(edit self, waiting: [Seats]) {
  for batch, edit notes in @batches {
    notes.waited = waiting[batch]
    notes.taken = [0; lanes]
    notes.last_step = 0
  }
}

// `served` is the seat that had its turn in each lane, if any.
pub inline fn Hauls.note(edit self, batch: Size, step: Step, served: Seats, liters: Floats) {
  edit notes = @batches[batch]
  step_bit = u32(0x8000_0000) >> step
  for k in 0..lanes {
    notes.taken[k] = if served[k] != 0 { notes.taken[k] | step_bit } else { notes.taken[k] }
  }

  notes.liters[step / 8][step % 8] = liters
  notes.last_step = step
}

// Adds what was noted to the totals. `places` says who has each seat.
pub simd fn Hauls.settle(
  edit self,
  fleet: Fleet,
  places: [Size],
  now: [Conditions],
  waiting: [Seats],
) {
  for batch, edit notes in @batches {
    var served = [u32(0); lanes], any_served: u32 = 0
    for k in 0..lanes { served[k] = notes.waited[k] ^ waiting[batch][k] }
    for k in 0..lanes { any_served |= served[k] }
    var taken = copy notes.taken
    water = now[batch].water
    while any_served != 0 {
      seat = Seat(any_served.leading_zeros())
      any_served ^= seat_bit(seat)
      var steps = [u32(0); lanes]
      for k in 0..lanes {
        is_served = (served[k] & seat_bit(seat)) != 0
        steps[k] = if is_served { u32(taken[k].leading_zeros()) } else { max_steps }
        taken[k] = if is_served {
          taken[k] ^ (u32(0x8000_0000) >> Int(steps[k] % max_steps))
        } else {
          taken[k]
        }
      }

      place = places[Int(seat)]
      efficiency = fleet.members[place].efficiency
      liters = notes.liters_at(steps)
      var oil = zero_floats
      for k in 0..lanes {
        oil[k] = thousandth(liters[k] * (efficiency * (1.0 - water[k])))
      }

      collect(edit notes.totals[place], oil, liters)
    }
  }
}

// Takes each lane from its own step, or 0 for `max_steps`. It's a tree of blends over each block of
// eight steps, which is much quicker than moving the lanes one at a time.
inline fn Notes.liters_at(self, steps: [u32; lanes]) -> Floats {
  var liters = zero_floats
  for block, rows in @liters[..=@last_step / 8] {
    for k in 0..lanes {
      step = steps[k]
      a = if (step & 1) != 0 { rows[1][k] } else { rows[0][k] }
      b = if (step & 1) != 0 { rows[3][k] } else { rows[2][k] }
      c = if (step & 1) != 0 { rows[5][k] } else { rows[4][k] }
      d = if (step & 1) != 0 { rows[7][k] } else { rows[6][k] }
      low = if (step & 2) != 0 { b } else { a }
      high = if (step & 2) != 0 { d } else { c }
      found = if (step & 4) != 0 { high } else { low }
      liters[k] = if step / 8 == u32(block) { found } else { liters[k] }
    }
  }

  liters
}
