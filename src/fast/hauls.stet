// What each skimmer has collected in each lane of a group.
//
// The lanes of a step may each have another skimmer. So their liters are sorted into a row for each
// seat, a lane at a time, and once a bench has worked, each row is added to its skimmer's total.
import ../aging { Conditions }
import ../collected { Collected }
import ../equipment { Liters }
import ../rows { Floats, lanes, zero_floats }
import ./lineup { Fleet, Seats, seat_count }
import ./quick_math { thousandth }

// Where a seat's row begins. There's an extra row for the lanes in which nobody is waiting.
pub type RowStart = i32 where 0 <= it <= seat_count * lanes

pub type Hauls {
  totals: List<Collected>,  // the first skimmer's in every batch, then the second's, and so on
  by_seat: List<[Liters; (seat_count + 1) * lanes]>,  // for each batch
}

pub fn Hauls.new(fleet: Fleet, batch_count: Size) -> Hauls {
  Hauls {
    totals: List.filled(fleet.members.size * batch_count, Collected {}),
    by_seat: List.filled(batch_count, [0; (seat_count + 1) * lanes]),
  }
}

// The totals of the skimmer at that place in the order, for each batch.
pub fn Hauls.at(self, place: Size) -> [Collected] { @totals.chunk(place, @by_seat.size) }

// A lane may note 0 for a skimmer that's still waiting, and later what it pumps.
pub inline fn Hauls.note(edit self, batch: Size, rows: [RowStart; lanes], liters: [Liters; lanes]) {
  edit by_seat = @by_seat[batch]
  for k in 0..lanes { by_seat[Int(rows[k]) + k] = liters[k] }
}

// `places` says who has each seat, and `able` has every seat that was noted.
pub inline fn Hauls.settle(
  edit self,
  fleet: Fleet,
  places: [Size],
  batch: Size,
  able: Seats,
  now: Conditions,
) {
  var seats: u32 = 0
  for k in 0..lanes { seats |= able[k] }
  batch_count = @by_seat.size
  edit by_seat = @by_seat[batch]
  while seats != 0 {
    seat = 31 - seats.trailing_zeros()
    seats &= seats - 1
    place = places[seat]
    efficiency = fleet.members[place].efficiency
    var liters = zero_floats, oil = zero_floats
    for k in 0..lanes {
      liters[k] = F32(by_seat[seat * lanes + k])
      oil[k] = thousandth(liters[k] * (efficiency * (1.0 - now.water[k])))
    }

    for k in 0..lanes { by_seat[seat * lanes + k] = 0 }
    collect(edit @totals[place * batch_count + batch], oil, liters)
  }
}

pub inline fn collect(edit total: Collected, oil: Floats, liters: Floats) {
  for k in 0..lanes {
    total.oil[k] += F64(oil[k])
    total.liquid[k] += F64(thousandth(liters[k]))
  }
}
