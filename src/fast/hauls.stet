// What each skimmer has collected in each lane of a group.
//
// The lanes of a step may each have another skimmer. So their liters are sorted into a row for each
// seat, a lane at a time, and once a bench has worked, each row is added to its skimmer's total.
import ../aging { Conditions }
import ../collected { Collected }
import ../equipment { Liters }
import ../rows { Floats, lanes, zero_floats }
import ./lineup { Fleet, SeatRow, Seats, seat_count }
import ./quick_math { thousandth }

pub type Hauls {
  totals: List<Collected>,  // the first skimmer's in every batch, then the second's, and so on
  batches: List<Sorted>,
}

// The last row takes the lanes that pumped nothing. `seats` has every seat that may have pumped.
data Sorted {
  liters: [Liters; (seat_count + 1) * lanes] = [0; (seat_count + 1) * lanes],
  seats: u32 = 0,
}

type Spot = i32 where 0 <= it <= seat_count * lanes

pub fn Hauls.new(fleet: Fleet, batch_count: Size) -> Hauls {
  Hauls {
    totals: List.filled(fleet.members.size * batch_count, Collected {}),
    batches: List.filled(batch_count, Sorted {}),
  }
}

// The totals of the skimmer at that place in the order, for each batch.
pub fn Hauls.at(self, place: Size) -> [Collected] { @totals.chunk(place, @batches.size) }

// Call this before a bench works, with who's waiting in each batch.
pub inline fn Hauls.expect_seats(edit self, waiting: [Seats]) {
  for batch, edit sorted in @batches {
    var seats: u32 = 0
    for k in 0..lanes { seats |= waiting[batch][k] }
    sorted.seats = seats
  }
}

pub inline fn Hauls.note(edit self, batch: Size, seats: SeatRow, liters: [Liters; lanes]) {
  var rows: [Spot; lanes] = [0; lanes]
  for k in 0..lanes {
    rows[k] = (if liters[k] != 0 { i32(seats[k]) } else { seat_count }) * lanes
  }

  edit sorted = @batches[batch].liters
  for k in 0..lanes { sorted[Int(rows[k]) + k] = liters[k] }
}

// `places` says who has each seat.
pub inline fn Hauls.settle(edit self, fleet: Fleet, places: [Size], now: [Conditions]) {
  batch_count = @batches.size
  for batch, edit sorted in @batches {
    var seats = sorted.seats
    while seats != 0 {
      seat = 31 - seats.trailing_zeros()
      seats &= seats - 1
      place = places[seat]
      efficiency = fleet.members[place].efficiency
      var liters = zero_floats, oil = zero_floats
      for k in 0..lanes {
        liters[k] = F32(sorted.liters[seat * lanes + k])
        oil[k] = thousandth(liters[k] * (efficiency * (1.0 - now[batch].water[k])))
      }

      for k in 0..lanes { sorted.liters[seat * lanes + k] = 0 }
      collect(edit @totals[place * batch_count + batch], oil, liters)
    }
  }
}

pub inline fn collect(edit total: Collected, oil: Floats, liters: Floats) {
  for k in 0..lanes {
    total.oil[k] += F64(oil[k])
    total.liquid[k] += F64(thousandth(liters[k]))
  }
}
