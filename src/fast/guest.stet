// A skimmer that has another place in the order in each lane. It's the fleet's last member, and at
// place p it goes just before member p. At its own place it goes last, and beyond that it's not
// sent.
import ../rows { Counts, lanes }
import ./seats { Seat, SeatRow, Seats, first_seats, has_seat, seat_bit, seat_count }

// The guest has the last seat of every bench, but waits on it only at places from `least` to
// `most`.
pub type Guest {
  pub readonly seat: Seat,
  pub readonly least: i32,
  pub readonly most: i32,
  place_of: [i32; seat_count],
}

// `seated` has the place of each seat's skimmer, ending with the guest's.
pub fn Guest.new(seated: [Size], least: Size, most: Size) -> Guest {
  claim result.seat == seated.size - 1 and result.least == least and result.most == most

  var place_of = [i32(0); seat_count]
  for seat, place in seated { place_of[seat] = i32(place) }
  Guest { seat: Seat(seated.size - 1), least: i32(least), most: i32(most), place_of }
}

pub spec fn Guest.waits_only_here(self, places: Counts, waiting: Seats) -> Bool {
  every k in 0..lanes {
    not has_seat(waiting[k], @seat) or @least <= places[k] <= @most
  }
}

pub inline fn Guest.leave_if_elsewhere(self, places: Counts, edit waiting: Seats) {
  claim @waits_only_here(places, waiting)
  claim every k in 0..lanes {
    every seat in 0..seat_count {
      has_seat((old waiting)[k], seat) or not has_seat(waiting[k], seat)
    }
  }

  for k in 0..lanes {
    is_here = (@least <= places[k]) & (places[k] <= @most)
    waiting[k] = if is_here { waiting[k] } else { waiting[k] & ~seat_bit(@seat) }
  }
}

pub inline fn Guest.next_seats(self, places: Counts, waiting: Seats) -> SeatRow {
  var seats = first_seats(waiting)
  for k in 0..lanes {
    is_due = ((waiting[k] & seat_bit(@seat)) != 0) & (places[k] <= @place_of[Int(seats[k])])
    seats[k] = if is_due { @seat } else { seats[k] }
  }

  seats
}
