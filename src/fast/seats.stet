// Sets of a bench's seats, as the bits of a u32, so that each lane can have a set of its own.
import ../rows { lanes }

// With AVX-512, one instruction looks up a row in a table of this size.
pub const seat_count = 32

// A set of seats in each lane. Seat 0 is the top bit, so the leading zeros give the first seat.
pub type Seats = [u32; lanes]

pub type Seat = i32 where 0 <= it < seat_count
pub type SeatRow = [Seat; lanes]

pub inline fn seat_bit(seat: Seat) -> u32 { u32(0x8000_0000) >> Int(seat) }

pub spec fn has_seat(seats: u32, seat: Int) -> Bool {
  0 <= seat < seat_count and (seats >> (31 - seat)) & 1 == 1
}

pub proof fn single_seat(seats: u32, seat: Seat) {
  claim every other in 0..seat_count { has_seat(seat_bit(seat), other) == (other == seat) }
  claim seats & seat_bit(seat) == if has_seat(seats, seat) { seat_bit(seat) } else { 0 }
  claim seat_bit(seat) != 0
}

pub spec fn is_first_seat(seats: u32, first: Int) -> Bool {
  (seats == 0 or has_seat(seats, first)) and every seat in 0..first { not has_seat(seats, seat) }
}

pub proof fn leading_zeros_give_first_seat(seats: u32) {
  claim is_first_seat(seats, seats.leading_zeros())
  claim if seats == 0 {
    every seat in 0..seat_count { not has_seat(seats, seat) }
  }
}

// A lane with no seats gives seat 0.
pub inline fn first_seats(seats: Seats) -> SeatRow {
  claim every k in 0..lanes { is_first_seat(seats[k], result[k]) }

  var first: SeatRow = [0; lanes]
  for k in 0..lanes { first[k] = Seat(seats[k].leading_zeros() % seat_count) }

  first
}
