// A response with exactly the answers of ../response, for a group of batches.
//
// That goes through the skimmers, and searches the tanks for each. This goes through the tanks once
// an hour, and in each lane gives the tank to the first skimmer that's still waiting. So the lanes
// of a step share a tank, but may each have another skimmer.
import masks
import ../aging { Conditions }
import ../equipment { Hours, Liters, Tank, max_liters }
import ../rows { Counts, Floats, Picks, lanes, picked, zero_floats }
import ./hauls { Hauls }
import ./lineup { Bench, Fleet, Lineup, Seat, SeatRow, Seats, first_seats, seat_bit, seat_count }
import ./patch { Patch, weather_for_hour }
import ./quick_math { lesser, thousandth }

// The most batches in a group. They take their steps in turn, so that the steps overlap.
pub const group_size = 16

// The size that cuts these batches into the fewest groups, as evenly as it can.
pub fn even_group_size(batch_count: Size) -> Size {
  batch_count.ceil_div(batch_count.ceil_div(group_size))
}

// One tank, in one batch. It has room whenever it's free.
data Hold { room: [Liters; lanes], free_at: Counts }

// A tank that's free somewhere in this hour. If filling leaves it with `emptied_at` liters of room
// or less, it's emptied, and is free again at `back_at`.
data Berth { first_hold: Size, capacity: Liters, emptied_at: Liters, back_at: i32 }

// A batch that has skimmers waiting, and the berth that it has reached.
data Turn { batch: Size = 0, berth: Size = 0 }

// What the first pass of a step leaves for the second.
data Pour {
  liters: [Liters; lanes] = [0; lanes],
  oil_share: Floats = zero_floats,
  seats: SeatRow = [0; lanes],
}

pub type Operation {
  pub readonly patches: List<Patch>,
  holds: List<Hold>,  // every batch's first tank, then every batch's second, and so on
  // The rest is scratch space.
  lineup: Lineup = Lineup.new(),
  bench: Bench = Bench.new(),
  berths: List<Berth> = [],
  waiting: [Seats; group_size] = [[0; lanes]; group_size],
  turns: [Turn; group_size] = [Turn {}; group_size],
  pours: [Pour; group_size] = [Pour {}; group_size],
}

pub fn Operation.new(tanks: [Tank], spilled: [Floats]) -> Operation {
  require spilled.size <= group_size

  var holds = List<Hold>()
  for tank in tanks {
    holds.grow_by(spilled.size, Hold {
      room: [tank.capacity; lanes],
      free_at: [i32(tank.arrives); lanes],
    })
  }

  Operation { patches: spilled.map(row => Patch.new(row)), holds }
}

// One batch of a new group, whose lane k is a copy of lane `picks[k]` of an old group's `batch`.
pub data Source { batch: Size, picks: Picks }

pub simd fn Operation.pick(self, sources: [Source]) -> Operation {
  require sources.size <= group_size

  var holds = List<Hold>()
  holds.reserve(@holds.size / @patches.size * sources.size)
  for tank in @holds.chunks(@patches.size) {
    for source in sources {
      hold = tank[source.batch]
      holds.push(Hold {
        room: picked(hold.room, source.picks),
        free_at: picked(hold.free_at, source.picks),
      })
    }
  }

  Operation { patches: sources.map(source => @patches[source.batch].pick(source.picks)), holds }
}

pub fn Operation.weather(edit self, now: [Conditions]) { weather_for_hour(edit @patches, now) }

pub simd fn Operation.skim(edit self, fleet: Fleet, tanks: [Tank], hour: Hours, now: [Conditions]) {
  @lineup.choose(fleet, hour, @patches, now)
  for first in 0..@lineup.places.size by seat_count {
    @bench.seat(fleet, @lineup.places[first..].first_items(seat_count))
    @call_bench(tanks, hour, now)
    @work_bench(hour, now, (_, waiting) => first_seats(waiting), (_, _, _) => {})
  }
}

// The same, but it also adds up what each skimmer collects.
pub simd fn Operation.skim_into(
  edit self,
  fleet: Fleet,
  tanks: [Tank],
  hour: Hours,
  now: [Conditions],
  edit hauls: Hauls,
) {
  @lineup.choose(fleet, hour, @patches, now)
  for first in 0..@lineup.places.size by seat_count {
    @bench.seat(fleet, @lineup.places[first..].first_items(seat_count))
    @call_bench(tanks, hour, now)
    hauls.expect_seats(@waiting)
    @work_bench(
      hour,
      now,
      (_, waiting) => first_seats(waiting),
      (batch, seats, liters) => hauls.note(batch, seats, liters),
    )
    hauls.settle(fleet, @lineup.places[first..], now)
  }
}

// The fleet's last skimmer is a guest, who has another place in each lane: it goes just before the
// skimmer at `guest_places[batch][k]`. At its own place it goes last, and beyond that it's not
// sent.
pub simd fn Operation.skim_with_guest(
  edit self,
  fleet: Fleet,
  tanks: [Tank],
  hour: Hours,
  now: [Conditions],
  guest_places: [Counts],
) {
  guest = fleet.members.size - 1
  @lineup.choose(fleet, hour, @patches, now)
  if @lineup.places.last() != guest { return @skim(fleet, tanks, hour, now) }

  // The guest has the last seat of every bench, but in each lane it waits on only one of them.
  other_count = @lineup.places.size - 1
  var least_place: i32 = 0
  for first in 0..max(other_count, 1) by seat_count - 1 {
    end = min(first + seat_count - 1, other_count)
    seated = @lineup.places[first..end] + [Size(guest)]
    @bench.seat(fleet, seated)
    @call_bench(tanks, hour, now)

    guest_seat = Seat(end - first)
    guest_bit = seat_bit(guest_seat)
    most_place = i32(if end == other_count { guest } else { @lineup.places[end - 1] })
    for batch, places in guest_places {
      edit waiting = @waiting[batch]
      for k in 0..lanes {
        is_here = (least_place <= places[k]) & (places[k] <= most_place)
        waiting[k] = if is_here { waiting[k] } else { waiting[k] & ~guest_bit }
      }
    }

    var place_of = [i32(0); seat_count]
    for seat, place in seated { place_of[seat] = i32(place) }
    @work_bench(
      hour,
      now,
      (batch, waiting) => {
        var seats = first_seats(waiting)
        for k in 0..lanes {
          is_due =
            ((waiting[k] & guest_bit) != 0) & (guest_places[batch][k] <= place_of[Int(seats[k])])
          seats[k] = if is_due { guest_seat } else { seats[k] }
        }

        seats
      },
      (_, _, _) => {},
    )
    least_place = most_place + 1
  }
}

// Finds the skimmers that can work, and the tanks that they might pump into.
inline fn Operation.call_bench(edit self, tanks: [Tank], hour: Hours, now: [Conditions]) {
  for batch, patch in @patches { @waiting[batch] = @bench.able(now[batch], patch.film) }
  @find_berths(tanks, hour)
}

inline fn Operation.find_berths(edit self, tanks: [Tank], hour: Hours) {
  @berths.clear()
  for at, tank in tanks {
    first_hold = at * @patches.size
    holds = @holds[first_hold..first_hold + @patches.size]
    if tank.arrives > hour
        or not holds.any(hold => masks.bitmask_x16(k => hold.free_at[k] <= hour) != 0) {
      continue
    }

    @berths.push(Berth {
      first_hold,
      capacity: tank.capacity,
      emptied_at: if tank.turnaround == 0 { tank.capacity } else { 0 },
      back_at: if tank.turnaround is some(away) { i32(hour) + 1 + away } else { i32.max_value() },
    })
  }
}

// `next_seats` says whose turn it is in each lane of a batch, and `note` is told what they pump.
inline fn Operation.work_bench(
  edit self,
  hour: Hours,
  now: [Conditions],
  next_seats: fn(Size, Seats) -> SeatRow,
  note: fn(Size, SeatRow, [Liters; lanes]),
) {
  if @berths.is_empty() { return }
  var count = 0
  for batch in 0..@patches.size {
    @turns[count] = Turn { batch }
    count += Int(masks.bitmask_x16(k => @waiting[batch][k] != 0) != 0)
  }

  while count > 0 {
    var kept = 0
    for at in 0..count {
      Turn { batch, berth } = @turns[at]
      seats = next_seats(batch, @waiting[batch])
      needs_retry = pour(
        @bench,
        seats,
        @berths[berth],
        hour,
        now[batch],
        @patches[batch],
        edit @waiting[batch],
        edit @holds[@berths[berth].first_hold + batch],
        edit @pours[at],
      )
      @turns[at].berth = berth + Int(not needs_retry)
    }

    for at in 0..count {
      turn = @turns[at]
      edit patch = @patches[turn.batch]
      var oil = zero_floats
      for k in 0..lanes {
        oil[k] = thousandth(F32(@pours[at].liters[k]) * @pours[at].oil_share[k])
      }

      patch.recover(oil)
      patch.measure_film()
      note(turn.batch, @pours[at].seats, @pours[at].liters)
      @turns[kept] = turn
      kept += Int(
        (turn.berth < @berths.size) & (masks.bitmask_x16(k => @waiting[turn.batch][k] != 0) != 0)
      )
    }

    count = kept
  }
}

// In each lane where the tank is free, the first skimmer that's waiting pumps into it. Returns true
// if one found nothing to pump, so that the tank has to be offered to the next.
inline fn pour(
  bench: Bench,
  seats: SeatRow,
  berth: Berth,
  hour: Hours,
  now: Conditions,
  patch: Patch,
  edit waiting: Seats,
  edit hold: Hold,
  edit poured: Pour,
) -> Bool {
  var missed: u32 = 0
  for k in 0..lanes {
    seat = Int(seats[k])
    is_tried = (waiting[k] != 0) & (hold.free_at[k] <= hour)
    film = patch.film[k]
    oil = lesser(bench.hourly_sweep[seat] * film, (film - bench.min_film[seat]) * patch.area[k])
    oil_share = bench.efficiency[seat] * (1.0 - now.water[k])
    offered = i32((1000.0 * oil / oil_share).to_int_clamped(0, max_liters))
    liters = if is_tried {
      min(offered, min(i32(bench.hourly_liters[seat]), i32(hold.room[k])))
    } else {
      0
    }

    room = hold.room[k] - liters
    is_used = liters != 0
    is_emptied = is_used & (room <= berth.emptied_at)
    hold.room[k] = if is_emptied { berth.capacity } else { room }
    hold.free_at[k] = if is_emptied {
      berth.back_at
    } else if is_used {
      hour + 1
    } else {
      hold.free_at[k]
    }

    waiting[k] = if is_tried { waiting[k] ^ seat_bit(seats[k]) } else { waiting[k] }
    poured.seats[k] = seats[k]
    poured.liters[k] = liters
    poured.oil_share[k] = oil_share
    missed |= if is_tried & (not is_used) { u32(1) << k } else { 0 }
  }

  missed != 0
}
