// A response with exactly the answers of ../response, for a group of batches.
//
// That goes through the skimmers, and searches the tanks for each. This goes through the tanks once
// an hour, and in each lane gives the tank to the first skimmer that's still waiting. So the lanes
// of a step share a tank, but may each have another skimmer.
import masks
import ../aging { Conditions }
import ../equipment { Hours, Liters, Tank, max_liters }
import ../rows { Counts, Floats, Picks, lanes, picked, zero_floats }
import ./guest { Guest }
import ./hauls { Hauls, Step, max_steps }
import ./hold { Berth, Hold }
import ./lineup { Bench, Fleet, Lineup, Seat, SeatRow, Seats, first_seats, seat_bit, seat_count }
import ./patch { Patch, weather_for_hour }
import ./quick_math { lesser, thousandth }

// The most batches in a group. They take their steps in turn, so that the steps overlap.
pub const group_size = 16

// The size that cuts these batches into the fewest groups, as evenly as it can.
pub fn even_group_size(batch_count: Size) -> Size {
  batch_count.ceil_div(batch_count.ceil_div(group_size))
}

type BatchIndex = i32 where 0 <= it < group_size

// A batch that has skimmers waiting, and the berth that it has reached.
data Turn { batch: BatchIndex = 0, berth: Size = 0 }

pub type Operation {
  pub readonly patches: List<Patch>,
  holds: List<Hold> = [],  // every batch's first tank, then every batch's second, and so on
  // The rest is scratch space.
  lineup: Lineup = Lineup.new(),
  bench: Bench = Bench.new(),
  berths: List<Berth> = [],
  tanks_checked: Size = 0,
  waiting: [Seats; group_size] = [[0; lanes]; group_size],
  turns: [Turn; group_size] = [Turn {}; group_size],
  turn_count: Size = 0,
  oil: [Floats; group_size] = [zero_floats; group_size],  // in liters, from one pass to the next
}

pub fn Operation.new(spilled: [Floats]) -> Operation {
  require spilled.size <= group_size

  Operation { patches: spilled.map(row => Patch.new(row)) }
}

// One batch of a new group, whose lane k is a copy of lane `picks[k]` of an old group's `batch`.
pub data Source { batch: Size, picks: Picks }

pub simd fn Operation.pick(self, sources: [Source]) -> Operation {
  require sources.size <= group_size

  var holds = List<Hold>()
  holds.reserve(@holds.size / @patches.size * sources.size)
  for tank in @holds.chunks(@patches.size) {
    for source in sources { holds.push(tank[source.batch].pick(source.picks)) }
  }

  Operation { patches: sources.map(source => @patches[source.batch].pick(source.picks)), holds }
}

pub fn Operation.weather(edit self, now: [Conditions]) { weather_for_hour(edit @patches, now) }

pub simd fn Operation.skim(edit self, fleet: Fleet, tanks: [Tank], hour: Hours, now: [Conditions]) {
  @lineup.choose(fleet, hour, @patches, now)
  for first in 0..@lineup.places.size by seat_count {
    @bench.seat(fleet, @lineup.places[first..].first_items(seat_count))
    @call_bench(tanks, hour, now)
    @queue_batches()
    while @turn_count > 0 {
      @step(tanks, hour, now, (_, waiting) => first_seats(waiting), (_, _, _) => {})
    }
  }
}

// The same, but it also adds up what each skimmer collects.
pub simd fn Operation.skim_into(
  edit self,
  fleet: Fleet,
  tanks: [Tank],
  hour: Hours,
  now: [Conditions],
  edit hauls: Hauls,
) {
  @lineup.choose(fleet, hour, @patches, now)
  for first in 0..@lineup.places.size by seat_count {
    @bench.seat(fleet, @lineup.places[first..].first_items(seat_count))
    @call_bench(tanks, hour, now)
    @queue_batches()
    while @turn_count > 0 {
      hauls.begin(@waiting)
      var step = 0
      while @turn_count > 0 and step < max_steps {
        @step(
          tanks,
          hour,
          now,
          (_, waiting) => first_seats(waiting),
          (batch, served, liters) => hauls.note(batch, Step(step), served, liters),
        )
        step += 1
      }

      hauls.settle(fleet, @lineup.places[first..], now, @waiting)
    }
  }
}

// The same as `skim`, but the fleet's last skimmer is a guest at these places, for each batch.
pub simd fn Operation.skim_with_guest(
  edit self,
  fleet: Fleet,
  tanks: [Tank],
  hour: Hours,
  now: [Conditions],
  guest_places: [Counts],
) {
  last_place = Size(fleet.members.size - 1)
  @lineup.choose(fleet, hour, @patches, now)
  if @lineup.places.last() != last_place { return @skim(fleet, tanks, hour, now) }
  other_count = @lineup.places.size - 1
  for first in 0..max(other_count, 1) by seat_count - 1 {
    end = min(first + seat_count - 1, other_count)
    seated = @lineup.places[first..end] + [last_place]
    guest = Guest.new(
      seated,
      least: if first == 0 { 0 } else { @lineup.places[first - 1] + 1 },
      most: if end == other_count { last_place } else { @lineup.places[end - 1] },
    )
    @bench.seat(fleet, seated)
    @call_bench(tanks, hour, now)
    for batch, places in guest_places { guest.leave_if_elsewhere(places, edit @waiting[batch]) }
    @queue_batches()
    while @turn_count > 0 {
      @step(
        tanks,
        hour,
        now,
        (batch, waiting) => guest.next_seats(guest_places[batch], waiting),
        (_, _, _) => {},
      )
    }
  }
}

// Finds the skimmers that can work, and the first tank that they might pump into.
inline fn Operation.call_bench(edit self, tanks: [Tank], hour: Hours, now: [Conditions]) {
  for batch, patch in @patches { @waiting[batch] = @bench.able(now[batch], patch.film) }
  @berths.clear()
  @tanks_checked = 0
  @add_berth(tanks, hour)
}

// Finds the next tank that's free in any lane. There may be far more tanks than are ever needed, so
// this is done a step at a time, and a tank gets its holds when it's first reached.
inline fn Operation.add_berth(edit self, tanks: [Tank], hour: Hours) {
  for at in @tanks_checked..tanks.size {
    @tanks_checked = at + 1
    first_hold = at * @patches.size
    if @holds.size == first_hold { @holds.grow_by(@patches.size, Hold.new(tanks[at])) }
    if tanks[at].arrives > hour { continue }
    if @holds.chunk(at, @patches.size).any(hold => hold.is_free_anywhere(hour)) {
      return @berths.push(Berth.new(tanks[at], first_hold, hour))
    }
  }
}

inline fn Operation.queue_batches(edit self) {
  var count = 0
  for batch in 0..@patches.size {
    @turns[count] = Turn { batch: BatchIndex(batch) }
    count += Int(is_anyone_waiting(@waiting[batch]))
  }

  @turn_count = if @berths.is_empty() { 0 } else { count }
}

inline fn is_anyone_waiting(waiting: Seats) -> Bool { masks.bitmask_x16(k => waiting[k] != 0) != 0 }

// Offers each batch in the queue a tank. `next_seats` says whose turn it is in each lane of a
// batch, and `note` is told who was served, and their liters.
inline fn Operation.step(
  edit self,
  tanks: [Tank],
  hour: Hours,
  now: [Conditions],
  next_seats: fn(Size, Seats) -> SeatRow,
  note: fn(Size, Seats, Floats),
) {
  // A batch moves on by at most one berth, so this stays ahead of them all.
  @add_berth(tanks, hour)
  edit turns = @turns[..@turn_count]
  for edit turn in turns {
    batch = Int(turn.batch)
    berth = @berths[turn.berth]
    edit waiting = @waiting[batch]
    edit hold = @holds[berth.first_hold + batch]
    seats = next_seats(batch, waiting)
    (offered, oil_share) = @bench.offers(seats, now[batch], @patches[batch])
    var served = [u32(0); lanes]
    for k in 0..lanes {
      is_served = (waiting[k] != 0) & hold.is_free(k, hour)
      served[k] = if is_served { seat_bit(seats[k]) } else { 0 }
    }

    poured = hold.fill(berth, hour, waiting, offered)
    for k in 0..lanes { waiting[k] ^= served[k] }
    var liters = zero_floats
    for k in 0..lanes {
      liters[k] = F32(poured[k])
      @oil[batch][k] = liters[k] * oil_share[k]
    }

    note(batch, served, liters)

    // If a skimmer found nothing to pump, its tank has to be offered to the next.
    turn.berth += Int(masks.bitmask_x16(k => (served[k] != 0) & (poured[k] == 0)) == 0)
  }

  // The rest of the step is a pass of its own, so that the processor can overlap the batches.
  var kept = 0
  for at in 0..turns.size {
    turn = turns[at]
    batch = Int(turn.batch)
    var oil = zero_floats
    for k in 0..lanes { oil[k] = thousandth(@oil[batch][k]) }
    @patches[batch].recover(oil)
    turns[kept] = turn
    kept += Int((turn.berth < @berths.size) & is_anyone_waiting(@waiting[batch]))
  }

  @turn_count = kept
}
