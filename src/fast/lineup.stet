// Which skimmers might work in an hour, in tables that each lane can look up by itself.
import masks
import ../aging { Conditions }
import ../equipment { Hours, Limits, Liters, Skimmer, max_liters }
import ../rows { Counts, Floats, lanes, zero_counts, zero_floats }
import ../skimming { hourly_tow, suits_oil, suits_sea }
import ./patch { Patch }
import ./quick_math { greater, lesser }

// With AVX-512, one instruction looks up a row in a table of this size.
pub const seat_count = 32

// A set of seats in each lane. Seat 0 is the top bit, so the leading zeros give the first seat.
pub type Seats = [u32; lanes]

pub type Seat = i32 where 0 <= it < seat_count
pub type SeatRow = [Seat; lanes]

pub inline fn seat_bit(seat: Seat) -> u32 { u32(0x8000_0000) >> Int(seat) }

// A lane with no seats gives seat 0.
pub inline fn first_seats(seats: Seats) -> SeatRow {
  var first: SeatRow = [0; lanes]
  for k in 0..lanes { first[k] = Seat(seats[k].leading_zeros() % seat_count) }
  first
}

// `class` numbers its limits, so that they're tested once for all the skimmers that share them.
pub data Member {
  skimmer: Size,
  class: Size,
  arrives: Hours,
  hourly_sweep: F32,  // m2
  min_film: F32,
  efficiency: F32,
  hourly_liters: Liters,
}

// The skimmers that are sent out, in dispatch order.
pub type Fleet {
  pub readonly members: List<Member>,
  pub readonly classes: List<Limits>,
  pub readonly skimmers: ProofOnly<List<Skimmer>>,  // the scenario's
}
  claim every member in @members {
    member.class < @classes.size and is_true_copy(member, @classes[member.class], @skimmers)
  }

  // No skimmer is sent twice.
  claim every later in 0..@members.size {
    every earlier in 0..later { @members[earlier].skimmer != @members[later].skimmer }
  }

pub spec fn is_true_copy(member: Member, limits: Limits, skimmers: [Skimmer]) -> Bool {
  if member.skimmer >= skimmers.size { return false }
  skimmer = skimmers[member.skimmer]
  limits == skimmer.limits
    and member.arrives == skimmer.arrives
    and member.hourly_liters == skimmer.hourly_liters
    and identical(member.min_film, skimmer.limits.min_film)
    and identical(member.efficiency, skimmer.efficiency)
}

pub fn Fleet.new(skimmers: [Skimmer], order: [Size]) -> Fleet {
  require every later in 0..order.size {
    every earlier in 0..later { order[earlier] != order[later] }
  }

  claim identical(result.skimmers, skimmers)
  claim result.members.size == order.size
  claim every place, member in result.members { member.skimmer == order[place] }

  var classes = List<Limits>(), members = List<Member>()
  members.reserve(order.size)
  for place, at in order {
    invariant members.size == place
    invariant every earlier, member in members {
      member.skimmer == order[earlier]
        and member.class < classes.size
        and is_true_copy(member, classes[member.class], skimmers)
    }

    skimmer = skimmers[at]
    classes.push_unique(skimmer.limits)
    members.push(Member {
      skimmer: at,
      class: classes.find(skimmer.limits) else panic("it was just added"),
      arrives: skimmer.arrives,
      hourly_sweep: skimmer.swath * hourly_tow,
      min_film: skimmer.limits.min_film,
      efficiency: skimmer.efficiency,
      hourly_liters: skimmer.hourly_liters,
    })
  }

  Fleet { members, classes, skimmers: proof_only(skimmers) }
}

// Oil only thickens, apart from rounding in its last digits, which this more than covers.
const viscosity_margin: F32 = 1.01

// Says that nothing more will be collected, since the oil is too thick or the slick too thin for
// everyone. A film only gets thinner.
pub simd fn Fleet.is_done_with(self, patches: [Patch], now: [Conditions]) -> Bool {
  for batch, patch in patches {
    viscosity = now[batch].viscosity
    for limits in @classes {
      most = limits.max_viscosity * viscosity_margin
      if masks.bitmask_x16(k => (viscosity[k] <= most) & (patch.film[k] > limits.min_film)) != 0 {
        return false
      }
    }
  }

  true
}

pub inline fn can_work(limits: Limits, viscosity: F32, waves: F32, film: F32) -> Bool {
  suits_oil(limits, viscosity, film) & suits_sea(limits, waves)
}

// The places in the order of every skimmer that can work in this hour, and perhaps of some others.
pub type Lineup {
  pub readonly places: List<Size> = [],
  pub readonly is_possible: List<Bool> = [],  // for each class
}

pub spec fn is_rising(numbers: [Size]) -> Bool {
  every later in 0..numbers.size {
    every earlier in 0..later { numbers[earlier] < numbers[later] }
  }
}

pub spec fn has_arrived(fleet: Fleet, place: Int, hour: Int) -> Bool {
  0 <= place < fleet.members.size and fleet.members[place].arrives <= hour
}

pub simd fn Lineup.choose(
  edit self,
  fleet: Fleet,
  hour: Hours,
  patches: [Patch],
  now: [Conditions],
) {
  require patches.size == now.size
  claim is_rising(@places) and every place in @places { has_arrived(fleet, place, hour) }

  // The kindest conditions that each lane has in any batch.
  var viscosity = [F32.infinity(); lanes], waves = [F32.infinity(); lanes], film = [F32(0); lanes]
  for at, patch in patches {
    for k in 0..lanes {
      viscosity[k] = lesser(viscosity[k], now[at].viscosity[k])
      waves[k] = lesser(waves[k], now[at].waves[k])
      film[k] = greater(film[k], patch.film[k])
    }
  }

  @is_possible.clear()
  for limits in fleet.classes {
    @is_possible.push(
      masks.bitmask_x16(k => can_work(limits, viscosity[k], waves[k], film[k])) != 0
    )
  }

  @places.grow_to(fleet.members.size, 0)
  var count = 0
  for place, member in fleet.members {
    invariant count <= place and is_rising(@places[..count])
    invariant every at in 0..count {
      @places[at] < place and has_arrived(fleet, @places[at], hour)
    }

    @places[count] = place
    count += Int(@is_possible[member.class] & (member.arrives <= hour))
  }

  @places.truncate(count)
}

// Up to `seat_count` skimmers of a lineup. A larger lineup works a bench at a time.
pub type Bench {
  hourly_sweep: [F32; seat_count] = [0.0; seat_count],
  min_film: [F32; seat_count] = [0.0; seat_count],
  efficiency: [F32; seat_count] = [1.0; seat_count],
  hourly_liters: [u32; seat_count] = [0; seat_count],  // a table of Liters is slower
  seats_by_class: List<u32> = [],
  classes: List<(Limits, u32)> = [],  // those that have a seat
}

pub fn Bench.seat(edit self, fleet: Fleet, places: [Size]) {
  require places.size <= seat_count

  @seats_by_class.clear()
  @seats_by_class.grow_to(fleet.classes.size, 0)
  for seat, place in places {
    member = fleet.members[place]
    @hourly_sweep[seat] = member.hourly_sweep
    @min_film[seat] = member.min_film
    @efficiency[seat] = member.efficiency
    @hourly_liters[seat] = u32(member.hourly_liters)
    @seats_by_class[member.class] |= seat_bit(Seat(seat))
  }

  @classes.clear()
  for class, seats in @seats_by_class {
    if seats != 0 { @classes.push((fleet.classes[class], seats)) }
  }
}

// The seats whose limits suit each lane.
pub inline fn Bench.able(self, now: Conditions, film: Floats) -> Seats {
  var able = [u32(0); lanes]
  for (limits, seats) in @classes {
    for k in 0..lanes {
      is_able = can_work(limits, now.viscosity[k], now.waves[k], film[k])
      able[k] = if is_able { able[k] | seats } else { able[k] }
    }
  }

  able
}

// The liters that the skimmer in each lane's seat would pump, given room, and their share of oil.
pub inline fn Bench.offers(
  self,
  seats: SeatRow,
  now: Conditions,
  patch: Patch,
) -> ([Liters; lanes], Floats) {
  claim every k in 0..lanes { result.0[k] <= @hourly_liters[Int(seats[k])] }

  var offered: [Liters; lanes] = [0; lanes], oil_share = zero_floats
  for k in 0..lanes {
    seat = Int(seats[k])
    film = patch.film[k]
    oil = lesser(@hourly_sweep[seat] * film, (film - @min_film[seat]) * patch.area[k])
    oil_share[k] = @efficiency[seat] * (1.0 - now.water[k])
    liters = i32((1000.0 * oil / oil_share[k]).to_int_clamped(0, max_liters))
    offered[k] = Liters(min(u32(liters), @hourly_liters[seat]))
  }

  (offered, oil_share)
}

pub fn Lineup.new() -> Lineup { Lineup {} }

pub fn Bench.new() -> Bench { Bench {} }
