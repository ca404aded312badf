// Which skimmers might work in an hour, in tables that each lane can look up by itself.
import masks
import ../aging { Conditions }
import ../equipment { Hours, Limits, Liters, Skimmer, max_liters }
import ../rows { Counts, Floats, lanes, zero_counts, zero_floats }
import ../skimming { hourly_tow, suits_oil, suits_sea }
import ./patch { Patch }
import ./quick_math { greater, lesser }

// With AVX-512, one instruction looks up a row in a table of this size.
pub const seat_count = 32

// A set of seats in each lane. Seat 0 is the top bit, so the leading zeros give the first seat.
pub type Seats = [u32; lanes]

pub type Seat = i32 where 0 <= it < seat_count
pub type SeatRow = [Seat; lanes]

pub inline fn seat_bit(seat: Seat) -> u32 { u32(0x8000_0000) >> Int(seat) }

pub spec fn has_seat(seats: u32, seat: Int) -> Bool {
  0 <= seat < seat_count and (seats >> (31 - seat)) & 1 == 1
}

pub proof fn single_seat(seats: u32, seat: Seat) {
  claim every other in 0..seat_count { has_seat(seat_bit(seat), other) == (other == seat) }
  claim seats & seat_bit(seat) == if has_seat(seats, seat) { seat_bit(seat) } else { 0 }
  claim seat_bit(seat) != 0
}

pub spec fn is_first_seat(seats: u32, first: Int) -> Bool {
  (seats == 0 or has_seat(seats, first)) and every seat in 0..first { not has_seat(seats, seat) }
}

pub proof fn leading_zeros_give_first_seat(seats: u32) {
  claim is_first_seat(seats, seats.leading_zeros())
  claim if seats == 0 {
    every seat in 0..seat_count { not has_seat(seats, seat) }
  }
}

// A lane with no seats gives seat 0.
pub inline fn first_seats(seats: Seats) -> SeatRow {
  claim every k in 0..lanes { is_first_seat(seats[k], result[k]) }

  var first: SeatRow = [0; lanes]
  for k in 0..lanes { first[k] = Seat(seats[k].leading_zeros() % seat_count) }

  first
}

// `class` numbers its limits, so that they're tested once for all the skimmers that share them.
pub data Member {
  skimmer: Size,
  class: Size,
  arrives: Hours,
  hourly_sweep: F32,  // m2
  min_film: F32,
  efficiency: F32,
  hourly_liters: Liters,
}

// The skimmers that are sent out, in dispatch order.
pub type Fleet {
  pub readonly members: List<Member>,
  pub readonly classes: List<Limits>,
  pub readonly skimmers: ProofOnly<List<Skimmer>>,  // the scenario's
}
  claim every member in @members {
    member.class < @classes.size and is_true_copy(member, @classes[member.class], @skimmers)
  }

  // No skimmer is sent twice.
  claim every later in 0..@members.size {
    every earlier in 0..later { @members[earlier].skimmer != @members[later].skimmer }
  }

pub spec fn is_true_copy(member: Member, limits: Limits, skimmers: [Skimmer]) -> Bool {
  if member.skimmer >= skimmers.size { return false }
  skimmer = skimmers[member.skimmer]
  limits == skimmer.limits
    and member.arrives == skimmer.arrives
    and member.hourly_liters == skimmer.hourly_liters
    and identical(member.min_film, skimmer.limits.min_film)
    and identical(member.efficiency, skimmer.efficiency)
}

pub spec fn has_no_repeats(order: [Size]) -> Bool {
  every later in 0..order.size {
    every earlier in 0..later { order[earlier] != order[later] }
  }
}

pub fn Fleet.new(skimmers: [Skimmer], order: [Size]) -> Fleet {
  proved require has_no_repeats(order)

  claim identical(result.skimmers, skimmers)
  claim result.members.size == order.size
  claim every place, member in result.members { member.skimmer == order[place] }

  var classes = List<Limits>(), members = List<Member>()
  members.reserve(order.size)
  for at in order {
    skimmer = skimmers[at]
    classes.push_unique(skimmer.limits)
    members.push(Member {
      skimmer: at,
      class: classes.find(skimmer.limits) else panic("it was just added"),
      arrives: skimmer.arrives,
      hourly_sweep: skimmer.swath * hourly_tow,
      min_film: skimmer.limits.min_film,
      efficiency: skimmer.efficiency,
      hourly_liters: skimmer.hourly_liters,
    })
  }

  Fleet { members, classes, skimmers: proof_only(skimmers) }
}

// Oil only thickens, apart from rounding in its last digits, which this more than covers.
const viscosity_margin: F32 = 1.01

// Says that nothing more will be collected, since the oil is too thick or the slick too thin for
// everyone. A film only gets thinner.
pub simd fn Fleet.is_done_with(self, patches: [Patch], now: [Conditions]) -> Bool {
  for batch, patch in patches {
    viscosity = now[batch].viscosity
    for limits in @classes {
      most = limits.max_viscosity * viscosity_margin
      if masks.bitmask_x16(k => (viscosity[k] <= most) & (patch.film[k] > limits.min_film)) != 0 {
        return false
      }
    }
  }

  true
}

pub inline fn can_work(limits: Limits, viscosity: F32, waves: F32, film: F32) -> Bool {
  suits_oil(limits, viscosity, film) & suits_sea(limits, waves)
}

// The places in the order of every skimmer that can work in this hour, and perhaps of some others.
pub type Lineup {
  pub readonly places: List<Size> = [],
  pub readonly is_possible: List<Bool> = [],  // for each class
}

pub spec fn is_rising(numbers: [Size]) -> Bool {
  every later in 0..numbers.size {
    every earlier in 0..later { numbers[earlier] < numbers[later] }
  }
}

pub spec fn has_arrived(fleet: Fleet, place: Int, hour: Int) -> Bool {
  0 <= place < fleet.members.size and fleet.members[place].arrives <= hour
}

pub simd fn Lineup.choose(
  edit self,
  fleet: Fleet,
  hour: Hours,
  patches: [Patch],
  now: [Conditions],
) {
  require patches.size == now.size
  claim is_rising(@places) and every place in @places { has_arrived(fleet, place, hour) }

  // The kindest conditions that each lane has in any batch.
  var viscosity = [F32.infinity(); lanes], waves = [F32.infinity(); lanes], film = [F32(0); lanes]
  for at, patch in patches {
    for k in 0..lanes {
      viscosity[k] = lesser(viscosity[k], now[at].viscosity[k])
      waves[k] = lesser(waves[k], now[at].waves[k])
      film[k] = greater(film[k], patch.film[k])
    }
  }

  @is_possible.clear()
  for limits in fleet.classes {
    @is_possible.push(
      masks.bitmask_x16(k => can_work(limits, viscosity[k], waves[k], film[k])) != 0
    )
  }

  @places.grow_to(fleet.members.size, 0)
  var count = 0
  for place, member in fleet.members {
    invariant every at in 0..count {
      @places[at] < place and has_arrived(fleet, @places[at], hour)
    }

    @places[count] = place
    count += Int(@is_possible[member.class] & (member.arrives <= hour))
  }

  @places.truncate(count)
}

// Up to `seat_count` skimmers of a lineup. A larger lineup works a bench at a time.
pub type Bench {
  hourly_sweep: [F32; seat_count] = [0.0; seat_count],
  min_film: [F32; seat_count] = [0.0; seat_count],
  efficiency: [F32; seat_count] = [1.0; seat_count],
  hourly_liters: [u32; seat_count] = [0; seat_count],  // a table of Liters is slower
  seats_by_class: List<u32> = [],
  classes: List<(Limits, u32)> = [],                                 // those that have a seat
  pub readonly skimmers: ProofOnly<List<Skimmer>> = proof_only([]),  // the scenario's
  pub readonly seated: ProofOnly<List<Size>> = proof_only([]),       // who has each seat
}
  claim @seated.size <= seat_count and every skimmer in @seated { skimmer < @skimmers.size }
  claim every later in 0..@seated.size {
    every earlier in 0..later { @seated[earlier] != @seated[later] }
  }
  claim every seat, skimmer in @seated {
    @hourly_liters[seat] == @skimmers[skimmer].hourly_liters
      and identical(@min_film[seat], @skimmers[skimmer].limits.min_film)
      and identical(@efficiency[seat], @skimmers[skimmer].efficiency)
  }
  claim every class in @classes { all_have_limits(class.1, class.0, @seated, @skimmers) }

spec fn all_have_limits(seats: u32, limits: Limits, seated: [Size], skimmers: [Skimmer]) -> Bool {
  every seat in 0..seat_count {
    if has_seat(seats, seat) {
      seat < seated.size
        and seated[seat] < skimmers.size
        and limits == skimmers[seated[seat]].limits
    }
  }
}

pub spec fn Bench.has_seated(self, fleet: Fleet, places: [Size]) -> Bool {
  identical(@skimmers, fleet.skimmers)
    and @seated.size == places.size
    and every seat, place in places {
      place < fleet.members.size and @seated[seat] == fleet.members[place].skimmer
    }
}

// Each of these seats has a skimmer, which can stand the oil and the waves in its lane.
pub spec fn Bench.are_able(self, seats: Seats, now: Conditions) -> Bool {
  every k in 0..lanes {
    every seat in 0..seat_count {
      if has_seat(seats[k], seat) {
        seat < @seated.size
          and now.viscosity[k] <= @skimmers[@seated[seat]].limits.max_viscosity
          and now.waves[k] <= @skimmers[@seated[seat]].limits.max_waves
      }
    }
  }
}

pub fn Bench.seat(edit self, fleet: Fleet, places: [Size]) {
  require places.size <= seat_count
  proved require is_rising(places) and every place in places { place < fleet.members.size }
  claim identical(@skimmers, fleet.skimmers) and @seated.size == places.size
  claim every seat, place in places { @seated[seat] == fleet.members[place].skimmer }

  @skimmers = proof_only(fleet.skimmers)
  @seated = proof_only(places.map(place => fleet.members[place].skimmer))
  @seats_by_class.clear()
  @seats_by_class.grow_to(fleet.classes.size, 0)
  for seat, place in places {
    invariant every class, seats in @seats_by_class {
      all_have_limits(seats, fleet.classes[class], @seated, @skimmers)
    }

    member = fleet.members[place]
    @hourly_sweep[seat] = member.hourly_sweep
    @min_film[seat] = member.min_film
    @efficiency[seat] = member.efficiency
    @hourly_liters[seat] = u32(member.hourly_liters)
    @seats_by_class[member.class] |= seat_bit(Seat(seat))
  }

  @classes.clear()
  for class, seats in @seats_by_class {
    if seats != 0 { @classes.push((fleet.classes[class], seats)) }
  }
}

// The seats whose limits suit each lane.
pub inline fn Bench.able(self, now: Conditions, film: Floats) -> Seats {
  claim @are_able(result, now)

  var able = [u32(0); lanes]
  for (limits, seats) in @classes {
    invariant @are_able(able, now)

    for k in 0..lanes {
      is_able = can_work(limits, now.viscosity[k], now.waves[k], film[k])
      able[k] = if is_able { able[k] | seats } else { able[k] }
    }
  }

  able
}

pub spec fn is_fair_offer(
  skimmer: Skimmer,
  liters: Int,
  oil_share: F32,
  water: F32,
  film: F32,
) -> Bool {
  liters <= skimmer.hourly_liters
    and (liters == 0 or film > skimmer.limits.min_film)
    and identical(oil_share, skimmer.efficiency * (1.0 - water))
}

// The liters that the skimmer in each lane's seat would pump, given room, and their share of oil.
pub inline fn Bench.offers(
  self,
  seats: SeatRow,
  now: Conditions,
  patch: Patch,
) -> ([Liters; lanes], Floats) {
  claim every k in 0..lanes { result.0[k] <= @hourly_liters[Int(seats[k])] }
  claim every k in 0..lanes {
    if seats[k] < @seated.size {
      is_fair_offer(
        @skimmers[@seated[seats[k]]],
        result.0[k],
        result.1[k],
        now.water[k],
        patch.film[k],
      )
    }
  }

  var offered: [Liters; lanes] = [0; lanes], oil_share = zero_floats
  for k in 0..lanes {
    seat = Int(seats[k])
    film = patch.film[k]
    oil = lesser(@hourly_sweep[seat] * film, (film - @min_film[seat]) * patch.area[k])
    oil_share[k] = @efficiency[seat] * (1.0 - now.water[k])
    liters = i32((1000.0 * oil / oil_share[k]).to_int_clamped(0, max_liters))

    // An earlier skimmer may have thinned the slick since `able` was asked.
    most = if film > @min_film[seat] { @hourly_liters[seat] } else { 0 }
    offered[k] = Liters(min(u32(liters), most))
  }

  (offered, oil_share)
}

pub fn Lineup.new() -> Lineup { Lineup {} }

pub fn Bench.new() -> Bench { Bench {} }
