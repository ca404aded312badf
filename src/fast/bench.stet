// A lineup's skimmers, in tables that each lane can look up by itself.
import ../aging { Conditions }
import ../equipment { Limits, Liters, Skimmer, max_liters }
import ../rows { Floats, lanes, zero_floats }
import ./fleet { Fleet, can_work }
import ./lineup { is_rising }
import ./patch { Patch }
import ./quick_math { lesser }
import ./seats { Seat, SeatRow, Seats, has_seat, seat_bit, seat_count }

// Up to `seat_count` skimmers of a lineup. A larger lineup works a bench at a time.
pub type Bench {
  hourly_sweep: [F32; seat_count] = [0.0; seat_count],
  min_film: [F32; seat_count] = [0.0; seat_count],
  efficiency: [F32; seat_count] = [1.0; seat_count],
  hourly_liters: [u32; seat_count] = [0; seat_count],  // a table of Liters is slower
  seats_by_class: List<u32> = [],
  classes: List<(Limits, u32)> = [],                                 // those that have a seat
  pub readonly skimmers: ProofOnly<List<Skimmer>> = proof_only([]),  // the scenario's
  pub readonly seated: ProofOnly<List<Size>> = proof_only([]),       // who has each seat
}
  claim @seated.size <= seat_count and every skimmer in @seated { skimmer < @skimmers.size }
  claim every later in 0..@seated.size {
    every earlier in 0..later { @seated[earlier] != @seated[later] }
  }
  claim every seat, skimmer in @seated {
    @hourly_liters[seat] == @skimmers[skimmer].hourly_liters
      and identical(@min_film[seat], @skimmers[skimmer].limits.min_film)
      and identical(@efficiency[seat], @skimmers[skimmer].efficiency)
  }
  claim every class in @classes { all_have_limits(class.1, class.0, @seated, @skimmers) }

pub fn Bench.new() -> Bench { Bench {} }

spec fn all_have_limits(seats: u32, limits: Limits, seated: [Size], skimmers: [Skimmer]) -> Bool {
  every seat in 0..seat_count {
    if has_seat(seats, seat) {
      seat < seated.size
        and seated[seat] < skimmers.size
        and limits == skimmers[seated[seat]].limits
    }
  }
}

pub spec fn Bench.has_seated(self, fleet: Fleet, places: [Size]) -> Bool {
  identical(@skimmers, fleet.skimmers)
    and @seated.size == places.size
    and every seat, place in places {
      place < fleet.members.size and @seated[seat] == fleet.members[place].skimmer
    }
}

// Each of these seats has a skimmer, which can stand the oil and the waves in its lane.
pub spec fn Bench.are_able(self, seats: Seats, now: Conditions) -> Bool {
  every k in 0..lanes {
    every seat in 0..seat_count {
      if has_seat(seats[k], seat) {
        seat < @seated.size
          and now.viscosity[k] <= @skimmers[@seated[seat]].limits.max_viscosity
          and now.waves[k] <= @skimmers[@seated[seat]].limits.max_waves
      }
    }
  }
}

pub fn Bench.seat(edit self, fleet: Fleet, places: [Size]) {
  require places.size <= seat_count
  proved require is_rising(places) and every place in places { place < fleet.members.size }
  claim identical(@skimmers, fleet.skimmers) and @seated.size == places.size
  claim every seat, place in places { @seated[seat] == fleet.members[place].skimmer }

  @skimmers = proof_only(fleet.skimmers)
  @seated = proof_only(places.map(place => fleet.members[place].skimmer))
  @seats_by_class.clear()
  @seats_by_class.grow_to(fleet.classes.size, 0)
  for seat, place in places {
    invariant every class, seats in @seats_by_class {
      all_have_limits(seats, fleet.classes[class], @seated, @skimmers)
    }

    member = fleet.members[place]
    @hourly_sweep[seat] = member.hourly_sweep
    @min_film[seat] = member.min_film
    @efficiency[seat] = member.efficiency
    @hourly_liters[seat] = u32(member.hourly_liters)
    @seats_by_class[member.class] |= seat_bit(Seat(seat))
  }

  @classes.clear()
  for class, seats in @seats_by_class {
    if seats != 0 { @classes.push((fleet.classes[class], seats)) }
  }
}

// The seats whose limits suit each lane.
pub inline fn Bench.able(self, now: Conditions, film: Floats) -> Seats {
  claim @are_able(result, now)

  var able = [u32(0); lanes]
  for (limits, seats) in @classes {
    invariant @are_able(able, now)

    for k in 0..lanes {
      is_able = can_work(limits, now.viscosity[k], now.waves[k], film[k])
      able[k] = if is_able { able[k] | seats } else { able[k] }
    }
  }

  able
}

pub spec fn is_fair_offer(
  skimmer: Skimmer,
  liters: Int,
  oil_share: F32,
  water: F32,
  film: F32,
) -> Bool {
  liters <= skimmer.hourly_liters
    and (liters == 0 or film > skimmer.limits.min_film)
    and identical(oil_share, skimmer.efficiency * (1.0 - water))
}

// The liters that the skimmer in each lane's seat would pump, given room, and their share of oil.
pub inline fn Bench.offers(
  self,
  seats: SeatRow,
  now: Conditions,
  patch: Patch,
) -> ([Liters; lanes], Floats) {
  claim every k in 0..lanes { result.0[k] <= @hourly_liters[Int(seats[k])] }
  claim every k in 0..lanes {
    if seats[k] < @seated.size {
      is_fair_offer(
        @skimmers[@seated[seats[k]]],
        result.0[k],
        result.1[k],
        now.water[k],
        patch.film[k],
      )
    }
  }

  var offered: [Liters; lanes] = [0; lanes], oil_share = zero_floats
  for k in 0..lanes {
    seat = Int(seats[k])
    film = patch.film[k]
    oil = lesser(@hourly_sweep[seat] * film, (film - @min_film[seat]) * patch.area[k])
    oil_share[k] = @efficiency[seat] * (1.0 - now.water[k])
    liters = i32((1000.0 * oil / oil_share[k]).to_int_clamped(0, max_liters))

    // An earlier skimmer may have thinned the slick since `able` was asked.
    most = if film > @min_film[seat] { @hourly_liters[seat] } else { 0 }
    offered[k] = Liters(min(u32(liters), most))
  }

  (offered, oil_share)
}
