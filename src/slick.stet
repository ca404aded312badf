// A batch of slicks on the water. Each is one well-mixed patch, of even thickness.
import ./aging { Conditions }
import ./history { has_recovered }
import ./ledger { Ledger, whole_spill }
import ./rows { Floats, lanes, zero_floats }

// Mackay's spreading law is dA/dt = 150 V^(4/3) / A a second. So in an hour, the square of the area
// grows by this times V^(4/3).
pub const hourly_spreading: F32 = 2.0 * 150.0 * 3600.0

// A slick stops spreading when it's this thin, in meters.
pub const final_film: F32 = 0.0001

// Between oil and water, in dynes per centimeter.
pub const surface_tension: F32 = 24.0

pub type Slick {
  pub readonly part_volume: Floats,  // the cubic meters in one of the ledger's parts
  pub readonly area: Floats,         // m2
  pub readonly ledger: Ledger,
}

pub fn Slick.new(spilled: Floats) -> Slick {
  var part_volume = zero_floats
  for k in 0..lanes { part_volume[k] = spilled[k] / F32(whole_spill) }
  Slick { part_volume, area: zero_floats, ledger: Ledger.new() }
}

// The thickness in meters, counting only the oil. A slick has none until its first hour has passed.
pub inline fn Slick.film(self) -> Floats {
  claim every k in 0..lanes {
    identical(result[k], F32(@ledger.floating[k]) * @part_volume[k] / @area[k])
  }

  var film = zero_floats
  for k in 0..lanes {
    film[k] = F32(@ledger.floating[k]) * @part_volume[k] / @area[k]
  }

  film
}

pub inline fn Slick.weather_for_hour(edit self, now: Conditions) {
  @spread()
  @evaporate(now)
  @disperse(now)
}

pub inline fn Slick.recover(edit self, cubic_meters: Floats) {
  claim identical(@part_volume, old @part_volume) and identical(@area, old @area)
  claim has_recovered(old @ledger, @ledger, cubic_meters, @part_volume)

  var parts = zero_floats
  for k in 0..lanes { parts[k] = cubic_meters[k] / @part_volume[k] }
  @ledger.recover(parts)
}

inline fn Slick.spread(edit self) {
  for k in 0..lanes {
    volume = F32(@ledger.floating[k]) * @part_volume[k]
    unchecked = (@area[k] * @area[k] + hourly_spreading * volume * volume.cbrt()).sqrt()
    @area[k] = max(@area[k], min(unchecked, volume / final_film))
  }
}

inline fn Slick.evaporate(edit self, now: Conditions) {
  var parts = zero_floats
  for k in 0..lanes { parts[k] = F32(@ledger.floating[k]) * now.evaporating[k] }
  @ledger.evaporate(parts)
}

// By Mackay's law, waves drive a share of the slick under each hour, and a thick or viscous slick
// mostly comes back up. The step is implicit, so that a gale can't take more than all of it.
inline fn Slick.disperse(edit self, now: Conditions) {
  film = @film()
  var parts = zero_floats
  for k in 0..lanes {
    mixing = 0.11 * (now.wind[k] + 1.0) * (now.wind[k] + 1.0)
    resistance = 1.0 + 50.0 * surface_tension * now.viscosity[k].sqrt() * (100.0 * film[k])
    parts[k] = F32(@ledger.floating[k]) * (mixing / (mixing + resistance))
  }

  @ledger.disperse(parts)
}
