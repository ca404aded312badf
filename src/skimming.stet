// What one skimmer can collect in an hour.
import ./aging { Conditions }
import ./equipment { Limits, Skimmer, max_liters }
import ./history { is_no_oil }
import ./rows { Counts, Floats, lanes, zero_counts, zero_floats }

// A boom loses its oil if it's towed much faster than 0.35 m/s.
pub const hourly_tow: F32 = 0.35 * 3600.0

// The conditions use & and not `and`, so that they don't branch in a vector loop.
pub inline fn suits_oil(limits: Limits, viscosity: F32, film: F32) -> Bool {
  (viscosity <= limits.max_viscosity) & (film > limits.min_film)
}

pub inline fn suits_sea(limits: Limits, waves: F32) -> Bool { waves <= limits.max_waves }

// The share of what the skimmer pumps that's oil. The rest is seawater, free or in the emulsion.
pub inline fn oil_share(skimmer: Skimmer, water: F32) -> F32 { skimmer.efficiency * (1.0 - water) }

// The liters of oil and water that the skimmer would pump, given room. It takes what it sweeps up,
// as far as its pump allows, and stops when the slick is down to the thinnest that it can skim.
pub inline fn offered_liters(
  skimmer: Skimmer,
  now: Conditions,
  film: Floats,
  area: Floats,
) -> Counts {
  claim every k in 0..lanes { 0 <= result[k] <= skimmer.hourly_liters }
  claim every k in 0..lanes {
    if result[k] != 0 {
      now.viscosity[k] <= skimmer.limits.max_viscosity
        and film[k] > skimmer.limits.min_film
        and now.waves[k] <= skimmer.limits.max_waves
    }
  }

  limits = skimmer.limits
  var offered = zero_counts
  for k in 0..lanes {
    oil = min(skimmer.swath * hourly_tow * film[k], (film[k] - limits.min_film) * area[k])
    liquid = 1000.0 * oil / oil_share(skimmer, now.water[k])
    liters = min(i32(liquid.to_int_clamped(0, max_liters)), i32(skimmer.hourly_liters))
    can_work = suits_oil(limits, now.viscosity[k], film[k]) & suits_sea(limits, now.waves[k])
    offered[k] = if can_work { liters } else { 0 }
  }

  offered
}

// The cubic meters of oil in what was pumped.
pub inline fn oil_in(liters: Counts, skimmer: Skimmer, now: Conditions) -> Floats {
  claim every k in 0..lanes {
    identical(result[k], F32(liters[k]) * (skimmer.efficiency * (1.0 - now.water[k])) / 1000.0)
  }

  claim every k in 0..lanes { liters[k] != 0 or is_no_oil(result[k]) }

  var oil = zero_floats
  for k in 0..lanes {
    oil[k] = F32(liters[k]) * oil_share(skimmer, now.water[k]) / 1000.0
  }

  oil
}
