// How the oil itself changes, hour by hour. None of this depends on how much is afloat, so a batch
// is aged once, however many responses are then tried on it.
import ./rows { Floats, Picks, lanes, picked, zero_floats }
import ./scenario { Scenario }
import ./weather { Sea, draw, generators_for }

// One hour of a batch. The oil is described as it is at the hour's end, when it's thickest.
pub data Conditions {
  wind: Floats,         // m/s
  waves: Floats,        // m
  evaporating: Floats,  // the share of the floating oil that evaporates in this hour
  water: Floats,        // the share of the emulsion that's water
  viscosity: Floats,    // of the emulsion, in cSt
}

pub inline fn Conditions.pick(self, picks: Picks) -> Conditions {
  Conditions {
    wind: picked(@wind, picks),
    waves: picked(@waves, picks),
    evaporating: picked(@evaporating, picks),
    water: picked(@water, picks),
    viscosity: picked(@viscosity, picks),
  }
}

// `spilled` is in cubic meters. `hours[0]` is the first hour after the spill.
pub data Batch { spilled: Floats, hours: List<Conditions> }

// The properties that were drawn for each history, in the units of scenario.Oil.
pub data Properties { viscosity: Floats, distilled: Floats, max_water: Floats, thickening: Floats }

// A batch at the moment of the spill.
pub data Start { spilled: Floats, oil: Properties, sea: Sea }

// Makes up the histories from `index * lanes` on.
pub fn Start.draw(scenario: Scenario, seed: Int, index: Size) -> Start {
  var generators = generators_for(seed, index)
  spilled = draw(scenario.spill.amount, edit generators)
  oil = Properties {
    viscosity: draw(scenario.oil.viscosity, edit generators),
    distilled: draw(scenario.oil.distilled, edit generators),
    max_water: draw(scenario.oil.max_water, edit generators),
    thickening: draw(scenario.oil.thickening, edit generators),
  }

  Start { spilled, oil, sea: Sea.new(scenario.weather, edit generators) }
}

pub inline fn Start.copy_lane(edit self, to: Size, other: Start, from: Size) {
  @spilled[to] = other.spilled[from]
  @oil.viscosity[to] = other.oil.viscosity[from]
  @oil.distilled[to] = other.oil.distilled[from]
  @oil.max_water[to] = other.oil.max_water[from]
  @oil.thickening[to] = other.oil.thickening[from]
  @sea.copy_lane(to, other.sea, from)
}

pub fn Batch.new(scenario: Scenario, seed: Int, index: Size, hour_count: Size) -> Batch {
  start = Start.draw(scenario, seed, index)
  Batch { spilled: start.spilled, hours: age(start.oil, start.sea, hour_count) }
}

simd fn age(oil: Properties, first_sea: Sea, hour_count: Size) -> List<Conditions> {
  var sea = copy first_sea, hours = List<Conditions>()
  var evaporated = zero_floats, evaporating = zero_floats
  var water = zero_floats, viscosity = zero_floats
  hours.reserve(hour_count)
  for hour in 0..hour_count {
    sea.advance()
    wind = sea.wind()
    log_minutes = (60.0 * F32(hour + 1)).ln()
    for k in 0..lanes {
      total = share_evaporated(oil.distilled[k], sea.temperature[k], log_minutes)
      left = 1.0 - evaporated[k]
      evaporating[k] = if left > 0.0 { (total - evaporated[k]) / left } else { 1.0 }
      evaporated[k] = total
      water[k] = water_after_hour(water[k], oil.max_water[k] / 100.0, wind[k])
      viscosity[k] =
        oil.viscosity[k] * viscosity_factor(oil.thickening[k] * total, water[k], sea.temperature[k])
    }

    hours.push(Conditions { wind, waves: sea.waves(), evaporating, water, viscosity })
  }

  hours
}

// Fingas's logarithmic law. It's a fitted line, which leaves 0 to 1 for a very heavy oil in the
// cold, and for a fuel that has evaporated entirely.
inline fn share_evaporated(distilled: F32, celsius: F32, log_minutes: F32) -> F32 {
  ((0.165 * distilled + 0.045 * (celsius - 15.0)) * log_minutes / 100.0).clamp(0.0, 1.0)
}

// Mackay's water uptake, dY/dt = 2e-6 (wind + 1)^2 (1 - Y / most) a second, solved for one hour.
// If `most` is 0, the exponent is minus infinity, and the result is 0.
inline fn water_after_hour(water: F32, most: F32, wind: F32) -> F32 {
  uptake = 2e-6 * 3600.0 * (wind + 1.0) * (wind + 1.0)
  most - (most - water) * (-uptake / most).exp()
}

// How many times thicker than fresh oil at 25 C the emulsion is. The three terms are Mackay's for
// evaporation, Mooney's for water and Andrade's for temperature.
inline fn viscosity_factor(from_evaporation: F32, water: F32, celsius: F32) -> F32 {
  from_water = 2.5 * water / (1.0 - 0.65 * water)
  from_temperature = 5000.0 * (25.0 - celsius) / ((celsius + 273.15) * 298.15)
  (from_evaporation + from_water + from_temperature).exp()
}
