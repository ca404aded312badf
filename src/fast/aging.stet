// Ages oil with exactly the answers of ../aging, but a group of batches and one hour at a time, so
// that a forecast needn't keep every hour.
import ../aging { Conditions, Start }
import ../rows { Floats, lanes, zero_floats }
import ../weather { Sea }

// What a batch keeps from hour to hour, with the parts of the formulas that never change.
data Oil {
  sea: Sea,
  viscosity: Floats,
  thickening: Floats,
  most_water: Floats = zero_floats,
  evaporation_rate: Floats = zero_floats,
  from_temperature: Floats = zero_floats,
  evaporated: Floats = zero_floats,
  exponent: Floats = zero_floats,  // from one pass to the next
}

// `now` has an item for each batch, and describes the last hour that has passed.
pub type Aging { oils: List<Oil>, pub readonly now: List<Conditions>, hours_passed: Size = 0 }

pub simd fn Aging.new(starts: [Start]) -> Aging {
  oils = starts.map(start => {
    var oil = Oil {
      sea: start.sea,
      viscosity: start.oil.viscosity,
      thickening: start.oil.thickening,
    }

    for k in 0..lanes {
      celsius = start.sea.temperature[k]
      oil.most_water[k] = start.oil.max_water[k] / 100.0
      oil.evaporation_rate[k] = 0.165 * start.oil.distilled[k] + 0.045 * (celsius - 15.0)
      oil.from_temperature[k] = 5000.0 * (25.0 - celsius) / ((celsius + 273.15) * 298.15)
    }

    oil
  })

  fresh = Conditions {
    wind: zero_floats,
    waves: zero_floats,
    evaporating: zero_floats,
    water: zero_floats,
    viscosity: zero_floats,
  }

  Aging { oils, now: List.filled(starts.size, fresh) }
}

pub fn Aging.advance(edit self) {
  @hours_passed += 1
  age_for_hour(edit @oils, edit @now, (60.0 * F32(@hours_passed)).ln())
}

// Like ./patch, it works in short passes that the processor can overlap.
simd fn age_for_hour(edit oils: [Oil], edit now: [Conditions], log_minutes: F32) {
  require oils.size == now.size

  for at, edit oil in oils {
    oil.sea.advance()
    now[at].wind = oil.sea.wind()
    now[at].waves = oil.sea.waves()
  }

  for at, edit oil in oils {
    edit hour = now[at]
    for k in 0..lanes {
      total = (oil.evaporation_rate[k] * log_minutes / 100.0).clamp(0.0, 1.0)
      left = 1.0 - oil.evaporated[k]
      hour.evaporating[k] = if left > 0.0 { (total - oil.evaporated[k]) / left } else { 1.0 }
      oil.evaporated[k] = total
      uptake = 2e-6 * 3600.0 * (hour.wind[k] + 1.0) * (hour.wind[k] + 1.0)
      oil.exponent[k] = -uptake / oil.most_water[k]
    }
  }

  for at, oil in oils {
    edit water = now[at].water
    for k in 0..lanes {
      water[k] = oil.most_water[k] - (oil.most_water[k] - water[k]) * oil.exponent[k].exp()
    }
  }

  for at, edit oil in oils {
    for k in 0..lanes {
      from_water = 2.5 * now[at].water[k] / (1.0 - 0.65 * now[at].water[k])
      oil.exponent[k] = oil.thickening[k] * oil.evaporated[k] + from_water + oil.from_temperature[k]
    }
  }

  for at, oil in oils {
    for k in 0..lanes {
      now[at].viscosity[k] = oil.viscosity[k] * oil.exponent[k].exp()
    }
  }
}
