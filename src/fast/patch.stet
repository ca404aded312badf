// Slicks with exactly the answers of ../slick, but weathered many batches at a time.
//
// An hour of one batch is a chain of about 180 cycles in which each step waits for the last. So the
// hour is cut into short passes over all the batches, which the processor can overlap.
part patch_proofs

import ../aging { Conditions }
import ../history { Journal, has_recovered, jobs_account_for_their_oil }
import ../ledger { Ledger, whole_spill }
import ../rows { Floats, Picks, lanes, picked, zero_counts, zero_floats }
import ../scenario { Scenario }
import ../slick { final_film, hourly_spreading, surface_tension }
import ../tank_rules { Job }
import ./quick_math { cube_root_bounds, greater, inverse_cube_root, lesser }

// One batch of slicks. `film` follows every change to the ledger.
pub type Patch {
  pub readonly part_volume: Floats,
  pub readonly area: Floats = zero_floats,
  pub readonly film: Floats = zero_floats,
  pub readonly ledger: Ledger,
  carried: Floats = zero_floats,  // from one pass to the next
}

pub spec fn Patch.is_measured(self) -> Bool {
  every k in 0..lanes {
    identical(@film[k], F32(@ledger.floating[k]) * @part_volume[k] / @area[k])
  }
}

// The journal accounts for its recovered oil, and `film` is the one that a job would be judged on.
pub spec fn Patch.follows(self, journal: Journal) -> Bool {
  journal.accounts_for(@ledger, @part_volume, @area) and (journal.hours.size == 0 or @is_measured())
}

// Weathering recovers nothing.
pub spec fn has_only_weathered(before: Patch, after: Patch) -> Bool {
  after.ledger.recovered == before.ledger.recovered
    and identical(after.part_volume, before.part_volume)
}

pub fn Patch.new(spilled: Floats) -> Patch {
  claim result.ledger.recovered == zero_counts

  var part_volume = zero_floats
  for k in 0..lanes { part_volume[k] = spilled[k] / F32(whole_spill) }
  Patch { part_volume, ledger: Ledger.new() }
}

pub inline fn Patch.pick(self, picks: Picks) -> Patch {
  Patch {
    part_volume: picked(@part_volume, picks),
    area: picked(@area, picks),
    film: picked(@film, picks),
    ledger: @ledger.pick(picks),
  }
}

pub simd fn weather_for_hour(edit patches: [Patch], now: [Conditions]) {
  require patches.size == now.size
  claim every at, patch in patches {
    has_only_weathered((old patches)[at], patch) and patch.is_measured()
  }

  for edit patch in patches {
    volume = patch.volume()
    for k in 0..lanes { patch.carried[k] = inverse_cube_root(volume[k]) }
  }

  for edit patch in patches { patch.carried = patch.spread_area_squared(patch.carried) }
  for at, edit patch in patches {
    patch.spread(patch.carried)
    patch.evaporate(now[at])
  }

  for at, edit patch in patches { patch.carried = patch.share_dispersing(now[at]) }
  for edit patch in patches {
    patch.ledger.disperse(patch.parts_in(patch.carried))
    patch.measure_film()
  }
}

pub inline fn Patch.recover(edit self, cubic_meters: Floats) {
  claim identical(@part_volume, old @part_volume) and identical(@area, old @area)
  claim has_recovered(old @ledger, @ledger, cubic_meters, @part_volume) and @is_measured()

  var parts = zero_floats
  for k in 0..lanes { parts[k] = cubic_meters[k] / @part_volume[k] }
  @ledger.recover(parts)
  @measure_film()
}

inline fn Patch.measure_film(edit self) {
  claim @is_measured() and identical(self, Patch { ..old self, film: @film })

  volume = @volume()
  for k in 0..lanes { @film[k] = volume[k] / @area[k] }
}

inline fn Patch.volume(self) -> Floats { @parts_in(@part_volume) }

inline fn Patch.parts_in(self, share: Floats) -> Floats {
  var parts = zero_floats
  for k in 0..lanes { parts[k] = F32(@ledger.floating[k]) * share[k] }
  parts
}

// The bounds on the cube root nearly always round to the same sum, and then `cbrt` would too.
inline fn Patch.spread_area_squared(self, inverse_roots: Floats) -> Floats {
  volume = @volume()
  var squared = zero_floats, unsure: u32 = 0
  for k in 0..lanes {
    (low, high) = cube_root_bounds(volume[k], inverse_roots[k])
    squared[k] = spread_from(@area[k], volume[k], low)
    unsure |= if squared[k] != spread_from(@area[k], volume[k], high) { u32(1) << k } else { 0 }
  }

  if unsure != 0 {
    for k in 0..lanes {
      squared[k] = spread_from(@area[k], volume[k], volume[k].cbrt())
    }
  }

  squared
}

inline fn spread_from(area: F32, volume: F32, cube_root: F32) -> F32 {
  area * area + hourly_spreading * volume * cube_root
}

inline fn Patch.spread(edit self, area_squared: Floats) {
  volume = @volume()
  for k in 0..lanes {
    @area[k] = greater(@area[k], lesser(area_squared[k].sqrt(), volume[k] / final_film))
  }
}

inline fn Patch.evaporate(edit self, now: Conditions) {
  @ledger.evaporate(@parts_in(now.evaporating))
}

inline fn Patch.share_dispersing(self, now: Conditions) -> Floats {
  volume = @volume()
  var share = zero_floats
  for k in 0..lanes {
    mixing = 0.11 * (now.wind[k] + 1.0) * (now.wind[k] + 1.0)
    film = volume[k] / @area[k]
    resistance = 1.0 + 50.0 * surface_tension * now.viscosity[k].sqrt() * (100.0 * film)
    share[k] = mixing / (mixing + resistance)
  }

  share
}
