// Slicks with exactly the answers of ../slick, but weathered many batches at a time.
//
// An hour of one batch is a chain of about 180 cycles in which each step waits for the last. So the
// hour is cut into short passes over all the batches, which the processor can overlap.
import ../aging { Conditions }
import ../history { Journal, has_recovered, is_in_shift, jobs_account_for_their_oil }
import ../ledger { Ledger, whole_spill }
import ../rows { Floats, Picks, lanes, picked, zero_counts, zero_floats }
import ../scenario { Scenario }
import ../slick { final_film, hourly_spreading, surface_tension }
import ../tank_rules { Job }
import ./quick_math { cube_root_bounds, greater, inverse_cube_root, lesser, thousandth }

// One batch of slicks. `film` follows every change to the ledger.
pub type Patch {
  pub readonly part_volume: Floats,
  pub readonly area: Floats = zero_floats,
  pub readonly film: Floats = zero_floats,
  pub readonly ledger: Ledger,
  carried: Floats = zero_floats,  // from one pass to the next
}

pub spec fn Patch.is_measured(self) -> Bool {
  every k in 0..lanes {
    identical(@film[k], F32(@ledger.floating[k]) * @part_volume[k] / @area[k])
  }
}

// The journal accounts for its recovered oil, and `film` is the one that a job would be judged on.
pub spec fn Patch.follows(self, journal: Journal) -> Bool {
  journal.accounts_for(@ledger, @part_volume, @area) and (journal.hours.size == 0 or @is_measured())
}

// A job that keeps the rules by the patch's figures keeps them by the journal's.
pub proof fn job_is_allowed(
  patch: Patch,
  journal: Journal,
  now: Conditions,
  k: Int,
  job: Job,
  oil: F32,
) {
  require 0 <= k < lanes and 0 <= job.skimmer < journal.scenario.skimmers.size

  spec skimmer = journal.scenario.skimmers[job.skimmer]

  require patch.follows(journal),
    journal.is_at(job.hour, now),
    is_in_shift(journal.scenario, job.hour)
  require skimmer.arrives <= job.hour, not journal.histories[k].has_worked(job.skimmer)
  require now.viscosity[k] <= skimmer.limits.max_viscosity, now.waves[k] <= skimmer.limits.max_waves
  require patch.film[k] > skimmer.limits.min_film
  require 0 < job.liters <= skimmer.hourly_liters
    and identical(
      oil,
      thousandth(F32(i32(job.liters)) * (skimmer.efficiency * (1.0 - now.water[k]))),
    )

  claim journal.histories[k].allows(job, oil)
}

// It will follow the journal once this oil has been recovered.
pub spec fn Patch.will_follow(self, journal: Journal, oil: Floats) -> Bool {
  opaque
  every after: Ledger {
    if has_recovered(@ledger, after, oil, @part_volume) {
      journal.accounts_for(after, @part_volume, @area)
    }
  }
}

pub proof fn will_follow_jobs(patch: Patch, journal: Journal, jobs: [Job], oil: Floats) {
  require patch.follows(journal), journal.allows(jobs, oil)
  claim patch.will_follow(journal.after_jobs(jobs, oil), oil)

  prove every after: Ledger {
    if has_recovered(patch.ledger, after, oil, patch.part_volume) {
      journal.after_jobs(jobs, oil).accounts_for(after, patch.part_volume, patch.area)
    }
  } by {
    jobs_account_for_their_oil(
      journal, jobs, oil, patch.ledger, after, patch.part_volume, patch.area,
    )
  }
}

pub spec fn all_follow(patches: [Patch], journals: [Journal]) -> Bool {
  patches.size == journals.size and every at, patch in patches { patch.follows(journals[at]) }
}

pub spec fn new_journals(scenario: Scenario, patches: [Patch]) -> [Journal] {
  patches.map(patch => Journal.new(scenario, patch.part_volume))
}

// Takes the patches as `weather_for_hour` left them.
pub spec fn weathered_journals(
  journals: [Journal],
  patches: [Patch],
  now: [Conditions],
) -> [Journal] {
  require journals.size == patches.size and now.size == patches.size

  range_list(0, patches.size)
    .map(at => journals[at].after_hour(now[at], patches[at].ledger, patches[at].area))
}

// Weathering recovers nothing.
pub spec fn has_only_weathered(before: Patch, after: Patch) -> Bool {
  after.ledger.recovered == before.ledger.recovered
    and identical(after.part_volume, before.part_volume)
}

pub fn Patch.new(spilled: Floats) -> Patch {
  claim result.ledger.recovered == zero_counts

  var part_volume = zero_floats
  for k in 0..lanes { part_volume[k] = spilled[k] / F32(whole_spill) }
  Patch { part_volume, ledger: Ledger.new() }
}

pub inline fn Patch.pick(self, picks: Picks) -> Patch {
  Patch {
    part_volume: picked(@part_volume, picks),
    area: picked(@area, picks),
    film: picked(@film, picks),
    ledger: @ledger.pick(picks),
  }
}

pub simd fn weather_for_hour(edit patches: [Patch], now: [Conditions]) {
  require patches.size == now.size
  claim every at, patch in patches {
    has_only_weathered((old patches)[at], patch) and patch.is_measured()
  }

  for edit patch in patches {
    volume = patch.volume()
    for k in 0..lanes { patch.carried[k] = inverse_cube_root(volume[k]) }
  }

  for edit patch in patches { patch.carried = patch.spread_area_squared(patch.carried) }
  for at, edit patch in patches {
    patch.spread(patch.carried)
    patch.evaporate(now[at])
  }

  for at, edit patch in patches { patch.carried = patch.share_dispersing(now[at]) }
  for edit patch in patches {
    patch.ledger.disperse(patch.parts_in(patch.carried))
    patch.measure_film()
  }
}

pub inline fn Patch.recover(edit self, cubic_meters: Floats) {
  claim identical(@part_volume, old @part_volume) and identical(@area, old @area)
  claim has_recovered(old @ledger, @ledger, cubic_meters, @part_volume) and @is_measured()

  var parts = zero_floats
  for k in 0..lanes { parts[k] = cubic_meters[k] / @part_volume[k] }
  @ledger.recover(parts)
  @measure_film()
}

inline fn Patch.measure_film(edit self) {
  claim @is_measured() and identical(self, Patch { ..old self, film: @film })

  volume = @volume()
  for k in 0..lanes { @film[k] = volume[k] / @area[k] }
}

inline fn Patch.volume(self) -> Floats { @parts_in(@part_volume) }

inline fn Patch.parts_in(self, share: Floats) -> Floats {
  var parts = zero_floats
  for k in 0..lanes { parts[k] = F32(@ledger.floating[k]) * share[k] }
  parts
}

// The bounds on the cube root nearly always round to the same sum, and then `cbrt` would too.
inline fn Patch.spread_area_squared(self, inverse_roots: Floats) -> Floats {
  volume = @volume()
  var squared = zero_floats, unsure: u32 = 0
  for k in 0..lanes {
    (low, high) = cube_root_bounds(volume[k], inverse_roots[k])
    squared[k] = spread_from(@area[k], volume[k], low)
    unsure |= if squared[k] != spread_from(@area[k], volume[k], high) { u32(1) << k } else { 0 }
  }

  if unsure != 0 {
    for k in 0..lanes {
      squared[k] = spread_from(@area[k], volume[k], volume[k].cbrt())
    }
  }

  squared
}

inline fn spread_from(area: F32, volume: F32, cube_root: F32) -> F32 {
  area * area + hourly_spreading * volume * cube_root
}

inline fn Patch.spread(edit self, area_squared: Floats) {
  volume = @volume()
  for k in 0..lanes {
    @area[k] = greater(@area[k], lesser(area_squared[k].sqrt(), volume[k] / final_film))
  }
}

inline fn Patch.evaporate(edit self, now: Conditions) {
  @ledger.evaporate(@parts_in(now.evaporating))
}

inline fn Patch.share_dispersing(self, now: Conditions) -> Floats {
  volume = @volume()
  var share = zero_floats
  for k in 0..lanes {
    mixing = 0.11 * (now.wind[k] + 1.0) * (now.wind[k] + 1.0)
    film = volume[k] / @area[k]
    resistance = 1.0 + 50.0 * surface_tension * now.viscosity[k].sqrt() * (100.0 * film)
    share[k] = mixing / (mixing + resistance)
  }

  share
}
