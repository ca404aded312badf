// Runs pools of histories from the spill to the forecast's end, and keeps what the report needs.
import math
import parallel
import ../aging { Start }
import ../collected { Collected }
import ../ensemble { Ensemble }
import ../equipment { Hours }
import ../estimate { Estimate }
import ../ledger { Ledger, cubic_meters }
import ../order { has_no_repeats }
import ../rows { Counts, Floats, lanes }
import ../scenario { Scenario }
import ./aging as fast_aging { Aging }
import ./digest { Digest }
import ./fleet { Fleet }
import ./hauls { Hauls }
import ./operation { Operation, group_size }
import ./patch { Patch }
import ./pool { Pool, pool_batches }
import ./unlimited { Unlimited }
import ./windows { Subjects, Watch, WindowTally }

// What all the groups of a forecast share.
pub type Study {
  scenario: read Scenario,
  pub readonly ensemble: Ensemble,
  pub readonly fleet: Fleet,
  // With unlimited tanks, the skimmers that were held back work too, after the others, since a
  // shortage of tanks may be why they were.
  whole_fleet: Fleet,
  pub readonly subjects: Subjects,
}
  claim identical(@fleet.skimmers, @scenario.skimmers)
  claim identical(@whole_fleet.skimmers, @scenario.skimmers)

pub fn Study.new(scenario: Scenario, ensemble: Ensemble, order: [Size]) -> Study {
  proved require has_no_repeats(order)

  held_back = List.filled_by(scenario.skimmers.size, at => Size(at)).filter(at => not order.has(at))
  Study {
    scenario,
    ensemble,
    fleet: Fleet.new(scenario.skimmers, order),
    whole_fleet: Fleet.new(scenario.skimmers, order + held_back),
    subjects: Subjects.new(scenario.skimmers),
  }
}

pub type Volume =
  | floating
  | evaporated
  | dispersed
  | recovered
  | spilled
  | oil
  | water
  | liquid
  | unlimited_oil
  | unlimited_water
  | unlimited_liquid

// One skimmer's totals, and the number of histories in which it collects anything. The two sums are
// added in the same order, so they're equal if it pumps nothing but oil.
pub data HaulTally { histories: Int = 0, oil: F64 = 0.0, liquid: F64 = 0.0 }

pub type Tally {
  pub readonly windows: WindowTally,
  pub readonly hauls: List<HaulTally>,  // in dispatch order
  volumes: List<Digest>,                // in one list, so that the cores can share them all out
}

// `volumes` has a digest for each Volume, and then one for the oil in each haul.
fn haul_index(place: Size) -> Size { Volume.all.size + place }

pub fn Tally.new(study: Study) -> Tally {
  Tally {
    windows: WindowTally.new(study.subjects),
    hauls: List.filled(study.fleet.members.size, HaulTally {}),
    volumes: List.filled(Volume.all.size + study.fleet.members.size, Digest.new()),
  }
}

// An empty tally, which can be merged into this one until this one is narrowed.
pub fn Tally.blank(self, study: Study) -> Tally {
  Tally { ..Tally.new(study), volumes: @volumes.map(digest => digest.blank()) }
}

pub fn Tally.merge(edit self, other: Tally) {
  @windows.merge(other.windows)
  for at, edit digest in @volumes { digest.merge(other.volumes[at]) }
  for at, edit haul in @hauls {
    haul.histories += other.hauls[at].histories
    haul.oil += other.hauls[at].oil
    haul.liquid += other.hauls[at].liquid
  }
}

// Call it before a round, after which the tally will have `histories`.
pub fn Tally.make_room(edit self, histories: Int) {
  for edit digest in @volumes { digest.make_room(histories) }
}

pub fn Tally.narrow(edit self, histories: Int, margin: F64) {
  @volumes.parallel_each((_, edit digest) => digest.narrow(histories, margin))
}

// It follows a tally's `volumes`.
pub type Estimates { all: List<Estimate> }

pub fn Estimates.of(self, volume: Volume) -> Estimate { @all[Int(volume)] }

// The oil that's collected by the skimmer at that place in the order.
pub fn Estimates.of_haul(self, place: Size) -> Estimate { @all[haul_index(place)] }

// Returns none if a percentile was missed.
pub fn Tally.estimates(edit self) -> Estimates? {
  var found = List<Estimate?>.filled(@volumes.size, none)
  edit volumes = @volumes[..]
  parallel.each_index(volumes.size, at => { found[at] = volumes[at].estimate() })
  if found.has(none) { none } else { Estimates { all: found.filter_map(estimate => estimate) } }
}

pub fn Tally.run_pool(edit self, study: Study, index: Size) {
  first = index * pool_batches
  end = min(first + pool_batches, study.ensemble.batch_count())
  pool = Pool.draw(study.scenario, study.ensemble, first, end)
  for at in 0..pool.starts.size by group_size {
    histories = min(group_size * lanes, pool.origins.size - at * lanes)
    @run_group(study, pool.starts[at..].first_items(group_size), histories)
  }
}

fn Tally.run_group(edit self, study: Study, starts: [Start], histories: Size) {
  Study { scenario, ensemble, .. } = study
  spilled = starts.map(start => start.spilled)
  var aging = Aging.new(starts), watch = Watch.new(study.subjects, histories)
  var operation = Operation.new(scenario, spilled)
  var hauls = Hauls.new(study.fleet, starts.size)
  var unlimited = Unlimited.new(scenario, study.whole_fleet, spilled)
  for hour in 0..ensemble.hours {
    invariant identical(unlimited.scenario, scenario) and unlimited.hours_passed == hour
    invariant identical(operation.scenario, scenario) and operation.hours_passed == hour
    invariant hauls.are_counted(study.fleet, operation.journals)

    aging.advance()
    operation.weather(aging.now)
    is_in_shift = scenario.shift.covers(hour)
    watch.observe(
      study.subjects,
      Hours(hour),
      is_in_shift,
      operation.patches,
      aging.now,
      edit @windows,
    )
    unlimited.advance(study.whole_fleet, Hours(hour), is_in_shift, aging.now)
    if not is_in_shift { continue }
    operation.skim_into(study.fleet, scenario.tanks, Hours(hour), aging.now, edit hauls)
  }

  watch.finish(study.subjects, edit @windows)
  @add_fates(histories, spilled, operation.patches)
  @add_hauls(histories, study.fleet, hauls)
  @add_storage(histories, unlimited.totals, :unlimited_oil, :unlimited_water, :unlimited_liquid)
}

// One value for each history of a group.
type Column = [F64; group_size * lanes]

inline fn column(histories: Size, value: fn(Size, Size) -> F64) -> Column {
  var values = [0.0; group_size * lanes]
  for batch in 0..histories.ceil_div(lanes) {
    edit row = values.chunk(batch, lanes)
    for k in 0..lanes { row[k] = value(batch, k) }
  }

  values
}

inline fn Tally.add(edit self, volume: Volume, histories: Size, value: fn(Size, Size) -> F64) {
  @volumes[Int(volume)].add(column(histories, value)[..histories])
}

simd fn Tally.add_fates(edit self, histories: Size, spilled: [Floats], patches: [Patch]) {
  @add(
    :floating,
    histories,
    (at, k) => cubic_meters(patches[at].ledger.floating[k], spilled[at][k]),
  )
  @add(
    :evaporated,
    histories,
    (at, k) => cubic_meters(patches[at].ledger.evaporated[k], spilled[at][k]),
  )
  @add(
    :dispersed,
    histories,
    (at, k) => cubic_meters(patches[at].ledger.dispersed[k], spilled[at][k]),
  )
  @add(
    :recovered,
    histories,
    (at, k) => cubic_meters(patches[at].ledger.recovered[k], spilled[at][k]),
  )
  @add(:spilled, histories, (at, k) => F64(spilled[at][k]))
}

simd fn Tally.add_hauls(edit self, histories: Size, fleet: Fleet, hauls: Hauls) {
  var totals = List.filled(histories.ceil_div(lanes), Collected {})

  // Sums of floats depend on their order, which is the scenario's, as in the plain forecast.
  for place in List
      .filled_by(fleet.members.size, at => at)
      .sorted_by(at => fleet.members[at].skimmer) {
    oil = column(histories, (at, k) => hauls.at(at, place).oil[k])
    liquid = column(histories, (at, k) => hauls.at(at, place).liquid[k])
    @volumes[haul_index(place)].add(oil[..histories])
    edit haul = @hauls[place]
    haul.histories += liquid[..histories].count(volume => volume > 0.0)
    haul.oil += math.sum(oil[..histories])
    haul.liquid += math.sum(liquid[..histories])
    for at, edit total in totals {
      for k in 0..lanes {
        total.oil[k] += hauls.at(at, place).oil[k]
        total.liquid[k] += hauls.at(at, place).liquid[k]
      }
    }
  }

  @add_storage(histories, totals, :oil, :water, :liquid)
}

simd fn Tally.add_storage(
  edit self,
  histories: Size,
  totals: [Collected],
  oil: Volume,
  water: Volume,
  liquid: Volume,
) {
  @add(oil, histories, (at, k) => totals[at].oil[k])
  @add(water, histories, (at, k) => totals[at].liquid[k] - totals[at].oil[k])
  @add(liquid, histories, (at, k) => totals[at].liquid[k])
}
