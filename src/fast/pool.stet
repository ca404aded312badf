// Draws a run of histories, and sorts them so that those in a batch are alike.
//
// A step is taken if any lane needs it, so lanes that differ mostly wait for each other. Sorting
// saves about a quarter of the steps. Histories are independent, so it changes no answer.
import sorted/numbers
import ../aging { Start }
import ../ensemble { Ensemble }
import ../rows { Floats, lanes, zero_floats }
import ../scenario { Scenario }

const index_bits = 10
pub const pool_batches = (1 << index_bits) / lanes

// `origins` says which of the run's histories is in each lane, and leaves out any spare lanes.
pub data Pool { starts: List<Start>, origins: List<Size> }

// Has the ensemble's batches from `first` up to `end`.
pub fn Pool.draw(scenario: Scenario, ensemble: Ensemble, first: Size, end: Size) -> Pool {
  require first < end <= first + pool_batches

  drawn = List.filled_by(end - first, at => Start.draw(scenario, ensemble.seed, first + at))
  count = min(ensemble.histories, end * lanes) - first * lanes
  var keys = List.filled_by(count, at => u32(at))
  if not scenario.skimmers.is_empty() {
    sort_by_traits(edit keys, find_traits(scenario, ensemble.hours, drawn), 0)
  }

  origins = keys.map(key => origin_of(key))
  var starts = copy drawn
  for at, origin in origins {
    starts[at / lanes].copy_lane(at % lanes, drawn[origin / lanes], origin % lanes)
  }

  Pool { starts, origins }
}

// For each batch: a rough measure of its viscosity, its waves on the busiest day and on the day
// before, and its amount. Histories are split by each in turn, into this many parts.
type Traits = [Floats; 4]
const splits = [4, 4, 2, 2]

// The busiest day is taken to be the one around the last arrival, but no later than this.
const latest_busy_hour = 72

simd fn find_traits(scenario: Scenario, hour_count: Size, starts: [Start]) -> List<Traits> {
  last_arrival = scenario.skimmers.map(skimmer => Int(skimmer.arrives)).max() else 0
  end = min(min(last_arrival, latest_busy_hour) + 12, hour_count)
  var traits =
    starts.map(start => [log_viscosity(start, end), zero_floats, zero_floats, start.spilled])
  var seas = starts.map(start => start.sea)
  for hour in 0..end {
    for edit sea in seas { sea.advance() }
    if hour < end - 48 or not scenario.shift.covers(hour) { continue }
    day = if hour >= end - 24 { 1 } else { 2 }
    for at, sea in seas {
      edit total = traits[at][day]
      for k in 0..lanes { total[k] += sea.wave_level[k] }
    }
  }

  traits
}

// It follows ../aging, for oil that has taken up all its water.
inline fn log_viscosity(start: Start, hour: Size) -> Floats {
  log_minutes = (60.0 * F32(hour)).ln()
  oil = start.oil
  var row = zero_floats
  for k in 0..lanes {
    celsius = start.sea.temperature[k]
    evaporated = (0.165 * oil.distilled[k] + 0.045 * (celsius - 15.0)) * log_minutes / 100.0
    from_water = 2.5 * oil.max_water[k] / (100.0 - 0.65 * oil.max_water[k])
    row[k] = oil.viscosity[k].ln() + oil.thickening[k] * evaporated + from_water - 0.055 * celsius
  }

  row
}

// A key has a trait's leading bits, and below them the history's number.
fn origin_of(key: u32) -> Size { Int(key) % (1 << index_bits) }

fn sort_by_traits(edit keys: [u32], traits: [Traits], level: Size) {
  if level >= splits.size or keys.size <= lanes { return }
  for edit key in keys {
    origin = origin_of(key)
    leading = traits[origin / lanes][level][origin % lanes].ordered_bits() >> index_bits
    key = (leading << index_bits) | u32(origin)
  }

  numbers.sort_u32s(edit keys)
  part_size = keys.size.ceil_div(splits[level]).round_up(lanes)
  for start in 0..keys.size by part_size {
    sort_by_traits(edit keys[start..min(start + part_size, keys.size)], traits, level + 1)
  }
}
