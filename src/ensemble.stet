// The set of histories that a forecast is made from.
import ./aging { Batch }
import ./estimate { Estimate }
import ./rows { lanes }
import ./scenario { Scenario }

// A year, which is far longer than a slick lasts.
pub const max_hours = 8760

pub type HourCount = Int where 1 <= it <= max_hours
pub type HistoryCount = Int where 1 <= it <= 1_000_000

pub data Ensemble { histories: HistoryCount, hours: HourCount, seed: Int }

pub fn Ensemble.batch_count(self) -> Size { @histories.ceil_div(lanes) }

// The last batch may have lanes to spare.
pub fn Ensemble.lanes_used(self, index: Size) -> Size { min(lanes, @histories - index * lanes) }

pub fn Ensemble.batch(self, scenario: Scenario, index: Size) -> Batch {
  Batch.new(scenario, @seed, index, @hours)
}

// `results` has an item for each batch, and `value` reads one lane of it. The last batch's spare
// lanes are left out.
pub fn Ensemble.estimate<T>(self, results: [T], value: fn(T, Size) -> F64) -> Estimate {
  require results.size == @batch_count()

  Estimate.of(List.filled_by(@histories, at => value(results[at / lanes], at % lanes)))
}

// The share of the histories that pass a test, with the same arguments as `estimate`.
pub fn Ensemble.share<T>(self, results: [T], passes: fn(T, Size) -> Bool) -> F64 {
  require results.size == @batch_count()

  var count = 0
  for at in 0..@histories { count += Int(passes(results[at / lanes], at % lanes)) }
  F64(count) / F64(@histories)
}

test "spare lanes aren't counted" {
  ensemble = Ensemble { histories: 17, hours: 1, seed: 1 }
  expect ensemble.estimate([0, 16], (first, k) => F64(first + k)).mean == 8.0
  expect ensemble.share([0, 16], (first, k) => first + k >= 16) == 1.0 / 17.0
}
