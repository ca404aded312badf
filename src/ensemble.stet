// The set of histories that a forecast is made from.
import ./aging { Batch }
import ./rows { lanes }
import ./scenario { Scenario }

// A year, which is far longer than a slick lasts.
pub const max_hours = 8760

pub type HourCount = Int where 1 <= it <= max_hours
pub type HistoryCount = Int where 1 <= it <= 1_000_000

pub data Ensemble { histories: HistoryCount, hours: HourCount, seed: Int }

pub fn Ensemble.batch_count(self) -> Size { @histories.ceil_div(lanes) }

pub fn Ensemble.batch(self, scenario: Scenario, index: Size) -> Batch {
  Batch.new(scenario, @seed, index, @hours)
}
