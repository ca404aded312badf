// How a quantity varies over the histories.

// `low`, `typical` and `high` are the 10th, 50th and 90th percentiles.
pub data Estimate { low: F64, typical: F64, high: F64, mean: F64 }

pub fn Estimate.of(take values: List<F64>) -> Estimate {
  require values.size > 0

  values.sort_by(value => value)
  Estimate {
    low: percentile(values, 10),
    typical: percentile(values, 50),
    high: percentile(values, 90),
    mean: values.sum() / F64(values.size),
  }
}

// Returns the least value that at least this percentage of them don't exceed.
fn percentile(sorted: [F64], percent: Int) -> F64 { sorted[rank_of(percent, sorted.size)] }

// Where a percentile is among `count` sorted values, counting from 0.
pub fn rank_of(percent: Int, count: Int) -> Int { (count * percent).ceil_div(100) - 1 }

expect Estimate.of([7.0]) == Estimate { low: 7.0, typical: 7.0, high: 7.0, mean: 7.0 }
expect Estimate.of([9.0, 1.0, 2.0]) == Estimate { low: 1.0, typical: 2.0, high: 9.0, mean: 4.0 }

expect Estimate.of(List.filled_by(100, i => F64(100 - i)))
  == Estimate { low: 10.0, typical: 50.0, high: 90.0, mean: 50.5 }
