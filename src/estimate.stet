// How a quantity varies over the histories.

// `low`, `typical` and `high` are the 10th, 50th and 90th percentiles.
pub data Estimate { low: F64, typical: F64, high: F64, mean: F64 }

// Where a percentile is among `count` sorted values, counting from 0.
pub fn rank_of(percent: Int, count: Int) -> Int { (count * percent).ceil_div(100) - 1 }
