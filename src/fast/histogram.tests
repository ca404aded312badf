import sim
import ../plain_forecast { plain_estimate }

test "merged histograms give the estimate of all their values" (first: List<u8>, last: u8) {
  var histogram = Histogram.new(), other = Histogram.new()
  histogram.add(first.map(hour => i32(hour)))
  other.add([i32(last)])
  histogram.merge(other)
  expect histogram.estimate() == plain_estimate((first + [last]).map(hour => F64(hour)))
  expect histogram.count_above(last) == first.count(hour => hour > last)
}

test "a whole group is counted the same, however it's spread" (least: u8) {
  spread = sim.one_of([0, 3, most_spread, most_spread + 1, 700])
  hours = List.filled_by(block_size, _ => i32(Int(least) + Sim.below(spread + 1)))
  var whole = Histogram.new(), singly = Histogram.new()
  whole.add(hours)
  for hour in hours { singly.add([hour]) }
  expect whole == singly
}
