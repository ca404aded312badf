import ../plain_forecast { plain_estimate }

test "merged histograms give the estimate of all their values" (first: List<u8>, last: u8) {
  var histogram = Histogram.new(), other = Histogram.new()
  histogram.add(first.map(hour => i32(hour)))
  other.add([i32(last)])
  histogram.merge(other)
  expect histogram.estimate() == plain_estimate((first + [last]).map(hour => F64(hour)))
  expect histogram.count_above(last) == first.count(hour => hour > last)
}
