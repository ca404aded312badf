import random
import sim
import ../plain_forecast { plain_estimate }

// Adds the values in rounds of `round_size`, and narrows after each.
fn digest_of(values: [F64], round_size: Size, margin: F64) -> Digest {
  var digest = Digest.new()
  for round in values.chunks(round_size) {
    if digest.count > 0 { digest.narrow(values.size, margin) }
    for piece in round.chunks(19) {
      var part = digest.blank()
      part.add(piece)
      digest.merge(part)
    }
  }

  digest
}

fn estimate_of(values: [F64], round_size: Size, margin: F64) -> Estimate? {
  var digest = digest_of(values, round_size, margin)
  digest.estimate()
}

// The sums of small whole numbers are exact, so even the means have to be the same.
test "in any order and with any ties, an estimate is exact or refused" (bytes: List<u8>) {
  kinds = sim.one_of([1, 2, 5, 256])
  values = bytes.map(byte => F64(Int(byte) % kinds)) + [0.0]
  round_size = 1 + Sim.below(9)
  if estimate_of(values, round_size, sim.one_of([0.0, 1.0, 3.0])) is some(estimate) {
    expect estimate == plain_estimate(values)
  }

  expect estimate_of(values, round_size, F64(values.size)) == plain_estimate(values)
}

test "of independent values, few are kept" {
  var rng = random.new(each(0..4))
  floor = each(0, 30_000, 70_000)
  values = List.filled_by(20_000, _ => F64(max(floor, rng.below(100_000))))
  var digest = digest_of(values, 2000, 5.0)
  expect digest.kept.size < 600 and digest.estimate() == plain_estimate(values)
}

test "values that drift out of the brackets are refused" {
  slope = each(1, -1)
  expect estimate_of(List.filled_by(1000, at => F64(slope * at)), 500, 5.0) is none
}

test "the mean is the plain one to the last bit in one round, or if the values are all the same" {
  thirds = List.filled_by(500, at => F64(at * 77 % 500) / 3.0)
  expect estimate_of(thirds, 500, 5.0) == plain_estimate(thirds)
  tenths = List.filled(500, 0.1)
  expect estimate_of(tenths, 100, 5.0) == plain_estimate(tenths)
}
