// Finds an Estimate's exact percentiles without keeping every value.
//
// Histories are independent, so those seen so far say roughly where each percentile will end up. A
// digest keeps the values near there, and only counts the rest. If a percentile lands elsewhere
// after all, it says so, and never guesses.
import masks
import math
import sorted/numbers
import ../estimate { Estimate, rank_of }

const percents = [10, 50, 90]

// The values between `low` and `high` are kept. Those at the ends are only counted, since many
// histories may have the same one.
data Bracket {
  low: F64 = -F64.infinity(),
  high: F64 = F64.infinity(),
  below_low: Int = 0,
  through_low: Int = 0,
  through_high: Int = 0,
}

pub type Digest {
  brackets: [Bracket; 3] = [Bracket {}; 3],
  kept: List<F64> = [],
  count: Int = 0,
  total: F64 = 0.0,
}

pub fn Digest.new() -> Digest { Digest {} }

// An empty digest, which can be merged into this one until this one is narrowed.
pub fn Digest.blank(self) -> Digest {
  var blank = Digest {}
  for at, bracket in @brackets {
    blank.brackets[at] = Bracket { low: bracket.low, high: bracket.high }
  }

  blank
}

const block_size = 64

pub simd fn Digest.add(edit self, values: [F64]) {
  @count += values.size
  @total += math.sum(values)
  for block in values.chunks(block_size) {
    if block.size == block_size {
      @add_block(block)
      continue
    }

    // No comparison counts a NaN.
    var padded = [F64.nan(); block_size]
    padded[..block.size].copy_from(block)
    @add_block(padded)
  }
}

inline fn Digest.add_block(edit self, values: [F64]) {
  require values.size == block_size

  var to_keep: u64 = 0
  for edit bracket in @brackets {
    through_low = masks.bitmask_x64(k => values[k] <= bracket.low)
    bracket.below_low += masks.bitmask_x64(k => values[k] < bracket.low).count_ones()
    bracket.through_low += through_low.count_ones()
    bracket.through_high += masks.bitmask_x64(k => values[k] <= bracket.high).count_ones()
    to_keep |= masks.bitmask_x64(k => values[k] < bracket.high) & ~through_low
  }

  while to_keep != 0 {
    @kept.push(values[masks.first_set_bit(to_keep)])
    to_keep = masks.clear_first_set_bit(to_keep)
  }
}

pub fn Digest.merge(edit self, other: Digest) {
  for at, edit bracket in @brackets {
    bracket.below_low += other.brackets[at].below_low
    bracket.through_low += other.brackets[at].through_low
    bracket.through_high += other.brackets[at].through_high
  }

  @kept.extend(other.kept)
  @count += other.count
  @total += other.total
}

// Closes each bracket in to `margin` standard deviations around where its percentile is expected,
// once there are `final_count` values.
pub fn Digest.narrow(edit self, final_count: Int, margin: F64) {
  require 0 < @count <= final_count

  numbers.sort_floats(edit @kept)
  seen = F64(@count)
  for at, percent in percents {
    share = F64(percent) / 100.0
    deviation = (seen * share * (1.0 - share) * (1.0 - seen / F64(final_count))).sqrt()
    reach = (margin * (deviation + 1.0)).to_int_clamped(0, @count)
    rank = rank_of(percent, @count)
    @brackets[at] = @brackets[at].narrowed(@kept, rank - reach, rank + reach)
  }

  brackets = @brackets
  @kept.retain(value => brackets.any(bracket => bracket.low < value < bracket.high))
}

// Reserves what it's likely to keep of `count` values in all, and a tenth more. Growing by doubling
// would leave several old copies of the list on the heap.
pub fn Digest.make_room(edit self, count: Int) {
  likely = if @count == 0 { count } else { @kept.size * count / @count * 11 / 10 }
  @kept.reserve_exact(likely - @kept.size)
}

// Moves each end in to the value of that rank, if it's known.
fn Bracket.narrowed(self, sorted: [F64], low_rank: Int, high_rank: Int) -> Bracket {
  inside = @inside(sorted)
  var narrowed = copy self
  if inside.get(low_rank - @through_low) is some(low) {
    narrowed.low = low
    narrowed.below_low = @through_low + inside.partition_point(value => value < low)
    narrowed.through_low = @through_low + inside.partition_point(value => value <= low)
  }

  if @value_at(sorted, high_rank) is some(high) and high < @high {
    narrowed.high = high
    narrowed.through_high = @through_low + inside.partition_point(value => value <= high)
  }

  narrowed
}

fn Bracket.inside(self, sorted: [F64]) -> [F64] {
  above = sorted[sorted.partition_point(value => value <= @low)..]
  above[..above.partition_point(value => value < @high)]
}

// Ranks count from 0.
fn Bracket.value_at(self, sorted: [F64], rank: Int) -> F64? {
  if rank < @below_low or rank >= @through_high { return none }
  if rank < @through_low { return @low }
  @inside(sorted).get(rank - @through_low) else @high
}

// Returns none if a percentile is outside its bracket.
pub fn Digest.estimate(edit self) -> Estimate? {
  require @count > 0

  numbers.sort_floats(edit @kept)
  Estimate {
    low: try @percentile(0),
    typical: try @percentile(1),
    high: try @percentile(2),
    mean: @total_in_order() / F64(@count),
  }
}

fn Digest.percentile(self, at: Size) -> F64? {
  @brackets[at].value_at(@kept, rank_of(percents[at], @count))
}

// Adds from the least value up, as the plain forecast does, if every value is known. Otherwise the
// last bits may differ. Those show only if the mean is halfway between two printed figures, as it
// can be when every history is the same.
fn Digest.total_in_order(self) -> F64 {
  if @kept.size == @count { return @kept.sum() }
  middle = @brackets[1]
  if middle.through_low - middle.below_low < @count { return @total }
  var total = 0.0
  for _ in 0..@count { total += middle.low }
  total
}
