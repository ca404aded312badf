// How many histories had each number of hours.
import masks
import ../estimate { Estimate, rank_of }

pub type Histogram { counts: List<u32> = [] }

pub fn Histogram.new() -> Histogram { Histogram {} }

// As many as a group has.
const block_size = 256

// Most of a group's histories have one of a few values, and adding 1 to the same count again and
// again is slow. So unless they're spread wider than this, each value is counted with vectors.
const most_spread = 100

pub simd fn Histogram.add(edit self, hours: [i32]) {
  least = hours.min() else return
  most = hours.max() else return
  @counts.grow_to(Int(most) + 1, 0)
  if hours.size != block_size or most - least > most_spread {
    for hour in hours { @counts[Int(hour)] += 1 }
    return
  }

  // They differ by less than 256, so their low bytes tell them apart.
  var low_bytes = [u8(0); block_size]
  for at in 0..block_size { low_bytes[at] = u8.wrap(hours[at]) }
  for hour in Int(least)..=Int(most) {
    byte = u8.wrap(hour)
    var count = 0
    for at in 0..block_size by 64 {
      count += masks.bitmask_x64(k => low_bytes[at + k] == byte).count_ones()
    }

    @counts[hour] += u32(count)
  }
}

pub fn Histogram.merge(edit self, other: Histogram) {
  @counts.grow_to(other.counts.size, 0)
  for hour, count in other.counts { @counts[hour] += count }
}

pub fn Histogram.count_above(self, hour: Size) -> Int {
  @counts[min(hour + 1, @counts.size)..].sum(count => Int(count))
}

pub fn Histogram.estimate(self) -> Estimate {
  var histories = 0, total = 0
  for hour, count in @counts {
    histories += count
    total += hour * count
  }

  Estimate {
    low: @value_at(rank_of(10, histories)),
    typical: @value_at(rank_of(50, histories)),
    high: @value_at(rank_of(90, histories)),
    mean: F64(total) / F64(histories),
  }
}

fn Histogram.value_at(self, rank: Int) -> F64 {
  var seen = 0
  for hour, count in @counts {
    seen += count
    if seen > rank { return F64(hour) }
  }

  panic("a rank is below the number of histories")
}
