// How many histories had each number of hours.
import ../estimate { Estimate, rank_of }

pub type Histogram { counts: List<u32> = [] }

pub fn Histogram.new() -> Histogram { Histogram {} }

pub simd fn Histogram.add(edit self, hours: [i32]) {
  @counts.grow_to(Int(hours.max() else 0) + 1, 0)
  edit counts = @counts[..]
  for hour in hours { counts[Int(hour)] += 1 }
}

pub fn Histogram.merge(edit self, other: Histogram) {
  @counts.grow_to(other.counts.size, 0)
  for hour, count in other.counts { @counts[hour] += count }
}

pub fn Histogram.count_above(self, hour: Size) -> Int {
  @counts[min(hour + 1, @counts.size)..].sum(count => Int(count))
}

pub fn Histogram.estimate(self) -> Estimate {
  var histories = 0, total = 0
  for hour, count in @counts {
    histories += count
    total += hour * count
  }

  Estimate {
    low: @value_at(rank_of(10, histories)),
    typical: @value_at(rank_of(50, histories)),
    high: @value_at(rank_of(90, histories)),
    mean: F64(total) / F64(histories),
  }
}

fn Histogram.value_at(self, rank: Int) -> F64 {
  var seen = 0
  for hour, count in @counts {
    seen += count
    if seen > rank { return F64(hour) }
  }

  panic("a rank is below the number of histories")
}
