// Makes up weather histories within the team's ranges.
import random
import ./rows { Floats, lanes, zero_floats }
import ./scenario { Weather }
import ./units { Span }

// In an hour, the wind moves by at most this share of its range, so a calm or a blow lasts about a
// day.
const max_wind_step: F32 = 0.15

// In an hour, the waves close this share of their gap to the wind.
const wave_response: F32 = 0.33

data Range { low: F32, width: F32 }

fn Range.of(span: Span) -> Range {
  Range { low: F32(span.low), width: F32(span.high - span.low) }
}

// A level says where a quantity is in its range, from 0 to 1.
pub type Sea {
  wind_range: Range,
  wave_range: Range,
  noise: [u32; lanes],
  wind_level: Floats,
  pub readonly wave_level: Floats,
  pub readonly temperature: Floats,
}

// Draws one value for each lane, evenly from the span.
pub fn draw(span: Span, edit generators: [random.Rng; lanes]) -> Floats {
  var row = zero_floats
  for k in 0..lanes {
    row[k] = F32(span.low + generators[k].float() * (span.high - span.low))
  }

  row
}

pub fn Sea.new(ranges: Weather, edit generators: [random.Rng; lanes]) -> Sea {
  var noise = [u32(0); lanes]
  for k in 0..lanes { noise[k] = u32.wrap(generators[k].next()) }
  level = draw(Span { low: 0.0, high: 1.0 }, edit generators)
  temperature = draw(ranges.temperature, edit generators)
  Sea {
    wind_range: Range.of(ranges.wind),
    wave_range: Range.of(ranges.waves),
    noise,
    wind_level: level,
    wave_level: level,
    temperature,
  }
}

pub inline fn Sea.copy_lane(edit self, to: Size, other: Sea, from: Size) {
  @noise[to] = other.noise[from]
  @wind_level[to] = other.wind_level[from]
  @wave_level[to] = other.wave_level[from]
  @temperature[to] = other.temperature[from]
}

// The wind takes a random walk that bounces off the ends of its range, which keeps every part of
// the range equally likely.
pub inline fn Sea.advance(edit self) {
  for k in 0..lanes {
    @noise[k] = @noise[k] +% 0x9e37_79b9
    level = (@wind_level[k] + max_wind_step * signed_noise(@noise[k])).abs()
    @wind_level[k] = if level > 1.0 { 2.0 - level } else { level }
    @wave_level[k] += wave_response * (@wind_level[k] - @wave_level[k])
  }
}

pub inline fn Sea.wind(self) -> Floats { at_levels(@wind_range, @wind_level) }

pub inline fn Sea.waves(self) -> Floats { at_levels(@wave_range, @wave_level) }

inline fn at_levels(range: Range, levels: Floats) -> Floats {
  var row = zero_floats
  for k in 0..lanes { row[k] = range.low + levels[k] * range.width }
  row
}

// Hashes a counter to a number from -1 to 1, with MurmurHash3's finalizer. Unlike random.Rng, it
// needs only 32-bit lanes.
inline fn signed_noise(counter: u32) -> F32 {
  first = (counter ^ (counter >> 16)) *% 0x85eb_ca6b
  second = (first ^ (first >> 13)) *% 0xc2b2_ae35
  F32(i32.wrap(second ^ (second >> 16))) / 2_147_483_648.0
}

// Each history has a generator of its own, so it doesn't depend on how many others there are.
pub fn generators_for(seed: Int, batch: Size) -> [random.Rng; lanes] {
  var generators = [random.new(seed); lanes]
  for k in 0..lanes { generators[k] = random.stream(seed, batch * lanes + k) }
  generators
}

test "the weather stays in its ranges, changes gradually and covers them evenly" {
  var generators = generators_for(1, 0), visits = [0; 4]
  ranges = Weather {
    wind: Span { low: 2.0, high: 10.0 },
    waves: Span { low: 0.5, high: 1.5 },
    temperature: Span { low: 26.0, high: 30.0 },
  }

  var sea = Sea.new(ranges, edit generators)
  expect sea.temperature.all(degrees => 26.0 <= degrees <= 30.0)
  for _ in 0..4000 {
    before = sea.wind()
    sea.advance()
    expect sea.waves().all(height => 0.5 <= height <= 1.5)
    for k, wind in sea.wind() {
      expect 2.0 <= wind <= 10.0 and (wind - before[k]).abs() <= 1.201
      visits[((wind - 2.0) / 2.0).to_int_clamped(0, 3)] += 1
    }
  }

  expect visits.all(count => 14_000 < count < 18_000)
}
