// Tries fast/quick_math on every float from 2^-41 to 2^31. A slick has from 1e-12 to 1e7 m3, and a
// skimmer pumps from 0.0005 to 1e9 liters of oil.
import parallel
import /src/fast/quick_math { cube_root_bounds, inverse_cube_root, thousandth }

// Counts the mistakes among the floats from 2^power up to twice that.
simd fn mistakes(power: Int) -> u32 {
  first = u32(power + 127) << 23
  var count: u32 = 0
  for step in 0..1 << 23 {
    x = F32.from_bits(first | u32(step))
    (low, high) = cube_root_bounds(x, inverse_cube_root(x))
    root = x.cbrt()
    count = count +% u32((root < low) | (root > high) | (thousandth(x) != x / 1000.0))
  }

  count
}

fn main() -> u8 {
  wrong = parallel.filled_by(72, at => Int(mistakes(at - 41))).sum()
  if wrong == 0 { return 0 }
  Console.print("{wrong} floats get a wrong answer")
  1
}
