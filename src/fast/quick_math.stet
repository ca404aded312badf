// Cheaper ways to get exactly the answers of `/ 1000.0` and `cbrt`. test/quick_math.stet tries them
// on every float that the simulation can give them.

// Unlike min and max, these are one instruction, since they don't look out for a NaN or -0.
pub inline fn lesser(a: F32, b: F32) -> F32 {
  if a < b { a } else { b }
}

pub inline fn greater(a: F32, b: F32) -> F32 {
  if a > b { a } else { b }
}

const thousandth_head: F32 = 0.001
const thousandth_tail = F32(0.001 - F64(thousandth_head))

// The processor has one divider and several multipliers, and the skimming loops keep the divider
// busy.
pub inline fn thousandth(x: F32) -> F32 { x.mul_add(thousandth_head, x * thousandth_tail) }

// That it rounds exactly as dividing does is only tested.
pub proof fn thousandth_is_close(x: F32) {
  require 0.0 <= x <= 2e9
  claim (F64(thousandth(x)) - F64(x) / 1000.0).abs() <= F64(x) * 1e-9 + 1e-30
}

pub proof fn thousandth_of_nothing(x: F32) {
  claim if x == 0.0 { thousandth(x) == 0.0 }
  claim if x.is_nan() { thousandth(x).is_nan() }

  prove thousandth(F32.nan()).is_nan()
}

// Covers the error of both `cube_root_bounds` and `cbrt`, as a share of the cube.
const root_margin: F32 = 6e-10

// Estimates 1 / x.cbrt(), to about three parts in a million.
pub inline fn inverse_cube_root(x: F32) -> F32 {
  // This takes a third of the exponent, and is within 5%. The cubic is fitted to what's left.
  guess = F32.from_bits(u32.wrap(0x54a0_0000 - i32(x.bits() >> 16) * 21_845))
  cube = (x * guess) * (guess * guess)
  guess * cube.mul_add(-0.18913058, 0.79055245).mul_add(cube, -1.3469782).mul_add(cube, 1.7455553)
}

// Returns two floats that x.cbrt() is between. They're the same for over 99% of numbers, and take a
// third of its time, since it works in 64 bits. `inverse` is `inverse_cube_root(x)`.
pub inline fn cube_root_bounds(x: F32, inverse: F32) -> (F32, F32) {
  // It's a step of Newton's method, whose residual is kept exact by fused multiplications.
  inverse_square = inverse * inverse
  root = x * inverse_square
  square = root * root
  residual = (-root).mul_add(root.mul_add(root, -square), (-root).mul_add(square, x))
  slope = inverse_square * (1.0 / 3.0)
  (
    x.mul_add(-root_margin, residual).mul_add(slope, root),
    x.mul_add(root_margin, residual).mul_add(slope, root),
  )
}

expect thousandth(0.0) == 0.0 and thousandth(2500.0) == 2.5
expect cube_root_bounds(0.0, inverse_cube_root(0.0)) == (0.0, 0.0)
expect cube_root_bounds(27.0, inverse_cube_root(27.0)) == (3.0, 3.0)
