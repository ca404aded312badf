// Histories are simulated a batch at a time. A row holds one quantity for a whole batch, with one
// history in each SIMD lane, so `for k in 0..lanes` over rows compiles to vector instructions.

pub const lanes = 16

pub type Floats = [F32; lanes]
pub type Counts = [i32; lanes]

pub const zero_floats: Floats = [0.0; lanes]
pub const zero_counts: Counts = [0; lanes]
