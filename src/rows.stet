// Histories are simulated a batch at a time. A row holds one quantity for a whole batch, with one
// history in each SIMD lane, so `for k in 0..lanes` over rows compiles to vector instructions.

pub const lanes = 16

pub type Floats = [F32; lanes]
pub type Counts = [i32; lanes]

pub type Lane = i32 where 0 <= it < lanes
pub type Picks = [Lane; lanes]

pub const zero_floats: Floats = [0.0; lanes]
pub const zero_counts: Counts = [0; lanes]

pub inline fn any_nonzero(row: Counts) -> Bool {
  claim if not result {
    every k in 0..lanes { row[k] == 0 }
  }

  // A bit for each lane is one compare, where an OR of the lanes would take several shuffles.
  var bits: u32 = 0
  for k in 0..lanes {
    bits |= if row[k] != 0 { u32(1) << k } else { 0 }
  }

  bits != 0
}

// Returns the row, with `value` in each lane where the mask isn't 0.
pub inline fn overwritten(row: Counts, mask: Counts, value: i32) -> Counts {
  claim every k in 0..lanes {
    result[k] == if mask[k] != 0 { value } else { row[k] }
  }

  var changed = zero_counts
  for k in 0..lanes {
    changed[k] = if mask[k] != 0 { value } else { row[k] }
  }

  changed
}

// Returns a row whose lane k is the given row's lane `picks[k]`.
pub inline fn picked<T: Plain>(row: [T; lanes], picks: Picks) -> [T; lanes] {
  claim every k in 0..lanes { identical(result[k], row[Int(picks[k])]) }

  var chosen = copy row
  for k in 0..lanes { chosen[k] = row[Int(picks[k])] }
  chosen
}
