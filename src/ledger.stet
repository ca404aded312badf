// Where each history's oil is. It's counted in whole billionths of the spill, called parts, so no
// rounding can lose or invent any.
import ./rows { Counts, Floats, Picks, lanes, picked, zero_counts }

pub const whole_spill = 1_000_000_000

pub type Ledger {
  pub readonly floating: Counts = [whole_spill; lanes],
  pub readonly evaporated: Counts = zero_counts,
  pub readonly dispersed: Counts = zero_counts,
  pub readonly recovered: Counts = zero_counts,
}
  claim every k in 0..lanes {
    @floating[k] + @evaporated[k] + @dispersed[k] + @recovered[k] == whole_spill
  }
  claim every k in 0..lanes {
    @floating[k] >= 0 and @evaporated[k] >= 0 and @dispersed[k] >= 0 and @recovered[k] >= 0
  }

pub fn cubic_meters(parts: i32, spilled: F32) -> F64 {
  F64(parts) / F64(whole_spill) * F64(spilled)
}

pub fn Ledger.new() -> Ledger { Ledger {} }

pub inline fn Ledger.pick(self, picks: Picks) -> Ledger {
  Ledger {
    floating: picked(@floating, picks),
    evaporated: picked(@evaporated, picks),
    dispersed: picked(@dispersed, picks),
    recovered: picked(@recovered, picks),
  }
}

// Each of these moves the given number of parts out of the floating oil, or all that's left.
pub inline fn Ledger.evaporate(edit self, parts: Floats) {
  move(parts, edit @floating, edit @evaporated)
}

pub inline fn Ledger.disperse(edit self, parts: Floats) {
  move(parts, edit @floating, edit @dispersed)
}

pub inline fn Ledger.recover(edit self, parts: Floats) {
  move(parts, edit @floating, edit @recovered)
}

// The sums are proved not to wrap. A plain + would keep a guard, and the loop wouldn't vectorize.
inline fn move(parts: Floats, edit from: Counts, edit to: Counts) {
  proved require every k in 0..lanes {
    from[k] >= 0 and to[k] >= 0 and from[k] + to[k] <= whole_spill
  }

  claim every k in 0..lanes { from[k] + to[k] == old from[k] + old to[k] }
  claim every k in 0..lanes { 0 <= from[k] <= old from[k] }
  claim every k in 0..lanes {
    to[k] == old to[k] + min(parts[k].to_int_clamped(0, whole_spill), old from[k])
  }

  for k in 0..lanes {
    moved = min(i32(parts[k].to_int_clamped(0, whole_spill)), from[k])
    from[k] = from[k] -% moved
    to[k] = to[k] +% moved
  }
}

test "oil moves to the account that's named, and never more than is floating" {
  var ledger = Ledger.new()
  ledger.evaporate([300_000_000.0; lanes])
  ledger.disperse([5.9; lanes])
  ledger.recover([2e9; lanes])
  expect ledger.evaporated[0] == 300_000_000 and ledger.dispersed[7] == 5
  expect ledger.recovered[15] == 699_999_995 and ledger.floating == zero_counts
}
