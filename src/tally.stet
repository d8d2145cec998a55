// Counts what became of the frames on a wire.

import ../firecode { FrameError }
import ./design { BurstBits, max_burst_bits }

pub type Tally {
  pub readonly clean: Int = 0,
  pub readonly rejected: Int = 0,
  pub readonly wrong_size: Int = 0,
  pub readonly dead_wire: Int = 0,
  pub readonly unmendable: Int = 0,
  by_length: [Int; max_burst_bits] = [0; max_burst_bits],  // Bursts of one bit come first.
}
  claim @rejected == @wrong_size + @dead_wire + @unmendable

pub fn Tally.new() -> Tally {
  claim result.clean == 0 and result.rejected == 0 and result.by_length.sum() == 0
  claim result.wrong_size == 0 and result.dead_wire == 0 and result.unmendable == 0
  claim every length: BurstBits { result.bursts(length) == 0 }

  Tally {}
}

// How many of the mended bursts had this length.
pub fn Tally.bursts(self, length: BurstBits) -> Int { @by_length[length - 1] }

pub fn Tally.mended(self) -> Int {
  claim result == @by_length.sum()

  var total = 0
  for count in @by_length { total = add_counts(total, count) }
  total
}

pub fn Tally.frames(self) -> Int {
  claim result == @clean + @by_length.sum() + @rejected

  add_counts(add_counts(@clean, @mended()), @rejected)
}

// This is the package's only panic.
pub fn add_counts(a: Int, b: Int) -> Int {
  a.checked_add(b) else panic("no wire carries 2^63 frames")
}

// These aren't methods, so that they stay inside the package when Tally is passed out of it.
pub fn count_clean(edit tally: Tally) { tally.clean = add_counts(tally.clean, 1) }

// Without `inline`, each rejected frame would pay for a call.
pub inline fn count_rejected(edit tally: Tally, reason: FrameError) {
  tally.rejected = add_counts(tally.rejected, 1)
  match reason {
    :wrong_size => tally.wrong_size = add_counts(tally.wrong_size, 1)
    :dead_wire => tally.dead_wire = add_counts(tally.dead_wire, 1)
    :not_a_burst | :outside_frame => tally.unmendable = add_counts(tally.unmendable, 1)
  }
}

pub fn count_burst(edit tally: Tally, length: BurstBits) {
  tally.by_length[length - 1] = add_counts(tally.by_length[length - 1], 1)
}
