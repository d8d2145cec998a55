// Counts what became of the frames on a wire.

import ./design { BurstBits, max_burst_bits }

pub type Tally {
  pub readonly clean: Int = 0,
  pub readonly rejected: Int = 0,
  by_length: [Int; max_burst_bits] = [0; max_burst_bits],  // Bursts of one bit come first.
}

pub fn Tally.new() -> Tally { Tally {} }

// How many of the mended bursts had this length.
pub fn Tally.bursts(self, length: BurstBits) -> Int { @by_length[length - 1] }

pub fn Tally.mended(self) -> Int { @by_length.sum() }
pub fn Tally.frames(self) -> Int { @clean + @mended() + @rejected }

// These aren't methods, so that they stay inside the package when Tally is passed out of it.
pub fn count_clean(edit tally: Tally) { tally.clean += 1 }
pub fn count_rejected(edit tally: Tally) { tally.rejected += 1 }
pub fn count_burst(edit tally: Tally, length: BurstBits) { tally.by_length[length - 1] += 1 }
