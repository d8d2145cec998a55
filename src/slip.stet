// What reading a sealed frame one bit late or early adds to its remainder, by either polynomial.
//
// Reading it late multiplies it by x, drops a bit at x^n and adds one at x^0. Every sealed frame
// leaves the mark, so the damage depends on those two bits alone.

// `whole` is the remainder of x^n, for a frame of n bits. `first` is the bit that's lost, and
// `last` is the one that follows the frame.
pub fn late(mark: u64, whole: u64, first: Bool, last: Bool, modulus: u64) -> u64 {
  times_x(mark, modulus) ^ (if first { whole } else { 0 }) ^ u64(last) ^ mark
}

// Here `first` comes before the frame, and `last` is lost. The frame that was sent is a late
// reading of the one that arrived, so this is the same damage, one bit further on.
pub fn early(mark: u64, whole: u64, first: Bool, last: Bool, modulus: u64) -> u64 {
  over_x(late(mark, whole, first, last, modulus), modulus)
}

fn times_x(remainder: u64, modulus: u64) -> u64 {
  doubled = remainder <<% 1
  min(doubled, doubled ^ modulus)
}

fn over_x(remainder: u64, modulus: u64) -> u64 {
  (if remainder & 1 == 1 { remainder ^ modulus } else { remainder }) >> 1
}
