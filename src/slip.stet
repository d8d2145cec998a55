// What reading a sealed frame one bit late or early adds to its remainder, by either polynomial.
//
// Reading n bits late multiplies them by x, drops a bit at x^n and adds one at x^0. Every sealed
// frame leaves the mark, so the damage depends on those two bits alone.

part proofs/slip_damage

import ./algebra { is_reduced, shifted }
import ./wire { BitOrder, bit_at, is_one_bit_late, register_after }

// `first` and `last` are the bits at the frame's two ends, of which one is lost and one is gained.
pub data Slip { is_late: Bool, first: Bool, last: Bool }

pub const kinds: [Slip; 8] = [
  Slip { is_late: true, first: false, last: false },
  Slip { is_late: true, first: false, last: true },
  Slip { is_late: true, first: true, last: false },
  Slip { is_late: true, first: true, last: true },
  Slip { is_late: false, first: false, last: false },
  Slip { is_late: false, first: false, last: true },
  Slip { is_late: false, first: true, last: false },
  Slip { is_late: false, first: true, last: true },
]

// Whether this slip makes `sent` into `arrived`. If a frame arrives early, the one that was sent is
// a late reading of it.
pub spec fn Slip.describes(self, sent: [u8], arrived: [u8], count: Int, order: BitOrder) -> Bool {
  (earlier, later) = if @is_late { (sent, arrived) } else { (arrived, sent) }
  is_one_bit_late(earlier, later, count, order)
    and @first == (bit_at(earlier, 0, order) == 1)
    and @last == (bit_at(later, count - 1, order) == 1)
}

// `whole` is the remainder of x^n, for a frame of n bits.
pub fn Slip.damage(self, mark: u64, whole: u64, modulus: u64) -> u64 {
  proved require modulus & 1 == 1, is_reduced(mark, modulus), is_reduced(whole, modulus)
  claim is_reduced(result, modulus)
  claim (if @is_late { result } else { algebra.times_x(result, modulus) })
    == algebra.times_x(mark, modulus) ^ (if @first { whole } else { 0 }) ^ u64(@last) ^ mark

  (moved, top) = (times_x(mark, modulus), if @first { whole } else { 0 })
  late = moved ^ top ^ u64(@last) ^ mark
  proof {
    algebra.sum_is_reduced(moved, top, modulus)
    algebra.sum_is_reduced(moved ^ top, u64(@last), modulus)
  }

  if @is_late { late } else { over_x(late, modulus) }
}

fn times_x(remainder: u64, modulus: u64) -> u64 {
  claim result == algebra.times_x(remainder, modulus)

  doubled = remainder <<% 1
  min(doubled, doubled ^ modulus)
}

fn over_x(remainder: u64, modulus: u64) -> u64 {
  proved require modulus & 1 == 1, is_reduced(remainder, modulus)
  claim is_reduced(result, modulus) and algebra.times_x(result, modulus) == remainder

  proof algebra.step_is_undone(remainder, modulus)
  (if remainder & 1 == 1 { remainder ^ modulus } else { remainder }) >> 1
}
