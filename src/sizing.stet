// Finds the length, in bits, of the shortest frame of whole bytes that holds a caller's data.

import ./design { Polynomials, SetupError }
import ./gf2

pub fn fit_given(
  data_bytes: Int,
  burst_bits: Int,
  polynomials: Polynomials,
  reject_dead_wire: Bool,
  detect_bits: Int?,
) -> Size {
  longest = design.check_polynomials(burst_bits, polynomials, reject_dead_wire, detect_bits)
  check_bytes = (polynomials.ring_bits + gf2.degree(polynomials.field)).ceil_div(8)
  most = max(0, longest / 8 - check_bytes)
  if not 1 <= data_bytes <= most { fail SetupError.data_out_of_range(most) }
  8 * (data_bytes + check_bytes)
}

// A higher degree never makes the frame shorter, so the first that has room is the best. It's also
// the one that `design.choose` takes for that frame.
pub fn fit_chosen(
  data_bytes: Int,
  burst_bits: Int,
  reject_dead_wire: Bool,
  detect_bits: Int?,
) -> Size {
  ring_bits = design.shortest_ring(burst_bits, detect_bits)
  var most = 0
  for degree in burst_bits..gf2.max_degree + 1 {
    longest = design.longest_frame(ring_bits, (1 << degree) - 1, reject_dead_wire)
    check_bytes = (ring_bits + degree).ceil_div(8)
    room = longest / 8 - check_bytes
    if 1 <= data_bytes <= room { return 8 * (data_bytes + check_bytes) }
    most = max(most, room)
  }

  fail SetupError.data_out_of_range(most)
}
