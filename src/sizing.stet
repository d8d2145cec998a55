// Finds the length, in bits, of the shortest frame of whole bytes that holds a caller's data.

part proofs/fitting

import ./design { Polynomials, RingBits, SetupError }
import ./gf2
import ./setup { Setup }

pub fn fit_given(data_bytes: Int, setup: Setup, polynomials: Polynomials) -> Size {
  proved require setup.polynomials == polynomials
  claim if succeeds {
    result % 8 == 0 and setup.is_shortest_for(data_bytes, result / 8)
  }

  claim if fails SetupError.data_out_of_range(most) {
    setup.holds_at_most(most) and not 1 <= data_bytes <= most
  }

  longest = design.check_polynomials(setup, polynomials)
  check_bytes = (polynomials.ring_bits + gf2.degree(polynomials.field)).ceil_div(8)
  most = max(0, longest / 8 - check_bytes)
  prove every bytes: Int {
    setup.room(bytes) == if bytes <= longest / 8 { max(0, bytes - check_bytes) } else { 0 }
  }

  prove setup.room(longest / 8) == most
  if not 1 <= data_bytes <= most { fail SetupError.data_out_of_range(most) }
  8 * (data_bytes + check_bytes)
}

// A higher degree never makes the frame shorter, so the first that has room is the best. It's also
// the one that `design.choose` takes for that frame.
pub fn fit_chosen(data_bytes: Int, setup: Setup) -> Size {
  proved require setup.polynomials is none
  claim if succeeds {
    result % 8 == 0 and setup.is_shortest_for(data_bytes, result / 8)
  }

  claim if fails SetupError.data_out_of_range(most) {
    setup.holds_at_most(most) and not 1 <= data_bytes <= most
  }

  ring_bits = design.shortest_ring(setup)
  var most = 0
  for degree in setup.burst_bits..gf2.max_degree + 1 {
    invariant most == most_below(setup, degree, ring_bits), not 1 <= data_bytes <= most

    longest = design.longest_frame(ring_bits, (1 << degree) - 1, setup.reject_dead_wire)
    check_bytes = (ring_bits + degree).ceil_div(8)
    room = longest / 8 - check_bytes
    prove room == degree_room(setup, degree, ring_bits)
    if 1 <= data_bytes <= room {
      proof first_degree_is_shortest(setup, ring_bits, degree, data_bytes)
      return 8 * (data_bytes + check_bytes)
    }

    most = max(most, room)
  }

  proof best_degree_holds_most(setup, ring_bits)
  fail SetupError.data_out_of_range(most)
}
