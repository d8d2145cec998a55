// Finds the length, in bits, of the shortest frame of whole bytes that holds a caller's data.

part proofs/fitting

import ./design { Polynomials, RingBits, SetupError }
import ./gf2

// All that decides how much a frame of a given length holds.
pub spec data Setup {
  burst_bits: Int,
  polynomials: Polynomials?,
  reject_dead_wire: Bool,
  detect_bits: Int?,
}

// The whole bytes of data in a frame of this many bytes, or 0 if setup refuses it.
pub spec fn Setup.room(self, frame_bytes: Int) -> Int {
  opaque

  bits = 8 * frame_bytes
  wanted = @polynomials else design.choice(bits, @burst_bits, @reject_dead_wire, @detect_bits)
  pair = wanted else return 0
  if not design.is_fire_code(bits, @burst_bits, pair, @reject_dead_wire, @detect_bits) { return 0 }
  (bits - pair.ring_bits - gf2.degree(pair.field)) / 8
}

pub spec fn Setup.is_shortest_for(self, data_bytes: Int, frame_bytes: Int) -> Bool {
  1 <= data_bytes <= @room(frame_bytes) and every bytes: Int {
    if bytes < frame_bytes { @room(bytes) < data_bytes }
  }
}

// Whether some frame holds this much, and none holds more.
pub spec fn Setup.holds_at_most(self, most: Int) -> Bool {
  (any bytes: Int { @room(bytes) == most }) and every bytes: Int { @room(bytes) <= most }
}

pub fn fit_given(
  data_bytes: Int,
  burst_bits: Int,
  polynomials: Polynomials,
  reject_dead_wire: Bool,
  detect_bits: Int?,
) -> Size {
  spec setup = Setup { burst_bits, polynomials, reject_dead_wire, detect_bits }

  claim if succeeds {
    result % 8 == 0 and setup.is_shortest_for(data_bytes, result / 8)
  }

  claim if fails SetupError.data_out_of_range(most) {
    setup.holds_at_most(most) and not 1 <= data_bytes <= most
  }

  longest = design.check_polynomials(burst_bits, polynomials, reject_dead_wire, detect_bits)
  check_bytes = (polynomials.ring_bits + gf2.degree(polynomials.field)).ceil_div(8)
  most = max(0, longest / 8 - check_bytes)
  prove every bytes: Int {
    setup.room(bytes) == if bytes <= longest / 8 { max(0, bytes - check_bytes) } else { 0 }
  }

  prove setup.room(longest / 8) == most
  if not 1 <= data_bytes <= most { fail SetupError.data_out_of_range(most) }
  8 * (data_bytes + check_bytes)
}

// A higher degree never makes the frame shorter, so the first that has room is the best. It's also
// the one that `design.choose` takes for that frame.
pub fn fit_chosen(
  data_bytes: Int,
  burst_bits: Int,
  reject_dead_wire: Bool,
  detect_bits: Int?,
) -> Size {
  spec setup = Setup { burst_bits, polynomials: none, reject_dead_wire, detect_bits }

  claim if succeeds {
    result % 8 == 0 and setup.is_shortest_for(data_bytes, result / 8)
  }

  claim if fails SetupError.data_out_of_range(most) {
    setup.holds_at_most(most) and not 1 <= data_bytes <= most
  }

  ring_bits = design.shortest_ring(burst_bits, detect_bits)
  var most = 0
  for degree in burst_bits..gf2.max_degree + 1 {
    invariant most == setup.most_below(degree, ring_bits), not 1 <= data_bytes <= most

    longest = design.longest_frame(ring_bits, (1 << degree) - 1, reject_dead_wire)
    check_bytes = (ring_bits + degree).ceil_div(8)
    room = longest / 8 - check_bytes
    prove room == setup.degree_room(degree, ring_bits)
    if 1 <= data_bytes <= room {
      proof first_degree_is_shortest(setup, ring_bits, degree, data_bytes)
      return 8 * (data_bytes + check_bytes)
    }

    most = max(most, room)
  }

  proof best_degree_holds_most(setup, ring_bits)
  fail SetupError.data_out_of_range(most)
}
