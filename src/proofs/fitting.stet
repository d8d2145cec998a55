// Why trying each degree in turn finds the shortest frame, and the most data.

part of sizing

spec fn chooses_ring(setup: Setup, ring_bits: RingBits) -> Bool {
  setup.polynomials is none and setup.least_ring() == ring_bits
}

// The longest frame that a primitive polynomial of this degree covers.
spec fn longest_for_degree(setup: Setup, degree: Int, ring_bits: RingBits) -> Int {
  opaque

  if not 1 <= degree <= 32 { return 0 }
  period = (1 << degree) - 1
  ring_bits * (period / period.gcd(ring_bits)) - Int(setup.reject_dead_wire and ring_bits == 1)
}

spec fn degree_room(setup: Setup, degree: Int, ring_bits: RingBits) -> Int {
  longest_for_degree(setup, degree, ring_bits) / 8 - (ring_bits + degree + 7) / 8
}

spec fn most_below(setup: Setup, end: Int, ring_bits: RingBits) -> Int {
  decreases end - setup.burst_bits
  claim result >= 0
  claim every degree in setup.burst_bits..end { degree_room(setup, degree, ring_bits) <= result }

  if end <= setup.burst_bits { return 0 }
  max(most_below(setup, end - 1, ring_bits), degree_room(setup, end - 1, ring_bits))
}

proof fn least_degree_covers(setup: Setup, ring_bits: RingBits, bits: Int, from: Int, other: Int) {
  spec least = setup.least_degree(bits, ring_bits, from)

  require from >= 1
  decreases 33 - from

  claim if least is some(degree) { bits <= longest_for_degree(setup, degree, ring_bits) }
  claim if from <= other <= 32
      and ring_bits + other < bits <= longest_for_degree(setup, other, ring_bits) {
    least is some(degree) and degree <= other
  }

  if from <= 32 { least_degree_covers(setup, ring_bits, bits, from + 1, other) }
}

// A frame that holds more than the degrees below `end` can has the check bits of a higher one.
proof fn more_needs_a_higher_degree(setup: Setup, ring_bits: RingBits, end: Int, bytes: Int) {
  require chooses_ring(setup, ring_bits),
    end >= 1,
    setup.room(bytes) > most_below(setup, end, ring_bits)
  claim end <= 32 and setup.room(bytes) + (ring_bits + end + 7) / 8 <= bytes

  least_degree_covers(setup, ring_bits, 8 * bytes, setup.burst_bits, 0)
}

proof fn degree_holds_its_room(setup: Setup, ring_bits: RingBits, degree: Int, data_bytes: Int) {
  spec bytes = data_bytes + (ring_bits + degree + 7) / 8

  require chooses_ring(setup, ring_bits), setup.burst_bits <= degree <= 32
  require 1 <= data_bytes <= degree_room(setup, degree, ring_bits)

  claim setup.room(bytes) >= data_bytes

  least_degree_covers(setup, ring_bits, 8 * bytes, setup.burst_bits, degree)
  if setup.least_degree(8 * bytes, ring_bits, setup.burst_bits) is some(least) {
    covering_degree_is_accepted(setup, ring_bits, least, 8 * bytes)
  }
}

proof fn covering_degree_is_accepted(setup: Setup, ring_bits: RingBits, degree: Int, bits: Int) {
  spec pair = Polynomials { ring_bits, field: gf2.lowest_primitive(degree) }

  require chooses_ring(setup, ring_bits), setup.burst_bits <= degree <= 32
  require ring_bits + degree < bits <= longest_for_degree(setup, degree, ring_bits)

  claim setup.is_fire_code(bits, pair)

  gf2.listed_is_primitive(degree)
}

proof fn first_degree_is_shortest(setup: Setup, ring_bits: RingBits, degree: Int, data_bytes: Int) {
  spec frame_bytes = data_bytes + (ring_bits + degree + 7) / 8

  require chooses_ring(setup, ring_bits), setup.burst_bits <= degree <= 32
  require most_below(setup, degree, ring_bits) < data_bytes <= degree_room(setup, degree, ring_bits)

  claim setup.is_shortest_for(data_bytes, frame_bytes)

  degree_holds_its_room(setup, ring_bits, degree, data_bytes)
  prove every bytes: Int {
    if bytes < frame_bytes { setup.room(bytes) < data_bytes }
  } by {
    if setup.room(bytes) >= data_bytes {
      more_needs_a_higher_degree(setup, ring_bits, degree, bytes)
    }
  }
}

proof fn some_frame_holds_most(setup: Setup, ring_bits: RingBits, end: Int) {
  spec most = most_below(setup, end, ring_bits)

  require chooses_ring(setup, ring_bits), end <= 33
  decreases end - setup.burst_bits

  claim any bytes: Int { setup.room(bytes) >= most }

  if most == 0 {
    // An empty frame is refused, so it holds nothing.
    prove setup.room(0) == 0
  } else if most == most_below(setup, end - 1, ring_bits) {
    some_frame_holds_most(setup, ring_bits, end - 1)
  } else {
    degree_holds_its_room(setup, ring_bits, end - 1, most)
  }
}

proof fn best_degree_holds_most(setup: Setup, ring_bits: RingBits) {
  spec most = most_below(setup, 33, ring_bits)

  require chooses_ring(setup, ring_bits)

  claim setup.holds_at_most(most)

  some_frame_holds_most(setup, ring_bits, 33)
  prove every bytes: Int { setup.room(bytes) <= most } by {
    if setup.room(bytes) > most { more_needs_a_higher_degree(setup, ring_bits, 33, bytes) }
  }
}
