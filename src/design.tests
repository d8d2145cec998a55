// The code on GSM's control channels: (x^23 + 1)(x^17 + x^3 + 1).
const gsm = Polynomials { ring_bits: 23, field: 0x2_0009 }

fn mending(burst_bits: Int, reject_dead_wire: Bool = false) -> Setup {
  Setup { burst_bits, polynomials: none, order: :high_first, reject_dead_wire, detect_bits: none }
}

test "the textbook (279, 265) code is chosen for bursts of 5 bits" {
  design = choose(279, mending(5))
  expect design.ring_bits == 9 and design.field == 0b10_0101 and design.check_bits() == 14
  expect choose(280, mending(5)).check_bits() == 16
}

test "a frame that's one bit too long for its polynomials is refused" {
  expect check(3_014_633, mending(12), gsm).check_bits() == 40
  expect check(3_014_634, mending(12), gsm) fails :frame_too_long(3_014_633)

  // The periods 15 and 51 share a factor, and this polynomial isn't primitive.
  aes = Polynomials { ring_bits: 15, field: 0x11b }
  expect check(255, mending(8), aes).frame_bits == 255
  expect check(256, mending(8), aes) fails :frame_too_long(255)

  // This one has degree 32, but a period of only 65,537.
  short_period = Polynomials { ring_bits: 63, field: 0x1_85d3_9743 }
  expect check(4_128_831, mending(32), short_period).frame_bits == 4_128_831
  expect check(4_128_832, mending(32), short_period) fails :frame_too_long(4_128_831)
}

test "a frame that's too long for any choice is refused, with the longest that isn't" {
  expect choose(Int.max_value(), mending(32)) fails :frame_too_long(90_194_313_195)
  expect choose(90_194_313_195, mending(32)).check_bits() == 95

  // Degree 31 covers more than degree 32 here.
  expect choose(6_442_450_942, mending(2)) fails :frame_too_long(6_442_450_941)
  expect choose(6_442_450_941, mending(2)).check_bits() == 34
}

test "a frame needs room for data" {
  expect check(each(Int.min_value(), 0, 40), mending(12), gsm) fails :frame_too_short(41)
  expect check(41, mending(12), gsm).frame_bits == 41
  expect choose(3, mending(2)) fails :frame_too_short(7)
  expect choose(3, mending(1)) fails :frame_too_short(5)
}

test "the shortest frame that a refusal names is accepted" {
  burst_bits = each(1..=32)
  _ = choose(0, mending(burst_bits)) catch :frame_too_short(least) {
    expect choose(least, mending(burst_bits)).frame_bits == least
    expect choose(least - 1, mending(burst_bits)) fails :frame_too_short(least)
    return
  }

  panic("an empty frame was accepted")
}

// (x^3 + 1)(x^6 + x^3 + 1) is x^9 + 1, so its 9 check bits fill the longest frame that it covers.
test "the frame's length isn't blamed if no length would do" {
  polynomials = Polynomials { ring_bits: 3, field: 0b100_1001 }
  expect check(each(9, 10), mending(2), polynomials) fails :no_room_for_data
}

test "bursts of 1 bit aren't told to use a degree of 1, which is always refused" {
  expect check(9, mending(1), Polynomials { ring_bits: 4, field: 1 }) fails :field_degree_too_low(2)
}

test "each limit that a refusal puts on the polynomials is met by a code, and no code passes it" {
  burst_bits = each(1..=32)
  (ring_bits, field) = each((0, u64(0)), (64, u64(0)), (63, u64(0)), (63, u64(1) << 33))
  _ = check(100, mending(burst_bits), Polynomials { ring_bits, field }) catch e {
    accepted = shortest_designs(burst_bits)
    rings = accepted.map(design => Int(design.ring_bits))
    degrees = accepted.map(design => gf2.degree(design.field))
    match e {
      :ring_too_short(least) => { expect rings.min() == least }
      :ring_too_long(most) => { expect rings.max() == most }
      :field_degree_too_low(least) => { expect degrees.min() == least }
      :field_degree_too_high(most) => { expect degrees.max() == most }
      else => panic("no limit was named")
    }

    return
  }

  panic("polynomials that are out of range were accepted")
}

// Tries every degree with the rings on both sides of each limit, for one bit of data.
fn shortest_designs(burst_bits: Int) -> List<Design> {
  var accepted = List<Design>()
  for ring_bits in [2 * burst_bits - 2, 2 * burst_bits - 1, 2 * burst_bits, 63, 64] {
    for degree in 1..=32 {
      polynomials = Polynomials { ring_bits, field: gf2.lowest_primitive(degree) }
      design = check(ring_bits + degree + 1, mending(burst_bits), polynomials) catch _ { continue }
      accepted.push(design)
    }
  }

  accepted
}

test "a burst length that's out of range is refused" {
  burst_bits = each(Int.min_value(), 0, 33, Int.max_value())
  expect choose(1000, mending(burst_bits)) fails :burst_out_of_range
  expect check(1000, mending(burst_bits), gsm) fails :burst_out_of_range
}

test "polynomials that don't make a Fire code are refused" {
  expect check(224, mending(12), Polynomials { ..gsm, ring_bits: 22 }) fails :ring_too_short(23)
  expect check(224, mending(12), Polynomials { ..gsm, ring_bits: 64 }) fails :ring_too_long(63)
  expect check(224, mending(12), Polynomials { ..gsm, field: 0x805 }) fails :field_degree_too_low(
    12
  )
  expect check(224, mending(12), Polynomials { ..gsm, field: 0 }) fails :field_degree_too_low(12)
  expect check(224, mending(12), Polynomials {
    ..gsm,
    field: 1 << 33,
  }) fails :field_degree_too_high(32)

  expect check(224, mending(12), Polynomials { ..gsm, field: 0x2_0001 }) fails :field_has_factors
  expect check(224, mending(1), Polynomials { ..gsm, field: 0b10 }) fails :field_has_factors
  expect check(14, mending(3), Polynomials {
    ring_bits: 14,
    field: 0b1011,
  }) fails :field_divides_ring
}

test "a choice is only ever refused for its frame length" (frame_bits: Int, burst_bits: BurstBits) {
  design = choose(frame_bits, mending(burst_bits)) catch e {
    expect (e is :frame_too_short(least) and frame_bits < least)
      or (e is :frame_too_long(most) and frame_bits > most)
    return
  }

  expect design.frame_bits == frame_bits and design.burst_bits == burst_bits
}

const rejecting = mending(1, reject_dead_wire: true)

test "to reject dead wires, a ring of 1 bit covers one bit less" {
  polynomials = Polynomials { ring_bits: 1, field: 0x83 }
  expect check(each(127, 128), rejecting, polynomials) fails :frame_too_long(126)
  expect check(126, rejecting, polynomials).frame_bits == 126
  expect check(127, mending(1), polynomials).frame_bits == 127
}

test "to reject dead wires, the choice for bursts of 1 bit takes each degree one bit sooner" {
  degree = each(3..32)
  full = (1 << degree) - 1
  expect choose(full - 1, rejecting).field == gf2.lowest_primitive(degree)
  expect choose(full, rejecting).field == gf2.lowest_primitive(degree + 1)
}

test "to reject dead wires, bursts of 1 bit are told of frame lengths that are accepted" {
  most = (1 << 32) - 2
  expect choose(most + 1, rejecting) fails :frame_too_long(most)
  expect choose(most, rejecting).check_bits() == 33
  expect choose(each(0..5), rejecting) fails :frame_too_short(5)
  expect choose(5, rejecting).check_bits() == 4
}

test "rejecting dead wires doesn't shorten the frame of a longer ring" {
  polynomials = Polynomials { ring_bits: 2, field: 0x83 }
  expect check(254, rejecting, polynomials).frame_bits == 254
  expect check(255, rejecting, polynomials) fails :frame_too_long(254)
}
