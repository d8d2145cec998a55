// The options that a code is set up with, and the terms in which the claims say what setup should
// make of them. design.stet and sizing.stet do the work, and share no formula with this file.

import ./design { Polynomials, RingBits }
import ./gf2
import ./wire { BitOrder }

// What `Code.new` and `Code.for_data` are given besides a size. None of it has been checked yet.
pub data Setup {
  burst_bits: Int,
  polynomials: Polynomials?,
  order: BitOrder,
  reject_dead_wire: Bool,
  detect_bits: Int?,
}

// The conditions of Fire's theorem, this package's limits, and room for one bit of data. The pair
// of polynomials may be the caller's or the package's choice.
pub spec fn Setup.is_fire_code(self, frame_bits: Int, pair: Polynomials) -> Bool {
  Polynomials { ring_bits, field } = pair
  1 <= @burst_bits <= gf2.degree(field) <= 32
    and @least_ring() is some(least)
    and least <= ring_bits <= 63
    and gf2.period(field) is some(period)
    and ring_bits % period != 0
    and ring_bits + gf2.degree(field) < frame_bits <= ring_bits * (period / period.gcd(ring_bits))
    and not (@reject_dead_wire and ring_bits == 1 and frame_bits == period)
}

// The ring that the lengths to mend and detect need, or none if either is out of range.
pub spec fn Setup.least_ring(self) -> Int? {
  (b, d) = (@burst_bits, @detect_bits else @burst_bits)
  if 1 <= b <= d <= 64 - b { b + d - 1 } else { none }
}

// The least degree, of `from` or more, whose primitive polynomials cover both this frame and one
// with a bit of data.
pub spec fn Setup.least_degree(self, frame_bits: Int, ring_bits: RingBits, from: Int) -> Int? {
  require from >= 1
  decreases 33 - from
  claim if result is some(degree) { from <= degree <= 32 }

  if from > 32 { return none }
  period = (1 << from) - 1
  longest = ring_bits * (period / period.gcd(ring_bits)) - Int(@reject_dead_wire and ring_bits == 1)
  if max(frame_bits, ring_bits + from + 1) <= longest {
    from
  } else {
    @least_degree(frame_bits, ring_bits, from + 1)
  }
}

// The polynomials that the package takes if the caller names none.
pub spec fn Setup.choice(self, frame_bits: Int) -> Polynomials? {
  ring_bits = @least_ring() else return none
  degree = @least_degree(frame_bits, ring_bits, @burst_bits) else return none
  Polynomials { ring_bits, field: gf2.lowest_primitive(degree) }
}

// The whole bytes of data in a frame of this many bytes, or 0 if setup refuses it.
pub spec fn Setup.room(self, frame_bytes: Int) -> Int {
  opaque

  bits = 8 * frame_bytes
  wanted = @polynomials else @choice(bits)
  pair = wanted else return 0
  if not @is_fire_code(bits, pair) { return 0 }
  (bits - pair.ring_bits - gf2.degree(pair.field)) / 8
}

pub spec fn Setup.is_shortest_for(self, data_bytes: Int, frame_bytes: Int) -> Bool {
  1 <= data_bytes <= @room(frame_bytes) and every bytes: Int {
    if bytes < frame_bytes { @room(bytes) < data_bytes }
  }
}

// Whether some frame holds this much, and none holds more.
pub spec fn Setup.holds_at_most(self, most: Int) -> Bool {
  (any bytes: Int { @room(bytes) == most }) and every bytes: Int { @room(bytes) <= most }
}
