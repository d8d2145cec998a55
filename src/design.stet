// Chooses and checks the two polynomials of a Fire code.
//
// Fire's theorem: take x^c + 1 with c >= 2b - 1, and an irreducible polynomial of degree m >= b
// whose period e doesn't divide c. In a frame of up to lcm(c, e) bits, no two bursts of up to b
// bits leave the same pair of remainders. If c >= b + d - 1, no longer burst of up to d bits leaves
// the ring's remainder of any of those.

part proofs/lengths

import ./algebra
import ./gf2
import ./setup { Setup }

// Each remainder is kept in one machine word, which sets these limits.
pub const max_burst_bits = 32
pub const max_ring_bits = 2 * max_burst_bits - 1

pub type BurstBits = Int where 1 <= it <= max_burst_bits
pub type RingBits = Int where 1 <= it <= max_ring_bits

// The ring polynomial is x^ring_bits + 1. Bit i of `field` is the other's coefficient of x^i.
pub data Polynomials { ring_bits: Int, field: u64 }

// A case that holds a number has the limit that was passed.
pub type SetupError =
  | burst_out_of_range
  | detect_out_of_range
  | ring_too_short(Int)
  | ring_too_long(Int)
  | field_degree_too_low(Int)
  | field_degree_too_high(Int)
  | field_has_factors
  | field_divides_ring
  | no_room_for_data
  | frame_too_short(Int)
  | frame_too_long(Int)
  | data_out_of_range(Int)

SetupError is Shown {
  fn text(self) -> Text {
    match self {
      :burst_out_of_range => "the burst length must be from 1 to {max_burst_bits} bits"
      :detect_out_of_range =>
        "the length to detect must be from the burst length to {max_ring_bits + 1} bits minus it"
      :ring_too_short(least) => "this burst length needs a ring of at least {least} bits"
      :ring_too_long(most) => "the ring can have at most {most} bits"
      :field_degree_too_low(least) => "the field polynomial needs a degree of at least {least}"
      :field_degree_too_high(most) => "the field polynomial can have a degree of at most {most}"
      :field_has_factors => "the field polynomial must be irreducible, with a constant term of 1"
      :field_divides_ring => "the field polynomial must not divide the ring polynomial"
      :no_room_for_data => "the polynomials' check bits fill the longest frame that they protect"
      :frame_too_short(least) => "the frame needs at least {least} bits to have room for data"
      :frame_too_long(most) => "the polynomials can only protect a frame of up to {most} bits"
      :data_out_of_range(0) => "no frame of whole bytes has room for a byte of data"
      :data_out_of_range(most) => "the data must be from 1 to {most} bytes"
    }
  }
}

// Lengths and polynomials that meet the conditions of Fire's theorem.
pub type Design {
  pub readonly frame_bits: Size,
  pub readonly burst_bits: BurstBits,
  pub readonly ring_bits: RingBits,
  pub readonly field: gf2.Modulus,
  pub readonly reject_dead_wire: Bool,
}
  claim @burst_bits <= gf2.degree(@field), @ring_bits + gf2.degree(@field) < @frame_bits
  claim 2 * @burst_bits - 1 <= @ring_bits, @frame_bits < max_ring_bits << gf2.max_degree
  claim algebra.is_field(@field), turns_differ(@frame_bits, @ring_bits, @field)
  claim gf2.degree(@field) >= 2
  claim if @reject_dead_wire and @ring_bits == 1 { algebra.shifted(1, @frame_bits, @field) != 1 }

// No two bits of a frame leave the same pair of remainders: where the ring has come round to where
// it began, the field hasn't. A frame that's too long would break this.
pub spec fn turns_differ(frame_bits: Int, ring_bits: Int, field: u64) -> Bool {
  opaque

  every turns in 1..frame_bits {
    if ring_bits * turns < frame_bits { algebra.shifted(1, ring_bits * turns, field) != 1 }
  }
}

pub fn Design.polynomials(self) -> Polynomials {
  Polynomials { ring_bits: @ring_bits, field: @field }
}

pub fn Design.check_bits(self) -> Size { @ring_bits + gf2.degree(@field) }

// The polynomials are the setup's own, or those that `choose` took for it.
pub fn check(frame_bits: Int, setup: Setup, polynomials: Polynomials) -> Design {
  claim succeeds == setup.is_fire_code(frame_bits, polynomials)
  claim if succeeds {
    result.frame_bits == frame_bits and result.burst_bits == setup.burst_bits
  }

  claim if succeeds { result.reject_dead_wire == setup.reject_dead_wire }
  claim if succeeds { result.polynomials() == polynomials }
  claim if fails SetupError.field_has_factors { not algebra.is_field(polynomials.field) }

  // A refusal that blames the frame's length names the nearest one that's accepted.
  claim if fails SetupError.frame_too_short(least) {
    frame_bits < least
      and setup.is_fire_code(least, polynomials)
      and not setup.is_fire_code(least - 1, polynomials)
  }

  claim if fails SetupError.frame_too_long(most) {
    frame_bits > most
      and setup.is_fire_code(most, polynomials)
      and not setup.is_fire_code(most + 1, polynomials)
  }

  longest = check_polynomials(setup, polynomials)
  Setup { burst_bits, reject_dead_wire, .. } = setup
  Polynomials { ring_bits, field } = polynomials
  degree = gf2.degree(field)
  if frame_bits > longest { fail SetupError.frame_too_long(longest) }
  if frame_bits <= ring_bits + degree { fail SetupError.frame_too_short(ring_bits + degree + 1) }

  proof if gf2.period(field) is some(period) {
    fitting_frame_never_repeats(frame_bits, ring_bits, period, field)
  }

  Design { frame_bits, burst_bits, ring_bits, field, reject_dead_wire }
}

// Makes the refusals that don't blame the frame's length, and returns the longest frame.
pub fn check_polynomials(setup: Setup, polynomials: Polynomials) -> Size {
  Polynomials { ring_bits, field } = polynomials
  needed = shortest_ring(setup)
  if ring_bits < needed { fail SetupError.ring_too_short(needed) }
  if ring_bits > max_ring_bits { fail SetupError.ring_too_long(max_ring_bits) }

  // A degree of 1 never passes the later tests, so a refusal doesn't suggest it.
  degree = gf2.degree(field)
  if degree < setup.burst_bits {
    fail SetupError.field_degree_too_low(max(setup.burst_bits, 2))
  }

  if degree > gf2.max_degree { fail SetupError.field_degree_too_high(gf2.max_degree) }
  period = gf2.period(field) else fail SetupError.field_has_factors
  if ring_bits % period == 0 { fail SetupError.field_divides_ring }

  longest = longest_frame(ring_bits, period, setup.reject_dead_wire)
  if longest <= ring_bits + degree { fail SetupError.no_room_for_data }
  longest
}

// Takes the shortest ring, and the lowest primitive polynomial that's enough for the frame.
// A sender and a receiver choose separately, so changing this would change the wire format.
pub fn choose(frame_bits: Int, setup: Setup) -> Design {
  claim succeeds
    == (setup.choice(frame_bits) is some(chosen) and setup.is_fire_code(frame_bits, chosen))
  claim if succeeds {
    result.frame_bits == frame_bits and result.burst_bits == setup.burst_bits
  }

  claim if succeeds { result.reject_dead_wire == setup.reject_dead_wire }
  claim if succeeds { setup.choice(frame_bits) == result.polynomials() }

  ring_bits = shortest_ring(setup)

  // A higher degree can cover less, if its period shares a factor with the ring's length. One that
  // covers no more than its own check bits is no use, as happens if its period divides that length.
  var longest_seen = 0
  for degree in setup.burst_bits..=gf2.max_degree {
    invariant setup.least_degree(frame_bits, ring_bits, degree)
      == setup.least_degree(frame_bits, ring_bits, setup.burst_bits)

    period = (1 << degree) - 1
    longest = longest_frame(ring_bits, period, setup.reject_dead_wire)
    if ring_bits + degree < longest and frame_bits <= longest {
      polynomials = Polynomials { ring_bits, field: gf2.lowest_primitive(degree) }
      return check(frame_bits, setup, polynomials)
    }

    longest_seen = max(longest_seen, longest)
  }

  fail SetupError.frame_too_long(longest_seen)
}

pub fn shortest_ring(setup: Setup) -> RingBits {
  Setup { burst_bits, detect_bits, .. } = setup
  if not 1 <= burst_bits <= max_burst_bits { fail SetupError.burst_out_of_range }
  detected = detect_bits else burst_bits
  if not burst_bits <= detected <= max_ring_bits + 1 - burst_bits {
    fail SetupError.detect_out_of_range
  }

  burst_bits + detected - 1
}

// Both remainders repeat after the least common multiple of their periods.
pub fn longest_frame(ring_bits: RingBits, period: Size, reject_dead_wire: Bool) -> Size {
  require 1 <= period < 1 << gf2.max_degree
  claim result < max_ring_bits << gf2.max_degree

  // At full length, all zeros or all ones would be one bad bit away from a sealed frame.
  if reject_dead_wire and ring_bits == 1 { return period - 1 }
  ring_bits * (period / period.gcd(ring_bits))
}
