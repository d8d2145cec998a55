// What the claims in firecode.stet mean. None of this is compiled.
//
// These terms are about frames: sealed ones, then bursts and their damage, dead wires, and wiring
// faults. They rest on the bits in wire.stet and the polynomials in algebra.stet. The terms for
// what setup accepts are methods of `Setup`, in setup.stet.

part of firecode

// Whether a frame has the right size, and leaves the mark's remainders. Unless the code rejects
// dead wires, that makes it a multiple of both polynomials.
pub spec fn Code.is_sealed(self, frame: [u8]) -> Bool {
  frame.size == @frame_bytes()
    and @remainder_by(frame, @ring.modulus()) == @mark.ring
    and @remainder_by(frame, @field.modulus) == @mark.field
}

// What a plain shift register holds after the whole frame, without its spare bits.
spec fn Code.remainder_by(self, frame: [u8], m: u64) -> u64 {
  wire.register_after(frame, @frame_bits(), @order, m)
}

// Whether two frames have the same data, and the same spare bits.
pub spec fn Code.differ_only_in_check_bits(self, a: [u8], b: [u8]) -> Bool {
  wire.differ_only_in(a, b, @data_bits(), @frame_bits(), @order)
}

// Whether a burst is short enough to mend, and all of its bits are in the frame.
spec fn Code.covers(self, burst: Burst) -> Bool {
  burst.pattern & 1 == 1
    and burst.length == u64(burst.pattern).bit_width()
    and burst.length <= @burst_bits()
    and burst.start + burst.length <= @frame_bits()
}

// Whether two frames differ in just the bad bits of a burst that the code covers. This doesn't
// call `Burst.last`, so that a slip there can't change what `start` means in the claims.
pub spec fn Code.differ_by(self, a: [u8], b: [u8], burst: Burst) -> Bool {
  @covers(burst) and wire.differ_by(a, b, burst.pattern, burst.start + burst.length - 1, @order)
}

// The power of x that a burst's last bit stands at.
spec fn Code.power_of(self, burst: Burst) -> Int { @frame_bits() - burst.start - burst.length }

// What's left of each remainder without the mark, which depends only on the damage.
spec fn Code.ring_damage(self, frame: [u8]) -> u64 {
  opaque

  claim is_reduced(result, @ring.modulus())
  claim (result == 0) == (@remainder_by(frame, @ring.modulus()) == @mark.ring)

  proof algebra.sum_is_reduced(@remainder_by(frame, @ring.modulus()), @mark.ring, @ring.modulus())

  @remainder_by(frame, @ring.modulus()) ^ @mark.ring
}

spec fn Code.field_damage(self, frame: [u8]) -> u64 {
  opaque

  claim is_reduced(result, @field.modulus)
  claim (result == 0) == (@remainder_by(frame, @field.modulus) == @mark.field)

  proof algebra.sum_is_reduced(@remainder_by(frame, @field.modulus), @mark.field, @field.modulus)

  @remainder_by(frame, @field.modulus) ^ u64(@mark.field)
}

spec fn Code.damage_to(self, frame: [u8]) -> Remainders {
  Remainders { ring: @ring_damage(frame), field: @field_damage(frame) }
}

// Whether each of the pair is a remainder by its polynomial.
spec fn Code.can_hold(self, damage: Remainders) -> Bool {
  is_reduced(damage.ring, @ring.modulus()) and is_reduced(damage.field, @field.modulus)
}

// Whether a burst is one that the code covers, and would do this damage.
spec fn Code.causes(self, burst: Burst, damage: Remainders) -> Bool {
  opaque

  claim if result { @covers(burst) }

  @covers(burst)
    and damage.ring == shifted(burst.pattern, @power_of(burst), @ring.modulus())
    and damage.field == shifted(burst.pattern, @power_of(burst), @field.modulus)
}

// Whether this is some damage, and no burst that the code covers would do it.
spec fn Code.has_no_cause(self, damage: Remainders) -> Bool {
  (damage.ring != 0 or damage.field != 0) and every burst: Burst { not @causes(burst, damage) }
}

// Whether a burst is one that the code covers, and would leave this frame's remainders.
spec fn Code.explains(self, burst: Burst, frame: [u8]) -> Bool {
  frame.size == @frame_bytes() and @causes(burst, @damage_to(frame))
}

// Whether a frame is neither sealed, nor a sealed one after a burst that the code covers.
spec fn Code.is_unexplained(self, frame: [u8]) -> Bool {
  not @is_sealed(frame) and every burst: Burst { not @explains(burst, frame) }
}

// Whether this is a sealed frame after one burst that's too long to mend, but not to detect.
pub spec fn Code.has_long_burst(self, frame: [u8]) -> Bool {
  opaque

  any sent: List<u8> {
    any from: Size {
      any to: Size {
        @is_sealed(sent) and @differ_by_long_burst(sent, frame, from, to)
      }
    }
  }
}

// Whether the bits in which two frames differ span `from..to`, and that's such a burst.
pub spec fn Code.differ_by_long_burst(self, a: [u8], b: [u8], from: Size, to: Size) -> Bool {
  opaque

  @burst_bits() < to - from <= @detect_bits()
    and to <= @frame_bits()
    and wire.damage_spans(a, b, from, to, @order)
}

// Whether the code rejects dead wires, and this is a frame of the right size from one, with at most
// one burst on it. A frame that could also be a sealed one with a burst on it doesn't count.
pub spec fn Code.is_dead_wire(self, frame: [u8]) -> Bool {
  @design.reject_dead_wire
    and frame.size == @frame_bytes()
    and (wire.is_nearly_all(frame, 0, @frame_bits(), @burst_bits(), @order)
      or wire.is_nearly_all(frame, 1, @frame_bits(), @burst_bits(), @order))
    and @is_unexplained(frame)
}

// Whether the code rejects dead wires, and this is a frame of the right size from one with no
// burst.
pub spec fn Code.is_quiet_dead_wire(self, frame: [u8]) -> Bool {
  @design.reject_dead_wire
    and frame.size == @frame_bytes()
    and (wire.is_all(frame, 0, @frame_bits(), @order)
      or wire.is_all(frame, 1, @frame_bits(), @order))
}

// Whether a frame is another with all of its bits flipped. Spare bits can be anything.
pub spec fn Code.is_inverted(self, sent: [u8], arrived: [u8]) -> Bool {
  wire.is_inverse(sent, arrived, @frame_bits(), @order)
}

// Whether a frame is another that was read one bit late or one bit early.
pub spec fn Code.is_slipped(self, sent: [u8], arrived: [u8]) -> Bool {
  wire.is_one_bit_late(sent, arrived, @frame_bits(), @order)
    or wire.is_one_bit_late(arrived, sent, @frame_bits(), @order)
}

// Whether some sealed frame, read one bit late or early, is clean or can be mended.
pub spec fn Code.lets_a_slip_through(self) -> Bool {
  opaque

  any sent: List<u8> {
    any arrived: List<u8> {
      @is_sealed(sent) and @is_slipped(sent, arrived) and not @is_unexplained(arrived)
    }
  }
}
