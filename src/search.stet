// Finds a burst from the remainders that it leaves, or the reason to reject the frame.

part of firecode

// Finds the burst that does this damage, from its syndrome.
inline fn Code.burst_behind(self, syndrome: Syndrome, damage: ProofOnly<Remainders>) -> Burst
    fails FrameError {
  proved require @can_hold(damage), syndrome.stands_for(damage, @field.modulus)
  claim if fails { (fails :not_a_burst) or (fails :outside_frame) }
  claim if succeeds { @causes(result, damage) }
  claim every burst: Burst {
    if @causes(burst, damage) { succeeds and result == burst }
  }

  prove every burst: Burst {
    if @causes(burst, damage) {
      syndrome.ring != 0
        and syndrome.residue != 0
        and @ring.explains(@as_trapped(burst), syndrome.ring, @design.burst_bits)
    }
  } by {
    burst_shows_in_both(self, burst, damage)
  }

  // A burst that's short enough to mend isn't a multiple of either polynomial, so it changes both
  // remainders. With `reject_dead_wire`, frames of all zeros and all ones stop here, since the mark
  // is chosen so that each of them differs from it in just one.
  if syndrome.ring == 0 or syndrome.residue == 0 { fail :not_a_burst }

  trapped = @ring.trap(syndrome.ring, @design.burst_bits) else fail :not_a_burst
  Trapped { pattern, offset } = trapped
  length = u64(pattern).bit_width()

  // The damage is pattern * x^(offset + c * turns), and the ring can't tell how many turns that is.
  // Dividing the known part out of the field's remainder leaves x^(c * turns).
  proof field_sees_every_pattern(self, pattern, offset)
  power = @field.divide(syndrome.residue, @field.shifted_residue(pattern, offset))

  // Each turn moves the burst c bits toward the frame's first bit, which it mustn't pass.
  latest_start = @frame_bits() - offset - length
  least_turns = @logarithms.find(power, latest_start / @ring.bits)
  prove every burst: Burst {
    if @causes(burst, damage) {
      least_turns is some(turns)
        and burst.pattern == pattern
        and burst.start == latest_start - turns * @ring.bits
    }
  } by {
    tried = least_turns else (latest_start / @ring.bits + 1)
    search_finds_burst(self, burst, damage, trapped, power, tried)
  }

  turns = least_turns else fail :outside_frame

  // So a burst is kept inside the frame by the rejection above, and never by a panic below.
  prove turns * @ring.bits <= latest_start
  located = Burst { start: latest_start - turns * @ring.bits, length, pattern }
  proof found_burst_is_the_cause(self, located, damage, trapped, turns)
  located
}

// The error for a frame that can't be mended. It's only asked then, since a dead wire with a burst
// can have the very bits of a sealed frame with another, and that has to be mended.
fn Code.dead_wire_or(self, otherwise: FrameError, frame: [u8]) -> FrameError {
  require frame.size == @frame_bytes()

  is_dead = @design.reject_dead_wire
    and wire.is_nearly_constant(frame, @frame_bits(), @burst_bits(), @order)
  if is_dead { :dead_wire } else { otherwise }
}
