// Why folding a word keeps its remainder, and why the trap finds a burst and no other.

part of ring

spec fn is_doubled(bits: Int, span: Int) -> Bool {
  span == bits
    or span == 2 * bits
    or span == 4 * bits
    or span == 8 * bits
    or span == 16 * bits
    or span == 32 * bits
}

pub proof fn turns_change_nothing(a: u64, turns: Int, bits: RingBits) {
  require is_reduced(a, ring_of(bits)), turns >= 0
  claim shifted(a, turns * bits, ring_of(bits)) == a

  if turns > 0 {
    turns_change_nothing(a, turns - 1, bits)
    algebra.times_ring(a, bits, ring_of(bits))
    algebra.times_modulus(a, ring_of(bits))
    prove shifted(a, bits, ring_of(bits)) == a
    algebra.shifts_add(a, (turns - 1) * bits, bits, ring_of(bits))
  }
}

proof fn span_changes_nothing(a: u64, span: Int, bits: RingBits) {
  require is_reduced(a, ring_of(bits)), is_doubled(bits, span)
  decreases span
  claim shifted(a, span, ring_of(bits)) == a

  if span == bits {
    turns_change_nothing(a, 1, bits)
  } else {
    span_changes_nothing(a, span / 2, bits)
    algebra.shifts_add(a, span / 2, span / 2, ring_of(bits))
  }
}

spec fn is_left_to_fold(rest: u64, span: Int, bits: Int) -> Bool {
  if span >= bits {
    is_doubled(bits, span) and rest.bit_width() <= 2 * span
  } else {
    rest.bit_width() <= bits
  }
}

proof fn fold_keeps_remainder(word: u64, span: Int, bits: RingBits) {
  spec folded = (word & low_bits(span)) ^ (word >> span)

  require 1 <= span <= 63, is_doubled(bits, span), word.bit_width() <= 2 * span

  claim reduced(folded, ring_of(bits)) == reduced(word, ring_of(bits))
  claim folded.bit_width() <= span by { fold_is_narrow(word, span) }

  (low, high, m) = (word & low_bits(span), word >> span, ring_of(bits))
  prove word == low ^ (high <<% span) and high.bit_width() + span <= 64 by bits
  algebra.times_sum(1, low, high, m)
  algebra.times_sum(1, low, high <<% span, m)
  algebra.times_shifted_word(1, high, span, m)
  span_changes_nothing(reduced(high, m), span, bits)
}

proof fn fold_is_narrow(word: u64, span: Int) {
  spec low = word & low_bits(span)

  require 1 <= span <= 63, word.bit_width() <= 2 * span

  claim (low ^ (word >> span)).bit_width() <= span

  prove (word >> span).bit_width() <= max(0, word.bit_width() - span) by bits
  prove (low ^ (word >> span)) >> span == (word >> span) >> span by bits
}

proof fn word_comes_round(register: u64, word: u64, span: Int, bits: RingBits) {
  spec m = ring_of(bits)
  spec moved = (register ^ (register >> span)) <<% (64 - span)

  require 32 <= span <= 63, is_doubled(bits, span)

  claim reduced(moved ^ word, m) == shifted(reduced(register, m), 64, m) ^ reduced(word, m)

  folded = (register & low_bits(span)) ^ (register >> span)
  prove moved == folded <<% (64 - span) by bits
  fold_keeps_remainder(register, span, bits)
  algebra.times_sum(1, moved, word, m)
  algebra.times_shifted_word(1, folded, 64 - span, m)
  span_changes_nothing(reduced(register, m), span, bits)
  algebra.shifts_add(reduced(register, m), span, 64 - span, m)
}

spec fn low_terms(a: u64, count: Int) -> u64 {
  opaque

  require 0 <= count < 64

  a & ~(u64.max_value() <<% count)
}

proof fn word_splits_at(a: u64, count: Int) {
  require 0 <= count < 64
  claim a == ((a >> count) <<% count) ^ low_terms(a, count) by bits
  claim low_terms(a, count).bit_width() <= count by bits
  claim (a >> count).bit_width() <= max(0, a.bit_width() - count) by bits
}

proof fn halves_change_places(a: u64, count: Int, bits: Int) {
  spec high = a >> count
  spec raised = low_terms(a, count) <<% (bits - count)
  spec mask = (u64(1) << bits) - 1
  spec rotated = (high | (a <<% (bits - count))) & mask

  require 0 <= count < bits <= 63, a >> bits == 0

  claim rotated == high ^ raised by {
    masked_shift_keeps_low_terms(a, count, bits)
    prove high >> (bits - count) == 0 and high & mask == high by bits
    parts_do_not_overlap(high, low_terms(a, count), bits - count)
    masked_union(high, a <<% (bits - count), mask)
  }

  claim rotated >> bits == 0 and rotated & 1 == high & 1 by bits
}

proof fn masked_shift_keeps_low_terms(a: u64, count: Int, bits: Int) {
  require 0 <= count < bits <= 63
  claim (a <<% (bits - count)) & ((u64(1) << bits) - 1)
    == low_terms(a, count) <<% (bits - count) by bits
}

proof fn parts_do_not_overlap(low: u64, high: u64, shift: Int) {
  require 0 <= shift < 64, low >> shift == 0
  claim low & (high <<% shift) == 0 by bits
}

proof fn masked_union(a: u64, b: u64, mask: u64) {
  require a & mask == a, a & (b & mask) == 0
  claim (a | b) & mask == a ^ (b & mask) by bits
}

proof fn rotation_divides(ring: Ring, a: u64, count: Size) {
  spec rotated = ring.rotate_down(a, count)
  spec m = ring.modulus()

  require is_reduced(a, m), count < ring.bits

  claim shifted(rotated, count, m) == a
  claim is_reduced(rotated, m) and rotated & 1 == (a >> count) & 1

  (high, low, up) = (a >> count, low_terms(a, count), ring.bits - count)
  prove rotated == high ^ (low <<% up) and is_reduced(rotated, m) and rotated & 1 == high & 1 by {
    halves_change_places(a, count, ring.bits)
  }

  swapped_halves_shift_back(a, count, ring.bits)
  algebra.already_reduced(a, m)
}

proof fn swapped_halves_shift_back(a: u64, count: Size, bits: RingBits) {
  spec high = a >> count
  spec raised = low_terms(a, count) <<% (bits - count)
  spec m = ring_of(bits)

  require count < bits

  claim shifted(reduced(high ^ raised, m), count, m) == reduced(a, m)

  low = low_terms(a, count)
  word_splits_at(a, count)
  algebra.times_sum(1, high, raised, m)
  algebra.times_sum(1, high <<% count, low, m)
  algebra.sum_shifted(reduced(high, m), reduced(raised, m), count, m)
  algebra.times_shifted_word(1, high, count, m)
  algebra.times_shifted_word(1, low, bits - count, m)
  algebra.shifts_add(reduced(low, m), bits - count, count, m)
  turns_change_nothing(reduced(low, m), 1, bits)
}

spec fn Ring.traps_at(self, offset: Size, remainder: u64, burst_bits: BurstBits) -> Bool {
  opaque

  offset < @bits
    and (remainder >> offset) & 1 == 1
    and @rotate_down(remainder, offset) >> burst_bits == 0
}

spec fn Ring.has_every_trap(self, untried: u64, remainder: u64, burst_bits: BurstBits) -> Bool {
  opaque

  every offset in 0..@bits {
    if @traps_at(offset, remainder, burst_bits) { (untried >> offset) & 1 == 1 }
  }
}

proof fn burst_is_trapped(ring: Ring, burst: Trapped, remainder: u64, burst_bits: BurstBits) {
  require ring.explains(burst, remainder, burst_bits), burst_bits <= ring.bits
  claim ring.traps_at(burst.offset, remainder, burst_bits)

  rotation_divides(ring, remainder, burst.offset)
  algebra.shift_cancels(
    ring.rotate_down(remainder, burst.offset),
    burst.pattern,
    burst.offset,
    ring.modulus(),
  )
}

proof fn traps_are_at_ones(ring: Ring, remainder: u64, burst_bits: BurstBits) {
  claim ring.has_every_trap(remainder, remainder, burst_bits)
}

proof fn try_lowest_one(ring: Ring, untried: u64, remainder: u64, burst_bits: BurstBits) {
  spec offset = untried.trailing_zeros()
  spec register = ring.rotate_down(remainder, offset)

  require is_reduced(remainder, ring.modulus()), untried != 0, untried & remainder == untried
  require ring.has_every_trap(untried, remainder, burst_bits)

  claim offset < ring.bits
  claim if register >> burst_bits == 0 {
    register & 1 == 1 and register < 1 << 32 and 1 <= register.bit_width() <= burst_bits
  } else {
    ring.has_every_trap(untried & (untried - 1), remainder, burst_bits)
  }

  lowest_one_is_cleared(untried, remainder, 0)
  rotation_divides(ring, remainder, offset)
}

proof fn lowest_one_is_cleared(ones: u64, whole: u64, at: Int) {
  spec lowest = ones.trailing_zeros()

  require ones != 0, ones & whole == ones, 0 <= at < 64

  claim lowest < whole.bit_width() and (whole >> lowest) & 1 == 1 by bits
  claim if at != lowest { ((ones & (ones - 1)) >> at) & 1 == (ones >> at) & 1 } by bits
}

// This is where the ring needs 2b - 1 bits.
pub proof fn only_one_burst_explains(
  ring: Ring,
  a: Trapped,
  b: Trapped,
  remainder: u64,
  burst_bits: BurstBits,
) {
  require 2 * burst_bits - 1 <= ring.bits
  require ring.explains(a, remainder, burst_bits), ring.explains(b, remainder, burst_bits)
  claim a == b

  ring_tells_bursts_apart(a.pattern, a.offset, b.pattern, b.offset, ring.bits)
}

// Two bursts leave different remainders, unless their lengths add up to more than c + 1.
pub proof fn ring_tells_bursts_apart(
  a: u64,
  a_offset: Size,
  b: u64,
  b_offset: Size,
  bits: RingBits,
) {
  spec m = ring_of(bits)

  require a & 1 == 1, b & 1 == 1, a.bit_width() + b.bit_width() - 1 <= bits
  require a_offset < bits, b_offset < bits, shifted(a, a_offset, m) == shifted(b, b_offset, m)

  claim a == b and a_offset == b_offset

  (low, high) = if a_offset <= b_offset { (a, b) } else { (b, a) }
  (offset, gap) = (min(a_offset, b_offset), (a_offset - b_offset).abs())
  algebra.compare_degrees(a, m)
  prove is_reduced(a, m) and is_reduced(b, m)
  algebra.shifts_add(high, gap, offset, m)
  algebra.shift_cancels(shifted(high, gap, m), low, offset, m)

  // Each pattern is a rotation of the other, and one of those rotations is too short to wrap.
  if gap > 0 and high.bit_width() + gap <= bits {
    short_rotation_is_even(high, gap, bits)
  } else if gap > 0 {
    turns_change_nothing(high, 1, bits)
    algebra.shifts_add(high, gap, bits - gap, m)
    short_rotation_is_even(low, bits - gap, bits)
  }
}

proof fn short_rotation_is_even(pattern: u64, count: Int, bits: RingBits) {
  require 0 < count < 64, pattern.bit_width() + count <= bits
  claim shifted(pattern, count, ring_of(bits)) & 1 == 0

  prove (pattern <<% count) & 1 == 0
    and (pattern <<% count).bit_width() <= pattern.bit_width() + count by bits

  algebra.compare_degrees(pattern, ring_of(bits))
  algebra.compare_degrees(pattern <<% count, ring_of(bits))
  algebra.already_reduced(pattern, ring_of(bits))
  algebra.already_reduced(pattern <<% count, ring_of(bits))
  algebra.times_shifted_word(1, pattern, count, ring_of(bits))
}

proof fn one_goes_in(count: Int, bits: RingBits) {
  spec m = ring_of(bits)
  spec register = ones(count, m)

  require count >= 0

  claim register < 1 << 63 and reduced((register << 1) | 1, m) == ones(count + 1, m)

  algebra.already_reduced(register, m)
}

proof fn two_turns_cancel(pairs: Int, rest: Int, bits: RingBits) {
  spec m = ring_of(bits)

  require pairs >= 0, rest >= 0
  decreases pairs

  claim ones(pairs * (2 * bits) + rest, m) == ones(rest, m)

  if pairs > 0 {
    two_turns_cancel(pairs - 1, rest, bits)
    prove ones(2 * bits, m) == 0 by {
      // Two turns of ones are one turn, shifted by a turn, and then another.
      algebra.ones_join(bits, bits, m)

      // The first turn's ones come round onto the second's.
      turns_change_nothing(ones(bits, m), 1, bits)
    }

    algebra.ones_join(2 * bits, (pairs - 1) * (2 * bits) + rest, m)
  }
}
