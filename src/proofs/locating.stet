// Fire's theorem, in the steps that `locate` takes. Each says something of any burst that would
// leave the frame's remainders, until only the one that's returned is left.

part of firecode

// A burst's power of x is a number of whole turns of the ring, and an offset.
spec fn Code.turns_to(self, burst: Burst) -> Int { @power_of(burst) / @ring.bits }

spec fn Code.as_trapped(self, burst: Burst) -> Trapped {
  Trapped { pattern: burst.pattern, offset: max(0, @power_of(burst)) % @ring.bits }
}

proof fn pattern_is_a_remainder(code: Code, pattern: u32) {
  require u64(pattern).bit_width() <= code.burst_bits()
  claim is_reduced(pattern, code.ring.modulus())
    and reduced(pattern, code.ring.modulus()) == pattern
  claim is_reduced(pattern, code.field.modulus) and reduced(pattern, code.field.modulus) == pattern

  algebra.already_reduced(pattern, code.ring.modulus())
  algebra.already_reduced(pattern, code.field.modulus)
}

proof fn field_sees_every_pattern(code: Code, pattern: u32, power: Int) {
  spec m = code.field.modulus

  require 1 <= u64(pattern).bit_width() <= code.burst_bits(), power >= 0

  claim reduced(pattern, m) == pattern and residue_of(shifted(pattern, power, m), m) != 0

  pattern_is_a_remainder(code, pattern)
  algebra.shift_cancels(pattern, 0, power + 64, m)
}

proof fn ring_ignores_turns(code: Code, trapped: Trapped, turns: Int) {
  spec m = code.ring.modulus()

  require u64(trapped.pattern).bit_width() <= code.burst_bits(), turns >= 0

  claim shifted(trapped.pattern, turns * code.ring.bits + trapped.offset, m)
    == shifted(trapped.pattern, trapped.offset, m)

  turns_change_nothing(trapped.pattern, turns, code.ring.bits)
  algebra.shifts_add(trapped.pattern, turns * code.ring.bits, trapped.offset, m)
}

proof fn burst_shows_in_both(code: Code, burst: Burst, damage: Remainders) {
  require code.causes(burst, damage)
  claim damage.ring != 0
  claim residue_of(damage.field, code.field.modulus) != 0
  claim code.ring.explains(code.as_trapped(burst), damage.ring, code.burst_bits())

  field_sees_every_pattern(code, burst.pattern, code.power_of(burst))
  pattern_is_a_remainder(code, burst.pattern)
  algebra.shift_cancels(burst.pattern, 0, code.power_of(burst), code.ring.modulus())
  ring_ignores_turns(code, code.as_trapped(burst), code.turns_to(burst))
}

// Whether this is what the ring trapped, and `power` is what's left of the field's remainder after
// dividing by it.
spec fn Code.splits_into(self, damage: Remainders, trapped: Trapped, power: u64) -> Bool {
  m = @field.modulus
  known = residue_of(shifted(trapped.pattern, trapped.offset, m), m)
  @can_hold(damage)
    and @ring.explains(trapped, damage.ring, @burst_bits())
    and is_reduced(power, m)
    and times(known, power, m) == residue_of(residue_of(damage.field, m), m)
}

proof fn power_gives_turns(
  code: Code,
  damage: Remainders,
  trapped: Trapped,
  power: u64,
  turns: Int,
) {
  spec m = code.field.modulus
  spec whole = turns * code.ring.bits + trapped.offset
  spec left = shifted(trapped.pattern, whole, m)

  require code.splits_into(damage, trapped, power), turns >= 0

  claim (code.logarithms.power(turns) == power) == (damage.field == left)

  (pattern, remainder) = (trapped.pattern, damage.field)
  known = residue_of(shifted(pattern, trapped.offset, m), m)
  prove code.logarithms.power(turns) == residue_of(shifted(1, turns * code.ring.bits, m), m)
  residues_multiply(pattern, trapped.offset, turns * code.ring.bits, m)
  if remainder == left {
    field_sees_every_pattern(code, pattern, trapped.offset)
    algebra.factor_cancels(known, power, code.logarithms.power(turns), m)
    algebra.already_reduced(power, m)
    algebra.already_reduced(code.logarithms.power(turns), m)
  } else {
    algebra.shift_cancels(remainder, left, 64, m)
    algebra.shift_cancels(residue_of(remainder, m), residue_of(left, m), 64, m)
  }
}

proof fn residues_multiply(a: u64, j: Int, k: Int, m: u64) {
  require is_reduced(a, m), j >= 0, k >= 0
  claim times(residue_of(shifted(a, j, m), m), residue_of(shifted(1, k, m), m), m)
    == residue_of(residue_of(shifted(a, j + k, m), m), m)

  algebra.product_of_shifts(shifted(a, j, m), 64, shifted(1, k, m), 64, m)
  algebra.times_power(shifted(a, j, m), k, m)
  algebra.shifts_add(shifted(a, j + k, m), 64, 64, m)
}

// A burst's turns are among those that the search tries, and no fewer turns have the same power.
proof fn search_finds_burst(
  code: Code,
  burst: Burst,
  damage: Remainders,
  trapped: Trapped,
  power: u64,
  tried: Int,
) {
  spec turns = code.turns_to(burst)

  require code.causes(burst, damage), code.splits_into(damage, trapped, power)
  require tried >= 0, code.logarithms.has_none_below(tried, power)

  claim burst.pattern == trapped.pattern
  claim tried * code.ring.bits + trapped.offset <= code.power_of(burst)
  claim if code.logarithms.power(tried) == power {
    tried * code.ring.bits + trapped.offset == code.power_of(burst)
  }

  prove trapped == code.as_trapped(burst) by {
    burst_shows_in_both(code, burst, damage)
    remainder = damage.ring
    only_one_burst_explains(
      code.ring,
      trapped,
      code.as_trapped(burst),
      remainder,
      code.burst_bits(),
    )
  }

  prove turns >= 0 and turns * code.ring.bits + trapped.offset == code.power_of(burst)
  prove code.logarithms.power(turns) == power by {
    power_gives_turns(code, damage, trapped, power, turns)
  }

  if tried < turns { powers_differ(code, tried, turns) }
}

// This is where the frame mustn't be too long.
proof fn powers_differ(code: Code, few: Int, many: Int) {
  require 0 <= few < many, many * code.ring.bits < code.frame_bits()
  claim code.logarithms.power(few) != code.logarithms.power(many)

  (bits, m) = (code.ring.bits, code.field.modulus)
  design.field_has_not_repeated(code.design, many - few)
  algebra.shifts_add(1, bits * (many - few), bits * few, m)
  algebra.shift_cancels(shifted(1, bits * many, m), shifted(1, bits * few, m), 64, m)
}

proof fn found_burst_is_the_cause(
  code: Code,
  burst: Burst,
  damage: Remainders,
  trapped: Trapped,
  turns: Size,
) {
  require code.splits_into(damage, trapped, code.logarithms.power(turns))
  require burst.pattern == trapped.pattern, burst.length == u64(burst.pattern).bit_width()
  require code.power_of(burst) == turns * code.ring.bits + trapped.offset
  claim code.causes(burst, damage)

  power_gives_turns(code, damage, trapped, code.logarithms.power(turns), turns)
  ring_ignores_turns(code, trapped, turns)
}
