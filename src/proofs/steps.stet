// Why baby steps and giant steps try each exponent, in order.

part of logarithm

proof fn baby_step_multiplies(base_exponent: Size, exponent: Int, m: u64) {
  spec base = shifted(1, base_exponent, m)

  require m >= 2, exponent >= 1

  claim residue_of_power(base_exponent, exponent, m)
    == times(algebra.reduced(base, m), residue_of_power(base_exponent, exponent - 1, m), m)

  exponents_add(base_exponent, exponent - 1, 1, m)
  algebra.already_reduced(base, m)
  algebra.times_power(residue_of_power(base_exponent, exponent - 1, m), base_exponent, m)
}

pub proof fn exponents_add(base_exponent: Size, j: Int, k: Int, m: u64) {
  spec power = residue_of_power(base_exponent, j, m)

  require m >= 2, j >= 0, k >= 0

  claim is_reduced(power, m)
  claim shifted(power, base_exponent * k, m) == residue_of_power(base_exponent, j + k, m)

  algebra.shifts_add(1, base_exponent * j + 64, base_exponent * k, m)
}

proof fn giant_step_divides(table: Logarithms, rest: u64, skipped: Int) {
  spec m = table.modulus
  spec next = times(table.giant_step.factor, rest, m)

  require is_reduced(rest, m), skipped >= 0

  claim shifted(next, table.base_exponent * (skipped + baby_steps), m)
    == shifted(rest, table.base_exponent * skipped, m)

  stride = table.base_exponent * baby_steps
  algebra.inverse_undoes(rest, shifted(1, stride, m), table.giant_step.factor, m)
  algebra.times_power(next, stride, m)
  algebra.shifts_add(next, stride, table.base_exponent * skipped, m)
}

spec fn Logarithms.marks_first_match(self, matches: u64, tried: Int, residue: u32) -> Bool {
  first = matches.trailing_zeros()
  (matches == 0 or (first < tried and @powers.get(first) == residue))
    and every step in 0..baby_steps {
      if step < tried and step < first { @powers[step] != residue }
    }
}

proof fn higher_bit_keeps_lowest(matches: u64, step: Int) {
  require 0 <= step < 64
  claim (matches | (u64(1) << step)).trailing_zeros() == min(matches.trailing_zeros(), step) by bits
  claim (matches == 0) == (matches.trailing_zeros() == 64) by bits
}

proof fn first_match_is_least(
  table: Logarithms,
  matches: u64,
  rest: u32,
  skipped: Int,
  residue: u32,
) {
  spec exponent = skipped + matches.trailing_zeros()

  require skipped >= 0, is_reduced(rest, table.modulus)
  require shifted(rest, table.base_exponent * skipped, table.modulus) == residue
  require table.has_none_below(skipped, residue), table.marks_first_match(matches, baby_steps, rest)

  claim table.has_none_below(exponent, residue)
  claim if matches == 0 {
    exponent == skipped + baby_steps
  } else {
    table.power(exponent) == residue
  }

  higher_bit_keeps_lowest(matches, 0)
  exponents_add(table.base_exponent, matches.trailing_zeros(), skipped, table.modulus)
  prove every other in skipped..exponent { table.power(other) != residue } by {
    exponents_add(table.base_exponent, other - skipped, skipped, table.modulus)
    algebra.shift_cancels(
      table.power(other - skipped),
      rest,
      table.base_exponent * skipped,
      table.modulus,
    )
  }
}
