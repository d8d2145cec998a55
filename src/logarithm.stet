// Finds which power of a base a residue is, by baby steps and giant steps. The table holds the
// first 64 powers, and each giant step divides by the 64th.

part proofs/steps

import ./algebra { is_reduced, shifted, times }
import ./field { Field, Multiplier, residue_of }
import ./gf2

const baby_steps = 64

pub type Logarithms {
  powers: [u32; baby_steps],
  giant_step: Multiplier,
  pub readonly base_exponent: ProofOnly<Size>,
  pub readonly modulus: ProofOnly<gf2.Modulus>,
}
  claim algebra.is_field(@modulus), @giant_step.modulus == @modulus
  claim every step in 0..baby_steps {
    @powers[step] == residue_of_power(@base_exponent, step, @modulus)
  }
  claim times(shifted(1, @base_exponent * baby_steps, @modulus), @giant_step.factor, @modulus) == 1

pub spec fn residue_of_power(base_exponent: Int, exponent: Int, m: u64) -> u64 {
  opaque

  residue_of(shifted(1, base_exponent * exponent, m), m)
}

pub spec fn Logarithms.power(self, exponent: Int) -> u64 {
  residue_of_power(@base_exponent, exponent, @modulus)
}

pub spec fn Logarithms.has_none_below(self, limit: Int, residue: u64) -> Bool {
  opaque

  claim if limit <= 0 { result }

  every exponent in 0..limit { @power(exponent) != residue }
}

// The base is x^base_exponent.
pub fn Logarithms.new(field: Field, base_exponent: Size) -> Logarithms {
  require base_exponent < 64
  claim result.base_exponent == base_exponent and result.modulus == field.modulus

  base = Multiplier.new(gf2.power_of_x(base_exponent, field.modulus), field.modulus)
  var powers = [field.residue(1); baby_steps]
  for exponent in 1..baby_steps {
    invariant every step in 0..exponent {
      powers[step] == residue_of_power(base_exponent, step, field.modulus)
    }

    proof baby_step_multiplies(base_exponent, exponent, field.modulus)
    powers[exponent] = base.times(powers[exponent - 1])
  }

  proof algebra.shift_cancels(1, 0, base_exponent * baby_steps, field.modulus)
  Logarithms {
    powers,
    giant_step: field.divider(gf2.power_of_x(base_exponent * baby_steps, field.modulus)),
    base_exponent: proof_only(base_exponent),
    modulus: proof_only(field.modulus),
  }
}

// Returns the least exponent whose power has this residue, or none if none up to `most` does.
pub simd fn Logarithms.find(self, residue: u32, most: Size) -> Size? {
  proved require is_reduced(residue, @modulus)
  claim if result is some(exponent) { exponent <= most }
  claim if result is some(exponent) { @power(exponent) == residue }
  claim @has_none_below(result else (most + 1), residue)

  var rest = residue, skipped = 0
  while skipped <= most {
    // The skipped exponents have been ruled out, and divided out of `rest`.
    invariant @has_none_below(skipped, residue),
      shifted(rest, @base_exponent * skipped, @modulus) == residue

    matches = @steps_that_match(rest)
    proof first_match_is_least(self, matches, rest, skipped, residue)
    if matches != 0 {
      exponent = skipped + matches.trailing_zeros()
      return if exponent <= most { exponent } else { none }
    }

    proof giant_step_divides(self, rest, skipped)
    rest = @giant_step.times(rest)
    skipped += baby_steps
  }

  none
}

// Returns a bit for each baby step.
inline fn Logarithms.steps_that_match(self, residue: u32) -> u64 {
  claim @marks_first_match(result, baby_steps, residue)

  var matches = u64(0)
  for step in 0..baby_steps {
    invariant @marks_first_match(matches, step, residue)

    matches |= if @powers[step] == residue { u64(1) << step } else { 0 }
  }

  matches
}
