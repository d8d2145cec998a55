// Finds which power of a base a residue is, by baby steps and giant steps. The table holds the
// first 64 powers, and each giant step divides by the 64th.

import ./algebra
import ./field { Field, Multiplier }
import ./gf2

const baby_steps = 64

pub type Logarithms { powers: [u32; baby_steps], giant_step: Multiplier }

// The base is x^base_exponent.
pub fn Logarithms.new(field: Field, base_exponent: Size) -> Logarithms {
  base = Multiplier.new(gf2.power_of_x(base_exponent, field.modulus), field.modulus)
  var powers = [field.residue(1); baby_steps]
  for exponent in 1..baby_steps { powers[exponent] = base.times(powers[exponent - 1]) }

  proof algebra.shift_cancels(1, 0, base_exponent * baby_steps, field.modulus)
  giant_step = field.divider(gf2.power_of_x(base_exponent * baby_steps, field.modulus))
  Logarithms { powers, giant_step }
}

// Returns the least exponent whose power has this residue, or none if none up to `most` does.
pub simd fn Logarithms.find(self, residue: u32, most: Size) -> Size? {
  claim if result is some(exponent) { exponent <= most }

  var rest = residue
  for skipped in 0..=most by baby_steps {
    var matches = u64(0)
    for step in 0..baby_steps {
      matches |= if @powers[step] == rest { u64(1) << step } else { 0 }
    }

    if matches != 0 {
      exponent = skipped + matches.trailing_zeros()
      return if exponent <= most { exponent } else { none }
    }

    rest = @giant_step.times(rest)
  }

  none
}
