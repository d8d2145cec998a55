// Why each listed polynomial has the longest period that its degree allows.

part of gf2

type Measured { modulus: Modulus, shifts: Size? }
  claim period(@modulus) == @shifts

fn measure(modulus: Modulus) -> Measured { Measured { modulus, shifts: period(modulus) } }

// A proof can't run `period`, but it can read what the build got from it.
const measured: List<Measured> = lowest_primitives.map(measure)

pub proof fn listed_is_primitive(of_degree: Int) {
  require 1 <= of_degree <= max_degree
  claim period(lowest_primitive(of_degree)) == (1 << of_degree) - 1

  measured_period_is_true(measured[of_degree - 1])
}

proof fn measured_period_is_true(listed: Measured) { claim period(listed.modulus) == listed.shifts }
