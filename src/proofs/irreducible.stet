// Why a polynomial that passes Ben-Or's test has no factor.

part of algebra

pub spec fn has_no_factor_below(degree: Int, m: u64) -> Bool {
  opaque

  every f: u64 {
    if f >= 2 and f.bit_width() <= degree { reduced(m, f) != 0 }
  }
}

// A factor of the least degree is irreducible, so by Fermat it divides x^(2^degree) + x. Then that
// could have no inverse.
pub proof fn round_rules_out_degree(degree: Int, inverse: u64, m: u64) {
  require m >= 2, 1 <= degree < 62, has_no_factor_below(degree, m)
  require times(reduced(shifted(1, 1 << degree, m) ^ 0b10, m), inverse, m) == 1
  claim has_no_factor_below(degree + 1, m)

  power = shifted(1, 1 << degree, m)
  prove every f: u64 {
    if f >= 2 and f.bit_width() == degree + 1 { reduced(m, f) != 0 }
  } by {
    least_factor_is_irreducible(f, degree, m)
    x_comes_back(f, degree)
    factor_keeps_powers(1 << degree, f, m)
    times_sum(1, power, 0b10, f)
    long_division(1, power ^ 0b10, m, f)
    factor_divides_products(reduced(power ^ 0b10, m), inverse, f, m)
  }
}

// The quotient by a high factor would be a low one.
pub proof fn low_factors_are_enough(degree: Int, m: u64) {
  require has_no_factor_below(degree, m), 2 * degree >= m.bit_width()
  claim has_no_factor(m)

  prove every f: u64 {
    if f >= 2 and is_reduced(f, m) { reduced(m, f) != 0 }
  } by {
    other = quotient(m, f)
    degree_of_quotient(m, f)
    long_division(1, m, f, other)
    times_modulus(reduced(f, other), other)
    prove reduced(m, other) == 0
  }
}

proof fn least_factor_is_irreducible(f: u64, degree: Int, m: u64) {
  require f >= 2, f.bit_width() == degree + 1, reduced(m, f) == 0, has_no_factor_below(degree, m)
  claim has_no_factor(f)

  prove every g: u64 {
    if g >= 2 and is_reduced(g, f) { reduced(f, g) != 0 }
  } by {
    long_division(1, m, f, g)
  }
}

proof fn x_comes_back(f: u64, degree: Int) {
  require f >= 2, has_no_factor(f), 1 <= degree < 62, f.bit_width() == degree + 1
  claim shifted(1, 1 << degree, f) == reduced(0b10, f)

  if f & 1 == 1 {
    fermat(f)
  } else {
    // Only x itself is irreducible and has no constant term.
    horner(1, f, 0b10)
    x_divides_its_multiples(reduced(f >> 1, 0b10), f)
    prove reduced(f, 0b10) == 0
  }
}

proof fn x_divides_its_multiples(a: u64, f: u64) {
  claim if is_reduced(a, 0b10) { times_x(a, 0b10) == 0 } by bits
  claim if f > 0b10 and f & 1 == 0 { is_reduced(0b10, f) } by bits
}

proof fn factor_keeps_powers(n: Int, f: u64, m: u64) {
  require m >= 2, n >= 0, reduced(m, f) == 0
  claim reduced(shifted(1, n, m), f) == shifted(1, n, f)

  if n > 0 {
    factor_keeps_powers(n - 1, f, m)
    shift_once_more(1, n - 1, m)
    shift_once_more(1, n - 1, f)
    times_step(1, shifted(1, n - 1, m), m, f)
  }
}

proof fn factor_divides_products(a: u64, p: u64, f: u64, m: u64) {
  require is_reduced(a, m), reduced(m, f) == 0, reduced(a, f) == 0
  claim reduced(times(a, p, m), f) == 0

  if p != 0 {
    factor_divides_products(a, p >> 1, f, m)
    horner(a, p, m)
    times_sum(1, times_x(times(a, p >> 1, m), m), times_low_bit(a, p), f)
    times_step(1, times(a, p >> 1, m), m, f)
  }
}
