// Why each pass of gf2's loops does to a word what the algebra says.

part of gf2

proof fn subtract_modulus(rest: u64, shift: Int, modulus: Modulus) {
  require 0 <= shift < 64 - degree(modulus), degree(rest) <= shift + degree(modulus)
  claim modulus << shift == modulus <<% shift
  claim reduced(rest ^ (modulus <<% shift), modulus) == reduced(rest, modulus)
  claim if (rest >> (shift + degree(modulus))) & 1 == 1 {
    degree(rest ^ (modulus <<% shift)) < shift + degree(modulus)
  } else {
    degree(rest) < shift + degree(modulus)
  }

  shift_adds_to_degree(modulus, shift)
  top_term_cancels(rest, modulus <<% shift)
  algebra.times_sum(1, rest, modulus <<% shift, modulus)
  algebra.times_shifted_word(1, modulus, shift, modulus)
  algebra.times_modulus(1, modulus)
}

proof fn top_term_cancels(a: u64, b: u64) {
  claim if a != 0 and degree(a) == degree(b) { degree(a ^ b) < degree(a) } by bits
}

proof fn shift_adds_to_degree(polynomial: u64, shift: Int) {
  require 0 <= shift < 64, shift + degree(polynomial) < 64
  claim if polynomial != 0 { degree(polynomial <<% shift) == degree(polynomial) + shift } by bits
  claim polynomial << shift == polynomial <<% shift by bits
}

spec fn low_terms(b: u32, count: Int) -> u64 {
  require 0 <= count <= 32

  u64(b) & ~(u64.max_value() <<% count)
}

proof fn add_partial_product(product: u64, a: u32, b: u32, shift: Int, m: Modulus) {
  require 0 <= shift < 32, reduced(product, m) == times(reduced(a, m), low_terms(b, shift), m)
  claim u64(a) << shift == u64(a) <<% shift
  claim times(reduced(a, m), low_terms(b, shift + 1), m)
    == reduced(if (b >> shift) & 1 == 1 { product ^ (u64(a) <<% shift) } else { product }, m)

  next_term(b, shift)
  shift_adds_to_degree(a, shift)
  algebra.times_sum(1, product, u64(a) <<% shift, m)
  algebra.times_sum(reduced(a, m), low_terms(b, shift), u64(1) <<% shift, m)
  algebra.times_shifted_word(reduced(a, m), 1, shift, m)
}

proof fn next_term(b: u32, at: Int) {
  require 0 <= at < 32
  claim low_terms(b, at + 1)
    == if (b >> at) & 1 == 1 {
      low_terms(b, at) ^ (u64(1) <<% at)
    } else {
      low_terms(b, at)
    } by bits
}

proof fn square_power(power: u32, n: Int, m: Modulus) {
  require n >= 0, power == shifted(1, n, m)
  claim times(reduced(power, m), power, m) == shifted(1, 2 * n, m)

  algebra.already_reduced(power, m)
  algebra.times_power(power, n, m)
  algebra.shifts_add(1, n, n, m)
}

pub proof fn double_power(power: u32, a: u64, n: Int, m: Modulus) {
  require n >= 0, is_reduced(a, m), power == shifted(a, n, m)
  claim reduced(u64(power) << 1, m) == shifted(a, n + 1, m)

  algebra.already_reduced(power, m)
  algebra.times_shifted_word(1, power, 1, m)
}

pub proof fn degree_grows(a: u64, b: u64) {
  claim if a <= b { degree(a) <= degree(b) } by bits
  claim degree(a ^ b) <= degree(a) or degree(a ^ b) <= degree(b) by bits
}

proof fn subtract_multiple(a: u64, p: u64, q: u64, shift: Int, m: u64) {
  spec difference = p ^ (q <<% shift)

  require 0 <= shift < 64, shift + degree(q) < 64

  claim q << shift == q <<% shift
  claim times(a, difference, m) == times(a, p, m) ^ shifted(times(a, q, m), shift, m)
  claim degree(difference) <= max(degree(p), degree(q) + shift)
  claim if q != 0 and degree(p) == degree(q) + shift { degree(difference) < degree(p) }

  shift_adds_to_degree(q, shift)
  top_term_cancels(p, q <<% shift)
  degree_grows(p, q <<% shift)
  algebra.times_sum(a, p, q <<% shift, m)
  algebra.times_shifted_word(a, q, shift, m)
}
