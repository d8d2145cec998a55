// The laws of sums, shifts and products under a modulus.

part of algebra

proof fn step_stays_reduced(a: u64, m: u64) {
  claim if is_reduced(a, m) { is_reduced(without_top_term(a <<% 1, m), m) } by bits
}

pub proof fn sum_is_reduced(a: u64, b: u64, m: u64) {
  claim if is_reduced(a, m) and is_reduced(b, m) { is_reduced(a ^ b, m) } by bits
}

pub proof fn shift_once_more(a: u64, n: Int, m: u64) {
  require n >= 0
  claim shifted(a, n + 1, m) == times_x(shifted(a, n, m), m)
}

pub proof fn shifts_add(a: u64, j: Int, k: Int, m: u64) {
  require j >= 0, k >= 0
  claim shifted(shifted(a, j, m), k, m) == shifted(a, j + k, m)

  if k > 0 { shifts_add(a, j, k - 1, m) }
}

pub proof fn sum_times_x(a: u64, b: u64, m: u64) {
  claim times_x(a ^ b, m) == times_x(a, m) ^ times_x(b, m) by bits
}

pub proof fn sum_shifted(a: u64, b: u64, n: Int, m: u64) {
  require n >= 0
  claim shifted(a ^ b, n, m) == shifted(a, n, m) ^ shifted(b, n, m)

  if n > 0 {
    sum_shifted(a, b, n - 1, m)
    sum_times_x(shifted(a, n - 1, m), shifted(b, n - 1, m), m)
  }
}

pub proof fn horner(a: u64, p: u64, m: u64) {
  claim times(a, p, m) == times_x(times(a, p >> 1, m), m) ^ times_low_bit(a, p)
}

pub proof fn regroup(a: u64, b: u64, c: u64, d: u64) {
  claim (a ^ b) ^ (c ^ d) == (a ^ c) ^ (b ^ d)
}

pub proof fn sum_times(a: u64, b: u64, p: u64, m: u64) {
  claim times(a ^ b, p, m) == times(a, p, m) ^ times(b, p, m)

  if p != 0 {
    (high_a, high_b) = (times(a, p >> 1, m), times(b, p >> 1, m))
    prove times_low_bit(a ^ b, p) == times_low_bit(a, p) ^ times_low_bit(b, p)
    sum_times(a, b, p >> 1, m)
    sum_times_x(high_a, high_b, m)
    regroup(times_x(high_a, m), times_x(high_b, m), times_low_bit(a, p), times_low_bit(b, p))
  }
}

pub proof fn times_sum(a: u64, p: u64, q: u64, m: u64) {
  claim times(a, p ^ q, m) == times(a, p, m) ^ times(a, q, m)

  if p != 0 {
    (high_p, high_q) = (times(a, p >> 1, m), times(a, q >> 1, m))
    prove (p ^ q) >> 1 == (p >> 1) ^ (q >> 1)
    prove times_low_bit(a, p ^ q) == times_low_bit(a, p) ^ times_low_bit(a, q)
    times_sum(a, p >> 1, q >> 1, m)
    sum_times_x(high_p, high_q, m)
    horner(a, p, m)
    regroup(times_x(high_p, m), times_x(high_q, m), times_low_bit(a, p), times_low_bit(a, q))
  }
}

proof fn times_x_commutes(a: u64, p: u64, m: u64) {
  claim times(times_x(a, m), p, m) == times_x(times(a, p, m), m)

  if p != 0 {
    times_x_commutes(a, p >> 1, m)
    sum_times_x(times_x(times(a, p >> 1, m), m), times_low_bit(a, p), m)
  }
}

pub proof fn shift_commutes(a: u64, n: Int, p: u64, m: u64) {
  require n >= 0
  claim times(shifted(a, n, m), p, m) == shifted(times(a, p, m), n, m)

  if n > 0 {
    shift_commutes(a, n - 1, p, m)
    times_x_commutes(shifted(a, n - 1, m), p, m)
  }
}

pub proof fn factors_swap(a: u64, p: u64, q: u64, m: u64) {
  claim times(times(a, p, m), q, m) == times(times(a, q, m), p, m)

  if p != 0 {
    factors_swap(a, p >> 1, q, m)
    horner(times(a, q, m), p, m)
    sum_times(times_x(times(a, p >> 1, m), m), times_low_bit(a, p), q, m)
    times_x_commutes(times(a, p >> 1, m), q, m)
  }
}

pub proof fn already_reduced(a: u64, m: u64) {
  require is_reduced(a, m)
  claim reduced(a, m) == a

  if a != 0 {
    halving_stays_reduced(a, m)
    already_reduced(a >> 1, m)
  }
}

proof fn halving_stays_reduced(a: u64, m: u64) {
  claim if is_reduced(a, m) {
    is_reduced(a >> 1, m) and times_x(a >> 1, m) ^ times_low_bit(1, a) == a
  } by bits
}

pub proof fn times_commutes(a: u64, p: u64, m: u64) {
  require is_reduced(a, m)
  claim times(a, p, m) == times(reduced(p, m), a, m)
  claim times(a, p, m) == times(a, reduced(p, m), m)

  already_reduced(a, m)
  already_reduced(reduced(p, m), m)
  factors_swap(1, a, p, m)
  factors_swap(1, a, reduced(p, m), m)
}

pub proof fn times_modulus(a: u64, m: u64) {
  require is_reduced(a, m)
  claim times(a, m, m) == 0

  half_the_modulus(m)
  already_reduced(m >> 1, m)
  times_commutes(a, m, m)
}

proof fn half_the_modulus(m: u64) {
  claim if m >= 2 {
    is_reduced(m >> 1, m) and times_x(m >> 1, m) ^ times_low_bit(1, m) == 0
  } by bits
}

pub proof fn times_power(a: u64, n: Int, m: u64) {
  require is_reduced(a, m), n >= 0
  claim times(shifted(1, n, m), a, m) == shifted(a, n, m)
  claim times(a, shifted(1, n, m), m) == shifted(a, n, m)

  shift_commutes(1, n, a, m)
  already_reduced(a, m)
  times_commutes(shifted(1, n, m), a, m)
}

// Shifting a word is multiplying by a power of x, if no bit is lost.
pub proof fn times_shifted_word(a: u64, p: u64, n: Int, m: u64) {
  require 0 <= n < 64, p.bit_width() + n <= 64
  claim times(a, p <<% n, m) == shifted(times(a, p, m), n, m)

  if n > 0 {
    shift_loses_nothing(p, n)
    times_shifted_word(a, p, n - 1, m)
    horner(a, p <<% n, m)
    shift_once_more(times(a, p, m), n - 1, m)
  }
}

proof fn shift_loses_nothing(p: u64, n: Int) {
  require 0 < n < 64, p.bit_width() + n <= 64
  claim (p <<% n) >> 1 == p <<% (n - 1) and (p <<% n) & 1 == 0 by bits
}

pub proof fn product_of_shifts(a: u64, j: Int, b: u64, k: Int, m: u64) {
  require is_reduced(a, m), is_reduced(b, m), j >= 0, k >= 0
  claim times(shifted(a, j, m), shifted(b, k, m), m) == shifted(times(a, b, m), j + k, m)

  remainders_commute(a, shifted(b, k, m), m)
  shift_commutes(b, k, a, m)
  shifts_add(times(a, b, m), k, j, m)
}

pub proof fn remainders_commute(a: u64, b: u64, m: u64) {
  require is_reduced(a, m), is_reduced(b, m)
  claim times(a, b, m) == times(b, a, m)

  times_commutes(a, b, m)
  already_reduced(b, m)
}

// The bits that a shift pushes out of a word stand at x^64 and above.
pub proof fn shift_spills(p: u64, n: Int, m: u64) {
  require 0 < n < 64
  claim shifted(reduced(p, m), n, m)
    == shifted(reduced(p >> (64 - n), m), 64, m) ^ reduced(p <<% n, m)

  (high, low) = (p >> (64 - n), (p <<% n) >> n)
  word_splits(p, n)
  times_sum(1, high <<% (64 - n), low, m)
  times_shifted_word(1, high, 64 - n, m)
  times_shifted_word(1, low, n, m)
  sum_shifted(reduced(high <<% (64 - n), m), reduced(low, m), n, m)
  shifts_add(reduced(high, m), 64 - n, n, m)
}

proof fn word_splits(p: u64, n: Int) {
  spec high = p >> (64 - n)
  spec low = (p <<% n) >> n

  require 0 < n < 64

  claim p == (high <<% (64 - n)) ^ low and low <<% n == p <<% n by bits
  claim high.bit_width() <= n and low.bit_width() <= 64 - n by bits
}

// Multiplying by a factor and by its inverse changes nothing.
pub proof fn inverse_undoes(a: u64, factor: u64, inverse: u64, m: u64) {
  require is_reduced(a, m), is_reduced(factor, m), is_reduced(inverse, m)
  require times(factor, inverse, m) == 1
  claim times(times(inverse, a, m), factor, m) == a

  factors_swap(inverse, a, factor, m)
  remainders_commute(factor, inverse, m)
  already_reduced(a, m)
}

pub proof fn times_ring(a: u64, bits: Int, m: u64) {
  require 1 <= bits <= 63
  claim times(a, ring_of(bits), m) == shifted(a, bits, m) ^ a

  times_shifted_word(a, 1, bits, m)
}
