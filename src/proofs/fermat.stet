// Fermat's little theorem for a field of degree d, which says that x^(2^d - 1) is 1.
//
// Multiplying by x only shuffles the remainders that aren't 0, so it leaves their product alone.
// But it also multiplies that product by x once for each of them.

part of algebra

pub proof fn fermat(m: u64) {
  require is_field(m)
  claim shifted(1, (1 << (m.bit_width() - 1)) - 1, m) == 1

  last = last_remainder(m)
  shuffled_product_is_unchanged(last, m)
  shuffled_product_is_shifted(last, m)
  times_power(factorial(last, m), Int(last), m)
  factor_cancels(factorial(last, m), shifted(1, Int(last), m), 1, m)
  already_reduced(shifted(1, Int(last), m), m)
}

spec fn last_remainder(m: u64) -> u64 {
  opaque

  if m == 0 { 0 } else { (u64(1) <<% (m.bit_width() - 1)) -% 1 }
}

proof fn remainders_end_at_last(a: u64, m: u64) {
  require m >= 2
  claim is_reduced(a, m) == (a <= last_remainder(m)) by bits
  claim last_remainder(m) == (1 << (m.bit_width() - 1)) - 1 by bits
}

// The product of the remainders from 1 to n.
spec fn factorial(n: u64, m: u64) -> u64 {
  opaque

  claim if m >= 2 { is_reduced(result, m) }

  if n == 0 { 1 } else { times(factorial(n - 1, m), n, m) }
}

// The same after each is multiplied by x, leaving out those that are then above `most`.
spec fn shuffled_product(n: u64, most: u64, m: u64) -> u64 {
  opaque

  if n == 0 { return 1 }
  earlier = shuffled_product(n - 1, most, m)
  if times_x(n, m) <= most { times(earlier, times_x(n, m), m) } else { earlier }
}

proof fn raising_the_limit(n: u64, most: u64, m: u64) {
  require m >= 2, m & 1 == 1, n <= last_remainder(m), is_reduced(most, m)
  claim shuffled_product(n, most, m)
    == if most == 0 {
      1
    } else if over_x(most, m) <= n {
      times(shuffled_product(n, most - 1, m), most, m)
    } else {
      shuffled_product(n, most - 1, m)
    }

  remainders_end_at_last(n, m)
  step_is_undone(n, m)
  step_is_undone(most, m)
  if n > 0 { raising_the_limit(n - 1, most, m) }
  if most > 0 {
    if n > 0 {
      factors_swap(shuffled_product(n - 1, most - 1, m), most, times_x(n, m), m)
    }
  }
}

proof fn shuffled_product_is_unchanged(most: u64, m: u64) {
  require m >= 2, m & 1 == 1, most <= last_remainder(m)
  claim shuffled_product(last_remainder(m), most, m) == factorial(most, m)

  step_is_undone(most, m)
  raising_the_limit(last_remainder(m), most, m)
  if most > 0 { shuffled_product_is_unchanged(most - 1, m) }
}

proof fn shuffled_product_is_shifted(n: u64, m: u64) {
  require is_field(m), n <= last_remainder(m)
  claim shuffled_product(n, last_remainder(m), m) == shifted(factorial(n, m), Int(n), m)
  claim factorial(n, m) != 0

  unfold shuffled_product(n, last_remainder(m), m)
  unfold factorial(n, m)
  if n > 0 {
    earlier = factorial(n - 1, m)
    shuffled_product_is_shifted(n - 1, m)
    remainders_end_at_last(n, m)
    remainders_end_at_last(times_x(n, m), m)
    product_is_not_zero(earlier, n, m)
    shift_once_more(n, 0, m)
    product_of_shifts(earlier, Int(n) - 1, n, 1, m)
  }
}
