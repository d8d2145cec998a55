// Facts about the divisors of whole numbers.

part of primes

proof fn move_factor(numbers: [Int], factor: Int, rest: Int) {
  claim product_of(numbers + [factor]) == product_of(numbers) * factor
  claim product_of(numbers + [factor]) * rest == product_of(numbers) * (factor * rest)

  if numbers.size > 0 { move_factor(numbers[1..], factor, rest) }
}

proof fn try_divisor(candidate: Int, n: Int) {
  require candidate >= 2, n >= 1, has_no_divisor_below(candidate, n)
  claim if n % candidate == 0 {
    is_prime(candidate) and has_no_divisor_below(candidate, n / candidate)
  } else {
    has_no_divisor_below(candidate + 1, n)
  }
}

proof fn low_divisors_are_enough(limit: Int, n: Int) {
  require limit >= 2, 1 <= n < limit * limit, has_no_divisor_below(limit, n)
  claim has_no_divisor_below(n, n)

  prove every d in 2..n { n % d != 0 } by {
    other = n / d
    division_is_unique(n, other, d, 0)
  }
}

// This is Euclid's lemma.
proof fn prime_divides_a_factor(prime: Int, a: Int, b: Int, quotient: Int) {
  require is_prime(prime), a >= 0, b >= 0, a * b == prime * quotient
  decreases a
  claim a % prime == 0 or b % prime == 0

  if a >= prime {
    prime_divides_a_factor(prime, a % prime, b, quotient - (a / prime) * b)
  } else if a >= 2 {
    prime_divides_a_factor(prime, prime % a, b, b - (prime / a) * quotient)
  }
}

// Whether n is `goal` times a divisor of `untried`, and can still be divided by all of `untried`.
pub spec fn leads_to(goal: Int, n: Int, untried: Int) -> Bool {
  opaque

  claim if result { n >= 1 }

  goal >= 1
    and n >= goal
    and untried >= 1
    and n % goal == 0
    and untried % (n / goal) == 0
    and n % untried == 0
}

pub proof fn goal_is_reached(goal: Int, n: Int) {
  require leads_to(goal, n, 1)
  claim n == goal
}

// A prime can be divided out just when that leaves a multiple of the goal.
pub proof fn try_prime(goal: Int, n: Int, prime: Int, others: Int) {
  require goal >= 1, is_prime(prime), leads_to(goal, n, prime * others)
  claim leads_to(goal, if (n / prime) % goal == 0 { n / prime } else { n }, others)

  excess = n / goal
  prove others >= 1 and excess >= 1
  (spare, tried) = ((prime * others) / excess, n / (prime * others))
  prove n == goal * excess, prime * others == excess * spare, n == prime * others * tried
  division_is_unique(n, prime, others * tried, 0)
  if (n / prime) % goal == 0 {
    smaller = (n / prime) / goal
    cancel(prime, others, smaller * spare)
  } else {
    if excess % prime == 0 { division_is_unique(n, prime, goal * (excess / prime), 0) }

    prime_divides_a_factor(prime, excess, spare, others)
    cancel(prime, others, excess * (spare / prime))
  }
}

proof fn cancel(factor: Int, a: Int, b: Int) {
  require factor >= 1, factor * a == factor * b
  claim a == b
}
