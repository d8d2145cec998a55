// Factors a whole number, which is how a polynomial's period is found.

part proofs/divisors

pub spec fn is_prime(n: Int) -> Bool { n >= 2 and has_no_divisor_below(n, n) }

pub spec fn has_no_divisor_below(limit: Int, n: Int) -> Bool {
  opaque

  every divisor in 2..limit { n % divisor != 0 }
}

pub spec fn product_of(numbers: [Int]) -> Int {
  if numbers.size == 0 { 1 } else { numbers[0] * product_of(numbers[1..]) }
}

// Lists each prime as many times as it divides the number.
pub fn factors(number: Int) -> List<Int> {
  require 1 <= number < 1 << 32
  claim product_of(result) == number
  claim every prime in result { is_prime(prime) }

  var primes = List<Int>(), rest = number, candidate = 2
  while candidate * candidate <= rest {
    // The smaller divisors have been divided out, so each one that's found is prime.
    invariant has_no_divisor_below(candidate, rest), every prime in primes { is_prime(prime) }
    invariant product_of(primes) * rest == number
    decreases rest + (1 << 16) - candidate

    proof try_divisor(candidate, rest)
    if rest % candidate == 0 {
      proof move_factor(primes, candidate, rest / candidate)
      primes.push(candidate)
      rest /= candidate
    } else {
      candidate += 1
    }
  }

  proof low_divisors_are_enough(candidate, rest)
  proof move_factor(primes, rest, 1)
  if rest > 1 { primes.push(rest) }
  primes
}
