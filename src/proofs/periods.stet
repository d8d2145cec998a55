// A register is back at 1 just at the multiples of its period.

part of algebra

// The first count of shifts, from `from` on, that brings a register back to 1. `limit` is one such.
pub spec fn first_return(from: Int, limit: Int, m: u64) -> Int {
  opaque

  require from <= limit, shifted(1, limit, m) == 1
  decreases limit - from
  claim from <= result <= limit and shifted(1, result, m) == 1
  claim every n in from..result { shifted(1, n, m) != 1 }

  if shifted(1, from, m) == 1 { from } else { first_return(from + 1, limit, m) }
}

pub proof fn returns_at_multiples(n: Int, period: Int, m: u64) {
  require n >= 0, is_period(period, m)
  decreases n
  claim (shifted(1, n, m) == 1) == (n % period == 0)

  if n >= period {
    returns_at_multiples(n - period, period, m)
    shifts_add(1, period, n - period, m)
  }
}
