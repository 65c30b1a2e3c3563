// Greatest common divisors and exact division, on numbers of any size.

import big { Nat }

// Nat has a gcd of its own, which is faster on thousands of digits, but it claims nothing about its
// result, and comparing two distributions depends on that being the greatest.
pub fn gcd(a: Nat, b: Nat) -> Nat {
  claim result.value() == gcd_of(a.value(), b.value())
  claim terminates

  var dividend = copy a, divisor = copy b
  while dividend.div_rem(divisor) is some(division) {
    invariant gcd_of(dividend.value(), divisor.value()) == gcd_of(a.value(), b.value())
    decreases divisor.value()

    dividend = divisor
    divisor = division.remainder
  }

  dividend
}

// Returns the least common multiple of two positive numbers.
pub fn lcm(a: Nat, b: Nat) -> Nat {
  proved require a.value() > 0, b.value() > 0
  claim result.value() > 0, divides(a.value(), result.value()), divides(b.value(), result.value())

  common = gcd(a, b)
  proof gcd_divides_both(a.value(), b.value())
  a.mul(exact_quotient(b, common))
}

// Divides a number by one of its divisors, so that nothing is rounded.
pub fn exact_quotient(dividend: Nat, divisor: Nat) -> Nat {
  proved require divides(divisor.value(), dividend.value())
  claim result.value() * divisor.value() == dividend.value()
  claim result.value() == dividend.value() / divisor.value()

  division = dividend.div_rem(divisor) else never
  division.quotient
}

pub spec fn divides(divisor: Int, n: Int) -> Bool { divisor > 0 and n % divisor == 0 }

pub spec fn gcd_of(a: Int, b: Int) -> Int {
  require a >= 0, b >= 0
  decreases b
  claim result >= 0, (result == 0) == (a == 0 and b == 0)

  if b == 0 { a } else { gcd_of(b, a % b) }
}

pub proof fn gcd_divides_both(a: Int, b: Int) {
  require a >= 0, b >= 0, a > 0 or b > 0
  decreases b
  claim divides(gcd_of(a, b), a), divides(gcd_of(a, b), b)

  if b > 0 { gcd_divides_both(b, a % b) }
}

pub proof fn gcd_scales(a: Int, b: Int, factor: Int) {
  require a >= 0, b >= 0, factor > 0
  decreases b
  claim gcd_of(a * factor, b * factor) == gcd_of(a, b) * factor

  if b > 0 { gcd_scales(b, a % b, factor) }
}
