// Greatest common divisors and exact division, on numbers of any size.

import big { Nat }

// Nat has a gcd of its own, but it claims nothing about its result, and comparing two distributions
// depends on that being the greatest.
pub fn gcd(a: Nat, b: Nat) -> Nat {
  claim result.value() == gcd_of(a.value(), b.value())
  claim terminates

  var dividend = copy a, divisor = copy b
  while dividend.div_rem(divisor) is some(division) {
    invariant gcd_of(dividend.value(), divisor.value()) == gcd_of(a.value(), b.value())
    decreases divisor.value()

    (dividend, divisor) = skip_ahead(divisor, division.remainder)
  }

  dividend
}

// Takes many of Euclid's steps at once, as Lehmer did, by working them out from the leading bits.
// That's only a guess, but any steps that can be undone keep the gcd.
fn skip_ahead(take large: Nat, take small: Nat) -> (Nat, Nat) {
  proved require small.value() <= large.value()
  claim gcd_of(result.0.value(), result.1.value()) == gcd_of(old large.value(), old small.value())
  claim result.1.value() <= old small.value()

  if small.to_u64() is not none { return (large, small) }
  shift = max(large.bit_length() - leading_bit_count, 0)
  proof big.power_of_two_is_monotonic(large.bit_length(), shift + leading_bit_count)
  steps = euclid_steps(leading_bits(large, shift), leading_bits(small, shift))
  (x, y) = (large.to_integer(), small.to_integer())
  first = x.mul_int(steps.a).add(y.mul_int(steps.b))
  second = x.mul_int(steps.c).add(y.mul_int(steps.d))

  // A bad guess mustn't undo the progress so far.
  if second.magnitude.compare(y.magnitude) > 0 { return (x.magnitude, y.magnitude) }
  proof reversible_steps_keep_gcd(steps, x.value(), y.value())
  (first.magnitude, second.magnitude)
}

const leading_bit_count = 126

fn leading_bits(n: Nat, shift: Size) -> i128 {
  proved require n.value() < big.power(2, shift + leading_bit_count)
  claim result >= 0

  proof big.exponents_add(2, shift, leading_bit_count)
  proof big.exponents_add(2, 63, 63)
  proof big.power_of_two_is_shift(63)
  proof quotient_bound(n.value(), big.power(2, shift), big.power(2, leading_bit_count))
  n.shr(shift).to_integer().to_i128() else panic("the leading bits fit in an i128")
}

// Some steps that turn (x, y) into (a * x + b * y, c * x + d * y).
data Steps { a: Int, b: Int, c: Int, d: Int }

spec fn Steps.are_reversible(self) -> Bool { @a * @d - @b * @c == 1 or @a * @d - @b * @c == -1 }

// Follows Euclid's algorithm for as long as its steps fit in Ints.
fn euclid_steps(large: i128, small: i128) -> Steps {
  proved require large >= 0
  claim result.are_reversible()

  var x = large, y = small, steps = Steps { a: 1, b: 0, c: 0, d: 1 }
  while y > 0 {
    decreases y

    quotient = Int.of(x / y) else break
    c = Int.of(i128(steps.a) - i128(quotient) * i128(steps.c)) else break
    d = Int.of(i128(steps.b) - i128(quotient) * i128(steps.d)) else break
    steps = Steps { a: steps.c, b: steps.d, c, d }
    (x, y) = (y, x % y)
  }

  steps
}

// Whether weights that keep growing should be reduced again, given their length now and when they
// last were. A gcd of long weights costs far more than a draw or a step. Waiting until their length
// has doubled takes few gcds, and still keeps weights that cancel short.
pub fn is_due_for_reducing(bits: Int, reduced_bits: Int) -> Bool { bits / 2 >= reduced_bits }

// Returns the least common multiple of two positive numbers.
internal fn lcm(a: Nat, b: Nat) -> Nat {
  proved require a.value() > 0, b.value() > 0
  claim result.value() > 0, divides(a.value(), result.value()), divides(b.value(), result.value())

  common = gcd(a, b)
  proof gcd_divides_both(a.value(), b.value())
  a.mul(exact_quotient(b, common))
}

// Divides a number by one of its divisors, so that nothing is rounded.
internal fn exact_quotient(dividend: Nat, divisor: Nat) -> Nat {
  proved require divides(divisor.value(), dividend.value())
  claim result.value() * divisor.value() == dividend.value()
  claim result.value() == dividend.value() / divisor.value()
  claim never panics except ["deep recursion"]

  division = dividend.div_rem(divisor) else panic("a divisor is positive")
  division.quotient
}

pub spec fn divides(divisor: Int, n: Int) -> Bool { divisor > 0 and n % divisor == 0 }

pub spec fn gcd_of(a: Int, b: Int) -> Int {
  require a >= 0, b >= 0
  decreases b
  claim result >= 0, (result == 0) == (a == 0 and b == 0)

  if b == 0 { a } else { gcd_of(b, a % b) }
}

pub proof fn gcd_divides_both(a: Int, b: Int) {
  require a >= 0, b >= 0, a > 0 or b > 0
  decreases b
  claim divides(gcd_of(a, b), a), divides(gcd_of(a, b), b)

  if b > 0 { gcd_divides_both(b, a % b) }
}

pub proof fn gcd_scales(a: Int, b: Int, factor: Int) {
  require a >= 0, b >= 0, factor > 0
  decreases b
  claim gcd_of(a * factor, b * factor) == gcd_of(a, b) * factor

  if b > 0 { gcd_scales(b, a % b, factor) }
}

pub proof fn common_divisor_divides_gcd(a: Int, b: Int, divisor: Int) {
  require a >= 0, b >= 0, divides(divisor, a), divides(divisor, b)
  claim divides(divisor, gcd_of(a, b))

  gcd_scales(a / divisor, b / divisor, divisor)
}

// Steps never lose a common divisor.
proof fn steps_keep_divisors(x: Int, y: Int, a: Int, b: Int, c: Int, d: Int) {
  require x != 0 or y != 0

  spec common = gcd_of(x.abs(), y.abs())
  claim divides(common, gcd_of((x * a + y * b).abs(), (x * c + y * d).abs()))

  gcd_divides_both(x.abs(), y.abs())
  common_divisor_divides_gcd((x * a + y * b).abs(), (x * c + y * d).abs(), common)
}

// Nor can they add one if other steps undo them.
proof fn reversible_steps_keep_gcd(steps: Steps, x: Int, y: Int) {
  require steps.are_reversible(), x >= 0, y > 0

  spec first = x * steps.a + y * steps.b
  spec second = x * steps.c + y * steps.d
  claim gcd_of(first.abs(), second.abs()) == gcd_of(x, y)

  spec sign = steps.a * steps.d - steps.b * steps.c

  // These steps lead back to x and y, apart from their sign.
  prove first * steps.d + second * -steps.b == sign * x
  prove first * -steps.c + second * steps.a == sign * y
  steps_keep_divisors(x, y, steps.a, steps.b, steps.c, steps.d)
  steps_keep_divisors(first, second, steps.d, -steps.b, -steps.c, steps.a)
}
