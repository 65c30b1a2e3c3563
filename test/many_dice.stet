// Sums a thousand dice, and checks the result against what's known about that sum.

import big { Integer, Nat }
import odds { Distribution, Fraction, add_ints }
import ./checks { check }

const count = 1000

fn main() {
  sum = Distribution.uniform([1, 2, 3, 4, 5, 6]).sum_of(count, 0, add_ints)
  rolls = Nat.from_u64(6).pow(count)
  mean = count * 7 / 2
  single_two = Fraction.of_big(Integer.from_int(count), rolls)
  check("the number of outcomes", sum.entries.size == 5 * count + 1)
  check("the total weight", sum.total == rolls)
  check("the chance of a single 2", sum.probability(n => n == count + 1) == single_two)
  check("the mean", sum.expectation(n => n) == Fraction(mean))
  check("the variance", sum.expectation(n => (n - mean) * (n - mean)) == Fraction(35 * count, 12))
  check("the symmetry", sum.map(n => 2 * mean - n) == sum)
}
