// Sums a thousand dice, and checks the result against what's known about that sum.

import big { Integer, Nat }
import odds { Distribution, Fraction, add_ints }

const count = 1000

fn main() -> u8 {
  sum = Distribution.uniform([1, 2, 3, 4, 5, 6]).sum_of(count, 0, add_ints)
  rolls = Nat.from_u64(6).pow(count)
  mean = count * 7 / 2
  checks = [
    ("number of outcomes", sum.entries.size == 5 * count + 1),
    ("total weight", sum.total == rolls),
    (
      "chance of a single 2",
      sum.probability(n => n == count + 1) == Fraction.of_big(Integer.from_int(count), rolls),
    ),
    ("mean", sum.expectation(n => n) == Fraction(mean)),
    ("variance", sum.expectation(n => (n - mean) * (n - mean)) == Fraction(35 * count, 12)),
    ("symmetry", sum.map(n => 2 * mean - n) == sum),
  ]

  for (name, is_right) in checks {
    if not is_right {
      Log.line("the {name} is wrong")
      return 1
    }
  }

  0
}
