// Reads fractions with thousands of digits, and checks the figures and how long they take.

import big { Integer, Nat }
import odds { Distribution, Entry, Fraction }
import ./checks { check_in_time }

// Each of these takes a few milliseconds, so a slow or busy machine still has time.
const allowance = 500ms

// This is more than big will parse by default, and far more than a float can hold.
const digits = 9000

fn main() {
  power = Nat.from_u64(10).pow(digits)
  tiny = Fraction.of_big(Integer.from_int(1), power)
  huge = Fraction.of_big(power.to_integer().mul_int(-2), Nat.from_u64(3))
  nearly_one = Fraction.of_big(power.to_integer().sub_int(1), power)
  long_shot = Distribution.of_entries([
    Entry { outcome: 0, weight: Nat.from_u64(1) },
    Entry { outcome: 1, weight: power },
  ])

  check_in_time("a tiny fraction", allowance, () => {
    tiny.as_decimal(digits) == "0.{"0".repeat(digits - 1)}1"
  })

  check_in_time("a huge fraction", allowance, () => {
    huge.as_decimal(2) == "-{"6".repeat(digits)}.66..."
  })

  check_in_time("every nine", allowance, () => {
    nearly_one.as_percentage(digits - 2) == "99.{"9".repeat(digits - 2)}%"
  })

  check_in_time("all but one nine", allowance, () => {
    nearly_one.as_decimal(digits - 1) == "0.{"9".repeat(digits - 1)}..."
  })

  check_in_time("a long shot", allowance, () => {
    long_shot.as_percentages(2) == "\{0: 0.00...%, 1: 99.99...%}"
  })
}
