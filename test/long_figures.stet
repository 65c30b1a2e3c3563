// Reads fractions with thousands of digits, and checks the figures and how long they take.

import big { Integer, Nat }
import odds { Distribution, Entry, Fraction }

data Wrong { name: Text }
data TooSlow { name: Text, taken: Duration }

// Each of these takes a few milliseconds, so a slow or busy machine still has time.
const allowance = 500ms

// This is more than big will parse by default, and far more than a float can hold.
const digits = 9000

fn check(name: Str, expected: Str, write: fn() -> Text) {
  start = Clock.monotonic()
  if write() != expected { fail Wrong { name } }
  taken = Clock.monotonic() - start
  Console.print("{name}: {taken}")
  if taken > allowance { fail TooSlow { name, taken } }
}

fn main() {
  power = Nat.from_u64(10).pow(digits)
  tiny = Fraction.of_big(Integer.from_int(1), power)
  huge = Fraction.of_big(power.to_integer().mul_int(-2), Nat.from_u64(3))
  nearly_one = Fraction.of_big(power.to_integer().sub_int(1), power)
  long_shot = Distribution.of_entries([
    Entry { outcome: 0, weight: Nat.from_u64(1) },
    Entry { outcome: 1, weight: power },
  ])

  check("a tiny fraction", "0.{"0".repeat(digits - 1)}1", () => tiny.as_decimal(digits))
  check("a huge fraction", "-{"6".repeat(digits)}.66...", () => huge.as_decimal(2))
  check("every nine", "99.{"9".repeat(digits - 2)}%", () => nearly_one.as_percentage(digits - 2))
  check(
    "all but one nine",
    "0.{"9".repeat(digits - 1)}...",
    () => nearly_one.as_decimal(digits - 1),
  )
  check("a long shot", "\{0: 0.00...%, 1: 99.99...%}", () => long_shot.as_percentages(2))
}
