// Lemmas about the digits of a figure.

part of figures

pub proof fn whole_units_are_exact(numerator: Int, denominator: Int, units: Int, places: Int) {
  require denominator > 0, numerator * Int(10).power(places) == units * denominator
  claim figure_of(numerator, denominator, places) == written(units < 0, units.abs(), places)
}

// If a / b is no more than c / d, then it has no more whole units.
pub proof fn units_keep_order(a: Int, b: Int, c: Int, d: Int) {
  require a >= 0, b > 0, d > 0, a * d <= c * b
  claim a / b <= c / d

  // The first ratio is at least its whole part, so the second is too.
  prove a / b * b * d <= a * d
}

// big and std each define a power of their own.
proof fn powers_agree(n: Int) {
  decreases n
  claim big.power(10, n) == Int(10).power(n)

  if n > 0 { powers_agree(n - 1) }
}

proof fn padding_gives_last_digits(n: Int, count: Int) {
  require 0 <= n < Int(10).power(count)
  decreases count
  claim if count > 0 { decimal(n).pad_start(count, '0') == last_digits(n, count) }

  if count > 0 and n >= 10 { padding_gives_last_digits(n / 10, count - 1) }
}
