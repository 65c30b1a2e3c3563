// The proofs that a figure is the nearest one, and that padding with zeros gives its last digits.

part of figures

proof fn only_one_is_nearest(whole: Int, numerator: Int, denominator: Int) {
  require denominator > 0, is_nearest(whole, numerator, denominator)
  claim whole == nearest(numerator, denominator)
}

// If a / b is no more than c / d, then neither is the whole number nearest to it.
pub proof fn nearest_keeps_order(a: Int, b: Int, c: Int, d: Int) {
  require a >= 0, b > 0, d > 0, a * d <= c * b
  claim nearest(a, b) <= nearest(c, d)

  // The first ratio is at least `low` less a half, so the second is too.
  low = nearest(a, b)
  prove (2 * low - 1) * b * d <= 2 * a * d
}

// big and std each define a power of their own.
proof fn powers_agree(n: Int) {
  decreases n
  claim big.power(10, n) == Int(10).power(n)

  if n > 0 { powers_agree(n - 1) }
}

proof fn padding_gives_last_digits(n: Int, count: Int) {
  require 0 <= n < Int(10).power(count)
  decreases count
  claim if count > 0 { decimal(n).pad_start(count, '0') == last_digits(n, count) }

  if count > 0 and n >= 10 { padding_gives_last_digits(n / 10, count - 1) }
}
