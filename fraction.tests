expect Fraction(6, 4) == Fraction(3, 2)
expect Fraction(0, 5) == Fraction(0)
expect "{Fraction(-21, 6)} {Fraction(14, 2)} {Fraction(0, 9)}" == "-7/2 7 0"
expect Fraction(Int.min_value(), Int.max_value()).to_ints() == (Int.min_value(), Int.max_value())

test "a fraction is put in lowest terms" (numerator: i32, denominator: u16) {
  below = Int(denominator) + 1
  common = Int(numerator).gcd(below)
  expect Fraction(numerator, below).to_ints() == (Int(numerator) / common, below / common)
}

test "fractions compare by value" (a: i32, b: u8, c: i32, d: u8) {
  difference = Int(a) * (Int(d) + 1) - Int(c) * (Int(b) + 1)
  left = Fraction(a, Int(b) + 1)
  right = Fraction(c, Int(d) + 1)
  expect left.compare(right) == difference.sign()
  expect (left == right) == (difference == 0)
}

test "a part that doesn't fit in an Int is reported" {
  large = Nat.from_u64(2).pow(63)
  expect Fraction.of_big(Integer.from_int(1), large).to_ints() fails Overflow {}
  expect Fraction.of_big(large.to_integer(), Nat.from_u64(1)).to_ints() fails Overflow {}
  expect Fraction.of_big(Integer.from_int(2), large).to_ints() == (1, 1 << 62)
}
