test "gcd agrees with the library's" (a: Nat, b: Nat, common: Nat) {
  expect gcd(a.mul(common), b.mul(common)) == a.mul(common).gcd(b.mul(common))
}

// Euclid's algorithm takes the most steps on neighbors in Fibonacci's series, and takes long ones
// where a quotient is about as large as an Int, or larger.
test "gcd finds the factor that a series of quotients started from" (start: Nat, sizes: [u8]) {
  common = start.add(Nat.from_u64(1))
  var large = copy common, small = Nat.zero()
  for bits in List.filled(200, u8(0)) + sizes {
    (large, small) = (large.shl(bits).add(small), large)
  }

  expect gcd(large, small) == common and gcd(small, large) == common
}
