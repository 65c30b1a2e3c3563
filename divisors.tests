test "gcd agrees with the library's" (a: Nat, b: Nat, common: Nat) {
  expect gcd(a.mul(common), b.mul(common)) == a.mul(common).gcd(b.mul(common))
}
