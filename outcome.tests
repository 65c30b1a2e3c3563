fn agrees_with_less_than<T: Outcome + Ordered>(a: T, b: T) -> Bool { a.is_before(b) == (a < b) }

test "simple types are ordered by <" (a: i8, b: i8, c: u8, d: u8, left: Text, right: Text) {
  expect agrees_with_less_than(a, b) and agrees_with_less_than(i16(a), i16(b))
  expect agrees_with_less_than(i32(a), i32(b)) and agrees_with_less_than(Int(a), Int(b))
  expect agrees_with_less_than(i128(a), i128(b))
  expect agrees_with_less_than(c, d) and agrees_with_less_than(u16(c), u16(d))
  expect agrees_with_less_than(u32(c), u32(d)) and agrees_with_less_than(u64(c), u64(d))
  expect agrees_with_less_than(Char(c), Char(d)) and agrees_with_less_than(left, right)
}

// These hold Bools, so that the first items often tie.
test "pairs are ordered by <" (a: (Bool, Bool), b: (Bool, Bool)) {
  expect agrees_with_less_than(a, b)
}

test "triples are ordered by <" (a: (Bool, Bool, Bool), b: (Bool, Bool, Bool)) {
  expect agrees_with_less_than(a, b)
}

test "lists are ordered by <" (a: List<Bool>, b: List<Bool>) { expect agrees_with_less_than(a, b) }

test "none comes before every value" (a: u8?, b: u8?) {
  expect a.is_before(b) == ((a.map(Int) else -1) < (b.map(Int) else -1))
}

test "big integers and fractions are ordered by value" (a: Int, b: Int) {
  expect Integer.from_int(a).is_before(Integer.from_int(b)) == (a < b)
  expect Fraction(a, 6).is_before(Fraction(b, 6)) == (a < b)
}
