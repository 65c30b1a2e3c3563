// Writes a ratio of any size in decimal, with a chosen number of places.

part proofs/figures

import big { Integer, Nat }

// Returns the digits of `numerator` over `denominator` up to the last place. Three full stops
// follow if any later digit isn't zero.
pub fn true_figure(numerator: Integer, denominator: Nat, places: Size) -> Text {
  claim result.bytes == figure_of(numerator.value(), denominator.value(), places)

  // The digits make a whole number of units of the last place, and this many of those make 1.
  scale = Nat.from_u64(10).pow(places)
  proof powers_agree(places)
  units =
    numerator.magnitude.mul(scale).div_rem(denominator) else panic("a denominator is positive")
  prove units.quotient.value() == units_in(numerator.value(), denominator.value(), places)
  parts = units.quotient.div_rem(scale) else panic("a power of ten is positive")
  digits = with_point(numerator.sign() < 0, parts.quotient, parts.remainder, places)
  prove parts.quotient.value() == units.quotient.value() / Int(10).power(places)
  prove parts.remainder.value() == units.quotient.value() % Int(10).power(places)
  prove digits.bytes == written(numerator.value() < 0, units.quotient.value(), places)
  if units.remainder.is_zero() { digits } else { "{digits}..." }
}

// `rest` is the number that the digits after the point make.
fn with_point(is_negative: Bool, whole: Nat, rest: Nat, places: Size) -> Text {
  proved require rest.value() < Int(10).power(places)
  claim result.bytes == spelled(is_negative, whole.value(), rest.value(), places)

  var figure: Text = if is_negative { "-" } else { "" }
  figure.add(whole.decimal())
  if places > 0 {
    proof padding_gives_last_digits(rest.value(), places)
    figure.add(".")
    figure.add(rest.decimal().pad_start(places, '0'))
  }

  figure
}

// The claims are written in terms of these definitions, which are never compiled.

// The text of a ratio: its sign, its digits up to the last place, and a mark unless those are its
// exact value.
pub spec fn figure_of(numerator: Int, denominator: Int, places: Int) -> [u8] {
  digits = written(numerator < 0, units_in(numerator, denominator, places), places)
  if is_exact(numerator, denominator, places) { digits } else { digits + ['.', '.', '.'] }
}

spec fn is_exact(numerator: Int, denominator: Int, places: Int) -> Bool {
  units_in(numerator, denominator, places) * denominator == numerator.abs() * Int(10).power(places)
}

// How many whole units of the last place there are in a ratio, apart from its sign.
pub spec fn units_in(numerator: Int, denominator: Int, places: Int) -> Int {
  claim if denominator > 0 {
    result * denominator <= numerator.abs() * Int(10).power(places) < (result + 1) * denominator
  }

  if denominator <= 0 { 0 } else { numerator.abs() * Int(10).power(places) / denominator }
}

// The text of a number of units of the last place, so 5 with 3 places is 0.005.
pub spec fn written(is_negative: Bool, units: Int, places: Int) -> [u8] {
  scale = Int(10).power(places)
  spelled(is_negative, units / scale, units % scale, places)
}

spec fn spelled(is_negative: Bool, whole: Int, rest: Int, places: Int) -> [u8] {
  sign: [u8] = if is_negative { ['-'] } else { [] }
  if places == 0 {
    sign + decimal(whole)
  } else {
    sign + decimal(whole) + ['.'] + last_digits(rest, places)
  }
}

spec fn last_digits(n: Int, count: Int) -> [u8] {
  decreases count
  claim result.size == max(count, 0)

  if count <= 0 { [] } else { last_digits(n / 10, count - 1) + [u8('0' + n.floor_mod(10))] }
}
