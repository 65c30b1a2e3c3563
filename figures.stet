// Writes a ratio of any size in decimal, with a chosen number of places.

part proofs/figures

import big { Integer, Nat }

// Returns the figure that's nearest to `numerator` over `denominator`. A half goes away from zero.
pub fn nearest_figure(numerator: Integer, denominator: Nat, places: Size) -> Text {
  claim result.bytes == written(units_in(numerator.value(), denominator.value(), places), places)

  // The figure is a whole number of units of its last place, and this many of those make 1.
  scale = Nat.from_u64(10).pow(places)
  proof powers_agree(places)
  units = numerator.mul(scale.to_integer()).div_rounded(denominator.to_integer(), :half_up)
    else panic("a denominator is positive")
  proof only_one_is_nearest(
    units.value(),
    numerator.value() * Int(10).power(places),
    denominator.value(),
  )
  prove units.value() == units_in(numerator.value(), denominator.value(), places)
  parts = units.magnitude.div_rem(scale) else panic("a power of ten is positive")
  with_point(units.sign() < 0, parts.quotient, parts.remainder, places)
}

// `rest` is the number that the digits after the point make.
fn with_point(is_negative: Bool, whole: Nat, rest: Nat, places: Size) -> Text {
  proved require rest.value() < Int(10).power(places)
  claim result.bytes == spelled(is_negative, whole.value(), rest.value(), places)

  var figure: Text = if is_negative { "-" } else { "" }
  figure.add(whole.decimal())
  if places > 0 {
    proof padding_gives_last_digits(rest.value(), places)
    figure.add(".")
    figure.add(rest.decimal().pad_start(places, '0'))
  }

  figure
}

// The claims are written in terms of these definitions, which are never compiled.

// The text of a ratio: its sign, its digits up to the last place, and a mark if any later digit
// isn't zero.
pub spec fn figure_of(numerator: Int, denominator: Int, places: Int) -> [u8] {
  if denominator <= 0 { return [] }
  shifted = numerator.abs() * Int(10).power(places)
  mark: [u8] = if shifted % denominator == 0 { [] } else { ['.', '.', '.'] }
  spelled(numerator < 0, numerator.abs() / denominator, shifted / denominator, places) + mark
}

// How many units of the last place a ratio comes to, to the nearest one.
pub spec fn units_in(numerator: Int, denominator: Int, places: Int) -> Int {
  nearest(numerator * Int(10).power(places), denominator)
}

pub spec fn nearest(numerator: Int, denominator: Int) -> Int {
  claim if denominator > 0 { is_nearest(result, numerator, denominator) }

  if denominator <= 0 { return 0 }
  distance = (2 * numerator.abs() + denominator) / (2 * denominator)
  if numerator < 0 { -distance } else { distance }
}

// Whether `whole` is within a half of the ratio, and is the one further from zero if two are.
spec fn is_nearest(whole: Int, numerator: Int, denominator: Int) -> Bool {
  error = whole * denominator - numerator
  outward = if numerator < 0 { -error } else { error }
  -denominator < 2 * outward <= denominator
}

// The text of a number of units of the last place, so 5 with 3 places is 0.005.
pub spec fn written(units: Int, places: Int) -> [u8] {
  scale = Int(10).power(places)
  spelled(units < 0, units.abs() / scale, units.abs() % scale, places)
}

spec fn spelled(is_negative: Bool, whole: Int, rest: Int, places: Int) -> [u8] {
  sign: [u8] = if is_negative { ['-'] } else { [] }
  if places == 0 {
    sign + decimal(whole)
  } else {
    sign + decimal(whole) + ['.'] + last_digits(rest, places)
  }
}

spec fn last_digits(n: Int, count: Int) -> [u8] {
  decreases count
  claim result.size == max(count, 0)

  if count <= 0 { [] } else { last_digits(n / 10, count - 1) + [u8('0' + n.floor_mod(10))] }
}
