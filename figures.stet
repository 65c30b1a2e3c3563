// Writes a ratio of any size in decimal, with a chosen number of places.

import big { Integer, Nat }

// Returns the figure that's nearest to `numerator` over `denominator`. A half goes away from zero.
pub fn nearest_figure(numerator: Integer, denominator: Nat, places: Size) -> Text {
  // The figure is a whole number of units of its last place, and this many of those make 1.
  scale = Nat.from_u64(10).pow(places)
  units = numerator.mul(scale.to_integer()).div_rounded(denominator.to_integer(), :half_up)
    else panic("a denominator is positive")
  parts = units.magnitude.div_rem(scale) else panic("a power of ten is positive")

  var figure: Text = if units.negative { "-" } else { "" }
  figure.add(parts.quotient.decimal())
  if places > 0 {
    figure.add(".")
    figure.add(parts.remainder.decimal().pad_start(places, '0'))
  }

  figure
}
