// The exact fractions that probabilities and expectations are given as.

import big { Integer, Nat }
import ./divisors { exact_quotient, gcd, gcd_of }
import ./figures { figure_of, true_figure, units_in, written }

// A fraction of any size. It's in lowest terms, so `==` compares values.
pub type Fraction { pub readonly numerator: Integer, pub readonly denominator: Nat }
  claim @denominator.value() > 0
  claim gcd_of(@numerator.magnitude.value(), @denominator.value()) == 1

Fraction is Equal

// A fraction prints as 7/2, or as 7 if it's whole.
Fraction is Shown {
  fn text(self) -> Text {
    if @denominator.to_u64() == 1 { "{@numerator}" } else { "{@numerator}/{@denominator}" }
  }
}

// A number doesn't fit in an Int.
pub data Overflow {}

Overflow is Shown {
  fn text(self) -> Text { "the number doesn't fit in an Int" }
}

pub fn Fraction.new(numerator: Int, denominator: Int = 1) -> Fraction {
  require denominator > 0
  claim result.is_ratio(numerator, denominator)

  Fraction.of_big(Integer.from_int(numerator), Nat.from_u64(u64(denominator)))
}

// The same as `new`, for numbers of any size.
pub fn Fraction.of_big(numerator: Integer, denominator: Nat) -> Fraction {
  require not denominator.is_zero()
  claim result.is_ratio(numerator.value(), denominator.value())
  claim if 0 <= numerator.value() <= denominator.value() {
    0 <= result.numerator.value() <= result.denominator.value()
  }

  common = gcd(numerator.magnitude, denominator)
  proof divisors.gcd_divides_both(numerator.magnitude.value(), denominator.value())
  above = exact_quotient(numerator.magnitude, common)
  below = exact_quotient(denominator, common)
  proof divisors.gcd_scales(above.value(), below.value(), common.value())
  Fraction {
    numerator: Integer.from_sign_and_magnitude(numerator.negative, above),
    denominator: below,
  }
}

// Returns -1, 0 or 1, as this fraction is less than, equal to or greater than the other.
pub fn Fraction.compare(self, other: Fraction) -> Int {
  spec left = @numerator.value() * other.denominator.value()
  spec right = other.numerator.value() * @denominator.value()
  claim result == if left < right { -1 } else if left == right { 0 } else { 1 }

  scaled_other = other.numerator.mul(@denominator.to_integer())
  @numerator.mul(other.denominator.to_integer()).compare(scaled_other)
}

// Returns the numerator and the denominator, and fails if either doesn't fit in an Int.
pub fn Fraction.to_ints(self) -> (Int, Int) fails Overflow {
  claim succeeds == (fits_int(@numerator.value()) and fits_int(@denominator.value()))
  claim if succeeds {
    result.0 == @numerator.value() and result.1 == @denominator.value()
  }

  numerator = @numerator.to_int() else fail Overflow {}
  denominator = @denominator.to_integer().to_int() else fail Overflow {}
  (numerator, denominator)
}

// Returns text such as 3.50 or 0.66..., with `places` digits after the point. Nothing is rounded:
// three full stops follow if any later digit isn't zero.
pub fn Fraction.as_decimal(self, places: Size) -> Text {
  claim result.bytes == figure_of(@numerator.value(), @denominator.value(), places)

  true_figure(@numerator, @denominator, places)
}

// Returns text such as 59.04% or 66.66...%, which is marked as `as_decimal` is.
pub fn Fraction.as_percentage(self, places: Size) -> Text {
  claim result.bytes == figure_of(100 * @numerator.value(), @denominator.value(), places) + ['%']

  // The digits that are read are those of `percent_units`, with or without the mark.
  spec digits = written(@numerator.value() < 0, @percent_units(places), places)
  claim result.bytes == digits + ['%'] or result.bytes == digits + ['.', '.', '.'] + ['%']

  "{true_figure(@numerator.mul_int(100), @denominator, places)}%"
}

// Whether this fraction is exactly `numerator` over `denominator`.
pub spec fn Fraction.is_ratio(self, numerator: Int, denominator: Int) -> Bool {
  @numerator.value() * denominator == numerator * @denominator.value()
}

// How many whole units of the last place there are in this fraction's percentage.
pub spec fn Fraction.percent_units(self, places: Int) -> Int {
  units_in(100 * @numerator.value(), @denominator.value(), places)
}

pub spec fn fits_int(n: Int) -> Bool { Int.min_value() <= n <= Int.max_value() }
