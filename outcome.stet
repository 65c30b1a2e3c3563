// What a type needs in order to be an outcome, and the orderings of the common types.

import big { Integer }
import type_parts { Optional }
import ./fraction { Fraction }

// A type with an ordering. Distributions keep their outcomes in this order.
pub trait Outcome: Equal + Copy + Owned {
  // This has to work as `<` does: of two equal values, neither is before the other, and of two
  // unequal ones, exactly one is. If a is before b and b is before c, then a is before c.
  is_before(self, other: Self) -> Bool uses nothing
}

// What a call panics with when it meets two unequal outcomes or states that tie.
pub const tie_message = "is_before has to put one of any two unequal outcomes first"

Int is Outcome {
  fn is_before(self, other: Self) -> Bool { self < other }
}

i8 is Outcome {
  fn is_before(self, other: Self) -> Bool { self < other }
}

i16 is Outcome {
  fn is_before(self, other: Self) -> Bool { self < other }
}

i32 is Outcome {
  fn is_before(self, other: Self) -> Bool { self < other }
}

i128 is Outcome {
  fn is_before(self, other: Self) -> Bool { self < other }
}

u8 is Outcome {
  fn is_before(self, other: Self) -> Bool { self < other }
}

u16 is Outcome {
  fn is_before(self, other: Self) -> Bool { self < other }
}

u32 is Outcome {
  fn is_before(self, other: Self) -> Bool { self < other }
}

u64 is Outcome {
  fn is_before(self, other: Self) -> Bool { self < other }
}

Bool is Outcome {
  fn is_before(self, other: Self) -> Bool { self < other }
}

Char is Outcome {
  fn is_before(self, other: Self) -> Bool { self < other }
}

Text is Outcome {
  fn is_before(self, other: Self) -> Bool { self < other }
}

Integer is Outcome {
  fn is_before(self, other: Self) -> Bool { @compare(other) < 0 }
}

Fraction is Outcome {
  fn is_before(self, other: Self) -> Bool { @compare(other) < 0 }
}

// None comes first.
Optional<T: Outcome> is Outcome {
  fn is_before(self, other: Self) -> Bool {
    right = other else return false
    left = self else return true
    left.is_before(right)
  }
}

// Tuples and lists are ordered as words are in a dictionary.

type Pair<A, B> = (A, B)

Pair<A: Outcome, B: Outcome> is Outcome {
  fn is_before(self, other: Self) -> Bool {
    if self.0 != other.0 { return self.0.is_before(other.0) }
    self.1.is_before(other.1)
  }
}

type Triple<A, B, C> = (A, B, C)

Triple<A: Outcome, B: Outcome, C: Outcome> is Outcome {
  fn is_before(self, other: Self) -> Bool {
    if self.0 != other.0 { return self.0.is_before(other.0) }
    if self.1 != other.1 { return self.1.is_before(other.1) }
    self.2.is_before(other.2)
  }
}

List<T: Outcome> is Outcome {
  fn is_before(self, other: Self) -> Bool {
    claim result == is_earlier_word(self, other)

    for at in 0..min(@size, other.size) {
      if self[at] != other[at] { return self[at].is_before(other[at]) }
    }

    @size < other.size
  }
}

// The claims are written in terms of these definitions, which are never compiled.

// Whether `is_before` works as `<` does.
pub spec fn is_totally_ordered<T: Outcome>() -> Bool {
  every a: T, b: T, c: T { obey_order_laws(a, b, c) }
}

// Nothing is before itself, unequal values never tie, and the order never goes in a circle.
pub spec fn obey_order_laws<T: Outcome>(a: T, b: T, c: T) -> Bool {
  not a.is_before(a)
    and (a == b or a.is_before(b) or b.is_before(a))
    and (not (a.is_before(b) and b.is_before(c)) or a.is_before(c))
}

// Whether `a` comes first and the two don't tie. They tie if neither is before the other, as with
// `<` on a card's rank, or if both are, as with `<=`.
pub spec fn is_strictly_before<T: Outcome>(a: T, b: T) -> Bool {
  a.is_before(b) and not b.is_before(a)
}

// Whether a value that's strictly before a second is strictly before all that the second is. This
// asks less than `is_totally_ordered`, since values may tie.
pub spec fn is_partially_ordered<T: Outcome>() -> Bool {
  every a: T, b: T, c: T {
    not (is_strictly_before(a, b) and is_strictly_before(b, c)) or is_strictly_before(a, c)
  }
}

// Whether a dictionary would list `a` before `b`.
pub spec fn is_earlier_word<T: Outcome>(a: [T], b: [T]) -> Bool {
  if b.is_empty() { return false }
  if a.is_empty() { return true }
  if a[0] != b[0] { a[0].is_before(b[0]) } else { is_earlier_word(a[1..], b[1..]) }
}
