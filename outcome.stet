// What a type needs in order to be an outcome, and the orderings of the common types.

import big { Integer }
import type_parts { Optional }
import ./fraction { Fraction }

// A type with an ordering. Distributions keep their outcomes in this order.
pub trait Outcome: Equal + Copy + Owned {
  // This has to work as `<` does: of two unequal values, exactly one is before the other, and if a
  // is before b and b is before c, then a is before c.
  is_before(self, other: Self) -> Bool uses nothing
}

Int is Outcome {
  fn is_before(self, other: Self) -> Bool { self < other }
}

i8 is Outcome {
  fn is_before(self, other: Self) -> Bool { self < other }
}

i16 is Outcome {
  fn is_before(self, other: Self) -> Bool { self < other }
}

i32 is Outcome {
  fn is_before(self, other: Self) -> Bool { self < other }
}

i128 is Outcome {
  fn is_before(self, other: Self) -> Bool { self < other }
}

u8 is Outcome {
  fn is_before(self, other: Self) -> Bool { self < other }
}

u16 is Outcome {
  fn is_before(self, other: Self) -> Bool { self < other }
}

u32 is Outcome {
  fn is_before(self, other: Self) -> Bool { self < other }
}

u64 is Outcome {
  fn is_before(self, other: Self) -> Bool { self < other }
}

Bool is Outcome {
  fn is_before(self, other: Self) -> Bool { self < other }
}

Char is Outcome {
  fn is_before(self, other: Self) -> Bool { self < other }
}

Text is Outcome {
  fn is_before(self, other: Self) -> Bool { self < other }
}

Integer is Outcome {
  fn is_before(self, other: Self) -> Bool { @compare(other) < 0 }
}

Fraction is Outcome {
  fn is_before(self, other: Self) -> Bool { @compare(other) < 0 }
}

// None comes first.
Optional<T: Outcome> is Outcome {
  fn is_before(self, other: Self) -> Bool {
    right = other else return false
    left = self else return true
    left.is_before(right)
  }
}

// Tuples and lists are ordered as words are in a dictionary.

type Pair<A, B> = (A, B)

Pair<A: Outcome, B: Outcome> is Outcome {
  fn is_before(self, other: Self) -> Bool {
    if self.0 != other.0 { return self.0.is_before(other.0) }
    self.1.is_before(other.1)
  }
}

type Triple<A, B, C> = (A, B, C)

Triple<A: Outcome, B: Outcome, C: Outcome> is Outcome {
  fn is_before(self, other: Self) -> Bool {
    if self.0 != other.0 { return self.0.is_before(other.0) }
    if self.1 != other.1 { return self.1.is_before(other.1) }
    self.2.is_before(other.2)
  }
}

List<T: Outcome> is Outcome {
  fn is_before(self, other: Self) -> Bool {
    for at in 0..min(@size, other.size) {
      if self[at] != other[at] { return self[at].is_before(other[at]) }
    }

    @size < other.size
  }
}
