// Exact probability distributions over any type of outcome.

pub module

import ./fraction

pub type Fraction = fraction.Fraction
pub type Overflow = fraction.Overflow
