// Exact probability distributions over any type of outcome.

pub module

import ./fraction
import ./outcome

pub trait Outcome = outcome.Outcome
pub type Fraction = fraction.Fraction
pub type Overflow = fraction.Overflow
