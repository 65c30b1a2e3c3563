// The text of a distribution, as fractions or as percentages.

part of odds

// A distribution prints as {1: 1/4, 2: 3/4}.
Distribution<T: Outcome + Shown> is Shown {
  fn text(self) -> Text {
    @laid_out(value => "{value}", probability => "{probability}")
  }
}

// Returns text such as {0: 50.0%, 1: 33.3...%, 2: 16.6...%}.
pub fn Distribution.as_percentages<T: Outcome + Shown>(self, places: Size) -> Text {
  @laid_out(value => "{value}", probability => probability.as_percentage(places))
}

// Stet won't print an optional or a list of bytes alone, so those outcomes have these two calls.
// Each outcome looks as it does in `probabilities()`, as in {none: 1/2, some(3): 1/2}.
pub fn Distribution.as_listed_fractions<T: Outcome + Listable of Shown>(self) -> Text {
  @laid_out(listed_label, probability => "{probability}")
}

// Returns text such as {none: 50%, some(3): 50%}.
pub fn Distribution.as_listed_percentages<T: Outcome + Listable of Shown>(
  self,
  places: Size,
) -> Text {
  @laid_out(listed_label, probability => probability.as_percentage(places))
}

fn Distribution.laid_out(self, label: fn(T) -> Text, write: fn(Fraction) -> Text) -> Text {
  parts = @probabilities().map(((value, probability)) => "{label(value)}: {write(probability)}")
  "\{{parts.join(", ")}}"
}
