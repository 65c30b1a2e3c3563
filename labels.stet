// The labels of outcomes in `as_listed_fractions` and `as_listed_percentages`.
//
// Stet won't print an optional or a list of bytes alone, but it prints them as items of a list. So
// a label is what stands between the brackets when a list of just that outcome is printed.

import type_parts { Optional }
import ./odds { Distribution }
import ./outcome { Outcome }

// An outcome that has a label. Generic code can't ask that a list of T be Shown, but it can ask for
// `Listable of Shown`. Users can call `in_list`, and give it to their own types.
pub trait Listable {
  type Listed

  // This has to give a value that prints as the label inside one pair of square brackets, such as
  // [some(3)]. That's the list itself if Stet can print it, and otherwise the text of that list.
  in_list(self) -> Self.Listed uses nothing
}

// Returns the label, such as none or some(3). Any brackets of the outcome's own stay.
pub fn listed_label<T: Listable of Shown>(value: T) -> Text {
  "{value.in_list()}".trim_prefix("[").trim_suffix("]")
}

Optional<T: Outcome> is Listable {
  fn in_list(self) -> List<T?> { [self] }
}

// This covers every list, though only a list of bytes needs it.
List<T: Outcome> is Listable {
  fn in_list(self) -> List<List<T>> { [self] }
}

// Stet can't print a distribution of optionals even in a list, so this writes out the list's text.
pub Distribution<T: Outcome + Listable of Shown> is Listable {
  fn in_list(self) -> Text { "[{@as_listed_fractions()}]" }
}
