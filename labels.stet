// The text of the outcomes that Stet only prints as a part of something else, which are optionals
// and lists of bytes.

import type_parts { Optional }
import ./outcome { Outcome }

// Generic code can't ask that a list of T be Shown, but it can ask for `Listable of Shown`.
pub trait Listable {
  type Listed
  in_list(self) -> Self.Listed uses nothing
}

Optional<T: Outcome> is Listable {
  fn in_list(self) -> List<T?> { [self] }
}

List<T: Outcome> is Listable {
  fn in_list(self) -> List<List<T>> { [self] }
}

// Returns the text that a value has as an item of a list, such as none or some(3).
pub fn listed_label<T: Listable of Shown>(value: T) -> Text {
  "{value.in_list()}".trim_prefix("[").trim_suffix("]")
}
