// The proof that a distribution has only one form, so that those with the same odds compare equal.

import ../odds { Distribution, Entry, Outcome }
import ../outcome { is_partially_ordered, is_strictly_before }
import ../weights { common_factor, is_merged, weight_of }

pub proof fn same_odds_are_equal<T: Outcome>(a: Distribution<T>, b: Distribution<T>) {
  require is_partially_ordered<T>()
  claim (a == b) == a.has_odds_of(b.entries)

  if a.has_odds_of(b.entries) {
    entries_are_in_proportion(a.entries, b.total.value(), b.entries, a.total.value())
    weights.common_factors_are_in_proportion(a.entries, b.total.value(), b.entries, a.total.value())
    a.total.equals_by_value(b.total)
    prove every at in 0..a.entries.size { a.entries[at] == b.entries[at] } by {
      a.entries[at].weight.equals_by_value(b.entries[at].weight)
    }
  }
}

// No outcome is listed twice, so an entry has all of its outcome's weight.
pub proof fn outcomes_are_distinct<T: Outcome>(entries: [Entry<T>]) {
  require is_partially_ordered<T>(), is_merged(entries)
  claim every j in 0..entries.size {
    every i in 0..j { is_strictly_before(entries[i].outcome, entries[j].outcome) }
  }

  claim every entry in entries { weight_of(entries, entry.outcome) == entry.weight.value() }

  claim every entry in entries { entries.count(other => other.outcome == entry.outcome) == 1 }

  if entries.last() is some(last) {
    others = entries[..entries.size - 1]
    outcomes_are_distinct(others)
  }
}

proof fn entries_are_in_proportion<T: Outcome>(
  a: [Entry<T>],
  a_factor: Int,
  b: [Entry<T>],
  b_factor: Int,
) {
  require is_partially_ordered<T>(), is_merged(a), is_merged(b), a_factor > 0, b_factor > 0
  require every value: T {
    weight_of(a, value) * a_factor == weight_of(b, value) * b_factor
  }

  claim weights.are_in_proportion(a, a_factor, b, b_factor)

  outcomes_are_distinct(a)
  outcomes_are_distinct(b)

  // Both lists end with the greatest outcome that has any weight.
  if a.last() is some(last) { weights.weight_means_listed(b, last.outcome) }

  if a.size > 0 and b.size > 0 {
    prove a[a.size - 1].outcome == b[b.size - 1].outcome
    entries_are_in_proportion(a[..a.size - 1], a_factor, b[..b.size - 1], b_factor)
  }
}
