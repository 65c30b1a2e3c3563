// Lists of weighted outcomes, and the steps that bring one to the only form that its odds have.

import big { Nat }
import ./divisors { exact_quotient, gcd }
import ./outcome { Outcome }

pub data Entry<T: Outcome> { outcome: T, weight: Nat }

// Collects the entries of a chain or a combination. Most of those usually share an outcome, so it
// merges them whenever their number has doubled, which keeps its memory near the result's.
pub type Tally<T: Outcome> { pub readonly entries: List<Entry<T>> = [], merged_size: Size = 0 }

pub fn Tally.new() -> Tally<T> { Tally {} }

// Adds a batch of entries, with each weight multiplied by `scale`.
pub fn Tally.add_scaled(edit self, take batch: List<Entry<T>>, scale: Nat) {
  for entry in take batch {
    @entries.push(Entry { outcome: entry.outcome, weight: scale.mul(entry.weight) })
  }

  if @entries.size > 2 * @merged_size {
    @entries = merged(replace(edit @entries, []))
    @merged_size = @entries.size
  }
}

// Sorts the entries, adds up the weights of equal outcomes, and leaves out those with no weight.
pub fn merged<T: Outcome>(take entries: List<Entry<T>>) -> List<Entry<T>> {
  entries.sort_with((a, b) => a.outcome.is_before(b.outcome))
  var distinct = List<Entry<T>>()
  for entry in take entries {
    if entry.weight.is_zero() { continue }
    if edit distinct.last() is some(last) {
      if last.outcome == entry.outcome {
        last.weight = last.weight.add(entry.weight)
        continue
      }

      // Merging outcomes that tie would change the odds, and keeping both would break `==`.
      if not last.outcome.is_before(entry.outcome) {
        panic("is_before has to put one of any two unequal outcomes first")
      }
    }

    distinct.push(entry)
  }

  distinct
}

// Divides the weights by their greatest common divisor.
pub fn in_lowest_terms<T: Outcome>(take entries: List<Entry<T>>) -> List<Entry<T>> {
  var common = Nat.zero()
  for entry in entries {
    common = gcd(entry.weight, common)
    if common.to_u64() == 1 { return entries }
  }

  entries.map(entry => Entry {
    outcome: entry.outcome,
    weight: exact_quotient(entry.weight, common),
  })
}

// Replaces each entry's outcome, and keeps its weight.
pub fn converted<T: Outcome, U: Outcome, E>(
  entries: [Entry<T>],
  convert: fn(T) -> U fails E,
) -> List<Entry<U>> fails E {
  entries.map(entry => Entry { outcome: convert(entry.outcome), weight: entry.weight })
}

// Adds up the weights of the outcomes that meet a condition.
pub fn add_up<T: Outcome, E>(entries: [Entry<T>], condition: fn(T) -> Bool fails E) -> Nat fails E {
  var sum = Nat.zero()
  for entry in entries {
    if condition(entry.outcome) { sum = sum.add(entry.weight) }
  }

  sum
}
