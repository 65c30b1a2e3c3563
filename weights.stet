// Lists of weighted outcomes, and the steps that bring one to the only form that its odds have.

import big { Nat }
import ./divisors { exact_quotient, gcd }
import ./outcome { Outcome }

pub data Entry<T: Outcome> { outcome: T, weight: Nat }

// Sorts the entries, adds up the weights of equal outcomes, and leaves out those with no weight.
pub fn merged<T: Outcome>(take entries: List<Entry<T>>) -> List<Entry<T>> {
  entries.sort_with((a, b) => a.outcome.is_before(b.outcome))
  var distinct = List<Entry<T>>()
  for entry in take entries {
    if entry.weight.is_zero() { continue }
    if edit distinct.last() is some(last) {
      if last.outcome == entry.outcome {
        last.weight = last.weight.add(entry.weight)
        continue
      }

      // Merging outcomes that tie would change the odds, and keeping both would break `==`.
      if not last.outcome.is_before(entry.outcome) {
        panic("is_before has to put one of any two unequal outcomes first")
      }
    }

    distinct.push(entry)
  }

  distinct
}

// Divides the weights by their greatest common divisor.
pub fn in_lowest_terms<T: Outcome>(take entries: List<Entry<T>>) -> List<Entry<T>> {
  var common = Nat.zero()
  for entry in entries {
    common = gcd(entry.weight, common)
    if common.to_u64() == 1 { return entries }
  }

  entries.map(entry => Entry {
    outcome: entry.outcome,
    weight: exact_quotient(entry.weight, common),
  })
}

// Adds up the weights of the outcomes that meet a condition.
pub fn add_up<T: Outcome, E>(entries: [Entry<T>], condition: fn(T) -> Bool fails E) -> Nat fails E {
  var sum = Nat.zero()
  for entry in entries {
    if condition(entry.outcome) { sum = sum.add(entry.weight) }
  }

  sum
}
