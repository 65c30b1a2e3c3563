// Code that takes a function is only proved for the functions that it's given. So this file gives
// each call a lookup in an arbitrary table, which can act as any function does on finitely many
// outcomes. It has no "pub module" line, so the package's users can't import it.

part proofs/laws

import big
import ./divisors
import ./odds { Distribution, Entry, Fraction, Outcome }
import ./proofs/equality { has_valid_ordering }
import ./proofs/expectations { scaled_mean }
import ./proofs/mixtures
import ./weights { total_weight, weight_of, weighted_sum }

pub data Table<K: Key + Owned, V: Owned> { rows: Map<K, V>, otherwise: V }

fn Table.at<K: Key + Owned, V: Owned + Copy>(self, key: K) -> V { @rows.get(key) else @otherwise }

pub fn any_map<T: Outcome + Key, U: Outcome>(
  start: Distribution<T>,
  convert: Table<T, U>,
) -> Distribution<U> {
  start.map(value => convert.at(value))
}

pub fn any_chain<T: Outcome + Key, U: Outcome>(
  start: Distribution<T>,
  next: Table<T, Distribution<U>>,
) -> Distribution<U> {
  claim is_chain(result, start, next)

  chained = start.chain(value => next.at(value))
  proof mixture_is_chain(
    chained,
    start,
    next,
    weights.converted(start.entries, value => next.at(value)),
  )
  chained
}

pub fn any_combination<T: Outcome + Key, U: Outcome + Key, V: Outcome>(
  left: Distribution<T>,
  right: Distribution<U>,
  join: Table<(T, U), V>,
) -> Distribution<V> {
  left.combine(right, (a, b) => join.at((a, b)))
}

pub fn any_condition<T: Outcome + Key>(
  start: Distribution<T>,
  condition: Table<T, Bool>,
) -> Distribution<T> {
  start.given(value => condition.at(value))
}

pub fn any_probability<T: Outcome + Key>(
  start: Distribution<T>,
  condition: Table<T, Bool>,
) -> Fraction {
  start.probability(value => condition.at(value))
}

pub fn any_expectation<T: Outcome + Key>(start: Distribution<T>, score: Table<T, Int>) -> Fraction {
  start.expectation(value => score.at(value))
}

// The laws hold for any outcome type whose ordering is valid, as these are.

pub proof fn common_orderings_are_valid() {
  claim has_valid_ordering<Int>(), has_valid_ordering<Bool>(), has_valid_ordering<Text>()
  claim has_valid_ordering<(Int, Int)>()
}

pub fn compare_equal<T: Outcome>(a: Distribution<T>, b: Distribution<T>) -> Bool {
  proved require has_valid_ordering<T>()
  claim result == a.has_odds_of(b.entries)

  proof equality.same_odds_are_equal(a, b)
  a == b
}

pub fn chain_from_certain<T: Outcome + Key, U: Outcome>(
  start: T,
  next: Table<T, Distribution<U>>,
) -> Distribution<U> {
  proved require has_valid_ordering<U>()
  claim result == next.at(start)

  certain = Distribution.certain(start)
  chained = certain.chain(value => next.at(value))
  proof mixture_of_one(chained, weights.converted(certain.entries, value => next.at(value)))
  chained
}

pub fn chain_into_certain<T: Outcome>(start: Distribution<T>) -> Distribution<T> {
  proved require has_valid_ordering<T>()
  claim result == start

  chained = start.chain(value => Distribution.certain(value))
  proof mixture_of_certainties(
    chained,
    start,
    weights.converted(start.entries, value => Distribution.certain(value)),
  )
  chained
}

pub fn regroup_chain<T: Outcome + Key, U: Outcome + Key, V: Outcome>(
  start: Distribution<T>,
  first: Table<T, Distribution<U>>,
  then: Table<U, Distribution<V>>,
) -> (Distribution<V>, Distribution<V>) {
  proved require has_valid_ordering<U>(), has_valid_ordering<V>()
  claim result.0 == result.1

  middle = start.chain(value => first.at(value))
  left = any_chain(middle, then)
  right = start.chain(value => any_chain(first.at(value), then))

  // These repeat calls that the chains made. A proof only knows that a call returns if it's code.
  firsts = weights.converted(start.entries, value => first.at(value))
  wholes = weights.converted(start.entries, value => any_chain(first.at(value), then))
  proof groupings_agree(firsts, middle, then, left, wholes, right)
  (left, right)
}
