// Code that takes a function is only proved for the functions that it's given. So this file gives
// each call a lookup in an arbitrary table, which can act as any function does on finitely many
// outcomes, and can fail on any of them. It has no "pub module" line, so the package's users can't
// import it.

part proofs/laws, proofs/overflow

import big { Integer, Nat }
import ./divisors
import ./figures { written }
import ./fraction { fits_int }
import ./odds { Distribution, Entry, Fraction, Outcome, add_ints }
import ./outcome { is_partially_ordered, is_totally_ordered, obey_order_laws }
import ./proofs/equality
import ./proofs/expectations { scaled_mean }
import ./proofs/mixtures
import ./proofs/words
import ./weights { total_weight, weight_of, weighted_sum }

pub data Table<K: Key + Owned, V: Owned> {
  rows: Map<K, V>,
  otherwise: V,
  failures: Map<K, Failure>,
}

pub data Failure { code: Int }

fn Table.at<K: Key + Owned, V: Owned + Copy>(self, key: K) -> V { @rows.get(key) else @otherwise }

// This is what the package is given. `at` is only for saying what a call that succeeds returns.
fn Table.call<K: Key + Owned, V: Owned + Copy>(self, key: K) -> V fails Failure {
  if @failures.get(key) is some(failure) { fail failure }
  @at(key)
}

pub fn any_map<T: Outcome + Key, U: Outcome>(
  start: Distribution<T>,
  convert: Table<T, U>,
) -> Distribution<U> {
  start.map(value => convert.call(value))
}

pub fn any_chain<T: Outcome + Key, U: Outcome>(
  start: Distribution<T>,
  next: Table<T, Distribution<U>>,
) -> Distribution<U> {
  claim succeeds == every entry in start.entries { not next.failures.has(entry.outcome) }
  claim if succeeds { is_chain(result, start, next) }

  chained = start.chain(value => next.call(value))

  // This repeats a call that the chain made. A proof only knows that a call returns if it's code.
  branches = weights.converted(start.entries, value => next.call(value))
  proof mixture_is_chain(chained, start, next, branches)
  chained
}

pub fn any_combination<T: Outcome + Key, U: Outcome + Key, V: Outcome>(
  left: Distribution<T>,
  right: Distribution<U>,
  join: Table<(T, U), V>,
) -> Distribution<V> {
  left.combine(right, (a, b) => join.call((a, b)))
}

pub fn any_sum<T: Outcome + Key, S: Outcome + Key>(
  draw: Distribution<T>,
  count: Size,
  zero: S,
  add: Table<(S, T), S>,
) -> Distribution<S> {
  draw.sum_of(count, zero, (sum, value) => add.call((sum, value)))
}

pub fn any_condition<T: Outcome + Key>(
  start: Distribution<T>,
  condition: Table<T, Bool>,
) -> Distribution<T> {
  // `given` can't claim this itself, since it can't name the failures that aren't its own.
  claim if fails Failure(problem) {
    any entry in start.entries { condition.call(entry.outcome) fails problem }
  }

  start.given(value => condition.call(value))
}

pub fn any_probability<T: Outcome + Key>(
  start: Distribution<T>,
  condition: Table<T, Bool>,
) -> Fraction {
  start.probability(value => condition.call(value))
}

pub fn any_expectation<T: Outcome + Key>(start: Distribution<T>, score: Table<T, Int>) -> Fraction {
  start.expectation(value => score.call(value))
}

pub data Game<T: Outcome + Key> {
  is_finished: Table<T, Bool>,
  step: Table<T, Distribution<T>>,
  score: Table<T, Int>,
}

pub fn any_endings<T: Outcome + Key>(
  start: Distribution<T>,
  game: Game<T>,
  limit: Int,
) -> Distribution<T> {
  require limit >= 0
  claim if fails Failure(problem) {
    any state: T {
      game.is_finished.call(state) fails problem or game.step.call(state) fails problem
    }
  }

  start.endings(state => game.is_finished.call(state), state => game.step.call(state), limit)
}

pub fn any_mean_total<T: Outcome + Key>(
  start: Distribution<T>,
  game: Game<T>,
  limit: Int,
) -> Fraction {
  require limit >= 0
  claim if fails Failure(problem) {
    any state: T {
      game.is_finished.call(state) fails problem
        or game.step.call(state) fails problem
        or game.score.call(state) fails problem
    }
  }

  start.mean_total(
    state => game.is_finished.call(state),
    state => game.step.call(state),
    state => game.score.call(state),
    limit,
  )
}

// An overflow is never missed, and a sum whose every total fits is never refused.

pub fn add_two_draws(left: Distribution<Int>, right: Distribution<Int>) -> Distribution<Int> {
  claim succeeds == every a in left.entries, b in right.entries { fits_int(a.outcome + b.outcome) }

  left.combine(right, add_ints)
}

pub fn add_many_draws(draw: Distribution<Int>, count: Size, zero: Int) -> Distribution<Int> {
  claim succeeds == every entry in draw.entries { fits_int(zero + count * entry.outcome) }

  checked_sum(draw, count, zero, add_ints)
}

// A figure that fits its places is written in full, with no mark, however large it is.
pub proof fn fitting_figures_are_exact(fraction: Fraction, units: Integer, places: Size) {
  spec scale = Int(10).power(places)
  spec exact = written(units.value() < 0, units.value().abs(), places)
  claim if fraction.is_ratio(units.value(), scale) { fraction.as_decimal(places).bytes == exact }
  claim if fraction.is_ratio(units.value(), 100 * scale) {
    fraction.as_percentage(places).bytes == exact + ['%']
  }

  (above, below) = (fraction.numerator.value(), fraction.denominator.value())
  if fraction.is_ratio(units.value(), scale) {
    figures.whole_units_are_exact(above, below, units.value(), places)
  }

  if fraction.is_ratio(units.value(), 100 * scale) {
    figures.whole_units_are_exact(100 * above, below, units.value(), places)
  }
}

// No other figure passes for an exact one, so a tiny chance never reads as the impossible does.
pub proof fn other_figures_are_marked(fraction: Fraction, places: Size) {
  spec shifted = fraction.numerator.value().abs() * Int(10).power(places)
  claim if shifted % fraction.denominator.value() != 0 {
    fraction.as_decimal(places).ends_with("...")
  }

  claim if 100 * shifted % fraction.denominator.value() != 0 {
    fraction.as_percentage(places).ends_with("...%")
  }
}

// The better of two chances never reads as the worse, and neither reads below 0% or above 100%.
// This is about the text, since `as_percentage` claims that its digits spell `percent_units`.
pub proof fn chances_read_in_order(worse: Fraction, better: Fraction, places: Size) {
  require worse.numerator.value() >= 0, better.numerator.value() <= better.denominator.value()
  require worse.numerator.value() * better.denominator.value()
    <= better.numerator.value() * worse.denominator.value()
  claim 0 <= worse.percent_units(places) <= better.percent_units(places)
  claim better.percent_units(places) <= 100 * Int(10).power(places)

  scale = Int(10).power(places)
  figures.units_keep_order(
    100 * worse.numerator.value() * scale,
    worse.denominator.value(),
    100 * better.numerator.value() * scale,
    better.denominator.value(),
  )
}

// Each of the package's own orderings works as `<` does, if those of its parts do.

pub proof fn simple_types_are_ordered() {
  claim is_totally_ordered<Int>(), is_totally_ordered<i8>(), is_totally_ordered<i16>()
  claim is_totally_ordered<i32>(), is_totally_ordered<i128>(), is_totally_ordered<u8>()
  claim is_totally_ordered<u16>(), is_totally_ordered<u32>(), is_totally_ordered<u64>()
  claim is_totally_ordered<Bool>(), is_totally_ordered<Char>(), is_totally_ordered<Text>()
}

pub proof fn big_integers_are_ordered() {
  claim is_totally_ordered<Integer>()

  prove every a: Integer {
    every b: Integer { (a == b) == (a.value() == b.value()) }
  } by {
    a.equals_by_value(b)
  }
}

// Comparing fractions multiplies, which could run out of memory. So this is about any three whose
// comparisons return, where `is_totally_ordered` would also say that they all do.
pub proof fn fractions_are_ordered(a: Fraction, b: Fraction, c: Fraction) {
  claim obey_order_laws(a, b, c)

  equal_ratios_are_equal(a, b)
}

pub proof fn optionals_are_ordered<T: Outcome>() {
  require is_totally_ordered<T>()
  claim is_totally_ordered<T?>()
}

pub proof fn pairs_are_ordered<A: Outcome, B: Outcome>() {
  require is_totally_ordered<A>(), is_totally_ordered<B>()
  claim is_totally_ordered<(A, B)>()
}

pub proof fn triples_are_ordered<A: Outcome, B: Outcome, C: Outcome>() {
  require is_totally_ordered<A>(), is_totally_ordered<B>(), is_totally_ordered<C>()
  claim is_totally_ordered<(A, B, C)>()
}

pub proof fn lists_are_ordered<T: Outcome>() {
  require is_totally_ordered<T>()
  claim is_totally_ordered<List<T>>()

  prove every a: List<T>, b: List<T>, c: List<T> { obey_order_laws<List<T>>(a, b, c) } by {
    words.words_are_ordered(a, b, c)
  }
}

pub proof fn entries_are_ordered<T: Outcome>() {
  require is_totally_ordered<T>()
  claim is_totally_ordered<Entry<T>>()

  prove every a: Nat {
    every b: Nat { (a == b) == (a.value() == b.value()) }
  } by {
    a.equals_by_value(b)
  }
}

pub proof fn distributions_are_ordered<T: Outcome>() {
  require is_totally_ordered<T>()
  claim is_totally_ordered<Distribution<T>>()

  entries_are_ordered<T>()
  lists_are_ordered<Entry<T>>()
  prove every a: Distribution<T> {
    every b: Distribution<T> { a.entries != b.entries or a == b }
  } by {
    a.total.equals_by_value(b.total)
  }
}

// Fractions compare equal exactly when they have the same value.
pub proof fn equal_ratios_are_equal(a: Fraction, b: Fraction) {
  claim (a == b) == a.is_ratio(b.numerator.value(), b.denominator.value())

  divisors.gcd_scales(a.numerator.magnitude.value(), a.denominator.value(), b.denominator.value())
  divisors.gcd_scales(b.numerator.magnitude.value(), b.denominator.value(), a.denominator.value())
  a.numerator.equals_by_value(b.numerator)
  a.denominator.equals_by_value(b.denominator)
}

// The laws ask less of an ordering. It may tie, as `<` or `<=` on a card's rank does, since a call
// that merges tied outcomes panics.

pub proof fn laws_cover_total_orders<T: Outcome>() {
  require is_totally_ordered<T>()
  claim is_partially_ordered<T>()
}

// Each outcome is listed once, with all of its weight, and no two of them tie.
pub proof fn outcomes_are_listed_once<T: Outcome>(odds: Distribution<T>) {
  require is_partially_ordered<T>()
  claim every entry in odds.entries {
    weight_of(odds.entries, entry.outcome) == entry.weight.value()
  }

  claim every a in odds.entries, b in odds.entries {
    a.outcome == b.outcome or a.outcome.is_before(b.outcome) != b.outcome.is_before(a.outcome)
  }

  equality.outcomes_are_distinct(odds.entries)
}

pub fn compare_equal<T: Outcome>(a: Distribution<T>, b: Distribution<T>) -> Bool {
  proved require is_partially_ordered<T>()
  claim result == a.has_odds_of(b.entries)

  proof equality.same_odds_are_equal(a, b)
  a == b
}

pub fn chain_from_certain<T: Outcome + Key, U: Outcome>(
  start: T,
  next: Table<T, Distribution<U>>,
) -> Distribution<U> {
  proved require is_partially_ordered<U>()
  claim succeeds == (next.call(start) succeeds)
  claim if succeeds { result == next.call(start) }

  certain = Distribution.certain(start)
  chained = certain.chain(value => next.call(value))
  branches = weights.converted(certain.entries, value => next.call(value))
  proof mixture_of_one(chained, branches)
  chained
}

pub fn chain_into_certain<T: Outcome>(start: Distribution<T>) -> Distribution<T> {
  proved require is_partially_ordered<T>()
  claim result == start

  chained = start.chain(value => Distribution.certain(value))
  proof mixture_of_certainties(
    chained,
    start,
    weights.converted(start.entries, value => Distribution.certain(value)),
  )
  chained
}

pub fn regroup_chain<T: Outcome + Key, U: Outcome + Key, V: Outcome>(
  start: Distribution<T>,
  first: Table<T, Distribution<U>>,
  then: Table<U, Distribution<V>>,
) -> (Distribution<V>, Distribution<V>) {
  proved require is_partially_ordered<U>(), is_partially_ordered<V>()
  claim if succeeds { result.0 == result.1 }
  claim if first.failures.is_empty() and then.failures.is_empty() { succeeds }

  // This loop, `firsts` and `wholes` repeat calls that the chains make, as in `any_chain`.
  for at, entry in start.entries {
    invariant every done in start.entries[..at] {
      first.call(done.outcome) returns branch
        and any_chain(branch, then) returns whole
        and is_chain(whole, branch, then)
    }

    _ = any_chain(first.call(entry.outcome), then)
  }

  middle = start.chain(value => first.call(value))
  left = any_chain(middle, then)
  right = start.chain(value => any_chain(first.call(value), then))
  firsts = weights.converted(start.entries, value => first.call(value))
  wholes = weights.converted(start.entries, value => any_chain(first.call(value), then))
  proof groupings_agree(firsts, middle, then, left, wholes, right)
  (left, right)
}

// Merging never panics if the ordering works as `<` does.
pub fn merging_is_safe<T: Outcome>(take entries: List<Entry<T>>) -> List<Entry<T>> {
  proved require is_totally_ordered<T>()
  claim never panics

  prove is_strict_weak_order(entries, (a, b) => a.outcome.is_before(b.outcome))
  weights.merged(entries)
}

// Every call comes to an end, and can only panic in merging, or by running out of stack where big
// multiplies or divides.

pub fn making_is_safe<T: Outcome>(
  value: T,
  outcomes: [T],
  pairs: [(T, Int)],
  entries: List<Entry<T>>,
) {
  claim never panics except [weights.merged, "deep recursion"]
  claim terminates

  _ = Distribution.certain(value)
  _ = Distribution.uniform(outcomes) catch _ {}
  _ = Distribution.weighted(pairs) catch _ {}
  _ = Distribution.of_entries(entries) catch _ {}
}

pub fn drawing_is_safe<T: Outcome + Key, U: Outcome + Key, V: Outcome + Key>(
  start: Distribution<T>,
  other: Distribution<U>,
  count: Size,
  zero: V,
  convert: Table<T, V>,
  next: Table<T, Distribution<V>>,
  join: Table<(T, U), V>,
  add: Table<(V, T), V>,
) {
  claim never panics except [weights.merged, "deep recursion"]
  claim terminates

  _ = start.map(value => convert.call(value)) catch _ {}
  _ = start.chain(value => next.call(value)) catch _ {}
  _ = start.combine(other, (a, b) => join.call((a, b))) catch _ {}
  _ = start.sum_of(count, zero, (sum, value) => add.call((sum, value))) catch _ {}
}

pub fn observing_is_safe<T: Outcome + Key>(
  start: Distribution<T>,
  condition: Table<T, Bool>,
  score: Table<T, Int>,
) {
  claim never panics except [weights.merged, "deep recursion"]
  claim terminates

  _ = start.given(value => condition.call(value)) catch _ {}
  _ = start.probability(value => condition.call(value)) catch _ {}
  _ = start.expectation(value => score.call(value)) catch _ {}
  _ = start.probabilities()
}

pub fn reading_is_safe(
  fraction: Fraction,
  start: Distribution<Int>,
  optionals: Distribution<Int?>,
  places: Size,
) {
  claim never panics except ["deep recursion"]
  claim terminates

  _ = fraction.as_decimal(places)
  _ = fraction.as_percentage(places)
  _ = start.as_percentages(places)
  _ = optionals.as_listed_fractions()
  _ = optionals.as_listed_percentages(places)
}

// Playing comes to an end too. The tables are finite, so this doesn't cover a rule with infinitely
// many states. That the limit stops one of those is only tested.
pub fn playing_ends<T: Outcome + Key>(start: Distribution<T>, game: Game<T>, limit: Int) {
  require limit >= 0
  claim terminates

  _ = any_endings(start, game, limit) catch _ {}
  _ = any_mean_total(start, game, limit) catch _ {}
}
