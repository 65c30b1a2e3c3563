// Exact probability distributions over any type of outcome.
//
// A distribution gives each outcome a whole-number weight of any size, so odds are never rounded
// and never overflow.
//
// This file has the calls that make a distribution, draw from it, ask about it and play a rule to
// its end, in that order. reading.stet has those that give its text.

pub module

part reading, joining, terms

must only panic explicitly

import big { Integer, Nat }
import ./divisors { exact_quotient, is_due_for_reducing, lcm }
import ./fraction
import ./labels { listed_label }
import ./outcome { is_totally_ordered }
import ./play
import ./proofs/mixtures
import ./proofs/sums
import ./rules { Rule }
import ./weights {
  Tally, always_succeeds, can_fail_with, total_weight, weight_giving, weight_of, weight_where,
  weighted_sum,
}

pub trait Outcome = outcome.Outcome
pub trait Listable = labels.Listable
pub type Entry<T: Outcome> = weights.Entry<T>
pub type Fraction = fraction.Fraction
pub type Overflow = fraction.Overflow

// An outcome's probability is its weight over the total. The entries are in order, with one for
// each outcome that can happen, and their weights are in lowest terms. So `==` compares the odds.
pub type Distribution<T: Outcome> { pub readonly entries: List<Entry<T>>, pub readonly total: Nat }
  where not total.is_zero()
  claim @total.value() == total_weight(@entries), @total.value() > 0
  claim weights.is_merged(@entries)
  claim weights.common_factor(@entries) == 1

Distribution is Equal

// A distribution can be an outcome, as when it's uncertain which die was picked. The order has no
// meaning of its own.
pub Distribution<T: Outcome> is Outcome {
  fn is_before(self, other: Self) -> Bool { @entries.is_before(other.entries) }
}

// Why some weights don't make a distribution. `negative` has the position of the first such weight.
pub type InvalidWeights = negative(Int) | nothing_possible

InvalidWeights is Shown {
  fn text(self) -> Text {
    match self {
      :negative(at) => "the weight at position {at} is negative"
      :nothing_possible => "no outcome has a weight above zero"
    }
  }
}

pub fn Distribution.certain(take value: T) -> Distribution<T> {
  claim result.is_certainly(old value)

  one = Nat.from_u64(1)
  Distribution { entries: [Entry { outcome: value, weight: one }], total: one }
}

// Gives each item the same chance, so an outcome that's listed twice is twice as likely.
pub fn Distribution.uniform(outcomes: [T]) -> Distribution<T> fails InvalidWeights {
  claim if outcomes.is_empty() { fails :nothing_possible } else { succeeds }
  claim if succeeds {
    every value: T {
      result.has_chance(value, outcomes.count(item => item == value), outcomes.size)
    }
  }

  entries = outcomes.map(value => Entry { outcome: value, weight: Nat.from_u64(1) })
  prove total_weight(entries) == outcomes.size
  prove every value: T {
    weight_of(entries, value) == outcomes.count(item => item == value)
  }

  Distribution.of_entries(entries)
}

// An outcome may be listed more than once, and a weight may be zero.
pub fn Distribution.weighted(pairs: [(T, Int)]) -> Distribution<T> fails InvalidWeights {
  spec sum = pairs.sum(pair => pair.1)
  claim succeeds == (pairs.all(pair => pair.1 >= 0) and sum > 0)
  claim if fails :negative(at) { pairs.find_where(pair => pair.1 < 0) == at }
  claim (fails :nothing_possible) == pairs.all(pair => pair.1 == 0)
  claim if succeeds {
    every value: T { result.has_chance(value, listed_weight(pairs, value), sum) }
  }

  var entries = List<Entry<T>>()
  for at, (value, weight) in pairs {
    invariant total_weight(entries) == pairs[..at].sum(pair => pair.1)
    invariant every other: T {
      weight_of(entries, other) == listed_weight(pairs[..at], other)
    }

    if weight < 0 { fail :negative(at) }
    entries.push(Entry { outcome: value, weight: Nat.from_u64(u64(weight)) })
  }

  Distribution.of_entries(entries)
}

// The same as `weighted`, for weights of any size.
pub fn Distribution.of_entries(take entries: List<Entry<T>>) -> Distribution<T>
    fails InvalidWeights {
  claim if total_weight(old entries) == 0 { fails :nothing_possible } else { succeeds }
  claim if succeeds { result.has_odds_of(old entries) }

  if entries.all(entry => entry.weight.is_zero()) { fail :nothing_possible }
  normalized(entries)
}

// Replaces each outcome with `convert` of it. Outcomes that become equal merge.
pub fn Distribution.map<T: Outcome, U: Outcome, E>(
  self,
  convert: fn(T) -> U fails E,
) -> Distribution<U> fails E {
  claim succeeds == always_succeeds(@entries, convert)
  claim if fails problem { can_fail_with(@entries, convert, problem) }
  claim if succeeds {
    every value: U {
      result.has_chance(value, weight_giving(@entries, convert, value), @total.value())
    }
  }

  entries = weights.converted(@entries, convert)
  prove every value: U {
    weight_of(entries, value) == weight_giving(@entries, convert, value)
  }

  normalized(entries)
}

// Draws an outcome, and then draws from the distribution that `next` chooses for it.
pub fn Distribution.chain<T: Outcome, U: Outcome, E>(
  self,
  next: fn(T) -> Distribution<U> fails E,
) -> Distribution<U> fails E {
  claim succeeds == always_succeeds(@entries, next)
  claim if fails problem { can_fail_with(@entries, next, problem) }
  claim if succeeds { result.is_mixture(weights.converted(@entries, next)) }

  mixture(weights.converted(@entries, next))
}

// Draws from this distribution and from another, independently, and joins the two outcomes.
pub fn Distribution.combine<T: Outcome, U: Outcome, V: Outcome, E>(
  self,
  other: Distribution<U>,
  join: fn(T, U) -> V fails E,
) -> Distribution<V> fails E {
  claim succeeds
    == every left in @entries, right in other.entries { join(left.outcome, right.outcome) succeeds }
  claim if fails problem {
    any left in @entries, right in other.entries {
      join(left.outcome, right.outcome) fails cause and identical(cause, problem)
    }
  }

  claim if succeeds {
    every value: V {
      result.has_chance(
        value,
        paired_weight(@entries, other.entries, join, value),
        @total.value() * other.total.value(),
      )
    }
  }

  normalized(paired(@entries, other.entries, join))
}

// Makes `count` independent draws, and adds each in turn to a sum that starts as `zero`. Going from
// left to right means that `add` needn't be associative, and that the sum can have its own type.
pub fn Distribution.sum_of<T: Outcome, S: Outcome, E>(
  self,
  count: Size,
  take zero: S,
  add: fn(S, T) -> S fails E,
) -> Distribution<S> fails E {
  claim succeeds == every done in 0..count {
    can_add(all_series(@entries, done, old zero, add), @entries, add)
  }

  claim if fails problem {
    any done in 0..count {
      adding_can_fail_with(all_series(@entries, done, old zero, add), @entries, add, problem)
    }
  }

  claim if succeeds {
    result.has_shares(all_series(@entries, count, old zero, add), @total.value().power(count))
  }

  spec start = zero
  var sum = RunningSum { entries: Distribution.certain(zero).entries }
  for done in 0..count {
    invariant every earlier in 0..done {
      can_add(all_series(@entries, earlier, start, add), @entries, add)
    }

    // The sum so far has the odds of listing every series of the draws so far.
    invariant are_shares(
      sum.entries,
      all_series(@entries, done, start, add),
      @total.value().power(done),
    )

    spec before = sum.entries
    spec whole = @total.value().power(done)
    proof sums.series_have_weight(@entries, done, start, add)
    proof sums.same_outcomes(before, all_series(@entries, done, start, add), whole)
    sum.entries = weights.merged(paired(sum.entries, @entries, add))
    sum.reduce_if_due()
    proof sums.one_more_draw(
      before,
      all_series(@entries, done, start, add),
      whole,
      self,
      add,
      sum.entries,
    )
  }

  normalized(sum.entries)
}

// The addition of Ints for `sum_of` and `combine`. It fails where `+` would panic.
pub fn add_ints(a: Int, b: Int) -> Int fails Overflow {
  claim succeeds == fraction.fits_int(a + b)
  claim if succeeds { result == a + b }

  a.checked_add(b) else fail Overflow {}
}

// No outcome that can happen meets the condition.
pub data Impossible {}

Impossible is Shown {
  fn text(self) -> Text { "no possible outcome meets the condition" }
}

// Returns the odds once it's known that the outcome meets a condition.
pub fn Distribution.given<T: Outcome, E>(self, condition: fn(T) -> Bool fails E) -> Distribution<T>
    fails E | Impossible {
  spec kept_weight = weight_giving(@entries, condition, true)
  claim succeeds == (always_succeeds(@entries, condition) and kept_weight > 0)
  claim (fails Impossible {}) == (always_succeeds(@entries, condition) and kept_weight == 0)
  claim if succeeds {
    every value: T {
      result.has_chance(
        value,
        weight_where(@entries, source => source == value and condition(source) returns true),
        kept_weight,
      )
    }
  }

  // What has been ruled out is never listed as possible.
  claim if succeeds {
    every entry in result.entries { condition(entry.outcome) }
  }

  kept = @entries.filter(entry => condition(entry.outcome))
  prove total_weight(kept) == kept_weight
  prove every value: T {
    weight_of(kept, value)
      == weight_where(@entries, source => source == value and condition(source) returns true)
  }

  spec allowed = kept
  narrowed = Distribution.of_entries(kept) catch InvalidWeights(_) { fail Impossible {} }
  prove every entry in narrowed.entries { condition(entry.outcome) } by {
    weights.weight_means_listed(allowed, entry.outcome)
  }

  narrowed
}

// Returns the chance that the outcome meets a condition.
pub fn Distribution.probability<T: Outcome, E>(self, condition: fn(T) -> Bool fails E) -> Fraction
    fails E {
  claim succeeds == always_succeeds(@entries, condition)
  claim if fails problem { can_fail_with(@entries, condition, problem) }
  claim if succeeds {
    result.is_ratio(weight_giving(@entries, condition, true), @total.value())
  }

  claim if succeeds { 0 <= result.numerator.value() <= result.denominator.value() }

  Fraction.of_big(weights.add_up(@entries, condition).to_integer(), @total)
}

// Returns the mean of a score, with each outcome counted by its probability.
pub fn Distribution.expectation<T: Outcome, E>(self, score: fn(T) -> Int fails E) -> Fraction
    fails E {
  claim succeeds == always_succeeds(@entries, score)
  claim if fails problem { can_fail_with(@entries, score, problem) }
  claim if succeeds {
    result.is_ratio(weighted_sum(@entries, source => score(source) catch _ { 0 }), @total.value())
  }

  var sum = Integer.from_int(0)
  for entry in @entries {
    sum = sum.add(entry.weight.to_integer().mul_int(score(entry.outcome)))
  }

  Fraction.of_big(sum, @total)
}

// Lists each outcome that can happen, in order, with its probability.
pub fn Distribution.probabilities(self) -> List<(T, Fraction)> {
  claim result.size == @entries.size
  claim every at, entry in @entries {
    result[at].0 == entry.outcome and result[at].1.is_ratio(entry.weight.value(), @total.value())
  }

  @entries.map(entry => (entry.outcome, Fraction.of_big(entry.weight.to_integer(), @total)))
}

// More distinct unfinished states can be reached than the limit.
pub data TooManyStates { limit: Int }

TooManyStates is Shown {
  fn text(self) -> Text { "more than {@limit} unfinished states can be reached" }
}

// Play never ends with this chance. `state` is the first, in the ordering, that can be reached and
// from which no finished state can be.
pub data MayNeverEnd<T: Outcome> { chance: Fraction, state: T }

MayNeverEnd<T: Outcome + Shown> is Shown {
  fn text(self) -> Text {
    "with chance {@chance} play never ends, as from the state {@state}"
  }
}

// Starts from a state that's drawn from this distribution, and takes steps until a state is
// finished. Returns the odds of that state. `limit` is how many distinct unfinished states play may
// be able to reach.
pub fn Distribution.endings<T: Outcome, E>(
  self,
  is_finished: fn(T) -> Bool fails E,
  step: fn(T) -> Distribution<T> fails E,
  limit: Int,
) -> Distribution<T> fails E | TooManyStates | MayNeverEnd<T> {
  require limit >= 0
  claim if succeeds {
    any rule: Rule<T> {
      rule.is_of(self, is_finished, step, limit) and rule.always_ends() and rule.has_endings(result)
    }
  }

  claim if fails MayNeverEnd(refusal) {
    any rule: Rule<T> {
      rule.is_of(self, is_finished, step, limit) and rule.has_refusal(refusal)
    }
  }

  claim if is_totally_ordered<T>() and fails TooManyStates(_) {
    any rule: Rule<T> { rule.exceeds(self, is_finished, step, limit) }
  }

  claim if fails and not (fails TooManyStates(_)) and not (fails MayNeverEnd(_)) {
    any rule: Rule<T> { rule.meets_failure(self, is_finished, step, no_score) }
  }

  play.explore(self, is_finished, step, no_score, limit).endings()
}

fn no_score<T: Outcome>(_state: T) -> Int { 0 }

// Plays as `endings` does, and returns the mean total of a score. Each step adds the score of the
// state that it leaves, so a score of 1 gives the mean length of a game.
pub fn Distribution.mean_total<T: Outcome, E>(
  self,
  is_finished: fn(T) -> Bool fails E,
  step: fn(T) -> Distribution<T> fails E,
  score: fn(T) -> Int fails E,
  limit: Int,
) -> Fraction fails E | TooManyStates | MayNeverEnd<T> {
  require limit >= 0
  claim if succeeds {
    any rule: Rule<T> {
      rule.is_of(self, is_finished, step, limit)
        and rule.is_scored_by(score)
        and rule.always_ends()
        and rule.has_mean_total(result)
    }
  }

  claim if fails MayNeverEnd(refusal) {
    any rule: Rule<T> {
      rule.is_of(self, is_finished, step, limit)
        and rule.is_scored_by(score)
        and rule.has_refusal(refusal)
    }
  }

  claim if is_totally_ordered<T>() and fails TooManyStates(_) {
    any rule: Rule<T> { rule.exceeds(self, is_finished, step, limit) }
  }

  claim if fails and not (fails TooManyStates(_)) and not (fails MayNeverEnd(_)) {
    any rule: Rule<T> { rule.meets_failure(self, is_finished, step, score) }
  }

  play.explore(self, is_finished, step, score, limit).mean_total()
}
