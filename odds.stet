// Exact probability distributions over any type of outcome.
//
// A distribution gives each outcome a whole-number weight of any size, so odds are never rounded
// and never overflow.

pub module

must only panic explicitly

import big { Integer, Nat }
import ./divisors { exact_quotient, lcm }
import ./fraction
import ./labels { listed_label }
import ./outcome { is_totally_ordered }
import ./play
import ./proofs/mixtures
import ./proofs/sums
import ./rules { Rule }
import ./weights {
  Tally, always_succeeds, can_fail_with, total_weight, weight_giving, weight_of, weight_where,
  weighted_sum,
}

pub trait Outcome = outcome.Outcome
pub trait Listable = labels.Listable
pub type Entry<T: Outcome> = weights.Entry<T>
pub type Fraction = fraction.Fraction
pub type Overflow = fraction.Overflow

// An outcome's probability is its weight over the total. The entries are in order, with one for
// each outcome that can happen, and their weights are in lowest terms. So `==` compares the odds.
pub type Distribution<T: Outcome> { pub readonly entries: List<Entry<T>>, pub readonly total: Nat }
  where not total.is_zero()
  claim @total.value() == total_weight(@entries), @total.value() > 0
  claim weights.is_merged(@entries)
  claim weights.common_factor(@entries) == 1

Distribution is Equal

// A distribution can be an outcome, as when it's uncertain which die was picked. The order has no
// meaning of its own.
pub Distribution<T: Outcome> is Outcome {
  fn is_before(self, other: Self) -> Bool { @entries.is_before(other.entries) }
}

// A distribution prints as {1: 1/4, 2: 3/4}.
Distribution<T: Outcome + Shown> is Shown {
  fn text(self) -> Text {
    @laid_out(value => "{value}", probability => "{probability}")
  }
}

// Returns text such as {0: 50.0%, 1: 33.3...%, 2: 16.6...%}.
pub fn Distribution.as_percentages<T: Outcome + Shown>(self, places: Size) -> Text {
  @laid_out(value => "{value}", probability => probability.as_percentage(places))
}

// Stet won't print an optional or a list of bytes alone, so those outcomes have these two calls.
// Each outcome looks as it does in `probabilities()`, as in {none: 1/2, some(3): 1/2}.
pub fn Distribution.as_listed_fractions<T: Outcome + Listable of Shown>(self) -> Text {
  @laid_out(listed_label, probability => "{probability}")
}

// Returns text such as {none: 50%, some(3): 50%}.
pub fn Distribution.as_listed_percentages<T: Outcome + Listable of Shown>(
  self,
  places: Size,
) -> Text {
  @laid_out(listed_label, probability => probability.as_percentage(places))
}

// Such a distribution doesn't print even in a list, so as an outcome it supplies that text itself.
pub Distribution<T: Outcome + Listable of Shown> is Listable {
  fn in_list(self) -> Text { "[{@as_listed_fractions()}]" }
}

fn Distribution.laid_out(self, label: fn(T) -> Text, write: fn(Fraction) -> Text) -> Text {
  parts = @probabilities().map(((value, probability)) => "{label(value)}: {write(probability)}")
  "\{{parts.join(", ")}}"
}

// Why some weights don't make a distribution. `negative` has the position of the first such weight.
pub type InvalidWeights = negative(Int) | nothing_possible

InvalidWeights is Shown {
  fn text(self) -> Text {
    match self {
      :negative(at) => "the weight at position {at} is negative"
      :nothing_possible => "no outcome has a weight above zero"
    }
  }
}

// No outcome that can happen meets the condition.
pub data Impossible {}

Impossible is Shown {
  fn text(self) -> Text { "no possible outcome meets the condition" }
}

// More distinct unfinished states can be reached than the limit.
pub data TooManyStates { limit: Int }

TooManyStates is Shown {
  fn text(self) -> Text { "more than {@limit} unfinished states can be reached" }
}

// Play never ends with this chance. `state` is the first, in the ordering, that can be reached and
// from which no finished state can be.
pub data MayNeverEnd<T: Outcome> { chance: Fraction, state: T }

MayNeverEnd<T: Outcome + Shown> is Shown {
  fn text(self) -> Text {
    "with chance {@chance} play never ends, as from the state {@state}"
  }
}

pub fn Distribution.certain(take value: T) -> Distribution<T> {
  claim result.is_certainly(old value)

  one = Nat.from_u64(1)
  Distribution { entries: [Entry { outcome: value, weight: one }], total: one }
}

// Gives each item the same chance, so an outcome that's listed twice is twice as likely.
pub fn Distribution.uniform(outcomes: [T]) -> Distribution<T> fails InvalidWeights {
  claim if outcomes.is_empty() { fails :nothing_possible } else { succeeds }
  claim if succeeds {
    every value: T {
      result.has_chance(value, outcomes.count(item => item == value), outcomes.size)
    }
  }

  entries = outcomes.map(value => Entry { outcome: value, weight: Nat.from_u64(1) })
  prove total_weight(entries) == outcomes.size
  prove every value: T {
    weight_of(entries, value) == outcomes.count(item => item == value)
  }

  Distribution.of_entries(entries)
}

// An outcome may be listed more than once, and a weight may be zero.
pub fn Distribution.weighted(pairs: [(T, Int)]) -> Distribution<T> fails InvalidWeights {
  spec sum = pairs.sum(pair => pair.1)
  claim succeeds == (pairs.all(pair => pair.1 >= 0) and sum > 0)
  claim if fails :negative(at) { pairs.find_where(pair => pair.1 < 0) == at }
  claim (fails :nothing_possible) == pairs.all(pair => pair.1 == 0)
  claim if succeeds {
    every value: T { result.has_chance(value, listed_weight(pairs, value), sum) }
  }

  var entries = List<Entry<T>>()
  for at, (value, weight) in pairs {
    invariant total_weight(entries) == pairs[..at].sum(pair => pair.1)
    invariant every other: T {
      weight_of(entries, other) == listed_weight(pairs[..at], other)
    }

    if weight < 0 { fail :negative(at) }
    entries.push(Entry { outcome: value, weight: Nat.from_u64(u64(weight)) })
  }

  Distribution.of_entries(entries)
}

// The same as `weighted`, for weights of any size.
pub fn Distribution.of_entries(take entries: List<Entry<T>>) -> Distribution<T>
    fails InvalidWeights {
  claim if total_weight(old entries) == 0 { fails :nothing_possible } else { succeeds }
  claim if succeeds { result.has_odds_of(old entries) }

  if entries.all(entry => entry.weight.is_zero()) { fail :nothing_possible }
  normalized(entries)
}

// Replaces each outcome with `convert` of it. Outcomes that become equal merge.
pub fn Distribution.map<T: Outcome, U: Outcome, E>(
  self,
  convert: fn(T) -> U fails E,
) -> Distribution<U> fails E {
  claim succeeds == always_succeeds(@entries, convert)
  claim if fails problem { can_fail_with(@entries, convert, problem) }
  claim if succeeds {
    every value: U {
      result.has_chance(value, weight_giving(@entries, convert, value), @total.value())
    }
  }

  entries = weights.converted(@entries, convert)
  prove every value: U {
    weight_of(entries, value) == weight_giving(@entries, convert, value)
  }

  normalized(entries)
}

// Draws an outcome, and then draws from the distribution that `next` chooses for it.
pub fn Distribution.chain<T: Outcome, U: Outcome, E>(
  self,
  next: fn(T) -> Distribution<U> fails E,
) -> Distribution<U> fails E {
  claim succeeds == always_succeeds(@entries, next)
  claim if fails problem { can_fail_with(@entries, next, problem) }
  claim if succeeds { result.is_mixture(weights.converted(@entries, next)) }

  mixture(weights.converted(@entries, next))
}

// Draws from this distribution and from another, independently, and joins the two outcomes.
pub fn Distribution.combine<T: Outcome, U: Outcome, V: Outcome, E>(
  self,
  other: Distribution<U>,
  join: fn(T, U) -> V fails E,
) -> Distribution<V> fails E {
  claim succeeds
    == every left in @entries, right in other.entries { join(left.outcome, right.outcome) succeeds }
  claim if fails problem {
    any left in @entries, right in other.entries {
      join(left.outcome, right.outcome) fails cause and identical(cause, problem)
    }
  }

  claim if succeeds {
    every value: V {
      result.has_chance(
        value,
        paired_weight(@entries, other.entries, join, value),
        @total.value() * other.total.value(),
      )
    }
  }

  normalized(paired(@entries, other.entries, join))
}

// Makes `count` independent draws, and adds each in turn to a sum that starts as `zero`. Going from
// left to right means that `add` needn't be associative, and that the sum can have its own type.
pub fn Distribution.sum_of<T: Outcome, S: Outcome, E>(
  self,
  count: Size,
  take zero: S,
  add: fn(S, T) -> S fails E,
) -> Distribution<S> fails E {
  claim succeeds == every done in 0..count {
    can_add(all_series(@entries, done, old zero, add), @entries, add)
  }

  claim if fails problem {
    any done in 0..count {
      adding_can_fail_with(all_series(@entries, done, old zero, add), @entries, add, problem)
    }
  }

  claim if succeeds {
    result.has_shares(all_series(@entries, count, old zero, add), @total.value().power(count))
  }

  spec start = zero
  var sum = Distribution.certain(zero).entries, reduced_bits = 0
  for done in 0..count {
    invariant every earlier in 0..done {
      can_add(all_series(@entries, earlier, start, add), @entries, add)
    }

    // The sum so far has the odds of listing every series of the draws so far.
    invariant are_shares(sum, all_series(@entries, done, start, add), @total.value().power(done))

    spec before = sum
    spec whole = @total.value().power(done)
    proof sums.series_have_weight(@entries, done, start, add)
    proof sums.same_outcomes(before, all_series(@entries, done, start, add), whole)
    sum = weights.merged(paired(sum, @entries, add))

    // A gcd of long weights costs far more than a draw. Waiting until their length has doubled
    // takes few of them, and still keeps weights that cancel short.
    if weights.bit_length(sum) / 2 >= reduced_bits {
      sum = normalized(sum).entries
      reduced_bits = weights.bit_length(sum)
    }

    proof sums.one_more_draw(before, all_series(@entries, done, start, add), whole, self, add, sum)
  }

  normalized(sum)
}

// The addition of Ints for `sum_of` and `combine`. It fails where `+` would panic.
pub fn add_ints(a: Int, b: Int) -> Int fails Overflow {
  claim succeeds == fraction.fits_int(a + b)
  claim if succeeds { result == a + b }

  a.checked_add(b) else fail Overflow {}
}

// Returns the odds once it's known that the outcome meets a condition.
pub fn Distribution.given<T: Outcome, E>(self, condition: fn(T) -> Bool fails E) -> Distribution<T>
    fails E | Impossible {
  spec kept_weight = weight_giving(@entries, condition, true)
  claim succeeds == (always_succeeds(@entries, condition) and kept_weight > 0)
  claim (fails Impossible {}) == (always_succeeds(@entries, condition) and kept_weight == 0)
  claim if succeeds {
    every value: T {
      result.has_chance(
        value,
        weight_where(@entries, source => source == value and condition(source) returns true),
        kept_weight,
      )
    }
  }

  // What has been ruled out is never listed as possible.
  claim if succeeds {
    every entry in result.entries { condition(entry.outcome) }
  }

  kept = @entries.filter(entry => condition(entry.outcome))
  prove total_weight(kept) == kept_weight
  prove every value: T {
    weight_of(kept, value)
      == weight_where(@entries, source => source == value and condition(source) returns true)
  }

  spec allowed = kept
  narrowed = Distribution.of_entries(kept) catch InvalidWeights(_) { fail Impossible {} }
  prove every entry in narrowed.entries { condition(entry.outcome) } by {
    weights.weight_means_listed(allowed, entry.outcome)
  }

  narrowed
}

// Returns the chance that the outcome meets a condition.
pub fn Distribution.probability<T: Outcome, E>(self, condition: fn(T) -> Bool fails E) -> Fraction
    fails E {
  claim succeeds == always_succeeds(@entries, condition)
  claim if fails problem { can_fail_with(@entries, condition, problem) }
  claim if succeeds {
    result.is_ratio(weight_giving(@entries, condition, true), @total.value())
  }

  claim if succeeds { 0 <= result.numerator.value() <= result.denominator.value() }

  Fraction.of_big(weights.add_up(@entries, condition).to_integer(), @total)
}

// Returns the mean of a score, with each outcome counted by its probability.
pub fn Distribution.expectation<T: Outcome, E>(self, score: fn(T) -> Int fails E) -> Fraction
    fails E {
  claim succeeds == always_succeeds(@entries, score)
  claim if fails problem { can_fail_with(@entries, score, problem) }
  claim if succeeds {
    result.is_ratio(weighted_sum(@entries, source => score(source) catch _ { 0 }), @total.value())
  }

  var sum = Integer.from_int(0)
  for entry in @entries {
    sum = sum.add(entry.weight.to_integer().mul_int(score(entry.outcome)))
  }

  Fraction.of_big(sum, @total)
}

// Lists each outcome that can happen, in order, with its probability.
pub fn Distribution.probabilities(self) -> List<(T, Fraction)> {
  claim result.size == @entries.size
  claim every at, entry in @entries {
    result[at].0 == entry.outcome and result[at].1.is_ratio(entry.weight.value(), @total.value())
  }

  @entries.map(entry => (entry.outcome, Fraction.of_big(entry.weight.to_integer(), @total)))
}

// Starts from a state that's drawn from this distribution, and takes steps until a state is
// finished. Returns the odds of that state. `limit` is how many distinct unfinished states play may
// be able to reach.
pub fn Distribution.endings<T: Outcome, E>(
  self,
  is_finished: fn(T) -> Bool fails E,
  step: fn(T) -> Distribution<T> fails E,
  limit: Int,
) -> Distribution<T> fails E | TooManyStates | MayNeverEnd<T> {
  require limit >= 0
  claim if succeeds {
    any rule: Rule<T> {
      rule.is_of(self, is_finished, step, limit) and rule.always_ends() and rule.has_endings(result)
    }
  }

  claim if fails MayNeverEnd(refusal) {
    any rule: Rule<T> {
      rule.is_of(self, is_finished, step, limit) and rule.has_refusal(refusal)
    }
  }

  claim if is_totally_ordered<T>() and fails TooManyStates(_) {
    any rule: Rule<T> { rule.exceeds(self, is_finished, step, limit) }
  }

  claim if fails and not (fails TooManyStates(_)) and not (fails MayNeverEnd(_)) {
    any rule: Rule<T> { rule.meets_failure(self, is_finished, step, no_score) }
  }

  play.explore(self, is_finished, step, no_score, limit).endings()
}

fn no_score<T: Outcome>(_state: T) -> Int { 0 }

// Plays as `endings` does, and returns the mean total of a score. Each step adds the score of the
// state that it leaves, so a score of 1 gives the mean length of a game.
pub fn Distribution.mean_total<T: Outcome, E>(
  self,
  is_finished: fn(T) -> Bool fails E,
  step: fn(T) -> Distribution<T> fails E,
  score: fn(T) -> Int fails E,
  limit: Int,
) -> Fraction fails E | TooManyStates | MayNeverEnd<T> {
  require limit >= 0
  claim if succeeds {
    any rule: Rule<T> {
      rule.is_of(self, is_finished, step, limit)
        and rule.is_scored_by(score)
        and rule.always_ends()
        and rule.has_mean_total(result)
    }
  }

  claim if fails MayNeverEnd(refusal) {
    any rule: Rule<T> {
      rule.is_of(self, is_finished, step, limit)
        and rule.is_scored_by(score)
        and rule.has_refusal(refusal)
    }
  }

  claim if is_totally_ordered<T>() and fails TooManyStates(_) {
    any rule: Rule<T> { rule.exceeds(self, is_finished, step, limit) }
  }

  claim if fails and not (fails TooManyStates(_)) and not (fails MayNeverEnd(_)) {
    any rule: Rule<T> { rule.meets_failure(self, is_finished, step, score) }
  }

  play.explore(self, is_finished, step, score, limit).mean_total()
}

// Brings entries to the one form that their odds have.
fn normalized<T: Outcome>(take entries: List<Entry<T>>) -> Distribution<T> {
  proved require total_weight(entries) > 0
  claim result.has_odds_of(old entries)

  distinct = weights.merged(entries)
  spec unreduced = distinct
  reduced = weights.in_lowest_terms(distinct)
  proof weights.scaling_keeps_odds(unreduced, reduced, weights.common_factor(unreduced))
  total = weights.add_up(reduced, _ => true)
  if total.is_zero() { panic("some weight is positive") }
  Distribution { entries: reduced, total }
}

// Joins each left outcome with each right one, and multiplies their weights.
fn paired<T: Outcome, U: Outcome, V: Outcome, E>(
  lefts: [Entry<T>],
  rights: [Entry<U>],
  join: fn(T, U) -> V fails E,
) -> List<Entry<V>> fails E {
  claim succeeds
    == every left in lefts, right in rights { join(left.outcome, right.outcome) succeeds }
  claim if fails problem {
    any left in lefts, right in rights {
      join(left.outcome, right.outcome) fails cause and identical(cause, problem)
    }
  }

  claim if succeeds {
    total_weight(result) == total_weight(lefts) * total_weight(rights)
  }

  claim if succeeds {
    every value: V {
      weight_of(result, value) == paired_weight(lefts, rights, join, value)
    }
  }

  var tally = Tally<V>.new()
  for at, left in lefts {
    invariant every done in lefts[..at], right in rights {
      join(done.outcome, right.outcome) succeeds
    }

    invariant total_weight(tally.entries) == total_weight(lefts[..at]) * total_weight(rights)

    // Each outcome has the weight of the pairs so far that join to make it.
    invariant every value: V {
      weight_of(tally.entries, value) == paired_weight(lefts[..at], rights, join, value)
    }

    row = weights.converted(rights, right => join(left.outcome, right))
    prove every value: V {
      weight_of(row, value)
        == weight_where(rights, right => join(left.outcome, right) returns value)
    }

    tally.add_scaled(row, left.weight)
  }

  tally.entries
}

// Picks a branch by its weight, and draws from it.
fn mixture<T: Outcome>(branches: [Entry<Distribution<T>>]) -> Distribution<T> {
  proved require total_weight(branches) > 0
  claim result.is_mixture(branches)

  // Weights from different branches can only be added once the branches have the same total.
  common = common_total(branches)
  var tally = Tally<T>.new()
  for at, branch in branches {
    invariant total_weight(tally.entries) == total_weight(branches[..at]) * common.value()
    invariant every value: T {
      weight_of(tally.entries, value) == mixed_weight(branches[..at], common.value(), value)
    }

    scale = branch.weight.mul(exact_quotient(common, branch.outcome.total))
    prove every value: T {
      scale.value() * weight_of(branch.outcome.entries, value)
        == branch.weight.value() * branch.outcome.share_of(common.value(), value)
    }

    tally.add_scaled(branch.outcome.entries, scale)
  }

  mixed = normalized(tally.entries)
  proof mixtures.any_common_total_will_do(mixed, branches, common.value())
  mixed
}

// Returns the least common multiple of the branches' totals.
fn common_total<T: Outcome>(branches: [Entry<Distribution<T>>]) -> Nat {
  claim mixtures.is_common_total(branches, result.value())

  var common = Nat.from_u64(1)
  for branch in branches { common = lcm(common, branch.outcome.total) }
  common
}

// The claims are written in terms of these definitions, which are never compiled.

// Whether the probability of an outcome is exactly `numerator` over `denominator`.
pub spec fn Distribution.has_chance(self, value: T, numerator: Int, denominator: Int) -> Bool {
  denominator > 0 and weight_of(@entries, value) * denominator == numerator * @total.value()
}

pub spec fn Distribution.is_certainly(self, certain: T) -> Bool {
  @entries.size == 1 and @entries[0].outcome == certain and @total.value() == 1
}

// Whether each outcome's probability is its share of the weight of some entries.
pub spec fn Distribution.has_odds_of(self, entries: [Entry<T>]) -> Bool {
  every value: T {
    @has_chance(value, weight_of(entries, value), total_weight(entries))
  }
}

// Whether each outcome's probability is the sum, over the branches, of the chance of the branch
// times the chance that the branch gives that outcome.
pub spec fn Distribution.is_mixture(self, branches: [Entry<Distribution<T>>]) -> Bool {
  @is_mixture_over(branches, product_of_totals(branches))
}

// The same, with the branches' fractions written over a common denominator.
pub spec fn Distribution.is_mixture_over(
  self,
  branches: [Entry<Distribution<T>>],
  common: Int,
) -> Bool {
  every value: T {
    @has_chance(value, mixed_weight(branches, common, value), total_weight(branches) * common)
  }
}

pub spec fn mixed_weight<T: Outcome>(
  branches: [Entry<Distribution<T>>],
  common: Int,
  value: T,
) -> Int {
  weighted_sum(branches, branch => branch.share_of(common, value))
}

// An outcome's probability times `whole`, which has to be a multiple of the total.
pub spec fn Distribution.share_of(self, whole: Int, value: T) -> Int {
  whole / @total.value() * weight_of(@entries, value)
}

pub spec fn product_of_totals<T: Outcome>(branches: [Entry<Distribution<T>>]) -> Int {
  claim result > 0

  last = branches.last() else return 1
  product_of_totals(branches[..branches.size - 1]) * last.outcome.total.value()
}

// The sum of the products of the weights, over the pairs that join to make `value`.
pub spec fn paired_weight<T: Outcome, U: Outcome, V: Outcome, E>(
  lefts: [Entry<T>],
  rights: [Entry<U>],
  join: fn(T, U) -> V fails E,
  value: V,
) -> Int {
  weighted_sum(lefts, left => weight_where(rights, right => join(left, right) returns value))
}

pub spec fn listed_weight<T: Outcome>(pairs: [(T, Int)], value: T) -> Int {
  pairs.sum(pair => if pair.0 == value { pair.1 } else { 0 })
}

// Some draws in a row, as their sum and the product of their weights.
pub spec data Series<S: Outcome> { sum: S, weight: Int }

pub spec fn weight_of_sum<S: Outcome>(listed: [Series<S>], value: S) -> Int {
  listed.sum(series => if series.sum == value { series.weight } else { 0 })
}

// Whether each outcome's probability is the weight of the series that add up to it, over `whole`.
pub spec fn Distribution.has_shares(self, listed: [Series<T>], whole: Int) -> Bool {
  every value: T { @has_chance(value, weight_of_sum(listed, value), whole) }
}

// The same, for entries that needn't be in lowest terms.
pub spec fn are_shares<S: Outcome>(entries: [Entry<S>], listed: [Series<S>], whole: Int) -> Bool {
  whole > 0 and every value: S {
    weight_of(entries, value) * whole == weight_of_sum(listed, value) * total_weight(entries)
  }
}

// Lists each way to make `count` draws in a row, and add them in turn to `zero`. It merges nothing,
// and leaves out a series in which an addition fails.
pub spec fn all_series<T: Outcome, S: Outcome, E>(
  draws: [Entry<T>],
  count: Int,
  zero: S,
  add: fn(S, T) -> S fails E,
) -> [Series<S>] {
  decreases count

  if count <= 0 { return [Series { sum: zero, weight: 1 }] }
  all_series(draws, count - 1, zero, add).flat_map(series => continued(series, draws, add))
}

// Lists each way to add one more draw to a series.
pub spec fn continued<T: Outcome, S: Outcome, E>(
  series: Series<S>,
  draws: [Entry<T>],
  add: fn(S, T) -> S fails E,
) -> [Series<S>] {
  draws.flat_map(draw => {
    if add(series.sum, draw.outcome) returns sum {
      [Series { sum, weight: series.weight * draw.weight.value() }]
    } else {
      []
    }
  })
}

pub spec fn can_add<T: Outcome, S: Outcome, E>(
  listed: [Series<S>],
  draws: [Entry<T>],
  add: fn(S, T) -> S fails E,
) -> Bool {
  every series in listed, draw in draws { add(series.sum, draw.outcome) succeeds }
}

pub spec fn adding_can_fail_with<T: Outcome, S: Outcome, E>(
  listed: [Series<S>],
  draws: [Entry<T>],
  add: fn(S, T) -> S fails E,
  problem: E,
) -> Bool {
  any series in listed, draw in draws {
    add(series.sum, draw.outcome) fails cause and identical(cause, problem)
  }
}
