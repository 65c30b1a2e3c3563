// The proofs of the monad laws.

part of proved

proof fn mixture_of_one<T: Outcome>(mixed: Distribution<T>, branches: [Entry<Distribution<T>>]) {
  require is_partially_ordered<T>(), mixed.is_mixture(branches)
  require branches.size == 1, branches[0].weight.value() == 1
  claim mixed == branches[0].outcome

  only = branches[0].outcome
  mixtures.any_common_total_will_do(mixed, branches, only.total.value())
  prove every value: T {
    odds.mixed_weight(branches, only.total.value(), value) == weight_of(only.entries, value)
  }

  equality.same_odds_are_equal(mixed, only)
}

proof fn mixture_of_certainties<T: Outcome>(
  mixed: Distribution<T>,
  start: Distribution<T>,
  branches: [Entry<Distribution<T>>],
) {
  require is_partially_ordered<T>(), mixed.is_mixture(branches)
  require weights.have_same_weights(branches, start.entries)
  require every at, branch in branches { branch.outcome.is_certainly(start.entries[at].outcome) }
  claim mixed == start

  mixtures.any_common_total_will_do(mixed, branches, 1)
  prove every value: T {
    odds.mixed_weight(branches, 1, value) == weight_of(start.entries, value)
  } by {
    prove every at, branch in branches {
      branch.outcome.share_of(1, value) == if start.entries[at].outcome == value { 1 } else { 0 }
    }
  }

  equality.same_odds_are_equal(mixed, start)
}

// A number with no limit, for `every` to range over.
spec data Whole { value: Int }

spec fn divides_all<T: Outcome + Key, U: Outcome>(
  start: Distribution<T>,
  next: Table<T, Distribution<U>>,
  common: Int,
) -> Bool {
  common > 0 and every entry in start.entries {
    divisors.divides(next.at(entry.outcome).total.value(), common)
  }
}

spec fn is_chain_over<T: Outcome + Key, U: Outcome>(
  chained: Distribution<U>,
  start: Distribution<T>,
  next: Table<T, Distribution<U>>,
  common: Int,
) -> Bool {
  every value: U {
    chained.has_chance(
      value,
      weighted_sum(start.entries, source => next.at(source).share_of(common, value)),
      start.total.value() * common,
    )
  }
}

// What `chain` claims, in terms of a table, and for whichever common denominator a proof needs.
spec fn is_chain<T: Outcome + Key, U: Outcome>(
  chained: Distribution<U>,
  start: Distribution<T>,
  next: Table<T, Distribution<U>>,
) -> Bool {
  opaque

  (any common: Whole { divides_all(start, next, common.value) }) and every common: Whole {
    if divides_all(start, next, common.value) { is_chain_over(chained, start, next, common.value) }
  }
}

proof fn mixture_is_chain<T: Outcome + Key, U: Outcome>(
  chained: Distribution<U>,
  start: Distribution<T>,
  next: Table<T, Distribution<U>>,
  branches: [Entry<Distribution<U>>],
) {
  require chained.is_mixture(branches), weights.have_same_weights(branches, start.entries)
  require every at, branch in branches { branch.outcome == next.at(start.entries[at].outcome) }
  claim is_chain(chained, start, next)

  mixtures.product_is_common_total(branches)
  product = Whole { value: odds.product_of_totals(branches) }
  prove divides_all(start, next, product.value)
  prove total_weight(branches) == start.total.value()
  prove every common: Whole {
    if divides_all(start, next, common.value) { is_chain_over(chained, start, next, common.value) }
  } by {
    mixtures.any_common_total_will_do(chained, branches, common.value)
    prove every value: U {
      odds.mixed_weight(branches, common.value, value)
        == weighted_sum(start.entries, source => next.at(source).share_of(common.value, value))
    } by {
      weights.weighted_sums_scale(
        branches,
        branch => branch.share_of(common.value, value),
        1,
        start.entries,
        source => next.at(source).share_of(common.value, value),
        1,
      )
    }
  }
}

// `left` chains the mixture of `firsts` into `then`. `right` is the mixture of `wholes`, which are
// those same branches, each chained into `then`.
proof fn groupings_agree<U: Outcome + Key, V: Outcome>(
  firsts: [Entry<Distribution<U>>],
  middle: Distribution<U>,
  then: Table<U, Distribution<V>>,
  left: Distribution<V>,
  wholes: [Entry<Distribution<V>>],
  right: Distribution<V>,
) {
  require is_partially_ordered<U>(), is_partially_ordered<V>()
  require every first in firsts { first.weight.value() > 0 }
  require middle.is_mixture(firsts), is_chain(left, middle, then)
  require weights.have_same_weights(wholes, firsts), right.is_mixture(wholes)
  require every at, whole in wholes { is_chain(whole.outcome, firsts[at].outcome, then) }
  claim left == right

  mixtures.product_is_common_total(firsts)
  over_firsts = odds.product_of_totals(firsts)
  expectations.mixture_has_every_outcome(middle, firsts, over_firsts)
  prove every common: Whole {
    if divides_all(middle, then, common.value) { left.has_odds_of(right.entries) }
  } by {
    prove every first in firsts { divides_all(first.outcome, then, common.value) }

    prove every value: V {
      left.has_chance(value, weight_of(right.entries, value), right.total.value())
    } by {
      chances_agree(
        firsts,
        middle,
        left,
        wholes,
        right,
        value,
        common.value,
        source => then.at(source).share_of(common.value, value),
      )
    }
  }

  equality.same_odds_are_equal(left, right)
}

// The same for one final outcome. `score` is its chance from each middle outcome, times `common`.
proof fn chances_agree<U: Outcome, V: Outcome>(
  firsts: [Entry<Distribution<U>>],
  middle: Distribution<U>,
  left: Distribution<V>,
  wholes: [Entry<Distribution<V>>],
  right: Distribution<V>,
  value: V,
  common: Int,
  score: fn(U) -> Int,
) {
  require is_partially_ordered<U>(), common > 0, every first in firsts { first.weight.value() > 0 }
  require middle.is_mixture(firsts)
  require left.has_chance(value, weighted_sum(middle.entries, score), middle.total.value() * common)
  require weights.have_same_weights(wholes, firsts), right.is_mixture(wholes)
  require every at, whole in wholes {
    whole.outcome.has_chance(
      value,
      weighted_sum(firsts[at].outcome.entries, score),
      firsts[at].outcome.total.value() * common,
    )
  }

  claim left.has_chance(value, weight_of(right.entries, value), right.total.value())

  mixtures.product_is_common_total(firsts)
  mixtures.product_is_common_total(wholes)
  over_firsts = odds.product_of_totals(firsts)
  over_wholes = odds.product_of_totals(wholes)
  total = total_weight(firsts)
  prove total_weight(wholes) == total and total > 0

  // Both sides are shown to equal this fraction.
  numerator = weighted_sum(firsts, first => scaled_mean(first, over_firsts, score))
  denominator = total * over_firsts * common

  middle_sum = weighted_sum(middle.entries, score)
  expectations.total_expectation(middle, firsts, over_firsts, score)
  mixtures.ratios_are_transitive(
    weight_of(left.entries, value),
    left.total.value(),
    middle_sum,
    middle.total.value() * common,
    numerator,
    denominator,
  )

  right_sum = odds.mixed_weight(wholes, over_wholes, value)
  prove every at in 0..wholes.size {
    wholes[at].outcome.share_of(over_wholes, value) * (over_firsts * common)
      == scaled_mean(firsts[at].outcome, over_firsts, score) * over_wholes
  } by {
    share_is_mean(
      wholes[at].outcome,
      over_wholes,
      value,
      firsts[at].outcome,
      over_firsts,
      score,
      common,
    )
  }

  weights.weighted_sums_scale(
    wholes,
    whole => whole.share_of(over_wholes, value),
    over_firsts * common,
    firsts,
    first => scaled_mean(first, over_firsts, score),
    over_wholes,
  )
  big.multiply_both_sides(total, right_sum * (over_firsts * common), numerator * over_wholes)
  mixtures.ratios_are_transitive(
    weight_of(right.entries, value),
    right.total.value(),
    right_sum,
    total * over_wholes,
    numerator,
    denominator,
  )

  mixtures.ratios_are_transitive(
    weight_of(left.entries, value),
    left.total.value(),
    numerator,
    denominator,
    weight_of(right.entries, value),
    right.total.value(),
  )
}

proof fn share_is_mean<U: Outcome, V: Outcome>(
  whole: Distribution<V>,
  over_whole: Int,
  value: V,
  first: Distribution<U>,
  over_first: Int,
  score: fn(U) -> Int,
  common: Int,
) {
  require over_whole > 0, divisors.divides(whole.total.value(), over_whole)
  require over_first > 0, divisors.divides(first.total.value(), over_first)
  require whole.has_chance(value, weighted_sum(first.entries, score), first.total.value() * common)
  claim whole.share_of(over_whole, value) * (over_first * common)
    == scaled_mean(first, over_first, score) * over_whole
}
