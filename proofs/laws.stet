// The proofs of the monad laws.

part of proved

proof fn mixture_of_one<T: Outcome>(mixed: Distribution<T>, branches: [Entry<Distribution<T>>]) {
  require has_valid_ordering<T>(), mixed.is_mixture(branches)
  require branches.size == 1, branches[0].weight.value() == 1
  claim mixed == branches[0].outcome

  only = branches[0].outcome
  mixtures.any_common_total_will_do(mixed, branches, only.total.value())
  prove every value: T {
    odds.mixed_weight(branches, only.total.value(), value) == weight_of(only.entries, value)
  }

  equality.same_odds_are_equal(mixed, only)
}

proof fn mixture_of_certainties<T: Outcome>(
  mixed: Distribution<T>,
  start: Distribution<T>,
  branches: [Entry<Distribution<T>>],
) {
  require has_valid_ordering<T>(), mixed.is_mixture(branches)
  require weights.have_same_weights(branches, start.entries)
  require every at, branch in branches { branch.outcome.is_certainly(start.entries[at].outcome) }
  claim mixed == start

  mixtures.any_common_total_will_do(mixed, branches, 1)
  prove every value: T {
    odds.mixed_weight(branches, 1, value) == weight_of(start.entries, value)
  } by {
    prove every at, branch in branches {
      branch.outcome.share_of(1, value) == if start.entries[at].outcome == value { 1 } else { 0 }
    }
  }

  equality.same_odds_are_equal(mixed, start)
}
