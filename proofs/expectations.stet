// The law of total expectation: a mixture's mean score is the mean of its branches' mean scores.

import ../odds { Distribution, Entry, Outcome, mixed_weight }
import ../outcome { is_partially_ordered }
import ../weights { total_weight, weight_of, weighted_sum }
import ./equality
import ./mixtures { is_common_total }

// A distribution's mean score times `whole`, which has to be a multiple of its total.
pub spec fn scaled_mean<T: Outcome>(
  branch: Distribution<T>,
  whole: Int,
  score: fn(T) -> Int,
) -> Int {
  whole / branch.total.value() * weighted_sum(branch.entries, score)
}

pub proof fn total_expectation<T: Outcome>(
  mixed: Distribution<T>,
  branches: [Entry<Distribution<T>>],
  common: Int,
  score: fn(T) -> Int,
) {
  require is_partially_ordered<T>(), is_common_total(branches, common)
  require mixed.is_mixture_over(branches, common),
    every branch in branches { branch.weight.value() > 0 }
  claim weighted_sum(mixed.entries, score) * (total_weight(branches) * common)
    == weighted_sum(branches, branch => scaled_mean(branch, common, score)) * mixed.total.value()

  equality.outcomes_are_distinct(mixed.entries)
  mixture_has_every_outcome(mixed, branches, common)
  sum_by_branch(branches, mixed.entries, common, score)

  sums_are_in_proportion(
    mixed.entries,
    total_weight(branches) * common,
    branches,
    common,
    mixed.total.value(),
    score,
  )
}

// Whatever can happen in a branch can happen in the mixture.
pub proof fn mixture_has_every_outcome<T: Outcome>(
  mixed: Distribution<T>,
  branches: [Entry<Distribution<T>>],
  common: Int,
) {
  require is_common_total(branches, common), mixed.is_mixture_over(branches, common)
  require every branch in branches { branch.weight.value() > 0 }
  claim every branch in branches {
    every entry in branch.outcome.entries {
      any listed in mixed.entries { listed.outcome == entry.outcome }
    }
  }

  prove every branch in branches {
    every entry in branch.outcome.entries {
      any listed in mixed.entries { listed.outcome == entry.outcome }
    }
  } by {
    branch_adds_weight(branches, common, entry.outcome)
    weights.weight_means_listed(mixed.entries, entry.outcome)
  }
}

proof fn branch_adds_weight<T: Outcome>(branches: [Entry<Distribution<T>>], common: Int, value: T) {
  require is_common_total(branches, common), every branch in branches { branch.weight.value() > 0 }
  claim mixed_weight(branches, common, value) >= 0
  claim every branch in branches {
    if weight_of(branch.outcome.entries, value) > 0 { mixed_weight(branches, common, value) > 0 }
  }

  if branches.last() is some(last) {
    branch_adds_weight(branches[..branches.size - 1], common, value)
  }
}

// Adding up the scores outcome by outcome gives the same as doing so branch by branch.
proof fn sum_by_branch<T: Outcome>(
  branches: [Entry<Distribution<T>>],
  index: [Entry<T>],
  common: Int,
  score: fn(T) -> Int,
) {
  require every branch in branches {
    every entry in branch.outcome.entries {
      index.count(listed => listed.outcome == entry.outcome) == 1
    }
  }

  claim index.sum(listed => score(listed.outcome) * mixed_weight(branches, common, listed.outcome))
    == weighted_sum(branches, branch => scaled_mean(branch, common, score))

  if branches.last() is some(last) {
    others = branches[..branches.size - 1]
    scale = last.weight.value() * (common / last.outcome.total.value())
    sum_by_branch(others, index, common, score)
    weights.weighted_sum_by_outcome(last.outcome.entries, index, score)

    sums_are_linear(
      index,
      value => mixed_weight(branches, common, value),
      value => mixed_weight(others, common, value),
      scale,
      value => weight_of(last.outcome.entries, value),
      score,
    )
  }
}

proof fn sums_are_linear<T: Outcome>(
  index: [Entry<T>],
  whole: fn(T) -> Int,
  first: fn(T) -> Int,
  scale: Int,
  second: fn(T) -> Int,
  score: fn(T) -> Int,
) {
  require every listed in index {
    whole(listed.outcome) == first(listed.outcome) + scale * second(listed.outcome)
  }

  claim index.sum(listed => score(listed.outcome) * whole(listed.outcome))
    == index.sum(listed => score(listed.outcome) * first(listed.outcome))
      + scale * index.sum(listed => score(listed.outcome) * second(listed.outcome))

  if index.size > 0 {
    sums_are_linear(index[..index.size - 1], whole, first, scale, second, score)
  }
}

proof fn sums_are_in_proportion<T: Outcome>(
  entries: [Entry<T>],
  factor: Int,
  branches: [Entry<Distribution<T>>],
  common: Int,
  other_factor: Int,
  score: fn(T) -> Int,
) {
  require every entry in entries {
    entry.weight.value() * factor == mixed_weight(branches, common, entry.outcome) * other_factor
  }

  claim weighted_sum(entries, score) * factor
    == entries.sum(listed => score(listed.outcome) * mixed_weight(branches, common, listed.outcome))
      * other_factor

  if entries.last() is some(last) {
    sums_are_in_proportion(
      entries[..entries.size - 1],
      factor,
      branches,
      common,
      other_factor,
      score,
    )
  }
}
