// How the calls in odds.stet join several draws, and make a distribution of the weights.

part of odds

// Brings entries to the one form that their odds have.
fn normalized<T: Outcome>(take entries: List<Entry<T>>) -> Distribution<T> {
  proved require total_weight(entries) > 0
  claim result.has_odds_of(old entries)

  distinct = weights.merged(entries)
  spec unreduced = distinct
  reduced = weights.in_lowest_terms(distinct)
  proof weights.scaling_keeps_odds(unreduced, reduced, weights.common_factor(unreduced))
  total = weights.add_up(reduced, _ => true)
  if total.is_zero() { panic("some weight is positive") }
  Distribution { entries: reduced, total }
}

// Joins each left outcome with each right one, and multiplies their weights.
fn paired<T: Outcome, U: Outcome, V: Outcome, E>(
  lefts: [Entry<T>],
  rights: [Entry<U>],
  join: fn(T, U) -> V fails E,
) -> List<Entry<V>> fails E {
  claim succeeds
    == every left in lefts, right in rights { join(left.outcome, right.outcome) succeeds }
  claim if fails problem {
    any left in lefts, right in rights {
      join(left.outcome, right.outcome) fails cause and identical(cause, problem)
    }
  }

  claim if succeeds {
    total_weight(result) == total_weight(lefts) * total_weight(rights)
  }

  claim if succeeds {
    every value: V {
      weight_of(result, value) == paired_weight(lefts, rights, join, value)
    }
  }

  var tally = Tally<V>.new()
  for at, left in lefts {
    invariant total_weight(tally.entries) == total_weight(lefts[..at]) * total_weight(rights)

    // Each outcome has the weight of the pairs so far that join to make it.
    invariant every value: V {
      weight_of(tally.entries, value) == paired_weight(lefts[..at], rights, join, value)
    }

    row = weights.converted(rights, right => join(left.outcome, right))
    prove every value: V {
      weight_of(row, value)
        == weight_where(rights, right => join(left.outcome, right) returns value)
    }

    tally.add_scaled(row, left.weight)
  }

  tally.entries
}

// The odds of a sum between its draws, which needn't be in lowest terms. `reduced_bits` is the
// length of the longest weight when they last were.
data RunningSum<S: Outcome> { entries: List<Entry<S>>, reduced_bits: Int = 0 }

fn RunningSum.reduce_if_due(edit self) {
  proved require total_weight(@entries) > 0

  if not is_due_for_reducing(weights.bit_length(@entries), @reduced_bits) { return }
  @entries = normalized(replace(edit @entries, [])).entries
  @reduced_bits = weights.bit_length(@entries)
}

// Picks a branch by its weight, and draws from it.
fn mixture<T: Outcome>(branches: [Entry<Distribution<T>>]) -> Distribution<T> {
  proved require total_weight(branches) > 0
  claim result.is_mixture(branches)

  // Weights from different branches can only be added once the branches have the same total.
  common = common_total(branches)
  var tally = Tally<T>.new()
  for at, branch in branches {
    invariant total_weight(tally.entries) == total_weight(branches[..at]) * common.value()
    invariant every value: T {
      weight_of(tally.entries, value) == mixed_weight(branches[..at], common.value(), value)
    }

    scale = branch.weight.mul(exact_quotient(common, branch.outcome.total))
    prove every value: T {
      scale.value() * weight_of(branch.outcome.entries, value)
        == branch.weight.value() * branch.outcome.share_of(common.value(), value)
    }

    tally.add_scaled(branch.outcome.entries, scale)
  }

  mixed = normalized(tally.entries)
  proof mixtures.any_common_total_will_do(mixed, branches, common.value())
  mixed
}

// Returns the least common multiple of the branches' totals.
fn common_total<T: Outcome>(branches: [Entry<Distribution<T>>]) -> Nat {
  claim mixtures.is_common_total(branches, result.value())

  var common = Nat.from_u64(1)
  for branch in branches { common = lcm(common, branch.outcome.total) }
  common
}
