// The definitions that the claims in odds.stet are written in. They're never compiled.

part of odds

// Whether the probability of an outcome is exactly `numerator` over `denominator`.
pub spec fn Distribution.has_chance(self, value: T, numerator: Int, denominator: Int) -> Bool {
  denominator > 0 and weight_of(@entries, value) * denominator == numerator * @total.value()
}

pub spec fn Distribution.is_certainly(self, certain: T) -> Bool {
  @entries.size == 1 and @entries[0].outcome == certain and @total.value() == 1
}

// Whether each outcome's probability is its share of the weight of some entries.
pub spec fn Distribution.has_odds_of(self, entries: [Entry<T>]) -> Bool {
  every value: T {
    @has_chance(value, weight_of(entries, value), total_weight(entries))
  }
}

// Whether each outcome's probability is the sum, over the branches, of the chance of the branch
// times the chance that the branch gives that outcome.
pub spec fn Distribution.is_mixture(self, branches: [Entry<Distribution<T>>]) -> Bool {
  @is_mixture_over(branches, product_of_totals(branches))
}

// The same, with the branches' fractions written over a common denominator.
pub spec fn Distribution.is_mixture_over(
  self,
  branches: [Entry<Distribution<T>>],
  common: Int,
) -> Bool {
  every value: T {
    @has_chance(value, mixed_weight(branches, common, value), total_weight(branches) * common)
  }
}

pub spec fn mixed_weight<T: Outcome>(
  branches: [Entry<Distribution<T>>],
  common: Int,
  value: T,
) -> Int {
  weighted_sum(branches, branch => branch.share_of(common, value))
}

// An outcome's probability times `whole`, which has to be a multiple of the total.
pub spec fn Distribution.share_of(self, whole: Int, value: T) -> Int {
  whole / @total.value() * weight_of(@entries, value)
}

pub spec fn product_of_totals<T: Outcome>(branches: [Entry<Distribution<T>>]) -> Int {
  claim result > 0

  last = branches.last() else return 1
  product_of_totals(branches[..branches.size - 1]) * last.outcome.total.value()
}

// The sum of the products of the weights, over the pairs that join to make `value`.
pub spec fn paired_weight<T: Outcome, U: Outcome, V: Outcome, E>(
  lefts: [Entry<T>],
  rights: [Entry<U>],
  join: fn(T, U) -> V fails E,
  value: V,
) -> Int {
  weighted_sum(lefts, left => weight_where(rights, right => join(left, right) returns value))
}

pub spec fn listed_weight<T: Outcome>(pairs: [(T, Int)], value: T) -> Int {
  pairs.sum(pair => if pair.0 == value { pair.1 } else { 0 })
}

// Some draws in a row, as their sum and the product of their weights.
pub spec data Series<S: Outcome> { sum: S, weight: Int }

pub spec fn weight_of_sum<S: Outcome>(listed: [Series<S>], value: S) -> Int {
  listed.sum(series => if series.sum == value { series.weight } else { 0 })
}

// Whether each outcome's probability is the weight of the series that add up to it, over `whole`.
pub spec fn Distribution.has_shares(self, listed: [Series<T>], whole: Int) -> Bool {
  every value: T { @has_chance(value, weight_of_sum(listed, value), whole) }
}

// The same, for entries that needn't be in lowest terms.
pub spec fn are_shares<S: Outcome>(entries: [Entry<S>], listed: [Series<S>], whole: Int) -> Bool {
  whole > 0 and every value: S {
    weight_of(entries, value) * whole == weight_of_sum(listed, value) * total_weight(entries)
  }
}

// Lists each way to make `count` draws in a row, and add them in turn to `zero`. It merges nothing,
// and leaves out a series in which an addition fails.
pub spec fn all_series<T: Outcome, S: Outcome, E>(
  draws: [Entry<T>],
  count: Int,
  zero: S,
  add: fn(S, T) -> S fails E,
) -> [Series<S>] {
  decreases count

  if count <= 0 { return [Series { sum: zero, weight: 1 }] }
  all_series(draws, count - 1, zero, add).flat_map(series => continued(series, draws, add))
}

// Lists each way to add one more draw to a series.
pub spec fn continued<T: Outcome, S: Outcome, E>(
  series: Series<S>,
  draws: [Entry<T>],
  add: fn(S, T) -> S fails E,
) -> [Series<S>] {
  draws.flat_map(draw => {
    if add(series.sum, draw.outcome) returns sum {
      [Series { sum, weight: series.weight * draw.weight.value() }]
    } else {
      []
    }
  })
}

pub spec fn can_add<T: Outcome, S: Outcome, E>(
  listed: [Series<S>],
  draws: [Entry<T>],
  add: fn(S, T) -> S fails E,
) -> Bool {
  every series in listed, draw in draws { add(series.sum, draw.outcome) succeeds }
}

pub spec fn adding_can_fail_with<T: Outcome, S: Outcome, E>(
  listed: [Series<S>],
  draws: [Entry<T>],
  add: fn(S, T) -> S fails E,
  problem: E,
) -> Bool {
  any series in listed, draw in draws {
    add(series.sum, draw.outcome) fails cause and identical(cause, problem)
  }
}
