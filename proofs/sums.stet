// The proof that merging a repeated sum after each draw keeps the odds of listing every series.

import ../odds {
  Distribution, Entry, Outcome, Series, all_series, are_shares, continued, weight_of_sum,
  paired_weight,
}
import ../weights { total_weight, weight_of, weight_where, weighted_sum }
import ./mixtures

pub proof fn series_have_weight<T: Outcome, S: Outcome, E>(
  draws: [Entry<T>],
  count: Int,
  zero: S,
  add: fn(S, T) -> S fails E,
) {
  require every draw in draws { draw.weight.value() > 0 }
  decreases count
  claim every series in all_series(draws, count, zero, add) { series.weight > 0 }

  if count > 0 { series_have_weight(draws, count - 1, zero, add) }
}

// A sum lists just the outcomes that have a share in it.
pub proof fn same_outcomes<S: Outcome>(sum: [Entry<S>], listed: [Series<S>], whole: Int) {
  require weights.is_merged(sum), total_weight(sum) > 0
  require are_shares(sum, listed, whole), every series in listed { series.weight > 0 }
  claim every entry in sum {
    any series in listed { series.sum == entry.outcome }
  }

  claim every series in listed {
    any entry in sum { series.sum == entry.outcome }
  }

  prove every entry in sum {
    any series in listed { series.sum == entry.outcome }
  } by {
    weights.weight_means_listed(sum, entry.outcome)
  }

  prove every series in listed {
    any entry in sum { series.sum == entry.outcome }
  } by {
    share_means_listed(listed, series.sum)
  }
}

proof fn share_means_listed<S: Outcome>(listed: [Series<S>], value: S) {
  require every series in listed { series.weight > 0 }
  claim weight_of_sum(listed, value) >= 0
  claim (weight_of_sum(listed, value) > 0) == any series in listed { series.sum == value }
}

// `after` has the odds of joining `before` with `draw`.
pub proof fn one_more_draw<S: Outcome, T: Outcome, E>(
  before: [Entry<S>],
  listed: [Series<S>],
  whole: Int,
  draw: Distribution<T>,
  add: fn(S, T) -> S fails E,
  after: [Entry<S>],
) {
  require total_weight(before) > 0, are_shares(before, listed, whole)
  require every value: S {
    weight_of(after, value) * (total_weight(before) * draw.total.value())
      == paired_weight(before, draw.entries, add, value) * total_weight(after)
  }

  spec longer = listed.flat_map(series => continued(series, draw.entries, add))
  claim are_shares(after, longer, draw.total.value() * whole)

  prove every value: S {
    weight_of(after, value) * (draw.total.value() * whole)
      == weight_of_sum(longer, value) * total_weight(after)
  } by {
    weight_of_continuations(listed, draw.entries, add, value)
    same_odds_same_mean(
      before,
      whole,
      listed,
      total_weight(before),
      sum => weight_where(draw.entries, right => add(sum, right) returns value),
    )
    mixtures.ratios_are_transitive(
      weight_of(after, value),
      total_weight(after),
      paired_weight(before, draw.entries, add, value),
      total_weight(before) * draw.total.value(),
      weight_of_sum(longer, value),
      draw.total.value() * whole,
    )
  }
}

proof fn weight_of_continuations<S: Outcome, T: Outcome, E>(
  listed: [Series<S>],
  draws: [Entry<T>],
  add: fn(S, T) -> S fails E,
  value: S,
) {
  claim weight_of_sum(listed.flat_map(series => continued(series, draws, add)), value)
    == listed.sum(
      series => series.weight * weight_where(draws, right => add(series.sum, right) returns value)
    )

  if listed.last() is some(last) {
    weight_of_continuations(listed[..listed.size - 1], draws, add, value)
    weight_of_one_continuation(last, draws, add, value)
  }
}

proof fn weight_of_one_continuation<S: Outcome, T: Outcome, E>(
  series: Series<S>,
  draws: [Entry<T>],
  add: fn(S, T) -> S fails E,
  value: S,
) {
  claim weight_of_sum(continued(series, draws, add), value)
    == series.weight * weight_where(draws, right => add(series.sum, right) returns value)

  if draws.size > 0 {
    weight_of_one_continuation(series, draws[..draws.size - 1], add, value)
  }
}

// Lists that have the same odds give any score the same mean. It takes out one outcome at a time,
// so it needs no ordering.
proof fn same_odds_same_mean<S: Outcome>(
  entries: [Entry<S>],
  factor: Int,
  listed: [Series<S>],
  listed_factor: Int,
  score: fn(S) -> Int,
) {
  require every value: S {
    weight_of(entries, value) * factor == weight_of_sum(listed, value) * listed_factor
  }

  decreases entries.size + listed.size
  claim weighted_sum(entries, score) * factor
    == listed.sum(series => series.weight * score(series.sum)) * listed_factor

  if entries.size + listed.size > 0 {
    taken = if entries.size > 0 { entries[0].outcome } else { listed[0].sum }
    take_from_entries(entries, taken, score)
    take_from_series(listed, taken, score)
    same_odds_same_mean(
      entries.filter(entry => entry.outcome != taken),
      factor,
      listed.filter(series => series.sum != taken),
      listed_factor,
      score,
    )
  }
}

proof fn take_from_entries<S: Outcome>(entries: [Entry<S>], taken: S, score: fn(S) -> Int) {
  spec rest = entries.filter(entry => entry.outcome != taken)
  claim weighted_sum(entries, score)
    == weighted_sum(rest, score) + weight_of(entries, taken) * score(taken)
  claim every value: S {
    weight_of(rest, value) == if value == taken { 0 } else { weight_of(entries, value) }
  }

  if entries.size > 0 { take_from_entries(entries[..entries.size - 1], taken, score) }
}

proof fn take_from_series<S: Outcome>(listed: [Series<S>], taken: S, score: fn(S) -> Int) {
  spec rest = listed.filter(series => series.sum != taken)
  claim listed.sum(series => series.weight * score(series.sum))
    == rest.sum(series => series.weight * score(series.sum))
      + weight_of_sum(listed, taken) * score(taken)
  claim every value: S {
    weight_of_sum(rest, value) == if value == taken { 0 } else { weight_of_sum(listed, value) }
  }

  if listed.size > 0 { take_from_series(listed[..listed.size - 1], taken, score) }
}
