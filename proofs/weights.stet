// Lemmas about lists of weighted outcomes.

part of weights

// The same as `divides`, except that zero is a multiple of zero.
spec fn is_multiple(n: Int, of: Int) -> Bool { n == 0 or divides(of, n) }

// Taking a gcd with one more multiple of `factor` keeps that factor, and still divides the weights
// and `other`.
proof fn narrowing_keeps_divisors<T: Outcome>(
  done: [Entry<T>],
  other: Int,
  common: Int,
  next: Int,
  factor: Int,
) {
  require common >= 0, next >= 0, divides(factor, common), divides(factor, next)
  require every entry in done { is_multiple(entry.weight.value(), common) }
  require is_multiple(other, common)

  spec narrowed = gcd_of(next, common)
  claim divides(factor, narrowed), is_multiple(next, narrowed), is_multiple(other, narrowed)
  claim every entry in done { is_multiple(entry.weight.value(), narrowed) }

  divisors.common_divisor_divides_gcd(next, common, factor)
  if next > 0 or common > 0 { divisors.gcd_divides_both(next, common) }
}

proof fn common_divisor_divides_factor<T: Outcome>(entries: [Entry<T>], common: Int) {
  require every entry in entries { is_multiple(entry.weight.value(), common) }
  claim is_multiple(common_factor(entries), common)

  if entries.last() is some(last) {
    others = entries[..entries.size - 1]
    common_divisor_divides_factor(others, common)
    if common > 0 {
      divisors.common_divisor_divides_gcd(last.weight.value(), common_factor(others), common)
    }
  }
}

pub proof fn common_factor_divides_all<T: Outcome>(entries: [Entry<T>]) {
  claim (common_factor(entries) == 0) == (total_weight(entries) == 0)
  claim if total_weight(entries) > 0 {
    every entry in entries { divides(common_factor(entries), entry.weight.value()) }
  }

  if entries.last() is some(last) {
    others = entries[..entries.size - 1]
    common_factor_divides_all(others)
    if total_weight(entries) > 0 {
      divisors.gcd_divides_both(last.weight.value(), common_factor(others))
    }
  }
}

// The same goes for the part of that factor which another number shares.
pub proof fn shared_factor_divides_all<T: Outcome>(entries: [Entry<T>], other: Int) {
  require total_weight(entries) > 0, other >= 0

  spec factor = gcd_of(other, common_factor(entries))
  claim divides(factor, other), divides(factor, common_factor(entries))
  claim every entry in entries { divides(factor, entry.weight.value()) }

  common_factor_divides_all(entries)
  divisors.gcd_divides_both(other, common_factor(entries))
}

pub proof fn scaling_keeps_odds<T: Outcome>(large: [Entry<T>], small: [Entry<T>], factor: Int) {
  require is_scaled_up(large, small, factor)
  claim total_weight(large) == total_weight(small) * factor
  claim every value: T { weight_of(large, value) == weight_of(small, value) * factor }

  if small.size > 0 {
    scaling_keeps_odds(large[..large.size - 1], small[..small.size - 1], factor)
  }
}

pub proof fn weighted_sums_scale<A: Outcome, B: Outcome>(
  a: [Entry<A>],
  a_score: fn(A) -> Int,
  a_factor: Int,
  b: [Entry<B>],
  b_score: fn(B) -> Int,
  b_factor: Int,
) {
  require have_same_weights(a, b)
  require every at in 0..a.size {
    a_score(a[at].outcome) * a_factor == b_score(b[at].outcome) * b_factor
  }

  claim weighted_sum(a, a_score) * a_factor == weighted_sum(b, b_score) * b_factor

  if a.size > 0 {
    last = a.size - 1
    weight = a[last].weight.value()
    b_before = weighted_sum(b[..last], b_score)
    weighted_sums_scale(a[..last], a_score, a_factor, b[..last], b_score, b_factor)
    big.multiply_both_sides(
      weight,
      a_score(a[last].outcome) * a_factor,
      b_score(b[last].outcome) * b_factor,
    )
    prove weighted_sum(b, b_score) == b_before + weight * b_score(b[last].outcome)
  }
}

pub spec fn have_same_weights<A: Outcome, B: Outcome>(a: [Entry<A>], b: [Entry<B>]) -> Bool {
  a.size == b.size and every at in 0..a.size { a[at].weight == b[at].weight }
}

pub proof fn weight_means_listed<T: Outcome>(entries: [Entry<T>], value: T) {
  claim (weight_of(entries, value) > 0)
    == any entry in entries { entry.outcome == value and entry.weight.value() > 0 }
}

// Whether two lists have the same outcomes, and the same weights once each is multiplied by its
// factor.
pub spec fn are_in_proportion<T: Outcome>(
  a: [Entry<T>],
  a_factor: Int,
  b: [Entry<T>],
  b_factor: Int,
) -> Bool {
  a.size == b.size and every at in 0..a.size {
    identical(a[at].outcome, b[at].outcome)
      and a[at].weight.value() * a_factor == b[at].weight.value() * b_factor
  }
}

pub proof fn common_factors_are_in_proportion<T: Outcome>(
  a: [Entry<T>],
  a_factor: Int,
  b: [Entry<T>],
  b_factor: Int,
) {
  require a_factor > 0, b_factor > 0, are_in_proportion(a, a_factor, b, b_factor)
  claim common_factor(a) * a_factor == common_factor(b) * b_factor

  if a.size > 0 {
    last = a.size - 1
    common_factors_are_in_proportion(a[..last], a_factor, b[..last], b_factor)
    divisors.gcd_scales(a[last].weight.value(), common_factor(a[..last]), a_factor)
    divisors.gcd_scales(b[last].weight.value(), common_factor(b[..last]), b_factor)
  }
}

// A sum over some entries can go by the outcomes of another list, if that has each of theirs once.
pub proof fn weighted_sum_by_outcome<T: Outcome>(
  entries: [Entry<T>],
  index: [Entry<T>],
  score: fn(T) -> Int,
) {
  require every entry in entries { index.count(listed => listed.outcome == entry.outcome) == 1 }
  claim weighted_sum(entries, score)
    == index.sum(listed => score(listed.outcome) * weight_of(entries, listed.outcome))

  if entries.last() is some(last) {
    others = entries[..entries.size - 1]
    weighted_sum_by_outcome(others, index, score)
    last_entry_adds(entries, index, score)
  }
}

proof fn last_entry_adds<T: Outcome>(entries: [Entry<T>], index: [Entry<T>], score: fn(T) -> Int) {
  require entries.size > 0

  spec last = entries[entries.size - 1]
  spec others = entries[..entries.size - 1]
  claim index.sum(listed => score(listed.outcome) * weight_of(entries, listed.outcome))
    == index.sum(listed => score(listed.outcome) * weight_of(others, listed.outcome))
      + last.weight.value() * score(last.outcome)
        * index.count(listed => listed.outcome == last.outcome)

  if index.last() is some(listed) { last_entry_adds(entries, index[..index.size - 1], score) }
}
