// Lemmas about the common denominator of a chain's branches.

import big
import ../divisors { divides }
import ../odds { Distribution, Entry, Outcome, mixed_weight, product_of_totals }
import ../weights { total_weight, weight_of }

pub spec fn is_common_total<T: Outcome>(branches: [Entry<Distribution<T>>], common: Int) -> Bool {
  common > 0 and every branch in branches { divides(branch.outcome.total.value(), common) }
}

pub proof fn product_is_common_total<T: Outcome>(branches: [Entry<Distribution<T>>]) {
  claim is_common_total(branches, product_of_totals(branches))

  if branches.last() is some(last) {
    others = branches[..branches.size - 1]
    product_is_common_total(others)
  }
}

pub proof fn any_common_total_will_do<T: Outcome>(
  mixed: Distribution<T>,
  branches: [Entry<Distribution<T>>],
  common: Int,
) {
  require is_common_total(branches, common)
  claim mixed.is_mixture(branches) == mixed.is_mixture_over(branches, common)

  product = product_of_totals(branches)
  product_is_common_total(branches)
  if mixed.is_mixture(branches) { change_common_total(mixed, branches, product, common) }

  // The other direction is the same argument, with the two totals swapped.
  if mixed.is_mixture_over(branches, common) {
    change_common_total(mixed, branches, common, product)
  }
}

proof fn change_common_total<T: Outcome>(
  mixed: Distribution<T>,
  branches: [Entry<Distribution<T>>],
  known: Int,
  wanted: Int,
) {
  require is_common_total(branches, known), is_common_total(branches, wanted)
  require mixed.is_mixture_over(branches, known)
  claim mixed.is_mixture_over(branches, wanted)

  total = total_weight(branches)
  prove every value: T {
    mixed.has_chance(value, mixed_weight(branches, wanted, value), total * wanted)
  } by {
    weights.weighted_sums_scale(
      branches,
      branch => branch.share_of(known, value),
      wanted,
      branches,
      branch => branch.share_of(wanted, value),
      known,
    )
    over_known = mixed_weight(branches, known, value)
    over_wanted = mixed_weight(branches, wanted, value)
    big.multiply_both_sides(total, over_known * wanted, over_wanted * known)
  }
}

// If a/b is c/d and c/d is e/f, then a/b is e/f.
pub proof fn ratios_are_transitive(a: Int, b: Int, c: Int, d: Int, e: Int, f: Int) {
  require d > 0, a * d == c * b, c * f == e * d
  claim a * f == e * b
}
