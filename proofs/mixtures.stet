// Lemmas about the common denominator of a chain's branches.

import big
import ../divisors { divides }
import ../odds { Distribution, Entry, Outcome, mixed_weight, product_of_totals }
import ../weights { total_weight, weight_of }

pub spec fn is_common_total<T: Outcome>(branches: [Entry<Distribution<T>>], common: Int) -> Bool {
  common > 0 and every branch in branches { divides(branch.outcome.total.value(), common) }
}

pub proof fn multiple_is_common_total<T: Outcome>(
  branches: [Entry<Distribution<T>>],
  common: Int,
  multiple: Int,
) {
  require is_common_total(branches, common), multiple > 0, divides(common, multiple)
  claim is_common_total(branches, multiple)

  prove every branch in branches { divides(branch.outcome.total.value(), multiple) } by {
    divisors.divisibility_is_transitive(branch.outcome.total.value(), common, multiple)
  }
}

pub proof fn product_is_common_total<T: Outcome>(branches: [Entry<Distribution<T>>]) {
  claim is_common_total(branches, product_of_totals(branches))

  if branches.last() is some(last) {
    others = branches[..branches.size - 1]
    product_is_common_total(others)
    product = product_of_totals(others)
    factor = last.outcome.total.value()
    big.division_is_unique(product * factor, factor, product, 0)
    big.division_is_unique(product * factor, product, factor, 0)
    multiple_is_common_total(others, product, product * factor)
  }
}

pub proof fn any_common_total_will_do<T: Outcome>(
  mixed: Distribution<T>,
  branches: [Entry<Distribution<T>>],
  common: Int,
) {
  require is_common_total(branches, common)
  claim mixed.is_mixture(branches) == mixed.is_mixture_over(branches, common)

  product = product_of_totals(branches)
  product_is_common_total(branches)
  if mixed.is_mixture(branches) { change_common_total(mixed, branches, product, common) }
  if mixed.is_mixture_over(branches, common) {
    change_common_total(mixed, branches, common, product)
  }
}

proof fn change_common_total<T: Outcome>(
  mixed: Distribution<T>,
  branches: [Entry<Distribution<T>>],
  known: Int,
  wanted: Int,
) {
  require is_common_total(branches, known), is_common_total(branches, wanted)
  require mixed.is_mixture_over(branches, known)
  claim mixed.is_mixture_over(branches, wanted)

  total = total_weight(branches)
  prove every value: T {
    mixed.has_chance(value, mixed_weight(branches, wanted, value), total * wanted)
  } by {
    prove every branch in branches {
      branch.outcome.share_of(known, value) * wanted
        == branch.outcome.share_of(wanted, value) * known
    } by {
      shares_scale(branch.outcome, known, wanted, value)
    }

    weights.weighted_sums_scale(
      branches,
      branch => branch.share_of(known, value),
      wanted,
      branches,
      branch => branch.share_of(wanted, value),
      known,
    )
    over_known = mixed_weight(branches, known, value)
    over_wanted = mixed_weight(branches, wanted, value)
    big.multiply_both_sides(total, over_known * wanted, over_wanted * known)
    ratios_are_transitive(
      weight_of(mixed.entries, value),
      mixed.total.value(),
      over_known,
      total * known,
      over_wanted,
      total * wanted,
    )
  }
}

proof fn shares_scale<T: Outcome>(branch: Distribution<T>, a: Int, b: Int, value: T) {
  require a > 0, b > 0, divides(branch.total.value(), a), divides(branch.total.value(), b)
  claim branch.share_of(a, value) * b == branch.share_of(b, value) * a
}

// If a/b is c/d and c/d is e/f, then a/b is e/f.
pub proof fn ratios_are_transitive(a: Int, b: Int, c: Int, d: Int, e: Int, f: Int) {
  require d > 0, a * d == c * b, c * f == e * d
  claim a * f == e * b

  big.multiply_both_sides(f, a * d, c * b)
  big.multiply_both_sides(b, c * f, e * d)
}
