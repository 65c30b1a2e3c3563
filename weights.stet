// Lists of weighted outcomes, and the steps that bring one to the only form that its odds have.

part proofs/weights

import big { Nat }
import ./divisors { divides, exact_quotient, gcd, gcd_of }
import ./outcome { Outcome, is_strictly_before, tie_message }

pub data Entry<T: Outcome> { outcome: T, weight: Nat }

pub Entry<T: Outcome> is Outcome {
  fn is_before(self, other: Self) -> Bool {
    if @outcome != other.outcome { return @outcome.is_before(other.outcome) }
    @weight.compare(other.weight) < 0
  }
}

// Collects the entries of a chain or a combination. Most of those usually share an outcome, so it
// merges them whenever their number has doubled, which keeps its memory near the result's.
pub type Tally<T: Outcome> { pub readonly entries: List<Entry<T>> = [], merged_size: Size = 0 }

pub fn Tally.new() -> Tally<T> { Tally {} }

// Adds a batch of entries, with each weight multiplied by `scale`.
pub fn Tally.add_scaled(edit self, take batch: List<Entry<T>>, scale: Nat) {
  spec before = old @entries
  claim total_weight(@entries) == total_weight(before) + scale.value() * total_weight(old batch)
  claim every value: T {
    weight_of(@entries, value)
      == weight_of(before, value) + scale.value() * weight_of(old batch, value)
  }

  for entry in take batch {
    @entries.push(Entry { outcome: entry.outcome, weight: scale.mul(entry.weight) })
  }

  if @entries.size > 2 * @merged_size {
    @entries = merged(replace(edit @entries, []))
    @merged_size = @entries.size
  }
}

// Sorts the entries, adds up the weights of equal outcomes, and leaves out those with no weight.
pub fn merged<T: Outcome>(take entries: List<Entry<T>>) -> List<Entry<T>> {
  claim is_merged(result)
  claim total_weight(result) == total_weight(old entries)
  claim every value: T { weight_of(result, value) == weight_of(old entries, value) }

  entries.sort_with((a, b) => a.outcome.is_before(b.outcome))
  var distinct = List<Entry<T>>()
  spec sorted = entries
  for at, entry in take entries {
    invariant is_merged(distinct) and total_weight(distinct) == total_weight(sorted[..at])
    invariant every value: T { weight_of(distinct, value) == weight_of(sorted[..at], value) }
    invariant if distinct.last() is some(last) {
      any i in 0..at { identical(sorted[i].outcome, last.outcome) }
    }

    if entry.weight.is_zero() { continue }
    if edit distinct.last() is some(last) {
      if last.outcome == entry.outcome {
        last.weight = last.weight.add(entry.weight)
        continue
      }

      // Merging outcomes that tie would change the odds, and keeping both would break `==`.
      if not last.outcome.is_before(entry.outcome) or entry.outcome.is_before(last.outcome) {
        panic(tie_message)
      }
    }

    distinct.push(entry)
  }

  distinct
}

// Divides the weights by their greatest common divisor.
internal fn in_lowest_terms<T: Outcome>(take entries: List<Entry<T>>) -> List<Entry<T>> {
  proved require total_weight(entries) > 0
  claim common_factor(result) == 1
  claim is_scaled_up(old entries, result, common_factor(old entries))

  common = find_common_factor(entries)
  if common.to_u64() == 1 { return entries }

  proof common_factor_divides_all(entries)
  reduced = entries.map(entry => Entry {
    outcome: entry.outcome,
    weight: exact_quotient(entry.weight, common),
  })

  proof common_factors_are_in_proportion(entries, 1, reduced, common.value())
  reduced
}

// Returns the greatest common divisor of the weights, and of `shared_with` if that's given.
internal fn find_common_factor<T: Outcome>(
  entries: [Entry<T>],
  shared_with: Nat = Nat.zero(),
) -> Nat {
  proved require total_weight(entries) > 0
  claim result.value() == gcd_of(shared_with.value(), common_factor(entries))

  spec other = shared_with.value()
  proof shared_factor_divides_all(entries, other)
  spec factor = gcd_of(other, common_factor(entries))
  var common = copy shared_with
  for at, entry in entries {
    // `common` never loses the true factor, and divides `other` and each weight so far.
    invariant divides(factor, common.value()), is_multiple(other, common.value())

    proof narrowing_keeps_divisors(
      entries[..at],
      other,
      common.value(),
      entry.weight.value(),
      factor,
    )
    common = gcd(entry.weight, common)

    // Neighbors often share a huge factor that the whole list doesn't, as 2^n, 2^(n-1) * 3 and so
    // on do. Taking it out bit by bit would cost a long division for each weight.
    if at == 1 and common.to_u64() != 1 {
      mixed = scrambled_sum(entries)
      proof narrowing_keeps_divisors(entries[..2], other, common.value(), mixed.value(), factor)
      common = gcd(mixed, common)
    }

    if common.to_u64() == 1 { return common }
  }

  proof common_divisor_divides_factor(entries, common.value())
  proof divisors.common_divisor_divides_gcd(other, common_factor(entries), common.value())
  common
}

// Adds up arbitrary multiples of the weights. The sum has their common factor, and seldom shares
// much more with any of them.
fn scrambled_sum<T: Outcome>(entries: [Entry<T>]) -> Nat {
  proved require total_weight(entries) > 0
  claim divides(common_factor(entries), result.value())

  proof common_factor_divides_all(entries)
  var sum = Nat.zero(), noise: u64 = 0
  for entry in entries {
    noise = (noise +% 1) *% 0x9e37_79b9_7f4a_7c15
    multiplier = Nat.from_u64(noise >> 32)
    sum = sum.add(entry.weight.mul(multiplier))
  }

  sum
}

// Replaces each entry's outcome, and keeps its weight.
pub fn converted<T: Outcome, U: Outcome, E>(
  entries: [Entry<T>],
  convert: fn(T) -> U fails E,
) -> List<Entry<U>> fails E {
  claim succeeds == always_succeeds(entries, convert)
  claim if fails problem { can_fail_with(entries, convert, problem) }
  claim if succeeds {
    result.size == entries.size and every at, entry in entries {
      result[at].outcome == convert(entry.outcome) and result[at].weight == entry.weight
    }
  }

  claim if succeeds { total_weight(result) == total_weight(entries) }

  entries.map(entry => Entry { outcome: convert(entry.outcome), weight: entry.weight })
}

// Adds up the weights of the outcomes that meet a condition.
pub fn add_up<T: Outcome, E>(entries: [Entry<T>], condition: fn(T) -> Bool fails E) -> Nat fails E {
  claim succeeds == always_succeeds(entries, condition)
  claim if fails problem { can_fail_with(entries, condition, problem) }
  claim if succeeds { result.value() == weight_giving(entries, condition, true) }
  claim if succeeds { result.value() <= total_weight(entries) }

  var sum = Nat.zero()
  for entry in entries {
    if condition(entry.outcome) { sum = sum.add(entry.weight) }
  }

  sum
}

// Returns how many bits the longest weight takes.
pub fn bit_length<T: Outcome>(entries: [Entry<T>]) -> Int {
  var longest = 0
  for entry in entries { longest = max(longest, entry.weight.bit_length()) }
  longest
}

// The claims are written in terms of these definitions, which are never compiled.

pub spec fn total_weight<T: Outcome>(entries: [Entry<T>]) -> Int {
  claim result >= 0

  entries.sum(entry => entry.weight.value())
}

pub spec fn weight_of<T: Outcome>(entries: [Entry<T>], value: T) -> Int {
  claim result >= 0

  entries.sum(entry => if entry.outcome == value { entry.weight.value() } else { 0 })
}

pub spec fn weight_where<T: Outcome>(entries: [Entry<T>], condition: fn(T) -> Bool) -> Int {
  entries.sum(entry => if condition(entry.outcome) { entry.weight.value() } else { 0 })
}

// The weight of the outcomes for which a function, which may fail, returns `value`.
pub spec fn weight_giving<T: Outcome, U: Outcome, E>(
  entries: [Entry<T>],
  call: fn(T) -> U fails E,
  value: U,
) -> Int {
  weight_where(entries, source => call(source) returns value)
}

pub spec fn always_succeeds<T: Outcome, U, E>(
  entries: [Entry<T>],
  call: fn(T) -> U fails E,
) -> Bool {
  every entry in entries { call(entry.outcome) succeeds }
}

pub spec fn can_fail_with<T: Outcome, U, E>(
  entries: [Entry<T>],
  call: fn(T) -> U fails E,
  problem: E,
) -> Bool {
  any entry in entries {
    call(entry.outcome) fails cause and identical(cause, problem)
  }
}

pub spec fn weighted_sum<T: Outcome>(entries: [Entry<T>], score: fn(T) -> Int) -> Int {
  entries.sum(entry => entry.weight.value() * score(entry.outcome))
}

// Whether every entry has some weight, and comes before the next without a tie.
pub spec fn is_merged<T: Outcome>(entries: [Entry<T>]) -> Bool {
  (every entry in entries { entry.weight.value() > 0 }) and every at in 1..entries.size {
    is_strictly_before(entries[at - 1].outcome, entries[at].outcome)
  }
}

// The greatest common divisor of the weights.
pub spec fn common_factor<T: Outcome>(entries: [Entry<T>]) -> Int {
  claim result >= 0

  last = entries.last() else return 0
  gcd_of(last.weight.value(), common_factor(entries[..entries.size - 1]))
}

// Whether two lists differ only in that each weight in the first is `factor` times as large.
pub spec fn is_scaled_up<T: Outcome>(large: [Entry<T>], small: [Entry<T>], factor: Int) -> Bool {
  factor > 0 and large.size == small.size and every at in 0..large.size {
    identical(large[at].outcome, small[at].outcome)
      and large[at].weight.value() == small[at].weight.value() * factor
  }
}
