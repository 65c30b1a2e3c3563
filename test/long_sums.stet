// Sums many draws that have few outcomes, and checks the odds and how long they take.

import big { Nat }
import odds { Distribution, Fraction }
import ./checks { check_in_time }

fn births(count: Size, expected: Str) {
  birth = Distribution.weighted([(false, 9999), (true, 1)])
  (all, healthy) = (Nat.from_u64(10_000).pow(count), Nat.from_u64(9999).pow(count))
  exact = Fraction.of_big(all.to_integer().sub(healthy.to_integer()), all)
  check_in_time("a mutation in {count} births", () => {
    chance = birth.sum_of(count, false, (a, b) => a or b).probability(is_found => is_found)
    chance == exact and chance.as_percentage(4) == expected
  })
}

fn capped_count(count: Size) {
  event = Distribution.weighted([(0, 997), (1, 3)])
  exact = Fraction.of_big(Nat.from_u64(997).pow(count).to_integer(), Nat.from_u64(1000).pow(count))
  check_in_time("a count that's capped at 5", () => {
    sum = event.sum_of(count, 0, (a, b) => min(a + b, 5))
    sum.entries.size == 6 and sum.probability(n => n == 0) == exact
  })
}

fn main() {
  births(10_000, "63.2138...%")
  births(20_000, "86.4678...%")
  capped_count(10_000)
}
