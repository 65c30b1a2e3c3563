import big { Nat }
import odds { Distribution, Entry, Fraction }
import ./model { Recipe, has_odds_of }

test "equal outcomes merge, and weights are put in lowest terms" {
  spinner = Distribution.weighted([(3, 10), (1, 10), (2, 0), (3, 20)])
  expect "{spinner}" == "\{1: 1/4, 3: 3/4}"
  expect spinner == Distribution.uniform([3, 3, 1, 3])
  expect spinner != Distribution.uniform([3, 1])
  expect Distribution.weighted([(5, 12)]) == Distribution.certain(5)
}

test "weights that make no distribution are refused" {
  expect Distribution<Int>.uniform([]) fails :nothing_possible
  expect Distribution<Int>.weighted([]) fails :nothing_possible
  expect Distribution.weighted([(1, 0), (2, 0)]) fails :nothing_possible
  expect Distribution.weighted([(1, 5), (1, -1), (2, -3)]) fails :negative(1)
  expect Distribution<Int>.of_entries([]) fails :nothing_possible
  expect Distribution.of_entries([Entry { outcome: 1, weight: Nat.zero() }]) fails :nothing_possible
}

test "a negative weight is reported even if nothing else is possible" {
  expect Distribution.weighted([(1, 0), (2, 0), (3, -1)]) fails :negative(2)
  expect Distribution.weighted([(1, Int.min_value()), (2, -1)]) fails :negative(0)
}

test "weights may add up to more than an Int" {
  most = Int.max_value()
  heavy = Distribution.weighted([(1, most), (1, most), (1, most), (2, 1)])
  expect "{heavy.probability(n => n == 2)}" == "1/27670116110564327422"
}

test "a distribution has the odds of its weights" (recipe: Recipe) {
  expect has_odds_of(recipe.distribution(), recipe.tickets())
  expect has_odds_of(Distribution.uniform(recipe.tickets()), recipe.tickets())
}

test "neither the order nor the scale of the weights matters" (recipe: Recipe, scale: Nat) {
  factor = scale.add(Nat.from_u64(1))
  entries = recipe.pairs().reversed().map(((value, weight)) => {
    Entry { outcome: value, weight: factor.mul(Nat.from_u64(u64(weight))) }
  })

  expect Distribution.of_entries(entries) == recipe.distribution()
}

test "a probability is the share of the tickets" (recipe: Recipe, limit: model.Face) {
  tickets = recipe.tickets()
  share = Fraction(tickets.count(n => n <= limit), tickets.size)
  expect recipe.distribution().probability(n => n <= limit) == share
}
