import odds { Distribution, Fraction, Impossible, Overflow }
import ./model { Recipe, die, has_odds_of, lookup }

test "a condition that can't be met is reported" {
  expect die(6).given(n => n > 6) fails Impossible {}
  expect Distribution.weighted([(1, 1), (2, 0)]).given(n => n == 2) fails Impossible {}
}

test "conditioning is the same as discarding tickets" (recipe: Recipe, keeps: [Bool; 6]) {
  kept = recipe.tickets().filter(face => lookup(keeps, face))
  if kept.is_empty() {
    expect recipe.distribution().given(face => lookup(keeps, face)) fails Impossible {}
  } else {
    expect has_odds_of(recipe.distribution().given(face => lookup(keeps, face)), kept)
  }
}

test "in the Monty Hall game, switching wins two times in three" {
  // The player picks door 1, and the host opens another that doesn't hide the prize.
  games = die(3).chain(prize => {
    Distribution.uniform([2, 3].filter(door => door != prize)).map(opened => (prize, opened))
  })

  seen = games.given(((_, opened)) => opened == 3)
  expect seen.probability(((prize, _)) => prize == 2) == Fraction(2, 3)
}

test "an expectation is the mean over the tickets" (recipe: Recipe, scores: [i32; 6]) {
  tickets = recipe.tickets()
  mean = Fraction(tickets.sum(face => Int(lookup(scores, face))), tickets.size)
  expect recipe.distribution().expectation(face => lookup(scores, face)) == mean
}

test "an expectation is exact for the largest scores" {
  expect die(6).expectation(_ => Int.min_value()) == Fraction(Int.min_value())
  mean = die(2).expectation(n => Int.max_value() - n + 1)
  expect "{mean}" == "18446744073709551613/2"
  expect mean.to_ints() fails Overflow {}
}
