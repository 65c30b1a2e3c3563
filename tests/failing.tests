// Tests of the package's failures, a caller's mistakes, and the failures of a caller's functions.

import odds { Distribution, Fraction, Impossible, Overflow, add_ints }
import ./helpers { Refused, complaint, expect_panic, unless_barred }
import ./model { Recipe, die, has_odds_of, lookup }

test "each failure says what went wrong" {
  expect complaint(() => Distribution.weighted([(7, 1), (8, 0), (9, -5)]))
    == "the weight at position 2 is negative"
  expect complaint(() => Distribution.weighted([(7, 0)])) == "no outcome has a weight above zero"
  expect complaint(() => Distribution.certain(1).given(n => n > 6))
    == "no possible outcome meets the condition"
  expect complaint(() => add_ints(Int.max_value(), 1)) == "the number doesn't fit in an Int"
  expect complaint(() => die(6).endings(n => n == 6, _ => die(6), 4))
    == "more than 4 unfinished states can be reached"
  expect complaint(() => die(3).endings(n => n == 1, n => Distribution.certain(n), 2))
    == "with chance 2/3 play never ends, as from the state 2"
}

test "a denominator that isn't positive is the caller's mistake" {
  denominator = each(0, -1)
  expect_panic(() => Fraction(1, denominator))
}

test "a negative number of draws is the caller's mistake" {
  count = each(-1, Int.min_value())
  expect_panic(() => die(6).sum_of(count, 0, add_ints))
}

test "a negative number of places is the caller's mistake" {
  places = each(-1, -2, Int.min_value())
  half = Fraction(1, 2)
  expect_panic(() => half.as_decimal(places))
  expect_panic(() => half.as_percentage(places))
  expect_panic(() => die(6).as_percentages(places))
  expect_panic(() => Distribution<Int?>.uniform([none, 3]).as_listed_percentages(places))
}

test "a negative limit on states is the caller's mistake" {
  limit = each(-1, Int.min_value())
  expect_panic(() => die(6).endings(_ => true, die, limit))
  expect_panic(() => die(6).mean_total(_ => true, die, n => n, limit))
}

test "the failure of a caller's function is passed on" {
  expect die(6).map(n => unless_barred(n, 4)) fails Refused { value: 4 }
  expect die(6).chain(n => die(unless_barred(n, 4))) fails Refused { value: 4 }
  expect die(6).given(n => unless_barred(n, 4) > 1) fails Refused { value: 4 }
  expect die(6).expectation(n => unless_barred(n, 4)) fails Refused { value: 4 }
  expect die(6).probability(n => unless_barred(n, 4) > 1) fails Refused { value: 4 }
}

test "a caller's function never sees an outcome that can't happen" {
  never_four = Distribution.weighted([(3, 1), (4, 0)])
  expect never_four.map(n => unless_barred(n, 4)) == Distribution.certain(3)
}

test "a call fails exactly when its function fails on an outcome that can happen" (
  recipe: Recipe,
  barred: model.Face,
) {
  start = recipe.distribution()
  wanted = if recipe.tickets().has(barred) {
    "{Refused { value: barred }}"
  } else {
    "the call succeeded"
  }

  expect complaint(() => start.map(n => unless_barred(n, barred))) == wanted
  expect complaint(() => start.chain(n => Distribution.certain(unless_barred(n, barred)))) == wanted
  expect complaint(() => start.combine(start, (a, _) => unless_barred(a, barred))) == wanted
  expect complaint(() => start.combine(start, (_, b) => unless_barred(b, barred))) == wanted
  expect complaint(() => start.sum_of(2, 0, (sum, n) => sum + unless_barred(n, barred))) == wanted
  expect complaint(() => start.given(n => unless_barred(n, barred) == n)) == wanted
  expect complaint(() => start.probability(n => unless_barred(n, barred) > 0)) == wanted
  expect complaint(() => start.expectation(n => unless_barred(n, barred))) == wanted
}

test "a condition's own failure isn't taken for an impossible condition" {
  expect die(6).given(n => unless_barred(n, 6) > 6) fails Refused { value: 6 }
}

test "an inner condition's refusal is passed on unchanged" {
  // Nothing is higher than a 6.
  expect die(6).given(roll => {
    _ = die(6).given(other => other > roll)
    true
  }) fails Impossible {}
}

// The step of this game is the endings of another, which stays at 51 half of the time.
fn nested_game(inner_limit: Int) -> Distribution<Int> {
  inner = Distribution.uniform([-1, 51])
  Distribution.weighted([(-1, 99), (0, 1)]).endings(
    n => n < 0,
    _ => inner.endings(n => n < 0, n => Distribution.certain(n), inner_limit),
    5,
  )
}

test "an inner game's refusal is passed on unchanged" {
  expect complaint(() => nested_game(1)) == "with chance 1/2 play never ends, as from the state 51"
  expect complaint(() => nested_game(0)) == "more than 0 unfinished states can be reached"
}

test "regrouping a chain doesn't change whether it fails" (
  recipe: Recipe,
  first: [Recipe; 6],
  barred: model.Face,
) {
  start = recipe.distribution()
  left = complaint(() => {
    start
      .chain(a => lookup(first, a).distribution())
      .chain(b => Distribution.certain(unless_barred(b, barred)))
  })

  right = complaint(() => {
    start.chain(
      a => lookup(first, a)
        .distribution()
        .chain(b => Distribution.certain(unless_barred(b, barred)))
    )
  })

  expect left == right
}

test "combining by add_ints is exact, or else reports an overflow" (a: [Int; 2], b: [Int; 2]) {
  left = Distribution.uniform(a)
  right = Distribution.uniform(b)
  sums = a.flat_map(x => b.map(y => i128(x) + i128(y)))
  if sums.all(sum => Int.of(sum) is not none) {
    expect has_odds_of(left.combine(right, add_ints), sums.map(sum => Int(sum)))
  } else {
    expect left.combine(right, add_ints) fails Overflow {}
  }
}
