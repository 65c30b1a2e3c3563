import big { Integer, Nat }
import odds { Distribution, Fraction, Overflow, add_ints }
import ./model { Face, Recipe, die, has_odds_of, lookup }

type DrawCount = Int where 0 <= it <= 3

test "three dice have the well-known weights" {
  total = die(6).sum_of(3, 0, add_ints)
  counts = [1, 3, 6, 10, 15, 21, 25, 27, 27, 25, 21, 15, 10, 6, 3, 1]
  expect total == Distribution.weighted(List.filled_by(16, at => (at + 3, counts[at])))
}

test "combining is the same as pairing every two tickets" (
  a: Recipe,
  b: Recipe,
  table: [[Face; 6]; 6],
) {
  combined = a.distribution().combine(b.distribution(), (x, y) => Int(lookup(lookup(table, x), y)))
  tickets = a.tickets().flat_map(x => b.tickets().map(y => Int(lookup(lookup(table, x), y))))
  expect has_odds_of(combined, tickets)
}

// A generated table is seldom associative or commutative, and `zero` is seldom its identity.
test "a sum adds from left to right" (
  recipe: Recipe,
  count: DrawCount,
  zero: Face,
  table: [[Face; 6]; 6],
) {
  var tickets: List<Int> = [zero]
  for _ in 0..count {
    tickets = tickets.flat_map(x => recipe.tickets().map(y => Int(lookup(lookup(table, x), y))))
  }

  sum = recipe.distribution().sum_of(count, Int(zero), (x, y) => Int(lookup(lookup(table, x), y)))
  expect has_odds_of(sum, tickets)
}

type LongCount = Int where 0 <= it <= 40

test "a long sum is the same as combining one draw at a time" (
  recipe: Recipe,
  count: LongCount,
  table: [[Face; 6]; 6],
) {
  draw = recipe.distribution()
  var by_hand = Distribution.certain(0)
  for _ in 0..count {
    by_hand = by_hand.combine(draw, (x, y) => Int(lookup(lookup(table, x), y)))
  }

  expect draw.sum_of(count, 0, (x, y) => Int(lookup(lookup(table, x), y))) == by_hand
}

test "a sum can have a type of its own" {
  flips = Distribution<Text>.uniform(["H", "T"]).sum_of(2, "", (so_far, side) => so_far + side)
  expect flips == Distribution<Text>.uniform(["HH", "HT", "TH", "TT"])
}

test "fifty dice are exact, though their total needs 130 bits" {
  total = die(6).sum_of(50, 0, add_ints)
  expect total.total == Nat.from_u64(6).pow(50)
  expect total.probability(n => n == 51) == Fraction.of_big(Integer.from_int(50), total.total)
  expect total.expectation(n => n) == Fraction(175)
}

test "a sum that overflows is reported, and one that just fits isn't" {
  half = Distribution.uniform([0, 1 << 62])
  expect half.sum_of(2, 0, add_ints) fails Overflow {}
  expect half.sum_of(2, -1, add_ints).probability(n => n == Int.max_value()) == Fraction(1, 4)
  expect Distribution.certain(Int.min_value())
    .combine(Distribution.certain(-1), add_ints) fails Overflow {}
}

test "a sum overflows exactly when some series of draws does" (
  faces: [Int; 2],
  count: DrawCount,
  zero: Int,
) {
  var tickets: List<i128> = [zero]
  for _ in 0..count {
    tickets = tickets.flat_map(sum => faces.map(face => sum + face))
  }

  draw = Distribution.uniform(faces)
  if tickets.all(sum => Int.of(sum) is not none) {
    expect has_odds_of(draw.sum_of(count, zero, add_ints), tickets.map(sum => Int(sum)))
  } else {
    expect draw.sum_of(count, zero, add_ints) fails Overflow {}
  }
}
