// Tests of outcomes other than Ints.

import big { Integer }
import odds { Distribution, Fraction, Outcome }
import ./model { Coin, Face, Recipe, Weight, chained_tickets, die, has_counts_of, lookup }

data Game { start: Recipe, next: [Recipe; 6] }

// Plays a game in which each face stands for a value, and compares each call with the tickets.
fn expect_exact_odds<T: Outcome>(game: Game, values: [T]) {
  tickets = game.start.tickets().map(face => lookup(values, face))
  mapped = game.start.distribution().map(face => lookup(values, face))
  expect has_counts_of(mapped, tickets)
  expect mapped == Distribution.uniform(tickets.reversed())
  expect mapped.chain(value => Distribution.certain(value)) == mapped

  chained = game.start.distribution().chain(face => {
    lookup(game.next, face).distribution().map(last => lookup(values, last))
  })

  faces = chained_tickets(game.start.tickets(), face => lookup(game.next, face).tickets())
  expect has_counts_of(chained, faces.map(face => lookup(values, face)))

  pairs = tickets.flat_map(a => tickets.map(b => (a, b)))
  expect has_counts_of(mapped.combine(mapped, (a, b) => (a, b)), pairs)

  others = tickets.filter(ticket => ticket != values[0])
  if not others.is_empty() {
    expect has_counts_of(mapped.given(value => value != values[0]), others)
  }
}

// The parts have few values, so that outcomes are often equal, or differ only in their last part.
type Flips = List<Bool> where it.size <= 3

test "lists have exact odds as outcomes" (game: Game, values: [Flips; 6]) {
  expect_exact_odds(game, values)
}

test "triples have exact odds as outcomes" (game: Game, values: [(Bool, Bool, Bool); 6]) {
  expect_exact_odds(game, values)
}

test "optionals have exact odds as outcomes" (game: Game, values: [(Bool?, Face)?; 6]) {
  expect_exact_odds(game, values)
}

test "texts have exact odds as outcomes" (game: Game, values: [Text; 6]) {
  expect_exact_odds(game, values)
}

test "big integers have exact odds as outcomes" (game: Game, faces: [Face; 6]) {
  expect_exact_odds(game, faces.map(face => Integer.from_int(face).shl(100)))
}

test "fractions have exact odds as outcomes" (game: Game, parts: [(Face, Weight); 6]) {
  expect_exact_odds(game, parts.map(((above, below)) => Fraction(above, below + 1)))
}

test "distributions have exact odds as outcomes" (game: Game, coins: [Coin; 6]) {
  expect_exact_odds(game, coins.map(coin => coin.distribution()))
}

test "a pool of dice is the same as sorting every roll" (recipe: Recipe) {
  pools = recipe.distribution().sum_of(2, List<Int>(), with_roll)
  rolls = recipe.tickets().flat_map(a => recipe.tickets().map(b => [min(a, b), max(a, b)].list()))
  expect has_counts_of(pools, rolls)
}

fn with_roll(pool: List<Int>, roll: Int) -> List<Int> { (pool + [roll]).sorted() }

test "the best three of four dice have the well-known odds" {
  pools = die(6).sum_of(4, List<Int>(), with_roll)
  expect pools.entries.size == 126
  expect pools.expectation(pool => pool[1..].sum()) == Fraction(15_869, 1296)
  expect pools.probability(pool => pool[1..].sum() == 18) == Fraction(21, 1296)
}
