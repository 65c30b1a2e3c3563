// Tests of outcomes other than Ints.

import big { Integer }
import odds { Distribution, Fraction, Outcome }
import runtime
import sim
import tasks
import ./model { Face, Recipe, Weight, chained_tickets, die, has_counts_of, lookup }

data Game { start: Recipe, next: [Recipe; 6] }

// Plays a game in which each face stands for a value, and compares each call with the tickets.
fn expect_exact_odds<T: Outcome>(game: Game, values: [T]) {
  tickets = game.start.tickets().map(face => lookup(values, face))
  mapped = game.start.distribution().map(face => lookup(values, face))
  expect has_counts_of(mapped, tickets)
  expect mapped == Distribution.uniform(tickets.reversed())
  expect mapped.chain(value => Distribution.certain(value)) == mapped

  chained = game.start.distribution().chain(face => {
    lookup(game.next, face).distribution().map(last => lookup(values, last))
  })

  faces = chained_tickets(game.start.tickets(), face => lookup(game.next, face).tickets())
  expect has_counts_of(chained, faces.map(face => lookup(values, face)))

  pairs = tickets.flat_map(a => tickets.map(b => (a, b)))
  expect has_counts_of(mapped.combine(mapped, (a, b) => (a, b)), pairs)

  others = tickets.filter(ticket => ticket != values[0])
  if not others.is_empty() {
    expect has_counts_of(mapped.given(value => value != values[0]), others)
  }
}

// The parts have few values, so that outcomes are often equal, or differ only in their last part.
type Flips = List<Bool> where it.size <= 3

test "lists are exact" (game: Game, values: [Flips; 6]) { expect_exact_odds(game, values) }

test "triples are exact" (game: Game, values: [(Bool, Bool, Bool); 6]) {
  expect_exact_odds(game, values)
}

test "optionals are exact" (game: Game, values: [(Bool?, Face)?; 6]) {
  expect_exact_odds(game, values)
}

test "texts are exact" (game: Game, values: [Text; 6]) { expect_exact_odds(game, values) }

test "big integers are exact" (game: Game, faces: [Face; 6]) {
  expect_exact_odds(game, faces.map(face => Integer.from_int(face).shl(100)))
}

test "fractions are exact" (game: Game, parts: [(Face, Weight); 6]) {
  expect_exact_odds(game, parts.map(((above, below)) => Fraction(above, below + 1)))
}

test "distributions are exact as outcomes" (game: Game, coins: [Coin; 6]) {
  expect_exact_odds(game, coins.map(coin => coin.distribution()))
}

test "a pool of dice is the same as sorting every roll" (recipe: Recipe) {
  pools = recipe.distribution().sum_of(2, List<Int>(), with_roll)
  rolls = recipe.tickets().flat_map(a => recipe.tickets().map(b => [min(a, b), max(a, b)].list()))
  expect has_counts_of(pools, rolls)
}

fn with_roll(pool: List<Int>, roll: Int) -> List<Int> { (pool + [roll]).sorted() }

test "the best three of four dice have the well-known odds" {
  pools = die(6).sum_of(4, List<Int>(), with_roll)
  expect pools.entries.size == 126
  expect pools.expectation(pool => pool[1..].sum()) == Fraction(15_869, 1296)
  expect pools.probability(pool => pool[1..].sum() == 18) == Fraction(21, 1296)
}

// Two of these often have the same outcomes, and differ only in their weights.
data Coin { heads: Weight, tails: Weight } where heads + tails > 0

fn Coin.distribution(self) -> Distribution<Bool> {
  Distribution.weighted([(false, Int(@heads)), (true, Int(@tails))]) catch _ {
    panic("a coin has a positive weight")
  }
}

test "of two distributions, one comes first unless their odds are the same" (a: Coin, b: Coin) {
  (left, right) = (a.distribution(), b.distribution())
  if a.heads * b.tails == b.heads * a.tails {
    expect not left.is_before(right) and not right.is_before(left)
  } else {
    expect left.is_before(right) != right.is_before(left)
  }
}

test "the order of distributions never goes in a circle" {
  // There's one for each way to give three outcomes weights from 0 to 2.
  all = List.filled_by(26, at => {
    n = at + 1
    Distribution.weighted([(0, n % 3), (1, n / 3 % 3), (2, n / 9)])
  })

  for a in all {
    for b in all.filter(later => a.is_before(later)) {
      expect all.all(c => not b.is_before(c) or a.is_before(c))
    }
  }
}

// This ordering is wrong, since it goes in a circle.
type Throw = rock | paper | scissors

Throw is Outcome {
  fn is_before(self, other: Self) -> Bool { (Int(self) + 1) % 3 == Int(other) }
}

test "an ordering that goes in a circle is reported, or else leaves probabilities exact" (
  first: Throw,
  more: [Throw],
) {
  sim.allow_panics(1)
  throws = [first].list() + more
  drawn = tasks.isolated(() => Distribution.uniform(throws)) catch tasks.StopReport(_) {
    stop = try runtime.last_stop()
    expect stop.message == "is_before has to put one of any two unequal outcomes first"
    return
  }

  for asked in Throw.all {
    share = Fraction(throws.count(throw => throw == asked), throws.size)
    expect drawn.probability(throw => throw == asked) == share
  }
}
