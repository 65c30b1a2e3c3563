// Tests of the ordering of distributions, and of what a user's faulty ordering does.

import odds { Distribution, Fraction, Outcome }
import runtime
import sim
import tasks
import ./helpers { expect_panic }
import ./model { Coin, Recipe, has_counts_of }

test "of two distributions, one comes first unless their odds are the same" (a: Coin, b: Coin) {
  (left, right) = (a.distribution(), b.distribution())
  if a.heads * b.tails == b.heads * a.tails {
    expect not left.is_before(right) and not right.is_before(left)
  } else {
    expect left.is_before(right) != right.is_before(left)
  }
}

test "the order of distributions never goes in a circle" {
  // There's one for each way to give three outcomes weights from 0 to 2.
  all = List.filled_by(26, at => {
    n = at + 1
    Distribution.weighted([(0, n % 3), (1, n / 3 % 3), (2, n / 9)])
  })

  for a in all {
    for b in all.filter(later => a.is_before(later)) {
      expect all.all(c => not b.is_before(c) or a.is_before(c))
    }
  }
}

fn expect_last_panic_was_a_tie() {
  stop = runtime.last_stop() else panic("the call was stopped")
  expect stop.message == "is_before has to put one of any two unequal outcomes first"
}

fn expect_tie_reported<T: Outcome>(outcomes: [T]) {
  expect_panic(() => Distribution.uniform(outcomes))
  expect_last_panic_was_a_tie()
}

// This ordering is wrong, since it ties cards of one rank.
data Card { rank: Int, suit: Char }

Card is Outcome {
  fn is_before(self, other: Self) -> Bool { @rank < other.rank }
}

test "an ordering that ties unequal outcomes is reported" {
  expect_tie_reported([Card { rank: 7, suit: 'H' }, Card { rank: 7, suit: 'S' }])
}

// This one ties too, by putting each of two tiles before the other.
data Tile { points: Int, letter: Char }

Tile is Outcome {
  fn is_before(self, other: Self) -> Bool { @points <= other.points }
}

test "an ordering that ties by <= is reported" {
  (a, e) = (Tile { points: 1, letter: 'A' }, Tile { points: 1, letter: 'E' })
  expect_tie_reported([a, e, a])
}

// So does this common slip in comparing two fields.
data Score { home: Int, away: Int }

Score is Outcome {
  fn is_before(self, other: Self) -> Bool { @home < other.home or @away < other.away }
}

test "an ordering that goes by either of two fields is reported" {
  (win, loss) = (Score { home: 1, away: 0 }, Score { home: 0, away: 1 })
  expect_tie_reported([win, loss])
}

// This ordering only differs from `<` on equal values, which does no harm.
data Level { number: Int }

Level is Outcome {
  fn is_before(self, other: Self) -> Bool { @number <= other.number }
}

test "an ordering by <= that ties no unequal outcomes is exact" (recipe: Recipe) {
  levels = recipe.tickets().map(number => Level { number })
  expect has_counts_of(Distribution.uniform(levels), levels)
  expect Distribution.uniform(levels) == Distribution.uniform(levels.reversed())
}

// Passes through the states in turn, so that no distribution holds two of them.
fn play_through<T: Outcome>(states: [T]) -> Distribution<T> {
  Distribution.certain(states[0]).endings(
    state => state == states[states.size - 1],
    state => Distribution.certain(states[(states.find(state) else panic("it's listed")) + 1]),
    states.size,
  ) catch _ {
    panic("play ends")
  }
}

fn expect_tie_reported_in_play<T: Outcome>(states: [T]) {
  expect_panic(() => play_through(states))
  expect_last_panic_was_a_tie()
}

test "states that tie are reported, however many steps apart they are" {
  between = List.filled_by(each(0..9), at => (at * 5 % 9 * 2, 'H'))
  states = [(7, 'H')].list() + between + [(7, 'S')]
  if each(true, false) {
    expect_tie_reported_in_play(states.map(((rank, suit)) => Card { rank, suit }))
  } else {
    expect_tie_reported_in_play(states.map(((points, letter)) => Tile { points, letter }))
  }
}

test "an ordering by <= recognizes a state that comes again" {
  levels = Distribution.uniform(List.filled_by(6, number => Level { number }))
  expect levels.endings(level => level.number >= 4, _ => levels, 4)
    == levels.given(level => level.number >= 4)
}

// This ordering is wrong, since it goes in a circle.
type Throw = rock | paper | scissors

Throw is Outcome {
  fn is_before(self, other: Self) -> Bool { (Int(self) + 1) % 3 == Int(other) }
}

test "an ordering that goes in a circle is reported, or else leaves probabilities exact" (
  first: Throw,
  more: [Throw],
) {
  sim.allow_panics(1)
  throws = [first].list() + more
  drawn = tasks.isolated(() => Distribution.uniform(throws)) catch tasks.StopReport(_) {
    expect_last_panic_was_a_tie()
    return
  }

  for asked in Throw.all {
    share = Fraction(throws.count(throw => throw == asked), throws.size)
    expect drawn.probability(throw => throw == asked) == share
  }
}
