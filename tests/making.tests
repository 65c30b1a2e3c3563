import big { Nat }
import odds { Distribution, Entry, Fraction, Outcome }
import runtime
import sim
import tasks
import ./model { Recipe, has_odds_of }

test "equal outcomes merge, and weights are put in lowest terms" {
  spinner = Distribution.weighted([(3, 10), (1, 10), (2, 0), (3, 20)])
  expect "{spinner}" == "\{1: 1/4, 3: 3/4}"
  expect spinner == Distribution.uniform([3, 3, 1, 3])
  expect spinner != Distribution.uniform([3, 1])
  expect Distribution.weighted([(5, 12)]) == Distribution.certain(5)
}

test "weights that make no distribution are refused" {
  expect Distribution<Int>.uniform([]) fails :nothing_possible
  expect Distribution<Int>.weighted([]) fails :nothing_possible
  expect Distribution.weighted([(1, 0), (2, 0)]) fails :nothing_possible
  expect Distribution.weighted([(1, 5), (1, -1), (2, -3)]) fails :negative(1)
  expect Distribution<Int>.of_entries([]) fails :nothing_possible
  expect Distribution.of_entries([Entry { outcome: 1, weight: Nat.zero() }]) fails :nothing_possible
}

test "a negative weight is reported even if nothing else is possible" {
  expect Distribution.weighted([(1, 0), (2, 0), (3, -1)]) fails :negative(2)
  expect Distribution.weighted([(1, Int.min_value()), (2, -1)]) fails :negative(0)
}

test "weights may add up to more than an Int" {
  most = Int.max_value()
  heavy = Distribution.weighted([(1, most), (1, most), (1, most), (2, 1)])
  expect "{heavy.probability(n => n == 2)}" == "1/27670116110564327422"
}

test "a distribution has the odds of its weights" (recipe: Recipe) {
  expect has_odds_of(recipe.distribution(), recipe.tickets())
  expect has_odds_of(Distribution.uniform(recipe.tickets()), recipe.tickets())
}

test "neither the order nor the scale of the weights matters" (recipe: Recipe, scale: Nat) {
  factor = scale.add(Nat.from_u64(1))
  entries = recipe.pairs().reversed().map(((value, weight)) => {
    Entry { outcome: value, weight: factor.mul(Nat.from_u64(u64(weight))) }
  })

  expect Distribution.of_entries(entries) == recipe.distribution()
}

test "a probability is the share of the tickets" (recipe: Recipe, limit: model.Face) {
  tickets = recipe.tickets()
  share = Fraction(tickets.count(n => n <= limit), tickets.size)
  expect recipe.distribution().probability(n => n <= limit) == share
}

fn expect_tie_reported<T: Outcome>(outcomes: [T]) {
  sim.allow_panics(1)
  expect tasks.isolated(() => Distribution.uniform(outcomes)) fails tasks.StopReport {
    reason: :panic,
    ..,
  }

  stop = runtime.last_stop() else panic("the call was stopped")
  expect stop.message == "is_before has to put one of any two unequal outcomes first"
}

// This ordering is wrong, since it ties cards of one rank.
data Card { rank: Int, suit: Char }

Card is Outcome {
  fn is_before(self, other: Self) -> Bool { @rank < other.rank }
}

test "an ordering that ties unequal outcomes is reported" {
  expect_tie_reported([Card { rank: 7, suit: 'H' }, Card { rank: 7, suit: 'S' }])
}

// This one ties too, by putting each of two tiles before the other.
data Tile { points: Int, letter: Char }

Tile is Outcome {
  fn is_before(self, other: Self) -> Bool { @points <= other.points }
}

test "an ordering that ties by <= is reported" {
  (a, e) = (Tile { points: 1, letter: 'A' }, Tile { points: 1, letter: 'E' })
  expect_tie_reported([a, e, a])
}

// So does this common slip in comparing two fields.
data Score { home: Int, away: Int }

Score is Outcome {
  fn is_before(self, other: Self) -> Bool { @home < other.home or @away < other.away }
}

test "an ordering that goes by either of two fields is reported" {
  (win, loss) = (Score { home: 1, away: 0 }, Score { home: 0, away: 1 })
  expect_tie_reported([win, loss])
}

// This ordering only differs from `<` on equal values, which does no harm.
data Level { number: Int }

Level is Outcome {
  fn is_before(self, other: Self) -> Bool { @number <= other.number }
}

test "an ordering by <= that ties no unequal outcomes is exact" (recipe: Recipe) {
  levels = recipe.tickets().map(number => Level { number })
  expect model.has_counts_of(Distribution.uniform(levels), levels)
  expect Distribution.uniform(levels) == Distribution.uniform(levels.reversed())
}

// Passes through the states in turn, so that no distribution holds two of them.
fn play_through<T: Outcome>(states: [T]) -> Distribution<T> {
  Distribution.certain(states[0]).endings(
    state => state == states[states.size - 1],
    state => Distribution.certain(states[(states.find(state) else panic("it's listed")) + 1]),
    states.size,
  ) catch _ {
    panic("play ends")
  }
}

fn expect_tie_reported_in_play<T: Outcome>(states: [T]) {
  sim.allow_panics(1)
  expect tasks.isolated(() => play_through(states)) fails tasks.StopReport { reason: :panic, .. }
  stop = runtime.last_stop() else panic("the call was stopped")
  expect stop.message == "is_before has to put one of any two unequal outcomes first"
}

test "states that tie are reported, however many steps apart they are" {
  between = List.filled_by(each(0..9), at => (at * 5 % 9 * 2, 'H'))
  states = [(7, 'H')].list() + between + [(7, 'S')]
  if each(true, false) {
    expect_tie_reported_in_play(states.map(((rank, suit)) => Card { rank, suit }))
  } else {
    expect_tie_reported_in_play(states.map(((points, letter)) => Tile { points, letter }))
  }
}

test "an ordering by <= recognizes a state that comes again" {
  levels = Distribution.uniform(List.filled_by(6, number => Level { number }))
  expect levels.endings(level => level.number >= 4, _ => levels, 4)
    == levels.given(level => level.number >= 4)
}
