// Tests of playing generated rules, against a model and against the laws that play must obey.

import big { Integer, Nat }
import odds { Distribution, Entry, Fraction, MayNeverEnd, TooManyStates }
import random
import ./model { Face, Recipe, lookup }

// A rule on the six faces. At most two are finished, so that play is often long, or trapped.
data Rule { start: Recipe, finished: [Face; 2], steps: [Recipe; 6], scores: [i8; 6] }

fn Rule.is_finished(self, state: Int) -> Bool { @finished.any(face => face == state) }
fn Rule.step(self, state: Int) -> Distribution<Int> { lookup(@steps, state).distribution() }
fn Rule.score(self, state: Int) -> Int { lookup(@scores, state) }

// These two give the package's answers.

fn Rule.endings(self, limit: Int) -> Distribution<Int> {
  @start.distribution().endings(n => @is_finished(n), n => @step(n), limit)
}

fn Rule.mean_total(self, limit: Int) -> Fraction {
  @start.distribution().mean_total(n => @is_finished(n), n => @step(n), n => @score(n), limit)
}

// The model only uses the tickets, and solves its equations by Cramer's rule.

// The states that can be reached from some others, in order.
fn Rule.reached(self, from: [Int]) -> List<Int> {
  var states = Set.of(from)
  for _ in 0..6 {
    for state in states.keys().filter(state => not @is_finished(state)) {
      states.extend(lookup(@steps, state).tickets())
    }
  }

  states.keys().sorted()
}

fn Rule.can_end(self, state: Int) -> Bool { @reached([state]).any(other => @is_finished(other)) }

// The mean of what play gains, if it gains `passing` as it leaves a state, and `stopping` at the
// first state that's finished or can't end.
fn Rule.mean_gain(self, passing: fn(Int) -> Int, stopping: fn(Int) -> Int) -> Fraction {
  first = @start.tickets()
  open = @reached(first).filter(state => not @is_finished(state) and @can_end(state))
  var left = List<List<Int>>(), right = List<Int>()
  for state in open {
    next = lookup(@steps, state).tickets()
    left.push(
      open.map(other => (if other == state { next.size } else { 0 }) - next.count(n => n == other))
    )
    right.push(next.sum(n => passing(state) + if open.has(n) { 0 } else { stopping(n) }))
  }

  whole = determinant(left)
  sum = first.sum(state => {
    column = open.find(state) else return stopping(state) * whole
    var replaced = copy left
    for at, edit row in replaced { row[column] = right[at] }
    determinant(replaced)
  })

  Fraction(sum, whole * first.size)
}

fn determinant(rows: [List<Int>]) -> Int {
  top = rows.first() else return 1
  var sum = 0
  for at, item in top {
    if item == 0 { continue }
    minor = determinant(rows[1..].map(row => row[..at] + row[at + 1..]))
    sum += if at % 2 == 0 { item * minor } else { -item * minor }
  }

  sum
}

fn Rule.chance_of(self, stop: fn(Int) -> Bool) -> Fraction {
  @mean_gain(_ => 0, state => if stop(state) { 1 } else { 0 })
}

fn expect_as_modeled(rule: Rule, limit: Int) {
  reached = rule.reached(rule.start.tickets())
  if reached.count(state => not rule.is_finished(state)) > limit {
    expect rule.endings(limit) fails TooManyStates(_)
    expect rule.mean_total(limit) fails TooManyStates(_)
  } else if reached.first_where(state => not rule.can_end(state)) is some(first) {
    refusal = MayNeverEnd { chance: rule.chance_of(state => not rule.can_end(state)), state: first }
    expect rule.endings(limit) fails MayNeverEnd(given) and given == refusal
    expect rule.mean_total(limit) fails MayNeverEnd(given) and given == refusal
  } else {
    ends = reached.filter(state => rule.is_finished(state))
    expect rule.endings(limit).probabilities()
      == ends.map(end => (end, rule.chance_of(state => state == end)))
    expect rule.mean_total(limit) == rule.mean_gain(state => rule.score(state), _ => 0)
  }
}

test "play's answers and refusals agree with the model, at and just under the limit" (rule: Rule) {
  needed = rule.reached(rule.start.tickets()).count(state => not rule.is_finished(state))
  for limit in max(needed - 1, 0)..=needed { expect_as_modeled(rule, limit) }
}

test "play shows each of a caller's functions just the states that it may see, once each" (
  rule: Rule,
) {
  var asked = List<Int>(), stepped = List<Int>(), scored = List<Int>()
  _ = rule.start.distribution().mean_total(
    n => {
      asked.push(n)
      rule.is_finished(n)
    },
    n => {
      stepped.push(n)
      rule.step(n)
    },
    n => {
      scored.push(n)
      1
    },
    6,
  ) catch MayNeverEnd(_) {}

  reached = rule.reached(rule.start.tickets())
  unfinished = reached.filter(state => not rule.is_finished(state))
  expect asked.sorted() == reached
    and stepped.sorted() == unfinished
    and scored.sorted() == unfinished
}

// These games are larger and more tangled than the model can solve, and have huge weights and
// scores. The negative states are finished, and each other state can go to the one below it.
data Maze { steps: List<Distribution<Int>>, scores: List<Int> }

fn maze_from(seed: u64, size: Size) -> Maze {
  var rng = random.new(seed)
  steps = List.filled_by(size, state => {
    targets = List.filled_by(rng.below(4), _ => rng.below(size + 3) - 3) + [state - 1]
    entries = targets.map(target => {
      Entry {
        outcome: target,
        weight: Nat.from_bytes(rng.bytes(rng.below(10))).add(Nat.from_u64(1)),
      }
    })

    Distribution.of_entries(entries) catch _ { panic("the weights are positive") }
  })

  scores = [Int.min_value(), -1, 0, 0, 6, Int.max_value()]
  Maze { steps, scores: List.filled_by(size, _ => scores[rng.below(scores.size)]) }
}

fn Maze.endings(self, start: Distribution<Int>) -> Distribution<Int> {
  start.endings(n => n < 0, n => @steps[n], @steps.size)
}

fn Maze.mean_total(self, start: Distribution<Int>) -> Fraction {
  start.mean_total(n => n < 0, n => @steps[n], n => @scores[n], @steps.size)
}

fn plus_product(sum: Fraction, a: Fraction, b: Fraction) -> Fraction {
  below = a.denominator.mul(b.denominator)
  added = a.numerator.mul(b.numerator).mul(sum.denominator.to_integer())
  Fraction.of_big(sum.numerator.mul(below.to_integer()).add(added), sum.denominator.mul(below))
}

type MazeSize = Int where 1 <= it <= 16

test "taking the first step by hand changes nothing" (seed: u64, size: MazeSize) {
  maze = maze_from(seed, size)
  state = size - 1
  first = maze.steps[state]
  expect maze.endings(Distribution.certain(state))
    == first.chain(next => maze.endings(Distribution.certain(next)))

  var by_hand = Fraction(maze.scores[state])
  for (next, chance) in first.probabilities() {
    by_hand = plus_product(by_hand, chance, maze.mean_total(Distribution.certain(next)))
  }

  expect maze.mean_total(Distribution.certain(state)) == by_hand
}

test "however small the chance of a trap, it's reported exactly" {
  // Only 300 sixes in a row reach the trap.
  expect Distribution.certain(0).endings(
    n => n < 0,
    n => if n == 300 {
      Distribution.certain(n)
    } else {
      Distribution.weighted([(-1, 5), (n + 1, 1)])
    },
    301,
  ) fails MayNeverEnd { chance, state: 300 }
    and chance == Fraction.of_big(Integer.from_int(1), Nat.from_u64(6).pow(300))
}

test "however small the chance of getting out, play isn't refused" {
  // Only 300 sixes in a row finish, and any other roll starts again.
  mean = Distribution.certain(0)
    .mean_total(n => n == 300, n => Distribution.weighted([(0, 5), (n + 1, 1)]), _ => 1, 300)
  expect mean == Fraction.of_big(Integer.from_int(6).pow(301).sub_int(6), Nat.from_u64(5))
}

test "the trapped state that's named is the first in the ordering, and not the first reached" {
  expect Distribution.certain(9)
      .endings(_ => false, n => Distribution.certain(max(n - 1, 3)), 7) fails MayNeverEnd {
        chance,
        state: 3,
      }
    and chance == Fraction(1)
}
