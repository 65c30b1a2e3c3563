// Plays a rule to its end, by finding each state that can be reached and the move out of it.

import ./fraction { Fraction }
import ./moves { Move }
import ./network
import ./numbering { Numbering }
import ./odds { Distribution, MayNeverEnd, TooManyStates }
import ./outcome { Outcome }
import ./weights { Entry }

pub data Played<T: Outcome> { endings: Distribution<T>, mean_total: Fraction }

pub fn to_end<T: Outcome, E>(
  start: Distribution<T>,
  is_finished: fn(T) -> Bool fails E,
  step: fn(T) -> Distribution<T> fails E,
  score: fn(T) -> Int fails E,
  limit: Int,
) -> Played<T> fails E | TooManyStates | MayNeverEnd<T> {
  var survey = Survey<T> { states: Numbering(), unfinished: [], limit }
  first = survey.move_to(start, 0, is_finished)
  var moves = Map<Int, Move>()
  while survey.unfinished.get(moves.size) is some(number) {
    state = copy survey.states.outcome_of(number)
    moves[number] = survey.move_to(step(state), score(state), is_finished)
  }

  // Stopping at the trapped states too gives the chance of reaching one.
  trapped = network.trapped_states(moves)
  moves.retain((number, _) => not trapped.has(number))
  whole = network.play_out(first, moves)
  total = whole.total()
  if total.is_zero() { panic("play stops somewhere") }
  stops = Distribution.of_entries(whole.weights.map((number, weight) => Entry {
    outcome: number,
    weight,
  })) catch _ {
    panic("play stops somewhere")
  }

  if earliest(trapped.map(number => copy survey.states.outcome_of(number))) is some(state) {
    fail MayNeverEnd { chance: stops.probability(number => trapped.has(number)), state }
  }

  Played {
    endings: stops.map(number => copy survey.states.outcome_of(number)),
    mean_total: Fraction.of_big(whole.score, total),
  }
}

// The states that have been reached so far, and the numbers of the unfinished ones.
type Survey<T: Outcome> { states: Numbering<T>, unfinished: List<Int>, limit: Int }

// Returns a draw from `next` as a move, and notes the states that are new.
fn Survey.move_to<T: Outcome, E>(
  edit self,
  next: Distribution<T>,
  score: Int,
  is_finished: fn(T) -> Bool fails E,
) -> Move fails E | TooManyStates {
  var move = Move { weights: Map(), score: next.total.to_integer().mul_int(score) }
  for entry in next.entries {
    move.add_weight(@reach(entry.outcome, is_finished), entry.weight)
  }

  move
}

// Returns a state's number.
fn Survey.reach<T: Outcome, E>(edit self, state: T, is_finished: fn(T) -> Bool fails E) -> Int
    fails E | TooManyStates {
  if @states.find(state) is some(number) { return number }
  if is_finished(state) { return @states.add(state) }
  if @unfinished.size >= @limit { fail TooManyStates { limit: @limit } }
  number = @states.add(state)
  @unfinished.push(number)
  number
}

fn earliest<T: Outcome>(states: [T]) -> T? {
  var first = try states.first()
  for state in states {
    if state.is_before(first) { first = state }
  }

  first
}
