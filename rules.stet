// What the claims about playing a rule mean. None of this is ever compiled.

part proofs/rules

import ./numbering { are_distinct }
import ./odds { Distribution, Fraction, MayNeverEnd, Outcome }
import ./outcome { is_totally_ordered }
import ./weights { weighted_sum }

// A rule, as a table of the steps from its unfinished states. Any other state is finished.
pub spec data Rule<T: Outcome> { start: Distribution<T>, steps: List<Step<T>> }
pub spec data Step<T: Outcome> { state: T, next: Distribution<T>, score: Int }

// Whether this is the table of a user's rule, as far as play can go, and fits in the limit.
pub spec fn Rule.is_of<T: Outcome, E>(
  self,
  start: Distribution<T>,
  is_finished: fn(T) -> Bool fails E,
  step: fn(T) -> Distribution<T> fails E,
  limit: Int,
) -> Bool {
  @start == start
    and @steps.size <= max(limit, 0)
    and @has_steps_of(is_finished, step)
    and (every taken in @steps { @can_reach(taken.state) })
    and every state: T {
      if @can_reach(state) and not @is_unfinished(state) { is_finished(state) returns true }
    }
}

pub spec fn Rule.has_steps_of<T: Outcome, E>(
  self,
  is_finished: fn(T) -> Bool fails E,
  step: fn(T) -> Distribution<T> fails E,
) -> Bool {
  every taken in @steps {
    is_finished(taken.state) returns false
      and step(taken.state) returns next
      and identical(next, taken.next)
  }
}

pub spec fn Rule.is_scored_by<T: Outcome, E>(self, score: fn(T) -> Int fails E) -> Bool {
  every taken in @steps { score(taken.state) returns points and points == taken.score }
}

// Whether the steps so far already reach more distinct unfinished states than the limit.
pub spec fn Rule.exceeds<T: Outcome, E>(
  self,
  start: Distribution<T>,
  is_finished: fn(T) -> Bool fails E,
  step: fn(T) -> Distribution<T> fails E,
  limit: Int,
) -> Bool {
  @start == start and @has_steps_of(is_finished, step) and any listed: Path<T> {
    listed.states.size > limit
      and are_distinct(listed.states)
      and every state in listed.states { @can_reach(state) and is_finished(state) returns false }
  }
}

// Whether the steps so far reach a state on which one of the user's functions fails.
pub spec fn Rule.meets_failure<T: Outcome, E>(
  self,
  start: Distribution<T>,
  is_finished: fn(T) -> Bool fails E,
  step: fn(T) -> Distribution<T> fails E,
  score: fn(T) -> Int fails E,
) -> Bool {
  @start == start and @has_steps_of(is_finished, step) and any state: T {
    @can_reach(state)
      and ((is_finished(state) fails _)
        or is_finished(state) returns false and ((step(state) fails _) or (score(state) fails _)))
  }
}

pub spec fn Rule.is_unfinished(self, state: T) -> Bool {
  any step in @steps { step.state == state }
}

pub spec fn can_give<T: Outcome>(odds: Distribution<T>, state: T) -> Bool {
  any entry in odds.entries { entry.outcome == state }
}

pub spec fn Rule.can_step(self, from: T, to: T) -> Bool {
  any step in @steps { step.state == from and can_give(step.next, to) }
}

// Some states in a row, with no limit on their number.
pub spec data Path<T: Outcome> { states: List<T> }

pub spec fn Rule.has_path(self, path: Path<T>, from: T, to: T) -> Bool {
  path.states.size > 0
    and path.states[0] == from
    and path.states[path.states.size - 1] == to
    and every at in 1..path.states.size { @can_step(path.states[at - 1], path.states[at]) }
}

// Whether play can go from one state to another, in any number of steps or in none.
pub spec fn Rule.can_lead(self, from: T, to: T) -> Bool {
  opaque

  any path: Path<T> { @has_path(path, from, to) }
}

pub spec fn Rule.can_reach(self, state: T) -> Bool {
  opaque

  any entry in @start.entries { @can_lead(entry.outcome, state) }
}

// Whether no finished state can be reached from this one.
pub spec fn Rule.is_endless(self, state: T) -> Bool {
  opaque

  every other: T {
    if @can_lead(state, other) { @is_unfinished(other) }
  }
}

pub spec fn Rule.always_ends(self) -> Bool {
  opaque

  every state: T { not (@can_reach(state) and @is_endless(state)) }
}

// A fraction for the start and for each state, all over one denominator. A state that isn't listed
// has zero.
pub spec data Guess<T: Outcome> { listed: List<Listed<T>>, of_start: Int, denominator: Int }
pub spec data Listed<T: Outcome> { state: T, numerator: Int }

pub spec fn Guess.of(self, state: T) -> Int {
  opaque

  @listed.sum(listed => if listed.state == state { listed.numerator } else { 0 })
}

pub spec fn Guess.has_mean(self, next: Distribution<T>, numerator: Int) -> Bool {
  weighted_sum(next.entries, state => @of(state)) == numerator * next.total.value()
}

// Whether taking the first step by hand changes nothing in a guess. A point of score adds
// `per_point` to a numerator, so that's zero for a chance.
pub spec fn Rule.is_obeyed_by(self, guess: Guess<T>, per_point: Int) -> Bool {
  guess.denominator > 0 and guess.has_mean(@start, guess.of_start) and every step in @steps {
    guess.has_mean(step.next, guess.of(step.state) - step.score * per_point)
  }
}

// Whether a guess could be the chance of ending in one state.
pub spec fn Rule.fits_ending(self, guess: Guess<T>, ending: T) -> Bool {
  @is_obeyed_by(guess, 0) and every state: T {
    if not @is_unfinished(state) {
      guess.of(state) == if state == ending { guess.denominator } else { 0 }
    }
  }
}

// Whether a guess could be the chance of never ending.
pub spec fn Rule.fits_no_ending(self, guess: Guess<T>) -> Bool {
  @is_obeyed_by(guess, 0) and every state: T {
    if @is_endless(state) {
      guess.of(state) == guess.denominator
    } else {
      @is_unfinished(state) or guess.of(state) == 0
    }
  }
}

// Whether a guess could be the mean total.
pub spec fn Rule.fits_mean_total(self, guess: Guess<T>) -> Bool {
  @is_obeyed_by(guess, guess.denominator)
    and every state: T { @is_unfinished(state) or guess.of(state) == 0 }
}

// The true answers from all the states make a guess that fits. So an answer that agrees with every
// such guess is the true one.

pub spec fn Rule.has_endings(self, endings: Distribution<T>) -> Bool {
  opaque

  (every entry in endings.entries {
    @can_reach(entry.outcome) and not @is_unfinished(entry.outcome)
  })
    and every guess: Guess<T>, ending: T {
      if @fits_ending(guess, ending) {
        endings.has_chance(ending, guess.of_start, guess.denominator)
      }
    }
}

pub spec fn Rule.has_mean_total(self, mean: Fraction) -> Bool {
  opaque

  every guess: Guess<T> {
    if @fits_mean_total(guess) { mean.is_ratio(guess.of_start, guess.denominator) }
  }
}

pub spec fn Rule.has_refusal(self, refusal: MayNeverEnd<T>) -> Bool {
  opaque

  @can_reach(refusal.state)
    and @is_endless(refusal.state)
    and (every state: T {
      if is_totally_ordered<T>() and @can_reach(state) and @is_endless(state) {
        not state.is_before(refusal.state)
      }
    })
    and every guess: Guess<T> {
      if @fits_no_ending(guess) { refusal.chance.is_ratio(guess.of_start, guess.denominator) }
    }
}
