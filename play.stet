// Plays a rule to its end, by finding each state that can be reached and the move out of it.

part proofs/play

import big { Nat }
import ./fraction { Fraction }
import ./moves { Move, Values, the_start, total_of, worth_of }
import ./network { Region, all_balance, is_target, is_trap, leads }
import ./numbering { Numbering }
import ./odds { Distribution, MayNeverEnd, TooManyStates }
import ./outcome { Outcome, is_totally_ordered }
import ./proofs/mixtures
import ./rules { Guess, Path, Rule, Step, can_give }
import ./weights { Entry, total_weight, weight_of, weighted_sum }

// The states that can be reached, the move from the start, and that from each unfinished state.
pub type Chart<T: Outcome> {
  states: Numbering<T>,
  first: Move,
  moves: Map<Int, Move>,
  pub readonly rule: ProofOnly<Rule<T>>,
}
  claim is_draw(@first, @rule.start, 0, @states.outcomes)
  claim are_steps(@moves, @rule.steps, @states.outcomes)
  claim are_traced(@states.outcomes, @rule)
  claim every step in @rule.steps { @states.outcomes.has(step.state) }

// This makes all the calls of the user's functions, so their failures come before any trap is seen.
pub fn explore<T: Outcome, E>(
  start: Distribution<T>,
  is_finished: fn(T) -> Bool fails E,
  step: fn(T) -> Distribution<T> fails E,
  score: fn(T) -> Int fails E,
  limit: Int,
) -> Chart<T> fails E | TooManyStates {
  claim if succeeds {
    result.is_complete()
      and result.rule.is_of(start, is_finished, step, limit)
      and result.rule.is_scored_by(score)
  }

  claim if is_totally_ordered<T>() and fails TooManyStates(_) {
    any rule: Rule<T> { rule.exceeds(start, is_finished, step, limit) }
  }

  claim if fails and not (fails TooManyStates(_)) {
    any rule: Rule<T> { rule.meets_failure(start, is_finished, step, score) }
  }

  // Each pass asks which of the new states are finished, and takes the step from one that isn't. So
  // the search stops as soon as it has met too many, however wide the steps are.
  var chart = Chart(start), unfinished = List<Int>(), asked = 0, done = 0
  loop {
    invariant 0 <= done <= unfinished.size <= max(limit, 0),
      0 <= asked <= chart.states.outcomes.size
    invariant chart.rule.start == start, chart.rule.steps.size == done
    invariant are_unfinished(unfinished, chart.states.outcomes[..asked], is_finished)
    invariant every at in 0..done { chart.moves.has(unfinished[at]) }
    invariant chart.rule.has_steps_of(is_finished, step), chart.rule.is_scored_by(score)
    decreases max(limit, 0) - done

    proof traced_states_are_reached(chart.states.outcomes, chart.rule)
    for number in asked..chart.states.outcomes.size {
      invariant done <= unfinished.size <= max(limit, 0)
      invariant are_unfinished(unfinished, chart.states.outcomes[..number], is_finished)
      invariant every at in 0..done { chart.moves.has(unfinished[at]) }

      if is_finished(chart.states.outcome_of(number)) { continue }
      if unfinished.size >= limit {
        spec listed = states_at(unfinished + [number], chart.states.outcomes)
        prove every state in listed.states {
          chart.rule.can_reach(state) and is_finished(state) returns false
        }

        prove if is_totally_ordered<T>() { chart.rule.exceeds(start, is_finished, step, limit) }
        fail TooManyStates { limit }
      }

      unfinished.push(number)
    }

    asked = chart.states.outcomes.size
    number = unfinished.get(done) else break
    state = copy chart.states.outcome_of(number)
    chart.add_step(number, step(state), score(state))
    done += 1
  }

  prove every number, state in chart.states.outcomes {
    chart.moves.has(number) or is_finished(state) returns true
  }

  prove chart.is_complete()
  proof reached_states_are_charted(chart)
  chart
}

fn Chart.new(start: Distribution<T>) -> Chart<T> {
  claim result.rule.start == start, result.rule.steps.is_empty()

  var states = Numbering<T>()
  first = move_to(start, 0, edit states)
  Chart { states, first, moves: Map(), rule: proof_only(Rule<T> { start, steps: [] }) }
}

fn Chart.add_step(edit self, number: Int, next: Distribution<T>, score: Int) {
  proved require 0 <= number < @states.outcomes.size

  spec before = old self
  spec taken = Step<T> { state: before.states.outcomes[number], next, score }
  claim before.states.outcomes.is_prefix_of(@states.outcomes)
  claim every other: Int {
    @moves.has(other) == (other == number or before.moves.has(other))
  }

  claim @rule.start == before.rule.start, identical(@rule.steps, before.rule.steps + [taken])

  @moves[number] = move_to(next, score, edit @states)
  @rule = proof_only(Rule<T> { start: @rule.start, steps: @rule.steps + [taken] })
  proof draws_stay(@first, @rule.start, 0, before.states.outcomes, @states.outcomes)
  proof steps_stay(before.moves, before.rule.steps, taken, before.states.outcomes, @states.outcomes)
  proof traces_stay(before.states.outcomes, before.rule, number, taken, @states.outcomes)
}

// Returns a draw from `next` as a move, and numbers the states that are new.
fn move_to<T: Outcome>(next: Distribution<T>, score: Int, edit states: Numbering<T>) -> Move {
  spec known = old states.outcomes
  claim known.is_prefix_of(states.outcomes), is_draw(result, next, score, states.outcomes)
  claim every at in known.size..states.outcomes.size { can_give(next, states.outcomes[at]) }

  var move = Move { weights: Map(), score: next.total.to_integer().mul_int(score) }
  for at, entry in next.entries {
    invariant known.is_prefix_of(states.outcomes)
    invariant every added in known.size..states.outcomes.size {
      can_give(next, states.outcomes[added])
    }

    invariant has_entries(move, next.entries[..at], score * next.total.value(), states.outcomes)

    spec earlier = move
    spec fewer = states.outcomes
    number = states.number_of(entry.outcome)
    move.add_weight(number, entry.weight)
    proof one_more_entry(earlier, move, next, at, number, score, fewer, states.outcomes)
  }

  move
}

pub fn Chart.endings(self) -> Distribution<T> fails MayNeverEnd<T> {
  claim if @is_complete() and succeeds { @rule.has_endings(result) and @rule.always_ends() }
  claim if @is_complete() and fails refusal { @rule.has_refusal(refusal) }

  @refuse_traps()

  // The answer tells the endings apart, so none can stand in for another.
  whole = @play_to_end(trapped: Set(), stand_ins: Map())
  endings = @odds_of(whole)
  proof if @is_complete() { endings_are_right(self, whole, endings) }
  endings
}

pub fn Chart.mean_total(self) -> Fraction fails MayNeverEnd<T> {
  claim if @is_complete() and succeeds { @rule.has_mean_total(result) and @rule.always_ends() }
  claim if @is_complete() and fails refusal { @rule.has_refusal(refusal) }

  @refuse_traps()
  stand_ins = @stand_ins(trapped: Set())
  whole = @play_to_end(trapped: Set(), stand_ins: stand_ins)
  mean = whole.mean_score()
  proof if @is_complete() { mean_total_is_right(self, stand_ins, whole, mean) }
  mean
}

fn Chart.refuse_traps(self) fails MayNeverEnd<T> {
  claim if @is_complete() and succeeds { @rule.always_ends() }
  claim if @is_complete() and fails refusal { @rule.has_refusal(refusal) }

  trapped = network.trapped_states(@moves)
  proof if @is_complete() { traps_are_endless(self, trapped) }
  state = @earliest(trapped) else return

  // Stopping at the trapped states too gives the chance of reaching one.
  stand_ins = @stand_ins(trapped)
  whole = @play_to_end(trapped, stand_ins)
  refusal = MayNeverEnd { chance: whole.chance_of(trapped), state }
  proof if @is_complete() { refusal_is_true(self, trapped, stand_ins, whole, refusal) }
  fail refusal
}

// Maps each trapped state to the first trapped one, and each finished state to the first finished
// one. A mean total or a chance of never ending doesn't depend on which of them play stops at, and
// this way play keeps two long weights, and not one for each state.
fn Chart.stand_ins(self, trapped: Set<Int>) -> Map<Int, Int> {
  claim @are_alike(result, trapped)

  numbers = List.filled_by(@states.outcomes.size, number => Int(number))
  traps = numbers.filter(number => trapped.has(number))
  endings = numbers.filter(number => not trapped.has(number) and not @moves.has(number))
  var stand_ins = Map<Int, Int>()
  for group in [traps, endings] {
    for number in group { stand_ins[number] = group[0] }
  }

  stand_ins
}

// Returns one move that goes from the start until a state is finished or trapped, and then to that
// state's stand-in if it has one.
fn Chart.play_to_end(self, trapped: Set<Int>, stand_ins: Map<Int, Int>) -> Move {
  proved require @are_alike(stand_ins, trapped)
  claim @is_played_by(result, trapped, stand_ins)

  proof moves_are_steps(self)
  var open = Map<Int, Move>()
  for number, move in @moves {
    invariant every other: Int {
      open.has(other) == (@moves.has(other) and not trapped.has(other) and not _rest.has(other))
    }

    invariant every from: Int, to: Int {
      if leads(open, from, to) { 0 <= to < @states.outcomes.size }
    }

    invariant every values: Values {
      if values.allow(stand_ins) and all_balance(@moves, values) { all_balance(open, values) }
    }

    prove every to: Int { move.weights.has(to) == leads(@moves, number, to) }
    if not trapped.has(number) { open[number] = move.redirected(stand_ins) }
  }

  network.play_out(@first.redirected(stand_ins), open)
}

// Returns the odds of the state that a move goes to.
fn Chart.odds_of(self, move: Move) -> Distribution<T> {
  claim has_odds_of_move(result, move, @states.outcomes)

  var entries = List<Entry<T>>()
  for number, weight in move.weights {
    entries.push(Entry { outcome: @states.outcome_of(number), weight })
  }

  spec listed = entries
  odds = Distribution.of_entries(entries) catch _ { panic("play stops somewhere") }
  proof entries_have_odds_of_move(odds, listed, move, @states.outcomes)
  odds
}

// Returns the one of these states that's first in the ordering.
fn Chart.earliest(self, numbers: Set<Int>) -> T? {
  claim (result is none) == numbers.is_empty()
  claim if result is some(state) { is_earliest(state, numbers, @states.outcomes) }

  var first: T? = none
  for number in numbers {
    invariant (first is none) == every other in numbers { _rest.has(other) }
    invariant if first is some(best) {
      any other in numbers { @states.outcomes.get(other) == best }
    }

    invariant if first is some(best) and is_totally_ordered<T>() {
      every other in numbers {
        _rest.has(other) or @states.outcomes.get(other) is some(seen) and not seen.is_before(best)
      }
    }

    state = @states.outcome_of(number)
    if first is some(best) and not state.is_before(best) { continue }
    first = state
  }

  first
}
