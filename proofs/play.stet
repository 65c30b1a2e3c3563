// How a chart's numbered states and moves stand for the user's rule.

part of play

// Whether `numbers` has the positions of just the unfinished states.
spec fn are_unfinished<T: Outcome, E>(
  numbers: [Int],
  states: [T],
  is_finished: fn(T) -> Bool fails E,
) -> Bool {
  is_rising(numbers)
    and (every number in numbers {
      0 <= number < states.size and is_finished(states[number]) returns false
    })
    and every number, state in states { numbers.has(number) or is_finished(state) returns true }
}

spec fn is_rising(numbers: [Int]) -> Bool {
  every j in 0..numbers.size {
    every i in 0..j { numbers[i] < numbers[j] }
  }
}

spec fn states_at<T: Outcome>(numbers: [Int], states: [T]) -> Path<T> {
  require every number in numbers { 0 <= number < states.size }
  claim result.states.size == numbers.size,
    every at, number in numbers { identical(result.states[at], states[number]) }
  claim if is_rising(numbers) and numbering.are_distinct(states) {
    numbering.are_distinct(result.states)
  }

  Path<T> { states: numbers.map(number => states[number]) }
}

spec fn agree<T: Outcome>(values: Values, guess: Guess<T>, states: [T]) -> Bool {
  every number, state in states { values.at(number) == guess.of(state) }
}

spec fn goes_to<T: Outcome>(move: Move, state: T, states: [T]) -> Bool {
  any target in 0..states.size { states[target] == state and move.weights.has(target) }
}

// Whether a move has just these entries, with numbers in place of their states.
spec fn has_entries<T: Outcome>(move: Move, entries: [Entry<T>], score: Int, states: [T]) -> Bool {
  move.mass() == total_weight(entries)
    and (every target: Int {
      if move.weights.has(target) {
        0 <= target < states.size and any entry in entries { entry.outcome == states[target] }
      }
    })
    and (every entry in entries { goes_to(move, entry.outcome, states) })
    and every values: Values, guess: Guess<T> {
      if agree(values, guess, states) {
        move.worth(values)
          == weighted_sum(entries, state => guess.of(state)) + score * values.per_point
      }
    }
}

spec fn is_draw<T: Outcome>(move: Move, next: Distribution<T>, score: Int, states: [T]) -> Bool {
  opaque

  has_entries(move, next.entries, score * next.total.value(), states)
}

spec fn are_steps<T: Outcome>(moves: Map<Int, Move>, steps: [Step<T>], states: [T]) -> Bool {
  every number, move in moves {
    0 <= number < states.size and any step in steps {
      step.state == states[number] and is_draw(move, step.next, step.score, states)
    }
  }
}

// Whether each state is a starting one, or a step from an earlier one.
spec fn are_traced<T: Outcome>(states: [T], rule: Rule<T>) -> Bool {
  every number, state in states {
    can_give(rule.start, state)
      or any earlier in 0..number { rule.can_step(states[earlier], state) }
  }
}

// Whether each unfinished state has its move, and the rule has only one step for it.
pub spec fn Chart.is_complete(self) -> Bool {
  (every number, state in @states.outcomes { @moves.has(number) == @rule.is_unfinished(state) })
    and every a in @rule.steps, b in @rule.steps {
      if a.state == b.state { identical(a.next, b.next) }
    }
}

proof fn entries_stay<T: Outcome>(
  move: Move,
  entries: [Entry<T>],
  score: Int,
  states: [T],
  more: [T],
) {
  require has_entries(move, entries, score, states), states.is_prefix_of(more)
  claim has_entries(move, entries, score, more)
}

proof fn draws_stay<T: Outcome>(
  move: Move,
  next: Distribution<T>,
  score: Int,
  states: [T],
  more: [T],
) {
  require is_draw(move, next, score, states), states.is_prefix_of(more)
  claim is_draw(move, next, score, more)

  entries_stay(move, next.entries, score * next.total.value(), states, more)
}

proof fn steps_stay<T: Outcome>(
  moves: Map<Int, Move>,
  steps: [Step<T>],
  taken: Step<T>,
  states: [T],
  more: [T],
) {
  require are_steps(moves, steps, states), states.is_prefix_of(more)
  claim are_steps(moves, steps + [taken], more)

  prove every _, move in moves {
    every step in steps {
      if is_draw(move, step.next, step.score, states) { is_draw(move, step.next, step.score, more) }
    }
  } by {
    draws_stay(move, step.next, step.score, states, more)
  }
}

proof fn traces_stay<T: Outcome>(
  states: [T],
  rule: Rule<T>,
  number: Int,
  taken: Step<T>,
  more: [T],
) {
  require are_traced(states, rule), states.is_prefix_of(more)
  require 0 <= number < states.size, taken.state == states[number]
  require every at in states.size..more.size { can_give(taken.next, more[at]) }

  spec longer = Rule<T> { start: rule.start, steps: rule.steps + [taken] }
  claim are_traced(more, longer)
}

proof fn traced_states_are_reached<T: Outcome>(states: [T], rule: Rule<T>) {
  require are_traced(states, rule)
  claim every state in states { rule.can_reach(state) }

  if states.last() is some(last) {
    others = states[..states.size - 1]
    traced_states_are_reached(others, rule)
    rules.starts_are_reached(rule, last)
    prove every other in others {
      if rule.can_step(other, last) { rule.can_reach(last) }
    } by {
      rules.steps_are_reached(rule, other, last)
    }
  }
}

proof fn one_more_entry<T: Outcome>(
  earlier: Move,
  move: Move,
  next: Distribution<T>,
  at: Int,
  number: Int,
  points: Int,
  states: [T],
  more: [T],
) {
  require 0 <= at < next.entries.size, states.is_prefix_of(more)

  spec weight = next.entries[at].weight.value()

  require has_entries(earlier, next.entries[..at], points * next.total.value(), states)
  require 0 <= number < more.size, more[number] == next.entries[at].outcome
  require move.mass() == earlier.mass() + weight
  require every values: Values {
    move.worth(values) == earlier.worth(values) + weight * values.at(number)
  }

  require every other: Int {
    move.weights.has(other) == (other == number or earlier.weights.has(other))
  }

  claim has_entries(move, next.entries[..at + 1], points * next.total.value(), more)

  // The earlier entries keep their targets, and the new one has `number`.
  entries_stay(earlier, next.entries[..at], points * next.total.value(), states, more)

  // No target is lost.
  prove every state: T {
    if goes_to(earlier, state, more) { goes_to(move, state, more) }
  }

  // This names the new entry's target.
  prove goes_to(move, more[number], more)
}

// Whether each state and its stand-in are both trapped, or both finished.
spec fn Chart.are_alike(self, stand_ins: Map<Int, Int>, trapped: Set<Int>) -> Bool {
  every number, stand_in in stand_ins {
    0 <= number < @states.outcomes.size
      and 0 <= stand_in < @states.outcomes.size
      and trapped.has(number) == trapped.has(stand_in)
      and (trapped.has(number) or not @moves.has(number) and not @moves.has(stand_in))
  }
}

// Whether `whole` does what all the moves do, and stops only at finished or trapped states.
spec fn Chart.is_played_by(self, whole: Move, trapped: Set<Int>, stand_ins: Map<Int, Int>) -> Bool {
  @are_alike(stand_ins, trapped)
    and (every target, _ in whole.weights {
      0 <= target < @states.outcomes.size and (trapped.has(target) or not @moves.has(target))
    })
    and every values: Values {
      if values.allow(stand_ins)
          and @first.balances(the_start, values)
          and all_balance(@moves, values) {
        whole.balances(the_start, values)
      }
    }
}

spec fn has_odds_of_move<T: Outcome>(odds: Distribution<T>, move: Move, states: [T]) -> Bool {
  (every entry in odds.entries {
    any target, _ in move.weights {
      0 <= target < states.size and states[target] == entry.outcome
    }
  })
    and every values: Values, ending: T {
      if move.balances(the_start, values)
          and values.per_point == 0
          and values.denominator > 0
          and every target, _ in move.weights {
            0 <= target < states.size
              and values.at(target) == if states[target] == ending { values.denominator } else { 0 }
          } {
        odds.has_chance(ending, values.of_start, values.denominator)
      }
    }
}

spec fn is_earliest<T: Outcome>(state: T, numbers: Set<Int>, states: [T]) -> Bool {
  (any number in numbers { states.get(number) == state }) and every number in numbers {
    if is_totally_ordered<T>() and states.get(number) is some(other) { not other.is_before(state) }
  }
}

spec fn are_entries_of<T: Outcome>(
  entries: [Entry<T>],
  numbered: [MapEntry<Int, Nat>],
  states: [T],
) -> Bool {
  entries.size == numbered.size and every at in 0..entries.size {
    0 <= numbered[at].key < states.size
      and entries[at].outcome == states[numbered[at].key]
      and entries[at].weight == numbered[at].value
  }
}

proof fn worth_of_ending<T: Outcome>(
  entries: [Entry<T>],
  numbered: [MapEntry<Int, Nat>],
  states: [T],
  values: Values,
  ending: T,
) {
  require are_entries_of(entries, numbered, states)
  require every entry in numbered {
    values.at(entry.key) == if states[entry.key] == ending { values.denominator } else { 0 }
  }

  claim total_of(numbered) == total_weight(entries)
  claim worth_of(numbered, values) == values.denominator * weight_of(entries, ending)

  if entries.size > 0 {
    worth_of_ending(
      entries[..entries.size - 1],
      numbered[..entries.size - 1],
      states,
      values,
      ending,
    )
  }
}

proof fn entries_have_odds_of_move<T: Outcome>(
  odds: Distribution<T>,
  entries: [Entry<T>],
  move: Move,
  states: [T],
) {
  require are_entries_of(entries, move.weights.entry_list(), states), odds.has_odds_of(entries)
  claim has_odds_of_move(odds, move, states)

  prove every entry in odds.entries {
    any listed in entries { listed.outcome == entry.outcome }
  } by {
    weights.weight_means_listed(odds.entries, entry.outcome)
    weights.weight_means_listed(entries, entry.outcome)
  }

  prove every values: Values, ending: T {
    if move.balances(the_start, values)
        and values.per_point == 0
        and values.denominator > 0
        and every target, _ in move.weights {
          0 <= target < states.size
            and values.at(target) == if states[target] == ending { values.denominator } else { 0 }
        } {
      odds.has_chance(ending, values.of_start, values.denominator)
    }
  } by {
    worth_of_ending(entries, move.weights.entry_list(), states, values, ending)
    mixtures.ratios_are_transitive(
      weight_of(odds.entries, ending),
      odds.total.value(),
      weight_of(entries, ending),
      total_weight(entries),
      values.of_start,
      values.denominator,
    )
  }
}

proof fn moves_are_steps<T: Outcome>(chart: Chart<T>) {
  spec states = chart.states.outcomes
  claim every from: Int, to: Int {
    if leads(chart.moves, from, to) {
      0 <= from < states.size
        and 0 <= to < states.size
        and chart.rule.can_step(states[from], states[to])
    }
  }

  claim every target: Int {
    if is_target(chart.first, chart.moves, target) { 0 <= target < states.size }
  }
}

proof fn steps_are_moves<T: Outcome>(chart: Chart<T>, from: Int, state: T) {
  spec states = chart.states.outcomes

  require chart.is_complete(), 0 <= from < states.size, chart.rule.can_step(states[from], state)

  claim any to in 0..states.size { states[to] == state and leads(chart.moves, from, to) }

  prove chart.moves.has(from)
  if chart.moves.get(from) is some(move) {
    prove every step in chart.rule.steps {
      if step.state == states[from] and is_draw(move, step.next, step.score, states) {
        any to in 0..states.size { states[to] == state and leads(chart.moves, from, to) }
      }
    }
  }
}

proof fn reached_states_are_charted<T: Outcome>(chart: Chart<T>) {
  spec states = chart.states.outcomes

  require chart.is_complete()

  claim every state: T { chart.rule.can_reach(state) == states.has(state) }

  prove every from in 0..states.size {
    every to: T {
      if chart.rule.can_step(states[from], to) { states.has(to) }
    }
  } by {
    steps_are_moves(chart, from, to)
  }

  rules.stays_within(chart.rule, states)

  traced_states_are_reached(states, chart.rule)
}

spec fn Chart.has_traps(self, trapped: Set<Int>) -> Bool {
  (every number in trapped { 0 <= number < @states.outcomes.size })
    and every number, state in @states.outcomes { trapped.has(number) == @rule.is_endless(state) }
}

spec fn endless_numbers<T: Outcome>(states: [T], rule: Rule<T>) -> [Int] {
  claim every number in result {
    0 <= number < states.size and rule.is_endless(states[number])
  }

  claim every number, state in states {
    if rule.is_endless(state) { result.has(number) }
  }

  last = states.last() else return []
  others = endless_numbers(states[..states.size - 1], rule)
  if rule.is_endless(last) { others + [states.size - 1] } else { others }
}

proof fn traps_are_endless<T: Outcome>(chart: Chart<T>, trapped: Set<Int>) {
  require chart.is_complete(), is_trap(chart.moves, trapped.keys())
  require every trap: Region {
    if is_trap(chart.moves, trap.states) {
      every number in trap.states { trapped.has(number) }
    }
  }

  claim chart.has_traps(trapped)
  claim if trapped.is_empty() { chart.rule.always_ends() }

  states = chart.states.outcomes
  trap_is_endless(chart, trapped.keys())
  endless = Region { states: endless_numbers(states, chart.rule) }
  endless_states_are_trap(chart, endless.states)
  prove chart.has_traps(trapped)
  reached_states_are_charted(chart)
  prove every state in states {
    if trapped.is_empty() { not chart.rule.is_endless(state) }
  }
}

proof fn trap_is_endless<T: Outcome>(chart: Chart<T>, trap: [Int]) {
  spec states = chart.states.outcomes

  require chart.is_complete(), is_trap(chart.moves, trap)

  claim every number in trap {
    0 <= number < states.size and chart.rule.is_endless(states[number])
  }

  region = trap.map(number => states[number])
  prove every state in region { chart.rule.is_unfinished(state) }
  prove every number in trap { region.has(states[number]) }
  prove every from in trap {
    every to: T {
      if chart.rule.can_step(states[from], to) { region.has(to) }
    }
  } by {
    steps_are_moves(chart, from, to)
  }

  rules.stays_within(chart.rule, region)
}

proof fn endless_states_are_trap<T: Outcome>(chart: Chart<T>, endless: [Int]) {
  spec states = chart.states.outcomes

  require chart.is_complete()
  require every number in endless {
    0 <= number < states.size and chart.rule.is_endless(states[number])
  }

  require every number, state in states {
    if chart.rule.is_endless(state) { endless.has(number) }
  }

  claim is_trap(chart.moves, endless)

  moves_are_steps(chart)

  prove every from: Int, to: Int {
    if endless.has(from) and leads(chart.moves, from, to) { endless.has(to) }
  } by {
    rules.endless_states_stay_so(chart.rule, states[from], states[to])
  }
}

spec fn by_number<T: Outcome>(guess: Guess<T>, states: [T], per_point: Int) -> Values {
  claim agree(result, guess, states), result.at(the_start) == guess.of_start

  Values {
    of_states: states.map(state => guess.of(state)),
    of_start: guess.of_start,
    denominator: guess.denominator,
    per_point,
  }
}

proof fn draw_balances<T: Outcome>(
  move: Move,
  from: Int,
  next: Distribution<T>,
  points: Int,
  states: [T],
  values: Values,
  guess: Guess<T>,
) {
  require is_draw(move, next, points, states), agree(values, guess, states)
  require guess.has_mean(next, values.at(from) - points * values.per_point)
  claim move.balances(from, values)
}

// A guess that obeys the rule's equations also obeys that of the one move that's left.
proof fn guess_balances<T: Outcome>(
  chart: Chart<T>,
  trapped: Set<Int>,
  stand_ins: Map<Int, Int>,
  whole: Move,
  guess: Guess<T>,
  per_point: Int,
) {
  spec states = chart.states.outcomes

  require chart.is_played_by(whole, trapped, stand_ins), chart.rule.is_obeyed_by(guess, per_point)
  require by_number(guess, states, per_point).allow(stand_ins)

  claim whole.balances(the_start, by_number(guess, states, per_point))

  values = by_number(guess, states, per_point)
  draw_balances(chart.first, the_start, chart.rule.start, 0, states, values, guess)
  prove every number, move in chart.moves {
    every step in chart.rule.steps {
      if step.state == states[number] and is_draw(move, step.next, step.score, states) {
        move.balances(number, values)
      }
    }
  } by {
    draw_balances(move, number, step.next, step.score, states, values, guess)
  }
}

proof fn stops_are_final<T: Outcome>(
  chart: Chart<T>,
  trapped: Set<Int>,
  stand_ins: Map<Int, Int>,
  whole: Move,
) {
  spec states = chart.states.outcomes

  require chart.is_complete(), chart.is_played_by(whole, trapped, stand_ins)

  claim every target, _ in whole.weights {
    0 <= target < states.size
      and chart.rule.can_reach(states[target])
      and (trapped.has(target) or not chart.rule.is_unfinished(states[target]))
  }

  traced_states_are_reached(states, chart.rule)
}

proof fn endings_are_right<T: Outcome>(chart: Chart<T>, whole: Move, endings: Distribution<T>) {
  spec states = chart.states.outcomes

  require chart.is_complete(), chart.is_played_by(whole, Set(), Map())
  require has_odds_of_move(endings, whole, states)

  claim chart.rule.has_endings(endings)

  stops_are_final(chart, Set(), Map(), whole)
  prove every guess: Guess<T>, ending: T {
    if chart.rule.fits_ending(guess, ending) {
      endings.has_chance(ending, guess.of_start, guess.denominator)
    }
  } by {
    guess_balances(chart, Set(), Map(), whole, guess, 0)
    values = by_number(guess, states, 0)
    prove every target, _ in whole.weights {
      values.at(target) == if states[target] == ending { values.denominator } else { 0 }
    }
  }
}

proof fn mean_total_is_right<T: Outcome>(
  chart: Chart<T>,
  stand_ins: Map<Int, Int>,
  whole: Move,
  mean: Fraction,
) {
  require chart.is_complete(), chart.is_played_by(whole, Set(), stand_ins)
  require whole.has_mean_score(mean)
  claim chart.rule.has_mean_total(mean)

  prove every guess: Guess<T> {
    if chart.rule.fits_mean_total(guess) { mean.is_ratio(guess.of_start, guess.denominator) }
  } by {
    guess_balances(chart, Set(), stand_ins, whole, guess, guess.denominator)
    values = by_number(guess, chart.states.outcomes, guess.denominator)
    prove every target, _ in whole.weights { values.at(target) == 0 }
  }
}

proof fn refusal_is_true<T: Outcome>(
  chart: Chart<T>,
  trapped: Set<Int>,
  stand_ins: Map<Int, Int>,
  whole: Move,
  refusal: MayNeverEnd<T>,
) {
  spec states = chart.states.outcomes

  require chart.is_complete(),
    chart.is_played_by(whole, trapped, stand_ins),
    chart.has_traps(trapped)
  require is_earliest(refusal.state, trapped, states), whole.has_chance_of(trapped, refusal.chance)

  claim chart.rule.has_refusal(refusal)

  reached_states_are_charted(chart)
  prove every number, state in states {
    if is_totally_ordered<T>() and chart.rule.is_endless(state) {
      not state.is_before(refusal.state)
    }
  } by {
    prove trapped.has(number) and states.get(number) == state
  }

  prove every guess: Guess<T> {
    if chart.rule.fits_no_ending(guess) {
      refusal.chance.is_ratio(guess.of_start, guess.denominator)
    }
  } by {
    guess_balances(chart, trapped, stand_ins, whole, guess, 0)
    values = by_number(guess, states, 0)
    prove every target, _ in whole.weights {
      values.at(target) == if trapped.has(target) { values.denominator } else { 0 }
    }
  }
}
