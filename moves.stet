// The odds of going from one numbered state to the next, and how to leave out a stop on the way.

part proofs/moves

import big { Integer, Nat }
import ./divisors { divides, exact_quotient, gcd }
import ./fraction { Fraction }
import ./weights { Entry }

// Play goes to each target with a chance of its weight over the total of the weights. The mean
// score that it gains on the way is `score` over that same total.
pub data Move { weights: Map<Int, Nat>, score: Integer }

// Makes a move out of `state` go on until it's somewhere else. The other targets share the chance
// of staying, and the score is spread over less weight, as it's gained on each try.
pub fn Move.leave(edit self, state: Int) {
  claim every values: Values {
    @balances(state, values) == (old self).balances(state, values)
  }

  claim every target: Int {
    @weights.has(target) == (target != state and (old @weights).has(target))
  }

  @weights.swap_remove(state)
}

// Returns this move with each target that has a stand-in replaced by it.
pub fn Move.redirected(self, stand_ins: Map<Int, Int>) -> Move {
  claim every values: Values, from: Int {
    if values.allow(stand_ins) and @balances(from, values) { result.balances(from, values) }
  }

  claim every target, _ in result.weights {
    @weights.has(target) or any _, stand_in in stand_ins { stand_in == target }
  }

  var move = Move { weights: Map(), score: @score }
  entries = @weights.entry_list()
  for at, entry in entries {
    invariant move.mass() == total_of(entries[..at])
    invariant every values: Values {
      if values.allow(stand_ins) {
        move.worth(values) == worth_of(entries[..at], values) + @score.value() * values.per_point
      }
    }

    move.add_weight(stand_ins.get(entry.key) else entry.key, entry.value)
  }

  move
}

pub fn Move.total(self) -> Nat {
  claim result.value() == total_of(@weights.entry_list())

  var sum = Nat.zero()
  for _, weight in @weights { sum = sum.add(weight) }
  sum
}

// Returns the chance that this move goes to one of some states.
pub fn Move.chance_of(self, states: Set<Int>) -> Fraction {
  claim @has_chance_of(states, result)

  var sum = Nat.zero()
  for target, weight in @weights {
    if states.has(target) { sum = sum.add(weight) }
  }

  prove sum.value() == @weights.entry_list()
    .sum(entry => if states.has(entry.key) { entry.value.value() } else { 0 })
  proof worth_of_some(@weights.entry_list(), states)

  @per_weight(sum.to_integer())
}

pub fn Move.mean_score(self) -> Fraction {
  claim @has_mean_score(result)

  @per_weight(@score)
}

fn Move.per_weight(self, amount: Integer) -> Fraction {
  claim @mass() > 0, result.is_ratio(amount.value(), @mass())
  claim every values: Values {
    if amount.value() * values.denominator == values.of_start * @mass() {
      result.is_ratio(values.of_start, values.denominator)
    }
  }

  total = @total()
  if total.is_zero() { panic("play stops somewhere") }
  Fraction.of_big(amount, total)
}

// Wherever this move would stop at `state`, makes it carry on with `onward`. If that makes the
// total grow, it reduces the weights.
pub fn Move.pass_through(edit self, state: Int, onward: Move) {
  claim every values: Values, from: Int {
    if (old self).balances(from, values) and onward.balances(state, values) {
      @balances(from, values)
    }
  }

  claim every target: Int {
    @weights.has(target)
      == (target != state and (old @weights).has(target)
        or (old @weights).has(state) and onward.weights.has(target))
  }

  if @pass_through_unreduced(state, onward).to_u64() != 1 { @reduce() }
}

// Passes through a state, and leaves any reducing to the caller. Returns how many times as large
// the total became.
pub fn Move.pass_through_unreduced(edit self, state: Int, onward: Move) -> Nat {
  claim every values: Values, from: Int {
    if onward.balances(state, values) {
      @surplus(from, values) == result.value() * (old self).surplus(from, values)
    }
  }

  claim every target: Int {
    @weights.has(target)
      == (target != state and (old @weights).has(target)
        or (old @weights).has(state) and onward.weights.has(target))
  }

  spec before = self
  arriving = @weights.swap_remove(state) else return Nat.from_u64(1)
  total = onward.total()
  common = gcd(arriving, total)
  if common.is_zero() { panic("a target has some weight") }
  proof divisors.gcd_divides_both(arriving.value(), total.value())
  (scale, share) = (exact_quotient(total, common), exact_quotient(arriving, common))

  // Once it's scaled, the weight that arrives can be split exactly as `onward` is.
  prove scale.value() * arriving.value() == share.value() * total.value()

  // A move can have thousands of targets, so the others are only touched if the total has to grow.
  spec rest = self
  if scale.to_u64() != 1 { @multiply(scale) }
  prove is_scaled(self, rest, scale.value())
  @add_share(onward, share)
  prove every values: Values, from: Int {
    if onward.balances(state, values) {
      @surplus(from, values) == scale.value() * before.surplus(from, values)
    }
  } by {
    prove before.mass() == rest.mass() + arriving.value()
    prove before.worth(values) == rest.worth(values) + arriving.value() * values.at(state)
  }

  scale
}

pub fn Move.add_weight(edit self, target: Int, weight: Nat) {
  claim @mass() == (old self).mass() + weight.value()
  claim every values: Values {
    @worth(values) == (old self).worth(values) + weight.value() * values.at(target)
  }

  claim every other: Int {
    @weights.has(other) == (other == target or (old @weights).has(other))
  }

  claim @score == old @score

  edit sum = @weights.get_or_insert(target, Nat.zero())
  sum = sum.add(weight)
}

pub fn Move.add_share(edit self, other: Move, share: Nat) {
  claim @mass() == (old self).mass() + share.value() * other.mass()
  claim every values: Values {
    @worth(values) == (old self).worth(values) + share.value() * other.worth(values)
  }

  claim every target: Int {
    @weights.has(target) == (other.weights.has(target) or (old @weights).has(target))
  }

  for target, weight in other.weights { @add_weight(target, share.mul(weight)) }
  @score = @score.add(other.score.mul(share.to_integer()))
}

pub fn Move.multiply(edit self, scale: Nat) {
  claim is_scaled(self, old self, scale.value())

  spec before = @weights.entry_list()
  for _, edit weight in @weights { weight = weight.mul(scale) }
  proof sums_scale(@weights.entry_list(), before, scale.value())
  @score = @score.mul(scale.to_integer())
}

// Divides the weights and the score by their greatest common divisor.
pub fn Move.reduce(edit self) {
  claim every values: Values, from: Int {
    if (old self).balances(from, values) { @balances(from, values) }
  }

  claim every target: Int { @weights.has(target) == (old @weights).has(target) }

  entries = @weights.map((target, weight) => Entry { outcome: target, weight })
  if entries.all(entry => entry.weight.is_zero()) { return }
  common = weights.find_common_factor(entries, shared_with: @score.magnitude)
  if common.to_u64() == 1 { return }
  proof weights.shared_factor_divides_all(entries, @score.magnitude.value())
  spec before = self
  @divide(common)
  prove every values: Values, from: Int {
    before.surplus(from, values) == common.value() * @surplus(from, values)
  }
}

fn Move.divide(edit self, common: Nat) {
  proved require divides(common.value(), @score.magnitude.value())
  proved require every _, weight in @weights { divides(common.value(), weight.value()) }
  claim is_scaled(old self, self, common.value())

  spec before = @weights.entry_list()
  for _, edit weight in @weights { weight = exact_quotient(weight, common) }
  proof sums_scale(before, @weights.entry_list(), common.value())
  magnitude = exact_quotient(@score.magnitude, common)
  @score = Integer.from_sign_and_magnitude(@score.negative, magnitude)
}

// The claims are written in terms of these definitions, which are never compiled.

// A fraction for the start and for each numbered state, all over one denominator. A point of
// score adds `per_point` to a numerator, so that's zero where the fractions are chances.
pub spec data Values { of_states: List<Int>, of_start: Int, denominator: Int, per_point: Int }

// The start is given a number that no state has.
pub const the_start = -1

pub spec fn Values.at(self, state: Int) -> Int { @of_states.get(state) else @of_start }

// Whether each state has the same value as its stand-in.
pub spec fn Values.allow(self, stand_ins: Map<Int, Int>) -> Bool {
  every state, stand_in in stand_ins { @at(state) == @at(stand_in) }
}

// Whether the value of `from` is the mean score of this move, plus the mean value of its target.
pub spec fn Move.balances(self, from: Int, values: Values) -> Bool {
  @worth(values) == @mass() * values.at(from)
}

// How far this move is from balancing.
pub spec fn Move.surplus(self, from: Int, values: Values) -> Int {
  @worth(values) - @mass() * values.at(from)
}

// Whether `chance` is the start's value, wherever those states are worth 1 and other targets 0.
pub spec fn Move.has_chance_of(self, states: Set<Int>, chance: Fraction) -> Bool {
  every values: Values {
    if @balances(the_start, values) and values.per_point == 0 and every target, _ in @weights {
      values.at(target) == if states.has(target) { values.denominator } else { 0 }
    } {
      chance.is_ratio(values.of_start, values.denominator)
    }
  }
}

// Whether `mean` is the start's value, wherever the score counts and the targets are worth 0.
pub spec fn Move.has_mean_score(self, mean: Fraction) -> Bool {
  every values: Values {
    if @balances(the_start, values)
        and values.per_point == values.denominator
        and every target, _ in @weights { values.at(target) == 0 } {
      mean.is_ratio(values.of_start, values.denominator)
    }
  }
}

pub spec fn Move.worth(self, values: Values) -> Int {
  worth_of(@weights.entry_list(), values) + @score.value() * values.per_point
}

pub spec fn Move.mass(self) -> Int { total_of(@weights.entry_list()) }

pub spec fn worth_of(entries: [MapEntry<Int, Nat>], values: Values) -> Int {
  entries.sum(entry => entry.value.value() * values.at(entry.key))
}

pub spec fn total_of(entries: [MapEntry<Int, Nat>]) -> Int {
  entries.sum(entry => entry.value.value())
}

spec fn is_scaled(large: Move, small: Move, factor: Int) -> Bool {
  large.mass() == factor * small.mass()
    and (every values: Values { large.worth(values) == factor * small.worth(values) })
    and every target: Int { large.weights.has(target) == small.weights.has(target) }
}
