// The odds of going from one numbered state to the next, and how to leave out a stop on the way.

import big { Integer, Nat }
import ./divisors { exact_quotient, gcd }
import ./weights { Entry }

// Play goes to each target with a chance of its weight over the total of the weights. The mean
// score that it gains on the way is `score` over that same total.
pub data Move { weights: Map<Int, Nat>, score: Integer }

// Makes a move out of `state` go on until it's somewhere else. The other targets share the chance
// of staying, and the score is spread over less weight, as it's gained on each try.
pub fn Move.leave(edit self, state: Int) { @weights.swap_remove(state) }

pub fn Move.total(self) -> Nat {
  var sum = Nat.zero()
  for _, weight in @weights { sum = sum.add(weight) }
  sum
}

// Wherever this move would stop at `state`, makes it carry on with `onward`.
pub fn Move.pass_through(edit self, state: Int, onward: Move) {
  arriving = @weights.swap_remove(state) else return
  total = onward.total()
  common = gcd(arriving, total)
  if common.is_zero() { panic("a target has some weight") }
  (scale, share) = (exact_quotient(total, common), exact_quotient(arriving, common))

  // A move can have thousands of targets, so the others are only touched if the total has to grow.
  has_to_grow = scale.to_u64() != 1
  if has_to_grow { @multiply(scale) }
  for target, weight in onward.weights { @add_weight(target, share.mul(weight)) }
  @score = @score.add(onward.score.mul(share.to_integer()))
  if has_to_grow { @reduce() }
}

pub fn Move.add_weight(edit self, target: Int, weight: Nat) {
  edit sum = @weights.get_or_insert(target, Nat.zero())
  sum = sum.add(weight)
}

fn Move.multiply(edit self, scale: Nat) {
  for _, edit weight in @weights { weight = weight.mul(scale) }
  @score = @score.mul(scale.to_integer())
}

// Divides the weights and the score by their greatest common divisor.
fn Move.reduce(edit self) {
  var parts = @weights.map((target, weight) => Entry { outcome: target, weight })
  parts.push(Entry { outcome: 0, weight: @score.magnitude })
  if parts.all(part => part.weight.is_zero()) { return }
  common = weights.find_common_factor(parts)
  if common.to_u64() == 1 { return }
  for _, edit weight in @weights { weight = exact_quotient(weight, common) }
  magnitude = exact_quotient(@score.magnitude, common)
  @score = Integer.from_sign_and_magnitude(@score.negative, magnitude)
}
