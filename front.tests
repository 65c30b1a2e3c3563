import random
import ./moves { move_of }

// A move to a few of the states just after `state`.
fn forward_move(edit rng: random.Rng, state: Int, reach: Size) -> Move {
  weights = List.filled_by(1 + rng.below(reach), _ => {
    (state + 1 + rng.below(reach), u64(1 + rng.below(9)))
  })

  move_of(weights, rng.below(21) - 10)
}

// This is long enough for the two parts to be joined several times.
test "a front ends as a plain move does that passes through the same states" (seed: u64) {
  var rng = random.new(seed)
  var plain = forward_move(edit rng, -1, 80)
  var front = Front(plain)
  for state in 0..80 {
    onward = forward_move(edit rng, state, 12)
    plain.pass_through(state, onward)
    front.pass_through(state, onward)
  }

  plain.reduce()
  expect front.into_move() == plain
}
