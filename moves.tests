pub fn move_of(weights: [(Int, u64)], score: Int = 0) -> Move {
  Move {
    weights: Map.of(weights, ((target, weight)) => (target, Nat.from_u64(weight))),
    score: Integer.from_int(score),
  }
}

test "passing through a state shares out its weight, and adds its share of the score" {
  // Half of the time this goes on to 2 or 3, and gains 5/3 more.
  var move = move_of([(1, 1), (2, 1)], -2)
  move.pass_through(1, move_of([(2, 1), (3, 2)], 5))
  expect move == move_of([(2, 4), (3, 2)], -1)
}

test "a move that grew is brought back to lowest terms" {
  var move = move_of([(1, 1), (2, 1)], -2)
  move.pass_through(1, move_of([(2, 3)], -6))
  expect move == move_of([(2, 1)], -2)
}

test "a move that doesn't stop at a state is left alone" {
  var move = move_of([(2, 4), (3, 6)], 2)
  move.pass_through(1, move_of([(2, 1)], 5))
  expect move == move_of([(2, 4), (3, 6)], 2)
}

test "leaving a state gains its score on each try" {
  // A score of 1 for each try, with one chance in four of getting out, makes 4 in all.
  var move = move_of([(0, 3), (1, 1)], 4)
  move.leave(0)
  expect move == move_of([(1, 1)], 4)
}

test "targets that have the same stand-in merge" {
  move = move_of([(1, 1), (2, 2), (3, 4)], 5)
  expect move.redirected(Map.of_pairs([(1, 9), (3, 9)])) == move_of([(9, 5), (2, 2)], 5)
}

test "reducing a move only takes out a factor that its score has too" {
  (score, factor) = each((0, 12), (-24, 12), (8, 4), (-9, 3), (5, 1))
  var move = move_of([(0, 12), (1, 36), (2, 24)], score)
  move.reduce()
  unit = u64(12 / factor)
  expect move == move_of([(0, unit), (1, 3 * unit), (2, 2 * unit)], score / factor)
}
