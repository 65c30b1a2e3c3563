import ./moves { move_of }

// Goes one down or one up, and scores 1.
fn walk(length: Int) -> Map<Int, Move> {
  Map.of(
    List.filled_by(length - 1, at => at + 1),
    at => (at, move_of([(at - 1, 1), (at + 1, 1)], 2)),
  )
}

test "a walk stops at each end by how near it starts, after the known number of steps" {
  start = each(1, 2, 3, 4, 5, 6)
  expect play_out(move_of([(start, 1)]), walk(7))
    == move_of([(0, u64(7 - start)), (7, u64(start))], 7 * start * (7 - start))
}

test "play can stay in a state" {
  moves = Map.of_pairs([(0, move_of([(0, 2), (1, 1), (2, 2)], 5))])
  expect play_out(move_of([(0, 1)]), moves) == move_of([(1, 1), (2, 2)], 5)
}

test "a state is trapped if all that it leads to are" {
  moves = Map.of_pairs([
    (0, move_of([(1, 1), (2, 1)])),
    (2, move_of([(3, 1)])),
    (3, move_of([(3, 1)])),
    (4, move_of([(0, 1), (3, 1)])),
  ])

  expect trapped_states(moves) == Set.of([2, 3])
  expect trapped_states(walk(7)).is_empty()
}
