test "a tally's size follows its outcomes, and not how much was added" {
  one = Nat.from_u64(1)
  var tally = Tally<Int>.new()
  for _ in 0..100 {
    tally.add_scaled(List.filled_by(5, at => Entry { outcome: at, weight: one }), Nat.from_u64(3))
    expect tally.entries.size <= 10
  }

  expect add_up(tally.entries, outcome => outcome == 2) == Nat.from_u64(300)
}
