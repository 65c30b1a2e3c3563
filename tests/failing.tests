import odds { Distribution, Fraction, add_ints }
import sim
import tasks
import ./model { die }

// Returns what a user reads when a call fails.
fn complaint<T, E: Shown>(call: fn() -> T fails E) -> Text {
  _ = call() catch problem { return "{problem}" }
  "the call succeeded"
}

test "each failure says what went wrong" {
  expect complaint(() => Distribution.weighted([(7, 1), (8, 0), (9, -5)]))
    == "the weight at position 2 is negative"
  expect complaint(() => Distribution.weighted([(7, 0)])) == "no outcome has a weight above zero"
  expect complaint(() => Distribution.certain(1).given(n => n > 6))
    == "no possible outcome meets the condition"
  expect complaint(() => add_ints(Int.max_value(), 1)) == "the number doesn't fit in an Int"
}

test "a denominator that isn't positive is the caller's mistake" {
  sim.allow_panics(1)
  denominator = each(0, -1)
  expect tasks.isolated(() => Fraction(1, denominator)) fails tasks.StopReport {
    reason: :panic,
    ..,
  }
}

test "a negative number of draws is the caller's mistake" {
  sim.allow_panics(1)
  count = each(-1, Int.min_value())
  expect tasks.isolated(() => die(6).sum_of(count, 0, add_ints)) fails tasks.StopReport {
    reason: :panic,
    ..,
  }
}
