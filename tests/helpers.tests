// What the tests use to make a caller's function fail, to read a failure, and to expect a panic.

import sim
import tasks

pub data Refused { value: Int }

pub fn refuse<T>(value: Int) -> T fails Refused { fail Refused { value } }

// Returns the value, unless it's the one that's barred.
pub fn unless_barred(value: Int, barred: Int) -> Int fails Refused {
  if value == barred { refuse(value) } else { value }
}

// Returns what a user reads when a call fails.
pub fn complaint<T, E: Shown>(call: fn() -> T fails E) -> Text {
  _ = call() catch problem { return "{problem}" }
  "the call succeeded"
}

pub fn expect_panic<T: Copy + Owned, E: Copy>(call: concurrent fn() -> T fails E) {
  sim.allow_panics(1)
  expect tasks.isolated(call) fails tasks.StopReport { reason: :panic, .. }
}
