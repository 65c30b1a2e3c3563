// How the scripts report an answer that's wrong, or that took too long. This has no main, so it
// isn't a script itself.

pub data Wrong { name: Text }
pub data TooSlow { name: Text, taken: Duration, allowance: Duration }

pub fn check(name: Str, is_right: Bool) {
  if not is_right { fail Wrong { name } }
}

// Checks an answer, and how long it takes to get. The usual allowance suits work that takes a
// fraction of a second, so that a slow or busy machine still has time.
pub fn check_in_time<E>(name: Str, allowance: Duration = 5s, is_right: fn() -> Bool fails E) {
  start = Clock.monotonic()
  check(name, is_right())
  taken = Clock.monotonic() - start
  Console.print("{name}: {taken}")
  if taken > allowance { fail TooSlow { name, taken, allowance } }
}
