// Plays long generated games that only go forward, and checks the answers against a plain loop, and
// how long they take.

import big { Nat }
import odds { Distribution, Fraction, MayNeverEnd }
import random

data Wrong { name: Text }
data TooSlow { name: Text, taken: Duration }

// Each of these takes a fraction of a second, so a slow or busy machine still has time.
const allowance = 5s

fn check<E>(name: Str, expected: Fraction, answer: fn() -> Fraction fails E) {
  start = Clock.monotonic()
  if answer() != expected { fail Wrong { name } }
  taken = Clock.monotonic() - start
  Console.print("{name}: {taken}")
  if taken > allowance { fail TooSlow { name, taken } }
}

const length = 8000

// A state is how many squares are left to the goal. `strides` has the weights of going one square,
// two and so on, and `quitting` that of stopping with an ending of that state's own.
data Track { strides: List<Int>, quitting: Int }

fn Track.step(self, left: Int) -> Distribution<Int> {
  var pairs: List<(Int, Int)> = [(-left, @quitting)]
  for at, weight in @strides { pairs.push((max(left - at - 1, 0), weight)) }
  Distribution.weighted(pairs)
}

// The mean of what play gains, if it gains `per_step` for each step and `at_goal` at the goal.
fn Track.mean_by_hand(self, start: Distribution<Int>, per_step: u64, at_goal: u64) -> Fraction {
  total = Nat.from_u64(u64(@strides.sum() + @quitting))
  starts = Map.of(start.entries, entry => (entry.outcome, entry.weight))

  // `means` has those of the last few states. They and `sum` are all over `whole`.
  var means = List.filled(@strides.size, Nat.from_u64(at_goal))
  var whole = Nat.from_u64(1), sum = Nat.zero()
  for left in 1..=length {
    whole = whole.mul(total)
    var mean = whole.mul(Nat.from_u64(per_step))
    for at, weight in @strides { mean = mean.add(means[at].mul(Nat.from_u64(u64(weight)))) }
    sum = sum.mul(total)
    if starts.get(left) is some(weight) { sum = sum.add(mean.mul(weight)) }
    means = [mean].list() + means[..means.size - 1].map(earlier => earlier.mul(total))
  }

  Fraction.of_big(sum.to_integer(), whole.mul(start.total))
}

fn Track.play(self, name: Str, start: Distribution<Int>) {
  check("the mean length {name}", @mean_by_hand(start, 1, 0), () => {
    start.mean_total(left => left <= 0, left => @step(left), _ => 1, length)
  })

  // A first step that scores nothing can spread play out as well as the start can.
  check("a first step {name}", @mean_by_hand(start, 1, 0), () => {
    Distribution.certain(length + 1).mean_total(
      left => left <= 0,
      left => if left > length { start } else { @step(left) },
      left => if left > length { 0 } else { 1 },
      length + 1,
    )
  })

  check("a trap at the goal {name}", @mean_by_hand(start, 0, 1), () => {
    _ = start.endings(
      left => left < 0,
      left => if left == 0 { Distribution.certain(left) } else { @step(left) },
      length + 1,
    ) catch MayNeverEnd(refusal) {
      return refusal.chance
    }

    Fraction(0)
  })
}

fn main() {
  var rng = random.new(1)
  for longest in 1..=4 {
    track = Track {
      strides: List.filled_by(longest, _ => rng.between(1, 20)),
      quitting: rng.between(1, 5),
    }

    track.play("from the far end", Distribution.certain(length))
    starts = List.filled_by(length, at => (at + 1, Int(rng.below(1000))))
    track.play("from anywhere", Distribution.weighted(starts))
  }
}
