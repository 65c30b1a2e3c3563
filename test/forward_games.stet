// Plays long generated games that only go forward, and checks the answers against a plain loop, and
// how long they take.

import big { Nat }
import odds { Distribution, Fraction, MayNeverEnd }
import random
import ./checks { check_in_time }

const length = 8000

// A state is how many squares are left to the goal. `strides` has the weights of going one square,
// two and so on, and `quitting` that of stopping with an ending of that state's own.
data Track { strides: List<Int>, quitting: Int }

fn Track.step(self, left: Int) -> Distribution<Int> {
  var pairs: List<(Int, Int)> = [(-left, @quitting)]
  for at, weight in @strides { pairs.push((max(left - at - 1, 0), weight)) }
  Distribution.weighted(pairs)
}

// The mean of what play gains, if it gains `per_step` for each step and `at_goal` at the goal.
fn Track.mean_by_hand(self, start: Distribution<Int>, per_step: u64, at_goal: u64) -> Fraction {
  total = Nat.from_u64(u64(@strides.sum() + @quitting))
  starts = Map.of(start.entries, entry => (entry.outcome, entry.weight))

  // `means` has those of the last few states. They and `sum` are all over `whole`.
  var means = List.filled(@strides.size, Nat.from_u64(at_goal))
  var whole = Nat.from_u64(1), sum = Nat.zero()
  for left in 1..=length {
    whole = whole.mul(total)
    var mean = whole.mul(Nat.from_u64(per_step))
    for at, weight in @strides { mean = mean.add(means[at].mul(Nat.from_u64(u64(weight)))) }
    sum = sum.mul(total)
    if starts.get(left) is some(weight) { sum = sum.add(mean.mul(weight)) }
    means = [mean].list() + means[..means.size - 1].map(earlier => earlier.mul(total))
  }

  Fraction.of_big(sum.to_integer(), whole.mul(start.total))
}

fn Track.play(self, name: Str, start: Distribution<Int>) {
  mean_length = @mean_by_hand(start, 1, 0)
  check_in_time("the mean length {name}", () => {
    start.mean_total(left => left <= 0, left => @step(left), _ => 1, length) == mean_length
  })

  // A first step that scores nothing can spread play out as well as the start can.
  check_in_time("a first step {name}", () => {
    mean = Distribution.certain(length + 1).mean_total(
      left => left <= 0,
      left => if left > length { start } else { @step(left) },
      left => if left > length { 0 } else { 1 },
      length + 1,
    )

    mean == mean_length
  })

  chance_of_goal = @mean_by_hand(start, 0, 1)
  check_in_time("a trap at the goal {name}", () => {
    _ = start.endings(
      left => left < 0,
      left => if left == 0 { Distribution.certain(left) } else { @step(left) },
      length + 1,
    ) catch MayNeverEnd(refusal) {
      return refusal.chance == chance_of_goal
    }

    false
  })
}

fn main() {
  var rng = random.new(1)
  for longest in 1..=4 {
    track = Track {
      strides: List.filled_by(longest, _ => rng.between(1, 20)),
      quitting: rng.between(1, 5),
    }

    track.play("from the far end", Distribution.certain(length))
    starts = List.filled_by(length, at => (at + 1, Int(rng.below(1000))))
    track.play("from anywhere", Distribution.weighted(starts))
  }
}
