// Checks that keeping lowest terms doesn't take far longer than it has to. Each case is timed
// against other work of the same size, so the machine's speed doesn't matter.

import big { Nat }
import odds { Distribution, Entry, Fraction, add_ints }
import random
import ./checks { TooSlow }

// How many times as long as its yardstick a case may take.
const slack = 5

fn time_of<T, E>(work: fn() -> T fails E) -> Duration {
  start = Clock.monotonic()
  _ = work()
  Clock.monotonic() - start
}

// Other programs can slow a run down, so this takes the best of a few.
fn expect_to_keep_up<A, B, E>(name: Str, work: fn() -> A fails E, yardstick: fn() -> B fails E) {
  var taken = time_of(work), needed = time_of(yardstick)
  for _ in 0..4 {
    if taken <= needed * slack { break }
    taken = min(taken, time_of(work))
    needed = min(needed, time_of(yardstick))
  }

  Console.print("{name}: {taken} against {needed}")
  if taken > needed * slack { fail TooSlow { name, taken, allowance: needed * slack } }
}

const days = 1500

fn weather() -> Distribution<Bool> {
  after_sun = Distribution.weighted([(true, 97), (false, 3)])
  after_rain = Distribution.weighted([(true, 10), (false, 91)])
  var is_sunny = Distribution.certain(true)
  for _ in 0..days {
    is_sunny = is_sunny.chain(was_sunny => if was_sunny { after_sun } else { after_rain })
  }

  is_sunny
}

// The same chain over the denominator 100 * 101, with big's own gcd.
fn weather_by_hand() -> (Nat, Nat) {
  var sun = Nat.from_u64(1), rain = Nat.zero()
  for _ in 0..days {
    more_sun = sun.mul(Nat.from_u64(97 * 101)).add(rain.mul(Nat.from_u64(10 * 100)))
    more_rain = sun.mul(Nat.from_u64(3 * 101)).add(rain.mul(Nat.from_u64(91 * 100)))
    common = more_sun.gcd(more_rain)
    sun = more_sun.div_rem(common)?.quotient else panic("a weight is positive")
    rain = more_rain.div_rem(common)?.quotient else panic("a weight is positive")
  }

  (sun, rain)
}

// Each way to reduce two large numbers keeps up with big's gcd, whatever factor they share.
fn reduce_pairs(edit rng: random.Rng) {
  for shared_bytes in [1, 100, 4000] {
    common = Nat.from_bytes(rng.bytes(shared_bytes)).add(Nat.from_u64(1))
    a = Nat.from_bytes(rng.bytes(rng.between(16_000, 20_000))).mul(common)
    b = Nat.from_bytes(rng.bytes(rng.between(16_000, 20_000))).mul(common)
    expect_to_keep_up("a fraction", () => Fraction.of_big(a.to_integer(), b), () => a.gcd(b))

    entries = [Entry { outcome: 0, weight: a }, Entry { outcome: 1, weight: b }].list()
    expect_to_keep_up("two weights", () => Distribution.of_entries(entries), () => a.gcd(b))
  }
}

// The number of heads in many flips of a coin that shows heads with this chance.
fn count_heads(percent: Int) -> Distribution<Int> {
  Distribution.weighted([(0, 100 - percent), (1, percent)]).sum_of(2000, 0, add_ints)
}

// Neighboring weights can share a huge factor though the whole list shares none. Wherever that
// factor runs out, reducing them takes about one gcd and a few passes over their digits.
fn reduce_lists(edit rng: random.Rng) {
  count = 3000
  for valley in [count - 1, count / 2, rng.between(count / 2, count - 1)] {
    base = rng.between(1 << 15, 1 << 16)
    (falling, rising) = (Nat.from_u64(u64(base)), Nat.from_u64(u64(base + 1)))
    entries = List.filled_by(count, at => {
      distance = (at - valley).abs()
      Entry { outcome: at, weight: falling.pow(distance).mul(rising.pow(valley - distance)) }
    })

    expect_to_keep_up(
      "many weights",
      () => Distribution.of_entries(entries),
      () => {
        common = entries[0].weight.gcd(entries[valley].weight)
        entries.map(entry => entry.weight.mul(rising).add(common).div_rem(falling))
      },
    )
  }
}

// An addition on a few sums, which start at 0. `table[sum][face]` is the next one.
data Counter { weights: List<Int>, table: List<List<Int>> }

const draws = 4000

fn Counter.sum(self) -> Distribution<Int> {
  Distribution.weighted(List.filled_by(@weights.size, face => (Int(face), @weights[face])))
    .sum_of(draws, 0, (sum, face) => @table[sum][face])
}

// The same sum, which is only brought to lowest terms at the end.
fn Counter.sum_by_hand(self) -> Distribution<Int> {
  var ways = List.filled_by(@table.size, sum => Nat.from_u64(if sum == 0 { 1 } else { 0 }))
  for _ in 0..draws {
    var next = List.filled(ways.size, Nat.zero())
    for sum, row in @table {
      for face, after in row {
        next[after] = next[after].add(ways[sum].mul(Nat.from_u64(u64(@weights[face]))))
      }
    }

    ways = next
  }

  Distribution.of_entries(List.filled_by(ways.size, sum => Entry {
    outcome: Int(sum),
    weight: ways[sum],
  }))
}

// Whatever the addition and the weights, a long sum takes about as long as its arithmetic does.
fn reduce_sums(edit rng: random.Rng) {
  for size in 2..=7 {
    counter = Counter {
      weights: List.filled_by(3, _ => rng.between(1, 100_000)),
      table: List.filled_by(size, sum => [(sum + 1) % size, sum, rng.below(size)].list()),
    }

    expect_to_keep_up("a long sum", () => counter.sum(), () => counter.sum_by_hand())
  }

  // These weights cancel at each draw, so they mustn't be left to grow.
  die = Distribution.uniform([0, 1, 2, 3, 4, 5])
  expect_to_keep_up(
    "a sum that cancels",
    () => die.sum_of(100_000, 0, (a, b) => (a + b) % 6),
    () => List.filled_by(100_000, _ => die.combine(die, (a, b) => (a + b) % 6).total),
  )
}

fn main() {
  var rng = random.new(1)
  reduce_pairs(edit rng)
  reduce_lists(edit rng)
  reduce_sums(edit rng)
  expect_to_keep_up("a long chain", weather, weather_by_hand)

  // Both sums have a total of 100^2000, but the second starts with a weight of 1.
  expect_to_keep_up("a biased coin", () => count_heads(63), () => count_heads(99))
}
