// Plays large games to their ends, and checks the answers and how long they take.

import big { Nat }
import odds { Distribution, Fraction, MayNeverEnd, TooManyStates }
import ./checks { Wrong, check_in_time }

fn bet(coins: Int, winning: Int, losing: Int) -> Distribution<Int> {
  Distribution.weighted([(coins + 1, winning), (coins - 1, losing)])
}

// The gambler starts with half of the goal.
fn walk(goal: Size) {
  half = goal / 2
  start = Distribution<Int>.certain(half)
  check_in_time("a fair walk to {goal}", () => {
    start.endings(n => n == 0 or n == goal, n => bet(n, 1, 1), goal - 1)
        == Distribution<Int>.uniform([0, goal])
      and start.mean_total(n => n == 0 or n == goal, n => bet(n, 1, 1), _ => 1, goal - 1)
        == Fraction(half * half)
  })

  (nines, tens) = (Nat.from_u64(9).pow(half), Nat.from_u64(10).pow(half))
  check_in_time("a biased walk to {goal}", () => {
    endings = start.endings(n => n == 0 or n == goal, n => bet(n, 9, 10), goal - 1)
    endings.probability(n => n == goal) == Fraction.of_big(nines.to_integer(), nines.add(tens))
  })
}

// The attacker's units, and the defender's.
type Armies = (Int, Int)

fn is_over(armies: Armies) -> Bool { armies.0 == 0 or armies.1 == 0 }

// Some dice, from the highest to the lowest.
fn roll(count: Size) -> Distribution<List<Int>> {
  die = Distribution.uniform([1, 2, 3, 4, 5, 6])
  die.sum_of(count, List<Int>(), (dice, face) => (dice + [face]).sorted().reversed())
}

fn losses_with(attacking: Size, defending: Size) -> Distribution<Armies> {
  roll(attacking).combine(roll(defending), (attack, defense) => {
    var lost = (0, 0)
    for at in 0..min(attack.size, defense.size) {
      if attack[at] > defense[at] { lost.1 += 1 } else { lost.0 += 1 }
    }

    lost
  })
}

// `losses` has the odds of what each side loses, by how many dice they roll.
fn clash(armies: Armies, losses: Map<Armies, Distribution<Armies>>) -> Distribution<Armies> {
  dice = (min(armies.0, 3), min(armies.1, 2))
  losses[dice].map(lost => (armies.0 - lost.0, armies.1 - lost.1))
}

fn fight() {
  var losses = Map<Armies, Distribution<Armies>>()
  for attacking in 1..=3 {
    for defending in 1..=2 {
      losses[(attacking, defending)] = losses_with(attacking, defending)
    }
  }

  skirmish = Distribution.certain((3, 2))
  check_in_time("3 against 2", () => {
    endings = skirmish.endings(is_over, armies => clash(armies, losses), 6)
    endings.probability(armies => armies.1 == 0) == Fraction(6_610_505, 10_077_696)
      and skirmish.mean_total(is_over, armies => clash(armies, losses), _ => 1, 6)
        == Fraction(1_548_859, 839_808)
  })

  battle = Distribution.certain((60, 60))
  var by_hand = battle
  for _ in 0..120 {
    by_hand = by_hand.chain(armies => {
      if is_over(armies) { Distribution.certain(armies) } else { clash(armies, losses) }
    })
  }

  check_in_time("60 against 60", () => {
    endings = battle.endings(is_over, armies => clash(armies, losses), 3600)
    chance = endings.probability(armies => armies.1 == 0)
    endings == by_hand
      and chance.compare(Fraction(7582, 10_000)) > 0
      and chance.compare(Fraction(7583, 10_000)) < 0
  })
}

// New states keep coming at both ends of the ordering.
fn wander() {
  check_in_time("a walk with no walls", () => {
    _ = Distribution.certain(0)
        .endings(_ => false, n => bet(n, 1, 1), 200_000) catch TooManyStates(_) {
      return true
    }

    false
  })
}

// Play starts anywhere, and each state has an ending of its own.
fn scatter() {
  states = List.filled_by(20_000, at => at + 1)
  check_in_time("a wide start", () => {
    endings = Distribution.uniform(states)
      .endings(n => n < 0, n => Distribution.weighted([(-n, 1), (n, n)]), states.size)
    endings == Distribution.uniform(states.map(n => -n))
  })
}

// Each round has a 1% chance of being the last, and there are at most `count`.
fn rounds(name: Str, count: Size, ending: fn(Int) -> Int) {
  (all, longest) = (Nat.from_u64(100).pow(count), Nat.from_u64(99).pow(count))
  exact = Fraction.of_big(all.to_integer().sub(longest.to_integer()).mul_int(100), all)
  check_in_time(name, () => {
    mean = Distribution.certain(0).mean_total(
      n => n < 0 or n >= count,
      n => Distribution.weighted([(ending(n), 1), (n + 1, 99)]),
      _ => 1,
      count,
    )

    mean == exact and mean.as_decimal(4) == "99.9999..."
  })
}

// A monster has from 1 to 20,000 hit points, and each blow takes 1 or 2.
fn monster() {
  start = Distribution.uniform(List.filled_by(20_000, at => at + 1))
  check_in_time("a monster of any strength", () => {
    blows = start.mean_total(n => n <= 0, n => Distribution.uniform([n - 1, n - 2]), _ => 1, 20_000)
    blows.as_decimal(6) == "6667.222225..."
  })
}

// Play forks at every third state, and meets again. The weights cancel, so they mustn't be left to
// grow.
fn forks(count: Size) {
  check_in_time("forks that meet again", () => {
    mean = Distribution.certain(0).mean_total(
      n => n == 3 * count,
      n => if n % 3 == 0 {
        Distribution.weighted([(n + 1, 1), (n + 2, Int.max_value() - n)])
      } else {
        Distribution.certain(n.round_up(3))
      },
      _ => 1,
      3 * count,
    )

    mean == Fraction(2 * count)
  })
}

fn main() {
  walk(1000)
  walk(10_000)

  // A function can only pass on MayNeverEnd for one type of state.
  fight() catch MayNeverEnd(_) { fail Wrong { name: "a fight" } }
  wander()
  scatter()
  rounds("rounds that share an ending", 10_000, _ => -1)
  rounds("rounds that each have an ending", 10_000, n => -n - 1)
  monster()
  forks(40_000)
}
