// Tests of playing a rule to its end, on games whose answers are known.

import odds { Distribution, Fraction, MayNeverEnd, Outcome, TooManyStates, add_ints }
import ./helpers { Refused, complaint, refuse }
import ./model { die }

test "rerolling until a 3 or more is the same as being told that it's 3 or more" {
  endings = die(6).endings(roll => roll >= 3, _ => die(6), 2)
  expect "{endings}" == "\{3: 1/4, 4: 1/4, 5: 1/4, 6: 1/4}"
  expect endings == die(6).given(roll => roll >= 3)
}

test "each reroll adds the score of the roll that it replaces" {
  expect die(6).mean_total(roll => roll >= 3, _ => die(6), _ => 1, 2) == Fraction(1, 2)
  expect die(6).mean_total(roll => roll >= 3, _ => die(6), roll => -roll, 2) == Fraction(-3, 4)
}

test "a game's total never overflows" {
  one = Distribution.certain(1)
  highest = one.mean_total(roll => roll >= 3, _ => die(6), _ => Int.max_value(), 2)
  lowest = one.mean_total(roll => roll >= 3, _ => die(6), _ => Int.min_value(), 2)
  expect "{highest} {lowest}" == "27670116110564327421/2 -13835058055282163712"
}

test "play that starts finished takes no step" {
  five = Distribution.certain(5)
  expect five.endings(roll => roll >= 3, refuse, 0) == five
  expect five.mean_total(roll => roll >= 3, refuse, refuse, 0) == Fraction(0)
}

type Craps = first_roll | point(Int) | won | lost

fn Craps.rank(self) -> Int {
  match self {
    :first_roll => 0
    :point(total) => total
    :won => 13
    :lost => 14
  }
}

Craps is Outcome {
  fn is_before(self, other: Self) -> Bool { @rank() < other.rank() }
}

fn is_settled(state: Craps) -> Bool { state is :won | :lost }

fn shoot(state: Craps) -> Distribution<Craps> {
  die(6).sum_of(2, 0, add_ints).map(total => after_roll(state, total))
}

fn after_roll(state: Craps, total: Int) -> Craps {
  if state is :point(point) {
    return if total == point { :won } else if total == 7 { :lost } else { state }
  }

  match total {
    7 | 11 => :won
    2 | 3 | 12 => :lost
    else => :point(total)
  }
}

test "craps is won 244 times in 495" {
  start = Distribution<Craps>.certain(:first_roll)
  expect "{start.endings(is_settled, shoot, 7)}" == "\{won: 244/495, lost: 251/495}"
  expect start.mean_total(is_settled, shoot, _ => 1, 7) == Fraction(557, 165)
  expect start.endings(is_settled, shoot, 6) fails TooManyStates { limit: 6 }
  expect start.mean_total(is_settled, shoot, _ => 1, 6) fails TooManyStates { limit: 6 }
}

// A genotype is its number of `a` alleles, and a pair has the lower one first.
type Pair = (Int, Int)

fn is_fixed(pair: Pair) -> Bool { pair == (0, 0) or pair == (2, 2) }

fn gamete(genotype: Int) -> Distribution<Int> {
  Distribution.weighted([(0, 2 - genotype), (1, genotype)])
}

fn breed(pair: Pair) -> Distribution<Pair> {
  child = gamete(pair.0).combine(gamete(pair.1), add_ints)
  child.combine(child, (a, b) => (min(a, b), max(a, b)))
}

test "inbreeding fixes an allele by how common it is" {
  start = Distribution.certain((0, 1))
  expect start.endings(is_fixed, breed, 4) == Distribution.weighted([((0, 0), 3), ((2, 2), 1)])
  expect start.mean_total(is_fixed, breed, _ => 1, 4) == Fraction(29, 6)
  expect start.mean_total(is_fixed, breed, pair => pair.0 % 2 + pair.1 % 2, 4) == Fraction(6)
}

fn trap(state: Int) -> Distribution<Int> {
  match state {
    0 => Distribution.uniform([0, 1, 2, 3])
    3 => Distribution.certain(4)
    else => Distribution.certain(3)
  }
}

fn broken_trap(state: Int) -> Distribution<Int> {
  if state == 4 { refuse(state) } else { trap(state) }
}

fn avoided_trap(state: Int) -> Distribution<Int> {
  if state == 0 { Distribution.weighted([(0, 1), (1, 1), (2, 0)]) } else { broken_trap(state) }
}

test "a trap is reported with its chance and its first state" {
  expect Distribution.certain(0).endings(n => n == 1, trap, 4) fails MayNeverEnd {
    chance,
    state: 2,
  } and chance == Fraction(2, 3)

  expect Distribution.certain(0).mean_total(n => n == 1, trap, _ => 0, 4) fails MayNeverEnd {
    chance,
    state: 2,
  } and chance == Fraction(2, 3)
}

test "the endings only report a trap if nothing else went wrong" {
  start = Distribution.certain(0)
  expect start.endings(n => n == 1, trap, 3) fails TooManyStates { limit: 3 }
  expect start.endings(n => n == 1, broken_trap, 4) fails Refused { value: 4 }
  expect start.endings(n => n == 1 or n == 4 and refuse(n), trap, 4) fails Refused { value: 4 }
}

test "a mean total only reports a trap if nothing else went wrong, even in its score" {
  start = Distribution.certain(0)
  expect start.mean_total(n => n == 1, trap, _ => 1, 3) fails TooManyStates { limit: 3 }
  expect start.mean_total(n => n == 1, broken_trap, _ => 1, 4) fails Refused { value: 4 }
  expect start.mean_total(
    n => n == 1,
    trap,
    n => if n == 4 { refuse(n) } else { 1 },
    4,
  ) fails Refused { value: 4 }
}

test "a trap that has no chance of being reached isn't reported" {
  expect Distribution.certain(0).endings(n => n == 1, avoided_trap, 4) == Distribution.certain(1)
  expect Distribution.certain(0).mean_total(n => n == 1, avoided_trap, _ => 1, 4) == Fraction(2)
}

fn has_stopped(total: Int) -> Bool { total % 6 != 0 }

fn explode(total: Int) -> Distribution<Int> { die(6).map(roll => total + roll) }

test "an exploding die has too many states" {
  expect Distribution.certain(0)
    .mean_total(has_stopped, explode, _ => 1, 1000) fails TooManyStates { limit: 1000 }
  expect Distribution.certain(0).endings(has_stopped, explode, 1000) fails TooManyStates {
    limit: 1000,
  }
}

test "any Int from zero up is a limit" {
  expect die(2).endings(n => n == 2, _ => die(2), Int.max_value()) == Distribution.certain(2)
}

test "a mean length doesn't depend on whether the endings record the round" {
  is_recorded = each(false, true)
  mean = Distribution.certain(0).mean_total(
    n => n < 0 or n >= 3,
    n => Distribution.weighted([(if is_recorded { -n - 1 } else { -1 }, 1), (n + 1, 99)]),
    _ => 1,
    3,
  )

  expect mean == Fraction(29_701, 10_000)
}

test "a monster with 1 to 3 hit points takes 19/12 blows" {
  expect Distribution.uniform([1, 2, 3])
      .mean_total(n => n <= 0, n => Distribution.uniform([n - 1, n - 2]), _ => 1, 3)
    == Fraction(19, 12)
}

test "states can be optionals, as when an attack is repeated until it hits" {
  attack = Distribution<Int?>.weighted([(none, 52), (2, 7), (3, 14), (4, 7)])
  start = Distribution<Int?>.certain(none)
  expect start.endings(state => state is not none, _ => attack, 1).as_listed_percentages(0)
    == `{some(2): 25%, some(3): 50%, some(4): 25%}`
  expect start.mean_total(state => state is not none, _ => attack, _ => 1, 1).as_decimal(3)
    == "2.857..."
}

fn leaves_the_table(coins: Int) -> Bool { coins == 0 or coins == 4 }

fn bet(coins: Int) -> Distribution<Int> { Distribution.weighted([(coins + 1, 1), (coins - 1, 2)]) }

test "play can have several starts, one of them finished, and ways back" {
  start = Distribution.uniform([0, 1, 2, 3])
  expect "{start.endings(leaves_the_table, bet, 3)}" == `{0: 49/60, 4: 11/60}`

  mean = start.mean_total(leaves_the_table, bet, coins => -coins, 3)
  expect mean == Fraction(-43, 10)
  expect mean.as_decimal(1) == "-4.3" and mean.as_decimal(0) == "-4..."
}

fn two_traps(state: Int) -> Distribution<Int> {
  match state {
    1 => Distribution.uniform([-1, 2, 8])
    2 => Distribution.uniform([-2, 1, 7, 8])
    else => Distribution.certain(state)
  }
}

test "a game with two traps and three endings is refused with the chance of either trap" {
  start = Distribution.uniform([-3, 1, 2])
  expect complaint(() => start.mean_total(n => n < 0, two_traps, _ => 1, 4))
    == "with chance 13/33 play never ends, as from the state 7"
}
