# odds
This is a Stet package that works out exact odds for anything with finitely many outcomes. A board game designer can use it to balance dice rules, and a genetics tutor to find the chance that a trait is inherited.

You start from a *distribution*, which lists the outcomes that can happen and gives each a whole-number weight. You then add up draws, chain one draw to the next or apply a condition, and ask for a probability or a mean. The weights can be of any size, so every answer is an exact fraction, which is never rounded and never overflows.

## Working out the odds
Add the package with `stet add PATH/TO/THIS/FOLDER games/odds`. This program then asks three questions about dice, and prints the answers that are in its comments:

```stet
import games/odds { Distribution, add_ints }

fn main() {
  die = Distribution.uniform([1, 2, 3, 4, 5, 6])

  // How often do three dice make 15 or more, and what's their mean total when they do?
  three_dice = die.sum_of(3, 0, add_ints)
  Console.print("{three_dice.probability(total => total >= 15)}")  // 5/54
  Console.print("{three_dice.given(total => total >= 15).expectation(total => total)}")  // 63/4

  // How often does a die show 4 or more, if a 1 or a 2 is rolled again once?
  rerolled = die.chain(roll => if roll <= 2 { die } else { Distribution.certain(roll) })
  Console.print("{rerolled.map(roll => roll >= 4)}")  // {false: 1/3, true: 2/3}
}
```

demo/main.stet is a longer program, which balances an attack in a board game and traces a recessive trait.

| Call | What it gives |
|-|-|
| `Distribution.certain(value)` | One outcome, with probability 1. |
| `Distribution.uniform(outcomes)` | The same chance for each item. It fails with `InvalidWeights` if there are none. |
| `Distribution.weighted(pairs)` | Odds from `(outcome, weight)` pairs. It fails with `InvalidWeights` if a weight is negative, or none is positive. `of_entries` takes weights of any size. |
| `map(convert)` | The odds of a function of the outcome. |
| `chain(next)` | The odds after a second draw, from the distribution that `next` chooses. |
| `combine(other, join)` | The odds of a function of two independent draws. |
| `sum_of(count, zero, add)` | The odds of the sum of `count` independent draws. |
| `given(condition)` | The odds once a condition is known to hold. It fails with `Impossible` if it can't. |
| `probability(condition)` | The chance of a condition, as a `Fraction`. |
| `expectation(score)` | The mean of an Int score, as a `Fraction`. |
| `endings(is_finished, step, limit)` | The odds of the state in which play stops, when a rule is played to its end. |
| `mean_total(is_finished, step, score, limit)` | The mean total of an Int score over a whole game, as a `Fraction`. |
| `probabilities()` | Each outcome, in order, with its `Fraction`. `entries` and `total` have the weights. |

If a function that you pass fails, the call fails in the same way. So `add_ints` reports a sum that's too large as `Overflow`, where `(a, b) => a + b` would panic.

A `Fraction` has a `numerator` and a `denominator` of any size, from the `big` library. It has `==` and `compare`, `Fraction(7, 2)` makes one, and `to_ints()` gives both parts or fails with `Overflow`.

## Reading an answer
Give a number of decimal places, from 0 up, to get the text of a fraction as a decimal or a percentage, or of a distribution as percentages. The numbers can be of any size.

```stet
import games/odds { Distribution, Fraction, add_ints }

fn main() {
  Console.print(Fraction(369, 625).as_percentage(2))  // 59.04%
  Console.print(Fraction(19, 32).as_percentage(3))  // 59.375%

  die = Distribution.uniform([1, 2, 3, 4, 5, 6])
  Console.print(die.expectation(roll => roll).as_decimal(1))  // 3.5

  // The number of faulty alleles in a child of two carriers.
  child = Distribution.uniform([0, 1]).sum_of(2, 0, add_ints)
  Console.print(child.as_percentages(0))  // {0: 25%, 1: 50%, 2: 25%}
  Console.print("{child}")  // {0: 1/4, 1: 1/2, 2: 1/4}

  // This chance doesn't fit in two places, so it's marked.
  high = die.probability(roll => roll >= 3)
  Console.print("{high} is {high.as_percentage(2)}")  // 2/3 is 66.66...%

  // An attack misses, or does 3 damage. Optionals have calls of their own.
  attack = Distribution<Int?>.weighted([(none, 2), (3, 1)])
  Console.print(attack.as_listed_percentages(1))  // {none: 66.6...%, some(3): 33.3...%}
  Console.print(attack.as_listed_fractions())  // {none: 2/3, some(3): 1/3}
}
```

Nothing is rounded. A figure has the digits of the exact value, up to the last place that you asked for, and three full stops follow if any later digit isn't zero. So only the impossible reads `0.00%` and only the certain `100.00%`, where six sixes on six dice read `0.00...%`. A negative value always has its minus sign, as in `-0.00...`. A negative number of places panics.

Stet won't print an optional or a list of bytes alone. So for those outcomes, use `as_listed_percentages` in place of `as_percentages`, and `as_listed_fractions` in place of printing. Each outcome then looks as it does in `probabilities()`. Both calls also read a distribution of such distributions. For any other outcome that doesn't print, `map` it to text first.

## Playing a rule to its end
Start from a distribution of states, say which states are finished, and give the odds of the next state from one that isn't. Play stops at the first finished state, and may come back to the others any number of times.

```stet
import games/odds { Distribution, MayNeverEnd, TooManyStates, add_ints }

// In craps a state is the point that the shooter needs, or one of these.
const first_roll = 0
const won = -1
const lost = -2

fn is_finished(state: Int) -> Bool { state == won or state == lost }

fn shoot(state: Int) -> Distribution<Int> {
  Distribution.uniform([1, 2, 3, 4, 5, 6]).sum_of(2, 0, add_ints).map(total => {
    if state != first_roll {
      return if total == state { won } else if total == 7 { lost } else { state }
    }

    match total {
      7 | 11 => won
      2 | 3 | 12 => lost
      else => total
    }
  })
}

fn main() {
  start = Distribution.certain(first_roll)
  endings = start.endings(is_finished, shoot, limit: 7)
  Console.print("{endings.probability(state => state == won)}")  // 244/495
  Console.print("{start.mean_total(is_finished, shoot, _ => 1, limit: 7)}")  // 557/165

  _ = start.endings(is_finished, shoot, limit: 6) catch TooManyStates(refusal) {
    Console.print("{refusal}")  // more than 6 unfinished states can be reached
  }

  // In this game a loser stays at the table forever.
  stuck = Distribution.certain(lost)
  _ = start.endings(
    state => state == won,
    state => if state == lost { stuck } else { shoot(state) },
    limit: 8,
  ) catch MayNeverEnd(refusal) {
    Console.print("{refusal.chance} from {refusal.state}")  // 251/495 from -2
  }
}
```

Each step adds the score of the state that it leaves, on every visit, so a score of 1 gives the mean length of a game. Your step and score are called once for each unfinished state that can be reached, and your condition once for each state that can be. Both calls can fail in two more ways:
- `TooManyStates`, if more distinct unfinished states can be reached than `limit`. That's how a rule with infinitely many states comes back. A negative limit panics.
- `MayNeverEnd`, if a state can be reached from which no finished state can be. It has the exact `chance` of never ending, and the first such `state` in your ordering. It's only reported if nothing else went wrong.

`MayNeverEnd` holds one of your states, so it prints if they do, and one function can't pass it on for two types of state. If a function plays games of two types, `catch MayNeverEnd(refusal)` from one of them.

## Your own outcomes
The built-in integers, `big`'s Integer, Bool, Char, Text, fractions and distributions are outcomes already, and so are optionals, pairs, triples and lists of outcomes. Give any other type an ordering:

```stet
import games/odds { Outcome }

pub type Allele = healthy | faulty

pub Allele is Outcome {
  fn is_before(self, other: Self) -> Bool { Int(self) < Int(other) }
}
```

A type that you didn't declare, such as F64, `Nat`, a Set, an array or a longer tuple, has to go in a record of your own first.

The ordering has to work as `<` does, and is then called *valid*. Only neighboring outcomes are checked, so some mistakes are reported and others aren't:
- If it leaves out a part, as `<` or `<=` on a card's rank does, a call that meets two unequal outcomes or states that tie panics. A NaN ties with every number.
- If it goes in a circle, as "beats" does in rock, paper, scissors, that may go unnoticed.
- So may an ordering that tells equal outcomes apart, as comparing a Set's `keys()` does unless you sort them.

When a mistake goes unnoticed, the probability of any condition is still exact. But an outcome may be listed twice, with a part of its chance each time, and `==` may miss that two distributions have the same odds. In play, a state may count more than once toward the limit, and the endless state that's named may not be the first.

## Speed
Problems of a board game's size take milliseconds. Larger ones slow down mostly because their weights grow long. The times here are rough, and leave out your own functions.

- **Sums.** `combine`, and each draw of `sum_of`, visits every pair of outcomes. Summing 100 dice takes 10 ms and 1,000 take 3 s, since twice as many draws can take eight times as long. A sum that has only a few outcomes can make 100,000 draws in 10 s.
- **Loops of calls.** Each call brings its answer to lowest terms. So a loop of 10,000 calls of `chain` or `combine` can take over a minute, even with two outcomes, and one that's twice as long eight times that. Use `sum_of` where you can.
- **Wide chains.** `chain` holds all of its branches in memory at once, so 4,000 branches of 4,000 outcomes take 750 MB. If the draws are independent, `combine` does the same in 15 MB.
- **Reading.** Reading one fraction is quick. But reading or printing a distribution, or listing its `probabilities()`, reduces each outcome's fraction, however few places you ask for. That takes 45 s for the heads in 10,000 flips of a biased coin, and 7 minutes for 20,000.

The time that `endings` and `mean_total` take depends most on how long a game can last, and on how tangled the ways back to a state are:

| The game | Takes about a second | Is slow |
|-|-|-|
| It's short and never goes back, like a fight between two armies. | 100,000 states | A million take 6 s and 750 MB. |
| It goes along one line, like a race, or keeps coming back to one state. | 20,000 states | 100,000 can take 40 s and 1.4 GB, and twice as many four times as long. |
| It can wander anywhere, but each state leads to only a few others, like snakes and ladders. | 500 to 1,000 states | 1,500 to 2,500 can take 90 s. |
| Each state leads to all the others, as in genetic drift. | 50 states | 100 take a minute. |

`endings` also keeps a long weight for each ending, so a long game with 10,000 endings can take 20 s. Refusing a rule at a limit of a million states takes 3 s and 500 MB.

## What's proved
Stet's prover checks the statements below for every input, within the limits under "Where the proofs stop".

These are about the odds:
- Every distribution's probabilities total exactly one, and each listed outcome can happen. Weights and fractions are in lowest terms, and two fractions compare equal exactly when their values are the same.
- `certain`, `uniform`, `weighted`, `of_entries`, `map`, `chain`, `combine`, `sum_of` and `given` give each outcome its exact probability. `probability`, `probabilities` and `expectation` give the exact fraction.
- If the ordering is valid, or only leaves out a part, as one by a card's rank does, each outcome is listed once, and two distributions compare equal exactly when their odds are the same.
- If the orderings are valid, chaining from or into a certain outcome adds nothing, and the two ways to group a chain give the same distribution whenever both succeed.
- The orderings of the integers, Bool, Char and Text are valid. So are those of optionals, pairs, triples, lists and distributions, if those of their parts are. The ordering of fractions is valid for any three whose comparisons don't run out of memory.

These are about failures, in the calls other than `endings` and `mean_total`:
- Weights are refused exactly when one is negative or none is positive. The failure says which, and has the position of the first negative weight.
- If your function fails on an outcome that can happen, the call fails with one of that function's failures. Otherwise it succeeds, except that `given` fails with `Impossible` if no outcome meets the condition.
- `add_ints` and `to_ints` give the exact answer if it fits, and fail if it doesn't. So `combine` and `sum_of` with `add_ints` fail exactly when a total that can happen doesn't fit in an Int.
- If the orderings are valid, each call in the first table, apart from `endings` and `mean_total`, ends and doesn't panic.

These are about playing a rule to its end:
- The endings, the mean total and the chance of never ending are exact. That is, each agrees with any solution of the game's equations, which say that taking the first step by hand changes nothing.
- `endings` lists only finished states that can be reached.
- You only get an answer if the unfinished states fit in the limit, none of your functions fails on a state that it may see, and a finished state can be reached from wherever play can go.
- You only get `MayNeverEnd` if the states fit and none of your functions fails. The state that it names can be reached, and no finished state can be reached from it. So play that ends with probability one is never refused as endless.
- If the ordering is valid, that state is the first such one, and `TooManyStates` means that more unfinished states than the limit can be reached.
- Any other failure is one of your functions' own, and only comes if one fails on a state that it may see.
- Both calls end, however many states a finite rule has. That doesn't say how soon.

These are about reading an answer:
- `as_decimal` and `as_percentage` give the sign and the true digits of the exact value, up to the last place that you asked for. A figure has no mark exactly when it's the exact value. A better chance never has lower digits than a worse one, and no chance has digits below 0% or above 100%. Both calls end, and don't panic.

The claims about one call are on its function, and the rest are in proved.stet. terms.stet defines the terms of those about the odds, rules.stet of those about play, and figures.stet of those about reading.

### Where the proofs stop
- The proofs are for an arbitrary outcome type, with each of your functions given as an arbitrary finite table of results and failures. That leaves out a rule with infinitely many states, a function that has effects, and a function or an ordering that panics or never returns.
- They leave out a function that passes on `Impossible`, `TooManyStates` or `MayNeverEnd` from a call of its own. That failure looks like the outer call's, but it's about the inner one, and so are its chance and its state.
- They take equal outcomes to be identical. That leaves out a type that holds a float, a Set or a Map, or has its own `equals`.
- They don't rule out running out of memory, or out of stack where `big` multiplies or divides, and they rely on the claims of `big` and std. A negative number of draws or of places, or a negative limit, panics before the call begins.
- Nothing proves that your own ordering is valid. That each outcome comes before the next, without a tie, is checked on every call.

### What's only tested
These statements are tested, but not proved:
- Distributions, fractions and failures print as they're shown here.
- `as_percentages`, `as_listed_percentages` and `as_listed_fractions` put each outcome beside its chance. They're only proved to end without a panic, and only for outcomes that are Ints or optional Ints.
- Large sums, games and figures come in reasonable time. The scripts in test/ time some of each.
- `endings` and `mean_total` don't panic, and the limit stops a rule with infinitely many states.
- Their answers from different starting states obey the first-step rule among themselves, and every finished state that can be reached is listed. Both follow from what's proved, since the true odds solve the game's equations, but the prover doesn't check that they do.
- In play, your functions see only the states that they may, and see each only once.
- An inner call's refusal is passed on unchanged.
- The orderings go the usual way, with none first.
- Regrouping a chain doesn't change whether it fails.
- The calls work for outcomes that hold a float, a Set or a Map or have their own `equals`, and for a function that has an effect. test/awkward_outcomes.sh runs one small program with those, and checks that its author could release it.
- The three programs on this page print what their comments say.

Most of the tests compare the package with a model that counts equally likely tickets, for Ints and for other types of outcome. Those of play compare it with Cramer's rule on generated games, and those of reading with long division.
