# odds
Exact probability distributions over any type of outcome. Each outcome has a whole-number weight of any size, kept in lowest terms, so the odds are never rounded and never overflow.

Add the package with `stet add PATH/TO/THIS/FOLDER games/odds`, and then:

```stet
import games/odds { Distribution, add_ints }

fn main() {
  die = Distribution.uniform([1, 2, 3, 4, 5, 6])
  three_dice = die.sum_of(3, 0, add_ints)
  Console.print("{three_dice.probability(total => total >= 15)}")  // 5/54
  Console.print("{three_dice.given(total => total >= 15).expectation(total => total)}")  // 63/4

  // Roll again after a 1 or a 2.
  rerolled = die.chain(roll => if roll <= 2 { die } else { Distribution.certain(roll) })
  Console.print("{rerolled.map(roll => roll >= 4)}")  // {false: 1/3, true: 2/3}
}
```

demo/main.stet is a longer program, which balances an attack in a board game and traces a recessive trait.

| Call | What it gives |
|-|-|
| `Distribution.certain(value)` | One outcome, with probability 1. |
| `Distribution.uniform(outcomes)` | The same chance for each item. It fails with `InvalidWeights` if there are none. |
| `Distribution.weighted(pairs)` | Odds from `(outcome, weight)` pairs. It fails with `InvalidWeights` if a weight is negative, or none is positive. `of_entries` takes weights of any size. |
| `map(convert)` | The odds of a function of the outcome. |
| `chain(next)` | The odds after a second draw, from the distribution that `next` chooses. |
| `combine(other, join)` | The odds of a function of two independent draws. |
| `sum_of(count, zero, add)` | The odds of the sum of `count` independent draws. |
| `given(condition)` | The odds once a condition is known to hold. It fails with `Impossible` if it can't. |
| `probability(condition)` | The chance of a condition, as a `Fraction`. |
| `expectation(score)` | The mean of an Int score, as a `Fraction`. |
| `probabilities()` | Each outcome, in order, with its `Fraction`. `entries` and `total` have the weights. |

If a function that you pass fails, the call fails in the same way. So `add_ints` reports a sum that's too large as `Overflow`, where `(a, b) => a + b` would panic.

A `Fraction` has a `numerator` and a `denominator` of any size, from the `big` library. It has `==` and `compare`, `Fraction(7, 2)` makes one, and `to_ints()` gives both parts or fails with `Overflow`.

## Your own outcomes
The built-in integers, `big`'s Integer, Bool, Char, Text, fractions and distributions are outcomes already, and so are optionals, pairs, triples and lists of outcomes. Give any other type an ordering:

```stet
import games/odds { Outcome }

pub type Allele = healthy | faulty

pub Allele is Outcome {
  fn is_before(self, other: Self) -> Bool { Int(self) < Int(other) }
}
```

A type that you didn't declare, such as F64, `Nat`, a Set, an array or a longer tuple, has to go in a record of your own first.

The ordering has to work as `<` does, and is then called *valid*. Only neighboring outcomes are checked, so some mistakes are reported and others aren't:
- If it leaves out a part, as `<` or `<=` on a card's rank does, a call that meets two unequal outcomes that tie panics. A NaN ties with every number.
- If it goes in a circle, as "beats" does in rock, paper, scissors, that may go unnoticed.
- So may an ordering that tells equal outcomes apart, as comparing a Set's `keys()` does unless you sort them.

When a mistake goes unnoticed, the probability of any condition is still exact. But an outcome may be listed twice, with a part of its chance each time, and `==` may miss that two distributions have the same odds.

A distribution of optionals can't be printed, but its `probabilities()` can.

## Speed
`combine`, and each draw of `sum_of`, visits every pair of outcomes. Summing 100 dice takes about 10 ms, and 1,000 dice, whose total weight has 779 digits, about 1.5 s. Weights grow with each draw, so twice as many draws, or a chain that's twice as long, can take eight times as long. 2,000 flips of a 63% coin take about 2.5 s.

`chain` holds all of its branches in memory at once. 4,000 branches of 4,000 outcomes take 750 MB, where `combine` takes under 15 MB, so use that if the draws are independent.

## What's proved
- Every distribution's probabilities total exactly one, each listed outcome can happen, and the weights are in lowest terms. So is every fraction, and two fractions compare equal exactly when their values are the same.
- `certain`, `uniform`, `weighted`, `of_entries`, `map`, `chain`, `combine`, `sum_of` and `given` give each outcome its exact probability. `probability`, `probabilities` and `expectation` give the exact fraction.
- Weights and conditions are refused in just the cases above, and with the right failure. A negative weight's position is that of the first one.
- If your function fails on an outcome that can happen, so does the call, with one of that function's failures. Apart from an impossible condition, the call fails in no other case.
- `add_ints` and `to_ints` give the exact answer if it fits, and fail if it doesn't. So `combine` and `sum_of` with `add_ints` fail exactly when a total that can happen doesn't fit in an Int.
- If the ordering is valid, or only leaves out a part, as one by a card's rank does, each outcome is listed once, and two distributions compare equal exactly when their odds are the same.
- If the orderings are valid, chaining from or into a certain outcome adds nothing, and the two ways to group a chain give the same distribution whenever both succeed.
- If the orderings are valid, each call in the table ends, and doesn't panic.
- The orderings of the integers, Bool, Char and Text are valid. So are those of optionals, pairs, triples, lists and distributions, if those of their parts are. The ordering of fractions is valid for any three whose comparisons don't run out of memory.

The claims about one call are on its function, and the rest are in proved.stet.

### Where the proofs stop
- They're for an arbitrary outcome type, with each of your functions given as an arbitrary table of results and failures. That leaves out a function that has effects, and a function or an ordering that panics or never returns.
- They take equal outcomes to be identical. That leaves out a type that holds a float, a Set or a Map, or has its own `equals`.
- They don't rule out running out of memory, or out of stack where `big` multiplies or divides, and they rely on the claims of `big` and std. A negative number of draws panics before the call begins.
- Nothing proves that your own ordering is valid. That each outcome comes before the next, without a tie, is checked on every call.

### What's only tested
- Printing, and the text of each failure.
- Speed. test/reducing_speed.stet times how long lowest terms take.
- Which way the orderings go, such as that none comes first.
- That regrouping a chain doesn't change whether it fails.
- Outcomes that hold a float, a Set or a Map or have their own `equals`, and a function that has an effect. test/awkward_outcomes.sh runs one small program with those, and checks that its author could release it.

Most of the tests compare the package with a model that counts equally likely tickets, for Ints and for other types of outcome.
