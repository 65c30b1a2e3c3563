# Reviews

## 2027-01-06, at 6e213a3
I found no wrong answer and no undocumented panic. I found two ways in which play takes minutes where seconds would do.

### What I tried
I called the package from a separate project.
- 3,000 random games of up to 18 unfinished states, against exact fractions in Python. They had zero and 63-bit weights, the largest and smallest scores, traps, and limits at and beside the number of states. The endings, mean totals, both refusals and the readings with 0 to 30 places all agreed, and no step or condition saw a state twice in `endings`.
- Printing and reading variants, records, pairs, lists, odd text, fractions and distributions as outcomes, 100,000 outcomes at once, and fractions with up to 169,000 digits (34 ms).
- Orderings by `<=` and in a circle, and a game or a condition inside another.
- About 20 shapes of large game, changing the size or the start alone. The times below are from `stet build`, with up to four runs at once on four cores.

### Bugs
In both, `die` is a six-sided die, and the limit is above the number of states. The answers that came were right.

**1. A race along one track takes minutes, at a size that README.md calls practical.**

    Distribution<Int>.certain(0).mean_total(s => s >= n, s => die.map(roll => s + roll), _ => 1, limit)

| n, the unfinished states | Mean length | `mean_total` took | A plain loop with `big` took |
|-|-|-|-|
| 10,000 | 2857.61904762 | 4.6 s | 0.03 s |
| 30,000 | 8571.90476190 | 65 s | 0.2 s |
| 100,000 | 28571.90476190 | stopped after 15 minutes | 2.5 s |

It should take seconds. README.md says that "a hundred thousand states are practical if play only goes forward or along one line", and this does both. It also warns that the size of the answer counts, but this is one fraction, and the plain loop gives it exactly and in lowest terms. That loop is mean(n) = 1 + (mean(n - 1) + … + mean(n - 6)) / 6, scaled by 6^n. `endings` is as slow (4.7 s for 10,000), though there are only six endings.

**2. A game that only goes forward takes minutes if it can start in many states.** A monster has from 1 to n hit points, and each blow takes 1 or 2:

    Distribution.uniform(List.filled_by(n, at => at + 1))
      .mean_total(s => s <= 0, s => Distribution.weighted([(s - 1, 1), (s - 2, 1)]), _ => 1, limit)

| n, the unfinished states | Mean length | `mean_total` took | From `certain(n)`, with the same states | A plain loop over all the starts |
|-|-|-|-|-|
| 10,000 | 3333.88889630 | 26 s | 0.05 s | 0.003 s |
| 20,000 | 6667.22222593 | 217 s | 0.14 s | 0.013 s |

It should take about a second. This is a fifth of the size that README.md calls practical, and the answer is one fraction with 6,000 digits below the line.

It happens even if every game lasts one step. With the same start and ending at `s <= 0`, take the step `Distribution.weighted([(0, s), (-1, n)])`. For n = 10,000, `endings` takes 9.9 s, and `chain` gives an equal distribution in 0.08 s. For 30,000, `mean_total` takes 249 s to answer 1, where `chain` takes 0.7 s.

Two smaller cases are worth timing along with these:
- State 0 leads to n others, and each of those goes back to 0 or ends, with equal chances. The mean length of 4 takes 1.4 s for n = 20,000, and 33 s for 100,000.
- Collecting n coupons, where the state is how many are held, takes 0.35 s for 10,000 and 87 s for 100,000.

### For the owner to decide
README.md or NOTES.md names each of these gaps, and each could hurt a user.
- **A distribution of optionals can't be read.** `Distribution<Int?>.uniform([none, 3]).as_percentages(0)` doesn't compile. Optionals are built-in outcomes, and the ticket and rule 14 say that any distribution can be read. Should this work, or should the rule have an exception?
- **A rounded figure has no mark.** With weights of 999 and 1, `as_percentages(0)` gives `{0: 100%, 1: 0%}`, so a handout would call something impossible that can happen. This is open in NOTES.md.
- **An inner call's refusal looks like the outer call's.** A game has a 1/100 chance of reaching a state whose step plays a second game, which never ends half the time. The outer call fails with "with chance 1/2 play never ends, as from the state 51", and both the chance and the state are the inner game's. In the same way, `given` fails with `Impossible` if a `given` inside its condition does, even if other outcomes meet the condition. Rule 7 asks for this. The compiler objects to a `catch e` on the outer call, but not to passing the failure up.
- **An ordering that goes in a circle splits outcomes silently.** With "beats" as the ordering, `uniform` of rock, paper, scissors, rock, paper, scissors, rock lists seven outcomes at 1/7 each. An earlier ticket accepted this.

## 2027-01-06, a second review, at 055f699
I found no wrong answer and no undocumented panic. I found three more cases that take minutes where seconds would do. The code hasn't changed since the review above, so its bugs and questions still stand.

### What I tried
That review was mostly of play, so this one was mostly of the other calls. I called the package from a separate project.
- 4,000 random calls of `of_entries`, `map`, `chain`, `combine`, `sum_of` and `given`, against exact fractions in Python. The weights were zero, small or hundreds of bits long. The outcomes were pairs of an optional and a list, of a type with its own `equals` and an ordering by `<=`. The odds, `==`, means, percentages and refusals all agreed.
- Reducing, printing and reading 10,000 fractions, with numbers at the edges of 64-bit words, neighboring Fibonacci numbers, exact halves and runs of nines. All agreed with Python.
- The extreme Ints, NaN and -0.0, recursive outcomes, nested optionals, chains nested 30,000 deep, and ten million places. The compiler refused three ways to change the inside of a distribution or a fraction.
- Play with an ordering that goes in a circle, and with one that tells equal states apart. The means were exact, though states can count more than once toward the limit, as README.md says.
- Releasing a user's program that reads and plays with outcomes that hold a Set, and `stet prove deps` there. Both passed.
- About 35 shapes of long sum, wide chain and large game. The times below are from `stet build`, with up to four runs at once on four cores.

### Bugs
The answers that came were right.

**1. The chance that a rare event happens at least once takes minutes, though the sum has two outcomes.** One birth in 10,000 has a mutation, and there are n births:

    Distribution.weighted([(false, 9999), (true, 1)]).sum_of(n, false, (a, b) => a or b)

| n | Chance of `true` | `sum_of` took | A plain loop with `big` took |
|-|-|-|-|
| 5,000 | 0.39348450 | 16 s | 0.03 s |
| 10,000 | 0.63213895 | 76 s | 0.15 s |
| 20,000 | 0.86467825 | 515 s | 0.4 s |

It should take about a second. The answer is 1 - (9999/10000)^n. The plain loop adds the same draws one at a time, and gives a `Distribution` in lowest terms. With the two weights swapped, the total is as large, and `sum_of` itself takes 0.2 s for 20,000. README.md does warn that twice as many draws can take eight times as long, but this answer doesn't need that time.

Two cases are worth timing along with it:
- Counting events of chance 3/1000 with `(a, b) => min(a + b, 5)` takes 41 s for 10,000 draws.
- The two-state weather chain in test/reducing_speed.stet takes 75 s for 10,000 days.

**2. Reading a large distribution as percentages takes minutes.** Make the number of heads in n flips of a 63% coin with `of_entries`, giving k heads the weight C(n, k) * 63^k * 37^(n - k). Then call `as_percentages(2)`.

| n | Making it took | `as_percentages` took | Dividing each weight by `total` took |
|-|-|-|-|
| 5,000 | 0.04 s | 9 s | 0.007 s |
| 10,000 | 0.15 s | 44 s | 0.04 s |
| 20,000 | 0.7 s | 392 s | 0.2 s |

It should take under a second. The last column uses `div_rounded` on the public `entries` and `total`, and gives the same text, byte for byte. The ticket and rule 14 say that any distribution can be read, however large its numbers. README.md says that reading takes about as long as printing, but the largest text here is only 269 KB, where its fractions would fill over a gigabyte.

**3. A mean length takes minutes if the game has many endings.** Each round has a 1% chance of being the last, there are at most n, and the finished state records the round:

    Distribution<Int>.certain(0).mean_total(s => s < 0 or s >= n, s => Distribution.weighted([(-s - 1, 1), (s + 1, 99)]), _ => 1, n)

| n, the unfinished states | `mean_total` took | With `-1` in place of `-s - 1` | A plain loop with `big` took |
|-|-|-|-|
| 3,000 | 10 s | 1 s | 0.002 s |
| 10,000 | 410 s | 23 s | 0.04 s |

It should take about a second. The answer is the one fraction 100 * (1 - (99/100)^n), whichever way the endings are named. Play only goes forward, with a tenth of the states that README.md calls practical. Its warning about many large endings is about the size of the answer, and no endings were asked for here. The middle column may be the earlier review's first bug, but having many endings makes it 18 times slower again.

### For the owner to decide
Nothing new.
