# Notes

## Rules that must always hold
1. My odds total exactly one, and every outcome that's listed can happen. A game's endings are such odds, and all of them are finished states.
2. Mapping, chaining, conditioning, summing and playing give me the exact odds, and an expectation or a mean total is the exact fraction. Nothing is ever rounded, or cut off after some number of rounds, and a game's total never overflows.
3. Equal outcomes merge, and weights and fractions are in lowest terms. So two distributions with the same odds compare equal, however I made them.
4. Chaining from or into a certain outcome adds nothing, and regrouping a chain changes nothing.
5. An impossible condition or an overflow is reported to me, and a possible condition is never refused.
6. If my function fails on an outcome that can happen, I get its failure, unchanged.
7. My functions never see an outcome that can't happen or a state that can't be reached, and my step and my score never see a finished state.
8. If my ordering works as `<` does, no call panics on its account. The package's own orderings all do.
9. Whatever my outcomes hold, my release never has to repeat the package's proofs, unless a claim of mine rests on them.
10. Taking the first step of a rule by hand changes nothing. Where play from an unfinished state has an answer, its endings equal its step chained into the endings from each next state, and its mean total is its own score plus the mean of theirs.
11. Play that ends with probability one is never refused as endless. Any other play is refused, however small its chance of never ending.
12. I can read any fraction as a decimal or a percentage, and any distribution as percentages, however large or small its numbers. An outcome that has no text, such as a pair that holds a distribution of optionals, has to be mapped to text first.
13. Every digit that I read is a true one, and a figure has no mark exactly when it's the exact value.

## Other rules
- An outcome that's listed more than once gets the sum of its weights, and one whose weight is zero is left out.
- A negative weight is refused even if the same outcome's other weights would cover it. The position in the failure counts from 0.
- A sum is added from left to right, starting from `zero`, so the addition needn't be associative or commutative. The sum of no draws is `zero` for certain.
- If a function would fail on several outcomes, regrouping a chain may change which failure is passed on.
- A denominator that isn't positive is the caller's mistake, and panics.
- Outcomes are equal if `==` says so. The ordering never makes two unequal outcomes merge.
- Two unequal outcomes tie if neither is before the other, or if both are. An ordering that works as `<=` does is accepted for as long as it ties none. In play, two states that tie panic even if no one step gives both.
- None comes before every value, and tuples and lists are ordered as words are in a dictionary.
- Play that starts in a finished state takes no step, and adds no score.
- The states that play never leaves count toward the limit, and the step and the score see them.
- If there are too many states and a function would also fail, either may be reported.
- A figure has just the places that were asked for, and no point if that's none. It has at least one digit before the point, and no commas or exponent. A percentage may be below 0% or above 100%.
- In a distribution's percentages, the outcomes print as usual, even if they're fractions or distributions.
