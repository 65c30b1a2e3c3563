# Notes

## Open questions
None.

## Rules that must always hold
1. My odds total exactly one, and every outcome that's listed can happen.
2. Mapping, chaining, conditioning and summing give me the exact odds, and an expectation is the exact fraction. Nothing is ever rounded.
3. Equal outcomes merge, so two distributions with the same odds compare equal, however I made them.
4. Weights and fractions are in lowest terms.
5. Chaining from or into a certain outcome adds nothing, and regrouping a chain changes nothing.
6. An impossible condition or an overflow is reported to me, and a possible condition is never refused.
7. If my function fails on an outcome that can happen, I get its failure.
8. If my ordering works as `<` does, no call panics on its account. The package's own orderings all do.
9. Whatever my outcomes hold, my release never has to repeat the package's proofs, unless a claim of mine rests on them.
10. Taking the first step of a rule by hand changes nothing. Where play from an unfinished state has an answer, its endings equal its step chained into the endings from each next state, and its mean total is its own score plus the mean of theirs.
11. The endings are all finished states that can happen, and total exactly one. Nothing is rounded, or cut off after some number of rounds, and a total never overflows.
12. Play that ends with probability one is never refused as endless. Any other play is refused, however small its chance of never ending.
13. My step and my score only see unfinished states that can be reached, and my condition only sees states that can be reached.
14. I can read any fraction as a decimal or a percentage, and any distribution as percentages, however large or small its numbers.
15. Every digit that I read is a true one, and a figure has no mark exactly when it's the exact value.

## Other rules
- An outcome that's listed more than once gets the sum of its weights. One whose weight is zero is left out, and the user's functions never see it.
- A negative weight is refused even if the same outcome's other weights would cover it. The failure has the position of the first one, counting from 0.
- A sum is added from left to right, starting from `zero`, so the addition needn't be associative or commutative. The sum of no draws is `zero` for certain.
- If a function would fail on several outcomes, the call passes on one of those failures. Regrouping a chain may change which.
- A negative number of draws or of places, a negative limit on states, or a denominator that isn't positive, is the caller's mistake, and panics.
- Outcomes are equal if `==` says so. The ordering never makes two unequal outcomes merge.
- Two unequal outcomes tie if neither is before the other, or if both are. An ordering that works as `<=` does is accepted for as long as it ties none.
- None comes before every value, and tuples and lists are ordered as words are in a dictionary.
- Play stops at the first finished state, which may be the starting one. Each step adds the score of the state that it leaves, on every visit, and finished states add nothing.
- Play is refused if more distinct unfinished states can be reached than the limit. Exactly the limit is fine, and finished states don't count. Any Int from 0 up is a limit.
- Play that may never end is refused with the exact chance of that, and the first state in the ordering that can be reached and from which no finished state can be. That's only reported when nothing else went wrong, so the states that play never leaves count toward the limit, and the step and the score see them.
- If there are too many states and a function would also fail, either may be reported.
- The condition, the step and the score are each called at most once for a state, however often play returns to it.
- Two unequal states that tie in the ordering panic, as outcomes do, even if no one step gives both.
- A figure has just the places that were asked for, and no point if that's none. It has at least one digit before the point, and no commas or exponent. A percentage ends with %, and may be below 0% or above 100%.
- A negative value always has its minus sign, even if the digits shown are all zeros. The mark is three full stops after the last digit, before any %.
- Each of a distribution's percentages has its own mark. Its outcomes print as usual, even if they're fractions or distributions. Optionals and lists of bytes look as they do in the list of probabilities, so text inside one is quoted.
