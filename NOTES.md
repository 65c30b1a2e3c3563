# Notes

## Open questions
- SPEC.md leaves the integer width open, and asks that an overflow is reported. Weights here are integers of any size, so the odds never overflow, and only time and memory limit a chain. What can overflow is the user's addition, or turning a fraction into Ints, and both report it. Would the owner rather have a limit on the size of a denominator? There is none.
- An ordering that goes in a circle, or that tells equal outcomes apart, can list an outcome twice with no warning. Rock, paper, scissors, rock ordered by "beats" gives rock 1/4 twice. Catching that always would mean comparing every two outcomes, or asking for a hash as well as an ordering. Would the owner pay for either? Only neighbors are checked.
- `chain` holds all of its branches at once, so 4,000 branches of 4,000 outcomes take 750 MB for an answer of 7,999 outcomes. Merging each branch as it comes would save that, but would be slower where the branches have many different totals. Does the owner expect chains so wide?

## Rules that must always hold
1. My odds total exactly one, and every outcome that's listed can happen.
2. Mapping, chaining, conditioning and summing give me the exact odds, and an expectation is the exact fraction. Nothing is ever rounded.
3. Equal outcomes merge, so two distributions with the same odds compare equal, however I made them.
4. Weights and fractions are in lowest terms.
5. Chaining from or into a certain outcome adds nothing, and regrouping a chain changes nothing.
6. An impossible condition or an overflow is reported to me, and a possible condition is never refused.
7. If my function fails on an outcome that can happen, I get its failure.
8. If my ordering works as `<` does, no call panics on its account. The package's own orderings all do.
9. Whatever my outcomes hold, my release never has to repeat the package's proofs, unless a claim of mine rests on them.

## Other rules
- An outcome that's listed more than once gets the sum of its weights. One whose weight is zero is left out, and the user's functions never see it.
- A negative weight is refused even if the same outcome's other weights would cover it. The failure has the position of the first one, counting from 0.
- A sum is added from left to right, starting from `zero`, so the addition needn't be associative or commutative. The sum of no draws is `zero` for certain.
- If a function would fail on several outcomes, the call passes on one of those failures. Regrouping a chain may change which.
- A negative number of draws, or a denominator that isn't positive, is the caller's mistake, and panics.
- Outcomes are equal if `==` says so. The ordering never makes two unequal outcomes merge.
- Two unequal outcomes tie if neither is before the other, or if both are. An ordering that works as `<=` does is accepted for as long as it ties none.
- None comes before every value, and tuples and lists are ordered as words are in a dictionary.
