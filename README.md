# odds
Exact probability distributions over any type of outcome.
