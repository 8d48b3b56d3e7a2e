# Notes

## Rules that must always hold
1. No other way of buying and choosing earns more on average than the policies I'm given. Following them, prices included, earns exactly the expected payoff I'm told, and buys each offer with exactly the chance I'm told.
2. I'm never told to act on something that I won't know by then, such as a result that I've neither bought nor observed.
3. The value of an observation is exactly what I'd gain by having it for free, including any price saved, and is never negative.
4. I can't observe or be offered a chance variable before a decision that influences it, directly or through other variables. Any other observation of one is allowed. A revision that would bring that about, for the revised variable or for one that it influences, gets the refusal that `observe` or `add_offer` would have given.
5. Every result is an exact fraction. Nothing is rounded, and nothing overflows.
6. A table, a revision or an offer with a mistake in it is refused, never repaired, and any refusal leaves my network as it was.
7. Adding an offer never lowers my expected payoff, and I'm told to buy only where buying earns strictly more than skipping.
8. Once a revision is accepted, the network answers just as if I had declared that table in the first place. That includes what I may observe or be offered afterward.

## Other rules
- Influence goes by the network's shape. A decision influences a variable whose table lists it, even with the same numbers for each option.
- A policy has columns only for known variables that may bear on the payoff. A column can still leave every choice the same. Columns, including those of offers, are in the order that they were added to the network.
- `choose` looks only at the facts that the policy has columns for. So it fails for a misspelled state in a column, but ignores any other fact.
- Observing something that's already known at that decision is allowed, changes nothing and is worth 0.
- A variable may be offered more than once, and even if it's known for free. A price may be 0.
- A table's rows may come in any order.
- Names are compared exactly. Decisions, chance variables and offers share one set of names, and payoffs have their own.
