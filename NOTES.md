# Notes

## Rules that must always hold
1. No other way of buying and choosing earns more on average than the policies I'm given. Following them, prices included, earns exactly the expected payoff I'm told, and buys each offer with exactly the chance I'm told.
2. I'm never told to act on something that I won't know by then, such as a result that I've neither bought nor observed.
3. The value of an observation is exactly what I'd gain by having it for free, including any price saved, and is never negative.
4. I can't observe or be offered a chance variable before a decision that influences it, directly or through other variables. Any other observation of one is allowed. A revision that would bring that about is refused, whether for the revised variable or for one that it influences, and the observation or offer stays.
5. Every result is an exact fraction. Nothing is rounded, and nothing overflows.
6. A table, a revision or an offer with a mistake in it is refused, never repaired, and a refusal leaves my network as it was.
7. Adding an offer never lowers my expected payoff, and I'm told to buy only where buying earns strictly more than skipping.
8. Once a revision is accepted, the network answers just as if I had declared that table in the first place. That includes what I may observe or be offered afterward.

## Other rules
- Influence goes by the network's shape. A decision influences a variable whose table lists it, even with the same numbers for each option.
- When options tie, the policy takes the one that was listed first. For an offer that's `skip`.
- A policy lists every situation that can arise, including those after an earlier choice, purchase or skip that wasn't the best, and no others. A situation is a state for each of the policy's columns. `choose` fails for any other, so for a misspelled state in a column, but doesn't look at the other facts.
- A policy has columns only for known variables that may bear on the payoff. A column can still leave every choice the same. Columns, including those of offers, are in the order that they were added to the network.
- Observing something that's already known at that decision is allowed, changes nothing and is worth 0.
- Only chance variables can be observed, since earlier choices are always known.
- Before a decision, its free observations come first, whenever they were declared, and then its offers, once each, in the order that they were added. A bought result is seen at once.
- A variable may be offered more than once, and even if it's known for free. A price may be 0.
- An offer is refused if observing its variable there would be, if its price is negative or isn't a number, if its name is taken, or if the variable has an outcome called `not bought`.
- An offer's name can't be given to a table, observed or offered, and nothing can be observed or offered before it.
- A revision replaces a chance variable's whole table. It may be given any of the decisions and chance variables that were added before that variable, and is checked as a new table is. Decisions, offers and payoffs can't be revised.
- A revision that's refused under rule 4 gets the refusal that `observe` or `add_offer` would have given. It names the variable that's observed or for sale, which needn't be the revised one.
- A table's rows may come in any order.
- Names are compared exactly. Decisions, chance variables and offers share one set of names, and payoffs have their own.
