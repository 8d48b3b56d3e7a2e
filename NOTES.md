# Notes

## Open questions about the spec
- **Can a planner forget?** The spec doesn't say. We assume not: a decision knows every earlier choice, and everything that was observed before it or before an earlier decision. Eliminating variables one by one is only right on that assumption, so two people who decide without sharing what they know can't be modeled.
- **Does a decision influence a variable whose table lists it, but has the same numbers for each option?** We say that it does. A refusal then depends on the network's shape alone, and doesn't come and go as an estimate is revised.
- **How large a network has to be solved?** The spec gives no sizes, and we assume that README's are enough. Two kinds cost more than they need to: many observations of a hidden cause that no payoff depends on (20 take 6 seconds, and each one more doubles the time and memory), and thousands of decisions in one process. Either could be made cheap, by dropping such observations first or by sharing work between decisions, but that takes new proofs.

## Rules that must always hold
1. No other way of choosing earns more on average than the policy I'm given, and following it earns exactly the expected payoff I'm told.
2. I'm never told to act on something that I won't know when I make that decision.
3. The value of an observation is exactly what I'd gain by having it for free, and is never negative.
4. I can't observe something before a decision that influences it, directly or through other variables. Any other observation is allowed.
5. Every result is an exact fraction. Nothing is rounded, and nothing overflows.
6. A table with a mistake in it is refused, never repaired, and a refusal leaves my network as it was.

## Other rules
- When options tie, the policy takes the one that was listed first.
- A policy lists every situation that can arise, including those after an earlier choice that wasn't the best, and no others. A situation is a state for each of the policy's columns. `choose` fails for any other, so for a misspelled state in a column, but doesn't look at the other facts.
- A policy has columns only for known variables that may bear on the payoff. A column can still leave every choice the same.
- Observing something that's already known at that decision is allowed, changes nothing and is worth 0.
- Only chance variables can be observed, since earlier choices are always known.
- A table's rows may come in any order.
- Names are compared exactly. Decisions and chance variables share one set of names, and payoffs have their own.
