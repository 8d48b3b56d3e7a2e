# Reviews

## 2027-01-07, at 51cb46f
I found no wrong answer and no panic. I found two cases of minutes of work where seconds would do. Times are from `stet build` of an outside caller, on 4 cores, with a few runs going at once.

### What I tried
- 4,000 random networks against a separate brute-force model in Python, with declaring, observing, offers and revisions mixed in any order. They had ties, zeros, one-state variables and probabilities of up to 25 digits. The refusals, payoffs, policy rows, chances of buying, spends and possible observations all agreed.
- The README's three examples, an empty network, odd numbers (`-.5`, `5.`, `1/00`, `1/+2`, 400 decimals), odd names (Chinese, a space, `skip`, `not bought`), bad revisions and `max_cells: 0`.
- Large networks, changing one thing at a time: fleets of up to seven machines with offers added day by day or at the end, hidden processes, inventories, and 20,000 loans that share a cause (12 s).

### Bug 1: adding a decision after a day-by-day process, and not before it, turns 1 s and 56 MB into 95 s and 11.5 GB
**Input.** Take the chance variables of `voters(9, days: 30)` in test/large.stet, without its payoffs. They're declared day by day, as the README advises. Then add one decision, after the chance variables as in the README's first example, and a payoff for each day:

```stet
network.add_decision("Insure", ["no", "yes"])
for day in 1..=days {
  network.add_payoff("Loss {day}", ["0 on {day}", "Insure"], [
    Row(["heads", "no"], ["-4"]), Row(["heads", "yes"], ["-1"]),
    Row(["tails", "no"], ["0"]), Row(["tails", "yes"], ["-1"]),
  ])
}
```

**Right answer.** The payoff is -1 a day, by insuring, in about a second. Insure influences nothing and knows nothing, so it's the same problem if `add_decision` comes before the chance variables, and then it does take about a second. The README says that the order of elimination is a heuristic, but also that the solver can follow a process that's declared day by day.

**What it did.** Where `solve` finished, the payoff was right.

| Voters, days | Insure added first | Insure added last |
|-|-|-|
| 9, 20 | 0.5 s, 46 MB | 16 s, 834 MB |
| 9, 30 | 1 s, 56 MB | 95 s, 11.5 GB |
| 10, 30 | 2.3 s, 140 MB | I stopped it at 5 GB, after 35 s |

A limit doesn't help. With Insure first, 9 voters over 30 days are solved within `max_cells: 4_096`. With Insure last, they fail with `:too_large` even at 1,000,000.

### Bug 2: a year of daily orders for a small stock takes nearly 3 minutes to solve
**Input.** `Stock 0` has the outcomes 0 to 20, and is surely 0. For each of 365 days, in this order:
- Add the decision `Order d` (0, 5 or 10), and observe `Stock d` before it.
- Add `Demand d` (0 to 3, at 1/4 each).
- Add `Stock d+1`, given `Stock d`, `Order d` and `Demand d`. It's surely max(min(stock + order, 20) - demand, 0).
- Add a payoff, given the same three, of 20 × min(stock + order, demand) - stock - 5 × order, less 10 if the order isn't 0.

**Right answer.** A payoff of about 5923.40 and 365 policies of at most 21 rows, in a few seconds. The README says that "365 decisions that each observe the current state" take about a second or less. It warns that time grows with the square of the length, but gives 15 seconds for 1,460 days. On this same network `value_of_observing`, which finds the best payoff twice, takes 2.4 s. Plain Python finds the exact payoff and each day's possible stocks in 0.6 s.

**What it did.** `solve` gave the right payoff after 163 s. With a stock of at most 10 it took 41 s, against 0.6 s for `value_of_observing`.

### Known gaps that could hurt a user, for the owner to decide
- **A perfect reading of a state costs far more than seeing the state.** Take `machine(days)` in test/large.stet, and each day observe a reading that always equals the state, in place of the state. The problem is the same, and seeing the state takes 0.5 s for 365 days. With the reading, 10 days took 2.6 s and 516 MB, and gave a policy of 6,765 rows where 2 would do. I stopped 12 days at 5 GB. A user who revises a test's accuracy up to 100% stays in this case.
- **Observations that no payoff depends on still cost exponential room,** as the README says. With 22 of one hidden cause, a policy of one row took 19 s and 1.5 GB. I stopped 30 at 5 GB, after 6 s. `max_cells` refuses that at once, but there's no limit by default, so the caller's whole program can run out of memory.
- **`choose` silently ignores a fact that the policy has no column for,** as NOTES.md says. In the README's first network, if I forget to `observe` Survey, the fact that Survey is bad gets `yes`. So does the misspelled `("Survy", "bda")`.
- **A revision can be refused for a reason that the ticket doesn't list** (the open question in NOTES.md). With Survey observed before Advertise, revising Demand to be given Advertise is refused, even with the same numbers for each option. That fits SPEC.md. But an observation can't be taken back, so the user has to build the network again.
