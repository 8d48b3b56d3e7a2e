# Reviews

## 2027-01-07, at 51cb46f
I found no wrong answer and no panic. I found two cases of minutes of work where seconds would do. Times are from `stet build` of an outside caller, on 4 cores, with a few runs going at once.

### What I tried
- 4,000 random networks against a separate brute-force model in Python, with declaring, observing, offers and revisions mixed in any order. They had ties, zeros, one-state variables and probabilities of up to 25 digits. The refusals, payoffs, policy rows, chances of buying, spends and possible observations all agreed.
- The README's three examples, an empty network, odd numbers (`-.5`, `5.`, `1/00`, `1/+2`, 400 decimals), odd names (Chinese, a space, `skip`, `not bought`), bad revisions and `max_cells: 0`.
- Large networks, changing one thing at a time: fleets of up to seven machines with offers added day by day or at the end, hidden processes, inventories, and 20,000 loans that share a cause (12 s).

### Bug 1: adding a decision after a day-by-day process, and not before it, turns 1 s and 56 MB into 95 s and 11.5 GB
**Input.** Take the chance variables of `voters(9, days: 30)` in test/large.stet, without its payoffs. They're declared day by day, as the README advises. Then add one decision, after the chance variables as in the README's first example, and a payoff for each day:

```stet
network.add_decision("Insure", ["no", "yes"])
for day in 1..=days {
  network.add_payoff("Loss {day}", ["0 on {day}", "Insure"], [
    Row(["heads", "no"], ["-4"]), Row(["heads", "yes"], ["-1"]),
    Row(["tails", "no"], ["0"]), Row(["tails", "yes"], ["-1"]),
  ])
}
```

**Right answer.** The payoff is -1 a day, by insuring, in about a second. Insure influences nothing and knows nothing, so it's the same problem if `add_decision` comes before the chance variables, and then it does take about a second. The README says that the order of elimination is a heuristic, but also that the solver can follow a process that's declared day by day.

**What it did.** Where `solve` finished, the payoff was right.

| Voters, days | Insure added first | Insure added last |
|-|-|-|
| 9, 20 | 0.5 s, 46 MB | 16 s, 834 MB |
| 9, 30 | 1 s, 56 MB | 95 s, 11.5 GB |
| 10, 30 | 2.3 s, 140 MB | I stopped it at 5 GB, after 35 s |

A limit doesn't help. With Insure first, 9 voters over 30 days are solved within `max_cells: 4_096`. With Insure last, they fail with `:too_large` even at 1,000,000.

### Bug 2: a year of daily orders for a small stock takes nearly 3 minutes to solve
**Input.** `Stock 0` has the outcomes 0 to 20, and is surely 0. For each of 365 days, in this order:
- Add the decision `Order d` (0, 5 or 10), and observe `Stock d` before it.
- Add `Demand d` (0 to 3, at 1/4 each).
- Add `Stock d+1`, given `Stock d`, `Order d` and `Demand d`. It's surely max(min(stock + order, 20) - demand, 0).
- Add a payoff, given the same three, of 20 × min(stock + order, demand) - stock - 5 × order, less 10 if the order isn't 0.

**Right answer.** A payoff of about 5923.40 and 365 policies of at most 21 rows, in a few seconds. The README says that "365 decisions that each observe the current state" take about a second or less. It warns that time grows with the square of the length, but gives 15 seconds for 1,460 days. On this same network `value_of_observing`, which finds the best payoff twice, takes 2.4 s. Plain Python finds the exact payoff and each day's possible stocks in 0.6 s.

**What it did.** `solve` gave the right payoff after 163 s. With a stock of at most 10 it took 41 s, against 0.6 s for `value_of_observing`.

### Known gaps that could hurt a user, for the owner to decide
- **A perfect reading of a state costs far more than seeing the state.** Take `machine(days)` in test/large.stet, and each day observe a reading that always equals the state, in place of the state. The problem is the same, and seeing the state takes 0.5 s for 365 days. With the reading, 10 days took 2.6 s and 516 MB, and gave a policy of 6,765 rows where 2 would do. I stopped 12 days at 5 GB. A user who revises a test's accuracy up to 100% stays in this case.
- **Observations that no payoff depends on still cost exponential room,** as the README says. With 22 of one hidden cause, a policy of one row took 19 s and 1.5 GB. I stopped 30 at 5 GB, after 6 s. `max_cells` refuses that at once, but there's no limit by default, so the caller's whole program can run out of memory.
- **`choose` silently ignores a fact that the policy has no column for,** as NOTES.md says. In the README's first network, if I forget to `observe` Survey, the fact that Survey is bad gets `yes`. So does the misspelled `("Survy", "bda")`.
- **A revision can be refused for a reason that the ticket doesn't list** (the open question in NOTES.md). With Survey observed before Advertise, revising Demand to be given Advertise is refused, even with the same numbers for each option. That fits SPEC.md. But an observation can't be taken back, so the user has to build the network again.

## 2027-01-07, at cca90f5
The code is as it was for the review above, so its bugs are still open. I looked elsewhere, and found no wrong answer and no panic. I found two more networks that cost far more than they should, both with offers. Times are from `stet build` of an outside caller, on 4 cores, with at most two runs going at once for the two bugs.

### What I tried
- `add`, `sub`, `mul`, `div`, `is_less_than`, `to_float` and printing, against Python's fractions, on 200,000 pairs of up to thousands of bits. Many were built to be hard to reduce, or to lie at the edges of 32, 64 and 128 bits. All agreed.
- `Fraction.parse` on every text of up to six characters from `01-+./_e` and a space, and on some digits that aren't ASCII. It accepted just the numbers, with the right values.
- The chances of buying in long processes, which aren't proved. For 517 random 25-day networks with daily offers, I followed the printed policies forward in Python. The chances, spends and payoffs all agreed exactly.
- 40 random 16-day networks with offers, each with its decisions added first, day by day and, where that's allowed, last. The payoffs and spends were the same. 400 random 12-day networks, with and without zeros in their tables, were all solved within `max_cells: 50_000`.
- Planners' networks at size: a newsvendor, 500 projects with surveys, a knapsack, selling to one of 100 bidders, 730 days of weather seen daily, weekly, monthly or never, and 40,000 unrelated risks (1 s). I also printed a policy whose states were empty, Chinese or had a tab.

### Bug 1: offering a variable of 500 outcomes takes 14.6 GB, where observing it takes 110 MB
**Input.** A shop orders once, buys at 3 and sells at 5, and can pay to learn the demand first.
- `Demand` has the outcomes 0 to 499, at 1/500 each.
- The decision `Order` has the options 0 to 499.
- The payoff `Profit`, given `Order` and `Demand`, is 5 × min(order, demand) - 3 × order.
- `add_offer("Study", "Demand", before: "Order", price: "10")`, and then `solve`.

**Right answer.** Buy the study, for a payoff of 489, in well under a second and a few hundred MB. The README says that "an offer costs about as much as observing a variable with one more outcome", and a table of n × (n + 1) cells, which is 250,500 here. With one offer before the only decision, the answer is just the better of solving without it, and solving with `observe` less the price.

**What it did.** The payoff was right, but the cost grows with the cube of the size. At that rate 600 would need about 25 GB and 1,000 over 100 GB, so I didn't run those. Observing at 1,000 takes 0.1 s and 434 MB.

| Outcomes, and options | Observed | Offered |
|-|-|-|
| 200 | 4 ms, 18 MB | 1.6 s, 954 MB |
| 300 | 12 ms, 39 MB | 5 s, 3.2 GB |
| 400 | 17 ms, 72 MB | 15 s, 7.5 GB |
| 500 | 34 ms, 110 MB | 29 s, 14.6 GB |

At 500, the observed network is solved within `max_cells: 250_000`. The offered one fails with `:too_large` even at 100,000,000, and so does `value_of_observing` on it.

### Bug 2: 60 days with a daily offer that's sometimes bought take 5 minutes to solve
**Input.** Eight voters stand in a ring, and `i on 0` is heads with chance 1/3, or else tails. For each day d from 0 to 59, in this order:
- Add each `i on d+1`, given that voter and both neighbors on day d. Its chance of heads is the share of those three that are heads.
- Add the decision `Guess d` (heads, tails), and observe all eight voters of day d before it.
- Add a payoff of 1 if `Guess d` equals `0 on d+1`. After day 0, add one of -1/4 if `Guess d` differs from `Guess d-1`.
- Offer `0 on d+1` before `Guess d`, at 1/4.

**Right answer.** A payoff of about 57.6413 and a spend of about 1.4330, in seconds. No policy has more than about 1,400 rows. Plain Python finds the exact payoff, the best choices and every chance of buying in 1.1 s. The README warns that time grows with the square of the length, but its figures are 6 seconds for 365 days of offers, and a second for 30 days of six machines.

**What it did.** `solve` gave exactly the right payoff and chances, after 309 s. It isn't only bug 2 of the review above, since the same network takes 20 s if the offers are too dear to buy.

| | 30 days | 60 days |
|-|-|-|
| `solve`, with offers at 1/4 | 63 s | 309 s |
| `solve`, with offers at 10, which are never bought | 4.7 s | 20 s |
| `solve`, with no offers | 2.5 s | 10 s |
| `value_of_observing`, with offers at 1/4, which finds the best payoff twice | 1.1 s | 3.8 s |

At 30 days, `value_of_observing` works within `max_cells: 50_000`, and `solve` fails with `:too_large`.

### Known gaps that could hurt a user, for the owner to decide
- **`max_cells` limits each table, and not the memory.** The README offers it as the way to get `:too_large` "instead of running out". With 14 observed witnesses of one hidden cause, and 300 two-way decisions that each pay by that cause, `solve` with `max_cells: 100_000` succeeded, but took 3.2 GB and 21 s.
- **"Buy it now or later" is exponential.** One coin, offered before each of 12 bets on it at a falling price, took 18 s and 3 GB. I stopped 20 bets at 4 GB. The README warns about many offers on one cause, but here all that matters is whether the coin has been seen yet.
- **Seeing the parts as well as their total is exponential.** Take 24 coins, added up by a chain of running totals, and one decision that pays by the last total. Observing that total takes 7 ms. Observing the coins too tells the planner nothing more of use, but I stopped it at 4 GB. Observing the running totals as well brings it back to 6 ms.
- **Columns that never change the choice still double the policy,** as NOTES.md allows. With 18 observed coins, each with a payoff of 5 for heads less a small fee for one option of the same decision, the policy has 262,144 rows, though no coin can change the choice. I stopped 30 at 4 GB.
