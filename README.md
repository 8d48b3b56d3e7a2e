# influence

This Stet package helps a planner decide what to do, and whether a survey or a trial is worth paying for first. You describe a network of decisions, uncertain events and payoffs, which is also called an *influence diagram*. The package tells you what to do in each situation, what you can expect to earn, what it would be worth to learn something before choosing, and which information to buy. Every number is an exact fraction.

The expected payoff, the choices and the values of observations are proved equal to those of the network's full decision tree, however large the network is. The chances of buying information are only tested, and so is the expected spend that follows from them. Speed, memory, and reading and printing numbers are only tested too. [What's proved](#whats-proved) and [What's only tested](#whats-only-tested) have the detail.

## Solving a network
These commands make a program that uses the package, where DIR is the path of this folder.

```sh
stet new planner tool empty
cd planner
stet add DIR local/influence
```

Each example below is a whole program. Save it as src/main.stet, and run it with `stet run src/main.stet`.

In this one, launching a product earns 100 if demand is high, and loses 50 if it's low. A survey would give a hint of the demand.

```stet
import local/influence { Network, Row }

fn main() {
  var network = Network.new()
  network.add_chance("Demand", ["high", "low"], given: [], rows: [Row([], ["0.4", "0.6"])])
  network.add_chance("Survey", ["good", "bad"], given: ["Demand"], rows: [
    Row(["high"], ["0.9", "0.1"]),
    Row(["low"], ["1/3", "2/3"]),
  ])
  network.add_decision("Launch", ["yes", "no"])
  network.add_payoff("Profit", given: ["Launch", "Demand"], rows: [
    Row(["yes", "high"], ["100"]),
    Row(["yes", "low"], ["-50"]),
    Row(["no", "high"], ["0"]),
    Row(["no", "low"], ["0"]),
  ])

  Console.print("Without the survey, expect {influence.solve(network).expected_payoff}.")
  value = influence.value_of_observing(network, "Survey", before: "Launch")
  Console.print("The survey is worth up to {value}.")

  network.observe("Survey", before: "Launch")
  solution = influence.solve(network)
  Console.print("{solution.policies[0]}")
  facts = Map<Text, Text>.of_pairs([("Survey", "bad")])
  Console.print("After a bad survey, choose {solution.choose("Launch", facts)}.")
}
```

It prints this, where the table is the *policy* for Launch.

```text
Without the survey, expect 10.
The survey is worth up to 16.
Survey  -> Launch
good    -> yes
bad     -> no
After a bad survey, choose no.
```

For a network with two decisions, run `stet run demo/main.stet` in this folder.

## Planning what to buy
An *offer* lets you pay to learn something. Say what's for sale, and `solve` plans the purchases and the decisions together.

```stet
import local/influence { Network, Row }

fn main() {
  var network = Network.new()
  network.add_chance("Demand", ["high", "low"], given: [], rows: [Row([], ["0.4", "0.6"])])
  network.add_chance("Survey", ["good", "bad"], given: ["Demand"], rows: [
    Row(["high"], ["0.9", "0.1"]),
    Row(["low"], ["1/3", "2/3"]),
  ])
  network.add_decision("Launch", ["yes", "no"])
  network.add_payoff("Profit", given: ["Launch", "Demand"], rows: [
    Row(["yes", "high"], ["100"]),
    Row(["yes", "low"], ["-50"]),
    Row(["no", "high"], ["0"]),
    Row(["no", "low"], ["0"]),
  ])

  network.add_offer("Poll", "Survey", before: "Launch", price: "2")
  network.add_offer("Trial", "Demand", before: "Launch", price: "15")
  solution = influence.solve(network)
  Console.print("Expect {solution.expected_payoff}, after spending {solution.expected_spend}.")
  for each in solution.purchases {
    Console.print("{each.offer} is bought with chance {each.probability}.")
  }

  Console.print("{solution.policies[1]}")
  facts = Map<Text, Text>.of_pairs([("Poll", "bad"), ("Trial", "not bought")])
  Console.print("After a bad poll and no trial, choose {solution.choose("Launch", facts)}.")
}
```

It prints this.

```text
Expect 128/5, after spending 52/5.
Poll is bought with chance 1.
Trial is bought with chance 14/25.
Poll        -> Trial
good        -> buy
bad         -> skip
not bought  -> buy
After a bad poll and no trial, choose no.
```

- Before a decision, its free observations come first, whenever they were declared, and then its offers, once each, in the order that they were added. You see a bought result at once, and pay only when you buy.
- Each offer has a policy, with the options `skip` and `buy`. A tie goes to `skip`.
- In a later policy, an offer's column holds the outcome that was seen, or `not bought`.
- An observation's value is still what you'd gain by having it for free, so it includes any price saved. Here the survey's is 2.

## Revising an estimate
To see how far an estimate can move before the advice does, revise its table and solve again.

```stet
import local/influence { Network, Row }

fn main() {
  var network = Network.new()
  network.add_chance("Demand", ["high", "low"], given: [], rows: [Row([], ["0.4", "0.6"])])
  network.add_decision("Launch", ["yes", "no"])
  network.add_payoff("Profit", given: ["Launch", "Demand"], rows: [
    Row(["yes", "high"], ["100"]),
    Row(["yes", "low"], ["-50"]),
    Row(["no", "high"], ["0"]),
    Row(["no", "low"], ["0"]),
  ])

  for percent in [40, 34, 33, 25] {
    network.revise_chance("Demand", given: [], rows: [Row([], ["{percent}/100", "{100 - percent}/100"])])
    solution = influence.solve(network)
    Console.print("{percent}% {solution.choose("Launch", Map())} {solution.expected_payoff}")
  }
}
```

Each line that it prints has the chance of high demand, whether to launch, and the expected payoff.

```text
40% yes 10
34% yes 1
33% no 0
25% no 0
```

- The new table replaces the old one entirely, and the network answers as if you'd declared it in the first place. It may be given any of the decisions and chance variables that were added before this one.
- The variable keeps its name, its outcomes and its place. The other tables, the payoffs, the observations and the offers all stay.
- So a revision is refused if it would make a decision influence something that's observed or offered before that decision. The refusal names that variable, which may be one that the revised one influences.

## Calls
| Call | What it does |
|-|-|
| `network.add_decision(name, options)` | Adds a decision. They're made in the order that they're added. |
| `network.add_chance(name, outcomes, given, rows)` | Adds an uncertain event. It needs a row for each combination of the `given` variables' states, and each row has to add up to exactly 1. |
| `network.revise_chance(name, given, rows)` | Replaces a chance variable's table, which is checked as in `add_chance`. It's also refused if a `given` variable wasn't added before this one, or if something would then be observed or offered before a decision that influences it. Decisions, offers and payoffs can't be revised. |
| `network.add_payoff(name, given, rows)` | Adds a payoff, with one number in each row. Payoffs are added up, so a cost is negative. |
| `network.observe(chance, before)` | Makes a chance variable known at a decision. It's refused if that decision, or a later one, influences the variable. |
| `network.add_offer(name, chance, before, price)` | Lets you pay to learn a chance variable just before a decision. It's refused if `observe` would be, if the price is negative or isn't a number, if the name is taken, or if the variable has an outcome called `not bought`. An offer's name can't be given to a table, observed or offered, or stand for a decision in `before`. |
| `solve(network)` | Returns the `expected_payoff`, net of prices, and `policies`, one for each decision and offer, in the order that they come up. A policy prints as a table, or you can read its `depends_on` and `choices`. For budgeting, `purchases` has each offer's `probability` of being bought, and `expected_spend` is for them all. |
| `solution.choose(decision, facts)` | Looks up the option to take, at a decision or an offer. |
| `value_of_observing(network, chance, before)` | Returns how much the expected payoff would rise with that observation. |
| `possible_observations(network)` | Lists each allowed observation that isn't made yet, with its `value`. Values don't add up: to price two together, `observe` both in a copy of the network and solve it. |

- **Nothing is forgotten.** A decision knows every earlier choice, observation and bought result.
- When options tie, a policy takes the one that was listed first.
- A table can only be given variables that have already been added.
- Numbers are written like `-70`, `0.25` or `1/3`. For computed ones, write `Row { when, numbers }` with `Fraction`s, which have `whole`, `ratio`, `parse`, `add`, `sub`, `mul`, `div`, `is_less_than` and `to_float`.
- A refused call fails with a `Problem`, which prints as a sentence, and leaves the network as it was.

## Size
Time and memory go mostly by how many variables bear on each other, since tables grow exponentially with that number. These times were measured on one core, with an optimized build.

| Network | Time | Memory |
|-|-|-|
| A chain of 2,000 variables | 0.1 s | 7 MB |
| 1,460 daily decisions that each see a two-way state | 0.03 s | 7 MB |
| 30 days of inspecting six machines that affect each other | 0.1 s | 3 MB |
| Insuring against 30 days of nine unseen voters who sway each other | 0.8 s | 55 MB |
| A year of daily orders that each see a stock of 0 to 20 | 0.8 s | 480 MB |
| One order from 500 options, with a demand of 500 outcomes on offer | 0.25 s | 200 MB |
| 20 days of seeing eight voters, with an offer each day | 0.6 s | 25 MB |
| 60 days of that | 4 s | 80 MB |

### What to avoid
Each of these grows exponentially.

| Pattern | What it costs | What to do |
|-|-|-|
| Many observations of one hidden cause | 17 two-way observations make a policy of 131,072 rows in under a second, and each one more doubles that. | Leave out any whose cause no payoff depends on, since they cost almost as much. |
| Many offers about one hidden cause | 7 two-way offers take a hundredth of a second, 11 take under a second, and each one more triples that. | Offer only a few. |
| Seeing a perfect reading in place of a state | 10 days of reading a machine's two-way state take 2 seconds and 370 MB, and make a policy of 6,765 rows where 2 would do. | Observe the state itself. Revising a reading's accuracy up to 100% doesn't do that. |
| Seeing parts as well as their total | Seeing 18 coins and their total takes 3 seconds and 1.2 GB, where the total alone takes milliseconds. | Observe just the total. If it comes from running totals, observing all of those helps too. |

### Long processes
- **Declare the chance variables day by day,** rather than one part's whole history at a time. The solver can then follow that order, which can take far smaller tables. Decisions and offers cost about the same if they're added afterward.
- **Time grows in step with the days** if each decision sees the day's state. Two years of orders take 1.7 seconds.
- **Long fractions add to that.** The voters' fractions grow fast, so 120 days of them take 14 seconds.

### Offers, values and revisions
- **An offer costs about as much as observing a variable with one more outcome,** plus a table of n × (n + 1) cells for n outcomes. With 1,000 outcomes and options, the order above takes 1.2 seconds and 780 MB. 1,000 unrelated offers take well under a second.
- **Other evidence of an offered variable still counts,** since the offer may be skipped, so their sizes multiply.
- **`possible_observations` solves the network once for each observation** that it lists.
- **A revision takes about as long as adding its table did.** One that changes which decision last influences the variable also takes one pass over the network. Nothing is kept from one `solve` to the next.

### Limiting the tables
By default only memory limits a table's size. Pass `max_cells` to any of the three solving functions, and it fails with `:too_large` before it builds a larger one. A product of tables that's only summed over counts as a table too, less some of its zeros.

**The limit is on each table. It doesn't bound the total, so you can still run out of memory.** Many tables are kept together, and every policy's rows are held at once. With 14 observed witnesses of one hidden coin, 300 guesses at the coin fit a limit of 100,000 cells, but their policies have 16,384 rows each, and take 10 seconds and 3.2 GB.

## What's proved
The proofs compare the solver with the network's full decision tree. That tree branches on every variable in the order that it becomes known, averages over chance and takes the best option at each decision. At each offer it takes the better of skipping, and of paying to see the outcome. It's defined in full_tree.stet and tree.stet, and is never built.

**Solving**
- The expected payoff is exactly the tree's, and there's a policy for each decision and each offer, in the order that they come up.
- A policy depends only on what's known when its decision or offer comes up. That includes the results of earlier offers, but an offered variable itself only if it's been observed.
- A policy has a row for each situation that can arise, and no others. Each row holds the first of the tree's best options, even after an earlier choice that wasn't the best.
- `choose` returns the option in the row that matches your facts, and fails only if there's no such row.

**Offers**
- Adding an offer never lowers the tree's payoff. A row says `buy` just where the tree makes buying worth strictly more than skipping.
- `add_offer` accepts exactly the offers that the table of calls allows. It adds one at that price, after the others before its decision, and changes nothing else.
- `purchases` lists each offer in the order that they come up, and `expected_spend` is the sum of their chances times their prices.

**Observing**
- `observe` and `value_of_observing` accept a chance variable and a decision, unless that decision or a later one influences the variable, through any chain of causes. They refuse everything else. However a network is built or revised, nothing is known at or before a decision that influences it.
- `observe` makes the variable known from that decision on, no sooner, and changes nothing else.
- An observation's value is exactly what it adds to the tree's payoff, with any offers standing on both sides, and is never negative.
- `possible_observations` lists each allowed observation that isn't made yet, once and in order, with that value.

**Declaring**
- A variable or a payoff is accepted exactly when its name is new, a variable's states are distinct and there's at least one, its `given` variables exist, are distinct and aren't offers, and its table has one row of the right size for each combination of their states. Probabilities also have to be at least 0, and add up to 1 in each row.
- An accepted table holds each row's numbers at the states that the row names, and what was declared earlier stays as it was.

**Revising**
- `revise_chance` accepts exactly the revisions that the table of calls allows.
- After one that it accepts, the variable depends on just the `given` variables, and its table holds each row's numbers at the states that the row names. The variables, the other tables, the payoffs, the observations and the offers stay as they were.
- Every rule above holds of a revised network too. So it has the same payoff, best choices and values as if you'd declared that table in the first place, and lets you observe the same things. That rests on the lemma `history_leaves_no_trace`.

**Refusals**
- A refused `add_decision`, `add_chance`, `revise_chance`, `add_payoff`, `add_offer` or `observe` leaves the network as it was.

**Fractions**
- `whole`, `ratio`, `add`, `sub`, `mul`, `div`, `sum` and `is_less_than` are exact. Every fraction is in lowest terms, so `==` compares values.

The proofs rely on the claims of Stet's `big` and standard library. No rule above rests on a check at run time. The lemmas are in proofs/, each in a file named after the module that it serves.

## What's only tested
- It isn't proved that a call returns at all, without a panic, and in reasonable time and memory.
- test/memory.sh solves 9 fixed networks and 44 random processes, and fails if one's peak memory is more than 5% plus 2 MB over its recorded figure. The figures are for x86-64 Linux. The checks of time allow ten times what's expected, so nothing catches a slowdown of a few percent.
- Only tests check when you get `:too_large`, though it's proved to be the only failure of `solve`, or of valuing an allowed observation. It isn't proved that `max_cells` covers every table, and you may get it for a network that smaller tables could solve, since the order of elimination is a heuristic.
- Only tests check that the tree means what it should. The proofs take rolling it back as the definition of "best", so they don't show that no other plan earns more, or that following the policies earns the payoff. Tests follow the policies through every outcome, try every plan in small networks, and compare payoffs, rows and values with a separate model on random networks of up to 18 variables, and payoffs and values with known answers on textbook and large ones.
- It isn't proved that following the policies buys each offer with the chance that's given. On random networks with up to four offers, tests follow the policies through every outcome, and compare the payoff, the chances and the spend. They also compare the rows and the values with a separate model that plays out each purchase. The budget is checked in the same way on random processes of up to five days, and against known answers on longer ones.
- It isn't proved that a revised network and one that's built afresh give equal solutions, down to the policies' columns and the chances of buying. Tests revise random networks again and again, and compare the networks themselves after each revision, and their answers at the end.
- Reading a number or a price from text, printing a fraction, a policy or a refusal, and `to_float` are only tested.
- Only tests check which `Problem` a refused call gives, and which known variables a policy has columns for.

To check all of this, run `stet prove --thorough` and then `stet test --thorough --scripts` in this folder.
