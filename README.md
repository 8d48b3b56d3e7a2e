# influence

A Stet package that solves a network of decisions, uncertain events and payoffs (an *influence diagram*). It gives a table of what to do in each situation, the expected payoff, and what it would be worth to learn something before choosing. Every number is an exact fraction.

Add it to a program with `stet add DIR local/influence`, where DIR is this folder.

```stet
import local/influence { Network, Row }

fn main() {
  var network = Network.new()
  network.add_chance("Demand", ["high", "low"], given: [], rows: [Row([], ["0.4", "0.6"])])
  network.add_chance("Survey", ["good", "bad"], given: ["Demand"], rows: [
    Row(["high"], ["0.9", "0.1"]),
    Row(["low"], ["1/3", "2/3"]),
  ])
  network.add_decision("Launch", ["yes", "no"])
  network.add_payoff("Profit", given: ["Launch", "Demand"], rows: [
    Row(["yes", "high"], ["100"]),
    Row(["yes", "low"], ["-50"]),
    Row(["no", "high"], ["0"]),
    Row(["no", "low"], ["0"]),
  ])

  Console.print("{influence.solve(network).expected_payoff}")  // 10
  Console.print("{influence.value_of_observing(network, "Survey", before: "Launch")}")  // 16

  network.observe("Survey", before: "Launch")
  solution = influence.solve(network)
  Console.print(solution.choose("Launch", Map.of_pairs([("Survey", "bad")])))  // no
  Console.print("{solution.policies[0]}")
  // Survey  -> Launch
  // good    -> yes
  // bad     -> no
}
```

So the survey is worth paying up to 16 for. demo/main.stet has a network with two decisions.

| Call | What it does |
|-|-|
| `network.add_decision(name, options)` | Adds a decision. They're made in the order that they're added. |
| `network.add_chance(name, outcomes, given, rows)` | Adds an uncertain event. It needs a row for each combination of the `given` variables' states, and each row has to add up to exactly 1. |
| `network.add_payoff(name, given, rows)` | Adds a payoff, with one number in each row. Payoffs are added up, so a cost is negative. |
| `network.observe(chance, before)` | Makes a chance variable known at a decision. It's refused if that decision, or a later one, influences the variable. |
| `solve(network)` | Returns the `expected_payoff`, and `policies`, one for each decision. A policy prints as a table, or you can read its `depends_on` and `choices`. |
| `solution.choose(decision, facts)` | Looks up the option to take. |
| `value_of_observing(network, chance, before)` | Returns how much the expected payoff would rise with that observation. |
| `possible_observations(network)` | Lists each allowed observation that isn't made yet, with its `value`. Values don't add up: to price two together, `observe` both in a copy of the network and solve it. |

- **Nothing is forgotten.** A decision knows every earlier choice and observation.
- A table can only be given variables that have already been added.
- Numbers are written like `-70`, `0.25` or `1/3`. For computed ones, write `Row { when, numbers }` with `Fraction`s, which have `whole`, `ratio`, `parse`, `add`, `sub`, `mul`, `div`, `is_less_than` and `to_float`.
- A refused call fails with a `Problem`, which prints as a sentence.

## Size
A chain of 2,000 variables, or 365 decisions that each observe the current state, takes under half a second. But tables grow exponentially with the number of variables that bear on each other: 17 two-way observations of one hidden cause make a policy of 131,072 rows, in about a second, and each one more doubles that. By default only memory limits this. To get the failure `:too_large` instead of running out, pass `max_cells` to any of the three solving functions. `possible_observations` solves the network once for each observation.

## What's proved
The core refers to variables by number. Turning your names into those numbers is only tested.
- An observation is refused exactly when its decision or a later one influences the variable, through any chain of causes. However a network is built, nothing is known at or before a decision that influences it.
- A refused `add_decision`, `add_chance`, `add_payoff` or `observe` leaves the network as it was.
- A fraction's `add`, `sub`, `mul`, `div` and `is_less_than` are exact. The proof rests on a check, at each cancellation, that the common divisor leaves no remainder.
- Given the payoffs of a decision's options, the first of the highest is picked. Working out those payoffs is only tested.

**Checked on every call,** with a panic if it were ever false: a policy depends only on what's known at its decision, and an observation's value isn't negative.

**Only tested:** that the policies are the best, that they earn the expected payoff, that they list just the situations that can arise, and that each observation's value is right. These are compared with a plain decision tree on random small networks, and payoffs and values with known answers on textbook and large ones. Reading numbers, keeping them in lowest terms and finding mistakes in tables are only tested too.
