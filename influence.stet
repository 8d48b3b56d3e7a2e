// Solves a network of decisions, uncertain events and payoffs (an influence diagram) in exact
// fractions, and says what it would be worth to learn something before choosing.

pub module

import ./fraction
import ./information
import ./limit { TooLarge }
import ./network
import ./problem
import ./ratio
import ./rows
import ./solution
import ./solver

pub type Fraction = fraction.Fraction
pub type Network = network.Network
pub type Observation = information.Observation
pub type Policy = solution.Policy
pub type Problem = problem.Problem
pub type Purchase = solution.Purchase
pub type Row = rows.Row
pub type Solution = solution.Solution

// What a Fraction stands for. Only claims can use it.
pub type Ratio = ratio.Ratio

// The most that a list can hold, so by default only memory limits the size of a table.
const no_limit = Size.max_items()

// Finds the best policy for each decision and offer, and what following them all would earn and
// buy.
//
// Tables can grow exponentially with the number of variables that bear on each other. This and the
// functions below fail with `:too_large` before they would build one of more than `max_cells`. That
// doesn't bound the total, and every policy's rows are held at once.
pub fn solve(network: Network, max_cells: Size = no_limit) -> Solution fails Problem {
  claim if succeeds { solver.is_solution(network, result) }
  claim succeeds or fails :too_large(_)

  solver.solve(network, max_cells) catch TooLarge(_) { fail :too_large(max_cells) }
}

// How much the best expected payoff would rise if a chance variable were known from a decision
// onward. It's 0 if it's already known there, and is refused if `Network.observe` would be.
pub fn value_of_observing(
  network: Network,
  chance: Str,
  before: Str,
  max_cells: Size = no_limit,
) -> Fraction fails Problem {
  claim if succeeds {
    information.is_value_of(network, chance, before, result) and result.top() >= 0
  }

  claim network.allows(chance, before) == (succeeds or fails :too_large(_))

  information.value_of_observing(network, chance, before, max_cells) catch TooLarge(_) {
    fail :too_large(max_cells)
  }
}

// Values each observation that the network allows and doesn't already make, taken one at a time.
// They're in order of their decisions, and then of their chance variables.
pub fn possible_observations(network: Network, max_cells: Size = no_limit) -> List<Observation>
    fails Problem {
  claim if succeeds { information.are_all_valued(network, result) }
  claim succeeds or fails :too_large(_)

  information.possible_observations(network, max_cells) catch TooLarge(_) {
    fail :too_large(max_cells)
  }
}
