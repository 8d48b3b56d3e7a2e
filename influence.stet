// Solves a network of decisions, uncertain events and payoffs (an influence diagram) in exact
// fractions, and says what it would be worth to learn something before choosing.

pub module

import ./fraction
import ./network
import ./problem
import ./rows
import ./solution
import ./solver

pub type Fraction = fraction.Fraction
pub type Network = network.Network
pub type Policy = solution.Policy
pub type Problem = problem.Problem
pub type Row = rows.Row
pub type Solution = solution.Solution

// Finds the best policy for each decision, and the payoff to expect from following them all.
pub fn solve(network: Network) -> Solution { solver.solve(network) }
