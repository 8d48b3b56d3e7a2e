// Solves a network of decisions, uncertain events and payoffs (an influence diagram) in exact
// fractions, and says what it would be worth to learn something before choosing.

pub module

import ./fraction
import ./network
import ./problem
import ./rows

pub type Fraction = fraction.Fraction
pub type Network = network.Network
pub type Problem = problem.Problem
pub type Row = rows.Row
