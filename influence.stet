// Solves a network of decisions, uncertain events and payoffs (an influence diagram) in exact
// fractions, and says what it would be worth to learn something before choosing.

pub module

import ./fraction

pub type Fraction = fraction.Fraction
