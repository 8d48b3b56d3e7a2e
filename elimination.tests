import ./helpers { factor }
import ./offer { Offer }

const rain = Axis { variable: 0, size: 2 }
const forecast = Axis { variable: 1, size: 2 }
const umbrella = Axis { variable: 2, size: 2 }

// It rains one day in four, and the forecast is right four times in five.
fn walk() -> Elimination {
  weights = [factor([rain], [3, 1]), factor([rain, forecast], [4, 1, 1, 4])]
  Elimination(weights, [factor([rain, umbrella], [20, 10, -20, 10])], max_cells: 8)
}

test "a decision can use the variables that are eliminated after it" {
  var elimination = walk()
  elimination.average_over_all([rain])
  expect elimination.maximize_over(umbrella) == Choices { axes: [forecast], options: [0, 1] }
  elimination.average_over_all([forecast])
  expect elimination.expected_payoff() == Fraction.ratio(29, 2)
}

test "a decision can't use those that are eliminated before it" {
  var elimination = walk()
  elimination.average_over_all([rain, forecast])
  expect elimination.maximize_over(umbrella) == Choices { axes: [], options: [0] }
  expect elimination.expected_payoff() == Fraction.whole(10)
}

test "an even chance is averaged over, though trimming leaves no table for it" {
  var elimination = Elimination([factor([rain], [1, 1])], [factor([rain], [0, 7])], max_cells: 2)
  elimination.average_over_all([rain])
  expect elimination.expected_payoff() == Fraction.ratio(7, 2)
}

test "weights that mention a decision still count once it's gone" {
  weights = [factor([rain, umbrella], [3, 6, 1, 2]), factor([umbrella], [2, 1])]
  var elimination = Elimination(weights, [factor([rain], [0, 8])], max_cells: 4)
  _ = elimination.maximize_over(umbrella)
  elimination.average_over_all([rain])
  expect elimination.expected_payoff() == Fraction.whole(2)
}

test "the cause of many effects is eliminated last, or its table would have 2^61 cells" {
  effects = List.filled_by(60, at => Axis { variable: at + 1, size: 2 })
  weights = effects.map(effect => factor([rain, effect], [4, 0, 1, 3]))
  var elimination =
    Elimination(weights, effects.map(effect => factor([effect], [0, 8])), max_cells: 4)
  elimination.average_over_all([rain] + effects)
  expect elimination.expected_payoff() == Fraction.whole(60 * 3)
}

test "a result is bought only if it earns more than its price" {
  (price, option, payoff) = each((4, 1, "10.5"), (0, 1, "14.5"), (5, 0, "10"))
  report = Axis { variable: 3, size: 3 }
  offer = Offer(forecast, report, Fraction.whole(price))
  weights = [factor([rain], [3, 1]), factor([rain, forecast], [4, 1, 1, 4]), offer.odds()]
  payoffs = [factor([rain, umbrella], [20, 10, -20, 10]), offer.cost]
  var elimination = Elimination(weights, payoffs, max_cells: 12)
  elimination.average_over_all([rain, forecast])
  expect elimination.maximize_over(umbrella) == Choices { axes: [report], options: [0, 1, 0] }
  expect elimination.maximize_purchase(report, Axis { variable: 4, size: 2 })
    == Choices { axes: [], options: [option] }
  expect elimination.expected_payoff() == Fraction.parse(payoff)
}
