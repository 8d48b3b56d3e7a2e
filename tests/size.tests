import influence { Network, Row, possible_observations, solve, value_of_observing }
import ./examples { number }

// A bet on a hidden coin, after hearing from some witnesses, who are each right nine times in ten.
fn bet(witnesses: Int, heard: Int) -> Network {
  var network = Network.new()
  network.add_chance("Coin", ["heads", "tails"], [], [Row([], ["1/2", "1/2"])])
  network.add_decision("Bet", ["no", "yes"])
  network.add_payoff(
    "Prize",
    ["Bet", "Coin"],
    [
      Row(["no", "heads"], ["0"]),
      Row(["no", "tails"], ["0"]),
      Row(["yes", "heads"], ["10"]),
      Row(["yes", "tails"], ["-10"]),
    ],
  )

  rows = [Row(["heads"], ["0.9", "0.1"]), Row(["tails"], ["0.1", "0.9"])]
  for at in 0..witnesses {
    network.add_chance("Witness {at}", ["heads", "tails"], ["Coin"], rows)
    if at < heard { network.observe("Witness {at}", before: "Bet") }
  }

  network
}

test "a caller can limit the size of the tables" {
  network = bet(witnesses: 4, heard: 3)
  expect solve(network, max_cells: 32).expected_payoff == number("4.72")
  expect solve(network, max_cells: 31) fails :too_large(31)
  expect value_of_observing(network, "Witness 3", "Bet", max_cells: 32) fails :too_large(32)
  expect possible_observations(network, max_cells: 32) fails :too_large(32)
  expect possible_observations(network, max_cells: 64).size == 2
}

test "a table that no machine could hold is refused, and not begun" {
  count = each(50, 62, 63, 200)
  expect solve(bet(witnesses: count, heard: count)) fails :too_large(_)
}

test "variables that nobody observes and no payoff depends on cost nothing" {
  expect solve(bet(witnesses: 200, heard: 1), max_cells: 8).expected_payoff == number("4")
}
