import influence { Network, Row, possible_observations, solve, value_of_observing }
import ./examples { monty_hall, number, wildcatter }

test "knowing the oil lifts the wildcatter from 22.5 to 55" {
  expect value_of_observing(wildcatter(), "Oil", before: each("Test", "Drill")) == number("32.5")
}

test "what is already known is worth nothing" {
  expect value_of_observing(wildcatter(), "Result", before: "Drill") == number("0")
}

test "a test's result can't be had before choosing to test" {
  expect value_of_observing(wildcatter(), "Result", before: "Test") fails :influenced(
    "Result",
    "Test",
  )
}

test "observing, valuing or offering too early is refused by naming the last decision in the way" {
  var network = Network.new()
  options: List<Text> = ["yes", "no"]
  network.add_decision("Plant", options)
  network.add_decision("Spray", options)
  rows = options.flat_map(plant => options.map(spray => Row([plant, spray], ["1/2", "1/2"])))
  network.add_chance("Crop", ["good", "bad"], ["Plant", "Spray"], rows)

  expect network.observe("Crop", before: "Plant") fails :influenced("Crop", "Spray")
  expect value_of_observing(network, "Crop", before: "Plant") fails :influenced("Crop", "Spray")
  expect network.add_offer("Tip", "Crop", "Plant", "1") fails :influenced("Crop", "Spray")
}

test "every observation that Monty Hall's contestant could make is valued" {
  lines =
    possible_observations(monty_hall()).map(each => "{each.chance} {each.before} {each.value}")
  expect lines == ["Car First 2/3", "Car Second 2/3", "Opened Second 1/3"]
}

test "two observations can be worth something together, and nothing apart" {
  var network = Network.new()
  for coin in ["Penny", "Dime"] {
    network.add_chance(coin, ["heads", "tails"], [], [Row([], ["1/2", "1/2"])])
  }

  network.add_chance(
    "Match",
    ["yes", "no"],
    ["Penny", "Dime"],
    [
      Row(["heads", "heads"], ["1", "0"]),
      Row(["heads", "tails"], ["0", "1"]),
      Row(["tails", "heads"], ["0", "1"]),
      Row(["tails", "tails"], ["1", "0"]),
    ],
  )
  network.add_decision("Guess", ["yes", "no"])
  network.add_payoff(
    "Prize",
    ["Match", "Guess"],
    [
      Row(["yes", "yes"], ["1"]),
      Row(["yes", "no"], ["0"]),
      Row(["no", "yes"], ["0"]),
      Row(["no", "no"], ["1"]),
    ],
  )

  expect value_of_observing(network, each("Penny", "Dime"), before: "Guess") == number("0")
  network.observe("Penny", before: "Guess")
  expect value_of_observing(network, "Dime", before: "Guess") == number("1/2")
  expect solve(network).expected_payoff == number("1/2")
}
