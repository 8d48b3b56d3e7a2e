// Raiffa's oil wildcatter, who may pay for a seismic test before choosing whether to drill.

import influence { Network, Row }

fn wildcatter() -> Network {
  var network = Network.new()
  network.add_chance("Oil", ["dry", "wet", "soaking"], given: [], rows: [
    Row([], ["0.5", "0.3", "0.2"]),
  ])

  network.add_decision("Test", ["yes", "no"])
  network.add_payoff("Fee", given: ["Test"], rows: [Row(["yes"], ["-10"]), Row(["no"], ["0"])])

  result_rows = [
    Row(["yes", "dry"], ["0.6", "0.3", "0.1", "0"]),
    Row(["yes", "wet"], ["0.3", "0.4", "0.3", "0"]),
    Row(["yes", "soaking"], ["0.1", "0.4", "0.5", "0"]),
    Row(["no", "dry"], ["0", "0", "0", "1"]),
    Row(["no", "wet"], ["0", "0", "0", "1"]),
    Row(["no", "soaking"], ["0", "0", "0", "1"]),
  ]
  network.add_chance("Result", ["diffuse", "open", "closed", "none"], ["Test", "Oil"], result_rows)

  network.add_decision("Drill", ["yes", "no"])
  network.observe("Result", before: "Drill")

  profit_rows = [
    Row(["yes", "dry"], ["-70"]),
    Row(["yes", "wet"], ["50"]),
    Row(["yes", "soaking"], ["200"]),
    Row(["no", "dry"], ["0"]),
    Row(["no", "wet"], ["0"]),
    Row(["no", "soaking"], ["0"]),
  ]
  network.add_payoff("Profit", ["Drill", "Oil"], profit_rows)
  network
}

fn main() {
  var network = wildcatter()
  solution = influence.solve(network)
  for policy in solution.policies { Console.print("{policy}\n") }
  Console.print("The expected payoff is {solution.expected_payoff}.")

  for each in influence.possible_observations(network) {
    Console.print("Knowing {each.chance} before {each.before} would be worth {each.value}.")
  }

  network.observe("Result", before: "Test") catch e { Console.print("{e}.") }
}
