// Networks whose answers are well known, for other tests to use.

import influence { Fraction, Network, Row }

pub fn number(text: Str) -> Fraction { Fraction.parse(text) else panic("{text} isn't a number") }

// Raiffa's oil wildcatter, who may pay for a seismic test before choosing whether to drill.
pub fn wildcatter() -> Network {
  var network = Network.new()
  network.add_chance("Oil", ["dry", "wet", "soaking"], [], [Row([], ["0.5", "0.3", "0.2"])])
  network.add_decision("Test", ["yes", "no"])
  network.add_chance(
    "Result",
    ["diffuse", "open", "closed", "none"],
    ["Test", "Oil"],
    [
      Row(["yes", "dry"], ["0.6", "0.3", "0.1", "0"]),
      Row(["yes", "wet"], ["0.3", "0.4", "0.3", "0"]),
      Row(["yes", "soaking"], ["0.1", "0.4", "0.5", "0"]),
      Row(["no", "dry"], ["0", "0", "0", "1"]),
      Row(["no", "wet"], ["0", "0", "0", "1"]),
      Row(["no", "soaking"], ["0", "0", "0", "1"]),
    ],
  )
  network.add_decision("Drill", ["yes", "no"])
  network.observe("Result", before: "Drill")
  network.add_payoff("Fee", ["Test"], [Row(["yes"], ["-10"]), Row(["no"], ["0"])])
  network.add_payoff(
    "Profit",
    ["Drill", "Oil"],
    [
      Row(["yes", "dry"], ["-70"]),
      Row(["yes", "wet"], ["50"]),
      Row(["yes", "soaking"], ["200"]),
      Row(["no", "dry"], ["0"]),
      Row(["no", "wet"], ["0"]),
      Row(["no", "soaking"], ["0"]),
    ],
  )
  network
}

// The host opens a door that hides a goat and wasn't picked. Nobody has been told to look at it.
pub fn monty_hall() -> Network {
  doors: List<Text> = ["1", "2", "3"]
  var opening = List<Row>(), winning = List<Row>()
  for car in doors {
    for pick in doors {
      odds = if car == pick { "1/2" } else { "1" }
      opening.push(Row([car, pick], doors.map(door => if door == car or door == pick {
        "0"
      } else {
        odds
      })))

      winning.push(Row([car, pick], [if car == pick { "1" } else { "0" }]))
    }
  }

  var network = Network.new()
  network.add_chance("Car", doors, [], [Row([], ["1/3", "1/3", "1/3"])])
  network.add_decision("First", doors)
  network.add_chance("Opened", doors, ["Car", "First"], opening)
  network.add_decision("Second", doors)
  network.add_payoff("Prize", ["Car", "Second"], winning)
  network
}

// The README's first network is a market and a launch. Each name ends in `suffix`, so that one
// network can have many copies.
pub fn add_market(edit network: Network, surveys: [Text], suffix: Str = "") {
  demand = "Demand{suffix}"
  network.add_chance(demand, ["high", "low"], [], [Row([], ["0.4", "0.6"])])
  rows = [Row(["high"], ["0.9", "0.1"]), Row(["low"], ["1/3", "2/3"])]
  for survey in surveys {
    network.add_chance("{survey}{suffix}", ["good", "bad"], [demand], rows)
  }
}

pub fn add_launch(edit network: Network, suffix: Str = "") {
  network.add_decision("Launch{suffix}", ["yes", "no"])
  network.add_payoff(
    "Profit{suffix}",
    ["Launch{suffix}", "Demand{suffix}"],
    [
      Row(["yes", "high"], ["100"]),
      Row(["yes", "low"], ["-50"]),
      Row(["no", "high"], ["0"]),
      Row(["no", "low"], ["0"]),
    ],
  )
}

pub fn launch(surveys: [Text] = ["Survey"]) -> Network {
  var network = Network.new()
  add_market(edit network, surveys)
  add_launch(edit network)
  network
}

pub fn with_poll(price: Str) -> Network {
  var network = launch()
  network.add_offer("Poll", "Survey", before: "Launch", price)
  network
}
