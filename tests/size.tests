import influence { Network, Row, possible_observations, solve, value_of_observing }
import ./examples { number }

// A bet on a hidden coin, after hearing from some witnesses, who are each right nine times in ten.
fn bet(witnesses: Int, heard: Int) -> Network {
  var network = Network.new()
  network.add_chance("Coin", ["heads", "tails"], [], [Row([], ["1/2", "1/2"])])
  network.add_decision("Bet", ["no", "yes"])
  network.add_payoff(
    "Prize",
    ["Bet", "Coin"],
    [
      Row(["no", "heads"], ["0"]),
      Row(["no", "tails"], ["0"]),
      Row(["yes", "heads"], ["10"]),
      Row(["yes", "tails"], ["-10"]),
    ],
  )

  rows = [Row(["heads"], ["0.9", "0.1"]), Row(["tails"], ["0.1", "0.9"])]
  for at in 0..witnesses {
    network.add_chance("Witness {at}", ["heads", "tails"], ["Coin"], rows)
    if at < heard { network.observe("Witness {at}", before: "Bet") }
  }

  network
}

test "a caller can limit the size of the tables" {
  network = bet(witnesses: 4, heard: 3)
  expect solve(network, max_cells: 32).expected_payoff == number("4.72")
  expect solve(network, max_cells: 31) fails :too_large(31)
  expect value_of_observing(network, "Witness 3", "Bet", max_cells: 32) fails :too_large(32)
  expect possible_observations(network, max_cells: 32) fails :too_large(32)
  expect possible_observations(network, max_cells: 64).size == 2
}

test "even an empty network needs one cell" {
  expect solve(Network.new(), max_cells: 0) fails :too_large(0)
  expect solve(Network.new(), max_cells: 1).expected_payoff == number("0")
}

test "a table that no machine could hold is refused, and not begun" {
  count = each(50, 62, 63, 200)
  expect solve(bet(witnesses: count, heard: count)) fails :too_large(_)
}

test "variables that nobody observes and no payoff depends on cost nothing" {
  expect solve(bet(witnesses: 200, heard: 1), max_cells: 8).expected_payoff == number("4")
}

test "the limit covers offers" {
  var network = bet(witnesses: 3, heard: 0)
  for at in 0..3 {
    network.add_offer("Tip {at}", "Witness {at}", before: "Bet", price: "0")
  }

  expect solve(network, max_cells: 108).expected_payoff == number("4.72")
  expect solve(network, max_cells: 107) fails :too_large(107)
  expect value_of_observing(network, "Coin", "Bet", max_cells: 107) fails :too_large(107)
  expect possible_observations(network, max_cells: 107) fails :too_large(107)
}

test "an offer's own table, of 400 million cells here, is refused and not begun" {
  tickets = List.filled_by(20_000, at => "{at}")
  var network = Network.new()
  network.add_chance("Winner", tickets, [], [Row([], tickets.map(_ => "1/20000"))])
  network.add_decision("Play", ["no", "yes"])
  network.add_offer("Leak", "Winner", before: "Play", price: "1")
  expect solve(network, max_cells: 1_000_000) fails :too_large(1_000_000)
}

// A ring of machines is inspected each day, and one can be repaired. A working machine earns 10,
// and is likelier to break if its neighbor is broken.
fn fleet(machines: Int, days: Int) -> Network {
  states: List<Text> = ["working", "broken"]
  repairs = List.filled_by(machines, at => "{at}") + ["none"]
  var network = Network.new()
  for at in 0..machines {
    network.add_chance("{at} on 0", states, [], [Row([], ["1", "0"])])
  }

  for day in 0..days {
    network.add_decision("Repair on {day}", repairs)
    for at in 0..machines {
      (today, tomorrow) = ("{at} on {day}", "{at} on {day + 1}")
      var rows = List<Row>()
      for repair in repairs {
        rows.extend([
          wear(["working", "working", repair], ["3/4", "1/4"], at),
          wear(["working", "broken", repair], ["1/2", "1/2"], at),
          wear(["broken", "working", repair], ["0", "1"], at),
          wear(["broken", "broken", repair], ["0", "1"], at),
        ])
      }

      given = [today, "{(at + 1) % machines} on {day}", "Repair on {day}"]
      network.observe(today, before: "Repair on {day}")
      network.add_chance(tomorrow, states, given, rows)
      network.add_payoff(tomorrow, [tomorrow], [Row(["working"], ["10"]), Row(["broken"], ["0"])])
    }
  }

  network
}

fn wear(when: [Text], odds: [Text], machine: Int) -> Row {
  if when[2] == "{machine}" { Row(when, ["1", "0"]) } else { Row(when, odds) }
}

test "five machines over twelve days can be solved in the room that it takes to value them" {
  set_time_limit(120s)
  network = fleet(machines: 5, days: 12)
  expect value_of_observing(network, "0 on 0", "Repair on 0", max_cells: 1_024) == number("0")
  expect solve(network, max_cells: 1_024).policies[11].choices.size == 32
}
