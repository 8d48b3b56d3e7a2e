// A process is a ring of parts, and each day's depend only on their neighbors the day before. So it
// should take little more room than one day's states do, however long it runs.

import influence { Network, Row, solve, value_of_observing }
import random
import /test/networks { Added }

const parts = 6
const days = 16
const sides: List<Text> = ["off", "on"]

// One day's parts, and three that are needed while the next day's take their place.
const room = 1 << (parts + 3)

const odds: List<List<Text>> = [["1", "0"], ["0", "1"], ["1/2", "1/2"], ["1/4", "3/4"]]
const amounts: List<List<Text>> = [["-3"], ["0"], ["1"], ["5"]]

// When the planner sees each day's parts.
type Watch = never_seen | seen_daily | seen_at_the_end

fn part_name(part: Int, day: Int) -> Text { "Part {part} on {day}" }
fn decision_name(day: Int) -> Text { "Decision on {day}" }

fn random_rows(given: Int, choices: [List<Text>], edit rng: random.Rng) -> List<Row> {
  List.filled_by(1 << given, cell => {
    when = List.filled_by(given, at => sides[(cell >> at) & 1])
    Row(when, choices[rng.below(choices.size)])
  })
}

// Each part follows itself and one of its two neighbors, and has a payoff of its own.
fn random_process(seed: u64, watch: Watch, take network: Network = Network.new()) -> Network {
  var rng = random.new(seed)
  for day in 0..=days {
    for part in 0..parts {
      name = part_name(part, day)
      neighbor = (part + [1, parts - 1][rng.below(2)]) % parts
      causes: List<Int> = if day == 0 { [] } else { [part, neighbor] }
      given = causes.map(cause => part_name(cause, day - 1))
      network.add_chance(name, sides, given, random_rows(given.size, odds, edit rng))
      network.add_payoff(name, [name], random_rows(1, amounts, edit rng))
    }

    network.add_decision(decision_name(day), sides)
  }

  // The last decision is a bet on each of the last day's parts.
  for part in 0..parts {
    given = [part_name(part, days), decision_name(days)]
    network.add_payoff("Bet on {part}", given, random_rows(2, amounts, edit rng))
    for day in 0..=days {
      match watch {
        :never_seen => {}
        :seen_daily => network.observe(part_name(part, day), before: decision_name(day))
        :seen_at_the_end => network.observe(part_name(part, day), before: decision_name(days))
      }
    }
  }

  network
}

test "a process is solved in little more room than one day takes, whenever it's seen" {
  set_time_limit(120s)
  network = random_process(u64(each(0..12)), each(Watch.all))
  expect solve(network, max_cells: room) succeeds
}

test "so is the value of seeing how it ends" {
  set_time_limit(120s)
  network = random_process(u64(each(0..12)), :never_seen)
  expect value_of_observing(network, part_name(0, days), decision_name(days), room) succeeds
}

// What bears on a bet on each day: a choice, a hidden event, or a choice by way of a daily result.
type Terms = chosen | hidden | chosen_with_results

fn add_terms(edit network: Network, terms: Terms) {
  if terms is :hidden {
    network.add_chance("Terms", sides, [], [Row([], ["1/4", "3/4"])])
  } else {
    network.add_decision("Terms", sides)
  }
}

fn process_on_terms(seed: u64, terms: Terms, added: Added) -> Network {
  var rng = random.new(~seed), network = Network.new()
  if added is :early { add_terms(edit network, terms) }
  network = random_process(seed, :never_seen, network)
  if added is :late { add_terms(edit network, terms) }

  for day in 0..=days {
    var given = [part_name(rng.below(parts), day), "Terms"]
    if terms is :chosen_with_results {
      network.add_chance("Result {day}", sides, given, random_rows(2, odds, edit rng))
      given[0] = "Result {day}"
    }

    network.add_payoff("Bet on day {day}", given, random_rows(2, amounts, edit rng))
  }

  network
}

test "a variable that bears on every day takes only its own room, wherever it's added" {
  set_time_limit(120s)
  (seed, terms) = (u64(each(0..8)), each(Terms.all))

  // The results tie the terms to the parts, so the last decision's bets have to make room for both.
  max_cells = room * sides.size * if terms is :chosen_with_results { sides.size } else { 1 }
  early = solve(process_on_terms(seed, terms, :early), max_cells)
  late = solve(process_on_terms(seed, terms, :late), max_cells)
  expect late.expected_payoff == early.expected_payoff
}
