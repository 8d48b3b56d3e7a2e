// A process is a ring of parts, and each day's depend only on their neighbors the day before. So it
// should take little more room than one day's states do, however long it runs.

import influence { Network, Row, solve, value_of_observing }
import random
import /test/draft { Draft }
import /test/networks { Added }

const parts = 6
const days = 16
const sides = 2

// One day's parts, and three that are needed while the next day's take their place.
const room = 1 << (parts + 3)

const odds: List<List<Text>> = [["1", "0"], ["0", "1"], ["1/2", "1/2"], ["1/4", "3/4"]]
const amounts = [-3, 0, 1, 5]

// When the planner sees each day's parts.
type Watch = never_seen | seen_daily | seen_at_the_end

fn part_name(part: Int, day: Int) -> Text { "Part {part} on {day}" }
fn decision_name(day: Int) -> Text { "Decision on {day}" }

// Each part follows itself and one of its two neighbors, and has a payoff of its own.
fn add_process(edit draft: Draft, watch: Watch) {
  for day in 0..=days {
    for part in 0..parts {
      name = part_name(part, day)
      neighbor = (part + [1, parts - 1][draft.rng.below(2)]) % parts
      causes: List<Int> = if day == 0 { [] } else { [neighbor, part] }
      given = causes.map(cause => part_name(cause, day - 1))
      draft.add_chance_from(odds, name, given)
      draft.add_payoff_from(amounts, [name])
    }

    draft.add_decision(decision_name(day), sides)
  }

  // The last decision is a bet on each of the last day's parts.
  for part in 0..parts {
    draft.add_payoff_from(amounts, [decision_name(days), part_name(part, days)])
    for day in 0..=days {
      match watch {
        :never_seen => {}
        :seen_daily => draft.network.observe(part_name(part, day), before: decision_name(day))
        :seen_at_the_end => draft.network.observe(part_name(part, day), before: decision_name(days))
      }
    }
  }
}

fn random_process(seed: u64, watch: Watch) -> Network {
  var draft = Draft(seed)
  add_process(edit draft, watch)
  draft.network
}

test "a process is solved in little more room than one day takes, whenever it's seen" {
  set_time_limit(120s)
  network = random_process(u64(each(0..12)), each(Watch.all))
  expect solve(network, max_cells: room) succeeds
}

test "seeing how a process ends is valued in little more room than one day takes" {
  set_time_limit(120s)
  network = random_process(u64(each(0..12)), :never_seen)
  expect value_of_observing(network, part_name(0, days), decision_name(days), room) succeeds
}

// What bears on a bet on each day: a choice, a hidden event, or a choice by way of a daily result.
type Terms = chosen | hidden | chosen_with_results

fn add_terms(edit draft: Draft, terms: Terms) {
  if terms is :hidden {
    draft.add_chance_with([Row([], ["1/4", "3/4"])], "Terms", [])
  } else {
    draft.add_decision("Terms", sides)
  }
}

fn process_on_terms(seed: u64, terms: Terms, added: Added) -> Network {
  var draft = Draft(seed)
  if added is :early { add_terms(edit draft, terms) }
  add_process(edit draft, :never_seen)
  if added is :late { add_terms(edit draft, terms) }

  draft.rng = random.new(~seed)
  for day in 0..=days {
    var given: List<Text> = ["Terms", part_name(draft.rng.below(parts), day)]
    if terms is :chosen_with_results {
      draft.add_chance_from(odds, "Result {day}", given)
      given[1] = "Result {day}"
    }

    draft.add_payoff_from(amounts, given)
  }

  draft.network
}

test "a variable that bears on every day takes only its own room, wherever it's added" {
  set_time_limit(120s)
  (seed, terms) = (u64(each(0..8)), each(Terms.all))

  // The results tie the terms to the parts, so the last decision's bets have to make room for both.
  max_cells = room * sides * if terms is :chosen_with_results { sides } else { 1 }
  early = solve(process_on_terms(seed, terms, :early), max_cells)
  late = solve(process_on_terms(seed, terms, :late), max_cells)
  expect late.expected_payoff == early.expected_payoff
}
