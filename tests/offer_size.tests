// An offer is either bought or skipped. So however many outcomes it has, it should take about the
// room that the network does with the variable observed, or with it hidden.

import influence { Fraction, Network, Row, solve, value_of_observing }
import random
import /test/networks { numbers_below, ratio }

const many = 16

// A network that's being drawn, and how many states each of its variables has.
// `signs` is how many outcomes of an effect of the demand can be seen.
type Draft { network: Network, sizes: Map<Text, Int>, rng: random.Rng, signs: Int = 1 }

fn Draft.situations(self, given: [Text]) -> List<List<Text>> {
  var all: List<List<Text>> = [[]]
  for name in given {
    all = all.flat_map(start => numbers_below(@sizes[name]).map(state => copy start + [state]))
  }

  all
}

// In each row of a table, one outcome is sure, or a few are possible, or nearly all.
fn Draft.add_chance(edit self, name: Str, size: Int, given: [Text]) {
  draws = [1, 3, 4 * size][@rng.below(3)]
  var rows = List<Row>()
  for when in @situations(given) {
    var counts = List.filled(size, 0)
    for _ in 0..draws { counts[@rng.below(size)] += 1 }
    rows.push(Row { when, numbers: counts.map(count => ratio(count, draws)) })
  }

  @network.add_chance(name, numbers_below(size), given, rows)
  @sizes[name] = size
}

fn Draft.add_decision(edit self, name: Str, size: Int) {
  @network.add_decision(name, numbers_below(size))
  @sizes[name] = size
}

fn Draft.add_payoff(edit self, given: [Text]) {
  var rows = List<Row>()
  for when in @situations(given) { rows.push(Row(when, ["{@rng.below(21) - 10}"])) }
  @network.add_payoff("{given}", given, rows)
}

// The demand may have a hidden cause, and an effect that a second decision may see.
fn random_shop(seed: u64) -> Draft {
  var draft = Draft { network: Network.new(), sizes: Map(), rng: random.new(seed) }
  draft.add_chance("Season", 1 + draft.rng.below(2), [])
  draft.add_chance("Demand", many, ["Season"])
  draft.add_decision("Order", [2, many][draft.rng.below(2)])
  draft.add_payoff(["Order", "Demand"])
  if draft.rng.below(3) == 0 { return draft }

  draft.add_chance("Sales", [2, many][draft.rng.below(2)], ["Demand"])
  draft.add_decision("Reorder", [2, many][draft.rng.below(2)])
  draft.add_payoff(["Reorder", ["Demand", "Sales"][draft.rng.below(2)]])
  if draft.rng.below(2) == 0 {
    draft.network.observe("Sales", before: "Reorder")
    draft.signs = draft.sizes["Sales"]
  }

  draft
}

// The best payoff, and the first power of two that's room enough to find it.
fn payoff_and_room(network: Network) -> (Fraction, Size) {
  var room: Size = many * many
  loop {
    solution = solve(network, max_cells: room) catch :too_large(_) {
      room *= 2
      continue
    }

    return (solution.expected_payoff, room)
  }
}

test "an offer takes a few times the room of seeing its variable or not, and earns the better" {
  set_time_limit(120s)
  draft = random_shop(u64(each(0..60)))
  hidden = draft.network
  var seen = copy hidden, offered = copy hidden
  seen.observe("Demand", before: "Order")
  offered.add_offer("Study", "Demand", before: "Order", price: "3")

  (skipping, hidden_room) = payoff_and_room(hidden)
  (seeing, seen_room) = payoff_and_room(seen)
  buying = seeing.sub(ratio(3, 1))
  best = if skipping.is_less_than(buying) { buying } else { skipping }

  // A sign still matters if the study is skipped. So each sign, demand and option counts twice.
  max_cells = max(4 * max(hidden_room, seen_room), 2 * draft.signs * many * many)
  expect solve(offered, max_cells).expected_payoff == best
  expect value_of_observing(offered, "Demand", before: "Order", max_cells) == seeing.sub(best)
}
