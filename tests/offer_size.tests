// An offer is either bought or skipped. So however many outcomes it has, it should take about the
// room that the network does with the variable observed, or with it hidden.

import influence { Fraction, Network, solve, value_of_observing }
import ./attempts { first_fit }
import /test/draft { Draft }
import /test/networks { ratio }

const many = 16

// `signs` is how many outcomes can be seen of an effect of the demand.
data Shop { network: Network, signs: Int = 1 }

// The demand may have a hidden cause, and an effect that a second decision may see.
fn random_shop(seed: u64) -> Shop {
  var draft = Draft(seed)
  draft.add_chance("Season", 1 + draft.rng.below(2), [])
  draft.add_chance("Demand", many, ["Season"])
  draft.add_decision("Order", [2, many][draft.rng.below(2)])
  draft.add_payoff(["Order", "Demand"])
  if draft.rng.below(3) == 0 { return Shop { network: draft.network } }

  draft.add_chance("Sales", [2, many][draft.rng.below(2)], ["Demand"])
  draft.add_decision("Reorder", [2, many][draft.rng.below(2)])
  draft.add_payoff(["Reorder", ["Demand", "Sales"][draft.rng.below(2)]])
  if draft.rng.below(2) == 0 {
    draft.network.observe("Sales", before: "Reorder")
    return Shop { network: draft.network, signs: draft.sizes["Sales"] }
  }

  Shop { network: draft.network }
}

// The best payoff, and the first power of two that's room enough to find it.
fn payoff_and_room(network: Network) -> (Fraction, Size) {
  (solution, room) = first_fit(network, from: many * many, limit => 2 * limit)
  (solution.expected_payoff, room)
}

test "an offer takes a few times the room of seeing its variable or not, and earns the better" {
  set_time_limit(120s)
  shop = random_shop(u64(each(0..60)))
  hidden = shop.network
  var seen = copy hidden, offered = copy hidden
  seen.observe("Demand", before: "Order")
  offered.add_offer("Study", "Demand", before: "Order", price: "3")

  (skipping, hidden_room) = payoff_and_room(hidden)
  (seeing, seen_room) = payoff_and_room(seen)
  buying = seeing.sub(ratio(3, 1))
  best = if skipping.is_less_than(buying) { buying } else { skipping }

  // A sign still matters if the study is skipped. So each sign, demand and option counts twice.
  max_cells = max(4 * max(hidden_room, seen_room), 2 * shop.signs * many * many)
  expect solve(offered, max_cells).expected_payoff == best
  expect value_of_observing(offered, "Demand", before: "Order", max_cells) == seeing.sub(best)
}
