// Finds a network's best payoff and choices, by working backward from its last decision.

part proofs/optimum

import ./axis { Axis, States, are_distinct, cell_of }
import ./elimination { Choices, Elimination }
import ./factor { Factor, axes_in, is_first_highest, mentions }
import ./fraction { Fraction }
import ./full_tree { Diagram, is_ascending }
import ./limit { TooLarge, fits }
import ./network { Network, is_declared }
import ./offer { purchase_axis }
import ./ratio { Ratio }
import ./timeline { Timeline }
import ./tree { Tree, are_worth_the_same, averaged, skip_or_buy }

// The choices are by the number of each decision and offer.
internal data Optimum { expected_payoff: Fraction, choices: Map<Size, Choices> }

// Solves the network as if it had this timeline, which may have more observations than its own.
internal fn optimize(network: Network, timeline: Timeline, max_cells: Size) -> Optimum {
  proved require timeline.has_shape_of(network.timeline)

  spec diagram = Diagram { network, timeline }

  claim if succeeds { result.expected_payoff.value() == diagram.best_payoff() }
  claim if succeeds { are_solved(diagram, result.choices, 0) }

  chances = relevant_chances(network, timeline)
  weights = chances.map(chance => table_of(network, chance, max_cells))
  payoffs = network.payoffs.values() + network.offers.values().map(offer => offer.cost)
  prove weights == diagram.tables_of(chances) and payoffs == diagram.payoffs()
  proof diagram.tables_are_weights(chances)
  var elimination = Elimination(weights, payoffs, max_cells)

  revealed = by_first_sight(chances, timeline)
  spec start = elimination
  elimination.average_over_all(revealed.get(none) else [])
  proof hidden_ones_go_first(diagram, chances, revealed.get(none) else [], start, elimination)

  var choices = Map<Size, Choices>()
  for decision in reverse 0..timeline.size() {
    invariant is_rolled_back(diagram, elimination, decision)
      and are_solved(diagram, choices, decision)

    if not timeline.is_decision(decision) {
      proof chances_are_passed_over(diagram, elimination, decision)
      continue
    }

    decide(network, timeline, decision, edit elimination, edit choices)
    spec decided = elimination
    elimination.average_over_all(revealed.get(decision) else [])
    proof rolls_back_observations(
      diagram,
      decision,
      revealed.get(decision) else [],
      decided,
      elimination,
    )
  }

  proof nothing_is_left(diagram, elimination)
  expected_payoff = elimination.expected_payoff()
  proof ratio.identities(expected_payoff.value())
  Optimum { expected_payoff, choices }
}

// Eliminates a decision and then its offers, from the last to the first, and adds their choices.
fn decide(
  network: Network,
  timeline: Timeline,
  decision: Size,
  edit elimination: Elimination,
  edit choices: Map<Size, Choices>,
) {
  proved require timeline.has_shape_of(network.timeline)
  proved require decision < timeline.size() and timeline.is_decision(decision)

  spec diagram = Diagram { network, timeline }

  proved require is_rolled_back(diagram, elimination, decision + 1)
  proved require are_solved(diagram, choices, decision + 1)
  claim if succeeds { is_decided(diagram, elimination, decision, 0) }
  claim if succeeds { are_solved(diagram, choices, decision) }

  spec undecided = elimination
  proof is_ready_to_decide(diagram, undecided, decision)
  best = elimination.maximize_over(network.variables[decision].axis)
  proof rolls_back_one_decision(diagram, decision, undecided, elimination, best)
  choices[decision] = best

  purchase = purchase_axis(timeline.size())
  offers = timeline.offers_before(decision)
  for at, offer in reverse offers {
    // The tables are worth what the tree is after the offers that are still to be eliminated.
    invariant is_decided(diagram, elimination, decision, at)
    invariant every turn, each in choices { is_solved(diagram, turn, each) and turn >= decision }
    invariant every turn, _ in old choices { choices.has(turn) }
    invariant choices.has(decision) and every later in offers[at..] { choices.has(later) }

    spec before = elimination
    proof is_ready_to_buy(diagram, before, decision, at)
    purchases = elimination.maximize_purchase(network.variables[offer].axis, purchase)
    proof rolls_back_one_offer(diagram, decision, at, before, elimination, purchases)
    choices[offer] = purchases
  }
}

// Whether there are choices for the decisions from `start` on and their offers, and none before.
spec fn are_solved(diagram: Diagram, choices: Map<Size, Choices>, start: Int) -> Bool {
  (every decision in max(start, 0)..diagram.timeline.size() {
    if diagram.timeline.is_decision(decision) {
      choices.has(decision)
        and every offer in diagram.timeline.offers_before(decision) { choices.has(offer) }
    }
  }) and (every turn, best in choices { turn >= start and is_solved(diagram, turn, best) })
}

// Whether some choices use only what's known at a decision or an offer, and are the full tree's.
internal spec fn is_solved(diagram: Diagram, turn: Size, best: Choices) -> Bool {
  opaque

  turn < diagram.timeline.size()
    and (diagram.timeline.is_decision(turn) or diagram.timeline.is_offer(turn))
    and (every axis in best.axes {
      is_declared(diagram.network.variables, axis)
        and diagram.timeline.is_known_by(axis.variable, turn)
    })
    and best.are_among(options_at(diagram.network, turn).size)
    and every world: States {
      not diagram.can_happen(world)
        or is_first_highest(diagram.worths_at(turn, world), best.options[cell_of(best.axes, world)])
    }
}

internal spec fn options_at(network: Network, turn: Size) -> [Text] {
  require turn < network.variables.size

  if network.timeline.is_offer(turn) { ["skip", "buy"] } else { network.variables[turn].states }
}

// An offer's table is only built now, since it can be far larger than any that the user wrote.
internal fn table_of(network: Network, chance: Axis, max_cells: Size) -> Factor {
  proved require Diagram.of(network).is_chance(chance)
  claim if succeeds { result == Diagram.of(network).table_of(chance) }

  if not network.timeline.is_offer(chance.variable) {
    return network.probabilities[chance.variable]
  }

  offer = network.offers[chance.variable]
  if not fits([offer.chance, offer.axis], max_cells) { fail TooLarge {} }
  offer.odds()
}

// A chance variable that leads to no payoff and no observation can't change anything.
fn relevant_chances(network: Network, timeline: Timeline) -> List<Axis> {
  proved require timeline.has_shape_of(network.timeline)
  claim has_all_that_matter(Diagram { network, timeline }, result)

  var targets = axes_in(network.payoffs.values()).map(axis => axis.variable)
  for variable in 0..timeline.size() {
    invariant every target in targets { target < timeline.size() }
    invariant every axis: Axis {
      if mentions(network.payoff_tables(), axis) { targets.has(axis.variable) }
    }

    invariant every earlier in 0..variable {
      if timeline.first_seen_at(earlier) is not none { targets.has(earlier) }
    }

    if timeline.first_seen_at(variable) is not none { targets.push(variable) }
  }

  axes = timeline.with_ancestors(targets).map(variable => network.variables[variable].axis)
  prove has_its_causes(Diagram { network, timeline }, axes)
  prove every target in targets { axes.has(network.variables[target].axis) }
  axes.filter(axis => not timeline.is_decision(axis.variable))
}

// Groups chance variables by the decision at which they're first known, leaving out the offers.
fn by_first_sight(chances: [Axis], timeline: Timeline) -> Map<Size?, List<Axis>> {
  proved require are_distinct(chances)
    and every chance in chances { chance.variable < timeline.size() }
  claim every decision: Size? {
    group = result.get(decision) else []
    are_distinct(group) and every axis: Axis {
      group.has(axis)
        == (chances.has(axis)
          and not timeline.is_offer(axis.variable)
          and timeline.first_seen_at(axis.variable) == decision)
    }
  }

  free = chances.filter(chance => not timeline.is_offer(chance.variable))

  // The proof takes a long search without this step.
  prove are_distinct(free)
  free.group_by(chance => timeline.first_seen_at(chance.variable))
}
