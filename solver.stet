// Solves a network by working backward from its last decision.

import ./axis { Axis, advance }
import ./elimination { Choices, Elimination }
import ./fraction { Fraction }
import ./network { Network }
import ./rows { state_names }
import ./solution { Policy, Solution }
import ./timeline { Timeline }

// The choices are by each decision's number, starting with the last.
internal data Optimum { expected_payoff: Fraction, choices: Map<Size, Choices> }

internal fn solve(network: Network, max_cells: Size) -> Solution {
  optimum = optimize(network, network.timeline, max_cells)
  policies =
    optimum.choices.map((decision, choices) => policy(network, decision, choices, max_cells))
  Solution { expected_payoff: optimum.expected_payoff, policies: policies.reversed() }
}

// Solves the network as if it had this timeline, which may have more observations than its own.
internal fn optimize(network: Network, timeline: Timeline, max_cells: Size) -> Optimum {
  chances = relevant_chances(network, timeline)
  weights = chances.map(chance => network.probabilities[chance.variable])
  var elimination = Elimination(weights, network.payoffs.values(), max_cells)

  revealed = chances.group_by(chance => timeline.observed_before(chance.variable))
  if revealed.get(none) is some(hidden) { elimination.average_over_all(hidden) }

  var choices = Map<Size, Choices>()
  for decision in reverse 0..timeline.size() {
    if not timeline.is_decision(decision) { continue }
    choices[decision] = elimination.maximize_over(network.variables[decision].axis)
    if revealed.get(decision) is some(observed) { elimination.average_over_all(observed) }
  }

  Optimum { expected_payoff: elimination.expected_payoff(), choices }
}

// A chance variable that leads to no payoff and no observation can't change anything.
fn relevant_chances(network: Network, timeline: Timeline) -> List<Axis> {
  var targets = network.payoffs.values().flat_map(payoff => payoff.axes.map(axis => axis.variable))
  for variable in 0..timeline.size() {
    if timeline.observed_before(variable) is not none { targets.push(variable) }
  }

  timeline.with_ancestors(targets)
    .filter(variable => not timeline.is_decision(variable))
    .map(variable => network.variables[variable].axis)
}

fn policy(network: Network, decision: Size, best: Choices, max_cells: Size) -> Policy {
  if not best.axes.all(axis => network.timeline.is_known(axis.variable, decision)) {
    panic("a policy depends only on what is known when its decision is made")
  }

  variable = network.variables[decision]
  known = best.axes.map(axis => network.variables[axis.variable])
  is_possible = possible_situations(network, best.axes, max_cells)
  var states = List.filled(known.size, 0), choices = Map<List<Text>, Text>()
  for cell, option in best.options {
    if is_possible[cell] {
      choices[state_names(known, states)] = variable.states[option]
    }

    _ = advance(edit states, best.axes)
  }

  Policy { decision: variable.name, depends_on: known.map(each => each.name), choices }
}

// Says of each combination of states, in reading order, whether any choices could bring it about.
// It counts the ways, treating decisions like chance. Only a table's zeros matter for that, so one
// that has none is trimmed to nothing.
fn possible_situations(network: Network, axes: [Axis], max_cells: Size) -> List<Bool> {
  involved = network.timeline.with_ancestors(axes.map(axis => axis.variable))
  supports = involved.filter_map(
    variable => network.probabilities.get(variable).map(table => table.support())
  )
  others =
    involved.map(variable => network.variables[variable].axis).filter(axis => not axes.has(axis))

  var elimination = Elimination(supports, [], max_cells)
  elimination.average_over_all(others)
  elimination.joint_weights(axes).values.map(ways => not ways.is_zero())
}
