// Turns a network's optimum into a solution, with a budget and with policies in the user's names.

part proofs/solver

import ./axis {
  Axis, States, advance, are_distinct, cell_count, cell_of, is_combination, rank, rank_at_the_ends,
  rank_decides_states, rank_is_cell,
}
import ./budget
import ./elimination { Choices }
import ./factor { is_first_highest }
import ./forecast { Possibilities }
import ./full_tree { Diagram }
import ./network { Network }
import ./offer { purchase_options }
import ./optimum { Optimum, is_solved, optimize, options_at }
import ./rows { Variable, are_named, axes_of, state_names }
import ./solution { Policy, Solution }
import ./story { Story, is_story_of }

internal fn solve(network: Network, max_cells: Size) -> Solution {
  claim if succeeds { is_solution(network, result) }

  Optimum { expected_payoff, choices } = optimize(network, network.timeline, max_cells)
  turns = network.timeline.turns()
  columns = turns.map(turn => choices[turn].axes)
  needs = Map.of(turns, turn => (turn, choices[turn].axes.map(axis => axis.variable)))
  times = network.timeline.times(needs)
  possibilities = Possibilities(Story.of_any_choices(network, times, max_cells), columns, max_cells)
  policies = turns.map(turn => policy(network, possibilities, turn, choices[turn]))
  offers = turns.filter(turn => network.timeline.is_offer(turn))
  (purchases, expected_spend) = budget.purchases(network, offers, choices, times, max_cells)
  Solution { expected_payoff, policies, purchases, expected_spend }
}

// Whether a solution has the full tree's payoff, the right policy for each decision and offer, and
// a budget that adds up.
internal spec fn is_solution(network: Network, solution: Solution) -> Bool {
  turns = network.timeline.turns_before(network.variables.size)
  offers = turns.filter(turn => network.timeline.is_offer(turn))
  solution.expected_payoff.value() == Diagram.of(network).best_payoff()
    and budget.is_budget(network, offers, solution.purchases, solution.expected_spend)
    and solution.policies.size == turns.size
    and every at, turn in turns { is_policy(network, turn, solution.policies[at]) }
}

spec fn is_policy(network: Network, turn: Size, policy: Policy) -> Bool {
  opaque

  if turn >= network.variables.size { return false }
  diagram = Diagram.of(network)
  options = options_at(network, turn)

  // It depends only on what's known.
  is_known = every name in policy.depends_on {
    network.number_of(name) is some(column) and network.timeline.is_known_by(column, turn)
  }

  if policy.decision != network.variables[turn].name or not is_known { return false }

  // Whatever comes about, it has a row for that, with the first of the full tree's best options.
  columns = network.named(policy.depends_on)
  is_best = every world: States {
    if diagram.can_happen(world) {
      any situation, choice in policy.choices {
        are_named(columns, world, situation) and any option in 0..options.size {
          is_first_highest(diagram.worths_at(turn, world), option) and choice == options[option]
        }
      }
    }
  }

  // It has no row for what can't come about.
  is_best and every situation, _ in policy.choices {
    any world: States {
      diagram.can_happen(world) and are_named(columns, world, situation)
    }
  }
}

fn policy(network: Network, possibilities: Possibilities, turn: Size, best: Choices) -> Policy {
  proved require is_story_of(Diagram.of(network), possibilities.story())
  proved require is_solved(Diagram.of(network), turn, best)
  claim if succeeds { is_policy(network, turn, result) }

  variable = network.variables[turn]
  options = if network.timeline.is_offer(turn) { purchase_options } else { variable.states }
  known = best.axes.map(axis => network.variables[axis.variable])
  is_possible = possibilities.of(best.axes)
  named = Policy {
    decision: variable.name,
    depends_on: known.map(each => each.name),
    choices: named_choices(options, known, best, is_possible),
  }

  proof rows_make_a_policy(network, turn, known, best, is_possible, named)
  named
}

// Writes the choices in the user's names, for the situations that are possible.
fn named_choices(
  options: [Text],
  known: [Variable],
  best: Choices,
  is_possible: [Bool],
) -> Map<List<Text>, Text> {
  proved require are_aligned(options, known, best, is_possible)
  claim has_rows(result, options, known, best, is_possible, best.options.size)

  var states = List.filled(known.size, 0), choices = Map<List<Text>, Text>()
  proof rank_at_the_ends(best.axes, states)
  for cell, option in best.options {
    invariant is_combination(best.axes, states)
      and (cell == best.options.size or rank(best.axes, states) == cell)
    invariant has_rows(choices, options, known, best, is_possible, cell)

    if is_possible[cell] {
      situation = state_names(known, states)
      proof only_one_cell_is_named(known, states, situation)
      choices[situation] = options[option]
    }

    _ = advance(edit states, best.axes)
  }

  choices
}
