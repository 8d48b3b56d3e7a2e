// A network's full decision tree, which is what the solver's answers are proved to agree with. It
// has every variable and every table, and takes no shortcuts. None of this is built into a program.

part proofs/full_tree

import ./axis { Axis, States, are_distinct }
import ./factor { Factor }
import ./network { Network, is_declared, is_distribution }
import ./ratio { Ratio }
import ./timeline { Timeline }
import ./tree {
  Tree, are_weights, are_worth_the_same, averaged, is_worth_no_more, mentions, product_at,
}

// A network, with its own timeline or one that has more observations.
internal spec data Diagram { network: Network, timeline: Timeline }
  where timeline.has_shape_of(network.timeline)

internal spec fn Diagram.of(network: Network) -> Diagram {
  Diagram { network, timeline: network.timeline }
}

// Whether some choices and outcomes can all come about together.
internal spec fn Diagram.can_happen(self, world: States) -> Bool {
  product_at(@tables_of(@chances()), world).top != 0
}

// The best payoff that can be expected.
internal spec fn Diagram.best_payoff(self) -> Ratio { @tree_from(0).worth(States.first()) }

// Each decision comes after the chance variables that are first seen there. The ones that are never
// seen come last.
internal spec fn Diagram.tree_from(self, start: Int) -> Tree {
  decreases max(@network.variables.size - start, 0)

  if not (0 <= start < @network.variables.size) {
    return averaged(@revealed_at(none), :outcome(@tables_of(@chances()), @network.payoff_tables()))
  }

  rest = @tree_from(start + 1)
  if not @timeline.is_decision(start) { return rest }
  averaged(@revealed_at(start), :decision(@network.variables[start].axis, rest))
}

// How likely the observations made before `start` are, given the choices.
internal spec fn Diagram.odds_before(self, start: Int) -> Tree {
  averaged(@unseen_before(start), :odds(@tables_of(@chances())))
}

internal spec fn Diagram.is_chance(self, axis: Axis) -> Bool {
  is_declared(@network.variables, axis) and not @timeline.is_decision(axis.variable)
}

internal spec fn Diagram.is_seen_before(self, chance: Axis, start: Int) -> Bool {
  @is_chance(chance) and @timeline.observed_before(chance.variable) is some(first) and first < start
}

internal spec fn Diagram.chances(self) -> [Axis] {
  opaque

  claim is_ascending(result) and every axis: Axis { result.has(axis) == @is_chance(axis) }

  @network.variables.map(variable => variable.axis).filter(axis => @is_chance(axis))
}

internal spec fn Diagram.is_first_seen(self, chance: Axis, decision: Size?) -> Bool {
  @is_chance(chance) and @timeline.observed_before(chance.variable) == decision
}

internal spec fn Diagram.revealed_at(self, decision: Size?) -> [Axis] {
  opaque

  claim are_distinct(result)
  claim every axis: Axis { result.has(axis) == @is_first_seen(axis, decision) }

  @chances().filter(axis => @is_first_seen(axis, decision))
}

internal spec fn Diagram.unseen_before(self, start: Int) -> [Axis] {
  opaque

  claim are_distinct(result)
  claim every axis: Axis {
    result.has(axis) == (@is_chance(axis) and not @is_seen_before(axis, start))
  }

  @chances().filter(axis => not @is_seen_before(axis, start))
}

internal spec fn Diagram.tables_of(self, chances: [Axis]) -> [Factor] {
  require every axis in chances { @is_chance(axis) }

  chances.map(axis => @network.probabilities[axis.variable])
}

internal spec fn is_ascending(axes: [Axis]) -> Bool {
  every j in 0..axes.size {
    every i in 0..j { axes[i].variable < axes[j].variable }
  }
}
