// A network's full decision tree, which is what the solver's answers are proved to agree with. It
// has every variable and every table, and takes no shortcuts. None of this is built into a program.

part proofs/full_tree

import ./axis { Axis, States, are_distinct }
import ./factor { Factor, mentions }
import ./fraction { Fraction }
import ./network { Network, is_declared, is_distribution }
import ./ratio { Ratio }
import ./timeline { Timeline }
import ./tree {
  Tree, are_weights, are_worth_the_same, averaged, is_matched_by_skipping, is_worth_no_more,
  offered, product_at, skip_or_buy,
}

// A network, with its own timeline or one that has more observations.
internal spec data Diagram { network: Network, timeline: Timeline }
  where timeline.has_shape_of(network.timeline)

internal spec fn Diagram.of(network: Network) -> Diagram {
  Diagram { network, timeline: network.timeline }
}

// Whether some choices and outcomes can all come about together.
internal spec fn Diagram.can_happen(self, world: States) -> Bool {
  product_at(@tables_of(@chances()), world).top != 0
}

// The best payoff that can be expected.
internal spec fn Diagram.best_payoff(self) -> Ratio { @tree_from(0).worth(States.first()) }

// Each decision comes after the chance variables that are first seen there for free, and then its
// offers. The variables that are never seen come last.
internal spec fn Diagram.tree_from(self, start: Int) -> Tree {
  decreases max(@network.variables.size - start, 0)

  if not (0 <= start < @network.variables.size) {
    return averaged(@revealed_at(none), :outcome(@tables_of(@chances()), @payoffs()))
  }

  rest = @tree_from(start + 1)
  if not @timeline.is_decision(start) { return rest }
  made = Tree.decision(@network.variables[start].axis, rest)
  averaged(@revealed_at(start), offered(@offers_at(start), made))
}

// The tree that's left once this many of a decision's offers have come up.
internal spec fn Diagram.tree_after(self, decision: Size, offers: Int) -> Tree {
  require decision < @timeline.size() and 0 <= offers <= @offers_at(decision).size

  made = Tree.decision(@network.variables[decision].axis, @tree_from(decision + 1))
  offered(@offers_at(decision)[offers..], made)
}

// What each option of a decision or an offer is worth, if all the later choices are the best.
internal spec fn Diagram.worths_at(self, turn: Size, world: States) -> [Ratio] {
  require turn < @timeline.size()

  axis = @network.variables[turn].axis
  if not @timeline.is_offer(turn) { return @tree_from(turn + 1).along(axis, world) }
  decision = @timeline.first_seen_at(turn) else return []
  at = @timeline.offers_before(decision).find(turn) else return []
  skip_or_buy(@tree_after(decision, at + 1).along(axis, world))
}

internal spec fn Diagram.payoffs(self) -> [Factor] { @network.payoff_tables() + @network.costs() }

internal spec fn Diagram.offers_at(self, decision: Size) -> [Axis] {
  opaque

  require decision < @timeline.size()
  claim result.size == @timeline.offers_before(decision).size and is_ascending(result)
  claim every at, offer in @timeline.offers_before(decision) {
    result[at] == @network.variables[offer].axis
  }

  claim every axis: Axis {
    result.has(axis) == (@is_offer(axis) and @is_first_seen(axis, decision))
  }

  @timeline.offers_before(decision).map(offer => @network.variables[offer].axis)
}

// How likely the observations made before `start` are, given the choices.
internal spec fn Diagram.odds_before(self, start: Int) -> Tree {
  averaged(@unseen_before(start), :odds(@tables_of(@chances())))
}

// An offer's result counts as a chance variable.
internal spec fn Diagram.is_chance(self, axis: Axis) -> Bool {
  is_declared(@network.variables, axis) and not @timeline.is_decision(axis.variable)
}

internal spec fn Diagram.is_offer(self, axis: Axis) -> Bool {
  @is_chance(axis) and @timeline.is_offer(axis.variable)
}

internal spec fn Diagram.is_seen_before(self, chance: Axis, start: Int) -> Bool {
  @is_chance(chance) and @timeline.first_seen_at(chance.variable) is some(first) and first < start
}

internal spec fn Diagram.chances(self) -> [Axis] {
  opaque

  claim is_ascending(result) and every axis: Axis { result.has(axis) == @is_chance(axis) }

  @network.variables.map(variable => variable.axis).filter(axis => @is_chance(axis))
}

internal spec fn Diagram.is_first_seen(self, chance: Axis, decision: Size?) -> Bool {
  @is_chance(chance) and @timeline.first_seen_at(chance.variable) == decision
}

internal spec fn Diagram.revealed_at(self, decision: Size?) -> [Axis] {
  opaque

  claim are_distinct(result)
  claim every axis: Axis {
    result.has(axis) == (@is_first_seen(axis, decision) and not @is_offer(axis))
  }

  @chances().filter(axis => @is_first_seen(axis, decision) and not @is_offer(axis))
}

internal spec fn Diagram.unseen_before(self, start: Int) -> [Axis] {
  opaque

  claim are_distinct(result)
  claim every axis: Axis {
    result.has(axis) == (@is_chance(axis) and not @is_seen_before(axis, start))
  }

  @chances().filter(axis => not @is_seen_before(axis, start))
}

internal spec fn Diagram.tables_of(self, chances: [Axis]) -> [Factor] {
  require every axis in chances { @is_chance(axis) }

  chances.map(axis => @table_of(axis))
}

internal spec fn Diagram.table_of(self, chance: Axis) -> Factor {
  require @is_chance(chance)

  offer = @network.offers.get(chance.variable) else return @network.probabilities[chance.variable]
  offer.table()
}

internal spec fn is_ascending(axes: [Axis]) -> Bool {
  every j in 0..axes.size {
    every i in 0..j { axes[i].variable < axes[j].variable }
  }
}
