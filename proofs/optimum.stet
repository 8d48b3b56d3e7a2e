part of optimum

spec fn has_its_causes(diagram: Diagram, axes: [Axis]) -> Bool {
  is_ascending(axes) and every axis in axes {
    is_declared(diagram.network.variables, axis) and every cause: Axis {
      if is_declared(diagram.network.variables, cause)
          and diagram.timeline.causes(axis.variable).has(cause.variable) {
        axes.has(cause)
      }
    }
  }
}

spec fn has_all_that_matter(diagram: Diagram, chances: [Axis]) -> Bool {
  diagram.is_closed(chances) and every axis: Axis {
    if diagram.is_chance(axis) and not chances.has(axis) {
      diagram.is_first_seen(axis, none) and not mentions(diagram.payoffs(), axis)
    }
  }
}

// Whether an elimination's tables are worth what the full tree is from `start` on, and mention only
// what's known before then.
spec fn is_rolled_back(diagram: Diagram, elimination: Elimination, start: Int) -> Bool {
  opaque

  are_worth_the_same(elimination.outcomes(), diagram.tree_from(start))
    and are_worth_the_same(elimination.odds(), diagram.odds_before(start))
    and every axis: Axis {
      if elimination.mentions(axis) { is_known_before(diagram, axis, start) }
    }
}

spec fn is_known_before(diagram: Diagram, axis: Axis, start: Int) -> Bool {
  is_declared(diagram.network.variables, axis)
    and if diagram.is_chance(axis) {
      diagram.is_seen_before(axis, start)
    } else {
      axis.variable < start
    }
}

proof fn hidden_ones_go_first(
  diagram: Diagram,
  chances: [Axis],
  hidden: [Axis],
  start: Elimination,
  after: Elimination,
) {
  require has_all_that_matter(diagram, chances), are_distinct(hidden)

  spec weights = diagram.tables_of(chances)
  spec payoffs = diagram.payoffs()
  spec end = diagram.timeline.size()

  require every axis: Axis {
    hidden.has(axis) == (chances.has(axis) and diagram.is_first_seen(axis, none))
  }

  require are_worth_the_same(start.odds(), :odds(weights))
  require are_worth_the_same(start.outcomes(), :outcome(weights, payoffs))
  require every axis: Axis {
    if start.mentions(axis) { mentions(weights, axis) or mentions(payoffs, axis) }
  }

  require after.is_average_of(start, hidden)

  claim is_rolled_back(diagram, after, end)

  diagram.others_drop_out(chances, diagram.revealed_at(none), hidden, payoffs)
  diagram.others_drop_out(chances, diagram.unseen_before(end), hidden, payoffs)
  tree.same_when_averaged(hidden, start.odds(), :odds(weights))
  diagram.tables_are_weights(chances)
  prove every axis: Axis {
    if start.mentions(axis) {
      is_declared(diagram.network.variables, axis)
        and (chances.has(axis) or not diagram.is_chance(axis))
    }
  }
}

proof fn chances_are_passed_over(diagram: Diagram, elimination: Elimination, chance: Size) {
  require chance < diagram.timeline.size(), not diagram.timeline.is_decision(chance)
  require is_rolled_back(diagram, elimination, chance + 1)
  claim is_rolled_back(diagram, elimination, chance)

  tree.averaged_in_any_order(
    diagram.unseen_before(chance),
    diagram.unseen_before(chance + 1),
    :odds(diagram.tables_of(diagram.chances())),
  )
}

proof fn is_ready_to_decide(diagram: Diagram, elimination: Elimination, decision: Size) {
  require decision < diagram.timeline.size(), diagram.timeline.is_decision(decision)
  require is_rolled_back(diagram, elimination, decision + 1)
  claim elimination.odds().ignores(diagram.network.variables[decision].axis)

  diagram.odds_ignore_the_decision(decision)
}

// Whether an elimination's tables are worth what the full tree is once this many of a decision's
// offers have come up, and mention only what's known by then.
spec fn is_decided(
  diagram: Diagram,
  elimination: Elimination,
  decision: Size,
  offers: Int,
) -> Bool {
  opaque

  if decision >= diagram.timeline.size() or not (0 <= offers <= diagram.offers_at(decision).size) {
    return false
  }

  later = diagram.offers_at(decision)[offers..]
  are_worth_the_same(elimination.outcomes(), diagram.tree_after(decision, offers))
    and are_worth_the_same(elimination.odds(), averaged(later, diagram.odds_before(decision + 1)))
    and every axis: Axis {
      if elimination.mentions(axis) {
        is_known_before(diagram, axis, decision + 1)
          and axis.variable != decision
          and not later.has(axis)
      }
    }
}

proof fn what_can_happen_has_odds(diagram: Diagram, offers: [Axis], start: Int) {
  claim every world: States {
    not diagram.can_happen(world)
      or averaged(offers, diagram.odds_before(start)).worth(world).top != 0
  } by {
    weights = diagram.tables_of(diagram.chances())
    diagram.tables_are_weights(diagram.chances())
    tree.averaged_join(offers, diagram.unseen_before(start), :odds(weights))
    if diagram.can_happen(world) {
      tree.likely_leaf_counts(offers + diagram.unseen_before(start), weights, world, world)
    }
  }
}

proof fn rolls_back_one_decision(
  diagram: Diagram,
  decision: Size,
  before: Elimination,
  after: Elimination,
  best: Choices,
) {
  require decision < diagram.timeline.size(), diagram.timeline.is_decision(decision)

  spec made = diagram.network.variables[decision].axis

  require is_rolled_back(diagram, before, decision + 1), after.is_maximum_of(before, made, best)

  claim is_decided(diagram, after, decision, diagram.offers_at(decision).size)
  claim is_solved(diagram, decision, best)

  unfold is_rolled_back(diagram, before, decision + 1)
  rest = diagram.tree_from(decision + 1)
  tree.same_behind_a_node(made, before.outcomes(), rest)
  prove diagram.tree_after(decision, diagram.offers_at(decision).size) == :decision(made, rest)
  unfold is_decided(diagram, after, decision, diagram.offers_at(decision).size)

  prove every states: States {
    before.outcomes().along(made, states) == diagram.worths_at(decision, states)
  }

  what_can_happen_has_odds(diagram, [], decision + 1)
  unfold is_solved(diagram, decision, best)
}

proof fn is_ready_to_buy(diagram: Diagram, elimination: Elimination, decision: Size, at: Size) {
  require is_decided(diagram, elimination, decision, at + 1), decision < diagram.timeline.size()
  require at < diagram.offers_at(decision).size
  claim elimination.odds().is_even_on(diagram.offers_at(decision)[at])
  claim every axis: Axis {
    axis.variable < diagram.timeline.size() or not elimination.mentions(axis)
  }

  offer = diagram.offers_at(decision)[at]
  later = diagram.offers_at(decision)[at + 1..]
  unseen = diagram.unseen_before(decision + 1)
  tree.averaged_join(later, unseen, :odds(diagram.tables_of(diagram.chances())))
  diagram.odds_are_even(offer, later + unseen)
  tree.same_behind_a_node(
    offer,
    elimination.odds(),
    averaged(later, diagram.odds_before(decision + 1)),
  )
}

proof fn rolls_back_one_offer(
  diagram: Diagram,
  decision: Size,
  at: Size,
  before: Elimination,
  after: Elimination,
  best: Choices,
) {
  require decision < diagram.timeline.size(), at < diagram.offers_at(decision).size

  spec offer = diagram.offers_at(decision)[at]

  require is_decided(diagram, before, decision, at + 1), after.is_purchase_of(before, offer, best)

  claim is_decided(diagram, after, decision, at) and is_solved(diagram, offer.variable, best)

  unfold is_decided(diagram, before, decision, at + 1)
  offers = diagram.offers_at(decision)
  rest = diagram.tree_after(decision, at + 1)
  odds = diagram.odds_before(decision + 1)
  prove offers[at..][1..] == offers[at + 1..] and offers.has(offer)
  prove diagram.tree_after(decision, at) == :offer(offer, rest)
  prove averaged(offers[at..], odds) == :chance(offer, averaged(offers[at + 1..], odds))
  tree.same_behind_a_node(offer, before.outcomes(), rest)
  tree.same_behind_a_node(offer, before.odds(), averaged(offers[at + 1..], odds))
  prove is_decided(diagram, after, decision, at) by {
    unfold is_decided(diagram, after, decision, at)
  }

  prove diagram.timeline.offers_before(decision).find(offer.variable) == at
  prove every states: States {
    skip_or_buy(before.outcomes().along(offer, states)) == diagram.worths_at(offer.variable, states)
  } by {
    prove before.outcomes().along(offer, states) == rest.along(offer, states)
  }

  prove every axis in best.axes {
    is_declared(diagram.network.variables, axis)
      and diagram.timeline.is_known_by(axis.variable, offer.variable)
  } by {
    prove not offers[at..].has(axis)
  }

  what_can_happen_has_odds(diagram, offers[at..], decision + 1)
  unfold is_solved(diagram, offer.variable, best)
}

proof fn rolls_back_observations(
  diagram: Diagram,
  decision: Size,
  seen: [Axis],
  decided: Elimination,
  after: Elimination,
) {
  require decision < diagram.timeline.size(), diagram.timeline.is_decision(decision)
  require is_decided(diagram, decided, decision, 0), after.is_average_of(decided, seen)
  require are_distinct(seen),
    every axis: Axis { seen.has(axis) == diagram.revealed_at(decision).has(axis) }

  claim is_rolled_back(diagram, after, decision)

  unfold is_decided(diagram, decided, decision, 0)
  rest = diagram.tree_after(decision, 0)
  offers = diagram.offers_at(decision)
  prove offers[0..] == offers
  tree.same_when_averaged(seen, decided.outcomes(), rest)
  tree.averaged_in_any_order(seen, diagram.revealed_at(decision), rest)
  prove are_worth_the_same(after.outcomes(), diagram.tree_from(decision))

  leaves = Tree.odds(diagram.tables_of(diagram.chances()))
  unseen = diagram.unseen_before(decision + 1)
  tree.averaged_join(offers, unseen, leaves)
  prove are_distinct(offers + unseen)
  tree.same_when_averaged(seen, decided.odds(), averaged(offers + unseen, leaves))
  tree.averaged_join(seen, offers + unseen, leaves)
  prove are_distinct(seen + (offers + unseen))
  tree.averaged_in_any_order(seen + (offers + unseen), diagram.unseen_before(decision), leaves)
  prove are_worth_the_same(after.odds(), diagram.odds_before(decision))
  unfold is_rolled_back(diagram, after, decision)
}

proof fn nothing_is_left(diagram: Diagram, elimination: Elimination) {
  require is_rolled_back(diagram, elimination, 0)
  claim every axis: Axis { not elimination.mentions(axis) }
  claim elimination.odds().worth(States.first()) == Ratio.one()
  claim elimination.outcomes().worth(States.first()) == diagram.best_payoff()

  diagram.something_is_certain()
}
