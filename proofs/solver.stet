part of solver

spec fn has_its_causes(diagram: Diagram, axes: [Axis]) -> Bool {
  is_ascending(axes) and every axis in axes {
    is_declared(diagram.network.variables, axis) and every cause: Axis {
      if is_declared(diagram.network.variables, cause)
          and diagram.timeline.causes(axis.variable).has(cause.variable) {
        axes.has(cause)
      }
    }
  }
}

spec fn has_all_that_matter(diagram: Diagram, chances: [Axis]) -> Bool {
  diagram.is_closed(chances) and every axis: Axis {
    if diagram.is_chance(axis) and not chances.has(axis) {
      diagram.is_first_seen(axis, none) and not mentions(diagram.payoffs(), axis)
    }
  }
}

// Whether an elimination's tables are worth what the full tree is from `start` on, and mention only
// what's known before then.
spec fn is_rolled_back(diagram: Diagram, elimination: Elimination, start: Int) -> Bool {
  opaque

  are_worth_the_same(elimination.outcomes(), diagram.tree_from(start))
    and are_worth_the_same(elimination.odds(), diagram.odds_before(start))
    and every axis: Axis {
      if elimination.mentions(axis) { is_known_before(diagram, axis, start) }
    }
}

spec fn is_known_before(diagram: Diagram, axis: Axis, start: Int) -> Bool {
  is_declared(diagram.network.variables, axis)
    and if diagram.is_chance(axis) {
      diagram.is_seen_before(axis, start)
    } else {
      axis.variable < start
    }
}

proof fn hidden_ones_go_first(
  diagram: Diagram,
  chances: [Axis],
  hidden: [Axis],
  start: Elimination,
  after: Elimination,
) {
  require has_all_that_matter(diagram, chances), are_distinct(hidden)

  spec weights = diagram.tables_of(chances)
  spec payoffs = diagram.payoffs()
  spec end = diagram.timeline.size()

  require every axis: Axis {
    hidden.has(axis) == (chances.has(axis) and diagram.is_first_seen(axis, none))
  }

  require are_worth_the_same(start.odds(), :odds(weights))
  require are_worth_the_same(start.outcomes(), :outcome(weights, payoffs))
  require every axis: Axis {
    if start.mentions(axis) { mentions(weights, axis) or mentions(payoffs, axis) }
  }

  require after.is_average_of(start, hidden)

  claim is_rolled_back(diagram, after, end)

  diagram.others_drop_out(chances, diagram.revealed_at(none), hidden, payoffs)
  diagram.others_drop_out(chances, diagram.unseen_before(end), hidden, payoffs)
  tree.same_when_averaged(hidden, start.odds(), :odds(weights))
  diagram.tables_are_weights(chances)
  prove every axis: Axis {
    if start.mentions(axis) {
      is_declared(diagram.network.variables, axis)
        and (chances.has(axis) or not diagram.is_chance(axis))
    }
  }
}

proof fn chances_are_passed_over(diagram: Diagram, elimination: Elimination, chance: Size) {
  require chance < diagram.timeline.size(), not diagram.timeline.is_decision(chance)
  require is_rolled_back(diagram, elimination, chance + 1)
  claim is_rolled_back(diagram, elimination, chance)

  tree.averaged_in_any_order(
    diagram.unseen_before(chance),
    diagram.unseen_before(chance + 1),
    :odds(diagram.tables_of(diagram.chances())),
  )
}

proof fn is_ready_to_decide(diagram: Diagram, elimination: Elimination, decision: Size) {
  require decision < diagram.timeline.size(), diagram.timeline.is_decision(decision)
  require is_rolled_back(diagram, elimination, decision + 1)
  claim elimination.odds().ignores(diagram.network.variables[decision].axis)

  diagram.odds_ignore_the_decision(decision)
}

// Whether an elimination's tables are worth what the full tree is once this many of a decision's
// offers have come up, and mention only what's known by then.
spec fn is_decided(
  diagram: Diagram,
  elimination: Elimination,
  decision: Size,
  offers: Int,
) -> Bool {
  opaque

  if decision >= diagram.timeline.size() or not (0 <= offers <= diagram.offers_at(decision).size) {
    return false
  }

  later = diagram.offers_at(decision)[offers..]
  are_worth_the_same(elimination.outcomes(), diagram.tree_after(decision, offers))
    and are_worth_the_same(elimination.odds(), averaged(later, diagram.odds_before(decision + 1)))
    and every axis: Axis {
      if elimination.mentions(axis) {
        is_known_before(diagram, axis, decision + 1)
          and axis.variable != decision
          and not later.has(axis)
      }
    }
}

proof fn what_can_happen_has_odds(diagram: Diagram, offers: [Axis], start: Int) {
  claim every world: States {
    not diagram.can_happen(world)
      or averaged(offers, diagram.odds_before(start)).worth(world).top != 0
  } by {
    weights = diagram.tables_of(diagram.chances())
    diagram.tables_are_weights(diagram.chances())
    tree.averaged_join(offers, diagram.unseen_before(start), :odds(weights))
    if diagram.can_happen(world) {
      tree.likely_leaf_counts(offers + diagram.unseen_before(start), weights, world, world)
    }
  }
}

proof fn rolls_back_one_decision(
  diagram: Diagram,
  decision: Size,
  before: Elimination,
  after: Elimination,
  best: Choices,
) {
  require decision < diagram.timeline.size(), diagram.timeline.is_decision(decision)

  spec made = diagram.network.variables[decision].axis

  require is_rolled_back(diagram, before, decision + 1), after.is_maximum_of(before, made, best)

  claim is_decided(diagram, after, decision, diagram.offers_at(decision).size)
  claim is_solved(diagram, decision, best)

  unfold is_rolled_back(diagram, before, decision + 1)
  rest = diagram.tree_from(decision + 1)
  tree.same_behind_a_node(made, before.outcomes(), rest)
  prove diagram.tree_after(decision, diagram.offers_at(decision).size) == :decision(made, rest)
  unfold is_decided(diagram, after, decision, diagram.offers_at(decision).size)

  prove every states: States {
    before.outcomes().along(made, states) == diagram.worths_at(decision, states)
  }

  what_can_happen_has_odds(diagram, [], decision + 1)
  unfold is_solved(diagram, decision, best)
}

proof fn is_ready_to_buy(diagram: Diagram, elimination: Elimination, decision: Size, at: Size) {
  require is_decided(diagram, elimination, decision, at + 1), decision < diagram.timeline.size()
  require at < diagram.offers_at(decision).size
  claim elimination.odds().is_even_on(diagram.offers_at(decision)[at])
  claim every axis: Axis {
    axis.variable < diagram.timeline.size() or not elimination.mentions(axis)
  }

  offer = diagram.offers_at(decision)[at]
  later = diagram.offers_at(decision)[at + 1..]
  unseen = diagram.unseen_before(decision + 1)
  tree.averaged_join(later, unseen, :odds(diagram.tables_of(diagram.chances())))
  diagram.odds_are_even(offer, later + unseen)
  tree.same_behind_a_node(
    offer,
    elimination.odds(),
    averaged(later, diagram.odds_before(decision + 1)),
  )
}

proof fn rolls_back_one_offer(
  diagram: Diagram,
  decision: Size,
  at: Size,
  before: Elimination,
  after: Elimination,
  best: Choices,
) {
  require decision < diagram.timeline.size(), at < diagram.offers_at(decision).size

  spec offer = diagram.offers_at(decision)[at]

  require is_decided(diagram, before, decision, at + 1), after.is_purchase_of(before, offer, best)

  claim is_decided(diagram, after, decision, at) and is_solved(diagram, offer.variable, best)

  unfold is_decided(diagram, before, decision, at + 1)
  offers = diagram.offers_at(decision)
  rest = diagram.tree_after(decision, at + 1)
  odds = diagram.odds_before(decision + 1)
  prove offers[at..][1..] == offers[at + 1..] and offers.has(offer)
  prove diagram.tree_after(decision, at) == :offer(offer, rest)
  prove averaged(offers[at..], odds) == :chance(offer, averaged(offers[at + 1..], odds))
  tree.same_behind_a_node(offer, before.outcomes(), rest)
  tree.same_behind_a_node(offer, before.odds(), averaged(offers[at + 1..], odds))
  prove is_decided(diagram, after, decision, at) by {
    unfold is_decided(diagram, after, decision, at)
  }

  prove diagram.timeline.offers_before(decision).find(offer.variable) == at
  prove every states: States {
    skip_or_buy(before.outcomes().along(offer, states)) == diagram.worths_at(offer.variable, states)
  } by {
    prove before.outcomes().along(offer, states) == rest.along(offer, states)
  }

  prove every axis in best.axes {
    is_declared(diagram.network.variables, axis)
      and diagram.timeline.is_known_by(axis.variable, offer.variable)
  } by {
    prove not offers[at..].has(axis)
  }

  what_can_happen_has_odds(diagram, offers[at..], decision + 1)
  unfold is_solved(diagram, offer.variable, best)
}

proof fn rolls_back_observations(
  diagram: Diagram,
  decision: Size,
  seen: [Axis],
  decided: Elimination,
  after: Elimination,
) {
  require decision < diagram.timeline.size(), diagram.timeline.is_decision(decision)
  require is_decided(diagram, decided, decision, 0), after.is_average_of(decided, seen)
  require are_distinct(seen),
    every axis: Axis { seen.has(axis) == diagram.revealed_at(decision).has(axis) }

  claim is_rolled_back(diagram, after, decision)

  unfold is_decided(diagram, decided, decision, 0)
  rest = diagram.tree_after(decision, 0)
  offers = diagram.offers_at(decision)
  prove offers[0..] == offers
  tree.same_when_averaged(seen, decided.outcomes(), rest)
  tree.averaged_in_any_order(seen, diagram.revealed_at(decision), rest)
  prove are_worth_the_same(after.outcomes(), diagram.tree_from(decision))

  leaves = Tree.odds(diagram.tables_of(diagram.chances()))
  unseen = diagram.unseen_before(decision + 1)
  tree.averaged_join(offers, unseen, leaves)
  prove are_distinct(offers + unseen)
  tree.same_when_averaged(seen, decided.odds(), averaged(offers + unseen, leaves))
  tree.averaged_join(seen, offers + unseen, leaves)
  prove are_distinct(seen + (offers + unseen))
  tree.averaged_in_any_order(seen + (offers + unseen), diagram.unseen_before(decision), leaves)
  prove are_worth_the_same(after.odds(), diagram.odds_before(decision))
  unfold is_rolled_back(diagram, after, decision)
}

proof fn nothing_is_left(diagram: Diagram, elimination: Elimination) {
  require is_rolled_back(diagram, elimination, 0)
  claim every axis: Axis { not elimination.mentions(axis) }
  claim elimination.odds().worth(States.first()) == Ratio.one()
  claim elimination.outcomes().worth(States.first()) == diagram.best_payoff()

  diagram.something_is_certain()
}

// Possible situations.

// Whether a table is 1 where another isn't 0, and 0 elsewhere, with no more axes.
spec fn is_support(support: Factor, table: Factor) -> Bool {
  (every axis in support.axes { table.axes.has(axis) }) and every states: States {
    support.at(states) == if table.at(states) == Ratio.zero() { Ratio.zero() } else { Ratio.one() }
  }
}

spec fn has_supports(diagram: Diagram, story: Story) -> Bool {
  every axis: Axis {
    tables = story.tables_of(axis)
    if diagram.is_chance(axis) {
      tables.size == 1 and is_support(tables[0], diagram.table_of(axis))
    } else {
      tables.size == 0
    }
  }
}

proof fn supports_tell_the_story(diagram: Diagram, story: Story) {
  require has_supports(diagram, story), diagram.timeline.is_ranked_by(story.ranks)
  claim is_story_of(diagram, story)

  prove every world: States { story.allows(world) == diagram.can_happen(world) } by {
    supports_allow_alike(diagram, story, diagram.chances(), world)
  }

  prove story.allows(diagram.completed([], States.first()))
  prove every axis: Axis {
    every cause: Axis {
      if mentions(story.tables_of(axis), cause) {
        cause == axis or story.rank_of(cause) < story.rank_of(axis)
      }
    }
  } by {
    diagram.table_facts(axis)
  }

  prove every rank: Int {
    every start: States {
      if story.allows_up_to(rank, start) { story.can_go_on(rank, start) }
    }
  } by {
    any_start_can_go_on(diagram, story, rank, start)
  }

  prove story.is_causal() by { unfold story.is_causal() }
}

proof fn supports_allow_alike(diagram: Diagram, story: Story, chances: [Axis], world: States) {
  require has_supports(diagram, story), every axis in chances { diagram.is_chance(axis) }
  claim (product_at(diagram.tables_of(chances), world).top != 0)
    == every axis in chances { is_allowed_by(story.tables_of(axis), world) }

  diagram.tables_are_weights(chances)
  tree.sign_of_product(diagram.tables_of(chances), world)
  prove every at, axis in chances {
    (diagram.tables_of(chances)[at].at(world).top != 0)
      == is_allowed_by(story.tables_of(axis), world)
  }
}

proof fn any_start_can_go_on(diagram: Diagram, story: Story, rank: Int, start: States) {
  require has_supports(diagram, story),
    diagram.timeline.is_ranked_by(story.ranks),
    story.allows_up_to(rank, start)
  claim story.can_go_on(rank, start)

  kept = diagram.chances().filter(axis => story.rank_of(axis) <= rank)
  prove is_ascending(kept)
  prove every axis: Axis {
    kept.has(axis) == (diagram.is_chance(axis) and story.rank_of(axis) <= rank)
  }

  prove diagram.is_closed(kept)
  supports_allow_alike(diagram, story, kept, start)
  world = diagram.completed(kept, start)
  supports_allow_alike(diagram, story, diagram.chances(), world)
  prove story.allows(world)
}

// Policies.

spec fn are_aligned(
  options: [Text],
  known: [Variable],
  best: Choices,
  is_possible: [Bool],
) -> Bool {
  axes_of(known) == best.axes
    and are_distinct(best.axes)
    and best.options.size == cell_count(best.axes)
    and is_possible.size == best.options.size
    and every option in best.options { option < options.size }
}

// Whether there are rows for just the possible cells before `end`.
spec fn has_rows(
  choices: Map<List<Text>, Text>,
  options: [Text],
  known: [Variable],
  best: Choices,
  is_possible: [Bool],
  end: Int,
) -> Bool {
  are_aligned(options, known, best, is_possible)
    and (every states: States {
      cell = cell_of(best.axes, states)
      if cell < end and is_possible[cell] {
        any situation, choice in choices {
          are_named(known, states, situation) and choice == options[best.options[cell]]
        }
      }
    })
    and every situation, _ in choices {
      any states: States {
        is_possible[cell_of(best.axes, states)] and are_named(known, states, situation)
      }
    }
}

proof fn only_one_cell_is_named(known: [Variable], listed: [Int], situation: [Text]) {
  spec axes = axes_of(known)

  require are_distinct(axes), is_combination(axes, listed), situation.size == known.size
  require every at in 0..known.size { situation[at] == known[at].states[listed[at]] }

  claim are_named(known, States.from(axes, listed), situation)
  claim every states: States {
    are_named(known, states, situation) == (cell_of(axes, states) == rank(axes, listed))
  } by {
    if cell_of(axes, states) == rank(axes, listed) { rank_decides_states(axes, listed, states) }
    if are_named(known, states, situation) { rank_is_cell(axes, listed, states) }
  }
}

proof fn rows_make_a_policy(
  network: Network,
  turn: Size,
  known: [Variable],
  best: Choices,
  is_possible: [Bool],
  policy: Policy,
) {
  spec diagram = Diagram.of(network)

  require turn < network.variables.size, is_solved(diagram, turn, best)
  require are_possible(diagram, best.axes, is_possible)
  require has_rows(
    policy.choices,
    options_at(network, turn),
    known,
    best,
    is_possible,
    best.options.size,
  )
  require policy.decision == network.variables[turn].name, policy.depends_on.size == known.size
  require every at, column in known {
    network.variables.get(column.axis.variable) == column and policy.depends_on[at] == column.name
  }

  claim is_policy(network, turn, policy)

  unfold is_solved(diagram, turn, best)
  prove every at, name in policy.depends_on { network.number_of(name) == known[at].axis.variable }
  prove network.named(policy.depends_on) == known
  prove every world: States {
    if diagram.can_happen(world) { is_possible[cell_of(best.axes, world)] }
  }

  prove every situation, _ in policy.choices {
    any world: States {
      diagram.can_happen(world) and are_named(known, world, situation)
    }
  } by {
    possible_rows_can_happen(diagram, known, is_possible, situation)
  }
}

proof fn possible_rows_can_happen(
  diagram: Diagram,
  known: [Variable],
  is_possible: [Bool],
  situation: [Text],
) {
  spec axes = axes_of(known)

  require are_possible(diagram, axes, is_possible)
  require any states: States {
    is_possible[cell_of(axes, states)] and are_named(known, states, situation)
  }

  claim any world: States {
    diagram.can_happen(world) and are_named(known, world, situation)
  }

  prove every states: States {
    every world: States {
      if are_named(known, states, situation)
          and every axis in axes { world.of(axis) == states.of(axis) } {
        are_named(known, world, situation)
      }
    }
  }
}
