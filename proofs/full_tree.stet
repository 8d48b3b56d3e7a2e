part of full_tree

// What a chance variable's table is like.
internal proof fn Diagram.table_facts(self, chance: Axis) {
  require @is_chance(chance)

  spec table = @table_of(chance)

  claim every axis in table.axes {
    is_declared(@network.variables, axis)
      and (axis == chance or @timeline.causes(chance.variable).has(axis.variable))
  }

  claim every states: States {
    table.at(states).top >= 0 and Ratio.sum(table.along(chance, states)) == Ratio.one()
  } by {
    if @network.offers.get(chance.variable) is some(offer) {
      offer.table_facts(states)
    } else {
      unfold is_distribution(table)
      prove table.axes.last() == chance
      table.ignores_other_axes(states, states.set(chance, states.of(chance)))
      prove table.along(chance, states)[states.of(chance)].top >= 0
    }
  }
}

internal proof fn Diagram.tables_are_weights(self, chances: [Axis]) {
  require every axis in chances { @is_chance(axis) }
  claim are_weights(@tables_of(chances))
  claim every axis: Axis {
    if mentions(@tables_of(chances), axis) {
      is_declared(@network.variables, axis) and any chance in chances {
        axis == chance or @timeline.causes(chance.variable).has(axis.variable)
      }
    }
  }

  prove every at in 0..chances.size {
    table = @tables_of(chances)[at]
    are_weights([table]) and every axis in table.axes {
      is_declared(@network.variables, axis)
        and (axis == chances[at] or @timeline.causes(chances[at].variable).has(axis.variable))
    }
  } by {
    @table_facts(chances[at])
  }
}

// Whether these are chance variables, along with each one that's a cause of theirs.
internal spec fn Diagram.is_closed(self, chances: [Axis]) -> Bool {
  is_ascending(chances) and every chance in chances {
    @is_chance(chance) and every cause: Axis {
      if @is_chance(cause) and @timeline.causes(chance.variable).has(cause.variable) {
        chances.has(cause)
      }
    }
  }
}

// A variable that nothing depends on drops out, since its probabilities add up to 1.
proof fn last_effect_drops_out(weights: [Factor], payoffs: [Factor], table: Factor, chance: Axis) {
  require not mentions(weights, chance), not mentions(payoffs, chance)
  require every states: States { Ratio.sum(table.along(chance, states)) == Ratio.one() }
  claim are_worth_the_same(:chance(chance, :odds(weights + [table])), :odds(weights))
  claim are_worth_the_same(
    :chance(chance, :outcome(weights + [table], payoffs)),
    :outcome(weights, payoffs),
  )

  prove (weights + [table])[..weights.size] == weights
  prove every states: States {
    Ratio.sum(Tree.odds(weights + [table]).along(chance, states))
        == Tree.odds(weights).worth(states)
      and Ratio.sum(Tree.outcome(weights + [table], payoffs).along(chance, states))
        == Tree.outcome(weights, payoffs).worth(states)
  } by {
    weight = product_at(weights, states)
    payoff = tree.sum_at(payoffs, states)
    run = table.along(chance, states)
    odds = Tree.odds(weights + [table]).along(chance, states)
    outcomes = Tree.outcome(weights + [table], payoffs).along(chance, states)
    prove every state in 0..chance.size {
      odds[state] == weight.times(run[state])
        and outcomes[state] == weight.times(payoff).times(run[state])
    } by {
      tree.combined_ignores(:multiply, weights, states, states.set(chance, state))
      tree.combined_ignores(:add, payoffs, states, states.set(chance, state))
      ratio.times_associates(weight, run[state], payoff)
      ratio.times_associates(weight, payoff, run[state])
      ratio.commutes(payoff, run[state])
    }

    ratio.sum_of_multiples(weight, run, odds)
    ratio.sum_of_multiples(weight.times(payoff), run, outcomes)
    ratio.identities(weight)
    ratio.identities(weight.times(payoff))
  }
}

proof fn Diagram.effects_drop_out(self, weights: [Factor], payoffs: [Factor], effects: [Axis]) {
  require is_ascending(effects)
  require every axis in effects {
    @is_chance(axis) and not mentions(weights, axis) and not mentions(payoffs, axis)
  }

  claim are_worth_the_same(averaged(effects, :odds(weights + @tables_of(effects))), :odds(weights))
  claim are_worth_the_same(
    averaged(effects, :outcome(weights + @tables_of(effects), payoffs)),
    :outcome(weights, payoffs),
  )
  decreases effects.size

  if effects.size == 0 { return }

  earlier = effects[..effects.size - 1]
  last = effects[effects.size - 1]
  fewer = weights + @tables_of(earlier)
  table = @table_of(last)
  prove effects == earlier + [last] and weights + @tables_of(effects) == fewer + [table]
  @effects_drop_out(weights, payoffs, earlier)
  @table_facts(last)
  @tables_are_weights(earlier)
  last_effect_drops_out(fewer, payoffs, table, last)
  innermost_drops_out(earlier, last, :odds(fewer + [table]), :odds(fewer))
  innermost_drops_out(earlier, last, :outcome(fewer + [table], payoffs), :outcome(fewer, payoffs))
}

proof fn innermost_drops_out(outer: [Axis], last: Axis, before: Tree, after: Tree) {
  require are_worth_the_same(:chance(last, before), after)
  claim are_worth_the_same(averaged(outer + [last], before), averaged(outer, after))

  tree.averaged_join(outer, [last], before)
  tree.same_when_averaged(outer, :chance(last, before), after)
}

// The chance variables that aren't among `kept`, or causes of those, make no difference once
// they're averaged over. `summed` has them all, and `left` is the rest of `summed`.
internal proof fn Diagram.others_drop_out(
  self,
  kept: [Axis],
  summed: [Axis],
  left: [Axis],
  payoffs: [Factor],
) {
  require @is_closed(kept), are_distinct(summed), are_distinct(left)
  require every axis: Axis {
    if @is_chance(axis) and not kept.has(axis) {
      summed.has(axis) and not left.has(axis) and not mentions(payoffs, axis)
    } else {
      summed.has(axis) == left.has(axis)
    }
  }

  claim are_worth_the_same(
    averaged(summed, :odds(@tables_of(@chances()))),
    averaged(left, :odds(@tables_of(kept))),
  )
  claim are_worth_the_same(
    averaged(summed, :outcome(@tables_of(@chances()), payoffs)),
    averaged(left, :outcome(@tables_of(kept), payoffs)),
  )

  others = @chances().filter(axis => not kept.has(axis))
  all = @tables_of(@chances())
  split = @tables_of(kept) + @tables_of(others)
  prove is_ascending(others)
  prove every axis: Axis {
    others.has(axis) == (@is_chance(axis) and not kept.has(axis))
  }

  @tables_are_weights(kept)
  prove every axis in others { not mentions(@tables_of(kept), axis) }
  @effects_drop_out(@tables_of(kept), payoffs, others)
  prove are_distinct(kept + others) and are_distinct(left + others)
  prove @tables_of(kept + others) == split
  prove every states: States { product_at(all, states) == product_at(split, states) } by {
    @product_in_any_order(@chances(), kept + others, states)
  }

  inner_drop_out(summed, left, others, :odds(all), :odds(split), :odds(@tables_of(kept)))
  inner_drop_out(
    summed,
    left,
    others,
    :outcome(all, payoffs),
    :outcome(split, payoffs),
    :outcome(@tables_of(kept), payoffs),
  )
}

proof fn inner_drop_out(
  summed: [Axis],
  left: [Axis],
  others: [Axis],
  all: Tree,
  split: Tree,
  kept: Tree,
) {
  require are_distinct(summed), are_distinct(left + others)
  require every axis: Axis { summed.has(axis) == (left + others).has(axis) }
  require are_worth_the_same(all, split), are_worth_the_same(averaged(others, split), kept)
  claim are_worth_the_same(averaged(summed, all), averaged(left, kept))

  tree.same_when_averaged(summed, all, split)
  tree.averaged_in_any_order(summed, left + others, split)
  tree.averaged_join(left, others, split)
  tree.same_when_averaged(left, averaged(others, split), kept)
}

proof fn Diagram.product_in_any_order(self, a: [Axis], b: [Axis], states: States) {
  require are_distinct(a), are_distinct(b), every axis: Axis { a.has(axis) == b.has(axis) }
  require every axis in a { @is_chance(axis) }
  require every axis in b { @is_chance(axis) }
  claim product_at(@tables_of(a), states) == product_at(@tables_of(b), states)
  decreases a.size

  if a.size == 0 {
    prove if b.size > 0 { b.has(b[0]) }
    return
  }

  last = a.size - 1
  prove a.has(a[last])
  if b.find(a[last]) is some(at) {
    @product_in_any_order(a[..last], b.without(at), states)
    tree.combined_without(:multiply, @tables_of(b), at, states)
    prove @tables_of(b).without(at) == @tables_of(b.without(at))
    prove @tables_of(a)[..last] == @tables_of(a[..last])
  }
}

// With nothing seen, the odds are 1.
internal proof fn Diagram.something_is_certain(self) {
  claim every states: States { @odds_before(0).worth(states) == Ratio.one() }

  @others_drop_out([], @unseen_before(0), [], [])
  prove @tables_of([]) == []
}

// What's seen by the time of a decision doesn't depend on it, since all that it influences is
// unseen.
internal proof fn Diagram.odds_ignore_the_decision(self, decision: Size) {
  require decision < @network.variables.size, @timeline.is_decision(decision)
  claim @odds_before(decision + 1).ignores(@network.variables[decision].axis)

  made = @network.variables[decision].axis
  unseen = @unseen_before(decision + 1)
  kept = @chances().filter(axis => not @timeline.influences(decision, axis.variable))
  left = unseen.filter(axis => kept.has(axis))
  prove is_ascending(kept) and are_distinct(left)
  prove every axis: Axis {
    kept.has(axis) == (@is_chance(axis) and not @timeline.influences(decision, axis.variable))
  }

  prove every axis: Axis {
    if @is_seen_before(axis, decision + 1) { kept.has(axis) }
  } by {
    if @timeline.influences(decision, axis.variable) {
      timeline.nothing_is_known_too_early(@timeline, axis.variable, decision, decision)
    }
  }

  prove @is_closed(kept)
  @others_drop_out(kept, unseen, left, [])
  @tables_are_weights(kept)
  prove every chance in kept { not @timeline.causes(chance.variable).has(decision) } by {
    if @timeline.causes(chance.variable).has(decision) {
      prove @timeline.influences(decision, decision)
    }
  }

  prove not mentions(@tables_of(kept), made)
  prove every states: States {
    pruned = averaged(left, :odds(@tables_of(kept)))
    pruned.worth(states.set(made, 0)) == pruned.worth(states)
  } by {
    tree.odds_ignore(left, @tables_of(kept), states.set(made, 0), states)
  }
}

// Nothing depends on an offer's result, so the coin that stands in for the choice stays fair.
internal proof fn Diagram.odds_are_even(self, offer: Axis, summed: [Axis]) {
  require @is_offer(offer), not summed.has(offer)
  claim averaged(summed, :odds(@tables_of(@chances()))).is_even_on(offer)

  all = @tables_of(@chances())
  prove @chances().has(offer)
  if @chances().find(offer) is some(at) {
    others = @chances().without(at)
    prove every axis in others { @is_chance(axis) and axis != offer }
    prove @tables_of(others) == all.without(at)
    @tables_are_weights(others)
    prove every axis in others { not @timeline.causes(axis.variable).has(offer.variable) }
    prove every states: States {
      row = all[at].along(offer, states)
      Ratio.sum(row) == row[offer.size - 1].twice()
    } by {
      @network.offers[offer.variable].table_facts(states)
    }

    tree.one_even_table(all, at, offer)
  }

  tree.even_when_averaged(summed, offer, :odds(all))
}

// Gives the other chance variables outcomes that can go with those of `kept`.
internal spec fn Diagram.completed(self, kept: [Axis], states: States) -> States {
  opaque

  require @is_closed(kept), product_at(@tables_of(kept), states).top != 0
  claim @can_happen(result)
  claim every axis: Axis {
    result.of(axis) == states.of(axis) or (@is_chance(axis) and not kept.has(axis))
  }

  others = @chances().filter(axis => not kept.has(axis))
  @others_drop_out(kept, others, [], [])
  @tables_are_weights(@chances())
  tree.likely_leaf(others, @tables_of(@chances()), states)
}

// Free information never lowers the best payoff.

spec fn Diagram.knows_no_more(self, informed: Diagram) -> Bool {
  identical(@network, informed.network) and every axis: Axis {
    if @is_chance(axis) and @timeline.first_seen_at(axis.variable) is some(first) {
      informed.is_seen_before(axis, first + 1)
    }
  }
}

// What another diagram has seen before `start`, and this one hasn't.
spec fn Diagram.missed_before(self, informed: Diagram, start: Int) -> [Axis] {
  opaque

  claim are_distinct(result)
  claim every axis: Axis {
    result.has(axis)
      == (@is_chance(axis)
        and not @is_seen_before(axis, start)
        and informed.is_seen_before(axis, start))
  }

  @unseen_before(start).filter(axis => informed.is_seen_before(axis, start))
}

internal proof fn observing_does_no_harm(
  network: Network,
  informed: Timeline,
  chance: Size,
  before: Size,
) {
  require informed.is_informed(network.timeline, chance, before)

  spec blind = Diagram.of(network)
  spec wiser = Diagram { network, timeline: informed }

  claim not wiser.best_payoff().is_below(blind.best_payoff())

  blind.is_no_better_from(wiser, 0)
  missed = blind.missed_before(wiser, 0)
  prove missed.size == 0
}

proof fn Diagram.is_no_better_from(self, informed: Diagram, start: Size) {
  require @knows_no_more(informed), start <= @network.variables.size
  claim is_worth_no_more(
    @tree_from(start),
    averaged(@missed_before(informed, start), informed.tree_from(start)),
  )
  decreases @network.variables.size - start

  missed = @missed_before(informed, start)
  prove every axis: Axis { informed.is_chance(axis) == @is_chance(axis) }
  if start == @network.variables.size {
    all = @tables_of(@chances())
    leaves = Tree.outcome(all, @payoffs())
    prove informed.chances() == @chances() by {
      unfold @chances()
      unfold informed.chances()
    }

    prove informed.tables_of(informed.chances()) == all
    regroups(@revealed_at(none), [], missed, informed.revealed_at(none), leaves)
    return
  }

  @is_no_better_from(informed, start + 1)
  later = @missed_before(informed, start + 1)
  rest = informed.tree_from(start + 1)
  if not @timeline.is_decision(start) {
    prove every axis: Axis {
      not @is_first_seen(axis, start) and not informed.is_first_seen(axis, start)
    }

    tree.averaged_in_any_order(later, missed, rest)
    return
  }

  made = @network.variables[start].axis
  offers = @offers_at(start)
  prove informed.offers_at(start) == offers
  @offers_are_seen_alike(informed)
  blind = Tree.decision(made, @tree_from(start + 1))
  wiser = Tree.decision(made, rest)
  tree.no_more_behind_a_node(made, @tree_from(start + 1), averaged(later, rest))
  tree.looking_at_many_does_no_harm(made, later, rest)
  tree.no_more_in_two_steps(blind, :decision(made, averaged(later, rest)), averaged(later, wiser))
  tree.looking_before_offers_does_no_harm(offers, later, blind, wiser)
  tree.no_more_when_averaged(
    @revealed_at(start),
    offered(offers, blind),
    averaged(later, offered(offers, wiser)),
  )
  regroups(@revealed_at(start), later, missed, informed.revealed_at(start), offered(offers, wiser))
}

proof fn Diagram.offers_are_seen_alike(self, informed: Diagram) {
  require identical(@network, informed.network)
  claim every axis: Axis {
    @is_offer(axis) == informed.is_offer(axis)
      and (not @is_offer(axis)
        or @timeline.first_seen_at(axis.variable) == informed.timeline.first_seen_at(axis.variable))
  }
}

proof fn regroups(a: [Axis], b: [Axis], c: [Axis], d: [Axis], rest: Tree) {
  require are_distinct(a), are_distinct(b), are_distinct(c), are_distinct(d)
  require every axis: Axis {
    not (a.has(axis) and b.has(axis))
      and not (c.has(axis) and d.has(axis))
      and (a.has(axis) or b.has(axis)) == (c.has(axis) or d.has(axis))
  }

  claim are_worth_the_same(averaged(a, averaged(b, rest)), averaged(c, averaged(d, rest)))

  tree.averaged_join(a, b, rest)
  tree.averaged_in_any_order(a + b, c + d, rest)
}

// An offer never lowers the best payoff.

// Whether another diagram is this one with one more offer, which is the last before its decision.
spec fn Diagram.lacks_offer(self, wider: Diagram, offer: Axis, before: Size) -> Bool {
  size = @timeline.size()
  added = wider.network.offers.get(size) else return false
  offer == added.axis
    and wider.timeline.size() == size + 1
    and wider.network.variables[..size] == @network.variables
    and before < size
    and @timeline.is_decision(before)
    and wider.timeline.adds_offer_to(@timeline, added.chance.variable, before)
    and wider.payoffs() == @payoffs() + [added.cost]
    and every at in 0..size {
      wider.network.probabilities.get(at) == @network.probabilities.get(at)
        and wider.network.offers.get(at) == @network.offers.get(at)
    }
}

internal proof fn offering_does_no_harm(
  earlier: Network,
  network: Network,
  name: Str,
  chance: Str,
  before: Str,
  price: Fraction,
) {
  require earlier.allows(chance, before),
    network.adds_offer_to(earlier, name, chance, before, price)
  claim not Diagram.of(network).best_payoff().is_below(Diagram.of(earlier).best_payoff())

  offer = network.variables[earlier.variables.size].axis
  Diagram.of(earlier)
    .is_matched_from(Diagram.of(network), offer, earlier.number_of(before) else 0, 0)
}

proof fn Diagram.has_the_other_chances(self, wider: Diagram, offer: Axis, before: Size) {
  require @lacks_offer(wider, offer, before)
  claim wider.is_offer(offer) and offer.variable == @timeline.size()
  claim every axis: Axis { wider.is_chance(axis) == (@is_chance(axis) or axis == offer) }
  claim every axis: Axis {
    if @is_chance(axis) {
      wider.is_offer(axis) == @is_offer(axis)
        and wider.timeline.first_seen_at(axis.variable) == @timeline.first_seen_at(axis.variable)
        and wider.table_of(axis) == @table_of(axis)
    }
  }
}

proof fn Diagram.leaves_are_matched(self, wider: Diagram, offer: Axis, before: Size) {
  require @lacks_offer(wider, offer, before)
  claim is_matched_by_skipping(
    :outcome(@tables_of(@chances()), @payoffs()),
    :outcome(wider.tables_of(wider.chances()), wider.payoffs()),
    offer,
  )

  @has_the_other_chances(wider, offer, before)
  added = wider.network.offers[offer.variable]
  weights = @tables_of(@chances())
  @tables_are_weights(@chances())
  prove not mentions(weights, offer) and not mentions(@payoffs(), offer)
  prove are_distinct(@chances() + [offer])
  prove wider.tables_of(@chances() + [offer]) == weights + [added.table()]
  prove (weights + [added.table()])[..weights.size] == weights
  prove wider.payoffs()[..@payoffs().size] == @payoffs()
  prove every states: States {
    Tree.outcome(wider.tables_of(wider.chances()), wider.payoffs())
        .worth(states.set(offer, offer.size - 1))
        .twice()
      == Tree.outcome(weights, @payoffs()).worth(states)
  } by {
    skipped = states.set(offer, offer.size - 1)
    wider.product_in_any_order(wider.chances(), @chances() + [offer], skipped)
    tree.combined_ignores(:multiply, weights, states, skipped)
    tree.combined_ignores(:add, @payoffs(), states, skipped)
    added.table_facts(states)
    ratio.identities(added.cost.at(skipped))
    prove added.cost.at(skipped) == Ratio.zero()
    ratio.identities(tree.sum_at(@payoffs(), states))
    ratio.half_undoes_twice(
      product_at(weights, states),
      added.table().at(skipped),
      tree.sum_at(@payoffs(), states),
    )
  }
}

// Skipping the new offer matches the old tree, and so the tree is no worse from the offer back.
proof fn Diagram.is_matched_from(self, wider: Diagram, offer: Axis, before: Size, start: Size) {
  require @lacks_offer(wider, offer, before), start <= @timeline.size()
  claim if start > before {
    is_matched_by_skipping(@tree_from(start), wider.tree_from(start), offer)
  } else {
    is_worth_no_more(@tree_from(start), wider.tree_from(start))
  }

  decreases @timeline.size() - start

  @has_the_other_chances(wider, offer, before)
  if start == @timeline.size() {
    leaves = Tree.outcome(wider.tables_of(wider.chances()), wider.payoffs())
    @leaves_are_matched(wider, offer, before)
    tree.matched_behind_many(
      @revealed_at(none),
      :outcome(@tables_of(@chances()), @payoffs()),
      leaves,
      offer,
    )
    tree.averaged_in_any_order(@revealed_at(none), wider.revealed_at(none), leaves)
    prove wider.tree_from(start) == wider.tree_from(start + 1)
    return
  }

  @is_matched_from(wider, offer, before, start + 1)
  prove wider.timeline.is_decision(start) == @timeline.is_decision(start)
  if not @timeline.is_decision(start) { return }

  made = @network.variables[start].axis
  offers = @offers_at(start)
  seen = @revealed_at(start)
  narrow = Tree.decision(made, @tree_from(start + 1))
  wide = Tree.decision(made, wider.tree_from(start + 1))
  rest = offered(wider.offers_at(start), wide)
  prove wider.offers_at(start) == if start == before { offers + [offer] } else { offers }
  prove @tree_from(start) == averaged(seen, offered(offers, narrow))
  prove wider.tree_from(start) == averaged(wider.revealed_at(start), rest)
  tree.averaged_in_any_order(seen, wider.revealed_at(start), rest)
  if start >= before {
    tree.matched_behind_a_node(made, @tree_from(start + 1), wider.tree_from(start + 1), offer)
  }

  if start > before {
    tree.matched_behind_many(offers, narrow, wide, offer)
    tree.matched_behind_many(seen, offered(offers, narrow), rest, offer)
    return
  }

  if start == before {
    tree.a_last_offer_does_no_harm(offers, narrow, wide, offer)
  } else {
    tree.no_more_behind_a_node(made, @tree_from(start + 1), wider.tree_from(start + 1))
    tree.looking_before_offers_does_no_harm(offers, [], narrow, wide)
  }

  tree.no_more_when_averaged(seen, offered(offers, narrow), rest)
}
