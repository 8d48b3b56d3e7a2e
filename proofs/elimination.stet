part of elimination

// Averaging.

// The tables that don't mention a chance variable can be taken outside the sum over it.
proof fn averaging_keeps_worth(
  before: Elimination,
  rest: Elimination,
  after: Elimination,
  joint: Joint,
  payoffs: [Factor],
  totals: Factor,
  averages: [Factor],
  chance: Axis,
) {
  spec weights = rest.weights.tables()
  spec others = rest.payoffs.tables()

  require not rest.mentions(chance), are_totals(totals, joint, chance)
  require are_averages(averages, payoffs, joint, totals, chance)
  require every states: States {
    product_at(before.weights.tables(), states)
        == product_at(weights, states).times(joint.at(states))
      and sum_at(before.payoffs.tables(), states)
        == sum_at(others, states).plus(sum_at(payoffs, states))
      and product_at(after.weights.tables(), states) == product_at(weights + [totals], states)
      and sum_at(after.payoffs.tables(), states) == sum_at(others + averages, states)
  }

  claim are_worth_the_same(after.odds(), averaged([chance], before.odds()))
  claim are_worth_the_same(after.outcomes(), averaged([chance], before.outcomes()))

  prove every states: States {
    after.odds().worth(states) == Ratio.sum(before.odds().along(chance, states))
      and after.outcomes().worth(states) == Ratio.sum(before.outcomes().along(chance, states))
  } by {
    weight = product_at(weights, states)
    payoff = sum_at(others, states)
    joints = joint.along(chance, states)
    weighted = weighted_along(payoffs, joint, chance, states)
    odds = before.odds().along(chance, states)
    outcomes = before.outcomes().along(chance, states)
    prove every state in 0..chance.size {
      odds[state] == weight.times(joints[state])
        and outcomes[state] == weight.times(payoff.times(joints[state]).plus(weighted[state]))
    } by {
      there = states.set(chance, state)
      tree.combined_ignores(:multiply, weights, states, there)
      tree.combined_ignores(:add, others, states, there)
      expands(weight, joints[state], payoff, sum_at(payoffs, there))
    }

    ratio.sum_of_multiples(weight, joints, odds)
    sum_of_expansions(weight, payoff, joints, weighted, outcomes)
    prove (weights + [totals])[..weights.size] == weights
    tree.combined_join(:add, others, averages, states)
    expands(weight, totals.at(states), payoff, sum_at(averages, states))
  }
}

proof fn expands(a: Ratio, b: Ratio, c: Ratio, d: Ratio) {
  claim a.times(b).times(c.plus(d)) == a.times(c.times(b).plus(b.times(d)))

  ratio.times_associates(a, b, c.plus(d))
  ratio.distributes(b, c, d)
}

proof fn sum_of_expansions(a: Ratio, c: Ratio, b: [Ratio], d: [Ratio], terms: [Ratio]) {
  require b.size == terms.size, d.size == terms.size
  require every at in 0..terms.size { terms[at] == a.times(c.times(b[at]).plus(d[at])) }
  claim Ratio.sum(terms) == a.times(c.times(Ratio.sum(b)).plus(Ratio.sum(d)))

  scaled = b.map(each => c.times(each))
  inner = range_list(0, terms.size).map(at => scaled[at].plus(d[at]))
  ratio.sum_of_multiples(c, b, scaled)
  ratio.sum_of_sums(scaled, d, inner)
  ratio.sum_of_multiples(a, inner, terms)
}

proof fn averages_chain(
  start: Elimination,
  before: Elimination,
  after: Elimination,
  done: [Axis],
  chance: Axis,
) {
  require before.is_average_of(start, done), after.is_average_of(before, [chance])
  claim after.is_average_of(start, [chance] + done)

  tree.same_when_averaged([chance], before.odds(), averaged(done, start.odds()))
}

// Whether an elimination's tables come to those of two others together.
spec fn is_made_of(whole: Elimination, rest: Elimination, part: Elimination) -> Bool {
  every states: States {
    weight = product_at(rest.weights.tables(), states)
    payoff = sum_at(rest.payoffs.tables(), states)
    whole.odds().worth(states) == weight.times(part.odds().worth(states))
      and whole.outcomes().worth(states)
        == weight.times(payoff.times(part.odds().worth(states)).plus(part.outcomes().worth(states)))
  }
}

proof fn tables_make_a_whole(
  whole: Elimination,
  rest: Elimination,
  part: Elimination,
  weights: [Factor],
  payoffs: [Factor],
) {
  require are_worth_the_same(part.odds(), :odds(weights))
  require are_worth_the_same(part.outcomes(), :outcome(weights, payoffs))
  require every states: States {
    product_at(whole.weights.tables(), states)
        == product_at(rest.weights.tables(), states).times(product_at(weights, states))
      and sum_at(whole.payoffs.tables(), states)
        == sum_at(rest.payoffs.tables(), states).plus(sum_at(payoffs, states))
  }

  claim is_made_of(whole, rest, part)

  prove every states: States {
    weight = product_at(rest.weights.tables(), states)
    payoff = sum_at(rest.payoffs.tables(), states)
    whole.odds().worth(states) == weight.times(part.odds().worth(states))
      and whole.outcomes().worth(states)
        == weight.times(payoff.times(part.odds().worth(states)).plus(part.outcomes().worth(states)))
  } by {
    expands(
      product_at(rest.weights.tables(), states),
      product_at(weights, states),
      sum_at(rest.payoffs.tables(), states),
      sum_at(payoffs, states),
    )
  }
}

// The tables that mention none of some chance variables can be taken outside the sums over them.
proof fn rest_stays_outside(
  whole: Elimination,
  rest: Elimination,
  part: Elimination,
  chances: [Axis],
  states: States,
) {
  spec weight = product_at(rest.weights.tables(), states)
  spec payoff = sum_at(rest.payoffs.tables(), states)
  spec odds = averaged(chances, part.odds()).worth(states)

  require is_made_of(whole, rest, part), every chance in chances { not rest.mentions(chance) }

  claim averaged(chances, whole.odds()).worth(states) == weight.times(odds)
  claim averaged(chances, whole.outcomes()).worth(states)
    == weight.times(payoff.times(odds).plus(averaged(chances, part.outcomes()).worth(states)))

  decreases chances.size

  if chances.size == 0 { return }

  first = chances[0]
  part_odds = averaged(chances[1..], part.odds()).along(first, states)
  part_outcomes = averaged(chances[1..], part.outcomes()).along(first, states)
  whole_odds = averaged(chances[1..], whole.odds()).along(first, states)
  whole_outcomes = averaged(chances[1..], whole.outcomes()).along(first, states)
  prove every state in 0..first.size {
    whole_odds[state] == weight.times(part_odds[state])
      and whole_outcomes[state]
        == weight.times(payoff.times(part_odds[state]).plus(part_outcomes[state]))
  } by {
    there = states.set(first, state)
    tree.combined_ignores(:multiply, rest.weights.tables(), states, there)
    tree.combined_ignores(:add, rest.payoffs.tables(), states, there)
    rest_stays_outside(whole, rest, part, chances[1..], there)
  }

  ratio.sum_of_multiples(weight, part_odds, whole_odds)
  sum_of_expansions(weight, payoff, part_odds, part_outcomes, whole_outcomes)
}

proof fn a_part_can_be_averaged_alone(
  before: Elimination,
  rest: Elimination,
  after: Elimination,
  start: Elimination,
  part: Elimination,
  chances: [Axis],
) {
  require is_made_of(before, rest, start), is_made_of(after, rest, part)
  require part.is_average_of(start, chances), every chance in chances { not rest.mentions(chance) }
  claim are_worth_the_same(after.odds(), averaged(chances, before.odds()))
  claim are_worth_the_same(after.outcomes(), averaged(chances, before.outcomes()))

  prove every states: States {
    after.odds().worth(states) == averaged(chances, before.odds()).worth(states)
      and after.outcomes().worth(states) == averaged(chances, before.outcomes()).worth(states)
  } by {
    rest_stays_outside(before, rest, start, chances, states)
  }
}

// Maximizing.

proof fn fixing_each_fixes_the_product(
  rest: [Factor],
  weights: [Factor],
  fixed: [Factor],
  decision: Axis,
  states: States,
) {
  spec there = states.set(decision, 0)

  require not mentions(rest, decision), fixed.size == weights.size
  require every at in 0..fixed.size { fixed[at].at(states) == weights[at].at(there) }

  claim product_at(rest + fixed, states) == product_at(rest + weights, there)
  claim product_at(rest + weights, there)
    == product_at(rest, there).times(product_at(weights, there))

  decreases fixed.size

  tree.combined_join(:multiply, rest, weights, there)
  if fixed.size == 0 {
    tree.combined_ignores(:multiply, rest, states, there)
    return
  }

  last = fixed.size - 1
  fixing_each_fixes_the_product(rest, weights[..last], fixed[..last], decision, states)
}

// The weight and the other payoffs are the same for each option, so they can't change the order.
proof fn maximizing_keeps_worth(
  before: Elimination,
  rest: Elimination,
  after: Elimination,
  total: Factor,
  best: Factor,
  choices: Choices,
  decision: Axis,
) {
  spec others = rest.payoffs.tables()

  require before.odds().ignores(decision), not mentions(others, decision)
  require choices.axes == best.axes, choices.options.size == best.values.size
  require every option in choices.options { option < decision.size }
  require every states: States {
    after.odds().worth(states) == before.odds().worth(states)
      and sum_at(before.payoffs.tables(), states) == sum_at(others, states).plus(total.at(states))
      and sum_at(after.payoffs.tables(), states) == sum_at(others + [best], states)
  }

  require every states: States {
    option = choices.options[cell_of(best.axes, states)]
    is_first_highest(total.along(decision, states), option)
      and best.at(states) == total.along(decision, states)[option]
  }

  claim are_worth_the_same(after.outcomes(), :decision(decision, before.outcomes()))
  claim choices.are_best(decision, before.odds(), before.outcomes())

  prove every states: States {
    worths = before.outcomes().along(decision, states)
    after.outcomes().worth(states) == Ratio.highest(worths)
      and (before.odds().worth(states).top == 0
        or is_first_highest(worths, choices.options[cell_of(best.axes, states)]))
  } by {
    weight = before.odds().worth(states)
    payoff = sum_at(others, states)
    totals = total.along(decision, states)
    scaled = before.outcomes().along(decision, states)
    prove every state in 0..decision.size {
      scaled[state] == weight.times(payoff.plus(totals[state]))
    } by {
      there = states.set(decision, state)
      tree.worth_goes_by_states(before.odds(), there.set(decision, 0), states.set(decision, 0))
      tree.combined_ignores(:add, others, states, there)
    }

    tree.sign_of_product(before.weights.tables(), states)
    scaling_keeps_the_best(
      weight,
      payoff,
      totals,
      scaled,
      choices.options[cell_of(best.axes, states)],
    )
    prove (others + [best])[..others.size] == others
  }
}

proof fn scaling_keeps_the_best(
  weight: Ratio,
  payoff: Ratio,
  totals: [Ratio],
  scaled: [Ratio],
  best: Int,
) {
  require weight.top >= 0, is_first_highest(totals, best), scaled.size == totals.size
  require every at in 0..totals.size { scaled[at] == weight.times(payoff.plus(totals[at])) }
  claim Ratio.highest(scaled) == scaled[best]
  claim weight.top == 0 or is_first_highest(scaled, best)

  prove every at in 0..totals.size {
    if weight.top == 0 {
      scaled[at] == Ratio.zero()
    } else {
      scaled[at].is_below(scaled[best]) == totals[at].is_below(totals[best])
        and scaled[best].is_below(scaled[at]) == totals[best].is_below(totals[at])
    }
  } by {
    ratio.identities(payoff.plus(totals[at]))
    ratio.order_survives(totals[at], totals[best], payoff)
    ratio.order_survives(totals[best], totals[at], payoff)
    ratio.order_survives(payoff.plus(totals[at]), payoff.plus(totals[best]), weight)
    ratio.order_survives(payoff.plus(totals[best]), payoff.plus(totals[at]), weight)
  }

  ratio.highest_is(scaled, best)
}

// Purchases.

// Once the coin is overruled and the result is averaged out, the purchase is a decision whose
// options are worth what skipping and buying are.
proof fn options_are_skip_and_buy(
  before: Elimination,
  overruled: Elimination,
  unseen: Elimination,
  weight: Factor,
  purchase: Axis,
  offer: Axis,
) {
  require purchase.size == 2, purchase != offer, not before.mentions(purchase)
  require before.odds().is_even_on(offer), is_overruling(weight, purchase, offer)
  require identical(overruled.payoffs, before.payoffs), unseen.is_average_of(overruled, [offer])
  require every states: States {
    product_at(overruled.weights.tables(), states)
      == product_at(before.weights.tables() + [weight], states)
  }

  claim every states: States {
    unseen.outcomes().along(purchase, states) == skip_or_buy(before.outcomes().along(offer, states))
  } by {
    overruling_picks_branches(
      before.outcomes(),
      overruled.outcomes(),
      weight,
      purchase,
      offer,
      states,
    )
    prove unseen.outcomes().along(purchase, states)
      == Tree.chance(offer, overruled.outcomes()).along(purchase, states)
  }

  claim are_worth_the_same(unseen.odds(), :chance(offer, before.odds()))
  claim unseen.odds().ignores(purchase)

  weights = before.weights.tables()
  prove (weights + [weight])[..weights.size] == weights
  prove every states: States {
    overruled.odds().worth(states)
        == before.odds().worth(states.set(purchase, 0)).times(weight.at(states))
      and overruled.outcomes().worth(states)
        == before.outcomes().worth(states.set(purchase, 0)).times(weight.at(states))
      and before.odds().worth(states.set(purchase, 0)) == before.odds().worth(states)
      and before.outcomes().worth(states.set(purchase, 0)) == before.outcomes().worth(states)
  } by {
    tree.combined_ignores(:multiply, weights, states, states.set(purchase, 0))
    tree.combined_ignores(:add, before.payoffs.tables(), states, states.set(purchase, 0))
    payoff = sum_at(before.payoffs.tables(), states)
    ratio.times_associates(product_at(weights, states), weight.at(states), payoff)
    ratio.times_associates(product_at(weights, states), payoff, weight.at(states))
    ratio.commutes(payoff, weight.at(states))
  }

  prove averaged([offer], overruled.odds()) == :chance(offer, overruled.odds())
  prove averaged([offer], overruled.outcomes()) == :chance(offer, overruled.outcomes())
  prove every states: States {
    unseen.odds().worth(states) == Tree.chance(offer, before.odds()).worth(states)
      and unseen.odds().worth(states.set(purchase, 0)) == unseen.odds().worth(states)
  } by {
    branches = before.odds().along(offer, states)
    last = offer.size - 1
    summed = Tree.chance(offer, overruled.odds())
    overruling_picks_branches(before.odds(), overruled.odds(), weight, purchase, offer, states)
    ratio.plus_cancels(Ratio.sum(branches[..last]), branches[last], branches[last])
    prove summed.along(purchase, states)[0] == Ratio.sum(branches)
    prove summed.along(purchase, states)[states.of(purchase)] == Ratio.sum(branches)
    tree.worth_goes_by_states(summed, states, states.set(purchase, states.of(purchase)))
  }
}

proof fn overruling_picks_branches(
  before: Tree,
  overruled: Tree,
  weight: Factor,
  purchase: Axis,
  offer: Axis,
  states: States,
) {
  require purchase.size == 2, purchase != offer, is_overruling(weight, purchase, offer)
  require before.ignores(purchase)
  require every there: States {
    overruled.worth(there) == before.worth(there.set(purchase, 0)).times(weight.at(there))
  }

  claim Tree.chance(offer, overruled).along(purchase, states)
    == skip_or_buy(before.along(offer, states))

  last = offer.size - 1
  branches = before.along(offer, states)
  skipping = overruled.along(offer, states.set(purchase, 0))
  buying = overruled.along(offer, states.set(purchase, 1))
  prove every state in 0..offer.size {
    skipping[state] == (if state == last { branches[state].twice() } else { Ratio.zero() })
      and buying[state] == if state == last { Ratio.zero() } else { branches[state].twice() }
  } by {
    there = states.set(offer, state).set(purchase, 0)
    tree.worth_goes_by_states(
      before,
      there,
      states.set(purchase, 0).set(offer, state).set(purchase, 0),
    )
    tree.worth_goes_by_states(
      before,
      there,
      states.set(purchase, 1).set(offer, state).set(purchase, 0),
    )
    ratio.times_two(branches[state])
    ratio.identities(branches[state])
  }

  ratio.sum_of_one_term(skipping, last)
  ratio.sum_of_sums(branches[..last], branches[..last], buying[..last])
  ratio.identities(Ratio.sum(buying[..last]))
}

proof fn purchase_keeps_worth(
  before: Elimination,
  unseen: Elimination,
  after: Elimination,
  choices: Choices,
  purchase: Axis,
  offer: Axis,
) {
  require purchase.size == 2, after.is_maximum_of(unseen, purchase, choices)
  require are_worth_the_same(unseen.odds(), :chance(offer, before.odds()))
  require every states: States {
    unseen.outcomes().along(purchase, states) == skip_or_buy(before.outcomes().along(offer, states))
  }

  require every axis: Axis {
    if unseen.mentions(axis) {
      axis == purchase or (before.mentions(axis) and axis != offer)
    }
  }

  claim after.is_purchase_of(before, offer, choices)

  prove every states: States {
    after.outcomes().worth(states) == Ratio.highest(unseen.outcomes().along(purchase, states))
  }
}
