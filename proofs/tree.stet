part of tree

// Sums and products of tables.

internal proof fn operation_laws(operation: Operation, a: Ratio, b: Ratio, c: Ratio) {
  require operation is not :divide
  claim operation.of(a, b) == operation.of(b, a)
  claim operation.of(operation.of(a, b), c) == operation.of(a, operation.of(b, c))

  ratio.plus_associates(a, b, c)
  ratio.times_associates(a, b, c)
}

internal proof fn combined_join(operation: Operation, a: [Factor], b: [Factor], states: States) {
  require operation is not :divide
  claim combined_at(operation, a + b, states)
    == operation.of(combined_at(operation, a, states), combined_at(operation, b, states))
  decreases b.size

  if b.size == 0 { return }

  start = b[..b.size - 1]
  combined_join(operation, a, start, states)
  operation_laws(
    operation,
    combined_at(operation, a, states),
    combined_at(operation, start, states),
    b[b.size - 1].at(states),
  )
}

internal proof fn combined_without(
  operation: Operation,
  tables: [Factor],
  at: Int,
  states: States,
) {
  require operation is not :divide, 0 <= at < tables.size
  claim combined_at(operation, tables, states)
    == operation.of(combined_at(operation, tables.without(at), states), tables[at].at(states))

  before = combined_at(operation, tables[..at], states)
  after = combined_at(operation, tables[at + 1..], states)
  combined_join(operation, tables[..at + 1], tables[at + 1..], states)
  operation_laws(operation, before, tables[at].at(states), after)
  operation_laws(operation, before, after, tables[at].at(states))
}

internal proof fn combined_in_any_order(
  operation: Operation,
  a: [Factor],
  b: [Factor],
  states: States,
) {
  require operation is not :divide, is_permutation(a, b)
  claim combined_at(operation, a, states) == combined_at(operation, b, states)
  decreases a.size

  if a.size == 0 { return }
  last = a[a.size - 1]
  if b.find(last) is some(at) {
    combined_without(operation, b, at, states)
    combined_in_any_order(operation, a[..a.size - 1], b.without(at), states)
  }
}

// What follows from splitting some tables into those that are left and those that were taken.
internal proof fn parts_of(whole: [Factor], left: [Factor], taken: [Factor]) {
  require is_permutation(whole, left + taken)
  claim every states: States {
    product_at(whole, states) == product_at(left, states).times(product_at(taken, states))
      and sum_at(whole, states) == sum_at(left, states).plus(sum_at(taken, states))
  } by {
    combined_in_any_order(:multiply, whole, left + taken, states)
    combined_join(:multiply, left, taken, states)
    combined_join(:add, left, taken, states)
  }

  claim every axis: Axis {
    mentions(whole, axis) == (mentions(left, axis) or mentions(taken, axis))
  }

  claim if are_weights(whole) { are_weights(left) and are_weights(taken) }
}

internal proof fn one_table_combines_to_itself(table: Factor) {
  claim every states: States {
    product_at([table], states) == table.at(states) and sum_at([table], states) == table.at(states)
  } by {
    ratio.identities(table.at(states))
  }
}

internal proof fn combined_ignores(operation: Operation, tables: [Factor], a: States, b: States) {
  require every axis: Axis { a.of(axis) == b.of(axis) or not mentions(tables, axis) }
  claim combined_at(operation, tables, a) == combined_at(operation, tables, b)

  if tables.size > 0 {
    combined_ignores(operation, tables[..tables.size - 1], a, b)
    tables[tables.size - 1].ignores_other_axes(a, b)
  }
}

internal proof fn sign_of_product(tables: [Factor], states: States) {
  require are_weights(tables)
  claim product_at(tables, states).top >= 0
  claim (product_at(tables, states).top == 0) == any table in tables { table.at(states).top == 0 }

  if tables.size > 0 {
    sign_of_product(tables[..tables.size - 1], states)
    ratio.signs(product_at(tables[..tables.size - 1], states), tables[tables.size - 1].at(states))
  }
}

// The order of chance nodes.

internal proof fn worth_goes_by_states(tree: Tree, a: States, b: States) {
  require every axis: Axis { a.of(axis) == b.of(axis) }
  claim tree.worth(a) == tree.worth(b)

  if tree is :odds(weights) { combined_ignores(:multiply, weights, a, b) }
  if tree is :outcome(weights, payoffs) {
    combined_ignores(:multiply, weights, a, b)
    combined_ignores(:add, payoffs, a, b)
  }

  if tree is :chance(axis, rest) | :decision(axis, rest) | :offer(axis, rest) {
    prove every state in 0..axis.size {
      rest.along(axis, a)[state] == rest.along(axis, b)[state]
    } by {
      worth_goes_by_states(rest, a.set(axis, state), b.set(axis, state))
    }

    prove rest.along(axis, a) == rest.along(axis, b)
  }
}

internal proof fn odds_ignore(chances: [Axis], weights: [Factor], a: States, b: States) {
  require every axis: Axis {
    a.of(axis) == b.of(axis) or chances.has(axis) or not mentions(weights, axis)
  }

  claim averaged(chances, :odds(weights)).worth(a) == averaged(chances, :odds(weights)).worth(b)
  decreases chances.size

  if chances.size == 0 {
    combined_ignores(:multiply, weights, a, b)
    return
  }

  first = chances[0]
  rest = averaged(chances[1..], :odds(weights))
  prove every state in 0..first.size {
    rest.along(first, a)[state] == rest.along(first, b)[state]
  } by {
    odds_ignore(chances[1..], weights, a.set(first, state), b.set(first, state))
  }

  prove rest.along(first, a) == rest.along(first, b)
}

internal proof fn same_behind_a_node(axis: Axis, a: Tree, b: Tree) {
  require are_worth_the_same(a, b)
  claim are_worth_the_same(:chance(axis, a), :chance(axis, b))
  claim are_worth_the_same(:decision(axis, a), :decision(axis, b))
  claim are_worth_the_same(:offer(axis, a), :offer(axis, b))

  prove every states: States { a.along(axis, states) == b.along(axis, states) }
}

internal proof fn same_when_averaged(chances: [Axis], a: Tree, b: Tree) {
  require are_worth_the_same(a, b)
  claim are_worth_the_same(averaged(chances, a), averaged(chances, b))

  if chances.size > 0 {
    same_when_averaged(chances[1..], a, b)
    same_behind_a_node(chances[0], averaged(chances[1..], a), averaged(chances[1..], b))
  }
}

internal proof fn averaged_join(a: [Axis], b: [Axis], rest: Tree) {
  claim averaged(a + b, rest) == averaged(a, averaged(b, rest))

  if a.size > 0 { averaged_join(a[1..], b, rest) }
}

internal proof fn chances_swap(a: Axis, b: Axis, rest: Tree) {
  claim are_worth_the_same(:chance(a, :chance(b, rest)), :chance(b, :chance(a, rest)))

  if a == b { return }
  prove every states: States {
    Tree.chance(a, :chance(b, rest)).worth(states) == Tree.chance(b, :chance(a, rest)).worth(states)
  } by {
    rows_add_up_by_columns(a, b, rest, states, a.size)

    prove columns(a, b, rest, states, a.size) == Tree.chance(a, rest).along(b, states)
  }
}

// For each state of `b`, the sum over the first states of `a`.
spec fn columns(a: Axis, b: Axis, rest: Tree, states: States, rows: Int) -> [Ratio] {
  opaque

  require 0 <= rows <= a.size
  claim result.size == b.size
  claim every state in 0..b.size {
    result[state] == Ratio.sum(rest.along(a, states.set(b, state))[..rows])
  }

  range_list(0, b.size).map(state => Ratio.sum(rest.along(a, states.set(b, state))[..rows]))
}

proof fn rows_add_up_by_columns(a: Axis, b: Axis, rest: Tree, states: States, rows: Int) {
  require a != b, 0 <= rows <= a.size
  claim Ratio.sum(Tree.chance(b, rest).along(a, states)[..rows])
    == Ratio.sum(columns(a, b, rest, states, rows))
  decreases rows

  if rows == 0 {
    ratio.sign_of_sum(columns(a, b, rest, states, 0))
    return
  }

  last = rows - 1
  row = rest.along(b, states.set(a, last))
  before = columns(a, b, rest, states, last)
  after = columns(a, b, rest, states, rows)
  rows_add_up_by_columns(a, b, rest, states, last)
  prove every state in 0..b.size { after[state] == before[state].plus(row[state]) } by {
    worth_goes_by_states(rest, states.set(a, last).set(b, state), states.set(b, state).set(a, last))
  }

  ratio.sum_of_sums(before, row, after)
}

proof fn chance_moves_to_front(chances: [Axis], at: Int, rest: Tree) {
  require 0 <= at < chances.size
  claim are_worth_the_same(
    averaged(chances, rest),
    :chance(chances[at], averaged(chances.without(at), rest)),
  )
  decreases at

  if at == 0 { return }

  others = averaged(chances[1..].without(at - 1), rest)
  chance_moves_to_front(chances[1..], at - 1, rest)
  same_behind_a_node(chances[0], averaged(chances[1..], rest), :chance(chances[at], others))
  chances_swap(chances[0], chances[at], others)
  prove averaged(chances.without(at), rest) == :chance(chances[0], others)
}

// Chance variables that are revealed together can be averaged over in any order.
internal proof fn averaged_in_any_order(a: [Axis], b: [Axis], rest: Tree) {
  require are_distinct(a), are_distinct(b), every axis: Axis { a.has(axis) == b.has(axis) }
  claim are_worth_the_same(averaged(a, rest), averaged(b, rest))
  decreases a.size

  if a.size == 0 {
    prove if b.size > 0 { b.has(b[0]) }
    return
  }

  prove a.has(a[0])
  if b.find(a[0]) is some(at) {
    chance_moves_to_front(b, at, rest)
    averaged_in_any_order(a[1..], b.without(at), rest)
    same_behind_a_node(a[0], averaged(a[1..], rest), averaged(b.without(at), rest))
  }
}

// Offers.

internal proof fn one_even_table(weights: [Factor], at: Int, offer: Axis) {
  require 0 <= at < weights.size, not mentions(weights.without(at), offer)
  require every states: States {
    row = weights[at].along(offer, states)
    Ratio.sum(row) == row[offer.size - 1].twice()
  }

  claim Tree.odds(weights).is_even_on(offer)

  prove every states: States {
    branches = Tree.odds(weights).along(offer, states)
    Ratio.sum(branches) == branches[offer.size - 1].twice()
  } by {
    others = product_at(weights.without(at), states)
    row = weights[at].along(offer, states)
    scaled = Tree.odds(weights).along(offer, states)
    prove every state in 0..offer.size { scaled[state] == others.times(row[state]) } by {
      combined_without(:multiply, weights, at, states.set(offer, state))
      combined_ignores(:multiply, weights.without(at), states, states.set(offer, state))
    }

    ratio.sum_of_multiples(others, row, scaled)
    ratio.distributes(others, row[offer.size - 1], row[offer.size - 1])
  }
}

internal proof fn even_when_averaged(chances: [Axis], offer: Axis, rest: Tree) {
  require rest.is_even_on(offer), not chances.has(offer)
  claim averaged(chances, rest).is_even_on(offer)
  decreases chances.size

  if chances.size == 0 { return }
  first = chances[0]
  inner = averaged(chances[1..], rest)
  last = offer.size - 1
  even_when_averaged(chances[1..], offer, rest)
  chances_swap(first, offer, inner)
  prove every states: States {
    Tree.chance(first, inner).worth(states.set(offer, last)).twice()
      == Tree.chance(first, :chance(offer, inner)).worth(states)
  } by {
    skipped = inner.along(first, states.set(offer, last))
    whole = Tree.chance(offer, inner).along(first, states)
    prove every state in 0..first.size { whole[state] == skipped[state].twice() } by {
      worth_goes_by_states(
        inner,
        states.set(offer, last).set(first, state),
        states.set(first, state).set(offer, last),
      )
    }

    ratio.sum_of_sums(skipped, skipped, whole)
  }
}

// Odds that aren't 0.

internal proof fn sign_of_odds(chances: [Axis], weights: [Factor], states: States) {
  require are_weights(weights)
  claim averaged(chances, :odds(weights)).worth(states).top >= 0
  decreases chances.size

  if chances.size == 0 {
    sign_of_product(weights, states)
    return
  }

  branches = averaged(chances[1..], :odds(weights)).along(chances[0], states)
  prove every state in 0..branches.size { branches[state].top >= 0 } by {
    sign_of_odds(chances[1..], weights, states.set(chances[0], state))
  }

  ratio.sign_of_sum(branches)
}

proof fn sign_of_branches(first: Axis, chances: [Axis], weights: [Factor], states: States) {
  spec branches = averaged(chances, :odds(weights)).along(first, states)

  require are_weights(weights)

  claim (Ratio.sum(branches).top == 0) == every branch in branches { branch.top == 0 }

  prove every state in 0..branches.size { branches[state].top >= 0 } by {
    sign_of_odds(chances, weights, states.set(first, state))
  }

  ratio.sign_of_sum(branches)
}

// Follows branches whose odds aren't 0, down to a leaf.
internal spec fn likely_leaf(chances: [Axis], weights: [Factor], states: States) -> States {
  opaque

  require are_weights(weights), averaged(chances, :odds(weights)).worth(states).top != 0
  claim product_at(weights, result).top != 0
  claim every axis: Axis { chances.has(axis) or result.of(axis) == states.of(axis) }
  decreases chances.size

  first = chances.first() else return states
  sign_of_branches(first, chances[1..], weights, states)
  branches = averaged(chances[1..], :odds(weights)).along(first, states)
  state = branches.find_where(branch => branch.top != 0) else never
  likely_leaf(chances[1..], weights, states.set(first, state))
}

internal proof fn likely_leaf_counts(
  chances: [Axis],
  weights: [Factor],
  states: States,
  leaf: States,
) {
  require are_weights(weights), product_at(weights, leaf).top != 0
  require every axis: Axis {
    leaf.of(axis) == states.of(axis) or chances.has(axis) or not mentions(weights, axis)
  }

  claim averaged(chances, :odds(weights)).worth(states).top != 0
  decreases chances.size

  if chances.size == 0 {
    combined_ignores(:multiply, weights, states, leaf)
    return
  }

  first = chances[0]
  likely_leaf_counts(chances[1..], weights, states.set(first, leaf.of(first)), leaf)
  sign_of_branches(first, chances[1..], weights, states)
}

// Seeing a variable sooner.

internal proof fn no_more_in_two_steps(a: Tree, b: Tree, c: Tree) {
  require is_worth_no_more(a, b), is_worth_no_more(b, c)
  claim is_worth_no_more(a, c)
}

internal proof fn no_more_behind_a_node(axis: Axis, a: Tree, b: Tree) {
  require is_worth_no_more(a, b)
  claim is_worth_no_more(:chance(axis, a), :chance(axis, b))
  claim is_worth_no_more(:decision(axis, a), :decision(axis, b))

  prove every states: States {
    not Ratio.sum(b.along(axis, states)).is_below(Ratio.sum(a.along(axis, states)))
      and not Ratio.highest(b.along(axis, states)).is_below(Ratio.highest(a.along(axis, states)))
  } by {
    low = a.along(axis, states)
    high = b.along(axis, states)
    ratio.sums_keep_order(low, high)
    if low.find(Ratio.highest(low)) is some(at) {
      ratio.order_is_transitive(low[at], high[at], Ratio.highest(high))
    }
  }
}

internal proof fn no_more_behind_an_offer(offer: Axis, a: Tree, b: Tree) {
  require is_worth_no_more(a, b)
  claim is_worth_no_more(:offer(offer, a), :offer(offer, b))

  prove every states: States {
    not Ratio.highest(skip_or_buy(b.along(offer, states)))
      .is_below(Ratio.highest(skip_or_buy(a.along(offer, states))))
  } by {
    purchases_keep_order(a.along(offer, states), b.along(offer, states))
  }
}

proof fn purchases_keep_order(low: [Ratio], high: [Ratio]) {
  require low.size == high.size > 0, every at in 0..low.size { not high[at].is_below(low[at]) }
  claim not Ratio.highest(skip_or_buy(high)).is_below(Ratio.highest(skip_or_buy(low)))

  last = low.size - 1
  ratio.sums_keep_order(low[..last], high[..last])
  ratio.twice_keeps_order(Ratio.sum(low[..last]), Ratio.sum(high[..last]))
  ratio.highest_keeps_order(skip_or_buy(low), skip_or_buy(high))
}

internal proof fn no_more_when_averaged(chances: [Axis], a: Tree, b: Tree) {
  require is_worth_no_more(a, b)
  claim is_worth_no_more(averaged(chances, a), averaged(chances, b))

  if chances.size > 0 {
    no_more_when_averaged(chances[1..], a, b)
    no_more_behind_a_node(chances[0], averaged(chances[1..], a), averaged(chances[1..], b))
  }
}

// Whatever was best without seeing the variable can still be chosen after seeing it.
proof fn looking_first_does_no_harm(decision: Axis, chance: Axis, rest: Tree) {
  require decision != chance
  claim is_worth_no_more(
    :decision(decision, :chance(chance, rest)),
    :chance(chance, :decision(decision, rest)),
  )

  prove every states: States {
    not Ratio.sum(Tree.decision(decision, rest).along(chance, states))
      .is_below(Ratio.highest(Tree.chance(chance, rest).along(decision, states)))
  } by {
    blind = Tree.chance(chance, rest).along(decision, states)
    informed = Tree.decision(decision, rest).along(chance, states)
    if blind.find(Ratio.highest(blind)) is some(option) {
      stubborn = rest.along(chance, states.set(decision, option))
      prove every state in 0..chance.size { not informed[state].is_below(stubborn[state]) } by {
        seen = states.set(chance, state)
        worth_goes_by_states(
          rest,
          states.set(decision, option).set(chance, state),
          seen.set(decision, option),
        )
        prove stubborn[state] == rest.along(decision, seen)[option]
      }

      ratio.sums_keep_order(stubborn, informed)
    }
  }
}

internal proof fn looking_at_many_does_no_harm(decision: Axis, chances: [Axis], rest: Tree) {
  require not chances.has(decision)
  claim is_worth_no_more(
    :decision(decision, averaged(chances, rest)),
    averaged(chances, :decision(decision, rest)),
  )

  if chances.size == 0 { return }
  first = chances[0]
  inner = averaged(chances[1..], rest)
  looking_at_many_does_no_harm(decision, chances[1..], rest)
  looking_first_does_no_harm(decision, first, inner)
  no_more_behind_a_node(
    first,
    :decision(decision, inner),
    averaged(chances[1..], :decision(decision, rest)),
  )
  no_more_in_two_steps(
    :decision(decision, :chance(first, inner)),
    :chance(first, :decision(decision, inner)),
    averaged(chances, :decision(decision, rest)),
  )
}

// Whether it was best to skip or to buy without seeing the variable, that can still be done.
proof fn looking_before_an_offer_does_no_harm(offer: Axis, chance: Axis, rest: Tree) {
  require offer != chance
  claim is_worth_no_more(:offer(offer, :chance(chance, rest)), :chance(chance, :offer(offer, rest)))

  prove every states: States {
    not Ratio.sum(Tree.offer(offer, rest).along(chance, states))
      .is_below(Ratio.highest(skip_or_buy(Tree.chance(chance, rest).along(offer, states))))
  } by {
    last = offer.size - 1
    blind = skip_or_buy(Tree.chance(chance, rest).along(offer, states))
    informed = Tree.offer(offer, rest).along(chance, states)
    skipping = rest.along(chance, states.set(offer, last))
    buying = columns(offer, chance, rest, states, last)
    prove every state in 0..chance.size {
      not informed[state].is_below(skipping[state].twice())
        and not informed[state].is_below(buying[state].twice())
    } by {
      seen = states.set(chance, state)
      worth_goes_by_states(rest, states.set(offer, last).set(chance, state), seen.set(offer, last))
      options = skip_or_buy(rest.along(offer, seen))
      prove options[0] == skipping[state].twice() and options[1] == buying[state].twice()
      prove informed[state] == Ratio.highest(options)
    }

    rows_add_up_by_columns(offer, chance, rest, states, last)
    ratio.doubled_sums_keep_order(skipping, informed)
    ratio.doubled_sums_keep_order(buying, informed)
    prove blind == [Ratio.sum(skipping).twice(), Ratio.sum(buying).twice()]
  }
}

proof fn looking_at_many_before_an_offer(offer: Axis, chances: [Axis], rest: Tree) {
  require not chances.has(offer)
  claim is_worth_no_more(
    :offer(offer, averaged(chances, rest)),
    averaged(chances, :offer(offer, rest)),
  )

  if chances.size == 0 { return }
  first = chances[0]
  inner = averaged(chances[1..], rest)
  looking_at_many_before_an_offer(offer, chances[1..], rest)
  looking_before_an_offer_does_no_harm(offer, first, inner)
  no_more_behind_a_node(first, :offer(offer, inner), averaged(chances[1..], :offer(offer, rest)))
  no_more_in_two_steps(
    :offer(offer, :chance(first, inner)),
    :chance(first, :offer(offer, inner)),
    averaged(chances, :offer(offer, rest)),
  )
}

internal proof fn looking_before_offers_does_no_harm(
  offers: [Axis],
  chances: [Axis],
  blind: Tree,
  informed: Tree,
) {
  require is_worth_no_more(blind, averaged(chances, informed))
  require every offer in offers { not chances.has(offer) }
  claim is_worth_no_more(offered(offers, blind), averaged(chances, offered(offers, informed)))
  decreases offers.size

  if offers.size == 0 { return }
  first = offers[0]
  inner = offered(offers[1..], informed)
  looking_before_offers_does_no_harm(offers[1..], chances, blind, informed)
  no_more_behind_an_offer(first, offered(offers[1..], blind), averaged(chances, inner))
  looking_at_many_before_an_offer(first, chances, inner)
  no_more_in_two_steps(
    offered(offers, blind),
    :offer(first, averaged(chances, inner)),
    averaged(chances, :offer(first, inner)),
  )
}

// One more offer.

// Whether a tree with one more offer does at least as well as one without, by skipping it.
internal spec fn is_matched_by_skipping(without: Tree, wider: Tree, offer: Axis) -> Bool {
  every states: States {
    not wider.worth(states.set(offer, offer.size - 1)).twice().is_below(without.worth(states))
  }
}

internal proof fn matched_behind_a_node(axis: Axis, a: Tree, b: Tree, offer: Axis) {
  require axis != offer, is_matched_by_skipping(a, b, offer)
  claim is_matched_by_skipping(:chance(axis, a), :chance(axis, b), offer)
  claim is_matched_by_skipping(:decision(axis, a), :decision(axis, b), offer)
  claim is_matched_by_skipping(:offer(axis, a), :offer(axis, b), offer)

  prove every states: States {
    low = a.along(axis, states)
    high = b.along(axis, states.set(offer, offer.size - 1))
    not Ratio.sum(high).twice().is_below(Ratio.sum(low))
      and not Ratio.highest(high).twice().is_below(Ratio.highest(low))
      and not Ratio.highest(skip_or_buy(high)).twice().is_below(Ratio.highest(skip_or_buy(low)))
  } by {
    skipped = states.set(offer, offer.size - 1)
    without = a.along(axis, states)
    wider = b.along(axis, skipped)
    prove every state in 0..axis.size { not wider[state].twice().is_below(without[state]) } by {
      worth_goes_by_states(
        b,
        skipped.set(axis, state),
        states.set(axis, state).set(offer, offer.size - 1),
      )
    }

    doubled_branches_keep_order(without, wider)
  }
}

proof fn doubled_branches_keep_order(low: [Ratio], high: [Ratio]) {
  require low.size == high.size > 0,
    every at in 0..low.size { not high[at].twice().is_below(low[at]) }
  claim not Ratio.sum(high).twice().is_below(Ratio.sum(low))
  claim not Ratio.highest(high).twice().is_below(Ratio.highest(low))
  claim not Ratio.highest(skip_or_buy(high)).twice().is_below(Ratio.highest(skip_or_buy(low)))

  doubled = high.map(each => each.twice())
  last = high.size - 1
  ratio.sum_of_sums(high, high, doubled)
  ratio.sums_keep_order(low, doubled)
  ratio.highest_doubles(high, doubled)
  ratio.highest_keeps_order(low, doubled)
  ratio.sum_of_sums(high[..last], high[..last], doubled[..last])
  ratio.highest_doubles(skip_or_buy(high), skip_or_buy(doubled))
  purchases_keep_order(low, doubled)
}

internal proof fn matched_behind_many(axes: [Axis], a: Tree, b: Tree, offer: Axis) {
  require not axes.has(offer), is_matched_by_skipping(a, b, offer)
  claim is_matched_by_skipping(averaged(axes, a), averaged(axes, b), offer)
  claim is_matched_by_skipping(offered(axes, a), offered(axes, b), offer)
  decreases axes.size

  if axes.size == 0 { return }
  matched_behind_many(axes[1..], a, b, offer)
  matched_behind_a_node(axes[0], averaged(axes[1..], a), averaged(axes[1..], b), offer)
  matched_behind_a_node(axes[0], offered(axes[1..], a), offered(axes[1..], b), offer)
}

internal proof fn a_last_offer_does_no_harm(offers: [Axis], a: Tree, b: Tree, offer: Axis) {
  require is_matched_by_skipping(a, b, offer)
  claim is_worth_no_more(offered(offers, a), offered(offers + [offer], b))
  decreases offers.size

  if offers.size > 0 {
    a_last_offer_does_no_harm(offers[1..], a, b, offer)
    no_more_behind_an_offer(offers[0], offered(offers[1..], a), offered(offers[1..] + [offer], b))
    return
  }

  prove every states: States {
    not Tree.offer(offer, b).worth(states).is_below(a.worth(states))
  } by {
    options = skip_or_buy(b.along(offer, states))
    ratio.order_is_transitive(a.worth(states), options[0], Ratio.highest(options))
  }
}
