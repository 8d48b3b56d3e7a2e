part of tree

// Sums and products of tables.

internal proof fn operation_laws(operation: Operation, a: Ratio, b: Ratio, c: Ratio) {
  require operation is not :divide
  claim operation.of(a, b) == operation.of(b, a)
  claim operation.of(operation.of(a, b), c) == operation.of(a, operation.of(b, c))

  ratio.plus_associates(a, b, c)
  ratio.times_associates(a, b, c)
}

internal proof fn combined_join(operation: Operation, a: [Factor], b: [Factor], states: States) {
  require operation is not :divide
  claim combined_at(operation, a + b, states)
    == operation.of(combined_at(operation, a, states), combined_at(operation, b, states))
  decreases b.size

  if b.size == 0 { return }

  start = b[..b.size - 1]
  combined_join(operation, a, start, states)
  operation_laws(
    operation,
    combined_at(operation, a, states),
    combined_at(operation, start, states),
    b[b.size - 1].at(states),
  )
}

internal proof fn combined_without(
  operation: Operation,
  tables: [Factor],
  at: Int,
  states: States,
) {
  require operation is not :divide, 0 <= at < tables.size
  claim combined_at(operation, tables, states)
    == operation.of(combined_at(operation, tables.without(at), states), tables[at].at(states))

  before = combined_at(operation, tables[..at], states)
  after = combined_at(operation, tables[at + 1..], states)
  combined_join(operation, tables[..at + 1], tables[at + 1..], states)
  operation_laws(operation, before, tables[at].at(states), after)
  operation_laws(operation, before, after, tables[at].at(states))
}

internal proof fn combined_in_any_order(
  operation: Operation,
  a: [Factor],
  b: [Factor],
  states: States,
) {
  require operation is not :divide, is_permutation(a, b)
  claim combined_at(operation, a, states) == combined_at(operation, b, states)
  decreases a.size

  if a.size == 0 { return }
  last = a[a.size - 1]
  if b.find(last) is some(at) {
    combined_without(operation, b, at, states)
    combined_in_any_order(operation, a[..a.size - 1], b.without(at), states)
  }
}

internal proof fn combined_ignores(operation: Operation, tables: [Factor], a: States, b: States) {
  require every axis: Axis { a.of(axis) == b.of(axis) or not mentions(tables, axis) }
  claim combined_at(operation, tables, a) == combined_at(operation, tables, b)

  if tables.size > 0 {
    combined_ignores(operation, tables[..tables.size - 1], a, b)
    tables[tables.size - 1].ignores_other_axes(a, b)
  }
}

internal proof fn sign_of_product(tables: [Factor], states: States) {
  require are_weights(tables)
  claim product_at(tables, states).top >= 0
  claim (product_at(tables, states).top == 0) == any table in tables { table.at(states).top == 0 }

  if tables.size > 0 {
    sign_of_product(tables[..tables.size - 1], states)
    ratio.signs(product_at(tables[..tables.size - 1], states), tables[tables.size - 1].at(states))
  }
}

// The order of chance nodes.

internal proof fn worth_goes_by_states(tree: Tree, a: States, b: States) {
  require every axis: Axis { a.of(axis) == b.of(axis) }
  claim tree.worth(a) == tree.worth(b)

  if tree is :odds(weights) { combined_ignores(:multiply, weights, a, b) }
  if tree is :outcome(weights, payoffs) {
    combined_ignores(:multiply, weights, a, b)
    combined_ignores(:add, payoffs, a, b)
  }

  if tree is :chance(axis, rest) | :decision(axis, rest) {
    prove every state in 0..axis.size {
      rest.along(axis, a)[state] == rest.along(axis, b)[state]
    } by {
      worth_goes_by_states(rest, a.set(axis, state), b.set(axis, state))
    }

    prove rest.along(axis, a) == rest.along(axis, b)
  }
}

internal proof fn odds_ignore(chances: [Axis], weights: [Factor], a: States, b: States) {
  require every axis: Axis {
    a.of(axis) == b.of(axis) or chances.has(axis) or not mentions(weights, axis)
  }

  claim averaged(chances, :odds(weights)).worth(a) == averaged(chances, :odds(weights)).worth(b)
  decreases chances.size

  if chances.size == 0 {
    combined_ignores(:multiply, weights, a, b)
    return
  }

  first = chances[0]
  rest = averaged(chances[1..], :odds(weights))
  prove every state in 0..first.size {
    rest.along(first, a)[state] == rest.along(first, b)[state]
  } by {
    odds_ignore(chances[1..], weights, a.set(first, state), b.set(first, state))
  }

  prove rest.along(first, a) == rest.along(first, b)
}

internal proof fn same_behind_a_node(axis: Axis, a: Tree, b: Tree) {
  require are_worth_the_same(a, b)
  claim are_worth_the_same(:chance(axis, a), :chance(axis, b))
  claim are_worth_the_same(:decision(axis, a), :decision(axis, b))

  prove every states: States { a.along(axis, states) == b.along(axis, states) }
}

internal proof fn same_when_averaged(chances: [Axis], a: Tree, b: Tree) {
  require are_worth_the_same(a, b)
  claim are_worth_the_same(averaged(chances, a), averaged(chances, b))

  if chances.size > 0 {
    same_when_averaged(chances[1..], a, b)
    same_behind_a_node(chances[0], averaged(chances[1..], a), averaged(chances[1..], b))
  }
}

internal proof fn averaged_join(a: [Axis], b: [Axis], rest: Tree) {
  claim averaged(a + b, rest) == averaged(a, averaged(b, rest))

  if a.size > 0 { averaged_join(a[1..], b, rest) }
}

internal proof fn chances_swap(a: Axis, b: Axis, rest: Tree) {
  claim are_worth_the_same(:chance(a, :chance(b, rest)), :chance(b, :chance(a, rest)))

  if a == b { return }
  prove every states: States {
    Tree.chance(a, :chance(b, rest)).worth(states) == Tree.chance(b, :chance(a, rest)).worth(states)
  } by {
    rows_add_up_by_columns(a, b, rest, states, a.size)

    prove columns(a, b, rest, states, a.size) == Tree.chance(a, rest).along(b, states)
  }
}

// For each state of `b`, the sum over the first states of `a`.
spec fn columns(a: Axis, b: Axis, rest: Tree, states: States, rows: Int) -> [Ratio] {
  opaque

  require 0 <= rows <= a.size
  claim result.size == b.size
  claim every state in 0..b.size {
    result[state] == Ratio.sum(rest.along(a, states.set(b, state))[..rows])
  }

  range_list(0, b.size).map(state => Ratio.sum(rest.along(a, states.set(b, state))[..rows]))
}

proof fn rows_add_up_by_columns(a: Axis, b: Axis, rest: Tree, states: States, rows: Int) {
  require a != b, 0 <= rows <= a.size
  claim Ratio.sum(Tree.chance(b, rest).along(a, states)[..rows])
    == Ratio.sum(columns(a, b, rest, states, rows))
  decreases rows

  if rows == 0 {
    ratio.sign_of_sum(columns(a, b, rest, states, 0))
    return
  }

  last = rows - 1
  row = rest.along(b, states.set(a, last))
  before = columns(a, b, rest, states, last)
  after = columns(a, b, rest, states, rows)
  rows_add_up_by_columns(a, b, rest, states, last)
  prove every state in 0..b.size { after[state] == before[state].plus(row[state]) } by {
    worth_goes_by_states(rest, states.set(a, last).set(b, state), states.set(b, state).set(a, last))
  }

  ratio.sum_of_sums(before, row, after)
}

proof fn chance_moves_to_front(chances: [Axis], at: Int, rest: Tree) {
  require 0 <= at < chances.size
  claim are_worth_the_same(
    averaged(chances, rest),
    :chance(chances[at], averaged(chances.without(at), rest)),
  )
  decreases at

  if at == 0 { return }

  others = averaged(chances[1..].without(at - 1), rest)
  chance_moves_to_front(chances[1..], at - 1, rest)
  same_behind_a_node(chances[0], averaged(chances[1..], rest), :chance(chances[at], others))
  chances_swap(chances[0], chances[at], others)
  prove averaged(chances.without(at), rest) == :chance(chances[0], others)
}

// Chance variables that are revealed together can be averaged over in any order.
internal proof fn averaged_in_any_order(a: [Axis], b: [Axis], rest: Tree) {
  require are_distinct(a), are_distinct(b), every axis: Axis { a.has(axis) == b.has(axis) }
  claim are_worth_the_same(averaged(a, rest), averaged(b, rest))
  decreases a.size

  if a.size == 0 {
    prove if b.size > 0 { b.has(b[0]) }
    return
  }

  prove a.has(a[0])
  if b.find(a[0]) is some(at) {
    chance_moves_to_front(b, at, rest)
    averaged_in_any_order(a[1..], b.without(at), rest)
    same_behind_a_node(a[0], averaged(a[1..], rest), averaged(b.without(at), rest))
  }
}

// Odds that aren't 0.

proof fn sign_of_odds(chances: [Axis], weights: [Factor], states: States) {
  require are_weights(weights)
  claim averaged(chances, :odds(weights)).worth(states).top >= 0
  decreases chances.size

  if chances.size == 0 {
    sign_of_product(weights, states)
    return
  }

  branches = averaged(chances[1..], :odds(weights)).along(chances[0], states)
  prove every state in 0..branches.size { branches[state].top >= 0 } by {
    sign_of_odds(chances[1..], weights, states.set(chances[0], state))
  }

  ratio.sign_of_sum(branches)
}

proof fn sign_of_branches(first: Axis, chances: [Axis], weights: [Factor], states: States) {
  spec branches = averaged(chances, :odds(weights)).along(first, states)

  require are_weights(weights)

  claim (Ratio.sum(branches).top == 0) == every branch in branches { branch.top == 0 }

  prove every state in 0..branches.size { branches[state].top >= 0 } by {
    sign_of_odds(chances, weights, states.set(first, state))
  }

  ratio.sign_of_sum(branches)
}

// Follows branches whose odds aren't 0, down to a leaf.
internal spec fn likely_leaf(chances: [Axis], weights: [Factor], states: States) -> States {
  opaque

  require are_weights(weights), averaged(chances, :odds(weights)).worth(states).top != 0
  claim product_at(weights, result).top != 0
  claim every axis: Axis { chances.has(axis) or result.of(axis) == states.of(axis) }
  decreases chances.size

  first = chances.first() else return states
  sign_of_branches(first, chances[1..], weights, states)
  branches = averaged(chances[1..], :odds(weights)).along(first, states)
  state = branches.find_where(branch => branch.top != 0) else never
  likely_leaf(chances[1..], weights, states.set(first, state))
}

internal proof fn likely_leaf_counts(
  chances: [Axis],
  weights: [Factor],
  states: States,
  leaf: States,
) {
  require are_weights(weights), product_at(weights, leaf).top != 0
  require every axis: Axis {
    leaf.of(axis) == states.of(axis) or chances.has(axis) or not mentions(weights, axis)
  }

  claim averaged(chances, :odds(weights)).worth(states).top != 0
  decreases chances.size

  if chances.size == 0 {
    combined_ignores(:multiply, weights, states, leaf)
    return
  }

  first = chances[0]
  likely_leaf_counts(chances[1..], weights, states.set(first, leaf.of(first)), leaf)
  sign_of_branches(first, chances[1..], weights, states)
}

// Seeing a variable sooner.

internal proof fn no_more_in_two_steps(a: Tree, b: Tree, c: Tree) {
  require is_worth_no_more(a, b), is_worth_no_more(b, c)
  claim is_worth_no_more(a, c)
}

internal proof fn no_more_behind_a_node(axis: Axis, a: Tree, b: Tree) {
  require is_worth_no_more(a, b)
  claim is_worth_no_more(:chance(axis, a), :chance(axis, b))
  claim is_worth_no_more(:decision(axis, a), :decision(axis, b))

  prove every states: States {
    not Ratio.sum(b.along(axis, states)).is_below(Ratio.sum(a.along(axis, states)))
      and not Ratio.highest(b.along(axis, states)).is_below(Ratio.highest(a.along(axis, states)))
  } by {
    low = a.along(axis, states)
    high = b.along(axis, states)
    ratio.sums_keep_order(low, high)
    if low.find(Ratio.highest(low)) is some(at) {
      ratio.order_is_transitive(low[at], high[at], Ratio.highest(high))
    }
  }
}

internal proof fn no_more_when_averaged(chances: [Axis], a: Tree, b: Tree) {
  require is_worth_no_more(a, b)
  claim is_worth_no_more(averaged(chances, a), averaged(chances, b))

  if chances.size > 0 {
    no_more_when_averaged(chances[1..], a, b)
    no_more_behind_a_node(chances[0], averaged(chances[1..], a), averaged(chances[1..], b))
  }
}

// Whatever was best without seeing the variable can still be chosen after seeing it.
proof fn looking_first_does_no_harm(decision: Axis, chance: Axis, rest: Tree) {
  require decision != chance
  claim is_worth_no_more(
    :decision(decision, :chance(chance, rest)),
    :chance(chance, :decision(decision, rest)),
  )

  prove every states: States {
    not Ratio.sum(Tree.decision(decision, rest).along(chance, states))
      .is_below(Ratio.highest(Tree.chance(chance, rest).along(decision, states)))
  } by {
    blind = Tree.chance(chance, rest).along(decision, states)
    informed = Tree.decision(decision, rest).along(chance, states)
    if blind.find(Ratio.highest(blind)) is some(option) {
      stubborn = rest.along(chance, states.set(decision, option))
      prove every state in 0..chance.size { not informed[state].is_below(stubborn[state]) } by {
        seen = states.set(chance, state)
        worth_goes_by_states(
          rest,
          states.set(decision, option).set(chance, state),
          seen.set(decision, option),
        )
        prove stubborn[state] == rest.along(decision, seen)[option]
      }

      ratio.sums_keep_order(stubborn, informed)
    }
  }
}

internal proof fn looking_at_many_does_no_harm(decision: Axis, chances: [Axis], rest: Tree) {
  require not chances.has(decision)
  claim is_worth_no_more(
    :decision(decision, averaged(chances, rest)),
    averaged(chances, :decision(decision, rest)),
  )

  if chances.size == 0 { return }
  first = chances[0]
  inner = averaged(chances[1..], rest)
  looking_at_many_does_no_harm(decision, chances[1..], rest)
  looking_first_does_no_harm(decision, first, inner)
  no_more_behind_a_node(
    first,
    :decision(decision, inner),
    averaged(chances[1..], :decision(decision, rest)),
  )
  no_more_in_two_steps(
    :decision(decision, :chance(first, inner)),
    :chance(first, :decision(decision, inner)),
    averaged(chances, :decision(decision, rest)),
  )
}
