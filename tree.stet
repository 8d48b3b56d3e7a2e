// Decision trees, which say what the solver's answers mean. None of this is built into a program.
//
// A tree branches on one variable at a time. Its leaves are weighted by how likely they are, so a
// chance node just adds up its branches.

part proofs/tree

import ./axis { Axis, States, are_distinct }
import ./factor { Factor, Operation, mentions }
import ./ratio { Ratio }

internal spec type Tree =
  | odds(weights: List<Factor>)
  | outcome(weights: List<Factor>, payoffs: List<Factor>)
  | chance(axis: Axis, rest: Tree)
  | decision(axis: Axis, rest: Tree)
  | offer(axis: Axis, rest: Tree)

// What a tree is worth, where `states` has the variables that it doesn't branch on.
internal spec fn Tree.worth(self, states: States) -> Ratio {
  match self {
    :odds(weights) => product_at(weights, states)
    :outcome(weights, payoffs) => product_at(weights, states).times(sum_at(payoffs, states))
    :chance(axis, rest) =>
      Ratio.sum(range_list(0, axis.size).map(state => rest.worth(states.set(axis, state))))
    :decision(axis, rest) =>
      Ratio.highest(range_list(0, axis.size).map(state => rest.worth(states.set(axis, state))))
    :offer(axis, rest) => Ratio.highest(
      skip_or_buy(range_list(0, axis.size).map(state => rest.worth(states.set(axis, state))))
    )
  }
}

// What it's worth to skip an offer and to buy it, given a branch for each outcome and then one for
// `not bought`. The leaves are weighted by the coin that offer.stet explains, so a sure choice
// counts double.
internal spec fn skip_or_buy(branches: [Ratio]) -> [Ratio] {
  skipped = branches.last() else return []
  [skipped.twice(), Ratio.sum(branches[..branches.size - 1]).twice()]
}

// What a tree is worth for each state of one variable.
internal spec fn Tree.along(self, axis: Axis, states: States) -> [Ratio] {
  opaque

  claim result.size == axis.size
  claim every state in 0..axis.size { result[state] == @worth(states.set(axis, state)) }
  claim Tree.chance(axis, self).worth(states) == Ratio.sum(result)
  claim Tree.decision(axis, self).worth(states) == Ratio.highest(result)
  claim Tree.offer(axis, self).worth(states) == Ratio.highest(skip_or_buy(result))

  range_list(0, axis.size).map(state => @worth(states.set(axis, state)))
}

// Whether a tree is worth the same whatever a variable's state is.
internal spec fn Tree.ignores(self, axis: Axis) -> Bool {
  every states: States { @worth(states.set(axis, 0)) == @worth(states) }
}

// Whether half of a tree's worth is on an offer's `not bought`, as the toss of a coin would have
// it.
internal spec fn Tree.is_even_on(self, offer: Axis) -> Bool {
  every states: States {
    @worth(states.set(offer, offer.size - 1)).twice() == Tree.chance(offer, self).worth(states)
  }
}

// Puts a node for each of these offers in front of a tree.
internal spec fn offered(offers: [Axis], rest: Tree) -> Tree {
  first = offers.first() else return rest
  :offer(first, offered(offers[1..], rest))
}

// Puts a chance node for each of these variables in front of a tree.
internal spec fn averaged(chances: [Axis], rest: Tree) -> Tree {
  first = chances.first() else return rest
  :chance(first, averaged(chances[1..], rest))
}

internal spec fn are_worth_the_same(a: Tree, b: Tree) -> Bool {
  every states: States { a.worth(states) == b.worth(states) }
}

internal spec fn is_worth_no_more(a: Tree, b: Tree) -> Bool {
  every states: States { not b.worth(states).is_below(a.worth(states)) }
}

internal spec fn product_at(tables: [Factor], states: States) -> Ratio {
  combined_at(:multiply, tables, states)
}

internal spec fn sum_at(tables: [Factor], states: States) -> Ratio {
  combined_at(:add, tables, states)
}

internal spec fn combined_at(operation: Operation, tables: [Factor], states: States) -> Ratio {
  last = tables.last() else return if operation is :add { Ratio.zero() } else { Ratio.one() }
  operation.of(combined_at(operation, tables[..tables.size - 1], states), last.at(states))
}

internal spec fn are_weights(tables: [Factor]) -> Bool {
  every table in tables {
    every states: States { table.at(states).top >= 0 }
  }
}
