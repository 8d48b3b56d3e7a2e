// An order for eliminating variables that goes through the network from its start, and what that
// would cost. It works from the tables' axes alone, so it builds no table and affects no result.
//
// Each variable's turn comes with the last table that mentions it. In a process that's declared day
// by day, a table then has at most two days of the variables that are being eliminated.

import ./axis { Axis, are_distinct }

internal type Sweep {
  internal readonly order: List<Axis>,
  // The tables that each variable's turn would replace, for those whose turns are still to come.
  waiting: Map<Axis, Tables>,
  turns: Map<Axis, Size>,
  max_cells: Size,
  turns_counted: Size = 0,
  // It's a float because it can be astronomical, and is infinite if a table would be too large.
  cost: F64 = 0.0,
}

// The axes of the product of some weights, and of each of some payoffs.
data Tables { joint: Set<Axis> = Set(), payoffs: Set<List<Axis>> = Set() }

// Whether a list has each of some axes once, and no others.
internal spec fn is_order_of(order: [Axis], axes: [Axis]) -> Bool {
  are_distinct(order) and every axis: Axis { order.has(axis) == axes.has(axis) }
}

// `weights` and `payoffs` have the axes of each table.
internal fn Sweep.new(
  chances: [Axis],
  weights: [List<Axis>],
  payoffs: [List<Axis>],
  max_cells: Size,
) -> Sweep {
  proved require are_distinct(chances)
  claim is_order_of(result.order, chances)

  var last_with = Map.of(chances, chance => (chance, chance.variable))
  for weight in weights { note_last(edit last_with, weight) }
  for payoff in payoffs { note_last(edit last_with, payoff) }

  order = chances.sorted_by(chance => last_with[chance])
  var sweep = Sweep {
    turns: Map.of_pairs(List.filled_by(order.size, turn => (order[turn], turn))),
    order,
    waiting: Map(),
    max_cells,
  }

  for weight in weights { sweep.add_weight(weight) }
  for payoff in payoffs { sweep.add_payoff(payoff) }
  sweep
}

fn note_last(edit last_with: Map<Axis, Size>, axes: [Axis]) {
  newest = axes.max() else return
  for axis in axes {
    if edit last_with.get(axis) is some(last) { last = max(last, newest.variable) }
  }
}

// Whether the whole sweep would take fewer cells than this, with no table that's too large. It only
// counts as far as it has to, since even counting is slow for a sweep that doesn't suit a network.
internal fn Sweep.costs_less_than(edit self, cells: F64) -> Bool {
  claim @order == old @order

  while @cost < cells {
    chance = @order.get(@turns_counted) else return true
    @count_turn(chance)
    @turns_counted += 1
  }

  false
}

fn Sweep.count_turn(edit self, chance: Axis) {
  tables = @waiting.swap_remove(chance) else Tables {}
  others = tables.joint.keys().filter(axis => axis != chance)
  @count_table(others, chance)
  @add_weight(others)
  for payoff in tables.payoffs {
    var axes = (copy others + payoff.filter(axis => axis != chance)).sorted()
    axes.dedup()
    @count_table(axes, chance)
    @add_payoff(axes)
  }
}

fn Sweep.count_table(edit self, others: [Axis], chance: Axis) {
  var cells = F64(chance.size)
  for axis in others { cells *= F64(axis.size) }
  @cost += if cells <= F64(@max_cells) { cells } else { F64.infinity() }
}

fn Sweep.add_weight(edit self, axes: [Axis]) {
  first = @first_of(axes) else return
  @waiting.get_or_insert(first, Tables {}).joint.extend(axes)
}

fn Sweep.add_payoff(edit self, axes: [Axis]) {
  first = @first_of(axes) else return
  @waiting.get_or_insert(first, Tables {}).payoffs.add(axes)
}

// The axis whose turn comes first, if any of them is being eliminated.
fn Sweep.first_of(self, axes: [Axis]) -> Axis? {
  turn = try axes.filter_map(axis => @turns.get(axis)).min()
  @order[turn]
}
