// The limit on a table's cells, and the ways of combining tables that keep to it. An elimination
// makes its tables larger in no other way.

import ./axis { Axis, States, are_distinct, cell_count, cell_splits, ends_in }
import ./factor { Factor, Operation, mentions, products }
import ./fraction { Fraction }
import ./ratio { Ratio }
import ./tree { combined_at, product_at, sum_at }

// A table would have more than `max_cells`. It's the only way that solving can fail.
internal data TooLarge {}

internal fn fits(axes: [Axis], max_cells: Size) -> Bool {
  claim result == (cell_count(axes) <= max_cells)

  var cells = 1
  for at, axis in reverse axes {
    invariant cells == cell_count(axes[at..])

    proof cell_splits(axes, at, States.first())
    cells = cells.checked_mul(axis.size) else return false
  }

  cells <= max_cells
}

spec fn covers(axes: [Axis], factors: [Factor]) -> Bool {
  are_distinct(axes) and every axis: Axis { axes.has(axis) or not mentions(factors, axis) }
}

internal fn product(factors: [Factor], axes: [Axis], max_cells: Size) -> Factor {
  proved require covers(axes, factors)
  claim if succeeds {
    result.axes == axes
      and every states: States { result.at(states) == product_at(factors, states) }
  }

  combined(factors, axes, :multiply, max_cells)
}

internal fn sum(factors: [Factor], axes: [Axis], max_cells: Size) -> Factor {
  proved require covers(axes, factors)
  claim if succeeds {
    result.axes == axes and every states: States { result.at(states) == sum_at(factors, states) }
  }

  combined(factors, axes, :add, max_cells)
}

fn combined(factors: [Factor], axes: [Axis], operation: Operation, max_cells: Size) -> Factor {
  proved require covers(axes, factors) and operation is not :divide
  claim fails == (cell_count(axes) > max_cells)
  claim if succeeds {
    result.axes == axes
      and every states: States { result.at(states) == combined_at(operation, factors, states) }
  }

  if not fits(axes, max_cells) { fail TooLarge {} }

  if factors.is_empty() {
    return Factor.constant(Fraction.whole(if operation is :add { 0 } else { 1 })).spread(axes)
  }

  var all = factors[0].spread(axes)
  proof tree.one_table_combines_to_itself(factors[0])
  for at in 1..factors.size { all.merge(factors[at], operation) }

  all
}

// Sums the product of two tables along the last of its axes. For the limit, that product counts as
// a table, less the cells where `guide` is 0.
internal fn summed(guide: Factor, other: Factor, axes: [Axis], max_cells: Size) -> Factor {
  spec chance = axes[axes.size - 1]

  proved require axes.size > 0 and are_distinct(axes)
  proved require ends_in(guide.axes, chance) and ends_in(other.axes, chance)
  proved require every axis: Axis {
    if guide.axes.has(axis) or other.axes.has(axis) { axes.has(axis) }
  }

  claim if succeeds {
    result.axes == axes[..axes.size - 1] and every states: States {
      result.at(states)
        == Ratio.sum(products(guide.along(chance, states), other.along(chance, states)))
    }
  }

  left = axes[..axes.size - 1]
  beyond = axes.filter(axis => not guide.axes.has(axis))
  if not fits(left, max_cells) or not fits(beyond, max_cells / max(guide.nonzero_count(), 1)) {
    fail TooLarge {}
  }

  guide.summed_with(other, left)
}
