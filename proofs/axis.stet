part of axis

internal spec fn stride_of(axes: [Axis], axis: Axis) -> Int {
  claim if axes.has(axis) { result > 0 } else { result == 0 }

  first = axes.first() else return 0
  if first == axis { cell_count(axes[1..]) } else { stride_of(axes[1..], axis) }
}

internal proof fn stride_at(axes: [Axis], at: Int) {
  require 0 <= at < axes.size, are_distinct(axes)
  claim stride_of(axes, axes[at]) == cell_count(axes[at + 1..])
  decreases at

  if at > 0 { stride_at(axes[1..], at - 1) }
}

internal proof fn same_cell(axes: [Axis], a: States, b: States) {
  require every axis in axes { a.of(axis) == b.of(axis) }
  claim cell_of(axes, a) == cell_of(axes, b)

  if axes.size > 0 { same_cell(axes[1..], a, b) }
}

internal proof fn cell_moves(axes: [Axis], a: States, b: States, moved: Axis) {
  require are_distinct(axes), every axis in axes { axis == moved or a.of(axis) == b.of(axis) }
  claim cell_of(axes, b) == cell_of(axes, a) + (b.of(moved) - a.of(moved)) * stride_of(axes, moved)

  if axes.size > 0 { cell_moves(axes[1..], a, b, moved) }
}

internal proof fn cell_splits(axes: [Axis], at: Int, states: States) {
  require 0 <= at <= axes.size
  claim cell_count(axes) == cell_count(axes[..at]) * cell_count(axes[at..])
  claim cell_of(axes, states)
    == cell_of(axes[..at], states) * cell_count(axes[at..]) + cell_of(axes[at..], states)
  decreases at

  if at > 0 { cell_splits(axes[1..], at - 1, states) }
}

// Whether a list is some copies of a block, each `step` higher than the one before.
spec fn is_repeated(found: [Int], block: [Int], copies: Int, step: Int) -> Bool {
  block.size > 0
    and block.is_prefix_of(found)
    and found.size == copies * block.size
    and every at in 0..found.size { found[at] == block[at % block.size] + at / block.size * step }
}

proof fn no_axes_have_one_position(source: [Axis]) {
  claim every states: States { cell_of(source, states.only([])) == 0 }

  if source.size > 0 { no_axes_have_one_position(source[1..]) }
}

proof fn positions_with_an_axis(found: [Int], block: [Int], source: [Axis], axes: [Axis]) {
  require axes.size > 0, are_distinct(source), not axes[1..].has(axes[0])
  require are_positions(block, source, axes[1..])
  require is_repeated(found, block, axes[0].size, stride_of(source, axes[0]))
  claim are_positions(found, source, axes)

  prove every states: States {
    found[cell_of(axes, states)] == cell_of(source, states.only(axes))
  } by {
    cell_moves(source, states.only(axes[1..]), states.only(axes), axes[0])
  }
}

internal proof fn rank_at_the_ends(axes: [Axis], states: [Int]) {
  require states.size == axes.size
  claim if every at in 0..axes.size { states[at] == 0 } { rank(axes, states) == 0 }
  claim if every at in 0..axes.size { states[at] == axes[at].size - 1 } {
    rank(axes, states) == cell_count(axes) - 1
  }

  if axes.size > 0 { rank_at_the_ends(axes[1..], states[1..]) }
}

proof fn carries_to(axes: [Axis], before: [Int], after: [Int], at: Int) {
  require 0 <= at < axes.size, before.size == axes.size, after.size == axes.size
  require before[..at] == after[..at], after[at] == before[at] + 1
  require every i in at + 1..axes.size { after[i] == 0 and before[i] == axes[i].size - 1 }
  claim rank(axes, after) == rank(axes, before) + 1
  decreases at

  if at > 0 {
    carries_to(axes[1..], before[1..], after[1..], at - 1)
  } else {
    rank_at_the_ends(axes[1..], before[1..])
    rank_at_the_ends(axes[1..], after[1..])
  }
}

// Only one combination belongs in each cell.
internal proof fn rank_decides_states(axes: [Axis], listed: [Int], states: States) {
  require is_combination(axes, listed), rank(axes, listed) == cell_of(axes, states)
  claim every at in 0..axes.size { listed[at] == states.of(axes[at]) }

  if axes.size > 0 { rank_decides_states(axes[1..], listed[1..], states) }
}

internal spec fn States.from(axes: [Axis], listed: [Int]) -> States {
  require are_distinct(axes), is_combination(axes, listed)
  claim every at in 0..axes.size { result.of(axes[at]) == listed[at] }

  if axes.size == 0 { return States.first() }
  States.from(axes[1..], listed[1..]).set(axes[0], listed[0])
}

internal proof fn rank_is_cell(axes: [Axis], listed: [Int], states: States) {
  require listed.size == axes.size, every at in 0..axes.size { listed[at] == states.of(axes[at]) }
  claim rank(axes, listed) == cell_of(axes, states)

  if axes.size > 0 { rank_is_cell(axes[1..], listed[1..], states) }
}
