// Variables, their states, and where each combination of states belongs in a table.

part proofs/axis

// A variable, and how many states it has.
internal data Axis { variable: Size, size: Size } where size >= 1

pub Axis is Ordered

// A state for every variable. One that hasn't been set is in its first.
internal spec type States { by_axis: SpecMap<Axis, Size> }

internal spec fn States.first() -> States {
  opaque

  claim every axis: Axis { result.of(axis) == 0 }

  States { by_axis: SpecMap() }
}

internal spec fn States.of(self, axis: Axis) -> Int {
  opaque

  claim 0 <= result < axis.size

  if @by_axis.get(axis) is some(state) and state < axis.size { state } else { 0 }
}

internal spec fn States.set(self, axis: Axis, state: Int) -> States {
  opaque

  claim result.of(axis) == if 0 <= state < axis.size { state } else { 0 }
  claim every other: Axis { other == axis or result.of(other) == @of(other) }

  States {
    by_axis: @by_axis.with_entry(axis, if 0 <= state < axis.size { Size(state) } else { 0 }),
  }
}

// Leaves every other variable in its first state.
internal spec fn States.only(self, axes: [Axis]) -> States {
  opaque

  claim every axis: Axis {
    result.of(axis) == if axes.has(axis) { @of(axis) } else { 0 }
  }

  first = axes.first() else return States.first()
  @only(axes[1..]).set(first, @of(first))
}

internal spec fn are_distinct(axes: [Axis]) -> Bool {
  every j in 0..axes.size {
    every i in 0..j { axes[i] != axes[j] }
  }
}

// Lists each axis once, in the order that its variable was added.
internal fn in_order(axes: [Axis]) -> List<Axis> {
  claim are_distinct(result) and every axis: Axis { result.has(axis) == axes.has(axis) }

  var sorted = axes.sorted()
  sorted.dedup()
  sorted
}

internal spec fn ends_in(axes: [Axis], last: Axis) -> Bool {
  are_distinct(axes) and axes.size > 0 and axes[axes.size - 1] == last
}

// Lists each axis once, in the order that its variable was added, but with `last` at the end.
internal fn axes_ending_in(last: Axis, axes: [Axis]) -> List<Axis> {
  claim ends_in(result, last)
  claim every axis: Axis { result.has(axis) == (axis == last or axes.has(axis)) }

  in_order(axes.filter(axis => axis != last)) + [last]
}

// About how many cells a table has, for weighing costs. It's a float because it can be
// astronomical.
internal fn rough_cell_count(axes: [Axis]) -> F64 { rough_cell_count_where(axes, _ => true) }

internal fn rough_cell_count_where(axes: [Axis], is_counted: fn(Axis) -> Bool) -> F64 {
  var cells = 1.0
  for axis in axes {
    if is_counted(axis) { cells *= F64(axis.size) }
  }

  cells
}

internal spec fn cell_count(axes: [Axis]) -> Int {
  claim result >= 1

  first = axes.first() else return 1
  first.size * cell_count(axes[1..])
}

// Tables are in reading order, so the last axis changes fastest.
internal spec fn cell_of(axes: [Axis], states: States) -> Int {
  claim 0 <= result < cell_count(axes)

  first = axes.first() else return 0
  states.of(first) * cell_count(axes[1..]) + cell_of(axes[1..], states)
}

// Whether a list has one state for each axis.
internal spec fn is_combination(axes: [Axis], states: [Int]) -> Bool {
  states.size == axes.size and every at in 0..axes.size { 0 <= states[at] < axes[at].size }
}

// How many combinations come before this one in reading order.
internal spec fn rank(axes: [Axis], states: [Int]) -> Int {
  claim if is_combination(axes, states) { 0 <= result < cell_count(axes) }

  if axes.size == 0 or states.size == 0 { return 0 }
  states[0] * cell_count(axes[1..]) + rank(axes[1..], states[1..])
}

// Moves to the next combination of states in reading order, or returns false after the last.
internal fn advance(edit states: [Int], axes: [Axis]) -> Bool {
  proved require is_combination(axes, states)
  claim is_combination(axes, states)
  claim result == (rank(axes, old states) + 1 < cell_count(axes))
  claim if result { rank(axes, states) == rank(axes, old states) + 1 }

  for at, axis in reverse axes {
    states[at] += 1
    if states[at] < axis.size {
      proof carries_to(axes, old states, states, at)
      return true
    }

    states[at] = 0
  }

  proof rank_at_the_ends(axes, old states)
  false
}

// How far apart in a table an axis's states are, which is 0 if the table doesn't have it.
internal fn stride(axes: [Axis], wanted: Axis) -> Int {
  proved require are_distinct(axes)
  claim result == stride_of(axes, wanted)

  var cells = 1
  for at, axis in reverse axes {
    if axis == wanted {
      proof stride_at(axes, at)
      return cells
    }

    cells *= axis.size
  }

  0
}

// For each cell of a table over `axes`, where a table over `source` has the same states. A variable
// that isn't among `axes` stays in its first state.
internal fn positions(source: [Axis], axes: [Axis]) -> List<Int> {
  proved require are_distinct(source) and are_distinct(axes)
  claim are_positions(result, source, axes)

  var found: List<Int> = [0]
  proof no_axes_have_one_position(source)
  for done, axis in reverse axes {
    spec before = found
    step = stride(source, axis)
    block = found.size
    for state in 1..axis.size {
      invariant is_repeated(found, before, state, step)

      spec started = found
      for at in 0..block {
        invariant found.size == started.size + at and started.is_prefix_of(found)
        invariant every i in 0..at { found[started.size + i] == before[i] + state * step }

        found.push(found[at] + state * step)
      }
    }

    proof positions_with_an_axis(found, before, source, axes[done..])
  }

  found
}

internal spec fn are_positions(found: [Int], source: [Axis], axes: [Axis]) -> Bool {
  found.size == cell_count(axes) and every states: States {
    found[cell_of(axes, states)] == cell_of(source, states.only(axes))
  }
}
