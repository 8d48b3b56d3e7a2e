part of factor

internal proof fn Factor.ignores_other_axes(self, a: States, b: States) {
  require every axis in @axes { a.of(axis) == b.of(axis) }
  claim @at(a) == @at(b)
}

proof fn Factor.has_a_run_for_each_cell(self) {
  require @axes.size > 0
  claim @values.size == cell_count(@axes[..@axes.size - 1]) * @axes[@axes.size - 1].size
  claim @values.size / @axes[@axes.size - 1].size == cell_count(@axes[..@axes.size - 1])

  cell_splits(@axes, @axes.size - 1, States.first())
}

internal proof fn Factor.run_is_along_last_axis(self, states: States) {
  require @axes.size > 0

  spec others = @axes[..@axes.size - 1]
  spec last = @axes[@axes.size - 1]
  spec start = cell_of(others, states) * last.size

  claim 0 <= start and start + last.size <= @values.size
  claim values_of(@values[start..start + last.size]) == @along(last, states)

  cell_splits(@axes, others.size, states)
  prove every state in 0..last.size {
    cell_of(@axes, states.set(last, state)) == start + state
  } by {
    cell_splits(@axes, others.size, states.set(last, state))
  }
}

proof fn zeros_add_nothing(a: [Fraction], b: [Fraction], start: Int, end: Int) {
  spec terms = products(values_of(a), values_of(b))

  require a.size == b.size, 0 <= start <= end <= a.size, every at in start..end { a[at].top() == 0 }

  claim Ratio.sum(terms[..end]) == Ratio.sum(terms[..start])

  decreases end - start

  if start == end { return }
  zeros_add_nothing(a, b, start, end - 1)
  ratio.identities(b[end - 1].value())
  ratio.identities(Ratio.sum(terms[..start]))
}

// Whether each value in a block equals the one that's `step` before it.
spec fn repeats_in(values: [Fraction], start: Int, size: Int, step: Int) -> Bool {
  0 <= start
    and 0 <= step <= size
    and start + size <= values.size
    and values[start + step..start + size] == values[start..start + size - step]
}

proof fn Factor.is_level_along(self, axis: Axis, states: States) {
  spec step = stride_of(@axes, axis)
  spec size = step * axis.size

  require step > 0
  require every block in 0..@values.size / size { repeats_in(@values, block * size, size, step) }

  claim @at(states.set(axis, 0)) == @at(states)

  if @axes.find(axis) is some(at) {
    stride_at(@axes, at)
    cell_splits(@axes, at, states)
    block = cell_of(@axes[..at], states)
    offset = cell_of(@axes[at + 1..], states)
    prove @axes[at..][1..] == @axes[at + 1..] and cell_count(@axes[at..]) == size
    prove cell_of(@axes, states) == block * size + offset + states.of(axis) * step
    repeats_back_to_first(@values, block * size, step, axis.size, offset, states.of(axis))
    cell_moves(@axes, states.set(axis, 0), states, axis)
  }
}

proof fn repeats_back_to_first(
  values: [Fraction],
  start: Int,
  step: Int,
  count: Int,
  offset: Int,
  state: Int,
) {
  require 0 <= offset < step, 0 <= state < count, repeats_in(values, start, step * count, step)
  claim start + offset + state * step < values.size
  claim values[start + offset + state * step] == values[start + offset]
  decreases state

  if state > 0 {
    repeats_back_to_first(values, start, step, count, offset, state - 1)
  }
}
