// A table with one fraction for each combination of some variables' states.

import ./fraction { Fraction }

// A variable, and how many states it has.
internal data Axis { variable: Size, size: Size } where size >= 1

// The values are in reading order, so the last axis changes fastest.
internal data Factor { axes: List<Axis>, values: List<Fraction> }

// Moves to the next combination of states in reading order, or returns false after the last.
internal fn advance(edit states: [Int], axes: [Axis]) -> Bool {
  for at, axis in reverse axes {
    states[at] += 1
    if states[at] < axis.size { return true }
    states[at] = 0
  }

  false
}

internal fn Factor.constant(take value: Fraction) -> Factor { Factor { axes: [], values: [value] } }

// Has a 1 wherever this table doesn't have a 0.
internal fn Factor.support(self) -> Factor {
  Factor {
    axes: @axes,
    values: @values.map(value => Fraction.whole(if value.is_zero() { 0 } else { 1 })),
  }
}

// How far apart in `values` a variable's states are, which is 0 if it isn't mentioned.
fn Factor.stride(self, variable: Size) -> Int {
  var stride = 1
  for axis in reverse @axes {
    if axis.variable == variable { return stride }
    stride *= axis.size
  }

  0
}

// Where to find the value for each cell of a table over `axes`. A variable that isn't among those
// stays in its first state.
fn Factor.positions(self, axes: [Axis]) -> List<Int> {
  var positions: List<Int> = [0]
  for axis in reverse axes {
    stride = @stride(axis.variable)
    block = positions.size
    for state in 1..axis.size {
      for at in 0..block { positions.push(positions[at] + state * stride) }
    }
  }

  positions
}

// Lays the table out over other axes, repeating its values along the new ones.
internal fn Factor.spread(self, axes: [Axis]) -> Factor {
  require @axes.all(axis => axes.has(axis))

  Factor { axes, values: @positions(axes).map(at => @values[at]) }
}

// Keeps only the cells in which a variable is in its first state, and drops its axis.
internal fn Factor.at_first_state(self, variable: Size) -> Factor {
  axes = @axes.filter(axis => axis.variable != variable)
  Factor { values: @positions(axes).map(at => @values[at]), axes }
}

// Combines each value with the one that another table has for the same states.
internal fn Factor.merge(edit self, other: Factor, combine: fn(Fraction, Fraction) -> Fraction) {
  require other.axes.all(axis => @axes.has(axis))

  positions = other.positions(@axes)
  for cell, at in positions { @values[cell] = combine(@values[cell], other.values[at]) }
}

// Drops the last axis, by making one value of each run along it.
internal fn Factor.collapse(self, summarize: fn([Fraction]) -> Fraction) -> Factor {
  require @axes.size > 0

  last = @axes.size - 1
  Factor {
    axes: @axes[..last],
    values: @values.chunks(@axes[last].size).map(run => summarize(run)),
  }
}

// Drops each axis along which the values never change.
internal fn Factor.trimmed(take self) -> Factor {
  var factor = take self
  for axis in copy factor.axes {
    if not factor.varies_along(axis) { factor = factor.at_first_state(axis.variable) }
  }

  factor
}

fn Factor.varies_along(self, axis: Axis) -> Bool {
  stride = @stride(axis.variable)
  @values.chunks(stride * axis.size).any(block => block[stride..] != block[..block.size - stride])
}
