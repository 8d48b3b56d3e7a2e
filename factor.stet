// A table with one fraction for each combination of some variables' states.

import ./axis { Axis, positions, stride }
import ./fraction { Fraction }

// The values are in reading order, so the last axis changes fastest.
internal data Factor { axes: List<Axis>, values: List<Fraction> }

internal fn Factor.constant(take value: Fraction) -> Factor { Factor { axes: [], values: [value] } }

// Has a 1 wherever this table doesn't have a 0.
internal fn Factor.support(self) -> Factor {
  Factor {
    axes: @axes,
    values: @values.map(value => Fraction.whole(if value.is_zero() { 0 } else { 1 })),
  }
}

// Lays the table out over other axes, repeating its values along the new ones.
internal fn Factor.spread(self, axes: [Axis]) -> Factor {
  require @axes.all(axis => axes.has(axis))

  Factor { axes, values: positions(@axes, axes).map(at => @values[at]) }
}

// Keeps only the cells in which a variable is in its first state, and drops its axis.
internal fn Factor.at_first_state(self, fixed: Axis) -> Factor {
  axes = @axes.filter(axis => axis != fixed)
  Factor { values: positions(@axes, axes).map(at => @values[at]), axes }
}

// Combines each value with the one that another table has for the same states.
internal fn Factor.merge(edit self, other: Factor, combine: fn(Fraction, Fraction) -> Fraction) {
  require other.axes.all(axis => @axes.has(axis))

  for cell, at in positions(other.axes, @axes) {
    @values[cell] = combine(@values[cell], other.values[at])
  }
}

// Drops the last axis, by making one value of each run along it.
internal fn Factor.collapse(self, summarize: fn([Fraction]) -> Fraction) -> Factor {
  require @axes.size > 0

  last = @axes.size - 1
  Factor {
    axes: @axes[..last],
    values: @values.chunks(@axes[last].size).map(run => summarize(run)),
  }
}

// Drops each axis along which the values never change.
internal fn Factor.trimmed(take self) -> Factor {
  var factor = take self
  for axis in copy factor.axes {
    if not factor.varies_along(axis) { factor = factor.at_first_state(axis) }
  }

  factor
}

fn Factor.varies_along(self, axis: Axis) -> Bool {
  step = stride(@axes, axis)
  @values.chunks(step * axis.size).any(block => block[step..] != block[..block.size - step])
}
