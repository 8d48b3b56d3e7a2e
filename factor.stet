// A table with one fraction for each combination of some variables' states.

part proofs/factor

import ./axis {
  Axis, States, are_distinct, cell_count, cell_moves, cell_of, cell_splits, positions, same_cell,
  stride, stride_at, stride_of,
}
import ./fraction { Fraction, values_of }
import ./ratio { Ratio }

// The values are in reading order, so the last axis changes fastest.
internal type Factor {
  internal readonly axes: List<Axis>,
  internal readonly values: List<Fraction>,
}
  claim are_distinct(@axes) and @values.size == cell_count(@axes)

// The table's number for these states.
internal spec fn Factor.at(self, states: States) -> Ratio {
  @values[cell_of(@axes, states)].value()
}

// Its numbers for each state of one variable, while the others stay as they are.
internal spec fn Factor.along(self, axis: Axis, states: States) -> [Ratio] {
  opaque

  claim result.size == axis.size
  claim every state in 0..axis.size { result[state] == @at(states.set(axis, state)) }

  range_list(0, axis.size).map(state => @at(states.set(axis, state)))
}

internal spec fn mentions(tables: [Factor], axis: Axis) -> Bool {
  any table in tables { table.axes.has(axis) }
}

internal fn axes_in(factors: [Factor]) -> List<Axis> {
  claim every axis: Axis { result.has(axis) == mentions(factors, axis) }

  factors.flat_map(factor => factor.axes)
}

internal fn Factor.new(take axes: List<Axis>, take values: List<Fraction>) -> Factor {
  proved require are_distinct(axes) and values.size == cell_count(axes)
  claim result.axes == axes and result.values == values

  Factor { axes, values }
}

internal fn Factor.constant(take value: Fraction) -> Factor {
  claim result.axes.size == 0
  claim every states: States { result.at(states) == value.value() }

  Factor { axes: [], values: [value] }
}

// Has a 1 wherever this table doesn't have a 0.
internal fn Factor.support(self) -> Factor {
  claim result.axes == @axes
  claim every states: States {
    result.at(states) == if @at(states) == Ratio.zero() { Ratio.zero() } else { Ratio.one() }
  }

  Factor {
    axes: @axes,
    values: @values.map(value => Fraction.whole(if value.is_zero() { 0 } else { 1 })),
  }
}

// Lays the table out over other axes, repeating its values along the new ones.
internal fn Factor.spread(self, axes: [Axis]) -> Factor {
  proved require are_distinct(axes) and every axis in @axes { axes.has(axis) }
  claim result.axes == axes
  claim every states: States { result.at(states) == @at(states) } by {
    @ignores_other_axes(states, states.only(axes))
  }

  @laid_out(axes)
}

// Keeps only the cells in which a variable is in its first state, and drops its axis.
internal fn Factor.at_first_state(self, fixed: Axis) -> Factor {
  claim every axis: Axis { result.axes.has(axis) == (@axes.has(axis) and axis != fixed) }
  claim every states: States { result.at(states) == @at(states.set(fixed, 0)) } by {
    @ignores_other_axes(states.set(fixed, 0), states.only(result.axes))
  }

  @laid_out(@axes.filter(axis => axis != fixed))
}

fn Factor.laid_out(self, take axes: List<Axis>) -> Factor {
  proved require are_distinct(axes)
  claim result.axes == axes
  claim every states: States { result.at(states) == @at(states.only(axes)) }

  Factor { values: positions(@axes, axes).map(at => @values[at]), axes }
}

internal type Operation = add | multiply | divide

// Dividing by 0 gives 0.
internal spec fn Operation.of(self, a: Ratio, b: Ratio) -> Ratio {
  match self {
    :add => a.plus(b)
    :multiply => a.times(b)
    :divide => a.over(b)
  }
}

fn Operation.apply(self, a: Fraction, b: Fraction) -> Fraction {
  claim result.value() == @of(a.value(), b.value())

  match self {
    :add => a.add(b)
    :multiply => a.mul(b)
    :divide => a.div(b) else Fraction.whole(0)
  }
}

// Combines each value with the one that another table has for the same states.
internal fn Factor.merge(edit self, other: Factor, operation: Operation) {
  proved require every axis in other.axes { @axes.has(axis) }
  claim @axes == old @axes
  claim every states: States {
    @at(states) == operation.of((old self).at(states), other.at(states))
  } by {
    other.ignores_other_axes(states, states.only(@axes))
  }

  cells = positions(other.axes, @axes)
  for cell, at in cells {
    invariant every done in 0..cell {
      0 <= cells[done] < other.values.size
        and @values[done].value()
          == operation.of((old @values)[done].value(), other.values[cells[done]].value())
    }

    @values[cell] = operation.apply(@values[cell], other.values[at])
  }
}

// Multiplies two tables that have the same last axis, and adds up along it, for a table over
// `axes`. Their product is never built, and this one's zeros are passed over.
internal fn Factor.summed_with(self, other: Factor, take axes: List<Axis>) -> Factor {
  proved require @axes.size > 0 and other.axes.size > 0 and other.last_axis() == @last_axis()
  proved require are_distinct(axes)
  proved require every axis in @other_axes() { axes.has(axis) }
  proved require every axis in other.other_axes() { axes.has(axis) }
  claim result.axes == axes
  claim every states: States {
    result.at(states)
      == Ratio.sum(products(@along(@last_axis(), states), other.along(@last_axis(), states)))
  } by {
    @run_is_along_last_axis(states)
    other.run_is_along_last_axis(states)
    same_cell(@other_axes(), states, states.only(axes))
    same_cell(other.other_axes(), states, states.only(axes))
  }

  proof @has_a_run_for_each_cell()
  places = List.filled_by(@run_count(), cell => nonzero_places(@run(cell)))
  (mine, theirs) = (positions(@other_axes(), axes), positions(other.other_axes(), axes))
  values = List.filled_by(mine.size, cell => {
    sum_of_products(@run(mine[cell]), other.run(theirs[cell]), places[mine[cell]])
  })

  Factor { axes, values }
}

internal spec fn products(a: [Ratio], b: [Ratio]) -> [Ratio] {
  opaque

  claim result.size == min(a.size, b.size)
  claim every at in 0..result.size { result[at] == a[at].times(b[at]) }

  range_list(0, min(a.size, b.size)).map(at => a[at].times(b[at]))
}

spec fn are_nonzero_places(places: [Size], numbers: [Fraction]) -> Bool {
  (every j in 0..places.size {
    places[j] < numbers.size and every i in 0..j { places[i] < places[j] }
  }) and every at, number in numbers { number.top() == 0 or places.has(at) }
}

fn nonzero_places(numbers: [Fraction]) -> List<Size> {
  claim are_nonzero_places(result, numbers)

  var places = List<Size>()
  for at, number in numbers {
    if not number.is_zero() { places.push(at) }
  }

  places
}

fn sum_of_products(a: [Fraction], b: [Fraction], places: [Size]) -> Fraction {
  proved require a.size == b.size and are_nonzero_places(places, a)

  spec terms = products(values_of(a), values_of(b))

  claim result.value() == Ratio.sum(terms)

  var total = Fraction.whole(0)
  spec var done = 0
  for at, place in places {
    invariant done == if at == 0 { 0 } else { places[at - 1] + 1 }
    invariant total.value() == Ratio.sum(terms[..done])

    proof zeros_add_nothing(a, b, done, place)
    total = total.add(a[place].mul(b[place]))
    spec done = place + 1
  }

  proof zeros_add_nothing(a, b, done, a.size)
  total
}

internal fn Factor.nonzero_count(self) -> Int { @values.count(value => not value.is_zero()) }

// Drops the last axis, by keeping the highest value along it. It also returns, for each cell that's
// left, the first state that had that value.
internal fn Factor.maximized(self) -> (Factor, List<Size>) {
  proved require @axes.size > 0
  claim result.0.axes == @axes[..@axes.size - 1] and result.1.size == result.0.values.size
  claim every best in result.1 { best < @last_axis().size }
  claim every states: States {
    best = result.1[cell_of(result.0.axes, states)]
    run = @along(@last_axis(), states)
    is_first_highest(run, best) and result.0.at(states) == run[best]
  } by {
    @run_is_along_last_axis(states)
  }

  proof @has_a_run_for_each_cell()
  options = List.filled_by(@run_count(), cell => best_option(@run(cell)))
  values = List.filled_by(options.size, cell => @run(cell)[options[cell]])
  (Factor { axes: @axes[..@axes.size - 1], values }, options)
}

internal spec fn is_first_highest(numbers: [Ratio], best: Int) -> Bool {
  0 <= best < numbers.size
    and (every number in numbers { not numbers[best].is_below(number) })
    and every at in 0..best { numbers[at].is_below(numbers[best]) }
}

// Returns the first of the options with the highest payoff.
fn best_option(payoffs: [Fraction]) -> Size {
  require payoffs.size > 0
  claim result < payoffs.size
  claim every payoff in payoffs { not payoffs[result].is_below(payoff) }
  claim every payoff in payoffs[..result] { payoff.is_below(payoffs[result]) }
  claim is_first_highest(values_of(payoffs), result)

  var best: Size = 0
  for option in 1..payoffs.size {
    if payoffs[best].is_less_than(payoffs[option]) { best = option }
  }

  best
}

fn Factor.last_axis(self) -> Axis { @axes[@axes.size - 1] }
fn Factor.other_axes(self) -> [Axis] { @axes[..@axes.size - 1] }

// A run is the values along the last axis, for one cell of the others.
fn Factor.run(self, cell: Int) -> [Fraction] {
  size = @last_axis().size
  @values[cell * size..cell * size + size]
}

fn Factor.run_count(self) -> Int { @values.size / @last_axis().size }

// Drops each axis along which the values never change.
internal fn Factor.trimmed(take self) -> Factor {
  claim every axis in result.axes { @axes.has(axis) }
  claim every states: States { result.at(states) == @at(states) }

  spec whole = self
  var factor = take self
  for at, axis in copy factor.axes {
    invariant every later in whole.axes[at..] { factor.axes.has(later) }

    if not factor.varies_along(axis) { factor = factor.at_first_state(axis) }
  }

  factor
}

fn Factor.varies_along(self, axis: Axis) -> Bool {
  proved require @axes.has(axis)
  claim result or every states: States { @at(states.set(axis, 0)) == @at(states) }

  step = stride(@axes, axis)
  size = step * axis.size
  for block in 0..@values.size / size {
    invariant every done in 0..block { repeats_in(@values, done * size, size, step) }

    values = @values[block * size..block * size + size]
    if values[step..] != values[..size - step] { return true }
  }

  prove every states: States { @at(states.set(axis, 0)) == @at(states) } by {
    @is_level_along(axis, states)
  }

  false
}
