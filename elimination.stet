// Removes variables one by one, averaging over chance and maximizing over choices (Jensen, Jensen
// and Dittmer, "From Influence Diagrams to Junction Trees", 1994).

import ./axis { Axis }
import ./factor { Factor, Operation }
import ./fraction { Fraction }
import ./pool { Pool }
import ./problem { Problem }

// For any states of the variables that are left, the product of the weights is proportional to how
// likely those states are. Wherever that isn't 0, the payoffs add up to what can be expected from
// there. They're kept apart for as long as possible, since their sum may be a far larger table.
internal type Elimination { weights: Pool, payoffs: Pool, max_cells: Size }

// The best option for each combination of some variables' states, in reading order.
internal data Choices { axes: List<Axis>, options: List<Size> }

internal fn Elimination.new(
  take weights: List<Factor>,
  take payoffs: List<Factor>,
  max_cells: Size,
) -> Elimination {
  var elimination = Elimination { weights: Pool(), payoffs: Pool(), max_cells }
  elimination.weights.add_all(weights)
  elimination.payoffs.add_all(payoffs)
  elimination
}

// Eliminates chance variables that are all revealed at the same time, or never. Any order gives the
// same answer, so it always takes the one that makes the smallest tables next.
internal fn Elimination.average_over_all(edit self, chances: [Axis]) {
  var costs = Map.of(chances, chance => (chance, @cost(chance)))
  while cheapest(costs) is some(chance) {
    _ = costs.swap_remove(chance)
    for neighbor in @average_over(chance) {
      if costs.has(neighbor) { costs[neighbor] = @cost(neighbor) }
    }
  }
}

fn cheapest(costs: Map<Axis, F64>) -> Axis? {
  var best: Axis? = none, lowest = F64.infinity()
  for chance, cost in costs {
    if best is none or cost < lowest {
      best = chance
      lowest = cost
    }
  }

  best
}

// About how many cells it would take to eliminate a variable. It's a float because it can be
// astronomical, and it affects no result.
fn Elimination.cost(self, chance: Axis) -> F64 {
  var joint_axes = Set.of([chance])
  @weights.each_mentioning(chance, weight => joint_axes.extend(weight.axes))

  var joint_cells = 1.0
  for axis in joint_axes { joint_cells *= F64(axis.size) }

  var total = joint_cells
  @payoffs.each_mentioning(chance, payoff => {
    var cells = joint_cells
    for axis in payoff.axes {
      if not joint_axes.has(axis) { cells *= F64(axis.size) }
    }

    total += cells
  })

  total
}

// Eliminates a chance variable, and returns the axes of the tables that this replaced.
fn Elimination.average_over(edit self, chance: Axis) -> Set<Axis> {
  weights = @weights.extract(chance)
  joint = @product(weights, axes_ending_in(chance, weights.flat_map(weight => weight.axes)))
  totals = joint.summed()
  var touched = Set.of(joint.axes)

  // Payoffs that would come out over the same axes are averaged as one.
  payoffs = @payoffs.extract(chance)
  groups = payoffs.group_by(payoff => axes_ending_in(chance, copy joint.axes + payoff.axes))
  for axes, group in groups {
    var weighted = @sum(group, axes)
    weighted.merge(joint, :multiply)
    var average = weighted.summed()

    // A total of 0 means that these states can't occur together, so any payoff will do for them.
    average.merge(totals, :divide)
    @payoffs.add_all([average])
    touched.extend(axes)
  }

  @weights.add_all([totals])
  touched
}

// Eliminates a decision. Everything that isn't known when it's made has to be gone already.
internal fn Elimination.maximize_over(edit self, decision: Axis) -> Choices {
  // The decision influences nothing that's left, so the weights' product is the same for each
  // option, even if a single table isn't.
  weights = @weights.extract(decision)
  @weights.add_all(weights.map(weight => weight.at_first_state(decision)))

  payoffs = @payoffs.extract(decision)
  total = @sum(payoffs, axes_ending_in(decision, payoffs.flat_map(payoff => payoff.axes)))

  (best, options) = total.maximized()
  choices = Choices { axes: best.axes, options }
  @payoffs.add_all([best])
  choices
}

// Call this once every variable is gone.
internal fn Elimination.expected_payoff(self) -> Fraction { @sum(@payoffs.factors(), []).values[0] }

// The product of the weights, once these axes are all that's left.
internal fn Elimination.joint_weights(self, axes: [Axis]) -> Factor {
  @product(@weights.factors(), axes)
}

// Lists each axis once, in the order that its variable was added, but with `last` at the end.
fn axes_ending_in(last: Axis, axes: [Axis]) -> List<Axis> {
  var others = axes.filter(axis => axis != last).sorted_by(axis => axis.variable)
  others.dedup()
  others + [last]
}

fn Elimination.product(self, factors: [Factor], axes: [Axis]) -> Factor {
  @combined(factors, axes, Fraction.whole(1), :multiply)
}

fn Elimination.sum(self, factors: [Factor], axes: [Axis]) -> Factor {
  @combined(factors, axes, Fraction.whole(0), :add)
}

// Only this makes a table larger, so it's where the limit is checked.
fn Elimination.combined(
  self,
  factors: [Factor],
  axes: [Axis],
  if_empty: Fraction,
  operation: Operation,
) -> Factor {
  if not fits(axes, @max_cells) { fail Problem.too_large(@max_cells) }

  first = factors.first() else return Factor.constant(if_empty).spread(axes)
  var all = first.spread(axes)
  for factor in factors[1..] { all.merge(factor, operation) }
  all
}

fn fits(axes: [Axis], max_cells: Size) -> Bool {
  var cells = 1
  for axis in axes { cells = cells.checked_mul(axis.size) else return false }
  cells <= max_cells
}
