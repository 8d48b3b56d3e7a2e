// The heuristics that keep an elimination's tables small. They build no table, and the averages are
// exact whatever they pick. But they do decide which networks fit a limit.
//
// It usually pays to take the cheapest variable next. But that eats into a long process at many
// places, and joining up the gaps takes far larger tables than a sweep from one end would have. So
// the planner hands out the cheapest variables, and says when a sweep would have cost less.

import ./axis { Axis, are_distinct, in_order, rough_cell_count, rough_cell_count_where }
import ./factor { Factor, axes_in }
import ./pool { Pool }

// Chooses the order in which some chance variables are averaged out. Its costs are in cells.
internal type Planner {
  // What each variable that's left would cost if it came next.
  costs: Map<Axis, F64>,
  spent: F64 = 0.0,
  sweeps: Sweeps,
}

internal spec fn Planner.chances(self) -> [Axis] { @sweeps.chances }
internal spec fn Planner.is_left(self, axis: Axis) -> Bool { @costs.has(axis) }

// Whether a list has each of some axes once, and no others.
internal spec fn is_order_of(order: [Axis], axes: [Axis]) -> Bool {
  are_distinct(order) and every axis: Axis { order.has(axis) == axes.has(axis) }
}

// `chances` is in the order that they come about.
internal fn Planner.new(chances: [Axis], weights: Pool, payoffs: Pool, max_cells: Size) -> Planner {
  proved require are_distinct(chances)
  claim result.chances() == chances
  claim every axis: Axis { result.is_left(axis) == chances.has(axis) }

  Planner {
    costs: Map.of(chances.sorted(), chance => (chance, cost_of(chance, weights, payoffs))),
    sweeps: Sweeps(chances, weights.axis_lists(), payoffs.axis_lists(), max_cells),
  }
}

// Hands out the cheapest variable that's left, and counts its cost as spent.
internal fn Planner.take_cheapest(edit self) -> Axis? {
  claim @chances() == (old self).chances()
  claim every axis: Axis {
    @is_left(axis) == ((old self).is_left(axis) and result != axis)
  }

  claim if result is some(chance) {
    (old self).is_left(chance)
  } else {
    every axis: Axis { not @is_left(axis) }
  }

  chance = try cheapest(@costs)
  @spent += @costs[chance]
  _ = @costs.swap_remove(chance)
  chance
}

// Call this with the axes of the tables that have changed.
internal fn Planner.update_costs(edit self, axes: Set<Axis>, weights: Pool, payoffs: Pool) {
  claim @chances() == (old self).chances()
  claim every axis: Axis { @is_left(axis) == (old self).is_left(axis) }

  for changed in axes {
    if @costs.has(changed) { @costs[changed] = cost_of(changed, weights, payoffs) }
  }
}

// The order of a whole sweep that costs less than the variables that have been handed out so far.
internal fn Planner.cheaper_sweep(edit self) -> List<Axis>? { @sweeps.cheaper_than(@spent) }

// The order of the cheapest sweep that keeps to the limit.
internal fn Planner.sweep_that_fits(edit self) -> List<Axis>? {
  @sweeps.cheaper_than(F64.infinity())
}

fn cheapest(costs: Map<Axis, F64>) -> Axis? {
  claim if result is some(chance) { costs.has(chance) } else { costs.is_empty() }

  var best: Axis? = none, lowest = F64.infinity()
  for chance, cost in costs {
    if best is none or cost < lowest {
      best = chance
      lowest = cost
    }
  }

  best
}

fn cost_of(chance: Axis, weights: Pool, payoffs: Pool) -> F64 {
  var joint = Set<Axis>()
  weights.each_mentioning(chance, weight => joint.extend(weight.axes))
  estimate = Estimate(chance, joint)

  var total = estimate.joint_cells
  payoffs.each_mentioning(chance, payoff => { total += estimate.payoff_cells(payoff.axes) })
  total
}

// The sizes of the tables that it takes to average over one variable. There's one for the product
// of its weights, and one for that product times each payoff.
type Estimate { joint: Set<Axis>, joint_cells: F64 }

// `joint` has the axes of the weights that mention the variable.
fn Estimate.new(chance: Axis, take joint: Set<Axis>) -> Estimate {
  joint.add(chance)
  Estimate { joint_cells: rough_cell_count(joint.keys()), joint }
}

fn Estimate.payoff_cells(self, payoff: [Axis]) -> F64 {
  @joint_cells * rough_cell_count_where(payoff, axis => not @joint.has(axis))
}

// A sweep by each route. In a sweep, each variable's step comes with the last table that mentions
// it. In a process that's declared day by day, a table then has at most two days of the variables
// that are being eliminated.
type Sweeps { chances: List<Axis>, all: List<Sweep> }
  claim every sweep in @all { is_order_of(sweep.order, @chances) }

// What puts the tables in order. No one route suits every network.
type Route =
  // The newest of all their variables. This finishes with one decision before it starts the next.
  | as_added
  // The last of their variables that are being eliminated. A decision that's added late and bears
  // on every day then doesn't keep all those days waiting.
  | forward
  // The first of those, from the end. This does the same for a chance variable that's added late.
  | backward

// The other routes start this many cells behind `as_added`, since it isn't worth starting again or
// even counting to save fewer.
const head_start = 10_000.0

type Sweep {
  order: List<Axis>,
  // The tables that each variable's step would replace, for those whose steps are still to come.
  waiting: Map<Axis, Tables>,
  steps: Map<Axis, Size>,
  max_cells: Size,
  steps_counted: Size = 0,
  // It's a float because it can be astronomical, and is infinite if a table would be too large.
  cost: F64,
}

// The axes of the product of some weights, and of each of some payoffs.
data Tables { joint: Set<Axis> = Set(), payoffs: Set<List<Axis>> = Set() }

// `chances` is in the order that they come about. `weights` and `payoffs` have each table's axes.
fn Sweeps.new(
  chances: [Axis],
  weights: [List<Axis>],
  payoffs: [List<Axis>],
  max_cells: Size,
) -> Sweeps {
  proved require are_distinct(chances)
  claim result.chances == chances

  all = Route.all.map(route => Sweep(route, route.line_up(chances), weights, payoffs, max_cells))
  Sweeps { chances, all }
}

// The order of the cheapest sweep, if that would take fewer cells than this, with no table that's
// too large.
fn Sweeps.cheaper_than(edit self, cells: F64) -> List<Axis>? {
  claim @chances == old @chances
  claim if result is some(order) { is_order_of(order, @chances) }

  var best: List<Axis>? = none, lowest = cells
  for edit sweep in @all {
    if sweep.costs_less_than(lowest) {
      best = sweep.order
      lowest = sweep.cost
    }
  }

  best
}

fn Route.line_up(self, chances: [Axis]) -> List<Axis> {
  proved require are_distinct(chances)
  claim is_order_of(result, chances)

  match self {
    :as_added => chances.sorted()
    :forward => copy chances
    :backward => chances.reversed()
  }
}

fn Sweep.new(
  route: Route,
  chances: [Axis],
  weights: [List<Axis>],
  payoffs: [List<Axis>],
  max_cells: Size,
) -> Sweep {
  proved require are_distinct(chances)
  claim is_order_of(result.order, chances)

  places = places_in(chances)
  var last_with = Map.of(chances, chance => (chance, route.place_of(chance, places) else 0))
  for weight in weights { route.note_last(edit last_with, weight, places) }
  for payoff in payoffs { route.note_last(edit last_with, payoff, places) }

  order = chances.sorted_by(chance => last_with[chance])
  var sweep = Sweep {
    steps: places_in(order),
    order,
    waiting: Map(),
    max_cells,
    cost: if route is :as_added { 0.0 } else { head_start },
  }

  for weight in weights { sweep.add_weight(weight) }
  for payoff in payoffs { sweep.add_payoff(payoff) }
  sweep
}

fn places_in(axes: [Axis]) -> Map<Axis, Size> {
  Map.of_pairs(List.filled_by(axes.size, place => (axes[place], place)))
}

fn Route.place_of(self, axis: Axis, places: Map<Axis, Size>) -> Size? {
  if self is :as_added { axis.variable } else { places.get(axis) }
}

fn Route.note_last(self, edit last_with: Map<Axis, Size>, axes: [Axis], places: Map<Axis, Size>) {
  place = axes.filter_map(axis => @place_of(axis, places)).max() else return
  for axis in axes {
    if edit last_with.get(axis) is some(last) { last = max(last, place) }
  }
}

// Whether the whole sweep would take fewer cells than this, with no table that's too large. It only
// counts as far as it has to, since even counting is slow for a sweep that doesn't suit a network.
fn Sweep.costs_less_than(edit self, cells: F64) -> Bool {
  claim @order == old @order

  while @cost < cells {
    chance = @order.get(@steps_counted) else return true
    @count_step(chance)
    @steps_counted += 1
  }

  false
}

fn Sweep.count_step(edit self, chance: Axis) {
  tables = @waiting.swap_remove(chance) else Tables {}
  Tables { joint, payoffs } = take tables
  others = joint.keys().filter(axis => axis != chance)
  estimate = Estimate(chance, joint)
  @count_table(estimate.joint_cells)
  @add_weight(others)
  for payoff in payoffs {
    @count_table(estimate.payoff_cells(payoff))
    @add_payoff(in_order(copy others + payoff.filter(axis => axis != chance)))
  }
}

fn Sweep.count_table(edit self, cells: F64) {
  @cost += if cells <= F64(@max_cells) { cells } else { F64.infinity() }
}

fn Sweep.add_weight(edit self, axes: [Axis]) {
  first = @first_of(axes) else return
  @waiting.get_or_insert(first, Tables {}).joint.extend(axes)
}

fn Sweep.add_payoff(edit self, axes: [Axis]) {
  first = @first_of(axes) else return
  @waiting.get_or_insert(first, Tables {}).payoffs.add(axes)
}

// The axis whose step comes first, if any of them is being eliminated.
fn Sweep.first_of(self, axes: [Axis]) -> Axis? {
  step = try axes.filter_map(axis => @steps.get(axis)).min()
  @order[step]
}

// Picks a Joint's guide: the weight that leaves the least work, as a share of all the tables'
// product. Its zeros are passed over, and the axes that only it has stay out of the rest.
internal fn best_guide(weights: [Factor], payoffs: [Factor]) -> Size? {
  var uses = Map<Axis, Int>()
  for axis in axes_in(weights) + axes_in(payoffs) { uses.increment(axis) }
  weights.find_min_by(weight => {
    var rest = 1.0
    for axis in weight.axes {
      if uses[axis] == 1 { rest /= F64(axis.size) }
    }

    rest + F64(weight.nonzero_count()) / F64(weight.values.size)
  })
}
