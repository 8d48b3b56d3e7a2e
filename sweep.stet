// Orders for eliminating variables that go through the network from one end, and what they would
// cost. They work from the tables' axes alone, so they build no table and affect no result.
//
// Each variable's turn comes with the last table that mentions it. In a process that's declared day
// by day, a table then has at most two days of the variables that are being eliminated.

import ./axis { Axis, are_distinct, in_order, rough_cell_count }

// A sweep by each route.
internal type Sweeps { internal readonly chances: List<Axis>, all: List<Sweep> }
  claim every sweep in @all { is_order_of(sweep.order, @chances) }

// What puts the tables in order. No one route suits every network.
type Route =
  // The newest of all their variables. This finishes with one decision before it starts the next.
  | as_added
  // The last of their variables that are being eliminated. A decision that's added late and bears
  // on every day then doesn't keep all those days waiting.
  | forward
  // The first of those, from the end. This does the same for a chance variable that's added late.
  | backward

// The other routes start this many cells behind `as_added`, since it isn't worth starting again or
// even counting to save fewer.
const head_start = 10_000.0

type Sweep {
  order: List<Axis>,
  // The tables that each variable's turn would replace, for those whose turns are still to come.
  waiting: Map<Axis, Tables>,
  turns: Map<Axis, Size>,
  max_cells: Size,
  turns_counted: Size = 0,
  // It's a float because it can be astronomical, and is infinite if a table would be too large.
  cost: F64,
}

// The axes of the product of some weights, and of each of some payoffs.
data Tables { joint: Set<Axis> = Set(), payoffs: Set<List<Axis>> = Set() }

// Whether a list has each of some axes once, and no others.
internal spec fn is_order_of(order: [Axis], axes: [Axis]) -> Bool {
  are_distinct(order) and every axis: Axis { order.has(axis) == axes.has(axis) }
}

// `chances` is in the order that they come about. `weights` and `payoffs` have each table's axes.
internal fn Sweeps.new(
  chances: [Axis],
  weights: [List<Axis>],
  payoffs: [List<Axis>],
  max_cells: Size,
) -> Sweeps {
  proved require are_distinct(chances)
  claim result.chances == chances

  all = Route.all.map(route => Sweep(route, route.line_up(chances), weights, payoffs, max_cells))
  Sweeps { chances, all }
}

// The order of the cheapest sweep, if that would take fewer cells than this, with no table that's
// too large.
internal fn Sweeps.cheaper_than(edit self, cells: F64) -> List<Axis>? {
  claim @chances == old @chances
  claim if result is some(order) { is_order_of(order, @chances) }

  var best: List<Axis>? = none, lowest = cells
  for edit sweep in @all {
    if sweep.costs_less_than(lowest) {
      best = sweep.order
      lowest = sweep.cost
    }
  }

  best
}

fn Route.line_up(self, chances: [Axis]) -> List<Axis> {
  proved require are_distinct(chances)
  claim is_order_of(result, chances)

  match self {
    :as_added => chances.sorted()
    :forward => copy chances
    :backward => chances.reversed()
  }
}

fn Sweep.new(
  route: Route,
  chances: [Axis],
  weights: [List<Axis>],
  payoffs: [List<Axis>],
  max_cells: Size,
) -> Sweep {
  proved require are_distinct(chances)
  claim is_order_of(result.order, chances)

  places = places_in(chances)
  var last_with = Map.of(chances, chance => (chance, route.place_of(chance, places) else 0))
  for weight in weights { route.note_last(edit last_with, weight, places) }
  for payoff in payoffs { route.note_last(edit last_with, payoff, places) }

  order = chances.sorted_by(chance => last_with[chance])
  var sweep = Sweep {
    turns: places_in(order),
    order,
    waiting: Map(),
    max_cells,
    cost: if route is :as_added { 0.0 } else { head_start },
  }

  for weight in weights { sweep.add_weight(weight) }
  for payoff in payoffs { sweep.add_payoff(payoff) }
  sweep
}

fn places_in(axes: [Axis]) -> Map<Axis, Size> {
  Map.of_pairs(List.filled_by(axes.size, place => (axes[place], place)))
}

fn Route.place_of(self, axis: Axis, places: Map<Axis, Size>) -> Size? {
  if self is :as_added { axis.variable } else { places.get(axis) }
}

fn Route.note_last(self, edit last_with: Map<Axis, Size>, axes: [Axis], places: Map<Axis, Size>) {
  place = axes.filter_map(axis => @place_of(axis, places)).max() else return
  for axis in axes {
    if edit last_with.get(axis) is some(last) { last = max(last, place) }
  }
}

// Whether the whole sweep would take fewer cells than this, with no table that's too large. It only
// counts as far as it has to, since even counting is slow for a sweep that doesn't suit a network.
fn Sweep.costs_less_than(edit self, cells: F64) -> Bool {
  claim @order == old @order

  while @cost < cells {
    chance = @order.get(@turns_counted) else return true
    @count_turn(chance)
    @turns_counted += 1
  }

  false
}

fn Sweep.count_turn(edit self, chance: Axis) {
  tables = @waiting.swap_remove(chance) else Tables {}
  others = tables.joint.keys().filter(axis => axis != chance)
  @count_table(others, chance)
  @add_weight(others)
  for payoff in tables.payoffs {
    axes = in_order(copy others + payoff.filter(axis => axis != chance))
    @count_table(axes, chance)
    @add_payoff(axes)
  }
}

fn Sweep.count_table(edit self, others: [Axis], chance: Axis) {
  cells = F64(chance.size) * rough_cell_count(others)
  @cost += if cells <= F64(@max_cells) { cells } else { F64.infinity() }
}

fn Sweep.add_weight(edit self, axes: [Axis]) {
  first = @first_of(axes) else return
  @waiting.get_or_insert(first, Tables {}).joint.extend(axes)
}

fn Sweep.add_payoff(edit self, axes: [Axis]) {
  first = @first_of(axes) else return
  @waiting.get_or_insert(first, Tables {}).payoffs.add(axes)
}

// The axis whose turn comes first, if any of them is being eliminated.
fn Sweep.first_of(self, axes: [Axis]) -> Axis? {
  turn = try axes.filter_map(axis => @turns.get(axis)).min()
  @order[turn]
}
