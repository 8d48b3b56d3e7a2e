// Answers many questions about what may come of a network, and shares the work that they have in
// common.
//
// A question is about a few variables. It's traced back by replacing the latest of them with its
// causes, again and again. In a process, the traces of different days soon come to the same
// variables. That's a junction, and its table stands in for all that came before it.

part proofs/forecast

import sorted { SortedMap }
import ./axis { Axis, States, are_distinct, in_order, rough_cell_count }
import ./elimination { Elimination }
import ./factor { Factor, axes_in, mentions }
import ./fraction { Fraction }
import ./limit { TooLarge }
import ./tree { are_weights, averaged, product_at }

// Each variable's tables are over itself and some of a lower time, and their product is in
// proportion to the chances of its states. One that has none may be in any state. The times are by
// the variables' numbers.
internal data Story { tables: Map<Axis, List<Factor>>, times: List<Int> }

internal spec fn Story.tables_of(self, axis: Axis) -> [Factor] { @tables.get(axis) else [] }

internal spec fn Story.time_of(self, axis: Axis) -> Int { @times.get(axis.variable) else 0 }

internal spec fn Story.has_weights(self) -> Bool {
  every axis: Axis { are_weights(@tables_of(axis)) }
}

internal spec fn is_allowed_by(tables: [Factor], states: States) -> Bool {
  every table in tables { table.at(states).top != 0 }
}

internal spec fn Story.allows(self, world: States) -> Bool {
  every axis: Axis { is_allowed_by(@tables_of(axis), world) }
}

// Whether some variables can be in these states together.
internal spec fn Story.can_arise(self, axes: [Axis], states: States) -> Bool {
  any world: States {
    @allows(world) and every axis in axes { world.of(axis) == states.of(axis) }
  }
}

// Whether nothing that comes later can rule out what came before.
internal spec fn Story.is_causal(self) -> Bool {
  opaque

  (any world: States { @allows(world) })
    and (every axis: Axis {
      every cause: Axis {
        if mentions(@tables_of(axis), cause) { cause == axis or @time_of(cause) < @time_of(axis) }
      }
    })
    and every time: Int {
      every start: States {
        if @allows_up_to(time, start) { @can_go_on(time, start) }
      }
    }
}

internal spec fn Story.allows_up_to(self, time: Int, start: States) -> Bool {
  every axis: Axis {
    @time_of(axis) > time or is_allowed_by(@tables_of(axis), start)
  }
}

internal spec fn Story.can_go_on(self, time: Int, start: States) -> Bool {
  any world: States {
    @allows(world)
      and every axis: Axis { @time_of(axis) > time or world.of(axis) == start.of(axis) }
  }
}

// Whether a table has zeros for just the states that can't arise.
internal spec fn Story.is_shown_by(self, table: Factor) -> Bool {
  every states: States {
    (table.at(states).top != 0) == @can_arise(table.axes, states)
  }
}

spec fn Story.has_junctions(self, junctions: Map<List<Axis>, Factor>) -> Bool {
  every axes, table in junctions {
    table.axes == axes and are_weights([table]) and (not @is_causal() or @is_shown_by(table))
  }
}

internal type Forecast {
  internal readonly story: Story,
  junctions: Map<List<Axis>, Factor>,
  max_cells: Size,
}
  claim @story.has_weights() and @story.has_junctions(@junctions)

// What a junction keeps. Whether each state is possible takes far shorter numbers than its odds.
internal type Detail = possibility | odds

// Gets ready for questions about each of these lists of variables.
internal fn Forecast.new(
  take story: Story,
  questions: [List<Axis>],
  detail: Detail,
  max_cells: Size,
) -> Forecast {
  proved require story.has_weights()
  claim identical(result.story, story)

  var junctions = Map<List<Axis>, Factor>()
  for axes in story.junctions_of(questions, max_cells) {
    invariant story.has_junctions(junctions)

    // The questions can do without a junction that it takes too large a table to reach.
    odds = story.odds_of(in_order(axes), junctions, max_cells) catch TooLarge(_) { continue }
    junctions[odds.axes] = if detail is :possibility { odds.support() } else { odds }
  }

  Forecast { story, junctions, max_cells }
}

// A table over these variables, with zeros for just the states that can't arise.
internal fn Forecast.odds_of(self, axes: [Axis]) -> Factor {
  proved require are_distinct(axes)
  claim if succeeds {
    result.axes == axes and (not @story.is_causal() or @story.is_shown_by(result))
  }

  // A junction is one table, so going back to the start may take smaller ones.
  @story.odds_of(axes, @junctions, @max_cells) catch TooLarge(_) {
    @story.odds_of(axes, Map(), @max_cells)
  }
}

// What a payoff comes to on average, if the junctions have kept their odds.
internal fn Forecast.average_of(self, payoff: Factor) -> Fraction {
  @story.average_of(payoff, @junctions, @max_cells) catch TooLarge(_) {
    @story.average_of(payoff, Map(), @max_cells)
  }
}

fn Story.average_of(
  self,
  payoff: Factor,
  junctions: Map<List<Axis>, Factor>,
  max_cells: Size,
) -> Fraction {
  proved require @has_weights() and @has_junctions(junctions)

  (weights, involved) = @trace(payoff.axes, junctions)
  var elimination = Elimination(weights, [payoff], max_cells)
  elimination.average_over_all(involved)
  elimination.expected_payoff()
}

fn Story.odds_of(
  self,
  axes: [Axis],
  junctions: Map<List<Axis>, Factor>,
  max_cells: Size,
) -> Factor {
  proved require are_distinct(axes) and @has_weights() and @has_junctions(junctions)
  claim if succeeds {
    result.axes == axes and are_weights([result]) and (not @is_causal() or @is_shown_by(result))
  }

  (weights, involved) = @trace(axes, junctions)
  others = involved.filter(axis => not axes.has(axis))
  spec traced = weights
  var elimination = Elimination(weights, [], max_cells)
  proof tree.same_when_averaged(others, elimination.odds(), :odds(traced))
  elimination.average_over_all(others)
  odds = elimination.joint_weights(axes)
  proof sums_show_what_can_arise(self, traced, others, odds)
  odds
}

// The tables that lead to some variables from a junction or from the start, and all the variables
// that those involve, in the order of events.
fn Story.trace(
  self,
  axes: [Axis],
  junctions: Map<List<Axis>, Factor>,
) -> (List<Factor>, List<Axis>) {
  proved require @has_weights() and @has_junctions(junctions)
  claim are_weights(result.0) and are_distinct(result.1)
  claim every axis: Axis {
    if axes.has(axis) or mentions(result.0, axis) { result.1.has(axis) }
  }

  claim if @is_causal() { @leads_to(axes, result.0, []) }

  var weights = List<Factor>(), involved = Set.of(axes), front = in_order(axes)
  proof nothing_leads_from_itself(self, axes, front)
  while @latest(front) is some(latest) {
    invariant are_weights(weights) and if @is_causal() { @leads_to(axes, weights, front) }
    invariant every axis: Axis {
      if axes.has(axis) or front.has(axis) or mentions(weights, axis) { involved.has(axis) }
    }

    if junctions.get(front) is some(junction) {
      proof junction_leads_from_the_start(self, axes, weights, junction)
      weights.push(junction)
      front = []
      continue
    }

    earlier = @before(front, latest)
    proof causes_lead_to_their_effect(self, axes, weights, front, latest, earlier)
    weights.extend(@tables.get(latest) else [])
    involved.extend(earlier)
    front = earlier
  }

  (weights, involved.keys().sorted_by(axis => @sort_key(axis)))
}

// Whether these tables rule out nothing that can happen, and enough to take whatever can arise of
// `front` to what can arise of `axes`.
spec fn Story.leads_to(self, axes: [Axis], tables: [Factor], front: [Axis]) -> Bool {
  opaque

  (every world: States {
    if @allows(world) { is_allowed_by(tables, world) }
  })
    and every states: States {
      if is_allowed_by(tables, states) and @can_arise(front, states) { @can_arise(axes, states) }
    }
}

fn Story.sort_key(self, axis: Axis) -> (Int, Axis) { (@times[axis.variable], axis) }

fn Story.latest(self, front: [Axis]) -> Axis? {
  claim if result is some(latest) {
    every axis in front { @time_of(axis) <= @time_of(latest) }
  } else {
    front.size == 0
  }

  front.max_by(axis => @sort_key(axis))
}

// Replaces a variable with its causes.
fn Story.before(self, front: [Axis], latest: Axis) -> List<Axis> {
  claim every axis: Axis {
    result.has(axis) == (axis != latest and (front.has(axis) or mentions(@tables_of(latest), axis)))
  }

  causes = axes_in(@tables.get(latest) else [])
  in_order((causes + front).filter(axis => axis != latest))
}

// Traces that have come to the same variables, and the cells of their questions and tables since
// their last junctions. That's a float because it affects no result.
data Traces { count: Int, cells: F64 }

// Traces all the questions back together, and lists the junctions that pay, from the earliest.
fn Story.junctions_of(self, questions: [List<Axis>], max_cells: Size) -> List<List<Axis>> {
  var waiting = SortedMap<((Int, Axis), List<Axis>), Traces>(), junctions = List<List<Axis>>()
  for axes in questions {
    @join(edit waiting, in_order(axes), Traces { count: 1, cells: rough_cell_count(axes) })
  }

  while waiting.pop_last() is some(entry) {
    ((_, latest), front) = entry.key
    var traces = copy entry.value
    room = min(most_growth * traces.cells, F64(max_cells))
    if traces.count > 1 and rough_cell_count(front) <= room {
      junctions.push(front)
      traces = Traces { count: 1, cells: 0.0 }
    }

    for table in @tables.get(latest) else [] { traces.cells += rough_cell_count(table.axes) }
    @join(edit waiting, @before(front, latest), traces)
  }

  junctions.reversed()
}

// Traces may meet at many variables that have little to do with each other. So a junction waits
// until its table is at most this many times the cells that have been traced to it.
const most_growth = 4.0

fn Story.join(
  self,
  edit waiting: SortedMap<((Int, Axis), List<Axis>), Traces>,
  take front: List<Axis>,
  more: Traces,
) {
  latest = @latest(front) else return
  edit traces = waiting.get_or_insert((@sort_key(latest), front), Traces { count: 0, cells: 0.0 })
  traces.count += more.count
  traces.cells += more.cells
}
