// Answers many questions about what may come of a network, and shares the work that they have in
// common.
//
// A question is about a few variables. It's traced back by replacing the latest of them with its
// causes, again and again. In a process, the traces of different days soon come to the same
// variables. That's a junction, and its table stands in for all that came before it.

part proofs/forecast

import sorted { SortedMap }
import ./axis { Axis, States, are_distinct, in_order, rough_cell_count }
import ./elimination { Elimination }
import ./factor { Factor, axes_in, mentions }
import ./fraction { Fraction }
import ./limit { TooLarge }
import ./story { Story, is_allowed_by }
import ./tree { are_weights, averaged, product_at }

spec fn are_junctions(story: Story, junctions: Map<List<Axis>, Factor>) -> Bool {
  every axes, table in junctions {
    table.axes == axes
      and are_weights([table])
      and (not story.is_causal() or story.is_shown_by(table))
  }
}

internal type Forecast {
  internal readonly story: Story,
  junctions: Map<List<Axis>, Factor>,
  max_cells: Size,
}
  claim @story.has_weights() and are_junctions(@story, @junctions)

// What a junction keeps. Whether each state is possible takes far shorter numbers than its odds.
internal type Detail = possibility | odds

// Gets ready for questions about each of these lists of variables.
internal fn Forecast.new(
  take story: Story,
  questions: [List<Axis>],
  detail: Detail,
  max_cells: Size,
) -> Forecast {
  proved require story.has_weights()
  claim identical(result.story, story)

  var junctions = Map<List<Axis>, Factor>()
  for axes in choose_junctions(story, questions, max_cells) {
    invariant are_junctions(story, junctions)

    // The questions can do without a junction that it takes too large a table to reach.
    odds = odds_from(story, in_order(axes), junctions, max_cells) catch TooLarge(_) { continue }
    junctions[odds.axes] = if detail is :possibility { odds.support() } else { odds }
  }

  Forecast { story, junctions, max_cells }
}

// A table over these variables, with zeros for just the states that can't arise.
internal fn Forecast.odds_of(self, axes: [Axis]) -> Factor {
  proved require are_distinct(axes)
  claim if succeeds {
    result.axes == axes and (not @story.is_causal() or @story.is_shown_by(result))
  }

  // A junction is one table, so going back to the start may take smaller ones.
  odds_from(@story, axes, @junctions, @max_cells) catch TooLarge(_) {
    odds_from(@story, axes, Map(), @max_cells)
  }
}

// What a payoff comes to on average, if the junctions have kept their odds.
internal fn Forecast.average_of(self, payoff: Factor) -> Fraction {
  average_from(@story, payoff, @junctions, @max_cells) catch TooLarge(_) {
    average_from(@story, payoff, Map(), @max_cells)
  }
}

fn average_from(
  story: Story,
  payoff: Factor,
  junctions: Map<List<Axis>, Factor>,
  max_cells: Size,
) -> Fraction {
  proved require story.has_weights() and are_junctions(story, junctions)

  (weights, involved) = trace_back(story, payoff.axes, junctions)
  var elimination = Elimination(weights, [payoff], max_cells)
  elimination.average_over_all(involved)
  elimination.expected_payoff()
}

fn odds_from(
  story: Story,
  axes: [Axis],
  junctions: Map<List<Axis>, Factor>,
  max_cells: Size,
) -> Factor {
  proved require are_distinct(axes) and story.has_weights() and are_junctions(story, junctions)
  claim if succeeds {
    result.axes == axes
      and are_weights([result])
      and (not story.is_causal() or story.is_shown_by(result))
  }

  (weights, involved) = trace_back(story, axes, junctions)
  others = involved.filter(axis => not axes.has(axis))
  spec traced = weights
  var elimination = Elimination(weights, [], max_cells)
  proof tree.same_when_averaged(others, elimination.odds(), :odds(traced))
  elimination.average_over_all(others)
  odds = elimination.joint_weights(axes)
  proof sums_show_what_can_arise(story, traced, others, odds)
  odds
}

// The tables that lead to some variables from a junction or from the start, and all the variables
// that those involve, in the order of events.
fn trace_back(
  story: Story,
  axes: [Axis],
  junctions: Map<List<Axis>, Factor>,
) -> (List<Factor>, List<Axis>) {
  proved require story.has_weights() and are_junctions(story, junctions)
  claim are_weights(result.0) and are_distinct(result.1)
  claim every axis: Axis {
    if axes.has(axis) or mentions(result.0, axis) { result.1.has(axis) }
  }

  claim if story.is_causal() { leads_to(story, axes, result.0, []) }

  var weights = List<Factor>(), involved = Set.of(axes), front = in_order(axes)
  proof nothing_leads_from_itself(story, axes, front)
  while story.latest(front) is some(latest) {
    invariant are_weights(weights)
      and if story.is_causal() { leads_to(story, axes, weights, front) }
    invariant every axis: Axis {
      if axes.has(axis) or front.has(axis) or mentions(weights, axis) { involved.has(axis) }
    }

    if junctions.get(front) is some(junction) {
      proof junction_leads_from_the_start(story, axes, weights, junction)
      weights.push(junction)
      front = []
      continue
    }

    earlier = step_back(story, front, latest)
    proof causes_lead_to_their_effect(story, axes, weights, front, latest, earlier)
    weights.extend(story.tables.get(latest) else [])
    involved.extend(earlier)
    front = earlier
  }

  (weights, involved.keys().sorted_by(axis => story.sort_key(axis)))
}

// Whether these tables rule out nothing that can happen, and enough to take whatever can arise of
// `front` to what can arise of `axes`.
spec fn leads_to(story: Story, axes: [Axis], tables: [Factor], front: [Axis]) -> Bool {
  opaque

  (every world: States {
    if story.allows(world) { is_allowed_by(tables, world) }
  })
    and every states: States {
      if is_allowed_by(tables, states) and story.can_arise(front, states) {
        story.can_arise(axes, states)
      }
    }
}

// Replaces a variable with its causes.
fn step_back(story: Story, front: [Axis], latest: Axis) -> List<Axis> {
  claim every axis: Axis {
    result.has(axis)
      == (axis != latest and (front.has(axis) or mentions(story.tables_of(latest), axis)))
  }

  causes = axes_in(story.tables.get(latest) else [])
  in_order((causes + front).filter(axis => axis != latest))
}

// Traces that have come to the same variables, and the cells of their questions and tables since
// their last junctions. That's a float because it affects no result.
data Traces { count: Int, cells: F64 }

// Traces all the questions back together, and lists the junctions that pay, from the earliest.
fn choose_junctions(story: Story, questions: [List<Axis>], max_cells: Size) -> List<List<Axis>> {
  var waiting = SortedMap<((Int, Axis), List<Axis>), Traces>(), junctions = List<List<Axis>>()
  for axes in questions {
    join(story, edit waiting, in_order(axes), Traces { count: 1, cells: rough_cell_count(axes) })
  }

  while waiting.pop_last() is some(entry) {
    ((_, latest), front) = entry.key
    var traces = copy entry.value
    room = min(most_growth * traces.cells, F64(max_cells))
    if traces.count > 1 and rough_cell_count(front) <= room {
      junctions.push(front)
      traces = Traces { count: 1, cells: 0.0 }
    }

    for table in story.tables.get(latest) else [] { traces.cells += rough_cell_count(table.axes) }
    join(story, edit waiting, step_back(story, front, latest), traces)
  }

  junctions.reversed()
}

// Traces may meet at many variables that have little to do with each other. So a junction waits
// until its table is at most this many times the cells that have been traced to it.
const most_growth = 4.0

fn join(
  story: Story,
  edit waiting: SortedMap<((Int, Axis), List<Axis>), Traces>,
  take front: List<Axis>,
  more: Traces,
) {
  latest = story.latest(front) else return
  edit traces =
    waiting.get_or_insert((story.sort_key(latest), front), Traces { count: 0, cells: 0.0 })
  traces.count += more.count
  traces.cells += more.cells
}
