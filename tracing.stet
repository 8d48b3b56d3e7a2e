// Finds the part of a story that a question needs, where a question is about a few variables.
//
// A *trace* starts at those variables and goes back in time. Each step replaces the latest one with
// its causes, and picks up its tables. The variables that it has got back to are its *front*.
//
// In a process, the traces of different days soon come to the same front. That can be made a
// *junction*, with one table that stands in for all that came before it, so traces can stop there.

part proofs/tracing

import sorted { SortedMap }
import ./axis { Axis, States, are_distinct, in_order, rough_cell_count }
import ./factor { Factor, axes_in, mentions }
import ./story { Story, is_allowed_by }
import ./tree { are_weights }

// Each junction's table, by its front.
internal type Junctions = Map<List<Axis>, Factor>

internal spec fn are_junctions(story: Story, junctions: Junctions) -> Bool {
  every axes, table in junctions {
    table.axes == axes
      and are_weights([table])
      and (not story.is_causal() or story.is_shown_by(table))
  }
}

// The tables that were picked up, and all the variables that were met, in the order of events.
internal data Trace { weights: List<Factor>, involved: List<Axis> }

// Goes back from some variables to the first junction on the way, or else to the start.
internal fn trace_back(story: Story, axes: [Axis], junctions: Junctions) -> Trace {
  proved require story.has_weights() and are_junctions(story, junctions)
  claim are_weights(result.weights) and are_distinct(result.involved)
  claim every axis: Axis {
    if axes.has(axis) or mentions(result.weights, axis) { result.involved.has(axis) }
  }

  claim if story.is_causal() { leads_to(story, axes, result.weights, []) }

  var weights = List<Factor>(), involved = Set.of(axes), front = in_order(axes)
  proof nothing_leads_from_itself(story, axes, front)
  while story.latest(front) is some(latest) {
    invariant are_weights(weights)
      and if story.is_causal() { leads_to(story, axes, weights, front) }
    invariant every axis: Axis {
      if axes.has(axis) or front.has(axis) or mentions(weights, axis) { involved.has(axis) }
    }

    if junctions.get(front) is some(junction) {
      proof junction_leads_from_the_start(story, axes, weights, junction)
      weights.push(junction)
      front = []
      continue
    }

    earlier = step_back(story, front, latest)
    proof causes_lead_to_their_effect(story, axes, weights, front, latest, earlier)
    weights.extend(story.tables.get(latest) else [])
    involved.extend(earlier)
    front = earlier
  }

  Trace { weights, involved: involved.keys().sorted_by(axis => story.sort_key(axis)) }
}

// Whether these tables rule out nothing that can happen, and enough to take whatever can arise of
// `front` to what can arise of `axes`.
internal spec fn leads_to(story: Story, axes: [Axis], tables: [Factor], front: [Axis]) -> Bool {
  opaque

  (every world: States {
    if story.allows(world) { is_allowed_by(tables, world) }
  })
    and every states: States {
      if is_allowed_by(tables, states) and story.can_arise(front, states) {
        story.can_arise(axes, states)
      }
    }
}

// Replaces a variable with its causes.
fn step_back(story: Story, front: [Axis], latest: Axis) -> List<Axis> {
  claim every axis: Axis {
    result.has(axis)
      == (axis != latest and (front.has(axis) or mentions(story.tables_of(latest), axis)))
  }

  causes = axes_in(story.tables.get(latest) else [])
  in_order((causes + front).filter(axis => axis != latest))
}

// Traces that have come to the same front, and the cells of their questions and tables since
// their last junctions. That's a float because it affects no result.
data Arrivals { count: Int, cells: F64 }

// The fronts that are still to be traced back, sorted by their latest variables.
type Fronts = SortedMap<((Int, Axis), List<Axis>), Arrivals>

// Traces all the questions back together, and lists the junctions that pay, from the earliest.
internal fn choose_junctions(
  story: Story,
  questions: [List<Axis>],
  max_cells: Size,
) -> List<List<Axis>> {
  var waiting = Fronts(), junctions = List<List<Axis>>()
  for axes in questions {
    arrive(story, edit waiting, in_order(axes), Arrivals {
      count: 1,
      cells: rough_cell_count(axes),
    })
  }

  while waiting.pop_last() is some(entry) {
    ((_, latest), front) = entry.key
    var traces = copy entry.value
    room = min(most_growth * traces.cells, F64(max_cells))
    if traces.count > 1 and rough_cell_count(front) <= room {
      junctions.push(front)
      traces = Arrivals { count: 1, cells: 0.0 }
    }

    for table in story.tables.get(latest) else [] { traces.cells += rough_cell_count(table.axes) }
    arrive(story, edit waiting, step_back(story, front, latest), traces)
  }

  junctions.reversed()
}

// Traces may meet at many variables that have little to do with each other. So a junction waits
// until its table is at most this many times the cells that have been traced to it.
const most_growth = 4.0

fn arrive(story: Story, edit waiting: Fronts, take front: List<Axis>, more: Arrivals) {
  latest = story.latest(front) else return
  edit traces =
    waiting.get_or_insert((story.sort_key(latest), front), Arrivals { count: 0, cells: 0.0 })
  traces.count += more.count
  traces.cells += more.cells
}
