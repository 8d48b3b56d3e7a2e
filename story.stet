// A story says how a network's variables come about, one after another, with no choice left open.
// Solving tells two of them:
//
// - In the story of *any choices*, each turn may go any way. It shows which situations can arise,
//   and so which rows a policy has.
// - In the story of the *best choices*, the policies are followed. It gives the chances of buying.

part proofs/story

import ./axis { Axis, States, are_distinct, cell_count, cell_splits }
import ./elimination { Choices }
import ./factor { Factor, axes_in, mentions }
import ./fraction { Fraction }
import ./full_tree { Diagram, is_ascending }
import ./limit { TooLarge, fits }
import ./network { Network, is_declared }
import ./offer { goes_with }
import ./optimum { is_solved, table_of }
import ./ratio { Ratio }
import ./tree { are_weights, product_at }

internal data Story {
  // Each variable's tables are over itself and some of an earlier time, and their product is in
  // proportion to the chances of its states. One that has none may be in any state.
  tables: Map<Axis, List<Factor>>,
  // When each variable comes about, by its number. They're from `Timeline.times`.
  times: List<Int>,
}

internal spec fn Story.tables_of(self, axis: Axis) -> [Factor] { @tables.get(axis) else [] }

internal spec fn Story.time_of(self, axis: Axis) -> Int { @times.get(axis.variable) else 0 }

// Puts variables in the order of events, and those of one time in the order that they were added.
internal fn Story.sort_key(self, axis: Axis) -> (Int, Axis) { (@times[axis.variable], axis) }

internal fn Story.latest(self, axes: [Axis]) -> Axis? {
  claim if result is some(latest) {
    every axis in axes { @time_of(axis) <= @time_of(latest) }
  } else {
    axes.size == 0
  }

  axes.max_by(axis => @sort_key(axis))
}

internal spec fn Story.has_weights(self) -> Bool {
  every axis: Axis { are_weights(@tables_of(axis)) }
}

internal spec fn is_allowed_by(tables: [Factor], states: States) -> Bool {
  every table in tables { table.at(states).top != 0 }
}

internal spec fn Story.allows(self, world: States) -> Bool {
  every axis: Axis { is_allowed_by(@tables_of(axis), world) }
}

// Whether some variables can be in these states together.
internal spec fn Story.can_arise(self, axes: [Axis], states: States) -> Bool {
  any world: States {
    @allows(world) and every axis in axes { world.of(axis) == states.of(axis) }
  }
}

// Whether nothing that comes later can rule out what came before.
internal spec fn Story.is_causal(self) -> Bool {
  opaque

  (any world: States { @allows(world) })
    and (every axis: Axis {
      every cause: Axis {
        if mentions(@tables_of(axis), cause) { cause == axis or @time_of(cause) < @time_of(axis) }
      }
    })
    and every time: Int {
      every start: States {
        if @allows_up_to(time, start) { @can_go_on(time, start) }
      }
    }
}

internal spec fn Story.allows_up_to(self, time: Int, start: States) -> Bool {
  every axis: Axis {
    @time_of(axis) > time or is_allowed_by(@tables_of(axis), start)
  }
}

internal spec fn Story.can_go_on(self, time: Int, start: States) -> Bool {
  any world: States {
    @allows(world)
      and every axis: Axis { @time_of(axis) > time or world.of(axis) == start.of(axis) }
  }
}

// Whether a table has zeros for just the states that can't arise.
internal spec fn Story.is_shown_by(self, table: Factor) -> Bool {
  every states: States {
    (table.at(states).top != 0) == @can_arise(table.axes, states)
  }
}

// Whether a story allows just what can happen.
internal spec fn is_story_of(diagram: Diagram, story: Story) -> Bool {
  story.has_weights()
    and story.is_causal()
    and every world: States { story.allows(world) == diagram.can_happen(world) }
}

// Only a table's zeros matter for what's possible, so one that has none is trimmed to nothing. A
// decision has no table, and an offer keeps both sides of its coin.
internal fn Story.of_any_choices(
  network: Network,
  take times: List<Int>,
  max_cells: Size,
) -> Story {
  spec diagram = Diagram.of(network)

  proved require network.timeline.is_timed_by(times)
  claim if succeeds { is_story_of(diagram, result) }

  var tables = Map<Axis, List<Factor>>()
  for at, variable in network.variables {
    invariant every axis: Axis {
      tables.has(axis) == (diagram.is_chance(axis) and axis.variable < at)
    }

    invariant every axis, each in tables {
      diagram.is_chance(axis) and each.size == 1 and is_support(each[0], diagram.table_of(axis))
    }

    if network.timeline.is_decision(at) { continue }
    tables[variable.axis] = [table_of(network, variable.axis, max_cells).support().trimmed()]
  }

  story = Story { tables, times }
  proof supports_tell_the_story(diagram, story)
  story
}

internal spec fn are_choices(network: Network, choices: Map<Size, Choices>) -> Bool {
  every turn, best in choices { is_solved(Diagram.of(network), turn, best) }
}

// With the policies followed, every variable is a chance variable. This has just the tables of some
// variables, and of all that leads to them.
internal fn Story.of_best_choices(
  network: Network,
  choices: Map<Size, Choices>,
  axes: [Axis],
  times: [Int],
  max_cells: Size,
) -> Story {
  proved require are_choices(network, choices)
  proved require every axis in axes { is_declared(network.variables, axis) }
  claim if succeeds { result.has_weights() }

  var tables = Map<Axis, List<Factor>>(), waiting = copy axes
  while waiting.pop() is some(axis) {
    invariant every _, weights in tables { are_weights(weights) }
    invariant every each in waiting { is_declared(network.variables, each) }

    if tables.has(axis) { continue }
    weights = weights_of(network, choices, axis, max_cells)
    waiting.extend(axes_in(weights))
    tables[axis] = weights
  }

  Story { tables, times }
}

// The tables whose product is proportional to the chance of each of a variable's states.
fn weights_of(
  network: Network,
  choices: Map<Size, Choices>,
  axis: Axis,
  max_cells: Size,
) -> List<Factor> {
  proved require are_choices(network, choices) and is_declared(network.variables, axis)
  claim if succeeds {
    are_weights(result) and every each: Axis {
      if mentions(result, each) { is_declared(network.variables, each) }
    }
  }

  if network.timeline.is_decision(axis.variable) {
    return [following(choices[axis.variable], axis, max_cells, (option, state) => state == option)]
  }

  proof Diagram.of(network).tables_are_weights([axis])
  table = table_of(network, axis, max_cells).trimmed()
  if not network.timeline.is_offer(axis.variable) { return [table] }

  // The policy drops the side of the offer's coin that disagrees with it.
  best = choices[axis.variable]
  [table, following(best, axis, max_cells, (option, state) => goes_with(axis, option, state))]
}

// A table that's 1 where a variable's state goes with the option that's chosen, and 0 elsewhere.
fn following(best: Choices, axis: Axis, max_cells: Size, agree: fn(Int, Int) -> Bool) -> Factor {
  proved require are_distinct(best.axes) and not best.axes.has(axis)
  proved require best.options.size == cell_count(best.axes)
  claim if succeeds {
    are_weights([result]) and every each in result.axes { each == axis or best.axes.has(each) }
  }

  axes = copy best.axes + [axis]
  proof cell_splits(axes, best.axes.size, States.first())
  if not fits(axes, max_cells) { fail TooLarge {} }
  values = List.filled_by(best.options.size * axis.size, cell => {
    Fraction.whole(if agree(best.options[cell / axis.size], cell % axis.size) { 1 } else { 0 })
  })

  Factor(axes, values).trimmed()
}
