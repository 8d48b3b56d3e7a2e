part of solver

// Whether the marked cells of a table over some axes are just those that can come about.
spec fn are_possible(diagram: Diagram, axes: [Axis], is_possible: [Bool]) -> Bool {
  is_possible.size == cell_count(axes) and every states: States {
    is_possible[cell_of(axes, states)] == any world: States {
      diagram.can_happen(world) and every axis in axes { world.of(axis) == states.of(axis) }
    }
  }
}

spec fn are_aligned(
  options: [Text],
  known: [Variable],
  best: Choices,
  is_possible: [Bool],
) -> Bool {
  axes_of(known) == best.axes
    and are_distinct(best.axes)
    and best.options.size == cell_count(best.axes)
    and is_possible.size == best.options.size
    and every option in best.options { option < options.size }
}

// Whether there are rows for just the possible cells before `end`.
spec fn has_rows(
  choices: Map<List<Text>, Text>,
  options: [Text],
  known: [Variable],
  best: Choices,
  is_possible: [Bool],
  end: Int,
) -> Bool {
  are_aligned(options, known, best, is_possible)
    and (every states: States {
      cell = cell_of(best.axes, states)
      if cell < end and is_possible[cell] {
        any situation, choice in choices {
          are_named(known, states, situation) and choice == options[best.options[cell]]
        }
      }
    })
    and every situation, _ in choices {
      any states: States {
        is_possible[cell_of(best.axes, states)] and are_named(known, states, situation)
      }
    }
}

proof fn only_one_cell_is_named(known: [Variable], listed: [Int], situation: [Text]) {
  spec axes = axes_of(known)

  require are_distinct(axes), is_combination(axes, listed), situation.size == known.size
  require every at in 0..known.size { situation[at] == known[at].states[listed[at]] }

  claim are_named(known, States.from(axes, listed), situation)
  claim every states: States {
    are_named(known, states, situation) == (cell_of(axes, states) == rank(axes, listed))
  } by {
    if cell_of(axes, states) == rank(axes, listed) { rank_decides_states(axes, listed, states) }
    if are_named(known, states, situation) { rank_is_cell(axes, listed, states) }
  }
}

proof fn rows_make_a_policy(
  network: Network,
  turn: Size,
  known: [Variable],
  best: Choices,
  is_possible: [Bool],
  policy: Policy,
) {
  spec diagram = Diagram.of(network)

  require turn < network.variables.size, is_solved(diagram, turn, best)
  require are_possible(diagram, best.axes, is_possible)
  require has_rows(
    policy.choices,
    options_at(network, turn),
    known,
    best,
    is_possible,
    best.options.size,
  )
  require policy.decision == network.variables[turn].name, policy.depends_on.size == known.size
  require every at, column in known {
    network.variables.get(column.axis.variable) == column and policy.depends_on[at] == column.name
  }

  claim is_policy(network, turn, policy)

  unfold is_solved(diagram, turn, best)
  prove every at, name in policy.depends_on { network.number_of(name) == known[at].axis.variable }
  prove network.named(policy.depends_on) == known
  prove every world: States {
    if diagram.can_happen(world) { is_possible[cell_of(best.axes, world)] }
  }

  prove every situation, _ in policy.choices {
    any world: States {
      diagram.can_happen(world) and are_named(known, world, situation)
    }
  } by {
    possible_rows_can_happen(diagram, known, is_possible, situation)
  }
}

proof fn possible_rows_can_happen(
  diagram: Diagram,
  known: [Variable],
  is_possible: [Bool],
  situation: [Text],
) {
  spec axes = axes_of(known)

  require are_possible(diagram, axes, is_possible)
  require any states: States {
    is_possible[cell_of(axes, states)] and are_named(known, states, situation)
  }

  claim any world: States {
    diagram.can_happen(world) and are_named(known, world, situation)
  }

  prove every states: States {
    every world: States {
      if are_named(known, states, situation)
          and every axis in axes { world.of(axis) == states.of(axis) } {
        are_named(known, world, situation)
      }
    }
  }
}
