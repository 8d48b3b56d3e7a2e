part of story

// Whether a table is 1 where another isn't 0, and 0 elsewhere, with no more axes.
spec fn is_support(support: Factor, table: Factor) -> Bool {
  (every axis in support.axes { table.axes.has(axis) }) and every states: States {
    support.at(states) == if table.at(states) == Ratio.zero() { Ratio.zero() } else { Ratio.one() }
  }
}

spec fn has_supports(diagram: Diagram, story: Story) -> Bool {
  every axis: Axis {
    tables = story.tables_of(axis)
    if diagram.is_chance(axis) {
      tables.size == 1 and is_support(tables[0], diagram.table_of(axis))
    } else {
      tables.size == 0
    }
  }
}

proof fn supports_tell_the_story(diagram: Diagram, story: Story) {
  require has_supports(diagram, story), diagram.timeline.is_timed_by(story.times)
  claim is_story_of(diagram, story)

  prove every world: States { story.allows(world) == diagram.can_happen(world) } by {
    supports_allow_alike(diagram, story, diagram.chances(), world)
  }

  prove story.allows(diagram.completed([], States.first()))
  prove every axis: Axis {
    every cause: Axis {
      if mentions(story.tables_of(axis), cause) {
        cause == axis or story.time_of(cause) < story.time_of(axis)
      }
    }
  } by {
    diagram.table_facts(axis)
  }

  prove every time: Int {
    every start: States {
      if story.allows_up_to(time, start) { story.can_go_on(time, start) }
    }
  } by {
    any_start_can_go_on(diagram, story, time, start)
  }

  prove story.is_causal() by { unfold story.is_causal() }
}

proof fn supports_allow_alike(diagram: Diagram, story: Story, chances: [Axis], world: States) {
  require has_supports(diagram, story), every axis in chances { diagram.is_chance(axis) }
  claim (product_at(diagram.tables_of(chances), world).top != 0)
    == every axis in chances { is_allowed_by(story.tables_of(axis), world) }

  diagram.tables_are_weights(chances)
  tree.sign_of_product(diagram.tables_of(chances), world)
  prove every at, axis in chances {
    (diagram.tables_of(chances)[at].at(world).top != 0)
      == is_allowed_by(story.tables_of(axis), world)
  }
}

proof fn any_start_can_go_on(diagram: Diagram, story: Story, time: Int, start: States) {
  require has_supports(diagram, story),
    diagram.timeline.is_timed_by(story.times),
    story.allows_up_to(time, start)
  claim story.can_go_on(time, start)

  kept = diagram.chances().filter(axis => story.time_of(axis) <= time)
  prove is_ascending(kept)
  prove every axis: Axis {
    kept.has(axis) == (diagram.is_chance(axis) and story.time_of(axis) <= time)
  }

  prove diagram.is_closed(kept)
  supports_allow_alike(diagram, story, kept, start)
  world = diagram.completed(kept, start)
  supports_allow_alike(diagram, story, diagram.chances(), world)
  prove story.allows(world)
}
