part of tracing

proof fn nothing_leads_from_itself(story: Story, axes: [Axis], front: [Axis]) {
  require every axis in axes { front.has(axis) }
  claim leads_to(story, axes, [], front)
}

proof fn junction_leads_from_the_start(
  story: Story,
  axes: [Axis],
  tables: [Factor],
  junction: Factor,
) {
  require if story.is_causal() {
    leads_to(story, axes, tables, junction.axes) and story.is_shown_by(junction)
  }

  claim if story.is_causal() { leads_to(story, axes, tables + [junction], []) }
}

proof fn causes_lead_to_their_effect(
  story: Story,
  axes: [Axis],
  tables: [Factor],
  front: [Axis],
  latest: Axis,
  earlier: [Axis],
) {
  spec more = story.tables_of(latest)

  require every axis in front { story.time_of(axis) <= story.time_of(latest) }
  require every axis: Axis {
    earlier.has(axis) == (axis != latest and (front.has(axis) or mentions(more, axis)))
  }

  require if story.is_causal() { leads_to(story, axes, tables, front) }

  claim if story.is_causal() { leads_to(story, axes, tables + more, earlier) }

  if not story.is_causal() { return }
  prove every states: States {
    every world: States {
      if is_allowed_by(more, states)
          and story.allows(world)
          and every axis in earlier { world.of(axis) == states.of(axis) } {
        story.can_arise(front, states)
      }
    }
  } by {
    an_effect_can_follow(story, front, latest, states, world)
  }
}

// The latest variable can be put in any state that its causes allow, and the world goes on from
// there.
proof fn an_effect_can_follow(
  story: Story,
  front: [Axis],
  latest: Axis,
  states: States,
  world: States,
) {
  require story.is_causal(), story.allows(world), is_allowed_by(story.tables_of(latest), states)
  require every axis in front { story.time_of(axis) <= story.time_of(latest) }
  require every axis: Axis {
    if axis != latest and (front.has(axis) or mentions(story.tables_of(latest), axis)) {
      world.of(axis) == states.of(axis)
    }
  }

  claim story.can_arise(front, states)

  time = story.time_of(latest)
  start = world.set(latest, states.of(latest))
  prove every axis: Axis {
    if story.time_of(axis) <= time { is_allowed_by(story.tables_of(axis), start) }
  } by {
    allowed_alike(story.tables_of(axis), start, if axis == latest { states } else { world })
  }

  prove story.can_go_on(time, start)
}

proof fn allowed_alike(tables: [Factor], a: States, b: States) {
  require every axis: Axis { a.of(axis) == b.of(axis) or not mentions(tables, axis) }
  claim is_allowed_by(tables, a) == is_allowed_by(tables, b)

  prove every table in tables { table.at(a) == table.at(b) } by { table.ignores_other_axes(a, b) }
}
