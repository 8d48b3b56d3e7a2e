part of forecast

proof fn sums_show_what_can_arise(story: Story, weights: [Factor], others: [Axis], odds: Factor) {
  require are_weights(weights), every axis in odds.axes { not others.has(axis) }
  require every axis: Axis {
    if mentions(weights, axis) { others.has(axis) or odds.axes.has(axis) }
  }

  require every states: States {
    odds.at(states) == averaged(others, :odds(weights)).worth(states)
  }

  require if story.is_causal() { leads_to(story, odds.axes, weights, []) }
  claim are_weights([odds])
  claim if story.is_causal() { story.is_shown_by(odds) }

  prove every states: States { odds.at(states).top >= 0 } by {
    tree.sign_of_odds(others, weights, states)
  }

  if not story.is_causal() { return }
  prove any world: States { story.allows(world) } by { unfold story.is_causal() }
  prove every states: States {
    if odds.at(states).top != 0 { story.can_arise(odds.axes, states) }
  } by {
    leaf = tree.likely_leaf(others, weights, states)
    tree.sign_of_product(weights, leaf)
    prove story.can_arise(odds.axes, leaf)
  }

  prove every states: States {
    every world: States {
      if story.allows(world) and every axis in odds.axes { world.of(axis) == states.of(axis) } {
        odds.at(states).top != 0
      }
    }
  } by {
    tree.sign_of_product(weights, world)
    tree.likely_leaf_counts(others, weights, states, world)
  }
}
