// Answers many questions about what may come of a story. The tables at their junctions are worked
// out first, so that they share the work that they have in common.

part proofs/forecast

import ./axis { Axis, States, are_distinct, in_order }
import ./elimination { Elimination }
import ./factor { Factor, mentions }
import ./fraction { Fraction }
import ./limit { TooLarge }
import ./story { Story }
import ./tracing { Junctions, Trace, are_junctions, choose_junctions, leads_to, trace_back }
import ./tree { are_weights, averaged, product_at }

internal type Forecast { internal readonly story: Story, junctions: Junctions, max_cells: Size }
  claim @story.has_weights() and are_junctions(@story, @junctions)

// What a junction keeps. Whether each state is possible takes far shorter numbers than its odds.
internal type Detail = possibility | odds

// Gets ready for questions about each of these lists of variables.
internal fn Forecast.new(
  take story: Story,
  questions: [List<Axis>],
  detail: Detail,
  max_cells: Size,
) -> Forecast {
  proved require story.has_weights()
  claim identical(result.story, story)

  var junctions = Map<List<Axis>, Factor>()
  for axes in choose_junctions(story, questions, max_cells) {
    invariant are_junctions(story, junctions)

    // The questions can do without a junction that it takes too large a table to reach.
    odds = odds_from(story, in_order(axes), junctions, max_cells) catch TooLarge(_) { continue }
    junctions[odds.axes] = if detail is :possibility { odds.support() } else { odds }
  }

  Forecast { story, junctions, max_cells }
}

// A table over these variables, with zeros for just the states that can't arise.
internal fn Forecast.odds_of(self, axes: [Axis]) -> Factor {
  proved require are_distinct(axes)
  claim if succeeds {
    result.axes == axes and (not @story.is_causal() or @story.is_shown_by(result))
  }

  // A junction is one table, so going back to the start may take smaller ones.
  odds_from(@story, axes, @junctions, @max_cells) catch TooLarge(_) {
    odds_from(@story, axes, Map(), @max_cells)
  }
}

// What a payoff comes to on average, if the junctions have kept their odds.
internal fn Forecast.average_of(self, payoff: Factor) -> Fraction {
  average_from(@story, payoff, @junctions, @max_cells) catch TooLarge(_) {
    average_from(@story, payoff, Map(), @max_cells)
  }
}

fn average_from(story: Story, payoff: Factor, junctions: Junctions, max_cells: Size) -> Fraction {
  proved require story.has_weights() and are_junctions(story, junctions)

  Trace { weights, involved } = trace_back(story, payoff.axes, junctions)
  var elimination = Elimination(weights, [payoff], max_cells)
  elimination.average_over_all(involved)
  elimination.expected_payoff()
}

fn odds_from(story: Story, axes: [Axis], junctions: Junctions, max_cells: Size) -> Factor {
  proved require are_distinct(axes) and story.has_weights() and are_junctions(story, junctions)
  claim if succeeds {
    result.axes == axes
      and are_weights([result])
      and (not story.is_causal() or story.is_shown_by(result))
  }

  Trace { weights, involved } = trace_back(story, axes, junctions)
  others = involved.filter(axis => not axes.has(axis))
  spec traced = weights
  var elimination = Elimination(weights, [], max_cells)
  proof tree.same_when_averaged(others, elimination.odds(), :odds(traced))
  elimination.average_over_all(others)
  odds = elimination.joint_weights(axes)
  proof sums_show_what_can_arise(story, traced, others, odds)
  odds
}
