// Answers many questions about what may come of a story. The tables at their junctions are worked
// out first, so that they share the work that they have in common.

part proofs/forecast

import ./axis { Axis, States, are_distinct, cell_count, cell_of, in_order }
import ./elimination { Elimination }
import ./factor { Factor, mentions }
import ./fraction { Fraction }
import ./limit { TooLarge }
import ./story { Story }
import ./tracing { Junctions, Trace, are_junctions, choose_junctions, leads_to, trace_back }
import ./tree { are_weights, averaged }

// Says which states can arise. Its junctions don't keep their odds.
internal type Possibilities { forecast: Forecast }

internal spec fn Possibilities.story(self) -> Story { @forecast.story }

// Gets ready for questions about each of these lists of variables.
internal fn Possibilities.new(
  take story: Story,
  questions: [List<Axis>],
  max_cells: Size,
) -> Possibilities {
  proved require story.has_weights()
  claim identical(result.story(), story)

  Possibilities { forecast: Forecast(story, questions, :possibility, max_cells) }
}

// Says of each combination of some variables' states, in reading order, whether it can arise.
internal fn Possibilities.of(self, axes: [Axis]) -> List<Bool> {
  proved require are_distinct(axes)
  claim if succeeds { result.size == cell_count(axes) }
  claim if succeeds and @story().is_causal() {
    every states: States {
      result[cell_of(axes, states)] == @story().can_arise(axes, states)
    }
  }

  Forecast { story, junctions, max_cells } = @forecast
  ways = weights_from(story, axes, junctions, max_cells) catch TooLarge(_) {
    weights_from(story, axes, Map(), max_cells)
  }

  ways.values.map(count => not count.is_zero())
}

// Says what payoffs come to on average.
internal type Averages { forecast: Forecast }

// Gets ready for questions about each of these payoffs.
internal fn Averages.new(take story: Story, payoffs: [Factor], max_cells: Size) -> Averages {
  proved require story.has_weights()

  Averages { forecast: Forecast(story, payoffs.map(payoff => payoff.axes), :odds, max_cells) }
}

internal fn Averages.of(self, payoff: Factor) -> Fraction {
  Forecast { story, junctions, max_cells } = @forecast
  average_from(story, payoff, junctions, max_cells) catch TooLarge(_) {
    average_from(story, payoff, Map(), max_cells)
  }
}

// A junction is one table, so going back to the start may take smaller ones. A question that's too
// large with the junctions is therefore tried again without them.
type Forecast { story: Story, junctions: Junctions, max_cells: Size }
  claim @story.has_weights() and are_junctions(@story, @junctions)

// What a junction keeps. Whether each state is possible takes far shorter numbers than its odds.
type Detail = possibility | odds

fn Forecast.new(
  take story: Story,
  questions: [List<Axis>],
  detail: Detail,
  max_cells: Size,
) -> Forecast {
  proved require story.has_weights()
  claim identical(result.story, story)

  var junctions = Junctions()
  for axes in choose_junctions(story, questions, max_cells) {
    invariant are_junctions(story, junctions)

    // The questions can do without a junction that it takes too large a table to reach.
    table = weights_from(story, in_order(axes), junctions, max_cells) catch TooLarge(_) { continue }
    junctions[table.axes] = if detail is :possibility { table.support() } else { table }
  }

  Forecast { story, junctions, max_cells }
}

fn average_from(story: Story, payoff: Factor, junctions: Junctions, max_cells: Size) -> Fraction {
  proved require story.has_weights() and are_junctions(story, junctions)

  Trace { weights, involved } = trace_back(story, payoff.axes, junctions)
  var elimination = Elimination(weights, [payoff], max_cells)
  elimination.average_over_all(involved)
  elimination.expected_payoff()
}

// A table over these variables, with zeros for just the states that can't arise. It's in proportion
// to their chances only if the junctions kept their odds.
fn weights_from(story: Story, axes: [Axis], junctions: Junctions, max_cells: Size) -> Factor {
  proved require are_distinct(axes) and story.has_weights() and are_junctions(story, junctions)
  claim if succeeds {
    result.axes == axes
      and are_weights([result])
      and (not story.is_causal() or story.is_shown_by(result))
  }

  Trace { weights, involved } = trace_back(story, axes, junctions)
  others = involved.filter(axis => not axes.has(axis))
  spec traced = weights
  var elimination = Elimination(weights, [], max_cells)
  proof tree.same_when_averaged(others, elimination.odds(), :odds(traced))
  elimination.average_over_all(others)
  sums = elimination.joint_weights(axes)
  proof sums_show_what_can_arise(story, traced, others, sums)
  sums
}
