// Removes variables one by one, averaging over chance and maximizing over choices (Jensen, Jensen
// and Dittmer, "From Influence Diagrams to Junction Trees", 1994).

part proofs/elimination

import ./axis { Axis, States, are_distinct, axes_ending_in, cell_count, cell_of }
import ./factor { Factor, axes_in, is_first_highest, mentions }
import ./fraction { Fraction }
import ./joint { Joint, are_averages, are_totals, average_payoffs, totals_are_odds, weighted_along }
import ./limit { TooLarge }
import ./offer { is_overruling, overruling }
import ./planner { Planner, best_guide, is_order_of }
import ./pool { Pool }
import ./ratio { Ratio }
import ./tree {
  Tree, are_weights, are_worth_the_same, averaged, parts_of, product_at, skip_or_buy, sum_at,
}

// For any states of the variables that are left, the product of the weights is proportional to how
// likely those states are. Wherever that isn't 0, the payoffs add up to what can be expected from
// there. They're kept apart for as long as possible, since their sum may be a far larger table.
internal type Elimination { weights: Pool, payoffs: Pool, max_cells: Size }
  claim are_weights(@weights.tables())

internal spec fn Elimination.odds(self) -> Tree { :odds(@weights.tables()) }

internal spec fn Elimination.outcomes(self) -> Tree {
  :outcome(@weights.tables(), @payoffs.tables())
}

internal spec fn Elimination.mentions(self, axis: Axis) -> Bool {
  mentions(@weights.tables(), axis) or mentions(@payoffs.tables(), axis)
}

// Whether this is what's left of an earlier state, with these variables averaged out of it.
internal spec fn Elimination.is_average_of(self, earlier: Elimination, chances: [Axis]) -> Bool {
  are_worth_the_same(@odds(), averaged(chances, earlier.odds()))
    and are_worth_the_same(@outcomes(), averaged(chances, earlier.outcomes()))
    and every axis: Axis {
      not @mentions(axis) or (earlier.mentions(axis) and not chances.has(axis))
    }
}

// Whether this is what's left of an earlier state, once a decision is made by the best choices.
internal spec fn Elimination.is_maximum_of(
  self,
  earlier: Elimination,
  decision: Axis,
  choices: Choices,
) -> Bool {
  are_worth_the_same(@odds(), earlier.odds())
    and are_worth_the_same(@outcomes(), :decision(decision, earlier.outcomes()))
    and choices.are_best(decision, earlier.odds(), earlier.outcomes())
    and every axis: Axis {
      if @mentions(axis) or choices.axes.has(axis) { earlier.mentions(axis) and axis != decision }
    }
}

// Whether this is what's left of an earlier state, once an offer is bought or not by the best
// choices.
internal spec fn Elimination.is_purchase_of(
  self,
  earlier: Elimination,
  offer: Axis,
  choices: Choices,
) -> Bool {
  are_worth_the_same(@odds(), :chance(offer, earlier.odds()))
    and are_worth_the_same(@outcomes(), :offer(offer, earlier.outcomes()))
    and choices.are_among(2)
    and (every states: States {
      @odds().worth(states).top == 0
        or is_first_highest(
          skip_or_buy(earlier.outcomes().along(offer, states)),
          choices.options[cell_of(choices.axes, states)],
        )
    })
    and every axis: Axis {
      if @mentions(axis) or choices.axes.has(axis) { earlier.mentions(axis) and axis != offer }
    }
}

// The best option for each combination of some variables' states, in reading order.
internal data Choices { axes: List<Axis>, options: List<Size> }

// Whether there's a choice for each combination, from this many options.
internal spec fn Choices.are_among(self, count: Int) -> Bool {
  are_distinct(@axes)
    and @options.size == cell_count(@axes)
    and every option in @options { option < count }
}

// Whether each choice is the first of the best options, wherever the odds aren't 0. `rest` is the
// tree that follows the decision.
internal spec fn Choices.are_best(self, decision: Axis, odds: Tree, rest: Tree) -> Bool {
  @are_among(decision.size) and every states: States {
    odds.worth(states).top == 0
      or is_first_highest(rest.along(decision, states), @options[cell_of(@axes, states)])
  }
}

internal fn Elimination.new(
  take weights: List<Factor>,
  take payoffs: List<Factor>,
  max_cells: Size,
) -> Elimination {
  proved require are_weights(weights)
  claim are_worth_the_same(result.odds(), :odds(weights))
  claim are_worth_the_same(result.outcomes(), :outcome(weights, payoffs))
  claim every axis: Axis {
    if result.mentions(axis) { mentions(weights, axis) or mentions(payoffs, axis) }
  }

  var elimination = Elimination { weights: Pool(), payoffs: Pool(), max_cells }
  elimination.weights.add_all(weights)
  elimination.payoffs.add_all(payoffs)
  elimination
}

// Eliminates chance variables that are all revealed at the same time, or never. Any order gives the
// same answer, but not the same size of tables. The tables that mention them are worked on apart
// from the rest, so that starting again in another order costs little. List them in the order that
// they come about.
internal fn Elimination.average_over_all(edit self, chances: [Axis]) {
  proved require are_distinct(chances)
  claim if succeeds { @is_average_of(old self, chances) }

  var part = @split_off(chances)
  spec rest = self
  spec start = part
  part.average_in_a_good_order(chances)
  @absorb(part)
  proof a_part_can_be_averaged_alone(old self, rest, self, start, part, chances)
}

// Removes and returns the tables that mention any of these variables.
fn Elimination.split_off(edit self, chances: [Axis]) -> Elimination {
  claim is_made_of(old self, self, result) and every chance in chances { not @mentions(chance) }
  claim every axis: Axis {
    if @mentions(axis) or result.mentions(axis) { (old self).mentions(axis) }
  }

  weights = @weights.extract_all(chances)
  payoffs = @payoffs.extract_all(chances)
  proof parts_of((old self).weights.tables(), @weights.tables(), weights)
  proof parts_of((old self).payoffs.tables(), @payoffs.tables(), payoffs)
  spec taken = (weights, payoffs)
  part = Elimination(weights, payoffs, @max_cells)
  proof tables_make_a_whole(old self, self, part, taken.0, taken.1)
  part
}

fn Elimination.absorb(edit self, part: Elimination) {
  claim is_made_of(self, old self, part)
  claim every axis: Axis {
    if @mentions(axis) { (old self).mentions(axis) or part.mentions(axis) }
  }

  spec weights = part.weights.tables()
  spec payoffs = part.payoffs.tables()
  proof parts_of(@weights.tables() + weights, @weights.tables(), weights)
  proof parts_of(@payoffs.tables() + payoffs, @payoffs.tables(), payoffs)
  @weights.add_all(part.weights.factors())
  @payoffs.add_all(part.payoffs.factors())
  proof tables_make_a_whole(self, old self, part, weights, payoffs)
}

fn Elimination.average_in_a_good_order(edit self, chances: [Axis]) {
  proved require are_distinct(chances)
  claim if succeeds { @is_average_of(old self, chances) }

  match @try_cheapest_first(chances) {
    :finished(trial) => self = trial
    :gave_up(sweep) => {
      @average_in_order(sweep)
      proof tree.averaged_in_any_order(sweep, chances, (old self).odds())
      proof tree.averaged_in_any_order(sweep, chances, (old self).outcomes())
    }
  }
}

// An attempt that gives up leaves only the order of a sweep that would do better.
type Attempt = finished(Elimination) | gave_up(sweep: List<Axis>)

// Works on a copy, so that a sweep can start again from here. The copy is this function's own, so
// the large tables that made it give up are freed before the sweep builds any.
fn Elimination.try_cheapest_first(self, chances: [Axis]) -> Attempt {
  proved require are_distinct(chances)
  claim if succeeds {
    match result {
      :finished(after) => after.is_average_of(self, chances)
      :gave_up(sweep) => is_order_of(sweep, chances)
    }
  }

  var planner = Planner(chances, @weights, @payoffs, @max_cells)
  var trial = copy self
  spec var done: List<Axis> = []
  while planner.take_cheapest() is some(chance) {
    // Each variable is either averaged out already, or still with the planner.
    invariant are_distinct(done) and trial.is_average_of(self, done)
    invariant every axis: Axis {
      if chances.has(axis) {
        planner.is_left(axis) != done.has(axis)
      } else {
        not planner.is_left(axis) and not done.has(axis)
      }
    }

    if planner.cheaper_sweep() is some(sweep) { return :gave_up(sweep) }

    spec before = trial
    changed = trial.average_over(chance) catch TooLarge(e) {
      sweep = planner.sweep_that_fits() else fail e
      return :gave_up(sweep)
    }

    proof averages_chain(self, before, trial, done, chance)
    spec done = [chance] + done
    planner.update_costs(changed, trial.weights, trial.payoffs)
  }

  proof tree.averaged_in_any_order(done, chances, @odds())
  proof tree.averaged_in_any_order(done, chances, @outcomes())
  :finished(trial)
}

fn Elimination.average_in_order(edit self, order: [Axis]) {
  proved require are_distinct(order)
  claim if succeeds { @is_average_of(old self, order) }

  spec var done: List<Axis> = []
  for at, chance in order {
    invariant @is_average_of(old self, done) and is_order_of(done, order[..at])

    spec before = self
    _ = @average_over(chance)
    proof averages_chain(old self, before, self, done, chance)
    spec done = [chance] + done
  }

  proof tree.averaged_in_any_order(done, order, (old self).odds())
  proof tree.averaged_in_any_order(done, order, (old self).outcomes())
}

// Eliminates a chance variable, and returns the axes of the tables that this replaced.
fn Elimination.average_over(edit self, chance: Axis) -> Set<Axis> {
  claim if succeeds { @is_average_of(old self, [chance]) }

  weights = @weights.extract(chance)
  payoffs = @payoffs.extract(chance)
  spec rest = self
  proof parts_of((old self).weights.tables(), @weights.tables(), weights)
  proof parts_of((old self).payoffs.tables(), @payoffs.tables(), payoffs)

  spec taken = weights
  guide = best_guide(weights, payoffs)
  joint = Joint(weights, guide, chance, @max_cells)
  totals = limit.summed(joint.guide, joint.rest, joint.axes, @max_cells)
  proof totals_are_odds(taken, joint, totals, chance)
  averages = average_payoffs(payoffs, joint, totals, chance, @max_cells)
  touched = Set.of(copy joint.axes + axes_in(averages))

  spec replaced = [totals]
  spec gained = averages
  @payoffs.add_all(averages)
  @weights.add_all([totals])
  proof averaging_keeps_worth(old self, rest, self, joint, payoffs, replaced[0], gained, chance)
  touched
}

// Eliminates a decision. Everything that isn't known when it's made has to be gone already.
internal fn Elimination.maximize_over(edit self, decision: Axis) -> Choices {
  spec before = old self

  proved require before.odds().ignores(decision)
  claim if succeeds { @is_maximum_of(before, decision, result) }

  // The decision influences nothing that's left, so the weights' product is the same for each
  // option, even if a single table isn't.
  @fix_in_weights(decision)

  payoffs = @payoffs.extract(decision)
  spec rest = self
  proof parts_of(before.payoffs.tables(), @payoffs.tables(), payoffs)
  total = limit.sum(payoffs, axes_ending_in(decision, axes_in(payoffs)), @max_cells)
  (best, options) = total.maximized()
  choices = Choices { axes: best.axes, options }
  spec gained = best
  @payoffs.add_all([best])
  proof maximizing_keeps_worth(before, rest, self, total, gained, choices, decision)
  choices
}

// Eliminates an offer, by choosing whether to buy it. Everything that isn't known when it comes up
// has to be gone already. offer.stet explains the steps, and the `purchase` axis.
internal fn Elimination.maximize_purchase(edit self, offer: Axis, purchase: Axis) -> Choices {
  spec before = old self

  proved require purchase.size == 2 and purchase != offer and not before.mentions(purchase)
  proved require before.odds().is_even_on(offer)
  claim if succeeds { @is_purchase_of(before, offer, result) }

  weight = overruling(purchase, offer)
  spec added = weight
  proof ratio.signs(Ratio.one(), Ratio.one())
  @weights.add_all([weight])
  spec overruled = self
  _ = @average_over(offer)
  spec unseen = self
  proof options_are_skip_and_buy(before, overruled, unseen, added, purchase, offer)
  choices = @maximize_over(purchase)
  proof purchase_keeps_worth(before, unseen, self, choices, purchase, offer)
  choices
}

fn Elimination.fix_in_weights(edit self, decision: Axis) {
  spec before = old @weights.tables()

  claim identical(@payoffs, old @payoffs)
  claim every states: States {
    product_at(@weights.tables(), states) == product_at(before, states.set(decision, 0))
  }

  claim every axis: Axis {
    if mentions(@weights.tables(), axis) { mentions(before, axis) and axis != decision }
  }

  weights = @weights.extract(decision)
  spec rest = @weights.tables()
  proof parts_of(before, rest, weights)
  fixed = weights.map(weight => weight.at_first_state(decision))
  prove every states: States {
    product_at(rest + fixed, states) == product_at(before, states.set(decision, 0))
  } by {
    fixing_each_fixes_the_product(rest, weights, fixed, decision, states)
  }

  @weights.add_all(fixed)
}

// Call this once every variable is gone.
internal fn Elimination.expected_payoff(self) -> Fraction {
  proved require every axis: Axis { not @mentions(axis) }
  claim if succeeds {
    every states: States {
      @outcomes().worth(states) == @odds().worth(states).times(result.value())
    }
  }

  limit.sum(@payoffs.factors(), [], @max_cells).values[0]
}

// The product of the weights, once these axes are all that's left.
internal fn Elimination.joint_weights(self, axes: [Axis]) -> Factor {
  proved require are_distinct(axes) and every axis: Axis { axes.has(axis) or not @mentions(axis) }
  claim if succeeds {
    result.axes == axes and every states: States { result.at(states) == @odds().worth(states) }
  }

  limit.product(@weights.factors(), axes, @max_cells)
}
