part of joint

internal proof fn totals_are_odds(weights: [Factor], joint: Joint, totals: Factor, chance: Axis) {
  require are_weights(weights),
    ends_in(joint.axes, chance),
    totals.axes == joint.axes[..joint.axes.size - 1]
  require every states: States { joint.at(states) == product_at(weights, states) }
  require every states: States { totals.at(states) == Ratio.sum(joint.along(chance, states)) }
  claim are_totals(totals, joint, chance) and are_weights([totals])

  prove every states: States { joint.at(states).top >= 0 } by {
    tree.sign_of_product(weights, states)
  }

  prove every states: States { totals.at(states).top >= 0 } by {
    ratio.sign_of_sum(joint.along(chance, states))
  }
}

proof fn no_payoffs_need_no_averages(joint: Joint, totals: Factor, chance: Axis) {
  claim are_averages([], [], joint, totals, chance)

  prove every states: States {
    totals.at(states).times(sum_at([], states))
      == Ratio.sum(weighted_along([], joint, chance, states))
  } by {
    terms = weighted_along([], joint, chance, states)
    ratio.identities(totals.at(states))
    prove every state in 0..chance.size { terms[state] == Ratio.zero() } by {
      ratio.identities(joint.at(states.set(chance, state)))
    }

    ratio.sign_of_sum(terms)
  }
}

proof fn quotient_is_average(
  average: Factor,
  weighted: Factor,
  payoffs: [Factor],
  joint: Joint,
  totals: Factor,
  chance: Axis,
) {
  require are_totals(totals, joint, chance)
  require every axis in average.axes {
    axis != chance and (joint.axes.has(axis) or mentions(payoffs, axis))
  }

  require every states: States {
    weighted.at(states) == sum_at(payoffs, states).times(joint.rest.at(states))
  }

  require every states: States {
    average.at(states)
      == Ratio.sum(products(joint.guide.along(chance, states), weighted.along(chance, states)))
        .over(totals.at(states))
  }

  claim are_averages([average], payoffs, joint, totals, chance)

  one_table_combines_to_itself(average)
  prove every states: States {
    totals.at(states).times(average.at(states))
      == Ratio.sum(weighted_along(payoffs, joint, chance, states))
  } by {
    terms = weighted_along(payoffs, joint, chance, states)
    summed = products(joint.guide.along(chance, states), weighted.along(chance, states))
    prove every state in 0..chance.size { terms[state] == summed[state] } by {
      there = states.set(chance, state)
      ratio.times_associates(joint.guide.at(there), joint.rest.at(there), sum_at(payoffs, there))
    }

    prove terms == summed
    if totals.at(states) != Ratio.zero() {
      ratio.times_undoes_over(Ratio.sum(terms), totals.at(states))
    } else {
      // No weight is negative, so they're all 0.
      ratio.sign_of_sum(joint.along(chance, states))
      prove every state in 0..chance.size { terms[state] == Ratio.zero() } by {
        prove joint.along(chance, states)[state] == Ratio.zero()
        ratio.identities(sum_at(payoffs, states.set(chance, state)))
      }

      ratio.sign_of_sum(terms)
      ratio.identities(average.at(states))
    }
  }
}

proof fn averages_join(
  averages: [Factor],
  payoffs: [Factor],
  average: Factor,
  more: [Factor],
  joint: Joint,
  totals: Factor,
  chance: Axis,
) {
  require are_averages(averages, payoffs, joint, totals, chance)
  require are_averages([average], more, joint, totals, chance)
  claim are_averages(averages + [average], payoffs + more, joint, totals, chance)

  prove every states: States {
    totals.at(states).times(sum_at(averages + [average], states))
      == Ratio.sum(weighted_along(payoffs + more, joint, chance, states))
  } by {
    a = weighted_along(payoffs, joint, chance, states)
    b = weighted_along(more, joint, chance, states)
    both = weighted_along(payoffs + more, joint, chance, states)
    prove every state in 0..chance.size { both[state] == a[state].plus(b[state]) } by {
      there = states.set(chance, state)
      tree.combined_join(:add, payoffs, more, there)
      ratio.distributes(joint.at(there), sum_at(payoffs, there), sum_at(more, there))
    }

    ratio.sum_of_sums(a, b, both)
    tree.combined_join(:add, averages, [average], states)
    ratio.distributes(totals.at(states), sum_at(averages, states), sum_at([average], states))
  }
}

proof fn averages_in_any_order(
  averages: [Factor],
  a: [Factor],
  b: [Factor],
  joint: Joint,
  totals: Factor,
  chance: Axis,
) {
  require is_permutation(a, b), are_averages(averages, a, joint, totals, chance)
  claim are_averages(averages, b, joint, totals, chance)

  prove every states: States { sum_at(a, states) == sum_at(b, states) } by {
    tree.combined_in_any_order(:add, a, b, states)
  }

  prove every states: States {
    totals.at(states).times(sum_at(averages, states))
      == Ratio.sum(weighted_along(b, joint, chance, states))
  } by {
    prove weighted_along(a, joint, chance, states) == weighted_along(b, joint, chance, states)
  }
}

proof fn one_group_grows(before: [Group], after: [Group], place: Int, payoff: Factor) {
  require 0 <= place < before.size, after.size == before.size
  require after[..place] == before[..place], after[place + 1..] == before[place + 1..]
  require after[place].payoffs == before[place].payoffs + [payoff]
  claim is_permutation(
    after.flat_map(group => group.payoffs),
    before.flat_map(group => group.payoffs) + [payoff],
  )

  prove after == before[..place] + [after[place]] + before[place + 1..]

  flat_map_join(before[..place] + [before[place]], before[place + 1..], group => group.payoffs)
  flat_map_join(before[..place] + [after[place]], before[place + 1..], group => group.payoffs)
}
