// The arithmetic of averaging over one chance variable. Its weights are multiplied and summed along
// it, and each payoff is averaged by them.

part proofs/joint

import ./axis { Axis, States, axes_ending_in, ends_in }
import ./factor { Factor, axes_in, mentions, products }
import ./limit
import ./ratio { Ratio }
import ./tree { are_weights, one_table_combines_to_itself, parts_of, product_at, sum_at }

// The product of a chance variable's weights, kept as two tables. If one is mostly zeros, as an
// offer's is, their product would be far larger than the work that it takes to sum it.
internal data Joint { axes: List<Axis>, guide: Factor, rest: Factor }

internal spec fn Joint.at(self, states: States) -> Ratio {
  @guide.at(states).times(@rest.at(states))
}

internal spec fn Joint.along(self, chance: Axis, states: States) -> [Ratio] {
  products(@guide.along(chance, states), @rest.along(chance, states))
}

internal spec fn Joint.is_for(self, chance: Axis) -> Bool {
  ends_in(@axes, chance)
    and ends_in(@guide.axes, chance)
    and ends_in(@rest.axes, chance)
    and every axis: Axis {
      @axes.has(axis) == (@guide.axes.has(axis) or @rest.axes.has(axis))
    }
}

// `guide` is the position of the weight to keep apart from the rest.
internal fn Joint.new(
  take weights: List<Factor>,
  guide: Size?,
  chance: Axis,
  max_cells: Size,
) -> Joint {
  proved require if guide is some(at) { at < weights.size }
  claim if succeeds {
    result.is_for(chance)
      and (every axis: Axis {
        result.axes.has(axis) == (axis == chance or mentions(weights, axis))
      })
      and every states: States { result.at(states) == product_at(weights, states) }
  }

  spec all = weights
  axes = axes_ending_in(chance, axes_in(weights))
  var others = take weights
  guides: List<Factor> = if guide is some(at) { [others.remove(at)] } else { [] }
  proof parts_of(all, guides, others)
  Joint {
    axes,
    guide: limit.product(guides, axes_ending_in(chance, axes_in(guides)), max_cells),
    rest: limit.product(others, axes_ending_in(chance, axes_in(others)), max_cells),
  }
}

internal spec fn are_totals(totals: Factor, joint: Joint, chance: Axis) -> Bool {
  (every states: States { joint.at(states).top >= 0 })
    and (every axis in totals.axes { joint.axes.has(axis) and axis != chance })
    and every states: States { totals.at(states) == Ratio.sum(joint.along(chance, states)) }
}

// Whether the averages, at their total weight, come to the payoffs at each of their weights.
internal spec fn are_averages(
  averages: [Factor],
  payoffs: [Factor],
  joint: Joint,
  totals: Factor,
  chance: Axis,
) -> Bool {
  (every axis: Axis {
    if mentions(averages, axis) {
      axis != chance and (joint.axes.has(axis) or mentions(payoffs, axis))
    }
  })
    and every states: States {
      totals.at(states).times(sum_at(averages, states))
        == Ratio.sum(weighted_along(payoffs, joint, chance, states))
    }
}

internal spec fn weighted_along(
  payoffs: [Factor],
  joint: Joint,
  chance: Axis,
  states: States,
) -> [Ratio] {
  opaque

  claim result.size == chance.size
  claim every state in 0..chance.size {
    result[state]
      == joint.at(states.set(chance, state)).times(sum_at(payoffs, states.set(chance, state)))
  }

  range_list(0, chance.size).map(
    state => joint.at(states.set(chance, state)).times(sum_at(payoffs, states.set(chance, state)))
  )
}

// Averages some payoffs over a chance variable, where `totals` is `joint` summed along it.
internal fn average_payoffs(
  payoffs: [Factor],
  joint: Joint,
  totals: Factor,
  chance: Axis,
  max_cells: Size,
) -> List<Factor> {
  proved require joint.is_for(chance) and are_totals(totals, joint, chance)
  claim if succeeds { are_averages(result, payoffs, joint, totals, chance) }

  // Payoffs that would come out over the same axes are averaged as one.
  groups = grouped(payoffs, joint.axes, chance)
  var averages = List<Factor>()
  spec var done: List<Factor> = []
  proof no_payoffs_need_no_averages(joint, totals, chance)
  for at, group in groups {
    invariant done == groups[..at].flat_map(each => each.payoffs)

    average = group.average(joint, totals, chance, max_cells)
    proof averages_join(averages, done, average, group.payoffs, joint, totals, chance)
    spec done = done + group.payoffs
    averages.push(average)
  }

  proof averages_in_any_order(averages, done, payoffs, joint, totals, chance)
  averages
}

// Some payoffs, and all the axes that it takes to average them.
data Group { axes: List<Axis>, payoffs: List<Factor> }

spec fn Group.is_for(self, joint: [Axis], chance: Axis) -> Bool {
  ends_in(@axes, chance) and every axis: Axis {
    @axes.has(axis) == (axis == chance or joint.has(axis) or mentions(@payoffs, axis))
  }
}

fn grouped(payoffs: [Factor], joint: [Axis], chance: Axis) -> List<Group> {
  claim is_permutation(result.flat_map(group => group.payoffs), payoffs)
  claim every group in result { group.is_for(joint, chance) }

  var groups = List<Group>(), places = Map<List<Axis>, Size>()
  for at, payoff in payoffs {
    invariant is_permutation(groups.flat_map(group => group.payoffs), payoffs[..at])
    invariant every axes, place in places { place < groups.size and groups[place].axes == axes }

    axes = axes_ending_in(chance, copy joint + payoff.axes)
    spec before = groups
    if places.get(axes) is some(place) {
      groups[place].payoffs.push(payoff)
      proof one_group_grows(before, groups, place, payoff)
    } else {
      places[axes] = groups.size
      groups.push(Group { axes, payoffs: [payoff] })
    }
  }

  groups
}

fn Group.average(self, joint: Joint, totals: Factor, chance: Axis, max_cells: Size) -> Factor {
  proved require joint.is_for(chance)
    and are_totals(totals, joint, chance)
    and @is_for(joint.axes, chance)
  claim if succeeds { are_averages([result], @payoffs, joint, totals, chance) }

  axes = axes_ending_in(chance, copy joint.rest.axes + axes_in(@payoffs))
  var weighted = limit.sum(@payoffs, axes, max_cells)
  weighted.merge(joint.rest, :multiply)
  var average = limit.summed(joint.guide, weighted, @axes, max_cells)

  // A total of 0 means that these states can't occur together, so any payoff will do for them.
  average.merge(totals, :divide)
  proof quotient_is_average(average, weighted, @payoffs, joint, totals, chance)
  average
}
