// What it would be worth to learn something before choosing.

part proofs/information

import ./fraction { Fraction }
import ./full_tree { Diagram, observing_does_no_harm }
import ./limit { TooLarge }
import ./network { Network }
import ./optimum { optimize }
import ./problem { Problem }
import ./ratio { Ratio }
import ./timeline { Timeline }

// `value` is the most that it's worth paying to learn `chance` just before the decision `before`.
pub data Observation { chance: Text, before: Text, value: Fraction }

// Whether an observation is allowed, and raises the full tree's best payoff by just this much.
internal spec fn is_value_of(network: Network, chance: Str, before: Str, value: Fraction) -> Bool {
  opaque

  network.allows(chance, before) and any informed: Timeline {
    network.observes_in(informed, chance, before)
      and value.value().plus(Diagram.of(network).best_payoff())
        == Diagram { network, timeline: informed }.best_payoff()
  }
}

internal fn value_of_observing(
  network: Network,
  chance: Str,
  before: Str,
  max_cells: Size,
) -> Fraction fails Problem | TooLarge {
  claim if succeeds {
    is_value_of(network, chance, before, result) and result.top() >= 0
  }

  claim network.allows(chance, before) == (succeeds or fails TooLarge)
  claim never fails Problem.too_large(_)

  (variable, decision) = network.find_observation(chance, before)
  var informed = copy network.timeline
  informed.observe(variable, decision)
  baseline = optimize(network, network.timeline, max_cells).expected_payoff
  best = optimize(network, informed, max_cells).expected_payoff
  value = best.sub(baseline)
  proof gain_is_the_value(network, informed, chance, before, baseline, best, value)
  value
}

internal fn possible_observations(network: Network, max_cells: Size) -> List<Observation> {
  claim if succeeds { are_all_valued(network, result) }

  timeline = network.timeline
  baseline = optimize(network, timeline, max_cells).expected_payoff
  var observations = List<Observation>()
  for decision, before in network.variables {
    if not timeline.is_decision(decision) { continue }
    for variable, chance in network.variables {
      invariant are_valued_up_to(network, observations, decision, variable)

      if timeline.is_decision(variable) or timeline.is_offer(variable) { continue }
      if timeline.is_known(variable, decision) { continue }
      if timeline.obstacle(variable, decision) is not none { continue }
      var informed = copy timeline
      informed.observe(variable, decision)
      prove network.number_of(chance.name) == variable
        and network.number_of(before.name) == decision
      best = optimize(network, informed, max_cells).expected_payoff
      value = best.sub(baseline)
      proof gain_is_the_value(network, informed, chance.name, before.name, baseline, best, value)
      observations.push(Observation { chance: chance.name, before: before.name, value })
    }
  }

  observations
}

// Whether a list has each observation that's allowed and isn't made yet, and no other, with its
// value. They're in order of their decisions, and then of their chance variables.
internal spec fn are_all_valued(network: Network, observations: [Observation]) -> Bool {
  are_valued_up_to(network, observations, network.variables.size, 0)
}

spec fn are_valued_up_to(
  network: Network,
  observations: [Observation],
  decision: Int,
  variable: Int,
) -> Bool {
  (every each in observations {
    is_value_of(network, each.chance, each.before, each.value)
      and each.value.top() >= 0
      and is_open(network, each.place(network))
      and each.place(network).is_before(Place { decision, variable })
  })
    and (every j in 0..observations.size {
      every i in 0..j {
        observations[i].place(network).is_before(observations[j].place(network))
      }
    })
    and every place: Place {
      if is_open(network, place) and place.is_before(Place { decision, variable }) {
        any each in observations { each.place(network) == place }
      }
    }
}

// An observation, by its variables' numbers.
spec data Place { decision: Int, variable: Int }

spec fn Observation.place(self, network: Network) -> Place {
  Place {
    decision: network.number_of(@before) else -1,
    variable: network.number_of(@chance) else -1,
  }
}

spec fn Place.is_before(self, other: Place) -> Bool {
  @decision < other.decision or (@decision == other.decision and @variable < other.variable)
}

spec fn is_open(network: Network, place: Place) -> Bool {
  Place { decision, variable } = place
  timeline = network.timeline
  0 <= decision < timeline.size()
    and 0 <= variable < timeline.size()
    and timeline.is_decision(decision)
    and not timeline.is_decision(variable)
    and not timeline.is_offer(variable)
    and not timeline.is_known(variable, decision)
    and not timeline.is_unsettled(variable, decision)
}
