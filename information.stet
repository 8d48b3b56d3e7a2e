// What it would be worth to learn something before choosing.

import ./fraction { Fraction }
import ./network { Network }
import ./problem { Problem }
import ./solver { optimize }
import ./timeline { Influenced }

// `value` is the most that it's worth paying to learn `chance` just before the decision `before`.
pub data Observation { chance: Text, before: Text, value: Fraction }

internal fn value_of_observing(
  network: Network,
  chance: Str,
  before: Str,
  max_cells: Size,
) -> Fraction fails Problem {
  claim if succeeds { result.top() >= 0 }

  informed = network.timeline_observing(chance, before)
  baseline = optimize(network, network.timeline, max_cells).expected_payoff
  gain(baseline, optimize(network, informed, max_cells).expected_payoff)
}

internal fn possible_observations(network: Network, max_cells: Size) -> List<Observation> {
  claim if succeeds {
    every observation in result { observation.value.top() >= 0 }
  }

  timeline = network.timeline
  baseline = optimize(network, timeline, max_cells).expected_payoff
  var observations = List<Observation>()
  for decision, before in network.variables {
    if not timeline.is_decision(decision) { continue }
    for variable, chance in network.variables {
      if timeline.is_decision(variable) or timeline.is_known(variable, decision) { continue }
      var informed = copy timeline
      informed.observe(variable, decision) catch Influenced(_) { continue }
      value = gain(baseline, optimize(network, informed, max_cells).expected_payoff)
      observations.push(Observation { chance: chance.name, before: before.name, value })
    }
  }

  observations
}

fn gain(baseline: Fraction, informed: Fraction) -> Fraction {
  claim result.top() >= 0

  value = informed.sub(baseline)
  if value.is_negative() {
    panic("free information can be ignored, so it never lowers the payoff")
  }

  value
}
