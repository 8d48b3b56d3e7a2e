part of information

// Free information can be ignored, so it never lowers the payoff.
proof fn gain_is_the_value(
  network: Network,
  informed: Timeline,
  chance: Str,
  before: Str,
  baseline: Fraction,
  best: Fraction,
  gain: Fraction,
) {
  require network.allows(chance, before), network.observes_in(informed, chance, before)
  require baseline.value() == Diagram.of(network).best_payoff()
  require best.value() == Diagram { network, timeline: informed }.best_payoff()
  require gain.value().plus(baseline.value()) == best.value()
  claim is_value_of(network, chance, before, gain) and gain.top() >= 0

  observing_does_no_harm(
    network,
    informed,
    network.number_of(chance) else 0,
    network.number_of(before) else 0,
  )
  ratio.commutes(gain.value(), baseline.value())
  ratio.identities(baseline.value())
  ratio.order_survives(gain.value(), Ratio.zero(), baseline.value())
}
