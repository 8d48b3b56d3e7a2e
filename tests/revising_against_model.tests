import influence { Network, possible_observations, solve }
import random
import ./model { Observation, name }
import ./offer_model { Market, random_market }

// How many revisions were of the rarer kinds. A refusal is indirect if only the variables that the
// revised one influences would be known too early.
data Tally { refused: Int = 0, indirect: Int = 0, allowing_more: Int = 0, allowing_fewer: Int = 0 }

// The observations and offers that couldn't have been declared.
fn too_early(market: Market) -> List<Observation> {
  offered = market.offers.map(offer => Observation { chance: offer.chance, before: offer.before })
  (offered + market.model.observations).filter(request => not market.model.allows(request))
}

fn allowed_count(market: Market) -> Int {
  market.model.requests().count(request => market.model.allows(request))
}

// Revises one network again and again, and compares it each time with one that's built afresh.
fn revise_at_random(seed: u64, edit tally: Tally) -> (Market, Network) {
  var market = random_market(seed), rng = random.new(seed +% 1)
  var network = market.network()
  for _ in 0..6 {
    chance = rng.choice(market.model.chances()) else break
    revised = Market { ..market, model: market.model.with_new_table(chance, edit rng) }
    variable = revised.model.variables[chance]
    clashes = too_early(revised)
    network.revise_chance(
      name(chance),
      variable.given.map(name),
      variable.rows(),
    ) catch :influenced(seen, by) {
      // The decision that's named is one that the variable can't be observed before.
      decision = by[1..].to_int() else panic("not a name")
      expect clashes.any(clash => {
        name(clash.chance) == seen
          and clash.before <= decision
          and not revised.model.allows(Observation { ..clash, before: decision })
      })

      expect network == market.network()
      tally.refused += 1
      if clashes.all(clash => clash.chance != chance) { tally.indirect += 1 }
      continue
    }

    expect clashes.is_empty() and network == revised.network()
    if allowed_count(revised) > allowed_count(market) { tally.allowing_more += 1 }
    if allowed_count(revised) < allowed_count(market) { tally.allowing_fewer += 1 }
    market = revised
  }

  (market, network)
}

test "a revised network answers as if it had been declared that way" (seed: u64) {
  var tally = Tally {}
  (market, network) = revise_at_random(seed, edit tally)
  solution = solve(network)
  expect solution.expected_payoff == market.best_payoff() and solution == solve(market.network())
  expect possible_observations(network) == possible_observations(market.network())
}

test "in the first 2,500 networks, a revision is refused just when it couldn't have been declared" {
  set_time_limit(120s)
  var tally = Tally {}
  for seed in 0..2_500 { _ = revise_at_random(u64(seed), edit tally) }
  expect tally.refused >= 100 and tally.indirect >= 20
  expect tally.allowing_more >= 100 and tally.allowing_fewer >= 100
}
