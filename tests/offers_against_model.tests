import influence { Fraction, Purchase, Solution, possible_observations, solve, value_of_observing }
import ./attempts { first_fit }
import ./model { Model, World, name, state_name }
import ./offer_model { Market, Past, random_daily_market, random_market }

// Each fork has to get the first of its best options, from only what's known there, and each row of
// a policy has to be for some fork.
fn expect_best_policies(market: Market, solution: Solution) {
  expect solution.expected_payoff == market.best_payoff()
  expect solution.policies.map(policy => policy.decision) == market.turns().map(turn => turn.name)

  forks = market.forks()
  for policy in solution.policies {
    var situations = Set<List<Text>>()
    for fork in forks.filter(each => each.turn.name == policy.decision) {
      best = fork.worths.find_where(worth => worth == fork.worths.max()) else panic("no best")
      expect (fork, solution.choose(policy.decision, fork.facts)) == (fork, fork.turn.options[best])
      situations.add(policy.depends_on.map(column => fork.facts[column]))
    }

    expect Set.of(policy.choices.keys()) == situations
  }
}

// Follows the policies through a world, or returns none if they'd make another of its choices.
fn follow(market: Market, world: World, solution: Solution) -> Past? {
  var past = Past {}
  for turn in market.turns() {
    option = solution.choose(turn.name, market.facts(turn, world, past.results))
    if turn.offer is some(offer) {
      outcome = world.states[offer.chance]
      past = if option == "buy" { past.buying(offer, outcome) } else { past.skipping(offer) }
    } else if option != state_name(world.states[turn.decision]) {
      return none
    }
  }

  past
}

fn expect_true_budget(market: Market, solution: Solution) {
  var earned = 0, paid = 0, bought = Map<Text, Int>()
  for world in market.model.worlds() {
    past = follow(market, world, solution) else continue
    earned += past.earnings(world)
    paid += world.weight * past.paid
    for offer, seen in past.results {
      bought.get_or_insert(offer, 0) += if seen == "not bought" { 0 } else { world.weight }
    }
  }

  expect solution.expected_payoff == market.expectation(earned)
  expect solution.expected_spend == market.expectation(paid)
  expect solution.purchases == bought.map((offer, weight) => Purchase {
    offer,
    probability: market.model.expectation(weight),
  })
}

fn is_uncertain(purchase: Purchase) -> Bool {
  not purchase.probability.is_zero() and purchase.probability != Fraction.whole(1)
}

test "the policies are the tree's, and earn and buy just what the solution says" (seed: u64) {
  market = random_market(seed)
  solution = solve(market.network())
  expect_best_policies(market, solution)
  expect_true_budget(market, solution)
}

test "the first 2,000 networks with offers have the tree's policies, and true budgets" {
  set_time_limit(120s)
  var uncertain = 0
  for seed in 0..2_000 {
    market = random_market(u64(seed))
    solution = solve(market.network())
    expect_best_policies(market, solution)
    expect_true_budget(market, solution)
    uncertain += solution.purchases.count(is_uncertain)
  }

  expect uncertain >= 200
}

test "the budget is true of a process, where each day's chance builds on the day before" {
  set_time_limit(120s)
  var linked = 0
  for seed in 0..100 {
    market = random_daily_market(u64(seed))
    solution = solve(market.network())
    expect_true_budget(market, solution)
    if solution.purchases.count(is_uncertain) >= 2 { linked += 1 }
  }

  expect linked >= 30
}

test "adding an offer never lowers the payoff" (seed: u64) {
  market = random_market(seed)
  payoffs = List.filled_by(market.offers.size + 1, count => {
    solve(Market { ..market, offers: market.offers[..count] }.network()).expected_payoff
  })

  for at in 1..payoffs.size { expect not payoffs[at].is_less_than(payoffs[at - 1]) }
}

test "offers leave the same observations possible, and each is worth what the tree gains by it" {
  set_time_limit(120s)
  market = random_market(u64(each(0..200)))
  (model, network) = (market.model, market.network())
  observations = possible_observations(network)
  expect observations.map(each => (each.chance, each.before))
    == possible_observations(model.network()).map(each => (each.chance, each.before))

  for request in model.requests().filter(each => model.allows(each)) {
    (chance, before) = (name(request.chance), name(request.before))
    informed = Model { ..model, observations: copy model.observations + [request] }
    value = Market { ..market, model: informed }.best_payoff().sub(market.best_payoff())
    expect value_of_observing(network, chance, before) == value and not value.is_negative()
    if observations.first_where(each => each.chance == chance and each.before == before)
        is some(listed) {
      expect listed.value == value
    }
  }
}

test "a limit may refuse a network with offers, but never changes its payoff or purchases" {
  set_time_limit(120s)
  network = random_market(u64(each(200..300))).network()
  expected = solve(network)
  (solution, _) = first_fit(network, from: 1, limit => limit + 1 + limit / 4)
  expect solution.expected_payoff == expected.expected_payoff
  expect solution.purchases == expected.purchases
}
