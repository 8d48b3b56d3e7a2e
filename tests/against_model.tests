import influence { Observation, Solution, possible_observations, solve, value_of_observing }
import ./attempts { first_fit }
import ./model { Fork, Model, World, large, name, pick, random_model, state_name }

// Whether every choice in this world is the one that the solution gives, told only what's known.
fn follows(model: Model, world: World, solution: Solution) -> Bool {
  for decision in model.decisions() {
    facts =
      Map.of(model.known_at(decision), known => (name(known), state_name(world.states[known])))
    if solution.choose(name(decision), facts) != state_name(world.states[decision]) { return false }
  }

  true
}

// Expects the first of the best options at each fork, and returns the forks.
fn expect_best_choices(model: Model, solution: Solution) -> List<Fork> {
  forks = model.forks()
  for fork in forks {
    known = model.known_at(fork.decision)
    facts =
      Map.of_pairs(List.filled_by(known.size, at => (name(known[at]), state_name(fork.facts[at]))))
    first_best = fork.worths.find_where(worth => worth == fork.worths.max()) else panic("no best")
    expect (fork, solution.choose(name(fork.decision), facts)) == (fork, state_name(first_best))
  }

  forks
}

fn expect_possible_situations(model: Model, solution: Solution) {
  worlds = model.worlds()
  for policy in solution.policies {
    columns = policy.depends_on.map(column => column[1..].to_int() else panic("not a name"))
    situations = worlds.map(world => pick(world.states, columns).map(state_name))
    expect Set.of(policy.choices.keys()) == Set.of(situations)
  }
}

// Whether the best payoff is shared by two options, and isn't the first option's.
fn is_late_tie(fork: Fork) -> Bool {
  best = fork.worths.max()
  fork.worths.count(worth => worth == best) > 1 and fork.worths[0] != best
}

test "the expected payoff is the best that the decision tree allows" (seed: u64) {
  model = random_model(seed)
  expect solve(model.network()).expected_payoff == model.best_payoff()
}

// Generated seeds are too few to be sure of meeting the rarer shapes, such as indirect evidence.
test "each of the first 3,000 networks has the decision tree's best payoff" {
  set_time_limit(120s)
  for seed in 0..3_000 {
    model = random_model(u64(seed))
    expect (seed, solve(model.network()).expected_payoff) == (seed, model.best_payoff())
  }
}

test "following the policies earns the expected payoff" (seed: u64) {
  model = random_model(seed)
  solution = solve(model.network())
  var total = 0
  for world in model.worlds() {
    if follows(model, world, solution) { total += world.weight * world.payoff }
  }

  expect model.expectation(total) == solution.expected_payoff
}

test "no other plan earns more, in the networks whose plans are few enough to try them all" {
  set_time_limit(120s)
  var tried = 0, with_two_decisions = 0
  for seed in 0..1_000 {
    model = random_model(u64(seed))
    best = model.best_plan_payoff(most_plans: 2_000) else continue
    expect (seed, solve(model.network()).expected_payoff) == (seed, best)
    tried += 1
    if model.decisions().size >= 2 and model.observations.size > 0 { with_two_decisions += 1 }
  }

  expect tried >= 500 and with_two_decisions >= 50
}

test "every row has the first best option, even after a choice that wasn't the best" (seed: u64) {
  model = random_model(seed)
  _ = expect_best_choices(model, solve(model.network()))
}

test "in the first 3,000 networks, which have many ties, every row has the first best option" {
  set_time_limit(120s)
  var late_ties = 0
  for seed in 0..3_000 {
    model = random_model(u64(seed))
    late_ties += expect_best_choices(model, solve(model.network())).count(is_late_tie)
  }

  expect late_ties >= 100
}

test "a policy depends only on what is known" (seed: u64) {
  model = random_model(seed)
  policies = solve(model.network()).policies
  expect policies.map(policy => policy.decision) == model.decisions().map(name)
  for at, decision in model.decisions() {
    known = model.known_at(decision).map(name)
    expect policies[at].depends_on.all(variable => known.has(variable))
  }
}

test "a policy lists exactly the situations that can arise" (seed: u64) {
  model = random_model(seed)
  expect_possible_situations(model, solve(model.network()))
}

test "an observation is refused exactly when it would come before its cause" (seed: u64) {
  model = random_model(seed)
  for request in model.requests() {
    var network = model.network()
    if model.allows(request) {
      network.observe(name(request.chance), name(request.before))
    } else {
      expect network.observe(name(request.chance), name(request.before)) fails :influenced(_, _)
    }
  }
}

test "an observation is worth what the decision tree gains by it, which is never negative" (
  seed: u64,
) {
  model = random_model(seed)
  network = model.network()
  baseline = model.best_payoff()
  var expected = List<Observation>()
  for request in model.requests() {
    (chance, before) = (name(request.chance), name(request.before))
    if not model.allows(request) {
      expect value_of_observing(network, chance, before) fails :influenced(_, _)
      continue
    }

    informed = Model { ..model, observations: copy model.observations + [request] }
    value = informed.best_payoff().sub(baseline)
    expect value_of_observing(network, chance, before) == value and not value.is_negative()
    if not model.known_at(request.before).has(request.chance) {
      expected.push(Observation { chance, before, value })
    }
  }

  expect possible_observations(network) == expected
}

test "networks of 8 to 18 variables have the tree's payoff, choices and situations" {
  set_time_limit(120s)
  model = random_model(u64(each(0..100)), large)
  solution = solve(model.network())
  expect solution.expected_payoff == model.best_payoff()
  _ = expect_best_choices(model, solution)
  expect_possible_situations(model, solution)
}

test "a limit only ever refuses, and never once every combination of states would fit" {
  set_time_limit(120s)
  model = random_model(u64(each(160..260)), large)
  network = model.network()
  var everything = 1
  for variable in model.variables { everything *= variable.size }

  // The tightest limits are the likeliest to change the order of elimination.
  (solution, _) = first_fit(network, from: 1, limit => {
    expect limit < everything
    limit + 1 + limit / 8
  })

  expect solution.expected_payoff == model.best_payoff()
  _ = expect_best_choices(model, solution)
  expect_possible_situations(model, solution)
}

test "the most valuable observation among 8 to 18 variables is worth what the tree gains by it" {
  set_time_limit(120s)
  model = random_model(u64(each(100..160)), large)
  network = model.network()
  observations = possible_observations(network)
  best = observations.max_by(observation => observation.value.to_float() else 0.0) else return
  request = model.requests()
      .first_where(each => name(each.chance) == best.chance and name(each.before) == best.before)
    else panic("not a request")
  informed = Model { ..model, observations: copy model.observations + [request] }
  expect best.value == informed.best_payoff().sub(model.best_payoff())
  expect value_of_observing(network, best.chance, best.before) == best.value
}
