// Random networks, and the plainest way to solve one: list every way that things could turn
// out, and roll back the decision tree. It works in Ints, and shares no code with the solver.

import influence { Fraction, Network, Row }
import random

// Every probability is a whole number of sixths.
const whole = 6

// A decision has no `given` and no `sixths`. Names are positions: "v2" is the third variable.
pub data Variable {
  is_decision: Bool,
  size: Int,
  given: List<Int>,
  sixths: Map<List<Int>, List<Int>>,
}

pub data Payoff { given: List<Int>, amounts: Map<List<Int>, Int> }
pub data Observation { chance: Int, before: Int }
pub data Model { variables: List<Variable>, payoffs: List<Payoff>, observations: List<Observation> }

// One state for each variable. Its weight is out of `whole` for each chance variable.
pub data World { states: List<Int>, weight: Int, payoff: Int }

// A situation in which a decision can be made. `facts` has the states of all that's known there,
// and `worths` has a multiple of each option's expected payoff, if the later choices are the best.
pub data Fork { decision: Int, facts: List<Int>, worths: List<Int> }

// What random networks are like. Two variables in `decision_odds` are decisions, and one allowed
// observation in `observation_odds` is made.
pub data Shape {
  fewest: Int,
  most: Int,
  sizes: List<Int>,
  decision_odds: Int,
  most_payoffs: Int,
  observation_odds: Int,
}

const small = Shape {
  fewest: 2,
  most: 7,
  sizes: [1, 2, 2, 2, 2, 3, 3],
  decision_odds: 5,
  most_payoffs: 4,
  observation_odds: 3,
}

// With many more variables, a world's weight wouldn't fit in an Int.
pub const large = Shape {
  fewest: 8,
  most: 18,
  sizes: [1, 2, 2, 2, 2, 2, 2, 2, 3, 4],
  decision_odds: 7,
  most_payoffs: 10,
  observation_odds: 7,
}

pub fn name(variable: Int) -> Text { "v{variable}" }
pub fn state_name(state: Int) -> Text { "s{state}" }
pub fn pick(states: [Int], variables: [Int]) -> List<Int> { variables.map(at => states[at]) }

// Zeros, ties and variables with a single state are all common.
pub fn random_model(seed: u64, shape: Shape = small) -> Model {
  var rng = random.new(seed), model = Model { variables: [], payoffs: [], observations: [] }
  for _ in 0..shape.fewest + rng.below(shape.most - shape.fewest + 1) {
    size = shape.sizes[rng.below(shape.sizes.size)]
    is_decision = rng.below(shape.decision_odds) < 2
    given = if is_decision { List<Int>() } else { model.random_given(edit rng) }
    var sixths = Map<List<Int>, List<Int>>()
    if not is_decision {
      for states in model.combinations(given) { sixths[states] = random_sixths(size, edit rng) }
    }

    model.variables.push(Variable { is_decision, size, given, sixths })
  }

  // Some payoffs are bets on a chance variable, so that evidence about it is worth something.
  bets = model.requests().filter(request => model.allows(request))
  for _ in 0..1 + rng.below(shape.most_payoffs) {
    var given = model.random_given(edit rng)
    if rng.below(2) == 0 and rng.choice(bets) is some(bet) { given = [bet.before, bet.chance] }
    model.add_payoff(given, edit rng)
  }

  for observation in model.requests() {
    if model.allows(observation) and rng.below(shape.observation_odds) == 0 {
      model.observations.push(observation)
    }
  }

  model
}

fn Model.random_given(self, edit rng: random.Rng) -> List<Int> {
  var all = @all_variables()
  rng.shuffle(edit all)
  all.first_items([0, 1, 2, 2, 3, 3][rng.below(6)])
}

// The same model with another table for a chance variable, given up to three earlier variables.
pub fn Model.with_new_table(take self, chance: Int, edit rng: random.Rng) -> Model {
  var earlier = List.filled_by(chance, at => Int(at)), sixths = Map<List<Int>, List<Int>>()
  rng.shuffle(edit earlier)
  given = earlier.first_items(rng.below(4))
  for states in @combinations(given) {
    sixths[states] = random_sixths(@variables[chance].size, edit rng)
  }

  @variables[chance] = Variable { ..@variables[chance], given, sixths }
  self
}

// These add a variable with two states, and return its position.
pub fn Model.add_decision(edit self) -> Int {
  @variables.push(Variable { is_decision: true, size: 2, given: [], sixths: Map() })
  @variables.size - 1
}

pub fn Model.add_chance(edit self, given: [Int], edit rng: random.Rng) -> Int {
  var sixths = Map<List<Int>, List<Int>>()
  for states in @combinations(given) { sixths[states] = random_sixths(2, edit rng) }
  @variables.push(Variable { is_decision: false, size: 2, given, sixths })
  @variables.size - 1
}

pub fn Model.add_payoff(edit self, given: [Int], edit rng: random.Rng) {
  var amounts = Map<List<Int>, Int>()
  for states in @combinations(given) { amounts[states] = rng.below(11) - 5 }
  @payoffs.push(Payoff { given, amounts })
}

fn random_sixths(size: Int, edit rng: random.Rng) -> List<Int> {
  var sixths = List.filled(size, 0)
  share = [1, 1, 2, 3, 6][rng.below(5)]
  for _ in 0..whole / share { sixths[rng.below(size)] += share }
  sixths
}

pub fn Model.network(self) -> Network {
  var network = Network.new()
  for at, variable in @variables {
    states = List.filled_by(variable.size, state => state_name(state))
    if variable.is_decision {
      network.add_decision(name(at), states)
    } else {
      network.add_chance(name(at), states, variable.given.map(name), variable.rows())
    }
  }

  for at, payoff in @payoffs {
    rows = payoff.amounts.map((when, amount) => row(when, ["{amount}"]))
    network.add_payoff("payoff {at}", payoff.given.map(name), rows)
  }

  for each in @observations { network.observe(name(each.chance), name(each.before)) }
  network
}

pub fn Variable.rows(self) -> List<Row> {
  @sixths.map((when, sixths) => row(when, sixths.map(count => "{count}/{whole}"))).reversed()
}

fn row(when: [Int], numbers: [Text]) -> Row { Row(when.map(state_name), numbers) }

fn Model.all_variables(self) -> List<Int> { List.filled_by(@variables.size, at => Int(at)) }

pub fn Model.decisions(self) -> List<Int> {
  @all_variables().filter(at => @variables[at].is_decision)
}

pub fn Model.chances(self) -> List<Int> {
  @all_variables().filter(at => not @variables[at].is_decision)
}

// Every pair of a chance variable and a decision, whether or not it's allowed.
pub fn Model.requests(self) -> List<Observation> {
  chances = @chances()
  @decisions().flat_map(before => chances.map(chance => Observation { chance, before }))
}

pub fn Model.allows(self, request: Observation) -> Bool {
  not @decisions().any(later => later >= request.before and @influences(later, request.chance))
}

fn Model.influences(self, cause: Int, effect: Int) -> Bool {
  @variables[effect].given.any(given => given == cause or @influences(cause, given))
}

pub fn Model.known_at(self, decision: Int) -> List<Int> {
  @decisions().filter(earlier => earlier < decision)
    + @observations.filter(each => each.before <= decision).map(each => each.chance)
}

pub fn Model.combinations(self, variables: [Int]) -> List<List<Int>> {
  var all: List<List<Int>> = [[]]
  for at in variables {
    all = all.flat_map(start => List.filled_by(@variables[at].size, state => copy start + [state]))
  }

  all
}

// Leaves out the worlds that have no chance of coming about, whatever is chosen.
pub fn Model.worlds(self) -> List<World> {
  var worlds: List<World> = [World { states: [], weight: 1, payoff: 0 }]
  for variable in @variables { worlds = worlds.flat_map(world => world.branches(variable)) }
  for edit world in worlds {
    world.payoff = @payoffs.sum(each => each.amounts[pick(world.states, each.given)])
  }

  worlds
}

// The ways that a world can go on, with one more variable.
fn World.branches(self, variable: Variable) -> List<World> {
  List
    .filled_by(variable.size, state => {
      odds = if variable.is_decision {
        1
      } else {
        variable.sixths[pick(@states, variable.given)][state]
      }

      World { states: copy @states + [state], weight: @weight * odds, payoff: 0 }
    })
    .filter(world => world.weight > 0)
}

// The expected payoff that a sum of weights times payoffs stands for.
pub fn Model.expectation(self, total: Int) -> Fraction {
  Fraction.ratio(total, whole.pow(@variables.size - @decisions().size)) else panic("6^n isn't 0")
}

pub fn Model.best_payoff(self) -> Fraction {
  var forks = List<Fork>()
  @expectation(@roll_back(@worlds(), @decisions(), edit forks))
}

// Every fork of the tree, including those that the best plan never reaches.
pub fn Model.forks(self) -> List<Fork> {
  var forks = List<Fork>()
  _ = @roll_back(@worlds(), @decisions(), edit forks)
  forks
}

// Worlds that look the same at a decision have to share its choice.
fn Model.roll_back(self, worlds: [World], decisions: [Int], edit forks: List<Fork>) -> Int {
  decision = decisions.first() else return worlds.sum(world => world.weight * world.payoff)
  known = @known_at(decision)
  var total = 0
  for facts, alike in worlds.group_by(world => pick(world.states, known)) {
    branches = alike.group_by(world => world.states[decision])
    worths = List.filled_by(
      @variables[decision].size,
      option => @roll_back(branches[option], decisions[1..], edit forks),
    )
    total += worths.max() else panic("no options")
    forks.push(Fork { decision, facts, worths })
  }

  total
}

// The most that any plan earns, found by trying them all, or none if there are too many. A plan has
// one option for each decision and each thing that can be known there, so nothing is rolled back.
pub fn Model.best_plan_payoff(self, most_plans: Int) -> Fraction? {
  var numbers = Map<(Int, List<Int>), Int>(), options = List<Int>(), plans = 1
  var routes = List<Route>()
  for world in @worlds() {
    var choices = List<(Int, Int)>()
    for decision in @decisions() {
      situation = (decision, pick(world.states, @known_at(decision)))
      if not numbers.has(situation) {
        numbers[situation] = options.size
        options.push(@variables[decision].size)
        plans *= @variables[decision].size
        if plans > most_plans { return none }
      }

      choices.push((numbers[situation], world.states[decision]))
    }

    routes.push(Route { choices, earns: world.weight * world.payoff })
  }

  earnings = List.filled_by(plans, number => earned_by(nth_plan(number, options), routes))
  @expectation(earnings.max() else panic("no plans"))
}

// The option that has to be taken in each of some situations, for a world to come about.
data Route { choices: List<(Int, Int)>, earns: Int }

fn nth_plan(number: Int, options: [Int]) -> List<Int> {
  var plan = List<Int>(), rest = number
  for count in options {
    plan.push(rest % count)
    rest /= count
  }

  plan
}

fn earned_by(plan: [Int], routes: [Route]) -> Int {
  routes.sum(route => {
    if route.choices.all(((situation, option)) => plan[situation] == option) {
      route.earns
    } else {
      0
    }
  })
}
