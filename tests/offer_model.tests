// The plain model, with offers. It plays out each purchase and each skip as the planner would meet
// it, and charges the prices at the end.

import influence { Fraction, Network }
import random
import ./model { Model, Observation, Shape, World, name, pick, random_model, state_name }

// Prices are in sixths, since whole ones would seldom be worth paying.
pub data Offer { name: Text, chance: Int, before: Int, sixths: Int }
pub data Market { model: Model, offers: List<Offer> }

// A decision, or an offer that comes up before it.
pub data Turn { name: Text, decision: Int, options: List<Text>, offer: Offer? }

// A situation at a turn, with all that's known there, and a multiple of what each option earns.
pub data Fork { turn: Turn, facts: Map<Text, Text>, worths: List<Int> }

// Few variables are seen for free, so that there's something left to buy.
const shape = Shape {
  fewest: 5,
  most: 8,
  sizes: [1, 2, 2, 2, 2, 3, 3],
  decision_odds: 5,
  most_payoffs: 3,
  observation_odds: 6,
}

// Offers may be free, repeated, or for what's already known, and are added in any order.
pub fn random_market(seed: u64) -> Market {
  var model = random_model(seed, shape)
  allowed = model.requests().filter(request => model.allows(request))
  var rng = random.new(~seed), offers = List<Offer>()
  for at in 0..1 + rng.below(4) {
    request = rng.choice(allowed) else break
    sixths = [0, 0, 1, 1, 2, 3][rng.below(6)]
    offers.push(Offer { name: "o{at}", chance: request.chance, before: request.before, sixths })

    // This bet's stakes depend on what may have been seen by then, so a purchase can too.
    stakes = rng.choice(allowed.filter(each => each.before == request.before)) else request
    model.add_payoff(Set.of([request.before, request.chance, stakes.chance]).keys(), edit rng)
  }

  Market { model, offers }
}

// A process of one or two parts, which are seen each day. The day's decision is a bet on some luck
// that's for sale, and both may bear on the next day. So each purchase hangs on all the earlier
// ones.
pub fn random_daily_market(seed: u64) -> Market {
  var rng = random.new(seed), model = Model { variables: [], payoffs: [], observations: [] }
  var parts = List<Int>(), offers = List<Offer>()
  for _ in 0..1 + rng.below(2) { parts.push(model.add_chance([], edit rng)) }

  days = 6 - parts.size
  for day in 0..days {
    before = model.add_decision()
    luck = model.add_chance([], edit rng)
    for chance in parts { model.observations.push(Observation { chance, before }) }
    model.add_payoff([before, luck] + parts, edit rng)
    offers.push(Offer { name: "o{day}", chance: luck, before, sixths: 1 + rng.below(3) })
    if day == days - 1 { break }

    others = [before, luck] + parts
    for edit part in parts {
      part = model.add_chance(Set.of([part, others[rng.below(others.size)]]).keys(), edit rng)
    }
  }

  rng.shuffle(edit offers)
  Market { model, offers }
}

pub fn Market.network(self) -> Network {
  var network = @model.network()
  for offer in @offers {
    network.add_offer(offer.name, name(offer.chance), name(offer.before), "{offer.sixths}/6")
  }

  network
}

pub fn Market.turns(self) -> List<Turn> {
  var turns = List<Turn>()
  for decision in @model.decisions() {
    for offer in @offers.filter(each => each.before == decision) {
      turns.push(Turn { name: offer.name, decision, options: ["skip", "buy"], offer })
    }

    options = List.filled_by(@model.variables[decision].size, option => state_name(option))
    turns.push(Turn { name: name(decision), decision, options, offer: none })
  }

  turns
}

// The amount that a sum of weights times sixths stands for.
pub fn Market.expectation(self, total: Int) -> Fraction {
  @model.expectation(total).div(Fraction.whole(6)) else panic("6 isn't 0")
}

// What's known at a turn in a world, where `results` has those of the earlier offers.
pub fn Market.facts(self, turn: Turn, world: World, results: Map<Text, Text>) -> Map<Text, Text> {
  var facts = copy results
  for known in @model.known_at(turn.decision) {
    facts[name(known)] = state_name(world.states[known])
  }

  facts
}

pub fn Market.best_payoff(self) -> Fraction {
  var forks = List<Fork>()
  @expectation(@roll_back(@model.worlds(), @turns(), Past {}, edit forks))
}

// Every fork of the tree, including those that the best plan never reaches.
pub fn Market.forks(self) -> List<Fork> {
  var forks = List<Fork>()
  _ = @roll_back(@model.worlds(), @turns(), Past {}, edit forks)
  forks
}

// The results of the offers that have come up, and the sixths that were paid for them.
pub data Past { results: Map<Text, Text> = Map(), paid: Int = 0 }

pub fn Past.skipping(take self, offer: Offer) -> Past {
  @results[offer.name] = "not bought"
  self
}

pub fn Past.buying(take self, offer: Offer, outcome: Int) -> Past {
  @results[offer.name] = state_name(outcome)
  @paid += offer.sixths
  self
}

pub fn Past.earnings(self, world: World) -> Int { world.weight * (6 * world.payoff - @paid) }

fn Market.roll_back(
  self,
  worlds: [World],
  turns: [Turn],
  past: Past,
  edit forks: List<Fork>,
) -> Int {
  turn = turns.first() else return worlds.sum(world => past.earnings(world))
  known = @model.known_at(turn.decision)
  var total = 0
  for _, alike in worlds.group_by(world => pick(world.states, known)) {
    var worths = List<Int>()
    if turn.offer is some(offer) {
      worths = [@roll_back(alike, turns[1..], past.skipping(offer), edit forks), 0]
      for outcome, seen in alike.group_by(world => world.states[offer.chance]) {
        worths[1] += @roll_back(seen, turns[1..], past.buying(offer, outcome), edit forks)
      }
    } else {
      branches = alike.group_by(world => world.states[turn.decision])
      for option in 0..turn.options.size {
        worths.push(@roll_back(branches[option], turns[1..], past, edit forks))
      }
    }

    total += worths.max() else panic("no options")
    forks.push(Fork { turn, facts: @facts(turn, alike[0], past.results), worths })
  }

  total
}
