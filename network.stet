// A network as its user declares it. Each call checks its arguments before it changes anything.

part proofs/network

import ./axis { Axis, States, are_distinct, cell_of, cell_splits }
import ./factor { Factor }
import ./fraction { Fraction, values_of }
import ./full_tree { Diagram, offering_does_no_harm }
import ./offer { Offer, not_bought }
import ./problem { Problem }
import ./rows {
  Row, Variable, are_named, are_probabilities, arrange, axes_of, check_probabilities, first_repeat,
  have_no_repeat, holds_row, is_table,
}
import ./timeline { KnownTooEarly, Timeline }

pub type Network {
  internal readonly variables: List<Variable>,
  internal readonly timeline: Timeline,
  // Each chance variable's table, by the variable's number.
  internal readonly probabilities: Map<Size, Factor>,
  internal readonly payoffs: Map<Text, Factor>,
  // Each offer, by the number of the variable that holds its result.
  internal readonly offers: Map<Size, Offer>,
  numbers: Map<Text, Size>,
}
  claim @timeline.size() == @variables.size
  claim every at, variable in @variables {
    variable.axis.variable == at and @numbers.get(variable.name) == variable.axis.variable
  }
  claim every name, at in @numbers { at < @variables.size and @variables[at].name == name }
  claim every at in 0..@variables.size {
    @probabilities.has(at) == not (@timeline.is_decision(at) or @timeline.is_offer(at))
      and @offers.has(at) == @timeline.is_offer(at)
  }
  claim every at, table in @probabilities {
    is_table_of(table, @variables, @timeline.causes(at), at) and is_distribution(table)
  }
  claim every _, payoff in @payoffs {
    every axis in payoff.axes {
      is_declared(@variables, axis) and not @offers.has(axis.variable)
    }
  }
  claim every at, offer in @offers {
    offer.axis.variable == at
      and is_declared(@variables, offer.axis)
      and is_declared(@variables, offer.chance)
      and @timeline.causes(at) == [offer.chance.variable]
  }

internal spec fn is_declared(variables: [Variable], axis: Axis) -> Bool {
  axis.variable < variables.size and variables[axis.variable].axis == axis
}

// Whether a table is over a chance variable's causes, and then the variable itself.
internal spec fn is_table_of(
  table: Factor,
  variables: [Variable],
  causes: [Size],
  chance: Int,
) -> Bool {
  table.axes.size == causes.size + 1
    and (every axis in table.axes { is_declared(variables, axis) })
    and (every at, cause in causes { table.axes[at].variable == cause })
    and table.axes[causes.size].variable == chance
}

// Whether the numbers along a table's last axis are never negative, and always add up to 1.
internal spec fn is_distribution(table: Factor) -> Bool {
  opaque

  last = table.axes.last() else return false
  every states: States { are_probabilities(table.along(last, states)) }
}

// Claims find a variable by searching for its name, and not by the index that the code uses.
internal spec fn Network.number_of(self, name: Str) -> Size? {
  @variables.find_where(variable => variable.name == name)
}

internal spec fn Network.payoff_tables(self) -> [Factor] {
  @payoffs.entry_list().map(entry => entry.value)
}

// Whether these are the names of different variables, and none is an offer.
spec fn Network.can_be_given(self, names: [Text]) -> Bool {
  have_no_repeat(names)
    and every name in names { @number_of(name) is some(at) and not @timeline.is_offer(at) }
}

internal spec fn Network.named(self, names: [Text]) -> [Variable] {
  opaque

  require every name in names { @number_of(name) is not none }
  claim result.size == names.size
  claim every at, name in names {
    @number_of(name) is some(number) and result[at] == @variables[number]
  }

  names.map(name => @variables[@number_of(name) else never])
}

spec fn Network.can_add(self, name: Str, states: [Text]) -> Bool {
  @number_of(name) is none and states.size > 0 and have_no_repeat(states)
}

// Whether this is another network with one more decision or chance variable.
spec fn Network.adds_to(self, earlier: Network, name: Str, states: [Text]) -> Bool {
  @has_one_more(earlier, name, states)
    and @timeline.follows(earlier.timeline)
    and identical(@offers, earlier.offers)
}

// Whether this has another network's variables and payoffs, and then one more variable.
spec fn Network.has_one_more(self, earlier: Network, name: Str, states: [Text]) -> Bool {
  added = earlier.variables.size
  @variables.size == added + 1
    and @variables[..added] == earlier.variables
    and @variables[added].name == name
    and @variables[added].states == states
    and identical(@payoffs, earlier.payoffs)
    and every at in 0..added { @probabilities.get(at) == earlier.probabilities.get(at) }
}

pub fn Network.new() -> Network {
  claim result.variables.size == 0 and result.payoffs.size == 0 and result.offers.size == 0

  Network {
    variables: [],
    timeline: Timeline.new(),
    probabilities: Map(),
    payoffs: Map(),
    offers: Map(),
    numbers: Map(),
  }
}

// Decisions are made in the order that they're added.
pub fn Network.add_decision(edit self, name: Str, options: [Text]) fails Problem {
  claim succeeds == (old self).can_add(name, options)
  claim if succeeds {
    @adds_to(old self, name, options) and @timeline.is_decision(old @variables.size)
  }

  claim if fails { identical(self, old self) }

  variable = @next_variable(name, options)
  @timeline.add_decision()
  @numbers[name] = variable.axis.variable
  @variables.push(variable)
}

// Adds an uncertain event. It needs one row for each combination of the states of the `given`
// variables, with a probability for each outcome. Nobody sees it unless it's passed to `observe`.
pub fn Network.add_chance(edit self, name: Str, outcomes: [Text], given: [Text], rows: [Row])
    fails Problem {
  spec before = old self
  spec added = old @variables.size

  claim succeeds
    == (before.can_add(name, outcomes)
      and before.can_be_given(given)
      and is_chance_table(before.named(given), rows, outcomes.size))
  claim if succeeds {
    @adds_to(before, name, outcomes)
      and @timeline.first_seen_at(added) is none
      and @probabilities.get(added) is some(table)
      and has_probabilities(table, before.named(given), @variables[added].axis, rows)
  }

  claim if fails { identical(self, before) }

  variable = @next_variable(name, outcomes)
  causes = @find_given(name, given)
  table = chance_table(variable, causes, rows)
  @timeline.add_chance(causes.map(cause => cause.axis.variable))
  @probabilities[variable.axis.variable] = table
  @numbers[name] = variable.axis.variable
  @variables.push(variable)
}

// Replaces a chance variable's table, as if `add_chance` had been given this one. The `given`
// variables may be any that were added before it. It's refused if a decision would then influence
// something that's observed or offered before that decision.
pub fn Network.revise_chance(edit self, name: Str, given: [Text], rows: [Row]) fails Problem {
  spec before = old self

  claim succeeds == before.can_revise(name, given, rows)
  claim if succeeds { @revises(before, name, given, rows) }
  claim if fails { identical(self, before) }

  number = @find(name)
  if not @probabilities.has(number) { fail :not_a_chance_variable(name) }
  causes = @find_given(name, given)
  if causes.first_where(cause => cause.axis.variable >= number) is some(late) {
    fail :not_added_before(name, late.name)
  }

  table = chance_table(@variables[number], causes, rows)
  @timeline.revise(number, causes.map(cause => cause.axis.variable)) catch KnownTooEarly(early) {
    known = early.variable
    seen = if @timeline.is_offer(known) { @offers[known].chance.variable } else { known }
    fail :influenced(@variables[seen].name, @variables[early.by].name)
  }

  @probabilities[number] = table
}

spec fn Network.can_revise(self, name: Str, given: [Text], rows: [Row]) -> Bool {
  chance = @number_of(name) else return false
  not @timeline.is_decision(chance)
    and not @timeline.is_offer(chance)
    and @can_be_given(given)
    and (every cause in @named(given) { cause.axis.variable < chance })
    and is_chance_table(@named(given), rows, @variables[chance].states.size)
    and not @timeline.would_know_too_early(chance, numbers_of(@named(given)))
}

// Whether this is another network with a new table for one variable, and no other change.
spec fn Network.revises(self, earlier: Network, name: Str, given: [Text], rows: [Row]) -> Bool {
  chance = earlier.number_of(name) else return false
  table = @probabilities.get(chance) else return false
  earlier.can_be_given(given)
    and has_probabilities(table, earlier.named(given), earlier.variables[chance].axis, rows)
    and @timeline.revises(earlier.timeline, chance, numbers_of(earlier.named(given)))
    and @variables == earlier.variables
    and identical(@payoffs, earlier.payoffs)
    and identical(@offers, earlier.offers)
    and every other: Size {
      other == chance or @probabilities.get(other) == earlier.probabilities.get(other)
    }
}

spec fn numbers_of(variables: [Variable]) -> [Size] { variables.map(each => each.axis.variable) }

spec fn is_chance_table(given: [Variable], rows: [Row], outcomes: Int) -> Bool {
  opaque

  is_table(given, rows, outcomes)
    and every row in rows { are_probabilities(values_of(row.numbers)) }
}

// Whether a table has each row's numbers, at the states that the row names.
spec fn has_probabilities(table: Factor, given: [Variable], chance: Axis, rows: [Row]) -> Bool {
  table.axes == axes_of(given) + [chance] and every states: States {
    every row in rows {
      if are_named(given, states, row.when) {
        table.along(chance, states) == values_of(row.numbers)
      }
    }
  }
}

fn chance_table(chance: Variable, given: [Variable], rows: [Row]) -> Factor fails Problem {
  proved require are_distinct(axes_of(given)) and not axes_of(given).has(chance.axis)
  claim succeeds == is_chance_table(given, rows, chance.states.size)
  claim if succeeds {
    has_probabilities(result, given, chance.axis, rows) and is_distribution(result)
  }

  values = arrange(chance.name, given, rows, chance.states.size)
  for row in rows { check_probabilities(chance.name, row) }

  axes = given.map(cause => cause.axis) + [chance.axis]
  proof cell_splits(axes, given.size, States.first())
  table = Factor(axes, values)
  proof rows_are_runs(table, given, chance.axis, rows)
  table
}

// Adds a payoff, with one row of one number for each combination of the states of the `given`
// variables. A network's payoffs are added up, and a cost is a negative payoff.
pub fn Network.add_payoff(edit self, name: Str, given: [Text], rows: [Row]) fails Problem {
  spec before = old self

  claim succeeds
    == (not before.payoffs.has(name)
      and before.can_be_given(given)
      and is_table(before.named(given), rows, 1))
  claim if succeeds {
    @payoffs.get(name) is some(table)
      and has_amounts(table, before.named(given), rows)
      and @payoff_tables() == before.payoff_tables() + [table]
  }

  claim every other: Text {
    other == name or @payoffs.get(other) == before.payoffs.get(other)
  }

  claim @variables == before.variables and @timeline == before.timeline
  claim identical(@probabilities, before.probabilities) and identical(@offers, before.offers)
  claim if fails { identical(self, before) }

  if @payoffs.has(name) { fail :name_taken(name) }
  causes = @find_given(name, given)
  values = arrange(name, causes, rows, 1)
  @payoffs[name] = Factor(causes.map(cause => cause.axis), values)
}

// Whether a table has each row's one number, at the states that the row names.
spec fn has_amounts(table: Factor, given: [Variable], rows: [Row]) -> Bool {
  table.axes == axes_of(given) and every states: States {
    every row in rows {
      if are_named(given, states, row.when) { [table.at(states)] == values_of(row.numbers) }
    }
  }
}

// Whether the names are of a chance variable and a decision, and neither that decision nor a later
// one influences the variable.
internal spec fn Network.allows(self, chance: Str, before: Str) -> Bool {
  variable = @number_of(chance) else return false
  decision = @number_of(before) else return false
  not @timeline.is_decision(variable)
    and not @timeline.is_offer(variable)
    and @timeline.is_decision(decision)
    and not @timeline.is_unsettled(variable, decision)
}

// Whether a timeline is this network's with one more observation.
internal spec fn Network.observes_in(self, informed: Timeline, chance: Str, before: Str) -> Bool {
  variable = @number_of(chance) else return false
  decision = @number_of(before) else return false
  informed.is_informed(@timeline, variable, decision)
}

// Makes a chance variable known at a decision, and at every later one. It's refused if that
// decision or a later one influences the variable.
pub fn Network.observe(edit self, chance: Str, before: Str) fails Problem {
  claim succeeds == (old self).allows(chance, before)
  claim if succeeds { (old self).observes_in(@timeline, chance, before) }
  claim @variables == old @variables and identical(@offers, old @offers)
  claim identical(@probabilities, old @probabilities) and identical(@payoffs, old @payoffs)
  claim if fails { identical(self, old self) }

  (variable, decision) = @find_observation(chance, before)
  @timeline.observe(variable, decision)
}

// Offers a chance variable's outcome just before a decision, at a price such as "2.5". It comes up
// after that decision's free observations and earlier offers, and is refused if `observe` would be.
pub fn Network.add_offer(edit self, name: Str, chance: Str, before: Str, price: Str) fails Problem {
  claim succeeds == ((old self).can_offer(name, chance, before) and is_price(Fraction.parse(price)))
  claim if succeeds {
    Fraction.parse(price) is some(amount) and @adds_offer_to(old self, name, chance, before, amount)
  }

  // An offer can be turned down, so it never lowers the payoff.
  claim not Diagram.of(self).best_payoff().is_below(Diagram.of(old self).best_payoff())

  claim if fails { identical(self, old self) }

  (number, decision) = @find_observation(chance, before)
  amount = Fraction.parse(price) else fail :not_a_number(price)
  if amount.is_negative() { fail :negative_price(name) }
  offered = @variables[number]
  if offered.states.has(not_bought) { fail :reserved_outcome(chance, not_bought) }
  variable = @next_variable(name, copy offered.states + [not_bought])

  @offers[variable.axis.variable] = Offer(offered.axis, variable.axis, amount)
  @timeline.add_offer(number, decision)
  @numbers[name] = variable.axis.variable
  @variables.push(variable)
  proof offering_does_no_harm(
    old self,
    self,
    name,
    chance,
    before,
    @offers[old @variables.size].price,
  )
}

spec fn Network.can_offer(self, name: Str, chance: Str, before: Str) -> Bool {
  number = @number_of(chance) else return false
  @allows(chance, before)
    and @number_of(name) is none
    and not @variables[number].states.has(not_bought)
}

spec fn is_price(number: Fraction?) -> Bool { number is some(price) and price.top() >= 0 }

// Whether this is another network with one more offer, and no other change.
internal spec fn Network.adds_offer_to(
  self,
  earlier: Network,
  name: Str,
  chance: Str,
  before: Str,
  price: Fraction,
) -> Bool {
  number = earlier.number_of(chance) else return false
  offered = earlier.variables[number]
  decision = earlier.number_of(before) else return false
  offer = @offers.get(earlier.variables.size) else return false
  @has_one_more(earlier, name, offered.states + [not_bought])
    and @timeline.adds_offer_to(earlier.timeline, number, decision)
    and offer.chance == offered.axis
    and offer.price == price
    and @costs() == earlier.costs() + [offer.cost]
    and every at in 0..earlier.variables.size { @offers.get(at) == earlier.offers.get(at) }
}

// The payoffs that charge for the offers.
internal spec fn Network.costs(self) -> [Factor] {
  @offers.entry_list().map(entry => entry.value.cost)
}

// Returns the numbers of the chance variable and the decision, if the observation is allowed.
internal fn Network.find_observation(self, chance: Str, before: Str) -> (Size, Size) fails Problem {
  claim succeeds == @allows(chance, before)
  claim if succeeds {
    @number_of(chance) == result.0 and @number_of(before) == result.1
  }

  claim never fails :too_large(_)

  variable = @find(chance)
  decision = @find(before)
  if not @probabilities.has(variable) { fail :not_a_chance_variable(chance) }
  if not @timeline.is_decision(decision) { fail :not_a_decision(before) }
  if @timeline.obstacle(variable, decision) is some(by) {
    fail :influenced(chance, @variables[by].name)
  }

  (variable, decision)
}

fn Network.find(self, name: Str) -> Size fails Problem {
  claim succeeds == (@number_of(name) is not none)
  claim if succeeds { @number_of(name) == result }

  @numbers.get(name) else fail :unknown_variable(name)
}

fn Network.find_given(self, table: Str, names: [Text]) -> List<Variable> fails Problem {
  claim succeeds == @can_be_given(names)
  claim if succeeds { result == @named(names) and are_distinct(axes_of(result)) }
  claim if succeeds {
    every variable in result {
      is_declared(@variables, variable.axis) and not @timeline.is_offer(variable.axis.variable)
    }
  }

  if first_repeat(names) is some(name) { fail :repeated_given(table, name) }
  names.map(name => {
    number = @find(name)
    if @timeline.is_offer(number) { fail Problem.given_an_offer(table, name) }
    @variables[number]
  })
}

fn Network.next_variable(self, name: Str, states: [Text]) -> Variable fails Problem {
  claim succeeds == @can_add(name, states)
  claim if succeeds {
    result.name == name and result.states == states and result.axis.variable == @variables.size
  }

  if @numbers.has(name) { fail :name_taken(name) }
  Variable(name, @variables.size, states)
}
