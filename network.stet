// A network as its user declares it. Each call checks its arguments before it changes anything.

import ./factor { Factor }
import ./problem { Problem }
import ./rows { Row, Variable, arrange, check_probabilities, first_repeat }
import ./timeline { Influenced, Timeline }

pub type Network {
  internal readonly variables: List<Variable>,
  internal readonly timeline: Timeline,
  // Each chance variable's table, by the variable's number.
  internal readonly probabilities: Map<Size, Factor>,
  internal readonly payoffs: Map<Text, Factor>,
  numbers: Map<Text, Size>,
}

pub fn Network.new() -> Network {
  Network {
    variables: [],
    timeline: Timeline.new(),
    probabilities: Map(),
    payoffs: Map(),
    numbers: Map(),
  }
}

// Decisions are made in the order that they're added.
pub fn Network.add_decision(edit self, name: Str, options: [Text]) fails Problem {
  claim if fails { identical(self, old self) }

  variable = @next_variable(name, options)
  @timeline.add_decision()
  @register(variable)
}

// Adds an uncertain event. It needs one row for each combination of the states of the `given`
// variables, with a probability for each outcome. Nobody sees it unless it's passed to `observe`.
pub fn Network.add_chance(edit self, name: Str, outcomes: [Text], given: [Text], rows: [Row])
    fails Problem {
  claim if fails { identical(self, old self) }

  variable = @next_variable(name, outcomes)
  causes = @find_given(name, given)
  values = arrange(name, causes, rows, outcomes.size)
  for row in rows { check_probabilities(name, row) }

  axes = causes.map(cause => cause.axis) + [variable.axis]
  @probabilities[variable.axis.variable] = Factor(axes, values)

  // allow(slow-guard): a variable has few causes, and they're checked once.
  @timeline.add_chance(causes.map(cause => cause.axis.variable))
  @register(variable)
}

// Adds a payoff, with one row of one number for each combination of the states of the `given`
// variables. A network's payoffs are added up, and a cost is a negative payoff.
pub fn Network.add_payoff(edit self, name: Str, given: [Text], rows: [Row]) fails Problem {
  claim if fails { identical(self, old self) }

  if @payoffs.has(name) { fail :name_taken(name) }
  causes = @find_given(name, given)
  values = arrange(name, causes, rows, 1)
  @payoffs[name] = Factor(causes.map(cause => cause.axis), values)
}

// Makes a chance variable known at a decision, and at every later one. It's refused if that
// decision or a later one influences the variable.
pub fn Network.observe(edit self, chance: Str, before: Str) fails Problem {
  claim if fails { identical(self, old self) }

  @timeline = @timeline_observing(chance, before)
}

// The timeline that `observe` would leave.
internal fn Network.timeline_observing(self, chance: Str, before: Str) -> Timeline fails Problem {
  variable = @find(chance)
  decision = @find(before)
  if @timeline.is_decision(variable) { fail :not_a_chance_variable(chance) }
  if not @timeline.is_decision(decision) { fail :not_a_decision(before) }

  var timeline = copy @timeline
  timeline.observe(variable, decision) catch e { fail :influenced(chance, @variables[e.by].name) }
  timeline
}

fn Network.find(self, name: Str) -> Size fails Problem {
  @numbers.get(name) else fail :unknown_variable(name)
}

fn Network.find_given(self, table: Str, names: [Text]) -> List<Variable> fails Problem {
  if first_repeat(names) is some(name) { fail :repeated_given(table, name) }
  names.map(name => @variables[@find(name)])
}

fn Network.next_variable(self, name: Str, states: [Text]) -> Variable fails Problem {
  if @numbers.has(name) { fail :name_taken(name) }
  Variable(name, @variables.size, states)
}

fn Network.register(edit self, take variable: Variable) {
  @numbers[variable.name] = variable.axis.variable
  @variables.push(variable)
}
