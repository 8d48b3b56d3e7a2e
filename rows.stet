// Checks the tables that a user writes, and puts their numbers in reading order.

import ./axis { Axis, advance }
import ./fraction { Fraction }
import ./problem { Problem }

// `when` has one state of each variable that the table is given, in the same order. `numbers` has
// one probability for each outcome, or one payoff.
pub data Row { when: List<Text>, numbers: List<Fraction> }

// Makes a row from written numbers, as in `Row(["wet"], ["0.25", "3/4"])`.
pub fn Row.new(when: [Text], numbers: [Text]) -> Row fails Problem {
  Row {
    when,
    numbers: numbers.map(text => Fraction.parse(text) else fail Problem.not_a_number(text)),
  }
}

// A variable, with the names of its options or outcomes.
internal data Variable { name: Text, axis: Axis, states: List<Text> }

// Lists the rows' numbers in reading order. Each row has to have `width` of them.
internal fn arrange(table: Str, given: [Variable], rows: [Row], width: Int) -> List<Fraction>
    fails Problem {
  indexes = given.map(
    variable => Map.of_pairs(List.filled_by(variable.states.size, at => (variable.states[at], at)))
  )
  var row_for = Map<List<Int>, Int>()
  for at, row in rows {
    states = find_states(indexes, row.when) else fail :unknown_row(table, row.when)
    if row_for.has(states) { fail :repeated_row(table, row.when) }
    if row.numbers.size != width { fail :wrong_row_size(table, row.when, width) }
    row_for[states] = at
  }

  axes = given.map(variable => variable.axis)
  var states = List.filled(given.size, 0), numbers = List<Fraction>()
  loop {
    at = row_for.get(states) else fail :missing_row(table, state_names(given, states))
    numbers.extend(rows[at].numbers)
    if not advance(edit states, axes) { return numbers }
  }
}

fn find_states(indexes: [Map<Text, Int>], names: [Text]) -> List<Int>? {
  if names.size != indexes.size { return none }
  var states = List<Int>()
  for at, name in names { states.push(try indexes[at].get(name)) }
  states
}

internal fn state_names(variables: [Variable], states: [Int]) -> List<Text> {
  List.filled_by(variables.size, at => variables[at].states[states[at]])
}

internal fn check_probabilities(table: Str, row: Row) fails Problem {
  if row.numbers.any(number => number.is_negative()) { fail :negative_probability(table, row.when) }
  total = Fraction.sum(row.numbers)
  if total != Fraction.whole(1) { fail :wrong_total(table, row.when, total) }
}
