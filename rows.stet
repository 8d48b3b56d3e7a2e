// Checks the tables that a user writes, and puts their numbers in reading order.

part proofs/rows

import ./axis {
  Axis, States, advance, are_distinct, cell_count, cell_of, is_combination, rank, rank_at_the_ends,
  rank_decides_states,
}
import ./fraction { Fraction, equal_exactly_when_values_are, values_of }
import ./problem { Problem }
import ./ratio { Ratio }

// `when` has one state of each variable that the table is given, in the same order. `numbers` has
// one probability for each outcome, or one payoff.
pub data Row { when: List<Text>, numbers: List<Fraction> }

// Makes a row from written numbers, as in `Row(["wet"], ["0.25", "3/4"])`.
pub fn Row.new(when: [Text], numbers: [Text]) -> Row fails Problem {
  claim if succeeds {
    result.when == when
      and result.numbers.size == numbers.size
      and every at, text in numbers { Fraction.parse(text) == result.numbers[at] }
  }

  Row {
    when,
    numbers: numbers.map(text => Fraction.parse(text) else fail Problem.not_a_number(text)),
  }
}

// A variable, with the names of its options or outcomes.
internal type Variable {
  internal readonly name: Text,
  internal readonly axis: Axis,
  internal readonly states: List<Text>,
}
  claim @states.size == @axis.size and have_no_repeat(@states)

internal fn Variable.new(name: Str, number: Size, states: [Text]) -> Variable fails Problem {
  claim succeeds == (states.size > 0 and have_no_repeat(states))
  claim if succeeds {
    result.name == name and result.axis.variable == number and result.states == states
  }

  if states.is_empty() { fail :no_states(name) }
  if first_repeat(states) is some(state) { fail :repeated_state(name, state) }
  Variable { name, axis: Axis { variable: number, size: states.size }, states }
}

internal spec fn have_no_repeat(names: [Text]) -> Bool {
  every j in 0..names.size {
    every i in 0..j { names[i] != names[j] }
  }
}

internal fn first_repeat(names: [Text]) -> Text? {
  claim (result is none) == have_no_repeat(names)

  var seen = Set<Text>()
  for at, name in names {
    invariant every other: Text { seen.has(other) == names[..at].has(other) }

    if seen.has(name) { return name }
    seen.add(name)
  }

  none
}

internal spec fn axes_of(variables: [Variable]) -> [Axis] { variables.map(each => each.axis) }

// Whether these are the names of the states that some variables are in.
internal spec fn are_named(variables: [Variable], states: States, names: [Text]) -> Bool {
  names.size == variables.size and every at in 0..names.size {
    names[at] == variables[at].states[states.of(variables[at].axis)]
  }
}

// Whether there's just one row for each combination of states, and each has `width` numbers.
internal spec fn is_table(given: [Variable], rows: [Row], width: Int) -> Bool {
  are_good_rows(given, rows, width) and every states: States {
    any row in rows { are_named(given, states, row.when) }
  }
}

spec fn are_good_rows(given: [Variable], rows: [Row], width: Int) -> Bool {
  (every row in rows { names_states(given, row.when) and row.numbers.size == width })
    and (every j in 0..rows.size {
      every i in 0..j { rows[i].when != rows[j].when }
    })
}

spec fn names_states(given: [Variable], names: [Text]) -> Bool {
  names.size == given.size and every at in 0..names.size { given[at].states.has(names[at]) }
}

// Whether a list has a row's numbers at the place for some states.
internal spec fn holds_row(numbers: [Fraction], row: Row, cell: Int) -> Bool {
  width = row.numbers.size
  0 <= cell * width
    and cell * width + width <= numbers.size
    and numbers[cell * width..cell * width + width] == row.numbers
}

// Lists the rows' numbers in reading order. Each row has to have `width` of them.
internal fn arrange(table: Str, given: [Variable], rows: [Row], width: Size) -> List<Fraction>
    fails Problem {
  proved require are_distinct(axes_of(given))
  claim succeeds == is_table(given, rows, width)
  claim if succeeds { result.size == cell_count(axes_of(given)) * width }
  claim if succeeds {
    every states: States {
      every row in rows {
        if are_named(given, states, row.when) {
          holds_row(result, row, cell_of(axes_of(given), states))
        }
      }
    }
  }

  row_for = index_rows(table, given, rows, width)
  axes = given.map(variable => variable.axis)
  var states = List.filled(given.size, 0), numbers = List<Fraction>()
  proof rank_at_the_ends(axes, states)
  loop {
    invariant is_combination(axes, states) and numbers.size == rank(axes, states) * width
    invariant is_filled(numbers, given, rows, rank(axes, states))

    proof gaps_are_found(row_for, given, rows, states)
    at = row_for.get(states) else fail :missing_row(table, state_names(given, states))
    proof fills_one_more(numbers, given, rows, states, at)
    numbers.extend(rows[at].numbers)
    if not advance(edit states, axes) { return numbers }
  }
}

// Finds each row by the states that it's for.
fn index_rows(table: Str, given: [Variable], rows: [Row], width: Size) -> Map<List<Int>, Size>
    fails Problem {
  claim succeeds == are_good_rows(given, rows, width)
  claim if succeeds { is_index(result, given, rows) }

  indexes = given.map(variable => variable.states_by_name())
  var row_for = Map<List<Int>, Size>()
  for at, row in rows {
    invariant is_index(row_for, given, rows[..at]) and are_good_rows(given, rows[..at], width)

    states = find_states(indexes, row.when) else fail :unknown_row(table, row.when)
    spec before = row_for
    proof repeats_are_found(row_for, given, rows[..at], states, row.when)
    if row_for.has(states) { fail :repeated_row(table, row.when) }
    if row.numbers.size != width { fail :wrong_row_size(table, row.when, width) }
    row_for[states] = at
    proof indexes_one_more(before, row_for, given, rows[..at + 1], states)
  }

  row_for
}

fn Variable.states_by_name(self) -> Map<Text, Int> {
  claim is_numbering(result, @states)

  var numbers = Map<Text, Int>()
  for at, state in @states { numbers[state] = at }

  numbers
}

fn find_states(indexes: [Map<Text, Int>], names: [Text]) -> List<Int>? {
  claim (result is not none)
    == (names.size == indexes.size and every at, name in names { indexes[at].has(name) })
  claim if result is some(states) {
    states.size == names.size and every at, name in names { indexes[at].get(name) == states[at] }
  }

  if names.size != indexes.size { return none }
  var states = List<Int>()
  for at, name in names { states.push(try indexes[at].get(name)) }
  states
}

internal fn state_names(variables: [Variable], states: [Int]) -> List<Text> {
  proved require is_combination(axes_of(variables), states)
  claim result.size == variables.size
  claim every at in 0..variables.size { result[at] == variables[at].states[states[at]] }

  List.filled_by(variables.size, at => variables[at].states[states[at]])
}

internal spec fn are_probabilities(numbers: [Ratio]) -> Bool {
  (every number in numbers { number.top >= 0 }) and Ratio.sum(numbers) == Ratio.one()
}

internal fn check_probabilities(table: Str, row: Row) fails Problem {
  claim succeeds == are_probabilities(values_of(row.numbers))

  if row.numbers.any(number => number.is_negative()) { fail :negative_probability(table, row.when) }
  total = Fraction.sum(row.numbers)
  one = Fraction.whole(1)
  proof equal_exactly_when_values_are(total, one)
  if total != one { fail :wrong_total(table, row.when, total) }
}
