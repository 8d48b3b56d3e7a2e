part of rows

spec fn is_numbering(numbers: Map<Text, Int>, names: [Text]) -> Bool {
  (every name in names { numbers.has(name) })
    and every name, at in numbers { 0 <= at < names.size and names[at] == name }
}

// Whether some names are those of a list of states.
spec fn are_listed(given: [Variable], states: [Int], names: [Text]) -> Bool {
  states.size == given.size and names.size == given.size and every at in 0..given.size {
    0 <= states[at] < given[at].states.size and names[at] == given[at].states[states[at]]
  }
}

spec fn is_index(row_for: Map<List<Int>, Size>, given: [Variable], rows: [Row]) -> Bool {
  opaque

  row_for.size == rows.size and every at, entry in row_for.entry_list() {
    entry.value == at and are_listed(given, entry.key, rows[at].when)
  }
}

proof fn repeats_are_found(
  row_for: Map<List<Int>, Size>,
  given: [Variable],
  rows: [Row],
  states: List<Int>,
  names: [Text],
) {
  require is_index(row_for, given, rows), are_listed(given, states, names)
  claim row_for.has(states) == any row in rows { row.when == names }
}

proof fn indexes_one_more(
  before: Map<List<Int>, Size>,
  after: Map<List<Int>, Size>,
  given: [Variable],
  rows: [Row],
  states: List<Int>,
) {
  require rows.size > 0, is_index(before, given, rows[..rows.size - 1])
  require are_listed(given, states, rows[rows.size - 1].when)
  require after.size == before.size + 1, before.entry_list().is_prefix_of(after.entry_list())
  require after.entry_list()[before.size].key == states,
    after.entry_list()[before.size].value == rows.size - 1
  claim is_index(after, given, rows)
}

proof fn gaps_are_found(
  row_for: Map<List<Int>, Size>,
  given: [Variable],
  rows: [Row],
  listed: List<Int>,
) {
  spec axes = axes_of(given)

  require is_index(row_for, given, rows), are_distinct(axes), is_combination(axes, listed)

  claim if row_for.get(listed) is some(at) {
    at < rows.size and are_listed(given, listed, rows[at].when)
  } else {
    every row in rows { not are_named(given, States.from(axes, listed), row.when) }
  }

  unfold is_index(row_for, given, rows)
  prove every row in rows {
    if are_named(given, States.from(axes, listed), row.when) { row_for.has(listed) }
  }
}

// Whether the first `count` combinations of states have had their rows' numbers listed.
spec fn is_filled(numbers: [Fraction], given: [Variable], rows: [Row], count: Int) -> Bool {
  every states: States {
    if cell_of(axes_of(given), states) < count {
      any row in rows {
        are_named(given, states, row.when)
          and holds_row(numbers, row, cell_of(axes_of(given), states))
      }
    }
  }
}

proof fn fills_one_more(
  numbers: [Fraction],
  given: [Variable],
  rows: [Row],
  listed: [Int],
  at: Int,
) {
  spec axes = axes_of(given)

  require 0 <= at < rows.size, is_combination(axes, listed)
  require numbers.size == rank(axes, listed) * rows[at].numbers.size
  require are_listed(given, listed, rows[at].when)
  require is_filled(numbers, given, rows, rank(axes, listed))

  claim is_filled(numbers + rows[at].numbers, given, rows, rank(axes, listed) + 1)

  prove every states: States {
    if cell_of(axes, states) == rank(axes, listed) { are_named(given, states, rows[at].when) }
  } by {
    rank_decides_states(axes, listed, states)
  }
}
