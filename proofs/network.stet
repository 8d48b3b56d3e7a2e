part of network

proof fn rows_are_runs(table: Factor, given: [Variable], chance: Axis, rows: [Row]) {
  require table.axes == axes_of(given) + [chance], is_table(given, rows, chance.size)
  require every row in rows { are_probabilities(values_of(row.numbers)) }
  require every states: States {
    every row in rows {
      if are_named(given, states, row.when) {
        holds_row(table.values, row, cell_of(axes_of(given), states))
      }
    }
  }

  claim has_probabilities(table, given, chance, rows) and is_distribution(table)

  prove every states: States {
    every row in rows {
      if are_named(given, states, row.when) {
        table.along(chance, states) == values_of(row.numbers)
      }
    }
  } by {
    table.run_is_along_last_axis(states)
  }
}
