const season = Axis { variable: 0, size: 4 }
const monday = Axis { variable: 1, size: 2 }
const tuesday = Axis { variable: 2, size: 2 }
const wednesday = Axis { variable: 3, size: 2 }
const umbrella = Axis { variable: 4, size: 3 }

// Each day's weather follows from the season and the day before.
fn week(max_cells: Size) -> Sweep {
  weights: List<List<Axis>> = [
    [season],
    [season, monday],
    [season, monday, tuesday],
    [season, tuesday, wednesday],
  ]
  Sweep([monday, tuesday, season, wednesday], weights, [[wednesday, umbrella]], max_cells)
}

test "a variable waits for the last table that mentions it" {
  expect week(max_cells: 100).order == [monday, tuesday, season, wednesday]
  expect Sweep([season, monday], [[season, tuesday], [monday]], [], 100).order == [monday, season]
}

test "a sweep costs the cells of all its tables" {
  // The weights take 16, 16, 8 and 2 cells, and then the payoff takes 6.
  var sweep = week(max_cells: 16)
  expect not sweep.costs_less_than(10.0)
  expect not sweep.costs_less_than(48.0)
  expect sweep.costs_less_than(49.0)
}

test "a sweep that needs too large a table is never the cheaper way" {
  var sweep = week(max_cells: 15)
  expect not sweep.costs_less_than(F64.infinity())
}
