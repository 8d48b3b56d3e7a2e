const season = Axis { variable: 0, size: 4 }
const monday = Axis { variable: 1, size: 2 }
const tuesday = Axis { variable: 2, size: 2 }
const wednesday = Axis { variable: 3, size: 2 }
const umbrella = Axis { variable: 4, size: 3 }

// Each day's weather follows from the season and the day before.
fn week(max_cells: Size) -> Sweep {
  weights: List<List<Axis>> = [
    [season],
    [season, monday],
    [season, monday, tuesday],
    [season, tuesday, wednesday],
  ]
  Sweep(
    :as_added,
    [monday, tuesday, season, wednesday],
    weights,
    [[wednesday, umbrella]],
    max_cells,
  )
}

test "an estimate counts each axis once, and the variable's own even if no weight mentions it" {
  estimate = Estimate(monday, Set.of([season, monday]))
  expect estimate.joint_cells == 8.0 and estimate.payoff_cells([season, monday, umbrella]) == 24.0
  expect Estimate(monday, Set()).joint_cells == 2.0
}

test "in a sweep, a variable waits for the last table that mentions it" {
  expect week(max_cells: 100).order == [monday, tuesday, season, wednesday]
  expect Sweep(:as_added, [season, monday], [[season, tuesday], [monday]], [], 100).order
    == [monday, season]
}

test "a sweep costs the cells of all its tables" {
  // The weights take 16, 16, 8 and 2 cells, and then the payoff takes 6.
  var sweep = week(max_cells: 16)
  expect not sweep.costs_less_than(10.0)
  expect not sweep.costs_less_than(48.0)
  expect sweep.costs_less_than(49.0)
}

test "a sweep that needs too large a table is never the cheaper way" {
  var sweep = week(max_cells: 15)
  expect not sweep.costs_less_than(F64.infinity())
}

test "a variable that's added late and bears on every day doesn't keep them all waiting" {
  days = List.filled_by(10, day => Axis { variable: day, size: 2 })
  late = Axis { variable: days.size, size: 2 }
  weights = List.filled_by(days.size - 1, day => copy days[day..day + 2])
  payoffs = days.map(day => copy [day, late][..])
  expect Sweep(:forward, days, weights, payoffs, 8).order == days
  expect Sweep(:backward, [late] + days.reversed(), weights, payoffs, 8).order
    == days[2..].reversed() + [late, days[1], days[0]]
}

test "the first route is kept unless another saves more than its head start" {
  // Taking `big` first costs twice its size, and taking `small` first costs three times.
  size = each(9_000, 11_000)
  (small, big) = (Axis { variable: 0, size: 2 }, Axis { variable: 1, size })
  var sweeps = Sweeps([small, big], [[small, big]], [], max_cells: 100_000)
  expect sweeps.cheaper_than(20.0) is none
  expect sweeps.cheaper_than(F64.infinity())
    == if size < 10_000 { [small, big] } else { [big, small] }
}
