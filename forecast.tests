import ./helpers { factor }

fn rung(part: Size, day: Size) -> Axis { Axis { variable: 2 * day + part, size: 3 } }

// Some climbers start on the first of three rungs. Each day, each stays or goes up one.
fn climb(parts: Size, days: Size) -> Story {
  var tables = Map<Axis, List<Factor>>()
  for part in 0..parts {
    tables[rung(part, 0)] = [factor([rung(part, 0)], [1, 0, 0])]
    for day in 0..days {
      (today, tomorrow) = (rung(part, day), rung(part, day + 1))
      tables[tomorrow] = [factor([today, tomorrow], [1, 1, 0, 0, 1, 1, 0, 0, 2])]
    }
  }

  Story { tables, times: List.filled_by(2 * days + 2, variable => variable / 2) }
}

test "there's a junction wherever traces meet, and none for a lone question" {
  story = climb(parts: 1, days: 9)
  expect choose_junctions(story, [[rung(0, 9)], [rung(0, 2)], [rung(0, 5)], []], max_cells: 9)
    == [[rung(0, 2)], [rung(0, 5)]]
  expect choose_junctions(story, [[rung(0, 9)]], max_cells: 9).is_empty()
}

test "a trace stops at the first junction" {
  forecast =
    Forecast(climb(parts: 1, days: 9), [[rung(0, 7)], [rung(0, 9)]], :possibility, max_cells: 9)
  expect trace_back(forecast.story, [rung(0, 9)], forecast.junctions).involved
    == [rung(0, 7), rung(0, 8), rung(0, 9)]
}

test "a junction keeps what it rules out" {
  (first, second) = (rung(0, 1), rung(0, 2))
  possibilities = Possibilities(climb(parts: 1, days: 2), [[first], [second, first]], max_cells: 9)
  expect possibilities.of([first]) == [true, true, false]
  expect possibilities.of([second, first])
    == [true, false, false, true, true, false, false, true, false]
}

test "a junction waits until its table fits the limit" {
  questions: List<List<Axis>> = [[rung(0, 1), rung(1, 1)], [rung(0, 2), rung(1, 2)]]
  story = climb(parts: 2, days: 2)
  expect choose_junctions(story, questions, max_cells: 9) == [questions[0]]
  expect choose_junctions(story, questions, max_cells: 8) == [[rung(0, 0)]]
}

test "a junction that takes too large a table to reach is left out" {
  possibilities =
    Possibilities(climb(parts: 1, days: 2), [[rung(0, 1)], [rung(0, 2)]], max_cells: 3)
  expect possibilities.forecast.junctions.is_empty()
  expect possibilities.of([rung(0, 0)]) == [true, false, false]
}

test "a question goes back to the start if a junction would make it too large" {
  (first, second) = ([rung(0, 1), rung(1, 1)], [rung(0, 2), rung(1, 2)])
  story = climb(parts: 2, days: 2)
  possibilities = Possibilities(story, [first, second], max_cells: 9)
  expect weights_from(story, second, possibilities.forecast.junctions, max_cells: 9) fails TooLarge
  expect possibilities.of(second) == List.filled(9, true)
}

test "an average is the same from a junction as from the start, whichever fits" {
  (first, second) = ([rung(0, 1), rung(1, 1)], [rung(0, 3), rung(1, 3)])

  // Each is on the top rung half of the time.
  both_on_top = factor(second, [0, 0, 0, 0, 0, 0, 0, 0, 1])
  questions = [factor(first, List.filled(9, 1)), both_on_top]
  averages = Averages(climb(parts: 2, days: 3), questions, max_cells: each(9, 100))
  expect averages.forecast.junctions.keys() == [first]
  expect averages.of(both_on_top) == Fraction.ratio(1, 4)
}
