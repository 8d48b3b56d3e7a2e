test "combinations come in reading order" {
  axes = [Axis { variable: 0, size: 2 }, Axis { variable: 1, size: 3 }]
  var states = [0, 0], seen = "00"
  while advance(edit states, axes) { seen.add(" {states[0]}{states[1]}") }
  expect seen == "00 01 02 10 11 12"
}
