import ./helpers { factor }

const coin = Axis { variable: 0, size: 2 }
const color = Axis { variable: 1, size: 3 }

test "spreading reorders axes and repeats values" {
  both = factor([coin, color], [1, 2, 3, 4, 5, 6])
  expect both.spread([color, coin]) == factor([color, coin], [1, 4, 2, 5, 3, 6])
  expect factor([coin], [7, 8]).spread([coin, color]) == factor([coin, color], [7, 7, 7, 8, 8, 8])
  expect Factor.constant(Fraction.whole(9)).spread([coin]) == factor([coin], [9, 9])
}

test "merging lines up cells by their states" {
  var both = factor([coin, color], [1, 2, 3, 4, 5, 6])
  both.merge(factor([color], [10, 20, 30]), :add)
  expect both == factor([coin, color], [11, 22, 33, 14, 25, 36])
}

test "an axis is dropped by adding along it or by fixing its state" {
  both = factor([coin, color], [1, 2, 3, 4, 5, 6])
  expect both.summed_with(factor([color], [1, 1, 1]), [coin]) == factor([coin], [6, 15])
  expect both.at_first_state(coin) == factor([color], [1, 2, 3])
  expect both.at_first_state(color) == factor([coin], [1, 4])
}

test "adding along a product lines up the other axes, whichever table has the zeros" {
  die = Axis { variable: 2, size: 2 }
  (a, b) = (factor([coin, color], [0, 2, 0, 1, 0, 3]), factor([die, color], [1, 2, 3, 40, 50, 60]))
  expect a.summed_with(b, [die, coin]) == factor([die, coin], [4, 10, 100, 220])
  expect b.summed_with(a, [coin, die]) == factor([coin, die], [4, 100, 10, 220])
}

test "a tie goes to the first option" {
  (best, options) = factor([coin, color], [-3, 5, 5, 4, 2, 4]).maximized()
  expect best == factor([coin], [5, 4]) and options == [1, 0]
}

test "trimming drops just the axes that make no difference" {
  expect factor([coin, color], [1, 2, 3, 1, 2, 3]).trimmed() == factor([color], [1, 2, 3])
  expect factor([coin, color], [1, 1, 1, 2, 2, 2]).trimmed() == factor([coin], [1, 2])
  expect factor([coin, color], [5, 5, 5, 5, 5, 5]).trimmed() == factor([], [5])
  expect factor([coin, color], [5, 5, 5, 5, 5, 6]).trimmed().axes == [coin, color]
}
