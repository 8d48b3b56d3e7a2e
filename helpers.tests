// What the tests of the modules in this folder share.

import ./axis { Axis, are_distinct, cell_count }
import ./factor { Factor }
import ./fraction { Fraction }

internal fn factor(axes: [Axis], values: [Int]) -> Factor {
  proved require are_distinct(axes) and values.size == cell_count(axes)

  Factor(axes, values.map(value => Fraction.whole(value)))
}
