// A collection of tables that can quickly find the ones that mention a variable.

import ./factor { Factor }

internal type Pool {
  factors: Map<Int, Factor> = Map(),
  ids_by_variable: Map<Size, Set<Int>> = Map(),
  next_id: Int = 0,
}

internal fn Pool.new() -> Pool { Pool {} }

// Trims the table first, since each needless axis would multiply the size of later tables.
internal fn Pool.add(edit self, take factor: Factor) {
  trimmed = factor.trimmed()
  for axis in trimmed.axes {
    @ids_by_variable.get_or_insert(axis.variable, Set()).add(@next_id)
  }

  @factors[@next_id] = trimmed
  @next_id += 1
}

// Removes and returns the tables that mention a variable.
internal fn Pool.extract(edit self, variable: Size) -> List<Factor> {
  ids = @ids_by_variable.swap_remove(variable) else return []
  var extracted = List<Factor>()
  for id in ids {
    factor = @factors.swap_remove(id) else panic("the index only has tables that are in the pool")
    for axis in factor.axes {
      if edit @ids_by_variable.get(axis.variable) is some(others) { _ = others.swap_remove(id) }
    }

    extracted.push(factor)
  }

  extracted
}

internal fn Pool.each_mentioning(self, variable: Size, visit: fn(Factor)) {
  ids = @ids_by_variable.get(variable) else return
  for id in ids { visit(@factors[id]) }
}

internal fn Pool.factors(self) -> List<Factor> { @factors.values() }
