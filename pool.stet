// A collection of tables that can quickly find the ones that mention a variable.

part proofs/pool

import ./axis { Axis, States }
import ./factor { Factor, Operation, mentions }
import ./tree { are_weights, combined_at }

internal type Pool {
  factors: Map<Int, Factor> = Map(),
  ids_by_axis: Map<Axis, Set<Int>> = Map(),
  next_id: Int = 0,
}
  claim every id, factor in @factors { id < @next_id and is_indexed(@ids_by_axis, id, factor.axes) }

spec fn is_indexed(ids_by_axis: Map<Axis, Set<Int>>, id: Int, axes: [Axis]) -> Bool {
  every axis in axes { ids_by_axis.get(axis) is some(ids) and ids.has(id) }
}

internal spec fn Pool.tables(self) -> [Factor] { tables_in(@factors) }

spec fn tables_in(factors: Map<Int, Factor>) -> [Factor] {
  factors.entry_list().map(entry => entry.value)
}

// Whether some tables have the numbers of some others, one for one, and no more axes.
internal spec fn stand_for(tables: [Factor], originals: [Factor]) -> Bool {
  tables.size == originals.size and every at, table in tables {
    (every axis in table.axes { originals[at].axes.has(axis) })
      and every states: States { table.at(states) == originals[at].at(states) }
  }
}

internal fn Pool.new() -> Pool {
  claim result.tables().size == 0

  Pool {}
}

internal fn Pool.add_all(edit self, take factors: List<Factor>) {
  spec before = (old self).tables()

  claim every states: States {
    every operation: Operation {
      combined_at(operation, @tables(), states) == combined_at(operation, before + factors, states)
    }
  }

  claim every axis: Axis {
    if mentions(@tables(), axis) { mentions(before, axis) or mentions(factors, axis) }
  }

  claim if are_weights(before) and are_weights(factors) { are_weights(@tables()) }

  spec added = factors
  for at, factor in take factors {
    invariant stand_for(@tables(), before + added[..at])

    @add(factor)
  }

  proof stand_ins_combine_alike(@tables(), before + added)
}

// Trims the table first, since each needless axis would multiply the size of later tables.
fn Pool.add(edit self, take factor: Factor) {
  spec before = (old self).tables()

  claim before.is_prefix_of(@tables()) and stand_for(@tables()[before.size..], [factor])

  trimmed = factor.trimmed()
  for at, axis in trimmed.axes {
    invariant every id, other in @factors { is_indexed(@ids_by_axis, id, other.axes) }
    invariant is_indexed(@ids_by_axis, @next_id, trimmed.axes[..at])

    @ids_by_axis.get_or_insert(axis, Set()).add(@next_id)
  }

  @factors[@next_id] = trimmed
  @next_id += 1
}

// Removes and returns the tables that mention a variable.
internal fn Pool.extract(edit self, wanted: Axis) -> List<Factor> {
  claim is_permutation((old self).tables(), @tables() + result)
  claim not mentions(@tables(), wanted)

  ids = @ids_by_axis.swap_remove(wanted) else return []
  var extracted = List<Factor>()
  for id in ids {
    invariant is_permutation(tables_in(old @factors), tables_in(@factors) + extracted)
    invariant every other, factor in @factors {
      other < @next_id and every axis in factor.axes {
        if axis == wanted { _rest.has(other) } else { is_indexed(@ids_by_axis, other, [axis]) }
      }
    }

    factor = @factors.swap_remove(id) else panic("the index only has tables that are in the pool")
    for axis in factor.axes {
      invariant every other, kept in @factors {
        every each in kept.axes { each == wanted or is_indexed(@ids_by_axis, other, [each]) }
      }

      if edit @ids_by_axis.get(axis) is some(others) { _ = others.swap_remove(id) }
    }

    extracted.push(factor)
  }

  extracted
}

// Removes and returns the tables that mention any of these variables.
internal fn Pool.extract_all(edit self, wanted: [Axis]) -> List<Factor> {
  claim is_permutation((old self).tables(), @tables() + result)
  claim every axis in wanted { not mentions(@tables(), axis) }

  var extracted = List<Factor>()
  for axis in wanted { extracted.append(@extract(axis)) }

  extracted
}

internal fn Pool.each_mentioning(self, axis: Axis, visit: fn(Factor)) {
  ids = @ids_by_axis.get(axis) else return
  for id in ids { visit(@factors[id]) }
}

internal fn Pool.axis_lists(self) -> List<List<Axis>> { @factors.map((_, factor) => factor.axes) }

internal fn Pool.factors(self) -> List<Factor> {
  claim result == @tables()

  @factors.values()
}
