part of pool

proof fn stand_ins_combine_alike(tables: [Factor], originals: [Factor]) {
  require stand_for(tables, originals)
  claim every states: States {
    every operation: Operation {
      combined_at(operation, tables, states) == combined_at(operation, originals, states)
    }
  }

  if tables.size > 0 {
    stand_ins_combine_alike(tables[..tables.size - 1], originals[..tables.size - 1])
  }
}
