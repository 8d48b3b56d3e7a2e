part of timeline

// Once the nodes are revised, comparing each one's `settled_by` with when it's first known stands
// in for a search through the causes.
proof fn settled_by_shows_what_is_too_early(
  earlier: Timeline,
  chance: Int,
  causes: [Size],
  nodes: [Node],
) {
  require are_revised(nodes, earlier.nodes, chance, causes)
  require every variable in 0..nodes.size { is_linked(nodes, variable) }
  claim earlier.would_know_too_early(chance, causes) == any node in nodes {
    node.first_seen_at() is some(first) and node.settled_by is some(last) and last >= first
  }

  prove every variable in 0..nodes.size {
    every decision in 0..nodes.size {
      is_tracked(nodes, decision, variable)
        and leads_to(nodes, decision, variable)
          == would_lead_to(earlier.nodes, chance, causes, decision, variable)
    }
  } by {
    settled_by_is_the_last_influence(nodes, decision, variable)
    chains_are_as_foreseen(nodes, earlier.nodes, chance, causes, decision, variable)
  }

  prove every variable, node in nodes {
    if node.settled_by is some(last) {
      last <= variable and would_lead_to(earlier.nodes, chance, causes, last, variable)
    }
  }
}

proof fn chains_are_as_foreseen(
  nodes: [Node],
  earlier: [Node],
  chance: Int,
  causes: [Size],
  decision: Int,
  variable: Int,
) {
  require are_revised(nodes, earlier, chance, causes) and 0 <= variable < nodes.size
  claim leads_to(nodes, decision, variable)
    == would_lead_to(earlier, chance, causes, decision, variable)
  decreases variable

  prove every cause in nodes[variable].causes {
    if cause < variable {
      leads_to(nodes, decision, cause) == would_lead_to(earlier, chance, causes, decision, cause)
    }
  } by {
    chains_are_as_foreseen(nodes, earlier, chance, causes, decision, cause)
  }
}
