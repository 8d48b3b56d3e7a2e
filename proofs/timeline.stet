part of timeline

// Once the nodes are revised, comparing each one's `settled_by` with when it's first known stands
// in for a search through the causes.
proof fn settled_by_shows_what_is_too_early(
  earlier: Timeline,
  chance: Int,
  causes: [Size],
  nodes: [Node],
) {
  require are_revised(nodes, earlier.nodes, chance, causes)
  require every variable in 0..nodes.size { is_linked(nodes, variable) }
  claim earlier.would_know_too_early(chance, causes) == any node in nodes {
    node.first_seen_at() is some(first) and node.settled_by is some(last) and last >= first
  }

  prove every variable in 0..nodes.size {
    every decision in 0..nodes.size {
      is_tracked(nodes, decision, variable)
        and leads_to(nodes, decision, variable)
          == would_lead_to(earlier.nodes, chance, causes, decision, variable)
    }
  } by {
    settled_by_is_the_last_influence(nodes, decision, variable)
    chains_are_as_foreseen(nodes, earlier.nodes, chance, causes, decision, variable)
  }

  prove every variable, node in nodes {
    if node.settled_by is some(last) {
      last <= variable and would_lead_to(earlier.nodes, chance, causes, last, variable)
    }
  }
}

proof fn chains_are_as_foreseen(
  nodes: [Node],
  earlier: [Node],
  chance: Int,
  causes: [Size],
  decision: Int,
  variable: Int,
) {
  require are_revised(nodes, earlier, chance, causes) and 0 <= variable < nodes.size
  claim leads_to(nodes, decision, variable)
    == would_lead_to(earlier, chance, causes, decision, variable)
  decreases variable

  prove every cause in nodes[variable].causes {
    if cause < variable {
      leads_to(nodes, decision, cause) == would_lead_to(earlier, chance, causes, decision, cause)
    }
  } by {
    chains_are_as_foreseen(nodes, earlier, chance, causes, decision, cause)
  }
}

// However a timeline was built, nothing is known at a decision that influences it, or before one.
internal proof fn nothing_is_known_too_early(
  timeline: Timeline,
  variable: Size,
  at: Size,
  decision: Size,
) {
  require variable < timeline.nodes.size and timeline.is_known(variable, at)
  require leads_to(timeline.nodes, decision, variable)
  claim decision < at

  settled_by_is_the_last_influence(timeline.nodes, decision, variable)
}

// A timeline keeps no trace of how it was built. So one that's been revised is the same as one that
// had those causes in the first place.
//
// No other proof uses this, but keep it. It's why README.md can say that a revised network answers
// as if it had been declared that way.
internal proof fn history_leaves_no_trace(revised: Timeline, declared: Timeline) {
  require revised.has_shape_of(declared)
  require every at, node in declared.nodes {
    revised.nodes[at].first_seen_at() == node.first_seen_at()
  }

  claim revised == declared

  // Each node's `settled_by` follows from those of its causes, which come before it.
  prove every at, node in declared.nodes { revised.nodes[at].settled_by == node.settled_by }
}

// Whether a variable's `settled_by` tells the truth about one decision.
spec fn is_tracked(nodes: [Node], decision: Int, variable: Int) -> Bool {
  node = nodes.get(variable) else return false
  last = node.settled_by else return not leads_to(nodes, decision, variable)
  last <= variable
    and if leads_to(nodes, decision, variable) { decision <= last } else { decision != last }
}

proof fn settled_by_is_the_last_influence(nodes: [Node], decision: Int, variable: Int) {
  require 0 <= variable < nodes.size
  require every other in 0..nodes.size { is_linked(nodes, other) }
  claim is_tracked(nodes, decision, variable)
  decreases variable

  prove every cause in nodes[variable].causes { is_tracked(nodes, decision, cause) } by {
    settled_by_is_the_last_influence(nodes, decision, cause)
  }
}
