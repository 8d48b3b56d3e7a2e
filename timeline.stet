// The shape of a network: what influences what, and what is known at each decision.
//
// A variable is a decision, a chance variable or an offer's result, and is numbered in the order
// that it was added. So a cause has a lower number than its effect, and decisions are made in
// numerical order. An offer's one cause is the variable that's for sale, and it causes nothing.
//
// A turn is a point at which there's a choice to make, so it's a decision or an offer.

part proofs/timeline

type Kind =
  // It has the offers that come up just before it, in order.
  | decision(offers: List<Size>)
  // It has the first decision at which it's observed for free, if there is one.
  | chance(observed_before: Size?)
  // It has the decision that it comes up before.
  | offer(before: Size)

data Node {
  kind: Kind,
  causes: List<Size> = [],
  // The last decision that influences this variable, or the variable itself if it's a decision.
  settled_by: Size?,
}

fn Node.is_decision(self) -> Bool { @kind is :decision(_) }
fn Node.is_offer(self) -> Bool { @kind is :offer(_) }

fn Node.offers(self) -> [Size] {
  :decision(offers) = @kind else return []
  offers
}

fn Node.first_seen_at(self) -> Size? {
  match @kind {
    :decision(_) => none
    :chance(observed_before) => observed_before
    :offer(before) => before
  }
}

// A variable or an offer would be known before `by`, a decision that influences it.
internal data KnownTooEarly { variable: Size, by: Size }

internal type Timeline { nodes: List<Node> }
  claim every variable in 0..@nodes.size { is_linked(@nodes, variable) }
  claim every node in @nodes {
    if node.first_seen_at() is some(first) and node.settled_by is some(last) { last < first }
  }
  claim every node in @nodes {
    if node.first_seen_at() is some(first) {
      not node.is_decision() and first < @nodes.size and @nodes[first].is_decision()
    }
  }
  claim every decision, node in @nodes {
    are_rising(node.offers()) and every offer in node.offers() {
      offer < @nodes.size and @nodes[offer].is_offer() and @nodes[offer].first_seen_at() == decision
    }
  }
  claim every offer, node in @nodes {
    if node.is_offer() {
      node.first_seen_at() is some(first) and first < offer and @nodes[first].offers().has(offer)
    }
  }
  claim every node in @nodes {
    every cause in node.causes { cause < @nodes.size and not @nodes[cause].is_offer() }
  }

internal spec fn are_rising(variables: [Size]) -> Bool {
  every j in 0..variables.size {
    every i in 0..j { variables[i] < variables[j] }
  }
}

internal fn Timeline.new() -> Timeline {
  claim result.size() == 0

  Timeline { nodes: [] }
}

internal fn Timeline.size(self) -> Size { @nodes.size }

internal fn Timeline.is_decision(self, variable: Size) -> Bool {
  require variable < @nodes.size
  claim never panics

  @nodes[variable].is_decision()
}

internal fn Timeline.is_offer(self, variable: Size) -> Bool {
  require variable < @nodes.size
  claim never panics

  @nodes[variable].is_offer()
}

internal fn Timeline.offers_before(self, decision: Size) -> [Size] {
  require decision < @nodes.size
  claim never panics

  @nodes[decision].offers()
}

// The first decision that knows a chance variable or an offer's result.
internal fn Timeline.first_seen_at(self, variable: Size) -> Size? {
  require variable < @nodes.size
  claim never panics

  @nodes[variable].first_seen_at()
}

internal spec fn Timeline.causes(self, variable: Int) -> [Size] {
  claim every cause in result { cause < variable }

  node = @nodes.get(variable) else return []
  node.causes
}

// Whether a chain of causes runs from a decision to a variable.
internal spec fn Timeline.influences(self, decision: Int, variable: Int) -> Bool {
  leads_to(@nodes, decision, variable)
}

// Whether this decision or a later one influences a variable.
internal spec fn Timeline.is_unsettled(self, variable: Int, at: Int) -> Bool {
  any decision in at..@nodes.size { leads_to(@nodes, decision, variable) }
}

// Whether this is another timeline with one more variable, and no more known of the others.
internal spec fn Timeline.follows(self, earlier: Timeline) -> Bool {
  @nodes.size == earlier.nodes.size + 1 and @nodes[..@nodes.size - 1] == earlier.nodes
}

// Whether this is another timeline with one more observation, and no other change.
internal spec fn Timeline.is_informed(self, earlier: Timeline, variable: Int, before: Int) -> Bool {
  @has_shape_of(earlier) and every other in 0..@size() {
    every at: Size {
      @is_known(other, at) == (earlier.is_known(other, at) or (other == variable and at >= before))
    }
  }
}

internal spec fn Timeline.has_shape_of(self, other: Timeline) -> Bool {
  @nodes.size == other.nodes.size and every at, node in other.nodes {
    @nodes[at].is_like(node) and @nodes[at].offers() == node.offers()
  }
}

spec fn Node.is_like(self, other: Node) -> Bool {
  @is_decision() == other.is_decision()
    and @is_offer() == other.is_offer()
    and @causes == other.causes
}

// Whether this is another timeline with one more offer, after the others that its decision has.
internal spec fn Timeline.adds_offer_to(
  self,
  earlier: Timeline,
  chance: Size,
  before: Int,
) -> Bool {
  added = earlier.nodes.size
  @nodes.size == added + 1
    and @nodes[added].is_offer()
    and @nodes[added].causes == [chance]
    and @nodes[added].first_seen_at() == before
    and every at, node in earlier.nodes {
      @nodes[at].is_like(node)
        and @nodes[at].first_seen_at() == node.first_seen_at()
        and @nodes[at].offers()
          == if at == before { node.offers() + [added] } else { node.offers() }
    }
}

// Whether this is another timeline with these causes for one variable, and no other change.
internal spec fn Timeline.revises(self, earlier: Timeline, chance: Int, causes: [Size]) -> Bool {
  are_revised(@nodes, earlier.nodes, chance, causes)
}

spec fn are_revised(nodes: [Node], earlier: [Node], chance: Int, causes: [Size]) -> Bool {
  nodes.size == earlier.size and every at, node in earlier {
    nodes[at].causes == (if at == chance { causes } else { node.causes })
      and nodes[at].is_decision() == node.is_decision()
      and nodes[at].is_offer() == node.is_offer()
      and nodes[at].first_seen_at() == node.first_seen_at()
      and nodes[at].offers() == node.offers()
  }
}

// Whether, if a variable had these causes, something would be observed or offered before a decision
// that influences it.
internal spec fn Timeline.would_know_too_early(self, chance: Int, causes: [Size]) -> Bool {
  any variable, node in @nodes {
    node.first_seen_at() is some(first) and any decision in first..@nodes.size {
      would_lead_to(@nodes, chance, causes, decision, variable)
    }
  }
}

// Lists some variables and all that influences them, in order.
internal fn Timeline.with_ancestors(self, variables: [Size]) -> List<Size> {
  proved require every variable in variables { variable < @nodes.size }
  claim every j in 0..result.size {
    result[j] < @nodes.size and every i in 0..j { result[i] < result[j] }
  }

  claim every variable in variables { result.has(variable) }
  claim every variable in result {
    every cause in @causes(variable) { result.has(cause) }
  }

  var wanted = Set.of(variables), found = List<Size>()
  for variable, node in reverse @nodes {
    invariant every j in 0..found.size {
      variable <= found[j] < @nodes.size and every i in 0..j { found[i] > found[j] }
    }

    invariant every other in wanted { other < variable or found.has(other) }
    invariant every other in variables { wanted.has(other) }
    invariant every other in found {
      every cause in @causes(other) { wanted.has(cause) }
    }

    if not wanted.has(variable) { continue }
    found.push(variable)
    wanted.extend(node.causes)
  }

  found.reversed()
}

// Nothing is forgotten, so a decision knows all the earlier choices and observations.
internal fn Timeline.is_known(self, variable: Size, at: Size) -> Bool {
  node = @nodes[variable]
  if node.is_decision() {
    variable < at
  } else {
    node.first_seen_at() is some(first) and first <= at
  }
}

// What's known when a decision or an offer comes up. An offer knows what its decision will, but for
// its own result and those of the offers after it.
internal spec fn Timeline.is_known_by(self, variable: Size, turn: Size) -> Bool {
  require variable < @size() and turn < @size()

  if not @is_offer(turn) { return @is_known(variable, turn) }
  decision = @first_seen_at(turn) else return false
  @is_known(variable, decision)
    and not (@offers_before(decision).has(variable) and variable >= turn)
}

internal fn Timeline.add_decision(edit self) {
  spec added = old @nodes.size

  claim @follows(old self) and @is_decision(added)
  claim every at: Size { @is_known(added, at) == (at > added) }

  @nodes.push(Node { kind: :decision([]), settled_by: @nodes.size })
}

internal fn Timeline.add_chance(edit self, take causes: List<Size>) {
  spec added = old @nodes.size

  proved require every cause in causes { cause < @nodes.size and not @is_offer(cause) }
  claim @follows(old self) and not @is_decision(added) and @causes(added) == causes
  claim not @is_offer(added)
  claim every at: Size { not @is_known(added, at) }

  settled_by = last_settling(@nodes, causes)
  @nodes.push(Node { kind: :chance(none), causes, settled_by })
}

// Puts a chance variable up for sale just before a decision, after the offers that are there.
internal fn Timeline.add_offer(edit self, chance: Size, before: Size) {
  require chance < @nodes.size and not @nodes[chance].is_offer()
  require before < @nodes.size and @nodes[before].is_decision()
  proved require not @is_unsettled(chance, before)
  claim @adds_offer_to(old self, chance, before)

  added = @nodes.size
  settled_by = @nodes[chance].settled_by
  proof settled_by_is_the_last_influence(@nodes, settled_by else 0, chance)
  if edit @nodes[before].kind is :decision(offers) { offers.push(added) }
  @nodes.push(Node { kind: :offer(before), causes: [chance], settled_by })
}

// Gives a chance variable other causes, unless something would then be known too early.
internal fn Timeline.revise(edit self, chance: Size, causes: [Size]) fails KnownTooEarly {
  require chance < @nodes.size and not @is_decision(chance) and not @is_offer(chance)
  proved require every cause in causes { cause < chance and not @is_offer(cause) }
  claim fails == (old self).would_know_too_early(chance, causes)
  claim if succeeds { @revises(old self, chance, causes) } else { self == old self }

  if last_settling(@nodes, causes) == @nodes[chance].settled_by {
    @nodes[chance].causes = causes
    proof settled_by_shows_what_is_too_early(old self, chance, causes, @nodes)
    return
  }

  // Another decision now settles this variable, so the same may go for any later one.
  nodes = relinked(@nodes, chance, causes)
  proof settled_by_shows_what_is_too_early(old self, chance, causes, nodes)
  for variable, node in nodes {
    if node.first_seen_at() is some(first) and node.settled_by is some(by) and by >= first {
      fail KnownTooEarly { variable, by }
    }
  }

  @nodes = nodes
}

// Replaces a chance variable's causes, and works out `settled_by` again from there on.
fn relinked(earlier: [Node], chance: Size, causes: [Size]) -> List<Node> {
  proved require chance < earlier.size and not earlier[chance].is_decision()
  proved require every cause in causes { cause < chance }
  proved require every variable in 0..earlier.size { is_linked(earlier, variable) }
  claim are_revised(result, earlier, chance, causes)
  claim every variable in 0..result.size { is_linked(result, variable) }

  var nodes = copy earlier
  nodes[chance].causes = causes
  for at in chance..nodes.size {
    // Only `settled_by` changes, and it's right for the nodes that are done.
    invariant are_revised(nodes, earlier, chance, causes)
    invariant every variable in 0..at { is_linked(nodes, variable) }
    invariant every later in at..nodes.size { nodes[later].settled_by == earlier[later].settled_by }

    if nodes[at].is_decision() { continue }
    nodes[at].settled_by = last_settling(nodes, nodes[at].causes)
  }

  nodes
}

// Lists the decisions and the offers, in the order that they come up.
internal fn Timeline.turns(self) -> List<Size> {
  claim result == @turns_before(@size())

  var turns = List<Size>()
  for variable, node in @nodes {
    if not node.is_decision() { continue }
    turns.extend(node.offers())
    turns.push(variable)
  }

  turns
}

// The decisions before `end`, each after its offers.
internal spec fn Timeline.turns_before(self, end: Int) -> [Size] {
  claim every turn in result { turn < @size() and (@is_decision(turn) or @is_offer(turn)) }

  if not (0 < end <= @size()) { return [] }
  last = Size(end - 1)
  earlier = @turns_before(last)
  if @is_decision(last) { earlier + @offers_before(last) + [last] } else { earlier }
}

// Whether each variable has a time, and it's later than those of its causes.
internal spec fn Timeline.is_timed_by(self, times: [Int]) -> Bool {
  times.size == @size() and every variable in 0..@size() {
    every cause in @causes(variable) { times[cause] < times[variable] }
  }
}

// Gives each variable a time in the order of events, wherever it was added, and as late as it can
// have. `needs` has the known variables that a turn's choice depends on, by the turn's number, and
// they come before it.
internal fn Timeline.times(self, needs: Map<Size, List<Size>>) -> List<Int> {
  claim @is_timed_by(result)

  // There's room between two turns for the longest chain of causes.
  turns = @turns()
  var times = List.filled(@size(), turns.size * @size())
  for at, turn in turns {
    times[turn] = at * @size()
    for known in needs.get(turn) else [] { times[known] = min(times[known], times[turn] - 1) }
  }

  for variable, node in reverse @nodes {
    invariant times.size == @size() and every later in variable..@size() {
      every cause in @causes(later) { times[cause] < times[later] }
    }

    // What's seen together stays together, or the parts of a process would drift days apart. But a
    // variable with no causes holds nothing back, so it can wait until it's needed.
    if node.first_seen_at() is some(decision) and not node.is_offer() and node.causes.size > 0 {
      first_turn = @offers_before(decision).first() else decision
      times[variable] = min(times[variable], times[first_turn] - 1)
    }

    spec before = times
    for at, cause in node.causes {
      invariant times.size == before.size and every other in 0..times.size {
        if other < variable { times[other] <= before[other] } else { times[other] == before[other] }
      }

      invariant every done in node.causes[..at] { times[done] < times[variable] }

      times[cause] = min(times[cause], times[variable] - 1)
    }
  }

  times
}

fn last_settling(nodes: [Node], causes: [Size]) -> Size? {
  proved require every cause in causes { cause < nodes.size }
  claim every cause in causes { is_no_later(nodes[cause].settled_by, result) }
  claim result is none or any cause in causes { nodes[cause].settled_by == result }

  var last: Size? = none
  for cause in causes {
    if nodes[cause].settled_by is some(decision) { last = max(decision, last else decision) }
  }

  last
}

// Returns the decision that stands in the way of observing a variable, if there is one.
internal fn Timeline.obstacle(self, variable: Size, before: Size) -> Size? {
  require variable < @nodes.size
  claim (result is not none) == @is_unsettled(variable, before)
  claim if result is some(decision) {
    before <= decision < @size() and @influences(decision, variable)
  }

  // `settled_by` stands in for a search through the causes, and this is why it can.
  prove every decision in 0..@nodes.size { is_tracked(@nodes, decision, variable) } by {
    // The lemma does the induction along the chains of causes.
    settled_by_is_the_last_influence(@nodes, decision, variable)
  }

  last = try @nodes[variable].settled_by
  proof settled_by_is_the_last_influence(@nodes, last, variable)
  if last >= before { last } else { none }
}

// Makes a chance variable known from a decision onward.
internal fn Timeline.observe(edit self, variable: Size, before: Size) {
  require variable < @nodes.size and not @nodes[variable].is_decision()
  require not @nodes[variable].is_offer()
  require before < @nodes.size and @nodes[before].is_decision()
  proved require not @is_unsettled(variable, before)
  claim @is_informed(old self, variable, before)

  proof settled_by_is_the_last_influence(@nodes, @nodes[variable].settled_by else 0, variable)
  edit node = @nodes[variable]
  node.kind = :chance(min(before, node.first_seen_at() else before))
}

// Whether a chain of causes, which may be empty, runs from a decision to a variable.
spec fn leads_to(nodes: [Node], decision: Int, variable: Int) -> Bool {
  decreases max(variable, 0)

  node = nodes.get(variable) else return false
  if node.is_decision() { return variable == decision }
  any cause in node.causes { cause < variable and leads_to(nodes, decision, cause) }
}

// The same, if one chance variable had these causes in place of its own.
spec fn would_lead_to(
  nodes: [Node],
  chance: Int,
  causes: [Size],
  decision: Int,
  variable: Int,
) -> Bool {
  decreases max(variable, 0)

  node = nodes.get(variable) else return false
  if node.is_decision() { return variable == decision }
  links = if variable == chance { causes } else { node.causes }
  any cause in links {
    cause < variable and would_lead_to(nodes, chance, causes, decision, cause)
  }
}

spec fn is_no_later(a: Size?, b: Size?) -> Bool {
  if a is some(first) { b is some(second) and first <= second } else { true }
}

// Whether a node's causes come before it, and its `settled_by` follows from theirs.
spec fn is_linked(nodes: [Node], variable: Int) -> Bool {
  node = nodes.get(variable) else return false
  if node.is_decision() {
    return node.causes.size == 0 and node.settled_by is some(last) and last == variable
  }

  (every cause in node.causes {
    cause < variable and is_no_later(nodes[cause].settled_by, node.settled_by)
  })
    and (node.settled_by is none
      or any cause in node.causes { nodes[cause].settled_by == node.settled_by })
}
