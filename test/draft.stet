// Draws random networks, for the tests and for large.stet.

import influence { Network, Row }
import random
import ./networks { Added, numbers_below, ratio }

// A network that's being drawn, and how many states each of its variables has.
pub data Draft { network: Network, sizes: Map<Text, Int>, rng: random.Rng }

pub fn Draft.new(seed: u64) -> Draft {
  Draft { network: Network.new(), sizes: Map(), rng: random.new(seed) }
}

fn Draft.situations(self, given: [Text]) -> List<List<Text>> {
  var all: List<List<Text>> = [[]]
  for name in given {
    all = all.flat_map(start => numbers_below(@sizes[name]).map(state => copy start + [state]))
  }

  all
}

// In each row of a table, one outcome is sure, or a few are possible, or nearly all.
pub fn Draft.add_chance(edit self, name: Str, size: Int, given: [Text]) {
  draws = [1, 3, 4 * size][@rng.below(3)]
  var rows = List<Row>()
  for when in @situations(given) {
    var counts = List.filled(size, 0)
    for _ in 0..draws { counts[@rng.below(size)] += 1 }
    rows.push(Row { when, numbers: counts.map(count => ratio(count, draws)) })
  }

  @add_chance_with(rows, name, given)
}

pub fn Draft.add_chance_from(edit self, odds: [List<Text>], name: Str, given: [Text]) {
  rows = @rows_from(odds, given)
  @add_chance_with(rows, name, given)
}

pub fn Draft.add_chance_with(edit self, rows: [Row], name: Str, given: [Text]) {
  size = rows[0].numbers.size
  @network.add_chance(name, numbers_below(size), given, rows)
  @sizes[name] = size
}

pub fn Draft.add_decision(edit self, name: Str, size: Int) {
  @network.add_decision(name, numbers_below(size))
  @sizes[name] = size
}

// Each amount is from -10 to 10.
pub fn Draft.add_payoff(edit self, given: [Text]) {
  @add_payoff_from(List.filled_by(21, at => at - 10), given)
}

pub fn Draft.add_payoff_from(edit self, amounts: [Int], given: [Text]) {
  rows = @rows_from(amounts.map(amount => List.filled(1, "{amount}")), given)
  @network.add_payoff("{given}", given, rows)
}

// Each row gets one of these lists of numbers.
fn Draft.rows_from(edit self, choices: [List<Text>], given: [Text]) -> List<Row> {
  var rows = List<Row>()
  for when in @situations(given) { rows.push(Row(when, choices[@rng.below(choices.size)])) }
  rows
}

// Each day's decision sees all the parts, and is a bet on that day's luck. A part follows itself
// and another, and maybe the decision or the luck. There may be a fee that links one decision to
// the next.
pub fn daily_process(seed: u64, parts: Int, days: Int, offers: Added?) -> Network {
  var draft = Draft(seed)
  has_fees = draft.rng.below(2) == 0
  for part in 0..parts { draft.add_chance("{part} on 0", 3, []) }
  for day in 0..days {
    (decision, luck) = ("Decision {day}", "Luck {day}")
    draft.add_decision(decision, 2)
    draft.add_chance(luck, 2, ["0 on {day}"])
    for part in 0..parts {
      draft.network.observe("{part} on {day}", before: decision)
      other = ["{draft.rng.below(parts)} on {day}", decision, luck][draft.rng.below(3)]
      draft.add_chance("{part} on {day + 1}", 3, Set.of(["{part} on {day}", other]).keys())
    }

    draft.add_payoff([decision, luck, "{draft.rng.below(parts)} on {day + 1}"])
    if has_fees and day > 0 { draft.add_payoff(["Decision {day - 1}", decision]) }
    if offers == :early { add_tip(edit draft.network, day) }
  }

  if offers == :late {
    for day in 0..days { add_tip(edit draft.network, day) }
  }

  draft.network
}

fn add_tip(edit network: Network, day: Int) {
  network.add_offer("Tip {day}", "Luck {day}", before: "Decision {day}", price: "1/2")
}

// Each day's decision is a bet on one of up to four parts, and each part follows itself, its
// neighbor and maybe the decision. The first part is never seen, though it may be on offer, and the
// others are seen on some days. So the tables tend to grow with the days.
pub fn partly_seen_process(seed: u64, days: Int) -> Network {
  var draft = Draft(seed)
  parts = 1 + draft.rng.below(4)
  has_offers = parts == 1 or draft.rng.below(2) == 0
  for part in 0..parts { draft.add_chance("{part} on 0", 2, []) }
  for day in 0..days {
    decision = "Decision {day}"
    draft.add_decision(decision, 2)
    for part in 0..parts {
      today = "{part} on {day}"
      if part > 0 and draft.rng.below(2) == 0 { draft.network.observe(today, before: decision) }
      var given = Set.of([today, "{(part + 1) % parts} on {day}"])
      if draft.rng.below(3) == 0 { given.add(decision) }
      draft.add_chance("{part} on {day + 1}", 2, given.keys())
    }

    draft.add_payoff([decision, "{draft.rng.below(parts)} on {day + 1}"])
    if has_offers {
      draft.network.add_offer("Peek {day}", "0 on {day}", before: decision, price: "1/10")
    }
  }

  draft.network
}
