// Planners' networks of any size, for the tests and for large.stet.

import influence { Fraction, Network, Row }
import random

pub const sides: List<Text> = ["heads", "tails"]

// Whether something is added as soon as it can be, or after all the days.
pub type Added = early | late

pub fn ratio(top: Int, bottom: Int) -> Fraction {
  Fraction.ratio(top, bottom) else panic("bottom is 0")
}

fn add_first_voters(edit network: Network, count: Int) {
  for at in 0..count {
    network.add_chance("{at} on 0", sides, [], [Row([], ["1/3", "2/3"])])
  }
}

// Each voter in a ring copies one of those who stood at these offsets the day before, at even odds.
fn add_voters(edit network: Network, count: Int, day: Int, offsets: [Int]) {
  size = offsets.size
  rows = List.filled_by(1 << size, cell => {
    when = List.filled_by(size, at => sides[(cell >> at) & 1])
    Row { when, numbers: sides.map(side => ratio(when.count(each => each == side), size)) }
  })

  for at in 0..count {
    given = offsets.map(offset => "{(at + offset).floor_mod(count)} on {day - 1}")
    network.add_chance("{at} on {day}", sides, given, rows)
  }
}

// Nobody sees the voters. Each day on which the first says heads costs `loss`, unless you insure
// for 1 a day. That's one day in three.
pub fn insurance(count: Int, days: Int, loss: Int, decision: Added) -> Network {
  var network = Network.new()
  if decision is :early { network.add_decision("Insure", ["no", "yes"]) }
  add_first_voters(edit network, count)
  for day in 1..=days { add_voters(edit network, count, day, [0, 1]) }
  if decision is :late { network.add_decision("Insure", ["no", "yes"]) }

  rows = [
    Row(["heads", "no"], ["{-loss}"]),
    Row(["tails", "no"], ["0"]),
    Row(["heads", "yes"], ["-1"]),
    Row(["tails", "yes"], ["-1"]),
  ]
  for day in 1..=days {
    network.add_payoff("Cost {day}", ["0 on {day}", "Insure"], rows)
  }

  network
}

// Each day you see eight voters, and guess what the first will say next. Changing your guess costs
// 1/4, and so does a peek at the answer.
pub fn ring(days: Int, offers: Added) -> Network {
  var network = Network.new()
  add_first_voters(edit network, 8)
  for day in 0..days {
    guess = "Guess {day}"
    add_voters(edit network, 8, day + 1, [-1, 0, 1])
    network.add_decision(guess, sides)
    for at in 0..8 { network.observe("{at} on {day}", before: guess) }
    network.add_payoff("Prize {day}", [guess, "0 on {day + 1}"], by_agreement("1", "0"))
    if day > 0 {
      network.add_payoff("Fee {day}", [guess, "Guess {day - 1}"], by_agreement("0", "-1/4"))
    }

    if offers is :early { add_peek(edit network, day) }
  }

  if offers is :late {
    for day in 0..days { add_peek(edit network, day) }
  }

  network
}

fn by_agreement(same: Str, different: Str) -> List<Row> {
  sides.flat_map(a => sides.map(b => Row([a, b], [if a == b { same } else { different }])))
}

fn add_peek(edit network: Network, day: Int) {
  network.add_offer("Peek {day}", "0 on {day + 1}", before: "Guess {day}", price: "1/4")
}

fn numbers_below(count: Int) -> List<Text> { List.filled_by(count, number => "{number}") }

// A shop orders once, buys at 3 and sells at 5. Each demand is as likely as the others.
pub fn shop(size: Int) -> Network {
  var network = Network.new(), rows = List<Row>()
  network.add_chance("Demand", numbers_below(size), [], [Row([], List.filled(size, "1/{size}"))])
  network.add_decision("Order", numbers_below(size))
  for order in 0..size {
    for demand in 0..size {
      rows.push(Row(["{order}", "{demand}"], ["{5 * min(order, demand) - 3 * order}"]))
    }
  }

  network.add_payoff("Profit", ["Order", "Demand"], rows)
  network
}

// Each day, a shop sees its stock and orders 0, 5 or 10, and then up to 3 are asked for.
pub fn stock(days: Int) -> Network {
  levels = numbers_below(21)
  var moves = List<Row>(), profits = List<Row>()
  for held in 0..levels.size {
    for order in [0, 5, 10] {
      for demand in 0..4 {
        when: List<Text> = ["{held}", "{order}", "{demand}"]
        left = max(min(held + order, 20) - demand, 0)
        fee = if order == 0 { 0 } else { 10 }
        moves.push(Row(when, surely("{left}", levels)))
        profits.push(Row(when, ["{20 * min(held + order, demand) - held - 5 * order - fee}"]))
      }
    }
  }

  var network = Network.new()
  network.add_chance("Stock 0", levels, [], [Row([], surely("0", levels))])
  for day in 0..days {
    given: List<Text> = ["Stock {day}", "Order {day}", "Demand {day}"]
    network.add_decision("Order {day}", ["0", "5", "10"])
    network.observe("Stock {day}", before: "Order {day}")
    network.add_chance("Demand {day}", numbers_below(4), [], [Row([], List.filled(4, "1/4"))])
    network.add_chance("Stock {day + 1}", levels, given, moves)
    network.add_payoff("Profit {day}", given, profits)
  }

  network
}

fn surely(outcome: Str, outcomes: [Text]) -> List<Text> {
  outcomes.map(each => if each == outcome { "1" } else { "0" })
}

// A network that's being drawn, and how many states each of its variables has.
pub data Draft { network: Network, sizes: Map<Text, Int>, rng: random.Rng }

pub fn Draft.new(seed: u64) -> Draft {
  Draft { network: Network.new(), sizes: Map(), rng: random.new(seed) }
}

fn Draft.situations(self, given: [Text]) -> List<List<Text>> {
  var all: List<List<Text>> = [[]]
  for name in given {
    all = all.flat_map(start => numbers_below(@sizes[name]).map(state => copy start + [state]))
  }

  all
}

// In each row of a table, one outcome is sure, or a few are possible, or nearly all.
pub fn Draft.add_chance(edit self, name: Str, size: Int, given: [Text]) {
  draws = [1, 3, 4 * size][@rng.below(3)]
  var rows = List<Row>()
  for when in @situations(given) {
    var counts = List.filled(size, 0)
    for _ in 0..draws { counts[@rng.below(size)] += 1 }
    rows.push(Row { when, numbers: counts.map(count => ratio(count, draws)) })
  }

  @network.add_chance(name, numbers_below(size), given, rows)
  @sizes[name] = size
}

pub fn Draft.add_decision(edit self, name: Str, size: Int) {
  @network.add_decision(name, numbers_below(size))
  @sizes[name] = size
}

pub fn Draft.add_payoff(edit self, given: [Text]) {
  var rows = List<Row>()
  for when in @situations(given) { rows.push(Row(when, ["{@rng.below(21) - 10}"])) }
  @network.add_payoff("{given}", given, rows)
}

// Each day's decision sees all the parts, and is a bet on that day's luck. A part follows itself
// and another, and maybe the decision or the luck. There may be a fee that links one decision to
// the next.
pub fn daily_process(seed: u64, parts: Int, days: Int, offers: Added?) -> Network {
  var draft = Draft(seed)
  has_fees = draft.rng.below(2) == 0
  for part in 0..parts { draft.add_chance("{part} on 0", 3, []) }
  for day in 0..days {
    (decision, luck) = ("Decision {day}", "Luck {day}")
    draft.add_decision(decision, 2)
    draft.add_chance(luck, 2, ["0 on {day}"])
    for part in 0..parts {
      draft.network.observe("{part} on {day}", before: decision)
      other = ["{draft.rng.below(parts)} on {day}", decision, luck][draft.rng.below(3)]
      draft.add_chance("{part} on {day + 1}", 3, Set.of(["{part} on {day}", other]).keys())
    }

    draft.add_payoff([decision, luck, "{draft.rng.below(parts)} on {day + 1}"])
    if has_fees and day > 0 { draft.add_payoff(["Decision {day - 1}", decision]) }
    if offers == :early { add_tip(edit draft.network, day) }
  }

  if offers == :late {
    for day in 0..days { add_tip(edit draft.network, day) }
  }

  draft.network
}

fn add_tip(edit network: Network, day: Int) {
  network.add_offer("Tip {day}", "Luck {day}", before: "Decision {day}", price: "1/2")
}
