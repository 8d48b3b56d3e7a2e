// Planners' networks of any size, with the longer formulas for their answers. Random networks are
// in draft.stet.

import influence { Fraction, Network, Row }

pub const sides: List<Text> = ["heads", "tails"]

// Whether something is added as soon as it can be, or after all the days.
pub type Added = early | late

pub fn ratio(top: Int, bottom: Int) -> Fraction {
  Fraction.ratio(top, bottom) else panic("bottom is 0")
}

pub fn power(base: Fraction, exponent: Int) -> Fraction {
  var product = Fraction.whole(1)
  for _ in 0..exponent { product = product.mul(base) }
  product
}

// Coins and guesses.

pub fn add_coin(edit network: Network, name: Str, heads: Str, tails: Str) {
  network.add_chance(name, sides, [], [Row([], [heads, tails])])
}

// Adds a variable that agrees with another nine times in ten.
pub fn add_echo(edit network: Network, name: Str, source: Str) {
  network.add_chance(
    name,
    sides,
    [source],
    [Row(["heads"], ["0.9", "0.1"]), Row(["tails"], ["0.1", "0.9"])],
  )
}

// Adds a decision that pays 1 if it agrees with a variable.
pub fn add_guess(edit network: Network, name: Str, target: Str) {
  network.add_decision(name, sides)
  network.add_payoff(name, [name, target], by_agreement("1", "0"))
}

fn by_agreement(same: Str, different: Str) -> List<Row> {
  sides.flat_map(a => sides.map(b => Row([a, b], [if a == b { same } else { different }])))
}

// Ends a network with a bet on a toss that its last decision influences, so only the bet can see
// it.
pub fn with_a_bet(take network: Network) -> Network {
  network.add_decision("Pick", sides)
  add_echo(edit network, "Toss", "Pick")
  add_guess(edit network, "Bet", "Toss")
  network
}

pub fn told(take network: Network, chance: Str, before: Str) -> Network {
  network.observe(chance, before)
  network
}

// A coin is passed along a line of echoes, and the last is guessed from the first.
pub fn rumor(length: Int) -> Network {
  var network = Network.new()
  add_coin(edit network, "Echo 0", "1/2", "1/2")
  for at in 1..=length { add_echo(edit network, "Echo {at}", "Echo {at - 1}") }
  add_guess(edit network, "Guess", "Echo {length}")
  network.observe("Echo 0", before: "Guess")
  network
}

// One hidden coin is guessed many times.
pub fn guesses(count: Int) -> Network {
  var network = Network.new()
  add_coin(edit network, "Coin", "2/3", "1/3")
  for at in 0..count { add_guess(edit network, "Guess {at}", "Coin") }
  network
}

// Each guess is of a new coin, which can be seen for 1/4.
pub fn peeks(count: Int) -> Network {
  var network = Network.new()
  for at in 0..count {
    add_coin(edit network, "Coin {at}", "1/2", "1/2")
    add_guess(edit network, "Guess {at}", "Coin {at}")
    network.add_offer("Peek {at}", "Coin {at}", before: "Guess {at}", price: "1/4")
  }

  network
}

// A hidden coin is guessed after hearing from many witnesses, so the policy has 2^count rows.
pub fn jury(count: Int) -> Network {
  var network = Network.new()
  add_coin(edit network, "Coin", "1/2", "1/2")
  add_guess(edit network, "Guess", "Coin")
  for at in 0..count {
    add_echo(edit network, "Witness {at}", "Coin")
    network.observe("Witness {at}", before: "Guess")
  }

  network
}

// The jury's witnesses are offered one at a time, at no charge.
pub fn jury_on_offer(count: Int) -> Network {
  var network = Network.new()
  add_coin(edit network, "Coin", "1/2", "1/2")
  add_guess(edit network, "Guess", "Coin")
  for at in 0..count {
    add_echo(edit network, "Witness {at}", "Coin")
    network.add_offer("Ask {at}", "Witness {at}", before: "Guess", price: "0")
  }

  network
}

// The chance that most of an odd number of witnesses are right.
pub fn majority(count: Int) -> Fraction {
  var total = 0, ways = 1
  for wrong in 0..=count / 2 {
    total += ways * 9.pow(count - wrong)
    ways = ways * (count - wrong) / (wrong + 1)
  }

  ratio(total, 10.pow(count))
}

// Machines.

const conditions: List<Text> = ["working", "broken"]

// A machine is inspected each day. It earns 10 if it's working, and a repair costs 3 and always
// works. Left alone, it breaks one night in ten, and then stays broken.
pub fn machine(days: Int) -> Network {
  var network = Network.new()
  network.add_chance("State 0", conditions, [], [Row([], ["1", "0"])])
  for day in 0..days { add_machine_day(edit network, day, seen: "State {day}") }
  network
}

// The same machine is seen only through a daily reading, which is always right.
pub fn machine_with_readings(days: Int) -> Network {
  rows = conditions.map(condition => Row([condition], surely(condition, conditions)))
  var network = machine(0)
  for day in 0..days {
    network.add_chance("Reading {day}", conditions, ["State {day}"], rows)
    add_machine_day(edit network, day, seen: "Reading {day}")
  }

  network
}

fn add_machine_day(edit network: Network, day: Int, seen: Str) {
  (today, action, tomorrow) = ("State {day}", "Action {day}", "State {day + 1}")
  network.add_decision(action, ["run", "repair"])
  network.observe(seen, before: action)
  network.add_chance(
    tomorrow,
    conditions,
    [today, action],
    [
      Row(["working", "run"], ["0.9", "0.1"]),
      Row(["broken", "run"], ["0", "1"]),
      Row(["working", "repair"], ["1", "0"]),
      Row(["broken", "repair"], ["1", "0"]),
    ],
  )
  network.add_payoff(action, [action], [Row(["run"], ["0"]), Row(["repair"], ["-3"])])
  network.add_payoff(tomorrow, [tomorrow], [Row(["working"], ["10"]), Row(["broken"], ["0"])])
}

// The best plan repairs just when it's broken, so that happens on (1 - (-1/10)^day) / 11 of days.
pub fn machine_payoff(days: Int) -> Fraction {
  breakdowns = ratio(days, 11).sub(ratio(10, 121).mul(ratio(1, 1).sub(power(ratio(-1, 10), days))))
  ratio(9 * days, 1).sub(ratio(2, 1).mul(breakdowns))
}

// After the machine's run, each day that it was broken allows a guess at a new coin, which can be
// seen for 1/4. That's too little to change any repair.
pub fn machine_with_peeks(days: Int) -> Network {
  var network = machine(days), rows = List<Row>()
  for guess in sides {
    for coin in sides {
      rows.push(Row([guess, coin, "working"], ["0"]))
      rows.push(Row([guess, coin, "broken"], [if guess == coin { "1" } else { "0" }]))
    }
  }

  for day in 0..days {
    (guess, coin) = ("Guess {day}", "Coin {day}")
    add_coin(edit network, coin, "1/2", "1/2")
    network.add_decision(guess, sides)
    network.add_payoff(guess, [guess, coin, "State {day}"], rows)
    network.add_offer("Peek {day}", coin, before: guess, price: "1/4")
  }

  network
}

// Voters.

fn add_first_voters(edit network: Network, count: Int) {
  for at in 0..count { add_coin(edit network, "{at} on 0", "1/3", "2/3") }
}

// Each voter in a ring copies one of those who stood at these offsets the day before, at even odds.
fn add_voters(edit network: Network, count: Int, day: Int, offsets: [Int]) {
  size = offsets.size
  rows = List.filled_by(1 << size, cell => {
    when = List.filled_by(size, at => sides[(cell >> at) & 1])
    Row { when, numbers: sides.map(side => ratio(when.count(each => each == side), size)) }
  })

  for at in 0..count {
    given = offsets.map(offset => "{(at + offset).floor_mod(count)} on {day - 1}")
    network.add_chance("{at} on {day}", sides, given, rows)
  }
}

// Each day, each voter in a ring copies a neighbor or stays put, at even odds, so the number who
// say heads stays level on average. Each of those pays 1 on the last day, and nobody sees anything.
pub fn voters(count: Int, days: Int) -> Network {
  var network = Network.new()
  add_first_voters(edit network, count)
  for day in 1..=days { add_voters(edit network, count, day, [0, 1]) }
  for at in 0..count {
    last = "{at} on {days}"
    network.add_payoff(last, [last], [Row(["heads"], ["1"]), Row(["tails"], ["0"])])
  }

  network
}

// Nobody sees the voters. Each day on which the first says heads costs `loss`, unless you insure
// for 1 a day. That's one day in three.
pub fn insurance(count: Int, days: Int, loss: Int, decision: Added) -> Network {
  var network = Network.new()
  if decision is :early { network.add_decision("Insure", ["no", "yes"]) }
  add_first_voters(edit network, count)
  for day in 1..=days { add_voters(edit network, count, day, [0, 1]) }
  if decision is :late { network.add_decision("Insure", ["no", "yes"]) }

  rows = [
    Row(["heads", "no"], ["{-loss}"]),
    Row(["tails", "no"], ["0"]),
    Row(["heads", "yes"], ["-1"]),
    Row(["tails", "yes"], ["-1"]),
  ]
  for day in 1..=days {
    network.add_payoff("Cost {day}", ["0 on {day}", "Insure"], rows)
  }

  network
}

// Each day you guess what the first voter will say next, and see nothing.
fn guessed_voters(count: Int, days: Int) -> Network {
  var network = Network.new()
  add_first_voters(edit network, count)
  for day in 0..days {
    add_voters(edit network, count, day + 1, [0, 1])
    add_guess(edit network, "Guess {day}", "0 on {day + 1}")
  }

  network
}

// Before each guess at the first voter, you see just the second.
pub fn voters_with_one_seen(count: Int, days: Int) -> Network {
  var network = guessed_voters(count, days)
  for day in 0..days { network.observe("1 on {day}", before: "Guess {day}") }
  network
}

// Before each guess at the first voter, the answer can be seen for 1/10.
pub fn voters_with_peeks(count: Int, days: Int) -> Network {
  var network = guessed_voters(count, days)
  for day in 0..days { add_peek(edit network, day, price: "1/10") }
  network
}

// Each day you see eight voters, and guess what the first will say next. Changing your guess costs
// 1/4, and so does a peek at the answer.
pub fn ring(days: Int, offers: Added) -> Network {
  var network = Network.new()
  add_first_voters(edit network, 8)
  for day in 0..days {
    guess = "Guess {day}"
    add_voters(edit network, 8, day + 1, [-1, 0, 1])
    network.add_decision(guess, sides)
    for at in 0..8 { network.observe("{at} on {day}", before: guess) }
    network.add_payoff("Prize {day}", [guess, "0 on {day + 1}"], by_agreement("1", "0"))
    if day > 0 {
      network.add_payoff("Fee {day}", [guess, "Guess {day - 1}"], by_agreement("0", "-1/4"))
    }

    if offers is :early { add_peek(edit network, day, price: "1/4") }
  }

  if offers is :late {
    for day in 0..days { add_peek(edit network, day, price: "1/4") }
  }

  network
}

fn add_peek(edit network: Network, day: Int, price: Str) {
  network.add_offer("Peek {day}", "0 on {day + 1}", before: "Guess {day}", price)
}

// Shops.

pub fn numbers_below(count: Int) -> List<Text> { List.filled_by(count, number => "{number}") }

// A shop orders once, buys at 3 and sells at 5. Each demand is as likely as the others.
pub fn shop(size: Int) -> Network {
  var network = Network.new(), rows = List<Row>()
  network.add_chance("Demand", numbers_below(size), [], [Row([], List.filled(size, "1/{size}"))])
  network.add_decision("Order", numbers_below(size))
  for order in 0..size {
    for demand in 0..size {
      rows.push(Row(["{order}", "{demand}"], ["{5 * min(order, demand) - 3 * order}"]))
    }
  }

  network.add_payoff("Profit", ["Order", "Demand"], rows)
  network
}

pub fn with_a_study(take network: Network, price: Str) -> Network {
  network.add_offer("Study", "Demand", before: "Order", price)
  network
}

// Each day, a shop sees its stock and orders 0, 5 or 10, and then up to 3 are asked for.
pub fn stock(days: Int) -> Network {
  levels = numbers_below(21)
  var moves = List<Row>(), profits = List<Row>()
  for held in 0..levels.size {
    for order in [0, 5, 10] {
      for demand in 0..4 {
        when: List<Text> = ["{held}", "{order}", "{demand}"]
        left = max(min(held + order, 20) - demand, 0)
        fee = if order == 0 { 0 } else { 10 }
        moves.push(Row(when, surely("{left}", levels)))
        profits.push(Row(when, ["{20 * min(held + order, demand) - held - 5 * order - fee}"]))
      }
    }
  }

  var network = Network.new()
  network.add_chance("Stock 0", levels, [], [Row([], surely("0", levels))])
  for day in 0..days {
    given: List<Text> = ["Stock {day}", "Order {day}", "Demand {day}"]
    network.add_decision("Order {day}", ["0", "5", "10"])
    network.observe("Stock {day}", before: "Order {day}")
    network.add_chance("Demand {day}", numbers_below(4), [], [Row([], List.filled(4, "1/4"))])
    network.add_chance("Stock {day + 1}", levels, given, moves)
    network.add_payoff("Profit {day}", given, profits)
  }

  network
}

fn surely(outcome: Str, outcomes: [Text]) -> List<Text> {
  outcomes.map(each => if each == outcome { "1" } else { "0" })
}
