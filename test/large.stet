// Checks the answers for large networks, and prints how long each takes. Most answers have closed
// forms, but the stock's and the ring's are figures that were worked out separately. It also checks
// that calls take about as long as they should, next to others on the same machine.

import influence { Fraction, Network, Row, possible_observations, solve, value_of_observing }
import ./checking { check, check_time, time_of }
import ./draft { daily_process }
import ./networks {
  Added, add_coin, add_echo, add_guess, guesses, insurance, jury, jury_on_offer, machine,
  machine_payoff, machine_with_peeks, majority, peeks, power, ratio, ring, rumor, shop, sides,
  stock, told, voters, with_a_bet, with_a_study,
}

fn main() {
  check_rumors()
  check_guesses()
  check_juries()
  check_limit_is_on_each_table()
  check_machines()
  check_voters()
  check_insurance()
  check_ring()
  check_shop()
  check_stock()

  check_requests_ignore_size()
  check_estimates_ignore_size()
  check_rewiring_is_one_pass()
  check_lists_cost_their_length()
  check_listing_nothing()
  check_no_limit_is_needed()
  check_daily_processes()
  check_daily_offers()
}

// Each kind of network.

fn check_rumors() {
  half = ratio(1, 2)
  check("a chain of 2,000 variables", () => {
    solve(rumor(2_000)).expected_payoff == half.add(half.mul(power(ratio(4, 5), 2_000)))
  })

  check("200 possible observations", () => {
    values = possible_observations(rumor(200)).map(observation => observation.value)
    values == List.filled_by(
      200,
      at => half.mul(power(ratio(4, 5), 199 - at).sub(power(ratio(4, 5), 200))),
    )
  })

  check("a chain of 2,000 variables, each revised", () => {
    var network = rumor(2_000)
    rows = [Row(["heads"], ["3/4", "1/4"]), Row(["tails"], ["1/4", "3/4"])]
    for at in 1..=2_000 { network.revise_chance("Echo {at}", ["Echo {at - 1}"], rows) }
    solve(network).expected_payoff == half.add(power(half, 2_001))
  })
}

fn check_guesses() {
  check("2,000 decisions", () => solve(guesses(2_000)).expected_payoff == ratio(4_000, 3))

  check("1,000 unrelated offers", () => {
    solution = solve(peeks(1_000))
    solution.expected_payoff == ratio(750, 1) and solution.expected_spend == ratio(250, 1)
  })
}

fn check_juries() {
  check("a policy of 2^17 rows", () => {
    solution = solve(jury(17))
    solution.expected_payoff == majority(17) and solution.policies[0].choices.size == 1 << 17
  })

  // With nothing to pay, asking in turn does as well as hearing everyone.
  check("11 offers before one decision", () => {
    solution = solve(jury_on_offer(11))
    solution.expected_payoff == majority(11) and solution.policies[11].choices.size == 3.pow(11)
  })
}

fn check_limit_is_on_each_table() {
  check("3 policies of 2^14 rows, under a limit", () => {
    var network = jury(14)
    for at in 0..2 { add_guess(edit network, "Guess {at}", "Coin") }
    solve(network, max_cells: 100_000).expected_payoff == ratio(1_874_813_839_713, 625_000_000_000)
  })

  check("a policy of 2^17 rows, over that limit", () => {
    _ = solve(jury(17), max_cells: 100_000) catch :too_large(_) { return true }
    false
  })
}

fn check_machines() {
  check("365 days of inspections", () => solve(machine(365)).expected_payoff == machine_payoff(365))

  check("200 offers that hang on a process", () => {
    solve(machine_with_peeks(200)).purchases.map(purchase => purchase.probability)
      == List.filled_by(200, day => ratio(1, 11).mul(ratio(1, 1).sub(power(ratio(-1, 10), day))))
  })
}

fn check_voters() {
  check("9 voters over 20 days", () => solve(voters(9, days: 20)).expected_payoff == ratio(3, 1))
}

fn check_insurance() {
  for (decision, loss, payoff, choice) in [
    (Added.early, 4, -30, "yes"),
    (Added.late, 4, -30, "yes"),
    (Added.late, 2, -20, "no"),
  ] {
    check("insuring against a loss of {loss}, with the decision added {decision}", () => {
      solution = solve(insurance(9, days: 30, loss, decision), max_cells: 4_096)
      solution.expected_payoff == ratio(payoff, 1) and solution.choose("Insure", Map()) == choice
    })
  }

  (early, late) = (insurance(9, days: 30, loss: 4, :early), insurance(9, days: 30, loss: 4, :late))
  check_time(
    "insuring with the decision added late, and no limit",
    time_of(() => { _ = solve(late) }),
    expected: time_of(() => { _ = solve(early) }),
  )
}

fn check_ring() {
  for offers in Added.all {
    check("3 days of peeks, added {offers}", () => {
      solve(ring(3, offers)).expected_payoff == ratio(438_485, 177_147)
    })

    check("20 days of peeks, added {offers}", () => {
      solution = solve(ring(20, offers), max_cells: 50_000)
      chances = solution.purchases.map(purchase => purchase.probability)
      rounded(solution.expected_payoff) == "18.100941"
        and rounded(solution.expected_spend) == "1.147273"
        and chances[..2] == [ratio(2, 3), ratio(2_788, 6_561)]
        and rounded(chances[19]) == "0.020345"
    })
  }

  check_solving_keeps_up("60 days of peeks", ring(60, :late), "1 on 1", before: "Guess 0")
}

// Four times the room that observing takes has to do, where 125 million cells would take gigabytes.
fn check_shop() {
  (cheap, dear) = (with_a_study(shop(500), price: "10"), with_a_study(shop(500), price: "300"))
  max_cells = 4 * 500 * 500
  check("a study of 500 outcomes", () => {
    solution = solve(cheap, max_cells)
    solution.expected_payoff == ratio(489, 1)
      and solution.purchases[0].probability == ratio(1, 1)
      and solution.expected_spend == ratio(10, 1)
      and solution.choose("Order", Map.of_pairs([("Study", "137")])) == "137"
      and solution.choose("Order", Map.of_pairs([("Study", "not bought")])) == "199"
  })

  check("observing what that study is of", () => {
    value_of_observing(cheap, "Demand", before: "Order", max_cells) == ratio(10, 1)
  })

  check("a study that costs all that it's worth", () => {
    solution = solve(dear, max_cells)
    solution.expected_payoff == ratio(199, 1)
      and solution.choose("Study", Map()) == "skip"
      and solution.expected_spend.is_zero()
  })
}

fn check_stock() {
  check("2 days of orders", () => solve(stock(2)).expected_payoff == ratio(81, 4))
  year = stock(365)
  check("365 days of orders", () => {
    solution = solve(year)
    orders =
      solution.policies.map(policy => policy.choices.map((held, order) => "{held[0]}:{order}"))
    rounded(solution.expected_payoff) == "5923.402577"
      and solution.policies[0].choices.values() == ["5"]
      and orders[1].join(" ") == "0:5 2:0 3:0 4:0 5:0 7:0 8:0 9:0 10:0"
      and orders[2..].all(rows => rows.size == 21)
      and solution.policies[364].choices.values().all(order => order == "0")
  })

  check_solving_keeps_up("365 days of orders", year, "Demand 0", before: "Order 0")
}

fn rounded(number: Fraction) -> Text { (number.to_float() else panic("too large")).to_fixed(6) }

// How time grows with size.

fn check_requests_ignore_size() {
  check_time(
    "asking to observe in a large network",
    time_of_requests(machine(500)),
    expected: time_of_requests(machine(2)),
  )
}

// Asks for an observation that's allowed, one that's refused and one that's misspelled.
fn time_of_requests(take network: Network) -> Duration {
  time_of(() => {
    for _ in 0..5_000 {
      network.observe("State 1", before: "Action 1")
      network.observe("State 2", before: "Action 1") catch :influenced(_, _) {}
      network.observe("Stat 1", before: "Action 1") catch :unknown_variable(_) {}
    }
  })
}

fn check_estimates_ignore_size() {
  check_time(
    "revising an estimate in a large network",
    time_of_estimates(machine(500)),
    expected: time_of_estimates(machine(2)),
  )
}

// Revises the first day's estimate, which all the later days follow from.
fn time_of_estimates(take network: Network) -> Duration {
  rows = [Row([], ["0.9", "0.1"])]
  time_of(() => {
    for _ in 0..5_000 { network.revise_chance("State 0", [], rows) }
  })
}

// A decision comes to influence a whole line of echoes, and then stops.
fn check_rewiring_is_one_pass() {
  var network = Network.new()
  network.add_decision("Pick", sides)
  add_coin(edit network, "Echo 0", "1/2", "1/2")
  start = Clock.monotonic()
  for at in 1..=20_000 { add_echo(edit network, "Echo {at}", "Echo {at - 1}") }
  building = Clock.monotonic() - start

  rewiring = time_of(() => {
    network.revise_chance("Echo 0", ["Pick"], sides.map(side => Row([side], ["1", "0"])))
    network.revise_chance("Echo 0", [], [Row([], ["1", "0"])])
  })

  check_time("revising what influences 20,000 variables", rewiring, expected: building)
}

// A list takes one solving for each observation in it, however many are refused or already made.
fn check_lists_cost_their_length() {
  for (name, network) in [
    ("nearly all made or refused", with_a_bet(machine(730))),
    ("nearly all made", with_a_bet(told(guesses(2_000), "Coin", before: "Guess 0"))),
    ("all open", with_a_bet(rumor(100))),
  ] {
    count = possible_observations(network).size
    check_time(
      "listing observations that are {name}",
      time_of(() => { _ = possible_observations(network) }),
      expected: time_of(() => { _ = value_of_observing(network, "Toss", "Bet") }) * count,
    )
  }
}

fn check_listing_nothing() {
  network = machine(730)
  check_time(
    "listing no observations",
    time_of(() => { _ = possible_observations(network) }),
    expected: time_of(() => { _ = value_of_observing(network, "State 0", "Action 0") }),
  )
}

// A limit forces a good order of elimination, and one as good has to be found without it.
fn check_no_limit_is_needed() {
  network = voters(9, days: 20)
  check_time(
    "solving a long process with no limit",
    time_of(() => { _ = solve(network) }),
    expected: time_of(() => { _ = solve(network, max_cells: 4_096) }),
  )
}

fn check_daily_processes() {
  for seed in 0..6 {
    network = daily_process(u64(seed), parts: 1 + seed % 2, days: 400, offers: none)
    check_solving_keeps_up("daily process {seed}", network, "Luck 0", before: "Decision 0")
  }
}

fn check_daily_offers() {
  for seed in 0..4 {
    offers = Added.all[seed % 2]
    network = daily_process(u64(seed), parts: 1, days: 1_500, offers)
    name = "daily process {seed}, with offers added {offers}"
    check_solving_keeps_up(name, network, "Luck 0", before: "Decision 0")
  }
}

// Valuing an observation finds the best payoff twice, and lists no situations or purchases.
fn check_solving_keeps_up(name: Str, network: Network, chance: Str, before: Str) {
  check_time("solving {name}", time_of(() => { _ = solve(network) }), expected: time_of(() => {
    _ = value_of_observing(network, chance, before)
  }))
}
