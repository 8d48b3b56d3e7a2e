import influence { Network, Row, possible_observations, solve, value_of_observing }
import ./attempts { refusal }
import ./examples { add_launch, add_market, launch, number, with_poll }

fn with_poll_and_trial() -> Network {
  var network = with_poll("2")
  network.add_offer("Trial", "Demand", before: "Launch", price: "15")
  network
}

// The survey can be bought before the lease is settled, or for less afterward.
fn with_lease(late_price: Str) -> Network {
  var network = Network.new()
  add_market(edit network, ["Survey"])
  network.add_decision("Lease", ["take", "leave"])
  add_launch(edit network)
  network.add_payoff(
    "Rent",
    ["Lease", "Launch"],
    [
      Row(["take", "yes"], ["-5"]),
      Row(["take", "no"], ["-5"]),
      Row(["leave", "yes"], ["-20"]),
      Row(["leave", "no"], ["0"]),
    ],
  )
  network.add_offer("Late", "Survey", before: "Launch", price: late_price)
  network.add_offer("Early", "Survey", before: "Lease", price: "10")
  network
}

test "a poll that's worth 16 is bought at 10, and is one column of the launch's policy" {
  solution = solve(with_poll("10"))
  expect solution.expected_payoff == number("16")
  expect "{solution.policies[0]}" == "-> Poll\n-> buy"
  expect "{solution.policies[1]}" == """
    Poll        -> Launch
    good        -> yes
    bad         -> no
    not bought  -> yes
    """
}

test "a poll that costs just what it's worth is skipped" {
  solution = solve(with_poll("16"))
  expect solution.expected_payoff == number("10") and solution.choose("Poll", Map()) == "skip"
}

test "a second purchase can depend on the first one's result" {
  solution = solve(with_poll_and_trial())
  expect solution.policies.map(policy => policy.decision) == ["Poll", "Trial", "Launch"]
  expect solution.expected_payoff == number("128/5") and solution.choose("Poll", Map()) == "buy"
  expect "{solution.policies[1]}" == """
    Poll        -> Trial
    good        -> buy
    bad         -> skip
    not bought  -> buy
    """

  (poll, trial, option) =
    each(("good", "not bought", "yes"), ("good", "low", "no"), ("bad", "not bought", "no"))
  expect solution.choose("Launch", Map.of_pairs([("Poll", poll), ("Trial", trial)])) == option
}

test "offers come up in the order that they were added" {
  var network = launch()
  network.add_offer("Trial", "Demand", before: "Launch", price: "15")
  network.add_offer("Poll", "Survey", before: "Launch", price: "2")
  solution = solve(network)
  expect solution.policies.map(policy => policy.decision) == ["Trial", "Poll", "Launch"]
  expect solution.expected_payoff == number("25")
  expect budget(network) == "Trial 1, Poll 0, spend 15"
}

test "an observation's value includes any price that it saves" {
  network = with_poll_and_trial()
  lines = possible_observations(network).map(each => "{each.chance} {each.before} {each.value}")
  expect lines == ["Demand Launch 72/5", "Survey Launch 2"]
  expect value_of_observing(network, "Survey", before: "Launch") == number("2")
}

test "a free observation comes before the offers, even if it's declared after them" {
  var network = with_poll_and_trial()
  network.observe("Survey", before: "Launch")
  solution = solve(network)
  expect solution.expected_payoff == number("138/5")
  expect "{solution.policies[0]}" == "-> Poll\n-> skip"
  expect "{solution.policies[1]}" == "Survey  -> Trial\ngood    -> buy\nbad     -> skip"
  expect budget(network) == "Poll 0, Trial 14/25, spend 42/5"
}

test "a variable can be offered before two decisions" {
  solution = solve(with_lease(late_price: "9"))
  expect solution.policies.map(policy => policy.decision) == ["Early", "Lease", "Late", "Launch"]
  expect solution.expected_payoff == number("66/5")

  (early, lease, late) =
    each(("good", "take", "skip"), ("bad", "leave", "skip"), ("not bought", "take", "buy"))
  facts: Map<Text, Text> = Map.of_pairs([("Early", early), ("Lease", each("take", "leave"))])
  expect solution.choose("Lease", facts) == lease and solution.choose("Late", facts) == late
}

test "a lookup can follow a skip that wasn't the best, but not results that disagree" {
  solution = solve(with_lease(late_price: "9"))
  var facts =
    Map<Text, Text>.of_pairs([("Lease", "take"), ("Early", "not bought"), ("Late", "bad")])
  expect solution.choose("Launch", facts) == "no"

  facts["Early"] = "good"
  expect solution.choose("Launch", facts) fails :impossible_situation("Launch", _)
}

test "it pays to wait for a later offer that's cheap enough" {
  solution = solve(with_lease(late_price: "6"))
  expect solution.expected_payoff == number("15") and solution.choose("Early", Map()) == "skip"
}

test "a price is written like any other number, and may be 0" {
  (price, payoff) = each(("0", "26"), ("2.5", "23.5"), ("1/3", "77/3"))
  expect solve(with_poll(price)).expected_payoff == number(payoff)
}

// Each offer's chance of being bought, and then the expected spend.
fn budget(network: Network) -> Text {
  solution = solve(network)
  chances = solution.purchases.map(purchase => "{purchase.offer} {purchase.probability}")
  (chances + ["spend {solution.expected_spend}"]).join(", ")
}

test "the budget has each offer's chance of being bought, in the order that they come up" {
  expect budget(launch()) == "spend 0"
  expect budget(with_poll("10")) == "Poll 1, spend 10"
  expect budget(with_poll("16")) == "Poll 0, spend 0"
  expect budget(with_poll_and_trial()) == "Poll 1, Trial 14/25, spend 52/5"
  expect budget(with_lease(late_price: "9")) == "Early 1, Late 0, spend 10"
  expect budget(with_lease(late_price: "6")) == "Early 0, Late 1, spend 6"
}

test "a free poll is skipped once a trial has shown the demand" {
  var network = launch()
  network.add_offer("Trial", "Demand", before: "Launch", price: "0")
  network.add_offer("Poll", "Survey", before: "Launch", price: "0")
  solution = solve(network)
  expect solution.expected_payoff == number("40")
  expect budget(network) == "Trial 1, Poll 0, spend 0"
  expect "{solution.policies[1]}" == """
    Trial       -> Poll
    high        -> skip
    low         -> skip
    not bought  -> buy
    """
}

test "an offer of a sure thing is skipped, and its other outcomes get no rows" {
  var network = launch()
  network.revise_chance("Demand", [], [Row([], ["1", "0"])])
  network.add_offer("Trial", "Demand", before: "Launch", price: "0")
  solution = solve(network)
  expect solution.expected_payoff == number("100") and solution.choose("Trial", Map()) == "skip"
  expect "{solution.policies[1]}" == """
    Trial       -> Launch
    high        -> yes
    not bought  -> yes
    """

  answer = solution.choose("Launch", Map.of_pairs([("Trial", "low")])) catch e { "{e}" }
  expect answer == "the situation [low] can't arise at Launch"
}

test "columns are in the order that they were added, whether they're offered or observed" {
  var network = launch()
  is_poll_first = each(false, true)
  if is_poll_first {
    network.add_offer("Poll", "Survey", before: "Launch", price: "2")
  }

  rows = [Row(["high"], ["0.9", "0.1"]), Row(["low"], ["1/3", "2/3"])]
  network.add_chance("Rumor", ["good", "bad"], ["Demand"], rows)
  network.observe("Rumor", before: "Launch")
  if not is_poll_first {
    network.add_offer("Poll", "Survey", before: "Launch", price: "2")
  }

  solution = solve(network)
  expect solution.expected_payoff == number("2096/75")
  expect "{solution.policies[0]}" == "Rumor  -> Poll\ngood   -> buy\nbad    -> skip"
  expect budget(network) == "Poll 14/25, spend 28/25"
  expect solution.policies[1].depends_on
    == if is_poll_first { ["Poll", "Rumor"] } else { ["Rumor", "Poll"] }
}

test "an offer's names are compared exactly, so demand isn't Demand" {
  var network = launch()
  expect network.add_offer("Trial", "demand", "Launch", "5") fails :unknown_variable("demand")
  network.add_offer("demand", "Demand", before: "Launch", price: "5.")
  expect solve(network).expected_payoff == number("35")
  expect budget(network) == "demand 1, spend 5"
}

test "seven surveys are bought one by one, until the answer is clear enough" {
  surveys = List.filled_by(7, at => "S{at + 1}")
  var network = launch(surveys)
  for survey in surveys {
    network.add_offer("Buy {survey}", survey, before: "Launch", price: "2")
  }

  // The largest table has an axis for each result, and for the demand and the launch.
  max_cells = 3.pow(7) * 2 * 2
  solution = solve(network, max_cells)
  expect solution.expected_payoff == number("125262659/4218750")
  expect solution.purchases.map(purchase => "{purchase.probability}")
    == ["1", "1", "547/750", "1729/7500", "1729/7500", "1149539/6750000", "3594323/67500000"]
  expect solution.expected_spend == number("230441713/33750000")
  expect solve(network, max_cells - 1) fails :too_large(_)
}

test "unrelated offers are solved apart" {
  var network = Network.new()
  for at in 0..40 {
    add_market(edit network, ["Survey"], suffix: " {at}")
    add_launch(edit network, suffix: " {at}")
    network.add_offer("Poll {at}", "Survey {at}", before: "Launch {at}", price: "10")
  }

  solution = solve(network, max_cells: 12)
  expect solution.expected_payoff == number("640") and solution.expected_spend == number("400")
  expect solution.purchases.map(purchase => purchase.probability) == List.filled(40, number("1"))
}

// The launch with a poll, and with two variables that can't be offered before it.
fn with_pitfalls() -> Network {
  var network = with_poll("10")
  network.add_chance(
    "Sales",
    ["many", "few"],
    ["Launch"],
    [Row(["yes"], ["1/2", "1/2"]), Row(["no"], ["0", "1"])],
  )
  network.add_chance("Audit", ["passed", "not bought"], [], [Row([], ["1/2", "1/2"])])
  network
}

fn offering(name: Str, chance: Str, before: Str, price: Str) -> Text {
  refusal(with_pitfalls(), (edit network) => network.add_offer(name, chance, before, price))
}

test "an offer with a mistake in it is refused" {
  expect solve(with_pitfalls()).expected_payoff == number("16")
  expect offering("Tip", "Sales", "Launch", "1")
    == "Sales can't be observed until after Launch, which influences it"
  expect offering("Tip", "Audit", "Launch", "1")
    == `Audit can't be offered, since it has an outcome called "not bought"`
  expect offering("Tip", "Launch", "Launch", "1") == "Launch isn't a chance variable"
  expect offering("Tip", "Demand", "Survey", "1") == "Survey isn't a decision"
  expect offering("Tip", "Wind", "Launch", "1")
    == "no decision or chance variable called Wind has been added"
  expect offering("Tip", "Demand", "Launch", "-1") == "Tip has a negative price"
  expect offering("Tip", "Demand", "Launch", "ten")
    == `"ten" isn't a number such as -70, 0.25 or 1/3`
}

test "offers share their names with decisions and chance variables, but not with payoffs" {
  start = with_pitfalls()
  expect offering("Demand", "Survey", "Launch", "1") == "Demand has already been added"
  expect offering("Poll", "Demand", "Launch", "1") == "Poll has already been added"
  expect refusal(start, (edit network) => network.add_decision("Poll", ["yes"]))
    == "Poll has already been added"
  expect refusal(start, (edit network) => network.add_chance("Poll", ["yes"], [], [Row([], ["1"])]))
    == "Poll has already been added"
  expect offering("Profit", "Demand", "Launch", "1") == "accepted"
}

test "an offer's name can't stand for a chance variable or a decision" {
  start = with_pitfalls()
  expect refusal(start, (edit network) => network.add_payoff("Fee", ["Poll"], []))
    == "Fee can't be given Poll, which is an offer"
  expect refusal(start, (edit network) => network.add_chance("Leak", ["yes"], ["Poll"], []))
    == "Leak can't be given Poll, which is an offer"
  expect refusal(start, (edit network) => network.observe("Poll", before: "Launch"))
    == "Poll isn't a chance variable"
  expect refusal(start, (edit network) => network.observe("Demand", before: "Poll"))
    == "Poll isn't a decision"
  expect offering("Tip", "Poll", "Launch", "1") == "Poll isn't a chance variable"
  expect offering("Tip", "Demand", "Poll", "1") == "Poll isn't a decision"
  expect value_of_observing(with_poll("10"), "Poll", "Launch") fails :not_a_chance_variable("Poll")
  expect value_of_observing(with_poll("10"), "Demand", "Poll") fails :not_a_decision("Poll")
}
