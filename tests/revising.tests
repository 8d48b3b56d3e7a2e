import influence {
  Fraction, Network, Problem, Row, possible_observations, solve, value_of_observing,
}
import ./attempts { refusal }
import ./examples { add_launch, add_market, launch, number, with_poll }

fn revise_demand(edit network: Network, high: Str, low: Str) {
  network.revise_chance("Demand", given: [], rows: [Row([], [high, low])])
}

fn payoff(network: Network) -> Fraction { solve(network).expected_payoff }

// Advertising is settled ahead of the demand, and costs 12, but doesn't yet influence anything.
fn with_advertising() -> Network {
  var network = Network.new()
  network.add_decision("Advertise", ["on", "off"])
  network.add_payoff("Fee", ["Advertise"], [Row(["on"], ["-12"]), Row(["off"], ["0"])])
  add_market(edit network, ["Survey"])
  add_launch(edit network)
  network
}

fn make_advertising_work(edit network: Network) {
  rows = [Row(["on"], ["0.6", "0.4"]), Row(["off"], ["0.4", "0.6"])]
  network.revise_chance("Demand", ["Advertise"], rows)
}

test "an estimate can be revised, and revised back" {
  var network = launch()
  revise_demand(edit network, "0.25", "0.75")
  expect payoff(network) == number("0") and solve(network).choose("Launch", Map()) == "no"
  expect value_of_observing(network, "Survey", before: "Launch") == number("10")

  revise_demand(edit network, "0.4", "0.6")
  expect payoff(network) == number("10") and solve(network).choose("Launch", Map()) == "yes"
  expect value_of_observing(network, "Survey", before: "Launch") == number("16")
}

test "a revised variable stays observed, and may be given fewer variables" {
  var network = launch()
  network.observe("Survey", before: "Launch")
  expect payoff(network) == number("26")

  rows = [Row(["high"], ["0.8", "0.2"]), Row(["low"], ["0.1", "0.9"])]
  network.revise_chance("Survey", ["Demand"], rows)
  expect payoff(network) == number("29")
  expect "{solve(network).policies[0]}" == "Survey  -> Launch\ngood    -> yes\nbad     -> no"

  network.revise_chance("Survey", [], [Row([], ["1/2", "1/2"])])
  expect payoff(network) == number("10")
  expect solve(network).choose("Launch", Map.of_pairs([("Survey", "bad")])) == "yes"
}

test "offers stay after a revision, and are planned for afresh" {
  var network = with_poll("2")
  network.add_offer("Trial", "Demand", before: "Launch", price: "15")
  revise_demand(edit network, "0.25", "0.75")
  solution = solve(network)
  expect solution.expected_payoff == number("107/8") and solution.expected_spend == number("73/8")
  expect solution.purchases.map(each => "{each.offer} {each.probability}")
    == ["Poll 1", "Trial 19/40"]
}

test "a revised variable may be given a chance variable that it wasn't" {
  var network = Network.new()
  network.add_chance("Economy", ["boom", "slump"], [], [Row([], ["1/2", "1/2"])])
  add_market(edit network, ["Survey"])
  add_launch(edit network)
  expect value_of_observing(network, "Economy", before: "Launch") == number("0")

  rows = [Row(["boom"], ["0.7", "0.3"]), Row(["slump"], ["0.1", "0.9"])]
  network.revise_chance("Demand", ["Economy"], rows)
  expect payoff(network) == number("10")
  expect possible_observations(network).map(each => "{each.chance} {each.before} {each.value}")
    == ["Economy Launch 35/2", "Demand Launch 30", "Survey Launch 16"]
}

test "a revised variable may be given a decision that it wasn't" {
  var network = with_advertising()
  network.observe("Survey", before: "Launch")
  expect payoff(network) == number("26") and solve(network).choose("Advertise", Map()) == "off"

  make_advertising_work(edit network)
  expect payoff(network) == number("106/3") and solve(network).choose("Advertise", Map()) == "on"
}

test "revising step by step shows where the advice changes" {
  var network = with_poll("10"), payoffs = List<Text>()
  for percent in 0..=100 {
    revise_demand(edit network, "{percent}/100", "{100 - percent}/100")
    solution = solve(network)
    advice = if 26 <= percent <= 53 { "buy" } else { "skip" }
    expect (percent, solution.choose("Poll", Map())) == (percent, advice)
    payoffs.push("{solution.expected_payoff}")
  }

  expect payoffs[25..27] == ["0", "16/15"] and payoffs[53..55] == ["448/15", "31"]
}

fn revising(name: Str, given: [Text], rows: [Row]) -> Text {
  refusal(with_poll("10"), (edit network) => network.revise_chance(name, given, rows))
}

fn even_rows(states: [Text]) -> List<Row> { states.map(state => Row([state], ["1/2", "1/2"])) }

test "a revised table is checked as a new one is" {
  expect revising("Demand", [], [Row([], ["0.5", "0.4"])])
    == "the row [] of Demand adds up to 9/10, and not to 1"
  expect revising("Demand", [], [Row([], ["0.5", "0.25", "0.25"])])
    == "the row [] of Demand needs 2 numbers"
  expect revising("Demand", [], [Row([], ["1.5", "-0.5"])])
    == "the row [] of Demand has a negative probability"
  expect revising("Survey", ["Demand"], even_rows(["high"])) == "the row [low] of Survey is missing"
  expect revising("Survey", ["Demand", "Demand"], []) == "Survey is given Demand twice"
  expect revising("Survey", ["Poll"], even_rows(["good", "bad", "not bought"]))
    == "Survey can't be given Poll, which is an offer"
  expect revising("Survey", ["Weather"], [])
    == "no decision or chance variable called Weather has been added"
}

test "a revised table can't be given its own variable, or a later one" {
  expect revising("Demand", ["Demand"], even_rows(["high", "low"]))
    == "Demand can't be given Demand, which wasn't added before it"
  expect revising("Demand", ["Survey"], even_rows(["good", "bad"]))
    == "Demand can't be given Survey, which wasn't added before it"
  expect revising("Survey", ["Launch"], even_rows(["yes", "no"]))
    == "Survey can't be given Launch, which wasn't added before it"
}

test "only a chance variable can be revised" {
  rows = [Row([], ["1/2", "1/2"])]
  expect revising("Launch", [], rows) == "Launch isn't a chance variable"
  expect revising("Poll", [], [Row([], ["1", "0", "0"])]) == "Poll isn't a chance variable"
  expect revising("Profit", [], [Row([], ["1"])])
    == "no decision or chance variable called Profit has been added"
  expect revising("Weather", [], rows)
    == "no decision or chance variable called Weather has been added"
}

test "a revision can't make a decision influence what's observed or offered before it" {
  var network = with_advertising()
  seen = each("Demand", "Survey")
  if each(false, true) {
    network.add_offer("Tip", seen, before: "Advertise", price: "1")
  } else {
    network.observe(seen, before: "Advertise")
  }

  before = network
  expect make_advertising_work(edit network) fails Problem.influenced(seen, "Advertise")
  expect network == before
}

test "what may be observed or offered afterward follows the revised table" {
  var network = with_advertising()
  make_advertising_work(edit network)
  expect network.observe("Survey", before: "Advertise") fails :influenced("Survey", "Advertise")
  expect network.add_offer("Poll", "Survey", "Advertise", "1") fails :influenced(_, "Advertise")
  expect possible_observations(network).all(each => each.before == "Launch")

  revise_demand(edit network, "0.4", "0.6")
  expect possible_observations(network) == possible_observations(with_advertising())
  network.observe("Survey", before: "Advertise")
  expect payoff(network) == number("26")
}

test "revising and adding can take turns" {
  var network = Network.new()
  network.add_decision("Advertise", ["on", "off"])
  network.add_payoff("Fee", ["Advertise"], [Row(["on"], ["-12"]), Row(["off"], ["0"])])
  add_market(edit network, [])
  make_advertising_work(edit network)

  network.add_chance("Survey", ["good", "bad"], ["Demand"], even_rows(["high", "low"]))
  expect network.observe("Survey", before: "Advertise") fails :influenced("Survey", "Advertise")
  add_launch(edit network)
  network.observe("Survey", before: "Launch")
  expect payoff(network) == number("28")

  rows = [Row(["high"], ["0.9", "0.1"]), Row(["low"], ["1/3", "2/3"])]
  network.revise_chance("Survey", ["Demand"], rows)
  expect payoff(network) == number("106/3")
}
