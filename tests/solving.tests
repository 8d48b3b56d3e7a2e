import influence { Network, Row, solve }
import ./examples { monty_hall, number, wildcatter }

test "the wildcatter tests, and drills unless the result is diffuse" {
  solution = solve(wildcatter())
  expect solution.expected_payoff == number("22.5")
  expect solution.policies.map(policy => policy.decision) == ["Test", "Drill"]
  expect solution.choose("Test", Map()) == "yes"

  (result, drill) = each(("diffuse", "no"), ("open", "yes"), ("closed", "yes"))
  expect solution.choose("Drill", Map.of_pairs([("Test", "yes"), ("Result", result)])) == drill
}

test "Monty Hall's contestant switches, but only gains if the open door is seen" {
  var network = monty_hall()
  expect solve(network).expected_payoff == number("1/3")

  network.observe("Opened", before: "Second")
  solution = solve(network)
  expect solution.expected_payoff == number("2/3")
  expect solution.choose("Second", Map.of_pairs([("First", "1"), ("Opened", "2")])) == "3"
}

test "choosing needs the facts that the policy depends on, and ignores the rest" {
  solution = solve(wildcatter())
  expect solution.choose("Test", Map.of_pairs([("Oil", "dry")])) == "yes"
  expect solution.choose("Drill", Map.of_pairs([("Test", "yes")])) fails :missing_fact(
    "Drill",
    "Result",
  )
  expect solution.choose("Drill", Map.of_pairs([
    ("Test", "yes"),
    ("Result", "ajar"),
  ])) fails :impossible_situation("Drill", ["yes", "ajar"])
  expect solution.choose("Oil", Map()) fails :not_a_decision("Oil")
}

test "an empty network is worth nothing" {
  solution = solve(Network.new())
  expect solution.expected_payoff == number("0") and solution.policies.is_empty()
}

test "a decision that changes nothing takes its first option" {
  var network = Network.new()
  network.add_decision("Hat", ["red", "blue"])
  network.add_payoff("Wage", [], [Row([], ["-1/3"])])
  solution = solve(network)
  expect solution.expected_payoff == number("-1/3")
  expect "{solution.policies[0]}" == "-> Hat\n-> red"
}

test "a policy leaves out what can't happen, but covers an earlier choice that wasn't the best" {
  solution = solve(wildcatter())
  expect "{solution.policies[1]}" == """
    Test  Result   -> Drill
    yes   diffuse  -> no
    yes   open     -> yes
    yes   closed   -> yes
    no    none     -> yes
    """

  expect solution.choose("Drill", Map.of_pairs([
    ("Test", "no"),
    ("Result", "open"),
  ])) fails :impossible_situation("Drill", ["no", "open"])
}
