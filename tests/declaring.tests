import influence { Network, Problem, Row }
import ./attempts { refusal }

fn picnic() -> Network {
  var network = Network.new()
  network.add_chance("Sky", ["sun", "rain"], given: [], rows: [Row([], ["0.7", "0.3"])])
  network.add_decision("Place", ["park", "home"])
  network.add_chance("Mood", ["good", "bad"], given: ["Place"], rows: [
    Row(["home"], ["1/3", "2/3"]),
    Row(["park"], ["1", "0"]),
  ])
  network.add_decision("Dessert", ["cake", "fruit"])
  network.add_payoff("Cost", given: [], rows: [Row([], ["-5"])])
  network
}

fn refusal_of_rows(rows: [Row]) -> Text {
  refusal(picnic(), (edit network) => network.add_chance("Ants", ["few", "many"], ["Sky"], rows))
}

test "names and states have to be distinct" {
  var network = picnic()
  expect network.add_decision("Sky", ["a"]) fails :name_taken("Sky")
  expect network.add_chance("Place", ["a"], [], [Row([], ["1"])]) fails :name_taken("Place")
  expect network.add_payoff("Cost", [], [Row([], ["1"])]) fails :name_taken("Cost")
  expect network.add_decision("Drink", []) fails :no_states("Drink")
  expect network.add_decision("Drink", ["tea", "ale", "tea"]) fails :repeated_state("Drink", "tea")
  expect network.add_payoff("Fun", ["Sky", "Sky"], []) fails :repeated_given("Fun", "Sky")
}

test "a payoff may share a variable's name" {
  expect refusal(picnic(), (edit network) => network.add_payoff("Mood", [], [Row([], ["1"])]))
    == "accepted"
}

test "a table can only be given variables that are already there, so there are no cycles" {
  var network = picnic()
  expect network.add_chance("Ants", ["few"], ["Ants"], []) fails :unknown_variable("Ants")
  expect network.add_payoff("Fun", ["Cost"], []) fails :unknown_variable("Cost")
}

test "a table needs each of its rows once" {
  sun = Row(["sun"], ["1", "0"])
  rain = Row(["rain"], ["0", "1"])
  expect refusal_of_rows([rain, sun]) == "accepted"
  expect refusal_of_rows([sun]) == "the row [rain] of Ants is missing"
  expect refusal_of_rows([sun, rain, sun]) == "the row [sun] of Ants appears twice"
  expect refusal_of_rows([sun, rain, Row(["fog"], ["1", "0"])])
    == "the row [fog] of Ants has to name one state of each given variable"
  expect refusal_of_rows([sun, Row(["rain", "park"], ["1", "0"])])
    == "the row [rain, park] of Ants has to name one state of each given variable"
}

test "probabilities aren't negative, and add up to exactly 1" {
  sun = Row(["sun"], ["1", "0"])
  expect refusal_of_rows([sun, Row(["rain"], ["1"])]) == "the row [rain] of Ants needs 2 numbers"
  expect refusal_of_rows([sun, Row(["rain"], ["1.5", "-0.5"])])
    == "the row [rain] of Ants has a negative probability"
  expect refusal_of_rows([sun, Row(["rain"], ["0.333", "2/3"])])
    == "the row [rain] of Ants adds up to 2999/3000, and not to 1"
  expect Row([], ["50%"]) fails :not_a_number("50%")
}

test "a row of a payoff has one number" {
  var network = picnic()
  expect network.add_payoff("Fun", [], [Row([], ["1", "2"])]) fails :wrong_row_size("Fun", [], 1)
}

test "a table that could never be complete is refused without being built" {
  var network = Network.new()
  names = List.filled_by(100, at => "Switch {at}")
  for name in names { network.add_decision(name, ["off", "on"]) }
  expect network.add_payoff("Light", names, []) fails :missing_row("Light", _)
}

test "nothing is observed before a decision that influences it" {
  expect refusal(picnic(), (edit network) => network.observe("Mood", before: "Place"))
    == "Mood can't be observed until after Place, which influences it"
  expect refusal(picnic(), (edit network) => network.observe("Mood", before: "Dessert"))
    == "accepted"
  expect refusal(picnic(), (edit network) => network.observe("Sky", before: "Place")) == "accepted"
}

test "an observation is of a chance variable, before a decision" {
  var network = picnic()
  expect network.observe("Place", before: "Dessert") fails :not_a_chance_variable("Place")
  expect network.observe("Sky", before: "Mood") fails :not_a_decision("Mood")
  expect network.observe("Wind", before: "Place") fails :unknown_variable("Wind")
}

test "each refusal reads as a sentence that names what's wrong" {
  (problem, sentence) = each(
    (Problem.not_a_number("5%"), `"5%" isn't a number such as -70, 0.25 or 1/3`),
    (Problem.name_taken("Sky"), "Sky has already been added"),
    (Problem.unknown_variable("Wind"), "no decision or chance variable called Wind has been added"),
    (Problem.no_states("Drink"), "Drink needs at least one option or outcome"),
    (Problem.repeated_state("Drink", "tea"), "Drink lists tea twice"),
    (Problem.repeated_given("Fun", "Sky"), "Fun is given Sky twice"),
    (Problem.not_a_decision("Mood"), "Mood isn't a decision"),
    (Problem.not_a_chance_variable("Place"), "Place isn't a chance variable"),
    (Problem.missing_fact("Place", "Sky"), "the choice at Place depends on Sky"),
    (Problem.impossible_situation("Place", ["fog"]), "the situation [fog] can't arise at Place"),
    (Problem.too_large(8), "solving this needs a table of more than 8 cells (max_cells)"),
  )

  expect "{problem}" == sentence
}
