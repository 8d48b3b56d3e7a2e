import ./fraction { Fraction }

// Why a request was refused. A `table` is the name of a chance variable or a payoff, and `when` is
// the states that pick one of its rows.
pub type Problem =
  | not_a_number(text: Text)
  | name_taken(name: Text)
  | unknown_variable(name: Text)
  | no_states(variable: Text)
  | repeated_state(variable: Text, state: Text)
  | repeated_given(table: Text, variable: Text)
  | given_an_offer(table: Text, offer: Text)
  | not_added_before(table: Text, variable: Text)
  | unknown_row(table: Text, when: List<Text>)
  | repeated_row(table: Text, when: List<Text>)
  | missing_row(table: Text, when: List<Text>)
  | wrong_row_size(table: Text, when: List<Text>, expected: Int)
  | negative_probability(table: Text, when: List<Text>)
  | wrong_total(table: Text, when: List<Text>, total: Fraction)
  | not_a_decision(name: Text)
  | not_a_chance_variable(name: Text)
  | influenced(variable: Text, by: Text)
  | negative_price(offer: Text)
  | reserved_outcome(variable: Text, outcome: Text)
  | missing_fact(decision: Text, variable: Text)
  | impossible_situation(decision: Text, situation: List<Text>)
  | too_large(max_cells: Size)

Problem is Shown {
  fn text(self) -> Text {
    match self {
      :not_a_number(text) => "\"{text}\" isn't a number such as -70, 0.25 or 1/3"
      :name_taken(name) => "{name} has already been added"
      :unknown_variable(name) => "no decision or chance variable called {name} has been added"
      :no_states(variable) => "{variable} needs at least one option or outcome"
      :repeated_state(variable, state) => "{variable} lists {state} twice"
      :repeated_given(table, variable) => "{table} is given {variable} twice"
      :given_an_offer(table, offer) => "{table} can't be given {offer}, which is an offer"
      :not_added_before(table, variable) =>
        "{table} can't be given {variable}, which wasn't added before it"
      :unknown_row(table, when) => "{row(table, when)} has to name one state of each given variable"
      :repeated_row(table, when) => "{row(table, when)} appears twice"
      :missing_row(table, when) => "{row(table, when)} is missing"
      :wrong_row_size(table, when, expected) =>
        "{row(table, when)} needs {expected.with_noun("number", "numbers")}"
      :negative_probability(table, when) => "{row(table, when)} has a negative probability"
      :wrong_total(table, when, total) => "{row(table, when)} adds up to {total}, and not to 1"
      :not_a_decision(name) => "{name} isn't a decision"
      :not_a_chance_variable(name) => "{name} isn't a chance variable"
      :influenced(variable, by) =>
        "{variable} can't be observed until after {by}, which influences it"
      :negative_price(offer) => "{offer} has a negative price"
      :reserved_outcome(variable, outcome) =>
        "{variable} can't be offered, since it has an outcome called \"{outcome}\""
      :missing_fact(decision, variable) => "the choice at {decision} depends on {variable}"
      :impossible_situation(decision, situation) =>
        "the situation [{situation.join(", ")}] can't arise at {decision}"
      :too_large(max_cells) =>
        "solving this needs a table of more than {max_cells} cells (max_cells)"
    }
  }
}

fn row(table: Str, when: [Text]) -> Text { "the row [{when.join(", ")}] of {table}" }
