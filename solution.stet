// What solving a network gives, in the user's own names.

import unicode
import ./fraction { Fraction }
import ./problem { Problem }

// There's a policy for each decision, in the order that they're made.
pub data Solution { expected_payoff: Fraction, policies: List<Policy> }

// What to do at one decision. Each key of `choices` is a situation, which has one state of each
// variable in `depends_on`, and its value is the option to take. It has every situation that can
// arise, even after an earlier choice that wasn't the best, and no others.
pub data Policy { decision: Text, depends_on: List<Text>, choices: Map<List<Text>, Text> }

// Returns the option to take. `facts` has the states of variables, by name, and any that the
// decision's policy doesn't depend on are ignored.
pub fn Solution.choose(self, decision: Str, facts: Map<Text, Text>) -> Text fails Problem {
  policy =
    @policies.first_where(each => each.decision == decision) else fail :not_a_decision(decision)
  situation =
    policy.depends_on.map(name => facts.get(name) else fail Problem.missing_fact(decision, name))
  policy.choices.get(situation) else fail :impossible_situation(decision, situation)
}

Policy is Shown {
  fn text(self) -> Text {
    var lines: List<List<Text>> = [@depends_on + ["-> {@decision}"]]
    for situation, option in @choices { lines.push(copy situation + ["-> {option}"]) }
    unicode.format_table(lines, []).trim_suffix("\n")
  }
}
