// What solving a network gives, in the user's own names.

import unicode
import ./fraction { Fraction }
import ./problem { Problem }

// There's a policy for each decision and each offer, and a purchase for each offer, in the order
// that they come up. `expected_spend` has already been taken out of `expected_payoff`.
pub data Solution {
  expected_payoff: Fraction,
  policies: List<Policy>,
  purchases: List<Purchase>,
  expected_spend: Fraction,
}

// The chance that an offer is bought when the policies are followed.
pub data Purchase { offer: Text, probability: Fraction }

// What to do at one decision. Each key of `choices` is a situation, which has one state of each
// variable in `depends_on`, and its value is the option to take. It has every situation that can
// arise, even after an earlier choice that wasn't the best, and no others.
//
// An offer is a decision with the options `skip` and `buy`. In a later policy's `depends_on`, its
// state is the outcome that was seen, or `not bought`.
pub data Policy { decision: Text, depends_on: List<Text>, choices: Map<List<Text>, Text> }

// Returns the option to take. `facts` has the states of variables, by name, and any that the
// policy of this decision or offer doesn't depend on are ignored.
pub fn Solution.choose(self, decision: Str, facts: Map<Text, Text>) -> Text fails Problem {
  spec found = @policies.first_where(each => each.decision == decision)

  claim succeeds
    == (found is some(policy)
      and any situation, _ in policy.choices { policy.fits(facts, situation) })
  claim if succeeds {
    found is some(policy) and every situation, option in policy.choices {
      if policy.fits(facts, situation) { result == option }
    }
  }

  policy =
    @policies.first_where(each => each.decision == decision) else fail :not_a_decision(decision)
  situation =
    policy.depends_on.map(name => facts.get(name) else fail Problem.missing_fact(decision, name))
  policy.choices.get(situation) else fail :impossible_situation(decision, situation)
}

spec fn Policy.fits(self, facts: Map<Text, Text>, situation: [Text]) -> Bool {
  situation.size == @depends_on.size
    and every at, name in @depends_on { facts.get(name) == situation[at] }
}

Policy is Shown {
  fn text(self) -> Text {
    var lines: List<List<Text>> = [@depends_on + ["-> {@decision}"]]
    for situation, option in @choices { lines.push(copy situation + ["-> {option}"]) }
    unicode.format_table(lines, []).trim_suffix("\n")
  }
}
