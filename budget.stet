// How likely each offer is to be bought when the policies are followed.

import ./axis { Axis }
import ./elimination { Choices, Elimination, TooLarge, fits }
import ./factor { Factor }
import ./fraction { Fraction }
import ./network { Network }
import ./offer { goes_with }
import ./solution { Purchase }
import ./solver { table_of }

// Returns a purchase for each of these offers, and the expected spend on them all. `choices` has
// those of every decision and offer, by its number.
internal fn purchases(
  network: Network,
  offers: [Size],
  choices: Map<Size, Choices>,
  max_cells: Size,
) -> (List<Purchase>, Fraction) {
  var purchases = List<Purchase>(), spend = Fraction.whole(0)
  for offer in offers {
    probability = chance_of_buying(network, choices, offer, max_cells)
    spend = spend.add(probability.mul(network.offers[offer].price))
    purchases.push(Purchase { offer: network.variables[offer].name, probability })
  }

  (purchases, spend)
}

// With the policies followed, every variable is a chance variable. So this is the average of a
// payoff that's 1 for `buy` and 0 for `skip`, over all that leads to the choice.
fn chance_of_buying(
  network: Network,
  choices: Map<Size, Choices>,
  offer: Size,
  max_cells: Size,
) -> Fraction {
  best = choices[offer]
  buys = Factor(best.axes, best.options.map(option => Fraction.whole(option))).trimmed()
  var weights = List<Factor>(), involved = Set<Axis>(), waiting = copy buys.axes
  while waiting.pop() is some(axis) {
    if involved.has(axis) { continue }
    involved.add(axis)
    for weight in take weights_of(network, choices, axis, max_cells) {
      waiting.extend(weight.axes)
      weights.push(weight)
    }
  }

  var elimination = Elimination(weights, [buys], max_cells)
  elimination.average_over_all(involved.keys().sorted())
  elimination.expected_payoff()
}

// The tables whose product is proportional to the chance of each of a variable's states.
fn weights_of(
  network: Network,
  choices: Map<Size, Choices>,
  axis: Axis,
  max_cells: Size,
) -> List<Factor> {
  best = choices.get(axis.variable) else return [table_of(network, axis, max_cells)]
  if network.timeline.is_decision(axis.variable) {
    return [following(best, axis, max_cells, (option, state) => state == option)]
  }

  [
    table_of(network, axis, max_cells),
    following(best, axis, max_cells, (option, state) => goes_with(axis, option, state)),
  ]
}

// A table that's 1 where a variable's state goes with the option that's chosen, and 0 elsewhere.
fn following(best: Choices, axis: Axis, max_cells: Size, agree: fn(Int, Int) -> Bool) -> Factor {
  axes = copy best.axes + [axis]
  if not fits(axes, max_cells) { fail TooLarge {} }
  values = List.filled_by(best.options.size * axis.size, cell => {
    Fraction.whole(if agree(best.options[cell / axis.size], cell % axis.size) { 1 } else { 0 })
  })

  Factor(axes, values).trimmed()
}
