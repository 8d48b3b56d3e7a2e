// How likely each offer is to be bought when the policies are followed.

import ./axis { Axis, States, are_distinct, cell_count, cell_splits }
import ./elimination { Choices }
import ./factor { Factor, axes_in, mentions }
import ./forecast { Forecast, Story }
import ./fraction { Fraction }
import ./full_tree { Diagram }
import ./limit { TooLarge, fits }
import ./network { Network, is_declared }
import ./offer { goes_with }
import ./optimum { is_solved, table_of }
import ./ratio { Ratio }
import ./solution { Purchase }
import ./tree { are_weights }

// Returns a purchase for each of these offers, and the expected spend on them all. `choices` has
// those of every decision and offer, by its number, and `times` puts each after its policy's
// columns.
internal fn purchases(
  network: Network,
  offers: [Size],
  choices: Map<Size, Choices>,
  times: [Int],
  max_cells: Size,
) -> (List<Purchase>, Fraction) {
  proved require are_choices(network, choices)
  proved require every offer in offers { network.offers.has(offer) }
  claim if succeeds { is_budget(network, offers, result.0, result.1) }

  buys = offers.map(offer => buying(choices[offer]))
  story = story_behind(network, choices, axes_in(buys), times, max_cells)
  forecast = Forecast(story, buys.map(each => each.axes), :odds, max_cells)

  var purchases = List<Purchase>(), spend = Fraction.whole(0)
  for at, offer in offers {
    probability = forecast.average_of(buys[at])
    spend = spend.add(probability.mul(network.offers[offer].price))
    purchases.push(Purchase { offer: network.variables[offer].name, probability })
  }

  (purchases, spend)
}

// Whether there's a purchase for each offer, in order, and the spend is their chances times their
// prices. It doesn't say what the chances are.
internal spec fn is_budget(
  network: Network,
  offers: [Size],
  purchases: [Purchase],
  spend: Fraction,
) -> Bool {
  purchases.size == offers.size
    and (every at, offer in offers {
      network.offers.has(offer) and purchases[at].offer == network.variables[offer].name
    })
    and spend.value() == spend_on(network, offers, purchases)
}

spec fn spend_on(network: Network, offers: [Size], purchases: [Purchase]) -> Ratio {
  number = offers.last() else return Ratio.zero()
  purchase = purchases.last() else return Ratio.zero()
  offer = network.offers.get(number) else return Ratio.zero()
  earlier = spend_on(network, offers[..offers.size - 1], purchases[..purchases.size - 1])
  earlier.plus(purchase.probability.value().times(offer.price.value()))
}

spec fn are_choices(network: Network, choices: Map<Size, Choices>) -> Bool {
  every turn, best in choices { is_solved(Diagram.of(network), turn, best) }
}

// A payoff that's 1 for `buy` and 0 for `skip`, so its average is the chance of buying.
fn buying(best: Choices) -> Factor {
  proved require best.are_among(2)
  claim every axis in result.axes { best.axes.has(axis) }

  Factor(best.axes, best.options.map(option => Fraction.whole(option))).trimmed()
}

// With the policies followed, every variable is a chance variable. This has the tables of some
// variables, and of all that leads to them.
fn story_behind(
  network: Network,
  choices: Map<Size, Choices>,
  axes: [Axis],
  times: [Int],
  max_cells: Size,
) -> Story {
  proved require are_choices(network, choices)
  proved require every axis in axes { is_declared(network.variables, axis) }
  claim if succeeds { result.has_weights() }

  var tables = Map<Axis, List<Factor>>(), waiting = copy axes
  while waiting.pop() is some(axis) {
    invariant every _, weights in tables { are_weights(weights) }
    invariant every each in waiting { is_declared(network.variables, each) }

    if tables.has(axis) { continue }
    weights = weights_of(network, choices, axis, max_cells)
    waiting.extend(axes_in(weights))
    tables[axis] = weights
  }

  Story { tables, times }
}

// The tables whose product is proportional to the chance of each of a variable's states.
fn weights_of(
  network: Network,
  choices: Map<Size, Choices>,
  axis: Axis,
  max_cells: Size,
) -> List<Factor> {
  proved require are_choices(network, choices) and is_declared(network.variables, axis)
  claim if succeeds {
    are_weights(result) and every each: Axis {
      if mentions(result, each) { is_declared(network.variables, each) }
    }
  }

  if network.timeline.is_decision(axis.variable) {
    return [following(choices[axis.variable], axis, max_cells, (option, state) => state == option)]
  }

  proof Diagram.of(network).tables_are_weights([axis])
  table = table_of(network, axis, max_cells).trimmed()
  if not network.timeline.is_offer(axis.variable) { return [table] }

  // The policy drops the side of the offer's coin that disagrees with it.
  best = choices[axis.variable]
  [table, following(best, axis, max_cells, (option, state) => goes_with(axis, option, state))]
}

// A table that's 1 where a variable's state goes with the option that's chosen, and 0 elsewhere.
fn following(best: Choices, axis: Axis, max_cells: Size, agree: fn(Int, Int) -> Bool) -> Factor {
  proved require are_distinct(best.axes) and not best.axes.has(axis)
  proved require best.options.size == cell_count(best.axes)
  claim if succeeds {
    are_weights([result]) and every each in result.axes { each == axis or best.axes.has(each) }
  }

  axes = copy best.axes + [axis]
  proof cell_splits(axes, best.axes.size, States.first())
  if not fits(axes, max_cells) { fail TooLarge {} }
  values = List.filled_by(best.options.size * axis.size, cell => {
    Fraction.whole(if agree(best.options[cell / axis.size], cell % axis.size) { 1 } else { 0 })
  })

  Factor(axes, values).trimmed()
}
