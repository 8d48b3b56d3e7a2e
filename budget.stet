// How likely each offer is to be bought when the policies are followed.

import ./elimination { Choices }
import ./factor { Factor, axes_in }
import ./forecast { Averages }
import ./fraction { Fraction }
import ./network { Network }
import ./ratio { Ratio }
import ./solution { Purchase }
import ./story { Story, are_choices }

// Returns a purchase for each of these offers, and the expected spend on them all. `choices` has
// those of every decision and offer, by its number, and `times` puts each after its policy's
// columns.
internal fn purchases(
  network: Network,
  offers: [Size],
  choices: Map<Size, Choices>,
  times: [Int],
  max_cells: Size,
) -> (List<Purchase>, Fraction) {
  proved require are_choices(network, choices)
  proved require every offer in offers { network.offers.has(offer) }
  claim if succeeds { is_budget(network, offers, result.0, result.1) }

  buys = offers.map(offer => buying(choices[offer]))
  story = Story.of_best_choices(network, choices, axes_in(buys), times, max_cells)
  averages = Averages(story, buys, max_cells)

  var purchases = List<Purchase>(), spend = Fraction.whole(0)
  for at, offer in offers {
    probability = averages.of(buys[at])
    spend = spend.add(probability.mul(network.offers[offer].price))
    purchases.push(Purchase { offer: network.variables[offer].name, probability })
  }

  (purchases, spend)
}

// Whether there's a purchase for each offer, in order, and the spend is their chances times their
// prices. It doesn't say what the chances are.
internal spec fn is_budget(
  network: Network,
  offers: [Size],
  purchases: [Purchase],
  spend: Fraction,
) -> Bool {
  purchases.size == offers.size
    and (every at, offer in offers {
      network.offers.has(offer) and purchases[at].offer == network.variables[offer].name
    })
    and spend.value() == spend_on(network, offers, purchases)
}

spec fn spend_on(network: Network, offers: [Size], purchases: [Purchase]) -> Ratio {
  number = offers.last() else return Ratio.zero()
  purchase = purchases.last() else return Ratio.zero()
  offer = network.offers.get(number) else return Ratio.zero()
  earlier = spend_on(network, offers[..offers.size - 1], purchases[..purchases.size - 1])
  earlier.plus(purchase.probability.value().times(offer.price.value()))
}

// A payoff that's 1 for `buy` and 0 for `skip`, so its average is the chance of buying.
fn buying(best: Choices) -> Factor {
  proved require best.are_among(2)
  claim every axis in result.axes { best.axes.has(axis) }

  Factor(best.axes, best.options.map(option => Fraction.whole(option))).trimmed()
}
