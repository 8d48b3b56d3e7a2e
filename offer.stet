// The tables that stand for an offer.
//
// An offer's result is one variable. It has a state for each outcome of what's for sale, and then
// one for `not bought`, so whether it was bought takes no axis of its own in any later table.

import ./axis { Axis, States, cell_count, cell_of }
import ./factor { Factor }
import ./fraction { Fraction }
import ./ratio { Ratio }

internal const not_bought = "not bought"

// A tie goes to the first.
internal const purchase_options: List<Text> = ["skip", "buy"]

const zero = Fraction.whole(0)
const half = Fraction.ratio(1, 2) else panic("2 isn't 0")

internal type Offer {
  internal readonly chance: Axis,
  internal readonly axis: Axis,
  internal readonly price: Fraction,
  // A payoff, which is minus the price for each result but `not bought`.
  internal readonly cost: Factor,
}
  claim @axis.size == @chance.size + 1 and @cost.axes == [@axis]
  claim every states: States {
    paid = if states.of(@axis) < @chance.size { @price.value() } else { Ratio.zero() }
    @cost.at(states).plus(paid) == Ratio.zero()
  }

internal fn Offer.new(chance: Axis, axis: Axis, take price: Fraction) -> Offer {
  proved require axis.size == chance.size + 1
  claim result.chance == chance and result.axis == axis and result.price == price

  amounts = List.filled(chance.size, zero.sub(price)) + [zero]
  Offer { chance, axis, price, cost: Factor([axis], amounts) }
}

// The result's probabilities if the offer were bought on the toss of a coin. That makes it a chance
// variable like any other, until a choice overrules the coin.
internal fn Offer.odds(self) -> Factor {
  size = @axis.size
  Factor([@chance, @axis], List.filled_by(@chance.size * size, cell => {
    if cell % size == cell / size or cell % size == size - 1 { half } else { zero }
  }))
}

// The weight that overrules the coin. It's 0 for the results that don't go with a choice to skip or
// to buy, and doubles the rest.
internal fn overruling(purchase: Axis, offer: Axis) -> Factor {
  proved require purchase.size == 2 and purchase != offer

  Factor([purchase, offer], List.filled_by(purchase.size * offer.size, cell => {
    Fraction.whole(if goes_with(offer, cell / offer.size, cell % offer.size) { 2 } else { 0 })
  }))
}

// Whether a result can follow one of the `purchase_options`.
internal fn goes_with(offer: Axis, option: Int, state: Int) -> Bool {
  (option == 0) == (state == offer.size - 1)
}
