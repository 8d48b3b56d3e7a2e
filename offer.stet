// How an offer is solved, and the tables that stand for it.
//
// To a user, an offer is a choice to skip or to buy. So it takes a turn, as a decision does, and it
// gets a policy. Inside, it has three parts:
//
// 1. Its *result* is its only variable. That has a state for each outcome of what's for sale, and
//    then one for `not bought`, so whether it was bought takes no axis of its own in any later
//    table. `Timeline.is_offer` says which variables are results.
// 2. A *coin* stands in for the choice at first. The solver works backward, so it needs the
//    result's odds before it has made that choice. `Offer.odds` supposes that a toss decides, which
//    puts 1/2 on the true outcome and 1/2 on `not bought`. Each later choice knows the result, so
//    that halves all of its options alike, and the best one stays the best.
// 3. The *purchase* is the real choice. When the solver gets back to the offer, it adds a two-way
//    axis for it, and a weight that overrules the coin. For each option, that weight drops the side
//    of the coin that disagrees, and doubles the other from 1/2 back to 1. The result is then
//    averaged out, and the purchase is maximized over like any decision.
//
// The full tree has the same coin, so its `skip_or_buy` doubles too. Following a policy drops one
// side of the coin but doesn't double the other, since a story's odds only have to be in
// proportion.

part proofs/offer

import ./axis { Axis, States, cell_count, cell_of }
import ./factor { Factor }
import ./fraction { Fraction }
import ./ratio { Ratio }

internal const not_bought = "not bought"

// A tie goes to the first.
internal const purchase_options: List<Text> = ["skip", "buy"]

const zero = Fraction.whole(0)
const half = Fraction.ratio(1, 2) else panic("2 isn't 0")

internal type Offer {
  // What's for sale, and the variable that holds the result.
  internal readonly chance: Axis,
  internal readonly axis: Axis,
  internal readonly price: Fraction,
  // A payoff, which is minus the price for each result but `not bought`.
  internal readonly cost: Factor,
}
  claim @axis.size == @chance.size + 1 and @cost.axes == [@axis]
  claim every states: States {
    paid = if states.of(@axis) < @chance.size { @price.value() } else { Ratio.zero() }
    @cost.at(states).plus(paid) == Ratio.zero()
  }

internal fn Offer.new(chance: Axis, axis: Axis, take price: Fraction) -> Offer {
  proved require axis.size == chance.size + 1
  claim result.chance == chance and result.axis == axis and result.price == price

  amounts = List.filled(chance.size, zero.sub(price)) + [zero]
  Offer { chance, axis, price, cost: Factor([axis], amounts) }
}

// The result's probabilities while the coin decides, as the full tree has them.
internal spec fn Offer.table(self) -> Factor {
  opaque

  claim result.axes == if @fits_in_a_list() { [@chance, @axis] } else { [@axis] }
  claim every states: States {
    outcome = if @fits_in_a_list() { states.of(@chance) } else { 0 }
    is_possible = states.of(@axis) == outcome or states.of(@axis) == @chance.size
    result.at(states) == if is_possible { half.value() } else { Ratio.zero() }
  }

  axes = if @fits_in_a_list() { [@chance, @axis] } else { [@axis] }
  values = range_list(0, cell_count(axes)).map(cell => odds_at(cell, @axis))
  prove every states: States {
    outcome = if @fits_in_a_list() { states.of(@chance) } else { 0 }
    cell_of(axes, states) / @axis.size == outcome
      and cell_of(axes, states) % @axis.size == states.of(@axis)
  }

  Factor(axes, values)
}

spec fn odds_at(cell: Int, offer: Axis) -> Fraction {
  if cell % offer.size == cell / offer.size or cell % offer.size == offer.size - 1 {
    half
  } else {
    zero
  }
}

// No list can hold the table for many millions of outcomes. Solving is then refused, so any will
// do.
spec fn Offer.fits_in_a_list(self) -> Bool { cell_count([@chance, @axis]) <= Size.max_items() }

// The same probabilities, as the solver builds them.
internal fn Offer.odds(self) -> Factor {
  claim result == @table()

  values = List.filled_by(@chance.size * @axis.size, cell => {
    (outcome, state) = (cell / @axis.size, cell % @axis.size)
    if state == outcome or state == @chance.size { half } else { zero }
  })

  Factor([@chance, @axis], values)
}

// The axis of the choice to skip or to buy. It takes the first number that no variable has. All the
// offers can share it, since it's gone again before the next one is eliminated.
internal fn purchase_axis(variable_count: Size) -> Axis {
  Axis { variable: variable_count, size: purchase_options.size }
}

// The weight that overrules the coin. It's 0 for the results that don't go with a choice to skip or
// to buy, and doubles the rest.
internal fn overruling(purchase: Axis, offer: Axis) -> Factor {
  proved require purchase.size == 2 and purchase != offer
  claim is_overruling(result, purchase, offer)

  Factor([purchase, offer], List.filled_by(purchase.size * offer.size, cell => {
    Fraction.whole(if goes_with(offer, cell / offer.size, cell % offer.size) { 2 } else { 0 })
  }))
}

internal spec fn is_overruling(table: Factor, purchase: Axis, offer: Axis) -> Bool {
  table.axes == [purchase, offer] and every states: States {
    agree = (states.of(purchase) == 0) == (states.of(offer) == offer.size - 1)
    table.at(states) == if agree { Ratio.one().twice() } else { Ratio.zero() }
  }
}

// Whether a result can follow one of the `purchase_options`.
internal fn goes_with(offer: Axis, option: Int, state: Int) -> Bool {
  (option == 0) == (state == offer.size - 1)
}
