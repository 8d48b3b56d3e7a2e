part of offer

// An offer's table has probabilities, and half of each row is on `not bought`.
internal proof fn Offer.table_facts(self, states: States) {
  spec row = @table().along(@axis, states)

  claim @table().at(states).top >= 0
  claim Ratio.sum(row) == Ratio.one() and row[@chance.size].twice() == Ratio.one()

  prove half.top() == 1 and half.bottom() == 2
  prove half.value().twice() == Ratio.one()
  outcome = if @table().axes.size == 2 { states.of(@chance) } else { 0 }
  ratio.sum_of_one_term(row[..@chance.size], outcome)
}
