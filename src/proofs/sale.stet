// Lemmas for the claims of sale.stet.
part of sale

proof fn count_by_owner(positions: [Position]) {
  require every position in positions { count_of(position.lots) == position.common }

  claim count_of(lots_of(positions)) == positions.sum(position => position.common)

  if not positions.is_empty() { count_by_owner(positions[..positions.size - 1]) }
}

proof fn owed_by_owner(value: ShareValue, positions: [Position]) {
  claim value.owed_to(lots_of(positions)) == positions.sum(position => value.owed_to(position.lots))

  if not positions.is_empty() { owed_by_owner(value, positions[..positions.size - 1]) }
}

proof fn percentage_is_within_price(value: ShareValue, price: Int, lots: [Lot], investors: Lot) {
  require investors.exercise_price == 0, value.divides(price, lots + [investors])

  claim value.owed_to([investors]) == investors.count * value.ticks
  claim 0 <= investors.count * value.ticks / value.cent() <= price
  claim if count_of(lots) == 0 { investors.count * value.ticks / value.cent() == price }

  prove value.owed_to(lots + [investors]) == value.owed_to(lots) + value.owed_to([investors])
  prove if count_of(lots) == 0 {
    every lot in lots { lot.count == 0 }
  }

  prove if count_of(lots) == 0 { value.owed_to(lots) == 0 }
}

proof fn same_lots(payouts: [Payout], positions: [Position]) {
  require payouts.size == positions.size, every i, paid in payouts { paid.position == positions[i] }

  claim identical(all_lots(payouts), lots_of(positions))

  if not payouts.is_empty() {
    same_lots(payouts[..payouts.size - 1], positions[..payouts.size - 1])
  }
}
