// Rules about options that follow from the claims of a Settlement.
part of sale

// Apart from an odd cent, an owner gets no more than the share value for each share and exercised
// option, less what those cost. With none to exercise, they don't get an odd cent either.
pub proof fn options_pay_their_price(settlement: Settlement, paid: Payout) {
  require settlement.payouts.has(paid)

  spec value = settlement.share_value
  spec exercised = paid.position.lots.filter(lot => value.is_above(lot.exercise_price))

  claim (paid.for_common.units - 1) * value.cent()
    < count_of(exercised) * value.ticks - cost_of(exercised) * value.shares
  claim if count_of(exercised) == 0 { paid.for_common == 0 }

  only_exercised_lots_are_owed(value, paid.position.lots)
}

spec fn cost_of(lots: [Lot]) -> Int {
  claim result >= 0

  lots.sum(lot => lot.count * lot.exercise_price.units)
}

// However dear their other options are, an owner gets at least the whole cents that any one lot,
// such as their shares, would receive alone.
pub proof fn options_cost_their_owner_nothing(settlement: Settlement, paid: Payout, lot: Lot) {
  require settlement.payouts.has(paid), paid.position.lots.has(lot)

  spec value = settlement.share_value

  claim (paid.for_common.units + 1) * value.cent()
    > lot.count * (value.ticks - lot.exercise_price.units * value.shares)

  each_lot_adds(value, paid.position.lots, lot)
}

// With no exercise prices, everything is divided in proportion to the shares and earned options.
pub proof fn free_options_are_paid_like_shares(settlement: Settlement, paid: Payout) {
  require settlement.payouts.has(paid)
  require every each_paid in settlement.payouts { is_free(each_paid.position.lots) }

  spec payouts = settlement.payouts
  spec price = settlement.price.units
  spec rest = price - refunded(payouts) - converted(payouts)

  claim settlement.choice.percentage.units
    == price * all_preferred(payouts) / (all_common(payouts) + all_preferred(payouts))
  claim is_in_proportion(paid.for_common, rest, paid.position.common, all_common(payouts))

  lots = all_lots(payouts)
  all_lots_are_the_owners(payouts)
  free_lots_are_owed_alike(
    settlement.converted_value,
    lots + [Lot { count: all_preferred(payouts) }],
  )
  free_lots_are_owed_alike(settlement.share_value, lots)
  free_lots_are_owed_alike(settlement.share_value, paid.position.lots)
  same_floor(
    settlement.converted_value,
    price,
    all_preferred(payouts),
    all_common(payouts) + all_preferred(payouts),
  )
  if paid.position.common > 0 {
    prove paid.position.common <= all_common(payouts)
    same_proportion(
      settlement.share_value,
      paid.for_common,
      rest,
      paid.position.common,
      all_common(payouts),
    )
  }
}

spec fn is_free(lots: [Lot]) -> Bool {
  every lot in lots { lot.exercise_price == 0 }
}
