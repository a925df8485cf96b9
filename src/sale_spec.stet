// The terms that the claims of sale.stet use, and the rules that follow from those claims.
part of sale

spec fn Payout.cents(self) -> Int { @refund.units + @for_preferred.units + @for_common.units }

spec fn all_lots(payouts: [Payout]) -> [Lot] { payouts.flat_map(paid => paid.position.lots) }

spec fn lots_of(positions: [Position]) -> [Lot] { positions.flat_map(position => position.lots) }

// Earned options count as common shares here.
spec fn all_common(payouts: [Payout]) -> Int {
  payouts.sum(paid => paid.position.common_and_earned)
}

spec fn all_preferred(payouts: [Payout]) -> Int { payouts.sum(paid => paid.position.preferred) }

spec fn all_invested(payouts: [Payout]) -> Int { payouts.sum(paid => paid.position.invested.units) }

spec fn refunded(payouts: [Payout]) -> Int { payouts.sum(paid => paid.refund.units) }

spec fn converted(payouts: [Payout]) -> Int { payouts.sum(paid => paid.for_preferred.units) }

// Whether the positions' totals fit in an Int, and each one's lots add up to its count.
spec fn can_be_counted(positions: [Position]) -> Bool {
  positions.sum(position => position.common_and_earned + position.preferred) <= Int.max_value()
    and positions.sum(position => position.invested.units) <= Int.max_value()
    and every position in positions { count_of(position.lots) == position.common_and_earned }
}

spec fn earned_by(holding: Holding, date: Date) -> Int {
  holding.grants.sum(grant => grant.schedule.earned(grant.options, date))
}

spec fn is_each_lot_of(lots: [Lot], holding: Holding, date: Date) -> Bool {
  lots.size == 1 + holding.grants.size
    and lots[0] == Lot { count: holding.common, exercise_price: 0 }
    and every i, grant in holding.grants {
      lots[1 + i].count == grant.schedule.earned(grant.options, date)
        and lots[1 + i].exercise_price == grant.exercise_price
    }
}

spec fn has_nothing_to_sell(holding: Holding, date: Date) -> Bool {
  holding.common == 0 and holding.preferred == 0 and earned_by(holding, date) == 0
}

// Whether `part` is less than a cent from `amount * weight / whole`, and nothing for no weight.
spec fn is_in_proportion(part: Usd, amount: Int, weight: Int, whole: Int) -> Bool {
  if weight == 0 {
    part == 0
  } else {
    (part.units - 1) * whole < amount * weight < (part.units + 1) * whole
  }
}

// Whether `part` is less than a cent from what the lots receive at that value.
spec fn is_paid_at(part: Usd, value: ShareValue, lots: [Lot]) -> Bool {
  (part.units - 1) * value.cent() < value.owed_to(lots) < (part.units + 1) * value.cent()
}

// Apart from an odd cent, an owner gets no more than the share value for each share and exercised
// option, less what those cost. With none to exercise, they don't get an odd cent either.
pub proof fn options_pay_their_price(settlement: Settlement, paid: Payout) {
  require settlement.payouts.has(paid)

  spec value = settlement.share_value
  spec exercised = paid.position.lots.filter(lot => value.is_above(lot.exercise_price))

  claim (paid.for_common.units - 1) * value.cent()
    < count_of(exercised) * value.ticks - cost_of(exercised) * value.shares
  claim if count_of(exercised) == 0 { paid.for_common == 0 }

  only_exercised_lots_are_owed(value, paid.position.lots)
}

spec fn cost_of(lots: [Lot]) -> Int {
  claim result >= 0

  lots.sum(lot => lot.count * lot.exercise_price.units)
}

// However dear their other options are, an owner gets at least the whole cents that any one lot,
// such as their shares, would receive alone.
pub proof fn options_cost_their_owner_nothing(settlement: Settlement, paid: Payout, lot: Lot) {
  require settlement.payouts.has(paid), paid.position.lots.has(lot)

  spec value = settlement.share_value

  claim (paid.for_common.units + 1) * value.cent()
    > lot.count * (value.ticks - lot.exercise_price.units * value.shares)

  each_lot_adds(value, paid.position.lots, lot)
}

// With no exercise prices, everything is divided in proportion to the shares and earned options.
pub proof fn free_options_are_paid_like_shares(settlement: Settlement, paid: Payout) {
  require settlement.payouts.has(paid)
  require every each_paid in settlement.payouts { is_free(each_paid.position.lots) }

  spec payouts = settlement.payouts
  spec price = settlement.price.units
  spec rest = price - refunded(payouts) - converted(payouts)

  claim settlement.choice.percentage.units
    == price * all_preferred(payouts) / (all_common(payouts) + all_preferred(payouts))
  claim is_in_proportion(
    paid.for_common,
    rest,
    paid.position.common_and_earned,
    all_common(payouts),
  )

  lots = all_lots(payouts)
  all_lots_are_the_owners(payouts)
  free_lots_are_owed_alike(
    settlement.converted_value,
    lots + [Lot { count: all_preferred(payouts) }],
  )
  free_lots_are_owed_alike(settlement.share_value, lots)
  free_lots_are_owed_alike(settlement.share_value, paid.position.lots)
  same_floor(
    settlement.converted_value,
    price,
    all_preferred(payouts),
    all_common(payouts) + all_preferred(payouts),
  )
  if paid.position.common_and_earned > 0 {
    prove paid.position.common_and_earned <= all_common(payouts)
    same_proportion(
      settlement.share_value,
      paid.for_common,
      rest,
      paid.position.common_and_earned,
      all_common(payouts),
    )
  }
}

spec fn is_free(lots: [Lot]) -> Bool {
  every lot in lots { lot.exercise_price == 0 }
}

// Earned options receive something in any sale above their break-even price, and in no other.
pub proof fn break_even_is_exact(settlement: Settlement, price: ExercisePrice) {
  require all_lots(settlement.payouts).any(lot => lot.count > 0 and lot.exercise_price == price)

  claim settlement.share_value.is_above(price)
    == (settlement.price.units > settlement.break_even(price))

  sellers = settlement.sellers
  lots = sellers.lots
  all_lots_are_the_owners(settlement.payouts)
  at_price = ShareValue.of_price(price)
  rest = at_price.paid_for(lots).cents
  left = settlement.price.units - refunded(settlement.payouts) - converted(settlement.payouts)
  passes_price_above_rest(settlement.share_value, price, lots, left, rest)

  investors = Lot { count: sellers.preferred }
  prove rest * 100 <= i128(1) << 126 by { owed_is_at_most_the_value(at_price, lots) }
  turning = ShareValue.highest_within(rest * 100, lots)
  percentage_is_within_price(settlement.converted_value, settlement.price.units, lots, investors)
  percentage_leaves_more_above(
    settlement.converted_value, turning, lots, investors, settlement.price.units, rest,
  )
  prove turning.owed_to([investors]) == investors.count * turning.ticks
  percentage = investors.count * turning.ticks / turning.cent()
  higher_value_pays_more(at_price, turning, lots)
  prove turning.ticks <= price.units * turning.shares
  prove turning.is_possible()
  prove turning.paid_for([investors]).cents == percentage
  prove settlement.break_even(price) == rest + max(percentage, sellers.invested.units)
}
