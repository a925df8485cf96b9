// Lemmas for the claims of sale.stet.
part of sale

// No running total overflows on the way to a sum that fits.
proof fn sum_fits(counts: [Int]) {
  require counts.all(count => count >= 0), counts.sum() <= Int.max_value()

  claim every end in 0..=counts.size { 0 <= counts[..end].sum() <= Int.max_value() }
}

proof fn count_by_owner(positions: [Position]) {
  require every position in positions { count_of(position.lots) == position.common_and_earned }

  claim count_of(lots_of(positions)) == positions.sum(position => position.common_and_earned)

  if not positions.is_empty() { count_by_owner(positions[..positions.size - 1]) }
}

proof fn owed_by_owner(value: ShareValue, positions: [Position]) {
  claim value.owed_to(lots_of(positions)) == positions.sum(position => value.owed_to(position.lots))

  if not positions.is_empty() { owed_by_owner(value, positions[..positions.size - 1]) }
}

proof fn percentage_is_within_price(value: ShareValue, price: Int, lots: [Lot], investors: Lot) {
  require investors.exercise_price == 0, value.divides(price, lots + [investors])

  claim value.owed_to([investors]) == investors.count * value.ticks
  claim 0 <= investors.count * value.ticks / value.cent() <= price
  claim if count_of(lots) == 0 { investors.count * value.ticks / value.cent() == price }
}

// The payouts' totals are those of the lists that they were put together from.
proof fn payouts_add_up(
  payouts: [Payout],
  positions: [Position],
  refunds: [Usd],
  for_preferred: [Usd],
  for_common: [Usd],
) {
  require payouts.size == positions.size == refunds.size == for_preferred.size == for_common.size
  require every i, paid in payouts {
    paid.position == positions[i]
      and paid.refund == refunds[i]
      and paid.for_preferred == for_preferred[i]
      and paid.for_common == for_common[i]
  }

  claim refunded(payouts) == refunds.sum(part => part.units)
  claim converted(payouts) == for_preferred.sum(part => part.units)
  claim payouts.sum(paid => paid.for_common.units) == for_common.sum(part => part.units)
  claim identical(all_lots(payouts), lots_of(positions))
  claim all_common(payouts) == positions.sum(position => position.common_and_earned)
  claim all_preferred(payouts) == positions.sum(position => position.preferred)
  claim all_invested(payouts) == positions.sum(position => position.invested.units)

  same_lots(payouts, positions)
}

proof fn same_lots(payouts: [Payout], positions: [Position]) {
  require payouts.size == positions.size, every i, paid in payouts { paid.position == positions[i] }

  claim identical(all_lots(payouts), lots_of(positions))

  if not payouts.is_empty() {
    same_lots(payouts[..payouts.size - 1], positions[..payouts.size - 1])
  }
}

proof fn all_lots_are_the_owners(payouts: [Payout]) {
  require every paid in payouts {
    count_of(paid.position.lots) == paid.position.common_and_earned
  }

  claim count_of(all_lots(payouts)) == all_common(payouts)
  claim if payouts.all(paid => is_free(paid.position.lots)) { is_free(all_lots(payouts)) }

  if not payouts.is_empty() { all_lots_are_the_owners(payouts[..payouts.size - 1]) }
}

proof fn only_exercised_lots_are_owed(value: ShareValue, lots: [Lot]) {
  spec exercised = lots.filter(lot => value.is_above(lot.exercise_price))

  claim value.owed_to(lots) == count_of(exercised) * value.ticks - cost_of(exercised) * value.shares

  if not lots.is_empty() { only_exercised_lots_are_owed(value, lots[..lots.size - 1]) }
}

proof fn each_lot_adds(value: ShareValue, lots: [Lot], lot: Lot) {
  require lots.has(lot)

  claim value.owed_to(lots) >= lot.count * (value.ticks - lot.exercise_price.units * value.shares)

  if lots[lots.size - 1] != lot { each_lot_adds(value, lots[..lots.size - 1], lot) }
}

proof fn free_lots_are_owed_alike(value: ShareValue, lots: [Lot]) {
  require is_free(lots)

  claim value.owed_to(lots) == count_of(lots) * value.ticks

  if not lots.is_empty() { free_lots_are_owed_alike(value, lots[..lots.size - 1]) }
}

proof fn same_floor(value: ShareValue, amount: Int, weight: Int, whole: Int) {
  require whole > 0, weight >= 0, whole * value.ticks == amount * value.cent()

  claim weight * value.ticks / value.cent() == amount * weight / whole

  cents = weight * value.ticks / value.cent()
  same_order(value, cents, amount, weight, whole)
  same_order(value, cents + 1, amount, weight, whole)
}

proof fn same_proportion(value: ShareValue, part: Usd, amount: Int, weight: Int, whole: Int) {
  require whole > 0, weight > 0, whole * value.ticks == amount * value.cent()
  require (part.units - 1) * value.cent() < weight * value.ticks < (part.units + 1) * value.cent()

  claim is_in_proportion(part, amount, weight, whole)
}

// If a share is worth `amount / whole` cents, either fraction gives the same comparison.
proof fn same_order(value: ShareValue, cents: Int, amount: Int, weight: Int, whole: Int) {
  require whole > 0, whole * value.ticks == amount * value.cent()

  claim (cents * value.cent() < weight * value.ticks) == (cents * whole < amount * weight)
  claim (cents * value.cent() > weight * value.ticks) == (cents * whole > amount * weight)
}

proof fn owed_is_at_most_the_value(value: ShareValue, lots: [Lot]) {
  claim value.owed_to(lots) <= count_of(lots) * value.ticks

  if not lots.is_empty() { owed_is_at_most_the_value(value, lots[..lots.size - 1]) }
}

// `left` cents are divided, and `rest` is the whole cents that the lots would receive at `price`.
proof fn passes_price_above_rest(
  value: ShareValue,
  price: ExercisePrice,
  lots: [Lot],
  left: Int,
  rest: Int,
) {
  require value.divides(left, lots), ShareValue.of_price(price).reaches(lots)
  require rest * 100 <= ShareValue.of_price(price).owed_to(lots) < (rest + 1) * 100

  claim value.is_above(price) == (left > rest)

  higher_value_pays_more(ShareValue.of_price(price), value, lots)
}

// The investors' percentage leaves more than `rest` at just the prices above the one for `turning`.
proof fn percentage_leaves_more_above(
  value: ShareValue,
  turning: ShareValue,
  lots: [Lot],
  investors: Lot,
  price: Int,
  rest: Int,
) {
  require investors.exercise_price == 0, value.divides(price, lots + [investors])
  require turning.owed_to(lots) == rest * turning.cent(), turning.reaches(lots)

  claim (price - investors.count * value.ticks / value.cent() > rest)
    == (price > rest + investors.count * turning.ticks / turning.cent())

  higher_value_pays_more(turning, value, lots)
  count = investors.count
  prove value.owed_to(lots) + count * value.ticks == price * value.cent()
  if value.ticks * turning.shares > turning.ticks * value.shares {
    prove count * value.ticks < (price - rest) * value.cent()
    prove count * turning.ticks < (price - rest) * turning.cent()
  } else {
    prove value.owed_to(lots) <= rest * value.cent()
    prove count * value.ticks >= (price - rest) * value.cent()
    prove count * turning.ticks >= (price - rest) * turning.cent()
  }
}
