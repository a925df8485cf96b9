// Lemmas for the claims of share_value.stet.
part of share_value

spec fn count_up_to(lots: [Lot], limit: Int) -> Int {
  lots.sum(lot => if lot.exercise_price.units <= limit { lot.count } else { 0 })
}

spec fn cost_up_to(lots: [Lot], limit: Int) -> Int {
  claim 0 <= result <= count_up_to(lots, limit) * Int.max_value()

  last = lots.last() else return 0
  price = last.exercise_price.units
  cost_up_to(lots[..lots.size - 1], limit) + if price <= limit { last.count * price } else { 0 }
}

proof fn owed_is_value_less_cost(value: ShareValue, lots: [Lot], limit: Int) {
  require limit * value.shares <= value.ticks < (limit + 1) * value.shares

  claim value.owed_to(lots)
    == count_up_to(lots, limit) * value.ticks - cost_up_to(lots, limit) * value.shares

  last = lots.last() else return
  owed_is_value_less_cost(value, lots[..lots.size - 1], limit)
  prove (last.exercise_price.units <= limit)
    == (last.exercise_price.units * value.shares <= value.ticks)
}

proof fn dearer_lots_cost_more(lots: [Lot], low: Int, high: Int) {
  require low <= high

  claim cost_up_to(lots, high) - cost_up_to(lots, low)
    >= (low + 1) * (count_up_to(lots, high) - count_up_to(lots, low))

  if not lots.is_empty() { dearer_lots_cost_more(lots[..lots.size - 1], low, high) }
}

// A higher value never pays less, and it pays more once the lots are reached.
pub proof fn higher_value_pays_more(base: ShareValue, other: ShareValue, lots: [Lot]) {
  spec rise = other.ticks * base.shares - base.ticks * other.shares
  spec gain = other.owed_to(lots) * base.shares - base.owed_to(lots) * other.shares

  claim if rise <= 0 { gain <= 0 } else { gain >= 0 }
  claim if rise > 0 and base.reaches(lots) { gain > 0 }
  claim base.reaches(lots) or base.owed_to(lots) == 0

  last = lots.last() else return
  earlier = lots[..lots.size - 1]
  higher_value_pays_more(base, other, earlier)
  price = last.exercise_price.units
  at_base = max(base.ticks - price * base.shares, 0)
  at_other = max(other.ticks - price * other.shares, 0)
  step = at_other * base.shares - at_base * other.shares
  prove if rise <= 0 { step <= 0 } else { step >= 0 }
  prove if rise > 0 and price * base.shares <= base.ticks { step > 0 }
  prove gain
    == other.owed_to(earlier) * base.shares
      - base.owed_to(earlier) * other.shares
      + last.count * step
}
