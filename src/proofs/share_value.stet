// Lemmas for the claims of share_value.stet.
part of share_value

spec fn count_up_to(lots: [Lot], limit: Int) -> Int {
  lots.sum(lot => if lot.exercise_price.units <= limit { lot.count } else { 0 })
}

spec fn cost_up_to(lots: [Lot], limit: Int) -> Int {
  claim 0 <= result <= count_up_to(lots, limit) * Int.max_value()

  last = lots.last() else return 0
  price = last.exercise_price.units
  cost_up_to(lots[..lots.size - 1], limit) + if price <= limit { last.count * price } else { 0 }
}

proof fn owed_is_value_less_cost(value: ShareValue, lots: [Lot], limit: Int) {
  require limit * value.shares <= value.ticks < (limit + 1) * value.shares

  claim value.owed_to(lots)
    == count_up_to(lots, limit) * value.ticks - cost_up_to(lots, limit) * value.shares

  last = lots.last() else return
  owed_is_value_less_cost(value, lots[..lots.size - 1], limit)
  prove (last.exercise_price.units <= limit)
    == (last.exercise_price.units * value.shares <= value.ticks)
}

proof fn dearer_lots_cost_more(lots: [Lot], low: Int, high: Int) {
  require low <= high

  claim cost_up_to(lots, high) - cost_up_to(lots, low)
    >= (low + 1) * (count_up_to(lots, high) - count_up_to(lots, low))

  if not lots.is_empty() { dearer_lots_cost_more(lots[..lots.size - 1], low, high) }
}

proof fn lower_value_pays_less(value: ShareValue, lower: ShareValue, lots: [Lot]) {
  require lower.ticks * value.shares < value.ticks * lower.shares

  claim lower.owed_to(lots) == 0
    or lower.owed_to(lots) * value.shares < value.owed_to(lots) * lower.shares

  last = lots.last() else return
  lower_value_pays_less(value, lower, lots[..lots.size - 1])
  price = last.exercise_price.units
  less = max(lower.ticks - price * lower.shares, 0)
  more = max(value.ticks - price * value.shares, 0)
  prove less == 0 or less * value.shares < more * lower.shares
  prove last.count * less == 0
    or last.count * less * value.shares < last.count * more * lower.shares
  prove lower.owed_to(lots) == lower.owed_to(lots[..lots.size - 1]) + last.count * less
  prove value.owed_to(lots) == value.owed_to(lots[..lots.size - 1]) + last.count * more
}
