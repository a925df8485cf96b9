// What a share is worth, in a round or a sale, and what that leaves for an option.
part proofs/share_value

import ./amounts { Count, ExercisePrice, Money, PositiveCount, ticks_per_cent }
import ./rounding { ExactAmount }

// Options with one exercise price. Shares are a lot whose price is zero.
pub data Lot { count: Count, exercise_price: ExercisePrice = 0 }

pub fn Lot.cost(self) -> ExactAmount {
  ticks = i128(@count) * @exercise_price.units
  ExactAmount { cents: ticks / ticks_per_cent, part: ticks % ticks_per_cent, whole: ticks_per_cent }
}

pub spec fn count_of(lots: [Lot]) -> Int { lots.sum(lot => lot.count) }

// What one share is worth. It's never rounded, so it's kept as the fraction `ticks / shares`.
pub data ShareValue { ticks: i128, shares: PositiveCount } where ticks >= 0

// What the lots receive in ticks, times `shares`.
pub spec fn ShareValue.owed_to(self, lots: [Lot]) -> Int {
  claim result >= 0
  claim if count_of(lots) == 0 { result == 0 } by {
    prove every lot in lots { lot.count == 0 }
  }

  lots.sum(lot => lot.count * max(@ticks - lot.exercise_price.units * @shares, 0))
}

// A cent, in the units of `owed_to`.
pub spec fn ShareValue.cent(self) -> Int { 100 * @shares }

// Whether this is the lowest value that pays out all of the amount, as `no_lower_value_pays_out`
// shows.
pub spec fn ShareValue.divides(self, cents: Int, lots: [Lot]) -> Bool {
  @owed_to(lots) == cents * @cent() and if cents == 0 { @ticks == 0 }
}

pub fn ShareValue.of_price(price: ExercisePrice) -> ShareValue {
  ShareValue { ticks: price.units, shares: 1 }
}

// The value at which that many shares are together worth the amount.
pub fn ShareValue.average(amount: Money, shares: PositiveCount) -> ShareValue {
  ShareValue { ticks: i128(amount.units) * ticks_per_cent, shares }
}

// Whether any rise in the value would pay the lots more.
pub spec fn ShareValue.reaches(self, lots: [Lot]) -> Bool {
  any lot in lots {
    lot.count > 0 and lot.exercise_price.units * @shares <= @ticks
  }
}

// Returns the lowest value at which the lots receive all of the amount.
pub fn ShareValue.paying_out(amount: Money, lots: [Lot]) -> ShareValue {
  proved require count_of(lots) <= Int.max_value()
  proved require amount == 0 or count_of(lots) > 0

  claim never panics
  claim result.divides(amount.units, lots)
  claim result.is_possible()

  if amount == 0 { return ShareValue { ticks: 0, shares: 1 } }
  ShareValue.highest_within(i128(amount.units) * ticks_per_cent, lots)
}

// Returns the highest value at which the lots receive no more than that many ticks.
pub fn ShareValue.highest_within(ticks: i128, lots: [Lot]) -> ShareValue {
  proved require 0 < count_of(lots) <= Int.max_value()
  require 0 <= ticks <= i128(1) << 126

  claim never panics
  claim terminates
  claim result.owed_to(lots) == ticks * result.shares and result.reaches(lots)
  claim result.ticks <= (ticks + Int.max_value()) * result.shares

  // Suppose that every option is exercised, and what it costs is divided too. Then leave out those
  // that would make a loss, which lowers the value, until none does.
  var limit = i128.max_value()
  loop {
    // Some lot is always left in, so there are shares to divide by.
    invariant limit >= 0 and count_up_to(lots, limit) > 0

    // The next value is never above the limit, so no option that was left out comes back.
    invariant ticks + cost_up_to(lots, limit) < (limit + 1) * count_up_to(lots, limit)
    decreases limit

    (count, cost) = exercise_up_to(lots, limit)
    value = ShareValue { ticks: ticks + cost, shares: count }
    if value.whole_ticks() == limit {
      proof owed_is_value_less_cost(value, lots, limit)
      return value
    }

    proof dearer_lots_cost_more(lots, value.whole_ticks(), limit)
    limit = value.whole_ticks()
  }
}

// No share is worth more than the largest price and the largest exercise price together.
pub fn ShareValue.is_possible(self) -> Bool {
  @whole_ticks() <= i128(Int.max_value()) * (ticks_per_cent + 1)
}

// What the lots receive after their exercise costs. None of them makes a loss.
pub fn ShareValue.paid_for(self, lots: [Lot]) -> ExactAmount {
  require lots.sum(lot => lot.count) <= Int.max_value(), @is_possible()

  claim never panics
  claim result.parts() == @owed_to(lots) and result.whole == @cent()

  // The value's cents, ticks and fraction are multiplied apart, so that each product fits.
  value = @whole_ticks()
  (count, cost) = exercise_up_to(lots, value)
  fractions = @ticks % @shares * count
  ticks = value % ticks_per_cent * count + fractions / @shares - cost
  cents = value / ticks_per_cent * count + ticks.floor_div(ticks_per_cent)
  part = ticks.floor_mod(ticks_per_cent) * @shares + fractions % @shares
  proof owed_is_value_less_cost(self, lots, value)
  prove cents * @cent() + part == @owed_to(lots)
  ExactAmount { cents, part, whole: i128(@shares) * ticks_per_cent }
}

pub fn ShareValue.is_above(self, price: ExercisePrice) -> Bool {
  @ticks > i128(price.units) * @shares
}

fn ShareValue.whole_ticks(self) -> i128 { @ticks / @shares }

// Returns the count and the cost in ticks of the lots whose price is at most `limit` ticks.
fn exercise_up_to(lots: [Lot], limit: i128) -> (Count, i128) {
  proved require count_of(lots) <= Int.max_value()

  claim never panics
  claim result.0 == count_up_to(lots, limit) and result.1 == cost_up_to(lots, limit)

  var count: Count = 0, cost: i128 = 0
  for at, lot in lots {
    invariant count <= count_of(lots[..at]) and 0 <= cost <= count * Int.max_value()

    if lot.exercise_price.units > limit { continue }
    count += lot.count
    cost += i128(lot.count) * lot.exercise_price.units
  }

  (count, cost)
}

// Any value below the one that divides an amount would leave some of it unpaid.
pub proof fn no_lower_value_pays_out(
  value: ShareValue,
  lower: ShareValue,
  cents: Int,
  lots: [Lot],
) {
  require value.divides(cents, lots)
  require lower.ticks * value.shares < value.ticks * lower.shares

  claim lower.owed_to(lots) < cents * lower.cent()

  higher_value_pays_more(lower, value, lots)
}
