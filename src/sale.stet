// Who gets what when the company is sold.
part sale_spec, proofs/sale

import time { Date }
import ./amounts { Count, ExercisePrice, Money, PositiveCount, Usd, ticks_per_cent }
import ./cap_table { CapTable, Holding, exact_stake }
import ./rounding { ExactAmount, odd_cents_are_few, round_to_total }
import ./share_value { Lot, ShareValue, count_of, higher_value_pays_more }

pub data Sale { price: Money, date: Date }

// What an owner brings to a sale.
pub data Position {
  owner: Text,
  common_and_earned: Count,
  // What that's made of: the common shares, and then each grant's earned options.
  lots: List<Lot>,
  unearned: Count,
  preferred: Count,
  invested: Money,
}

fn Position.earned_lots(self) -> [Lot] { @lots[1..] }

// Everyone's positions together. The investors' choice depends only on these and the price.
data Sellers { lots: List<Lot>, preferred: Count, invested: Money }

pub data Payout { position: Position, refund: Usd, for_preferred: Usd, for_common: Usd }

pub fn Payout.total(self) -> Usd {
  claim result.units == @cents()

  @refund + @for_preferred + @for_common
}

// The two amounts between which the investors choose, as one class.
pub data Choice { money_back: Money, percentage: Money }

// At a tie they take their money back, so that none of them makes a loss while another gains.
pub fn Choice.takes_percentage(self) -> Bool { @percentage > @money_back }

// The investors are paid one of these two, and the other is zero.
fn Choice.refund(self) -> Money {
  if @takes_percentage() { 0 } else { @money_back }
}

fn Choice.for_preferred(self) -> Money {
  if @takes_percentage() { @percentage } else { 0 }
}

// The rules about money are on this type, so that they hold for whatever the screen is given.
pub type Settlement {
  pub readonly price: Money,
  sellers: Sellers,
  pub readonly choice: Choice,
  // What a share would receive if the investors' were common, which sets their percentage.
  converted_value: ShareValue,
  // What a common share receives, once the investors are paid.
  pub readonly share_value: ShareValue,
  pub readonly payouts: List<Payout>,
}
  // The sellers are the owners who are listed, and all of their shares can be counted.
  claim count_of(@sellers.lots) + @sellers.preferred <= Int.max_value()
  claim identical(@sellers.lots, all_lots(@payouts))
    and @sellers.preferred == all_preferred(@payouts)
    and @sellers.invested.units == all_invested(@payouts)
  // Payouts add up exactly to the proceeds, and none is negative.
  claim @payouts.sum(paid => paid.cents()) == @price.units
  claim every paid in @payouts {
    paid.refund >= 0 and paid.for_preferred >= 0 and paid.for_common >= 0
  }
  // The investors choose between what they put in, as far as the price covers it, and what their
  // shares would receive as common ones.
  claim @choice.money_back.units == min(@price.units, all_invested(@payouts))
  claim all_common(@payouts) + all_preferred(@payouts) > 0
  claim 0 <= all_preferred(@payouts) <= Int.max_value()
    and @converted_value.divides(
      @price.units,
      all_lots(@payouts) + [Lot { count: all_preferred(@payouts) }],
    )
  claim @choice.percentage.units
    == all_preferred(@payouts) * @converted_value.ticks / @converted_value.cent()
  // They get the greater of those, and never both. `takes_percentage` says which they got.
  claim refunded(@payouts) + converted(@payouts)
    == max(@choice.money_back.units, @choice.percentage.units)
  claim every paid in @payouts {
    if @choice.percentage > @choice.money_back { paid.refund == 0 } else { paid.for_preferred == 0 }
  }
  claim @choice.takes_percentage() == (converted(@payouts) > 0)
  // The investors' amount is shared out by what earns it.
  claim every paid in @payouts {
    held = paid.position
    is_in_proportion(paid.refund, refunded(@payouts), held.invested.units, all_invested(@payouts))
      and is_in_proportion(
        paid.for_preferred,
        converted(@payouts),
        held.preferred,
        all_preferred(@payouts),
      )
  }
  // The rest goes to common shares and earned options, at one share value.
  claim @share_value.divides(
    @price.units - refunded(@payouts) - converted(@payouts),
    all_lots(@payouts),
  )
  claim every paid in @payouts {
    is_paid_at(paid.for_common, @share_value, paid.position.lots)
  }
  claim every paid in @payouts {
    count_of(paid.position.lots) == paid.position.common_and_earned
  }
  claim every paid in @payouts { paid.position.common_and_earned > 0 or paid.for_common == 0 }

// The last row of the payouts.
pub fn Settlement.totals(self) -> Payout {
  claim result.cents() == @price.units
  claim result.refund.units == refunded(@payouts)
    and result.for_preferred.units == converted(@payouts)
  claim result.position.common_and_earned == all_common(@payouts)
    and result.position.lots == all_lots(@payouts)
    and result.position.unearned == @payouts.sum(paid => paid.position.unearned)
    and result.position.preferred == all_preferred(@payouts)
    and result.position.invested.units == all_invested(@payouts)

  Payout {
    position: Position {
      owner: "Total",
      common_and_earned: @payouts.sum(paid => paid.position.common_and_earned),
      lots: @sellers.lots,
      unearned: @payouts.sum(paid => paid.position.unearned),
      preferred: @sellers.preferred,
      invested: @sellers.invested,
    },
    refund: @payouts.sum(paid => paid.refund),
    for_preferred: @payouts.sum(paid => paid.for_preferred),
    for_common: @payouts.sum(paid => paid.for_common),
  }
}

// How many earned options receive nothing, since their exercise price isn't below the share value.
pub fn Settlement.unpaid_options(self) -> Int {
  @payouts.sum(paid => paid.position.earned_lots().sum(lot => {
    if @share_value.is_above(lot.exercise_price) { 0 } else { lot.count }
  }))
}

// Returns the sale price at which the investors' percentage ties with their money back, before any
// rounding, or none if there are no investors.
pub fn Settlement.turning_point(self) -> ExactAmount? {
  // The two tie when each investor share receives what one cost on average. A percentage is paid at
  // the same value as every other share, so the price is what they all receive at that value.
  count = try PositiveCount.of(@sellers.preferred)
  ShareValue.average(@sellers.invested, count).paid_for(@sellers.lots + [Lot { count }])
}

// Returns the sale price, in cents, above which earned options with that exercise price receive
// something. It may be more than a Money can hold.
pub fn Settlement.break_even(self, exercise_price: ExercisePrice) -> i128 {
  require @sellers.lots.any(lot => lot.count > 0 and lot.exercise_price == exercise_price)

  // These are the most whole cents that can be left without the share value passing that price.
  rest = ShareValue.of_price(exercise_price).paid_for(@sellers.lots).cents
  converted_value = ShareValue.highest_within(rest * ticks_per_cent, @sellers.lots)
  percentage = converted_value.paid_for([Lot { count: @sellers.preferred }]).cents
  rest + max(percentage, i128(@sellers.invested.units))
}

// Nobody has a share or an earned option.
pub data NobodyToPay {}

pub fn Sale.settle(self, company: CapTable) -> Settlement {
  claim never panics
  claim if succeeds { result.price == @price }

  // A sale is refused only if nobody has a share or an earned option.
  claim fails == company.holdings.values().all(holding => has_nothing_to_sell(holding, @date))

  // Every owner is listed, with their shares and only the options that they've earned.
  claim if succeeds {
    result.payouts.size == company.holdings.size and every i in 0..company.holdings.size {
      holding = company.holdings.values()[i]
      position = result.payouts[i].position
      earned = earned_by(holding, @date)
      position.owner == holding.owner
        and position.common_and_earned == holding.common + earned
        and is_each_lot_of(position.lots, holding, @date)
        and position.unearned == holding.grants.sum(grant => grant.options) - earned
        and position.preferred == holding.preferred
        and position.invested == holding.invested
    }
  }

  // Someone who has only unearned options isn't paid a cent.
  claim if succeeds {
    every i, holding in company.holdings.values() {
      if has_nothing_to_sell(holding, @date) { result.payouts[i].cents() == 0 }
    }
  }

  holdings = company.holdings.values()
  prove every holding in holdings { exact_stake(holding) <= company.total }
  positions = holdings.map(holding => position_on(holding, @date))
  prove positions.sum(position => position.common_and_earned + position.preferred)
    <= holdings.sum(holding => exact_stake(holding))
  prove positions.sum(position => position.invested.units)
    == holdings.sum(holding => holding.invested.units)
  distribute(@price, positions)
}

fn position_on(holding: Holding, date: Date) -> Position {
  proved require exact_stake(holding) <= Int.max_value()

  claim never panics
  claim result.common_and_earned + result.preferred <= exact_stake(holding)
  claim is_each_lot_of(result.lots, holding, date)
    and count_of(result.lots) == result.common_and_earned

  prove 0 <= earned_by(holding, date) <= holding.grants.sum(grant => grant.options)
  earned = holding.earned_options(date)
  Position {
    owner: holding.owner,
    common_and_earned: holding.common + earned,
    lots: [Lot { count: holding.common }] + holding.grants.map(grant => grant.earned_lot(date)),
    unearned: holding.options() - earned,
    preferred: holding.preferred,
    invested: holding.invested,
  }
}

fn distribute(price: Money, positions: [Position]) -> Settlement {
  proved require can_be_counted(positions)

  claim never panics
  claim fails
    == positions.all(position => position.common_and_earned == 0 and position.preferred == 0)
  claim if succeeds {
    result.price == price
      and result.payouts.size == positions.size
      and every i in 0..positions.size { result.payouts[i].position == positions[i] }
  }

  sellers = Sellers(positions)
  if sellers.preferred == 0 and sellers.lots.all(lot => lot.count == 0) { fail NobodyToPay {} }

  // The investors choose, and are paid first.
  (choice, converted_value) = sellers.choice_at(price)
  refunds = divide(choice.refund(), positions.map(position => position.invested.units))
  for_preferred = divide(choice.for_preferred(), positions.map(position => Int(position.preferred)))

  // The rest goes to common shares and earned options, at one share value.
  rest: Money = price - choice.refund() - choice.for_preferred()
  share_value = ShareValue.paying_out(rest, sellers.lots)
  for_common = divide_at(share_value, rest, positions)

  payouts = List.filled_by(positions.size, i => Payout {
    position: positions[i],
    refund: refunds[i],
    for_preferred: for_preferred[i],
    for_common: for_common[i],
  })

  proof payouts_add_up(payouts, positions, refunds, for_preferred, for_common)
  Settlement { price, sellers, choice, converted_value, share_value, payouts }
}

fn Sellers.new(positions: [Position]) -> Sellers {
  proved require can_be_counted(positions)

  claim never panics
  claim identical(result.lots, lots_of(positions))
  claim count_of(result.lots) == positions.sum(position => position.common_and_earned)
  claim result.preferred == positions.sum(position => position.preferred)
  claim result.invested.units == positions.sum(position => position.invested.units)
  claim count_of(result.lots) + result.preferred <= Int.max_value()

  preferred = positions.map(position => Int(position.preferred))
  invested = positions.map(position => position.invested.units)
  proof count_by_owner(positions)
  proof sum_fits(preferred)
  Sellers {
    lots: positions.flat_map(position => position.lots),
    preferred: preferred.sum(),
    invested: Usd.units(invested.sum()),
  }
}

// Also returns the share value if the investors' shares are counted as common, which sets their
// percentage.
fn Sellers.choice_at(self, price: Money) -> (Choice, ShareValue) {
  proved require 0 < count_of(@lots) + @preferred <= Int.max_value()

  claim never panics
  claim result.0.money_back == min(price, @invested)
  claim result.1.divides(price.units, @lots + [Lot { count: @preferred }])
  claim result.0.percentage.units == @preferred * result.1.ticks / result.1.cent()
  claim result.0.percentage <= price
  claim if count_of(@lots) == 0 { result.0.percentage == price }
  claim if @preferred == 0 { result.0.percentage == 0 }

  investors = Lot { count: @preferred }
  value = ShareValue.paying_out(price, @lots + [investors])
  proof percentage_is_within_price(value, price.units, @lots, investors)
  percentage = Usd.units(Int(value.paid_for([investors]).cents))
  (Choice { money_back: min(price, @invested), percentage }, value)
}

fn divide(amount: Money, weights: [Int]) -> List<Usd> {
  require weights.all(weight => weight >= 0)
  proved require amount == 0 or weights.sum() > 0

  claim never panics
  claim result.size == weights.size
  claim result.sum(part => part.units) == amount.units
  claim every part in result { 0 <= part <= amount }
  claim every i in 0..weights.size {
    is_in_proportion(result[i], amount.units, weights[i], weights.sum())
  }

  if amount == 0 { return List.filled(weights.size, Usd(0)) }
  amount.split_by_weights(weights) else panic("a class that holds nothing is owed nothing")
}

fn divide_at(value: ShareValue, amount: Money, positions: [Position]) -> List<Usd> {
  proved require value.divides(amount.units, lots_of(positions)) and value.is_possible()
  proved require every position in positions {
    count_of(position.lots) == position.common_and_earned
  }

  claim never panics
  claim result.size == positions.size
  claim result.sum(part => part.units) == amount.units
  claim every i, position in positions {
    result[i] >= 0 and is_paid_at(result[i], value, position.lots)
  }

  claim every i, position in positions { position.common_and_earned > 0 or result[i] == 0 }

  exact = positions.map(position => value.paid_for(position.lots))
  proof owed_by_owner(value, positions)
  prove exact.sum(part => part.parts()) == positions.sum(position => value.owed_to(position.lots))
  proof odd_cents_are_few(amount.units, exact, value.cent())
  round_to_total(amount, exact)
}
