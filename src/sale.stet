// Who gets what when the company is sold.
import time { Date }
import ./amounts { Count, Money, Usd }
import ./cap_table { CapTable, Holding, exact_stake }

pub data Sale { price: Money, date: Date }

// What an owner brings to a sale. `common` includes the options that have been earned.
pub data Position { owner: Text, common: Count, unearned: Count, preferred: Count, invested: Money }

pub data Payout { position: Position, refund: Usd, for_preferred: Usd, for_common: Usd }

pub fn Payout.total(self) -> Usd {
  claim result.units == @cents()

  @refund + @for_preferred + @for_common
}

spec fn Payout.cents(self) -> Int { @refund.units + @for_preferred.units + @for_common.units }

// The two amounts between which the investors choose, as one class.
pub data Choice { money_back: Money, percentage: Money }

// At a tie they take their money back, so that none of them makes a loss while another gains.
pub fn Choice.takes_percentage(self) -> Bool { @percentage > @money_back }

// The rules about money are on this type, so that they hold for whatever the screen is given.
pub type Settlement {
  pub readonly price: Money,
  pub readonly choice: Choice,
  pub readonly payouts: List<Payout>,
}
  // Payouts add up exactly to the proceeds, and none is negative.
  claim @payouts.sum(paid => paid.cents()) == @price.units
  claim every paid in @payouts {
    paid.refund >= 0 and paid.for_preferred >= 0 and paid.for_common >= 0
  }
  // The investors choose between what they put in, as far as the price covers it, and their part of
  // the shares and earned options.
  claim @choice.money_back.units == min(@price.units, all_invested(@payouts))
  claim all_common(@payouts) + all_preferred(@payouts) > 0
    and @choice.percentage.units
      == @price.units * all_preferred(@payouts) / (all_common(@payouts) + all_preferred(@payouts))
  // They get the greater of those, and never both. `takes_percentage` says which they got.
  claim refunded(@payouts) + converted(@payouts)
    == max(@choice.money_back.units, @choice.percentage.units)
  claim every paid in @payouts {
    if @choice.percentage > @choice.money_back { paid.refund == 0 } else { paid.for_preferred == 0 }
  }
  claim @choice.takes_percentage() == (converted(@payouts) > 0)
  // Each amount is shared out by what earns it. Unearned options have no weight in any.
  claim every paid in @payouts {
    held = paid.position
    rest = @price.units - refunded(@payouts) - converted(@payouts)
    is_in_proportion(paid.refund, refunded(@payouts), held.invested.units, all_invested(@payouts))
      and is_in_proportion(
        paid.for_preferred,
        converted(@payouts),
        held.preferred,
        all_preferred(@payouts),
      )
      and is_in_proportion(paid.for_common, rest, held.common, all_common(@payouts))
  }

spec fn all_common(payouts: [Payout]) -> Int { payouts.sum(paid => paid.position.common) }

spec fn all_preferred(payouts: [Payout]) -> Int { payouts.sum(paid => paid.position.preferred) }

spec fn all_invested(payouts: [Payout]) -> Int { payouts.sum(paid => paid.position.invested.units) }

spec fn refunded(payouts: [Payout]) -> Int { payouts.sum(paid => paid.refund.units) }

spec fn converted(payouts: [Payout]) -> Int { payouts.sum(paid => paid.for_preferred.units) }

pub fn Settlement.totals(self) -> Payout {
  claim result.cents() == @price.units
  claim result.refund.units == refunded(@payouts)
    and result.for_preferred.units == converted(@payouts)
  claim result.position.common == all_common(@payouts)
    and result.position.unearned == @payouts.sum(paid => paid.position.unearned)
    and result.position.preferred == all_preferred(@payouts)
    and result.position.invested.units == all_invested(@payouts)

  Payout {
    position: Position {
      owner: "Total",
      common: @payouts.sum(paid => paid.position.common),
      unearned: @payouts.sum(paid => paid.position.unearned),
      preferred: @payouts.sum(paid => paid.position.preferred),
      invested: @payouts.sum(paid => paid.position.invested),
    },
    refund: @payouts.sum(paid => paid.refund),
    for_preferred: @payouts.sum(paid => paid.for_preferred),
    for_common: @payouts.sum(paid => paid.for_common),
  }
}

// Nobody has a share or an earned option.
pub data NobodyToPay {}

pub fn Sale.settle(self, company: CapTable) -> Settlement {
  claim never panics
  claim if succeeds { result.price == @price }

  // A sale is refused only if nobody has a share or an earned option.
  claim fails == company.holdings.values().all(holding => has_nothing_to_sell(holding, @date))

  // Every owner is listed, with their shares and only the options that they've earned.
  claim if succeeds {
    result.payouts.size == company.holdings.size and every i in 0..company.holdings.size {
      holding = company.holdings.values()[i]
      position = result.payouts[i].position
      earned = earned_by(holding, @date)
      position.owner == holding.owner
        and position.common == holding.common + earned
        and position.unearned == holding.grants.sum(grant => grant.options) - earned
        and position.preferred == holding.preferred
        and position.invested == holding.invested
    }
  }

  // Someone who has only unearned options isn't paid a cent.
  claim if succeeds {
    every i, holding in company.holdings.values() {
      if has_nothing_to_sell(holding, @date) { result.payouts[i].cents() == 0 }
    }
  }

  holdings = company.holdings.values()
  prove every holding in holdings { exact_stake(holding) <= company.total }
  positions = holdings.map(holding => position_on(holding, @date))
  prove positions.sum(position => position.common + position.preferred)
    <= holdings.sum(holding => exact_stake(holding))
  distribute(@price, positions)
}

spec fn earned_by(holding: Holding, date: Date) -> Int {
  holding.grants.sum(grant => grant.schedule.earned(grant.options, date))
}

spec fn has_nothing_to_sell(holding: Holding, date: Date) -> Bool {
  holding.common == 0 and holding.preferred == 0 and earned_by(holding, date) == 0
}

fn position_on(holding: Holding, date: Date) -> Position {
  proved require exact_stake(holding) <= Int.max_value()

  claim never panics
  claim result.common + result.preferred <= exact_stake(holding)

  prove 0 <= earned_by(holding, date) <= holding.grants.sum(grant => grant.options)
  earned = holding.earned_options(date)
  Position {
    owner: holding.owner,
    common: holding.common + earned,
    unearned: holding.options() - earned,
    preferred: holding.preferred,
    invested: holding.invested,
  }
}

fn distribute(price: Money, positions: [Position]) -> Settlement {
  proved require positions.sum(position => position.common + position.preferred) <= Int.max_value()
  proved require positions.sum(position => position.invested.units) <= Int.max_value()

  claim never panics
  claim fails == positions.all(position => position.common == 0 and position.preferred == 0)
  claim if succeeds {
    result.price == price
      and result.payouts.size == positions.size
      and every i in 0..positions.size { result.payouts[i].position == positions[i] }
  }

  common = positions.map(position => Int(position.common))
  preferred = positions.map(position => Int(position.preferred))
  invested = positions.map(position => position.invested.units)
  prove 0 <= common.sum() and 0 <= preferred.sum()
  prove common.sum() + preferred.sum() <= Int.max_value()
  proof sum_fits(common)
  proof sum_fits(preferred)
  proof sum_fits(invested)
  paid_shares = common.sum() + preferred.sum()
  if paid_shares == 0 { fail NobodyToPay {} }

  choice = Choice {
    money_back: min(price, Usd.units(invested.sum())),
    percentage: price.mul_div(preferred.sum(), paid_shares, :floor)
      else panic("a part of the price fits"),
  }

  to_refund: Money = if choice.takes_percentage() { 0 } else { choice.money_back }
  to_preferred: Money = if choice.takes_percentage() { choice.percentage } else { 0 }

  prove if common.sum() == 0 { choice.percentage == price }
  prove if preferred.sum() == 0 { choice.percentage == 0 }
  refunds = divide(to_refund, invested)
  for_preferred = divide(to_preferred, preferred)
  for_common = divide(price - to_refund - to_preferred, common)
  var payouts = List<Payout>()
  for i, position in positions {
    payouts.push(Payout {
      position,
      refund: refunds[i],
      for_preferred: for_preferred[i],
      for_common: for_common[i],
    })
  }

  prove payouts.sum(paid => paid.refund.units) == to_refund.units
  prove payouts.sum(paid => paid.for_preferred.units) == to_preferred.units
  prove payouts.sum(paid => paid.for_common.units)
    == price.units - to_refund.units - to_preferred.units
  prove all_common(payouts) == common.sum()
  prove all_preferred(payouts) == preferred.sum()
  prove all_invested(payouts) == invested.sum()
  Settlement { price, choice, payouts }
}

// No running total overflows on the way to a sum that fits.
proof fn sum_fits(counts: [Int]) {
  require counts.all(count => count >= 0), counts.sum() <= Int.max_value()

  claim every end in 0..=counts.size { 0 <= counts[..end].sum() <= Int.max_value() }
}

// Whether `part` is less than a cent from `amount * weight / whole`, and nothing for no weight.
spec fn is_in_proportion(part: Usd, amount: Int, weight: Int, whole: Int) -> Bool {
  if weight == 0 {
    part == 0
  } else {
    (part.units - 1) * whole < amount * weight < (part.units + 1) * whole
  }
}

fn divide(amount: Money, weights: [Int]) -> List<Usd> {
  require weights.all(weight => weight >= 0)
  proved require amount == 0 or weights.sum() > 0

  claim never panics
  claim result.size == weights.size
  claim result.sum(part => part.units) == amount.units
  claim every part in result { 0 <= part <= amount }
  claim every i in 0..weights.size {
    is_in_proportion(result[i], amount.units, weights[i], weights.sum())
  }

  if amount == 0 { return List.filled(weights.size, Usd(0)) }
  amount.split_by_weights(weights) else panic("a class that holds nothing is owed nothing")
}
