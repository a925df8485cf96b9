// Who gets what when the company is sold.
import time { Date }
import ./amounts { Count, Money, Usd }
import ./cap_table { CapTable, Holding }

pub data Sale { price: Money, date: Date }

// What an owner brings to a sale. `common` includes the options that have been earned.
pub data Position { owner: Text, common: Count, unearned: Count, preferred: Count, invested: Money }

pub data Payout { position: Position, refund: Usd, for_preferred: Usd, for_common: Usd }

pub fn Payout.total(self) -> Usd { @refund + @for_preferred + @for_common }

// The two amounts between which the investors choose, as one class.
pub data Choice { money_back: Money, percentage: Money }

// At a tie they take their money back, so that none of them makes a loss while another gains.
pub fn Choice.takes_percentage(self) -> Bool { @percentage > @money_back }

pub data Settlement { choice: Choice, payouts: List<Payout> }

pub fn Settlement.totals(self) -> Payout {
  Payout {
    position: Position {
      owner: "Total",
      common: @payouts.sum(paid => paid.position.common),
      unearned: @payouts.sum(paid => paid.position.unearned),
      preferred: @payouts.sum(paid => paid.position.preferred),
      invested: @payouts.sum(paid => paid.position.invested),
    },
    refund: @payouts.sum(paid => paid.refund),
    for_preferred: @payouts.sum(paid => paid.for_preferred),
    for_common: @payouts.sum(paid => paid.for_common),
  }
}

// Nobody has a share or an earned option.
pub data NobodyToPay {}

pub fn Sale.settle(self, company: CapTable) -> Settlement {
  // Every owner is listed, with their shares and only the options that they've earned.
  claim if succeeds {
    result.payouts.size == company.holdings.size and every i in 0..company.holdings.size {
      holding = company.holdings.values()[i]
      position = result.payouts[i].position
      earned = holding.grants.sum(grant => grant.schedule.earned(grant.options, @date))
      position.owner == holding.owner
        and position.common == holding.common + earned
        and position.preferred == holding.preferred
        and position.invested == holding.invested
    }
  }

  distribute(@price, company.holdings.values().map(holding => position_on(holding, @date)))
}

fn position_on(holding: Holding, date: Date) -> Position {
  earned = holding.earned_options(date)
  Position {
    owner: holding.owner,
    common: holding.common + earned,
    unearned: holding.options() - earned,
    preferred: holding.preferred,
    invested: holding.invested,
  }
}

fn distribute(price: Money, positions: [Position]) -> Settlement {
  spec all_common = positions.sum(position => position.common)
  spec all_preferred = positions.sum(position => position.preferred)
  spec all_invested = positions.sum(position => position.invested.units)

  claim fails == (all_common + all_preferred == 0)

  // Payouts add up exactly to the proceeds, and none is negative.
  claim if succeeds {
    result.payouts.sum(paid => paid.refund.units + paid.for_preferred.units + paid.for_common.units)
      == price.units
  }

  claim if succeeds {
    every paid in result.payouts {
      paid.refund >= 0 and paid.for_preferred >= 0 and paid.for_common >= 0
    }
  }

  // Investors get the greater of their money back and their percentage, and never both.
  claim if succeeds {
    result.payouts.sum(paid => paid.refund.units + paid.for_preferred.units) == max(
      min(price.units, all_invested),
      price.units * all_preferred / (all_common + all_preferred),
    )
  }

  claim if succeeds {
    result.payouts.all(paid => paid.refund == 0)
      or result.payouts.all(paid => paid.for_preferred == 0)
  }

  // Each amount is shared out by what earns it. Unearned options have no weight in any.
  claim if succeeds {
    refunded = result.payouts.sum(paid => paid.refund.units)
    converted = result.payouts.sum(paid => paid.for_preferred.units)
    rest = price.units - refunded - converted
    result.payouts.size == positions.size and every i in 0..positions.size {
      paid = result.payouts[i]
      paid.position == positions[i]
        and is_in_proportion(paid.refund, refunded, positions[i].invested.units, all_invested)
        and is_in_proportion(paid.for_preferred, converted, positions[i].preferred, all_preferred)
        and is_in_proportion(paid.for_common, rest, positions[i].common, all_common)
    }
  }

  common = positions.map(position => Int(position.common))
  preferred = positions.map(position => Int(position.preferred))
  invested = positions.map(position => position.invested.units)
  paid_shares = common.sum() + preferred.sum()
  if paid_shares == 0 { fail NobodyToPay {} }

  choice = Choice {
    money_back: min(price, Usd.units(invested.sum())),
    percentage: price.mul_div(preferred.sum(), paid_shares, :floor)
      else panic("a part of the price fits"),
  }

  to_refund: Money = if choice.takes_percentage() { 0 } else { choice.money_back }
  to_preferred: Money = if choice.takes_percentage() { choice.percentage } else { 0 }

  refunds = divide(to_refund, invested)
  for_preferred = divide(to_preferred, preferred)
  for_common = divide(price - to_refund - to_preferred, common)
  var payouts = List<Payout>()
  for i, position in positions {
    payouts.push(Payout {
      position,
      refund: refunds[i],
      for_preferred: for_preferred[i],
      for_common: for_common[i],
    })
  }

  prove payouts.sum(paid => paid.refund.units) == to_refund.units
  prove payouts.sum(paid => paid.for_preferred.units) == to_preferred.units
  prove payouts.sum(paid => paid.for_common.units)
    == price.units - to_refund.units - to_preferred.units
  Settlement { choice, payouts }
}

// Whether `part` is less than a cent from `amount * weight / whole`, and nothing for no weight.
spec fn is_in_proportion(part: Usd, amount: Int, weight: Int, whole: Int) -> Bool {
  if weight == 0 {
    part == 0
  } else {
    (part.units - 1) * whole < amount * weight < (part.units + 1) * whole
  }
}

fn divide(amount: Money, weights: [Int]) -> List<Usd> {
  require weights.all(weight => weight >= 0)

  claim result.size == weights.size
  claim result.sum(part => part.units) == amount.units
  claim every part in result { 0 <= part <= amount }
  claim every i in 0..weights.size {
    is_in_proportion(result[i], amount.units, weights[i], weights.sum())
  }

  if amount == 0 { return List.filled(weights.size, Usd(0)) }
  amount.split_by_weights(weights) else panic("a class that holds nothing is owed nothing")
}
