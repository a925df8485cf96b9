// Compares the whole path from entries to payouts with the slow model, to the share and the cent.
import ./cases { random_case }
import ./history { History, Impossible }
import ./model { Column, Company, live }
import ./sale { NobodyToPay, Sale }

fn compare_with_model(seed: u32) {
  (entered, sale) = random_case(seed)
  life = live(entered, sale.date) catch Impossible(expected) {
    _ = History(entered) catch Impossible(refused) {
      expect refused == expected
      return
    }

    panic("the model refuses {expected.title}")
  }

  past = History(entered)
  compare_stages(past, life.columns)
  compare_sale(past, sale, life.at_sale)
}

fn compare_stages(past: History, columns: [Column]) {
  expect past.stages.size == columns.size
  for at, stage in past.stages {
    expected = columns[at].company
    expect stage.company.total == expected.total() and stage.company.reserve == expected.reserve
    expect stage.company.holdings.values().map(holding => (holding.owner, holding.stake()))
      == expected.owners.map(owner => (owner.name, owner.stake()))
  }
}

fn compare_sale(past: History, sale: Sale, at_sale: Company) {
  company = past.company_on(sale.date)
  expect company.reserve == at_sale.reserve
  expected = at_sale.sell(sale.price.units) else {
    expect sale.settle(company) fails NobodyToPay {}
    return
  }

  settlement = sale.settle(company)
  payouts = settlement.payouts
  expect settlement.choice.money_back.units == expected.money_back
  expect settlement.choice.percentage.units == expected.percentage
  expect settlement.share_value.ticks * expected.share_value.per
    == i128(expected.share_value.ticks) * settlement.share_value.shares
  expect payouts.map(paid => paid.refund.units) == expected.refunds
  expect payouts.map(paid => paid.for_preferred.units) == expected.for_preferred
  expect payouts.map(paid => paid.for_common.units) == expected.for_common
  expect payouts.map(paid => (paid.position.owner, Int(paid.position.unearned)))
    == at_sale.owners.map(owner => (owner.name, owner.options - owner.earned))

  for vesting in at_sale.vestings {
    if vesting.earned() == 0 { continue }
    cents = Int(settlement.break_even(vesting.grant.exercise_price))
    expect not at_sale.pays(vesting.grant, cents) and at_sale.pays(vesting.grant, cents + 1)
  }
}

const fixed_cases = 500

test "the fixed cases lead to exactly the model's refusals, stages and payouts" {
  compare_with_model(u32(each(0..fixed_cases)))
}

test "any seed's entries lead to exactly the model's refusals, stages and payouts" (seed: u32) {
  compare_with_model(seed)
}

test "the fixed cases reach each kind of outcome" {
  var outcomes = Map<Text, Int>()
  for seed in 0..fixed_cases { outcomes.increment(outcome_of(u32(seed))) }
  outcome = each(
    "no_owners",
    "nothing_left",
    "under_one_share",
    "nobody to pay",
    "no investors",
    "short",
    "money back",
    "tie",
    "percentage",
  )
  expect (outcomes.get(outcome) else 0) >= 5
}

fn outcome_of(seed: u32) -> Text {
  (entered, sale) = random_case(seed)
  company = live(entered, sale.date).at_sale catch Impossible(e) { return e.refusal.name }
  proceeds = company.sell(sale.price.units) else return "nobody to pay"
  invested = company.owners.sum(owner => owner.invested)
  if invested == 0 { return "no investors" }
  if proceeds.money_back < invested { return "short" }
  if proceeds.money_back == proceeds.percentage { return "tie" }
  if proceeds.money_back > proceeds.percentage { "money back" } else { "percentage" }
}

test "the fixed cases have options that are paid despite their price, and others that aren't" {
  var paid = 0, unpaid = 0
  for seed in 0..fixed_cases {
    (entered, sale) = random_case(u32(seed))
    company = live(entered, sale.date).at_sale catch Impossible(_) { continue }
    value = company.sell(sale.price.units)?.share_value else continue
    for vesting in company.vestings {
      price = vesting.grant.exercise_price.units
      if price == 0 or vesting.earned() == 0 or value.ticks == 0 { continue }
      if price * value.per < value.ticks { paid += 1 } else { unpaid += 1 }
    }
  }

  expect paid >= 20 and unpaid >= 20
}
