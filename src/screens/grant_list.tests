import /src/amounts { FineUsd }
import /src/cases { random_case }
import /src/driver { Driver, dollars_after, down, escape, left, up }
import /src/fixtures { grant_and_round, grant_for, shares_for, two_grants }
import /src/history { Impossible }
import /src/model { cents_text, live }

test "o shows each of the selected owner's grants, and Esc goes back" {
  var user = Driver(two_grants())
  payouts = user.press("p9.9m\r2025-01-01\r{down}")
  expect payouts.contains("o grants")
  expect user.press("o").contains(
    "Dana's grants Date In this sale "
      + "2020-01-01 100,000 earned options, exercise price $1.0000 "
      + "Costs $100,000.00 to exercise, and receives $900,000.00 after that. "
      + "Receives something above a sale price of $900,000. "
      + "2023-01-01 100,000 earned options, exercise price $12.0000 "
      + "Costs $1,200,000.00 to exercise, and receives $0.00 after that. "
      + "Receives something above a sale price of $11,900,000."
  )
  expect user.frame_after("").text().contains("escape back")
  expect user.press(escape) == payouts
}

test "the price that a grant needs covers the investors' refund" {
  var user = Driver(grant_and_round())
  expect user.press("p4m\r2025-01-01\r{down}o").contains("above a sale price of $4,100,000.")
}

test "o says so if the selected row has no grants" {
  var user = Driver(two_grants())
  expect user.press("p1m\r\ro").contains("Ada has no grants up to that date.")
  _ = user.press(escape)
  expect user.press("{down}{down}o").contains("Select an owner to see their grants.")
}

test "a grant that has earned nothing has no sale price, and a later one isn't shown" {
  var user = Driver(two_grants())
  screen = user.press("p1m\r2020-01-01\r{down}o")
  expect screen.contains("2020-01-01 0 earned options, exercise price $1.0000 Costs $0.00")
  expect not screen.contains("above a sale price") and not screen.contains("2023-01-01")
  expect user.press(left).contains("Dana has no grants up to that date.")
}

test "the grants stay their owner's when the rows change, until a tab is chosen" {
  var user = Driver(two_grants())
  expect user.press("p1m\r\r{down}osBen\r5\r").contains("Dana's grants")
  expect user.press("3").contains("Total payout")
}

test "undoing the sale closes the grants" {
  var user = Driver(two_grants())
  expect user.press("p1m\r\roup2m\r\r").contains("Total payout")
}

test "Up and Down scroll through many grants" {
  var user = Driver(List.filled_by(30, n => grant_for("Dana", 100, "{1990 + n}-01-01", 1)))
  expect not user.press("p1m\r\ro").contains("2019-01-01")
  for year in 1991..2020 { expect user.press(down).contains("{year}-01-01 100 earned") }
  for year in reverse 1990..2019 { expect user.press(up).contains("{year}-01-01 100 earned") }
}

test "a grant's largest amounts are whole at 80 by 24" {
  most = Int.max_value()
  var user = Driver([
    shares_for("Ada", most - 100),
    grant_for("Ada", 100, "2020-01-01", FineUsd.units(most)),
  ])
  expect user.press("p92233720368547758.07\r\ro").contains(
    "exercise price $922,337,203,685,477.5807 Costs $92,233,720,368,547,758.07 to exercise, "
      + "and receives $0.00 after that. "
      + "Receives something above a sale price of $8,507,059,173,023,461,492,505,970,409,875,492."
  )
}

test "every grant's amounts are the model's" {
  (entered, offer) = random_case(u32(each(0..150)))
  company = live(entered, offer.date).at_sale catch Impossible(_) { return }
  value = company.sell(offer.price.units)?.share_value else return
  for vesting in company.vestings {
    var user = Driver(entered, size: (80, 40))
    screen = user.press("p{offer.price}\r{offer.date}\r{down.repeat(vesting.owner_index)}o")
    (earned, price) = (vesting.earned(), vesting.grant.exercise_price)
    cost = (earned * price.units + 50) / 100
    gain =
      (earned * max(value.ticks - price.units * value.per, 0) + 50 * value.per) / (100 * value.per)
    amounts =
      "${price} Costs {cents_text(cost)} to exercise, and receives {cents_text(gain)} after that."
    expect screen.contains(amounts)
    if earned == 0 { continue }
    cents = 100 * dollars_after(screen, "{amounts} Receives something above a sale price of ")
    expect not company.pays(vesting.grant, max(cents - 50, 0))
      and company.pays(vesting.grant, cents + 50)
  }
}
