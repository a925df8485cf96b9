import /src/amounts { Usd }
import /src/cases { random_case }
import /src/driver { Driver, clear, dollars_after, left, right }
import /src/entries { Entry }
import /src/example
import /src/fixtures { grant_and_round, grant_for, round_by, shares_for, two_grants }
import /src/history { Impossible }
import /src/model { as_seen, Company, Proceeds, cents_text, live, percent_text }

test "typing a price and a date shows the payouts" {
  var user = Driver(example.all_entries())
  expect user.press("3").contains("Press Enter to type a sale price and date.")
  screen = user.press("\r88.2m\r2025-09-01\r")
  expect screen.contains("Ada 4,000,000 - $40,000,000.00 45.35%")
  expect screen.contains("Chen 60,000 180,000 $600,000.00")
  expect screen.contains("Total 8,820,000 180,000 $88,200,000.00 100.00%")
  expect screen.contains("take their 22.68% ($20,000,000), not their money back ($2,000,000).")
  expect screen.contains("above a price of about $8,820,000.")
  expect screen.contains("180,000 unearned and 1,000,000 ungranted options")
  expect screen.contains("This leaves out 3 entries dated after the sale.")
}

test "the sale in README.md runs as it's shown there" {
  var user = Driver([])
  expect user.press("ep15m\r2027-01-08\r").contains(
    "A sale for $15,000,000 on 2027-01-08 Owner Shares Unearned Money back Total payout Of sale "
      + "Ada 4,000,000 - - $2,882,882.88 19.22% "
      + "Ben 2,760,000 - - $1,989,189.19 13.26% "
      + "Chen 140,000 100,000 - $100,900.90 0.67% "
      + "Acorn Fund 2,000,000 - $2,000,000.00 $2,000,000.00 13.33% "
      + "Dana 37,500 82,500 - $27,027.03 0.18% "
      + "Birch Capital 3,619,047 - $8,000,000.00 $8,000,000.00 53.33% "
      + "Eli - 60,000 - $0.00 0.00% "
      + "Total 12,556,547 242,500 $10,000,000.00 $15,000,000.00 100.00%"
  )
}

test "a small sale shows each investor's refund" {
  var user = Driver(example.all_entries())
  screen = user.press("p15m\r\r")
  expect screen.contains("A sale for $15,000,000 on 2027-01-08")
  expect screen.contains("Birch Capital 3,619,047 - $8,000,000.00 $8,000,000.00")
  expect screen.contains("Investors take their money back ($10,000,000)")
  expect user.press("p{clear}5m\r").contains("take all that there is toward their $10,000,000")
  expect user.press("u").replace(" Undid the last change.", "") == screen
}

test "free options for an investor can tip the investors' choice, and lower its payout" {
  var user = Driver(example.all_entries())
  before = user.press("p22.4m\r2027-01-08\r")
  expect before.contains("Investors take their 44.75% ($10,023,986.11)")
  expect before.contains("Acorn Fund 2,000,000 - $3,567,859.86")

  after = user.press("gAcorn Fund\r50,000\r2026-10-01\r0\r0\r\r")
  expect after.contains("Investors take their money back")
  expect after.contains("Acorn Fund 2,050,000 - $2,000,000.00 $2,088,729.87")
  expect after.contains("Birch Capital 3,619,047 - $8,000,000.00 $8,000,000.00")
  expect after.contains("Ada 4,000,000 - - $7,098,389.98")
  expect after.contains("above a price of about $22,435,383.")
}

fn sold(entries: List<Entry>, price: Str) -> Text {
  var user = Driver(entries)
  user.press("p{price}\r2025-01-01\r")
}

test "the share value is given, with any earned options that receive nothing" {
  (count, price, said) = each(
    (2, "9.9m", "$10.0000."),
    (2, "900k", "$1.0000. 100,000 earned options receive nothing."),
    (2, "450k", "$0.5000. 100,000 earned options receive nothing."),
    (3, "9.9m", "$10.0000. 100,000 earned options receive nothing."),
    (3, "20.7m", "$20.0000."),
  )
  expect sold(copy two_grants()[..count], price)
    .contains("The share value is {said} Payouts are after exercise costs and before taxes.")
}

test "the share value is shown to four decimal places" {
  expect sold(
    [shares_for("Ada", 1), shares_for("Ben", 1), grant_for("Dana", 1, "2020-01-01", 0.005)],
    "1",
  ).contains("share value is $0.3350.")
  expect sold(
    [grant_for("Dana", 100, "2020-01-01", 5), grant_for("Eli", 100, "2020-01-01", 6)],
    "50",
  ).contains("share value is $5.5000.")
  expect sold([shares_for("Ada", 3)], "2").contains("share value is $0.6667.")
  expect sold([shares_for("Ada", 3), grant_for("Cy", 1, "2020-01-01")], "0")
    .contains("share value is $0.0000. 1 earned option receives nothing.")
}

test "the investors' percentage is a part of the price, and wins where it's said to" {
  expect sold(grant_and_round(), "9.8m").contains("Investors take their 20.61% ($2,020,000), not")
  tie = sold(grant_and_round(), "9.7m")
  expect tie.contains("Investors take their money back ($2,000,000)")
  expect tie.contains("above a price of about $9,700,000.")
  expect sold(grant_and_round(), "9,700,001").contains("Investors take their 20.62%")
}

test "the share value is what's left after a refund, and Shares counts unpaid options" {
  screen = sold(grant_and_round(), "4m")
  expect screen.contains("their money back ($2,000,000), not their 21.50% ($860,000).")
  expect screen.contains("share value is $2.8571.") and screen.contains("Dana 100,000 - - $0.00")
}

test "a sale's longest explanation is whole at 80 by 24" {
  half = Usd.units(1 << 62)
  entries: List<Entry> = [
    shares_for("Ada", 1 << 60),
    grant_for("Dana", 1 << 60, "2023-01-01", 0.07),
    round_by("Fund", "2024-01-01", half, half, reserve: 10),
    grant_for("Eli", 1, "2026-01-01"),
  ]
  screen = sold(entries, each("40000000000000000.01", "92233720368547758.07"))
  expect screen.contains("ungranted options.") and not screen.contains("…")
}

test "the arrows move the sale across a cliff" {
  var user = Driver(example.all_entries())
  expect user.press("p88.2m\r2025-09-01\r{left}").contains("Chen - 240,000 $0.00")
  expect user.press("{right}{right}").contains("Chen 65,000 175,000")
}

test "a sale that's moved through February and back pays what it did before" {
  var user = Driver([shares_for("Ada", 1_000_000), grant_for("Cy", 480_000, "2026-03-31")])
  screen = user.press("p10m\r2027-03-31\r")
  expect screen.contains("Cy 120,000 360,000 $1,071,428.57")
  expect user.press(left).contains("on 2027-02-28")
  expect user.press(right) == screen
}

test "the sale's date stops at the end of the calendar" {
  var user = Driver(example.all_entries())
  expect user.press("p0\r9999-12-31\r{right}").contains("A sale for $0 on 9999-12-31")
}

test "the sale says so if there's nobody to pay" {
  var user = Driver([grant_for("Cy", 100, "2027-01-01")])
  expect user.press("p1m\r\r").contains("nobody to pay")
}

test "owners whose names begin alike can be told apart" {
  var user = Driver([
    shares_for("Ada", 8_000_000),
    round_by("Evergreen Growth Fund Two", "2025-01-01", 120_000_000, 30_000_000),
    round_by("Evergreen Growth Fund Three", "2026-01-01", 400_000_000, 100_000_000),
  ])
  screen = user.press("p200m\r\r")
  expect screen.contains("Two") and screen.contains("Three")
}

test "a narrow screen keeps the whole of each payout" {
  var user = Driver(example.all_entries(), size: (each(36..=80), 40))
  expect user.press("p15m\r\r").contains("$2,882,882.88")
}

test "a short screen shows payouts, and says if entries are left out" {
  var user = Driver(example.all_entries(), size: (80, 12))
  screen = user.press("p88.2m\r2025-09-01\r")
  expect screen.contains("Ada 4,000,000 - $40,000,000.00")
  expect screen.contains("This leaves out 3 entries")
}

// The cells for the owners from `first` up to `end`, added together.
fn model_cells(company: Company, proceeds: Proceeds, price: Int, first: Size, end: Size) -> Text {
  owners = company.owners[first..end]
  shares = owners.sum(owner => owner.common + owner.earned + owner.preferred)
  unearned = owners.sum(owner => owner.options - owner.earned)
  refund = proceeds.refunds[first..end].sum()
  total = refund + proceeds.for_preferred[first..end].sum() + proceeds.for_common[first..end].sum()

  var cells = [shares, unearned].map(count => if count == 0 { "-" } else { count.with_commas() })
  if proceeds.refunds.sum() > 0 {
    cells.push(if refund == 0 { "-" } else { cents_text(refund) })
  }

  "{cells.join(" ")} {cents_text(total)} {percent_text(total, price)}"
}

fn model_table(company: Company, proceeds: Proceeds, price: Int) -> Text {
  var text = "Of sale "
  for at, owner in company.owners {
    text += "{as_seen(owner.name)} {model_cells(company, proceeds, price, at, at + 1)} "
  }

  "{text}Total {model_cells(company, proceeds, price, 0, company.owners.size)}"
}

// The price is given to the nearest dollar, and the percentage has to gain a whole cent to win.
fn check_turning_point(screen: Str, company: Company) {
  cents = 100 * dollars_after(screen, "above a price of about ")
  preferred = company.owners.sum(owner => owner.preferred)
  one_cent_more = 1 + company.owners.sum(owner => owner.common + owner.earned).ceil_div(preferred)
  expect company.sell(max(cents - 50, 0))?.for_preferred.sum() == 0
  expect company.sell(cents + 50 + one_cent_more)?.refunds.sum() == 0
}

test "every cell of a sale, and the investors' choice, is the model's" {
  (entered, offer) = random_case(u32(each(0..200)))
  company = live(entered, offer.date).at_sale catch Impossible(_) { return }
  price = offer.price.units
  var user = Driver(entered, size: (100, 24))
  screen = user.press("p{cents_text(price)}\r{offer.date}\r")
  proceeds = company.sell(price) else {
    expect screen.contains("nobody to pay")
    return
  }

  expect as_seen(screen).contains(model_table(company, proceeds, price))
  expect screen.contains("and {company.reserve.with_commas()} ungranted")

  value = proceeds.share_value
  unpaid = company.vestings
    .filter(vesting => vesting.grant.exercise_price.units * value.per >= value.ticks)
    .sum(vesting => vesting.earned())
  expect screen.contains(". {unpaid.with_commas()} earned option") == (unpaid > 0)

  preferred = company.owners.sum(owner => owner.preferred)
  part = percent_text(proceeds.percentage, price)
  expect screen.contains("Investors take") == (preferred > 0)
  expect screen.contains("Investors take their {part}") == (proceeds.for_preferred.sum() > 0)
  if preferred > 0 { check_turning_point(screen, company) }
}
