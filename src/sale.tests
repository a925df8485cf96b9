import ./entries { Entry }
import ./fixtures { day, grant_and_round, grant_for, round_by, shares_for, two_grants }
import ./history { History }

fn settled(entries: List<Entry>, price: Money, date: Str = "2025-01-01") -> Settlement {
  sale = Sale { price, date: day(date) }
  sale.settle(History(entries).company_on(sale.date))
}

fn paid(entries: List<Entry>, price: Money, date: Str = "2030-01-01") -> List<Usd> {
  settled(entries, price, date).payouts.map(payout => payout.total())
}

// Once everything is earned, Ada has 60%, Cy 10%, Fund 20% and the reserve 10%.
fn seeded() -> List<Entry> {
  [
    shares_for("Ada", 6000),
    grant_for("Cy", 1000, "2024-06-01"),
    round_by("Fund", "2025-01-01", 8000, 2000, reserve: 10),
  ]
}

test "below what they put in, investors get everything" {
  expect paid(seeded(), 0) == [0, 0, 0]
  expect paid(seeded(), 1500) == [0, 0, 1500]
}

test "in a small sale, investors get their money back and no part of the rest" {
  expect paid(seeded(), 2700) == [600, 100, 2000]
}

test "in a large sale, investors get their percentage, and the reserve nothing" {
  expect paid(seeded(), 90_000) == [60_000, 10_000, 20_000]
}

test "only earned options are paid" {
  expect paid(seeded(), 80_000, "2025-05-31") == [60_000, 0, 20_000]
  expect paid(seeded(), 82_500, "2025-06-01") == [60_000, 2500, 20_000]
}

test "a round after the sale has no part in it" {
  expect paid(seeded(), 1000, "2024-12-31") == [1000, 0]
}

test "investors choose together, and take their money back at a tie" {
  // Each has 2,000 of the 12,000 shares.
  entries: List<Entry> = [
    shares_for("Ada", 8000),
    round_by("Early", "2025-01-01", 400, 100),
    round_by("Late", "2026-01-01", 4500, 900),
  ]
  expect paid(entries, 500) == [0, 50, 450]
  expect paid(entries, 3000) == [2000, 100, 900]
  expect paid(entries, 3000.06) == [2000.04, 500.01, 500.01]
}

test "a founder who also invested is paid for common shares beside the refund" {
  entries: List<Entry> = [
    shares_for("Ada", 500),
    shares_for("Ben", 500),
    round_by("Ada", "2025-01-01", 400, 100),
  ]
  expect paid(entries, 200) == [150, 50]
}

test "an odd cent goes to the earliest of equal owners" {
  entries: List<Entry> = [shares_for("A", 1), shares_for("B", 1), shares_for("C", 1)]
  expect paid(entries, 100) == [33.34, 33.33, 33.33]
}

test "if only unearned options are held, the investors or nobody can be paid" {
  grant = grant_for("Cy", 1000, "2025-01-01")
  expect paid([grant, round_by("Fund", "2025-02-01", 8, 2)], 100, "2025-03-01") == [0, 100]
  expect paid([grant], 100, "2025-03-01") fails NobodyToPay {}
  expect paid([], 100) fails NobodyToPay {}
}

test "an option receives the share value less its exercise price, or nothing" {
  entries = copy two_grants()[..2]
  expect paid(entries, 9_900_000) == [9_000_000, 900_000]
  expect paid(entries, 900_000) == [900_000, 0]
  expect paid(entries, 450_000) == [450_000, 0]
}

test "each of an owner's grants counts separately" {
  expect paid(two_grants(), 9_900_000, "2025-01-01") == [9_000_000, 900_000]
  expect paid(two_grants(), 20_700_000, "2025-01-01") == [18_000_000, 2_700_000]
}

test "exercise prices raise the investors' percentage" {
  expect paid(grant_and_round(), 9_800_000) == [7_070_000, 710_000, 2_020_000]
  expect paid(grant_and_round(), 9_700_000) == [7_000_000, 700_000, 2_000_000]
}

test "a refund can leave the share value below an exercise price" {
  expect paid(grant_and_round(), 4_000_000) == [2_000_000, 0, 2_000_000]
}

test "the share value isn't rounded, but each owner's sum is" {
  entries: List<Entry> = [
    shares_for("Ada", 1),
    shares_for("Ben", 1),
    grant_for("Dana", 1, "2020-01-01", 0.005),
  ]
  expect paid(entries, 1) == [0.34, 0.33, 0.33]
}

test "if nobody has shares, the cheapest options are paid, however low the price" {
  entries: List<Entry> = [
    grant_for("Dana", 100, "2020-01-01", 5),
    grant_for("Eli", 100, "2020-01-01", 6),
  ]
  expect paid(entries, 50) == [50, 0]
  expect paid(entries, 0) == [0, 0]
}

test "a grant breaks even at the same price, whatever the sale's is" {
  price = Usd(each(0, 4_000_000, 9_900_000))
  expect settled(two_grants(), price).break_even(1) == 900_000_00
  expect settled(two_grants(), price).break_even(12) == 11_900_000_00
  expect settled(grant_and_round(), price).break_even(3) == 4_100_000_00
}

test "the investors' turning point is where their two amounts tie, whatever the sale's price is" {
  price = Usd(each(0, 4_000_000, 9_900_000))
  expect settled(grant_and_round(), price).turning_point()?.rounded() == 9_700_000
  expect settled(two_grants(), price).turning_point() is none
}

test "earned options that receive nothing are counted, and shares never are" {
  (price, unpaid) = each((0, 200_000), (900_000, 200_000), (9_900_000, 100_000), (20_700_000, 0))
  expect settled(two_grants(), Usd(price)).unpaid_options() == unpaid
}

test "the cent that investors lose by rounding can be what pays an option" {
  entries: List<Entry> = [
    shares_for("Ada", 1),
    grant_for("Dana", 1, "2020-01-01", 1.005),
    round_by("Fund", "2021-01-01", 0.02, 10_000),
  ]

  // Fund's million shares would be worth $1,005,000 at the exercise price.
  expect settled(entries, 0).break_even(1.005) == 1_000_001_00
  expect not settled(entries, 1_000_001).share_value.is_above(1.005)
  expect settled(entries, 1_000_001.01).share_value.is_above(1.005)
}

test "the most options, at the highest cost, can be sold for the most money" {
  half = 1 << 62
  entries: List<Entry> = [shares_for("Ada", half), grant_for("Dana", half - 1, "2020-01-01", 0.02)]
  expect paid(entries, Usd.units(Int.max_value())) == [Usd.units(Int.max_value()), 0]

  options: List<Entry> = [
    grant_for("Cy", half, "2020-01-01", 0.01),
    grant_for("Di", half - 1, "2020-01-01", 0.01),
  ]
  expect paid(options, Usd.units(Int.max_value())) == [Usd.units(half), Usd.units(half - 1)]
}

test "the most shares can be sold for the most money" {
  most = Usd.units(Int.max_value())
  entries: List<Entry> = [
    shares_for("Ada", 1 << 62),
    round_by("Fund", "2025-01-01", Usd.units(1 << 62), Usd.units((1 << 62) - 1)),
  ]
  expect paid(entries, most) == [Usd.units(1 << 62), Usd.units((1 << 62) - 1)]
}

test "any company can be sold for any price, without a panic" (entries: List<Entry>, sale: Sale) {
  past = History(entries) catch history.Impossible(_) { return }
  settlement = sale.settle(past.company_on(sale.date)) catch NobodyToPay(_) { return }
  expect settlement.payouts.sum(payout => payout.total()) == sale.price
  for lot in settlement.totals().position.lots {
    if lot.count == 0 { continue }
    expect (sale.price.units > settlement.break_even(lot.exercise_price))
      == settlement.share_value.is_above(lot.exercise_price)
  }
}
