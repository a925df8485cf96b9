import ./entries { Entry }
import ./fixtures { day, grant_for, round_by, shares_for }
import ./history { History }

fn paid(entries: List<Entry>, price: Money, date: Str = "2030-01-01") -> List<Usd> {
  sale = Sale { price, date: day(date) }
  sale.settle(History(entries).company_on(sale.date)).payouts.map(payout => payout.total())
}

// Once everything is earned, Ada has 60%, Cy 10%, Fund 20% and the reserve 10%.
fn seeded() -> List<Entry> {
  [
    shares_for("Ada", 6000),
    grant_for("Cy", 1000, "2024-06-01"),
    round_by("Fund", "2025-01-01", 8000, 2000, reserve: 10),
  ]
}

test "below what they put in, investors get everything" {
  expect paid(seeded(), 0) == [0, 0, 0]
  expect paid(seeded(), 1500) == [0, 0, 1500]
}

test "in a small sale, investors get their money back and no part of the rest" {
  expect paid(seeded(), 2700) == [600, 100, 2000]
}

test "in a large sale, investors get their percentage, and the reserve nothing" {
  expect paid(seeded(), 90_000) == [60_000, 10_000, 20_000]
}

test "only earned options are paid" {
  expect paid(seeded(), 80_000, "2025-05-31") == [60_000, 0, 20_000]
  expect paid(seeded(), 82_500, "2025-06-01") == [60_000, 2500, 20_000]
}

test "a round after the sale has no part in it" {
  expect paid(seeded(), 1000, "2024-12-31") == [1000, 0]
}

test "investors choose together, and take their money back at a tie" {
  // Each has 2,000 of the 12,000 shares.
  entries: List<Entry> = [
    shares_for("Ada", 8000),
    round_by("Early", "2025-01-01", 400, 100),
    round_by("Late", "2026-01-01", 4500, 900),
  ]
  expect paid(entries, 500) == [0, 50, 450]
  expect paid(entries, 3000) == [2000, 100, 900]
  expect paid(entries, 3000.06) == [2000.04, 500.01, 500.01]
}

test "a founder who also invested is paid for common shares beside the refund" {
  entries: List<Entry> = [
    shares_for("Ada", 500),
    shares_for("Ben", 500),
    round_by("Ada", "2025-01-01", 400, 100),
  ]
  expect paid(entries, 200) == [150, 50]
}

test "an odd cent goes to the earliest of equal owners" {
  entries: List<Entry> = [shares_for("A", 1), shares_for("B", 1), shares_for("C", 1)]
  expect paid(entries, 100) == [33.34, 33.33, 33.33]
}

test "if only unearned options are held, the investors or nobody can be paid" {
  grant = grant_for("Cy", 1000, "2025-01-01")
  expect paid([grant, round_by("Fund", "2025-02-01", 8, 2)], 100, "2025-03-01") == [0, 100]
  expect paid([grant], 100, "2025-03-01") fails NobodyToPay {}
  expect paid([], 100) fails NobodyToPay {}
}

test "the most shares can be sold for the most money" {
  most = Usd.units(Int.max_value())
  entries: List<Entry> = [
    shares_for("Ada", 1 << 62),
    round_by("Fund", "2025-01-01", Usd.units(1 << 62), Usd.units((1 << 62) - 1)),
  ]
  expect paid(entries, most) == [Usd.units(1 << 62), Usd.units((1 << 62) - 1)]
}

test "any company can be sold for any price, without a panic" (entries: List<Entry>, sale: Sale) {
  past = History(entries) catch history.Impossible(_) { return }
  settlement = sale.settle(past.company_on(sale.date)) catch NobodyToPay(_) { return }
  expect settlement.payouts.sum(payout => payout.total()) == sale.price
}
