// Random companies and sales that are full of ties and near misses.
import random
import time { Date }
import ./amounts { ExercisePrice, FineUsd, Hundredths, Usd }
import ./entries { Entry, Grant, Round, Shares }
import ./fixtures { day }
import ./history { Impossible }
import ./model { Company, Value, live }
import ./pricing { Terms }
import ./sale { Sale }
import ./vesting { Schedule }

// There are few days and names, so that entries often share them. The days are in order, and lie
// around the ends of months, a leap day and a new year.
const days: List<Date> = """
  2023-11-30 2023-12-31 2024-01-01 2024-01-30 2024-01-31
  2024-02-28 2024-02-29 2024-03-01 2024-03-30 2024-04-30
  2025-01-30 2025-02-28 2028-02-29
  """.words()
  .map(text => day(text))

const names: List<Text> = [
  "Ada",
  "ADA",
  "Ben",
  " ben ",
  "Cy Lo",
  "cy\u{a0} lo",
  "Cy \u{200b} Lo",
  "CyLo",
  "Di",
  "Eli",
]

pub fn random_entry(edit rng: random.Rng) -> Entry {
  owner = names[rng.below(names.size)]
  date = days[rng.below(days.size)]

  // Equal counts make owners tie for an odd cent.
  count = if rng.below(2) == 0 { 60 } else { 1 + rng.below(200) }
  match rng.below(3) {
    0 => :shares(Shares { owner, count })
    1 => :grant(Grant {
      owner,
      options: count,
      schedule: random_schedule(edit rng, date),
      exercise_price: random_exercise_price(edit rng),
    })
    else => :round(Round {
      name: "R{rng.below(100)}",
      investor: owner,
      date,
      terms: random_terms(edit rng),
    })
  }
}

fn random_schedule(edit rng: random.Rng, start: Date) -> Schedule {
  if rng.below(2) == 0 { return Schedule { start, months: 48, cliff_months: 12 } }
  months = rng.below(7)
  Schedule { start, months, cliff_months: rng.below(min(months, 3) + 1) }
}

// A round's shares cost a few cents each.
fn random_exercise_price(edit rng: random.Rng) -> ExercisePrice {
  match rng.below(4) {
    0 => 0
    1 => 0.05
    else => FineUsd.units(rng.below(10.pow(2 + rng.below(4))))
  }
}

fn random_terms(edit rng: random.Rng) -> Terms {
  Terms {
    valuation: Usd.units(400 + rng.below(1000)),
    investment: Usd.units(1 + rng.below(300)),
    reserve: match rng.below(20) {
      0 => 100
      1..=5 => 0
      else => Hundredths.units(rng.below(2500))
    },
  }
}

pub fn random_case(seed: u32) -> (List<Entry>, Sale) {
  var rng = random.new(seed), entered = List<Entry>()
  for _ in 0..=rng.below(8) { entered.push(random_entry(edit rng)) }
  date = days[rng.below(days.size)]
  company = live(entered, date).at_sale catch Impossible(_) { Company {} }
  (entered, Sale { price: Usd.units(random_price(edit rng, company)), date })
}

// Half are near a price at which the investors' position changes.
fn random_price(edit rng: random.Rng, company: Company) -> Int {
  invested = company.owners.sum(owner => owner.invested)
  if invested == 0 or rng.below(2) == 0 { return rng.below(10.pow(2 + rng.below(9))) }

  preferred = company.owners.sum(owner => owner.preferred)
  for_others =
    company.receipts(Value { ticks: invested * 100, per: preferred }).sum() / (100 * preferred)
  turning_point = if rng.below(2) == 0 { invested } else { invested + for_others }
  max(turning_point - 3 + rng.below(12), 0)
}
