import /src/amounts { PositiveCount, PositiveMoney, Usd }
import /src/cases { random_case }
import /src/driver { Driver, down, left, right }
import /src/example
import /src/fixtures { grant_and_round, grant_for, round_by, shares_for }
import /src/model { as_seen, Company, live, percent_text }

test "the grid has each stake after each round, as a percentage, shares or a value" {
  var user = Driver(example.all_entries())
  screen = user.press("")
  expect screen.contains("Owner Start Seed Series A Later grants Ada 57.14% 40.00% 27.63% 27.63%")
  expect screen.contains("Acorn Fund - 20.00% 13.82% 13.82%")
  expect screen.contains("Hiring reserve - 10.00% 12.00% 11.59%")
  expect user.press("v").contains("Total 7,000,000 10,000,000 14,476,190 14,476,190")
  expect user.press("v").contains("Ada - $4,000,000 $8,842,105 $8,842,105")
  expect user.press("v") == screen
}

test "the selected cell and its round are explained" {
  var user = Driver(example.all_entries())
  screen = user.press("{left}{down}{down}")
  expect screen.contains("Chen: 3.43% → 2.40%, 240,000 options, worth $240,000 on paper.")
  expect screen.contains("Acorn Fund pays $2,000,000 for 2,000,000 new shares at $1.0000 each")
  expect screen.contains("takes 1,000,000 more, which costs the earlier owners $1,000,000")
  expect user.press("{left}{left}{down}").contains("Acorn Fund: nothing at this point. Start:")
}

test "what the reserve costs is given, even after a long name" {
  var user = Driver(example.all_entries())
  _ = user.press("rSeries B\rEvergreen Growth Partners Fund II\r120m\r30m\r15\r\r")
  expect user.press(down.repeat(5))
    .contains("costs the earlier owners $9,723,941 of that valuation.")
}

test "a holding of several kinds is given in parts" {
  var user = Driver([
    shares_for("Ada", 700),
    grant_for("Ada", 100, "2024-01-01"),
    round_by("Ada", "2025-01-01", 8, 2),
  ])
  expect user.press("").contains("700 shares and 100 options and 200 investor shares, worth $10")
}

test "an owner with an exercise price is also given their worth after its cost" {
  var user = Driver(grant_and_round())
  expect user.press("").contains("worth $7,000,000 on paper.")
  expect user.press(down).contains("worth $1,000,000 on paper, and $700,000 after exercise costs.")
  expect user.press("vv").contains("Dana - $1,000,000")
  expect user.press(left).contains("Dana: 12.50%, 100,000 options. Start:")
}

test "the worth after exercise costs counts shares and unearned options, and no grant below zero" {
  var user = Driver([
    shares_for("Ada", 600),
    grant_for("Ada", 100, "2024-12-01", exercise_price: 2.995),
    grant_for("Ada", 100, "2024-12-01", exercise_price: 50),
    round_by("Ada", "2025-01-01", 8000, 2000),
  ])
  expect user.press("").contains("worth $10,000 on paper, and $8,701 after exercise costs.")
}

test "the most options can be valued at the highest price" {
  most = Usd.units(Int.max_value())
  var user = Driver([
    shares_for("Ada", 1),
    round_by("Ada", "2025-01-01", most, most),
    grant_for("Ada", Int.max_value() - 2, "2026-01-01", exercise_price: 0.01),
  ])
  expect user.press(right)
    .contains("and $850,705,917,302,346,158,381,735,357,473,777,254 after exercise")
}

test "a tiny share price is never shown as nothing" {
  (shares, price) = each((80_000, "at $0.0001 each"), (800_000, "at under $0.0001 each"))
  var user = Driver([shares_for("Ada", shares), round_by("Fund", "2025-01-01", 8, 2)])
  expect user.press("").contains(price)
}

test "a huge share price has the right digits" {
  trillions: PositiveMoney = 10_000_000_000_000
  var user = Driver([shares_for("Ada", 3), round_by("Fund", "2025-01-01", trillions, trillions)])
  expect user.press("").contains("$3,333,333,333,333.3333 each")
}

test "any share price is shown to the nearest hundredth of a cent" (
  valuation: PositiveMoney,
  shares: PositiveCount,
) {
  shown = price_text(ShareValue.average(valuation, shares))
  exact_total = i128(valuation.units) * 100
  if exact_total < shares {
    expect shown == "under $0.0001"
    return
  }

  var digits: i128 = 0
  for byte in shown.bytes {
    if byte.to_digit(10) is some(digit) { digits = digits * 10 + digit }
  }

  expect shown.cut('.').1?.size == 4
  expect -i128(shares) < 2 * (digits * shares - exact_total) <= shares
}

test "a stake that hasn't changed is given once" {
  var user = Driver(example.all_entries())
  expect user.press(right).contains("Ada: 27.63%, 4,000,000 shares")
}

test "rounds that don't fit are on another page" {
  var user = Driver(example.all_entries(), size: (56, 24))
  expect user.press("").contains("Owner Start Seed Series A Ada")
  expect user.press("").contains("1 more →")
  expect user.press(right).contains("Owner Later grants Ada")
  expect user.press(right).contains("← 3 more")
}

test "a narrow screen keeps the whole of each amount in the grid" {
  var user = Driver(example.all_entries(), size: (32, 24))
  expect user.press("vv").contains("Ada $8,842,105")
}

fn model_cell(company: Company, count: Int, unit: Unit) -> Text {
  if count == 0 { return "-" }
  match unit {
    :percent => percent_text(count, company.total())
    :shares => count.with_commas()
    :value => {
      (cents, shares) = company.share_price else return "-"
      "${((count * cents + shares * 50) / (shares * 100)).with_commas()}"
    }
  }
}

fn model_row(columns: [model.Column], unit: Unit, count_in: fn(Company) -> Int) -> Text {
  columns.map(column => model_cell(column.company, count_in(column.company), unit)).join(" ")
}

fn model_grid(columns: [model.Column], unit: Unit) -> Text {
  var rows: List<Text> = ["Owner {columns.map(column => column.title).join(" ")}"]
  for at, owner in columns[columns.size - 1].company.owners {
    cells = model_row(columns, unit, company => company.owners.get(at)?.stake() else 0)
    rows.push("{as_seen(owner.name)} {cells}")
  }

  rows.push("Hiring reserve {model_row(columns, unit, company => company.reserve)}")
  rows.push("Total {model_row(columns, unit, company => company.total())}")
  rows.join(" ")
}

test "every cell of the grid is the model's" {
  (entered, sale) = random_case(u32(each(0..100)))
  life = live(entered, sale.date) catch history.Impossible(_) { return }
  var user = Driver(entered, size: (140, 24))
  for unit in Unit.all {
    expect as_seen(user.press("")).contains(model_grid(life.columns, unit))
    _ = user.press("v")
  }
}
