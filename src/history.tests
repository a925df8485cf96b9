import ./fixtures { day, grant_for, round_by, shares_for }

fn in_order() -> List<Entry> {
  [
    shares_for("Ada", 6000),
    grant_for("Ben", 1000, "2024-06-01"),
    round_by("Seed", "2025-01-01", 8_000_000, 2_000_000, reserve: 10),
    grant_for("Cy", 500, "2025-01-01"),
    round_by("Growth", "2026-01-01", 24_000_000, 16_000_000, reserve: 12.5),
    grant_for("Di", 100, "2026-02-01"),
  ]
}

test "there's a stage for the start, for each round, and for the grants after those" {
  stages = History(in_order()).stages
  expect stages.map(stage => (stage.company.total, stage.company.reserve))
    == [(7000, 0), (10_000, 1000), (20_000, 2500), (20_000, 2400)]
  expect stages[0].milestone is :start and stages[3].milestone is :later_grants
  expect stages[2].milestone is :round(closed) and closed.entry_index == 4
  expect History(copy in_order()[..5]).stages.size == 3
  expect History([]).stages.size == 1
}

test "entries can be given in any order" {
  expect History(in_order().reversed()) == History(in_order())
}

test "on one day, rounds come before grants, and each kind keeps its order" {
  founder = shares_for("Ada", 1000)
  rounds: List<Entry> = [round_by("Z", "2025-01-01", 8, 2), round_by("A", "2025-01-01", 8, 4)]
  grants: List<Entry> = [grant_for("Y", 10, "2025-01-01"), grant_for("B", 20, "2025-01-01")]
  expect History([grants[0], rounds[0], grants[1], rounds[1], founder]).entries
    == [founder, rounds[0], rounds[1], grants[0], grants[1]]
}

test "shares come before even the earliest date" {
  round = round_by("Fund", "0000-01-01", 8, 2)
  expect History([round, shares_for("Ada", 1000)]).entries[1] == round
}

test "the table on a date has that day's entries, and no later ones" {
  history = History(in_order())
  expect history.company_on(day("2000-01-01")).total == 6000
  expect history.company_on(day("2024-12-31")).total == 7000
  expect history.company_on(day("2025-01-01")).reserve == 500
  expect history.company_on(day("9999-12-31")) == history.stages[3].company
}

test "a round that can't be priced is named" {
  expect History([
    grant_for("Cy", 500, "2025-06-01"),
    round_by("Seed", "2025-01-01", 8, 2),
  ]) fails Impossible { title: "Seed round", refusal: :no_owners }
}

test "any entries are taken or refused, without a panic" (entries: List<Entry>, date: Date) {
  history = History(entries) catch Impossible(_) { return }
  company = history.company_on(date)
  expect company.holdings.values().sum(holding => holding.stake()) + company.reserve
    == company.total
}
