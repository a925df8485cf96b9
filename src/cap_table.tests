import unicode
import ./amounts { FineUsd, Usd }
import ./fixtures { chars_with, grant_for, round_by, shares_for }

fn CapTable.stakes(self) -> List<(Text, Int)> {
  @holdings.values().map(holding => (holding.owner, holding.stake()))
}

fn seeded() -> CapTable {
  var company = CapTable()
  _ = company.apply(shares_for("Ada", 4000))
  _ = company.apply(shares_for("Ben", 3000))
  _ = company.apply(round_by("Fund", "2025-01-01", 8_000_000, 2_000_000, reserve: 10))
  company
}

test "a round adds the investor's shares and the reserve" {
  company = seeded()
  expect company.stakes() == [("Ada", 4000), ("Ben", 3000), ("Fund", 2000)]
  expect company.reserve == 1000 and company.total == 10_000 and company.invested == 2_000_000
}

test "a grant dilutes nobody until the reserve runs out" {
  var company = seeded()
  _ = company.apply(grant_for("Cy", 600, "2025-02-01"))
  expect company.reserve == 400 and company.total == 10_000
  _ = company.apply(grant_for("Di", 600, "2025-03-01"))
  expect company.reserve == 0 and company.total == 10_200
}

test "an owner has one row, however the name is capitalized" {
  var company = seeded()
  _ = company.apply(grant_for("ADA", 500, "2025-02-01"))
  _ = company.apply(round_by("ada", "2025-03-01", 10_000_000, 1_000_000))
  expect company.stakes() == [("Ada", 5500), ("Ben", 3000), ("Fund", 2000)]
}

fn owners_of(names: [Text]) -> List<Text> {
  var company = CapTable()
  for name in names { _ = company.apply(shares_for(name, 1)) }
  company.holdings.values().map(holding => holding.owner)
}

test "no character that shows nothing makes another owner, wherever it is" {
  for hidden in chars_with("Default_Ignorable_Code_Point") {
    first = "{hidden}Zoé Lee"
    others = ["Zoé Lee", "zoe{hidden}\u{301} lee", "Zoé {hidden} Lee", "Zoé Lee {hidden}"]
    expect owners_of([first] + others) == [first]
  }
}

test "any run of spaces in a name counts as one space, but not as none" {
  spaces = chars_with("White_Space")
  for one in spaces {
    for other in spaces {
      names = ["Ada Lee", "Ada{one}Lee", "{other}Ada{one}{other}Lee{one}", "AdaLee"]
      expect owners_of(names) == ["Ada Lee", "AdaLee"]
    }
  }
}

test "any character that shows makes a name another owner's" (extra: Char) {
  shows = not extra.is_space() and not unicode.is_default_ignorable(extra)
  expect (owners_of(["Ada Lee", "Ada Lee{extra}"]).size == 2) == shows
}

test "a name's case follows Unicode's default, and its accents count" {
  expect owners_of(["Yılmaz", "YILMAZ", "yilmaz", "Zoé", "Zoe"])
    == ["Yılmaz", "YILMAZ", "Zoé", "Zoe"]
}

test "an owner's entries of one kind add up" {
  var company = seeded()
  _ = company.apply(shares_for("Ben", 1000))
  _ = company.apply(round_by(" fund", "2025-03-01", 11_000_000, 500_000))
  expect company.stakes() == [("Ada", 4000), ("Ben", 4000), ("Fund", 2500)]
  expect company.holdings.values().map(holding => holding.invested) == [0, 0, 2_500_000]
}

test "totals that can't be counted are refused" {
  var company = seeded()
  most = Usd.units(Int.max_value())
  expect company.apply(shares_for("Cy", Int.max_value())) fails :too_large
  expect company.apply(grant_for("Cy", Int.max_value(), "2025-02-01")) fails :too_large
  expect company.apply(round_by("Cy", "2025-02-01", most, most)) fails :too_large
  expect company == seeded()
}

test "all the options together may cost as many cents as can be counted, and no more" {
  var company = seeded()
  _ = company.apply(grant_for("Cy", 100, "2025-02-01", FineUsd.units(Int.max_value() - 1)))
  _ = company.apply(grant_for("Di", 1, "2025-02-01", 0.01))
  before = copy company
  expect company.apply(grant_for("Eli", 1, "2025-02-01", 0.0001)) fails :too_large
  expect company == before
}
