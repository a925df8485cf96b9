import ./example
import ./fixtures { grant_for, round_by, shares_for, trimmed }

const today = Date { year: 2027, month: 1, day: 8 }

fn entered(kind: Kind, texts: [Text]) -> Entry {
  :entry(entry) = filled(kind, today, texts).answer() else panic("that isn't an entry")
  entry
}

test "each kind of entry is read from its fields" {
  expect entered(:shares, [" Ada ", "4m "]) == shares_for("Ada", 4_000_000)
  expect entered(:grant, ["Cy", "5k", "2025-02-03", "48", "12", "0.30"])
    == grant_for("Cy", 5000, "2025-02-03", exercise_price: 0.30)
  expect entered(:round, ["Fund round", "Fund", "$8m", "2m", "10%", "2025-02-03"])
    == round_by("Fund", "2025-02-03", 8_000_000, 2_000_000, reserve: 10)
}

test "blank fields take their defaults" {
  expect entered(:grant, ["Cy", "5", "", "", " ", ""]) == grant_for("Cy", 5, "2027-01-08")
  expect entered(:round, ["Fund round", "Fund", "8", "2", "", ""])
    == round_by("Fund", "2027-01-08", 8, 2)
}

test "the first field that can't be read is named" {
  expect entered(:shares, [" ", ""]) fails Invalid { field: :owner, .. }
  expect entered(:shares, ["Ada", each("", "0", "1.5")]) fails Invalid { field: :shares, .. }
  expect entered(:grant, ["Cy", "5", "2025-02-29", "x", "", ""]) fails Invalid { field: :date, .. }
  expect entered(:grant, ["Cy", "5", "", "11", "", "x"]) fails Invalid { field: :cliff, .. }
  expect entered(:round, ["A", "B", "0", "2", "", ""]) fails Invalid { field: :valuation, .. }
  expect entered(:round, ["A", "B", "8", "2", "101", "x"]) fails Invalid { field: :reserve, .. }
  expect entered(:round, ["A", "B", "8", "two", "", ""]) fails Invalid { field: :investment, .. }
  expect entered(:sale, [each("", "-1", "0.001"), ""]) fails Invalid { field: :price, .. }
}

test "a copy's name only loses the spaces around it" {
  name = each("second.json", "offers/birch two", "../Birch", "/tmp/x", "~/x", "-x", "./-")
  expect filled(:save_copy, today, [" {name}  "]).answer() == :copy_to(name)
}

test "a copy's name can't be blank, or a lone dash" {
  expect filled(:save_copy, today, [each("", "  ", " - ")]).answer() fails Invalid {
    field: :file,
    ..,
  }
}

test "opening an entry and saving it changes nothing" {
  for index, entry in example.all_entries() {
    expect Form.for_entry(entry, index, today).answer() == :entry(entry)
  }
}

test "that's so of any entry, apart from the spaces around its names" (entry: Entry) {
  expect Form.for_entry(entry, 0, today).answer() == :entry(trimmed(entry))
}

test "opening any sale and saving it changes nothing" (current: Sale) {
  expect Form.for_sale(current, today).answer() == :sale(current)
}
