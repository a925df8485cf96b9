import ./example
import ./fixtures { chars_with, grant_for, round_by, shares_for, trimmed }

const today = Date { year: 2027, month: 1, day: 8 }

fn entered(kind: Kind, texts: [Text]) -> Entry {
  :entry(entry) = filled(kind, today, texts).answer() else panic("that isn't an entry")
  entry
}

test "each kind of entry is read from its fields" {
  expect entered(:shares, [" Ada ", "4m "]) == shares_for("Ada", 4_000_000)
  expect entered(:grant, ["Cy", "5k", "2025-02-03", "48", "12", "0.30"])
    == grant_for("Cy", 5000, "2025-02-03", exercise_price: 0.30)
  expect entered(:round, ["Fund round", "Fund", "$8m", "2m", "10%", "2025-02-03"])
    == round_by("Fund", "2025-02-03", 8_000_000, 2_000_000, reserve: 10)
}

test "blank fields take their defaults" {
  expect entered(:grant, ["Cy", "5", "", "", " ", ""]) == grant_for("Cy", 5, "2027-01-08")
  expect entered(:round, ["Fund round", "Fund", "8", "2", "", ""])
    == round_by("Fund", "2027-01-08", 8, 2)
}

test "the first field that can't be read is named" {
  expect entered(:shares, [" ", ""]) fails Invalid { field: :owner, .. }
  expect entered(:shares, ["Ada", each("", "0", "1.5")]) fails Invalid { field: :shares, .. }
  expect entered(:grant, ["Cy", "5", "2025-02-29", "x", "", ""]) fails Invalid { field: :date, .. }
  expect entered(:grant, ["Cy", "5", "", "11", "", "x"]) fails Invalid { field: :cliff, .. }
  expect entered(:round, ["A", "B", "0", "2", "", ""]) fails Invalid { field: :valuation, .. }
  expect entered(:round, ["A", "B", "8", "2", "101", "x"]) fails Invalid { field: :reserve, .. }
  expect entered(:round, ["A", "B", "8", "two", "", ""]) fails Invalid { field: :investment, .. }
  expect entered(:sale, [each("", "-1", "0.001"), ""]) fails Invalid { field: :price, .. }
}

test "a name of only spaces and characters that show nothing is blank" {
  for char in chars_with("Default_Ignorable_Code_Point") + chars_with("White_Space") {
    blank = "{char} {char}"
    expect entered(:shares, [blank, "1"]) fails Invalid { field: :owner, .. }
    expect entered(:round, [blank, "B", "8", "2", "", ""]) fails Invalid { field: :round_name, .. }
    expect entered(:round, ["A", blank, "8", "2", "", ""]) fails Invalid { field: :investor, .. }
    expect entered(:shares, ["A{blank}a", "1"]) == shares_for("A{blank}a", 1)
  }
}

test "a copy's name only loses the spaces around it" {
  name = each("second.json", "offers/birch two", "../Birch", "/tmp/x", "~/x", "-x", "./-")
  expect filled(:save_copy, today, [" {name}  "]).answer() == :copy_to(name)
}

test "a copy's name can't be blank, or a lone dash" {
  expect filled(:save_copy, today, [each("", "  ", " - ")]).answer() fails Invalid {
    field: :file,
    ..,
  }
}

test "opening one of the example's entries and saving it changes nothing" {
  for index, entry in example.all_entries() {
    expect Form.for_entry(entry, index, today).answer() == :entry(entry)
  }
}

fn has_blank_name(entry: Entry) -> Bool {
  names: List<Text> = match entry {
    :shares(shares) => [shares.owner]
    :grant(grant) => [grant.owner]
    :round(round) => [round.name, round.investor]
  }

  names.any(
    name => name.char_list().all(char => char.is_space() or unicode.is_default_ignorable(char))
  )
}

test "opening any entry and saving it only trims its names, unless one is blank" (entry: Entry) {
  answer = some(Form.for_entry(entry, 0, today).answer()) catch _ { none }
  expect answer == if has_blank_name(entry) { none } else { Answer.entry(trimmed(entry)) }
}

test "opening any sale and saving it changes nothing" (current: Sale) {
  expect Form.for_sale(current, today).answer() == :sale(current)
}

// What the field's text is read as, in ten-thousandths, or none if the field is refused.
fn number_in(field: Field, text: Str) -> Int? {
  var form = match field {
    :shares => filled(:shares, today, ["Ada", "1"])
    :price => filled(:sale, today, ["1", ""])
    :valuation | :investment | :reserve => filled(:round, today, ["A", "B", "1", "1", "", ""])
    else => filled(:grant, today, ["Cy", "1", "", "{Int.max_value()}", "0", ""])
  }

  form.typed[field] = text
  answer = form.answer() catch invalid {
    expect invalid.field == field
    return none
  }

  match (field, answer) {
    (:shares, :entry(:shares(shares))) => shares.count * 10_000
    (:options, :entry(:grant(grant))) => grant.options * 10_000
    (:months, :entry(:grant(grant))) => grant.schedule.months * 10_000
    (:cliff, :entry(:grant(grant))) => grant.schedule.cliff_months * 10_000
    (:exercise_price, :entry(:grant(grant))) => grant.exercise_price.units
    (:valuation, :entry(:round(round))) => round.terms.valuation.units * 100
    (:investment, :entry(:round(round))) => round.terms.investment.units * 100
    (:reserve, :entry(:round(round))) => round.terms.reserve.units * 100
    (:price, :sale(sale)) => sale.price.units * 100
    else => panic("{field.name} isn't a number")
  }
}

type Whole = Int where 1 <= it <= 99_999
type Digit = Int where 0 <= it <= 9

test "each field reads a number exactly, or refuses it just as README.md says" (
  whole: Whole,
  digit: Digit,
  has_commas: Bool,
) {
  suffixes = [("", 1), ("k", 1000), ("M", 1_000_000), ("b", 1_000_000_000)]
  for (suffix, scale) in suffixes {
    for places in 0..=5 {
      var text = if has_commas { whole.with_commas() } else { "{whole}" }, exact = whole * 10_000
      if places > 0 {
        text += ".{digit}{"0".repeat(places - 1)}"
        exact += digit * 1000
      }

      text += suffix
      exact *= scale
      is_whole = exact % 10_000 == 0
      is_clear = places != 3 or scale > 1
      for (field, is_read) in [
        (Field.shares, is_whole and is_clear),
        (Field.options, is_whole and is_clear),
        (Field.months, is_whole and scale == 1),
        (Field.cliff, is_whole and scale == 1),
        (Field.valuation, is_clear),
        (Field.investment, is_clear),
        (Field.price, is_clear),
        (Field.exercise_price, true),
        (Field.reserve, scale == 1 and exact <= 100 * 10_000),
      ] {
        expect number_in(field, text) == if is_read { exact } else { none }
      }
    }
  }
}

test "no count or amount with points between its thousands is taken for another" (
  thousands: Whole,
  hundreds: Digit,
) {
  meant = thousands * 1000 + hundreds * 100
  for field in [Field.shares, :options, :valuation, :investment, :price] {
    number = number_in(field, meant.with_commas().replace(",", "."))
    expect number is none or number == meant * 10_000
  }
}
