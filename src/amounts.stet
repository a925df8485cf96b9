// Money, share counts and percentages, and how people type and read them.

pub type Usd = Decimal(2)
pub type Money = Usd where it >= 0
pub type PositiveMoney = Usd where it > 0

// The price of one share or option is counted in ticks, which are hundredths of a cent.
pub type FineUsd = Decimal(4)
pub type ExercisePrice = FineUsd where it >= 0
pub const ticks_per_cent = 100

// A number of shares or options.
pub type Count = Int where it >= 0
pub type PositiveCount = Int where it >= 1

pub type Hundredths = Decimal(2)
pub type Percent = Hundredths where 0 <= it <= 100

// Reads an amount such as "$1,250.50" or "2.5m".
pub fn parse_money(text: Str) -> Money? {
  if may_show_thousands(text) { return none }
  Money.of(Usd.units(try parse_units(text.trim_prefix("$"), places: 2)))
}

// Reads a price such as "$0.0125".
pub fn parse_exercise_price(text: Str) -> ExercisePrice? {
  ExercisePrice.of(FineUsd.units(try parse_units(text.trim_prefix("$"), places: 4)))
}

// Reads a count such as "40,000" or "1.5m".
pub fn parse_count(text: Str) -> Count? {
  if may_show_thousands(text) { return none }
  parse_units(text, places: 0)
}

// Months take no suffix, since "48m" is how people write 48 of them.
pub fn parse_months(text: Str) -> Count? { parse_decimal(text, places: 0) }

// In much of the world, "100.000" is a hundred thousand.
pub fn may_show_thousands(text: Str) -> Bool {
  text.cut_last('.').1 is some(digits)
    and digits.size == 3
    and digits.bytes.all(byte => byte.is_digit())
}

// Reads a percentage such as "12.5" or "10%".
pub fn parse_percent(text: Str) -> Percent? {
  Percent.of(Hundredths.units(try parse_decimal(text.trim_suffix("%"), places: 2)))
}

table Suffix | zeros: Size {
  k          | 3
  m          | 6
  b          | 9
}

// Like `parse_decimal`, but the number may end in a suffix.
fn parse_units(text: Str, places: Size) -> Count? {
  lower = text.lower_ascii()
  for suffix in Suffix.all {
    if lower.strip_suffix(suffix.name) is some(number) {
      return parse_decimal(number, places + suffix.zeros)
    }
  }

  parse_decimal(text, places)
}

// Returns the number with its point moved right by `places`, or none if a fraction would remain.
fn parse_decimal(text: Str, places: Size) -> Count? {
  (grouped, after_point) = text.cut('.')
  whole = grouped.replace(",", "")
  fraction = after_point else ""
  if whole.is_empty() and fraction.is_empty() { return none }
  if not (whole + fraction).bytes.all(byte => byte.is_digit()) { return none }

  // "1,5" and "0,500" have a decimal comma, and must not be read as 15 and 500.
  if grouped.has(',') and (grouped != whole.with_commas() or whole.starts_with("0")) { return none }

  padded = fraction.pad_end(places, '0')
  if padded.bytes[places..].any(digit => digit != '0') { return none }
  Count.of(try "0{whole}{padded[..places]}".to_int())
}

pub fn dollars_and_cents(amount: Usd) -> Text { "${amount.text().with_commas()}" }

// Leaves out the cents if there are none.
pub fn dollars(amount: Usd) -> Text { dollars_and_cents(amount).trim_suffix(".00") }

pub fn nearest_dollar(cents: i128) -> Text { "${((cents + 50) / 100).text().with_commas()}" }

// Shows `ticks / shares` in dollars, to four decimal places.
pub fn nearest_tick(ticks: i128, shares: PositiveCount) -> Text {
  price = (ticks + shares / 2) / shares
  "${(price / 10_000).text().with_commas()}.{Int(price % 10_000).zero_pad(4)}"
}

pub fn fine_dollars(price: FineUsd) -> Text { "${price.text().with_commas()}" }

// As in "$0.0125", "$0.30" or "$2".
pub fn short_fine_dollars(price: FineUsd) -> Text {
  fine_dollars(price).trim_suffix("00").trim_suffix(".00")
}

pub fn percent(value: Percent) -> Text { "{value.text().without_trailing_zeros()}%" }

// Shows a part of a whole to the nearest hundredth of a percent.
pub fn percent_of(part: Int, whole: Int) -> Text {
  require 0 <= part <= whole

  if part == 0 { return "0.00%" }
  hundredths = 10_000.mul_div(part, whole, :half_up) else panic("a part is at most 100%")
  if hundredths == 0 { "<0.01%" } else { "{Hundredths.units(hundredths)}%" }
}

// As in "1 share" or "2,000 shares".
pub fn counted(count: Int, noun: Str) -> Text {
  if count == 1 { "1 {noun}" } else { "{count.with_commas()} {noun}s" }
}
