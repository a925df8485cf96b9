// The fields that describe an entry, a sale or a copy, and how what's typed in them is read.
import time { Date }
import unicode
import ./amounts {
  Count, Money, PositiveCount, PositiveMoney, dollars, may_show_thousands, parse_count,
  parse_exercise_price, parse_money, parse_months, parse_percent, percent, short_fine_dollars,
}
import ./entries { Entry, Grant, Name, Round, Shares, name_key }
import ./pricing { Terms }
import ./sale { Sale }
import ./vesting { Schedule }

pub table Field  | label: Str            | expected: Str {
  owner          | "Owner"               | "a name"
  shares         | "Shares"              | "a whole number above 0, such as 4,000,000 or 4m"
  options        | "Options"             | "a whole number above 0, such as 50,000 or 50k"
  date           | "Date"                | "a year, month and day, such as 2026-03-31"
  months         | "Months to earn"      | "the whole months until all are earned, such as 48"
  cliff          | "Cliff"               | "the whole months until any are earned, such as 12"
  exercise_price | "Exercise price"      | "dollars for one option, 0 or more, to four decimal places"
  round_name     | "Round"               | "a name, such as Seed or Series A"
  investor       | "Investor"            | "a name"
  valuation      | "Pre-money valuation" | "dollars and cents above 0, such as 8,000,000 or 8m"
  investment     | "Investment"          | "dollars and cents above 0, such as 500,000 or 500k"
  reserve        | "Hiring reserve"      | "a percentage of the total after the round, such as 10"
  price          | "Sale price"          | "dollars and cents, such as 50,000,000 or 50m"
  file           | "File"                | "a name for a new file, such as second.json"
}

pub table Kind | title: Str {
  shares       | "Shares owned from the start"
  grant        | "Option grant"
  round        | "Funding round"
  sale         | "Sale"
  save_copy    | "Save a copy"
}

fn Kind.fields(self) -> List<Field> {
  match self {
    :shares => [:owner, :shares]
    :grant => [:owner, :options, :date, :months, :cliff, :exercise_price]
    :round => [:round_name, :investor, :valuation, :investment, :reserve, :date]
    :sale => [:price, :date]
    :save_copy => [:file]
  }
}

pub data Invalid { field: Field, message: Text }

fn Field.invalid(self) -> Invalid { Invalid { field: self, message: "Enter {@expected}." } }

fn Invalid.with_hint(self, hint: Str) -> Invalid {
  Invalid { ..self, message: "{@message}\n{hint}" }
}

pub data Form {
  kind: Kind,
  typed: Map<Field, Text>,
  today: Date,
  // The index of the entry that's being edited, or none for a new one.
  replaces: Size? = none,
  // Why the form was last refused.
  problem: Text = "",
}

pub fn Form.new(kind: Kind, today: Date) -> Form {
  Form { kind, typed: Map.of(kind.fields(), field => (field, Text())), today }
}

pub fn Form.for_entry(entry: Entry, index: Size, today: Date) -> Form {
  var form = match entry {
    :shares(shares) => filled(:shares, today, [shares.owner, shares.count.with_commas()])
    :grant(grant) => filled(:grant, today, [
      grant.owner,
      grant.options.with_commas(),
      "{grant.schedule.start}",
      "{grant.schedule.months}",
      "{grant.schedule.cliff_months}",
      short_fine_dollars(grant.exercise_price),
    ])
    :round(round) => filled(:round, today, [
      round.name,
      round.investor,
      dollars(round.terms.valuation),
      dollars(round.terms.investment),
      percent(round.terms.reserve),
      "{round.date}",
    ])
  }

  form.replaces = index
  form
}

pub fn Form.for_sale(current: Sale, today: Date) -> Form {
  filled(:sale, today, [dollars(current.price), "{current.date}"])
}

// `texts` are in the order of the kind's fields.
fn filled(kind: Kind, today: Date, texts: [Text]) -> Form {
  var form = Form(kind, today)
  for at, field in kind.fields() { form.typed[field] = texts[at] }
  form
}

// What a field means if it's left blank. It's empty for one that has to be filled in.
pub fn Form.default_text(self, field: Field) -> Text {
  match field {
    :date => "{@today}"
    :months => "48"
    :cliff => "12"
    :exercise_price => "$0"
    :reserve => "0%"
    else => ""
  }
}

pub type Answer = entry(Entry) | sale(Sale) | copy_to(file: Name)

// Fails at the first field that can't be read.
pub fn Form.answer(self) -> Answer {
  match @kind {
    :shares => :entry(:shares(@shares()))
    :grant => :entry(:grant(@grant()))
    :round => :entry(:round(@round()))
    :sale => :sale(@sale())
    :save_copy => :copy_to(@file())
  }
}

fn Form.shares(self) -> Shares {
  Shares { owner: @name(:owner), count: @positive_count(:shares) }
}

fn Form.grant(self) -> Grant {
  Grant {
    owner: @name(:owner),
    options: @positive_count(:options),
    schedule: @schedule(),
    exercise_price: parse_exercise_price(@text_in(:exercise_price))
      else fail Field.exercise_price.invalid(),
  }
}

fn Form.round(self) -> Round {
  Round { name: @name(:round_name), investor: @name(:investor), terms: @terms(), date: @date() }
}

fn Form.sale(self) -> Sale { Sale { price: @money(:price), date: @date() } }

// The command line doesn't take a lone dash for a file either.
fn Form.file(self) -> Name {
  name = @name(:file)
  if name == "-" {
    fail Invalid { field: :file, message: "For a file with that name, write ./-" }
  }

  name
}

fn Form.schedule(self) -> Schedule {
  start = @date()
  months = @months(:months)
  cliff_months = @months(:cliff)
  if cliff_months > months {
    fail Invalid { field: :cliff, message: "The cliff can't be longer than the months to earn." }
  }

  Schedule { start, months, cliff_months }
}

fn Form.terms(self) -> Terms {
  Terms {
    valuation: @positive_money(:valuation),
    investment: @positive_money(:investment),
    reserve: parse_percent(@text_in(:reserve)) else fail Field.reserve.invalid(),
  }
}

fn Form.text_in(self, field: Field) -> Text {
  typed = unicode.trim(@typed[field])
  if typed.is_empty() { @default_text(field) } else { typed }
}

fn Form.name(self, field: Field) -> Name {
  typed = @text_in(field)
  if name_key(typed).is_empty() { fail field.invalid() }
  Name.of(typed) else fail field.invalid()
}

fn Form.date(self) -> Date { Date.parse(@text_in(:date)) else fail Field.date.invalid() }

fn Form.months(self, field: Field) -> Count {
  parse_months(@text_in(field)) else fail field.invalid().with_hint("Leave out k, m and b.")
}

fn Form.positive_count(self, field: Field) -> PositiveCount {
  count = parse_count(@text_in(field)) else fail @invalid_amount(field)
  PositiveCount.of(count) else fail field.invalid()
}

fn Form.money(self, field: Field) -> Money {
  parse_money(@text_in(field)) else fail @invalid_amount(field)
}

fn Form.positive_money(self, field: Field) -> PositiveMoney {
  PositiveMoney.of(@money(field)) else fail field.invalid()
}

fn Form.invalid_amount(self, field: Field) -> Invalid {
  if not may_show_thousands(@text_in(field)) { return field.invalid() }
  field.invalid().with_hint("Write thousands with a comma, not a point.")
}
