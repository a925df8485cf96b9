// A slow model of the whole path from entries to payouts, written from SPEC.md, README.md and
// NOTES.md. It lives through one day at a time, and counts one share at a time. It must call none
// of the program's rules, or a slip in one would be in both.
import time { Date }
import ./entries { Entry, Grant, Round, Shares }
import ./history { Impossible }

// Money is in cents.
pub data Owner {
  name: Text,
  common: Int = 0,
  options: Int = 0,
  earned: Int = 0,
  preferred: Int = 0,
  invested: Int = 0,
}

pub fn Owner.stake(self) -> Int { @common + @options + @preferred }

pub data Vesting { owner_index: Size, grant: Grant, months_served: Int = 0 }

pub data Company {
  owners: List<Owner> = [],
  vestings: List<Vesting> = [],
  reserve: Int = 0,
  // The latest round's valuation, and the shares that it was divided among.
  share_price: (Int, Int)? = none,
}

pub fn Company.total(self) -> Int { @owners.sum(owner => owner.stake()) + @reserve }

// This knows only the odd characters that are in the cases' names.
pub fn as_seen(name: Str) -> Text {
  name.replace("\u{200b}", "").replace("\u{a0}", " ").words().list().join(" ")
}

fn Company.find_or_add(edit self, name: Str) -> Size {
  for at, owner in @owners {
    if as_seen(owner.name).equals_no_case_ascii(as_seen(name)) { return at }
  }

  @owners.push(Owner { name })
  @owners.size - 1
}

fn Company.issue(edit self, shares: Shares) {
  at = @find_or_add(shares.owner)
  @owners[at].common += shares.count
}

fn Company.grant(edit self, grant: Grant) {
  owner_index = @find_or_add(grant.owner)
  @vestings.push(Vesting { owner_index, grant })
  for _ in 0..grant.options {
    @owners[owner_index].options += 1
    if @reserve > 0 { @reserve -= 1 }
  }
}

fn Company.close(edit self, round: Round) {
  pre_money = round.terms.valuation.units
  investment = round.terms.investment.units
  reserve_worth = (pre_money + investment) * round.terms.reserve.units
  if @owners.is_empty() { fail Impossible { title: round.name, refusal: :no_owners } }
  if reserve_worth >= pre_money * 10_000 {
    fail Impossible { title: round.name, refusal: :nothing_left }
  }

  while @reserve * pre_money * 10_000 < reserve_worth * @total() { @reserve += 1 }
  @share_price = (pre_money, @total())
  var bought = 0
  while (bought + 1) * pre_money <= investment * @total() { bought += 1 }
  if bought == 0 {
    fail Impossible { title: round.name, refusal: :under_one_share }
  }

  at = @find_or_add(round.investor)
  @owners[at].preferred += bought
  @owners[at].invested += investment
}

fn Company.vest(edit self, today: Date) {
  for edit owner in @owners { owner.earned = 0 }
  for edit vesting in @vestings {
    schedule = vesting.grant.schedule
    is_anniversary = today.day == schedule.start.day
      or (today.day < schedule.start.day and day_after(today).day == 1)
    if today > schedule.start and is_anniversary { vesting.months_served += 1 }
    @owners[vesting.owner_index].earned += vesting.earned()
  }
}

pub fn Vesting.earned(self) -> Int {
  schedule = @grant.schedule
  if @months_served < schedule.cliff_months { return 0 }
  if @months_served >= schedule.months { return @grant.options }
  @grant.options * @months_served / schedule.months
}

fn day_after(date: Date) -> Date { date.plus_days(1) else panic("the days are all near") }

pub data Column { title: Text, company: Company }

pub data Life { columns: List<Column> = [], at_sale: Company = Company {} }

pub fn live(entered: [Entry], sale_date: Date) -> Life {
  days = (entered.filter_map(entry => entry.date()) + [sale_date]).sorted()
  var company = Company {}, life = Life {}, today = days[0]
  for entry in entered {
    if entry is :shares(shares) { company.issue(shares) }
  }

  while today <= days[days.size - 1] {
    for entry in entered {
      if entry is :round(round) and round.date == today {
        if life.columns.is_empty() { life.columns.push(Column { title: "Start", company }) }
        company.close(round)
        life.columns.push(Column { title: round.name, company })
      }
    }

    for entry in entered {
      if entry is :grant(grant) and grant.schedule.start == today { company.grant(grant) }
    }

    company.vest(today)
    if today == sale_date { life.at_sale = company }
    today = day_after(today)
  }

  match life.columns.last() {
    none => life.columns.push(Column { title: "Start", company })
    some(last) => if last.company.vestings.size < company.vestings.size {
      life.columns.push(Column { title: "Later grants", company })
    }
  }

  life
}

// Each list has an amount for each owner.
pub data Proceeds {
  money_back: Int,
  percentage: Int,
  share_value: Value,
  refunds: List<Int>,
  for_preferred: List<Int>,
  for_common: List<Int>,
}

// Returns none if there's nobody to pay.
pub fn Company.sell(self, price: Int) -> Proceeds? {
  common = @owners.map(owner => owner.common + owner.earned)
  preferred = @owners.map(owner => owner.preferred)
  invested = @owners.map(owner => owner.invested)
  if common.sum() + preferred.sum() == 0 { return none }

  money_back = min(price, invested.sum())
  as_common = @value_paying(price, preferred.sum())
  percentage = preferred.sum() * as_common.ticks / (100 * as_common.per)
  rest = price - max(money_back, percentage)
  share_value = @value_paying(rest, 0)
  Proceeds {
    money_back,
    percentage,
    share_value,
    refunds: share_out(if money_back >= percentage { money_back } else { 0 }, invested),
    for_preferred: share_out(if money_back >= percentage { 0 } else { percentage }, preferred),
    for_common: share_out(rest, @receipts(share_value)),
  }
}

// Whether the grant's earned options receive anything in a sale for that price.
pub fn Company.pays(self, grant: Grant, price: Int) -> Bool {
  value = @sell(price)?.share_value else return false
  value.ticks > grant.exercise_price.units * value.per
}

// `per` shares receive this many hundredths of a cent.
pub data Value { ticks: Int, per: Int = 1 }

// What each owner's common shares and earned options receive, in hundredths of a cent times `per`.
pub fn Company.receipts(self, value: Value) -> List<Int> {
  var received = @owners.map(owner => owner.common * value.ticks)
  for vesting in @vestings {
    gain = value.ticks - vesting.grant.exercise_price.units * value.per
    if gain > 0 { received[vesting.owner_index] += vesting.earned() * gain }
  }

  received
}

// Tries every set of grants that might be exercised. Unless there's nothing to pay, only one value
// can be right, since a higher one pays more.
fn Company.value_paying(self, cents: Int, converted: Int) -> Value {
  if cents == 0 { return Value { ticks: 0 } }

  for exercised in 0..1 << @vestings.size {
    var value = Value { ticks: cents * 100, per: converted + @owners.sum(owner => owner.common) }
    for at, vesting in @vestings {
      if (exercised >> at) % 2 == 0 { continue }
      value.ticks += vesting.earned() * vesting.grant.exercise_price.units
      value.per += vesting.earned()
    }

    paid = @receipts(value).sum() + converted * value.ticks
    if value.per > 0 and paid == cents * 100 * value.per { return value }
  }

  panic("no value pays out {cents} cents")
}

// Each odd cent goes to whoever is furthest short of their exact part, or to the earliest of those.
fn share_out(cents: Int, weights: [Int]) -> List<Int> {
  if cents == 0 { return List.filled(weights.size, 0) }

  whole = weights.sum()
  var parts = weights.map(weight => Int(i128(cents) * weight / whole))
  var shortfalls = weights.map(weight => i128(cents) * weight % whole)
  while parts.sum() < cents {
    var neediest = 0
    for at, shortfall in shortfalls {
      if shortfall > shortfalls[neediest] { neediest = at }
    }

    parts[neediest] += 1
    shortfalls[neediest] -= whole
  }

  parts
}

// A part of a whole, as the screens show it.
pub fn percent_text(part: Int, whole: Int) -> Text {
  if part == 0 { return "0.00%" }
  hundredths = (part * 20_000 + whole) / (2 * whole)
  if hundredths == 0 { "<0.01%" } else { "{hundredths / 100}.{(hundredths % 100).zero_pad(2)}%" }
}

pub fn cents_text(cents: Int) -> Text {
  "${(cents / 100).with_commas()}.{(cents % 100).zero_pad(2)}"
}
