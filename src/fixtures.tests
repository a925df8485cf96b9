// Short ways for tests to write their inputs.
import time { Date }
import unicode
import ./amounts { ExercisePrice, Percent, PositiveCount, PositiveMoney }
import ./entries { Entry, Grant, Name, Round, Shares }
import ./pricing { Terms }
import ./vesting { Schedule }

pub fn day(text: Str) -> Date { Date.parse(text) else panic("{text} isn't a date") }

pub fn shares_for(owner: Name, count: PositiveCount) -> Entry { :shares(Shares { owner, count }) }

// Four years, with a one-year cliff.
pub fn grant_for(
  owner: Name,
  options: PositiveCount,
  start: Str,
  exercise_price: ExercisePrice = 0,
) -> Entry {
  schedule = Schedule { start: day(start), months: 48, cliff_months: 12 }
  :grant(Grant { owner, options, schedule, exercise_price })
}

pub fn round_by(
  investor: Name,
  date: Str,
  valuation: PositiveMoney,
  investment: PositiveMoney,
  reserve: Percent = 0,
) -> Entry {
  terms = Terms { valuation, investment, reserve }
  :round(Round { name: "{investor} round", investor, date: day(date), terms })
}

// Ada has 900,000 shares. On 2025-01-01, Dana has earned 100,000 options at $1 and 100,000 at $12.
pub fn two_grants() -> List<Entry> {
  [
    shares_for("Ada", 900_000),
    grant_for("Dana", 100_000, "2020-01-01", exercise_price: 1),
    grant_for("Dana", 200_000, "2023-01-01", exercise_price: 12),
  ]
}

// Fund pays $10 each for 200,000 shares.
pub fn grant_and_round() -> List<Entry> {
  [
    shares_for("Ada", 700_000),
    grant_for("Dana", 100_000, "2020-01-01", exercise_price: 3),
    round_by("Fund", "2021-01-01", 8_000_000, 2_000_000),
  ]
}

// Every character that has that Unicode property.
pub fn chars_with(property: Str) -> List<Char> {
  ranges = unicode.property_ranges(property) else panic("{property} isn't a property")
  var found = List<Char>()
  for range in ranges.chunks(2) {
    for code in range[0]..=range[1] {
      found.push(Char.of(u32(code)) else panic("it's a character"))
    }
  }

  found
}

// The entry without the spaces around its names, as a form reads it.
pub fn trimmed(entry: Entry) -> Entry {
  match entry {
    :shares(shares) => :shares(Shares { ..shares, owner: unicode.trim(shares.owner) })
    :grant(grant) => :grant(Grant { ..grant, owner: unicode.trim(grant.owner) })
    :round(round) => :round(Round {
      ..round,
      name: unicode.trim(round.name),
      investor: unicode.trim(round.investor),
    })
  }
}
