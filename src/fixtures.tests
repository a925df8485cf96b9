// Short ways for tests to write their inputs.
import time { Date }
import unicode
import ./amounts { ExercisePrice, Percent, PositiveCount, PositiveMoney }
import ./entries { Entry, Grant, Name, Round, Shares }
import ./pricing { Terms }
import ./vesting { Schedule }

pub fn day(text: Str) -> Date { Date.parse(text) else panic("{text} isn't a date") }

pub fn shares_for(owner: Name, count: PositiveCount) -> Entry { :shares(Shares { owner, count }) }

// Four years, with a one-year cliff.
pub fn grant_for(
  owner: Name,
  options: PositiveCount,
  start: Str,
  exercise_price: ExercisePrice = 0,
) -> Entry {
  schedule = Schedule { start: day(start), months: 48, cliff_months: 12 }
  :grant(Grant { owner, options, schedule, exercise_price })
}

pub fn round_by(
  investor: Name,
  date: Str,
  valuation: PositiveMoney,
  investment: PositiveMoney,
  reserve: Percent = 0,
) -> Entry {
  terms = Terms { valuation, investment, reserve }
  :round(Round { name: "{investor} round", investor, date: day(date), terms })
}

// The entry without the spaces around its names, as a form reads it.
pub fn trimmed(entry: Entry) -> Entry {
  match entry {
    :shares(shares) => :shares(Shares { ..shares, owner: unicode.trim(shares.owner) })
    :grant(grant) => :grant(Grant { ..grant, owner: unicode.trim(grant.owner) })
    :round(round) => :round(Round {
      ..round,
      name: unicode.trim(round.name),
      investor: unicode.trim(round.investor),
    })
  }
}
