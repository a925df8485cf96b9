// What the user enters.
import time { Date }
import unicode
import ./amounts { ExercisePrice, PositiveCount }
import ./pricing { Terms }
import ./share_value { Lot }
import ./vesting { Schedule }

// A form also refuses a name that shows nothing, but a saved table may have one.
pub type Name = Text where not unicode.trim(it).is_empty(), "can't be blank"

// Names with the same key are one owner. It's empty for a name that shows nothing.
pub fn name_key(name: Str) -> Text {
  // A sale asks for every entry's key at each keystroke, and most names have nothing to tidy.
  is_tidy = name.bytes.all(byte => byte is ' '..='~') and not name.contains("  ")
  if is_tidy { return unicode.name_key(name) }

  // These go first, since they may lie within a run of spaces, or between a letter and its accent.
  shown = unicode.split_where(name, char => unicode.is_default_ignorable(char)).join("")
  unicode.name_key(unicode.words(shown).join(" "))
}

// Common shares, which are owned outright from the company's start.
pub data Shares { owner: Name, count: PositiveCount }

// Options, which are granted on the day that their schedule starts.
pub data Grant {
  owner: Name,
  options: PositiveCount,
  schedule: Schedule,
  exercise_price: ExercisePrice = 0,
}

// What it would cost to exercise all of the options, in ticks.
pub fn Grant.exercise_cost(self) -> i128 { i128(@options) * @exercise_price.units }

pub fn Grant.earned_lot(self, date: Date) -> Lot {
  Lot { count: @schedule.earned(@options, date), exercise_price: @exercise_price }
}

pub data Round { name: Name, investor: Name, date: Date, terms: Terms }

pub type Entry = shares(Shares) | grant(Grant) | round(Round)

// Returns none for an entry that applies from the company's start.
pub fn Entry.date(self) -> Date? {
  match self {
    :shares(_) => none
    :grant(grant) => grant.schedule.start
    :round(round) => round.date
  }
}

pub fn Entry.is_after(self, day: Date) -> Bool {
  claim result == match self {
    :shares(_) => false
    :grant(grant) => day < grant.schedule.start
    :round(round) => day < round.date
  }

  @date() is some(date) and date > day
}

// Names the entry in a sentence.
pub fn Entry.title(self) -> Text {
  match self {
    :shares(shares) => "{shares.owner}'s shares"
    :grant(grant) => "{grant.owner}'s grant"
    :round(round) => round.name
  }
}

// Shares come first, and the rest go by date. On one day, rounds come before grants.
pub spec fn Entry.comes_before(self, other: Entry) -> Bool {
  match (self, other) {
    (_, :shares(_)) => false
    (:shares(_), _) => true
    (:round(a), :round(b)) => a.date < b.date
    (:round(a), :grant(b)) => a.date <= b.schedule.start
    (:grant(a), :round(b)) => a.schedule.start < b.date
    (:grant(a), :grant(b)) => a.schedule.start < b.schedule.start
  }
}

// Who an entry is for, and what it credits them with.
pub spec fn Entry.owner(self) -> Name {
  match self {
    :shares(shares) => shares.owner
    :grant(grant) => grant.owner
    :round(round) => round.investor
  }
}

pub spec fn Entry.common(self) -> Int {
  if self is :shares(shares) { shares.count } else { 0 }
}

pub spec fn Entry.grants(self) -> [Grant] {
  if self is :grant(grant) { [grant] } else { [] }
}

pub spec fn Entry.cents_invested(self) -> Int {
  if self is :round(round) { round.terms.investment.units } else { 0 }
}
