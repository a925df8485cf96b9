// What the user enters.
import time { Date }
import unicode
import ./amounts { PositiveCount }
import ./pricing { Terms }
import ./vesting { Schedule }

pub type Name = Text where not unicode.trim(it).is_empty(), "can't be blank"

// Common shares, which are owned outright from the company's start.
pub data Shares { owner: Name, count: PositiveCount }

// Options, which are granted on the day that their schedule starts.
pub data Grant { owner: Name, options: PositiveCount, schedule: Schedule }

pub data Round { name: Name, investor: Name, date: Date, terms: Terms }

pub type Entry = shares(Shares) | grant(Grant) | round(Round)

// Returns none for an entry that applies from the company's start.
pub fn Entry.date(self) -> Date? {
  match self {
    :shares(_) => none
    :grant(grant) => grant.schedule.start
    :round(round) => round.date
  }
}

pub fn Entry.is_after(self, day: Date) -> Bool { @date() is some(date) and date > day }

// Names the entry in a sentence.
pub fn Entry.title(self) -> Text {
  match self {
    :shares(shares) => "{shares.owner}'s shares"
    :grant(grant) => "{grant.owner}'s grant"
    :round(round) => round.name
  }
}
