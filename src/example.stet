// A made-up company to explore.
import time { Date }
import ./amounts { PositiveCount }
import ./entries { Entry, Grant, Name, Round, Shares }
import ./pricing { Terms }
import ./vesting { Schedule }

pub fn all_entries() -> List<Entry> {
  [
    :shares(Shares { owner: "Ada", count: 4_000_000 }),
    :shares(Shares { owner: "Ben", count: 2_760_000 }),
    usual_grant("Chen", 240_000, Date { year: 2024, month: 9, day: 1 }),
    :round(Round {
      name: "Seed",
      investor: "Acorn Fund",
      date: Date { year: 2025, month: 3, day: 1 },
      terms: Terms { valuation: 8_000_000, investment: 2_000_000, reserve: 10 },
    }),
    usual_grant("Dana", 120_000, Date { year: 2025, month: 10, day: 1 }),
    :round(Round {
      name: "Series A",
      investor: "Birch Capital",
      date: Date { year: 2026, month: 9, day: 1 },
      terms: Terms { valuation: 24_000_000, investment: 8_000_000, reserve: 12 },
    }),
    usual_grant("Eli", 60_000, Date { year: 2026, month: 11, day: 1 }),
  ]
}

fn usual_grant(owner: Name, options: PositiveCount, start: Date) -> Entry {
  :grant(Grant { owner, options, schedule: Schedule { start, months: 48, cliff_months: 12 } })
}
