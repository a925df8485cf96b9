// The entries in the order that they happen, and the table at each stage along the way.
import time { Date }
import ./cap_table { CapTable }
import ./entries { Entry, Round }
import ./pricing { NewShares, Refusal }

// `entry_index` is the round's position in the History's entries.
pub data ClosedRound { entry_index: Size, round: Round, created: NewShares }

pub type Milestone =
  | start  // All that comes before the first round.
  | round(ClosedRound)
  | later_grants  // All that comes after the last round.

// A column of the grid.
pub data Stage { milestone: Milestone, company: CapTable }

pub type History { pub readonly entries: List<Entry>, pub readonly stages: List<Stage> }

// An entry that can't take effect where it stands.
pub data Impossible { title: Text, refusal: Refusal }

pub fn Impossible.message(self) -> Text { "{@title} wouldn't work: {@refusal.message}." }

pub fn History.new(take entries: List<Entry>) -> History {
  entries.sort_by(order)
  var company = CapTable(), stages = List<Stage>()
  for entry_index, entry in entries {
    if entry is :round(_) and stages.is_empty() {
      stages.push(Stage { milestone: :start, company })
    }

    outcome = company.apply(entry) catch refusal {
      fail Impossible { title: entry.title(), refusal }
    }

    if entry is :round(round) and outcome is some(created) {
      stages.push(Stage { milestone: :round(ClosedRound { entry_index, round, created }), company })
    }
  }

  if entries.last() is not some(:round(_)) {
    stages.push(Stage {
      milestone: if stages.is_empty() { :start } else { :later_grants },
      company,
    })
  }

  History { entries, stages }
}

// A grant on the day of a round comes after it, so that it can draw on the new reserve.
fn order(entry: Entry) -> (Int, Bool) {
  date = entry.date() else return (Int.min_value(), false)
  (date.day_number(), entry is :grant(_))
}

// Returns the table at the end of that day, without any later round or grant.
pub fn History.company_on(self, date: Date) -> CapTable {
  var company = CapTable()
  for entry in @entries {
    if entry.date() is some(entry_date) and entry_date > date { break }
    _ = company.apply(entry) catch _ { panic("`new` applied the same entries in the same order") }
  }

  company
}
