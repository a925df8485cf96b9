// The entries in the order that they happen, and the table at each stage along the way.
part history_spec, proofs/history

import time { Date }
import ./cap_table { CapTable, Holding }
import ./entries { Entry, Round, name_key }
import ./pricing { NewShares, Refusal }
import ./share_value { ShareValue }

// `entry_index` is the round's position in the History's entries.
pub data ClosedRound { entry_index: Size, round: Round, created: NewShares }

pub type Milestone =
  | start  // All that comes before the first round.
  | round(ClosedRound)
  | later_grants  // All that comes after the last round.

// A column of the grid.
pub data Stage { milestone: Milestone, company: CapTable }

pub type History { pub readonly entries: List<Entry>, pub readonly stages: List<Stage> }
  claim is_in_order(@entries)
  // Each stage is the table after the entries up to its milestone.
  claim every stage in @stages { stage.follows_from(@entries) }
  // The stages begin with the start, have each round once and in order, and cover every entry.
  claim @stages.first() is some(first) and first.milestone is :start
  claim staged_rounds(@stages) == round_indexes(@entries, @entries.size)
  claim @stages.last() is some(last) and last.entry_count(@entries) == @entries.size

// An entry that can't take effect where it stands.
pub data Impossible { title: Text, refusal: Refusal }

pub fn Impossible.message(self) -> Text { "{@title} wouldn't work: {@refusal.message}." }

pub fn History.new(take entries: List<Entry>) -> History {
  claim if succeeds { is_ordering_of(result.entries, old entries) }
  claim if fails { is_impossible(old entries) }

  entries.sort_by(order)
  prove is_ordering_of(entries, old entries)
  var company = CapTable(), stages = List<Stage>()
  for entry_index, entry in entries {
    invariant identical(table_after(entries[..entry_index]), some(company))
    invariant every stage in stages { stage.follows_from(entries) }
    invariant staged_rounds(stages) == round_indexes(entries, entry_index)
    invariant if stages.first() is some(first) { first.milestone is :start }
    invariant if stages.is_empty() {
      every i in 0..entry_index { entries[i] is not :round(_) }
    }

    invariant if entry_index > 0 and entries[entry_index - 1] is :round(_) {
      stages.last() is some(last) and last.entry_count(entries) == entry_index
    }

    if entry is :round(_) and stages.is_empty() {
      stages.push(Stage { milestone: :start, company })
    }

    spec before = company
    outcome = company.apply(entry) catch refusal {
      prove applied(before, entry) is none
      prove table_after(entries[..entry_index + 1]) is none
      proof refusal_is_final(entries, entry_index + 1)
      fail Impossible { title: entry.title(), refusal }
    }

    if entry is :round(round) and outcome is some(created) {
      stages.push(Stage { milestone: :round(ClosedRound { entry_index, round, created }), company })
    }
  }

  if entries.last() is not some(:round(_)) {
    stages.push(Stage {
      milestone: if stages.is_empty() { :start } else { :later_grants },
      company,
    })
  }

  History { entries, stages }
}

pub fn History.empty() -> History {
  History([]) catch _ { panic("there's no entry to refuse") }
}

// A grant on the day of a round comes after it, so that it can draw on the new reserve.
fn order(entry: Entry) -> (Int, Bool) {
  date = entry.date() else return (Int.min_value(), false)
  (date.day_number(), entry is :grant(_))
}

// Returns the table at the end of that day, without any later round or grant.
pub fn History.company_on(self, date: Date) -> CapTable {
  claim identical(table_after(entries_up_to(@entries, date)), some(result))

  var company = CapTable()
  for at, entry in @entries {
    invariant identical(table_after(@entries[..at]), some(company))
    invariant every i in 0..at { not @entries[i].is_after(date) }

    if entry.is_after(date) {
      proof date_cuts_at(@entries, date, at)
      break
    }

    _ = company.apply(entry) catch _ { panic("`new` applied the same entries in the same order") }
  }

  company
}

// Returns the price that the latest round had set by that stage.
pub fn History.share_price(self, stage_index: Size) -> ShareValue? {
  for stage in reverse @stages[..stage_index + 1] {
    if stage.milestone is :round(closed) {
      shares = stage.company.total - closed.created.for_investor
      return ShareValue.average(closed.round.terms.valuation, shares)
    }
  }

  none
}
