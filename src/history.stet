// The entries in the order that they happen, and the table at each stage along the way.
import time { Date }
import ./amounts { PositiveCount, Usd }
import ./cap_table { CapTable }
import ./entries { Entry, Round }
import ./pricing { NewShares, Refusal }

// `entry_index` is the round's position in the History's entries.
pub data ClosedRound { entry_index: Size, round: Round, created: NewShares }

pub type Milestone =
  | start  // All that comes before the first round.
  | round(ClosedRound)
  | later_grants  // All that comes after the last round.

// A column of the grid.
pub data Stage { milestone: Milestone, company: CapTable }

pub type History { pub readonly entries: List<Entry>, pub readonly stages: List<Stage> }
  claim is_in_order(@entries)

spec fn is_in_order(entries: [Entry]) -> Bool {
  every j in 0..entries.size {
    every i in 0..j { not entries[j].comes_before(entries[i]) }
  }
}

// An entry that can't take effect where it stands.
pub data Impossible { title: Text, refusal: Refusal }

pub fn Impossible.message(self) -> Text { "{@title} wouldn't work: {@refusal.message}." }

pub fn History.new(take entries: List<Entry>) -> History {
  // No entry is lost or repeated, and those that tie stay in the order that they were given.
  claim if succeeds {
    keeps_ties(result.entries, old entries, (a, b) => a.comes_before(b))
  }

  entries.sort_by(order)
  var company = CapTable(), stages = List<Stage>()
  for entry_index, entry in entries {
    if entry is :round(_) and stages.is_empty() {
      stages.push(Stage { milestone: :start, company })
    }

    outcome = company.apply(entry) catch refusal {
      fail Impossible { title: entry.title(), refusal }
    }

    if entry is :round(round) and outcome is some(created) {
      stages.push(Stage { milestone: :round(ClosedRound { entry_index, round, created }), company })
    }
  }

  if entries.last() is not some(:round(_)) {
    stages.push(Stage {
      milestone: if stages.is_empty() { :start } else { :later_grants },
      company,
    })
  }

  History { entries, stages }
}

pub fn History.empty() -> History {
  History([]) catch _ { panic("there's no entry to refuse") }
}

// A grant on the day of a round comes after it, so that it can draw on the new reserve.
fn order(entry: Entry) -> (Int, Bool) {
  date = entry.date() else return (Int.min_value(), false)
  (date.day_number(), entry is :grant(_))
}

// Returns the table at the end of that day, without any later round or grant.
pub fn History.company_on(self, date: Date) -> CapTable {
  var company = CapTable()
  for entry in @entries {
    if entry.is_after(date) { break }
    _ = company.apply(entry) catch _ { panic("`new` applied the same entries in the same order") }
  }

  company
}

// A share's price is seldom a whole number of cents, so it's kept as a fraction.
pub data SharePrice { valuation: Usd, shares: PositiveCount }

// Returns the price that the latest round had set by that stage.
pub fn History.share_price(self, stage_index: Size) -> SharePrice? {
  for stage in reverse @stages[..stage_index + 1] {
    if stage.milestone is :round(closed) {
      shares = stage.company.total - closed.created.for_investor
      return SharePrice { valuation: closed.round.terms.valuation, shares }
    }
  }

  none
}

// Shows what that many shares are worth, to the nearest dollar.
pub fn SharePrice.value_of(self, count: Int) -> Text {
  rounded = i128(@valuation.units).mul_div(count, i128(@shares) * 100, :half_up)
    else panic("a product of two Ints fits")
  "${rounded.text().with_commas()}"
}

pub fn SharePrice.per_share(self) -> Text {
  price = F64(@valuation) / F64(@shares)
  if price < 0.0001 { "under $0.0001" } else { "${price.to_fixed(4).with_commas()}" }
}
