// The terms that the claims of history.stet use, and the rules that follow from those claims.
part of history

spec fn is_in_order(entries: [Entry]) -> Bool {
  every j in 0..entries.size {
    every i in 0..j { not entries[j].comes_before(entries[i]) }
  }
}

// No entry is lost or repeated, and those that tie stay in the order that they were given.
pub spec fn is_ordering_of(ordered: [Entry], given: [Entry]) -> Bool {
  is_in_order(ordered) and keeps_ties(ordered, given, (a, b) => a.comes_before(b))
}

// Whether one of the entries can't take effect in its turn.
pub spec fn is_impossible(given: [Entry]) -> Bool {
  any ordered: List<Entry> {
    is_ordering_of(ordered, given) and table_after(ordered) is none
  }
}

pub spec fn entries_up_to(entries: [Entry], date: Date) -> [Entry] {
  entries.filter(entry => not entry.is_after(date))
}

// The table that these entries lead to, or none if one of them is refused.
pub spec fn table_after(entries: [Entry]) -> CapTable? {
  last = entries.last() else return CapTable()
  before = table_after(entries[..entries.size - 1]) else return none
  applied(before, last)
}

// This lets claims call `apply`, which edits its table.
fn applied(company: CapTable, entry: Entry) -> CapTable? {
  var next = copy company
  _ = next.apply(entry) catch _ { return none }
  next
}

// Whatever else has happened, an owner has all that was entered in their name, and no more.
pub proof fn owners_have_what_was_entered(entries: [Entry], key: Text) {
  claim if table_after(entries) is some(company) {
    is_sum_of(company.holdings.get(key), entries_for(entries, key))
  }

  last = entries.last() else return
  earlier = entries[..entries.size - 1]
  owners_have_what_was_entered(earlier, key)
  if table_after(earlier) is some(before) {
    entry_adds_to_sum(before, last, key, entries_for(earlier, key))
  }
}

spec fn entries_for(entries: [Entry], key: Text) -> [Entry] {
  entries.filter(entry => name_key(entry.owner()) == key)
}

spec fn is_sum_of(held: Holding?, own: [Entry]) -> Bool {
  holding = held else return own.is_empty()
  holding.common == own.sum(entry => entry.common())
    and holding.grants == own.flat_map(entry => entry.grants())
    and holding.invested.units == own.sum(entry => entry.cents_invested())
}

// How many of the entries have taken effect by this stage.
spec fn Stage.entry_count(self, entries: [Entry]) -> Int {
  match @milestone {
    :start => entries.find_where(entry => entry is :round(_)) else entries.size
    :round(closed) => closed.entry_index + 1
    :later_grants => entries.size
  }
}

spec fn Stage.follows_from(self, entries: [Entry]) -> Bool {
  count = @entry_count(entries)
  count <= entries.size
    and identical(table_after(entries[..count]), some(@company))
    and if @milestone is :round(closed) { closed.follows_from(entries) }
}

spec fn ClosedRound.follows_from(self, entries: [Entry]) -> Bool {
  entries.get(@entry_index) == Entry.round(@round)
    and table_after(entries[..@entry_index]) is some(before)
    and @round.terms.new_shares(before.total - before.reserve, before.reserve) returns created
    and created == @created
}

spec fn staged_rounds(stages: [Stage]) -> [Int] {
  stages.flat_map(stage => if stage.milestone is :round(closed) {
    [Int(closed.entry_index)]
  } else {
    []
  })
}

// Where the rounds are, among the first `count` entries.
spec fn round_indexes(entries: [Entry], count: Int) -> [Int] {
  range_list(0, count).filter(at => entries.get(at) is some(:round(_)))
}

// A sale and a column of the grid agree whenever the same entries have taken effect in both.
pub proof fn sale_agrees_with_grid(past: History, stage_index: Size, date: Date) {
  require stage_index < past.stages.size
  require past.stages[stage_index].entry_count(past.entries)
    == entries_up_to(past.entries, date).size

  claim if past.company_on(date) returns company {
    identical(company, past.stages[stage_index].company)
  }

  cut = past.entries.find_where(entry => entry.is_after(date)) else past.entries.size
  date_cuts_at(past.entries, date, cut)
}
