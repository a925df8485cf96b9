// Lemmas for the claims of history.stet.
part of history

// The entries up to a date are those before the first one that's after it.
proof fn date_cuts_at(entries: [Entry], date: Date, at: Int) {
  require is_in_order(entries), 0 <= at <= entries.size
  require every i in 0..at { not entries[i].is_after(date) }
  require at == entries.size or entries[at].is_after(date)

  claim identical(entries_up_to(entries, date), entries[..at])
}

// Later entries can't make up for one that's refused.
proof fn refusal_is_final(entries: [Entry], count: Int) {
  require 0 <= count <= entries.size

  claim if table_after(entries[..count]) is none { table_after(entries) is none }

  if count < entries.size { refusal_is_final(entries[..entries.size - 1], count) }
}

proof fn entry_adds_to_sum(before: CapTable, entry: Entry, key: Text, own: [Entry]) {
  require is_sum_of(before.holdings.get(key), own)

  claim if applied(before, entry) is some(after) {
    is_sum_of(after.holdings.get(key), own + entries_for([entry], key))
  }

  after = applied(before, entry) else return
  if name_key(entry.owner()) == key {
    prove identical(entries_for([entry], key), [entry])
    prove is_sum_of(after.holdings.get(key), own + [entry])
  } else {
    prove entries_for([entry], key).is_empty()
    prove after.holdings.get(key) == before.holdings.get(key)
  }
}
