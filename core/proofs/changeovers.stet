// The lemmas behind the claims in changeovers.stet.

part of changeovers

pub proof fn made_edits_leave_the_rest_alone(after: Items, before: Items, edits: [Edit]) {
  require are_made(after, before, edits)
  claim leave_the_rest_alone(after, before, edits)

  prove every assembly: PartId, line: Int, buyer: BuyerId, date: Date {
    if every change in edits { not concerns(change, assembly, line, buyer, date) } {
      line_of(after, assembly, line).on(buyer, date)
        == line_of(before, assembly, line).on(buyer, date)
    }
  } by {
    latest_is_kept(after, before, edits, EntryKey { assembly, line, buyer, from: date })
    latest_is_kept(after, before, edits, EntryKey { assembly, line, buyer: none, from: date })
  }
}

pub proof fn made_edits_take_effect(after: Items, before: Items, edits: [Edit]) {
  require are_made(after, before, edits)
  claim take_effect(after, before, edits)

  prove every at, change in edits {
    if key_of(change) is some(key) and is_alone(edits, at, key) {
      takes_effect(
        line_of(after, key.assembly, key.line),
        line_of(before, key.assembly, key.line),
        change,
      )
    }
  } by {
    if key_of(change) is some(key) { one_takes_effect(after, before, edits, at, key) }
  }
}

proof fn one_takes_effect(after: Items, before: Items, edits: [Edit], at: Int, key: EntryKey) {
  require are_made(after, before, edits)
  require 0 <= at < edits.size and key_of(edits[at]) == key and is_alone(edits, at, key)
  claim takes_effect(
    line_of(after, key.assembly, key.line),
    line_of(before, key.assembly, key.line),
    edits[at],
  )

  (now, was) = (line_of(after, key.assembly, key.line), line_of(before, key.assembly, key.line))
  prove every from: Int {
    now.entry(key.buyer, from) == entry_after(before, [edits[at]], EntryKey { ..key, from })
  } by {
    others_are_ignored(before, edits, at, key, from)
  }

  latest_is_given(now, key)
  match edits[at] {
    :define(_) | :put(_) => {}
    :erase(_) => if key.from > first_date {
      same_entries_same_latest(now, was, key.buyer, key.from - 1)
    }
    :reschedule(move) => {
      latest_is_given(now, moved_key(move))
      if move.to > key.from > first_date {
        same_entries_same_latest(now, was, key.buyer, key.from - 1)
      }
    }
  }
}

proof fn others_are_ignored(items: Items, edits: [Edit], at: Int, key: EntryKey, from: Int) {
  require 0 <= at < edits.size and key_of(edits[at]) == key and is_alone(edits, at, key)
  claim entry_after(items, edits, EntryKey { ..key, from })
    == entry_after(items, [edits[at]], EntryKey { ..key, from })
  decreases edits.size

  earlier = edits[..edits.size - 1]
  if at < earlier.size {
    others_are_ignored(items, earlier, at, key, from)
  } else {
    unnamed_entry_is_kept(items, earlier, key)
    unnamed_entry_is_kept(items, earlier, EntryKey { ..key, from })
  }
}

proof fn unnamed_entry_is_kept(items: Items, edits: [Edit], key: EntryKey) {
  require every change in edits { not names_key(change, key) }
  claim entry_after(items, edits, key) == entry_in(items.get(key.assembly), key)
  decreases edits.size

  if edits.size > 0 { unnamed_entry_is_kept(items, edits[..edits.size - 1], key) }
}

proof fn latest_is_kept(after: Items, before: Items, edits: [Edit], key: EntryKey) {
  require are_made(after, before, edits)
  require every change in edits {
    every from: Int {
      from > key.from or not names_key(change, EntryKey { ..key, from })
    }
  }

  claim line_of(after, key.assembly, key.line).latest(key.buyer, key.from)
    == line_of(before, key.assembly, key.line).latest(key.buyer, key.from)
  decreases key.from

  if key.from >= first_date {
    unnamed_entry_is_kept(before, edits, key)
    latest_is_kept(after, before, edits, EntryKey { ..key, from: key.from - 1 })
  }
}

proof fn same_entries_same_latest(a: Line, b: Line, buyer: BuyerId?, date: Int) {
  require every from in first_date..=date { a.entry(buyer, from) == b.entry(buyer, from) }
  claim a.latest(buyer, date) == b.latest(buyer, date)
  decreases date

  if date >= first_date { same_entries_same_latest(a, b, buyer, date - 1) }
}

proof fn latest_is_given(line: Line, key: EntryKey) {
  claim gives(line, key, line.latest(key.buyer, key.from))

  prove every date: Date {
    if key.from <= date and line.has_no_entry(key.buyer, key.from, date) {
      line.latest(key.buyer, date) == line.latest(key.buyer, key.from)
    }
  }
}
