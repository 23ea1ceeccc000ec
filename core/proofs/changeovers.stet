// The lemmas behind the claims in changeovers.stet.

part of changeovers

pub proof fn made_edits_leave_the_rest_alone(after: Items, before: Items, edits: [Edit]) {
  require are_made(after, before, edits)
  claim leave_the_rest_alone(after, before, edits)

  prove every assembly: PartId, line: Int, buyer: BuyerId, date: Date {
    if every change in edits { not concerns(change, assembly, line, buyer, date) } {
      line_of(after, assembly, line).on(buyer, date)
        == line_of(before, assembly, line).on(buyer, date)
    }
  } by {
    latest_is_kept(after, before, edits, EntryKey { assembly, line, buyer, from: date })
    latest_is_kept(after, before, edits, EntryKey { assembly, line, buyer: none, from: date })
  }
}

pub proof fn made_edits_take_effect(after: Items, before: Items, edits: [Edit]) {
  require are_made(after, before, edits)
  claim take_effect(after, before, edits)

  prove every at, change in edits {
    if key_of(change) is some(key) and is_alone(edits, at, key) {
      takes_effect(
        line_of(after, key.assembly, key.line),
        line_of(before, key.assembly, key.line),
        change,
      )
    }
  } by {
    if key_of(change) is some(key) { one_takes_effect(after, before, edits, at, key) }
  }
}

proof fn one_takes_effect(after: Items, before: Items, edits: [Edit], at: Int, key: EntryKey) {
  require are_made(after, before, edits)
  require 0 <= at < edits.size and key_of(edits[at]) == key and is_alone(edits, at, key)
  claim takes_effect(
    line_of(after, key.assembly, key.line),
    line_of(before, key.assembly, key.line),
    edits[at],
  )

  (now, was) = (line_of(after, key.assembly, key.line), line_of(before, key.assembly, key.line))
  prove every from: Int {
    now.entry(key.buyer, from) == entry_after(before, [edits[at]], EntryKey { ..key, from })
  } by {
    others_are_ignored(before, edits, at, key, from)
  }

  latest_is_given(now, key)
  match edits[at] {
    :define(_) | :put(_) => {}
    :erase(_) => if key.from > first_date {
      same_entries_same_latest(now, was, key.buyer, key.from - 1)
    }
    :reschedule(move) => {
      latest_is_given(now, moved_key(move))
      if move.to > key.from > first_date {
        same_entries_same_latest(now, was, key.buyer, key.from - 1)
      }
    }
  }
}

proof fn others_are_ignored(items: Items, edits: [Edit], at: Int, key: EntryKey, from: Int) {
  require 0 <= at < edits.size and key_of(edits[at]) == key and is_alone(edits, at, key)
  claim entry_after(items, edits, EntryKey { ..key, from })
    == entry_after(items, [edits[at]], EntryKey { ..key, from })
  decreases edits.size

  earlier = edits[..edits.size - 1]
  if at < earlier.size {
    others_are_ignored(items, earlier, at, key, from)
  } else {
    unnamed_entry_is_kept(items, earlier, key)
    unnamed_entry_is_kept(items, earlier, EntryKey { ..key, from })
  }
}

proof fn unnamed_entry_is_kept(items: Items, edits: [Edit], key: EntryKey) {
  require every change in edits { not names_key(change, key) }
  claim entry_after(items, edits, key) == entry_in(items.get(key.assembly), key)
  decreases edits.size

  if edits.size > 0 { unnamed_entry_is_kept(items, edits[..edits.size - 1], key) }
}

proof fn latest_is_kept(after: Items, before: Items, edits: [Edit], key: EntryKey) {
  require are_made(after, before, edits)
  require every change in edits {
    every from: Int {
      from > key.from or not names_key(change, EntryKey { ..key, from })
    }
  }

  claim line_of(after, key.assembly, key.line).latest(key.buyer, key.from)
    == line_of(before, key.assembly, key.line).latest(key.buyer, key.from)
  decreases key.from

  if key.from >= first_date {
    unnamed_entry_is_kept(before, edits, key)
    latest_is_kept(after, before, edits, EntryKey { ..key, from: key.from - 1 })
  }
}

proof fn same_entries_same_latest(a: Line, b: Line, buyer: BuyerId?, date: Int) {
  require every from in first_date..=date { a.entry(buyer, from) == b.entry(buyer, from) }
  claim a.latest(buyer, date) == b.latest(buyer, date)
  decreases date

  if date >= first_date { same_entries_same_latest(a, b, buyer, date - 1) }
}

proof fn latest_is_given(line: Line, key: EntryKey) {
  claim gives(line, key, line.latest(key.buyer, key.from))

  prove every date: Date {
    if key.from <= date and line.has_no_entry(key.buyer, key.from, date) {
      line.latest(key.buyer, date) == line.latest(key.buyer, key.from)
    }
  }
}

pub proof fn faultless_moves_keep_order(after: Items, before: Items, edits: [Edit]) {
  require are_made(after, before, edits) and are_faultless(before, edits)
  claim moves_keep_order(after, before, edits)

  prove every key: EntryKey, at: Int {
    if 0 <= at < edits.size and edits[at] is :reschedule(_) {
      sequence(before, edits[..at + 1], key, last_date)
        == sequence(before, edits[..at], key, last_date)
    }
  } by {
    one_keeps_order(before, edits, at, key)
  }

  prove every key: EntryKey {
    if every change in edits { not puts_or_erases(change, key) } {
      sequence(after, [], key, last_date) == sequence(before, [], key, last_date)
    }
  } by {
    all_keep_order(before, edits, edits.size, key)
    same_entries_same_sequence(after, [], before, edits, key, last_date)
  }
}

proof fn all_keep_order(items: Items, edits: [Edit], count: Int, key: EntryKey) {
  require are_faultless(items, edits) and 0 <= count <= edits.size
  require every change in edits { not puts_or_erases(change, key) }
  claim sequence(items, edits[..count], key, last_date) == sequence(items, [], key, last_date)
  decreases count

  if count > 0 {
    all_keep_order(items, edits, count - 1, key)
    one_keeps_order(items, edits, count - 1, key)
  }
}

proof fn one_keeps_order(items: Items, edits: [Edit], at: Int, key: EntryKey) {
  require are_faultless(items, edits)
    and 0 <= at < edits.size
    and not puts_or_erases(edits[at], key)
  claim sequence(items, edits[..at + 1], key, last_date)
    == sequence(items, edits[..at], key, last_date)

  earlier = edits[..at]
  if edits[at] is :reschedule(move)
      and move.key == EntryKey { ..key, from: move.key.from }
      and move.to != move.key.from {
    prove not is_fault(:bad_date(move.key.from), items, earlier, edits[at])
    prove not is_fault(:bad_date(move.to), items, earlier, edits[at])
    prove not is_fault(:unknown_entry(move.key), items, earlier, edits[at])
    prove not is_fault(:date_taken(moved_key(move)), items, earlier, edits[at])
    way_is_clear(items, earlier, move, move.to)
    clear_move_keeps_order(items, edits[..at + 1], move, key, last_date)
  } else {
    same_entries_same_sequence(items, edits[..at + 1], items, earlier, key, last_date)
  }
}

// If no entry is the first in a move's way, then none is in its way.
proof fn way_is_clear(items: Items, earlier: [Edit], move: Reschedule, date: Int) {
  require every key: EntryKey {
    not is_fault(:entry_in_the_way(key), items, earlier, :reschedule(move))
  }

  require is_date(move.key.from) and entry_after(items, earlier, move.key) is not none
  require is_date(move.to) and entry_after(items, earlier, moved_key(move)) is none
  require min(move.key.from, move.to) <= date <= max(move.key.from, move.to)
  claim every from: Int {
    if is_between(from, move.key.from, date) {
      entry_after(items, earlier, EntryKey { ..move.key, from }) is none
    }
  }

  decreases (date - move.key.from).abs()

  if date != move.key.from {
    nearer = if date > move.key.from { date - 1 } else { date + 1 }
    way_is_clear(items, earlier, move, nearer)
  }
}

// Between the two dates, one sequence is ahead by the entry that moved. Then the other catches up.
proof fn clear_move_keeps_order(
  items: Items,
  edits: [Edit],
  move: Reschedule,
  key: EntryKey,
  date: Date,
) {
  require edits.last() == :reschedule(move) and move.key == EntryKey { ..key, from: move.key.from }
  require move.key.from >= first_date and move.to >= first_date

  spec earlier = edits[..edits.size - 1]

  require every from: Int {
    if from == move.to or is_between(from, move.key.from, move.to) {
      entry_after(items, earlier, EntryKey { ..key, from }) is none
    }
  }

  spec now = sequence(items, edits, key, date)
  spec was = sequence(items, earlier, key, date)

  claim if entry_after(items, earlier, move.key) is some(moved) {
    if move.key.from <= date < move.to {
      was == now + [moved]
    } else if move.to <= date < move.key.from {
      now == was + [moved]
    } else {
      now == was
    }
  }

  decreases date

  if date > first_date { clear_move_keeps_order(items, edits, move, key, date - 1) }
}

proof fn same_entries_same_sequence(
  a: Items,
  of_a: [Edit],
  b: Items,
  of_b: [Edit],
  key: EntryKey,
  date: Date,
) {
  require every from: Int {
    entry_after(a, of_a, EntryKey { ..key, from }) == entry_after(b, of_b, EntryKey { ..key, from })
  }

  claim sequence(a, of_a, key, date) == sequence(b, of_b, key, date)
  decreases date

  if date > first_date { same_entries_same_sequence(a, of_a, b, of_b, key, date - 1) }
}
