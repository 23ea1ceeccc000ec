// What edits do to the parts that each buyer gets on each date. Only claims use this.

part proofs/changeovers

import ./editing { are_faultless, are_made, entry_after, entry_in, is_fault, moved_key }
import ./item { Items }
import ./line { Line, amount_of, latest_carries_on }
import ./terms {
  BuyerId, Content, Date, Edit, EntryKey, PartId, Reschedule, first_date, is_between, is_date,
  last_date,
}

// A line that doesn't exist is one with no entries.
pub spec fn line_of(items: Items, assembly: PartId, number: Int) -> Line {
  opaque

  claim every buyer: BuyerId?, from: Int {
    result.entry(buyer, from) == items.get(assembly)?.entry(number, buyer, from)
  }

  items.get(assembly)?.lines.get(number) else Line.new()
}

spec fn names_key(change: Edit, key: EntryKey) -> Bool {
  match change {
    :define(_) => false
    :put(entry) => entry.key == key
    :erase(erased) => erased == key
    :reschedule(move) => move.key == key or moved_key(move) == key
  }
}

// Whether an edit is to this line, for this buyer or the standard design, from this date or before.
spec fn concerns(change: Edit, assembly: PartId, line: Int, buyer: BuyerId, date: Date) -> Bool {
  any key: EntryKey {
    names_key(change, key)
      and key.assembly == assembly
      and key.line == line
      and (key.buyer is none or key.buyer == buyer)
      and key.from <= date
  }
}

// Other assemblies, other lines, other buyers and earlier dates get what they did before.
pub spec fn leave_the_rest_alone(after: Items, before: Items, edits: [Edit]) -> Bool {
  every assembly: PartId, line: Int, buyer: BuyerId, date: Date {
    if every change in edits { not concerns(change, assembly, line, buyer, date) } {
      line_of(after, assembly, line).on(buyer, date)
        == line_of(before, assembly, line).on(buyer, date)
    }
  }
}

// Whether the line has this content from the key's date until the next entry. A variation gives it
// to its buyer. The standard design gives it to every buyer whose variation, if there is one,
// hasn't begun or has gone back to `standard`.
spec fn gives(line: Line, key: EntryKey, content: Content) -> Bool {
  every buyer: BuyerId, date: Date {
    if key.from <= date
        and line.has_no_entry(key.buyer, key.from, date)
        and (key.buyer == buyer or (key.buyer is none and line.latest(buyer, date) is :standard)) {
      line.on(buyer, date)
        == amount_of(if content is :standard { line.latest(none, date) } else { content })
    }
  }
}

spec fn day_before(line: Line, key: EntryKey) -> Content {
  if key.from > first_date { line.latest(key.buyer, key.from - 1) } else { :standard }
}

// A changeover that's put applies from its date, and one that's moved from its new date. Where one
// is erased or put off, the content of the day before carries on.
spec fn takes_effect(after: Line, before: Line, change: Edit) -> Bool {
  match change {
    :define(_) => true
    :put(entry) => gives(after, entry.key, entry.content)
    :erase(key) => gives(after, key, day_before(before, key))
    :reschedule(move) => (if before.entry(move.key.buyer, move.key.from) is some(content) {
      gives(after, moved_key(move), content)
    }) and (move.to <= move.key.from or gives(after, move.key, day_before(before, move.key)))
  }
}

spec fn key_of(change: Edit) -> EntryKey? {
  match change {
    :define(_) => none
    :put(entry) => entry.key
    :erase(key) => key
    :reschedule(move) => move.key
  }
}

// Whether no other edit is to the same buyer's entries of the same line.
spec fn is_alone(edits: [Edit], at: Int, key: EntryKey) -> Bool {
  every i, change in edits {
    if i != at and key_of(change) is some(other) { other != EntryKey { ..key, from: other.from } }
  }
}

// Each edit takes effect. Where several are to the same entries, `are_made` says which are left.
pub spec fn take_effect(after: Items, before: Items, edits: [Edit]) -> Bool {
  every at, change in edits {
    if key_of(change) is some(key) and is_alone(edits, at, key) {
      takes_effect(
        line_of(after, key.assembly, key.line),
        line_of(before, key.assembly, key.line),
        change,
      )
    }
  }
}

// What the entries of a key's line and buyer say after some edits, from the earliest up to a date.
spec fn sequence(items: Items, edits: [Edit], key: EntryKey, date: Date) -> [Content] {
  decreases date

  earlier: [Content] = if date > first_date { sequence(items, edits, key, date - 1) } else { [] }
  content = entry_after(items, edits, EntryKey { ..key, from: date }) else return earlier
  earlier + [content]
}

spec fn puts_or_erases(change: Edit, key: EntryKey) -> Bool {
  change is not :reschedule(_)
    and key_of(change) is some(other)
    and other == EntryKey { ..key, from: other.from }
}

// No move changes any line's sequence, for any buyer or the standard design. So a call leaves a
// sequence as it was, unless it puts or erases one of those entries.
pub spec fn moves_keep_order(after: Items, before: Items, edits: [Edit]) -> Bool {
  every key: EntryKey {
    (every at, change in edits {
      if change is :reschedule(_) {
        sequence(before, edits[..at + 1], key, last_date)
          == sequence(before, edits[..at], key, last_date)
      }
    })
      and if every change in edits { not puts_or_erases(change, key) } {
        sequence(after, [], key, last_date) == sequence(before, [], key, last_date)
      }
  }
}
