// Writes the edits that change one part over to another wherever it's used.

import ./terms { Amount, Date, Edit, Entry, EntryKey, PartId }

pub data Substitution { old_part: PartId, new_part: PartId, from: Date }

// Takes an assembly's entries in the order that `Item.entries` gives. One that begins before the
// date gets a changeover, and a later one is replaced, or the old part would come back.
pub fn Substitution.edits(self, entries: [Entry]) -> List<Edit> {
  var edits = List<Edit>()
  for at, entry in entries {
    :component(amount) = entry.content else continue
    if amount.part != @old_part { continue }
    if entries.get(at + 1) is some(next) and is_over_by(entry.key, next.key, @from) { continue }

    key = EntryKey { ..entry.key, from: max(entry.key.from, @from) }
    edits.push(:put(Entry { key, content: :component(Amount { ..amount, part: @new_part }) }))
  }

  edits
}

fn is_over_by(key: EntryKey, next: EntryKey, date: Date) -> Bool {
  next.line == key.line and next.buyer == key.buyer and next.from <= date
}
