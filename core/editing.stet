// What a list of edits should do, in terms of parts and entries alone. Only claims use this.

import ./item { Item, Items }
import ./terms { Content, Edit, EntryKey, Part, PartId, Reschedule }

pub spec fn entry_in(item: Item?, key: EntryKey) -> Content? {
  item?.entry(key.line, key.buyer, key.from)
}

pub spec fn moved_key(move: Reschedule) -> EntryKey { EntryKey { ..move.key, from: move.to } }

// A part is as it was last defined.
pub spec fn part_after(items: Items, edits: [Edit], id: PartId) -> Part? {
  last = edits.last() else return items.get(id)?.part(id)
  if last is :define(part) and part.id == id { return part }
  part_after(items, edits[..edits.size - 1], id)
}

// An entry is as the last edit that names its key left it.
pub spec fn entry_after(items: Items, edits: [Edit], key: EntryKey) -> Content? {
  last = edits.last() else return entry_in(items.get(key.assembly), key)
  earlier = edits[..edits.size - 1]
  match last {
    :put(entry) if entry.key == key => entry.content
    :erase(erased) if erased == key => none
    :reschedule(move) if moved_key(move) == key => entry_after(items, earlier, move.key)
    :reschedule(move) if move.key == key => none
    else => entry_after(items, earlier, key)
  }
}

// Whether the edits have been made, and every other part and entry is as it was.
pub spec fn are_made(after: Items, before: Items, edits: [Edit]) -> Bool {
  (every id: PartId { after.get(id)?.part(id) == part_after(before, edits, id) })
    and every key: EntryKey {
      entry_in(after.get(key.assembly), key) == entry_after(before, edits, key)
    }
}
