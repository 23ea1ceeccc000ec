// Works out what a list of edits would do. It copies only the items that they touch, and leaves the
// originals alone, so a refused edit has nothing to undo.

import ./item { Item, Items }
import ./terms { Content, Edit, Entry, EntryKey, Part, PartId, Problem, Reschedule, read_date }

// The saved items, as they would be with the changed ones in their place.
pub data Draft { saved: read Items, changed: Items }

// Returns the new version of each item that the edits touch.
pub fn changed_items(items: Items, edits: [Edit]) -> Items fails Problem {
  var draft = Draft { saved: items, changed: Map() }
  for change in edits {
    match change {
      :define(part) => draft.define(part)
      :put(entry) => draft.put(entry)
      :erase(key) => _ = draft.erase(key)
      :reschedule(move) => draft.reschedule(move)
    }
  }

  draft.changed
}

pub fn Draft.get(self, id: PartId) -> read Item? { @changed.get(id) else @saved.get(id) }

pub fn Draft.products(self) -> List<PartId> {
  claim every id: PartId {
    result.has(id) == (@get(id) is some(item) and item.is_product)
  }

  ids = @saved.keys() + @changed.keys().filter(id => not @saved.has(id))
  ids.filter(id => @get(id) is some(item) and item.is_product)
}

fn Draft.has(self, id: PartId) -> Bool { @get(id) is not none }

fn Draft.item(edit self, id: PartId) -> edit Item fails Problem {
  if not @changed.has(id) { @changed[id] = @saved.get(id) else fail :unknown_part(id) }
  @changed[id]
}

fn Draft.define(edit self, part: Part) fails Problem {
  if not @has(part.id) {
    @changed[part.id] = Item.new(part)
    return
  }

  edit item = @item(part.id)
  if part.source is :bought and item.has_entries() { fail :bought_with_lines(part.id) }
  item.redefine(part)
}

fn Draft.put(edit self, entry: Entry) fails Problem {
  key = entry.key
  from = read_date(key.from)
  match entry.content {
    :component(amount) => {
      if not @has(amount.part) { fail :unknown_part(amount.part) }
      if amount.quantity < 1 { fail :bad_quantity(amount) }
    }
    :nothing => {}
    :standard => if key.buyer is none { fail :needs_buyer(key) }
  }

  edit item = @item(key.assembly)
  if item.source is :bought { fail :bought_with_lines(key.assembly) }
  item.put(key.line, key.buyer, from, entry.content)
}

fn Draft.erase(edit self, key: EntryKey) -> Content fails Problem {
  from = read_date(key.from)
  @item(key.assembly).remove(key.line, key.buyer, from) else fail :unknown_entry(key)
}

fn Draft.reschedule(edit self, move: Reschedule) fails Problem {
  content = @erase(move.key)
  key = EntryKey { ..move.key, from: move.to }
  to = read_date(move.to)

  // Replacing the entry that's there would silently lose a changeover.
  if @item(key.assembly).lines.get(key.line) is some(line) and line.has_step(key.buyer, to) {
    fail :date_taken(key)
  }

  @put(Entry { key, content })
}
