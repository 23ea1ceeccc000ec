// Works out what a list of edits would do. It copies only the items that they touch, and leaves the
// originals alone, so a refused edit has nothing to undo.

import ./editing { entry_after, entry_in, is_fault, moved_key, part_after }
import ./item { Item, Items }
import ./terms {
  BuyerId, Content, Edit, Entry, EntryKey, Part, PartId, Problem, Reschedule, read_date,
}

// The saved items, as they would be with the changed ones in their place.
pub data Draft { saved: read Items, changed: Items }

// The saved items as they are.
pub fn Draft.of(saved: Items) -> Draft {
  claim identical(result.saved, saved) and result.changed.is_empty()
  claim every id: PartId { identical(result.get(id), saved.get(id)) }

  Draft { saved, changed: Map() }
}

spec fn Draft.part(self, id: PartId) -> Part? { @get(id)?.part(id) }
spec fn Draft.entry(self, key: EntryKey) -> Content? { entry_in(@get(key.assembly), key) }

// Whether these edits have been made, and every other part and entry is as it's saved.
pub spec fn Draft.has_made(self, edits: [Edit]) -> Bool {
  (every id: PartId { @part(id) == part_after(@saved, edits, id) })
    and every key: EntryKey { @entry(key) == entry_after(@saved, edits, key) }
}

// Whether every part that an entry names is defined.
pub spec fn Draft.is_closed(self) -> Bool {
  every id: PartId, part: PartId {
    if @get(id) is some(item) and item.names(part) { @get(part) is not none }
  }
}

spec fn Draft.defines_named_parts(self) -> Bool {
  every key: EntryKey {
    if @entry(key) is some(:component(amount)) { @part(amount.part) is not none }
  }
}

spec fn Draft.has_entries(self, id: PartId) -> Bool {
  any key: EntryKey { key.assembly == id and @entry(key) is not none }
}

spec fn Draft.differs_only_at(self, before: Draft, key: EntryKey) -> Bool {
  identical(@saved, before.saved)
    and (every id: PartId { @part(id) == before.part(id) })
    and every other: EntryKey { other == key or @entry(other) == before.entry(other) }
}

// Returns the new version of each item that the edits touch.
pub fn changed_items(items: Items, edits: [Edit]) -> Items fails Problem {
  proved require item.is_closed(items)
  claim if succeeds { Draft { saved: items, changed: result }.has_made(edits) }
  claim if succeeds { editing.are_faultless(items, edits) }
  claim if fails problem { editing.have_fault(problem, items, edits) }
  claim if succeeds { Draft { saved: items, changed: result }.is_closed() }

  var draft = Draft.of(items)
  for at, change in edits {
    invariant identical(draft.saved, items) and draft.has_made(edits[..at])

    // A faulty edit would have ended the loop.
    invariant editing.are_faultless(items, edits[..at])
    invariant draft.defines_named_parts()

    draft.make(change)
  }

  prove every id: PartId, line: Int, buyer: BuyerId?, from: Int {
    draft.get(id)?.entry(line, buyer, from)
      == draft.entry(EntryKey { assembly: id, line, buyer, from })
  }

  draft.changed
}

pub fn Draft.get(self, id: PartId) -> read Item? { @changed.get(id) else @saved.get(id) }

pub fn Draft.products(self) -> List<PartId> {
  claim every id: PartId {
    result.has(id) == (@get(id) is some(item) and item.is_product)
  }

  ids = @saved.keys() + @changed.keys().filter(id => not @saved.has(id))
  ids.filter(id => @get(id) is some(item) and item.is_product)
}

fn Draft.has(self, id: PartId) -> Bool { @get(id) is not none }

fn Draft.item(edit self, id: PartId) -> edit Item fails Problem {
  if not @changed.has(id) and @saved.get(id) is some(saved) { @changed[id] = saved }
  @changed.get(id) else fail :unknown_part(id)
}

fn Draft.make(edit self, change: Edit) fails Problem {
  proved require @defines_named_parts()
  claim every earlier: List<Edit> {
    if (old self).has_made(earlier) {
      (if fails problem { is_fault(problem, old @saved, earlier, change) })
        and (if succeeds {
          every problem: Problem { not is_fault(problem, old @saved, earlier, change) }
        })
    }
  }

  match change {
    :define(part) => @define(part)
    :put(entry) => @put(entry)
    :erase(key) => _ = @erase(key)
    :reschedule(move) => @reschedule(move)
  }
}

fn Draft.define(edit self, part: Part) fails Problem {
  claim identical(@saved, old @saved)
  claim if succeeds {
    (every id: PartId {
      @part(id) == if id == part.id { part } else { (old self).part(id) }
    }) and every key: EntryKey { @entry(key) == (old self).entry(key) }
  }

  claim fails == (part.source is :bought and (old self).has_entries(part.id))
  claim if fails { fails :bought_with_lines(part.id) }

  prove every line: Int, buyer: BuyerId?, from: Int {
    @get(part.id)?.entry(line, buyer, from)
      == @entry(EntryKey { assembly: part.id, line, buyer, from })
  }

  if not @has(part.id) {
    @changed[part.id] = Item.new(part)
    return
  }

  edit item = @item(part.id)
  if part.source is :bought and item.has_entries() { fail :bought_with_lines(part.id) }
  item.redefine(part)
}

fn Draft.put(edit self, entry: Entry) fails Problem {
  claim if succeeds {
    @differs_only_at(old self, entry.key) and @entry(entry.key) == entry.content
  }

  claim if succeeds and entry.content is :component(amount) { @part(amount.part) is not none }

  key = entry.key
  from = read_date(key.from)
  match entry.content {
    :component(amount) => {
      if not @has(amount.part) { fail :unknown_part(amount.part) }
      if amount.quantity < 1 { fail :bad_quantity(amount) }
    }
    :nothing => {}
    :standard => if key.buyer is none { fail :needs_buyer(key) }
  }

  edit item = @item(key.assembly)
  if item.source is :bought { fail :bought_with_lines(key.assembly) }
  item.put(key.line, key.buyer, from, entry.content)
}

fn Draft.erase(edit self, key: EntryKey) -> Content fails Problem {
  claim if succeeds {
    result == (old self).entry(key) and @differs_only_at(old self, key) and @entry(key) is none
  }

  from = read_date(key.from)
  @item(key.assembly).remove(key.line, key.buyer, from) else fail :unknown_entry(key)
}

fn Draft.reschedule(edit self, move: Reschedule) fails Problem {
  claim if succeeds {
    identical(@saved, old @saved)
      and (every id: PartId { @part(id) == (old self).part(id) })
      and every other: EntryKey {
        @entry(other)
          == if other == moved_key(move) {
            (old self).entry(move.key)
          } else if other == move.key {
            none
          } else {
            (old self).entry(other)
          }
      }
  }

  content = @erase(move.key)
  key = EntryKey { ..move.key, from: move.to }
  to = read_date(move.to)

  if @item(key.assembly).lines.get(key.line) is some(line) {
    // Replacing the entry that's there would silently lose a changeover.
    if line.has_step(key.buyer, to) { fail :date_taken(key) }

    // Passing one would silently swap the order of their parts.
    if line.first_between(key.buyer, move.key.from, to) is some(from) {
      fail :entry_in_the_way(EntryKey { ..key, from })
    }
  }

  @put(Entry { key, content })
}
