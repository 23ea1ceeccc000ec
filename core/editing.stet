// What a list of edits should do, in terms of parts and entries alone. Only claims use this.

import ./item { Item, Items }
import ./terms {
  Content, Edit, Entry, EntryKey, Part, PartId, Problem, Reschedule, is_between, is_date,
  is_too_early,
}

pub spec fn entry_in(item: Item?, key: EntryKey) -> Content? {
  item?.entry(key.line, key.buyer, key.from)
}

pub spec fn moved_key(move: Reschedule) -> EntryKey { EntryKey { ..move.key, from: move.to } }

// A part is as it was last defined.
pub spec fn part_after(items: Items, edits: [Edit], id: PartId) -> Part? {
  last = edits.last() else return items.get(id)?.part(id)
  if last is :define(part) and part.id == id { return part }
  part_after(items, edits[..edits.size - 1], id)
}

// An entry is as the last edit that names its key left it.
pub spec fn entry_after(items: Items, edits: [Edit], key: EntryKey) -> Content? {
  last = edits.last() else return entry_in(items.get(key.assembly), key)
  earlier = edits[..edits.size - 1]
  match last {
    :put(entry) if entry.key == key => entry.content
    :erase(erased) if erased == key => none
    :reschedule(move) if moved_key(move) == key => entry_after(items, earlier, move.key)
    :reschedule(move) if move.key == key => none
    else => entry_after(items, earlier, key)
  }
}

// Whether the edits have been made, and every other part and entry is as it was.
pub spec fn are_made(after: Items, before: Items, edits: [Edit]) -> Bool {
  (every id: PartId { after.get(id)?.part(id) == part_after(before, edits, id) })
    and every key: EntryKey {
      entry_in(after.get(key.assembly), key) == entry_after(before, edits, key)
    }
}

// Whether this is a true reason to refuse an edit that follows the `earlier` ones.
pub spec fn is_fault(problem: Problem, items: Items, earlier: [Edit], change: Edit) -> Bool {
  match change {
    :define(part) => problem == :bought_with_lines(part.id)
      and part.source is :bought
      and any key: EntryKey {
        key.assembly == part.id and entry_after(items, earlier, key) is not none
      }
    :put(entry) => is_fault_of_entry(problem, items, earlier, entry)
    :erase(key) => is_fault_of_key(problem, items, earlier, key)
    :reschedule(move) => is_fault_of_key(problem, items, earlier, move.key) or match problem {
      :bad_date(number) => number == move.to and not is_date(number)
      :date_taken(key) =>
        key == moved_key(move) and key != move.key and entry_after(items, earlier, key) is not none
      // This is a reason only if the move has no other fault.
      :entry_in_the_way(key) => is_first_in_the_way(key, items, earlier, move)
        and is_date(move.key.from)
        and is_date(move.to)
        and entry_after(items, earlier, move.key) is not none
        and entry_after(items, earlier, moved_key(move)) is none
      else => false
    }
  }
}

// Whether the move would pass this entry of its own line and buyer, before it passed any other.
spec fn is_first_in_the_way(
  key: EntryKey,
  items: Items,
  earlier: [Edit],
  move: Reschedule,
) -> Bool {
  key == EntryKey { ..move.key, from: key.from }
    and entry_after(items, earlier, key) is not none
    and is_between(key.from, move.key.from, move.to)
    and every from: Int {
      if is_between(from, move.key.from, key.from) {
        entry_after(items, earlier, EntryKey { ..key, from }) is none
      }
    }
}

spec fn is_fault_of_entry(problem: Problem, items: Items, earlier: [Edit], entry: Entry) -> Bool {
  match problem {
    :bad_date(number) => number == entry.key.from and not is_date(number)
    :unknown_part(id) => part_after(items, earlier, id) is none
      and (id == entry.key.assembly or (entry.content is :component(amount) and amount.part == id))
    :bad_quantity(amount) => entry.content == :component(amount) and amount.quantity < 1
    :needs_buyer(key) => key == entry.key and key.buyer is none and entry.content is :standard
    :bought_with_lines(id) =>
      id == entry.key.assembly and part_after(items, earlier, id)?.source == :bought
    else => false
  }
}

spec fn is_fault_of_key(problem: Problem, items: Items, earlier: [Edit], key: EntryKey) -> Bool {
  match problem {
    :bad_date(number) => number == key.from and not is_date(number)
    :unknown_part(id) => id == key.assembly and part_after(items, earlier, id) is none
    :unknown_entry(unknown) => unknown == key and entry_after(items, earlier, key) is none
    else => false
  }
}

pub spec fn have_fault(problem: Problem, items: Items, edits: [Edit]) -> Bool {
  any at, change in edits { is_fault(problem, items, edits[..at], change) }
}

pub spec fn are_faultless(items: Items, edits: [Edit]) -> Bool {
  every at, change in edits {
    every problem: Problem { not is_fault(problem, items, edits[..at], change) }
  }
}

spec fn has_date(change: Edit, date: Int) -> Bool {
  match change {
    :define(_) => false
    :put(entry) => date == entry.key.from
    :erase(key) => date == key.from
    :reschedule(move) => date == move.key.from or date == move.to
  }
}

pub spec fn have_early_date(edits: [Edit]) -> Bool {
  any change in edits {
    any date: Int { has_date(change, date) and is_too_early(date) }
  }
}

pub proof fn early_date_is_a_fault(items: Items, edits: [Edit]) {
  claim if have_early_date(edits) { not are_faultless(items, edits) }

  prove every at, change in edits {
    every date: Int {
      if has_date(change, date) and is_too_early(date) {
        is_fault(:bad_date(date), items, edits[..at], change)
      }
    }
  }
}
