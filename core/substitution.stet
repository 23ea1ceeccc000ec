// Writes the edits that change one part over to another wherever it's used.

part proofs/substitution

import ./changeovers { line_of }
import ./editing { are_made, entry_after, entry_in, part_after }
import ./item { Items }
import ./line { amount_of }
import ./terms {
  Amount, BuyerId, Content, Date, Edit, Entry, EntryKey, PartId, Problem, first_date, is_date,
}

pub data Substitution { old_part: PartId, new_part: PartId, from: Date }

spec fn Substitution.swapped(self, amount: Amount?, date: Int) -> Amount? {
  if date >= @from and amount is some(was) and was.part == @old_part {
    Amount { part: @new_part, quantity: was.quantity }
  } else {
    amount
  }
}

// Whether the new part stands wherever the old one did, from the date on, and nothing else differs.
pub spec fn Substitution.is_done(self, after: Items, before: Items) -> Bool {
  every assembly: PartId, line: Int, buyer: BuyerId, date: Date {
    line_of(after, assembly, line).on(buyer, date)
      == @swapped(line_of(before, assembly, line).on(buyer, date), date)
  }
}

// Whether the edit puts an entry on a line that already has one for the same buyer, or for none.
pub spec fn is_to_existing_design(change: Edit, items: Items) -> Bool {
  change is :put(entry) and any key: EntryKey {
    entry.key == EntryKey { ..key, from: entry.key.from }
      and entry_in(items.get(key.assembly), key) is not none
  }
}

// Returns the edits to these assemblies, which are all that name the old part.
pub fn Substitution.edits(self, items: Items, assemblies: [PartId]) -> List<Edit> {
  proved require every id: PartId {
    assemblies.has(id) == (items.get(id)?.names(@old_part) == true)
  }

  proved require items.has(@new_part) and is_date(@from)
  claim editing.are_faultless(items, result)
  claim every change in result { is_to_existing_design(change, items) }
  claim every after: Items {
    if are_made(after, items, result) { @is_done(after, items) }
  }

  var edits = List<Edit>()
  for at, assembly in assemblies {
    invariant every change: Edit {
      edits.has(change) == any entry: Entry {
        assemblies[..at].has(entry.key.assembly) and @is_edit_for(change, entry, items)
      }
    }

    edits.append(@edits_to(items, assembly))
  }

  prove every entry: Entry, change: Edit {
    if @is_edit_for(change, entry, items) { assemblies.has(entry.key.assembly) }
  }

  proof edits_are_replacements(self, items, edits)
  proof replacements_are_faultless(self, items, edits)
  prove every after: Items {
    if are_made(after, items, edits) { @is_done(after, items) }
  } by {
    replacements_do_it(self, after, items, edits)
  }

  edits
}

// An entry that begins before the date gets a changeover, unless it's over by then. A later one is
// replaced, or the old part would come back.
fn Substitution.edits_to(self, items: Items, assembly: PartId) -> List<Edit> {
  proved require items.has(assembly)
  claim every change: Edit {
    result.has(change) == any entry: Entry {
      entry.key.assembly == assembly and @is_edit_for(change, entry, items)
    }
  }

  item = items[assembly]
  entries = item.entries(assembly)
  var edits = List<Edit>()
  for at, entry in entries {
    invariant every change: Edit {
      edits.has(change) == any done in entries[..at] { @is_edit_for(change, done, items) }
    }

    :component(amount) = entry.content else continue
    if amount.part != @old_part { continue }
    if item.lines[entry.key.line].is_over_by(entry.key.buyer, entry.key.from, @from) { continue }

    key = EntryKey { ..entry.key, from: max(entry.key.from, @from) }
    edits.push(:put(Entry { key, content: :component(Amount { ..amount, part: @new_part }) }))
  }

  edits
}

spec fn Substitution.is_edit_for(self, change: Edit, entry: Entry, items: Items) -> Bool {
  opaque

  key = entry.key
  entry_in(items.get(key.assembly), key) == entry.content
    and entry.content is :component(amount)
    and amount.part == @old_part
    and line_of(items, key.assembly, key.line).has_no_entry(key.buyer, key.from, @from)
    and change == :put(Entry {
      key: EntryKey { ..key, from: max(key.from, @from) },
      content: :component(Amount { ..amount, part: @new_part }),
    })
}
