// Writes the edits that change one part over to another wherever it's used.

import ./changeovers { line_of }
import ./editing { are_made, entry_after, entry_in, part_after }
import ./item { Items }
import ./line { amount_of }
import ./terms {
  Amount, BuyerId, Content, Date, Edit, Entry, EntryKey, PartId, Problem, first_date, is_date,
}

pub data Substitution { old_part: PartId, new_part: PartId, from: Date }

spec fn Substitution.swapped(self, amount: Amount?, date: Int) -> Amount? {
  if date >= @from and amount is some(was) and was.part == @old_part {
    Amount { part: @new_part, quantity: was.quantity }
  } else {
    amount
  }
}

// Whether the new part stands wherever the old one did, from the date on, and nothing else differs.
pub spec fn Substitution.is_done(self, after: Items, before: Items) -> Bool {
  every assembly: PartId, line: Int, buyer: BuyerId, date: Date {
    line_of(after, assembly, line).on(buyer, date)
      == @swapped(line_of(before, assembly, line).on(buyer, date), date)
  }
}

// Returns the edits to these assemblies, which are all that name the old part.
pub fn Substitution.edits(self, items: Items, assemblies: [PartId]) -> List<Edit> {
  proved require every id: PartId {
    assemblies.has(id) == (items.get(id)?.names(@old_part) == true)
  }

  proved require items.has(@new_part) and is_date(@from)
  claim editing.are_faultless(items, result)
  claim every after: Items {
    if are_made(after, items, result) { @is_done(after, items) }
  }

  var edits = List<Edit>()
  for at, assembly in assemblies {
    invariant every change: Edit {
      edits.has(change) == any entry: Entry {
        assemblies[..at].has(entry.key.assembly) and @is_edit_for(change, entry, items)
      }
    }

    edits.append(@edits_to(items, assembly))
  }

  prove every entry: Entry, change: Edit {
    if @is_edit_for(change, entry, items) { assemblies.has(entry.key.assembly) }
  }

  proof edits_are_replacements(self, items, edits)
  proof replacements_are_faultless(self, items, edits)
  prove every after: Items {
    if are_made(after, items, edits) { @is_done(after, items) }
  } by {
    replacements_do_it(self, after, items, edits)
  }

  edits
}

// An entry that begins before the date gets a changeover, unless it's over by then. A later one is
// replaced, or the old part would come back.
fn Substitution.edits_to(self, items: Items, assembly: PartId) -> List<Edit> {
  proved require items.has(assembly)
  claim every change: Edit {
    result.has(change) == any entry: Entry {
      entry.key.assembly == assembly and @is_edit_for(change, entry, items)
    }
  }

  item = items[assembly]
  entries = item.entries(assembly)
  var edits = List<Edit>()
  for at, entry in entries {
    invariant every change: Edit {
      edits.has(change) == any done in entries[..at] { @is_edit_for(change, done, items) }
    }

    :component(amount) = entry.content else continue
    if amount.part != @old_part { continue }
    if item.lines[entry.key.line].is_over_by(entry.key.buyer, entry.key.from, @from) { continue }

    key = EntryKey { ..entry.key, from: max(entry.key.from, @from) }
    edits.push(:put(Entry { key, content: :component(Amount { ..amount, part: @new_part }) }))
  }

  edits
}

spec fn Substitution.is_edit_for(self, change: Edit, entry: Entry, items: Items) -> Bool {
  opaque

  key = entry.key
  entry_in(items.get(key.assembly), key) == entry.content
    and entry.content is :component(amount)
    and amount.part == @old_part
    and line_of(items, key.assembly, key.line).has_no_entry(key.buyer, key.from, @from)
    and change == :put(Entry {
      key: EntryKey { ..key, from: max(key.from, @from) },
      content: :component(Amount { ..amount, part: @new_part }),
    })
}

// What has to be put at a key, if anything does.
spec fn Substitution.replacement(self, items: Items, key: EntryKey) -> Content? {
  line = line_of(items, key.assembly, key.line)
  if (key.from == @from or (key.from > @from and line.entry(key.buyer, key.from) is not none))
      and line.latest(key.buyer, key.from) is :component(amount)
      and amount.part == @old_part {
    :component(Amount { ..amount, part: @new_part })
  } else {
    none
  }
}

spec fn Substitution.are_replacements(self, items: Items, edits: [Edit]) -> Bool {
  (every change in edits {
    change is :put(entry) and @replacement(items, entry.key) == entry.content
  })
    and every key: EntryKey {
      if @replacement(items, key) is some(content) { edits.has(:put(Entry { key, content })) }
    }
}

proof fn edits_are_replacements(swap: Substitution, items: Items, edits: [Edit]) {
  require every change: Edit {
    edits.has(change) == any entry: Entry { swap.is_edit_for(change, entry, items) }
  }

  claim swap.are_replacements(items, edits)

  prove every change: Edit, entry: Entry {
    if swap.is_edit_for(change, entry, items) {
      change is :put(made) and swap.replacement(items, made.key) == made.content
    }
  } by {
    key = entry.key
    line.latest_carries_on(
      line_of(items, key.assembly, key.line),
      key.buyer,
      key.from,
      max(key.from, swap.from),
    )
  }

  prove every key: EntryKey {
    if swap.replacement(items, key) is some(content) { edits.has(:put(Entry { key, content })) }
  } by {
    was = line_of(items, key.assembly, key.line)
    from = was.start_of_latest(key.buyer, key.from)
    entry = Entry { key: EntryKey { ..key, from }, content: was.latest(key.buyer, key.from) }
    if swap.replacement(items, key) is some(made) {
      prove swap.is_edit_for(:put(Entry { key, content: made }), entry, items)
    }
  }
}

proof fn replacements_are_faultless(swap: Substitution, items: Items, edits: [Edit]) {
  require swap.are_replacements(items, edits) and items.has(swap.new_part) and is_date(swap.from)
  claim editing.are_faultless(items, edits)

  prove every at, change in edits {
    every problem: Problem { not editing.is_fault(problem, items, edits[..at], change) }
  } by {
    if change is :put(entry) {
      key = entry.key
      was = line_of(items, key.assembly, key.line)
      prove was.entry(key.buyer, was.start_of_latest(key.buyer, key.from))
        == was.latest(key.buyer, key.from)
      puts_keep_parts(items, edits[..at], key.assembly)
      puts_keep_parts(items, edits[..at], swap.new_part)
    }
  }
}

proof fn puts_keep_parts(items: Items, edits: [Edit], id: PartId) {
  require every change in edits { change is :put(_) }
  claim part_after(items, edits, id) == items.get(id)?.part(id)
  decreases edits.size

  if edits.size > 0 { puts_keep_parts(items, edits[..edits.size - 1], id) }
}

proof fn replacements_do_it(swap: Substitution, after: Items, before: Items, edits: [Edit]) {
  require swap.are_replacements(before, edits) and are_made(after, before, edits)
  claim swap.is_done(after, before)

  prove every assembly: PartId, line: Int, buyer: BuyerId, date: Date {
    line_of(after, assembly, line).on(buyer, date)
      == swap.swapped(line_of(before, assembly, line).on(buyer, date), date)
  } by {
    latest_is_swapped(swap, after, before, edits, EntryKey { assembly, line, buyer, from: date })
    latest_is_swapped(swap, after, before, edits, EntryKey {
      assembly,
      line,
      buyer: none,
      from: date,
    })
  }
}

proof fn latest_is_swapped(
  swap: Substitution,
  after: Items,
  before: Items,
  edits: [Edit],
  key: EntryKey,
) {
  spec now = line_of(after, key.assembly, key.line).latest(key.buyer, key.from)
  spec was = line_of(before, key.assembly, key.line).latest(key.buyer, key.from)

  require swap.are_replacements(before, edits) and are_made(after, before, edits)

  claim (now is :standard) == (was is :standard)
    and amount_of(now) == swap.swapped(amount_of(was), key.from)

  decreases key.from

  if key.from >= first_date {
    replacements_are_put(swap, before, edits, key)
    latest_is_swapped(swap, after, before, edits, EntryKey { ..key, from: key.from - 1 })
  }
}

proof fn replacements_are_put(swap: Substitution, items: Items, edits: [Edit], key: EntryKey) {
  require every change in edits {
    change is :put(entry) and swap.replacement(items, entry.key) == entry.content
  }

  claim entry_after(items, edits, key)
    == if edits.any(change => change is :put(entry) and entry.key == key) {
      swap.replacement(items, key)
    } else {
      entry_in(items.get(key.assembly), key)
    }

  decreases edits.size

  if edits.size > 0 {
    replacements_are_put(swap, items, edits[..edits.size - 1], key)
  }
}
