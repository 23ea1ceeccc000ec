// The lemmas behind the claims in substitution.stet.

part of substitution

// What has to be put at a key, if anything does.
spec fn Substitution.replacement(self, items: Items, key: EntryKey) -> Content? {
  line = line_of(items, key.assembly, key.line)
  if (key.from == @from or (key.from > @from and line.entry(key.buyer, key.from) is not none))
      and line.latest(key.buyer, key.from) is :component(amount)
      and amount.part == @old_part {
    :component(Amount { ..amount, part: @new_part })
  } else {
    none
  }
}

spec fn Substitution.are_replacements(self, items: Items, edits: [Edit]) -> Bool {
  (every change in edits {
    change is :put(entry) and @replacement(items, entry.key) == entry.content
  })
    and every key: EntryKey {
      if @replacement(items, key) is some(content) { edits.has(:put(Entry { key, content })) }
    }
}

proof fn edits_are_replacements(swap: Substitution, items: Items, edits: [Edit]) {
  require every change: Edit {
    edits.has(change) == any entry: Entry { swap.is_edit_for(change, entry, items) }
  }

  claim swap.are_replacements(items, edits)

  prove every change: Edit, entry: Entry {
    if swap.is_edit_for(change, entry, items) {
      change is :put(made) and swap.replacement(items, made.key) == made.content
    }
  } by {
    key = entry.key
    line.latest_carries_on(
      line_of(items, key.assembly, key.line),
      key.buyer,
      key.from,
      max(key.from, swap.from),
    )
  }

  prove every key: EntryKey {
    if swap.replacement(items, key) is some(content) { edits.has(:put(Entry { key, content })) }
  } by {
    was = line_of(items, key.assembly, key.line)
    from = was.start_of_latest(key.buyer, key.from)
    entry = Entry { key: EntryKey { ..key, from }, content: was.latest(key.buyer, key.from) }
    if swap.replacement(items, key) is some(made) {
      prove swap.is_edit_for(:put(Entry { key, content: made }), entry, items)
    }
  }
}

proof fn replacements_are_faultless(swap: Substitution, items: Items, edits: [Edit]) {
  require swap.are_replacements(items, edits) and items.has(swap.new_part) and is_date(swap.from)
  claim editing.are_faultless(items, edits)

  prove every at, change in edits {
    every problem: Problem { not editing.is_fault(problem, items, edits[..at], change) }
  } by {
    if change is :put(entry) {
      key = entry.key
      was = line_of(items, key.assembly, key.line)
      prove was.entry(key.buyer, was.start_of_latest(key.buyer, key.from))
        == was.latest(key.buyer, key.from)
      puts_keep_parts(items, edits[..at], key.assembly)
      puts_keep_parts(items, edits[..at], swap.new_part)
    }
  }
}

proof fn puts_keep_parts(items: Items, edits: [Edit], id: PartId) {
  require every change in edits { change is :put(_) }
  claim part_after(items, edits, id) == items.get(id)?.part(id)
  decreases edits.size

  if edits.size > 0 { puts_keep_parts(items, edits[..edits.size - 1], id) }
}

proof fn replacements_do_it(swap: Substitution, after: Items, before: Items, edits: [Edit]) {
  require swap.are_replacements(before, edits) and are_made(after, before, edits)
  claim swap.is_done(after, before)

  prove every assembly: PartId, line: Int, buyer: BuyerId, date: Date {
    line_of(after, assembly, line).on(buyer, date)
      == swap.swapped(line_of(before, assembly, line).on(buyer, date), date)
  } by {
    latest_is_swapped(swap, after, before, edits, EntryKey { assembly, line, buyer, from: date })
    latest_is_swapped(swap, after, before, edits, EntryKey {
      assembly,
      line,
      buyer: none,
      from: date,
    })
  }
}

proof fn latest_is_swapped(
  swap: Substitution,
  after: Items,
  before: Items,
  edits: [Edit],
  key: EntryKey,
) {
  spec now = line_of(after, key.assembly, key.line).latest(key.buyer, key.from)
  spec was = line_of(before, key.assembly, key.line).latest(key.buyer, key.from)

  require swap.are_replacements(before, edits) and are_made(after, before, edits)

  claim (now is :standard) == (was is :standard)
    and amount_of(now) == swap.swapped(amount_of(was), key.from)

  decreases key.from

  if key.from >= first_date {
    replacements_are_put(swap, before, edits, key)
    latest_is_swapped(swap, after, before, edits, EntryKey { ..key, from: key.from - 1 })
  }
}

proof fn replacements_are_put(swap: Substitution, items: Items, edits: [Edit], key: EntryKey) {
  require every change in edits {
    change is :put(entry) and swap.replacement(items, entry.key) == entry.content
  }

  claim entry_after(items, edits, key)
    == if edits.any(change => change is :put(entry) and entry.key == key) {
      swap.replacement(items, key)
    } else {
      entry_in(items.get(key.assembly), key)
    }

  decreases edits.size

  if edits.size > 0 {
    replacements_are_put(swap, items, edits[..edits.size - 1], key)
  }
}
