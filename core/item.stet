// A part together with its lines.

import ./amounts
import ./line { Line }
import ./terms { Amount, BuyerId, Date, Entry, EntryKey, PartId, Source }

pub data Item { source: Source, is_product: Bool, lines: Map<Int, Line> }

pub type Items = Map<PartId, Item>

// Whether a part goes directly into this one, for a buyer on a date.
pub spec fn Item.holds(self, part: PartId, buyer: BuyerId, date: Date) -> Bool {
  opaque

  any _, line in @lines { line.holds(part, buyer, date) }
}

// How much of a part goes directly into one unit, over all of the lines.
pub spec fn Item.quantity_of(self, part: PartId, buyer: BuyerId, date: Date) -> Int {
  opaque

  @lines.entry_list().sum(entry => entry.value.quantity_of(part, buyer, date))
}

// Returns what goes into one unit. A part that's on several lines is listed for each.
pub fn Item.components(self, buyer: BuyerId, date: Date) -> List<Amount> {
  claim every part: PartId {
    amounts.total(result, part) == @quantity_of(part, buyer, date)
  }

  var components = List<Amount>()
  for at in 0..@lines.size {
    invariant every part: PartId {
      amounts.total(components, part)
        == @lines.entry_list()[..at].sum(entry => entry.value.quantity_of(part, buyer, date))
    }

    if @lines.value_at(at).on(buyer, date) is some(amount) { components.push(amount) }
  }

  components
}

// Returns every part that an entry names, whatever its buyer and date.
pub fn Item.named_parts(self) -> List<PartId> {
  claim every part: PartId, buyer: BuyerId, date: Date {
    if @holds(part, buyer, date) { result.has(part) }
  }

  var parts = List<PartId>()
  for _, line in @lines {
    invariant every number, done in @lines {
      every part: PartId, buyer: BuyerId, date: Date {
        if done.holds(part, buyer, date) and not _rest.has(number) { parts.has(part) }
      }
    }

    parts.append(line.named_parts())
  }

  parts
}

// Returns the entries by line, then by buyer with the standard design first, and then by date.
pub fn Item.entries(self, assembly: PartId) -> List<Entry> {
  var entries = List<Entry>()
  for number in @lines.keys().sorted() {
    line = @lines[number]
    for step in line.standard.steps {
      key = EntryKey { assembly, line: number, buyer: none, from: step.from }
      entries.push(Entry { key, content: step.content })
    }

    for buyer in line.variations.keys().sorted() {
      for step in line.variations[buyer].steps {
        key = EntryKey { assembly, line: number, buyer, from: step.from }
        entries.push(Entry { key, content: step.content })
      }
    }
  }

  entries
}
