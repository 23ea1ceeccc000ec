// A part together with its lines.

import ./line { Line }
import ./terms { BuyerId, Date, Entry, EntryKey, PartId, Source }

pub data Item { source: Source, is_product: Bool, lines: Map<Int, Line> }

pub type Items = Map<PartId, Item>

// Whether a part goes directly into this one, for a buyer on a date.
pub spec fn Item.holds(self, part: PartId, buyer: BuyerId, date: Date) -> Bool {
  opaque

  any _, line in @lines { line.holds(part, buyer, date) }
}

// Returns the entries by line, then by buyer with the standard design first, and then by date.
pub fn Item.entries(self, assembly: PartId) -> List<Entry> {
  var entries = List<Entry>()
  for number in @lines.keys().sorted() {
    line = @lines[number]
    for step in line.standard.steps {
      key = EntryKey { assembly, line: number, buyer: none, from: step.from }
      entries.push(Entry { key, content: step.content })
    }

    for buyer in line.variations.keys().sorted() {
      for step in line.variations[buyer].steps {
        key = EntryKey { assembly, line: number, buyer, from: step.from }
        entries.push(Entry { key, content: step.content })
      }
    }
  }

  entries
}
