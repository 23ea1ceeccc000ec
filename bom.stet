// A nested bill of materials with buyer variations and dated changeovers, for a C program to call.

import ./core/draft
import ./core/item { Items }
import ./core/terms { Edit, Entry, Part, PartId, Problem }

// Every part, and what each assembly is made of for each buyer and date.
pub type Bom { items: Items }

export fn Bom.new() -> Bom { Bom { items: Map() } }

// Makes the edits in order, or none of them if any is refused. A part has to be defined before an
// entry names it.
export fn Bom.apply(edit self, edits: [Edit]) fails Problem {
  claim if fails { identical(self, old self) }

  changed = draft.changed_items(@items, edits)
  for id, item in changed { @items[id] = item }
}

// Returns every part, in order of their numbers.
export fn Bom.parts(self) -> List<Part> {
  @items
    .map((id, item) => Part { id, source: item.source, is_product: item.is_product })
    .sorted_by(part => part.id)
}

// Returns an assembly's entries by line, then by buyer with the standard design first, and then by
// date. These and `parts` are all that the caller has to store.
export fn Bom.entries(self, assembly: PartId) -> List<Entry> fails Problem {
  item = @items.get(assembly) else fail :unknown_part(assembly)
  item.entries(assembly)
}
