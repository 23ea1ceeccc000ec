// Finds every buyer and date for which a part matches what it is in one design.

import ./coverage { Coverage }
import ./draft { Draft }
import ./levels { Design }
import ./terms { Lot, PartId }
import ./versions { Versions }

// The buyers and dates for which each part matches. A part that isn't made always does, and has no
// entry.
pub type Matches = Map<PartId, Coverage>

// The versions of a draft's assemblies, as far as they've been needed. Searches share them, since
// many designs have the same assemblies.
pub type Known = Map<PartId, Versions>

// Returns whether the lot's part matches for its mark's buyer and date, if it has a mark.
pub fn has_mark(found: Matches, lot: Lot) -> Bool {
  mark = lot.mark else return true
  coverage = found.get(lot.part) else return true
  coverage.includes(mark.buyer, mark.date)
}

// Compares these parts, and all that's in them, in one design and in all of the draft's.
pub fn find(design: Design, draft: Draft, parts: [PartId], edit known: Known) -> Matches {
  proved require design.is_sound() and every id in parts { design.items.has(id) }

  var found = Matches()
  for id in levels.components_first(design, parts) {
    item = draft.get(id) else continue
    if item.source is :bought { continue }
    if not known.has(id) { known[id] = versions.of_item(item) }
    recipe = versions.recipe_of(design.items[id], design.buyer, design.date)
    var same = known[id].get(recipe) else Coverage.empty()
    for (part, _) in recipe {
      if found.get(part) is some(below) { same = same.intersection(below) }
    }

    found[id] = same
  }

  found
}
