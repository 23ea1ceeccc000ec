// Finds every buyer and date for which a part matches what it is in one design.

part proofs/matching

import ./coverage { Coverage }
import ./draft { Draft }
import ./item { Item, Items }
import ./levels { Design }
import ./terms { BuyerId, Date, Lot, PartId }
import ./versions { Versions }

// A number of levels, which may be of any size.
spec data Depth { count: Int }

// A part that the draft doesn't make always matches. One that it makes has to hold the same total
// of each component in the design as it does for the buyer and date, and each has to match in turn.
spec fn matches_down_to(
  count: Int,
  id: PartId,
  design: Design,
  draft: Draft,
  buyer: BuyerId?,
  date: Date,
) -> Bool {
  decreases count

  count <= 0
    or if draft.get(id) is some(item) and item.source is :made {
      design.items.get(id) is some(built)
        and built.has_same_totals(design.buyer, design.date, item, buyer, date)
        and every part: PartId {
          if design.holds(id, part) { matches_down_to(count - 1, part, design, draft, buyer, date) }
        }
    }
}

pub spec fn matches(id: PartId, design: Design, draft: Draft, buyer: BuyerId?, date: Date) -> Bool {
  opaque

  every depth: Depth { matches_down_to(depth.count, id, design, draft, buyer, date) }
}

// Whether a lot suits a buyer and date of the draft. What it holds is read from the saved items.
pub spec fn suits(lot: Lot, draft: Draft, buyer: BuyerId?, date: Date) -> Bool {
  opaque

  mark = lot.mark else return true
  built_on = Date.of(mark.date) else return false
  matches(
    lot.part,
    Design { items: draft.saved, buyer: mark.buyer, date: built_on },
    draft,
    buyer,
    date,
  )
}

// The buyers and dates for which each part matches. A part that isn't made always does, and has no
// entry.
pub type Matches = Map<PartId, Coverage>

pub spec fn allows(found: Matches, id: PartId, buyer: BuyerId?, date: Date) -> Bool {
  if found.get(id) is some(coverage) { coverage.has(buyer, date) }
}

pub spec fn is_found(found: Matches, id: PartId, design: Design, draft: Draft) -> Bool {
  every buyer: BuyerId?, date: Date {
    allows(found, id, buyer, date) == matches(id, design, draft, buyer, date)
  }
}

// The versions of a draft's assemblies, as far as they've been needed. Searches share them, since
// many designs have the same assemblies.
pub type Known = Map<PartId, Versions>

pub spec fn is_known(known: Known, draft: Draft) -> Bool {
  every id, all in known { draft.get(id) is some(item) and all.are_of(item) }
}

// Returns whether the lot's part matches for its mark's buyer and date, if it has a mark.
pub fn has_mark(found: Matches, lot: Lot) -> Bool {
  proved require if lot.mark is some(mark) { terms.is_date(mark.date) }
  claim result == if lot.mark is some(mark) { allows(found, lot.part, mark.buyer, mark.date) }

  mark = lot.mark else return true
  coverage = found.get(lot.part) else return true
  coverage.includes(mark.buyer, mark.date)
}

// Compares these parts, and all that's in them, in one design and in all of the draft's.
pub fn find(design: Design, draft: Draft, parts: [PartId], edit known: Known) -> Matches {
  proved require design.is_sound() and every id in parts { design.items.has(id) }
  proved require is_known(known, draft)
  claim is_known(known, draft)
  claim every id in parts { is_found(result, id, design, draft) }
  claim every id, _ in result { design.items.has(id) }

  var found = Matches()
  order = levels.components_first(design, parts)
  for at, next in order {
    invariant is_known(known, draft)
    invariant every id, _ in found { order[..at].has(id) }
    invariant every id in order[..at] { is_found(found, id, design, draft) }

    proof matches_by_components(next, design, draft)
    item = draft.get(next) else continue
    if item.source is :bought { continue }
    if not known.has(next) { known[next] = Versions.of(item) }
    prove every part: PartId {
      if design.holds(next, part) { is_found(found, part, design, draft) }
    }

    found[next] = matching_assembly(next, design, item, edit known[next], found)
  }

  found
}

// Returns the buyers and dates for which an item has the design's totals, and its components match.
fn matching_assembly(
  id: PartId,
  design: Design,
  item: Item,
  edit all: Versions,
  found: Matches,
) -> Coverage {
  proved require design.items.has(id) and all.are_of(item)
  claim all.are_of(item)
  claim every buyer: BuyerId?, date: Date {
    result.has(buyer, date)
      == (design.items[id].has_same_totals(design.buyer, design.date, item, buyer, date)
        and every part: PartId {
          if design.holds(id, part) { allows(found, part, buyer, date) }
        })
  }

  components = design.items[id].components(design.buyer, design.date)
  var same = all.holding(item, components)
  for at, amount in components {
    invariant every buyer: BuyerId?, date: Date {
      same.has(buyer, date)
        == (design.items[id].has_same_totals(design.buyer, design.date, item, buyer, date)
          and every done in components[..at] { allows(found, done.part, buyer, date) })
    }

    if found.get(amount.part) is some(below) { same = same.intersection(below) }
  }

  same
}
