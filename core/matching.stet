// Finds every buyer and date for which a part matches what it is in one design.

part proofs/matching

import ./coverage { Coverage }
import ./draft { Draft }
import ./hollows { is_hollow }
import ./item { Item, Items }
import ./levels { Design }
import ./recipe_index { RecipeIndex }
import ./terms { BuyerId, Date, Lot, PartId }

// A number of levels, which may be of any size.
spec data Depth { count: Int }

// A part that the draft doesn't make always matches. One that it makes has to hold the same total
// of each component in the design as it does for the buyer and date, and each has to match in turn.
spec fn matches_down_to(
  count: Int,
  id: PartId,
  design: Design,
  draft: Draft,
  buyer: BuyerId?,
  date: Date,
) -> Bool {
  decreases count

  count <= 0
    or if draft.get(id) is some(item) and item.source is :made {
      design.items.get(id) is some(built)
        and built.has_same_totals(design.buyer, design.date, item, buyer, date)
        and every part: PartId {
          if design.holds(id, part) { matches_down_to(count - 1, part, design, draft, buyer, date) }
        }
    }
}

pub spec fn matches(id: PartId, design: Design, draft: Draft, buyer: BuyerId?, date: Date) -> Bool {
  opaque

  every depth: Depth { matches_down_to(depth.count, id, design, draft, buyer, date) }
}

// Whether a lot suits a buyer and date of the draft. What it holds is read from the saved items.
pub spec fn suits(lot: Lot, draft: Draft, buyer: BuyerId?, date: Date) -> Bool {
  opaque

  mark = lot.mark else return true
  built_on = Date.of(mark.date) else return false
  matches(
    lot.part,
    Design { items: draft.saved, buyer: mark.buyer, date: built_on },
    draft,
    buyer,
    date,
  )
}

// A part matches for the buyers and dates that are in its own set, and in the own set of each of
// the `shared` parts within it. Those are large, and many assemblies may hold the same part.
pub type Match {
  own: Coverage,
  shared: Set<PartId>,
  // Whether the part is, or holds, an assembly that has no components in the design.
  is_hollow: Bool,
}

// A part that isn't made always matches, and has no entry.
pub type Matches = Map<PartId, Match>

spec fn Match.has(self, found: Matches, buyer: BuyerId?, date: Date) -> Bool {
  opaque

  @own.has(buyer, date)
    and every id in @shared { found.get(id) is some(below) and below.own.has(buyer, date) }
}

pub spec fn allows(found: Matches, id: PartId, buyer: BuyerId?, date: Date) -> Bool {
  if found.get(id) is some(same) { same.has(found, buyer, date) }
}

pub spec fn is_closed(found: Matches) -> Bool {
  every _, same in found {
    every id in same.shared { found.has(id) }
  }
}

pub spec fn is_found(found: Matches, id: PartId, design: Design, draft: Draft) -> Bool {
  every buyer: BuyerId?, date: Date {
    allows(found, id, buyer, date) == matches(id, design, draft, buyer, date)
  }
}

pub fn has_empty_assembly(found: Matches, id: PartId) -> Bool { found.get(id)?.is_hollow == true }

// A part that matches holds the same in the draft as in the design, empty assemblies included.
pub spec fn tells_if_hollow(found: Matches, id: PartId, design: Design, draft: Draft) -> Bool {
  if matches(id, design, draft, design.buyer, design.date) {
    has_empty_assembly(found, id) == is_hollow(draft, id, design.buyer, design.date)
  }
}

// An index of each of a draft's assemblies that has been compared so far. Searches share them,
// since many designs have the same assemblies.
pub type Indexes = Map<PartId, RecipeIndex>

pub spec fn are_indexes_of(indexes: Indexes, draft: Draft) -> Bool {
  every id, index in indexes { draft.get(id) is some(item) and index.is_of(item) }
}

// Returns whether the lot's part matches for its mark's buyer and date, if it has a mark.
pub fn has_mark(found: Matches, lot: Lot) -> Bool {
  proved require is_closed(found) and if lot.mark is some(mark) { terms.is_date(mark.date) }
  claim result == if lot.mark is some(mark) { allows(found, lot.part, mark.buyer, mark.date) }

  mark = lot.mark else return true
  same = found.get(lot.part) else return true
  same.own.includes(mark.buyer, mark.date)
    and same.shared.all(id => found[id].own.includes(mark.buyer, mark.date))
}

// Returns those of the wanted buyers and dates for which a part matches.
pub fn among(found: Matches, part: PartId, wanted: Coverage) -> Coverage {
  proved require is_closed(found)
  claim every buyer: BuyerId?, date: Date {
    result.has(buyer, date) == (wanted.has(buyer, date) and allows(found, part, buyer, date))
  }

  same = found.get(part) else return wanted
  var left = wanted.intersection(same.own)
  for next in same.shared {
    invariant every buyer: BuyerId?, date: Date {
      left.has(buyer, date)
        == (wanted.has(buyer, date)
          and same.own.has(buyer, date)
          and every id in same.shared { _rest.has(id) or found[id].own.has(buyer, date) })
    }

    left = found[next].own.intersection(left)
  }

  left
}

// Compares these parts, and all that's in them, in one design and in all of the draft's.
pub fn find(design: Design, draft: Draft, parts: [PartId], edit indexes: Indexes) -> Matches {
  proved require design.is_sound() and every id in parts { design.items.has(id) }
  proved require are_indexes_of(indexes, draft)
  claim are_indexes_of(indexes, draft)
  claim every id in parts { is_found(result, id, design, draft) }
  claim every id in parts { tells_if_hollow(result, id, design, draft) }
  claim is_closed(result) and every id, _ in result { design.items.has(id) }

  var found = Matches()
  order = levels.components_first(design, parts)
  for at, next in order {
    invariant are_indexes_of(indexes, draft)
    invariant is_closed(found) and every id, _ in found { order[..at].has(id) }
    invariant every id in order[..at] { is_found(found, id, design, draft) }
    invariant every id in order[..at] { tells_if_hollow(found, id, design, draft) }

    proof matches_by_components(next, design, draft)
    proof hollows.is_hollow_by_components(draft, next, design.buyer, design.date)
    item = draft.get(next) else continue
    if item.source is :bought { continue }
    if not indexes.has(next) { indexes[next] = RecipeIndex.of(item) }
    prove every part: PartId {
      if design.holds(next, part) {
        is_found(found, part, design, draft) and tells_if_hollow(found, part, design, draft)
      }
    }

    proof hollow_by_components(found, next, design, draft)
    record(edit found, next, matching_assembly(next, design, item, edit indexes[next], found))
  }

  found
}

fn record(edit found: Matches, next: PartId, take same: Match) {
  proved require is_closed(found)
    and not found.has(next)
    and every id in same.shared { found.has(id) }
  claim is_closed(found) and every id: PartId {
    identical(found.get(id), if id == next { same } else { (old found).get(id) })
  }

  claim every id: PartId, buyer: BuyerId?, date: Date {
    allows(found, id, buyer, date)
      == if id == next {
        same.has(old found, buyer, date)
      } else {
        allows(old found, id, buyer, date)
      }
  }

  found[next] = same
}

spec fn is_built_hollow(found: Matches, id: PartId, design: Design) -> Bool {
  (every part: PartId { not design.holds(id, part) })
    or any part: PartId { design.holds(id, part) and has_empty_assembly(found, part) }
}

// Returns the buyers and dates for which an item has the design's totals, and its components match.
fn matching_assembly(
  id: PartId,
  design: Design,
  item: Item,
  edit index: RecipeIndex,
  found: Matches,
) -> Match {
  proved require design.items.has(id) and index.is_of(item) and is_closed(found)
  claim index.is_of(item) and every part in result.shared { found.has(part) }
  claim result.is_hollow == is_built_hollow(found, id, design)
  claim every buyer: BuyerId?, date: Date {
    result.has(found, buyer, date)
      == (design.items[id].has_same_totals(design.buyer, design.date, item, buyer, date)
        and every part: PartId {
          if design.holds(id, part) { allows(found, part, buyer, date) }
        })
  }

  components = design.items[id].components(design.buyer, design.date)
  prove components.is_empty() or design.holds(id, components[0].part)
  var same = Match {
    own: index.holding(item, components),
    shared: Set(),
    is_hollow: components.is_empty(),
  }

  for at, amount in components {
    invariant same.is_hollow
      == (components.is_empty()
        or any done in components[..at] { has_empty_assembly(found, done.part) })
    invariant every buyer: BuyerId?, date: Date {
      same.has(found, buyer, date)
        == (design.items[id].has_same_totals(design.buyer, design.date, item, buyer, date)
          and every done in components[..at] { allows(found, done.part, buyer, date) })
    }

    same.add_component(amount.part, found)
  }

  same
}

// A set of up to this size is cheaper to copy than to share. Only speed depends on it.
const small_size = 64

// Keeps just the buyers and dates for which a component matches.
fn Match.add_component(edit self, component: PartId, found: Matches) {
  proved require is_closed(found) and every id in @shared { found.has(id) }
  claim every id in @shared { found.has(id) }
  claim @is_hollow == (old @is_hollow or has_empty_assembly(found, component))
  claim every buyer: BuyerId?, date: Date {
    @has(found, buyer, date)
      == ((old self).has(found, buyer, date) and allows(found, component, buyer, date))
  }

  below = found.get(component) else return
  if below.is_hollow { @is_hollow = true }
  @shared.add_all(below.shared)

  // The assemblies above will copy `shared`, so it mustn't outgrow the sets that it stands for.
  if below.own.size() > max(small_size, @shared.size) {
    @shared.add(component)
  } else {
    @own = @own.intersection(below.own)
  }
}
