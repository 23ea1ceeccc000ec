// Finds every buyer and date for which a part matches what it is in one design.

part proofs/matching

import ./coverage { Coverage }
import ./draft { Draft }
import ./empty_assemblies { has_empty_assembly }
import ./item { Item }
import ./levels { Design }
import ./recipe_index { RecipeIndex }
import ./terms { BuyerId, Date, Lot, PartId }

// A number of levels, which may be of any size.
spec data Depth { count: Int }

// A part that the draft doesn't make always matches. One that it makes has to hold the same total
// of each component in the design as it does for the buyer and date, and each has to match in turn.
spec fn matches_down_to(
  count: Int,
  id: PartId,
  design: Design,
  draft: Draft,
  buyer: BuyerId?,
  date: Date,
) -> Bool {
  decreases count

  count <= 0
    or if draft.get(id) is some(item) and item.source is :made {
      design.items.get(id) is some(built)
        and built.has_same_totals(design.buyer, design.date, item, buyer, date)
        and every part: PartId {
          if design.holds(id, part) { matches_down_to(count - 1, part, design, draft, buyer, date) }
        }
    }
}

pub spec fn matches(id: PartId, design: Design, draft: Draft, buyer: BuyerId?, date: Date) -> Bool {
  opaque

  every depth: Depth { matches_down_to(depth.count, id, design, draft, buyer, date) }
}

// Whether a lot suits a buyer and date of the draft. What it holds is read from the saved items.
pub spec fn suits(lot: Lot, draft: Draft, buyer: BuyerId?, date: Date) -> Bool {
  opaque

  mark = lot.mark else return true
  built_on = Date.of(mark.date) else return false
  matches(
    lot.part,
    Design { items: draft.saved, buyer: mark.buyer, date: built_on },
    draft,
    buyer,
    date,
  )
}

// A part matches for the buyers and dates that are in its own set, and in the own set of each of
// the `shared` parts within it. Those are large, and many assemblies may hold the same part.
type Match { own: Coverage, shared: Set<PartId>, has_empty_assembly: Bool }

// The buyers and dates for which each part matches. One that isn't made always does, and isn't
// listed.
pub type Matches { assemblies: Map<PartId, Match> }
  claim every _, same in @assemblies {
    every id in same.shared { @assemblies.has(id) }
  }

// With nothing compared, every part matches.
pub fn Matches.new() -> Matches {
  claim every id: PartId { not result.lists(id) }

  Matches { assemblies: Map() }
}

pub fn Matches.lists(self, id: PartId) -> Bool { @assemblies.has(id) }

spec fn Match.has(self, found: Matches, buyer: BuyerId?, date: Date) -> Bool {
  opaque

  @own.has(buyer, date) and every id in @shared {
    found.assemblies.get(id) is some(below) and below.own.has(buyer, date)
  }
}

pub spec fn Matches.has(self, id: PartId, buyer: BuyerId?, date: Date) -> Bool {
  if @assemblies.get(id) is some(same) { same.has(self, buyer, date) }
}

// Whether a part is, or holds, an assembly that has no components in the design that was compared.
pub fn Matches.has_empty_assembly(self, id: PartId) -> Bool {
  @assemblies.get(id)?.has_empty_assembly == true
}

// Whether this has the right answers for a part. One that matches for the design's own buyer and
// date holds the same in the draft as in the design, so it has the same empty assemblies too.
pub spec fn Matches.is_right(self, id: PartId, design: Design, draft: Draft) -> Bool {
  (every buyer: BuyerId?, date: Date {
    @has(id, buyer, date) == matches(id, design, draft, buyer, date)
  })
    and if matches(id, design, draft, design.buyer, design.date) {
      @has_empty_assembly(id) == has_empty_assembly(draft, id, design.buyer, design.date)
    }
}

pub fn Matches.includes(self, part: PartId, buyer: BuyerId?, date: Date) -> Bool {
  claim result == @has(part, buyer, date)

  same = @assemblies.get(part) else return true
  same.own.includes(buyer, date)
    and same.shared.all(id => @assemblies[id].own.includes(buyer, date))
}

// Returns those of the wanted buyers and dates for which a part matches.
pub fn Matches.among(self, part: PartId, wanted: Coverage) -> Coverage {
  claim every buyer: BuyerId?, date: Date {
    result.has(buyer, date) == (wanted.has(buyer, date) and @has(part, buyer, date))
  }

  same = @assemblies.get(part) else return wanted
  var left = wanted.intersection(same.own)
  for next in same.shared {
    invariant every buyer: BuyerId?, date: Date {
      left.has(buyer, date)
        == (wanted.has(buyer, date)
          and same.own.has(buyer, date)
          and every id in same.shared { _rest.has(id) or @assemblies[id].own.has(buyer, date) })
    }

    left = @assemblies[next].own.intersection(left)
  }

  left
}

// An index of each of a draft's assemblies that has been compared so far. Searches share them,
// since many designs have the same assemblies.
pub type Indexes = Map<PartId, RecipeIndex>

pub spec fn are_indexes_of(indexes: Indexes, draft: Draft) -> Bool {
  every id, index in indexes { draft.get(id) is some(item) and index.is_of(item) }
}

// Compares these parts, and all that's in them, in one design and in all of the draft's.
pub fn find(design: Design, draft: Draft, parts: [PartId], edit indexes: Indexes) -> Matches {
  proved require design.is_sound() and every id in parts { design.items.has(id) }
  proved require are_indexes_of(indexes, draft)
  claim are_indexes_of(indexes, draft)
  claim every id in parts { result.is_right(id, design, draft) }
  claim every id, _ in result.assemblies { design.items.has(id) }

  var found = Matches()
  order = levels.components_first(design, parts)
  for at, next in order {
    invariant are_indexes_of(indexes, draft)
    invariant every id, _ in found.assemblies { order[..at].has(id) }
    invariant every id in order[..at] { found.is_right(id, design, draft) }

    proof matches_by_components(next, design, draft)
    proof empty_assemblies.by_components(draft, next, design.buyer, design.date)
    item = draft.get(next) else continue
    if item.source is :bought { continue }
    if not indexes.has(next) { indexes[next] = RecipeIndex.of(item) }
    prove every part: PartId {
      if design.holds(next, part) { found.is_right(part, design, draft) }
    }

    proof match_holds_the_same(next, design, draft)
    found.record(next, matching_assembly(next, design, item, edit indexes[next], found))

    // Without this step, the proof takes a long search.
    prove found.is_right(next, design, draft)
  }

  found
}

fn Matches.record(edit self, next: PartId, take same: Match) {
  proved require not @lists(next) and every id in same.shared { @lists(id) }
  claim every id: PartId {
    identical(@assemblies.get(id), if id == next { same } else { (old @assemblies).get(id) })
  }

  claim every id: PartId, buyer: BuyerId?, date: Date {
    @has(id, buyer, date)
      == if id == next { same.has(old self, buyer, date) } else { (old self).has(id, buyer, date) }
  }

  @assemblies[next] = same
}

// Returns the buyers and dates for which an item has the design's totals, and its components match.
fn matching_assembly(
  id: PartId,
  design: Design,
  item: Item,
  edit index: RecipeIndex,
  found: Matches,
) -> Match {
  proved require design.items.has(id) and index.is_of(item)
  claim index.is_of(item) and every part in result.shared { found.lists(part) }
  claim result.has_empty_assembly
    == ((every part: PartId { not design.holds(id, part) })
      or any part: PartId { design.holds(id, part) and found.has_empty_assembly(part) })

  claim every buyer: BuyerId?, date: Date {
    result.has(found, buyer, date)
      == (design.items[id].has_same_totals(design.buyer, design.date, item, buyer, date)
        and every part: PartId {
          if design.holds(id, part) { found.has(part, buyer, date) }
        })
  }

  components = design.items[id].components(design.buyer, design.date)
  prove components.is_empty() or design.holds(id, components[0].part)
  var same = Match {
    own: index.holding(item, components),
    shared: Set(),
    has_empty_assembly: components.is_empty(),
  }

  for at, amount in components {
    invariant same.has_empty_assembly
      == (components.is_empty()
        or any done in components[..at] { found.has_empty_assembly(done.part) })
    invariant every buyer: BuyerId?, date: Date {
      same.has(found, buyer, date)
        == (design.items[id].has_same_totals(design.buyer, design.date, item, buyer, date)
          and every done in components[..at] { found.has(done.part, buyer, date) })
    }

    same.add_component(amount.part, found)
  }

  same
}

// A set of up to this size is cheaper to copy than to share. Only speed depends on it.
const small_size = 64

// Keeps just the buyers and dates for which a component matches.
fn Match.add_component(edit self, component: PartId, found: Matches) {
  proved require every id in @shared { found.lists(id) }
  claim every id in @shared { found.lists(id) }
  claim @has_empty_assembly == (old @has_empty_assembly or found.has_empty_assembly(component))
  claim every buyer: BuyerId?, date: Date {
    @has(found, buyer, date)
      == ((old self).has(found, buyer, date) and found.has(component, buyer, date))
  }

  below = found.assemblies.get(component) else return
  if below.has_empty_assembly { @has_empty_assembly = true }
  @shared.add_all(below.shared)

  // The assemblies above will copy `shared`, so it mustn't outgrow the sets that it stands for.
  if below.own.size() > max(small_size, @shared.size) {
    @shared.add(component)
  } else {
    @own = @own.intersection(below.own)
  }
}
