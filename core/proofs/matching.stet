// The lemmas behind the claims in matching.stet.

part of matching

// This is the rule itself, with no count of levels.
proof fn matches_by_components(id: PartId, design: Design, draft: Draft) {
  claim every buyer: BuyerId?, date: Date {
    matches(id, design, draft, buyer, date)
      == if draft.get(id) is some(item) and item.source is :made {
        design.items.get(id) is some(built)
          and built.has_same_totals(design.buyer, design.date, item, buyer, date)
          and every part: PartId {
            if design.holds(id, part) { matches(part, design, draft, buyer, date) }
          }
      }
  } by {
    if matches(id, design, draft, buyer, date) {
      holds_at_depth(Depth { count: 1 }, id, design, draft, buyer, date)
      prove every part: PartId, depth: Depth {
        if draft.get(id)?.source == :made and design.holds(id, part) {
          matches_down_to(depth.count, part, design, draft, buyer, date)
        }
      } by {
        holds_at_depth(Depth { count: depth.count + 1 }, id, design, draft, buyer, date)
      }
    } else {
      prove every part: PartId, depth: Depth {
        if matches(part, design, draft, buyer, date) {
          matches_down_to(depth.count - 1, part, design, draft, buyer, date)
        }
      } by {
        holds_at_depth(Depth { count: depth.count - 1 }, part, design, draft, buyer, date)
      }
    }
  }
}

proof fn match_holds_the_same(id: PartId, design: Design, draft: Draft) {
  require draft.get(id)?.source == :made
  claim if matches(id, design, draft, design.buyer, design.date) {
    every part: PartId {
      design.holds(id, part) == (draft.get(id)?.holds(part, design.buyer, design.date) == true)
    }
  }

  matches_by_components(id, design, draft)
  if design.items.get(id) is some(built) and draft.get(id) is some(wanted) {
    item.holds_what_it_has_some_of(built, design.buyer, design.date)
    item.holds_what_it_has_some_of(wanted, design.buyer, design.date)
  }
}

proof fn holds_at_depth(
  depth: Depth,
  id: PartId,
  design: Design,
  draft: Draft,
  buyer: BuyerId?,
  date: Date,
) {
  require matches(id, design, draft, buyer, date)
  claim matches_down_to(depth.count, id, design, draft, buyer, date)
}

pub proof fn goes_both_ways(id: PartId, one: Design, other: Design) {
  require identical(one.items, other.items)
  claim matches(id, one, Draft.of(one.items), other.buyer, other.date)
    == matches(id, other, Draft.of(one.items), one.buyer, one.date)

  prove every depth: Depth {
    matches_down_to(depth.count, id, one, Draft.of(one.items), other.buyer, other.date)
      == matches_down_to(depth.count, id, other, Draft.of(one.items), one.buyer, one.date)
  } by {
    goes_both_ways_down_to(depth.count, id, one, other)
  }
}

proof fn goes_both_ways_down_to(count: Int, id: PartId, one: Design, other: Design) {
  require identical(one.items, other.items)
  claim matches_down_to(count, id, one, Draft.of(one.items), other.buyer, other.date)
    == matches_down_to(count, id, other, Draft.of(one.items), one.buyer, one.date)
  decreases count

  if count > 0 and one.items.get(id) is some(assembly) {
    item.holds_what_it_has_some_of(assembly, one.buyer, one.date)
    item.holds_what_it_has_some_of(assembly, other.buyer, other.date)
    prove every part: PartId {
      matches_down_to(count - 1, part, one, Draft.of(one.items), other.buyer, other.date)
        == matches_down_to(count - 1, part, other, Draft.of(one.items), one.buyer, one.date)
    } by {
      goes_both_ways_down_to(count - 1, part, one, other)
    }
  }
}
