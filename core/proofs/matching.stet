// The lemmas behind the claims in matching.stet.

part of matching

// This is the rule itself, with no count of levels.
proof fn matches_by_components(id: PartId, design: Design, draft: Draft) {
  claim every buyer: BuyerId?, date: Date {
    matches(id, design, draft, buyer, date)
      == if draft.get(id) is some(item) and item.source is :made {
        design.items.get(id) is some(built)
          and built.has_same_totals(design.buyer, design.date, item, buyer, date)
          and every part: PartId {
            if design.holds(id, part) { matches(part, design, draft, buyer, date) }
          }
      }
  } by {
    if matches(id, design, draft, buyer, date) {
      holds_at_depth(Depth { count: 1 }, id, design, draft, buyer, date)
      prove every part: PartId, depth: Depth {
        if draft.get(id)?.source == :made and design.holds(id, part) {
          matches_down_to(depth.count, part, design, draft, buyer, date)
        }
      } by {
        holds_at_depth(Depth { count: depth.count + 1 }, id, design, draft, buyer, date)
      }
    } else {
      prove every part: PartId, depth: Depth {
        if matches(part, design, draft, buyer, date) {
          matches_down_to(depth.count - 1, part, design, draft, buyer, date)
        }
      } by {
        holds_at_depth(Depth { count: depth.count - 1 }, part, design, draft, buyer, date)
      }
    }
  }
}

proof fn match_holds_the_same(id: PartId, design: Design, draft: Draft) {
  require draft.get(id)?.source == :made
  claim if matches(id, design, draft, design.buyer, design.date) {
    every part: PartId {
      design.holds(id, part) == (draft.get(id)?.holds(part, design.buyer, design.date) == true)
    }
  }

  matches_by_components(id, design, draft)
  if design.items.get(id) is some(built) and draft.get(id) is some(wanted) {
    item.holds_what_it_has_some_of(built, design.buyer, design.date)
    item.holds_what_it_has_some_of(wanted, design.buyer, design.date)
  }
}

proof fn holds_at_depth(
  depth: Depth,
  id: PartId,
  design: Design,
  draft: Draft,
  buyer: BuyerId?,
  date: Date,
) {
  require matches(id, design, draft, buyer, date)
  claim matches_down_to(depth.count, id, design, draft, buyer, date)
}

pub proof fn goes_both_ways(
  id: PartId,
  items: Items,
  buyer: BuyerId?,
  date: Date,
  other_buyer: BuyerId?,
  other_date: Date,
) {
  claim matches(id, Design { items, buyer, date }, Draft.of(items), other_buyer, other_date)
    == matches(
      id,
      Design { items, buyer: other_buyer, date: other_date },
      Draft.of(items),
      buyer,
      date,
    )

  prove every depth: Depth {
    matches_down_to(
      depth.count,
      id,
      Design { items, buyer, date },
      Draft.of(items),
      other_buyer,
      other_date,
    )
      == matches_down_to(
        depth.count,
        id,
        Design { items, buyer: other_buyer, date: other_date },
        Draft.of(items),
        buyer,
        date,
      )
  } by {
    goes_both_ways_down_to(depth.count, id, items, buyer, date, other_buyer, other_date)
  }
}

proof fn goes_both_ways_down_to(
  count: Int,
  id: PartId,
  items: Items,
  buyer: BuyerId?,
  date: Date,
  other_buyer: BuyerId?,
  other_date: Date,
) {
  claim matches_down_to(
    count,
    id,
    Design { items, buyer, date },
    Draft.of(items),
    other_buyer,
    other_date,
  )
    == matches_down_to(
      count,
      id,
      Design { items, buyer: other_buyer, date: other_date },
      Draft.of(items),
      buyer,
      date,
    )
  decreases count

  if count > 0 and items.get(id) is some(assembly) {
    item.holds_what_it_has_some_of(assembly, buyer, date)
    item.holds_what_it_has_some_of(assembly, other_buyer, other_date)
    prove every part: PartId {
      matches_down_to(
        count - 1,
        part,
        Design { items, buyer, date },
        Draft.of(items),
        other_buyer,
        other_date,
      )
        == matches_down_to(
          count - 1,
          part,
          Design { items, buyer: other_buyer, date: other_date },
          Draft.of(items),
          buyer,
          date,
        )
    } by {
      goes_both_ways_down_to(count - 1, part, items, buyer, date, other_buyer, other_date)
    }
  }
}
