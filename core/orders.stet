// Expands an order level by level. A part waits until its lowest level, when every assembly that
// needs it has been planned, and so it meets its stock just once.

import ./amounts { Quantity, total }
import ./levels { Design, Levels, are_levels }
import ./terms { Amount, Need, PartId, Problem }

// Each part has one row, which takes all the stock that it can use, and is short of only the rest.
pub spec fn uses_stock_once(needs: [Need], stock: [Amount]) -> Bool {
  (every j in 0..needs.size {
    every i in 0..j { needs[i].part != needs[j].part }
  })
    and every need in needs {
      need.required > 0
        and need.from_stock == min(need.required, total(stock, need.part))
        and need.shortfall == need.required - need.from_stock
    }
}

pub spec fn is_within_stock(needs: [Need], stock: [Amount]) -> Bool {
  every part: PartId { taken_of(needs, part) <= total(stock, part) }
}

spec fn taken_of(needs: [Need], part: PartId) -> Int {
  needs.sum(need => if need.part == part { need.from_stock } else { 0 })
}

// Each part is required for just what was ordered, and for the assemblies that are still to be
// made.
pub spec fn is_balanced(needs: [Need], design: Design, ordered: [Amount]) -> Bool {
  every part: PartId {
    required_of(needs, part) == demand(needs, part, design, ordered)
  }
}

spec fn required_of(needs: [Need], part: PartId) -> Int {
  needs.sum(need => if need.part == part { need.required } else { 0 })
}

// How much of a part was ordered, or goes into what these rows have yet to make.
spec fn demand(needs: [Need], part: PartId, design: Design, ordered: [Amount]) -> Int {
  total(ordered, part) + needs.sum(need => {
    need.shortfall
      * (design.items.get(need.part)?.quantity_of(part, design.buyer, design.date) else 0)
  })
}

pub spec fn have_levels(needs: [Need], level_of: Levels) -> Bool {
  every need in needs { level_of.get(need.part) == need.level }
}

// Each row has its part's level, and the rows are in order of level and then of part.
pub spec fn are_by_level(needs: [Need], design: Design, ordered: [Amount]) -> Bool {
  (any level_of: Levels {
    are_levels(level_of, design, ordered.map(amount => amount.part))
      and have_levels(needs, level_of)
  })
    and every i in 1..needs.size {
      (needs[i - 1].level, needs[i - 1].part) < (needs[i].level, needs[i].part)
    }
}

// Each row says rightly whether to make or buy, and nothing is to be made from nothing.
pub spec fn can_be_supplied(needs: [Need], design: Design) -> Bool {
  every need in needs {
    design.items.get(need.part) is some(item)
      and item.source == need.source
      and (need.shortfall == 0 or not item.is_empty_assembly(design.buyer, design.date))
  }
}

// The rows follow all of those rules.
pub spec fn are_needs(needs: [Need], design: Design, ordered: [Amount], stock: [Amount]) -> Bool {
  uses_stock_once(needs, stock)
    and is_within_stock(needs, stock)
    and is_balanced(needs, design, ordered)
    and are_by_level(needs, design, ordered)
    and can_be_supplied(needs, design)
}

// Whether these rows use stock first and ask for nothing extra, so that the whole order needs at
// least as much as they do.
spec fn is_unpadded(needs: [Need], design: Design, ordered: [Amount], stock: [Amount]) -> Bool {
  uses_stock_once(needs, stock) and every part: PartId {
    required_of(needs, part) <= demand(needs, part, design, ordered)
  }
}

spec fn has_to_be_made(id: PartId, design: Design, ordered: [Amount], stock: [Amount]) -> Bool {
  opaque

  any needs: List<Need> {
    is_unpadded(needs, design, ordered, stock)
      and any need in needs { need.part == id and need.shortfall > 0 }
  }
}

spec fn needs_too_many(id: PartId, design: Design, ordered: [Amount], stock: [Amount]) -> Bool {
  opaque

  any needs: List<Need> {
    is_unpadded(needs, design, ordered, stock)
      and demand(needs, id, design, ordered) > Int.max_value()
  }
}

// Whether this is a true reason to refuse the order.
pub spec fn has_fault(
  problem: Problem,
  design: Design,
  ordered: [Amount],
  stock: [Amount],
) -> Bool {
  amounts.have_fault(problem, ordered) or amounts.have_fault(problem, stock) or match problem {
    :unknown_part(id) => not design.items.has(id) and any amount in ordered { amount.part == id }
    :empty_assembly(id) => design.items.get(id)?.is_empty_assembly(design.buyer, design.date)
        == true
      and has_to_be_made(id, design, ordered, stock)
    :too_large(id) => needs_too_many(id, design, ordered, stock)
    else => false
  }
}

pub fn expand(design: Design, ordered: [Amount], stock: [Amount]) -> List<Need> fails Problem {
  proved require design.is_sound()
  claim if succeeds { are_needs(result, design, ordered, stock) }
  claim if fails problem { has_fault(problem, design, ordered, stock) }
  claim if succeeds {
    amounts.are_valid(ordered)
      and amounts.are_valid(stock)
      and every amount in ordered { design.items.has(amount.part) }
  }

  expand_levels(design, ordered, levels_of(design, ordered), stock)
}

// Returns the level of every part that the order might need.
pub fn levels_of(design: Design, ordered: [Amount]) -> Levels fails Problem {
  proved require design.is_sound()
  claim if succeeds {
    are_levels(result, design, ordered.map(amount => amount.part))
  }

  claim if succeeds {
    every amount in ordered { design.items.has(amount.part) }
  }

  claim if fails problem {
    problem is :unknown_part(id)
      and not design.items.has(id)
      and any amount in ordered { amount.part == id }
  }

  if ordered.first_where(amount => not design.items.has(amount.part)) is some(unknown) {
    fail :unknown_part(unknown.part)
  }

  levels.lowest(design, ordered.map(amount => amount.part))
}

// Whether two lists of stock have as much of each part that has a level.
pub spec fn agree_on(level_of: Levels, stock: [Amount], whole: [Amount]) -> Bool {
  every part, _ in level_of { total(stock, part) == total(whole, part) }
}

// Whether this is a true reason to refuse the order, whatever the stock of the parts with no level.
pub spec fn has_fault_regardless(
  problem: Problem,
  design: Design,
  ordered: [Amount],
  level_of: Levels,
  stock: [Amount],
) -> Bool {
  opaque

  every whole: List<Amount> {
    if agree_on(level_of, stock, whole) { has_fault(problem, design, ordered, whole) }
  }
}

// Only the parts that have a level matter, so `stock` may leave the others out of a larger list.
pub fn expand_levels(
  design: Design,
  ordered: [Amount],
  level_of: Levels,
  stock: [Amount],
) -> List<Need> fails Problem {
  proved require are_levels(level_of, design, ordered.map(amount => amount.part))
  claim if succeeds {
    are_needs(result, design, ordered, stock) and have_levels(result, level_of)
  }

  claim if succeeds { amounts.are_valid(ordered) and amounts.are_valid(stock) }
  claim if fails problem {
    amounts.have_fault(problem, stock)
      or amounts.have_fault(problem, ordered)
      or has_fault_regardless(problem, design, ordered, level_of, stock)
  }

  on_hand = amounts.totals(stock)
  var wanted = amounts.totals(ordered), needs = List<Need>()
  parts = level_of.keys().sorted_by(part => (level_of[part], part))
  prove parts.all_distinct(part => part)
  for at, next in parts {
    invariant uses_stock_once(needs, stock) and is_within_stock(needs, stock)
    invariant every part: PartId { parts[..at].has(part) or taken_of(needs, part) == 0 }
    invariant every need in needs { parts[..at].has(need.part) }
    invariant have_levels(needs, level_of) and can_be_supplied(needs, design)
    invariant every i in 1..needs.size {
      (needs[i - 1].level, needs[i - 1].part) < (needs[i].level, needs[i].part)
    }

    invariant every part: PartId {
      required_of(needs, part) + (wanted.get(part) else 0) == demand(needs, part, design, ordered)
    }

    // No part is wanted again once it has been planned.
    invariant every part, _ in wanted { parts[at..].has(part) }

    required = wanted.swap_remove(next) else 0
    if required == 0 { continue }
    item = design.items[next]
    from_stock = min(required, on_hand.get(next) else 0)
    shortfall: Quantity = required - from_stock
    needs.push(Need {
      part: next,
      source: item.source,
      level: level_of[next],
      required,
      from_stock,
      shortfall,
    })

    if shortfall == 0 { continue }

    components = item.components(design.buyer, design.date)
    prove components.is_empty() or design.holds(next, components[0].part)
    prove every part: PartId {
      demand(needs, part, design, ordered)
        == required_of(needs, part)
          + (wanted.get(part) else 0)
          + shortfall * total(components, part)
    }

    prove uses_stock_once(needs, stock)
    proof rows_show_faults(needs, design, ordered, level_of, stock)
    prove every part: PartId {
      if (wanted.get(part) else 0) + shortfall * total(components, part) > Int.max_value() {
        has_fault_regardless(:too_large(part), design, ordered, level_of, stock)
      }
    } by {
      prove required_of(needs, part) >= 0
    }

    // Making it from nothing would hide a missing design until the factory ran short.
    if item.source is :made and components.is_empty() { fail :empty_assembly(next) }
    prove every amount in components { parts[at + 1..].has(amount.part) } by {
      prove level_of.get(amount.part) is some(lower) and lower > level_of[next]
    }

    amounts.add_times(edit wanted, components, shortfall)
  }

  needs
}

proof fn rows_show_faults(
  needs: List<Need>,
  design: Design,
  ordered: [Amount],
  level_of: Levels,
  stock: [Amount],
) {
  require is_unpadded(needs, design, ordered, stock) and have_levels(needs, level_of)
  claim every need in needs {
    if need.shortfall > 0
        and design.items.get(need.part)?.is_empty_assembly(design.buyer, design.date) == true {
      has_fault_regardless(:empty_assembly(need.part), design, ordered, level_of, stock)
    }
  }

  claim every id: PartId {
    if demand(needs, id, design, ordered) > Int.max_value() {
      has_fault_regardless(:too_large(id), design, ordered, level_of, stock)
    }
  }

  prove every whole: List<Amount> {
    if agree_on(level_of, stock, whole) { is_unpadded(needs, design, ordered, whole) }
  }
}
