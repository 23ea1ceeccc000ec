// Expands an order from the lots that suit it, and says how much to take from each.

import ./amounts { Totals, total }
import ./draft { Draft }
import ./levels { Design, Levels }
import ./lot_checks
import ./matching { Indexes }
import ./orders
import ./terms { Amount, Lot, Need, PartId, Pick, Plan, Problem }

spec fn suits(lot: Lot, order: Design) -> Bool {
  matching.suits(lot, Draft.of(order.items), order.buyer, order.date)
}

// How much of each lot the order may take, which is all of it or none.
pub spec fn suitable(lots: [Lot], order: Design) -> [Amount] {
  opaque

  claim result.size == lots.size
  claim every at, lot in lots {
    result[at].part == lot.part
      and result[at].quantity == if suits(lot, order) { lot.quantity } else { 0 }
  }

  lots.map(lot => Amount {
    part: lot.part,
    quantity: if suits(lot, order) { lot.quantity } else { 0 },
  })
}

// Whether the pick takes all that its row still wants after the earlier lots, as far as it can.
spec fn is_pick(pick: Pick, needs: [Need], lots: [Lot], stock: [Amount]) -> Bool {
  lots.get(pick.lot) is some(lot)
    and stock.get(pick.lot) is some(offered)
    and lot.quantity > 0
    and pick.part == lot.part
    and any need in needs {
      need.part == lot.part
        and pick.quantity
          == min(offered.quantity, max(0, need.from_stock - total(stock[..pick.lot], lot.part)))
    }
}

// Every lot that has some of a part with a row is listed, in list order, and nothing else is.
pub spec fn is_picking_list(picks: [Pick], needs: [Need], lots: [Lot], stock: [Amount]) -> Bool {
  (every i in 1..picks.size { picks[i - 1].lot < picks[i].lot })
    and (every pick in picks { is_pick(pick, needs, lots, stock) })
    and every at, lot in lots {
      if lot.quantity > 0 and any need in needs { need.part == lot.part } {
        any pick in picks { pick.lot == at }
      }
    }
}

// Each pick says truly whether its lot suits, takes none if it doesn't, and never exceeds it.
pub spec fn takes_only_what_suits(plan: Plan, lots: [Lot], order: Design) -> Bool {
  every pick in plan.picks {
    lots.get(pick.lot) is some(lot)
      and pick.suits == suits(lot, order)
      and 0 <= pick.quantity <= (if suits(lot, order) { lot.quantity } else { 0 })
  }
}

// A part is made or bought only if every suitable lot of it is taken in full.
pub spec fn leaves_no_suitable_lot(plan: Plan, lots: [Lot], order: Design) -> Bool {
  every need in plan.needs {
    every at, lot in lots {
      if need.shortfall > 0 and lot.part == need.part and lot.quantity > 0 and suits(lot, order) {
        any pick in plan.picks { pick.lot == at and pick.quantity == lot.quantity }
      }
    }
  }
}

pub spec fn add_up(picks: [Pick], needs: [Need]) -> Bool {
  every need in needs { picked(picks, need.part) == need.from_stock }
}

spec fn picked(picks: [Pick], part: PartId) -> Int {
  picks.sum(pick => if pick.part == part { pick.quantity } else { 0 })
}

pub fn plan(order: Design, ordered: [Amount], lots: [Lot]) -> Plan fails Problem {
  proved require order.is_sound()
  claim if succeeds { is_plan_from(result, order, ordered, lots, left: lots) }
  claim if succeeds {
    lot_checks.are_valid(lots)
      and not lot_checks.have_early_date(lots)
      and amounts.are_valid(ordered)
      and every amount in ordered { order.items.has(amount.part) }
  }

  claim if fails problem {
    lot_checks.have_fault(problem, lots)
      or orders.has_fault(problem, order, ordered, suitable(lots, order))
  }

  lot_checks.check(lots)
  var indexes = Indexes()
  plan_from(order, ordered, lots, lots, edit indexes)
}

// Whether these are the same lots, with some, all or none of each taken.
pub spec fn are_left_of(left: [Lot], lots: [Lot]) -> Bool {
  left.size == lots.size and every at, lot in lots {
    left[at].part == lot.part
      and left[at].mark == lot.mark
      and 0 <= left[at].quantity <= lot.quantity
  }
}

// Whether the plan follows the rules for an order from lots, when only `left` remains of them.
pub spec fn is_plan_from(
  plan: Plan,
  order: Design,
  ordered: [Amount],
  lots: [Lot],
  left: [Lot],
) -> Bool {
  orders.are_needs(plan.needs, order, ordered, suitable(left, order))
    and is_picking_list(plan.picks, plan.needs, lots, suitable(left, order))
    and add_up(plan.picks, plan.needs)
    and takes_only_what_suits(plan, left, order)
    and leaves_no_suitable_lot(plan, left, order)
}

// Takes only from what's `left` of the lots. One that's used up still gets a pick, of 0.
pub fn plan_from(
  order: Design,
  ordered: [Amount],
  lots: [Lot],
  left: [Lot],
  edit indexes: Indexes,
) -> Plan fails Problem {
  proved require order.is_sound() and lot_checks.are_valid(lots) and are_left_of(left, lots)
  proved require matching.are_indexes_of(indexes, Draft.of(order.items))
  claim matching.are_indexes_of(indexes, Draft.of(order.items))
  claim if succeeds { is_plan_from(result, order, ordered, lots, left) }
  claim if succeeds {
    amounts.are_valid(ordered) and every amount in ordered { order.items.has(amount.part) }
  }

  claim if fails problem {
    orders.has_fault(problem, order, ordered, suitable(left, order))
  }

  // Only the lots of the parts that the order might need are judged and added up.
  spec stock = suitable(left, order)
  level_of = orders.levels_of(order, ordered)
  suiting = which_suit(order, level_of, left, edit indexes)
  on_hand = totals_of(left, suiting, proof_only(level_of), proof_only(stock))
  needs = orders.expand_levels(order, ordered, level_of, on_hand, proof_only(stock))
  prove every need in needs { level_of.has(need.part) }
  prove every at, lot in left {
    total(stock[..at], lot.part) + stock[at].quantity <= total(stock, lot.part)
  } by {
    amounts.totals_only_grow(stock)
  }

  Plan { picks: share_out(needs, lots, left, suiting, proof_only(stock)), needs }
}

// Returns the positions of the lots that suit the order, of those whose part has a level.
fn which_suit(order: Design, level_of: Levels, lots: [Lot], edit indexes: Indexes) -> Set<Int> {
  proved require order.is_sound() and every lot in lots { lot_checks.is_well_formed(lot) }
  proved require every part, _ in level_of { order.items.has(part) }
  proved require matching.are_indexes_of(indexes, Draft.of(order.items))
  claim matching.are_indexes_of(indexes, Draft.of(order.items))
  claim every at, lot in lots {
    result.has(at) == (level_of.has(lot.part) and suits(lot, order))
  }

  // Within one bill, matching goes both ways. So one search from the order's design finds all the
  // marks that suit it, where a search from each mark would take thousands.
  marked = lots.filter(lot => lot.mark is not none and level_of.has(lot.part)).map(lot => lot.part)
  found = matching.find(order, Draft.of(order.items), marked, edit indexes)
  prove every lot in lots {
    if level_of.has(lot.part) and lot.mark is some(mark) {
      found.has(lot.part, mark.buyer, mark.date) == suits(lot, order)
    }
  } by {
    if lot.mark is some(mark) {
      matching.goes_both_ways(lot.part, order, Design {
        ..order,
        buyer: mark.buyer,
        date: mark.date,
      })
    }
  }

  var suiting = Set<Int>()
  for at, lot in lots {
    invariant every i: Int {
      suiting.has(i) == (0 <= i < at and level_of.has(lots[i].part) and suits(lots[i], order))
    }

    if not level_of.has(lot.part) { continue }
    if lot.mark is some(mark) and not found.includes(lot.part, mark.buyer, mark.date) { continue }
    suiting.add(at)
  }

  suiting
}

fn totals_of(
  left: [Lot],
  suiting: Set<Int>,
  level_of: ProofOnly<Levels>,
  stock: ProofOnly<List<Amount>>,
) -> Totals fails Problem {
  proved require is_stock_from(stock, left) and every at, lot in left {
    if suiting.has(at) {
      stock[at].quantity == lot.quantity
    } else {
      stock[at].quantity == 0 or not level_of.has(lot.part)
    }
  }

  claim if succeeds {
    every part, _ in level_of { (result.get(part) else 0) == total(stock, part) }
  }

  claim if fails problem { amounts.have_fault(problem, stock) }

  var sums = Totals()
  for at, lot in left {
    invariant every part: PartId { (sums.get(part) else 0) <= total(stock[..at], part) }
    invariant every part, _ in level_of { (sums.get(part) else 0) == total(stock[..at], part) }

    prove every part: PartId {
      total(stock[..at + 1], part)
        == total(stock[..at], part) + (if part == lot.part { stock[at].quantity } else { 0 })
    }

    if not suiting.has(at) { continue }
    edit sum = sums.get_or_insert(lot.part, 0)
    sum = sum.checked_add(lot.quantity) else fail :too_large(lot.part)
  }

  sums
}

spec fn is_stock_from(stock: [Amount], lots: [Lot]) -> Bool {
  stock.size == lots.size and every at, lot in lots {
    stock[at].part == lot.part and 0 <= stock[at].quantity <= lot.quantity
  }
}

// Shares out what each row takes from stock, to its part's lots in list order.
fn share_out(
  needs: [Need],
  lots: [Lot],
  left: [Lot],
  suiting: Set<Int>,
  stock: ProofOnly<List<Amount>>,
) -> List<Pick> {
  proved require is_stock_from(stock, lots) and orders.uses_stock_once(needs, stock)
  proved require are_left_of(left, lots) and every at, lot in left {
    if any need in needs { need.part == lot.part } {
      stock[at].quantity == if suiting.has(at) { lot.quantity } else { 0 }
    }
  }

  claim is_picking_list(result, needs, lots, stock)
  claim add_up(result, needs)
  claim every pick in result { suiting.has(pick.lot) == pick.suits }

  proof amounts.totals_only_grow(stock)
  var remaining = Map.of(needs, need => (need.part, need.from_stock)), picks = List<Pick>()
  for at, lot in lots {
    invariant every part, _ in remaining {
      any need in needs { need.part == part }
    }

    invariant every need in needs {
      remaining.get(need.part) == max(0, need.from_stock - total(stock[..at], need.part))
        and picked(picks, need.part) == min(need.from_stock, total(stock[..at], need.part))
    }

    invariant every pick in picks { pick.lot < at and is_pick(pick, needs, lots, stock) }
    invariant every pick in picks { suiting.has(pick.lot) == pick.suits }
    invariant every i in 1..picks.size { picks[i - 1].lot < picks[i].lot }
    invariant every i in 0..at {
      if lots[i].quantity > 0 and remaining.has(lots[i].part) {
        any pick in picks { pick.lot == i }
      }
    }

    prove every part: PartId {
      total(stock[..at + 1], part)
        == total(stock[..at], part) + (if part == lot.part { stock[at].quantity } else { 0 })
    }

    if lot.quantity == 0 { continue }
    edit wanted = remaining.get(lot.part) else continue
    quantity = if suiting.has(at) { min(wanted, left[at].quantity) } else { 0 }
    wanted -= quantity
    picks.push(Pick { lot: at, part: lot.part, suits: suiting.has(at), quantity })
  }

  picks
}
