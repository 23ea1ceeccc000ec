// Expands an order from the lots that suit it, and says how much to take from each.

part proofs/picking

import ./amounts { total }
import ./draft { Draft }
import ./levels { Design, Levels }
import ./lot_checks
import ./matching { Indexes }
import ./orders
import ./terms { Amount, Lot, Need, PartId, Pick, Plan, Problem }

spec fn suits(lot: Lot, order: Design) -> Bool {
  matching.suits(lot, Draft.of(order.items), order.buyer, order.date)
}

// How much of each lot the order may take, which is all of it or none.
pub spec fn suitable(lots: [Lot], order: Design) -> [Amount] {
  opaque

  claim result.size == lots.size
  claim every at, lot in lots {
    result[at].part == lot.part
      and result[at].quantity == if suits(lot, order) { lot.quantity } else { 0 }
  }

  lots.map(lot => Amount {
    part: lot.part,
    quantity: if suits(lot, order) { lot.quantity } else { 0 },
  })
}

// Whether the pick takes all that its row still wants after the earlier lots, as far as it can.
spec fn is_pick(pick: Pick, needs: [Need], lots: [Lot], stock: [Amount]) -> Bool {
  lots.get(pick.lot) is some(lot)
    and stock.get(pick.lot) is some(offered)
    and lot.quantity > 0
    and pick.part == lot.part
    and any need in needs {
      need.part == lot.part
        and pick.quantity
          == min(offered.quantity, max(0, need.from_stock - total(stock[..pick.lot], lot.part)))
    }
}

// Every lot that has some of a part with a row is listed, in list order, and nothing else is.
pub spec fn is_picking_list(picks: [Pick], needs: [Need], lots: [Lot], stock: [Amount]) -> Bool {
  (every i in 1..picks.size { picks[i - 1].lot < picks[i].lot })
    and (every pick in picks { is_pick(pick, needs, lots, stock) })
    and every at, lot in lots {
      if lot.quantity > 0 and any need in needs { need.part == lot.part } {
        any pick in picks { pick.lot == at }
      }
    }
}

// Each pick says truly whether its lot suits, takes none if it doesn't, and never exceeds it.
pub spec fn takes_only_what_suits(plan: Plan, lots: [Lot], order: Design) -> Bool {
  every pick in plan.picks {
    lots.get(pick.lot) is some(lot)
      and pick.suits == suits(lot, order)
      and 0 <= pick.quantity <= (if suits(lot, order) { lot.quantity } else { 0 })
  }
}

// A part is made or bought only if every suitable lot of it is taken in full.
pub spec fn leaves_no_suitable_lot(plan: Plan, lots: [Lot], order: Design) -> Bool {
  every need in plan.needs {
    every at, lot in lots {
      if need.shortfall > 0 and lot.part == need.part and lot.quantity > 0 and suits(lot, order) {
        any pick in plan.picks { pick.lot == at and pick.quantity == lot.quantity }
      }
    }
  }
}

pub spec fn add_up(picks: [Pick], needs: [Need]) -> Bool {
  every need in needs { picked(picks, need.part) == need.from_stock }
}

spec fn picked(picks: [Pick], part: PartId) -> Int {
  picks.sum(pick => if pick.part == part { pick.quantity } else { 0 })
}

// Whether these are the same lots, with some, all or none of each taken.
pub spec fn are_left_of(left: [Lot], lots: [Lot]) -> Bool {
  left.size == lots.size and every at, lot in lots {
    left[at].part == lot.part
      and left[at].mark == lot.mark
      and 0 <= left[at].quantity <= lot.quantity
  }
}

// Whether the plan follows the rules for an order from lots, when only `left` remains of them.
pub spec fn is_plan_from(
  plan: Plan,
  order: Design,
  ordered: [Amount],
  lots: [Lot],
  left: [Lot],
) -> Bool {
  orders.are_needs(plan.needs, order, ordered, suitable(left, order))
    and is_picking_list(plan.picks, plan.needs, lots, suitable(left, order))
    and add_up(plan.picks, plan.needs)
    and takes_only_what_suits(plan, left, order)
    and leaves_no_suitable_lot(plan, left, order)
}

pub fn plan(order: Design, ordered: [Amount], lots: [Lot]) -> Plan fails Problem {
  proved require order.is_sound()
  claim if succeeds { is_plan_from(result, order, ordered, lots, left: lots) }
  claim if succeeds {
    lot_checks.are_valid(lots)
      and not lot_checks.have_early_date(lots)
      and amounts.are_valid(ordered)
      and every amount in ordered { order.items.has(amount.part) }
  }

  claim if fails problem {
    lot_checks.have_fault(problem, lots)
      or orders.has_fault(problem, order, ordered, suitable(lots, order))
  }

  var indexes = Indexes()
  Storeroom.of(lots).plan(order, ordered, edit indexes)
}

// The caller's lots, and what's left of each once earlier shipments have taken their picks.
pub type Storeroom { pub readonly lots: [Lot], pub readonly left: [Lot] }
  claim lot_checks.are_valid(@lots) and are_left_of(@left, @lots)

// Checks the lots, of which none has been taken yet.
pub fn Storeroom.of(lots: [Lot]) -> Storeroom fails Problem {
  claim if succeeds {
    identical(result.lots, lots) and identical(result.left, lots)
  }

  claim if succeeds { not lot_checks.have_early_date(lots) }
  claim if fails problem { lot_checks.have_fault(problem, lots) }

  lot_checks.check(lots)
  Storeroom { lots, left: lots }
}

pub fn Storeroom.with_only(self, left: [Lot]) -> Storeroom {
  proved require are_left_of(left, @lots)
  claim identical(result.lots, @lots) and identical(result.left, left)

  Storeroom { lots: @lots, left }
}

// Takes only from what's left of the lots. One that's used up still gets a pick, of 0.
pub fn Storeroom.plan(self, order: Design, ordered: [Amount], edit indexes: Indexes) -> Plan
    fails Problem {
  proved require order.is_sound()
  proved require matching.are_indexes_of(indexes, Draft.of(order.items))
  claim matching.are_indexes_of(indexes, Draft.of(order.items))
  claim if succeeds { is_plan_from(result, order, ordered, @lots, @left) }
  claim if succeeds {
    amounts.are_valid(ordered) and every amount in ordered { order.items.has(amount.part) }
  }

  claim if fails problem {
    orders.has_fault(problem, order, ordered, suitable(@left, order))
  }

  level_of = orders.levels_of(order, ordered)
  offers = @offers(order, level_of, edit indexes)
  stock = offers.map(offer => Amount { part: offer.part, quantity: offer.quantity })
  proof offers_stand_for_lots(offers, stock, self, order, ordered, level_of)
  needs = orders.expand_levels(order, ordered, level_of, stock)
  picks = share_out(needs, offers)
  proof shares_are_picks(picks, needs, offers, self, order, level_of)
  Plan { needs, picks }
}

// An offer is a pick of all that a lot can give. Only the lots of parts that have a level get one,
// so an order doesn't pay for judging and adding up the rest.
fn Storeroom.offers(self, order: Design, level_of: Levels, edit indexes: Indexes) -> List<Pick> {
  proved require order.is_sound()
  proved require every part, _ in level_of { order.items.has(part) }
  proved require matching.are_indexes_of(indexes, Draft.of(order.items))
  claim matching.are_indexes_of(indexes, Draft.of(order.items))
  claim are_offers(result, self, order, level_of)

  // Within one bill, matching goes both ways. So one search from the order's design finds all the
  // marks that suit it, where a search from each mark would take thousands.
  marked = @left.filter(lot => lot.mark is not none and level_of.has(lot.part)).map(lot => lot.part)
  found = matching.find(order, Draft.of(order.items), marked, edit indexes)

  spec stock = suitable(@left, order)
  var offers = List<Pick>()
  for at, lot in @left {
    invariant offers.strictly_sorted((a, b) => a.lot < b.lot)
      and every offer in offers { offer.lot < at }
    invariant every i, offer in offers { is_offer(offer, offers[..i], self, order) }
    invariant every i in 0..at {
      if @lots[i].quantity > 0 and level_of.has(@lots[i].part) {
        any offer in offers { offer.lot == i }
      }
    }

    invariant every part: PartId {
      picked(offers, part) == if level_of.has(part) { total(stock[..at], part) } else { 0 }
    }

    prove every part: PartId {
      total(stock[..at + 1], part)
        == total(stock[..at], part) + (if part == lot.part { stock[at].quantity } else { 0 })
    }

    if not level_of.has(lot.part) or @lots[at].quantity == 0 { continue }
    prove lot_checks.is_well_formed(lot)
    is_suitable = if lot.mark is some(mark) {
      found.includes(lot.part, mark.buyer, mark.date)
    } else {
      true
    }

    prove is_suitable == suits(lot, order) by {
      if lot.mark is some(mark) {
        matching.goes_both_ways(lot.part, order, Design {
          ..order,
          buyer: mark.buyer,
          date: mark.date,
        })
      }
    }

    quantity = if is_suitable { lot.quantity } else { 0 }
    offers.push(Pick { lot: at, part: lot.part, suits: is_suitable, quantity })
  }

  offers
}

// Shares out what each row takes from stock, to its part's offers in list order.
fn share_out(needs: [Need], offers: [Pick]) -> List<Pick> {
  proved require offers.strictly_sorted((a, b) => a.lot < b.lot)
    and every offer in offers { offer.quantity >= 0 }
  proved require needs.all_distinct(need => need.part)
    and every need in needs { 0 <= need.from_stock <= picked(offers, need.part) }
  claim are_shares(result, needs, offers) and add_up(result, needs)

  var remaining = Map.of(needs, need => (need.part, need.from_stock)), picks = List<Pick>()
  for at, next in offers {
    invariant every part, _ in remaining {
      any need in needs { need.part == part }
    }

    invariant every need in needs {
      remaining.get(need.part) == max(0, need.from_stock - picked(offers[..at], need.part))
        and picked(picks, need.part) == min(need.from_stock, picked(offers[..at], need.part))
    }

    invariant every pick in picks {
      is_share(pick, needs, offers) and every later in offers[at..] { pick.lot < later.lot }
    }

    invariant every i in 1..picks.size { picks[i - 1].lot < picks[i].lot }
    invariant every offer in offers[..at] {
      if remaining.has(offer.part) {
        any pick in picks { pick.lot == offer.lot }
      }
    }

    prove every part: PartId {
      picked(offers[..at + 1], part)
        == picked(offers[..at], part) + (if part == next.part { next.quantity } else { 0 })
    }

    edit wanted = remaining.get(next.part) else continue
    quantity = min(wanted, next.quantity)
    wanted -= quantity
    picks.push(Pick { ..next, quantity })
  }

  picks
}
