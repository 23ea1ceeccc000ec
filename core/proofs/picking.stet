// The lemmas behind the claims in picking.stet, and the terms that only its helpers use.

part of picking

// Whether an offer has all that its lot can give, and the `earlier` ones have all that the lots
// before it can give of its part.
spec fn is_offer(offer: Pick, earlier: [Pick], store: Storeroom, order: Design) -> Bool {
  store.lots.get(offer.lot) is some(listed)
    and store.left.get(offer.lot) is some(lot)
    and listed.quantity > 0
    and offer.part == lot.part
    and offer.suits == suits(lot, order)
    and offer.quantity == (if offer.suits { lot.quantity } else { 0 })
    and picked(earlier, lot.part) == total(suitable(store.left, order)[..offer.lot], lot.part)
}

spec fn are_offers(offers: [Pick], store: Storeroom, order: Design, level_of: Levels) -> Bool {
  offers.strictly_sorted((a, b) => a.lot < b.lot)
    and (every i, offer in offers { is_offer(offer, offers[..i], store, order) })
    and (every at, lot in store.lots {
      if lot.quantity > 0 and level_of.has(lot.part) {
        any offer in offers { offer.lot == at }
      }
    })
    and every part: PartId {
      picked(offers, part)
        == if level_of.has(part) { total(suitable(store.left, order), part) } else { 0 }
    }
}

// Whether the pick is an offer, cut down to what its row still wants after the earlier ones.
spec fn is_share(pick: Pick, needs: [Need], offers: [Pick]) -> Bool {
  any i, offer in offers {
    pick == Pick { ..offer, quantity: pick.quantity } and any need in needs {
      need.part == offer.part
        and pick.quantity
          == min(offer.quantity, max(0, need.from_stock - picked(offers[..i], offer.part)))
    }
  }
}

spec fn are_shares(picks: [Pick], needs: [Need], offers: [Pick]) -> Bool {
  (every i in 1..picks.size { picks[i - 1].lot < picks[i].lot })
    and (every pick in picks { is_share(pick, needs, offers) })
    and every offer in offers {
      if any need in needs { need.part == offer.part } {
        any pick in picks { pick.lot == offer.lot }
      }
    }
}

// An order gets the same answer from its offers as it would from all of the suitable lots.
proof fn offers_stand_for_lots(
  offers: [Pick],
  stock: [Amount],
  store: Storeroom,
  order: Design,
  ordered: [Amount],
  level_of: Levels,
) {
  require are_offers(offers, store, order, level_of)
  require stock == offers.map(offer => Amount { part: offer.part, quantity: offer.quantity })
  claim every part: PartId { total(stock, part) == picked(offers, part) }
  claim every needs: List<Need> {
    if orders.are_needs(needs, order, ordered, stock) and orders.have_levels(needs, level_of) {
      orders.are_needs(needs, order, ordered, suitable(store.left, order))
    }
  }

  claim every problem: Problem {
    if amounts.have_fault(problem, stock)
        or orders.has_fault_regardless(problem, order, ordered, level_of, stock) {
      orders.has_fault(problem, order, ordered, suitable(store.left, order))
    }
  }

  amounts.totals_only_grow(stock)
  amounts.totals_only_grow(suitable(store.left, order))
  prove orders.agree_on(level_of, stock, suitable(store.left, order))
}

proof fn shares_are_picks(
  picks: List<Pick>,
  needs: List<Need>,
  offers: [Pick],
  store: Storeroom,
  order: Design,
  level_of: Levels,
) {
  require are_offers(offers, store, order, level_of)
  require orders.uses_stock_once(needs, suitable(store.left, order))
    and orders.have_levels(needs, level_of)
  require are_shares(picks, needs, offers)
  claim is_picking_list(picks, needs, store.lots, suitable(store.left, order))
  claim takes_only_what_suits(Plan { needs, picks }, store.left, order)
  claim leaves_no_suitable_lot(Plan { needs, picks }, store.left, order)

  spec stock = suitable(store.left, order)
  prove every at, lot in store.left {
    total(stock[..at], lot.part) + stock[at].quantity <= total(stock, lot.part)
  }
}
