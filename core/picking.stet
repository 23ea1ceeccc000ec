// Expands an order from the lots that suit it, and says how much to take from each.

import ./draft { Draft }
import ./item { Items }
import ./levels { Design }
import ./shelves
import ./matching { Known }
import ./orders
import ./terms { Amount, BuyerId, Date, Lot, Need, Pick, Plan, Problem }

pub fn plan(items: Items, buyer: BuyerId, date: Date, ordered: [Amount], lots: [Lot]) -> Plan
    fails Problem {
  proved require Design { items, buyer, date }.is_sound()

  shelves.check(lots)
  suitable = suitable_stock(items, buyer, date, lots)
  needs = orders.expand(items, buyer, date, ordered, suitable)
  Plan { picks: pick(needs, lots, suitable), needs }
}

// Returns how much of each lot the order may take, which is all of it or none.
fn suitable_stock(items: Items, buyer: BuyerId, date: Date, lots: [Lot]) -> List<Amount> {
  proved require Design { items, buyer, date }.is_sound()

  // Within one bill, matching goes both ways. So one search from the order's design finds all the
  // marks that suit it, where a search from each mark would take thousands.
  marked = lots.filter(lot => lot.mark is not none and items.has(lot.part)).map(lot => lot.part)
  var known = Known()
  found = matching.find(Design { items, buyer, date }, Draft.of(items), marked, edit known)
  lots.map(lot => Amount {
    part: lot.part,
    quantity: if matching.has_mark(found, lot) { lot.quantity } else { 0 },
  })
}

// Shares out what each row takes from stock, to its part's lots in list order.
fn pick(needs: [Need], lots: [Lot], suitable: [Amount]) -> List<Pick> {
  var left = Map.of(needs, need => (need.part, need.from_stock)), picks = List<Pick>()
  for at, lot in lots {
    if lot.quantity == 0 { continue }
    edit wanted = left.get(lot.part) else continue
    offered = suitable[at].quantity
    quantity = min(wanted, offered)
    wanted -= quantity
    picks.push(Pick { lot: at, part: lot.part, suits: offered > 0, quantity })
  }

  picks
}
