// Expands an order that leaves on several dates. Its shipments draw on the same lots, earliest
// first, so each takes only from what those before it left.

import ./draft { Draft }
import ./item { Items }
import ./loops
import ./matching { Known }
import ./picking
import ./shelves
import ./terms { BuyerId, Lot, Pick, Problem, Shipment, ShipmentPlan, read_date }

pub fn plan(items: Items, buyer: BuyerId, shipments: [Shipment], lots: [Lot]) -> List<ShipmentPlan>
    fails Problem {
  proved require item.is_closed(items) and loops.has_no_loop(items)

  shelves.check(lots)
  var plans = List<ShipmentPlan>(), left = copy lots, known = Known()
  for next in by_date(shipments) {
    invariant picking.are_left_of(left, lots) and matching.is_known(known, Draft.of(items))

    date = read_date(shipments[next].date)
    planned = picking.plan_from(items, buyer, date, shipments[next].ordered, lots, left, edit known)
    deduct(edit left, planned.picks)
    plans.push(ShipmentPlan { shipment: next, date, plan: planned })
  }

  plans
}

// Returns the shipments' positions, earliest date first and then in list order.
fn by_date(shipments: [Shipment]) -> List<Int> {
  List.filled_by(shipments.size, at => at).sorted_by(at => (shipments[at].date, at))
}

fn deduct(edit left: [Lot], picks: [Pick]) {
  proved require picks.strictly_sorted((a, b) => a.lot < b.lot)
  proved require every pick in picks {
    left.get(pick.lot) is some(lot) and 0 <= pick.quantity <= lot.quantity
  }

  claim picking.are_left_of(left, old left)

  for at, pick in picks {
    invariant picking.are_left_of(left, old left)
    invariant every later in picks[at..] { left[later.lot] == (old left)[later.lot] }

    left[pick.lot].quantity -= pick.quantity
  }
}
