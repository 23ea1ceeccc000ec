// Expands an order that leaves on several dates. Its shipments draw on the same lots, earliest
// first, so each takes only from what those before it left.

import ./amounts
import ./draft { Draft }
import ./item { Items }
import ./levels { Design }
import ./loops
import ./lot_checks
import ./matching { Indexes }
import ./orders
import ./picking { Storeroom }
import ./terms { BuyerId, Date, Lot, Pick, Problem, Shipment, ShipmentPlan, is_date, read_date }

// One buyer's shipments, with the bill and the lots that they're planned from.
pub data Order { items: read Items, buyer: BuyerId, shipments: [Shipment], lots: [Lot] }

fn Order.design(self, date: Date) -> Design { Design { items: @items, buyer: @buyer, date } }

// Whether there are shipments at both positions, and the first is to be planned before the second.
spec fn goes_before(shipments: [Shipment], first: Int, second: Int) -> Bool {
  0 <= first < shipments.size
    and 0 <= second < shipments.size
    and (shipments[first].date, first) < (shipments[second].date, second)
}

spec fn are_by_date(plans: [ShipmentPlan], shipments: [Shipment]) -> Bool {
  (every row in plans { shipments.get(row.shipment)?.date == row.date })
    and every i in 1..plans.size {
      goes_before(shipments, plans[i - 1].shipment, plans[i].shipment)
    }
}

pub spec fn answers_each_by_date(plans: [ShipmentPlan], shipments: [Shipment]) -> Bool {
  are_by_date(plans, shipments) and every at in 0..shipments.size {
    any row in plans { row.shipment == at }
  }
}

spec fn picked(picks: [Pick], lot: Int) -> Int {
  picks.sum(pick => if pick.lot == lot { pick.quantity } else { 0 })
}

spec fn taken(plans: [ShipmentPlan], lot: Int) -> Int {
  plans.sum(row => picked(row.plan.picks, lot))
}

pub spec fn is_within_lots(plans: [ShipmentPlan], lots: [Lot]) -> Bool {
  every at, lot in lots { taken(plans, at) <= lot.quantity }
}

spec fn are_left_after(left: [Lot], plans: [ShipmentPlan], lots: [Lot]) -> Bool {
  picking.are_left_of(left, lots)
    and every at, lot in lots { left[at].quantity == lot.quantity - taken(plans, at) }
}

// Whether a row is an order from lots for its shipment's date, from what the earlier rows left.
spec fn Order.is_planned_after(self, row: ShipmentPlan, earlier: [ShipmentPlan]) -> Bool {
  opaque

  shipment = @shipments.get(row.shipment) else return false
  date = Date.of(shipment.date) else return false
  design = Design { items: @items, buyer: @buyer, date }
  any left: List<Lot> {
    are_left_after(left, earlier, @lots)
      and picking.is_plan_from(row.plan, design, shipment.ordered, @lots, left)
  }
}

pub spec fn Order.is_planned_in_turn(self, plans: [ShipmentPlan]) -> Bool {
  every at, row in plans { @is_planned_after(row, plans[..at]) }
}

pub spec fn is_valid(shipment: Shipment, items: Items) -> Bool {
  is_date(shipment.date)
    and amounts.are_valid(shipment.ordered)
    and every amount in shipment.ordered { items.has(amount.part) }
}

pub spec fn have_early_date(shipments: [Shipment]) -> Bool {
  any shipment in shipments { terms.is_too_early(shipment.date) }
}

// Whether this is what's left of the lots once just the shipments before `next` have been planned.
spec fn Order.leaves_for(self, next: Int, left: [Lot]) -> Bool {
  opaque

  any earlier: List<ShipmentPlan> {
    are_by_date(earlier, @shipments)
      and (every at in 0..@shipments.size {
        goes_before(@shipments, at, next) == any row in earlier { row.shipment == at }
      })
      and @is_planned_in_turn(earlier)
      and are_left_after(left, earlier, @lots)
  }
}

// Whether this is a true reason to refuse one of the shipments.
pub spec fn Order.has_fault(self, problem: Problem) -> Bool {
  any at, shipment in @shipments {
    if is_date(shipment.date) and Date.of(shipment.date) is some(date) {
      design = Design { items: @items, buyer: @buyer, date }
      any left: List<Lot> {
        @leaves_for(at, left)
          and orders.has_fault(problem, design, shipment.ordered, picking.suitable(left, design))
      }
    } else {
      problem == :bad_date(shipment.date)
    }
  }
}

pub fn Order.plan(self) -> List<ShipmentPlan> fails Problem {
  proved require item.is_closed(@items) and loops.has_no_loop(@items)
  claim if succeeds { answers_each_by_date(result, @shipments) }
  claim if succeeds {
    @is_planned_in_turn(result) and is_within_lots(result, @lots)
  }

  claim if succeeds {
    lot_checks.are_valid(@lots) and every shipment in @shipments { is_valid(shipment, @items) }
  }

  claim if fails problem { lot_checks.have_fault(problem, @lots) or @has_fault(problem) }
  claim if @shipments is [only] and is_date(only.date) {
    if picking.plan(@design(only.date), only.ordered, @lots) returns alone {
      succeeds and result.size == 1 and result[0].plan == alone
    } else {
      fails
    }
  }

  store = Storeroom.of(@lots)
  turns = by_date(@shipments)
  var plans = List<ShipmentPlan>(), left = copy @lots, indexes = Indexes()
  for at, next in turns {
    invariant plans.size == at and every i, row in plans { row.shipment == turns[i] }
    invariant are_by_date(plans, @shipments) and @is_planned_in_turn(plans)
    invariant every done in turns[..at] { is_valid(@shipments[done], @items) }
    invariant are_left_after(left, plans, @lots)
      and matching.are_indexes_of(indexes, Draft.of(@items))

    // The first shipment starts just as an order from lots does, and so it gets the same plan.
    invariant if at == 0 { identical(left, @lots) and identical(indexes, Indexes()) }
    invariant if at > 0 and @shipments is [only] and is_date(only.date) {
      plans[0].plan == picking.plan(@design(only.date), only.ordered, @lots)
    }

    prove @leaves_for(next, left)
    shipment = @shipments[next]
    date = read_date(shipment.date)
    plan = store.with_only(left).plan(@design(date), shipment.ordered, edit indexes)
    row = ShipmentPlan { shipment: next, date, plan }
    deduct(edit left, row.plan.picks)
    plans.push(row)
  }

  plans
}

// Returns the shipments' positions, earliest date first and then in list order.
fn by_date(shipments: [Shipment]) -> List<Int> {
  claim every at: Int { result.has(at) == (0 <= at < shipments.size) }
  claim every j in 0..result.size {
    every i in 0..j { goes_before(shipments, result[i], result[j]) }
  }

  List.filled_by(shipments.size, at => at).sorted_by(at => (shipments[at].date, at))
}

fn deduct(edit left: [Lot], picks: [Pick]) {
  proved require picks.strictly_sorted((a, b) => a.lot < b.lot)
  proved require every pick in picks {
    left.get(pick.lot) is some(lot) and 0 <= pick.quantity <= lot.quantity
  }

  proved require every lot in left { lot.quantity >= 0 }
  claim picking.are_left_of(left, old left)
  claim every at, lot in old left { left[at].quantity == lot.quantity - picked(picks, at) }

  for pick in picks { left[pick.lot].quantity -= pick.quantity }
}
