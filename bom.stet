// A nested bill of materials with buyer variations and dated changeovers, for a C program to call.

// A panic would abort the C program.
must not panic

import ./core/amounts
import ./core/changeovers
import ./core/dates { Span }
import ./core/draft { Draft }
import ./core/editing
import ./core/item { Items }
import ./core/levels { Design }
import ./core/loops
import ./core/lot_checks
import ./core/orders
import ./core/picking
import ./core/shipping { Order }
import ./core/stranded_lots
import ./core/stranding
import ./core/substitution { Substitution }
import ./core/terms {
  Amount, BuyerId, Date, Edit, Entry, Impact, Lot, Need, Part, PartId, Plan, Problem, Shipment,
  ShipmentPlan, Stranded, first_date, is_date, is_too_early, read_date,
}
import ./core/where_used { Users }

// Every part, and what each assembly is made of for each buyer and date.
pub type Bom { items: Items, users: Users }
  // No assembly contains itself, at any depth, for any buyer on any date.
  claim loops.has_no_loop(@items)
  // An entry names only parts that are defined.
  claim item.is_closed(@items)
  claim @users.knows_all(@items)

export fn Bom.new() -> Bom {
  claim result.items.is_empty()

  Bom { items: Map(), users: Users.new() }
}

// Makes the edits in order, or none of them if any is refused. A part has to be defined before an
// entry names it. Only the end result has to be free of loops.
export fn Bom.apply(edit self, edits: [Edit]) fails Problem {
  claim if fails { identical(self, old self) }
  claim if fails problem { is_reason_to_refuse(problem, @items, edits) }
  claim if succeeds { editing.are_faultless(old @items, edits) }
  claim if succeeds { editing.are_made(@items, old @items, edits) }
  claim if editing.have_early_date(edits) { fails } by {
    editing.early_date_is_a_fault(old @items, edits)
  }

  // On a changeover date I get the new part in place of the old.
  claim if succeeds { changeovers.take_effect(@items, old @items, edits) } by {
    changeovers.made_edits_take_effect(@items, old @items, edits)
  }

  // Until then I get the old one, and another buyer's variation changes nothing for me.
  claim if succeeds { changeovers.leave_the_rest_alone(@items, old @items, edits) } by {
    changeovers.made_edits_leave_the_rest_alone(@items, old @items, edits)
  }

  // Moving a changeover never changes which part follows which.
  claim if succeeds { changeovers.moves_keep_order(@items, old @items, edits) } by {
    changeovers.faultless_moves_keep_order(@items, old @items, edits)
  }

  changed = checked_changes(@items, edits)
  put_all(edit @items, edit @users, changed)
}

// Whether one of the edits has this fault, or else their result has this loop.
spec fn is_reason_to_refuse(problem: Problem, items: Items, edits: [Edit]) -> Bool {
  :contains_itself(found) = problem else return editing.have_fault(problem, items, edits)
  any changed: Items {
    Draft { saved: items, changed }.has_made(edits)
      and loops.is_real(found, Draft { saved: items, changed })
  }
}

fn checked_changes(items: Items, edits: [Edit]) -> Items fails Problem {
  proved require item.is_closed(items)
  claim if succeeds { Draft { saved: items, changed: result }.has_made(edits) }
  claim if succeeds { Draft { saved: items, changed: result }.is_closed() }
  claim if succeeds { editing.are_faultless(items, edits) }
  claim if fails problem { is_reason_to_refuse(problem, items, edits) }
  claim if succeeds { loops.adds_no_loop(Draft { saved: items, changed: result }) }

  changed = draft.changed_items(items, edits)
  if loops.find(Draft { saved: items, changed }) is some(found) { fail :contains_itself(found) }
  changed
}

fn put_all(edit items: Items, edit users: Users, changed: Items) {
  proved require users.knows_all(items)
  claim every id: PartId {
    identical(items.get(id), changed.get(id) else (old items).get(id))
  }

  claim users.knows_all(items)

  for id, item in changed {
    if items.get(id) is some(replaced) { users.forget(id, replaced) }
    users.record(id, item)
    items[id] = item
  }
}

// Removes a part that no entry names, along with its own entries.
export fn Bom.remove_part(edit self, part: PartId) fails Problem {
  claim if fails { identical(self, old self) }
  claim fails == (not (old @items).has(part) or any _, user in old @items { user.names(part) })
  claim if fails problem {
    (problem == :unknown_part(part) and not @items.has(part))
      or (problem is :named_by(assembly) and @items.get(assembly)?.names(part) == true)
  }

  claim if succeeds {
    every id: PartId {
      identical(@items.get(id), if id == part { none } else { (old @items).get(id) })
    }
  }

  if @users.of(part).min() is some(assembly) { fail :named_by(assembly) }
  removed = @items.get(part) else fail :unknown_part(part)
  @users.forget(part, removed)
  @items.swap_remove(part)
}

// Returns every part, in order of their numbers.
export fn Bom.parts(self) -> List<Part> {
  claim every i in 1..result.size { result[i - 1].id < result[i].id }
  claim every part: Part {
    result.has(part) == (@items.get(part.id)?.part(part.id) == part)
  }

  @items
    .map((id, item) => Part { id, source: item.source, is_product: item.is_product })
    .sorted_by(part => part.id)
}

// Returns an assembly's entries by line, then by buyer with the standard design first, and then by
// date. These and `parts` are all that the caller has to store.
export fn Bom.entries(self, assembly: PartId) -> List<Entry> fails Problem {
  claim if @items.has(assembly) { succeeds } else { fails :unknown_part(assembly) }
  claim if succeeds { terms.are_in_order(result) }
  claim if succeeds {
    every entry: Entry {
      result.has(entry)
        == (entry.key.assembly == assembly
          and editing.entry_in(@items.get(assembly), entry.key) == entry.content)
    }
  }

  item = @items.get(assembly) else fail :unknown_part(assembly)
  item.entries(assembly)
}

// Returns what an order needs, by level and then by part, using a buyer's design on a date.
// Finished subassemblies in stock are used first, and only the rest need parts. Rows of `ordered`
// or of `stock` for the same part are added up.
export fn Bom.needs(
  self,
  buyer: BuyerId,
  date: Int,
  ordered: [Amount],
  stock: [Amount],
) -> List<Need> fails Problem {
  claim if succeeds { orders.uses_stock_once(result, stock) }
  claim if succeeds {
    orders.is_balanced(result, Design { items: @items, buyer, date }, ordered)
  }

  // An order never takes more of a part than there is.
  claim if succeeds { orders.is_within_stock(result, stock) }
  claim if succeeds {
    orders.are_by_level(result, Design { items: @items, buyer, date }, ordered)
      and orders.can_be_supplied(result, Design { items: @items, buyer, date })
  }

  // A mistake in my order or stock is never passed over, and a good order is never refused.
  claim if succeeds {
    amounts.are_valid(ordered)
      and amounts.are_valid(stock)
      and is_date(date)
      and every amount in ordered { @items.has(amount.part) }
  }

  claim if fails problem {
    if is_date(date) {
      orders.has_fault(problem, Design { items: @items, buyer, date }, ordered, stock)
    } else {
      problem == :bad_date(date)
    }
  }

  claim if is_too_early(date) { fails }
  claim terminates

  orders.expand(Design { items: @items, buyer, date: read_date(date) }, ordered, stock)
}

// Returns what `needs` does, counting only the lots that suit the buyer's design on that date, and
// a picking list. A marked lot suits if its part is bought, or else holds the same total of each
// component under the mark as for the order, and each of those matches in turn.
export fn Bom.needs_from_lots(
  self,
  buyer: BuyerId,
  date: Int,
  ordered: [Amount],
  lots: [Lot],
) -> Plan fails Problem {
  spec order = Design { items: @items, buyer, date: Date.of(date) else first_date }

  claim if succeeds { picking.takes_only_what_suits(result, lots, order) }
  claim if succeeds { picking.leaves_no_suitable_lot(result, lots, order) }
  claim if succeeds { picking.add_up(result.picks, result.needs) }
  claim if succeeds {
    orders.are_needs(result.needs, order, ordered, picking.suitable(lots, order))
      and picking.is_picking_list(result.picks, result.needs, lots, picking.suitable(lots, order))
  }

  // A mistake in my order or lots is never passed over, and a good order is never refused.
  claim if succeeds {
    amounts.are_valid(ordered)
      and lot_checks.are_valid(lots)
      and is_date(date)
      and every amount in ordered { @items.has(amount.part) }
  }

  claim if fails problem {
    if is_date(date) {
      lot_checks.have_fault(problem, lots)
        or orders.has_fault(problem, order, ordered, picking.suitable(lots, order))
    } else {
      problem == :bad_date(date)
    }
  }

  claim if is_too_early(date) or lot_checks.have_early_date(lots) { fails }

  picking.plan(Design { items: @items, buyer, date: read_date(date) }, ordered, lots)
}

// Expands each shipment as `needs_from_lots` would for its date, earliest first and then in list
// order. They share the lots, so each takes only from what those before it left.
export fn Bom.needs_by_shipment(
  self,
  buyer: BuyerId,
  shipments: [Shipment],
  lots: [Lot],
) -> List<ShipmentPlan> fails Problem {
  spec order = Order { items: @items, buyer, shipments, lots }

  claim if succeeds { shipping.answers_each_by_date(result, shipments) }

  // Each shipment gets the design of its own date, at every level.
  claim if succeeds { order.is_planned_in_turn(result) }

  // No stock is promised twice, however many shipments want it.
  claim if succeeds { shipping.is_within_lots(result, lots) }

  // A mistake in my shipments or lots is never passed over, and a good order is never refused.
  claim if succeeds {
    lot_checks.are_valid(lots)
      and every shipment in shipments { shipping.is_valid(shipment, @items) }
  }

  claim if fails problem {
    lot_checks.have_fault(problem, lots) or order.has_fault(problem)
  }

  claim if shipping.have_early_date(shipments) or lot_checks.have_early_date(lots) { fails }

  Order { items: @items, buyer, shipments, lots }.plan()
}

// An order of one shipment gets the same rows and picks from both calls, or an answer from neither.
pub proof fn one_shipment_is_an_order_from_lots(
  bom: Bom,
  buyer: BuyerId,
  shipments: [Shipment],
  lots: [Lot],
) {
  require shipments.size == 1
  claim if bom.needs_from_lots(buyer, shipments[0].date, shipments[0].ordered, lots) returns plan {
    bom.needs_by_shipment(buyer, shipments, lots) returns rows
      and rows.size == 1
      and rows[0].plan == plan
  } else {
    not (bom.needs_by_shipment(buyer, shipments, lots) returns _)
  }
}

// Returns every product that a part goes into, at any depth, on some date from `first` through
// `last`. That's for one buyer, or with none, for any. They're in order of their numbers.
export fn Bom.products_using(
  self,
  part: PartId,
  buyer: BuyerId?,
  first: Int,
  last: Int,
) -> List<PartId> fails Problem {
  // No product that uses the part is missed, and no other is listed.
  claim if succeeds {
    where_used.are_products_using(result, @items, part, buyer, first, last)
  }

  claim succeeds == (@items.has(part) and is_date(first) and is_date(last) and first <= last)
  claim if is_too_early(first) or is_too_early(last) { fails }
  claim if fails problem {
    match problem {
      :unknown_part(id) => id == part and not @items.has(id)
      :bad_date(number) => (number == first or number == last) and not is_date(number)
      :backward_period => last < first
      else => false
    }
  }

  if not @items.has(part) { fail :unknown_part(part) }
  from = read_date(first)
  until = read_date(last) + 1
  if until <= from { fail :backward_period }
  where_used.products(@items, @users, part, buyer, Span { from, until })
}

// Returns the edits that would put `new_part` in place of `old_part` from a date, in the same
// quantities, on every line and in every buyer's variation. Pass them to `stranded_by` or `apply`.
export fn Bom.substitution(self, old_part: PartId, new_part: PartId, from: Int) -> List<Edit>
    fails Problem {
  claim succeeds == (@items.has(old_part) and @items.has(new_part) and is_date(from))
  claim if is_too_early(from) { fails }
  claim if fails problem {
    match problem {
      :unknown_part(id) => (id == old_part or id == new_part) and not @items.has(id)
      :bad_date(number) => number == from and not is_date(number)
      else => false
    }
  }

  // No part is redefined, and no buyer is given a variation that would hide later changeovers.
  claim if succeeds {
    every change in result { substitution.is_to_existing_design(change, @items) }
  }

  // Only a loop could have the edits refused.
  claim if succeeds { editing.are_faultless(@items, result) }
  claim if succeeds {
    every after: Items {
      if editing.are_made(after, @items, result) {
        Substitution { old_part, new_part, from }.is_done(after, @items)
      }
    }
  }

  if not @items.has(old_part) { fail :unknown_part(old_part) }
  if not @items.has(new_part) { fail :unknown_part(new_part) }
  change = Substitution { old_part, new_part, from: read_date(from) }
  change.edits(@items, @users.of(old_part).sorted())
}

// Returns the stock that these edits would leave useless, in order of part, without making them.
// That's each part whose last use they would bring forward, for all products and buyers, looking
// from `today` on. Edits that `apply` would refuse are refused here too.
export fn Bom.stranded_by(self, edits: [Edit], today: Int, stock: [Amount]) -> List<Stranded>
    fails Problem {
  // No stranded stock is missed, and stock that a product can still use is never called useless.
  claim if succeeds {
    any changed: Items {
      Draft { saved: @items, changed }.has_made(edits)
        and loops.adds_no_loop(Draft { saved: @items, changed })
        and stranding.are_all_stranded(result, Draft { saved: @items, changed }, today, stock)
        and stranding.miss_nothing(result, Draft { saved: @items, changed }, today, stock)
    }
  }

  claim if succeeds {
    stranding.are_in_order(result)
      and is_date(today)
      and editing.are_faultless(@items, edits)
      and amounts.are_valid(stock)
  }

  claim if is_too_early(today) or editing.have_early_date(edits) { fails } by {
    editing.early_date_is_a_fault(@items, edits)
  }

  claim if fails problem {
    is_reason_to_refuse(problem, @items, edits)
      or (problem == :bad_date(today) and not is_date(today))
      or amounts.have_fault(problem, stock)
  }

  changed = checked_changes(@items, edits)
  stranding.find(Draft { saved: @items, changed }, read_date(today), stock)
}

// Returns the lots that these edits would leave useless, and those whose marks they would make
// untrue, without making them. A marked lot has a use only for a design that it suits. What it
// holds is read from the bill as it stands, so correct the untrue marks once you make the edits.
// A mark is also untrue, even with no edits, if under it the lot is or holds an empty assembly.
export fn Bom.lots_stranded_by(self, edits: [Edit], today: Int, lots: [Lot]) -> Impact
    fails Problem {
  // I'm told of every lot that would be stranded and every mark that would be untrue, and no other.
  claim if succeeds {
    any changed: Items {
      Draft { saved: @items, changed }.has_made(edits)
        and loops.adds_no_loop(Draft { saved: @items, changed })
        and stranded_lots.is_impact(result, Draft { saved: @items, changed }, today, lots)
    }
  }

  claim if succeeds {
    is_date(today) and editing.are_faultless(@items, edits) and lot_checks.are_valid(lots)
  }

  claim if is_too_early(today)
      or editing.have_early_date(edits)
      or lot_checks.have_early_date(lots) {
    fails
  } by {
    editing.early_date_is_a_fault(@items, edits)
  }

  claim if fails problem {
    is_reason_to_refuse(problem, @items, edits)
      or (problem == :bad_date(today) and not is_date(today))
      or lot_checks.have_fault(problem, lots)
  }

  changed = checked_changes(@items, edits)
  stranded_lots.impact(Draft { saved: @items, changed }, read_date(today), lots)
}
