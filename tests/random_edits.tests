// Makes random edits to both the library and the model, and compares their answers after each.

import random { Rng }
import ../bom { Bom }
import ../core/terms {
  Amount, BuyerId, Edit, Lot, Pick, PartId, Plan, Problem, Shipment, ShipmentPlan, first_date,
  last_date,
}
import ./factory { amount, bought, key, made, marked, move, product, put, some_of, unmarked }
import ./model { Model, Walk, bad_days, buyers, days, designs, line_count, part_count }

fn any_part(edit rng: Rng) -> PartId { PartId(rng.below(part_count)) }
fn any_day(edit rng: Rng) -> Int { days[rng.below(days.size)] }
fn any_buyer(edit rng: Rng) -> BuyerId { buyers[rng.below(buyers.size)] }

// As in a real catalog, many entries have always applied.
fn any_start(edit rng: Rng) -> Int {
  match rng.below(30) {
    0 => bad_days[rng.below(bad_days.size)]
    1..=8 => first_date
    else => any_day(edit rng)
  }
}

fn any_quantity(edit rng: Rng) -> Int {
  if rng.below(30) == 0 { -rng.below(2) } else { 1 + rng.below(3) }
}

fn any_stock(edit rng: Rng) -> List<Amount> {
  List.filled_by(part_count, id => amount(PartId(id), rng.below(6)))
}

// One part in eight is never defined.
fn any_lots(edit rng: Rng) -> List<Lot> {
  List.filled_by(8, _ => {
    (part, quantity) = (PartId(rng.below(part_count + 1)), rng.below(6))
    design = designs[rng.below(designs.size)]
    if rng.below(5) == 0 {
      unmarked(part, quantity)
    } else {
      marked(part, quantity, design, any_day(edit rng))
    }
  })
}

fn any_edit(edit rng: Rng, plain: Model) -> Edit {
  buyer: BuyerId? = if rng.below(2) == 0 { none } else { buyers[rng.below(buyers.size - 1)] }
  fresh = key(any_part(edit rng), rng.below(line_count), any_start(edit rng), buyer)
  existing = rng.choice(plain.entries)?.key else fresh
  match rng.below(14) {
    0 => [product(fresh.assembly), made(fresh.assembly), bought(fresh.assembly)][rng.below(3)]
    1 => :erase(if rng.below(4) == 0 { fresh } else { existing })
    2 | 3 => move(existing, fresh.from)
    4 => put(key(existing.assembly, existing.line, fresh.from, buyer), :nothing)
    5 => put(key(existing.assembly, existing.line, fresh.from, existing.buyer), :standard)
    else => put(fresh, some_of(any_part(edit rng), any_quantity(edit rng)))
  }
}

fn expect_same_contents(bom: Bom, plain: Model) {
  expect bom.parts() == plain.parts.sorted_by(part => part.id)
  entries = bom.parts().flat_map(part => bom.entries(part.id))
  expect entries.size == plain.entries.size and Set.of(entries) == Set.of(plain.entries)
}

fn expect_same_needs(edit rng: Rng, bom: Bom, plain: Model) {
  (buyer, day, stock) = (any_buyer(edit rng), any_day(edit rng), any_stock(edit rng))
  ordered = List
    .filled_by(2, _ => amount(any_part(edit rng), rng.below(9)))
    .filter(row => plain.part(row.part) is not none)
  zeros = List.filled(part_count, 0)
  var walk = Walk { stock: stock.map(row => row.quantity), taken: zeros, short: zeros }
  for wanted in ordered { plain.supply(wanted, buyer, day, edit walk) }
  if not walk.empty.is_empty() {
    expect bom.needs(buyer, day, ordered, stock) fails :empty_assembly(id) and walk.empty.has(id)
    return
  }

  needs = bom.needs(buyer, day, ordered, stock)
  for at in 0..part_count {
    row = needs.first_where(need => need.part == PartId(at))
    expect (row?.from_stock else 0) == walk.taken[at] and (row?.shortfall else 0) == walk.short[at]
  }

  expect needs.map(need => (need.level, need.part)).is_sorted()
  var levels = copy zeros
  for wanted in ordered { plain.descend(wanted.part, 0, buyer, day, edit levels) }
  for need in needs {
    expect plain.part(need.part)?.source == need.source and need.level == levels[Int(need.part)]
    for below in needs.filter(other => plain.contains(need.part, other.part, buyer, day)) {
      expect need.level < below.level
    }
  }
}

// The rows are those that `needs` gives for what's left of the lots that the model finds suitable.
fn expected_plan(
  bom: Bom,
  plain: Model,
  buyer: BuyerId,
  shipment: Shipment,
  lots: [Lot],
  earlier: [Pick],
) -> Plan {
  stock = List.filled_by(lots.size, at => {
    left = lots[at].quantity - earlier.filter(pick => pick.lot == at).sum(pick => pick.quantity)
    amount(lots[at].part, if plain.suits(lots[at], plain, buyer, shipment.date) { left } else { 0 })
  })

  needs = bom.needs(buyer, shipment.date, shipment.ordered, stock)
  var picks = List<Pick>()
  for at, lot in lots {
    need = needs.first_where(need => need.part == lot.part) else continue
    taken = picks.filter(pick => pick.part == lot.part).sum(pick => pick.quantity)
    suits = plain.suits(lot, plain, buyer, shipment.date)
    quantity = min(stock[at].quantity, need.required - taken)
    if lot.quantity > 0 {
      picks.push(Pick { lot: at, part: lot.part, suits, quantity })
    }
  }

  Plan { needs, picks }
}

fn any_order(edit rng: Rng, size: Size) -> List<Amount> {
  List.filled_by(size, _ => amount(any_part(edit rng), rng.below(9)))
}

fn expect_same_picks(edit rng: Rng, bom: Bom, plain: Model) {
  (buyer, day, lots) = (any_buyer(edit rng), any_day(edit rng), any_lots(edit rng))
  ordered = any_order(edit rng, 3)
  only = Shipment { date: day, ordered }
  plan = expected_plan(bom, plain, buyer, only, lots, []) catch reason {
    expect bom.needs_from_lots(buyer, day, ordered, lots) fails problem and problem == reason
    expect bom.needs_by_shipment(buyer, [only], lots) fails problem and problem == reason
    return
  }

  expect bom.needs_from_lots(buyer, day, ordered, lots) == plan
  expect bom.needs_by_shipment(buyer, [only], lots).map(it => it.plan) == [plan]
}

fn expect_same_shipments(edit rng: Rng, bom: Bom, plain: Model) {
  (buyer, lots) = (any_buyer(edit rng), any_lots(edit rng))
  loads = List.filled_by(rng.below(6), _ => any_order(edit rng, rng.below(3)))
  var shipments = List<Shipment>(), plans = List<ShipmentPlan>()
  for ordered in loads {
    shipments.push(Shipment { date: any_day(edit rng), ordered })
  }

  for date in days {
    for at, shipment in shipments {
      if shipment.date != date { continue }
      earlier = plans.flat_map(it => it.plan.picks)
      plan = expected_plan(bom, plain, buyer, shipment, lots, earlier) catch reason {
        expect bom.needs_by_shipment(buyer, shipments, lots) fails problem and problem == reason
        return
      }

      plans.push(ShipmentPlan { shipment: at, date, plan })
    }
  }

  expect bom.needs_by_shipment(buyer, shipments, lots) == plans
}

fn expect_same_products(edit rng: Rng, bom: Bom, plain: Model) {
  part = rng.choice(plain.parts)?.id else return
  first = rng.below(days.size)
  last = first + rng.below(days.size - first)
  period = days[first..last + 1]
  buyer = any_buyer(edit rng)
  expect bom.products_using(part, none, days[first], days[last])
    == plain.products_using(part, buyers, period)
  expect bom.products_using(part, buyer, days[first], days[last])
    == plain.products_using(part, [buyer], period)
}

// From the date on, the new part stands wherever the old one did, and nothing else differs.
fn expect_exact_substitution(edit rng: Rng, bom: Bom, plain: Model) {
  old_part = rng.choice(plain.parts)?.id else return
  new_part = rng.choice(plain.parts)?.id else return
  from = any_day(edit rng)
  edits = bom.substitution(old_part, new_part, from)
  expect plain.first_faults(edits) == []

  next = plain.edited(edits) else panic("the edits have no faults")
  for part in plain.parts {
    for buyer in buyers {
      for day in days {
        swapped = plain.components(part.id, buyer, day).map(row => {
          if day >= from and row.part == old_part { amount(new_part, row.quantity) } else { row }
        })

        expect next.components(part.id, buyer, day) == swapped
      }
    }
  }
}

// Returns the model after the edits, which are made in the library too.
fn edit_both(edit rng: Rng, edit bom: Bom, plain: Model) -> Model {
  edits = List.filled_by(1 + rng.below(3), _ => any_edit(edit rng, plain))
  next = plain.after(edits) else {
    expect bom.stranded_by(edits, last_date, []) fails problem and is_true(problem, plain, edits)
    expect bom.lots_stranded_by(edits, last_date, []) fails problem
      and is_true(problem, plain, edits)
    expect bom.apply(edits) fails problem and is_true(problem, plain, edits)
    return plain
  }

  (today, stock) = (any_day(edit rng), any_stock(edit rng))
  expect bom.stranded_by(edits, today, stock) == plain.stranded(next, today, stock)
  lots = any_lots(edit rng)
  expect bom.lots_stranded_by(edits, today, lots) == plain.impact(next, today, lots)
  bom.apply(edits)
  next
}

fn is_true(problem: Problem, plain: Model, edits: [Edit]) -> Bool {
  :contains_itself(found) = problem else return plain.first_faults(edits).has(problem)
  next = plain.edited(edits) else return false
  buyer = found.buyer else buyers[buyers.size - 1]
  days.has(found.date)
    and next.components(found.assembly, buyer, found.date).any(row => row.part == found.through)
    and next.contains(found.through, found.assembly, buyer, found.date)
}

fn remove_from_both(part: PartId, edit bom: Bom, plain: Model) -> Model {
  next = plain.without(part) else {
    if plain.part(part) is none {
      expect bom.remove_part(part) fails :unknown_part(id) and id == part
    } else {
      expect bom.remove_part(part) fails :named_by(id) and plain.naming(part).has(id)
    }

    return plain
  }

  bom.remove_part(part)
  next
}

test "the library agrees with the plain model" (seed: u64) {
  var rng = random.new(seed), bom = Bom.new()
  start = [product(0), product(1), made(2), made(3), made(4), bought(5), bought(6)]
  bom.apply(start)

  var plain = Model {}.after(start) else panic("those are plain definitions")
  for _ in 0..40 {
    plain = if rng.below(20) == 0 {
      remove_from_both(any_part(edit rng), edit bom, plain)
    } else {
      edit_both(edit rng, edit bom, plain)
    }

    expect_same_contents(bom, plain)
    expect_same_needs(edit rng, bom, plain)
    expect_same_picks(edit rng, bom, plain)
    expect_same_shipments(edit rng, bom, plain)
    expect_same_products(edit rng, bom, plain)
  }

  expect_exact_substitution(edit rng, bom, plain)

  // What the caller stored loads again, in one call.
  var loaded = Bom.new()
  loaded.apply(plain.parts.map(part => Edit.define(part)) + plain.entries.map(it => Edit.put(it)))
  expect_same_contents(loaded, plain)
}
