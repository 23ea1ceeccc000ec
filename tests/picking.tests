import ../bom { Bom }
import ../core/terms { BuyerId, Lot, PartId, Plan }
import ./factory {
  amount, brass_for_oslo, brass_handle, drawer, february, handle_line, june, key, march, marked,
  osaka, oslo, picks, put, rows, screw, screw_bag, some_of, standard, steel_handle, unmarked,
  wardrobe, zinc_from, zinc_handle,
}

fn order(bom: Bom, buyer: BuyerId, wardrobes: Int, lots: [Lot], date: Int = february) -> Plan {
  bom.needs_from_lots(buyer, date, [amount(wardrobe, wardrobes)], lots)
}

fn suits(bom: Bom, lot: Lot, buyer: BuyerId, date: Int = february) -> Bool {
  order(bom, buyer, 1, [lot], date).picks[0].suits
}

test "each buyer takes only the drawers that have its handles" {
  lots = [marked(drawer, 300, standard), marked(drawer, 40, oslo)]
  for_oslo = order(brass_for_oslo(), oslo, 100, lots)
  expect rows(for_oslo.needs) == [
    (wardrobe, 0, 100),
    (drawer, 40, 260),
    (screw_bag, 0, 260),
    (brass_handle, 0, 520),
    (screw, 0, 2080),
  ]
  expect picks(for_oslo) == [(0, false, 0), (1, true, 40)]

  for_osaka = order(brass_for_oslo(), osaka, 100, lots)
  expect rows(for_osaka.needs) == [(wardrobe, 0, 100), (drawer, 300, 0)]
  expect picks(for_osaka) == [(0, true, 300), (1, false, 0)]
}

test "lots are taken in list order, and only those of a part with a row are listed" {
  plan = order(brass_for_oslo(), osaka, 10, [
    unmarked(drawer, 10),
    marked(drawer, 50, oslo),
    marked(drawer, 15, standard),
    marked(drawer, 20, osaka),
    unmarked(drawer, 5),
    unmarked(screw_bag, 9),
  ])

  expect picks(plan) == [(0, true, 10), (1, false, 0), (2, true, 15), (3, true, 5), (4, true, 0)]
  expect plan.picks.all(pick => pick.part == drawer)
}

test "a changeover deep inside a lot decides which dates it suits" {
  var bom = brass_for_oslo()
  bom.apply([put(key(screw_bag, 1, march), some_of(screw, 10))])
  lots = [
    marked(wardrobe, 2, osaka),
    marked(drawer, 5, osaka, march),
    marked(screw_bag, 4, oslo, march),
    marked(screw, 7, oslo),
  ]

  after = order(bom, osaka, 4, lots, march)
  expect picks(after) == [(0, false, 0), (1, true, 5), (2, true, 4), (3, true, 7)]
  expect rows(after.needs)
    == [(wardrobe, 0, 4), (drawer, 5, 7), (screw_bag, 4, 3), (steel_handle, 0, 7), (screw, 7, 23)]

  before = order(bom, osaka, 4, lots, 2027_02_28)
  expect picks(before) == [(0, true, 2), (1, false, 0), (2, false, 0), (3, true, 7)]
  expect rows(before.needs)
    == [(wardrobe, 2, 2), (drawer, 0, 6), (screw_bag, 0, 6), (steel_handle, 0, 6), (screw, 7, 41)]
}

test "a component's total has to be the same, whichever lines hold it" {
  var bom = brass_for_oslo()
  bom.apply([put(key(drawer, handle_line, buyer: osaka), some_of(brass_handle, 1))])
  expect not suits(bom, marked(drawer, 1, oslo), osaka)

  bom.apply([put(key(drawer, 9, buyer: osaka), some_of(brass_handle, 1))])
  expect suits(bom, marked(drawer, 1, oslo), osaka)
}

test "a lot suits again once its design comes back" {
  var bom = brass_for_oslo()
  bom.apply([zinc_from(march), put(key(drawer, handle_line, june), some_of(steel_handle, 1))])

  expect not suits(bom, marked(drawer, 1, standard), osaka, 2027_05_31)
  expect suits(bom, marked(drawer, 1, standard), osaka, june)
}

test "totals past 64 bits are still told apart" {
  var bom = brass_for_oslo()
  bom.apply([7, 8].map(line => put(key(drawer, line), some_of(screw, Int.max_value()))))
  bom.apply([put(key(drawer, 9, march), some_of(screw, 1))])
  lots = [marked(drawer, 3, standard, march), marked(drawer, 3, standard)]
  expect picks(order(bom, osaka, 1, lots)) == [(0, false, 0), (1, true, 3)]
}

test "a lot that was built before its part had any lines doesn't suit" {
  var bom = brass_for_oslo()
  bom.apply([:erase(key(screw_bag, 1)), put(key(screw_bag, 1, february), some_of(screw, 8))])
  expect not suits(bom, marked(drawer, 1, osaka), osaka)
}

test "an order is refused for a mistake in any lot" {
  bom = brass_for_oslo()
  bad = each(27_01_01, 2027_02_29)
  expect order(bom, oslo, 1, [marked(99, 0, oslo, bad)]) fails :bad_date(number) and number == bad

  part = each(drawer, zinc_handle, PartId(99))
  expect order(bom, oslo, 1, [marked(part, -1, standard)]) fails :bad_quantity(row)
    and row == amount(part, -1)
  halves = [marked(part, 1 << 62, oslo), marked(part, 1 << 62, standard)]
  expect order(bom, oslo, 1, halves) fails :too_large(id) and id == part
}

test "an order from lots is refused for the same mistakes as any other" {
  var bom = brass_for_oslo()
  expect order(bom, oslo, 1, [], 2027_02_29) fails :bad_date(2027_02_29)
  expect order(bom, oslo, -1, []) fails :bad_quantity(_)
  expect order(bom, oslo, Int.max_value(), []) fails :too_large(_)
  expect bom.needs_from_lots(oslo, march, [amount(99, 1)], []) fails :unknown_part(_)

  bom.apply([:erase(key(screw_bag, 1))])
  expect order(bom, oslo, 1, []) fails :empty_assembly(id) and id == screw_bag
}

test "lots of 0 or of an unknown part are passed over, and keep their positions" {
  bom = brass_for_oslo()
  plan = order(bom, oslo, 1, [marked(99, 5, oslo), unmarked(drawer, 0), unmarked(drawer, 2)])
  expect plan.needs == bom.needs(oslo, february, [amount(wardrobe, 1)], [amount(drawer, 2)])
  expect picks(plan) == [(2, true, 2)]
}
