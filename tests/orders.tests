import ../bom { Bom }
import ../core/terms { Amount, BuyerId, PartId }
import ./factory {
  amount, bed, brass_handle, drawer, furniture, handle_line, key, made, march, move, osaka, oslo,
  panel, put, rows, screw, screw_bag, some_of, steel_handle, three_handles, today, wardrobe,
  zinc_entry, zinc_from, zinc_handle,
}

fn handles_of_a_bed(bom: Bom, buyer: BuyerId, date: Int) -> List<Amount> {
  bom.needs(buyer, date, [amount(bed, 1)], [])
    .filter(need => [steel_handle, zinc_handle, brass_handle].has(need.part))
    .map(need => amount(need.part, need.required))
}

test "an order is expanded level by level, into parts to make and to buy" {
  needs = furniture().needs(oslo, today, [amount(wardrobe, 10)], [])
  expect needs.map(need => (need.level, need.part, need.source, need.shortfall)) == [
    (0, wardrobe, :made, 10),
    (1, drawer, :made, 30),
    (2, screw_bag, :made, 50),
    (2, panel, :bought, 80),
    (2, steel_handle, :bought, 30),
    (3, screw, :bought, 400),
  ]
}

test "stock that several branches need is deducted once" {
  stock = [amount(drawer, 15), amount(screw_bag, 5), amount(screw, 100), amount(panel, 1000)]
  expect rows(furniture().needs(oslo, today, [amount(wardrobe, 10), amount(bed, 5)], stock)) == [
    (wardrobe, 0, 10),
    (bed, 0, 5),
    (drawer, 15, 25),
    (screw_bag, 5, 40),
    (panel, 95, 0),
    (steel_handle, 0, 25),
    (screw, 100, 250),
  ]
}

test "a subassembly that's all in stock needs no parts" {
  expect rows(furniture().needs(oslo, today, [amount(bed, 1)], [amount(drawer, 9)]))
    == [(bed, 0, 1), (drawer, 2, 0), (panel, 0, 4), (screw, 0, 6)]
}

test "a level counts branches that need nothing made" {
  ordered = [amount(bed, each(0, 1)), amount(screw, 5)]
  needs = furniture().needs(oslo, today, ordered, [amount(bed, 1)])
  expect needs.filter(need => need.part == screw).map(need => (need.level, need.required))
    == [(3, 5)]
}

test "spares that are ordered beside a product share its stock" {
  ordered = [amount(screw, 3), amount(screw_bag, 1), amount(screw, 1)]
  expect rows(furniture().needs(oslo, today, ordered, [amount(screw, 5), amount(screw, 5)]))
    == [(screw_bag, 0, 1), (screw, 10, 2)]
}

test "an order gets its buyer's design on its date" {
  var bom = furniture()
  bom.apply([
    zinc_from(march),
    put(key(drawer, handle_line, buyer: oslo), some_of(brass_handle, 2)),
  ])

  expect handles_of_a_bed(bom, osaka, 2027_02_28) == [amount(steel_handle, 2)]
  expect handles_of_a_bed(bom, osaka, march) == [amount(zinc_handle, 2)]
  expect handles_of_a_bed(bom, oslo, march) == [amount(brass_handle, 4)]
}

test "an order of nothing needs nothing, and stock of an unknown part is passed over" {
  expect furniture().needs(oslo, today, [], []) == []
  expect furniture().needs(oslo, today, [amount(bed, 0)], [amount(99, 1)]) == []
}

test "an assembly with no design can be taken from stock, but not made" {
  var bom = furniture()
  bom.apply([made(50)])
  expect rows(bom.needs(oslo, today, [amount(50, 2)], [amount(50, 2)])) == [(PartId(50), 2, 0)]
  expect bom.needs(oslo, today, [amount(50, 3)], [amount(50, 2)]) fails :empty_assembly(50)
}

test "bad orders and stock are refused" {
  bom = furniture()
  most = Int.max_value()
  expect bom.needs(oslo, 2027_02_29, [], []) fails :bad_date(_)
  expect bom.needs(oslo, today, [amount(99, 1)], []) fails :unknown_part(99)
  expect bom.needs(oslo, today, [amount(bed, -1)], []) fails :bad_quantity(_)
  expect bom.needs(oslo, today, [], [amount(bed, -1)]) fails :bad_quantity(_)
  expect bom.needs(oslo, today, [amount(screw_bag, most / 8 + 1)], []) fails :too_large(_)
  expect bom.needs(oslo, today, [], [amount(screw, most), amount(screw, 1)]) fails :too_large(_)
  expect bom.needs(oslo, today, [amount(screw_bag, most / 8)], [])[1].required == most - 7
}

test "a drawer in stock is used whichever handle the buyer's design has" {
  var bom = furniture()
  bom.apply([put(key(drawer, handle_line, buyer: oslo), some_of(brass_handle, 2))])
  needs = bom.needs(each(oslo, osaka), today, [amount(drawer, 2)], [amount(drawer, 2)])
  expect rows(needs) == [(drawer, 2, 0)]
}

test "stock of an old part is used up only if its changeover is put off" {
  var bom = three_handles()
  (ordered, stock) = ([amount(drawer, 2)], [amount(steel_handle, 9)])
  expect rows(bom.needs(oslo, march, ordered, stock)) == [(drawer, 0, 2), (zinc_handle, 0, 2)]

  bom.apply([move(zinc_entry, march + 1)])
  expect rows(bom.needs(oslo, march, ordered, stock)) == [(drawer, 0, 2), (steel_handle, 2, 0)]
}

test "negative stock is refused even if the order doesn't need that part" {
  row = amount(each(zinc_handle, PartId(99)), -1)
  expect furniture().needs(oslo, today, [amount(bed, 1)], [row]) fails :bad_quantity(bad)
    and bad == row
}
