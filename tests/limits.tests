// The answers that README.md warns of under "Limits".

import ../bom { Bom }
import ../core/terms { Amount, BuyerId, Edit, Impact, PartId, Shipment, Stranded, StrandedLot }
import ./factory {
  amount, april, bed, bought, brass_for_oslo, brass_handle, drawer, february, handle_line, key,
  made, march, marked, move, osaka, oslo, picks, product, put, rows, some_of, standard, steel_entry,
  steel_handle, today, unmarked, wardrobe, zinc_entry, zinc_from, zinc_handle,
}

const end_of_february = 2027_02_28
const ten_wardrobes = [amount(wardrobe, 10)]
const hundred_wardrobes = [amount(wardrobe, 100)]
const steel_drawers = [marked(drawer, 300, standard)]

fn handles_to_buy(bom: Bom, buyer: BuyerId, date: Int, ordered: [Amount]) -> List<Amount> {
  bom.needs(buyer, date, ordered, [])
    .filter(need => [steel_handle, zinc_handle, brass_handle].has(need.part))
    .map(need => amount(need.part, need.shortfall))
}

test "a shipment takes lots in list order, even one that a later shipment has more need of" {
  var bom = brass_for_oslo()
  bom.apply([zinc_from(march)])
  shipments = [
    Shipment { date: end_of_february, ordered: ten_wardrobes },
    Shipment { date: march, ordered: ten_wardrobes },
  ]

  (any_design, outgoing) = (unmarked(drawer, 30), marked(drawer, 30, standard))
  wasteful = bom.needs_by_shipment(osaka, shipments, [any_design, outgoing])
  expect wasteful.map(it => picks(it.plan))
    == [[(0, true, 30), (1, true, 0)], [(0, true, 0), (1, false, 0)]]
  expect wasteful.map(it => rows(it.plan.needs)[1]) == [(drawer, 30, 0), (drawer, 0, 30)]

  thrifty = bom.needs_by_shipment(osaka, shipments, [outgoing, any_design])
  expect thrifty.map(it => picks(it.plan))
    == [[(0, true, 30), (1, true, 0)], [(0, false, 0), (1, true, 30)]]
  expect thrifty.map(it => rows(it.plan.needs)[1]) == [(drawer, 30, 0), (drawer, 30, 0)]
}

test "a mistyped buyer gets the standard design" {
  expect handles_to_buy(brass_for_oslo(), 99, february, ten_wardrobes) == [amount(steel_handle, 30)]
}

test "putting off a line's first entry leaves the line empty until then" {
  var bom = brass_for_oslo()
  bom.apply([move(steel_entry, march)])
  expect rows(bom.needs(osaka, end_of_february, ten_wardrobes, []))[1] == (drawer, 0, 30)
  expect handles_to_buy(bom, osaka, end_of_february, ten_wardrobes) == []
  expect handles_to_buy(bom, osaka, march, ten_wardrobes) == [amount(steel_handle, 30)]
  expect handles_to_buy(bom, oslo, end_of_february, ten_wardrobes) == [amount(brass_handle, 60)]
}

test "putting off a substitution doesn't bring back an entry that it replaced on its own date" {
  var bom = brass_for_oslo()
  two_steel = put(key(drawer, handle_line, march), some_of(steel_handle, 2))
  bom.apply([two_steel])
  bom.apply(bom.substitution(steel_handle, zinc_handle, march))
  bom.apply([move(zinc_entry, april)])
  expect handles_to_buy(bom, osaka, 2027_03_15, ten_wardrobes) == [amount(steel_handle, 30)]

  bom.apply([two_steel])
  expect handles_to_buy(bom, osaka, 2027_03_15, ten_wardrobes) == [amount(steel_handle, 60)]
  expect handles_to_buy(bom, osaka, april, ten_wardrobes) == [amount(zinc_handle, 60)]
}

test "a substitution doesn't reach later edits until it's made again" {
  var bom = brass_for_oslo()
  one_bed = [amount(bed, 1)]
  bom.apply(bom.substitution(steel_handle, zinc_handle, march))
  bom.apply([product(bed), put(key(bed, 1), some_of(steel_handle, 2))])
  expect handles_to_buy(bom, osaka, april, one_bed) == [amount(steel_handle, 2)]

  bom.apply(bom.substitution(steel_handle, zinc_handle, march))
  expect handles_to_buy(bom, osaka, april, one_bed) == [amount(zinc_handle, 2)]
  expect handles_to_buy(bom, osaka, end_of_february, one_bed) == [amount(steel_handle, 2)]
}

test "making an assembly bought makes its lots suit every buyer, with no warning" {
  var bom = brass_for_oslo()
  before = bom.needs_from_lots(oslo, february, hundred_wardrobes, steel_drawers)
  expect picks(before) == [(0, false, 0)] and rows(before.needs)[1] == (drawer, 0, 300)

  edits = bom.entries(drawer).map(entry => Edit.erase(entry.key)) + [bought(drawer)]
  expect bom.lots_stranded_by(edits, today, steel_drawers)
    == Impact { stranded: [], untrue_marks: [] }

  bom.apply(edits)
  expect picks(bom.needs_from_lots(oslo, february, hundred_wardrobes, steel_drawers))
    == [(0, true, 300)]
}

const bought_drawer: PartId = 30

test "substituting a new, bought part has a date, and keeps each lot to its own design" {
  var bom = brass_for_oslo()
  bom.apply([bought(bought_drawer)])
  edits = bom.substitution(drawer, bought_drawer, march)
  expect bom.lots_stranded_by(edits, today, steel_drawers) == Impact {
    stranded: [StrandedLot { lot: 0, part: drawer, quantity: 300, from: march }],
    untrue_marks: [],
  }

  bom.apply(edits)
  expect picks(bom.needs_from_lots(oslo, february, hundred_wardrobes, steel_drawers))
    == [(0, false, 0)]
  expect picks(bom.needs_from_lots(osaka, february, hundred_wardrobes, steel_drawers))
    == [(0, true, 300)]

  later = bom.needs_from_lots(each(oslo, osaka), march, hundred_wardrobes, steel_drawers)
  expect rows(later.needs) == [(wardrobe, 0, 100), (bought_drawer, 0, 300)] and later.picks == []
  expect later.needs[1].source == :bought
}

test "nothing warns of the stock that removing a product strands, unless it's asked about first" {
  var bom = brass_for_oslo()
  stock = [amount(steel_handle, 700)]
  expect bom.stranded_by([made(wardrobe)], today, stock)
    == [Stranded { part: steel_handle, quantity: 700, from: today }]

  expect bom.remove_part(wardrobe) succeeds
  expect bom.stranded_by([], today, stock) == []
}
