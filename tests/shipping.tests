import ../bom { Bom }
import ../core/terms { Amount, PartId, Plan, Shipment }
import ./factory {
  amount, april, brass_for_oslo, brass_handle, drawer, february, january, key, march, marked, osaka,
  oslo, picks, put, rows, screw, screw_bag, standard, steel_handle, unmarked, wardrobe, zinc_from,
  zinc_handle,
}

fn bill_with_changeover() -> Bom {
  var bom = brass_for_oslo()
  bom.apply([zinc_from(march)])
  bom
}

fn ship(date: Int, ordered: [Amount]) -> Shipment { Shipment { date, ordered } }
fn wardrobes(count: Int) -> List<Amount> { [amount(wardrobe, count)] }

test "each shipment gets the handle of its own date" {
  shipments = [ship(2027_02_28, wardrobes(10)), ship(march, wardrobes(20))]
  expect bill_with_changeover()
      .needs_by_shipment(osaka, shipments, [])
      .map(it => rows(it.plan.needs))
    == [
      [
        (wardrobe, 0, 10),
        (drawer, 0, 30),
        (screw_bag, 0, 30),
        (steel_handle, 0, 30),
        (screw, 0, 240),
      ],
      [
        (wardrobe, 0, 20),
        (drawer, 0, 60),
        (screw_bag, 0, 60),
        (zinc_handle, 0, 60),
        (screw, 0, 480),
      ],
    ]
  expect bill_with_changeover()
      .needs_by_shipment(oslo, shipments, [])
      .map(it => rows(it.plan.needs))
    == [
      [
        (wardrobe, 0, 10),
        (drawer, 0, 30),
        (screw_bag, 0, 30),
        (brass_handle, 0, 60),
        (screw, 0, 240),
      ],
      [
        (wardrobe, 0, 20),
        (drawer, 0, 60),
        (screw_bag, 0, 60),
        (brass_handle, 0, 120),
        (screw, 0, 480),
      ],
    ]
}

test "shipments are answered by date and then in list order, even if they're empty" {
  shipments = [
    ship(april, wardrobes(3)),
    ship(february, wardrobes(2)),
    ship(april, wardrobes(1)),
    ship(january, []),
  ]

  plans = bill_with_changeover().needs_by_shipment(osaka, shipments, [])
  expect plans.map(it => (it.shipment, it.date))
    == [(3, january), (1, february), (0, april), (2, april)]
  expect plans[0].plan == Plan { needs: [], picks: [] }
  expect plans[1..].map(it => rows(it.plan.needs)[3])
    == [(steel_handle, 0, 6), (zinc_handle, 0, 9), (zinc_handle, 0, 3)]
}

test "a shipment's date decides which lots suit it" {
  shipments = [ship(2027_02_28, wardrobes(10)), ship(march, wardrobes(20))]
  lots = [marked(drawer, 12, standard), marked(drawer, 100, standard, march)]
  plans = bill_with_changeover().needs_by_shipment(osaka, shipments, lots)
  expect picks(plans[0].plan) == [(0, true, 12), (1, false, 0)]
  expect rows(plans[0].plan.needs) == [
    (wardrobe, 0, 10),
    (drawer, 12, 18),
    (screw_bag, 0, 18),
    (steel_handle, 0, 18),
    (screw, 0, 144),
  ]
  expect picks(plans[1].plan) == [(0, false, 0), (1, true, 60)]
  expect rows(plans[1].plan.needs) == [(wardrobe, 0, 20), (drawer, 60, 0)]
}

test "each shipment has its own levels and picking list" {
  shipments = [ship(february, [amount(screw_bag, 5)]), ship(march, wardrobes(1))]
  plans = bill_with_changeover().needs_by_shipment(osaka, shipments, [unmarked(zinc_handle, 2)])
  expect plans.map(it => it.plan.needs.map(need => (need.part, need.level))) == [
    [(screw_bag, 0), (screw, 1)],
    [(wardrobe, 0), (drawer, 1), (screw_bag, 2), (zinc_handle, 2), (screw, 3)],
  ]
  expect plans.map(it => picks(it.plan)) == [[], [(0, true, 2)]]
  expect rows(plans[1].plan.needs)[3] == (zinc_handle, 2, 1)
}

test "an order of one shipment is the same as an order from lots" {
  bom = bill_with_changeover()
  lots = [marked(drawer, 300, standard), marked(drawer, 40, oslo)]
  plans = bom.needs_by_shipment(oslo, [ship(february, wardrobes(100))], lots).map(it => it.plan)
  expect plans == [bom.needs_from_lots(oslo, february, wardrobes(100), lots)]
  expect picks(plans[0]) == [(0, false, 0), (1, true, 40)]
  expect rows(plans[0].needs) == [
    (wardrobe, 0, 100),
    (drawer, 40, 260),
    (screw_bag, 0, 260),
    (brass_handle, 0, 520),
    (screw, 0, 2080),
  ]
}

test "a fault in any shipment has the whole order refused" {
  var bom = bill_with_changeover()
  bom.apply([put(key(screw_bag, 1, april), :nothing)])
  first = ship(february, wardrobes(1))

  bad = each(2027_02_29, 27_03_01, Int.min_value(), Int.max_value())
  expect bom.needs_by_shipment(
    osaka,
    [first, ship(bad, each(wardrobes(1), []))],
    [],
  ) fails :bad_date(number) and number == bad
  expect bom.needs_by_shipment(
    osaka,
    [first, ship(march, [amount(99, 1)])],
    [],
  ) fails :unknown_part(id) and id == 99
  expect bom.needs_by_shipment(osaka, [first, ship(march, wardrobes(-1))], []) fails :bad_quantity(
    row
  ) and row == amount(wardrobe, -1)
  expect bom.needs_by_shipment(osaka, [first, ship(april, wardrobes(1))], []) fails :empty_assembly(
    id
  ) and id == screw_bag
  expect bom.needs_by_shipment(
    osaka,
    [first, ship(march, wardrobes(Int.max_value()))],
    [],
  ) fails :too_large(id) and id == drawer
}

test "an order with no shipments is empty, but its lots are still checked" {
  bom = bill_with_changeover()
  expect bom.needs_by_shipment(osaka, [], [unmarked(drawer, 5)]) == []
  expect bom.needs_by_shipment(osaka, [], [unmarked(drawer, -1)]) fails :bad_quantity(row)
    and row == amount(drawer, -1)
  expect bom.needs_by_shipment(osaka, [], [marked(drawer, 1, oslo, 27_03_01)]) fails :bad_date(
    27_03_01
  )
  expect bom.needs_by_shipment(
    osaka,
    [],
    List.filled(2, unmarked(drawer, 1 << 62)),
  ) fails :too_large(id) and id == drawer
}

test "a lot that suits several shipments is deducted once, for the earliest first" {
  shipments = [ship(march, wardrobes(4)), ship(february, wardrobes(10)), ship(march, wardrobes(1))]
  plans = bill_with_changeover().needs_by_shipment(osaka, shipments, [unmarked(drawer, 40)])
  expect plans.map(it => picks(it.plan)) == [[(0, true, 30)], [(0, true, 10)], [(0, true, 0)]]
  expect plans.map(it => rows(it.plan.needs)[1])
    == [(drawer, 30, 0), (drawer, 10, 2), (drawer, 0, 3)]
}

test "a lot that an earlier shipment used up can't stand in for an empty assembly" {
  var bom = bill_with_changeover()
  bom.apply([put(key(screw_bag, 1, april), :nothing)])
  shipments = [ship(february, wardrobes(1)), ship(april, wardrobes(1))]
  plans = bom.needs_by_shipment(osaka, shipments, [unmarked(screw_bag, 6)])
  expect picks(plans[1].plan) == [(0, true, 3)]
  expect bom.needs_by_shipment(osaka, shipments, [unmarked(screw_bag, 5)]) fails :empty_assembly(id)
    and id == screw_bag
}

test "only each shipment's own totals have to fit in 64 bits" {
  most = Int.max_value()
  shipments = [ship(march, [amount(screw, most)]), ship(march, [amount(screw, most)])]
  plans = bill_with_changeover().needs_by_shipment(osaka, shipments, [unmarked(screw, most)])
  expect plans.map(it => rows(it.plan.needs)) == [[(screw, most, 0)], [(screw, 0, most)]]
}
