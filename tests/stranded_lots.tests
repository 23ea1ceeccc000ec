import ../bom { Bom }
import ../core/terms { BuyerId, Edit, Lot, PartId, StrandedLot, first_date }
import ./factory {
  amount, april, bought, brass_for_oslo, drawer, february, handle_line, june, key, made, march,
  marked, may, move, osaka, oslo, picks, product, put, screw, screw_bag, some_of, standard,
  steel_entry, steel_handle, today, unmarked, wardrobe, zinc_entry, zinc_from, zinc_handle,
}

// Returns the position and date of each stranded lot, and then the positions of the untrue marks.
fn impact(bom: Bom, edits: [Edit], lots: [Lot]) -> (List<(Int, Int)>, List<Int>) {
  found = bom.lots_stranded_by(edits, today, lots)
  (found.stranded.map(row => (row.lot, row.from)), found.untrue_marks)
}

fn shelves() -> List<Lot> {
  [
    marked(drawer, 300, standard),
    marked(drawer, 40, oslo),
    unmarked(drawer, 20),
    marked(wardrobe, 5, osaka),
    unmarked(steel_handle, 700),
  ]
}

test "changing a handle strands the finished stock that has the old one" {
  found = brass_for_oslo().lots_stranded_by([zinc_from(march)], today, shelves())
  expect found.untrue_marks == []
  expect found.stranded == [
    StrandedLot { lot: 0, part: drawer, quantity: 300, from: march },
    StrandedLot { lot: 3, part: wardrobe, quantity: 5, from: march },
    StrandedLot { lot: 4, part: steel_handle, quantity: 700, from: march },
  ]
}

test "ending a variation strands what was built to it" {
  back = put(key(drawer, handle_line, april, oslo), :standard)
  expect impact(brass_for_oslo(), [back], shelves()) == ([(1, april)], [])
}

test "a lot has a use only while one design both takes its part and is suited by it" {
  var bom = brass_for_oslo()
  bom.apply([put(key(drawer, handle_line, buyer: osaka), some_of(steel_handle, 1))])
  lots = [marked(drawer, 300, standard)]
  expect impact(bom, [zinc_from(march)], lots) == ([], [])

  no_drawers = put(key(wardrobe, 1, may, osaka), :nothing)
  expect impact(bom, [zinc_from(march), no_drawers], lots) == ([(0, may)], [])
}

test "among many buyers' variations at two levels, a lot lasts while one buyer has both" {
  var bom = brass_for_oslo()
  for id in 100..200 {
    bom.apply([
      put(key(screw_bag, 1, buyer: BuyerId(id)), some_of(screw, 10)),
      put(key(drawer, handle_line, buyer: BuyerId(id + 99)), some_of(zinc_handle, 1)),
    ])
  }

  lots = [198, 199, 200].map(id => marked(wardrobe, 1, BuyerId(id)))
  back = put(key(screw_bag, 1, april, 199), :standard)
  expect impact(bom, [back], lots) == ([(1, april)], [])
}

fn built_before_and_after_march() -> List<Lot> {
  [marked(drawer, 30, standard), marked(drawer, 30, standard, 2027_03_10)]
}

test "putting off a changeover makes the mark of what was built for it untrue" {
  var bom = brass_for_oslo()
  bom.apply([zinc_from(march)])
  expect impact(bom, [move(zinc_entry, april)], built_before_and_after_march()) == ([], [1])
}

test "rewriting the past doesn't change what a lot holds" {
  always_zinc = put(steel_entry, some_of(zinc_handle, 1))
  expect impact(brass_for_oslo(), [always_zinc], built_before_and_after_march())
    == ([(0, today), (1, today)], [0, 1])
}

test "a part that comes to be bought matches, whatever it was made of" {
  edits = [:erase(key(screw_bag, 1)), bought(screw_bag)]
  expect impact(brass_for_oslo(), edits, built_before_and_after_march()) == ([], [])
}

test "a bought part that comes to be made no longer matches" {
  edits = [made(steel_handle), put(key(steel_handle, 1), some_of(screw, 2))]
  lots = [marked(steel_handle, 1, standard), unmarked(steel_handle, 1), marked(drawer, 1, osaka)]
  expect impact(brass_for_oslo(), edits, lots) == ([(0, today), (2, today)], [0, 2])
}

test "a lot that had no use isn't stranded, nor is one whose design comes back" {
  var bom = brass_for_oslo()
  lots = [marked(drawer, 1, standard, 2026_01_01)]
  steel_again = put(key(drawer, handle_line, june), some_of(steel_handle, 1))
  expect impact(bom, [zinc_from(march), steel_again], lots) == ([], [])

  bom.apply([zinc_from(2026_06_01)])
  expect impact(bom, [made(wardrobe)], lots) == ([], [])
}

test "a question about a change is refused for a mistake in any lot" {
  bom = brass_for_oslo()
  bad = each(27_01_01, 2027_02_29)
  expect impact(bom, [], [marked(99, 0, oslo, bad)]) fails :bad_date(number) and number == bad

  part = each(drawer, zinc_handle, PartId(99))
  expect impact(bom, [], [unmarked(part, -1)]) fails :bad_quantity(row) and row == amount(part, -1)
  halves = [marked(part, 1 << 62, oslo), marked(part, 1 << 62, standard)]
  expect impact(bom, [], halves) fails :too_large(id) and id == part
}

test "it's refused for a bad date or a change that couldn't be made, too" {
  bom = brass_for_oslo()
  expect bom.lots_stranded_by([], 27_01_08, []) fails :bad_date(27_01_08)
  expect impact(bom, [put(key(drawer, 9), some_of(wardrobe, 1))], []) fails :contains_itself(_)
}

test "lots of 0 or of an unknown part are in neither list, and keep their positions" {
  edits = [
    put(steel_entry, some_of(zinc_handle, 1)),
    product(99),
    put(key(99, 1), some_of(screw, 1)),
  ]
  lots = [marked(99, 5, oslo), marked(drawer, 0, standard), marked(drawer, 2, standard)]
  expect impact(brass_for_oslo(), edits, lots) == ([(2, today)], [2])
}

const late_bag_entry = key(screw_bag, 1, 2027_01_05)

fn late_bag() -> Bom {
  var bom = brass_for_oslo()
  bom.apply([move(key(screw_bag, 1), late_bag_entry.from)])
  bom
}

fn marked_too_early() -> List<Lot> {
  [
    marked(screw_bag, 500, standard),
    marked(drawer, 20, oslo),
    marked(screw_bag, 40, standard, late_bag_entry.from),
    unmarked(screw_bag, 9),
    marked(screw, 7, standard),
    marked(screw_bag, 0, standard),
  ]
}

fn picks_for_osaka(bom: Bom) -> List<(Int, Bool, Int)> {
  picks(bom.needs_from_lots(osaka, february, [amount(wardrobe, 10)], marked_too_early()))
}

test "a mark under which a lot is or holds an empty assembly is untrue, with no edits" {
  expect picks_for_osaka(late_bag()) == [(0, false, 0), (1, false, 0), (2, true, 30), (3, true, 0)]
  expect impact(late_bag(), [], marked_too_early()) == ([], [0, 1])
}

test "an empty assembly is judged by the bill after the change" {
  var bom = late_bag()
  lots = marked_too_early()
  ten_screws = put(key(screw_bag, 1, march), some_of(screw, 10))
  expect impact(bom, [ten_screws], lots) == ([(2, march)], [0, 1])
  expect impact(bom, [:erase(late_bag_entry), bought(screw_bag)], lots) == ([(4, today)], [])

  bom.apply([move(late_bag_entry, first_date)])
  expect impact(bom, [], lots) == ([], [])
  expect picks_for_osaka(bom)[0] == (0, true, 30)
}

test "a mark that's untrue for both reasons is listed once" {
  expect impact(late_bag(), [:erase(late_bag_entry)], marked_too_early()).1 == [0, 1, 2]
}

test "an assembly may be empty for the mark's buyer alone, or be newly made of nothing" {
  var bom = brass_for_oslo()
  bom.apply([put(key(screw_bag, 1, buyer: oslo), :nothing)])
  lots = [marked(wardrobe, 1, osaka), marked(wardrobe, 1, oslo), marked(zinc_handle, 1, osaka)]
  expect impact(bom, [], lots) == ([], [1])
  expect impact(bom, [made(zinc_handle)], lots) == ([], [1, 2])
}
