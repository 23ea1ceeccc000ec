import ../bom { Bom }
import ../core/terms { Edit, Problem, first_date, last_date }
import ./factory {
  april, brass_entry, brass_handle, drawer, february, handle_line, july, june, key, march, may,
  move, osaka, oslo, parts_of_a_drawer, put, screw, september, some_of, steel_entry, steel_handle,
  three_handles, today, wardrobe, zinc_entry, zinc_from, zinc_handle,
}

fn expect_refusal(edit bom: Bom, edits: [Edit], reason: Problem) {
  before = bom.entries(drawer)
  expect bom.stranded_by(edits, today, []) fails problem and problem == reason
  expect bom.apply(edits) fails problem and problem == reason
  expect bom.entries(drawer) == before
}

test "a changeover can't be put off past the next one" {
  var bom = three_handles()
  expect_refusal(edit bom, [move(zinc_entry, july)], :entry_in_the_way(brass_entry))
  expect parts_of_a_drawer(bom, 2028_01_01) == [brass_handle]
}

test "a move either way names the entry that's nearest its old date" {
  var bom = three_handles()
  expect_refusal(edit bom, [move(brass_entry, february)], :entry_in_the_way(zinc_entry))
  expect_refusal(edit bom, [move(steel_entry, july)], :entry_in_the_way(zinc_entry))

  bom.apply([move(steel_entry, today)])
  expect_refusal(edit bom, [move(brass_entry, first_date)], :entry_in_the_way(zinc_entry))
}

test "a move's other faults come before an entry in its way" {
  var bom = three_handles()
  missing = key(drawer, handle_line, april)
  expect_refusal(edit bom, [move(steel_entry, june)], :date_taken(brass_entry))
  expect_refusal(edit bom, [move(zinc_entry, 2027_06_31)], :bad_date(2027_06_31))
  expect_refusal(edit bom, [move(missing, july)], :unknown_entry(missing))
}

test "a changeover can be moved to its own date, or right up to the next" {
  var bom = three_handles()
  bom.apply([move(zinc_entry, march)])
  expect bom.entries(drawer) == three_handles().entries(drawer)

  bom.apply([move(zinc_entry, 2027_05_31)])
  expect parts_of_a_drawer(bom, 2027_05_30) == [steel_handle]
  expect parts_of_a_drawer(bom, 2027_05_31) == [zinc_handle]
  expect parts_of_a_drawer(bom, june) == [brass_handle]
}

test "each move meets the entries as the edits before it left them" {
  var bom = three_handles()
  moves = [move(zinc_entry, july), move(brass_entry, september)]
  expect_refusal(edit bom, moves, :entry_in_the_way(brass_entry))

  pause = key(drawer, handle_line, april)
  expect_refusal(edit bom, [put(pause, :nothing), move(zinc_entry, may)], :entry_in_the_way(pause))

  bom.apply(moves.reversed())
  expect parts_of_a_drawer(bom, 2027_06_30) == [steel_handle]
  expect parts_of_a_drawer(bom, july) == [zinc_handle]
  expect parts_of_a_drawer(bom, september) == [brass_handle]
}

test "only an entry of the same assembly, line and buyer is in the way" {
  var bom = three_handles()
  for_oslo = key(drawer, handle_line, april, oslo)
  back_to_standard = key(drawer, handle_line, september, oslo)
  bom.apply([
    put(for_oslo, some_of(brass_handle, 2)),
    put(key(drawer, 1, 2027_04_15), some_of(screw, 8)),
    put(key(drawer, handle_line, may, osaka), :nothing),
    put(key(wardrobe, handle_line, april), some_of(screw, 8)),
    put(back_to_standard, :standard),
  ])

  expect_refusal(edit bom, [move(for_oslo, last_date)], :entry_in_the_way(back_to_standard))
  expect bom.apply([move(zinc_entry, may)]) succeeds
  expect bom.apply([move(for_oslo, july)]) succeeds
}

test "erasing an entry and putting it again gives a new order" {
  var bom = three_handles()
  bom.apply([:erase(zinc_entry), zinc_from(july)])
  expect parts_of_a_drawer(bom, 2027_06_30) == [brass_handle]
  expect parts_of_a_drawer(bom, july) == [zinc_handle]
}
