import ../bom { Bom }
import ../core/terms { Edit, PartId }
import ./factory {
  amount, bed, brass_handle, drawer, february, furniture, handle_line, june, key, made, march, move,
  osaka, oslo, product, put, screw, some_of, steel_handle, today, wardrobe, zinc_from, zinc_handle,
}

// Returns each part that the edits strand and from when, if every part is in stock.
fn stranded(bom: Bom, edits: [Edit]) -> List<(PartId, Int)> {
  stock = bom.parts().map(part => amount(part.id, 1))
  bom.stranded_by(edits, today, stock).map(row => (row.part, row.from))
}

test "a changeover strands the old part from its date, and the question changes nothing" {
  bom = furniture()
  expect stranded(bom, [zinc_from(march)]) == [(steel_handle, march)]
  expect bom.entries(drawer) == furniture().entries(drawer)
}

test "a changeover in the past strands it from today" {
  expect stranded(furniture(), [zinc_from(2026_01_01)]) == [(steel_handle, today)]
}

test "a part is kept by one buyer's variation, for as long as that lasts" {
  var bom = furniture()
  bom.apply([put(key(drawer, handle_line, buyer: oslo), some_of(steel_handle, 2))])
  expect stranded(bom, [zinc_from(march)]) == []

  bom.apply([put(key(drawer, handle_line, june, oslo), :standard)])
  expect stranded(bom, [zinc_from(march)]) == [(steel_handle, june)]
}

test "a part that comes back later isn't stranded" {
  back = put(key(drawer, handle_line, june), some_of(steel_handle, 1))
  expect stranded(furniture(), [zinc_from(march), back]) == []
}

test "dropping a subassembly from its last product strands it, and the parts that only it used" {
  from_wardrobe = put(key(wardrobe, 2, march), :nothing)
  from_bed = put(key(bed, 2, june), :nothing)
  expect stranded(furniture(), [from_wardrobe]) == []
  expect stranded(furniture(), [from_wardrobe, from_bed]) == [(drawer, june), (steel_handle, june)]

  // Unless it's sold as a spare.
  expect stranded(furniture(), [from_wardrobe, from_bed, product(drawer)]) == []
}

test "a product that's no longer sold strands its own stock" {
  expect stranded(furniture(), [made(bed)]) == [(bed, today)]
}

test "bringing a changeover forward strands the old part sooner, and putting it off doesn't" {
  var bom = furniture()
  bom.apply([zinc_from(march)])
  changeover = key(drawer, handle_line, march)
  expect stranded(bom, [move(changeover, february)]) == [(steel_handle, february)]
  expect stranded(bom, [move(changeover, june)]) == []

  // The new part may already have been bought.
  expect stranded(bom, [:erase(changeover)]) == [(zinc_handle, today)]
}

test "only stock that's there, and that had a use, is reported" {
  bom = furniture()
  stock = [amount(steel_handle, 5), amount(brass_handle, 9), amount(99, 1), amount(steel_handle, 2)]
  expect bom.stranded_by([zinc_from(march)], today, stock).map(row => (row.part, row.quantity))
    == [(steel_handle, 7)]
  expect bom.stranded_by([zinc_from(march)], today, [amount(steel_handle, 0)]) == []
}

test "a change that couldn't be made is refused, and so are bad dates and stock" {
  bom = furniture()
  expect stranded(bom, [put(key(drawer, 9), some_of(bed, 1))]) fails :contains_itself(_)
  expect bom.stranded_by([], 0, []) fails :bad_date(0)
  expect bom.stranded_by([], today, [amount(screw, -1)]) fails :bad_quantity(_)
}

test "the standard design keeps a part in use, even if every buyer so far has changed over" {
  edits =
    [oslo, osaka].map(buyer => put(key(drawer, handle_line, march, buyer), some_of(zinc_handle, 1)))
  expect stranded(furniture(), edits) == []
}

test "if the products' lines are one buyer's entries, that buyer's changeover strands the old part" {
  var bom = furniture()
  for entry in bom.entries(wardrobe) + bom.entries(bed) {
    bom.apply([
      :erase(entry.key),
      put(key(entry.key.assembly, entry.key.line, buyer: oslo), entry.content),
    ])
  }

  changeover = put(key(drawer, handle_line, march, oslo), some_of(zinc_handle, 1))
  expect stranded(bom, [changeover]) == [(steel_handle, march)]
}
