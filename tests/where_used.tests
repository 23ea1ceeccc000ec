import ../bom { Bom }
import ../core/terms { PartId, first_date, last_date }
import ./factory {
  bed, brass_handle, drawer, furniture, handle_line, june, key, march, osaka, oslo, product, put,
  screw, some_of, steel_handle, today, wardrobe, zinc_from, zinc_handle,
}

fn ever_using(bom: Bom, part: PartId) -> List<PartId> {
  bom.products_using(part, none, first_date, last_date)
}

test "each product is listed once, however many branches lead to it" {
  bom = furniture()
  expect ever_using(bom, screw) == [wardrobe, bed]
  expect ever_using(bom, zinc_handle) == [] and ever_using(bom, bed) == []
}

test "a product inside a set is listed, and so is the set" {
  var bom = furniture()
  bom.apply([product(3), put(key(3, 1), some_of(bed, 2))])
  expect ever_using(bom, drawer) == [wardrobe, bed, 3] and ever_using(bom, bed) == [3]
}

test "a period includes its first and last dates" {
  var bom = furniture()
  bom.apply([zinc_from(march)])
  expect bom.products_using(zinc_handle, none, today, 2027_02_28) == []
  expect bom.products_using(zinc_handle, none, today, march) == [wardrobe, bed]
  expect bom.products_using(steel_handle, none, 2027_02_28, june) == [wardrobe, bed]
  expect bom.products_using(steel_handle, none, march, june) == []
}

test "a branch counts only if all of it applies to one buyer on one date" {
  var bom = furniture()
  bom.apply([
    put(key(drawer, handle_line, june, oslo), some_of(brass_handle, 1)),
    each(put(key(bed, 2, buyer: oslo), :nothing), put(key(bed, 2, june), :nothing)),
  ])

  expect ever_using(bom, brass_handle) == [wardrobe]
  expect bom.products_using(brass_handle, oslo, june, june) == [wardrobe]
  expect bom.products_using(brass_handle, osaka, june, june) == []
}

test "a part that's erased from one of two lines is still used" {
  var bom = furniture()
  bom.apply([put(key(bed, 8), some_of(zinc_handle, 1)), put(key(bed, 9), some_of(zinc_handle, 1))])
  bom.apply([:erase(key(bed, 8))])
  expect ever_using(bom, zinc_handle) == [bed]

  bom.apply([:erase(key(bed, 9))])
  expect ever_using(bom, zinc_handle) == []
}

test "an unknown part or a bad period is refused" {
  bom = furniture()
  expect ever_using(bom, 99) fails :unknown_part(99)
  expect bom.products_using(screw, none, today, 2027_02_30) fails :bad_date(_)
  expect bom.products_using(screw, none, march, 2027_02_28) fails :backward_period
}
