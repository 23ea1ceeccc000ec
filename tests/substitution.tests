import ./factory {
  amount, bed, brass_handle, drawer, furniture, handle_line, june, key, march, osaka, oslo, put,
  screw, screw_bag, some_of, steel_handle, today, zinc_handle,
}

test "a substitution reaches every line and variation, and later entries too" {
  var bom = furniture()
  bom.apply([
    put(key(drawer, handle_line, buyer: oslo), some_of(steel_handle, 2)),
    put(key(drawer, handle_line, buyer: osaka), some_of(brass_handle, 1)),
    put(key(bed, 9, june), some_of(steel_handle, 4)),
  ])

  edits = bom.substitution(steel_handle, zinc_handle, march)
  expect edits == [
    put(key(bed, 9, june), some_of(zinc_handle, 4)),
    put(key(drawer, handle_line, march), some_of(zinc_handle, 1)),
    put(key(drawer, handle_line, march, oslo), some_of(zinc_handle, 2)),
  ]

  expect bom.stranded_by(edits, today, [amount(steel_handle, 1)]).map(row => row.from) == [march]
}

test "a line that changes to a third part by that date is left alone" {
  var bom = furniture()
  bom.apply([put(key(drawer, handle_line, each(today, march)), some_of(brass_handle, 1))])
  expect bom.substitution(steel_handle, zinc_handle, march) == []
}

test "unknown parts and bad dates are refused" {
  bom = furniture()
  expect bom.substitution(99, zinc_handle, march) fails :unknown_part(99)
  expect bom.substitution(steel_handle, 99, march) fails :unknown_part(99)
  expect bom.substitution(steel_handle, zinc_handle, 0) fails :bad_date(0)
}

test "if the new part is made from the old, its own edit has to be left out" {
  var bom = furniture()
  edits = bom.substitution(screw, screw_bag, march)
  expect bom.apply(edits) fails :contains_itself(_)
  expect bom.apply(
    edits.filter(it => it is :put(entry) and entry.key.assembly != screw_bag)
  ) succeeds
}
