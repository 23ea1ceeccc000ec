import ./factory {
  amount, bed, brass_handle, drawer, furniture, handle_line, june, key, march, osaka, oslo, put,
  some_of, steel_handle, today, zinc_handle,
}

test "a substitution reaches every line and variation, and later entries too" {
  var bom = furniture()
  bom.apply([
    put(key(drawer, handle_line, buyer: oslo), some_of(steel_handle, 2)),
    put(key(drawer, handle_line, buyer: osaka), some_of(brass_handle, 1)),
    put(key(bed, 9, june), some_of(steel_handle, 4)),
  ])

  edits = bom.substitution(steel_handle, zinc_handle, march)
  expect edits == [
    put(key(bed, 9, june), some_of(zinc_handle, 4)),
    put(key(drawer, handle_line, march), some_of(zinc_handle, 1)),
    put(key(drawer, handle_line, march, oslo), some_of(zinc_handle, 2)),
  ]

  expect bom.stranded_by(edits, today, [amount(steel_handle, 1)]).map(row => row.from) == [march]
}

test "a line that changes to a third part by that date is left alone" {
  var bom = furniture()
  bom.apply([put(key(drawer, handle_line, each(today, march)), some_of(brass_handle, 1))])
  expect bom.substitution(steel_handle, zinc_handle, march) == []
}

test "unknown parts and bad dates are refused" {
  bom = furniture()
  expect bom.substitution(99, zinc_handle, march) fails :unknown_part(99)
  expect bom.substitution(steel_handle, 99, march) fails :unknown_part(99)
  expect bom.substitution(steel_handle, zinc_handle, 0) fails :bad_date(0)
}
