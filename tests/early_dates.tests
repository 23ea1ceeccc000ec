import ../core/terms { first_date, last_date }
import ./factory {
  amount, drawer, handle_line, key, move, parts_of_a_drawer, put, some_of, steel_entry,
  steel_handle, three_handles, today, wardrobe, zinc_entry, zinc_handle,
}

const too_early = [27_03_01, 1_01_02, 1899_12_31]

test "no edit takes a date before 1900" {
  date = each(too_early)
  early = key(drawer, handle_line, date)
  change = each(
    put(early, some_of(zinc_handle, 1)),
    :erase(early),
    move(early, today),
    move(zinc_entry, date),
  )

  var bom = three_handles()
  expect bom.stranded_by([change], today, []) fails :bad_date(number) and number == date
  expect bom.apply([change]) fails :bad_date(number) and number == date
  expect bom.entries(drawer) == three_handles().entries(drawer)
}

test "no question takes a date before 1900" {
  date = each(too_early)
  bom = three_handles()
  expect parts_of_a_drawer(bom, date) fails :bad_date(number) and number == date
  expect bom.substitution(steel_handle, zinc_handle, date) fails :bad_date(number)
    and number == date
  expect bom.stranded_by([], date, []) fails :bad_date(number) and number == date

  (first, last) = each((date, last_date), (first_date, date), (today, date))
  expect bom.products_using(steel_handle, none, first, last) fails :bad_date(number)
    and number == date
}

test "every question takes the first date, and the first day of 1900" {
  date = each(1_01_01, 1900_01_01)
  bom = three_handles()
  expect parts_of_a_drawer(bom, date) == [steel_handle]
  expect bom.products_using(steel_handle, none, date, each(date, last_date)) == [wardrobe]

  edits = bom.substitution(steel_handle, zinc_handle, date)
  expect bom.stranded_by(edits, date, [amount(steel_handle, 1)]).map(row => row.from) == [date]
}

test "every edit takes the first date, and the first day of 1900" {
  early = key(drawer, handle_line, each(1_01_01, 1900_01_01))
  var bom = three_handles()
  bom.apply([
    move(steel_entry, early.from),
    :erase(early),
    put(early, some_of(steel_handle, 1)),
    move(early, first_date),
  ])
  expect bom.entries(drawer) == three_handles().entries(drawer)
}
