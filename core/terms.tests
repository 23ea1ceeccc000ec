test "a date of the calendar is read as it's written" {
  number = each(first_date, 1900_01_01, 2027_03_01, 2028_02_29, last_date)
  expect read_date(number) == number
}

test "any other number is refused" {
  number = each(0, -2027_03_01, 2027_02_29, 2027_13_01, 2027_04_31, 2027_03_00, 10000_01_01)
  expect read_date(number) fails :bad_date(_)
}
