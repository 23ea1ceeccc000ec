const spring = Span { from: 2027_03_01, until: 2027_06_01 }
const summer = Span { from: 2027_06_01, until: 2027_09_01 }
const year = Span { from: 2027_01_01, until: 2028_01_01 }

fn Coverage.union(self, other: Coverage) -> Coverage {
  var all = copy self
  has_grown = all.add_all(other)
  expect has_grown == (all != self)
  all
}

test "adding what's already there changes nothing" {
  all_year = Coverage.of(none, year)
  expect all_year.union(Coverage.of(each(none, BuyerId(1)), spring)) == all_year
}

test "a buyer's own dates join everyone's" {
  both = Coverage.of(none, spring).union(Coverage.of(1, summer))
  expect both.dates_of(1) == Dates.of(Span { from: spring.from, until: summer.until })
  expect both.dates_of(2) == Dates.of(spring)
}

test "a buyer whose dates become the standard ones is no longer an exception" {
  expect Coverage.of(1, spring).union(Coverage.of(none, year)) == Coverage.of(none, year)
}

test "two sets meet only for the same buyer on the same dates" {
  expect Coverage.of(1, year).intersection(Coverage.of(none, spring)) == Coverage.of(1, spring)
  expect Coverage.of(1, year).intersection(Coverage.of(2, year)).is_empty()
  expect Coverage.of(1, spring).intersection(Coverage.of(1, summer)).is_empty()
}
