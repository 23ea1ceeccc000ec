import ./dates { Dates, no_end }
import ./terms { Amount, Content, first_date }

const march = 2027_03_01
const june = 2027_06_01
const oslo: BuyerId = 1

fn one(part: PartId) -> Content { :component(Amount { part, quantity: 1 }) }

test "a changeover ends the old part's link where the new one's begins" {
  var line = Line.new()
  line.put(none, first_date, one(1))
  line.put(none, march, one(2))
  expect of_line(line) == [
    Link { to: 1, coverage: Coverage.of(none, Span { from: first_date, until: march }) },
    Link { to: 2, coverage: Coverage.of(none, Span { from: march, until: no_end }) },
  ]
}

test "a variation takes its buyer's dates out of the standard link" {
  var line = Line.new()
  line.put(none, march, one(1))
  line.put(oslo, first_date, one(2))
  line.put(oslo, june, :standard)
  links = of_line(line)
  expect links[0].coverage.standard == Dates.of(Span { from: march, until: no_end })
  expect links[0].coverage.dates_of(oslo) == Dates.of(Span { from: june, until: no_end })
  expect links[1..]
    == [Link { to: 2, coverage: Coverage.of(oslo, Span { from: first_date, until: june }) }]
}
