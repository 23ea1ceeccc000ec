const start = 2027_01_01

// Makes a set from the first few days of a month, with a bit for each, adding them in that order.
fn of_bits(bits: Int, days: [Int]) -> Dates {
  var dates = Dates.empty()
  for day in days {
    if (bits >> day) & 1 == 1 {
      dates.add(Span { from: start + day, until: start + day + 1 })
    }
  }

  dates
}

fn Dates.union(self, other: Dates) -> Dates {
  var all = copy self
  has_grown = all.add_all(other)
  expect has_grown == (all != self)
  all
}

test "spans that touch are joined, and the rest are kept in order" {
  expect of_bits(0b11101, [4, 0, 2, 3]).spans
    == [Span { from: start, until: start + 1 }, Span { from: start + 2, until: start + 5 }]
}

test "equal sets are ==, however they were made" {
  forward = [0, 1, 2, 3, 4]
  shuffled = [3, 0, 4, 2, 1]
  for a in 0..32 {
    for b in 0..32 {
      expect of_bits(a, forward).union(of_bits(b, shuffled)) == of_bits(a | b, forward)
      expect of_bits(a, shuffled).intersection(of_bits(b, forward)) == of_bits(a & b, forward)
    }
  }
}
