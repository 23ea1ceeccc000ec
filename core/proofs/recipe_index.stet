// The lemmas behind the claims in recipe_index.stet.

part of recipe_index

// Whether those before `at` have come by one date, and the rest don't come before the other.
spec fn is_split(changes: [LineChange], at: Int, from: Int, until: Int) -> Bool {
  0 <= at <= changes.size and every i, it in changes {
    if i < at { it.from <= from } else { until <= it.from }
  }
}

proof fn lacks_until_next(
  changes: [LineChange],
  at: Int,
  item: Item,
  wanted: Tally,
  lacking: Tally,
  period: Span,
) {
  require are_changes_of(changes, item)
  require is_split(changes, at, period.from, period.until)
  require every part: PartId {
    lacking.total(part) == wanted.total(part) - total_by(changes[..at], part, no_end)
  }

  claim lacks(item, wanted, lacking, period)

  prove every part: PartId, date: Date {
    if period.from <= date < period.until {
      total_by(changes, part, date) == total_by(changes[..at], part, no_end)
    }
  }
}

proof fn supplies_the_totals(
  item: Item,
  wanted: Tally,
  lacking: Tally,
  period: Span,
  buyer: BuyerId?,
  date: Date,
) {
  require lacks(item, wanted, lacking, period)
  claim every difference: Difference {
    if period.from <= date < period.until and difference.describes(item, buyer, date) {
      supplies(difference, item, lacking, period.from) == has_totals(item, wanted, buyer, date)
    }
  } by {
    prove every part: PartId {
      standard_total(item, difference.replaced, part, date)
        == standard_total(item, difference.replaced, part, period.from)
    }
  }
}

proof fn supplies_few_parts(item: Item, lacking: Tally, date: Date) {
  claim every difference: Difference {
    if supplies(difference, item, lacking, date) {
      lacking.part_count() <= difference.replaced.size + difference.added.rows.size
    }
  } by {
    left_out =
      difference.replaced.map(number => item.lines.get(number)?.on(none, date)?.part else PartId(0))

    tally.counts_no_other_parts(lacking, left_out + difference.added.rows.map(row => row.0))
  }
}

proof fn only_one_supplies(needed: Difference, item: Item, lacking: Tally, date: Date) {
  require supplies(needed, item, lacking, date)
  claim every other: Difference {
    if other.replaced == needed.replaced and supplies(other, item, lacking, date) {
      other == needed
    }
  } by {
    tally.recipes_are_unique(other.added, needed.added)
  }
}
