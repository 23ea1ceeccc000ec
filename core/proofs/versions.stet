// The lemmas behind the claims in versions.stet.

part of versions

// Whether those before `at` have come by one date, and the rest don't come before the other.
spec fn is_split(changeovers: [Changeover], at: Int, from: Int, until: Int) -> Bool {
  0 <= at <= changeovers.size and every i, it in changeovers {
    if i < at { it.from <= from } else { until <= it.from }
  }
}

proof fn lacks_until_next(
  changeovers: [Changeover],
  at: Int,
  item: Item,
  wanted: Tally,
  lacking: Tally,
  period: Span,
) {
  require are_changeovers_of(changeovers, item)
  require is_split(changeovers, at, period.from, period.until)
  require every part: PartId {
    lacking.total(part) == wanted.total(part) - total_by(changeovers[..at], part, no_end)
  }

  claim lacks(item, wanted, lacking, period)

  prove every part: PartId, date: Date {
    if period.from <= date < period.until {
      total_by(changeovers, part, date) == total_by(changeovers[..at], part, no_end)
    }
  }
}

proof fn supplies_the_totals(
  item: Item,
  wanted: Tally,
  lacking: Tally,
  period: Span,
  buyer: BuyerId?,
  date: Date,
) {
  require lacks(item, wanted, lacking, period)
  claim every variation: Variation {
    if period.from <= date < period.until and variation.describes(item, buyer, date) {
      supplies(variation, item, lacking, period.from) == has_totals(item, wanted, buyer, date)
    }
  } by {
    prove every part: PartId {
      standard_total(item, variation.replaced, part, date)
        == standard_total(item, variation.replaced, part, period.from)
    }
  }
}

proof fn supplies_few_parts(item: Item, lacking: Tally, date: Date) {
  claim every variation: Variation {
    if supplies(variation, item, lacking, date) {
      lacking.part_count() <= variation.replaced.size + variation.added.rows.size
    }
  } by {
    left_out =
      variation.replaced.map(number => item.lines.get(number)?.on(none, date)?.part else PartId(0))

    tally.counts_no_other_parts(lacking, left_out + variation.added.rows.map(row => row.0))
  }
}

proof fn only_one_supplies(needed: Variation, item: Item, lacking: Tally, date: Date) {
  require supplies(needed, item, lacking, date)
  claim every other: Variation {
    if other.replaced == needed.replaced and supplies(other, item, lacking, date) {
      other == needed
    }
  } by {
    tally.recipes_are_unique(other.added, needed.added)
  }
}
