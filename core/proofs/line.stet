// The lemmas behind the claims in line.stet.

part of line

proof fn timelines_give_latest(line: Line, buyer: BuyerId?, date: Date) {
  claim line.latest(none, date) == line.standard.on(date)
  claim if buyer is some(id) {
    line.latest(id, date) == (line.variations.get(id)?.on(date) else :standard)
  }

  decreases date

  if date > first_date { timelines_give_latest(line, buyer, date - 1) }
}

proof fn named_by_a_timeline(line: Line) {
  claim every part: PartId {
    line.names(part)
      == (line.standard.names(part)
        or any _, variation in line.variations { variation.names(part) })
  }

  prove every from: Int { line.entry(none, from) == line.standard.entry(from) }
  prove every buyer, variation in line.variations {
    every from: Int { line.entry(buyer, from) == variation.entry(from) }
  }
}

pub proof fn held_is_named(line: Line, part: PartId, buyer: BuyerId?, date: Date) {
  require line.holds(part, buyer, date)
  claim line.names(part)

  latest_is_an_entry(line, buyer, date)
  latest_is_an_entry(line, none, date)
}

pub proof fn latest_carries_on(line: Line, buyer: BuyerId?, from: Int, date: Int) {
  require from <= date and line.has_no_entry(buyer, from, date)
  claim line.latest(buyer, date) == line.latest(buyer, from)
  decreases date - from

  if date > from { latest_carries_on(line, buyer, from, date - 1) }
}

proof fn latest_is_an_entry(line: Line, buyer: BuyerId?, date: Int) {
  claim line.latest(buyer, date) is :standard
    or line.entry(buyer, line.start_of_latest(buyer, date)) == line.latest(buyer, date)
}
