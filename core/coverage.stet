// A set of buyers and dates, such as those for which a drawer has a steel handle. A search that
// carries these answers for every buyer and date in one pass. A buyer of none stands for the
// standard design.

import ./dates { Dates, Span, no_end }
import ./terms { BuyerId, Date }

// Only the buyers whose dates differ from the standard ones are listed, so two equal sets are `==`.
pub type Coverage { pub readonly standard: Dates, pub readonly exceptions: Map<BuyerId, Dates> }
  claim every _, dates in @exceptions { dates != @standard }

pub spec fn Coverage.has(self, buyer: BuyerId?, date: Date) -> Bool {
  if buyer is some(id) { @dates_of(id).has(date) } else { @standard.has(date) }
}

pub fn Coverage.empty() -> Coverage {
  claim every buyer: BuyerId? {
    every date: Date { not result.has(buyer, date) }
  }

  Coverage { standard: Dates.empty(), exceptions: Map() }
}

// Covers these dates for one buyer, or else for all.
pub fn Coverage.of(buyer: BuyerId?, span: Span) -> Coverage {
  claim every other: BuyerId? {
    every date: Date {
      result.has(other, date)
        == ((buyer is none or buyer == other) and span.from <= date < span.until)
    }
  }

  id = buyer else return Coverage { standard: Dates.of(span), exceptions: Map() }
  var coverage = Coverage.empty()
  coverage.set(id, Dates.of(span))
  coverage
}

pub fn Coverage.dates_of(self, buyer: BuyerId) -> read Dates {
  @exceptions.get(buyer) else @standard
}

// Returns a rough measure of what it costs to copy.
pub fn Coverage.size(self) -> Int { @standard.spans.size + @exceptions.size }

pub fn Coverage.includes(self, buyer: BuyerId?, date: Date) -> Bool {
  claim result == @has(buyer, date)

  if buyer is some(id) { @dates_of(id).includes(date) } else { @standard.includes(date) }
}

pub fn Coverage.is_empty(self) -> Bool {
  claim result == every buyer: BuyerId?, date: Date { not @has(buyer, date) }
  claim result or any buyer: BuyerId, date: Date { @has(buyer, date) }

  proof someone_is_standard(self)
  prove every span in @standard.spans { @has(none, span.from) }
  prove every buyer, dates in @exceptions {
    every span in dates.spans { @has(buyer, span.from) }
  }

  @standard.is_empty() and @exceptions.is_empty()
}

// Returns a buyer and a date in the set. The buyer is none if the standard design has that date.
pub fn Coverage.example(self) -> (BuyerId?, Date)? {
  claim (result is none) == @is_empty()
  claim if result is some((named, date)) {
    any buyer: BuyerId { (named is none or named == buyer) and @has(buyer, date) }
  }

  claim if result is some((none, date)) { @standard.has(date) }

  proof someone_is_standard(self)
  if @standard.spans.first() is some(span) { return (none, span.from) }
  for buyer, dates in @exceptions {
    if dates.spans.first() is some(span) { return (buyer, span.from) }
  }

  none
}

// Returns the first date from which no buyer is covered, counting from `start`.
pub fn Coverage.end(self, start: Date) -> Int {
  claim start <= result <= no_end
  claim result == start or any buyer: BuyerId { @has(buyer, result - 1) }
  claim every buyer: BuyerId?, date: Date {
    if @has(buyer, date) { date < result }
  }

  proof someone_is_standard(self)
  var end = @standard.end(start)
  for _, dates in @exceptions {
    invariant end == start or any buyer: BuyerId { @dates_of(buyer).has(end - 1) }
    invariant every buyer: BuyerId, date: Date {
      if not _rest.has(buyer) and @dates_of(buyer).has(date) { date < end }
    }

    end = max(end, dates.end(start))
  }

  end
}

pub fn Coverage.set(edit self, buyer: BuyerId, take dates: Dates) {
  claim @standard == old @standard and @dates_of(buyer) == dates
  claim every other: BuyerId {
    other == buyer or @dates_of(other) == (old self).dates_of(other)
  }

  if dates == @standard { @exceptions.swap_remove(buyer) } else { @exceptions[buyer] = dates }
}

// Returns whether that added anything.
pub fn Coverage.add_all(edit self, other: Coverage) -> ignorable Bool {
  claim every buyer: BuyerId?, date: Date {
    @has(buyer, date) == ((old self).has(buyer, date) or other.has(buyer, date))
  }

  claim result
    or every buyer: BuyerId?, date: Date { @has(buyer, date) == (old self).has(buyer, date) }

  buyers = @buyers_meeting(other)
  var has_grown = false
  for at, next in buyers {
    invariant every buyer: BuyerId {
      if buyers[..at].has(buyer) {
        @exceptions.get(buyer) is some(dates)
          and (has_grown or dates == (old self).dates_of(buyer))
          and every date: Date {
            dates.has(date) == ((old self).has(buyer, date) or other.has(buyer, date))
          }
      } else {
        @exceptions.get(buyer) == (old @exceptions).get(buyer)
      }
    }

    if not @exceptions.has(next) { @exceptions[next] = @standard }
    if @exceptions[next].add_all(other.dates_of(next)) { has_grown = true }
  }

  if @standard.add_all(other.standard) { has_grown = true }
  remove_standard(edit @exceptions, buyers, @standard)
  has_grown
}

// Removes those of these buyers whose dates are the standard ones.
fn remove_standard(edit exceptions: Map<BuyerId, Dates>, buyers: [BuyerId], standard: Dates) {
  claim every buyer: BuyerId {
    exceptions.get(buyer)
      == if buyers.has(buyer) and (old exceptions).get(buyer) == standard {
        none
      } else {
        (old exceptions).get(buyer)
      }
  }

  for next in buyers {
    if exceptions.get(next) == standard { exceptions.swap_remove(next) }
  }
}

// This is fastest if `other` is the smaller set.
pub fn Coverage.intersection(self, other: Coverage) -> Coverage {
  claim every buyer: BuyerId? {
    every date: Date {
      result.has(buyer, date) == (@has(buyer, date) and other.has(buyer, date))
    }
  }

  var both = Coverage { standard: @standard.intersection(other.standard), exceptions: Map() }
  buyers = @buyers_meeting(other)
  for at, next in buyers {
    invariant every buyer: BuyerId { buyers[..at].has(buyer) or not both.exceptions.has(buyer) }
    invariant every buyer in buyers[..at] {
      every date: Date {
        both.has(buyer, date) == (@has(buyer, date) and other.has(buyer, date))
      }
    }

    both.set(next, @dates_of(next).intersection(other.dates_of(next)))
  }

  both
}

// Returns the buyers who are an exception in either set. If `other` has no standard dates, only its
// own buyers matter, so following one buyer's link takes no longer when there are many.
fn Coverage.buyers_meeting(self, other: Coverage) -> List<BuyerId> {
  claim every buyer: BuyerId {
    result.has(buyer)
      == (other.exceptions.has(buyer) or (@exceptions.has(buyer) and not other.standard.is_empty()))
  }

  if other.standard.is_empty() { return other.exceptions.keys() }
  @exceptions.keys() + other.exceptions.keys().filter(buyer => not @exceptions.has(buyer))
}

// There are more numbers for buyers than a Map has room for.
proof fn someone_is_standard(coverage: Coverage) {
  claim any buyer: BuyerId { not coverage.exceptions.has(buyer) }

  numbers = range_list(0, coverage.exceptions.size + 1)
  if every number in numbers { coverage.exceptions.has(BuyerId(number)) } {
    pigeonhole(numbers, number => BuyerId(number), coverage.exceptions.keys())
  }
}
