// Sorts an assembly's buyers and dates by how they differ from its standard design. That reads only
// the buyers' own entries, so the standard design's changeovers don't add to it.

import ./amounts
import ./coverage { Coverage }
import ./dates { Dates, Span, all_time, no_end }
import ./item { Item }
import ./tally { Recipe, Tally }
import ./terms { Amount, BuyerId, Date, PartId, first_date }

// What all of a buyer's variations in one assembly come to on a date, which many buyers may have in
// common. The standard content of the `replaced` lines is left out, and `added` goes in instead.
pub data Difference { replaced: List<Int>, added: Recipe }

pub spec fn standard_total(item: Item, numbers: [Int], part: PartId, date: Date) -> Int {
  numbers.sum(number => item.lines.get(number)?.quantity_of(part, none, date) else 0)
}

pub spec fn Difference.describes(self, item: Item, buyer: BuyerId?, date: Date) -> Bool {
  opaque

  every part: PartId {
    item.quantity_of(part, buyer, date)
      == item.quantity_of(part, none, date)
        - standard_total(item, @replaced, part, date)
        + @added.total(part)
  }
}

pub type Differences {
  pub readonly coverages: Map<Difference, Coverage>,
  // For each list of lines that a difference replaces, the most parts that any adds in their place.
  pub readonly most_added: Map<List<Int>, Size>,
}
  claim every difference, _ in @coverages {
    @most_added.get(difference.replaced) is some(most) and difference.added.rows.size <= most
  }

pub spec fn Differences.lists(self, difference: Difference, buyer: BuyerId?, date: Date) -> Bool {
  opaque

  @coverages.get(difference) is some(coverage) and coverage.has(buyer, date)
}

spec fn Differences.covers(self, buyer: BuyerId?, date: Date) -> Bool {
  any difference: Difference { @lists(difference, buyer, date) }
}

spec fn Differences.are_true_of(self, item: Item) -> Bool {
  every difference: Difference, buyer: BuyerId?, date: Date {
    if @lists(difference, buyer, date) { difference.describes(item, buyer, date) }
  }
}

pub spec fn Differences.are_of(self, item: Item) -> Bool {
  @are_true_of(item) and every buyer: BuyerId?, date: Date { @covers(buyer, date) }
}

pub fn Differences.of(item: Item) -> Differences {
  claim result.are_of(item)

  var all = Differences { coverages: Map(), most_added: Map() }
  var others = Coverage.of(none, all_time)
  buyers = item.buyers().keys()
  for at, next in buyers {
    invariant every buyer: BuyerId?, date: Date {
      others.has(buyer, date) == not (buyer is some(id) and buyers[..at].has(id))
    }

    invariant all.are_true_of(item)
    invariant every buyer: BuyerId?, date: Date {
      others.has(buyer, date) or all.covers(buyer, date)
    }

    all.add_buyer(item, next)
    others.set(next, Dates.empty())
  }

  all.add(Difference { replaced: [], added: Tally.of([]).recipe() }, others)
  all
}

fn Differences.add_buyer(edit self, item: Item, id: BuyerId) {
  proved require @are_true_of(item)
  claim @are_true_of(item)
  claim every buyer: BuyerId?, date: Date {
    if buyer == id or (old self).covers(buyer, date) { @covers(buyer, date) }
  }

  var from: Int = first_date
  while from < no_end {
    invariant every buyer: BuyerId?, date: Date {
      if (buyer == id and date < from) or (old self).covers(buyer, date) { @covers(buyer, date) }
    }

    (difference, until) = difference_from(item, id, from)
    @add(difference, Coverage.of(id, Span { from, until }))
    from = until
  }
}

fn Differences.add(edit self, take next: Difference, take more: Coverage) {
  claim every difference: Difference, buyer: BuyerId?, date: Date {
    @lists(difference, buyer, date)
      == ((old self).lists(difference, buyer, date)
        or (difference == next and more.has(buyer, date)))
  }

  edit most = @most_added.get_or_insert(next.replaced, 0)
  most = max(most, next.added.rows.size)
  if edit @coverages.get(next) is some(coverage) {
    coverage.add_all(more)
  } else {
    @coverages[next] = more
  }
}

// Returns a buyer's difference on a date, and the date of that buyer's next entry, or else
// `no_end`.
fn difference_from(item: Item, buyer: BuyerId, from: Date) -> (Difference, Int) {
  claim from < result.1 <= no_end
  claim every date: Date {
    if from <= date < result.1 { result.0.describes(item, buyer, date) }
  }

  var replaced = List<Int>(), added = List<Amount>(), until: Int = no_end
  for at in 0..item.lines.size {
    invariant every part: PartId, date: Date {
      if from <= date < until {
        item.lines.entry_list()[..at].sum(entry => entry.value.quantity_of(part, buyer, date))
          == item.lines.entry_list()[..at].sum(entry => entry.value.quantity_of(part, none, date))
            - standard_total(item, replaced, part, date)
            + amounts.total(added, part)
      }
    }

    line = item.lines.value_at(at)
    (own, end) = line.own_content(buyer, from)
    until = min(until, end)
    if own is not :standard and not line.standard.steps.is_empty() {
      replaced.push(item.lines.key_at(at))
    }

    if own is :component(amount) { added.push(amount) }
  }

  (Difference { replaced, added: Tally.of(added).recipe() }, until)
}
