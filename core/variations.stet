// Sorts an assembly's buyers and dates by how they depart from its standard design. That reads only
// the buyers' own entries, so the standard design's changeovers don't add to it.

import ./amounts
import ./coverage { Coverage }
import ./dates { Dates, Span, all_time, no_end }
import ./item { Item }
import ./tally { Recipe, Tally }
import ./terms { Amount, BuyerId, Date, PartId, first_date }

// The standard content of the `replaced` lines is left out, and `added` goes in instead.
pub data Variation { replaced: List<Int>, added: Recipe }

pub spec fn standard_total(item: Item, numbers: [Int], part: PartId, date: Date) -> Int {
  numbers.sum(number => item.lines.get(number)?.quantity_of(part, none, date) else 0)
}

pub spec fn Variation.describes(self, item: Item, buyer: BuyerId?, date: Date) -> Bool {
  opaque

  every part: PartId {
    item.quantity_of(part, buyer, date)
      == item.quantity_of(part, none, date)
        - standard_total(item, @replaced, part, date)
        + @added.total(part)
  }
}

pub type Variations {
  pub readonly coverages: Map<Variation, Coverage>,
  // For each list of lines that a variation replaces, the most parts that any adds in their place.
  pub readonly most_added: Map<List<Int>, Size>,
}
  claim every variation, _ in @coverages {
    @most_added.get(variation.replaced) is some(most) and variation.added.rows.size <= most
  }

pub spec fn Variations.lists(self, variation: Variation, buyer: BuyerId?, date: Date) -> Bool {
  opaque

  @coverages.get(variation) is some(coverage) and coverage.has(buyer, date)
}

spec fn Variations.covers(self, buyer: BuyerId?, date: Date) -> Bool {
  any variation: Variation { @lists(variation, buyer, date) }
}

spec fn Variations.are_true_of(self, item: Item) -> Bool {
  every variation: Variation, buyer: BuyerId?, date: Date {
    if @lists(variation, buyer, date) { variation.describes(item, buyer, date) }
  }
}

pub spec fn Variations.are_of(self, item: Item) -> Bool {
  @are_true_of(item) and every buyer: BuyerId?, date: Date { @covers(buyer, date) }
}

pub fn Variations.of(item: Item) -> Variations {
  claim result.are_of(item)

  var all = Variations { coverages: Map(), most_added: Map() }, others = Coverage.of(none, all_time)
  buyers = item.buyers().keys()
  for at, next in buyers {
    invariant every buyer: BuyerId?, date: Date {
      others.has(buyer, date) == not (buyer is some(id) and buyers[..at].has(id))
    }

    invariant all.are_true_of(item)
    invariant every buyer: BuyerId?, date: Date {
      others.has(buyer, date) or all.covers(buyer, date)
    }

    all.add_buyer(item, next)
    others.set(next, Dates.empty())
  }

  all.add(Variation { replaced: [], added: Tally.of([]).recipe() }, others)
  all
}

fn Variations.add_buyer(edit self, item: Item, id: BuyerId) {
  proved require @are_true_of(item)
  claim @are_true_of(item)
  claim every buyer: BuyerId?, date: Date {
    if buyer == id or (old self).covers(buyer, date) { @covers(buyer, date) }
  }

  var from: Int = first_date
  while from < no_end {
    invariant every buyer: BuyerId?, date: Date {
      if (buyer == id and date < from) or (old self).covers(buyer, date) { @covers(buyer, date) }
    }

    (variation, until) = variation_from(item, id, from)
    @add(variation, Coverage.of(id, Span { from, until }))
    from = until
  }
}

fn Variations.add(edit self, take added: Variation, take more: Coverage) {
  claim every variation: Variation, buyer: BuyerId?, date: Date {
    @lists(variation, buyer, date)
      == ((old self).lists(variation, buyer, date)
        or (variation == added and more.has(buyer, date)))
  }

  edit most = @most_added.get_or_insert(added.replaced, 0)
  most = max(most, added.added.rows.size)
  if edit @coverages.get(added) is some(coverage) {
    coverage.add_all(more)
  } else {
    @coverages[added] = more
  }
}

// Returns a buyer's variation on a date, and the date of its next entry, or else `no_end`.
fn variation_from(item: Item, buyer: BuyerId, from: Date) -> (Variation, Int) {
  claim from < result.1 <= no_end
  claim every date: Date {
    if from <= date < result.1 { result.0.describes(item, buyer, date) }
  }

  var replaced = List<Int>(), added = List<Amount>(), until: Int = no_end
  for at in 0..item.lines.size {
    invariant every part: PartId, date: Date {
      if from <= date < until {
        item.lines.entry_list()[..at].sum(entry => entry.value.quantity_of(part, buyer, date))
          == item.lines.entry_list()[..at].sum(entry => entry.value.quantity_of(part, none, date))
            - standard_total(item, replaced, part, date)
            + amounts.total(added, part)
      }
    }

    line = item.lines.value_at(at)
    (own, end) = line.own_content(buyer, from)
    until = min(until, end)
    if own is not :standard and not line.standard.steps.is_empty() {
      replaced.push(item.lines.key_at(at))
    }

    if own is :component(amount) { added.push(amount) }
  }

  (Variation { replaced, added: Tally.of(added).recipe() }, until)
}
