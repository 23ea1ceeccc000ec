// Finds the stock that a change would leave useless.

import ./amounts { total }
import ./branches { is_product, is_within }
import ./coverage { Coverage }
import ./dates { Span, no_end }
import ./draft { Draft }
import ./item
import ./links
import ./reach { Reach }
import ./terms { Amount, BuyerId, Date, PartId, Problem, Stranded }

// Whether the part is a product or goes into one, for some buyer.
spec fn is_used(draft: Draft, part: PartId, date: Date) -> Bool {
  opaque

  any product: PartId, buyer: BuyerId {
    is_product(draft, product) and is_within(draft, part, product, buyer, date)
  }
}

spec fn is_useless(draft: Draft, part: PartId, from: Int) -> Bool {
  every date: Date { date < from or not is_used(draft, part, date) }
}

// Whether the part has a use on this date or later, and would have none after the change.
spec fn loses_its_use(draft: Draft, part: PartId, from: Int) -> Bool {
  is_useless(draft, part, from) and not is_useless(Draft.of(draft.saved), part, from)
}

// Stock that a product can still use is never called useless. A row has all of the part's stock,
// and the earliest date.
pub spec fn are_all_stranded(rows: [Stranded], draft: Draft, today: Int, stock: [Amount]) -> Bool {
  every row in rows {
    row.quantity > 0
      and row.quantity == total(stock, row.part)
      and loses_its_use(draft, row.part, row.from)
      and (row.from == today
        or (row.from > today and not is_useless(draft, row.part, row.from - 1)))
  }
}

// I'm told of all stock that would lose its use, and the date that I'm given is never too late.
pub spec fn miss_nothing(rows: [Stranded], draft: Draft, today: Int, stock: [Amount]) -> Bool {
  every part: PartId, from: Date {
    if from >= today and total(stock, part) > 0 and loses_its_use(draft, part, from) {
      any row in rows { row.part == part and row.from <= from }
    }
  }
}

pub spec fn are_in_order(rows: [Stranded]) -> Bool {
  every i in 1..rows.size { rows[i - 1].part < rows[i].part }
}

pub fn find(draft: Draft, today: Date, stock: [Amount]) -> List<Stranded> fails Problem {
  proved require draft.is_closed() and item.is_closed(draft.saved)
  claim if succeeds { are_all_stranded(result, draft, today, stock) }
  claim if succeeds { miss_nothing(result, draft, today, stock) }
  claim if succeeds { are_in_order(result) and amounts.are_valid(stock) }
  claim if fails problem { amounts.have_fault(problem, stock) }

  on_hand = amounts.totals(stock)
  before = uses(Draft.of(draft.saved), today)
  after = uses(draft, today)

  var stranded = List<Stranded>()
  for part, quantity in on_hand {
    invariant are_all_stranded(stranded, draft, today, stock)
    invariant stranded.all_distinct(row => row.part)
      and every row in stranded { not _rest.has(row.part) }
    invariant every id: PartId, date: Date {
      if not _rest.has(id)
          and date >= today
          and total(stock, id) > 0
          and loses_its_use(draft, id, date) {
        any row in stranded { row.part == id and row.from <= date }
      }
    }

    from = end_of_use(after, part, today)
    end = end_of_use(before, part, today)
    proof ends_when_useless(after, draft, part, today, from)
    proof ends_when_useless(before, Draft.of(draft.saved), part, today, end)
    if quantity > 0 and from < end { stranded.push(Stranded { part, quantity, from }) }
  }

  stranded.sorted_by(row => row.part)
}

spec fn has_uses(used: Reach, draft: Draft, today: Date) -> Bool {
  opaque

  every part: PartId, date: Date {
    (any buyer: BuyerId { reach.reaches(used, part, buyer, date) })
      == (date >= today and is_used(draft, part, date))
  }
}

// Whether the part is a product or goes into one, for a buyer or else in the standard design.
pub spec fn is_used_by(draft: Draft, part: PartId, buyer: BuyerId?, date: Date) -> Bool {
  opaque

  any product: PartId {
    is_product(draft, product) and is_within(draft, part, product, buyer, date)
  }
}

pub spec fn has_uses_by_design(used: Reach, draft: Draft, today: Date) -> Bool {
  opaque

  every part: PartId, buyer: BuyerId?, date: Date {
    reach.reaches(used, part, buyer, date)
      == (date >= today and is_used_by(draft, part, buyer, date))
  }
}

// Returns the buyers and dates for which each part is a product or goes into one.
pub fn uses(draft: Draft, today: Date) -> Reach {
  proved require draft.is_closed()
  claim has_uses(result, draft, today)
  claim has_uses_by_design(result, draft, today)

  products = draft.products()
  scope = Coverage.of(none, Span { from: today, until: no_end })
  network = links.below(draft, products)
  proof branches.paths_are_branches(draft, network, products)
  reach.spread(network, products, scope)
}

spec fn is_end(used: Reach, part: PartId, today: Date, end: Int) -> Bool {
  today <= end <= no_end
    and (end == today or any buyer: BuyerId { reach.reaches(used, part, buyer, end - 1) })
    and every buyer: BuyerId, date: Date {
      if reach.reaches(used, part, buyer, date) { date < end }
    }
}

fn end_of_use(used: Reach, part: PartId, today: Date) -> Int {
  claim is_end(used, part, today, result)

  used.get(part)?.end(today) else today
}

proof fn ends_when_useless(used: Reach, draft: Draft, part: PartId, today: Date, end: Int) {
  require has_uses(used, draft, today) and is_end(used, part, today, end)
  claim every from: Int {
    from < today or is_useless(draft, part, from) == (from >= end)
  }
}
