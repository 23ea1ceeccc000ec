// Finds the stock that a change would leave useless.

import ./amounts { total }
import ./draft { Draft }
import ./item
import ./matching { Matches }
import ./terms { Amount, BuyerId, Date, PartId, Problem, Stranded }
import ./uses { Uses, is_used }

spec fn is_useless(draft: Draft, part: PartId, from: Int) -> Bool {
  every buyer: BuyerId, date: Date { date < from or not is_used(draft, part, buyer, date) }
}

// Whether the part has a use on this date or later, and would have none after the change.
spec fn loses_its_use(draft: Draft, part: PartId, from: Int) -> Bool {
  is_useless(draft, part, from) and not is_useless(Draft.of(draft.saved), part, from)
}

// Stock that a product can still use is never called useless. A row has all of the part's stock,
// and the earliest date.
pub spec fn are_all_stranded(rows: [Stranded], draft: Draft, today: Int, stock: [Amount]) -> Bool {
  every row in rows {
    row.quantity > 0
      and row.quantity == total(stock, row.part)
      and loses_its_use(draft, row.part, row.from)
      and (row.from == today
        or (row.from > today and not is_useless(draft, row.part, row.from - 1)))
  }
}

// I'm told of all stock that would lose its use, and the date that I'm given is never too late.
pub spec fn miss_nothing(rows: [Stranded], draft: Draft, today: Int, stock: [Amount]) -> Bool {
  every part: PartId, from: Date {
    if from >= today and total(stock, part) > 0 and loses_its_use(draft, part, from) {
      any row in rows { row.part == part and row.from <= from }
    }
  }
}

pub spec fn are_in_order(rows: [Stranded]) -> Bool {
  every i in 1..rows.size { rows[i - 1].part < rows[i].part }
}

pub fn find(draft: Draft, today: Date, stock: [Amount]) -> List<Stranded> fails Problem {
  proved require draft.is_closed() and item.is_closed(draft.saved)
  claim if succeeds { are_all_stranded(result, draft, today, stock) }
  claim if succeeds { miss_nothing(result, draft, today, stock) }
  claim if succeeds { are_in_order(result) and amounts.are_valid(stock) }
  claim if fails problem { amounts.have_fault(problem, stock) }

  on_hand = amounts.totals(stock)
  unchanged = Draft.of(draft.saved)
  before = Uses.of(unchanged, today)
  after = Uses.of(draft, today)

  // This stock has no marks, so it suits any design.
  any_design = Matches()

  var stranded = List<Stranded>()
  for part, quantity in on_hand {
    invariant are_all_stranded(stranded, draft, today, stock)
    invariant stranded.all_distinct(row => row.part)
      and every row in stranded { not _rest.has(row.part) }
    invariant every id: PartId, date: Date {
      if not _rest.has(id)
          and date >= today
          and total(stock, id) > 0
          and loses_its_use(draft, id, date) {
        any row in stranded { row.part == id and row.from <= date }
      }
    }

    from = after.end(part, any_design)
    end = before.end(part, any_design)
    if quantity > 0 and from < end { stranded.push(Stranded { part, quantity, from }) }
  }

  stranded.sorted_by(row => row.part)
}
