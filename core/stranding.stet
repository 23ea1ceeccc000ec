// Finds the stock that a change would leave useless.

import ./amounts
import ./coverage { Coverage }
import ./dates { Span, no_end }
import ./draft { Draft }
import ./links
import ./reach { Reach }
import ./terms { Amount, Date, PartId, Problem, Stranded }

pub fn find(draft: Draft, today: Date, stock: [Amount]) -> List<Stranded> fails Problem {
  on_hand = amounts.totals(stock)
  before = uses(Draft { saved: draft.saved, changed: Map() }, today)
  after = uses(draft, today)

  var stranded = List<Stranded>()
  for part, quantity in on_hand {
    from = end_of_use(after, part, today)
    if quantity > 0 and from < end_of_use(before, part, today) {
      stranded.push(Stranded { part, quantity, from })
    }
  }

  stranded.sorted_by(row => row.part)
}

// Returns the buyers and dates for which each part is a product or goes into one.
fn uses(draft: Draft, today: Date) -> Reach {
  products = draft.products()
  scope = Coverage.of(none, Span { from: today, until: no_end })
  reach.spread(links.below(draft, products), products, scope)
}

fn end_of_use(used: Reach, part: PartId, today: Date) -> Int {
  used.get(part)?.end(today) else today
}
