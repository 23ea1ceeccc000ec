// Finds the stock that a change would leave useless.

import ./amounts
import ./coverage { Coverage }
import ./dates { Span, no_end }
import ./draft { Draft }
import ./links { Network }
import ./reach { Reach }
import ./terms { Amount, BuyerId, Date, PartId, Problem, Stranded }

// Whether these parts lead down from a product, with each going into the one before.
spec fn is_product_branch(draft: Draft, parts: [PartId], buyer: BuyerId, date: Date) -> Bool {
  parts.size > 0 and draft.get(parts[0])?.is_product == true and every i in 1..parts.size {
    draft.get(parts[i - 1]) is some(item) and item.holds(parts[i], buyer, date)
  }
}

spec fn is_useless(draft: Draft, part: PartId, from: Int) -> Bool {
  every parts: List<PartId>, buyer: BuyerId, date: Date {
    if date >= from and is_product_branch(draft, parts, buyer, date) { not parts.has(part) }
  }
}

pub fn find(draft: Draft, today: Date, stock: [Amount]) -> List<Stranded> fails Problem {
  // Stock that a product can still use is never called useless.
  claim if succeeds {
    every row in result { is_useless(draft, row.part, row.from) }
  }

  on_hand = amounts.totals(stock)
  before = uses(Draft.of(draft.saved), today)
  after = uses(draft, today)

  var stranded = List<Stranded>()
  for part, quantity in on_hand {
    invariant every row in stranded { is_useless(draft, row.part, row.from) }

    from = end_of_use(after, part, today)
    if quantity > 0 and from < end_of_use(before, part, today) {
      stranded.push(Stranded { part, quantity, from })
    }
  }

  stranded.sorted_by(row => row.part)
}

// Returns the buyers and dates for which each part is a product or goes into one.
fn uses(draft: Draft, today: Date) -> Reach {
  claim every parts: List<PartId>, buyer: BuyerId, date: Date {
    if date >= today and is_product_branch(draft, parts, buyer, date) {
      every part in parts { reach.reaches(result, part, buyer, date) }
    }
  }

  products = draft.products()
  scope = Coverage.of(none, Span { from: today, until: no_end })
  network = links.below(draft, products)
  used = reach.spread(network, products, scope)
  prove every parts: List<PartId>, buyer: BuyerId, date: Date {
    if date >= today and is_product_branch(draft, parts, buyer, date) {
      every i in 0..parts.size { reach.reaches(used, parts[i], buyer, date) }
    }
  } by {
    prove every i in 0..parts.size { reach.reaches(used, parts[i], buyer, date) } by {
      branch_is_reached(draft, network, used, parts, i, buyer, date)
    }
  }

  used
}

fn end_of_use(used: Reach, part: PartId, today: Date) -> Int {
  claim result >= today
  claim every buyer: BuyerId, date: Date {
    if reach.reaches(used, part, buyer, date) { date < result }
  }

  used.get(part)?.end(today) else today
}

proof fn branch_is_reached(
  draft: Draft,
  network: Network,
  used: Reach,
  parts: [PartId],
  at: Int,
  buyer: BuyerId,
  date: Date,
) {
  require links.is_closed(network)
  require every id, outgoing in network { links.are_links_of(outgoing, draft, id) }
  require every id, outgoing in network { reach.is_settled(used, id, outgoing) }
  require 0 <= at < parts.size and is_product_branch(draft, parts, buyer, date)
  require network.has(parts[0]) and reach.reaches(used, parts[0], buyer, date)
  claim network.has(parts[at]) and reach.reaches(used, parts[at], buyer, date)
  decreases at

  if at > 0 {
    branch_is_reached(draft, network, used, parts, at - 1, buyer, date)
    prove links.leads_to(network[parts[at - 1]], parts[at], buyer, date)
  }
}
