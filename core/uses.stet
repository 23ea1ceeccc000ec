// Finds the designs and dates that use each part, and from those, when its stock is last used.

import ./branches { is_product, is_within }
import ./coverage { Coverage }
import ./dates { Span, no_end }
import ./draft { Draft }
import ./links
import ./matching { Matches }
import ./reach { Reach }
import ./terms { BuyerId, Date, PartId }

// Whether the part is a product or goes into one, for a buyer or else in the standard design.
pub spec fn is_used(draft: Draft, part: PartId, buyer: BuyerId?, date: Date) -> Bool {
  opaque

  any product: PartId {
    is_product(draft, product) and is_within(draft, part, product, buyer, date)
  }
}

// The buyers and dates, from today on, for which each part of a draft is used.
pub type Uses { pub readonly draft: read Draft, pub readonly today: Date, reached: Reach }
  claim every part: PartId, buyer: BuyerId?, date: Date {
    reach.reaches(@reached, part, buyer, date)
      == (date >= @today and is_used(@draft, part, buyer, date))
  }

pub fn Uses.of(draft: Draft, today: Date) -> Uses {
  proved require draft.is_closed()
  claim identical(result.draft, draft) and result.today == today

  products = draft.products()
  scope = Coverage.of(none, Span { from: today, until: no_end })
  network = links.below(draft, products)
  proof branches.paths_are_branches(draft, network, products)
  Uses { draft, today, reached: reach.spread(network, products, scope) }
}

// Returns the first date, from today on, from which no design both uses a part and is one of those
// that its stock suits.
pub fn Uses.end(self, part: PartId, suited: Matches) -> Int {
  claim @today <= result <= no_end
  claim result == @today or any buyer: BuyerId {
    is_used(@draft, part, buyer, result - 1) and suited.has(part, buyer, result - 1)
  }

  claim every buyer: BuyerId?, date: Date {
    if is_used(@draft, part, buyer, date) and suited.has(part, buyer, date) { date < result }
  }

  used = @reached.get(part) else return @today

  // Most stock suits every design, and `among` would copy its uses for nothing.
  if not suited.lists(part) { return used.end(@today) }
  suited.among(part, used).end(@today)
}
