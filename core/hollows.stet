// What it means for a part to be, or to hold, an assembly of nothing. Only claims use this.

import ./branches { is_within }
import ./draft { Draft }
import ./terms { BuyerId, Date, PartId }

spec fn is_empty_assembly(draft: Draft, id: PartId, buyer: BuyerId?, date: Date) -> Bool {
  draft.get(id) is some(item)
    and item.source is :made
    and every part: PartId { not item.holds(part, buyer, date) }
}

pub spec fn is_hollow(draft: Draft, top: PartId, buyer: BuyerId?, date: Date) -> Bool {
  opaque

  any id: PartId {
    is_within(draft, id, top, buyer, date) and is_empty_assembly(draft, id, buyer, date)
  }
}

pub proof fn is_hollow_by_components(draft: Draft, top: PartId, buyer: BuyerId?, date: Date) {
  claim is_hollow(draft, top, buyer, date)
    == (is_empty_assembly(draft, top, buyer, date) or any part: PartId {
      draft.get(top)?.holds(part, buyer, date) == true and is_hollow(draft, part, buyer, date)
    })

  branches.is_within_by_components(draft, top, buyer, date)
}
