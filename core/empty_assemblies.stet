// What it means for a part to be, or to hold, an assembly of nothing. Only claims use this.

import ./branches { is_within }
import ./draft { Draft }
import ./terms { BuyerId, Date, PartId }

pub spec fn has_empty_assembly(draft: Draft, top: PartId, buyer: BuyerId?, date: Date) -> Bool {
  opaque

  any id: PartId {
    is_within(draft, id, top, buyer, date) and draft.get(id)?.is_empty_assembly(buyer, date) == true
  }
}

pub proof fn by_components(draft: Draft, top: PartId, buyer: BuyerId?, date: Date) {
  claim has_empty_assembly(draft, top, buyer, date)
    == (draft.get(top)?.is_empty_assembly(buyer, date) == true or any part: PartId {
      draft.get(top)?.holds(part, buyer, date) == true
        and has_empty_assembly(draft, part, buyer, date)
    })

  branches.is_within_by_components(draft, top, buyer, date)
}
