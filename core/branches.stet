// What it means for a part to go into another at any depth. Only claims use this.

import ./draft { Draft }
import ./reach { Path }
import ./terms { BuyerId, Date, PartId }

// Whether each of these parts goes directly into the one before.
pub spec fn is_branch(draft: Draft, parts: [PartId], buyer: BuyerId, date: Date) -> Bool {
  every i in 1..parts.size {
    draft.get(parts[i - 1]) is some(item) and item.holds(parts[i], buyer, date)
  }
}

// Whether a part is `top` itself, or goes into it at any depth.
pub spec fn is_within(draft: Draft, part: PartId, top: PartId, buyer: BuyerId, date: Date) -> Bool {
  opaque

  any path: Path {
    path.parts.first() == top
      and path.parts.last() == part
      and is_branch(draft, path.parts, buyer, date)
  }
}

pub spec fn is_product(draft: Draft, id: PartId) -> Bool { draft.get(id)?.is_product == true }

pub proof fn branch_joins_its_ends(draft: Draft, path: Path, buyer: BuyerId, date: Date) {
  require path.parts.size > 0 and is_branch(draft, path.parts, buyer, date)
  claim is_within(draft, path.parts[path.parts.size - 1], path.parts[0], buyer, date)
}
