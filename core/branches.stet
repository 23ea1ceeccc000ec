// What it means for a part to go into another at any depth. Only claims use this.

import ./draft { Draft }
import ./links { Network }
import ./reach { Path }
import ./terms { BuyerId, Date, PartId }

// Whether each of these parts goes directly into the one before.
pub spec fn is_branch(draft: Draft, parts: [PartId], buyer: BuyerId?, date: Date) -> Bool {
  every i in 1..parts.size {
    draft.get(parts[i - 1]) is some(item) and item.holds(parts[i], buyer, date)
  }
}

// Whether a part is `top` itself, or goes into it at any depth.
pub spec fn is_within(
  draft: Draft,
  part: PartId,
  top: PartId,
  buyer: BuyerId?,
  date: Date,
) -> Bool {
  opaque

  any path: Path {
    path.parts.first() == top
      and path.parts.last() == part
      and is_branch(draft, path.parts, buyer, date)
  }
}

pub spec fn is_product(draft: Draft, id: PartId) -> Bool { draft.get(id)?.is_product == true }

pub proof fn branch_joins_its_ends(draft: Draft, path: Path, buyer: BuyerId?, date: Date) {
  require path.parts.size > 0 and is_branch(draft, path.parts, buyer, date)
  claim is_within(draft, path.parts[path.parts.size - 1], path.parts[0], buyer, date)
}

pub proof fn is_within_by_components(draft: Draft, top: PartId, buyer: BuyerId?, date: Date) {
  claim is_within(draft, top, top, buyer, date) by {
    branch_joins_its_ends(draft, Path { parts: [top] }, buyer, date)
  }

  claim every id: PartId, part: PartId {
    if draft.get(top)?.holds(part, buyer, date) == true
        and is_within(draft, id, part, buyer, date) {
      is_within(draft, id, top, buyer, date)
    }
  } by {
    prove every path: Path {
      if path.parts.first() == part
          and path.parts.last() == id
          and is_branch(draft, path.parts, buyer, date) {
        is_within(draft, id, top, buyer, date)
      }
    } by {
      branch_joins_its_ends(draft, Path { parts: [top] + path.parts }, buyer, date)
    }
  }

  claim every id: PartId {
    if id != top and is_within(draft, id, top, buyer, date) {
      any part: PartId {
        draft.get(top)?.holds(part, buyer, date) == true and is_within(draft, id, part, buyer, date)
      }
    }
  } by {
    prove every path: Path {
      if path.parts.size > 1
          and path.parts.last() == id
          and is_branch(draft, path.parts, buyer, date) {
        is_within(draft, id, path.parts[1], buyer, date)
      }
    } by {
      branch_joins_its_ends(draft, Path { parts: path.parts[1..] }, buyer, date)
    }
  }
}

// Whether the network has the links of the draft's items, and all that they lead to.
pub spec fn is_network_of(network: Network, draft: Draft) -> Bool {
  links.is_closed(network)
    and every id, outgoing in network { links.are_links_of(outgoing, draft, id) }
}

pub proof fn paths_are_branches(draft: Draft, network: Network, starts: [PartId]) {
  require is_network_of(network, draft) and every start in starts { network.has(start) }
  claim every id: PartId, buyer: BuyerId?, date: Date {
    reach.is_reachable(network, starts, id, buyer, date)
      == any start in starts { is_within(draft, id, start, buyer, date) }
  } by {
    prove every path: Path {
      if path.parts.last() == id and reach.is_path(network, path.parts, buyer, date) {
        is_within(draft, id, path.parts[0], buyer, date)
      }
    } by {
      branch_joins_its_ends(draft, path, buyer, date)
    }

    prove every path: Path {
      if path.parts.last() == id
          and starts.has(path.parts[0])
          and is_branch(draft, path.parts, buyer, date) {
        reach.is_reachable(network, starts, id, buyer, date)
      }
    } by {
      prove every i in 0..path.parts.size { network.has(path.parts[i]) } by {
        branch_is_in_network(draft, network, path.parts, i, buyer, date)
      }
    }
  }
}

proof fn branch_is_in_network(
  draft: Draft,
  network: Network,
  parts: [PartId],
  at: Int,
  buyer: BuyerId?,
  date: Date,
) {
  require is_network_of(network, draft)
  require 0 <= at < parts.size and is_branch(draft, parts, buyer, date) and network.has(parts[0])
  claim network.has(parts[at])
  decreases at

  if at > 0 {
    branch_is_in_network(draft, network, parts, at - 1, buyer, date)
    prove links.leads_to(network[parts[at - 1]], parts[at], buyer, date)
  }
}
