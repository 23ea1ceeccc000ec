// Follows links for every buyer and date at once.

import ./coverage { Coverage }
import ./links { Link, Network }
import ./terms { BuyerId, Date, PartId }

// The buyers and dates for which each part is reached. A part that never is has no entry.
pub type Reach = Map<PartId, Coverage>

pub spec fn reaches(reach: Reach, id: PartId, buyer: BuyerId, date: Date) -> Bool {
  opaque

  reach.get(id) is some(coverage) and coverage.has(buyer, date)
}

// Whether following this part's links would reach nothing new.
pub spec fn is_settled(reach: Reach, id: PartId, outgoing: [Link]) -> Bool {
  every link in outgoing {
    every buyer: BuyerId, date: Date {
      if reaches(reach, id, buyer, date) and link.coverage.has(buyer, date) {
        reaches(reach, link.to, buyer, date)
      }
    }
  }
}

spec fn has_starts(reach: Reach, starts: [PartId], scope: Coverage) -> Bool {
  every start in starts {
    every buyer: BuyerId, date: Date {
      if scope.has(buyer, date) { reaches(reach, start, buyer, date) }
    }
  }
}

// Whether `reach` has all that `before` did, and has more only for the parts in `grown`.
spec fn has_grown(reach: Reach, before: Reach, grown: Set<PartId>) -> Bool {
  every id: PartId, buyer: BuyerId, date: Date {
    reaches(reach, id, buyer, date) == reaches(before, id, buyer, date)
      or (grown.has(id) and reaches(reach, id, buyer, date))
  }
}

// Follows links from the starting parts, for the buyers and dates in `scope`. A part is visited
// again whenever it's reached for more of them.
pub fn spread(network: Network, starts: [PartId], scope: Coverage) -> Reach {
  claim has_starts(result, starts, scope)
  claim every id, outgoing in network { is_settled(result, id, outgoing) }

  var reach = Map.of(starts, start => (start, scope)), waiting = Set.of(starts)
  while not waiting.is_empty() {
    invariant has_starts(reach, starts, scope)
    invariant every id, outgoing in network { waiting.has(id) or is_settled(reach, id, outgoing) }

    var grown = Set<PartId>()
    for next in waiting {
      invariant has_starts(reach, starts, scope)
      invariant every id, outgoing in network {
        _rest.has(id) or grown.has(id) or is_settled(reach, id, outgoing)
      }

      follow(edit reach, next, network[next], edit grown)
    }

    waiting = grown
  }

  reach
}

// Follows one part's links, and adds the parts that they reach for more than before to `grown`.
fn follow(edit reach: Reach, id: PartId, outgoing: [Link], edit grown: Set<PartId>) {
  claim has_grown(reach, old reach, grown) and every other in old grown { grown.has(other) }
  claim grown.has(id) or is_settled(reach, id, outgoing)

  here = copy reach[id]
  for at, link in outgoing {
    invariant every done in outgoing[..at] {
      every buyer: BuyerId, date: Date {
        if here.has(buyer, date) and done.coverage.has(buyer, date) {
          reaches(reach, done.to, buyer, date)
        }
      }
    }

    if widen(edit reach, link.to, here.intersection(link.coverage)) { grown.add(link.to) }
  }
}

// Returns whether that added anything.
fn widen(edit reach: Reach, id: PartId, more: Coverage) -> Bool {
  claim every other: PartId, buyer: BuyerId, date: Date {
    reaches(reach, other, buyer, date)
      == (reaches(old reach, other, buyer, date) or (other == id and more.has(buyer, date)))
  }

  claim result or every buyer: BuyerId, date: Date {
    reaches(reach, id, buyer, date) == reaches(old reach, id, buyer, date)
  }

  if more.is_empty() { return false }
  edit known = reach.get_or_insert(id, Coverage.empty())
  wider = known.union(more)
  if wider == known { return false }
  known = wider
  true
}
