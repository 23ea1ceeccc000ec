// Follows links for every buyer and date at once.

part proofs/reach

import ./coverage { Coverage }
import ./links { Link, Network }
import ./terms { BuyerId, Date, PartId }
import ./worklist { Worklist }

// The buyers and dates for which each part is reached. A part that never is has no entry.
pub type Reach = Map<PartId, Coverage>

pub spec fn reaches(reach: Reach, id: PartId, buyer: BuyerId?, date: Date) -> Bool {
  opaque

  reach.get(id) is some(coverage) and coverage.has(buyer, date)
}

// A list of parts that may be of any length.
pub spec data Path { parts: List<PartId> }

pub spec fn is_path(network: Network, parts: [PartId], buyer: BuyerId?, date: Date) -> Bool {
  every i in 1..parts.size {
    network.get(parts[i - 1]) is some(outgoing) and links.leads_to(outgoing, parts[i], buyer, date)
  }
}

pub spec fn is_reachable(
  network: Network,
  starts: [PartId],
  id: PartId,
  buyer: BuyerId?,
  date: Date,
) -> Bool {
  opaque

  any path: Path {
    path.parts.last() == id
      and starts.has(path.parts[0])
      and is_path(network, path.parts, buyer, date)
  }
}

// Whether every part has a path to it, for all that it's reached for.
spec fn is_justified(reach: Reach, network: Network, starts: [PartId], scope: Coverage) -> Bool {
  every id: PartId, buyer: BuyerId?, date: Date {
    if reaches(reach, id, buyer, date) {
      scope.has(buyer, date) and is_reachable(network, starts, id, buyer, date)
    }
  }
}

// Whether every entry is for a part of the network, and for some buyer and date.
pub spec fn is_tidy(reach: Reach, network: Network) -> Bool {
  every id, coverage in reach { network.has(id) and not coverage.is_empty() }
}

// Whether following this part's links would reach nothing new.
spec fn is_settled(reach: Reach, id: PartId, outgoing: [Link]) -> Bool {
  every link in outgoing {
    every buyer: BuyerId?, date: Date {
      if reaches(reach, id, buyer, date) and link.coverage.has(buyer, date) {
        reaches(reach, link.to, buyer, date)
      }
    }
  }
}

spec fn has_starts(reach: Reach, starts: [PartId], scope: Coverage) -> Bool {
  every start in starts {
    every buyer: BuyerId?, date: Date {
      if scope.has(buyer, date) { reaches(reach, start, buyer, date) }
    }
  }
}

// Whether `reach` has all that `before` did, and has more only for the parts in `grown`.
spec fn has_grown(reach: Reach, before: Reach, grown: Worklist) -> Bool {
  every id: PartId, buyer: BuyerId?, date: Date {
    reaches(reach, id, buyer, date) == reaches(before, id, buyer, date)
      or (grown.has(id) and reaches(reach, id, buyer, date))
  }
}

// Follows links from the starting parts, for the buyers and dates in `scope`. A part is visited
// after those that lead to it, where there's such an order, and again if it's reached for more.
pub fn spread(network: Network, starts: [PartId], scope: Coverage) -> Reach {
  proved require links.is_closed(network) and not scope.is_empty()
  proved require every start in starts { network.has(start) }
  claim every id: PartId, buyer: BuyerId?, date: Date {
    reaches(result, id, buyer, date)
      == (scope.has(buyer, date) and is_reachable(network, starts, id, buyer, date))
  }

  claim is_tidy(result, network)

  proof starts_are_reachable(network, starts)
  var reach = Map.of(starts, start => (start, scope))
  var waiting = Worklist.of(links.ends_first(network).reversed())
  while waiting.pop() is some(next) {
    // The starts stay reached, and only a waiting part has links left to follow.
    invariant has_starts(reach, starts, scope)
    invariant is_justified(reach, network, starts, scope) and is_tidy(reach, network)
    invariant every id, outgoing in network { waiting.has(id) or is_settled(reach, id, outgoing) }
    invariant every id, _ in network { waiting.knows(id) }

    if not reach.has(next) { continue }
    proof links_extend_paths(network, starts, next)
    follow(edit reach, next, network[next], edit waiting)
  }

  proof paths_are_followed(network, starts, scope, reach)
  reach
}

// Whether all that `reach` has and `before` didn't comes from following these links of a part.
spec fn has_followed(reach: Reach, before: Reach, id: PartId, outgoing: [Link]) -> Bool {
  (every other, _ in before { reach.has(other) })
    and (every other, coverage in reach {
      identical(before.get(other), coverage)
        or (not coverage.is_empty() and any link in outgoing { link.to == other })
    })
    and every other: PartId, buyer: BuyerId?, date: Date {
      if reaches(reach, other, buyer, date) and not reaches(before, other, buyer, date) {
        reaches(before, id, buyer, date) and links.leads_to(outgoing, other, buyer, date)
      }
    }
}

// Follows one part's links, and adds the parts that they reach for more than before to `grown`.
fn follow(edit reach: Reach, id: PartId, outgoing: [Link], edit grown: Worklist) {
  proved require reach.has(id) and every link in outgoing { grown.knows(link.to) }
  claim has_grown(reach, old reach, grown)
  claim grown.has(id) or is_settled(reach, id, outgoing)
  claim has_followed(reach, old reach, id, outgoing)
  claim every other: PartId {
    grown.knows(other) == (old grown).knows(other)
      and (grown.has(other) or not (old grown).has(other))
  }

  here = copy reach[id]
  for at, link in outgoing {
    invariant has_followed(reach, old reach, id, outgoing)
    invariant every done in outgoing[..at] {
      every buyer: BuyerId?, date: Date {
        if here.has(buyer, date) and done.coverage.has(buyer, date) {
          reaches(reach, done.to, buyer, date)
        }
      }
    }

    if widen(edit reach, link.to, here.intersection(link.coverage)) { grown.add(link.to) }
  }
}

// Returns whether that added anything.
fn widen(edit reach: Reach, id: PartId, more: Coverage) -> Bool {
  claim every other: PartId, buyer: BuyerId?, date: Date {
    reaches(reach, other, buyer, date)
      == (reaches(old reach, other, buyer, date) or (other == id and more.has(buyer, date)))
  }

  claim result or every buyer: BuyerId?, date: Date {
    reaches(reach, id, buyer, date) == reaches(old reach, id, buyer, date)
  }

  claim every other: PartId {
    if other == id and not more.is_empty() {
      reach.get(id) is some(coverage) and not coverage.is_empty()
    } else {
      identical(reach.get(other), (old reach).get(other))
    }
  }

  if more.is_empty() { return false }
  reach.get_or_insert(id, Coverage.empty()).add_all(more)
}
