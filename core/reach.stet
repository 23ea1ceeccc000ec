// Follows links for every buyer and date at once.

import ./coverage { Coverage }
import ./links { Network }
import ./terms { PartId }

// The buyers and dates for which each part is reached. A part that never is has no entry.
pub type Reach = Map<PartId, Coverage>

// Follows links from the starting parts, for the buyers and dates in `scope`. A part is visited
// again whenever it's reached for more of them.
pub fn spread(network: Network, starts: [PartId], scope: Coverage) -> Reach {
  var reach = Map.of(starts, start => (start, scope)), waiting = Set.of(starts)
  while not waiting.is_empty() {
    var grown = Set<PartId>()
    for id in waiting {
      here = copy reach[id]
      for link in network[id] {
        if widen(edit reach, link.to, here.intersection(link.coverage)) { grown.add(link.to) }
      }
    }

    waiting = grown
  }

  reach
}

// Returns whether that added anything.
fn widen(edit reach: Reach, id: PartId, more: Coverage) -> Bool {
  if more.is_empty() { return false }
  edit known = reach.get_or_insert(id, Coverage.empty())
  wider = known.union(more)
  if wider == known { return false }
  known = wider
  true
}
