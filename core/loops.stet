// Finds an assembly that would contain itself. Links form a loop only if they all apply to one
// buyer on one date, so a kit may go into a frame this year, and the frame into the kit next year.

import graph
import ./coverage { Coverage }
import ./dates { all_time }
import ./draft { Draft }
import ./item { Items }
import ./links { Link, Network }
import ./terms { BuyerId, Date, Loop, PartId }

// Whether each of these parts holds one of them, as the parts around any loop do.
pub spec fn is_loop(items: Items, parts: [PartId], buyer: BuyerId, date: Date) -> Bool {
  parts.size > 0 and every id in parts {
    items.get(id) is some(item) and any next in parts { item.holds(next, buyer, date) }
  }
}

pub spec fn has_no_loop(items: Items) -> Bool {
  every parts: List<PartId>, buyer: BuyerId, date: Date { not is_loop(items, parts, buyer, date) }
}

spec fn is_draft_loop(draft: Draft, parts: [PartId], buyer: BuyerId, date: Date) -> Bool {
  every id in parts {
    draft.get(id) is some(item) and any next in parts { item.holds(next, buyer, date) }
  }
}

// Whether none of the changed items is on a loop.
pub spec fn adds_no_loop(draft: Draft) -> Bool {
  every parts: List<PartId>, buyer: BuyerId, date: Date {
    if is_draft_loop(draft, parts, buyer, date) {
      every id in parts { not draft.changed.has(id) }
    }
  }
}

// A new loop has to pass through a changed item, so only the parts below those are searched.
pub fn find(draft: Draft) -> Loop? {
  proved require draft.is_closed()
  claim if result is none { adds_no_loop(draft) }

  network = links.below(draft, draft.changed.keys())
  suspects = endless_parts(network)
  if suspects.is_empty() { none } else { walk_to_loop(network, suspects) }
}

// For each part, the buyers and dates for which following its links might never come to an end.
type Suspects = Map<PartId, Coverage>

// Whether each of these parts that's in the network has a link to one of them.
spec fn is_endless(network: Network, parts: [PartId], buyer: BuyerId, date: Date) -> Bool {
  every id in parts {
    if network.get(id) is some(found) {
      any link in found { parts.has(link.to) and link.coverage.has(buyer, date) }
    }
  }
}

// Whether no part has been cleared for a buyer and date that it's on a loop for.
spec fn has_all_loops(network: Network, suspects: Suspects) -> Bool {
  every parts: List<PartId>, buyer: BuyerId, date: Date {
    if is_endless(network, parts, buyer, date) {
      every id in parts {
        if network.has(id) {
          suspects.get(id) is some(coverage) and coverage.has(buyer, date)
        }
      }
    }
  }
}

// Suspects every part, and then clears those that don't lead to a suspect until no more can be.
fn endless_parts(network: Network) -> Suspects {
  proved require links.is_closed(network)
  claim has_all_loops(network, result)

  var suspects = Suspects()
  everything = Coverage.of(none, all_time)
  for next, _ in network {
    invariant every id, _ in network { _rest.has(id) or identical(suspects.get(id), everything) }

    suspects[next] = everything
  }

  order = components_first(network)
  var has_changed = true
  while has_changed {
    invariant has_all_loops(network, suspects)

    has_changed = false
    for id in order {
      invariant has_all_loops(network, suspects)

      if not suspects.has(id) { continue }
      narrowed = leading_to_suspect(network[id], suspects)
      if narrowed == suspects[id] { continue }
      has_changed = true
      if narrowed.is_empty() { suspects.swap_remove(id) } else { suspects[id] = narrowed }
    }
  }

  suspects
}

fn leading_to_suspect(found: [Link], suspects: Suspects) -> Coverage {
  claim every link in found {
    every buyer: BuyerId, date: Date {
      if link.coverage.has(buyer, date)
          and suspects.get(link.to) is some(coverage)
          and coverage.has(buyer, date) {
        result.has(buyer, date)
      }
    }
  }

  var leading = Coverage.empty()
  for link in found {
    coverage = suspects.get(link.to) else continue
    leading = leading.union(link.coverage.intersection(coverage))
  }

  leading
}

// In this order one pass clears every part, unless some links would form a loop if they all applied
// at once. Any other order would only take more passes.
fn components_first(network: Network) -> List<PartId> {
  structure = graph.Graph.filled_by(network.size, (edit edges, at) => {
    for link in network.value_at(at) {
      edges.add(network.position(link.to) else panic("a network is closed"))
    }
  })

  structure.postorder(List.filled_by(network.size, at => at)).map(at => network.key_at(at))
}

// Follows links that apply together, from one suspect to the next, until it meets one again.
fn walk_to_loop(network: Network, suspects: Suspects) -> Loop {
  var at = network.keys().first_where(id => suspects.has(id)) else panic("there's a suspect")
  var common = copy suspects[at], taken = Map<PartId, PartId>()
  while not taken.has(at) {
    link = step_to_suspect(network[at], suspects, common)
    taken[at] = link.to
    (at, common) = (link.to, link.coverage)
  }

  (buyer, date) = common.example() else panic("each step leaves a buyer and a date")
  Loop { assembly: at, through: taken[at], buyer, date }
}

// Returns a link to a suspect, narrowed to what it has in common with the walk so far.
fn step_to_suspect(found: [Link], suspects: Suspects, common: Coverage) -> Link {
  for link in found {
    suspected = suspects.get(link.to) else continue
    coverage = common.intersection(link.coverage).intersection(suspected)
    if not coverage.is_empty() { return Link { to: link.to, coverage } }
  }

  panic("a part stays a suspect only while it leads to one")
}
