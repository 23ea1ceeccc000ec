// Finds an assembly that would contain itself. Links form a loop only if they all apply to one
// buyer on one date, so a kit may go into a frame this year, and the frame into the kit next year.

part proofs/loops

import ./branches { is_within }
import ./coverage { Coverage }
import ./dates { all_time }
import ./draft { Draft }
import ./item { Items }
import ./links { Link, Network }
import ./reach { is_reachable, reaches }
import ./terms { BuyerId, Date, Loop, PartId }
import ./worklist { Worklist }

// Whether each of these parts holds one of them, as the parts around any loop do.
pub spec fn is_loop(items: Items, parts: [PartId], buyer: BuyerId?, date: Date) -> Bool {
  parts.size > 0 and every id in parts {
    items.get(id) is some(item) and any next in parts { item.holds(next, buyer, date) }
  }
}

pub spec fn has_no_loop(items: Items) -> Bool {
  every parts: List<PartId>, buyer: BuyerId?, date: Date { not is_loop(items, parts, buyer, date) }
}

spec fn is_draft_loop(draft: Draft, parts: [PartId], buyer: BuyerId?, date: Date) -> Bool {
  every id in parts {
    draft.get(id) is some(item) and any next in parts { item.holds(next, buyer, date) }
  }
}

// Whether none of the changed items is on a loop.
pub spec fn adds_no_loop(draft: Draft) -> Bool {
  every parts: List<PartId>, buyer: BuyerId?, date: Date {
    if is_draft_loop(draft, parts, buyer, date) {
      every id in parts { not draft.changed.has(id) }
    }
  }
}

// Whether the assembly holds `through`, and is within it too.
spec fn goes_around(found: Loop, draft: Draft, buyer: BuyerId?, date: Date) -> Bool {
  draft.get(found.assembly)?.holds(found.through, buyer, date) == true
    and is_within(draft, found.assembly, found.through, buyer, date)
}

// Whether the loop is there on its date for its buyer. If it names none, it's there for every buyer
// but some with variations. A List is far too small to have all buyers' numbers.
pub spec fn is_real(found: Loop, draft: Draft) -> Bool {
  any buyer: BuyerId, date: Date, varied: List<BuyerId> {
    (found.buyer is none or found.buyer == buyer)
      and found.date == date
      and goes_around(found, draft, buyer, date)
      and if found.buyer is none {
        every other: BuyerId { varied.has(other) or goes_around(found, draft, other, date) }
      }
  }
}

// A new loop has to pass through a changed item, so only the parts below those are searched.
pub fn find(draft: Draft) -> Loop? {
  proved require draft.is_closed()
  claim if result is none { adds_no_loop(draft) }
  claim if result is some(found) { is_real(found, draft) }

  network = links.below(draft, draft.changed.keys())
  suspects = endless_parts(network)
  proof loops_are_suspected(draft, network, suspects)
  if suspects.is_empty() { return none }
  found = walk_to_loop(network, suspects)
  proof branches.paths_are_branches(draft, network, [found.through])
  found
}

// For each part, the buyers and dates for which following its links might never come to an end.
type Suspects = Map<PartId, Coverage>

// Whether each of these parts that's in the network has a link to one of them.
spec fn is_endless(network: Network, parts: [PartId], buyer: BuyerId?, date: Date) -> Bool {
  every id in parts {
    if network.get(id) is some(found) {
      any link in found { parts.has(link.to) and link.coverage.has(buyer, date) }
    }
  }
}

// Whether no part has been cleared for a buyer and date that it's on a loop for.
spec fn has_all_loops(network: Network, suspects: Suspects) -> Bool {
  every parts: List<PartId>, buyer: BuyerId?, date: Date {
    if is_endless(network, parts, buyer, date) {
      every id in parts {
        if network.has(id) {
          suspects.get(id) is some(coverage) and coverage.has(buyer, date)
        }
      }
    }
  }
}

spec fn leads_to_suspect(found: [Link], suspects: Suspects, buyer: BuyerId?, date: Date) -> Bool {
  any link in found {
    link.coverage.has(buyer, date) and reaches(suspects, link.to, buyer, date)
  }
}

// Whether a part leads to a suspect for all that it's suspected for.
spec fn stays_suspect(network: Network, suspects: Suspects, id: PartId) -> Bool {
  every buyer: BuyerId?, date: Date {
    if reaches(suspects, id, buyer, date) {
      network.get(id) is some(found) and leads_to_suspect(found, suspects, buyer, date)
    }
  }
}

// Suspects every part, and then clears those that don't lead to a suspect until no more can be.
fn endless_parts(network: Network) -> Suspects {
  proved require links.is_closed(network)
  claim has_all_loops(network, result)
  claim reach.is_tidy(result, network) and every id: PartId { stays_suspect(network, result, id) }

  var suspects = Suspects()
  everything = Coverage.of(none, all_time)
  for next, _ in network {
    invariant reach.is_tidy(suspects, network)
    invariant every id, _ in network { _rest.has(id) or identical(suspects.get(id), everything) }

    suspects[next] = everything
  }

  // In this order one visit clears most parts. The rest are visited again if a component changes.
  assemblies = links.origins(network)
  var waiting = Worklist.of(links.ends_first(network))
  while waiting.pop() is some(next) {
    invariant has_all_loops(network, suspects) and reach.is_tidy(suspects, network)
    invariant every id: PartId { waiting.has(id) or stays_suspect(network, suspects, id) }
    invariant every id, _ in network { waiting.knows(id) }

    if not suspects.has(next) { continue }
    narrowed = leading_to_suspect(network[next], suspects)
    if narrowed == suspects[next] { continue }
    spec before = suspects
    if narrowed.is_empty() { suspects.swap_remove(next) } else { suspects[next] = narrowed }
    if assemblies.get(next) is some(above) { waiting.add_all(above) }
    prove every id: PartId {
      if links.is_origin(assemblies, id, next) { waiting.has(id) }
    }

    proof only_origins_are_affected(network, suspects, before, next)
  }

  suspects
}

fn leading_to_suspect(found: [Link], suspects: Suspects) -> Coverage {
  claim every buyer: BuyerId?, date: Date {
    result.has(buyer, date) == leads_to_suspect(found, suspects, buyer, date)
  }

  var leading = Coverage.empty()
  for link in found {
    coverage = suspects.get(link.to) else continue
    leading.add_all(coverage.intersection(link.coverage))
  }

  leading
}

// Whether each step that was taken follows a link, and goes on to `at`, for all of `common`.
spec fn is_walk(
  network: Network,
  taken: Map<PartId, PartId>,
  at: PartId,
  common: Coverage,
) -> Bool {
  every id, next in taken {
    network.get(id) is some(found) and network.has(next) and every buyer: BuyerId?, date: Date {
      if common.has(buyer, date) {
        links.leads_to(found, next, buyer, date) and is_reachable(network, [next], at, buyer, date)
      }
    }
  }
}

spec fn is_suspected(suspects: Suspects, id: PartId, common: Coverage) -> Bool {
  suspects.has(id) and not common.is_empty() and every buyer: BuyerId?, date: Date {
    if common.has(buyer, date) { reaches(suspects, id, buyer, date) }
  }
}

spec fn links_go_around(found: Loop, network: Network, buyer: BuyerId?, date: Date) -> Bool {
  network.get(found.assembly) is some(outgoing)
    and links.leads_to(outgoing, found.through, buyer, date)
    and is_reachable(network, [found.through], found.assembly, buyer, date)
}

// Follows links that apply together, from one suspect to the next, until it meets one again.
fn walk_to_loop(network: Network, suspects: Suspects) -> Loop {
  proved require not suspects.is_empty() and reach.is_tidy(suspects, network)
  proved require every id: PartId { stays_suspect(network, suspects, id) }
  claim network.has(result.assembly) and network.has(result.through)
  claim any buyer: BuyerId, date: Date, varied: List<BuyerId> {
    (result.buyer is none or result.buyer == buyer)
      and result.date == date
      and links_go_around(result, network, buyer, date)
      and if result.buyer is none {
        every other: BuyerId {
          varied.has(other) or links_go_around(result, network, other, date)
        }
      }
  }

  var at = network.keys().first_where(id => suspects.has(id)) else panic("there's a suspect")
  var common = copy suspects[at], taken = Map<PartId, PartId>()
  while not taken.has(at) {
    invariant is_suspected(suspects, at, common)
    invariant is_walk(network, taken, at, common)

    link = step_to_suspect(network[at], suspects, common)
    proof walk_goes_on(network, at, link.to)
    taken[at] = link.to
    (at, common) = (link.to, link.coverage)
  }

  (buyer, date) = common.example() else panic("each step leaves a buyer and a date")
  spec varied = common.exceptions.keys()
  prove if buyer is none {
    every other: BuyerId { varied.has(other) or common.has(other, date) }
  }

  Loop { assembly: at, through: taken[at], buyer, date }
}

// Returns a link to a suspect, narrowed to what it has in common with the walk so far.
fn step_to_suspect(found: [Link], suspects: Suspects, common: Coverage) -> Link {
  proved require any buyer: BuyerId?, date: Date {
    common.has(buyer, date) and leads_to_suspect(found, suspects, buyer, date)
  }

  claim is_suspected(suspects, result.to, result.coverage)
  claim every buyer: BuyerId?, date: Date {
    if result.coverage.has(buyer, date) {
      common.has(buyer, date) and links.leads_to(found, result.to, buyer, date)
    }
  }

  for link in found {
    suspected = suspects.get(link.to) else continue
    coverage = suspected.intersection(common.intersection(link.coverage))
    if not coverage.is_empty() { return Link { to: link.to, coverage } }
  }

  panic("a part stays a suspect only while it leads to one")
}
