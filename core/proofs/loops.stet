// The lemmas behind the claims in loops.stet.

part of loops

proof fn loops_are_suspected(draft: Draft, network: Network, suspects: Suspects) {
  require branches.is_network_of(network, draft) and has_all_loops(network, suspects)
  require every id, _ in draft.changed { network.has(id) }
  claim if suspects.is_empty() { adds_no_loop(draft) }

  prove every parts: List<PartId>, buyer: BuyerId?, date: Date {
    if is_draft_loop(draft, parts, buyer, date) { is_endless(network, parts, buyer, date) }
  }
}

proof fn only_origins_are_affected(
  network: Network,
  after: Suspects,
  before: Suspects,
  next: PartId,
) {
  require network.has(next)
  require every id: PartId { id == next or identical(after.get(id), before.get(id)) }
  require every buyer: BuyerId?, date: Date {
    if reaches(after, next, buyer, date) { leads_to_suspect(network[next], before, buyer, date) }
  }

  claim every id, found in network {
    if (id == next or stays_suspect(network, before, id))
        and every link in found { link.to != next } {
      stays_suspect(network, after, id)
    }
  }
}

proof fn walk_goes_on(network: Network, at: PartId, next: PartId) {
  require network.has(at)
  claim every buyer: BuyerId?, date: Date { is_reachable(network, [next], next, buyer, date) }
  claim every start: PartId, buyer: BuyerId?, date: Date {
    if is_reachable(network, [start], at, buyer, date)
        and links.leads_to(network[at], next, buyer, date) {
      is_reachable(network, [start], next, buyer, date)
    }
  } by {
    reach.links_extend_paths(network, [start], at)
  }

  reach.starts_are_reachable(network, [next])
}
