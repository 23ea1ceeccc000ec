// The lemmas behind the claims in where_used.stet.

part of where_used

// A path up from a part is a branch down to it, read backward.
proof fn paths_are_branches(items: Items, network: Network, part: PartId) {
  require links.is_closed(network) and links_up(network, items) and network.has(part)
  claim every id: PartId, buyer: BuyerId, date: Date {
    reach.is_reachable(network, [part], id, buyer, date)
      == is_within(Draft.of(items), part, id, buyer, date)
  } by {
    prove every path: Path {
      if path.parts.first() == part
          and path.parts.last() == id
          and reach.is_path(network, path.parts, buyer, date) {
        is_within(Draft.of(items), part, id, buyer, date)
      }
    } by {
      path_is_a_branch(items, network, path.parts, buyer, date)
    }

    prove every path: Path {
      if path.parts.first() == id
          and path.parts.last() == part
          and branches.is_branch(Draft.of(items), path.parts, buyer, date) {
        reach.is_reachable(network, [part], id, buyer, date)
      }
    } by {
      branch_is_a_path(items, network, path.parts, buyer, date)
    }
  }
}

proof fn path_is_a_branch(
  items: Items,
  network: Network,
  up: [PartId],
  buyer: BuyerId,
  date: Date,
) {
  require links_up(network, items) and up.size > 0 and reach.is_path(network, up, buyer, date)
  claim is_within(Draft.of(items), up[0], up[up.size - 1], buyer, date)

  down = up.reversed()
  branches.branch_joins_its_ends(Draft.of(items), Path { parts: down }, buyer, date)
}

proof fn branch_is_a_path(
  items: Items,
  network: Network,
  down: [PartId],
  buyer: BuyerId,
  date: Date,
) {
  require links.is_closed(network) and links_up(network, items)
  require down.size > 0 and network.has(down[down.size - 1])
  require branches.is_branch(Draft.of(items), down, buyer, date)
  claim reach.is_reachable(network, [down[down.size - 1]], down[0], buyer, date)

  up = down.reversed()
  prove every i in 1..up.size {
    network.get(up[i - 1]) is some(upward) and links.leads_to(upward, up[i], buyer, date)
  } by {
    at = down.size - i
    prove up[i - 1] == down[at] and up[i] == down[at - 1]
    branch_is_in_network(items, network, down, at, buyer, date)
  }

  reach.path_reaches_its_end(network, [down[down.size - 1]], Path { parts: up }, buyer, date)
}

proof fn branch_is_in_network(
  items: Items,
  network: Network,
  parts: [PartId],
  at: Int,
  buyer: BuyerId,
  date: Date,
) {
  require links.is_closed(network) and links_up(network, items)
  require 0 <= at < parts.size and branches.is_branch(Draft.of(items), parts, buyer, date)
  require network.has(parts[parts.size - 1])
  claim network.has(parts[at])
  decreases parts.size - at

  if at + 1 < parts.size {
    branch_is_in_network(items, network, parts, at + 1, buyer, date)
    prove links.leads_to(network[parts[at + 1]], parts[at], buyer, date)
  }
}

proof fn one_more_is_linked(
  network: Network,
  before: Network,
  items: Items,
  parts: [PartId],
  at: Int,
  downward: [Link],
) {
  require 0 <= at < parts.size and items.has(parts[at]) and links_up_to(before, items, parts[..at])
  require has_reversed(network, before, parts[at], downward)
  require every id: PartId, buyer: BuyerId, date: Date {
    links.leads_to(downward, id, buyer, date) == items[parts[at]].holds(id, buyer, date)
  }

  claim links_up_to(network, items, parts[..at + 1])

  // These keep the search short.
  prove every to: PartId {
    parts[..at + 1].has(to) == (parts[..at].has(to) or to == parts[at])
  }

  prove every id, upward in network {
    every to: PartId, buyer: BuyerId, date: Date {
      links.leads_to(upward, to, buyer, date)
        == (parts[..at + 1].has(to) and items.get(to) is some(item) and item.holds(id, buyer, date))
    }
  } by {
    prove links.leads_to(before[id], to, buyer, date)
      == (parts[..at].has(to) and items.get(to) is some(item) and item.holds(id, buyer, date))
  }
}
