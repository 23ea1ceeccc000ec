// The lemmas behind the claims in reach.stet.

part of reach

pub proof fn starts_are_reachable(network: Network, starts: [PartId]) {
  claim every start in starts {
    every buyer: BuyerId?, date: Date { is_reachable(network, starts, start, buyer, date) }
  } by {
    path_reaches_its_end(network, starts, Path { parts: [start] }, buyer, date)
  }
}

pub proof fn path_reaches_its_end(
  network: Network,
  starts: [PartId],
  path: Path,
  buyer: BuyerId?,
  date: Date,
) {
  require path.parts.size > 0
    and starts.has(path.parts[0])
    and is_path(network, path.parts, buyer, date)
  claim is_reachable(network, starts, path.parts[path.parts.size - 1], buyer, date)
}

pub proof fn links_extend_paths(network: Network, starts: [PartId], id: PartId) {
  require network.has(id)
  claim every to: PartId, buyer: BuyerId?, date: Date {
    if is_reachable(network, starts, id, buyer, date)
        and links.leads_to(network[id], to, buyer, date) {
      is_reachable(network, starts, to, buyer, date)
    }
  } by {
    prove every path: Path {
      if path.parts.last() == id
          and starts.has(path.parts[0])
          and is_path(network, path.parts, buyer, date) {
        is_reachable(network, starts, to, buyer, date)
      }
    } by {
      path_reaches_its_end(network, starts, Path { parts: path.parts + [to] }, buyer, date)
    }
  }
}

proof fn paths_are_followed(network: Network, starts: [PartId], scope: Coverage, reach: Reach) {
  require has_starts(reach, starts, scope)
  require every id, outgoing in network { is_settled(reach, id, outgoing) }
  claim every id: PartId, buyer: BuyerId?, date: Date {
    if scope.has(buyer, date) and is_reachable(network, starts, id, buyer, date) {
      reaches(reach, id, buyer, date)
    }
  } by {
    prove every path: Path {
      if path.parts.last() == id
          and starts.has(path.parts[0])
          and is_path(network, path.parts, buyer, date) {
        reaches(reach, id, buyer, date)
      }
    } by {
      path_is_followed(network, reach, path.parts, path.parts.size - 1, buyer, date)
    }
  }
}

proof fn path_is_followed(
  network: Network,
  reach: Reach,
  parts: [PartId],
  at: Int,
  buyer: BuyerId?,
  date: Date,
) {
  require every id, outgoing in network { is_settled(reach, id, outgoing) }
  require 0 <= at < parts.size
    and is_path(network, parts, buyer, date)
    and reaches(reach, parts[0], buyer, date)
  claim reaches(reach, parts[at], buyer, date)
  decreases at

  if at > 0 { path_is_followed(network, reach, parts, at - 1, buyer, date) }
}
