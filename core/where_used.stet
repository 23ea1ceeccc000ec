// Finds the products that use a part, by searching upward from it.

import ./coverage { Coverage }
import ./item { Item, Items }
import ./links { Link, Network }
import ./reach { Reach }
import ./terms { BuyerId, Date, PartId }

// For each part, the assemblies that name it in some entry. With this a search needn't read the
// assemblies that have nothing to do with the part.
pub type Users { assemblies: Map<PartId, Set<PartId>> }

spec fn Users.lists(self, part: PartId, assembly: PartId) -> Bool {
  @assemblies.get(part) is some(users) and users.has(assembly)
}

// Whether the assembly is listed for just the parts that it names, and so for none if it's gone.
pub spec fn Users.knows(self, assembly: PartId, item: Item?) -> Bool {
  every part: PartId { @lists(part, assembly) == (item?.names(part) else false) }
}

pub spec fn Users.knows_all(self, items: Items) -> Bool {
  every assembly: PartId { @knows(assembly, items.get(assembly)) }
}

spec fn Users.differs_only_for(self, before: Users, assembly: PartId) -> Bool {
  every part: PartId, other: PartId {
    other == assembly or @lists(part, other) == before.lists(part, other)
  }
}

pub fn Users.new() -> Users { Users { assemblies: Map() } }

pub fn Users.of(self, part: PartId) -> List<PartId> {
  claim every assembly: PartId { result.has(assembly) == @lists(part, assembly) }

  @assemblies.get(part)?.keys() else []
}

// Returns the part and every assembly that it may be in, at any depth.
fn Users.above(self, part: PartId) -> List<PartId> {
  claim result.has(part)
  claim every id in result {
    every assembly: PartId {
      if @lists(id, assembly) { result.has(assembly) }
    }
  }

  var found = Set<PartId>(), waiting: List<PartId> = [part]
  while waiting.pop() is some(next) {
    invariant found.has(part) or waiting.has(part)
    invariant every id in found {
      every assembly: PartId {
        if @lists(id, assembly) { found.has(assembly) or waiting.has(assembly) }
      }
    }

    if found.add(next) { waiting.append(@of(next)) }
  }

  found.keys()
}

pub fn Users.record(edit self, assembly: PartId, item: Item) {
  proved require @knows(assembly, none)
  claim @knows(assembly, item) and @differs_only_for(old self, assembly)

  parts = item.named_parts()
  for at, part in parts {
    invariant @differs_only_for(old self, assembly)
    invariant every id: PartId { @lists(id, assembly) == parts[..at].has(id) }

    @assemblies.get_or_insert(part, Set()).add(assembly)
  }
}

pub fn Users.forget(edit self, assembly: PartId, item: Item) {
  proved require @knows(assembly, item)
  claim @knows(assembly, none) and @differs_only_for(old self, assembly)

  parts = item.named_parts()
  for at, part in parts {
    invariant @differs_only_for(old self, assembly)
    invariant every id: PartId {
      @lists(id, assembly) == (item.names(id) and not parts[..at].has(id))
    }

    edit users = @assemblies.get(part) else continue
    users.swap_remove(assembly)
    if users.is_empty() { @assemblies.swap_remove(part) }
  }
}

// Whether each of these parts goes into the next.
spec fn is_rising(items: Items, parts: [PartId], buyer: BuyerId, date: Date) -> Bool {
  every i in 1..parts.size {
    items.get(parts[i]) is some(item) and item.holds(parts[i - 1], buyer, date)
  }
}

// Returns the products that the part goes into, for some buyer and date in `scope`.
pub fn products(items: Items, users: Users, part: PartId, scope: Coverage) -> List<PartId> {
  proved require users.knows_all(items) and not scope.is_empty()

  // No product that uses the part is missed.
  claim every parts: List<PartId>, buyer: BuyerId, date: Date {
    if parts.first() == part and scope.has(buyer, date) and is_rising(items, parts, buyer, date) {
      every id in parts {
        if id != part and items.get(id)?.is_product == true { result.has(id) }
      }
    }
  }

  network = above(items, users, part)
  reached = reach.spread(network, [part], scope)
  prove every parts: List<PartId>, buyer: BuyerId, date: Date {
    if parts.first() == part and scope.has(buyer, date) and is_rising(items, parts, buyer, date) {
      every i in 0..parts.size { reached.has(parts[i]) }
    }
  } by {
    prove every i in 0..parts.size { reached.has(parts[i]) } by {
      branch_is_reached(items, network, reached, parts, i, buyer, date)
    }
  }

  reached.keys().filter(id => id != part and items[id].is_product).sorted()
}

// Whether each part of the network that goes into this assembly has a link up to it.
spec fn links_up_to(network: Network, assembly: PartId, item: Item) -> Bool {
  every id, upward in network {
    every buyer: BuyerId, date: Date {
      if item.holds(id, buyer, date) {
        network.has(assembly) and links.leads_to(upward, assembly, buyer, date)
      }
    }
  }
}

// Returns the part and all that it goes into, with links from each component to its assemblies.
fn above(items: Items, users: Users, part: PartId) -> Network {
  proved require users.knows_all(items)
  claim result.has(part) and links.is_closed(result)
  claim every assembly, item in items { links_up_to(result, assembly, item) }

  parts = users.above(part)
  var network = Map.of(parts, id => (id, List<Link>()))
  for at, assembly in parts {
    invariant every id: PartId { network.has(id) == parts.has(id) }
    invariant links.is_closed(network)
    invariant every done in parts[..at] {
      items.has(done) and links_up_to(network, done, items[done])
    }

    add_reversed(edit network, assembly, links.of_item(items[assembly]))
  }

  network
}

// Turns an assembly's links around, for those of its components that are in the network.
fn add_reversed(edit network: Network, assembly: PartId, downward: [Link]) {
  proved require network.has(assembly) and links.is_closed(network)
  claim has_reversed(network, old network, assembly, downward) and links.is_closed(network)

  for at, link in downward {
    invariant has_reversed(network, old network, assembly, downward[..at])
      and links.is_closed(network)

    edit upward = network.get(link.to) else continue
    upward.push(Link { to: assembly, coverage: link.coverage })
  }
}

spec fn has_reversed(
  network: Network,
  before: Network,
  assembly: PartId,
  downward: [Link],
) -> Bool {
  (every id: PartId { network.has(id) == before.has(id) }) and every id, upward in network {
    every to: PartId, buyer: BuyerId, date: Date {
      links.leads_to(upward, to, buyer, date)
        == (links.leads_to(before[id], to, buyer, date)
          or (to == assembly and links.leads_to(downward, id, buyer, date)))
    }
  }
}

proof fn branch_is_reached(
  items: Items,
  network: Network,
  reached: Reach,
  parts: [PartId],
  at: Int,
  buyer: BuyerId,
  date: Date,
) {
  require every assembly, item in items { links_up_to(network, assembly, item) }
  require every id, upward in network { reach.is_settled(reached, id, upward) }
  require 0 <= at < parts.size and is_rising(items, parts, buyer, date)
  require network.has(parts[0]) and reach.reaches(reached, parts[0], buyer, date)
  claim network.has(parts[at]) and reach.reaches(reached, parts[at], buyer, date)
  decreases at

  if at > 0 {
    branch_is_reached(items, network, reached, parts, at - 1, buyer, date)
    prove links.leads_to(network[parts[at - 1]], parts[at], buyer, date)
  }
}
