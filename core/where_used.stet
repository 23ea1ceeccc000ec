// Finds the products that use a part, by searching upward from it.

part proofs/where_used

import ./branches { is_product, is_within }
import ./coverage { Coverage }
import ./dates { Span }
import ./draft { Draft }
import ./item { Item, Items }
import ./links { Link, Network }
import ./reach { Path }
import ./terms { BuyerId, Date, PartId }

// For each part, the assemblies that name it in some entry. With this a search needn't read the
// assemblies that have nothing to do with the part.
pub type Users { assemblies: Map<PartId, Set<PartId>> }

spec fn Users.lists(self, part: PartId, assembly: PartId) -> Bool {
  @assemblies.get(part) is some(users) and users.has(assembly)
}

// Whether the assembly is listed for just the parts that it names, and so for none if it's gone.
pub spec fn Users.knows(self, assembly: PartId, item: Item?) -> Bool {
  every part: PartId { @lists(part, assembly) == (item?.names(part) else false) }
}

pub spec fn Users.knows_all(self, items: Items) -> Bool {
  every assembly: PartId { @knows(assembly, items.get(assembly)) }
}

spec fn Users.differs_only_for(self, before: Users, assembly: PartId) -> Bool {
  every part: PartId, other: PartId {
    other == assembly or @lists(part, other) == before.lists(part, other)
  }
}

pub fn Users.new() -> Users { Users { assemblies: Map() } }

pub fn Users.of(self, part: PartId) -> List<PartId> {
  claim every assembly: PartId { result.has(assembly) == @lists(part, assembly) }

  @assemblies.get(part)?.keys() else []
}

// Returns the part and every assembly that it may be in, at any depth.
fn Users.above(self, part: PartId) -> List<PartId> {
  claim result.has(part)
  claim every id in result {
    every assembly: PartId {
      if @lists(id, assembly) { result.has(assembly) }
    }
  }

  claim every id in result {
    id == part or any below: PartId { @lists(below, id) }
  }

  var found = Set<PartId>(), waiting: List<PartId> = [part]
  while waiting.pop() is some(next) {
    invariant found.has(part) or waiting.has(part)
    invariant every id: PartId {
      if found.has(id) or waiting.has(id) {
        id == part or any below: PartId { @lists(below, id) }
      }
    }

    invariant every id in found {
      every assembly: PartId {
        if @lists(id, assembly) { found.has(assembly) or waiting.has(assembly) }
      }
    }

    if found.add(next) { waiting.append(@of(next)) }
  }

  found.keys()
}

pub fn Users.record(edit self, assembly: PartId, item: Item) {
  proved require @knows(assembly, none)
  claim @knows(assembly, item) and @differs_only_for(old self, assembly)

  parts = item.named_parts()
  for at, part in parts {
    invariant @differs_only_for(old self, assembly)
    invariant every id: PartId { @lists(id, assembly) == parts[..at].has(id) }

    @assemblies.get_or_insert(part, Set()).add(assembly)
  }
}

pub fn Users.forget(edit self, assembly: PartId, item: Item) {
  proved require @knows(assembly, item)
  claim @knows(assembly, none) and @differs_only_for(old self, assembly)

  parts = item.named_parts()
  for at, part in parts {
    invariant @differs_only_for(old self, assembly)
    invariant every id: PartId {
      @lists(id, assembly) == (item.names(id) and not parts[..at].has(id))
    }

    edit users = @assemblies.get(part) else continue
    users.swap_remove(assembly)
    if users.is_empty() { @assemblies.swap_remove(part) }
  }
}

// Whether these are just the products that the part goes into, from `first` through `last`, for one
// buyer or else for any. Each is there once, in order.
pub spec fn are_products_using(
  found: [PartId],
  items: Items,
  part: PartId,
  buyer: BuyerId?,
  first: Int,
  last: Int,
) -> Bool {
  (every i in 1..found.size { found[i - 1] < found[i] }) and every id: PartId {
    found.has(id)
      == (id != part and is_product(Draft.of(items), id) and any other: BuyerId, date: Date {
        (buyer is none or buyer == other)
          and first <= date <= last
          and is_within(Draft.of(items), part, id, other, date)
      })
  }
}

// Returns the products that the part goes into during a period, for one buyer or else for any.
pub fn products(
  items: Items,
  users: Users,
  part: PartId,
  buyer: BuyerId?,
  period: Span,
) -> List<PartId> {
  proved require users.knows_all(items) and items.has(part)
  claim are_products_using(result, items, part, buyer, period.from, period.until - 1)

  network = above(items, users, part)
  scope = Coverage.of(buyer, period)
  prove scope.has(buyer else BuyerId(0), period.from)
  reached = reach.spread(network, [part], scope)
  proof paths_are_branches(items, network, part)
  prove every id: PartId {
    reached.has(id) == any other: BuyerId, date: Date { reach.reaches(reached, id, other, date) }
  }

  found = reached.keys().filter(id => id != part and items[id].is_product)
  prove found.all_distinct(id => id)
  in_order = found.sorted()
  prove in_order.all_distinct(id => id)
  prove every i in 1..in_order.size { in_order[i - 1] < in_order[i] }
  in_order
}

// Whether each part's links lead to just those of these assemblies that it goes into.
spec fn links_up_to(network: Network, items: Items, assemblies: [PartId]) -> Bool {
  opaque

  every id, upward in network {
    every to: PartId, buyer: BuyerId, date: Date {
      links.leads_to(upward, to, buyer, date)
        == (assemblies.has(to) and items.get(to) is some(item) and item.holds(id, buyer, date))
    }
  }
}

// Whether each part's links lead to just the assemblies that it goes into.
spec fn links_up(network: Network, items: Items) -> Bool {
  every id, upward in network {
    every to: PartId, buyer: BuyerId, date: Date {
      links.leads_to(upward, to, buyer, date)
        == (items.get(to) is some(item) and item.holds(id, buyer, date))
    }
  }
}

// Returns the part and all that it goes into, with links from each component to its assemblies.
fn above(items: Items, users: Users, part: PartId) -> Network {
  proved require users.knows_all(items) and items.has(part)
  claim result.has(part) and every id, _ in result { items.has(id) }
  claim links.is_closed(result) and links_up(result, items)

  parts = users.above(part)
  var network = Map.of(parts, id => (id, List<Link>()))
  for at, assembly in parts {
    invariant links_up_to(network, items, parts[..at])

    spec before = network
    downward = links.of_item(items[assembly])
    add_reversed(edit network, assembly, downward)
    proof one_more_is_linked(network, before, items, parts, at, downward)
  }

  network
}

// Turns an assembly's links around, for those of its components that are in the network.
fn add_reversed(edit network: Network, assembly: PartId, downward: [Link]) {
  proved require network.has(assembly) and links.is_closed(network)
  claim has_reversed(network, old network, assembly, downward) and links.is_closed(network)

  for at, link in downward {
    invariant has_reversed(network, old network, assembly, downward[..at])
      and links.is_closed(network)

    edit upward = network.get(link.to) else continue
    upward.push(Link { to: assembly, coverage: link.coverage })
  }
}

spec fn has_reversed(
  network: Network,
  before: Network,
  assembly: PartId,
  downward: [Link],
) -> Bool {
  (every id: PartId { network.has(id) == before.has(id) }) and every id, upward in network {
    every to: PartId, buyer: BuyerId, date: Date {
      links.leads_to(upward, to, buyer, date)
        == (links.leads_to(before[id], to, buyer, date)
          or (to == assembly and links.leads_to(downward, id, buyer, date)))
    }
  }
}
