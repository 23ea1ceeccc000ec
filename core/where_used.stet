// Finds the products that use a part, by searching upward from it.

import graph
import ./coverage { Coverage }
import ./item { Item, Items }
import ./links { Link, Network }
import ./reach
import ./terms { PartId }

// For each part, the assemblies that name it in some entry. With this a search needn't read the
// assemblies that have nothing to do with the part.
pub type Users { assemblies: Map<PartId, Set<PartId>> }

pub fn Users.new() -> Users { Users { assemblies: Map() } }

pub fn Users.of(self, part: PartId) -> List<PartId> { @assemblies.get(part)?.keys() else [] }

pub fn Users.record(edit self, assembly: PartId, item: Item) {
  for part in item.named_parts() { @assemblies.get_or_insert(part, Set()).add(assembly) }
}

pub fn Users.forget(edit self, assembly: PartId, item: Item) {
  for part in item.named_parts() {
    edit users = @assemblies.get(part) else continue
    users.swap_remove(assembly)
    if users.is_empty() { @assemblies.swap_remove(part) }
  }
}

// Returns the products that the part goes into, for some buyer and date in `scope`.
pub fn products(items: Items, users: Users, part: PartId, scope: Coverage) -> List<PartId> {
  reached = reach.spread(above(items, users, part), [part], scope)
  reached.keys().filter(id => id != part and items[id].is_product).sorted()
}

// Returns the part and all that it goes into, with links from each component to its assemblies.
fn above(items: Items, users: Users, part: PartId) -> Network {
  parts = graph.reachable([part], id => users.of(id)).keys()
  var network = Map.of(parts, id => (id, List<Link>()))
  for assembly in parts {
    for link in links.of_item(items[assembly]) {
      edit upward = network.get(link.to) else continue
      upward.push(Link { to: assembly, coverage: link.coverage })
    }
  }

  network
}
