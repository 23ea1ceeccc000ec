// Turns an assembly's lines into links to its components, each with all the buyers and dates for
// which it applies. The searches that range over every buyer and date follow these.

import ./coverage { Coverage }
import ./dates { Span, all_time }
import ./draft { Draft }
import ./item { Item }
import ./line { Line }
import ./terms { BuyerId, Date, PartId }
import ./timeline { Timeline }

pub data Link { to: PartId, coverage: Coverage }

pub spec fn leads_to(links: [Link], part: PartId, buyer: BuyerId?, date: Date) -> Bool {
  any link in links { link.to == part and link.coverage.has(buyer, date) }
}

spec fn all_apply(links: [Link]) -> Bool {
  every link in links { not link.coverage.is_empty() }
}

// The links of each part. Every part that a link leads to is here too.
pub type Network = Map<PartId, List<Link>>

pub spec fn is_closed(network: Network) -> Bool {
  every _, links in network {
    every link in links { network.has(link.to) }
  }
}

// Whether these are exactly the links of the draft's item.
pub spec fn are_links_of(links: [Link], draft: Draft, id: PartId) -> Bool {
  draft.get(id) is some(item) and every part: PartId, buyer: BuyerId?, date: Date {
    leads_to(links, part, buyer, date) == item.holds(part, buyer, date)
  }
}

// Returns the links of these parts, and of all that go into them for any buyer or date.
pub fn below(draft: Draft, starts: [PartId]) -> Network {
  proved require draft.is_closed() and every start in starts { draft.get(start) is not none }
  claim every start in starts { result.has(start) }
  claim is_closed(result)
  claim every id, links in result { are_links_of(links, draft, id) }

  var network = Network(), waiting = copy starts
  while waiting.pop() is some(next) {
    invariant every start in starts { network.has(start) or waiting.has(start) }
    invariant every _, links in network {
      every link in links { network.has(link.to) or waiting.has(link.to) }
    }

    invariant every id in waiting { draft.get(id) is not none }
    invariant every id, links in network { are_links_of(links, draft, id) }

    if network.has(next) { continue }
    found = of_item(draft.get(next) else panic("an entry names only parts that are defined"))
    proof links_apply(found)
    waiting.append(found.map(link => link.to))
    network[next] = found
  }

  network
}

type Move = enter(PartId) | leave(PartId)

// Returns each part after all that its links lead to, except where some links would form a loop if
// they all applied at once. Only a search's speed depends on that.
pub fn ends_first(network: Network) -> List<PartId> {
  proved require is_closed(network)
  claim every id, _ in network { result.has(id) }

  var order = List<PartId>(), entered = Set<PartId>()
  var moves = network.keys().map(id => Move.enter(id))
  while moves.pop() is some(move) {
    invariant every waiting in moves {
      if waiting is :enter(id) { network.has(id) }
    }

    invariant every id, _ in network { entered.has(id) or moves.has(:enter(id)) }
    invariant every id in entered { order.has(id) or moves.has(:leave(id)) }

    match move {
      :enter(id) => if entered.add(id) {
        moves.push(:leave(id))
        moves.append(network[id].map(link => Move.enter(link.to)))
      }
      :leave(id) => order.push(id)
    }
  }

  order
}

// For each part, those that have a link to it.
pub type Origins = Map<PartId, List<PartId>>

pub spec fn is_origin(found: Origins, origin: PartId, to: PartId) -> Bool {
  found.get(to) is some(ids) and ids.has(origin)
}

pub fn origins(network: Network) -> Origins {
  claim every id: PartId, to: PartId {
    is_origin(result, id, to)
      == (network.get(id) is some(links) and any link in links { link.to == to })
  }

  var found = Origins()
  for origin, outgoing in network {
    invariant every id: PartId, to: PartId {
      is_origin(found, id, to)
        == (not _rest.has(id)
          and network.get(id) is some(links)
          and any link in links { link.to == to })
    }

    add_origin(edit found, origin, outgoing)
  }

  found
}

fn add_origin(edit found: Origins, origin: PartId, outgoing: [Link]) {
  claim every id: PartId, to: PartId {
    is_origin(found, id, to)
      == (is_origin(old found, id, to) or (id == origin and any link in outgoing { link.to == to }))
  }

  for link in outgoing { found.get_or_insert(link.to, []).push(origin) }
}

pub fn of_item(item: Item) -> List<Link> {
  claim all_apply(result)
  claim every part: PartId, buyer: BuyerId?, date: Date {
    leads_to(result, part, buyer, date) == item.holds(part, buyer, date)
  }

  var links = List<Link>()
  for _, line in item.lines {
    invariant every part: PartId, buyer: BuyerId?, date: Date {
      leads_to(links, part, buyer, date) == any number, done in item.lines {
        not _rest.has(number) and done.holds(part, buyer, date)
      }
    }

    links.append(of_line(line))
  }

  links
}

fn of_line(line: Line) -> List<Link> {
  claim all_apply(result)
  claim every part: PartId, buyer: BuyerId?, date: Date {
    leads_to(result, part, buyer, date) == line.holds(part, buyer, date)
  }

  var links = of_timeline(line.standard, following_standard(line))
  for id, variation in line.variations {
    invariant every part: PartId, buyer: BuyerId?, date: Date {
      leads_to(links, part, buyer, date)
        == (line.holds(part, buyer, date)
          and (if buyer is some(other) and _rest.has(other) {
            line.variations[other].on(date) is :standard
          }))
    }

    links.append(of_timeline(variation, Coverage.of(id, all_time)))
  }

  links
}

// Returns the buyers and dates for which no variation takes the place of the standard design.
fn following_standard(line: Line) -> Coverage {
  claim every buyer: BuyerId?, date: Date {
    result.has(buyer, date) == ((line.variation_of(buyer)?.on(date) else :standard) is :standard)
  }

  var following = Coverage.of(none, all_time)
  for id, variation in line.variations {
    invariant every buyer: BuyerId?, date: Date {
      following.has(buyer, date)
        == (if buyer is some(other) and line.variations.has(other) and not _rest.has(other) {
          line.variations[other].on(date) is :standard
        })
    }

    following.set(id, variation.standard_dates())
  }

  following
}

fn of_timeline(timeline: Timeline, scope: Coverage) -> List<Link> {
  claim all_apply(result)
  claim every part: PartId, buyer: BuyerId?, date: Date {
    leads_to(result, part, buyer, date)
      == (scope.has(buyer, date)
        and timeline.on(date) is :component(amount)
        and amount.part == part)
  }

  var links = List<Link>()
  for at, step in timeline.steps {
    invariant every part: PartId, buyer: BuyerId?, date: Date {
      leads_to(links, part, buyer, date)
        == (scope.has(buyer, date)
          and timeline.on(date) is :component(amount)
          and amount.part == part
          and (at == timeline.steps.size or date < timeline.steps[at].from))
    }

    :component(amount) = step.content else continue
    span = Span { from: step.from, until: timeline.end_of(at) }
    coverage = scope.intersection(Coverage.of(none, span))
    if not coverage.is_empty() { links.push(Link { to: amount.part, coverage }) }
  }

  links
}

proof fn links_apply(links: [Link]) {
  require all_apply(links)
  claim every link in links {
    any buyer: BuyerId?, date: Date { leads_to(links, link.to, buyer, date) }
  }
}
