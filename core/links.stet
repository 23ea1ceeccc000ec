// Turns an assembly's lines into links to its components, each with all the buyers and dates for
// which it applies. The searches that range over every buyer and date follow these.

import ./coverage { Coverage }
import ./dates { Span, all_time }
import ./item { Item }
import ./line { Line }
import ./terms { BuyerId, Date, PartId }
import ./timeline { Timeline }

pub data Link { to: PartId, coverage: Coverage }

pub spec fn leads_to(links: [Link], part: PartId, buyer: BuyerId, date: Date) -> Bool {
  any link in links { link.to == part and link.coverage.has(buyer, date) }
}

pub fn of_item(item: Item) -> List<Link> {
  claim every part: PartId, buyer: BuyerId, date: Date {
    leads_to(result, part, buyer, date) == item.holds(part, buyer, date)
  }

  var links = List<Link>()
  for _, line in item.lines {
    invariant every part: PartId, buyer: BuyerId, date: Date {
      leads_to(links, part, buyer, date) == any number, done in item.lines {
        not _rest.has(number) and done.holds(part, buyer, date)
      }
    }

    links.append(of_line(line))
  }

  links
}

fn of_line(line: Line) -> List<Link> {
  claim every part: PartId, buyer: BuyerId, date: Date {
    leads_to(result, part, buyer, date) == line.holds(part, buyer, date)
  }

  var links = of_timeline(line.standard, following_standard(line))
  for id, variation in line.variations {
    invariant every part: PartId, buyer: BuyerId, date: Date {
      leads_to(links, part, buyer, date)
        == (line.holds(part, buyer, date)
          and (not _rest.has(buyer) or line.variations[buyer].on(date) is :standard))
    }

    links.append(of_timeline(variation, Coverage.of(id, all_time)))
  }

  links
}

// Returns the buyers and dates for which no variation takes the place of the standard design.
fn following_standard(line: Line) -> Coverage {
  claim every buyer: BuyerId, date: Date {
    result.has(buyer, date)
      == (not line.variations.has(buyer) or line.variations[buyer].on(date) is :standard)
  }

  var following = Coverage.of(none, all_time)
  for buyer, variation in line.variations { following.set(buyer, variation.standard_dates()) }
  following
}

fn of_timeline(timeline: Timeline, scope: Coverage) -> List<Link> {
  claim every part: PartId, buyer: BuyerId, date: Date {
    leads_to(result, part, buyer, date)
      == (scope.has(buyer, date)
        and timeline.on(date) is :component(amount)
        and amount.part == part)
  }

  var links = List<Link>()
  for at, step in timeline.steps {
    invariant every part: PartId, buyer: BuyerId, date: Date {
      leads_to(links, part, buyer, date)
        == (scope.has(buyer, date)
          and timeline.on(date) is :component(amount)
          and amount.part == part
          and (at == timeline.steps.size or date < timeline.steps[at].from))
    }

    :component(amount) = step.content else continue
    span = Span { from: step.from, until: timeline.end_of(at) }
    coverage = scope.intersection(Coverage.of(none, span))
    if not coverage.is_empty() { links.push(Link { to: amount.part, coverage }) }
  }

  links
}
