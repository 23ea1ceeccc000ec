// Finds how far below an order each part is, which is the order in which parts are planned.

import ./item { Item, Items }
import ./loops
import ./terms { BuyerId, Date, PartId }

pub type Levels = Map<PartId, Int>

// One buyer's design on one date, or with none, the standard design.
pub data Design { items: read Items, buyer: BuyerId?, date: Date }

pub spec fn Design.holds(self, assembly: PartId, part: PartId) -> Bool {
  @items.get(assembly) is some(item) and item.holds(part, @buyer, @date)
}

pub spec fn Design.is_sound(self) -> Bool { item.is_closed(@items) and loops.has_no_loop(@items) }

fn Design.parts_in(self, assembly: PartId) -> List<PartId> {
  proved require @items.has(assembly)
  claim every part: PartId { result.has(part) == @holds(assembly, part) }

  @items[assembly].components(@buyer, @date).map(amount => amount.part)
}

// Whether each part's level is the length of its longest branch from an ordered part. So it's lower
// than every assembly that holds it, and just below one of them unless it's only ordered.
pub spec fn are_levels(levels: Levels, design: Design, ordered: [PartId]) -> Bool {
  (every id in ordered { levels.has(id) })
    and (every id, level in levels {
      design.items.has(id) and level >= 0 and every part: PartId {
        if design.holds(id, part) { levels.get(part) is some(lower) and lower > level }
      }
    })
    and every id, level in levels {
      (level == 0 and ordered.has(id))
        or any assembly, higher in levels { design.holds(assembly, id) and level == higher + 1 }
    }
}

pub fn lowest(design: Design, ordered: [PartId]) -> Levels {
  proved require design.is_sound() and every id in ordered { design.items.has(id) }
  claim are_levels(result, design, ordered)
  claim terminates

  parts = components_first(design, ordered)
  var levels = Map.of(parts, id => (id, 0))
  for at, next in reverse parts {
    invariant every id: PartId { levels.has(id) == parts.has(id) }
    invariant every _, level in levels { 0 <= level <= parts.size - at }
    invariant every i in at..parts.size {
      every part: PartId {
        if design.holds(parts[i], part) {
          levels.get(part) is some(lower) and lower > levels[parts[i]]
        }
      }
    }

    invariant every id, level in levels {
      level == 0
        or any i in at..parts.size { design.holds(parts[i], id) and level == levels[parts[i]] + 1 }
    }

    prove every i in at..parts.size { not design.holds(next, parts[i]) }
    push_down(edit levels, design.parts_in(next), levels[next] + 1)
  }

  levels
}

fn push_down(edit levels: Levels, parts: [PartId], level: Int) {
  proved require every id in parts { levels.has(id) }
  claim is_pushed_down(levels, old levels, parts, level)

  for part in parts { levels[part] = max(levels[part], level) }
}

spec fn is_pushed_down(levels: Levels, before: Levels, parts: [PartId], level: Int) -> Bool {
  every id: PartId {
    levels.get(id)
      == if before.get(id) is some(was) and parts.has(id) {
        max(was, level)
      } else {
        before.get(id)
      }
  }
}

pub spec fn has_components_first(design: Design, parts: [PartId]) -> Bool {
  opaque

  every j in 0..parts.size {
    every part: PartId {
      if design.holds(parts[j], part) { parts[..j].has(part) }
    }
  }
}

// Returns the ordered parts and all that goes into them, each after its own components.
pub fn components_first(design: Design, ordered: [PartId]) -> List<PartId> {
  proved require design.is_sound() and every id in ordered { design.items.has(id) }
  claim has_components_first(design, result) and result.all_distinct(id => id)
  claim every id in ordered { result.has(id) }
  claim every id in result {
    design.items.has(id)
      and (ordered.has(id) or any assembly in result { design.holds(assembly, id) })
  }

  var finished = Set<PartId>()
  for at, start in ordered {
    invariant every id in ordered[..at] { finished.has(id) }
    invariant every id in finished {
      ordered.has(id) or any assembly in finished { design.holds(assembly, id) }
    }

    if not finished.has(start) { descend(design, start, edit finished) }
  }

  finished.keys()
}

spec fn is_finished(design: Design, finished: Set<PartId>) -> Bool {
  has_components_first(design, finished.keys()) and every id in finished { design.items.has(id) }
}

// A part on the branch that's being searched, with the components that may not be finished yet.
data Visit { id: PartId, waiting: List<PartId> }

spec fn is_pending(design: Design, visit: Visit, finished: Set<PartId>) -> Bool {
  design.items.has(visit.id)
    and not finished.has(visit.id)
    and (every part in visit.waiting { design.holds(visit.id, part) })
    and every part: PartId {
      if design.holds(visit.id, part) { finished.has(part) or visit.waiting.has(part) }
    }
}

spec fn is_search(design: Design, branch: [Visit], finished: Set<PartId>) -> Bool {
  opaque

  is_finished(design, finished)
    and (every visit in branch { is_pending(design, visit, finished) })
    and (every i in 1..branch.size { design.holds(branch[i - 1].id, branch[i].id) })
    and branch.all_distinct(visit => visit.id)
}

// Searches depth first, and finishes a part once all of its components are.
fn descend(design: Design, start: PartId, edit finished: Set<PartId>) {
  proved require design.is_sound() and design.items.has(start)
  proved require is_finished(design, finished) and not finished.has(start)
  claim is_finished(design, finished)
  claim finished.has(start) and every id in old finished { finished.has(id) }
  claim every id in finished {
    (old finished).has(id) or id == start or any assembly in finished { design.holds(assembly, id) }
  }

  var branch: List<Visit> = [Visit { id: start, waiting: design.parts_in(start) }]
  while not branch.is_empty() {
    invariant is_search(design, branch, finished)
    invariant is_met(start, branch, finished) and every id in old finished { finished.has(id) }
    invariant every id: PartId {
      if is_met(id, branch, finished) {
        (old finished).has(id) or id == start or any assembly: PartId {
          is_met(assembly, branch, finished) and design.holds(assembly, id)
        }
      }
    }

    decreases (
      design.items.size - finished.size,
      design.items.size - branch.size,
      waiting_count(branch),
    )

    proof search_is_bounded(design, branch, finished)
    advance(design, edit branch, edit finished)
    proof search_is_bounded(design, branch, finished)
  }
}

spec fn is_met(id: PartId, branch: [Visit], finished: Set<PartId>) -> Bool {
  opaque

  finished.has(id) or any visit in branch { visit.id == id }
}

spec fn waiting_count(branch: [Visit]) -> Int { branch.last()?.waiting.size else 0 }

// Goes down to the next component of the branch's last part, or finishes that part if it has none
// left.
fn advance(design: Design, edit branch: List<Visit>, edit finished: Set<PartId>) {
  spec last = (old branch)[(old branch).size - 1].id

  proved require design.is_sound() and not branch.is_empty() and is_search(design, branch, finished)
  claim is_search(design, branch, finished)
  claim every id in old finished { finished.has(id) }
  claim is_met(last, branch, finished)
  claim every id: PartId {
    is_met(id, branch, finished) == is_met(id, old branch, old finished)
      or (is_met(id, branch, finished) and design.holds(last, id))
  }

  claim finished.size > old finished.size
    or (finished.size == old finished.size
      and (branch.size > old branch.size
        or (branch.size == old branch.size and waiting_count(branch) < waiting_count(old branch))))

  top = branch.size - 1
  next = branch[top].waiting.last() else {
    finish(design, branch[top].id, edit finished)
    branch.pop()
    return
  }

  if finished.has(next) {
    branch[top].waiting.pop()
  } else {
    proof search_is_bounded(design, branch, finished)
    proof branch_never_comes_back(design, branch, next)
    branch.push(Visit { id: next, waiting: design.parts_in(next) })
  }
}

fn finish(design: Design, id: PartId, edit finished: Set<PartId>) {
  proved require is_finished(design, finished) and design.items.has(id) and not finished.has(id)
  proved require every part: PartId {
    if design.holds(id, part) { finished.has(part) }
  }

  claim is_finished(design, finished) and finished.size == old finished.size + 1
  claim every other: PartId {
    finished.has(other) == (other == id or (old finished).has(other))
  }

  spec before = finished.keys()
  finished.add(id)
  prove finished.keys() == before + [id]
}

proof fn search_is_bounded(design: Design, branch: [Visit], finished: Set<PartId>) {
  require is_search(design, branch, finished)
  claim finished.size <= design.items.size and branch.size <= design.items.size

  pigeonhole(finished.keys(), id => id, design.items.keys())
  pigeonhole(branch, visit => visit.id, design.items.keys())
}

proof fn branch_never_comes_back(design: Design, branch: [Visit], next: PartId) {
  require design.is_sound() and branch.size > 0 and design.holds(branch[branch.size - 1].id, next)
  require branch.size <= design.items.size
  require every i in 1..branch.size { design.holds(branch[i - 1].id, branch[i].id) }
  claim every visit in branch { visit.id != next }

  parts = branch.map(visit => visit.id)
  prove not loops.is_loop(design.items, parts, design.buyer, design.date)
}
