// The parts that a search has yet to visit. It sweeps over them in a fixed order, and passes over
// those that aren't waiting at no cost. A part that's added behind the sweep waits for the next
// one, so that it takes in many changes in one visit.

import ./terms { PartId }

data Turn { rank: Int, id: PartId }

fn is_earlier(a: Turn, b: Turn) -> Bool { a.rank < b.rank }

pub type Worklist {
  ranks: Map<PartId, Int>,
  waiting: Set<PartId>,
  this_sweep: Heap<Turn>,
  next_sweep: Heap<Turn>,
  last_rank: Int,
}
  claim every id in @waiting { has_turn(@this_sweep, id) or has_turn(@next_sweep, id) }

spec fn has_turn(sweep: Heap<Turn>, id: PartId) -> Bool {
  any turn in sweep.items() { turn.id == id }
}

pub spec fn Worklist.knows(self, id: PartId) -> Bool { @ranks.has(id) }
pub spec fn Worklist.has(self, id: PartId) -> Bool { @waiting.has(id) }

// At first every part is waiting.
pub fn Worklist.of(order: [PartId]) -> Worklist {
  claim every id in order { result.knows(id) and result.has(id) }

  turns = List.filled_by(order.size, rank => Turn { rank, id: order[rank] })
  Worklist {
    ranks: Map.of(turns, turn => (turn.id, turn.rank)),
    waiting: Set.of(order),
    this_sweep: Heap.of(turns, is_earlier),
    next_sweep: Heap(),
    last_rank: -1,
  }
}

pub fn Worklist.add(edit self, id: PartId) {
  proved require @knows(id)
  claim identical(@ranks, old @ranks)
  claim every other: PartId { @has(other) == (other == id or (old self).has(other)) }

  if not @waiting.add(id) { return }
  rank = @ranks[id]
  edit sweep = if rank > @last_rank { @this_sweep } else { @next_sweep }
  sweep.push(Turn { rank, id }, is_earlier)
}

pub fn Worklist.add_all(edit self, ids: [PartId]) {
  proved require every id in ids { @knows(id) }
  claim identical(@ranks, old @ranks)
  claim every id: PartId { @has(id) == (ids.has(id) or (old self).has(id)) }

  for id in ids { @add(id) }
}

pub fn Worklist.pop(edit self) -> PartId? {
  claim identical(@ranks, old @ranks)
  claim every id: PartId { @has(id) == (result != id and (old self).has(id)) }
  claim if result is none {
    every id: PartId { not @has(id) }
  }

  if @this_sweep.is_empty() { swap(edit @this_sweep, edit @next_sweep) }
  turn = try @this_sweep.pop(is_earlier)
  @waiting.swap_remove(turn.id)
  @last_rank = turn.rank
  turn.id
}
