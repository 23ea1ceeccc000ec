// Finds the lots that a change would leave useless, and those whose marks it would make untrue.

import ./draft { Draft }
import ./levels { Design }
import ./matching { Known, Matches }
import ./reach { Reach }
import ./shelves
import ./stranding
import ./terms { Date, Impact, Lot, PartId, Problem, StrandedLot }

// `end` is the first date, from today on, from which a lot would never have a use.
data Outlook { end: Int, is_mark_true: Bool }

pub fn impact(draft: Draft, today: Date, lots: [Lot]) -> Impact fails Problem {
  shelves.check(lots)
  counted = lots.filter(lot => lot.quantity > 0 and draft.saved.has(lot.part))
  before = outlooks(Draft.of(draft.saved), today, counted)
  after = outlooks(draft, today, counted)

  var stranded = List<StrandedLot>(), untrue_marks = List<Int>()
  for at, lot in lots {
    outlook = after.get(lot) else continue
    if outlook.end < before[lot].end {
      stranded.push(StrandedLot {
        lot: at,
        part: lot.part,
        quantity: lot.quantity,
        from: outlook.end,
      })
    }

    if not outlook.is_mark_true { untrue_marks.push(at) }
  }

  Impact { stranded, untrue_marks }
}

// The lots with one mark share a search, which reads what they hold from the saved items.
fn outlooks(draft: Draft, today: Date, lots: [Lot]) -> Map<Lot, Outlook> {
  used = stranding.uses(draft, today)
  var all = Map<Lot, Outlook>(), known = Known()
  for shared_mark, group in lots.group_by(lot => lot.mark) {
    found = if shared_mark is some(mark) {
      design = Design { items: draft.saved, buyer: mark.buyer, date: mark.date }
      matching.find(design, draft, group.map(lot => lot.part), edit known)
    } else {
      Matches()
    }

    for lot in group {
      all[lot] = Outlook {
        end: end_of_use(used, found, lot.part, today),
        is_mark_true: matching.has_mark(found, lot),
      }
    }
  }

  all
}

fn end_of_use(used: Reach, found: Matches, part: PartId, today: Date) -> Int {
  wanted = used.get(part) else return today
  suited = found.get(part) else return wanted.end(today)
  wanted.intersection(suited).end(today)
}
