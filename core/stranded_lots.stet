// Finds the lots that a change would leave useless, and those whose marks would be untrue.

import ./dates { no_end }
import ./draft { Draft }
import ./empty_assemblies { has_empty_assembly }
import ./item
import ./levels { Design }
import ./loops
import ./lot_checks
import ./matching { Indexes, Matches, suits }
import ./terms { BuyerId, Date, Impact, Lot, Mark, Problem, StrandedLot }
import ./uses { Uses, is_used }

// Whether one design, a buyer's or the standard one, both uses the lot's part and is suited by it.
spec fn has_use(lot: Lot, draft: Draft, date: Date) -> Bool {
  opaque

  any buyer: BuyerId? {
    is_used(draft, lot.part, buyer, date) and suits(lot, draft, buyer, date)
  }
}

spec fn is_useless(lot: Lot, draft: Draft, from: Int) -> Bool {
  opaque

  every date: Date { date < from or not has_use(lot, draft, date) }
}

// Whether the lot has a use on this date or later, and would have none after the change.
spec fn loses_its_use(lot: Lot, draft: Draft, from: Int) -> Bool {
  is_useless(lot, draft, from) and not is_useless(lot, Draft.of(draft.saved), from)
}

// A lot has to suit its own mark, and nothing was ever built of nothing.
spec fn has_true_mark(lot: Lot, draft: Draft) -> Bool {
  if lot.mark is some(mark) {
    Date.of(mark.date) is some(date)
      and suits(lot, draft, mark.buyer, date)
      and not has_empty_assembly(draft, lot.part, mark.buyer, date)
  }
}

// Any other lot is passed over.
spec fn counts(lot: Lot, draft: Draft) -> Bool { lot.quantity > 0 and draft.saved.has(lot.part) }

// A lot that some design can still use is never called useless. A row has the whole lot, and the
// earliest date.
pub spec fn are_all_stranded(rows: [StrandedLot], draft: Draft, today: Int, lots: [Lot]) -> Bool {
  (every i in 1..rows.size { rows[i - 1].lot < rows[i].lot }) and every row in rows {
    lots.get(row.lot) is some(lot)
      and counts(lot, draft)
      and row.part == lot.part
      and row.quantity == lot.quantity
      and loses_its_use(lot, draft, row.from)
      and (row.from == today or (row.from > today and not is_useless(lot, draft, row.from - 1)))
  }
}

// I'm told of every lot that would lose its use, and the date that I'm given is never too late.
pub spec fn miss_nothing(rows: [StrandedLot], draft: Draft, today: Int, lots: [Lot]) -> Bool {
  every at, lot in lots {
    every from: Date {
      if from >= today and counts(lot, draft) and loses_its_use(lot, draft, from) {
        any row in rows { row.lot == at and row.from <= from }
      }
    }
  }
}

pub spec fn are_untrue_marks(positions: [Int], draft: Draft, lots: [Lot]) -> Bool {
  (every i in 1..positions.size { positions[i - 1] < positions[i] }) and every at: Int {
    positions.has(at)
      == (lots.get(at) is some(lot) and counts(lot, draft) and not has_true_mark(lot, draft))
  }
}

pub spec fn is_impact(found: Impact, draft: Draft, today: Int, lots: [Lot]) -> Bool {
  are_all_stranded(found.stranded, draft, today, lots)
    and miss_nothing(found.stranded, draft, today, lots)
    and are_untrue_marks(found.untrue_marks, draft, lots)
}

// `end` is the first date, from today on, from which a lot would never have a use.
data Outlook { end: Int, is_mark_true: Bool }

spec fn is_outlook(outlook: Outlook, lot: Lot, draft: Draft, today: Date) -> Bool {
  today <= outlook.end <= no_end
    and (every from: Int {
      from < today or is_useless(lot, draft, from) == (from >= outlook.end)
    })
    and outlook.is_mark_true == has_true_mark(lot, draft)
}

pub fn impact(draft: Draft, today: Date, lots: [Lot]) -> Impact fails Problem {
  proved require draft.is_closed()
    and item.is_closed(draft.saved)
    and loops.has_no_loop(draft.saved)
  claim if succeeds { is_impact(result, draft, today, lots) }
  claim if succeeds {
    lot_checks.are_valid(lots) and not lot_checks.have_early_date(lots)
  }

  claim if fails problem { lot_checks.have_fault(problem, lots) }

  lot_checks.check(lots)
  counted = lots.filter(lot => lot.quantity > 0 and draft.saved.has(lot.part))
  before = outlooks(Draft.of(draft.saved), today, counted)
  after = outlooks(draft, today, counted)

  var stranded = List<StrandedLot>(), untrue_marks = List<Int>()
  for at, lot in lots {
    invariant are_all_stranded(stranded, draft, today, lots[..at])
    invariant miss_nothing(stranded, draft, today, lots[..at])
    invariant are_untrue_marks(untrue_marks, draft, lots[..at])

    prove after.has(lot) == counts(lot, draft)
    outlook = after.get(lot) else continue
    prove is_outlook(outlook, lot, draft, today)
      and is_outlook(before[lot], lot, Draft.of(draft.saved), today)
    if outlook.end < before[lot].end {
      stranded.push(StrandedLot {
        lot: at,
        part: lot.part,
        quantity: lot.quantity,
        from: outlook.end,
      })
    }

    if not outlook.is_mark_true { untrue_marks.push(at) }
  }

  Impact { stranded, untrue_marks }
}

fn outlooks(draft: Draft, today: Date, lots: [Lot]) -> Map<Lot, Outlook> {
  proved require draft.is_closed()
    and item.is_closed(draft.saved)
    and loops.has_no_loop(draft.saved)
  proved require every lot in lots { lot_checks.is_well_formed(lot) and draft.saved.has(lot.part) }
  claim every lot: Lot { result.has(lot) == lots.has(lot) }
  claim every lot, outlook in result { is_outlook(outlook, lot, draft, today) }

  used = Uses.of(draft, today)
  var all = Map<Lot, Outlook>(), indexes = Indexes()
  groups = lots.group_by(lot => lot.mark)
  for mark, group in groups {
    invariant every lot: Lot { all.has(lot) == (lots.has(lot) and not _rest.has(lot.mark)) }

    prove every lot: Lot { group.has(lot) == (lots.has(lot) and lot.mark == mark) }
    found = designs_suited(draft, mark, group, edit indexes)
    spec earlier = all
    for at, next in group {
      invariant every lot: Lot { all.has(lot) == (earlier.has(lot) or group[..at].has(lot)) }

      all[next] = outlook_of(next, used, found)
    }
  }

  all
}

// Whether `found` compares what the lot was built to with the draft. With no mark, there's nothing
// to compare.
spec fn is_compared(found: Matches, lot: Lot, draft: Draft) -> Bool {
  mark = lot.mark else return not found.lists(lot.part)
  Date.of(mark.date) is some(date)
    and found.is_right(lot.part, Design { items: draft.saved, buyer: mark.buyer, date }, draft)
}

// The lots with one mark share a search, which reads what they hold from the saved items.
fn designs_suited(draft: Draft, shared_mark: Mark?, lots: [Lot], edit indexes: Indexes) -> Matches {
  proved require item.is_closed(draft.saved)
    and loops.has_no_loop(draft.saved)
    and matching.are_indexes_of(indexes, draft)
  proved require not lots.is_empty() and every lot in lots {
    lot.mark == shared_mark and lot_checks.is_well_formed(lot) and draft.saved.has(lot.part)
  }

  claim matching.are_indexes_of(indexes, draft)
  claim every lot in lots { is_compared(result, lot, draft) }

  mark = shared_mark else return Matches()
  design = Design { items: draft.saved, buyer: mark.buyer, date: mark.date }
  matching.find(design, draft, lots.map(lot => lot.part), edit indexes)
}

fn outlook_of(lot: Lot, used: Uses, found: Matches) -> Outlook {
  proved require is_compared(found, lot, used.draft)
  claim is_outlook(result, lot, used.draft, used.today)

  end = used.end(lot.part, found)
  mark = lot.mark else return Outlook { end, is_mark_true: true }
  suits_its_mark = found.includes(lot.part, mark.buyer, mark.date)
  Outlook { end, is_mark_true: suits_its_mark and not found.has_empty_assembly(lot.part) }
}
