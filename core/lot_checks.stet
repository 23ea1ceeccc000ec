// Checks a list of lots for mistakes.

import ./amounts
import ./terms { Amount, Lot, Problem, is_date, read_date }

spec fn stock_of(lots: [Lot]) -> [Amount] {
  lots.map(lot => Amount { part: lot.part, quantity: lot.quantity })
}

pub spec fn is_well_formed(lot: Lot) -> Bool {
  lot.quantity >= 0 and if lot.mark is some(mark) { is_date(mark.date) }
}

// Whether no quantity is negative, each mark has a date, and each part's total fits in 64 bits.
pub spec fn are_valid(lots: [Lot]) -> Bool {
  (every lot in lots { is_well_formed(lot) }) and amounts.are_valid(stock_of(lots))
}

pub spec fn have_fault(problem: Problem, lots: [Lot]) -> Bool {
  amounts.have_fault(problem, stock_of(lots))
    or (problem is :bad_date(number)
      and not is_date(number)
      and any lot in lots { lot.mark?.date == number })
}

pub spec fn have_early_date(lots: [Lot]) -> Bool {
  any lot in lots { lot.mark is some(mark) and terms.is_too_early(mark.date) }
}

pub fn check(lots: [Lot]) fails Problem {
  claim if succeeds { are_valid(lots) and not have_early_date(lots) }
  claim if fails problem { have_fault(problem, lots) }

  for lot in lots {
    if lot.mark is some(mark) { _ = read_date(mark.date) }
  }

  _ = amounts.totals(lots.map(lot => Amount { part: lot.part, quantity: lot.quantity }))
}
