// Checks a list of lots for mistakes.

import ./amounts
import ./terms { Amount, Lot, Problem, read_date }

pub fn check(lots: [Lot]) fails Problem {
  for lot in lots {
    if lot.mark is some(mark) { _ = read_date(mark.date) }
  }

  _ = amounts.totals(lots.map(lot => Amount { part: lot.part, quantity: lot.quantity }))
}
