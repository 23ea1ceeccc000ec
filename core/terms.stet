// The plain values that the caller and the library exchange.

import time

// The caller chooses these numbers, and keeps the codes and names that go with them.
pub type PartId = distinct Int
pub type BuyerId = distinct Int

// The earliest date. An entry from this date has always applied.
export const first_date = 1_01_01

// The latest date.
export const last_date = 9999_12_31

// A date is written as one number, so 1 March 2027 is 20270301, and later dates are larger. The
// caller passes plain Ints, so that a mistyped date is a failure and doesn't stop its program.
pub type Date = Int where first_date <= it <= last_date

// So many of a part, in the unit that the part is counted in.
pub data Amount { part: PartId, quantity: Int }

// What a line of an assembly holds.
pub type Content =
  // This much of a part goes into each unit of the assembly.
  | component(Amount)
  // The line is left out.
  | nothing
  // Only for a buyer's variation: the buyer gets what everyone else does.
  | standard

// Why a call was refused. A call that's refused changes nothing.
pub type Problem =
  // This isn't a date of the calendar, written as yyyymmdd.
  | bad_date(Int)

pub fn read_date(number: Int) -> Date fails Problem {
  claim if succeeds { result == number }

  date = Date.of(number) else fail :bad_date(number)
  if time.Date.of(date / 10_000, date / 100 % 100, date % 100) is none { fail :bad_date(number) }
  date
}
