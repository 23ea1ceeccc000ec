// The plain values that the caller and the library exchange.

import time

// The caller chooses these numbers, and keeps the codes and names that go with them.
pub type PartId = distinct Int
pub type BuyerId = distinct Int

// The earliest date. An entry from this date has always applied.
export const first_date = 1_01_01

// Apart from `first_date`, a number below this is taken for a slip, such as 270301 for 20270301.
const start_of_1900 = 1900_01_01

// The latest date.
export const last_date = 9999_12_31

// A date is written as one number, so 1 March 2027 is 20270301, and later dates are larger. The
// caller passes plain Ints, so that a mistyped date is a failure and doesn't stop its program.
pub type Date = Int where first_date <= it <= last_date

// Only a part that's made has lines.
pub type Source = made | bought

// A product is a part that's sold. It may also go into other products, as a bed does in a set.
pub data Part { id: PartId, source: Source, is_product: Bool }

// So many of a part, in the unit that the part is counted in.
pub data Amount { part: PartId, quantity: Int }

// What a line of an assembly holds.
pub type Content =
  // This much of a part goes into each unit of the assembly.
  | component(Amount)
  // The line is left out.
  | nothing
  // Only for a buyer's variation: the buyer gets what everyone else does.
  | standard

// Names an entry. The caller chooses the numbers of an assembly's lines. With a buyer, the entry is
// part of that buyer's variation, and with none, of the standard design.
pub data EntryKey { assembly: PartId, line: Int, buyer: BuyerId?, from: Int }

// What a line holds from a date, until its next entry for the same buyer. So a changeover is just a
// later entry on the same line.
pub data Entry { key: EntryKey, content: Content }

pub data Reschedule { key: EntryKey, to: Int }

pub type Edit =
  // Adds a part, or changes its source or whether it's sold.
  | define(Part)
  // Adds an entry, or replaces the one that has its key.
  | put(Entry)
  // Removes an entry, so that the one before it carries on.
  | erase(EntryKey)
  // Moves an entry to another date, but not onto or past another of the same line and buyer.
  | reschedule(Reschedule)

// What an order needs of one part, over all of its branches.
pub data Need {
  part: PartId,
  // Whether the shortfall is to be made or bought.
  source: Source,
  // How far below the order the part is, by its longest branch. A part that's only ordered is at 0.
  level: Int,
  required: Int,
  from_stock: Int,
  // What's left to make or buy.
  shortfall: Int,
}

// The design that a lot was built to: a buyer's on a date, or with none, the standard design.
pub data Mark { buyer: BuyerId?, date: Int }

// Some stock of one part. A lot is known by its position in the caller's list, counting from 0.
// With no mark, it suits any buyer and date.
pub data Lot { part: PartId, quantity: Int, mark: Mark? }

// Whether the lot at a position suits an order, and how much of it to take.
pub data Pick { lot: Int, part: PartId, suits: Bool, quantity: Int }

// What an order needs, and a pick for every lot of those parts, in list order.
pub data Plan { needs: List<Need>, picks: List<Pick> }

// The parts of an order that leave on one date. A shipment is known by its position in the caller's
// list, counting from 0.
pub data Shipment { date: Int, ordered: [Amount] }

// What the shipment at a position needs, and what to take for it from the lots.
pub data ShipmentPlan { shipment: Int, date: Int, plan: Plan }

// Stock of a part that no product would use, for any buyer, on or after the date `from`.
pub data Stranded { part: PartId, quantity: Int, from: Int }

// The lot at a position would have no use on or after the date `from`.
pub data StrandedLot { lot: Int, part: PartId, quantity: Int, from: Int }

// What a change would do to some lots. Both lists are in list order, and a lot may be in both.
pub data Impact {
  stranded: List<StrandedLot>,
  // The positions of the lots that would no longer suit their own mark's buyer and date, or that
  // would be or hold an assembly with no components for that buyer and date.
  untrue_marks: List<Int>,
}

// `assembly` would contain itself by way of its component `through`. This is one date on which it
// would, for one buyer, or with none, in the standard design.
pub data Loop { assembly: PartId, through: PartId, buyer: BuyerId?, date: Int }

// Why a call was refused. A call that's refused changes nothing.
pub type Problem =
  // This isn't a date of the calendar, written as yyyymmdd, or it's before 1900 and isn't
  // `first_date`.
  | bad_date(Int)
  // A period's last date is before its first.
  | backward_period
  // A line needs a quantity of at least 1, and an order or stock of at least 0.
  | bad_quantity(Amount)
  | unknown_part(PartId)
  | unknown_entry(EntryKey)
  // An entry can't be moved to this key, since another one has it.
  | date_taken(EntryKey)
  // This part would be bought, and have lines too.
  | bought_with_lines(PartId)
  // This entry says `standard`, and is itself in the standard design.
  | needs_buyer(EntryKey)
  | contains_itself(Loop)
  // A part can't be removed, since an entry of this assembly names it.
  | named_by(PartId)
  // The order needs this assembly made, but nothing goes into it for that buyer on that date.
  | empty_assembly(PartId)
  // A total for this part doesn't fit in 64 bits.
  | too_large(PartId)
  // An entry can't be moved past this one, which is the nearest to its old date of any in the way.
  | entry_in_the_way(EntryKey)

spec fn EntryKey.position(self) -> (Int, Bool, BuyerId, Int) {
  (@line, @buyer is not none, @buyer else BuyerId(0), @from)
}

// Whether they're by line, then by buyer with the standard design first, and then by date, with no
// key twice.
pub spec fn are_in_order(entries: [Entry]) -> Bool {
  opaque

  every i in 1..entries.size { entries[i - 1].key.position() < entries[i].key.position() }
}

// Whether a date is strictly between two others, which may be in either order.
pub spec fn is_between(date: Int, a: Int, b: Int) -> Bool { a < date < b or b < date < a }

pub spec fn is_date(number: Int) -> Bool {
  opaque

  (year, month, day) = (number / 10_000, number / 100 % 100, number % 100)
  number == first_date
    or (1900 <= year <= 9999 and 1 <= month <= 12 and 1 <= day <= time.month_length(year, month))
}

// Whether a number is before 1900, and isn't the first date. Its limits are written out, so that it
// can't share a mistake with `is_date` or `read_date`.
pub spec fn is_too_early(number: Int) -> Bool { number < 1900_01_01 and number != 1_01_01 }

pub fn read_date(number: Int) -> Date fails Problem {
  claim if is_date(number) { succeeds and result == number } else { fails :bad_date(number) }

  date = Date.of(number) else fail :bad_date(number)
  if first_date < date < start_of_1900 { fail :bad_date(number) }
  if time.Date.of(date / 10_000, date / 100 % 100, date % 100) is none { fail :bad_date(number) }
  date
}
