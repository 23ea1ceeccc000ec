// Adds up amounts that may be negative, and of any size, to compare what assemblies hold.

import ./amounts
import ./terms { Amount, PartId }

// An amount is at most 2^63 either way, so the total of this many, and one more, fits in an i128.
const max_amounts = 1 << 62

// This is the largest `Size`, so no list is longer. A tally has room for 64 such lists of amounts.
pub const longest_list = 1 << 56

// The totals are wide, since a line's quantity may take all 64 bits and a part may be on several
// lines.
pub type Tally { totals: Map<PartId, i128> }
  claim every _, total in @totals { total != 0 }

pub spec fn Tally.total(self, part: PartId) -> Int { @totals.get(part) else 0 }

// Whether no total is larger than this many amounts could make it.
pub spec fn Tally.is_within(self, count: Int) -> Bool {
  every part: PartId { -count * (1 << 63) <= @total(part) <= count * (1 << 63) }
}

pub fn Tally.of(added: [Amount]) -> Tally {
  claim result.is_within(added.size)
  claim every part: PartId { result.total(part) == amounts.total(added, part) }

  var tally = Tally { totals: Map() }
  tally.totals.reserve(added.size)
  tally.add_all(added)
  tally
}

pub fn Tally.add(edit self, id: PartId, quantity: i128) {
  proved require @is_within(max_amounts) and -(1 << 63) <= quantity <= 1 << 63
  claim every part: PartId {
    @total(part) == (old self).total(part) + (if part == id { quantity } else { 0 })
  }

  edit total = @totals.get_or_insert(id, 0)
  total += quantity
  if total == 0 { @totals.swap_remove(id) }
}

fn Tally.add_all(edit self, added: [Amount]) {
  proved require @is_within(max_amounts - longest_list)
  claim every part: PartId {
    @total(part) == (old self).total(part) + amounts.total(added, part)
  }

  for at, amount in added {
    invariant @is_within(max_amounts - longest_list + at)

    @add(amount.part, amount.quantity)
  }
}

pub fn Tally.plus(self, added: [Amount]) -> Tally {
  proved require @is_within(max_amounts - longest_list)
  claim every part: PartId {
    result.total(part) == @total(part) + amounts.total(added, part)
  }

  // A plain copy would have room for every part that this ever had.
  var sum = Tally { totals: Map.of(@totals.keys(), part => (part, @totals[part])) }
  sum.add_all(added)
  sum
}

// Returns how many parts have a total other than 0.
pub fn Tally.part_count(self) -> Size { @totals.size }

pub proof fn counts_no_other_parts(tally: Tally, parts: [PartId]) {
  require every part: PartId { tally.total(part) == 0 or parts.has(part) }
  claim tally.part_count() <= parts.size

  pigeonhole(tally.totals.keys(), part => part, parts)
}

// The same totals in order of part, so that they can be a Map's key.
pub type Recipe { pub readonly rows: List<(PartId, i128)> }
  claim @rows.strictly_sorted((a, b) => a.0 < b.0) and every row in @rows { row.1 != 0 }

pub spec fn Recipe.total(self, part: PartId) -> Int {
  opaque

  claim every row in @rows {
    if row.0 == part { result == row.1 }
  }

  claim result == 0 or any row in @rows { row.0 == part }

  @rows.first_where(row => row.0 == part)?.1 else 0
}

pub fn Tally.recipe(self) -> Recipe {
  claim every part: PartId { result.total(part) == @total(part) }

  var rows = @totals.map((part, total) => (part, total))
  rows.sort_by(row => row.0)
  Recipe { rows }
}

pub proof fn recipes_are_unique(a: Recipe, b: Recipe) {
  require every part: PartId { a.total(part) == b.total(part) }
  claim a == b

  prove every row in a.rows { b.total(row.0) == row.1 }
  prove every row in b.rows { a.total(row.0) == row.1 }

  same_members_sorted(a.rows, b.rows, (x, y) => x.0 < y.0)
}
