// Sorts an assembly's buyers and dates by what it holds for them, whichever lines and entries put
// it there.

import ./coverage { Coverage }
import ./dates { Dates, Span, all_time, no_end }
import ./item { Item }
import ./terms { Amount, BuyerId, Date, PartId, first_date }

// The total of each component, in order of part. The totals are wide, since a line's quantity may
// take all 64 bits and a part may be on several lines.
pub type Recipe = List<(PartId, i128)>

// The buyers and dates for which an assembly has each of its recipes.
pub type Versions = Map<Recipe, Coverage>

pub fn recipe(components: [Amount]) -> Recipe {
  var totals = Map<PartId, i128>()
  for amount in components { totals.get_or_insert(amount.part, 0) += amount.quantity }
  totals.keys().sorted().map(part => (part, totals[part]))
}

pub fn of_item(item: Item) -> Versions {
  var versions = Versions(), others = Coverage.of(none, all_time)
  for buyer in item.buyers() {
    add_design(edit versions, item, buyer, Coverage.of(buyer, all_time))
    others.set(buyer, Dates.empty())
  }

  add_design(edit versions, item, none, others)
  versions
}

// Adds each period of one design, for the buyers in `scope`, who all get that design.
fn add_design(edit versions: Versions, item: Item, design: BuyerId?, scope: Coverage) {
  var from: Int = first_date
  while from < no_end {
    until = item.next_change(design, from)
    period = scope.intersection(Coverage.of(none, Span { from, until }))
    versions.get_or_insert(recipe(item.components(design, from)), Coverage.empty()).add_all(period)
    from = until
  }
}
