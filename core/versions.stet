// Sorts an assembly's buyers and dates by what it holds for them, whichever lines and entries put
// it there.

import ./amounts
import ./coverage { Coverage }
import ./dates { Dates, Span, all_time, no_end }
import ./item { Item }
import ./terms { Amount, BuyerId, Date, PartId, first_date }

// The total of each component, in order of part. The totals are wide, since a line's quantity may
// take all 64 bits and a part may be on several lines.
pub type Recipe = List<(PartId, i128)>

// The buyers and dates for which an assembly has each of its recipes.
pub type Versions = Map<Recipe, Coverage>

pub spec fn is_recipe_of(recipe: Recipe, item: Item, buyer: BuyerId?, date: Date) -> Bool {
  opaque

  recipe.strictly_sorted((a, b) => a.0 < b.0)
    and (every row in recipe { row.1 > 0 and row.1 == item.quantity_of(row.0, buyer, date) })
    and every part: PartId {
      item.quantity_of(part, buyer, date) == 0 or any row in recipe { row.0 == part }
    }
}

pub spec fn lists(versions: Versions, recipe: Recipe, buyer: BuyerId?, date: Date) -> Bool {
  versions.get(recipe) is some(coverage) and coverage.has(buyer, date)
}

pub spec fn are_versions_of(versions: Versions, item: Item) -> Bool {
  opaque

  every recipe: Recipe, buyer: BuyerId?, date: Date {
    lists(versions, recipe, buyer, date) == is_recipe_of(recipe, item, buyer, date)
  }
}

pub fn recipe_of(item: Item, buyer: BuyerId?, date: Date) -> Recipe {
  claim is_recipe_of(result, item, buyer, date)
  claim every part: PartId {
    item.holds(part, buyer, date) == any row in result { row.0 == part }
  }

  totals = wide_totals(item.components(buyer, date))
  parts = totals.keys().sorted()
  prove parts.all_distinct(part => part)
  parts.map(part => (part, totals[part]))
}

fn wide_totals(components: [Amount]) -> Map<PartId, i128> {
  proved require every amount in components { amount.quantity >= 1 }
  claim every part: PartId { (result.get(part) else 0) == amounts.total(components, part) }
  claim every part: PartId {
    result.has(part) == any amount in components { amount.part == part }
  }

  claim every _, total in result { total > 0 }

  var totals = Map<PartId, i128>()
  for at, next in components {
    invariant every part: PartId {
      (totals.get(part) else 0) == amounts.total(components[..at], part)
    }

    invariant every part: PartId {
      totals.has(part) == any amount in components[..at] { amount.part == part }
    }

    invariant every _, total in totals { 0 < total <= at * Int.max_value() }

    totals.get_or_insert(next.part, 0) += next.quantity
  }

  totals
}

pub fn of_item(item: Item) -> Versions {
  claim are_versions_of(result, item)

  var versions = Versions(), others = Coverage.of(none, all_time)
  buyers = item.buyers().keys()
  for at, next in buyers {
    invariant every buyer: BuyerId?, date: Date {
      others.has(buyer, date) == not (buyer is some(id) and buyers[..at].has(id))
    }

    invariant every recipe: Recipe, buyer: BuyerId?, date: Date {
      lists(versions, recipe, buyer, date)
        == (not others.has(buyer, date) and is_recipe_of(recipe, item, buyer, date))
    }

    add_design(edit versions, item, next, Coverage.of(next, all_time))
    others.set(next, Dates.empty())
  }

  add_design(edit versions, item, none, others)
  versions
}

// Adds each period of one design, for the buyers in `scope`, who all get that design.
fn add_design(edit versions: Versions, item: Item, design: BuyerId?, scope: Coverage) {
  proved require every buyer: BuyerId?, date: Date {
    if scope.has(buyer, date) { item.has_same_totals(design, date, item, buyer, date) }
  }

  claim every recipe: Recipe, buyer: BuyerId?, date: Date {
    lists(versions, recipe, buyer, date)
      == (lists(old versions, recipe, buyer, date)
        or (scope.has(buyer, date) and is_recipe_of(recipe, item, buyer, date)))
  }

  var from: Int = first_date
  while from < no_end {
    invariant every recipe: Recipe, buyer: BuyerId?, date: Date {
      lists(versions, recipe, buyer, date)
        == (lists(old versions, recipe, buyer, date)
          or (date < from and scope.has(buyer, date) and is_recipe_of(recipe, item, buyer, date)))
    }

    until = item.next_change(design, from)
    period = scope.intersection(Coverage.of(none, Span { from, until }))
    held = recipe_of(item, design, from)
    prove every recipe: Recipe, buyer: BuyerId?, date: Date {
      if period.has(buyer, date) { is_recipe_of(recipe, item, buyer, date) == (recipe == held) }
    } by {
      prove item.has_same_totals(design, from, item, buyer, date)
      recipes_tell_totals_apart(held, item, design, from, item, buyer, date)
      recipes_are_unique(held, recipe, item, buyer, date)
    }

    versions.get_or_insert(held, Coverage.empty()).add_all(period)
    from = until
  }
}

pub proof fn recipes_tell_totals_apart(
  recipe: Recipe,
  item: Item,
  buyer: BuyerId?,
  date: Date,
  other: Item,
  other_buyer: BuyerId?,
  other_date: Date,
) {
  require is_recipe_of(recipe, item, buyer, date)
  claim is_recipe_of(recipe, other, other_buyer, other_date)
    == item.has_same_totals(buyer, date, other, other_buyer, other_date)
}

proof fn recipes_are_unique(a: Recipe, b: Recipe, item: Item, buyer: BuyerId?, date: Date) {
  require is_recipe_of(a, item, buyer, date)
  claim if is_recipe_of(b, item, buyer, date) { a == b } by {
    same_members_sorted(a, b, (x, y) => x.0 < y.0)
  }
}
