// Finds the buyers and dates for which an assembly holds given totals, whichever lines and entries
// put them there. Listing all that it holds for each would multiply its lines, buyers and dates. So
// this follows what the standard design lacks from one change of a line to the next, and looks up
// the buyers whose difference from it would supply just that.

part proofs/recipe_index

import ./amounts
import ./coverage { Coverage }
import ./dates { Span, no_end }
import ./differences { Difference, Differences, standard_total }
import ./item { Item }
import ./line { Line, amount_of }
import ./tally { Recipe, Tally, longest_list }
import ./terms { Amount, BuyerId, Date, PartId, first_date }

// What a line of the standard design holds before a date, and from then on.
data LineChange { from: Date, before: Amount?, after: Amount? }

spec fn quantity_in(held: Amount?, part: PartId) -> Int {
  if held is some(amount) and amount.part == part { amount.quantity } else { 0 }
}

spec fn total_by(changes: [LineChange], part: PartId, date: Int) -> Int {
  changes.sum(it => {
    if it.from <= date { quantity_in(it.after, part) - quantity_in(it.before, part) } else { 0 }
  })
}

spec fn have_dates_of(changes: [LineChange], line: Line) -> Bool {
  every step in line.standard.steps {
    any it in changes { it.from == step.from }
  }
}

spec fn are_changes_of(changes: [LineChange], item: Item) -> Bool {
  changes.sorted((a, b) => a.from < b.from)
    and (every _, line in item.lines { have_dates_of(changes, line) })
    and every part: PartId, date: Date {
      total_by(changes, part, date) == item.quantity_of(part, none, date)
    }
}

fn changes_of(item: Item) -> List<LineChange> {
  claim are_changes_of(result, item)

  var changes = List<LineChange>()
  for at in 0..item.lines.size {
    invariant every i in 0..at { have_dates_of(changes, item.lines.value_at(i)) }
    invariant every part: PartId, date: Date {
      total_by(changes, part, date)
        == item.lines.entry_list()[..at].sum(entry => entry.value.quantity_of(part, none, date))
    }

    changes.append(changes_on(item.lines.value_at(at)))
  }

  changes.sorted_by(it => it.from)
}

fn changes_on(line: Line) -> List<LineChange> {
  claim have_dates_of(result, line)
  claim every part: PartId, date: Date {
    total_by(result, part, date) == line.quantity_of(part, none, date)
  }

  steps = line.standard.steps
  var changes = List<LineChange>(), before: Amount? = none
  for at, step in steps {
    invariant changes.size == at and every i in 0..at { changes[i].from == steps[i].from }
    invariant every part: PartId, date: Date {
      total_by(changes, part, date)
        == if at == steps.size or date < steps[at].from {
          quantity_in(amount_of(line.standard.on(date)), part)
        } else {
          quantity_in(before, part)
        }
    }

    after: Amount? = if step.content is :component(amount) { amount } else { none }
    changes.push(LineChange { from: step.from, before, after })
    before = after
  }

  changes
}

// What one assembly's entries say, arranged for looking up who gets a given recipe and when.
pub type RecipeIndex {
  changes: List<LineChange>,
  differences: Differences,
  // The answers so far, since many designs have the same assembly.
  found: Map<Recipe, Coverage>,
}

pub spec fn RecipeIndex.is_of(self, item: Item) -> Bool {
  opaque

  are_changes_of(@changes, item)
    and @differences.are_of(item)
    and every recipe, coverage in @found {
      every buyer: BuyerId?, date: Date {
        coverage.has(buyer, date)
          == every part: PartId { item.quantity_of(part, buyer, date) == recipe.total(part) }
      }
    }
}

pub fn RecipeIndex.of(item: Item) -> RecipeIndex {
  claim result.is_of(item)

  RecipeIndex { changes: changes_of(item), differences: Differences.of(item), found: Map() }
}

// Returns the buyers and dates for which the item has the same total of each part as these amounts.
pub fn RecipeIndex.holding(edit self, item: Item, components: [Amount]) -> Coverage {
  proved require @is_of(item)
  claim @is_of(item)
  claim every buyer: BuyerId?, date: Date {
    result.has(buyer, date) == every part: PartId {
      item.quantity_of(part, buyer, date) == amounts.total(components, part)
    }
  }

  wanted = Tally.of(components)
  recipe = wanted.recipe()
  if @found.get(recipe) is some(coverage) { return coverage }
  coverage = @search(item, wanted)
  @found[recipe] = coverage
  coverage
}

spec fn has_totals(item: Item, wanted: Tally, buyer: BuyerId?, date: Date) -> Bool {
  opaque

  every part: PartId { item.quantity_of(part, buyer, date) == wanted.total(part) }
}

// Whether the standard design stays the same throughout a period, and lacks just this.
spec fn lacks(item: Item, wanted: Tally, lacking: Tally, period: Span) -> Bool {
  opaque

  every date: Date {
    if period.from <= date < period.until {
      (every _, line in item.lines { line.on(none, date) == line.on(none, period.from) })
        and every part: PartId {
          lacking.total(part) == wanted.total(part) - item.quantity_of(part, none, date)
        }
    }
  }
}

fn RecipeIndex.search(self, item: Item, wanted: Tally) -> Coverage {
  proved require are_changes_of(@changes, item) and @differences.are_of(item)
  proved require wanted.is_within(longest_list)
  claim every buyer: BuyerId?, date: Date {
    result.has(buyer, date) == has_totals(item, wanted, buyer, date)
  }

  var same = Coverage.empty(), lacking = copy wanted, from: Int = first_date, at = 0
  while from < no_end {
    // The changes before `at` have been counted, and none of the rest is before `from`.
    invariant first_date <= from and is_split(@changes, at, from, from)

    // It starts as one list of amounts, and each change adds two more amounts at most.
    invariant lacking.is_within(longest_list + 2 * at)
    invariant every part: PartId {
      lacking.total(part) == wanted.total(part) - total_by(@changes[..at], part, no_end)
    }

    invariant every buyer: BuyerId?, date: Date {
      same.has(buyer, date) == (date < from and has_totals(item, wanted, buyer, date))
    }

    until = @changes.get(at)?.from else no_end
    if from < until {
      period = Span { from, until }
      proof lacks_until_next(@changes, at, item, wanted, lacking, period)
      same.add_all(@supplying(item, lacking, period))
      from = until
    } else {
      next = @changes[at]
      if next.before is some(amount) { lacking.add(amount.part, amount.quantity) }
      if next.after is some(amount) { lacking.add(amount.part, -i128(amount.quantity)) }
      at += 1
    }
  }

  same
}

// Returns the buyers and dates in a period whose difference makes up just what the standard lacks.
fn RecipeIndex.supplying(self, item: Item, lacking: Tally, period: Span) -> Coverage {
  proved require @differences.are_of(item) and lacking.is_within(3 * longest_list)
  claim every wanted: Tally, buyer: BuyerId?, date: Date {
    if lacks(item, wanted, lacking, period) {
      result.has(buyer, date)
        == (period.from <= date < period.until and has_totals(item, wanted, buyer, date))
    }
  } by {
    supplies_the_totals(item, wanted, lacking, period, buyer, date)
  }

  var same = Coverage.empty()
  for replaced, most in @differences.most_added {
    invariant every buyer: BuyerId?, date: Date {
      same.has(buyer, date)
        == (period.from <= date < period.until and any difference: Difference {
          @differences.lists(difference, buyer, date)
            and not _rest.has(difference.replaced)
            and supplies(difference, item, lacking, period.from)
        })
    }

    // In most periods, the standard design is further off than any difference could make up.
    proof supplies_few_parts(item, lacking, period.from)
    if lacking.part_count() > replaced.size + most { continue }

    added = lacking.plus(standard_amounts(item, replaced, period.from)).recipe()
    needed = Difference { replaced, added }
    proof only_one_supplies(needed, item, lacking, period.from)
    if @differences.coverages.get(needed) is some(coverage) {
      same.add_all(coverage.intersection(Coverage.of(none, period)))
    }
  }

  same
}

spec fn supplies(difference: Difference, item: Item, lacking: Tally, date: Date) -> Bool {
  opaque

  every part: PartId {
    difference.added.total(part)
      == lacking.total(part) + standard_total(item, difference.replaced, part, date)
  }
}

fn standard_amounts(item: Item, numbers: [Int], date: Date) -> List<Amount> {
  claim result.size <= numbers.size
  claim every part: PartId {
    amounts.total(result, part) == standard_total(item, numbers, part, date)
  }

  var held = List<Amount>()
  for number in numbers {
    if item.lines.get(number)?.on(none, date) is some(amount) { held.push(amount) }
  }

  held
}
