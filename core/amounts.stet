// Adds up amounts by part.

import ./terms { Amount, PartId, Problem }

pub type Quantity = Int where it >= 0
pub type Totals = Map<PartId, Quantity>

pub spec fn total(amounts: [Amount], part: PartId) -> Int {
  amounts.sum(amount => if amount.part == part { amount.quantity } else { 0 })
}

pub spec fn have_fault(problem: Problem, amounts: [Amount]) -> Bool {
  match problem {
    :bad_quantity(amount) => amounts.has(amount) and amount.quantity < 0
    :too_large(part) => any end in 0..=amounts.size {
      total(amounts[..end], part) > Int.max_value()
    }
    else => false
  }
}

// Whether no quantity is negative, and each part's total fits in 64 bits.
pub spec fn are_valid(amounts: [Amount]) -> Bool {
  every amount in amounts {
    amount.quantity >= 0 and total(amounts, amount.part) <= Int.max_value()
  }
}

pub fn totals(amounts: [Amount]) -> Totals fails Problem {
  claim if fails problem { have_fault(problem, amounts) }
  claim if succeeds {
    every part, _ in result {
      any amount in amounts { amount.part == part }
    }
  }

  claim if succeeds { are_valid(amounts) }

  claim if succeeds {
    every part: PartId { (result.get(part) else 0) == total(amounts, part) }
  }

  var sums = Totals()
  add_times(edit sums, amounts, 1)
  sums
}

// Adds each amount, multiplied by `times`.
pub fn add_times(edit sums: Totals, amounts: [Amount], times: Quantity) fails Problem {
  claim every part, _ in sums {
    (old sums).has(part) or any amount in amounts { amount.part == part }
  }

  claim if succeeds {
    every amount in amounts { amount.quantity >= 0 }
  }

  claim if fails problem {
    match problem {
      :bad_quantity(amount) => amounts.has(amount) and amount.quantity < 0
      :too_large(part) => any end in 0..=amounts.size {
        ((old sums).get(part) else 0) + times * total(amounts[..end], part) > Int.max_value()
      }
      else => false
    }
  }

  claim if succeeds {
    every part: PartId {
      (sums.get(part) else 0) == ((old sums).get(part) else 0) + times * total(amounts, part)
    }
  }

  claim if fails :too_large(part) and every amount in amounts { amount.quantity >= 0 } {
    ((old sums).get(part) else 0) + times * total(amounts, part) > Int.max_value()
  } by {
    totals_only_grow(amounts)
  }

  for at, amount in amounts {
    invariant every part: PartId {
      (sums.get(part) else 0) == ((old sums).get(part) else 0) + times * total(amounts[..at], part)
    }

    prove total(amounts[..at + 1], amount.part)
      == total(amounts[..at], amount.part) + amount.quantity
    if amount.quantity < 0 { fail :bad_quantity(amount) }
    added = times.checked_mul(amount.quantity) else fail :too_large(amount.part)
    edit sum = sums.get_or_insert(amount.part, 0)
    sum = sum.checked_add(added) else fail :too_large(amount.part)
  }
}

pub proof fn totals_only_grow(amounts: [Amount]) {
  require every amount in amounts { amount.quantity >= 0 }
  claim every part: PartId {
    every end in 0..=amounts.size { 0 <= total(amounts[..end], part) <= total(amounts, part) }
  }
}
