// One line of an assembly, such as its handles, with the variations that buyers have asked for.

import ./terms { Amount, BuyerId, Content, Date, PartId }
import ./timeline { Timeline }

pub type Line { pub readonly standard: Timeline, pub readonly variations: Map<BuyerId, Timeline> }

pub fn Line.new() -> Line { Line { standard: Timeline.new(), variations: Map() } }

pub fn Line.is_empty(self) -> Bool { @standard.steps.is_empty() and @variations.is_empty() }

// Returns what goes into the assembly for a buyer on a date, if anything does.
pub fn Line.on(self, buyer: BuyerId, date: Date) -> Amount? {
  own = if @variations.get(buyer) is some(variation) { variation.on(date) } else { :standard }
  content = if own is :standard { @standard.on(date) } else { own }
  if content is :component(amount) { amount } else { none }
}

pub spec fn Line.holds(self, part: PartId, buyer: BuyerId, date: Date) -> Bool {
  opaque

  @on(buyer, date) is some(amount) and amount.part == part
}

pub spec fn Line.quantity_of(self, part: PartId, buyer: BuyerId, date: Date) -> Int {
  if @on(buyer, date) is some(amount) and amount.part == part { amount.quantity } else { 0 }
}

pub fn Line.named_parts(self) -> List<PartId> {
  claim every part: PartId, buyer: BuyerId, date: Date {
    if @holds(part, buyer, date) { result.has(part) }
  }

  var parts = @standard.named_parts()
  for _, variation in @variations {
    invariant every part: PartId, buyer: BuyerId, date: Date {
      if @holds(part, buyer, date) and not _rest.has(buyer) { parts.has(part) }
    }

    parts.append(variation.named_parts())
  }

  parts
}

// Returns whether the buyer's variation, or else the standard design, has a step on this date.
pub fn Line.has_step(self, buyer: BuyerId?, from: Date) -> Bool {
  id = buyer else return @standard.find(from) is not none
  @variations.get(id) is some(variation) and variation.find(from) is not none
}

// Sets the content from a date, for one buyer or else in the standard design.
pub fn Line.put(edit self, buyer: BuyerId?, from: Date, content: Content) {
  // Earlier dates and other buyers are left alone.
  claim every other: BuyerId {
    every date: Date {
      if date < from or (buyer is some(id) and id != other) {
        @on(other, date) == (old self).on(other, date)
      }
    }
  }

  // On the date itself the new part applies, to its buyer or else to all who have no variation.
  claim every other: BuyerId {
    if content is :component(amount)
        and (buyer == other or (buyer is none and not @variations.has(other))) {
      @on(other, from) == amount
    }
  }

  if buyer is some(id) {
    @variations.get_or_insert(id, Timeline.new()).put(from, content)
  } else {
    @standard.put(from, content)
  }
}

// Removes what `put` set, and returns it.
pub fn Line.remove(edit self, buyer: BuyerId?, from: Date) -> Content? {
  // Other buyers are left alone.
  claim every other: BuyerId {
    every date: Date {
      if buyer is some(id) and id != other { @on(other, date) == (old self).on(other, date) }
    }
  }

  id = buyer else return @standard.remove(from)
  edit variation = @variations.get(id) else return none
  removed = variation.remove(from)
  if variation.steps.is_empty() { @variations.swap_remove(id) }
  removed
}
