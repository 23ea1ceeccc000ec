// One line of an assembly, such as its handles, with the variations that buyers have asked for.

part proofs/line

import ./dates { no_end }
import ./terms { Amount, BuyerId, Content, Date, Entry, PartId, first_date, is_between, is_date }
import ./timeline { Timeline }

pub type Line { pub readonly standard: Timeline, pub readonly variations: Map<BuyerId, Timeline> }
  claim every _, variation in @variations { not variation.steps.is_empty() }
  claim every buyer: BuyerId?, from: Int {
    if @entry(buyer, from) is some(content) { is_valid_entry(buyer, from, content) }
  }

pub spec fn is_valid_entry(buyer: BuyerId?, from: Int, content: Content) -> Bool {
  is_date(from) and match content {
    :component(amount) => amount.quantity >= 1
    :nothing => true
    :standard => buyer is not none
  }
}

// The entry that begins on exactly this date, for a buyer or else in the standard design.
pub spec fn Line.entry(self, buyer: BuyerId?, from: Int) -> Content? {
  if buyer is some(id) { @variations.get(id)?.entry(from) } else { @standard.entry(from) }
}

// The latest such entry by a date. With none, the content is left to the standard design.
pub spec fn Line.latest(self, buyer: BuyerId?, date: Int) -> Content {
  decreases date

  if date < first_date { :standard } else { @entry(buyer, date) else @latest(buyer, date - 1) }
}

// Whether no entry begins after `from`, up to and including `date`.
pub spec fn Line.has_no_entry(self, buyer: BuyerId?, from: Int, date: Int) -> Bool {
  every later in from + 1..=date { @entry(buyer, later) is none }
}

pub spec fn Line.start_of_latest(self, buyer: BuyerId?, date: Int) -> Int {
  claim if @latest(buyer, date) is not :standard {
    first_date <= result <= date
      and @entry(buyer, result) == @latest(buyer, date)
      and @has_no_entry(buyer, result, date)
  }

  decreases date

  if date < first_date or @entry(buyer, date) is not none {
    date
  } else {
    @start_of_latest(buyer, date - 1)
  }
}

pub spec fn amount_of(content: Content) -> Amount? {
  if content is :component(amount) { amount } else { none }
}

pub fn Line.new() -> Line {
  claim every buyer: BuyerId?, from: Int { result.entry(buyer, from) is none }

  Line { standard: Timeline.new(), variations: Map() }
}

pub fn Line.variation_of(self, buyer: BuyerId?) -> read Timeline? { @variations.get(try buyer) }

pub fn Line.is_empty(self) -> Bool {
  claim result == every buyer: BuyerId?, from: Int { @entry(buyer, from) is none }

  prove every step in @standard.steps { @entry(none, step.from) is not none }
  prove every id, variation in @variations { @entry(id, variation.steps[0].from) is not none }
  @standard.steps.is_empty() and @variations.is_empty()
}

// Returns what goes into the assembly on a date, if anything does, for a buyer or else in the
// standard design.
pub fn Line.on(self, buyer: BuyerId?, date: Date) -> Amount? {
  // The buyer's own latest entry decides. If that says `standard`, or none has begun yet, the
  // standard design's latest entry does.
  claim if @latest(buyer, date) is :standard {
    result == amount_of(@latest(none, date))
  } else {
    result == amount_of(@latest(buyer, date))
  }

  claim if result is some(amount) { amount.quantity >= 1 }

  proof timelines_give_latest(self, buyer, date)
  proof latest_is_an_entry(self, buyer, date)
  proof latest_is_an_entry(self, none, date)
  own = @variation_of(buyer)?.on(date) else :standard
  content = if own is :standard { @standard.on(date) } else { own }
  if content is :component(amount) { amount } else { none }
}

pub spec fn Line.holds(self, part: PartId, buyer: BuyerId?, date: Date) -> Bool {
  opaque

  @on(buyer, date) is some(amount) and amount.part == part
}

pub spec fn Line.quantity_of(self, part: PartId, buyer: BuyerId?, date: Date) -> Int {
  if @on(buyer, date) is some(amount) and amount.part == part { amount.quantity } else { 0 }
}

pub spec fn Line.names(self, part: PartId) -> Bool {
  opaque

  any buyer: BuyerId?, from: Int {
    @entry(buyer, from) is some(:component(amount)) and amount.part == part
  }
}

pub fn Line.named_parts(self) -> List<PartId> {
  claim every part: PartId { result.has(part) == @names(part) }

  var parts = @standard.named_parts()
  for _, variation in @variations {
    invariant every part: PartId {
      parts.has(part)
        == (@standard.names(part)
          or any buyer, done in @variations { not _rest.has(buyer) and done.names(part) })
    }

    parts.append(variation.named_parts())
  }

  proof named_by_a_timeline(self)
  parts
}

// Returns the entries by buyer with the standard design first, and then by date.
pub fn Line.entries(self, assembly: PartId, number: Int) -> List<Entry> {
  claim every entry: Entry {
    result.has(entry)
      == (entry.key.assembly == assembly
        and entry.key.line == number
        and @entry(entry.key.buyer, entry.key.from) == entry.content)
  }

  claim terms.are_in_order(result)

  var entries = @standard.entries(assembly, number, none)
  buyers = @variations.keys().sorted()
  prove buyers.all_distinct(id => id)
  for at, buyer in buyers {
    invariant terms.are_in_order(entries)
    invariant every entry: Entry {
      entries.has(entry)
        == (entry.key.assembly == assembly
          and entry.key.line == number
          and @entry(entry.key.buyer, entry.key.from) == entry.content
          and (if entry.key.buyer is some(id) { buyers[..at].has(id) }))
    }

    entries.append(@variations[buyer].entries(assembly, number, buyer))
  }

  entries
}

// Returns whether the buyer's variation, or else the standard design, has a step on this date.
pub fn Line.has_step(self, buyer: BuyerId?, from: Date) -> Bool {
  claim result == (@entry(buyer, from) is not none)

  id = buyer else return @standard.find(from) is not none
  @variations.get(id) is some(variation) and variation.find(from) is not none
}

// Returns the date of the first step that a move would pass, in the buyer's variation or else in
// the standard design.
pub fn Line.first_between(self, buyer: BuyerId?, from: Int, to: Int) -> Date? {
  claim if result is some(date) {
    is_between(date, from, to) and @entry(buyer, date) is not none
  }

  claim every date: Int {
    if is_between(date, from, result else to) { @entry(buyer, date) is none }
  }

  design = if buyer is some(id) { try @variations.get(id) } else { @standard }
  design.first_between(from, to)
}

// Returns what a buyer's own entries say on a date, and when the next begins, or else `no_end`.
pub fn Line.own_content(self, buyer: BuyerId, from: Date) -> (Content, Int) {
  claim from < result.1 <= no_end
  claim every date: Date {
    if from <= date < result.1 {
      @on(buyer, date) == if result.0 is :standard { @on(none, date) } else { amount_of(result.0) }
    }
  } by {
    latest_carries_on(self, buyer, from, date)
    timelines_give_latest(self, buyer, from)
  }

  own = @variations.get(buyer) else return (:standard, no_end)
  (own.on(from), own.first_between(from, no_end) else no_end)
}

// Returns whether another step has taken over by a date from the one that begins on `from`.
pub fn Line.is_over_by(self, buyer: BuyerId?, from: Int, date: Date) -> Bool {
  claim result == not @has_no_entry(buyer, from, date)

  design = if buyer is some(id) { @variations.get(id) else return false } else { @standard }
  prove every step in design.steps { @entry(buyer, step.from) is not none }
  design.steps.any(step => from < step.from <= date)
}

spec fn Line.differs_only_at(self, before: Line, buyer: BuyerId?, from: Date) -> Bool {
  every other: BuyerId?, date: Int {
    (other == buyer and date == from) or @entry(other, date) == before.entry(other, date)
  }
}

// Sets the content from a date, for one buyer or else in the standard design.
pub fn Line.put(edit self, buyer: BuyerId?, from: Date, content: Content) {
  proved require is_valid_entry(buyer, from, content)
  claim @differs_only_at(old self, buyer, from) and @entry(buyer, from) == content

  // Earlier dates and other buyers are left alone.
  claim every other: BuyerId {
    every date: Date {
      if date < from or (buyer is some(id) and id != other) {
        @on(other, date) == (old self).on(other, date)
      }
    }
  }

  // On the date itself the new part applies, to its buyer or else to all who have no variation.
  claim every other: BuyerId {
    if content is :component(amount)
        and (buyer == other or (buyer is none and not @variations.has(other))) {
      @on(other, from) == amount
    }
  }

  if buyer is some(id) {
    @variations.get_or_insert(id, Timeline.new()).put(from, content)
  } else {
    @standard.put(from, content)
  }
}

// Removes what `put` set, and returns it.
pub fn Line.remove(edit self, buyer: BuyerId?, from: Date) -> Content? {
  claim result == (old self).entry(buyer, from)
  claim @differs_only_at(old self, buyer, from) and @entry(buyer, from) is none

  // Other buyers are left alone.
  claim every other: BuyerId {
    every date: Date {
      if buyer is some(id) and id != other { @on(other, date) == (old self).on(other, date) }
    }
  }

  id = buyer else return @standard.remove(from)
  edit variation = @variations.get(id) else return none
  removed = variation.remove(from)
  if variation.steps.is_empty() { @variations.swap_remove(id) }
  removed
}
