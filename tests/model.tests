// A slow, plain bill of materials, which tries each buyer and date in turn and shares no code with
// the library. Its world is small, so that random edits often meet.

import ../core/terms {
  Amount, BuyerId, Content, Edit, Entry, EntryKey, Impact, Lot, Mark, Part, PartId, Problem,
  Stranded, StrandedLot, first_date, last_date,
}

pub const part_count = 7
pub const line_count = 3

// No entry is for the last buyer, who therefore gets the standard design.
pub const buyers: List<BuyerId> = [1, 2, 3]

// None is the standard design.
pub const designs: List<BuyerId?> = [none, 1, 2, 3]

// Entries begin only on these, so each stands for all the dates up to the next.
pub const days: List<Int> = [
  first_date,
  1900_01_01,
  2027_02_26,
  2027_02_27,
  2027_02_28,
  2027_03_01,
  2027_03_02,
  9999_12_30,
  last_date,
]

// These numbers aren't dates, or are before 1900.
pub const bad_days: List<Int> = [
  0,
  first_date - 1,
  1_01_02,
  27_03_01,
  1899_12_31,
  2027_02_29,
  last_date + 1,
]

pub data Model { parts: List<Part> = [], entries: List<Entry> = [] }

pub fn Model.part(self, id: PartId) -> Part? { @parts.first_where(part => part.id == id) }

// Returns the model after the edits, or none if they should be refused.
pub fn Model.after(self, edits: [Edit]) -> Model? {
  next = try @edited(edits)
  for part in next.parts {
    if buyers.any(buyer => days.any(day => next.contains(part.id, part.id, buyer, day))) {
      return none
    }
  }

  next
}

// The same, but allows loops.
pub fn Model.edited(self, edits: [Edit]) -> Model? {
  var next = copy self
  for change in edits {
    if not next.faults_of(change).is_empty() { return none }
    next.make(change)
  }

  next
}

// Returns all that's wrong with the first edit that should be refused.
pub fn Model.first_faults(self, edits: [Edit]) -> List<Problem> {
  var next = copy self
  for change in edits {
    faults = next.faults_of(change)
    if not faults.is_empty() { return faults }
    next.make(change)
  }

  []
}

fn Model.faults_of(self, change: Edit) -> List<Problem> {
  var faults = List<Problem>()
  match change {
    :define(part) => if part.source is :bought and @entries.any(it => it.key.assembly == part.id) {
      faults.push(:bought_with_lines(part.id))
    }
    :put(entry) => {
      key = entry.key
      faults = @faults_of_key(key)
      if @part(key.assembly)?.source == :bought { faults.push(:bought_with_lines(key.assembly)) }
      if entry.content is :standard and key.buyer is none { faults.push(:needs_buyer(key)) }
      if entry.content is :component(amount) {
        if @part(amount.part) is none { faults.push(:unknown_part(amount.part)) }
        if amount.quantity <= 0 { faults.push(:bad_quantity(amount)) }
      }
    }
    :erase(key) => {
      faults = @faults_of_key(key)
      if faults.is_empty() and @entry(key) is none { faults.push(:unknown_entry(key)) }
    }
    :reschedule(move) => {
      faults = @faults_of(:erase(move.key))
      moved = EntryKey { ..move.key, from: move.to }
      if bad_days.has(move.to) { faults.push(:bad_date(move.to)) }
      if moved != move.key and @entry(moved) is not none { faults.push(:date_taken(moved)) }
      if faults.is_empty() and @in_the_way(move.key, move.to) is some(key) {
        faults.push(:entry_in_the_way(key))
      }
    }
  }

  faults
}

fn Model.in_the_way(self, moved: EntryKey, to: Int) -> EntryKey? {
  @entries
    .map(entry => entry.key)
    .filter(key => key == EntryKey { ..moved, from: key.from })
    .filter(key => min(moved.from, to) < key.from < max(moved.from, to))
    .min_by(key => (key.from - moved.from).abs())
}

fn Model.faults_of_key(self, key: EntryKey) -> List<Problem> {
  var faults = List<Problem>()
  if bad_days.has(key.from) { faults.push(:bad_date(key.from)) }
  if @part(key.assembly) is none { faults.push(:unknown_part(key.assembly)) }
  faults
}

fn Model.make(edit self, change: Edit) {
  match change {
    :define(part) => {
      @parts.retain(other => other.id != part.id)
      @parts.push(part)
    }
    :put(entry) => {
      @entries.retain(other => other.key != entry.key)
      @entries.push(entry)
    }
    :erase(key) => @entries.retain(other => other.key != key)
    :reschedule(move) => for edit entry in @entries {
      if entry.key == move.key { entry.key.from = move.to }
    }
  }
}

fn Model.entry(self, key: EntryKey) -> Entry? { @entries.first_where(entry => entry.key == key) }

// Returns the assemblies that have an entry for this part.
pub fn Model.naming(self, id: PartId) -> List<PartId> {
  @entries
    .filter(entry => entry.content is :component(amount) and amount.part == id)
    .map(entry => entry.key.assembly)
}

pub fn Model.without(self, id: PartId) -> Model? {
  if not @naming(id).is_empty() or @part(id) is none { return none }
  Model {
    parts: @parts.filter(part => part.id != id),
    entries: @entries.filter(entry => entry.key.assembly != id),
  }
}

fn Model.latest(self, assembly: PartId, line: Int, buyer: BuyerId?, day: Int) -> Content {
  begun = @entries
    .filter(it => it.key == EntryKey { assembly, line, buyer, from: it.key.from })
    .filter(it => it.key.from <= day)
  begun.max_by(it => it.key.from)?.content else :standard
}

pub fn Model.components(self, assembly: PartId, buyer: BuyerId?, day: Int) -> List<Amount> {
  var found = List<Amount>()
  for line in 0..line_count {
    var content = @latest(assembly, line, buyer, day)
    if content is :standard { content = @latest(assembly, line, none, day) }
    if content is :component(amount) { found.push(amount) }
  }

  found
}

pub fn Model.contains(self, assembly: PartId, part: PartId, buyer: BuyerId?, day: Int) -> Bool {
  var inside = Set.of(@components(assembly, buyer, day).map(amount => amount.part)), at = 0
  while at < inside.size {
    inside.extend(@components(inside.key_at(at), buyer, day).map(amount => amount.part))
    at += 1
  }

  inside.has(part)
}

// Follows every branch from a part, and raises each part's level to its depth on that branch.
pub fn Model.descend(self, id: PartId, depth: Int, buyer: BuyerId, day: Int, edit levels: [Int]) {
  levels[Int(id)] = max(levels[Int(id)], depth)
  for amount in @components(id, buyer, day) {
    @descend(amount.part, depth + 1, buyer, day, edit levels)
  }
}

// A storeroom that's visited once for each branch of an order. `empty` has the assemblies that had
// to be made from nothing.
pub data Walk { stock: List<Int>, taken: List<Int>, short: List<Int>, empty: List<PartId> = [] }

pub fn Model.supply(self, wanted: Amount, buyer: BuyerId, day: Int, edit walk: Walk) {
  at = Int(wanted.part)
  taken = min(wanted.quantity, walk.stock[at] - walk.taken[at])
  short = wanted.quantity - taken
  walk.taken[at] += taken
  walk.short[at] += short
  if short == 0 { return }

  components = @components(wanted.part, buyer, day)
  if components.is_empty() and @part(wanted.part)?.source == :made { walk.empty.push(wanted.part) }
  for amount in components {
    @supply(Amount { ..amount, quantity: amount.quantity * short }, buyer, day, edit walk)
  }
}

pub fn Model.products_using(self, id: PartId, among: [BuyerId], period: [Int]) -> List<PartId> {
  @parts
    .filter(part => part.is_product)
    .map(part => part.id)
    .filter(product => among.any(buyer => period.any(day => @contains(product, id, buyer, day))))
    .sorted()
}

fn Model.has_use(self, id: PartId, period: [Int]) -> Bool {
  @part(id)?.is_product == true or not @products_using(id, buyers, period).is_empty()
}

// A part is stranded from the first day on which it would have no use left, if it has one now.
pub fn Model.stranded(self, next: Model, today: Int, stock: [Amount]) -> List<Stranded> {
  var rows = List<Stranded>()
  for amount in stock {
    at = days.find_where(day => day >= today and not next.has_use(amount.part, since(day)))
      else continue
    if amount.quantity > 0 and @has_use(amount.part, days[at..]) {
      rows.push(Stranded { part: amount.part, quantity: amount.quantity, from: days[at] })
    }
  }

  rows
}

fn since(first: Int) -> List<Int> { days.filter(day => day >= first) }

// Whether a lot that was built by this bill suits a design of the `wanted` one.
pub fn Model.suits(self, lot: Lot, wanted: Model, buyer: BuyerId?, day: Int) -> Bool {
  mark = lot.mark else return true
  @matches(lot.part, mark, wanted, buyer, day)
}

fn Model.matches(self, id: PartId, mark: Mark, wanted: Model, buyer: BuyerId?, day: Int) -> Bool {
  if wanted.part(id)?.source == :bought { return true }
  built = @components(id, mark.buyer, mark.date)
  units(built) == units(wanted.components(id, buyer, day))
    and built.all(amount => @matches(amount.part, mark, wanted, buyer, day))
}

// Lists a part once for each unit of it.
fn units(amounts: [Amount]) -> List<PartId> {
  amounts.flat_map(amount => List.filled(amount.quantity, amount.part)).sorted()
}

fn Model.has_use_for(self, lot: Lot, wanted: Model, day: Int) -> Bool {
  designs.any(buyer => {
    @suits(lot, wanted, buyer, day) and wanted.parts.any(top => {
      top.is_product and (top.id == lot.part or wanted.contains(top.id, lot.part, buyer, day))
    })
  })
}

fn Model.has_empty_assembly(self, top: PartId, mark: Mark) -> Bool {
  @parts.any(part => {
    part.source is :made
      and @components(part.id, mark.buyer, mark.date).is_empty()
      and (part.id == top or @contains(top, part.id, mark.buyer, mark.date))
  })
}

pub fn Model.impact(self, next: Model, today: Int, lots: [Lot]) -> Impact {
  var found = Impact { stranded: [], untrue_marks: [] }
  for at, lot in lots {
    if lot.quantity == 0 or @part(lot.part) is none { continue }
    if lot.mark is some(mark)
        and (not @suits(lot, next, mark.buyer, mark.date)
          or next.has_empty_assembly(lot.part, mark)) {
      found.untrue_marks.push(at)
    }

    last_use = since(today).last_where(day => @has_use_for(lot, next, day))
    from = since(today).first_where(day => day > (last_use else 0)) else continue
    if since(from).any(day => @has_use_for(lot, self, day)) {
      found.stranded.push(StrandedLot { lot: at, part: lot.part, quantity: lot.quantity, from })
    }
  }

  found
}
