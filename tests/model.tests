// A slow, plain bill of materials, which tries each buyer and date in turn and shares no code with
// the library. Its world is small, so that random edits often meet.

import ../core/terms { Amount, BuyerId, Content, Edit, Entry, EntryKey, Part, PartId, Stranded }

pub const part_count = 7
pub const line_count = 3

// No entry is for the last buyer, who therefore gets the standard design.
pub const buyers: List<BuyerId> = [1, 2, 3]
pub const days: List<Int> = [2027_02_26, 2027_02_27, 2027_02_28, 2027_03_01, 2027_03_02]

pub data Model { parts: List<Part> = [], entries: List<Entry> = [] }

pub fn Model.part(self, id: PartId) -> Part? { @parts.first_where(part => part.id == id) }

// Returns the model after the edits, or none if they should be refused.
pub fn Model.after(self, edits: [Edit]) -> Model? {
  next = try @edited(edits)
  for part in next.parts {
    if buyers.any(buyer => days.any(day => next.contains(part.id, part.id, buyer, day))) {
      return none
    }
  }

  next
}

// The same, but allows loops.
pub fn Model.edited(self, edits: [Edit]) -> Model? {
  var next = copy self
  for change in edits {
    if not next.make(change) { return none }
  }

  next
}

fn Model.make(edit self, change: Edit) -> Bool {
  match change {
    :define(part) => {
      @parts.retain(other => other.id != part.id)
      @parts.push(part)
    }
    :put(entry) => {
      @entries.retain(other => other.key != entry.key)
      @entries.push(entry)
    }
    :erase(key) => @entries.remove(@position(key) else return false)
    :reschedule(move) => {
      entry = @entries.remove(@position(move.key) else return false)
      key = EntryKey { ..move.key, from: move.to }
      if @position(key) is not none { return false }
      @entries.push(Entry { key, content: entry.content })
    }
  }

  @entries.all(entry => @allows(entry))
}

fn Model.position(self, key: EntryKey) -> Int? { @entries.find_where(entry => entry.key == key) }

fn Model.allows(self, entry: Entry) -> Bool {
  @part(entry.key.assembly)?.source == :made and match entry.content {
    :component(amount) => @part(amount.part) is not none
    :nothing => true
    :standard => entry.key.buyer is not none
  }
}

pub fn Model.without(self, id: PartId) -> Model? {
  is_named = @entries.any(entry => entry.content is :component(amount) and amount.part == id)
  if is_named or @part(id) is none { return none }
  Model {
    parts: @parts.filter(part => part.id != id),
    entries: @entries.filter(entry => entry.key.assembly != id),
  }
}

fn Model.latest(self, assembly: PartId, line: Int, buyer: BuyerId?, day: Int) -> Content {
  begun = @entries
    .filter(it => it.key == EntryKey { assembly, line, buyer, from: it.key.from })
    .filter(it => it.key.from <= day)
  begun.max_by(it => it.key.from)?.content else :standard
}

pub fn Model.components(self, assembly: PartId, buyer: BuyerId, day: Int) -> List<Amount> {
  var found = List<Amount>()
  for line in 0..line_count {
    var content = @latest(assembly, line, buyer, day)
    if content is :standard { content = @latest(assembly, line, none, day) }
    if content is :component(amount) { found.push(amount) }
  }

  found
}

pub fn Model.contains(self, assembly: PartId, part: PartId, buyer: BuyerId, day: Int) -> Bool {
  var inside = Set.of(@components(assembly, buyer, day).map(amount => amount.part)), at = 0
  while at < inside.size {
    inside.extend(@components(inside.key_at(at), buyer, day).map(amount => amount.part))
    at += 1
  }

  inside.has(part)
}

// A storeroom that's visited once for each branch of an order.
pub data Walk { stock: List<Int>, taken: List<Int>, short: List<Int>, is_stuck: Bool = false }

pub fn Model.supply(self, wanted: Amount, buyer: BuyerId, day: Int, edit walk: Walk) {
  at = Int(wanted.part)
  taken = min(wanted.quantity, walk.stock[at] - walk.taken[at])
  short = wanted.quantity - taken
  walk.taken[at] += taken
  walk.short[at] += short
  if short == 0 { return }

  components = @components(wanted.part, buyer, day)
  if components.is_empty() and @part(wanted.part)?.source == :made { walk.is_stuck = true }
  for amount in components {
    @supply(Amount { ..amount, quantity: amount.quantity * short }, buyer, day, edit walk)
  }
}

pub fn Model.products_using(self, id: PartId, among: [BuyerId], period: [Int]) -> List<PartId> {
  @parts
    .filter(part => part.is_product)
    .map(part => part.id)
    .filter(product => among.any(buyer => period.any(day => @contains(product, id, buyer, day))))
    .sorted()
}

fn Model.has_use(self, id: PartId, period: [Int]) -> Bool {
  @part(id)?.is_product == true or not @products_using(id, buyers, period).is_empty()
}

// A part is stranded from the first day on which it would have no use left, if it has one now.
pub fn Model.stranded(self, next: Model, today: Int, stock: [Amount]) -> List<Stranded> {
  var rows = List<Stranded>()
  for amount in stock {
    at = days.find_where(day => day >= today and not next.has_use(amount.part, since(day)))
      else continue
    if amount.quantity > 0 and @has_use(amount.part, days[at..]) {
      rows.push(Stranded { part: amount.part, quantity: amount.quantity, from: days[at] })
    }
  }

  rows
}

fn since(first: Int) -> List<Int> { days.filter(day => day >= first) }
