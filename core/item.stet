// A part together with its lines.

import ./amounts
import ./line { Line, held_is_named, is_valid_entry }
import ./terms { Amount, BuyerId, Content, Date, Entry, Part, PartId, Source }

pub type Item {
  pub readonly source: Source,
  pub readonly is_product: Bool,
  pub readonly lines: Map<Int, Line>,
}
  claim @source is :made or @lines.is_empty()
  claim every _, line in @lines { not line.is_empty() }

pub type Items = Map<PartId, Item>

// Whether every part that an entry names is defined.
pub spec fn is_closed(items: Items) -> Bool {
  every _, item in items {
    every part: PartId {
      if item.names(part) { items.has(part) }
    }
  }
}

pub spec fn Item.part(self, id: PartId) -> Part {
  Part { id, source: @source, is_product: @is_product }
}

pub spec fn Item.entry(self, number: Int, buyer: BuyerId?, from: Int) -> Content? {
  @lines.get(number)?.entry(buyer, from)
}

// Whether the other item has the same source and entries, apart from the entry with this key.
spec fn Item.differs_only_at(self, before: Item, number: Int, buyer: BuyerId?, from: Date) -> Bool {
  @source == before.source
    and @is_product == before.is_product
    and every line: Int, other: BuyerId?, date: Int {
      (line == number and other == buyer and date == from)
        or @entry(line, other, date) == before.entry(line, other, date)
    }
}

pub fn Item.new(part: Part) -> Item {
  claim result.part(part.id) == part and result.lines.is_empty()

  Item { source: part.source, is_product: part.is_product, lines: Map() }
}

pub fn Item.redefine(edit self, part: Part) {
  proved require part.source is :made or @lines.is_empty()
  claim @part(part.id) == part and identical(@lines, old @lines)

  @source = part.source
  @is_product = part.is_product
}

pub fn Item.has_entries(self) -> Bool {
  claim result
    == any number: Int, buyer: BuyerId?, from: Int { @entry(number, buyer, from) is not none }

  not @lines.is_empty()
}

pub fn Item.put(edit self, number: Int, buyer: BuyerId?, from: Date, content: Content) {
  proved require @source is :made and is_valid_entry(buyer, from, content)
  claim @differs_only_at(old self, number, buyer, from) and @entry(number, buyer, from) == content

  @lines.get_or_insert(number, Line.new()).put(buyer, from, content)
}

// Removes what `put` set, and returns it.
pub fn Item.remove(edit self, number: Int, buyer: BuyerId?, from: Date) -> Content? {
  claim result == (old self).entry(number, buyer, from)
  claim @differs_only_at(old self, number, buyer, from) and @entry(number, buyer, from) is none

  edit line = @lines.get(number) else return none
  removed = line.remove(buyer, from)
  if line.is_empty() { @lines.swap_remove(number) }
  removed
}

// Whether a part goes directly into this one, for a buyer on a date.
pub spec fn Item.holds(self, part: PartId, buyer: BuyerId?, date: Date) -> Bool {
  opaque

  any _, line in @lines { line.holds(part, buyer, date) }
}

// Whether this is made, and nothing goes into it for a buyer on a date.
pub spec fn Item.is_empty_assembly(self, buyer: BuyerId?, date: Date) -> Bool {
  @source is :made and every part: PartId { not @holds(part, buyer, date) }
}

// How much of a part goes directly into one unit, over all of the lines.
pub spec fn Item.quantity_of(self, part: PartId, buyer: BuyerId?, date: Date) -> Int {
  opaque

  @lines.entry_list().sum(entry => entry.value.quantity_of(part, buyer, date))
}

// Whether this holds as much of each part, for a buyer on a date, as the other does for its own.
pub spec fn Item.has_same_totals(
  self,
  buyer: BuyerId?,
  date: Date,
  other: Item,
  other_buyer: BuyerId?,
  other_date: Date,
) -> Bool {
  every part: PartId {
    @quantity_of(part, buyer, date) == other.quantity_of(part, other_buyer, other_date)
  }
}

// Returns what goes into one unit. A part that's on several lines is listed for each.
pub fn Item.components(self, buyer: BuyerId?, date: Date) -> List<Amount> {
  claim every part: PartId {
    amounts.total(result, part) == @quantity_of(part, buyer, date)
  }

  claim every amount in result { amount.quantity >= 1 }
  claim every part: PartId {
    @holds(part, buyer, date) == any amount in result { amount.part == part }
  }

  var components = List<Amount>()
  for at in 0..@lines.size {
    invariant every part: PartId {
      (any i in 0..at { @lines.value_at(i).holds(part, buyer, date) })
        == any amount in components { amount.part == part }
    }

    // The lines so far are added up.
    invariant every part: PartId {
      amounts.total(components, part)
        == @lines.entry_list()[..at].sum(entry => entry.value.quantity_of(part, buyer, date))
    }

    if @lines.value_at(at).on(buyer, date) is some(amount) { components.push(amount) }
  }

  components
}

// Returns the buyers who have a variation on some line.
pub fn Item.buyers(self) -> Set<BuyerId> {
  claim every buyer: BuyerId, date: Date {
    result.has(buyer) or @has_same_totals(none, date, self, buyer, date)
  }

  var buyers = Set<BuyerId>()
  for _, line in @lines { buyers.extend(line.variations.keys()) }
  prove every buyer: BuyerId, date: Date {
    if not buyers.has(buyer) { @has_same_totals(none, date, self, buyer, date) }
  } by {
    same_lines_give_same_totals(self, none, date, buyer, date)
  }

  buyers
}

// Whether an entry has this part, whatever its buyer and date.
pub spec fn Item.names(self, part: PartId) -> Bool {
  opaque

  any number: Int, buyer: BuyerId?, from: Int {
    @entry(number, buyer, from) is some(:component(amount)) and amount.part == part
  }
}

pub fn Item.named_parts(self) -> List<PartId> {
  claim every part: PartId { result.has(part) == @names(part) }

  var parts = List<PartId>()
  for _, line in @lines {
    invariant every part: PartId {
      parts.has(part) == any number, done in @lines { not _rest.has(number) and done.names(part) }
    }

    parts.append(line.named_parts())
  }

  proof named_by_a_line(self)
  parts
}

// Returns the entries by line, then by buyer with the standard design first, and then by date.
pub fn Item.entries(self, assembly: PartId) -> List<Entry> {
  claim every entry: Entry {
    result.has(entry)
      == (entry.key.assembly == assembly
        and @entry(entry.key.line, entry.key.buyer, entry.key.from) == entry.content)
  }

  claim terms.are_in_order(result)

  var entries = List<Entry>()
  numbers = @lines.keys().sorted()
  prove numbers.all_distinct(number => number)
  for at, number in numbers {
    invariant terms.are_in_order(entries)
    invariant every entry: Entry {
      entries.has(entry)
        == (entry.key.assembly == assembly
          and numbers[..at].has(entry.key.line)
          and @entry(entry.key.line, entry.key.buyer, entry.key.from) == entry.content)
    }

    entries.append(@lines[number].entries(assembly, number))
  }

  entries
}

proof fn same_lines_give_same_totals(
  item: Item,
  buyer: BuyerId?,
  date: Date,
  other_buyer: BuyerId?,
  other_date: Date,
) {
  require every _, line in item.lines { line.on(buyer, date) == line.on(other_buyer, other_date) }
  claim item.has_same_totals(buyer, date, item, other_buyer, other_date)
}

proof fn named_by_a_line(item: Item) {
  claim every part: PartId {
    item.names(part) == any _, line in item.lines { line.names(part) }
  }
}

pub proof fn holds_only_named(item: Item, part: PartId, buyer: BuyerId?, date: Date) {
  about item.holds(part, buyer, date)
  claim if item.holds(part, buyer, date) { item.names(part) }

  named_by_a_line(item)
  prove every _, line in item.lines {
    if line.holds(part, buyer, date) { line.names(part) }
  } by {
    held_is_named(line, part, buyer, date)
  }
}

pub proof fn holds_what_it_has_some_of(item: Item, buyer: BuyerId?, date: Date) {
  claim every part: PartId {
    item.holds(part, buyer, date) == (item.quantity_of(part, buyer, date) > 0)
  }
}
