// What one line of an assembly holds as time goes by.

import ./dates { Dates, Span, no_end }
import ./terms { BuyerId, Content, Date, Entry, EntryKey, PartId, first_date, is_between }

pub data Step { from: Date, content: Content }

// Each step lasts until the next begins. No end date is stored, so a changeover can't leave a gap
// or an overlap between the old part and the new.
pub type Timeline { pub readonly steps: List<Step> = [] }
  claim every j in 0..@steps.size {
    every i in 0..j { @steps[i].from < @steps[j].from }
  }

pub fn Timeline.new() -> Timeline {
  claim result.steps.is_empty()

  Timeline {}
}

// The content of the step that begins on exactly this date.
pub spec fn Timeline.entry(self, from: Int) -> Content? {
  opaque

  claim every step in @steps {
    if step.from == from { result == step.content }
  }

  claim if result is some(content) {
    any step in @steps { step.from == from and step.content == content }
  }

  @steps.first_where(step => step.from == from)?.content
}

// Returns the content on a date. Before its first step, a timeline leaves that to the standard
// design.
pub fn Timeline.on(self, date: Date) -> Content {
  claim every i in 0..@steps.size {
    if @steps[i].from <= date < @end_of(i) { result == @steps[i].content }
  }

  claim if @steps.is_empty() or date < @steps[0].from {
    result is :standard
  } else {
    any i in 0..@steps.size { @steps[i].from <= date < @end_of(i) }
  }

  step = @steps.last_where(step => step.from <= date) else return :standard
  step.content
}

// Returns the first date on which a step no longer applies, which is past all dates for the last.
pub fn Timeline.end_of(self, at: Size) -> Int {
  if at + 1 < @steps.size { @steps[at + 1].from } else { no_end }
}

// Returns the dates on which a variation leaves the content to the standard design.
pub fn Timeline.standard_dates(self) -> Dates {
  claim every date: Date { result.has(date) == (@on(date) is :standard) }

  var found = Dates.empty()
  start = @steps.first()?.from else no_end
  if first_date < start { found.add(Span { from: first_date, until: start }) }
  for at, step in @steps {
    invariant every date: Date {
      found.has(date) == (@on(date) is :standard and (at == @steps.size or date < @steps[at].from))
    }

    if step.content is :standard { found.add(Span { from: step.from, until: @end_of(at) }) }
  }

  found
}

pub spec fn Timeline.names(self, part: PartId) -> Bool {
  any from: Int {
    @entry(from) is some(:component(amount)) and amount.part == part
  }
}

pub fn Timeline.named_parts(self) -> List<PartId> {
  claim every part: PartId { result.has(part) == @names(part) }
  claim every date: Date {
    if @on(date) is :component(amount) { result.has(amount.part) }
  }

  prove every step in @steps {
    if step.content is :component(amount) {
      @entry(step.from) == step.content and @names(amount.part)
    }
  }

  @steps.filter_map(step => if step.content is :component(amount) { amount.part } else { none })
}

// Returns the steps as entries of an assembly's line, for a buyer or else the standard design.
pub fn Timeline.entries(self, assembly: PartId, line: Int, buyer: BuyerId?) -> List<Entry> {
  claim every entry: Entry {
    result.has(entry)
      == (entry.key == EntryKey { assembly, line, buyer, from: entry.key.from }
        and @entry(entry.key.from) == entry.content)
  }

  claim terms.are_in_order(result)

  @steps.map(step => Entry {
    key: EntryKey { assembly, line, buyer, from: step.from },
    content: step.content,
  })
}

// Returns the position of the step that begins on exactly this date.
pub fn Timeline.find(self, from: Date) -> Size? { @steps.find_where(step => step.from == from) }

// Returns the date of the step that's nearest to `from`, of those strictly between the two dates.
pub fn Timeline.first_between(self, from: Int, to: Int) -> Date? {
  claim if result is some(date) { is_between(date, from, to) and @entry(date) is not none }
  claim every date: Int {
    if is_between(date, from, result else to) { @entry(date) is none }
  }

  if from < to {
    next = try @steps.get(@steps.partition_point(step => step.from <= from))
    if next.from < to { return next.from }
  } else {
    previous = try @steps.get(@steps.partition_point(step => step.from < from) - 1)
    if to < previous.from { return previous.from }
  }

  none
}

// Adds a changeover, or replaces the one on that date.
pub fn Timeline.put(edit self, from: Date, content: Content) {
  // The new content applies from its date until the next changeover, and on no other date.
  claim every date: Date {
    @on(date)
      == if from <= date and not (old @steps).any(step => from < step.from <= date) {
        content
      } else {
        (old self).on(date)
      }
  }

  claim every date: Int {
    @entry(date) == if date == from { content } else { (old self).entry(date) }
  }

  at = @steps.find_where(step => step.from >= from) else @steps.size
  if at < @steps.size and @steps[at].from == from {
    @steps[at].content = content
  } else {
    @steps.insert(at, Step { from, content })
  }
}

// Removes the changeover on a date, so that the content before it carries on.
pub fn Timeline.remove(edit self, from: Date) -> Content? {
  claim result == (old self).entry(from)
  claim every date: Int {
    @entry(date) == if date == from { none } else { (old self).entry(date) }
  }

  at = try @find(from)
  @steps.remove(at).content
}
