// A set of dates, kept as spans.

import ./terms { Date, first_date, last_date }

// The end of a span that never ends.
pub const no_end = last_date + 1

// The dates from `from` up to but not including `until`.
pub data Span { from: Date, until: Int } where from < until <= no_end

pub const all_time = Span { from: first_date, until: no_end }

// The spans are in order and don't touch, so two equal sets are `==`.
pub type Dates { pub readonly spans: List<Span> }
  claim are_apart(@spans)

spec fn are_apart(spans: [Span]) -> Bool {
  every j in 0..spans.size {
    every i in 0..j { spans[i].until < spans[j].from }
  }
}

spec fn covers(spans: [Span], date: Date) -> Bool {
  any span in spans { span.from <= date < span.until }
}

pub spec fn Dates.has(self, date: Date) -> Bool {
  opaque

  covers(@spans, date)
}

pub fn Dates.empty() -> Dates {
  claim every date: Date { not result.has(date) }

  Dates { spans: [] }
}

pub fn Dates.of(span: Span) -> Dates {
  claim every date: Date { result.has(date) == (span.from <= date < span.until) }

  Dates { spans: [span] }
}

pub fn Dates.is_empty(self) -> Bool {
  claim result == every date: Date { not @has(date) }

  prove every span in @spans { @has(span.from) }
  @spans.is_empty()
}

pub fn Dates.includes(self, date: Date) -> Bool {
  claim result == @has(date)

  @spans.any(span => span.from <= date < span.until)
}

// Returns the first date that's past all of these, counting from `start`.
pub fn Dates.end(self, start: Date) -> Int {
  claim start <= result <= no_end and (result == start or @has(result - 1))
  claim every date: Date {
    if @has(date) { date < result }
  }

  var end: Int = start
  for span in @spans { end = max(end, span.until) }
  end
}

// Returns the range of the spans that overlap this one or touch it.
fn Dates.meeting(self, other: Span) -> (Size, Size) {
  claim result.0 <= result.1 <= @spans.size
  claim every at, span in @spans {
    (at < result.0) == (span.until < other.from) and (at < result.1) == (span.from <= other.until)
  }

  first = @spans.partition_point(span => span.until < other.from)
  end = @spans.partition_point(span => span.from <= other.until)
  (first, end)
}

// Returns whether that added anything.
pub fn Dates.add(edit self, added: Span) -> ignorable Bool {
  claim every date: Date {
    @has(date) == ((old self).has(date) or added.from <= date < added.until)
  }

  claim result or self == old self

  (first, end) = @meeting(added)
  if first == end {
    @spans.insert(first, added)
    return true
  }

  from = min(added.from, @spans[first].from)
  until = max(added.until, @spans[end - 1].until)
  if @spans[first] == Span { from, until } { return false }
  @spans[first] = Span { from, until }
  @spans.remove_range(first + 1, end)
  true
}

// Returns whether that added anything.
pub fn Dates.add_all(edit self, other: Dates) -> ignorable Bool {
  claim every date: Date { @has(date) == ((old self).has(date) or other.has(date)) }
  claim if result { not other.is_empty() } else { self == old self }

  var has_grown = false
  for span in other.spans {
    if @add(span) { has_grown = true }
  }

  has_grown
}

// This is fastest if `other` is the smaller set.
pub fn Dates.intersection(self, other: Dates) -> Dates {
  claim every date: Date { result.has(date) == (@has(date) and other.has(date)) }

  var both = Dates.empty()
  for theirs in other.spans { both.add_within(self, theirs) }

  both
}

// Adds those of the other dates that are in a period.
fn Dates.add_within(edit self, other: Dates, period: Span) {
  claim every date: Date {
    @has(date) == ((old self).has(date) or (other.has(date) and period.from <= date < period.until))
  }

  (first, end) = other.meeting(period)
  for at in first..end {
    from = max(other.spans[at].from, period.from)
    until = min(other.spans[at].until, period.until)
    if from < until { @add(Span { from, until }) }
  }
}
