// A set of dates, kept as spans.

import ./terms { Date, first_date, last_date }

// The end of a span that never ends.
pub const no_end = last_date + 1

// The dates from `from` up to but not including `until`.
pub data Span { from: Date, until: Int } where from < until <= no_end

pub const all_time = Span { from: first_date, until: no_end }

// The spans are in order and don't touch, so two equal sets are `==`.
pub type Dates { pub readonly spans: List<Span> }

spec fn covers(spans: [Span], date: Date) -> Bool {
  any span in spans { span.from <= date < span.until }
}

pub spec fn Dates.has(self, date: Date) -> Bool {
  opaque

  covers(@spans, date)
}

pub fn Dates.empty() -> Dates {
  claim every date: Date { not result.has(date) }

  Dates { spans: [] }
}

pub fn Dates.of(span: Span) -> Dates {
  claim every date: Date { result.has(date) == (span.from <= date < span.until) }

  Dates { spans: [span] }
}

pub fn Dates.is_empty(self) -> Bool {
  claim result == every date: Date { not @has(date) }

  prove every span in @spans { @has(span.from) }
  @spans.is_empty()
}

// Returns the first date that's past all of these, counting from `start`.
pub fn Dates.end(self, start: Date) -> Int {
  claim start <= result <= no_end and (result == start or @has(result - 1))
  claim every date: Date {
    if @has(date) { date < result }
  }

  var end: Int = start
  for span in @spans { end = max(end, span.until) }
  end
}

pub fn Dates.add(edit self, added: Span) {
  claim every date: Date {
    @has(date) == ((old self).has(date) or added.from <= date < added.until)
  }

  var merged = added, earlier = List<Span>(), later = List<Span>()
  for at, span in @spans {
    invariant every date: Date {
      (covers(earlier, date) or merged.from <= date < merged.until or covers(later, date))
        == (covers(@spans[..at], date) or added.from <= date < added.until)
    }

    if span.until < merged.from {
      earlier.push(span)
    } else if span.from > merged.until {
      later.push(span)
    } else {
      merged = Span { from: min(span.from, merged.from), until: max(span.until, merged.until) }
    }
  }

  earlier.push(merged)
  @spans = earlier + later
}

pub fn Dates.union(self, other: Dates) -> Dates {
  claim every date: Date { result.has(date) == (@has(date) or other.has(date)) }

  var all = copy self
  for span in other.spans { all.add(span) }
  all
}

pub fn Dates.intersection(self, other: Dates) -> Dates {
  claim every date: Date { result.has(date) == (@has(date) and other.has(date)) }

  var spans = List<Span>()
  for i, mine in @spans {
    for j, theirs in other.spans {
      invariant every date: Date {
        covers(spans, date)
          == ((covers(@spans[..i], date) and other.has(date))
            or (mine.from <= date < mine.until and covers(other.spans[..j], date)))
      }

      from = max(mine.from, theirs.from)
      until = min(mine.until, theirs.until)
      if from < until { spans.push(Span { from, until }) }
    }
  }

  Dates { spans }
}
