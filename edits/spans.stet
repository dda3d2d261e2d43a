// Some parts of a text, which may overlap and come in any order.

import ../document { Span }

// `reach[k]` is the furthest end among the spans up to and including span k.
pub type Spans { sorted: List<Span>, reach: List<Size> } where reach.size == sorted.size
  claim every k in 0..@sorted.size {
    @sorted[k].start < @sorted[k].end
      and (any j in 0..=k { @sorted[j].end == @reach[k] })
      and every j in 0..=k {
        @sorted[j].start <= @sorted[k].start and @sorted[j].end <= @reach[k]
      }
  }

pub fn Spans.new(spans: [Span]) -> Spans {
  claim every position: Int {
    result.has(position) == any span in spans { span.start <= position < span.end }
  }

  var sorted = chained(spans)
  sorted.sort_by_int(span => span.start)
  var reach = List<Size>(), furthest: Size = 0
  for span in sorted {
    furthest = max(furthest, span.end)
    reach.push(furthest)
  }

  Spans { sorted, reach }
}

// Leaves out empty spans, and joins each to the one before if it's the same or carries on from it.
// So the cells of an ordinary text come to a single span.
fn chained(spans: [Span]) -> List<Span> {
  claim every span in result { span.start < span.end }
  claim every position: Int { covers(result, position) == covers(spans, position) }

  var chains = List<Span>()
  for index, span in spans {
    if span.size() == 0 or spans.get(index - 1) == span { continue }
    if chains.last() is some(last) and last.end == span.start {
      chains[chains.size - 1] = Span { ..last, end: span.end }
    } else {
      chains.push(span)
    }
  }

  chains
}

// The text that's in these spans and isn't in the others.
pub fn Spans.without(self, other: Spans) -> Spans {
  claim every position: Int {
    result.has(position) == (@has(position) and not other.has(position))
  }

  // Everything before `at` has been dealt with, and so have the first `next` of the others.
  var parts = List<Span>(), at: Size = 0, next: Size = 0
  for index, span in @sorted {
    // So `parts` is the answer as far as `at`.
    invariant every position: Int {
      covers(parts, position) == (position < at and @has(position) and not other.has(position))
    }

    invariant every k in 0..index { @sorted[k].end <= at }
    invariant every k in 0..min(next, other.sorted.size) { other.sorted[k].end <= at }

    at = max(at, span.start)
    while at < span.end {
      decreases other.sorted.size - next + span.end - at
      invariant every position: Int {
        covers(parts, position) == (position < at and @has(position) and not other.has(position))
      }

      invariant span.start <= at and every k in 0..index { @sorted[k].end <= at }

      cut = other.sorted.get(next) else Span { start: span.end, end: span.end }
      if cut.start <= at {
        at = max(at, cut.end)
        next += 1
      } else {
        parts.push(Span { start: at, end: min(cut.start, span.end) })
        at = min(cut.start, span.end)
      }
    }
  }

  Spans.new(parts)
}

// The text that these have in more than one place. Neighbors with the same text count as one.
pub fn Spans.repeated(self) -> Spans {
  var parts = List<Span>()
  for k in 1..@sorted.size {
    Span { start, end } = @sorted[k]
    if start < @reach[k - 1] { parts.push(Span { start, end: min(end, @reach[k - 1]) }) }
  }

  Spans.new(parts)
}

// Whether any of a span's text is in these.
pub fn Spans.overlaps(self, span: Span) -> Bool {
  claim result == any position in span.start..span.end { @has(position) }

  count = @sorted.partition_point(other => other.start < span.end)
  if span.size() == 0 or count == 0 { return false }
  prove every k in 0..count {
    if span.start < @sorted[k].end {
      span.start <= max(span.start, @sorted[k].start) < span.end
        and @has(max(span.start, @sorted[k].start))
    }
  }

  @reach[count - 1] > span.start
}

pub spec fn Spans.has(self, position: Int) -> Bool {
  any span in @sorted { span.start <= position < span.end }
}

spec fn covers(spans: [Span], position: Int) -> Bool {
  any span in spans { span.start <= position < span.end }
}
