// Some parts of a text, which may overlap and come in any order.

import ./document { Span }

// `reach[k]` is the furthest end among the spans up to and including span k.
pub type Spans { sorted: List<Span>, reach: List<Size> } where reach.size == sorted.size
  claim every k in 0..@sorted.size {
    @sorted[k].start < @sorted[k].end
      and (any j in 0..=k { @sorted[j].end == @reach[k] })
      and every j in 0..=k {
        @sorted[j].start <= @sorted[k].start and @sorted[j].end <= @reach[k]
      }
  }

pub fn Spans.new(spans: [Span]) -> Spans {
  claim every position: Int {
    result.has(position) == any span in spans { span.start <= position < span.end }
  }

  var sorted = spans.filter(span => span.size() > 0)
  sorted.sort_by_int(span => span.start)
  var reach = List<Size>(), furthest: Size = 0
  for span in sorted {
    furthest = max(furthest, span.end)
    reach.push(furthest)
  }

  Spans { sorted, reach }
}

// Whether any of a span's text is in these.
pub fn Spans.overlaps(self, span: Span) -> Bool {
  claim result == any position in span.start..span.end { @has(position) }

  count = @sorted.partition_point(other => other.start < span.end)
  if span.size() == 0 or count == 0 { return false }
  prove every k in 0..count {
    if span.start < @sorted[k].end {
      span.start <= max(span.start, @sorted[k].start) < span.end
        and @has(max(span.start, @sorted[k].start))
    }
  }

  @reach[count - 1] > span.start
}

pub spec fn Spans.has(self, position: Int) -> Bool {
  any span in @sorted { span.start <= position < span.end }
}
