type Position = Int where 0 <= it <= 12

fn spans_of(ends: [(Position, Position)]) -> List<Span> { ends.map(((a, b)) => Span.between(a, b)) }

test "text is repeated if two spans have it, unless they're neighbors that are the same" (
  ends: [(Position, Position)],
  position: Position,
) {
  var spans = spans_of(ends)
  is_repeated = Spans.new(spans).repeated().overlaps(Span { start: position, end: position + 1 })
  spans.dedup()
  expect is_repeated == (spans.count(span => span.has(position)) > 1)
}
