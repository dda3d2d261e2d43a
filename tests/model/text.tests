// The model's view of a text, as a plain list of positions, and of what changes do to them.

import braille { Cell, Change, Span }

pub fn size_of(cell: Cell) -> Int { cell.source.end - cell.source.start }

pub fn text_of(spans: [Span]) -> List<Int> {
  spans.flat_map(span => List.filled_by(span.end - span.start, i => span.start + i))
}

pub fn sources(cells: [Cell]) -> List<Span> { cells.map(cell => cell.source) }

pub fn has_any(cell: Cell, text: [Int]) -> Bool { text_of([cell.source]).any(at => text.has(at)) }

pub fn does_nothing(change: Change) -> Bool {
  change.size == 0 and change.span.start == change.span.end
}

// A plain deletion and a plain insertion that touch are one replacement.
pub fn as_edits(changes: [Change]) -> List<Change> {
  [a, b] = changes else return changes
  are_plain = changes.all(change => (change.span.start == change.span.end) != (change.size == 0))
  if not (are_plain and a.span.end == b.span.start and (a.size == 0) != (b.size == 0)) {
    return changes
  }

  [Change { span: Span { ..a.span, end: b.span.end }, size: a.size + b.size }]
}

// Walks through the old text up to a position, and counts the new text that it passes.
pub fn relinked(position: Int, changes: [Change]) -> Int {
  kept =
    List.filled_by(position, at => at).count(at => not changes.any(change => change.span.has(at)))
  kept + changes
    .filter(change => change.span.start < position and change.span.end <= position)
    .sum(change => change.size)
}

pub fn relinked_cells(cells: [Cell], changes: [Change]) -> List<Cell> {
  cells.map(cell => Cell {
    ..cell,
    source: Span {
      start: relinked(cell.source.start, changes),
      end: relinked(cell.source.end, changes),
    },
  })
}

pub fn is_intact(span: Span, changes: [Change], is_begun: Bool) -> Bool {
  changes.all(change => {
    Span { start, end } = change.span
    if start == end {
      change.size == 0 or not span.has(start) or (is_begun and start == span.start)
    } else {
      end <= span.start or span.end <= start
    }
  })
}
