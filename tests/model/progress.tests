// The model of how far the reader has got in a newer version of a document.

import braille { Cell, Change, Dots, Span }
import ./display { Model, index_holding, start_of, starts_of }
import ./drawing { text_size }
import ./text { has_any, relinked, relinked_cells, size_of, sources, text_of }

// A cell's line, and what it's known by in the new text.
data Known { line: Int, ends_line: Bool, end: Int, label: Dots?, is_gone: Bool }

fn Model.known(self, moved: [Cell], start: Int, end: Int) -> List<Known> {
  cells = @cells()
  List.filled_by(end - start, i => start + i).map(index => Known {
    line: index_holding(@lines, index),
    ends_line: starts_of(@lines).has(index + 1),
    end: moved[index].source.end,
    label: if size_of(cells[index]) == 0 { cells[index].dots } else { none },
    is_gone: size_of(cells[index]) > 0 and size_of(moved[index]) == 0,
  })
}

// How many of the newer cells it takes to find all that can be found of the earlier ones, in order.
fn used_up(earlier: [Known], newer: [Known], is_like: fn(Known, Known) -> Bool) -> Int {
  var count = 0
  for cell in earlier.filter(cell => not cell.is_gone) {
    count += (newer[count..].find_where(other => is_like(cell, other)) else -1) + 1
  }

  count
}

// The first of a newer version's cells that the reader hadn't passed.
pub fn passed_in(earlier: Model, newer: Model, changes: [Change], put_in: Span) -> Int {
  (now, start, first) =
    (newer.cells(), start_of(earlier.windows, earlier.at), earlier.first_unbegun())
  moved = relinked_cells(earlier.cells(), changes)
  (behind, ahead) = (text_of(sources(moved[..start])), text_of(sources(moved[start..]) + [put_in]))
  unread = ahead.filter(at => not behind.has(at))
  at_end = Span { start: relinked(text_size, changes), end: text_size }
  added =
    text_of(if earlier.begins_with_repeat() { [at_end] } else { [moved[start].source, put_in] })
  end = now.find_where(cell => has_any(cell, unread + added)) else now.size - 1

  // The last cell that was surely read has no text that's ahead, is new or is shown twice.
  shown = text_of(
    List
      .filled_by(end, i => i)
      .filter(i => now.get(i - 1)?.source != now[i].source)
      .map(i => now[i].source)
  )
  insertions = changes.filter(change => change.span.start == change.span.end)
  inserted = text_of(insertions.map(change => {
    at = relinked(change.span.start, changes)
    Span {
      start: at,
      end: at + insertions.filter(other => other.span == change.span).sum(other => other.size),
    }
  }))

  unsure = ahead + inserted + shown.filter(at => shown.count(other => other == at) > 1)
  last_read =
    now[..end].find_last_where(cell => has_any(cell, behind) and not has_any(cell, unsure))
  read_text = text_of(sources(last_read.map(at => now[at..at + 1]) else []))
  was_start = (moved[..first].find_where(cell => has_any(cell, read_text)) else -1) + 1
  was_end =
    start + (moved[start..].find_where(cell => has_any(cell, unread)) else moved.size - 1 - start)
  (passed, to_come) = (earlier.known(moved, was_start, first), earlier.known(moved, first, was_end))
  gap = newer.known(now, (last_read else -1) + 1, end)

  // First come the ends of the lines that were passed.
  (own, last_line) = (index_holding(earlier.lines, first), index_holding(newer.lines, end))
  cut = (passed + to_come).filter(cell => cell.is_gone).map(cell => cell.line)
  ends = passed.filter(cell => cell.ends_line and not cell.is_gone)
  var line = gap.first()?.line else last_line, new_ends = gap.filter(cell => cell.ends_line)
  for cell in ends {
    found = new_ends.find_where(other => other.end >= cell.end) else break
    line = new_ends[found].line + 1
    new_ends.remove_range(0, found + 1)
  }

  if cut.any(other => other < own) and not has_any(now[end], inserted) {
    whole = to_come.count(cell => cell.ends_line and not cut.has(cell.line))
    line = min(
      line,
      max(last_line - whole, last_read.map(at => index_holding(newer.lines, at) + 1) else 0),
    )
  }

  // Then come the cells that were passed in the reader's own line.
  rest = gap.filter(cell => cell.line >= line)
  from_start = end
    - rest.size
    + used_up(
      passed.filter(cell => cell.line == own),
      rest.filter(cell => cell.line == line and not cell.ends_line),
      (a, b) => a.end == b.end and a.label == b.label,
    )

  if not cut.has(own) { return from_start }
  min(
    from_start,
    end - used_up(
      to_come.reversed(),
      rest.reversed(),
      (a, b) => a.end == b.end and (a.label is none) == (b.label is none),
    ),
  )
}
