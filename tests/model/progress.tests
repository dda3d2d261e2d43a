// The model of how far the reader has got in a newer version of a document.

import braille { Cell, Change, Dots, Span }
import ./display { Model, index_holding, start_of, starts_of }
import ./drawing { text_size }
import ./text { has_any, relinked, relinked_cells, size_of, sources, text_of }

// A cell's line, and what it's known by in the new text.
data Known { line: Int, ends_line: Bool, end: Int, label: Dots?, is_gone: Bool }

fn Model.known(self, moved: [Cell], start: Int, end: Int) -> List<Known> {
  cells = @cells()
  List.filled_by(end - start, i => start + i).map(index => Known {
    line: index_holding(@lines, index),
    ends_line: starts_of(@lines).has(index + 1),
    end: moved[index].source.end,
    label: if size_of(cells[index]) == 0 { cells[index].dots } else { none },
    is_gone: size_of(cells[index]) > 0 and size_of(moved[index]) == 0,
  })
}

// How many of the newer cells it takes to find all that can be found of the earlier ones, in order.
fn used_up(earlier: [Known], newer: [Known], is_like: fn(Known, Known) -> Bool) -> Int {
  var count = 0
  for cell in earlier.filter(cell => not cell.is_gone) {
    count += (newer[count..].find_where(other => is_like(cell, other)) else -1) + 1
  }

  count
}

// The first of a newer version's cells that the reader hadn't passed.
pub fn first_unpassed(earlier: Model, newer: Model, changes: [Change], put_in: Span) -> Int {
  gaps = Gaps.new(earlier, newer, changes, put_in)
  gaps.cell_in(gaps.line())
}

// Each version's cells between the last that was surely read and the first that's still to read.
data Gaps {
  // The earlier ones are divided at the reader's place, which is in `own_line`.
  passed: List<Known>,
  to_come: List<Known>,
  own_line: Int,
  // The newer ones run up to the cell `end`, which is in `last_line`.
  now: List<Known>,
  end: Int,
  last_line: Int,
  ends_at_insertion: Bool,
  // The line after the one with the last cell that was surely read.
  line_after_read: Int,
}

fn Gaps.new(earlier: Model, newer: Model, changes: [Change], put_in: Span) -> Gaps {
  (now, start, first) =
    (newer.cells(), start_of(earlier.windows, earlier.at), earlier.first_unbegun())
  moved = relinked_cells(earlier.cells(), changes)
  (behind, ahead) = (text_of(sources(moved[..start])), text_of(sources(moved[start..]) + [put_in]))
  unread = ahead.filter(at => not behind.has(at))
  at_end = Span { start: relinked(text_size, changes), end: text_size }
  added =
    text_of(if earlier.begins_with_repeat() { [at_end] } else { [moved[start].source, put_in] })
  end = now.find_where(cell => has_any(cell, unread + added)) else now.size - 1

  // The last cell that was surely read has no text that's ahead, is new or is shown twice.
  inserted = inserted_text(changes)
  unsure = ahead + inserted + text_shown_twice(now[..end])
  last_read =
    now[..end].find_last_where(cell => has_any(cell, behind) and not has_any(cell, unsure))
  read_text = text_of(sources(last_read.map(at => now[at..at + 1]) else []))
  was_start = (moved[..first].find_where(cell => has_any(cell, read_text)) else -1) + 1
  was_end =
    start + (moved[start..].find_where(cell => has_any(cell, unread)) else moved.size - 1 - start)
  Gaps {
    passed: earlier.known(moved, was_start, first),
    to_come: earlier.known(moved, first, was_end),
    own_line: index_holding(earlier.lines, first),
    now: newer.known(now, (last_read else -1) + 1, end),
    end,
    last_line: index_holding(newer.lines, end),
    ends_at_insertion: has_any(now[end], inserted),
    line_after_read: last_read.map(at => index_holding(newer.lines, at) + 1) else 0,
  }
}

// Neighbors with the same text count as one.
fn text_shown_twice(cells: [Cell]) -> List<Int> {
  shown = text_of(
    List
      .filled_by(cells.size, i => i)
      .filter(i => cells.get(i - 1)?.source != cells[i].source)
      .map(i => cells[i].source)
  )
  shown.filter(at => shown.count(other => other == at) > 1)
}

fn inserted_text(changes: [Change]) -> List<Int> {
  insertions = changes.filter(change => change.span.start == change.span.end)
  text_of(insertions.map(change => {
    at = relinked(change.span.start, changes)
    Span {
      start: at,
      end: at + insertions.filter(other => other.span == change.span).sum(other => other.size),
    }
  }))
}

// The earlier lines that have lost some of their text.
fn Gaps.cut_lines(self) -> List<Int> {
  (@passed + @to_come).filter(cell => cell.is_gone).map(cell => cell.line)
}

// The reader's line comes after the ends of those that they passed.
fn Gaps.line(self) -> Int {
  var line = @now.first()?.line else @last_line, new_ends = @now.filter(cell => cell.ends_line)
  for cell in @passed.filter(cell => cell.ends_line and not cell.is_gone) {
    found = new_ends.find_where(other => other.end >= cell.end) else break
    line = new_ends[found].line + 1
    new_ends.remove_range(0, found + 1)
  }

  cut = @cut_lines()
  if @ends_at_insertion or not cut.any(other => other < @own_line) { return line }
  whole = @to_come.count(cell => cell.ends_line and not cut.has(cell.line))
  min(line, max(@last_line - whole, @line_after_read))
}

// In that line, their cell comes after those that they passed in their own.
fn Gaps.cell_in(self, line: Int) -> Int {
  rest = @now.filter(cell => cell.line >= line)
  from_start = @end
    - rest.size
    + used_up(
      @passed.filter(cell => cell.line == @own_line),
      rest.filter(cell => cell.line == line and not cell.ends_line),
      (a, b) => a.end == b.end and a.label == b.label,
    )

  if not @cut_lines().has(@own_line) { return from_start }
  min(
    from_start,
    @end - used_up(
      @to_come.reversed(),
      rest.reversed(),
      (a, b) => a.end == b.end and (a.label is none) == (b.label is none),
    ),
  )
}
