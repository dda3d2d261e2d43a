// Decides whether an edit was the caret deleting what's just before its window. That window was the
// earlier version's cells from `start` up to `end`.

import ./changes { Change, end_of_put_in, moved }
import ./document { Document }

// Whether a change took out the text just before the window, and the caret isn't past whatever took
// its place.
pub spec fn deletes_text_before(
  earlier: Document,
  changes: [Change],
  start: Int,
  end: Int,
  caret: Int,
) -> Bool {
  any change in changes {
    any position in change.span.start..change.span.end {
      is_just_before(earlier, start, end, position)
        and caret <= end_of_put_in(changes, moved(changes, position))
    }
  }
}

// Whether this is the last of the previous cell's text, or comes just before the first cell's and
// isn't in the window. Those differ where there's hidden markup, or signs are reordered.
spec fn is_just_before(earlier: Document, start: Int, end: Int, position: Int) -> Bool {
  if not (0 <= start < end <= earlier.cells.size) { return false }
  (start > 0
      and earlier.cells[start - 1].source.start <= position
      and earlier.cells[start - 1].source.end == position + 1)
    or (earlier.cells[start].source.start == position + 1
      and every cell in earlier.cells[start..end] {
        not (cell.source.start <= position < cell.source.end)
      })
}
