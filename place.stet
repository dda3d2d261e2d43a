// Finds the reader's place in a newer version of a document, from the caller's list of changes.
//
// Throughout, the reader's window was the earlier version's cells from `start` up to `end`. The
// cells before it have been read, and the rest haven't. A label is a cell that stands for no text,
// such as a bullet.

import ./changes { Change, end_of_put_in, moved }
import ./document { Cell, Document }
import ./windows { end_of_word, start_of_word }

// Where a window ends, leaving out the cell for the end of the text unless that's all it has. More
// text may come there, which doesn't change the words before it.
pub fn end_without_end_cell(document: Document, start: Int, end: Int) -> Int {
  require 0 <= start < end <= document.cells.size

  if end == document.cells.size and end > start + 1 { end - 1 } else { end }
}

// Whether the reader has read this cell, or began the window partway through the cells for its
// text.
fn is_begun(earlier: Document, start: Int, cell: Int) -> Bool {
  require 0 <= start < earlier.cells.size and 0 <= cell < earlier.cells.size

  cell < start or (start > 0 and earlier.cells[cell].source == earlier.cells[start - 1].source)
}

// Whether the window's words are unchanged, with its first cell at `place`. They begin and end at
// the same cells, and each of their cells has the same dots and is linked to the same text.
pub spec fn has_same_words(
  earlier: Document,
  newer: Document,
  changes: [Change],
  start: Int,
  end: Int,
  place: Int,
) -> Bool {
  (first, last) = (start_of_word(earlier.joined, start), end_of_word(earlier.joined, end))
  shift = place - start
  0 <= start < end
    and newer.has_words_of(earlier, first, last, first + shift)
    and every cell in first..last {
      (was, now) = (earlier.cells[cell].source, newer.cells[cell + shift].source)
      now.end == moved(changes, was.end)
        and now.end - now.start == was.end - was.start
        and not changes.any(change => change.alters(was, is_begun(earlier, start, cell)))
    }
}

// Whether a cell of the newer version stands for any text that the reader had yet to read.
pub spec fn is_unread(earlier: Document, changes: [Change], start: Int, cell: Cell) -> Bool {
  any position in cell.source.start..cell.source.end {
    is_ahead(earlier, changes, start, position)
      and not comes_from(earlier, changes, 0, start, position)
  }
}

spec fn has_text_ahead(earlier: Document, changes: [Change], start: Int, cell: Cell) -> Bool {
  any position in cell.source.start..cell.source.end { is_ahead(earlier, changes, start, position) }
}

// Whether the text at a new position is that of the window or the cells after it, or was put in at
// the window's start.
pub spec fn is_ahead(earlier: Document, changes: [Change], start: Int, position: Int) -> Bool {
  cell = earlier.cells.get(start) else return false
  first = moved(changes, cell.source.start)
  comes_from(earlier, changes, start, earlier.cells.size, position)
    or first <= position < end_of_put_in(changes, first)
}

// Whether the text at a new position is what has become of any of these earlier cells' text.
pub spec fn comes_from(
  earlier: Document,
  changes: [Change],
  start: Int,
  end: Int,
  position: Int,
) -> Bool {
  any index in max(start, 0)..min(end, earlier.cells.size) {
    source = earlier.cells[index].source
    moved(changes, source.start) <= position < moved(changes, source.end)
  }
}

// Whether a window whose words have changed may go to this cell. That's the one for its first
// cell's text, a label there or the cell after one, or else a cell for text that it hadn't passed.
pub spec fn is_place_after(
  earlier: Document,
  newer: Document,
  changes: [Change],
  start: Int,
  place: Int,
) -> Bool {
  if not (0 <= start < earlier.cells.size and 0 <= place < newer.cells.size) { return false }
  position = moved(changes, earlier.cells[start].source.start)
  newer.is_cell_for(place, position)
    or (any index in max(place - 1, 0)..=place {
      newer.cells[index].source.start == position == newer.cells[index].source.end
    })
    or has_text_ahead(earlier, changes, start, newer.cells[place])
}
