// Finds the reader's place in a newer version of a document, from the caller's list of changes.
//
// Throughout, the reader's window was the earlier version's cells from `start` up to `end`. The
// cells before it have been read, and the rest haven't.

import ../braille { Dots }
import ../document { Cell, Document, Span, end_without_end_cell }
import ../windows { end_of_word, may_cut, splits, start_of_word, words_around }
import ./changes { Change, Revision, moved }
import ./progress { Progress, is_ahead, is_unread }
import ./spans { Spans }

// Returns the index in the newer version of the cell that the window should begin with.
pub fn follow_changes(
  earlier: Document,
  newer: Document,
  revision: Revision,
  start: Size,
  end: Size,
) -> Size {
  require start < end <= earlier.cells.size
  require revision.old_size == earlier.text_size and revision.new_size == newer.text_size

  spec text_end = end_without_end_cell(earlier, start, end)
  spec changes = revision.changes

  claim result < newer.cells.size
  claim if is_unchanged(earlier, newer, changes) { result == start }
  claim if has_own_words(earlier, newer, changes, start, text_end) {
    has_same_words(earlier, newer, changes, start, text_end, result)
  }

  claim has_same_words(earlier, newer, changes, start, text_end, result)
    or (is_place_after(earlier, newer, changes, start, result)
      and every cell in 0..result { not is_unread(earlier, changes, start, newer.cells[cell]) })

  find_words(earlier, newer, revision, start, end_without_end_cell(earlier, start, end))
    else find_text(earlier, newer, revision, start)
}

// Returns where the window's first cell is now, if its words haven't changed. That includes any
// parts of a long word that are outside it. Words that look like passed ones may be left unfound.
fn find_words(
  earlier: Document,
  newer: Document,
  revision: Revision,
  start: Size,
  end: Size,
) -> Size? {
  require start < end <= earlier.cells.size and revision.old_size == earlier.text_size
  claim if result is some(place) {
    has_same_words(earlier, newer, revision.changes, start, end, place)
  } else {
    not has_own_words(earlier, newer, revision.changes, start, end)
  }

  claim if is_unchanged(earlier, newer, revision.changes) { result == some(start) }
  claim never panics

  (first, last) = words_around(earlier.joined, start, end)
  (cells, joined) = (earlier.cells[first..last].map(look_of), earlier.joined[first..last])
  prove start_of_word(earlier.joined, first) == first
  if any cell in first..last {
    revision.alters(earlier.cells[cell].source, is_begun(earlier, start, cell))
  } {
    return none
  }

  // Words can be just alike, as the spaces for a tab are. The reader stays on the same copy.
  next = earlier.joined.get(last)
  earlier_copies = copies_in(earlier, cells, joined, next)
  copies_read = earlier_copies.find(first) else panic("they came from there")
  wanted = cells.map(cell => Look { ..cell, end: revision.follow(cell.end) })
  copies = copies_in(newer, wanted, joined, next)
  prove every place in 0..newer.cells.size {
    if has_same_words(earlier, newer, revision.changes, start, end, place) {
      copies.has(place + first - start)
    }
  } by {
    spec at = place + first - start
    prove if has_same_words(earlier, newer, revision.changes, start, end, place) {
      0 <= at <= newer.cells.size - cells.size and is_copy(newer, wanted, joined, next, at)
    } by {
      prove 0 <= at <= newer.cells.size - cells.size
      prove every i in 0..=cells.size {
        splits(newer.joined, at + i) == splits(earlier.joined, first + i)
      }

      prove every i in 0..cells.size { newer.joined[at + i] == joined[i] }
      prove every i in 0..cells.size { look_of(newer.cells[at + i]) == wanted[i] }
    }
  }

  prove if is_unchanged(earlier, newer, revision.changes) { wanted == cells }

  // If copies may have come or gone, the one that's found could be one that the reader had passed.
  if (copies.size != earlier_copies.size or not revision.changes.is_empty())
      and looks_passed(earlier, revision, start, end) {
    return none
  }

  found = if copies_read < copies.size { copies[copies_read] } else { try copies.last() }
  found + start - first
}

fn looks_passed(earlier: Document, revision: Revision, start: Size, end: Size) -> Bool {
  require start < end <= earlier.cells.size and revision.old_size == earlier.text_size
  claim result == is_like_passed(earlier, revision.changes, start, end)

  (cell, passed) = (earlier.cells[start], earlier.cells[..earlier.first_with_text_of(start)])
  moved_end = revision.follow(cell.source.end)
  has_twin = passed.any(other => {
    other.dots == cell.dots
      and other.source.size() == cell.source.size()
      and revision.follow(other.source.end) == moved_end
  })

  if not has_twin or start == earlier.end_cell_index() { return false }
  read = Spans.new(passed.map(other => other.source))
  earlier.cells[start..end].all(own => own.is_label() or read.overlaps(own.source))
}

// What an unchanged cell is recognized by. Its text is known by where it ends, which text that's
// put in before it moves along. The dots and the size have to match too, so a word that's
// translated anew counts as changed. Cells that may have changed are matched by progress.stet's
// `GapKey` instead.
data Look { dots: Dots, end: Size, size: Size }

fn look_of(cell: Cell) -> Look {
  Look { dots: cell.dots, end: cell.source.end, size: cell.source.size() }
}

// Whether the reader has read this cell, or began the window partway through the cells for its
// text.
fn is_begun(earlier: Document, start: Int, cell: Int) -> Bool {
  require 0 <= start < earlier.cells.size and 0 <= cell < earlier.cells.size

  cell < start or (start > 0 and earlier.cells[cell].source == earlier.cells[start - 1].source)
}

// Lists where a document has these cells, joined in this way. `next` is whether the cell after them
// is joined, or none if they end the document.
fn copies_in(document: Document, cells: [Look], joined: [Bool], next: Bool?) -> List<Size> {
  claim every at in result {
    at + cells.size <= document.cells.size and is_copy(document, cells, joined, next, at)
  }

  claim every at in 0..document.cells.size - cells.size + 1 {
    if is_copy(document, cells, joined, next, at) { result.has(at) }
  }

  var copies = List<Size>()
  for at in 0..document.cells.size - cells.size + 1 {
    if is_copy(document, cells, joined, next, at) { copies.push(at) }
  }

  copies
}

fn is_copy(document: Document, cells: [Look], joined: [Bool], next: Bool?, at: Size) -> Bool {
  require at + cells.size <= document.cells.size

  end = at + cells.size
  document.joined[at..end] == joined
    and (every i in 0..cells.size { look_of(document.cells[at + i]) == cells[i] })
    and document.joined.get(end) == next
}

// Returns the cell for what has become of the first cell's text, or an earlier one that's unread.
// It's never one that the reader had passed.
fn find_text(earlier: Document, newer: Document, revision: Revision, start: Size) -> Size {
  require start < earlier.cells.size
  require revision.old_size == earlier.text_size and revision.new_size == newer.text_size
  claim is_place_after(earlier, newer, revision.changes, start, result)
  claim every cell in 0..result {
    not is_unread(earlier, revision.changes, start, newer.cells[cell])
  }

  position = revision.follow(earlier.cells[start].source.start)
  Progress { ahead, first_unpassed } = Progress.new(earlier, newer, revision, start)

  // A repeat's text only says where the original is.
  var place = if earlier.is_repeat(start) {
    first_unpassed
  } else {
    max(newer.locate(position, 0, 0), first_unpassed)
  }

  place = back_to_unread_text(newer, ahead, first_unpassed, place)
  if has_unread_label(earlier, revision, start, position) {
    place = back_to_label(newer, position, first_unpassed, place, earlier.joined[start])
  }

  past_begun_cells(earlier, newer, revision, start, place)
}

// A translator may reorder signs, so the cells before a place can still have unread text. Say that
// a window began with the "%" of "5%", which is written first. If that sign is deleted, the place
// is the space after "5", and this goes back to the "5".
fn back_to_unread_text(newer: Document, ahead: Spans, first_unpassed: Size, place: Size) -> Size {
  require first_unpassed <= place < newer.cells.size

  offset = newer.cells[first_unpassed..place].find_where(cell => ahead.overlaps(cell.source))
  first_unpassed + (offset else return place)
}

// Whether the reader has yet to read a label at this position in the new text. One that they hadn't
// reached may have moved there, or it may have come with new text.
fn has_unread_label(earlier: Document, revision: Revision, start: Size, position: Size) -> Bool {
  require start < earlier.cells.size and revision.old_size == earlier.text_size

  ahead = earlier.cells[start..end_without_end_cell(earlier, start, earlier.cells.size)]
  if ahead.any(cell => is_label_for(cell, revision, position)) { return true }
  revision.put_in_at(position).size() > 0
    and not (start > 0 and is_label_for(earlier.cells[start - 1], revision, position))
}

fn is_label_for(cell: Cell, revision: Revision, position: Size) -> Bool {
  require cell.source.end <= revision.old_size

  cell.is_label() and revision.follow(cell.source.start) == position
}

// Goes back to the first label at a position. If the reader's item in a list is deleted, the place
// is the next item's text, and this goes back to its bullet. A label that's inside a word belongs
// to the text before it, so it counts only if the window began inside a word too.
fn back_to_label(
  newer: Document,
  position: Size,
  first_unpassed: Size,
  place: Size,
  is_in_word: Bool,
) -> Size {
  require first_unpassed <= place < newer.cells.size

  for index in first_unpassed..place {
    if newer.cells[index].source == Span { start: position, end: position }
        and (is_in_word or not newer.joined[index]) {
      return index
    }
  }

  place
}

// The window may have begun partway through the cells for one piece of text, as it does after the
// capital sign of an "H". This steps over that sign again, unless the "H" itself was replaced.
fn past_begun_cells(
  earlier: Document,
  newer: Document,
  revision: Revision,
  start: Size,
  place: Size,
) -> Size {
  require start < earlier.cells.size and revision.old_size == earlier.text_size

  first = earlier.first_with_text_of(start)
  after = place + start - first
  if first == start or after >= newer.cells.size { return place }
  if newer.cells[place..after] != relinked(earlier.cells[first..start], revision) { return place }

  position = revision.follow(earlier.cells[start].source.start)
  is_same_text =
    newer.cells[after].source.has(position) and revision.put_in_at(position).size() == 0
  if is_same_text { after } else { place }
}

// The same cells, with their links moved to the new text.
fn relinked(cells: [Cell], revision: Revision) -> List<Cell> {
  proved require every cell in cells { cell.source.end <= revision.old_size }

  cells.map(cell => Cell { ..cell, source: revision.follow_span(cell.source) })
}

pub spec fn is_unchanged(earlier: Document, newer: Document, changes: [Change]) -> Bool {
  newer == earlier and changes.is_empty()
}

// Whether the newer version has the window's words, and they can't be taken for passed ones.
pub spec fn has_own_words(
  earlier: Document,
  newer: Document,
  changes: [Change],
  start: Int,
  end: Int,
) -> Bool {
  (any place in 0..newer.cells.size { has_same_words(earlier, newer, changes, start, end, place) })
    and not is_like_passed(earlier, changes, start, end)
}

// Whether the window has only labels and repeats of text that was read, and the reader had passed a
// cell that the changes leave just like its first.
spec fn is_like_passed(earlier: Document, changes: [Change], start: Int, end: Int) -> Bool {
  if not (0 <= start < end <= earlier.cells.size and start < earlier.cells.size - 1) {
    return false
  }

  (cell, passed) = (earlier.cells[start], earlier.cells[..earlier.first_with_text_of(start)])
  (any other in passed {
    other.dots == cell.dots
      and other.source.size() == cell.source.size()
      and moved(changes, other.source.end) == moved(changes, cell.source.end)
  })
    and every own in earlier.cells[start..end] {
      own.source.size() == 0 or any position in own.source.start..own.source.end {
        any other in passed { other.source.start <= position < other.source.end }
      }
    }
}

// Whether the window's words are unchanged, with its first cell at `place`. They begin and end at
// the same cells, and each of their cells has the same dots and is linked to the same text.
pub spec fn has_same_words(
  earlier: Document,
  newer: Document,
  changes: [Change],
  start: Int,
  end: Int,
  place: Int,
) -> Bool {
  (first, last) = (start_of_word(earlier.joined, start), end_of_word(earlier.joined, end))
  shift = place - start
  0 <= start < end
    and newer.has_words_of(earlier, first, last, first + shift)
    and every cell in first..last {
      (was, now) = (earlier.cells[cell].source, newer.cells[cell + shift].source)
      now.end == moved(changes, was.end)
        and now.end - now.start == was.end - was.start
        and not changes.any(change => change.alters(was, is_begun(earlier, start, cell)))
    }
}

// Whether a window whose words have changed may go to this cell. That's the one for its first
// cell's text or a later one, a label there or the cell after one, or else a cell for text that it
// hadn't passed. If its first cell is a repeat, that text doesn't say where it belongs.
pub spec fn is_place_after(
  earlier: Document,
  newer: Document,
  changes: [Change],
  start: Int,
  place: Int,
) -> Bool {
  if not (0 <= start < earlier.cells.size and 0 <= place < newer.cells.size) { return false }
  position = moved(changes, earlier.cells[start].source.start)
  earlier.is_repeat(start)
    or (any cell in 0..=place { newer.is_cell_for(cell, position) })
    or (any index in max(place - 1, 0)..=place {
      newer.cells[index].source.start == position == newer.cells[index].source.end
    })
    or has_text_ahead(earlier, changes, start, newer.cells[place])
}

spec fn has_text_ahead(earlier: Document, changes: [Change], start: Int, cell: Cell) -> Bool {
  any position in cell.source.start..cell.source.end { is_ahead(earlier, changes, start, position) }
}

// If the words are unchanged, so is the part of them that's in the window, and a word that it
// cuts is still too long.
pub proof fn window_is_whole(
  earlier: Document,
  newer: Document,
  changes: [Change],
  width: Int,
  start: Int,
  end: Int,
  place: Int,
) {
  require 0 <= start < end <= earlier.cells.size
  claim if has_same_words(earlier, newer, changes, start, end, place) {
    newer.has_words_of(earlier, start, end, place)
      and may_cut(newer.joined, width, place + end - start) == may_cut(earlier.joined, width, end)
  }
}
