// Decides whether an edit was the caret deleting what's just before its window. That window was the
// earlier version's cells from `start` up to `end`.

import ../document { Document, Span, have_same_dots }
import ../windows { word_around }
import ./changes { Change, Revision, end_of_put_in, moved }

// Whether the caret is deleting what's just before the window, whose first cell is now at `place`.
pub fn is_deleting(
  earlier: Document,
  newer: Document,
  listed: Revision?,
  start: Size,
  end: Size,
  place: Size,
  caret: Size,
) -> Bool {
  require start < end <= earlier.cells.size and place < newer.cells.size
  require caret <= newer.text_size
  require if listed is some(revision) { revision.old_size == earlier.text_size }
  claim if listed is some(revision)
      and deletes_text_before(earlier, revision.changes, start, end, caret) {
    result
  }

  positions = just_before(earlier, start, end)
  if listed is some(revision) {
    if positions.any(position => is_deleted(revision, position, caret)) { return true }
  } else if guess_deletion(earlier, newer, start, caret) is some(span) {
    if positions.any(position => span.has(position)) { return true }
  }

  // A break may have no text, so the line may have been joined to the one before.
  if caret > newer.cells[place].source.start { return false }
  if earlier.begins_line(start) and not newer.begins_line(place) { return true }

  // Nor has a label, so cells may have gone from just before the window. But if a list shows which
  // text went, the dots can't overrule it.
  if listed is some(revision) and revision.changes.any(change => change.span.size() > 0) {
    return false
  }

  place < start and have_same_dots(newer.cells[..place], earlier.cells[..place])
}

// The positions of the text that's just before the window.
fn just_before(earlier: Document, start: Size, end: Size) -> List<Size> {
  require start < end <= earlier.cells.size
  claim every position in result { position < earlier.text_size }
  claim every position: Size {
    if is_just_before(earlier, start, end, position) { result.has(position) }
  }

  var positions = List<Size>()
  if earlier.cells[..start].last_where(cell => not cell.is_label()) is some(previous) {
    positions.push(previous.source.end - 1)
  }

  if earlier.cells[start..end].map(cell => cell.source.start).min() is some(first) and first > 0 {
    positions.push(first - 1)
  }

  positions
}

fn is_deleted(revision: Revision, position: Size, caret: Size) -> Bool {
  require position < revision.old_size

  revision.changes.any(change => change.span.has(position))
    and caret <= revision.put_in_at(revision.follow(position)).end
}

// With no list, returns the old text that went, if the cells allow for one deletion at the caret.
// The words beside the caret may be translated anew, so this only rules out three other edits.
fn guess_deletion(earlier: Document, newer: Document, start: Size, caret: Size) -> Span? {
  require start < earlier.cells.size and caret <= newer.text_size

  if newer.text_size >= earlier.text_size { return none }

  // Before `first_changed`, the earlier cells are just as they were. From `first_moved` on, they've
  // only moved. `changed` has the new cells from the first change through the space after its word.
  last = min(earlier.end_cell_index(), newer.end_cell_index())
  first_changed = earlier.cells[..last].common_prefix(newer.cells[..last]).size
  first_moved = earlier.cells.size - earlier.dots().common_suffix(newer.dots()).size
  window_word_end = word_around(earlier.joined, start).1
  changed_word_end = word_around(newer.joined, first_changed).1
  changed = newer.cells[first_changed..min(changed_word_end + 1, newer.cells.size)]

  // Each example is an edit of "one twin far off up", whose window was " far off".
  //
  // In "ne twin far off u", one change is before the caret's word, and one is after the window's
  // first.
  are_several = first_moved > window_word_end
    and not changed.any(cell => cell.source.start == caret or cell.source.end > caret)

  // In "one win far off up", text before the caret changed, and the cell before the window has only
  // moved.
  was = earlier.cells[first_changed]
  is_before = was.source.end <= caret and not changed.has(was) and first_moved < start

  // In "one twin far off u", nothing changed until after the window's first word.
  is_after = window_word_end < min(first_changed, first_moved)
  if are_several or is_before or is_after { return none }
  Span { start: caret, end: caret + earlier.text_size - newer.text_size }
}

// Whether a change took out the text just before the window, and the caret isn't past whatever took
// its place.
pub spec fn deletes_text_before(
  earlier: Document,
  changes: [Change],
  start: Int,
  end: Int,
  caret: Int,
) -> Bool {
  any change in changes {
    any position in change.span.start..change.span.end {
      is_just_before(earlier, start, end, position)
        and caret <= end_of_put_in(changes, moved(changes, position))
    }
  }
}

// Whether this is the last of the previous cell's text, or comes just before all of the window's.
// Those differ where there's hidden markup, or cells are out of the text's order.
spec fn is_just_before(earlier: Document, start: Int, end: Int, position: Int) -> Bool {
  if not (0 <= start < end <= earlier.cells.size) { return false }
  window = earlier.cells[start..end]
  (earlier.cells.get(start - 1) is some(previous)
      and previous.source.start < previous.source.end == position + 1)
    or ((any cell in window { cell.source.start == position + 1 })
      and every cell in window { cell.source.start > position })
}
