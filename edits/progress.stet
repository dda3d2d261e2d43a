// Works out how far the reader has got in a newer version of a document.
//
// Most cells settle that by their text, which was either read or unread. That leaves a gap between
// the last of the one kind and the first of the other, with labels, which have no text, and repeats
// of text that was read. Those are matched, in order, with the ones in the earlier version's gap.
//
// The examples are written as in the tests. A "|" is a line's end that stands for no text, square
// brackets hold a label, and round ones hold a repeat. So for a reader who's on the empty line of
// "one||[2 ]two|", the gap is "||[2 ]", and they've passed its first cell.

import ../braille { Dots, blank }
import ../document { Cell, Document, Span }
import ./changes as changing { Change, Revision, end_of_put_in, moved }
import ./spans { Spans }

pub data Progress {
  // The text of the window and the cells after it, and any that was put in at its start.
  ahead: Spans,
  // The index in the newer version of the first cell that the reader hadn't passed.
  first_unpassed: Size,
}

// The reader's window began at the earlier version's cell `start`.
pub fn Progress.new(
  earlier: Document,
  newer: Document,
  revision: Revision,
  start: Size,
) -> Progress {
  require start < earlier.cells.size and revision.old_size == earlier.text_size
  claim result.first_unpassed < newer.cells.size
  claim every position: Int {
    result.ahead.has(position) == is_ahead(earlier, revision.changes, start, position)
  }

  claim every cell in 0..result.first_unpassed {
    not is_unread(earlier, revision.changes, start, newer.cells[cell])
  }

  var spans = earlier.cells.map(cell => revision.follow_span(cell.source))
  spans.push(revision.put_in_at(spans[start].start))
  (behind, ahead) = (Spans.new(spans[..start]), Spans.new(spans[start..]))
  (unread, own) = (ahead.without(behind), own_text(earlier, revision, start))
  end = newer.cells.find_where(cell => unread.overlaps(cell.source) or own.overlaps(cell.source))
    else newer.end_cell_index()
  now = Gap {
    document: newer,
    start: end_of_read(newer.cells[..end], revision, behind, ahead),
    end,
  }

  first = earlier.first_with_text_of(start)
  was = earlier_gap(earlier, spans, first, start, now, unread)
  Progress { ahead, first_unpassed: follow_cell(was, now, revision, first) }
}

// The text that's the reader's to read even if some cell for it is behind them. That's the text at
// their place, which they may have begun, and whatever was put in there. So if they've read just
// the capital sign of an "A", that letter still ends the gap.
//
// A repeat's text is elsewhere, so for a window that begins with one, it's just the text that's
// added at the end. Nothing else says that a reader on the last line of "age|(age)" has that to
// come.
fn own_text(earlier: Document, revision: Revision, start: Size) -> Spans {
  require start < earlier.cells.size and revision.old_size == earlier.text_size

  if earlier.is_repeat(start) {
    return Spans.new([revision.put_in_at(revision.follow(revision.old_size))])
  }

  text = revision.follow_span(earlier.cells[start].source)
  Spans.new([text, revision.put_in_at(text.start)])
}

// Returns the index after the last of these cells whose text was read, or replaced what was, and is
// shown nowhere else. Inserted text doesn't count, since it may be in any line that's at its place.
// Text that's put in after "one" may be in any of the three lines of "one||two".
fn end_of_read(cells: [Cell], revision: Revision, behind: Spans, ahead: Spans) -> Size {
  claim result <= cells.size

  repeated = Spans.new(cells.map(cell => cell.source)).repeated()
  inserted = revision.inserted()
  index = cells.find_last_where(cell => {
    source = cell.source
    behind.overlaps(source)
      and not (ahead.overlaps(source) or repeated.overlaps(source) or inserted.overlaps(source))
  })

  (index else -1) + 1
}

// The cell at `end` is the first with unread text, or else the one for the end of the text.
type Gap { document: read Document, start: Size, end: Size }
  where start <= end < document.cells.size

// The earlier version's gap begins after the same text as the newer one's, and ends at unread text.
// `spans` has what has become of each earlier cell's text. The reader's window began at `start`,
// and `first` is the first cell for that text.
fn earlier_gap(
  earlier: Document,
  spans: [Span],
  first: Size,
  start: Size,
  now: Gap,
  unread: Spans,
) -> Gap {
  require first <= start < earlier.cells.size <= spans.size

  last_read = Spans.new(now.document.cells[..now.start].last_items(1).map(cell => cell.source))
  rest = spans[start..earlier.end_cell_index()]
  Gap {
    document: earlier,
    start: (spans[..first].find_where(span => last_read.overlaps(span)) else -1) + 1,
    end: start + (rest.find_where(span => unread.overlaps(span)) else rest.size),
  }
}

// Returns what has become of the place just before a cell of the earlier gap. It finds the line,
// and then steps over the cells that were passed in it.
fn follow_cell(was: Gap, now: Gap, revision: Revision, cell: Size) -> Size {
  require was.start <= cell <= was.end and revision.old_size == was.document.text_size
  claim result <= now.end

  (own_line, line) = (was.document.line_of(cell), follow_line(was, now, revision, cell))
  start = max(now.document.line_starts[line], now.start)
  passed = was.document.cells[max(was.document.line_starts[own_line], was.start)..cell]
  keys = now.document.cells[start..now.end].map(key_of)
  in_line = keys.first_items(now.document.line_end(line) - 1 - start)
  end = start + end_of_match(moved_keys(passed, revision), in_line)
  if not was.has_lost_text(own_line, revision) { return end }

  // They may have gone with the deleted text, so don't skip a cell that could be one that's to
  // come. If the reader is at "one" in "[0 ]one|[0 ]two|", and that item is deleted, they haven't
  // passed the bullet that's left.
  to_come = moved_keys(was.document.cells[cell..was.end], revision)
  min(end, now.end - end_of_match(backward(to_come), backward(keys)))
}

// Returns the line of the newer version that comes after those before a cell of the earlier gap.
fn follow_line(was: Gap, now: Gap, revision: Revision, cell: Size) -> Size {
  require was.start <= cell <= was.end and revision.old_size == was.document.text_size
  claim now.document.line_of(now.start) <= result <= now.document.line_of(now.end)

  line = line_after_passed_ends(was, now, revision, cell)
  own_line = was.document.line_of(cell)
  if not may_have_lost_ends(was, now, revision, own_line) { return line }
  min(line, last_line_with_room(was, now, revision, own_line))
}

// Steps over one line's end in the newer gap for each that the reader had passed. That's the next
// one that's at its place, or later if text was added to its line. So a reader on the second empty
// line of "one|||end|" stays after two ends.
fn line_after_passed_ends(was: Gap, now: Gap, revision: Revision, cell: Size) -> Size {
  require was.start <= cell <= was.end and revision.old_size == was.document.text_size
  claim now.document.line_of(now.start) <= result <= now.document.line_of(now.end)

  passed = moved_keys(Gap { ..was, end: cell }.line_ends(), revision)
  var line = now.document.line_of(now.start), found: Size = 0
  for index, end in now.line_ends() {
    if passed.get(found) is some(key) and key.end <= end.source.end {
      found += 1
      line = now.document.line_of(now.start) + index + 1
    }
  }

  line
}

// If a line that was passed has lost its text, its end may have gone too. When "one||two||end|"
// becomes "one|||end|", stepping over three ends would take a reader past the empty line after
// "two".
//
// But if the gap now ends at inserted text, the lines to come may be beyond it, so they can't be
// counted. That's so when "age|||(age)|" becomes "id||new|(id)|".
fn may_have_lost_ends(was: Gap, now: Gap, revision: Revision, own_line: Size) -> Bool {
  require own_line < was.document.line_starts.size and revision.old_size == was.document.text_size

  (any line in was.document.line_of(was.start)..own_line { was.has_lost_text(line, revision) })
    and not revision.inserted().overlaps(now.document.cells[now.end].source)
}

// The last line that leaves room in the newer gap for the lines to come that kept their text. But
// it's after the last text that was read, so when "one||end|" becomes "on|end|", a reader on the
// empty line doesn't go back to the end of "on".
fn last_line_with_room(was: Gap, now: Gap, revision: Revision, own_line: Size) -> Size {
  require revision.old_size == was.document.text_size
  claim result >= now.document.line_of(now.start)

  var latest = Int(now.document.line_of(now.end))
  for line in own_line..was.document.line_of(was.end) {
    if not was.has_lost_text(line, revision) { latest -= 1 }
  }

  earliest = if now.start == 0 { 0 } else { now.document.line_of(now.start - 1) + 1 }
  max(latest, earliest)
}

// The gap's cells that are the last in their line.
fn Gap.line_ends(self) -> List<Cell> {
  starts = @document.line_starts[@document.line_of(@start) + 1..@document.line_of(@end) + 1]
  starts.map(next => @document.cells[next - 1])
}

// Whether any of a line's cells in the gap has lost its text.
fn Gap.has_lost_text(self, line: Size, revision: Revision) -> Bool {
  require line < @document.line_starts.size and revision.old_size == @document.text_size

  any index in max(@document.line_starts[line], @start)..min(@document.line_end(line), @end) {
    is_gone(@document.cells[index], revision)
  }
}

fn is_gone(cell: Cell, revision: Revision) -> Bool {
  require cell.source.end <= revision.old_size

  not cell.is_label() and revision.follow_span(cell.source).size() == 0
}

// What a cell of a gap is matched by. That's where its text ends, or else a label's place and dots.
// It's looser than listed.stet's `Look`, since a repeat that was passed is still behind the reader
// after its text is edited or translated anew.
data GapKey { end: Size, label: Dots? }

fn key_of(cell: Cell) -> GapKey {
  GapKey { end: cell.source.end, label: if cell.is_label() { cell.dots } else { none } }
}

// The keys that some of the earlier version's cells would have in the newer one.
fn moved_keys(cells: [Cell], revision: Revision) -> List<GapKey> {
  proved require every cell in cells { cell.source.end <= revision.old_size }

  cells
    .filter(cell => not is_gone(cell, revision))
    .map(cell => GapKey { ..key_of(cell), end: revision.follow(cell.source.end) })
}

// Reverses some keys, and ignores their labels' dots, since a deletion may renumber what follows.
fn backward(keys: [GapKey]) -> List<GapKey> {
  keys.reversed().map(key => GapKey { ..key, label: key.label.map(_ => blank) })
}

// Finds each wanted key after the one before, if it's there. Returns the index after the last.
fn end_of_match(wanted: [GapKey], among: [GapKey]) -> Size {
  claim result <= among.size

  // This saves searching to the end for each one that isn't there.
  var last_places = Map<GapKey, Size>(), at: Size = 0
  for index, key in among { last_places[key] = index }
  for key in wanted {
    if last_places.get(key) is some(last) and last >= at and among[at..].find(key) is some(offset) {
      at += offset + 1
    }
  }

  at
}

// Whether a cell of the newer version stands for any text that the reader had yet to read.
pub spec fn is_unread(earlier: Document, changes: [Change], start: Int, cell: Cell) -> Bool {
  any position in cell.source.start..cell.source.end {
    is_ahead(earlier, changes, start, position)
      and not comes_from(earlier, changes, 0, start, position)
  }
}

// Whether the text at a new position is that of the window or the cells after it, or was put in at
// the window's start.
pub spec fn is_ahead(earlier: Document, changes: [Change], start: Int, position: Int) -> Bool {
  cell = earlier.cells.get(start) else return false
  first = moved(changes, cell.source.start)
  comes_from(earlier, changes, start, earlier.cells.size, position)
    or first <= position < end_of_put_in(changes, first)
}

// Whether the text at a new position is what has become of any of these earlier cells' text.
pub spec fn comes_from(
  earlier: Document,
  changes: [Change],
  start: Int,
  end: Int,
  position: Int,
) -> Bool {
  any index in max(start, 0)..min(end, earlier.cells.size) {
    source = earlier.cells[index].source
    moved(changes, source.start) <= position < moved(changes, source.end)
  }
}
