// What a caller says has changed between two versions of a text.

import ../document { Span }
import ./spans { Spans }

// A span of the old text, and the size of the text that replaced it. Either may be empty.
pub data Change { span: Span, size: Size }

fn Change.is_deletion(self) -> Bool { @span.size() > 0 and @size == 0 }
fn Change.is_insertion(self) -> Bool { @span.size() == 0 and @size > 0 }
fn Change.does_nothing(self) -> Bool { @span.size() == 0 and @size == 0 }

// Whether this takes out any of a span's text, or puts text in inside it. Text that's put in at its
// start counts too, unless the reader has begun the span, since that's then behind them.
pub fn Change.alters(self, span: Span, is_begun: Bool) -> Bool {
  if @span.size() > 0 { return @span.start < span.end and span.start < @span.end }
  @size > 0 and span.has(@span.start) and not (is_begun and @span.start == span.start)
}

// Whether these changes could have turned a text of one size into a text of the other.
pub fn are_possible(changes: [Change], old_size: Size, new_size: Size) -> Bool {
  claim result == (are_in_order(changes, old_size) and old_size + growth(changes) == new_size)

  var end: Size = 0, size = i128(old_size)
  for index, change in changes {
    invariant are_in_order(changes[..index], end)

    if change.span.start < end or change.span.end > old_size { return false }
    end = change.span.end
    size += change.size - (change.span.end - change.span.start)
  }

  size == new_size
}

// Returns the changes that the reader's window is to follow. A replacement that ends at a window's
// start stays behind it, and an insertion there is shown. So for a reader who's waiting at the end
// of the text, a replacement that ends there becomes a deletion and then an insertion.
pub fn changes_to_follow(changes: [Change], old_size: Size, waits_at_end: Bool) -> List<Change> {
  claim growth(result) == growth(changes)
  claim if are_in_order(changes, old_size) { are_in_order(result, old_size) }
  claim if changes.is_empty() or not waits_at_end { result == paired(changes) }

  merged = paired(changes)
  if not waits_at_end { return merged }
  index = merged.find_where(change => change.span.end == old_size) else return merged
  Change { span, size } = merged[index]
  if span.size() == 0 or size == 0 { return merged }
  insertion = Change { span: Span { start: old_size, end: old_size }, size }
  merged[..index] + [Change { span, size: 0 }, insertion] + merged[index + 1..]
}

// Makes one replacement of each plain deletion and plain insertion that touch, pairing them from
// the start of the list, and leaves out the changes that do nothing.
fn paired(changes: [Change]) -> List<Change> {
  claim growth(result) == growth(changes)
  claim every old_size: Int {
    if are_in_order(changes, old_size) { are_in_order(result, old_size) }
  }

  claim every k in 1..result.size { not are_pair(result[k - 1], result[k]) }
  claim if (every change in changes { not change.does_nothing() })
      and every k in 1..changes.size { not are_pair(changes[k - 1], changes[k]) } {
    result == changes
  }

  var merged = List<Change>()
  for change in changes {
    if change.does_nothing() { continue }
    if merged.last() is some(last) and are_pair(last, change) {
      span = Span { start: last.span.start, end: change.span.end }
      merged[merged.size - 1] = Change { span, size: max(last.size, change.size) }
    } else {
      merged.push(change)
    }
  }

  merged
}

fn are_pair(a: Change, b: Change) -> Bool {
  a.span.end == b.span.start
    and ((a.is_deletion() and b.is_insertion()) or (a.is_insertion() and b.is_deletion()))
}

// A list of changes, in which a position can be looked up without reading all of them.
pub type Revision {
  pub readonly changes: List<Change>,
  // Where each replacement begins in the new text.
  starts: List<Size>,
  pub readonly old_size: Size,
  pub readonly new_size: Size,
} where starts.size == changes.size
  claim are_in_order(@changes, @old_size) and @old_size + growth(@changes) == @new_size
  claim every k in 0..@changes.size { @starts[k] == @changes[k].span.start + growth(@changes[..k]) }

pub fn Revision.new(changes: [Change], old_size: Size, new_size: Size) -> Revision {
  proved require are_possible(changes, old_size, new_size)
  claim result.changes == changes and result.old_size == old_size and result.new_size == new_size

  var starts = List<Size>(), shift = 0
  for index, change in changes {
    invariant shift == growth(changes[..index]) and starts.size == index
    invariant every k in 0..index { starts[k] == changes[k].span.start + growth(changes[..k]) }

    proof replacement_fits(changes, old_size, index)
    starts.push(change.span.start + shift)
    shift += change.size - (change.span.end - change.span.start)
  }

  Revision { changes, starts, old_size, new_size }
}

// Returns where a position in the old text is in the new one.
pub fn Revision.follow(self, position: Size) -> Size {
  require position <= @old_size
  claim result == moved(@changes, position) and result <= @new_size

  count = @changes.partition_point(change => change.span.start < position)
  proof later_changes_move_nothing(@changes, count, position)
  proof keeps_order(@changes, @old_size, position, position)
  if count == 0 { return position }
  (change, start) = (@changes[count - 1], @starts[count - 1])
  if position < change.span.end { start } else { start + change.size + position - change.span.end }
}

// Returns what has become of a span. That includes any text that was put in at its start.
pub fn Revision.follow_span(self, span: Span) -> Span {
  require span.end <= @old_size
  claim result.start == moved(@changes, span.start) and result.end == moved(@changes, span.end)

  proof keeps_order(@changes, @old_size, span.start, span.end)
  Span { start: @follow(span.start), end: @follow(span.end) }
}

pub fn Revision.alters(self, span: Span, is_begun: Bool) -> Bool {
  claim result == @changes.any(change => change.alters(span, is_begun))

  first = @changes.partition_point(change => change.span.end < span.start)
  for change in @changes[first..] {
    if change.span.start >= span.end { break }
    if change.alters(span, is_begun) { return true }
  }

  false
}

// The new text that replaced nothing.
pub fn Revision.inserted(self) -> Spans {
  var spans = List<Span>()
  for index, change in @changes {
    if change.is_insertion() {
      spans.push(Span { start: @starts[index], end: @starts[index] + change.size })
    }
  }

  Spans.new(spans)
}

// Returns the text that the changes put at a position in the new version, which may be empty.
pub fn Revision.put_in_at(self, position: Size) -> Span {
  claim result.start == position and result.end == end_of_put_in(@changes, position)

  var end = position
  for index, start in @starts {
    invariant end == end_of_put_in(@changes[..index], position)

    proof replacement_fits(@changes, @old_size, index)
    if start == end { end += @changes[index].size }
  }

  Span { start: position, end }
}

// Whether the changes lie within the old text, and each ends by the time that the next begins.
pub spec fn are_in_order(changes: [Change], old_size: Int) -> Bool {
  every k in 0..changes.size {
    changes[k].span.end <= old_size
      and every j in 0..k { changes[j].span.end <= changes[k].span.start }
  }
}

// How much longer the changes make the text.
pub spec fn growth(changes: [Change]) -> Int {
  changes.sum(change => change.size - (change.span.end - change.span.start))
}

// Where a position in the old text is in the new one. It stays before text that's put in right
// there, and if it was inside a replaced span, it goes to where the replacement begins.
pub spec fn moved(changes: [Change], position: Int) -> Int {
  last = changes.last() else return position
  before = changes[..changes.size - 1]
  if position <= last.span.start {
    moved(before, position)
  } else if position < last.span.end {
    last.span.start + growth(before)
  } else {
    position + growth(changes)
  }
}

// Where the text ends that one change, or several in a row, put at a position in the new text.
pub spec fn end_of_put_in(changes: [Change], position: Int) -> Int {
  last = changes.last() else return position
  before = changes[..changes.size - 1]
  end = end_of_put_in(before, position)
  if end == last.span.start + growth(before) { end + last.size } else { end }
}

proof fn later_changes_move_nothing(changes: [Change], count: Int, position: Int) {
  require 0 <= count <= changes.size
  require every k in count..changes.size { position <= changes[k].span.start }
  claim moved(changes, position) == moved(changes[..count], position)

  if count < changes.size {
    later_changes_move_nothing(changes[..changes.size - 1], count, position)
  }
}

// Positions stay in order, and within the new text.
proof fn keeps_order(changes: [Change], old_size: Int, a: Int, b: Int) {
  require are_in_order(changes, old_size) and 0 <= a <= b <= old_size
  claim 0 <= moved(changes, a) <= moved(changes, b) <= old_size + growth(changes)

  if changes.last() is some(last) {
    start = last.span.start
    keeps_order(changes[..changes.size - 1], start, min(a, start), min(b, start))
  }
}

// A replacement lies within the new text.
proof fn replacement_fits(changes: [Change], old_size: Int, index: Int) {
  spec start = changes[index].span.start + growth(changes[..index])

  require are_in_order(changes, old_size) and 0 <= index < changes.size

  claim 0 <= start and start + changes[index].size <= old_size + growth(changes)

  (before, last) = (changes[..changes.size - 1], changes[changes.size - 1])
  if index < before.size {
    replacement_fits(before, last.span.start, index)
  } else {
    keeps_order(before, last.span.start, 0, 0)
  }
}
