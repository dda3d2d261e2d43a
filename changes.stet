// What a caller says has changed between two versions of a text.

import ./document { Span }

// A span of the old text, and the size of the text that replaced it. Either may be empty.
pub data Change { span: Span, size: Size }

// Whether this takes out any of a span's text, or puts text in inside it. Text that's put in at its
// start counts too, unless the reader has begun the span, since that's then behind them.
pub fn Change.alters(self, span: Span, is_begun: Bool) -> Bool {
  if @span.size() > 0 { return @span.start < span.end and span.start < @span.end }
  @size > 0 and span.has(@span.start) and not (is_begun and @span.start == span.start)
}

// Whether these changes could have turned a text of one size into a text of the other.
pub fn are_possible(changes: [Change], old_size: Size, new_size: Size) -> Bool {
  claim result == (are_in_order(changes, old_size) and old_size + growth(changes) == new_size)

  var end: Size = 0, size = i128(old_size)
  for index, change in changes {
    invariant size == old_size + growth(changes[..index])
    invariant are_in_order(changes[..index], end)

    if change.span.start < end or change.span.end > old_size { return false }
    end = change.span.end
    size += change.size - (change.span.end - change.span.start)
  }

  size == new_size
}

// Whether the changes lie within the old text, and each ends by the time that the next begins.
pub spec fn are_in_order(changes: [Change], old_size: Int) -> Bool {
  every k in 0..changes.size {
    changes[k].span.end <= old_size
      and every j in 0..k { changes[j].span.end <= changes[k].span.start }
  }
}

// How much longer the changes make the text.
pub spec fn growth(changes: [Change]) -> Int {
  changes.sum(change => change.size - (change.span.end - change.span.start))
}

// Where a position in the old text is in the new one. It stays before text that's put in right
// there, and if it was inside a replaced span, it goes to where the replacement begins.
pub spec fn moved(changes: [Change], position: Int) -> Int {
  last = changes.last() else return position
  before = changes[..changes.size - 1]
  if position <= last.span.start {
    moved(before, position)
  } else if position < last.span.end {
    last.span.start + growth(before)
  } else {
    position + growth(changes)
  }
}

// Where the text ends that one change, or several in a row, put at a position in the new text.
pub spec fn end_of_put_in(changes: [Change], position: Int) -> Int {
  last = changes.last() else return position
  before = changes[..changes.size - 1]
  end = end_of_put_in(before, position)
  if end == last.span.start + growth(before) { end + last.size } else { end }
}
