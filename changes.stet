// What a caller says has changed between two versions of a text.

import ./document { Span }

// A span of the old text, and the size of the text that replaced it. Either may be empty.
pub data Change { span: Span, size: Size }

// Whether these changes could have turned a text of one size into a text of the other.
pub fn are_possible(changes: [Change], old_size: Size, new_size: Size) -> Bool {
  claim result == (are_in_order(changes, old_size) and old_size + growth(changes) == new_size)

  var end: Size = 0, size = i128(old_size)
  for index, change in changes {
    invariant size == old_size + growth(changes[..index])
    invariant are_in_order(changes[..index], end)

    if change.span.start < end or change.span.end > old_size { return false }
    end = change.span.end
    size += change.size - (change.span.end - change.span.start)
  }

  size == new_size
}

// Whether the changes lie within the old text, and each ends by the time that the next begins.
pub spec fn are_in_order(changes: [Change], old_size: Int) -> Bool {
  every k in 0..changes.size {
    changes[k].span.end <= old_size
      and every j in 0..k { changes[j].span.end <= changes[k].span.start }
  }
}

// How much longer the changes make the text.
pub spec fn growth(changes: [Change]) -> Int {
  changes.sum(change => change.size - (change.span.end - change.span.start))
}
