// Which lists of changes are accepted, which changes count as one replacement, and how one counts
// for a reader who's waiting at the end of the text.

import ../braille { Display }
import ../samples { change, in_window, reading, shown, spelled, translated, typing }
import ../tests/repeating_text { Editor, Edits, Few, Kinds, deletes, replaces }

test "changes that couldn't have made the new text are refused" {
  var display = reading("one two six ten far off")
  before = copy display
  lists: List<List<Change>> = [
    [],
    [change(0, 4, 0)],
    [change(0, 5, 0), change(4, 7, 0)],
    [change(4, 8, 0), change(0, 4, 0)],
    [change(16, 24, 0)],
    [change(0, 8, 0), change(4, 4, 0)],
    // These sizes would add up to the right one if their sum wrapped.
    [change(0, 8, 0)] + List.filled(256, change(8, 8, 1 << 56)),
  ]

  changes = lists[each(0..7)]
  expect display.set_document(translated("six ten far off"), none, changes) fails :bad_changes
  expect display == before
}

test "changes may touch" {
  var display = reading("one two six ten far off")
  display.set_document(translated("six ten far off"), none, [change(0, 4, 0), change(4, 8, 0)])
  expect shown(display) == "six_ten_"
}

test "a rewritten line is shown from its start, though it's listed in two parts" {
  var display = reading("one two six ten/end")
  lists: List<List<Change>> = [
    [change(0, 0, 16), change(0, 16, 0)],
    [change(0, 16, 0), change(16, 16, 16)],
    [change(0, 0, 16), change(0, 0, 0), change(0, 16, 0)],
  ]

  display.set_document(translated("one two six far/end"), none, lists[each(0..3)])
  expect in_window(display) == "one two "
}

test "a rewritten line that was read stays behind, though it's listed in two parts" {
  var display = reading("one/two/six/")
  display.set_document(translated("new/two/six/"), none, [change(0, 4, 0), change(4, 4, 4)])
  expect in_window(display) == "two/"
}

test "changes are paired from the start of the list, and others that touch stay separate" {
  var display = reading("one/two/six/")
  cases: List<(List<Change>, Text)> = [
    ([change(0, 4, 4), change(4, 8, 4)], "big/"),
    ([change(0, 4, 0), change(4, 4, 4), change(4, 8, 0), change(8, 8, 4)], "big/"),
    ([change(0, 4, 0), change(4, 4, 4), change(4, 4, 4), change(4, 8, 0)], "big/"),
    ([change(0, 4, 0), change(4, 4, 8), change(4, 8, 0)], "six/"),
    ([change(0, 4, 0), change(4, 8, 8)], "new/"),
  ]

  (changes, window) = cases[each(0..5)]
  display.set_document(translated("new/big/six/"), none, changes)
  expect in_window(display) == window
}

test "a list that would only be in order without its empty change is still refused" {
  var display = reading("one/two/six/")
  changes = [change(0, 4, 0), change(2, 2, 0), change(4, 4, 4)]
  expect display.set_document(translated("new/two/six/"), none, changes) fails :bad_changes
}

type TextCells = Int where 1 <= it <= 8
type Position = Int where 0 <= it <= 12

// The ways that a diff can list a replacement.
type Listing = whole | deletion_first | insertion_first

fn parts_of(change: Change, listing: Listing) -> List<Change> {
  Change { span, size } = change
  deletion = Change { span, size: 0 }
  (start, end) = (Span { ..span, end: span.start }, Span { ..span, start: span.end })
  match listing {
    :whole => [change]
    :deletion_first => [deletion, Change { span: end, size }]
    :insertion_first => [Change { span: start, size }, deletion]
  }
}

test "a replacement has the same effect however it's listed" (
  kinds: Kinds,
  width: TextCells,
  pans: Few,
  edits: Edits,
  listings: [Listing; 4],
  has_empty_changes: Bool,
  caret: Position?,
) {
  var editor = Editor.new(kinds)
  var display = Display.new(editor.document(), width)
  for _ in 0..pans { _ = display.pan(:forward) }
  if caret is not none { display.follow_caret() }
  changes = editor.apply(edits).filter(change => change.size > 0 or deletes(change))
  var parts = List<Change>()
  for index, change in changes {
    // A plain change that touches this one could be paired with its first part.
    is_apart = changes.get(index - 1)?.span.end != change.span.start or replaces(changes[index - 1])
    for part in parts_of(
      change,
      if is_apart and replaces(change) { listings[index] } else { :whole },
    ) {
      parts.push(part)
      if has_empty_changes {
        parts.push(Change { span: Span { ..part.span, start: part.span.end }, size: 0 })
      }
    }
  }

  position = caret.map(at => Size(min(at, editor.text.size)))
  var other = copy display
  display.set_document(editor.document(), position, changes)
  other.set_document(editor.document(), position, parts)
  expect other == display
}

test "a reader who's waiting at a log's end is shown a replacement that ends there" {
  var display = reading("one/busy/", pans: 2)
  if each(true, false) { display.show_message(spelled("ok")) }
  lists: List<List<Change>> = [
    [change(4, 9, 12)],
    [change(4, 4, 12), change(4, 9, 0)],
    [change(4, 9, 5), change(9, 9, 7)],
  ]

  display.set_document(translated("one/done/failed/"), none, lists[each(0..3)])
  display.dismiss_message()
  expect in_window(display) == "done/"
  expect display.pan(:forward) and in_window(display) == "failed/"
}

test "a replacement at the end is shown from the word where it begins" {
  var display = reading("one two busy/", pans: 2)
  display.set_document(translated("one two bust/"), none, [change(11, 13, 2)])
  expect in_window(display) == "bust/"
}

test "a replacement at the end of a long word is shown from that part of it" {
  var display = reading("abcdefghijkl/", pans: 2)
  expect in_window(display) == "$"
  display.set_document(translated("abcdefghijxy/"), none, [change(10, 13, 3)])
  expect in_window(display) == "ijxy/" and display.line() == 0
}

test "a window that's following the caret at the end isn't taken back to a replacement" {
  var display = typing("one/busy/", 9)
  display.set_document(translated("one/done/failed/"), 16, [change(4, 9, 12)])
  expect in_window(display) == "$" and shown(display) == "[_]_______" and display.line() == 3
  expect display.pan(:back) and in_window(display) == "failed/"
}

test "a reader stays at the end after a plain deletion, or a replacement that ends sooner" {
  var display = reading("one/busy/", pans: 2)
  (text, edit_made) = each(("new/busy/", change(0, 4, 4)), ("one/", change(4, 9, 0)))
  display.set_document(translated(text), none, [edit_made])
  expect in_window(display) == "$"
}

test "a reader at the end is shown a line that's deleted and then put in anew" {
  var display = reading("one/")
  display.set_document(translated("two/"), none, [change(0, 4, 0), change(4, 4, 4)])
  expect in_window(display) == "two/"
}
