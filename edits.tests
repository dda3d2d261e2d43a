// What every call of `set_document` does, and what it does for a reader who's typing. The
// other rules for edits are tested in edits/, and those for a long word that a change of layout has
// cut are in layout.tests.

import ./braille { Display, Span }
import ./samples { change, in_window, opened, shown, spelled, translated }

test "a document whose caret is past its end is refused" {
  var display = Display.new(translated("one"), 4)
  expect display.set_document(translated("up"), 3) fails :outside_text(3)
  expect shown(display) == "one_"
}

test "a message and its deadline outlast an edit" {
  var display = opened("one/two/six")
  display.pan_to_line(1)
  now = Clock.monotonic()
  display.show_message(spelled("ok"), now + 2s)
  display.set_document(translated("new/one/two/six"), none, [change(0, 0, 4)])
  display.tick(now + 1s)
  expect shown(display) == "ok______" and display.line() == 2
  display.tick(now + 2s)
  expect not display.has_message() and shown(display) == "two_____" and in_window(display) == "two/"
}

test "a paragraph that an edit makes can be moved to" {
  var display = opened("one/two/six")
  expect not display.pan_paragraph(:forward)
  display.set_document(translated("one/two//six"), none, [change(8, 8, 1)])
  expect display.pan_paragraph(:forward) and in_window(display) == "six$" and display.line() == 3
}

test "the window follows the reader's typing, and stays put while it can" {
  var display = Display.new(translated("one t"), 7)
  display.set_selection(Span.between(0, 2))
  for (text, row) in [("one tw", "one_tw[_]"), ("one twin", "twin[_]__"), ("one tw", "tw[_]____")] {
    display.set_document(translated(text), text.size)
    expect shown(display) == row
  }

  expect display.pan(:back) and shown(display) == "one____"
}

test "a window that's following the caret grows to hold a space that's typed at its end" {
  var display = Display.new(translated("one twine"), 8)
  display.set_caret(3)
  display.set_document(translated("one  twine"), 4)
  expect shown(display) == "one_[_]___"
}

test "a short text that replaces a longer one is shown, along with its caret" {
  var display = Display.new(translated("one two six"), 8)
  display.set_caret(11)
  display.set_document(translated("up"), 2)
  expect shown(display) == "up[_]_____"
}
