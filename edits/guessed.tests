// With no list of changes, a held window's place is guessed from the dots. tests/guessed.tests
// generates such edits, and held.tests has the rules that hold with or without a list.

import ../braille { Display }
import ../samples { cells_of, in_window, shown, spelled, translated }

test "an edit on either side leaves a waiting window on the same words" {
  var display = Display.new(translated("one two six ten far off"), 8)
  display.set_caret(8)
  if each(true, false) { display.pan_to(8) } else { display.show_message(spelled("hi")) }
  text = each("a one two six ten far off", "one six ten far off", "one two six ten far away")
  display.set_document(translated(text), 0)
  display.dismiss_message()
  expect shown(display) == "six_ten_"
  start = text.find_bytes("six") else panic("each text has it")
  expect display.press(0) == :text(Span { start, end: start + 1 })
}

test "an earlier edit leaves the window on the same piece of a long word" {
  var display = Display.new(translated("a tremendous day"), 4)
  display.pan_to(6)
  display.set_document(translated("quite a tremendous day"), none)
  expect shown(display) == "endo"
}

// An earlier edit has left "one " as a short window, though "tw " would now fit beside it.
fn in_short_window() -> Display {
  var display = Display.new(translated("far away one twine go far off"), 8)
  display.pan_to(13)
  display.set_document(translated("far away one tw go far off"), none)
  expect display.pan(:back) and shown(display) == "_one____"
  display
}

test "a short first window returns after a message, though a later word has changed" {
  var display = Display.new(translated("one twine go far off"), 8)
  expect display.pan(:forward)
  display.set_document(translated("one tw go far off"), none)
  expect display.pan(:back) and shown(display) == "one_____"
  display.show_message(spelled("ok"))
  display.set_document(translated("one tw go far offs"), none)
  display.dismiss_message()
  expect shown(display) == "one_____" and display.window().size == 4
  expect display.pan(:forward) and shown(display) == "tw_go___"
}

test "a window returns after a message, though there's now room in it for the next word" {
  var display = Display.new(translated("one twine"), 8)
  display.set_caret(0)
  display.show_message(spelled("ok"))
  display.set_document(translated("one tw"), 0)
  display.dismiss_message()
  expect shown(display) == "[o]ne_____"
  expect display.pan(:forward) and shown(display) == "tw______"
}

test "a short window outlasts an edit on either side, under a message or after a pan" {
  var display = in_short_window()
  if each(true, false) { display.show_message(spelled("ok")) }
  text = each("so far away one tw go far off", "away one tw go far off", "far away one tw go")
  display.set_document(translated(text), text.size)
  display.dismiss_message()
  expect shown(display) == "_one____"
  start = text.find_bytes("one") else panic("each text has it")
  expect display.press(1) == :text(Span { start, end: start + 1 })
}

test "if the window's own words change during a message, it returns with the new ones" {
  var display = in_short_window()
  display.show_message(spelled("ok"))
  display.set_document(translated("far away two tw go far off"), none)
  display.set_document(translated("far away a tw go far off"), none)
  display.dismiss_message()
  expect shown(display) == "_a_tw_go"
}

test "the last window takes in text that's added at the end" {
  var display = Display.new(translated("one"), 8)
  display.set_document(translated("one two"), none)
  expect shown(display) == "one_two_"
}

test "text that's added at the end isn't skipped by a reader who had got there" {
  var display = Display.new(translated("one "), 4)
  expect display.pan(:forward) and shown(display) == "____"
  display.set_document(translated("one two six"), 11)
  expect shown(display) == "two_"
}

test "a line that's added where a held window waits is shown, though a break came with it" {
  first = Word { cells: cells_of("elephant", 0) }
  var display = Display.new(Document.new([first], 8), 8)
  expect display.pan(:forward)
  words = [Word { ..first, ends_line: true }, Word { cells: cells_of("next", 8) }]
  display.set_document(Document.new(words, 12), none)
  expect in_window(display) == "next$"
}

test "a deletion that runs into the window doesn't skip the text that follows it" {
  var display = Display.new(translated("one two six ten far off end"), 8)
  expect display.pan(:forward) and shown(display) == "six_ten_"
  display.set_document(translated("ten far off end"), none)
  expect shown(display) == "ten_far_"
}

test "the window returns after a message, though a log has lost its top and gained a line" {
  var display = Display.new(translated("one two six ten far off"), 8)
  expect display.pan(:forward) and shown(display) == "six_ten_"
  display.show_message(spelled("ok"))
  display.set_document(translated("two six ten far off new row"), none)
  display.dismiss_message()
  expect shown(display) == "six_ten_"
  expect display.press(0) == :text(Span { start: 4, end: 5 })
}

test "a log's last window returns after a message, and takes in the new line" {
  var display = Display.new(translated("one two six "), 8)
  expect display.pan(:forward) and shown(display) == "six_____"
  display.show_message(spelled("ok"))
  display.set_document(translated("two six ten "), none)
  display.dismiss_message()
  expect shown(display) == "six_ten_"
}

test "a window whose words are repeated in either version isn't sent to the other copy" {
  (was, now) = each(("one two six two a", "red fox den two b"), ("one two six", "two fox two b"))
  var display = Display.new(translated(was), 4)
  display.pan_to(4)
  display.set_document(translated(now), none)
  expect shown(display) == "fox_"
}

test "if the text changes all around the window, it keeps its position or goes to the end" {
  var display = Display.new(translated("one two six"), 4)
  display.pan_to(4)
  display.set_document(translated("red fox den"), none)
  expect shown(display) == "fox_"
  display.set_document(translated("up"), 2)
  expect shown(display) == "up[_]_"
}
