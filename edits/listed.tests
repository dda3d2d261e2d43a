// With a list of changes, a held window keeps its words or goes to what has become of its text.
// tests/listed.tests generates such edits.

import ../braille { Display, Document, Span, Word }
import ../samples { bulleted, change, in_window, reading, shown, spelled, translated, uncontracted }

test "a repeated line returns after a message, though the log has scrolled" {
  var display = reading("one two all set six ten all set far off")
  display.show_message(spelled("ok"))
  scrolled = translated("all set six ten all set far off new row")
  display.set_document(scrolled, none, [change(0, 8, 0), change(39, 39, 8)])
  expect shown(display) == "ok______"
  display.dismiss_message()
  expect shown(display) == "all_set_"
  expect display.press(0) == :text(Span { start: 0, end: 1 })
  expect display.pan(:forward) and shown(display) == "six_ten_"
}

test "a window that has scrolled off goes to what followed it, if there's a list" {
  var display = reading("one two six ten far off")
  scrolled = translated("far off new row big cat")
  if each(true, false) {
    display.set_document(scrolled, none, [change(0, 16, 0), change(23, 23, 16)])
    expect shown(display) == "far_off_"
  } else {
    display.set_document(scrolled, none)
    expect shown(display) == "new_row_"
  }
}

test "the blank window at a log's end shows the new line" {
  var display = reading("one two six ten ", pans: 2)
  display.set_document(translated("six ten new row "), none, [change(0, 8, 0), change(16, 16, 8)])
  expect shown(display) == "new_row_"
}

test "a log's last window takes in the new line" {
  var display = reading("six two six ")
  display.set_document(translated("two six ten "), none, [change(0, 4, 0), change(12, 12, 4)])
  expect shown(display) == "six_ten_"
}

test "the window moves with its text, though the log has scrolled into the very same text" {
  text = "all set all set all set "
  var display = reading(text)
  display.set_document(translated(text), none, [change(0, 8, 0), change(24, 24, 8)])
  expect shown(display) == "all_set_" and not display.pan(:back)
}

test "a window whose first text was replaced goes to where the replacement begins" {
  var display = reading("one two six ten far off")
  display.set_document(translated("one big cat ten far off"), none, [change(4, 11, 7)])
  expect shown(display) == "big_cat_"
  expect display.pan(:back) and shown(display) == "one_____"
}

test "text that's put in at the window's start is shown, but not a replacement that ends there" {
  var display = reading("one two six ten far off")
  edited = translated("one two big six ten far off")
  (edit_made, row) = each((change(8, 8, 4), "big_six_"), (change(4, 8, 8), "six_ten_"))
  display.set_document(edited, none, [edit_made])
  expect shown(display) == row
}

test "a window stays on its text when that's translated anew" {
  var display = reading("the cat the dog the end")
  expect shown(display) == "dog_!___"
  display.set_document(uncontracted("the cat the dog the end"), none, [])
  expect shown(display) == "dog_the_"
  expect display.press(0) == :text(Span { start: 12, end: 13 })
}

test "a window in a long word goes to the part that now has its first cell's text" {
  var display = reading("abcdefghijklmnopqrst", pans: 2)
  display.set_document(translated("ghijklmnopqrst"), none, [change(0, 6, 0)])
  expect shown(display) == "opqrst__"
}

test "a window that begins halfway through a letter's cells stays there" {
  var display = reading("abcdefgHij far")
  expect shown(display) == "hij_far_"
  display.set_document(translated("a abcdefgHij off"), none, [change(0, 0, 2), change(11, 14, 3)])
  expect shown(display) == "hij_off_"
}

test "text that's put in before a letter that the reader has begun is behind them" {
  var display = Display.new(translated("I"), 1)
  expect display.pan(:forward)
  display.set_document(translated("so I"), none, [change(0, 0, 3)])
  expect shown(display) == "i"
}

test "a window that begins halfway through a letter's cells goes back if that's replaced" {
  var display = Display.new(translated("I"), 1)
  expect display.pan(:forward)
  display.set_document(translated("I"), none, [change(0, 1, 1)])
  expect shown(display) == ","
}

test "text isn't skipped when the sign that was written before it is changed" {
  var display = reading("one two 5% off")
  expect shown(display) == "%5_off__"
  (text, edit_made, row) = each(
    ("one two 5 off", change(9, 10, 0), "5_off___"),
    ("one two 5 % off", change(9, 9, 1), "5_%_off_"),
    ("one two a 5% off", change(8, 8, 2), "a_%5_off"),
  )

  display.set_document(translated(text), none, [edit_made])
  expect shown(display) == row
}

test "a new line is shown from its first cell, though that isn't for its first letter" {
  var display = reading("one two ")
  display.set_document(translated("one two 12345678%"), none, [change(8, 8, 9)])
  expect shown(display) == "%1234567"
}

test "text isn't skipped when a long word is split, and the window's part of it moves on" {
  var display = Display.new(translated("12%"), 1)
  display.set_document(translated("1 2%"), none, [change(1, 1, 1)])
  expect shown(display) == "1"
}

test "a sign that was read at the start of a long word doesn't pull the window back to it" {
  var display = reading("1234567890% off")
  expect shown(display) == "890_off_"
  display.set_document(translated("1234567890% far"), none, [change(12, 15, 3)])
  expect shown(display) == "890_far_"
}

test "an empty list keeps the reader's place among windows that are just alike" {
  document = bulleted(["", "", "", "up"])
  var display = Display.new(document, 2)
  for _ in 0..each(0..5) { expect display.pan(:forward) }
  before = copy display
  display.set_document(document, none, [])
  expect display == before
}

test "a window whose words are unchanged keeps them, though unread text is moved before it" {
  var display = Display.new(translated("one two six "), 4)
  expect display.pan(:forward) and shown(display) == "two_"
  cells = display.document.cells
  starts: List<Size> = [0, 8, 4]
  words = starts.map(at => Word { cells: cells[at..at + 3], spaces: [cells[at + 3]] })
  display.set_document(Document.new(words, 12), none, [])
  expect shown(display) == "two_"
  expect display.pan(:back) and shown(display) == "six_"
}

test "the rest of a letter isn't skipped when a sign that was read is replaced by text after it" {
  var display = Display.new(translated("A%"), 2)
  expect display.pan(:forward) and in_window(display) == "a$"
  display.set_document(translated("A b"), none, [change(1, 2, 2)])
  expect in_window(display).contains("a")
}
