import ../braille { Display, Document, Word }
import ../samples { bulleted, change, in_window, reading, shown, spelled, translated, uncontracted }

test "changes that couldn't have made the new text are refused" {
  var display = reading("one two six ten far off")
  before = copy display
  lists: List<List<Change>> = [
    [],
    [change(0, 4, 0)],
    [change(0, 5, 0), change(4, 7, 0)],
    [change(4, 8, 0), change(0, 4, 0)],
    [change(16, 24, 0)],
    [change(0, 8, 0), change(4, 4, 0)],
    // These sizes would add up to the right one if their sum wrapped.
    [change(0, 8, 0)] + List.filled(256, change(8, 8, 1 << 56)),
  ]

  changes = lists[each(0..7)]
  expect display.set_document(translated("six ten far off"), none, changes) fails :bad_changes
  expect display == before
}

test "changes may touch" {
  var display = reading("one two six ten far off")
  display.set_document(translated("six ten far off"), none, [change(0, 4, 0), change(4, 8, 0)])
  expect shown(display) == "six_ten_"
}

test "a repeated line returns after a message, though the log has scrolled" {
  var display = reading("one two all set six ten all set far off")
  display.show_message(spelled("ok"))
  scrolled = translated("all set six ten all set far off new row")
  display.set_document(scrolled, none, [change(0, 8, 0), change(39, 39, 8)])
  expect shown(display) == "ok______"
  display.dismiss_message()
  expect shown(display) == "all_set_"
  expect display.press(0) == :text(Span { start: 0, end: 1 })
  expect display.pan(:forward) and shown(display) == "six_ten_"
}

test "a window that has scrolled off goes to what followed it, if there's a list" {
  var display = reading("one two six ten far off")
  scrolled = translated("far off new row big cat")
  if each(true, false) {
    display.set_document(scrolled, none, [change(0, 16, 0), change(23, 23, 16)])
    expect shown(display) == "far_off_"
  } else {
    display.set_document(scrolled, none)
    expect shown(display) == "new_row_"
  }
}

test "the blank window at a log's end shows the new line" {
  var display = reading("one two six ten ", pans: 2)
  display.set_document(translated("six ten new row "), none, [change(0, 8, 0), change(16, 16, 8)])
  expect shown(display) == "new_row_"
}

test "a log's last window takes in the new line" {
  var display = reading("six two six ")
  display.set_document(translated("two six ten "), none, [change(0, 4, 0), change(12, 12, 4)])
  expect shown(display) == "six_ten_"
}

test "the window moves with its text, though the log has scrolled into the very same text" {
  text = "all set all set all set "
  var display = reading(text)
  display.set_document(translated(text), none, [change(0, 8, 0), change(24, 24, 8)])
  expect shown(display) == "all_set_" and not display.pan(:back)
}

test "a window whose first text was replaced goes to where the replacement begins" {
  var display = reading("one two six ten far off")
  display.set_document(translated("one big cat ten far off"), none, [change(4, 11, 7)])
  expect shown(display) == "big_cat_"
  expect display.pan(:back) and shown(display) == "one_____"
}

test "text that's put in at the window's start is shown, but not a replacement that ends there" {
  var display = reading("one two six ten far off")
  edited = translated("one two big six ten far off")
  (edit_made, row) = each((change(8, 8, 4), "big_six_"), (change(4, 8, 8), "six_ten_"))
  display.set_document(edited, none, [edit_made])
  expect shown(display) == row
}

test "a window stays on its text when that's translated anew" {
  var display = reading("the cat the dog the end")
  expect shown(display) == "dog_!___"
  display.set_document(uncontracted("the cat the dog the end"), none, [])
  expect shown(display) == "dog_the_"
  expect display.press(0) == :text(Span { start: 12, end: 13 })
}

test "a window in a long word goes to the part that now has its first cell's text" {
  var display = reading("abcdefghijklmnopqrst", pans: 2)
  display.set_document(translated("ghijklmnopqrst"), none, [change(0, 6, 0)])
  expect shown(display) == "opqrst__"
}

test "a window that begins halfway through a letter's cells stays there" {
  var display = reading("abcdefgHij far")
  expect shown(display) == "hij_far_"
  display.set_document(translated("a abcdefgHij off"), none, [change(0, 0, 2), change(11, 14, 3)])
  expect shown(display) == "hij_off_"
}

test "text that's put in before a letter that the reader has begun is behind them" {
  var display = Display.new(translated("I"), 1)
  expect display.pan(:forward)
  display.set_document(translated("so I"), none, [change(0, 0, 3)])
  expect shown(display) == "i"
}

test "a window that begins halfway through a letter's cells goes back if that's replaced" {
  var display = Display.new(translated("I"), 1)
  expect display.pan(:forward)
  display.set_document(translated("I"), none, [change(0, 1, 1)])
  expect shown(display) == ","
}

test "text isn't skipped when the sign that was written before it is changed" {
  var display = reading("one two 5% off")
  expect shown(display) == "%5_off__"
  (text, edit_made, row) = each(
    ("one two 5 off", change(9, 10, 0), "5_off___"),
    ("one two 5 % off", change(9, 9, 1), "5_%_off_"),
    ("one two a 5% off", change(8, 8, 2), "a_%5_off"),
  )

  display.set_document(translated(text), none, [edit_made])
  expect shown(display) == row
}

test "a new line is shown from its first cell, though that isn't for its first letter" {
  var display = reading("one two ")
  display.set_document(translated("one two 12345678%"), none, [change(8, 8, 9)])
  expect shown(display) == "%1234567"
}

test "text isn't skipped when a long word is split, and the window's part of it moves on" {
  var display = Display.new(translated("12%"), 1)
  display.set_document(translated("1 2%"), none, [change(1, 1, 1)])
  expect shown(display) == "1"
}

test "a sign that was read at the start of a long word doesn't pull the window back to it" {
  var display = reading("1234567890% off")
  expect shown(display) == "890_off_"
  display.set_document(translated("1234567890% far"), none, [change(12, 15, 3)])
  expect shown(display) == "890_far_"
}

test "a bullet that the reader has passed stays behind them" {
  var display = Display.new(bulleted(["welcome ", "all"]), 8)
  expect display.pan(:forward) and shown(display) == "welcome_"
  display.set_document(bulleted(["goodbye ", "all"]), none, [change(0, 7, 7)])
  expect shown(display) == "goodbye_"
}

test "the next item's bullet is shown when the window's own item is deleted" {
  var display = Display.new(bulleted(["welcome ", "all"]), 8)
  expect display.pan(:forward) and shown(display) == "welcome_"
  display.set_document(bulleted(["all"]), none, [change(0, 8, 0)])
  expect shown(display) == "0_all___"
}

test "a window keeps its own bullet when the item before it is emptied or deleted" {
  var display = Display.new(bulleted(["first ", "all"]), 8)
  expect display.pan(:forward) and shown(display) == "0_all___"
  edited = if each(true, false) { bulleted(["", "all"]) } else { bulleted(["all"]) }
  display.set_document(edited, none, [change(0, 6, 0)])
  expect shown(display) == "0_all___"
}

test "an item that's put in at the window's start is shown with its bullet" {
  var display = reading("one two six")
  display.pan_to(0)
  display.set_document(bulleted(["first one two six"]), none, [change(0, 0, 6)])
  expect shown(display) == "0_first_"
}

test "an empty list keeps the reader's place among windows that are just alike" {
  document = bulleted(["", "", "", "up"])
  var display = Display.new(document, 2)
  for _ in 0..each(0..5) { expect display.pan(:forward) }
  before = copy display
  display.set_document(document, none, [])
  expect display == before
}

test "a window whose words are unchanged keeps them, though unread text is moved before it" {
  var display = Display.new(translated("one two six "), 4)
  expect display.pan(:forward) and shown(display) == "two_"
  cells = display.document.cells
  starts: List<Size> = [0, 8, 4]
  words = starts.map(at => Word { cells: cells[at..at + 3], spaces: [cells[at + 3]] })
  display.set_document(Document.new(words, 12), none, [])
  expect shown(display) == "two_"
  expect display.pan(:back) and shown(display) == "six_"
}

test "a rewritten line is shown from its start, though it's listed in two parts" {
  var display = reading("one two six ten/end")
  lists: List<List<Change>> = [
    [change(0, 0, 16), change(0, 16, 0)],
    [change(0, 16, 0), change(16, 16, 16)],
    [change(0, 0, 16), change(0, 0, 0), change(0, 16, 0)],
  ]

  display.set_document(translated("one two six far/end"), none, lists[each(0..3)])
  expect in_window(display) == "one two "
}

test "a rewritten line that was read stays behind, though it's listed in two parts" {
  var display = reading("one/two/six/")
  display.set_document(translated("new/two/six/"), none, [change(0, 4, 0), change(4, 4, 4)])
  expect in_window(display) == "two/"
}

test "changes are paired from the start of the list, and others that touch stay separate" {
  var display = reading("one/two/six/")
  cases: List<(List<Change>, Text)> = [
    ([change(0, 4, 4), change(4, 8, 4)], "big/"),
    ([change(0, 4, 0), change(4, 4, 4), change(4, 8, 0), change(8, 8, 4)], "big/"),
    ([change(0, 4, 0), change(4, 4, 4), change(4, 4, 4), change(4, 8, 0)], "big/"),
    ([change(0, 4, 0), change(4, 4, 8), change(4, 8, 0)], "six/"),
    ([change(0, 4, 0), change(4, 8, 8)], "new/"),
  ]

  (changes, window) = cases[each(0..5)]
  display.set_document(translated("new/big/six/"), none, changes)
  expect in_window(display) == window
}

test "a list that would only be in order without its empty change is still refused" {
  var display = reading("one/two/six/")
  changes = [change(0, 4, 0), change(2, 2, 0), change(4, 4, 4)]
  expect display.set_document(translated("new/two/six/"), none, changes) fails :bad_changes
}

test "a reader who's waiting at a log's end is shown a replacement that ends there" {
  var display = reading("one/busy/", pans: 2)
  if each(true, false) { display.show_message(spelled("ok")) }
  lists: List<List<Change>> = [
    [change(4, 9, 12)],
    [change(4, 4, 12), change(4, 9, 0)],
    [change(4, 9, 5), change(9, 9, 7)],
  ]

  display.set_document(translated("one/done/failed/"), none, lists[each(0..3)])
  display.dismiss_message()
  expect in_window(display) == "done/"
  expect display.pan(:forward) and in_window(display) == "failed/"
}

test "a replacement at the end is shown from the word where it begins" {
  var display = reading("one two busy/", pans: 2)
  display.set_document(translated("one two bust/"), none, [change(11, 13, 2)])
  expect in_window(display) == "bust/"
}

test "a reader stays at the end after a plain deletion, or a replacement that ends sooner" {
  var display = reading("one/busy/", pans: 2)
  (text, edit_made) = each(("new/busy/", change(0, 4, 4)), ("one/", change(4, 9, 0)))
  display.set_document(translated(text), none, [edit_made])
  expect in_window(display) == "$"
}

test "a reader at the end is shown a line that's deleted and then put in anew" {
  var display = reading("one/")
  display.set_document(translated("two/"), none, [change(0, 4, 0), change(4, 4, 4)])
  expect in_window(display) == "two/"
}

test "the rest of a letter isn't skipped when a sign that was read is replaced by text after it" {
  var display = Display.new(translated("A%"), 2)
  expect display.pan(:forward) and in_window(display) == "a$"
  display.set_document(translated("A b"), none, [change(1, 2, 2)])
  expect in_window(display).contains("a")
}
