// Edits near text that's repeated, or cells that stand for no text. tests/rows.tests generates
// such edits.

import ../braille { Change, Display }
import ../samples { bulleted, change, drawn, in_window, reading, shown, spelled }

// Goes to a line, pans forward, and then makes the edit. Returns the window and its line.
fn after_edit(was: Str, line: Int, now: Str, changes: [Change], pans: Int = 0) -> Text {
  var display = Display.new(drawn(was), 8)
  display.pan_to_line(line)
  for _ in 0..pans { expect display.pan(:forward) }
  if each(true, false) { display.show_message(spelled("ok")) }
  display.set_document(drawn(now), none, changes)
  display.dismiss_message()
  "{in_window(display)} in {display.line()}"
}

test "a heading that was read doesn't pull the window back because a later line repeats it" {
  expect after_edit("age/ann/bob/(age)[ ]41", 2, "age/ann/rob/(age)[ ]41", [change(8, 9, 1)])
    == "rob/ in 2"
}

test "a window that begins with a repeat stays on that copy" {
  expect after_edit("age/ann/bob/(age)[ ]41", 3, "age/ann/bob/(age)[ ]42", [change(13, 14, 1)])
    == "age 42$ in 3"
}

test "it stays on that copy though the heading or the rows above it change" {
  cases: List<(Text, List<Change>, Text)> = [
    ("age/(age)[ ]52/end", [change(4, 7, 0), change(7, 9, 2)], "age 52/ in 1"),
    (
      "age/(age)[ ]39/(age)[ ]40/(age)[ ]42/end",
      [change(4, 4, 3), change(8, 9, 1)],
      "age 42/ in 3",
    ),
    (
      "age/(age)[ ]38/(age)[ ]39/(age)[ ]42/end",
      [change(4, 7, 6), change(8, 9, 1)],
      "age 42/ in 3",
    ),
    ("top/age/(age)[ ]40/(age)[ ]41/end", [change(0, 0, 4)], "age 41/ in 3"),
    ("old/(old)[ ]40/(old)[ ]41/end", [change(0, 3, 3)], "old 41/ in 2"),
    ("aged/(aged)[ ]40/(aged)[ ]41/end", [change(3, 3, 1)], "aged 41/ in 2"),
    ("40/41/end", [change(0, 4, 0)], "41/ in 1"),
  ]

  (now, changes, window) = cases[each(0..7)]
  expect after_edit("age/(age)[ ]40/(age)[ ]41/end", 2, now, changes) == window
}

test "what follows a deleted row is shown with its own repeat, if it has one" {
  expect after_edit("age/bob/(age)[ ]41", 1, "age/(age)[ ]41", [change(4, 8, 0)]) == "age 41$ in 1"
  expect after_edit("age/(age)[ ]41/end", 1, "age/end", [change(4, 7, 0)]) == "end$ in 1"
}

test "a repeat that was read in the window's own line stays behind" {
  (was, now) = ("age/(age)[ ]goodbye/(age)[ ]41", "age/(age)[ ]welcome/(age)[ ]41")
  expect after_edit(was, 1, now, [change(4, 11, 7)], pans: 1) == "welcome/ in 1"
}

test "a window that has only a repeat keeps it when a row above comes or goes" {
  was = "age/(age)[ ]goodbye/(age)[ ]welcome/"
  expect after_edit(was, 2, "age/(age)[ ]welcome/", [change(4, 12, 0)]) == "age  in 1"

  cards = "headings/(headings)|40/(headings)|41/(headings)|42/"
  expect after_edit(cards, 3, "headings/(headings)|41/(headings)|42/", [change(9, 12, 0)])
    == "headings in 1"
}

test "copies that nothing else tells apart are counted from the last text that was read" {
  var display = Display.new(drawn("headings/(headings)(headings)(headings)"), 8)
  for _ in 0..3 { expect display.pan(:forward) }
  display.set_document(drawn("headings/a/(headings)(headings)(headings)"), none, [change(8, 8, 2)])
  expect display.pan(:forward) and in_window(display) == "headings"
  expect display.pan(:forward) and in_window(display) == "$"
}

test "the end of the line before stays behind when the reader's line is deleted" {
  (was, now, window) = each(
    ("one|two|end|", "one|end|", "end| in 1"),
    ("one[ btn]|two[ btn]|end[ btn]|", "one[ btn]|end[ btn]|", "end btn| in 1"),
    ("one[ btn]|two[ btn]|end[ btn]|", "one[ ok]|end[ btn]|", "end btn| in 1"),
    ("one|two|end|", "one||end|", "| in 1"),
    ("one|two||end|", "one||end|", "| in 1"),
  )

  expect after_edit(was, 1, now, [change(3, 6, 0)]) == window
}

test "an empty line that's filled is shown, and one that's deleted gives way to the next" {
  expect after_edit("one||end|", 1, "one|new|end|", [change(3, 3, 3)]) == "new| in 1"
  expect after_edit("one|||end|", 2, "one||new|end|", [change(3, 3, 3)]) == "new| in 2"
  expect after_edit("one||end|", 1, "one|end|", []) == "end| in 1"
}

test "a bullet that the reader has passed stays behind them" {
  var display = Display.new(bulleted(["welcome ", "all"]), 8)
  expect display.pan(:forward) and shown(display) == "welcome_"
  display.set_document(bulleted(["goodbye ", "all"]), none, [change(0, 7, 7)])
  expect shown(display) == "goodbye_"
}

test "the next item's bullet is shown when the window's own item is deleted" {
  var display = Display.new(bulleted(["welcome ", "all"]), 8)
  expect display.pan(:forward) and shown(display) == "welcome_"
  display.set_document(bulleted(["all"]), none, [change(0, 8, 0)])
  expect shown(display) == "0_all___"
}

test "a window keeps its own bullet when the item before it is emptied or deleted" {
  var display = Display.new(bulleted(["first ", "all"]), 8)
  expect display.pan(:forward) and shown(display) == "0_all___"
  edited = if each(true, false) { bulleted(["", "all"]) } else { bulleted(["all"]) }
  display.set_document(edited, none, [change(0, 6, 0)])
  expect shown(display) == "0_all___"
}

test "an item that's put in at the window's start is shown with its bullet" {
  var display = reading("one two six")
  display.pan_to(0)
  display.set_document(bulleted(["first one two six"]), none, [change(0, 0, 6)])
  expect shown(display) == "0_first_"
}

test "what follows a deletion has its own bullet, even if that's renumbered" {
  was = "[1 ]one|[2 ]elephant|[3 ]end|"
  (now, window) = each(("[1 ]one|[3 ]end|", "3 end| in 1"), ("[1 ]one|[2 ]end|", "2 end| in 1"))
  expect after_edit(was, 1, now, [change(3, 11, 0)], pans: 1) == window
}

test "a bullet that was passed stays behind when its item is rewritten" {
  (was, now) = ("[0 ]one two six|", "[0 ]ten far off|")
  expect after_edit(was, 0, now, [change(0, 11, 11)], pans: 1) == "ten far  in 0"
}

test "an empty line that was passed stays behind when the lines after it are deleted" {
  expect after_edit("one||two|six|end|", 3, "one||end|", [change(3, 9, 0)]) == "end| in 2"
}

test "a reader stays on their empty line when the one before is cleared or deleted" {
  (now, window) = each(("one||||end|", "| in 3"), ("one|||end|", "| in 2"))
  expect after_edit("one||two||end|", 3, now, [change(3, 6, 0)]) == window
}

test "a line that's shortened stays behind when the reader's empty line goes" {
  expect after_edit("one||end|", 1, "on|end|", [change(2, 3, 0)]) == "end| in 1"
}

test "a reader at the end is shown a new line, and not the end of the last" {
  expect after_edit("one|", 1, "one|new|", [change(3, 3, 3)]) == "new| in 1"
  expect after_edit("one|busy|", 2, "one|done|", [change(3, 7, 4)]) == "done| in 1"
}

test "an empty line that's filled is shown, though a heading above is rewritten" {
  (was, now) = ("age|||(age)|", "id||new|(id)|")
  expect after_edit(was, 2, now, [change(0, 3, 2), change(3, 3, 3)]) == "new| in 2"
}

test "a reader stays on their empty line when several lines before it are replaced at once" {
  (now, window) = each(("a|red|big||end|", "| in 3"), ("a|yellow||end|", "| in 2"))
  expect after_edit("a|one|two||end|", 3, now, [change(1, 7, 6)]) == window
}

test "new text beside a deletion doesn't send the reader back to an empty line" {
  changes = [change(3, 6, 0), change(6, 6, 3)]
  expect after_edit("age|one||(age)[ ]41|", 3, "age||(age)[ ]new41|", changes).ends_with("in 2")
}
