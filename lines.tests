import ./braille { Cell, Display, Document, Span, Word }
import ./samples { cells_of, in_window, opened, shown, spelled, whereabouts, windows_of }

test "every line begins a window, and an empty one has its own" {
  expect windows_of(opened("if x/  go/end//run"), whereabouts) == [
    "|if x/| in 0 of 5", "|  go/| in 1 of 5", "|end/| in 2 of 5", "|/| in 3 of 5",
    "|run$| in 4 of 5",
  ]
}

test "a newline has a button, and the cells after it have none" {
  var display = opened("if x/  go/end//run")
  expect shown(display) == "if_x____"
  expect display.press(4) == :text(Span { start: 4, end: 5 })
  expect display.press(5) == :nothing
}

test "a newline that doesn't fit gets a window, as does the end of the text after a final break" {
  expect windows_of(opened("elephant/hi/"), whereabouts)
    == ["|elephant in 0 of 3", "/| in 0 of 3", "|hi/| in 1 of 3", "|$| in 2 of 3"]
}

test "a break needs no space, and never makes a line that has no cell" {
  ab = Word { cells: cells_of("ab", 0), ends_line: true }
  cd = Word { cells: cells_of("cd", 2) }
  only_break = Word { cells: [], ends_line: true }
  words: List<List<Word>> = [
    [ab, only_break, cd],
    [only_break, ab, cd],
    [Word { ..ab, ends_line: false }, only_break, cd],
  ]
  document = Document.new(words[each(0..3)], 4)
  expect windows_of(Display.new(document, 8), whereabouts) == ["|ab| in 0 of 2", "|cd$| in 1 of 2"]
}

test "a document with no breaks is one line, even if it's empty" {
  expect windows_of(opened(""), whereabouts) == ["|$| in 0 of 1"]
  expect windows_of(opened("one two six ten far"), whereabouts)
    == ["|one two  in 0 of 1", "six ten  in 0 of 1", "far$| in 0 of 1"]
}

test "a move by a line goes to its first window, from anywhere in this one" {
  var display = opened("one two six ten/far off/go")
  expect display.pan(:forward) and whereabouts(display) == "six ten/| in 0 of 3"
  expect not display.pan_line(:back) and in_window(display) == "six ten/"
  expect display.pan_line(:forward) and in_window(display) == "far off/"
  expect display.pan_line(:back) and whereabouts(display) == "|one two  in 0 of 3"
  expect display.pan_line(:forward) and display.pan_line(:forward) and in_window(display) == "go$"
  expect not display.pan_line(:forward)
}

test "a move by a line that has nowhere to go doesn't stop tracking" {
  var display = opened("one two six ten")
  before = copy display
  expect not display.pan_line(each(:forward, :back)) and display == before
}

test "a move by a line only dismisses a message, and going to a line does both" {
  var display = opened("one/two/six")
  display.set_caret(0)
  display.show_message(spelled(each("hi", "a_message_of_several_windows")))
  expect display.pan_line(:forward) and not display.has_message()
  expect in_window(display) == "one/" and display.is_tracking
  expect display.pan_line(:forward) and in_window(display) == "two/"
  display.set_caret(9)
  expect in_window(display) == "two/"
  display.show_message(spelled("hi"))
  display.pan_to_line(0)
  expect not display.has_message() and in_window(display) == "one/" and not display.is_tracking
}

test "going to a line that isn't there changes nothing" {
  var display = opened("elephant/hi/")
  display.show_message(spelled("hi"))
  before = copy display
  line = each(3, -1, Int.max_value())
  expect display.pan_to_line(line) fails :no_such_line(line)
  expect display == before
}

test "going to a line shows its bullet, though its text is in the next window" {
  bullet = Word { cells: [Cell { dots: spelled("0")[0], source: Span { start: 2, end: 2 } }] }
  first = Word { cells: cells_of("ab", 0), ends_line: true }
  var display =
    Display.new(Document.new([first, bullet, Word { cells: cells_of("elephant", 2) }], 10), 8)
  display.pan_to_line(1)
  expect whereabouts(display) == "|0 in 1 of 2" and not display.is_tracking
}

test "a move by a paragraph skips blank lines, and stops at the first and the last" {
  var display = opened("/one two six/ten/ //far/")
  expect not display.pan_paragraph(:back) and display.is_tracking
  expect display.pan_paragraph(:forward)
    and in_window(display) == "one two "
    and not display.is_tracking
  expect display.pan_paragraph(:forward) and in_window(display) == "far/"
  expect not display.pan_paragraph(:forward) and in_window(display) == "far/"
  expect display.pan_paragraph(:back) and in_window(display) == "one two "
  expect not display.pan_paragraph(:back) and in_window(display) == "one two "
}

test "going back from inside a paragraph leads to its own start" {
  var display = opened("/one two six/ten/ //far/")
  (position, window) = each((9, "six/"), (13, "ten/"))
  display.pan_to(position)
  expect in_window(display) == window
  expect display.pan_paragraph(:back) and in_window(display) == "one two "
}

test "a move by a paragraph only dismisses a message, even with nowhere to go" {
  var display = opened("one//two")
  before = copy display
  display.show_message(spelled("hi"))
  expect display.pan_paragraph(each(:forward, :back)) and display == before
}

test "a line is blank if its cells are spaces, whatever their dots" {
  cells = cells_of(each("_", "x"), 1)
  is_space = each(true, false)
  middle = if is_space { Word { cells: [], spaces: cells } } else { Word { cells } }
  words = [Word { cells: cells_of("a", 0) }, middle, Word { cells: cells_of("b", 2) }]
  var display = Display.new(Document.new(words.map(word => Word { ..word, ends_line: true }), 3), 8)
  expect display.pan_paragraph(:forward) == is_space
  expect display.line() == if is_space { 2 } else { 0 }
}
