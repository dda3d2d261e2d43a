import ./braille { Display, Options, Span }
import ./samples { change, in_window, opened, revise, shown, spelled, translated, windows_of }

const six_words = "one two six ten far off"

test "a wider window keeps its start, and takes in more words" {
  var display = opened(six_words, 8)
  expect display.pan(:forward) and in_window(display) == "six ten "
  display.set_layout(12, 0, :left)
  expect in_window(display) == "six ten far " and not display.is_tracking
  expect display.pan(:forward) and in_window(display) == "off$"
  expect display.pan(:back) and display.pan(:back) and in_window(display) == "one two "
}

test "new status cells take room from the window, and the one before it may be short" {
  var display = opened(six_words, 12)
  expect display.pan(:forward) and in_window(display) == "ten far off$"
  display.set_layout(12, 4, :left)
  expect shown(display) == "____ten_far_"
  expect display.press(3) == :status(3)
  expect display.press(4) == :text(Span { start: 12, end: 13 })
  expect display.pan(:back) and in_window(display) == "six "
  expect display.pan(:back) and in_window(display) == "one two "
}

test "the windows stay as they are until the room for text changes" {
  var display = opened(six_words, 12)
  expect display.pan(:forward)
  display.set_layout(12, 4, :left)
  expect display.pan(:back)
  display.set_layout(12, 4, :right)
  expect shown(display) == "six_________"
  expect display.press(0) == :text(Span { start: 8, end: 9 })
  display.set_layout(9, 1, :left)
  expect in_window(display) == "six "
  display.set_layout(12, 0, :right)
  expect in_window(display) == "six ten far "
}

test "a window that loses the caret goes to it, unless tracking waits" {
  var display = opened(six_words, 12)
  display.set_caret(9)
  has_panned = each(false, true)
  if has_panned { expect display.pan(:forward) and display.pan(:back) }
  display.set_layout(8, 0, :left)
  expect shown(display) == if has_panned { "one_two_" } else { "s[i]x_ten_" }
  expect display.is_tracking == not has_panned
}

test "a window that didn't have the caret doesn't go to it, though tracking is on" {
  var display = opened(six_words, 12)
  display.show_message(spelled("hi"))
  display.set_caret(21)
  display.set_layout(8, 0, :left)
  expect in_window(display) == "one two " and display.is_tracking
}

test "the status keeps the cells that fit, and the selection stays" {
  var display = opened(six_words, 12, Options { status_cells: 4 })
  display.set_status(spelled("abcd"))
  display.set_selection(Span { start: 4, end: 7 })
  display.set_layout(10, 2, :right)
  expect shown(display) == "one_(t)(w)(o)_ab"
  expect display.press(10) fails :no_such_button(10)
  expect display.set_status(spelled("abc")) fails :status_too_long
  display.set_layout(12, 4, :right)
  expect shown(display) == "one_(t)(w)(o)_ab__"
}

test "the caller's own dots for the marks stay" {
  var display = opened(six_words, 12, Options { caret_dots: 0x80, selection_dots: 0xc0 })
  display.set_caret(0)
  display.set_selection(Span { start: 1, end: 2 })
  display.set_layout(4, 0, :left)
  expect shown(display) == "(o)[n]e_"
}

test "a wider window stops at the end of its line" {
  var display = Display.new(translated("if x/go on far/end"), 8)
  expect display.pan_line(:forward) and in_window(display) == "go on "
  display.set_layout(20, 0, :left)
  expect in_window(display) == "go on far/" and display.begins_line() and display.ends_line()
  expect display.line() == 1 and display.line_count() == 3
}

test "a layout with no room for text changes nothing, and any other dismisses a message" {
  var display = opened(six_words, 8)
  expect display.pan(:forward)
  display.show_message(spelled("hi"))
  before = copy display
  (width, status_cells) = each((4, 4), (4, 5), (0, 0))
  expect display.set_layout(width, status_cells, :left) fails :no_room_for_text
  expect display == before and shown(display) == "hi______"
  display.set_layout(4, 0, :left)
  expect not display.has_message() and shown(display) == "six_"
}

test "the same layout again only dismisses a message" {
  var display = opened(six_words, 8)
  before = copy display
  display.show_message(spelled("hi"), Clock.monotonic() + 1s)
  display.set_layout(8, 0, :left)
  expect display == before
}

// Its window is "efgh", partway through a word of 14 cells.
fn in_long_word() -> Display {
  var display = Display.new(translated("go abcdefghijklmn on up"), 4)
  expect display.pan(:forward) and display.pan(:forward) and in_window(display) == "efgh"
  display
}

test "a window keeps its start inside a word that's still too long" {
  var display = in_long_word()
  (width, window, windows) = each(
    (3, "efg", "go |abc|d|efg|hij|klm|n |on |up$"),
    (6, "efghij", "go |abcd|efghij|klmn |on up$"),
    (13, "efghijklmn on", "go |abcd|efghijklmn on| up$"),
  )

  display.set_layout(width, 0, :left)
  expect in_window(display) == window and windows_of(display).join("|") == windows
}

test "a window goes back to the start of a word that now fits" {
  var display = in_long_word()
  (width, window) = each((14, "abcdefghijklmn"), (40, "abcdefghijklmn on up$"))
  display.set_layout(width, 0, :left)
  expect in_window(display) == window
}

test "a word that no longer fits is cut from its start" {
  var display = Display.new(translated("a elephant"), 12)
  display.set_caret(9)
  display.set_layout(3, 0, :left)
  expect shown(display) == "n[t]_" and windows_of(display) == ["a ", "ele", "pha", "nt$"]
}

test "a held window keeps the cuts that a change of layout made, through an edit elsewhere" {
  var display = in_long_word()
  display.set_layout(6, 0, :left)
  window = each("efghij", "abcd")
  if window == "abcd" { expect display.pan(:back) }
  display.show_message(spelled("hi"))
  revise(edit display, "we go abcdefghijklmn on up", none, [change(0, 0, 3)])
  expect in_window(display) == window
  revise(edit display, "we go abcdefghijklmn on", none, [change(23, 26, 0)])
  display.dismiss_message()
  expect in_window(display) == window
}

test "a window that's following the caret keeps its cut as the reader types" {
  var display = in_long_word()
  display.set_layout(13, 0, :left)
  display.set_caret(17)
  display.follow_caret()
  revise(edit display, "go abcdefghijklmnz on up", 18, [change(17, 17, 1)])
  expect shown(display) == "efghijklmnz[_]_"
}

test "a word is shown whole if an edit makes it fit, whichever part the window had" {
  var display = in_long_word()
  display.set_layout(6, 0, :left)
  if each(true, false) { expect display.pan(:back) }
  revise(edit display, "go abcdef on up", none, [change(9, 17, 0)])
  expect in_window(display) == "abcdef"
}

test "a long word is cut afresh if an edit changes how much of it comes before the window" {
  var display = in_long_word()
  display.set_layout(6, 0, :left)
  revise(edit display, "go zabcdefghijklmn on up", none, [change(3, 3, 1)])
  expect in_window(display) == "zabcde"
}

test "a short window doesn't cut its word short if an edit makes that too long" {
  var display = Display.new(translated("ab"), 2)
  expect display.pan(:forward)
  display.set_layout(4, 0, :left)
  expect display.pan(:back) and in_window(display) == "ab"
  revise(edit display, "abcdefg", none, [change(2, 2, 5)])
  expect in_window(display) == "abcd"
}
