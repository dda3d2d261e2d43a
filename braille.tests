import ./samples { bulleted, drawn, in_window, shown, spelled, translated }

test "panning goes from word to word, and stops at each end" {
  var display = Display.new(translated("Over the hills"), 8)
  expect shown(display) == ",over_!_"
  expect not display.pan(:back)
  expect display.pan(:forward) and shown(display) == "hills___"
  expect not display.pan(:forward) and shown(display) == "hills___"
  expect display.pan(:back) and shown(display) == ",over_!_"
}

test "a button leads to all of the text that its cell stands for" {
  var display = Display.new(translated("Over the hills"), 8)
  expect display.press(each(0, 1)) == :text(Span { start: 0, end: 1 })
  expect display.press(6) == :text(Span { start: 5, end: 8 })
  expect display.press(7) == :text(Span { start: 8, end: 9 })
  expect display.pan(:forward)
  expect display.press(0) == :text(Span { start: 9, end: 10 })
}

test "the button after the last word leads to the end of the text, and later ones to nothing" {
  var display = Display.new(translated("up"), 4)
  expect display.press(2) == :text(Span { start: 2, end: 2 })
  expect display.press(3) == :nothing
}

test "a button that isn't on the display is refused" {
  var display = Display.new(translated("Over the hills"), 4)
  button = each(-1, 4, Int.max_value())
  expect display.press(button) fails :no_such_button(button)
}

test "a display needs a cell for text" {
  expect Display.new(translated("up"), 0) fails :no_room_for_text
  expect Display.new(translated("up"), 4, Options {
    status_cells: each(4, 5),
  }) fails :no_room_for_text
}

test "status cells on the left push the text and its buttons along" {
  var display = Display.new(translated("far away"), 8, Options { status_cells: 3 })
  display.set_status(spelled("12"))
  expect shown(display) == "12_far__" and display.text_cells() == 5
  expect display.press(2) == :status(2)
  expect display.press(3) == :text(Span { start: 0, end: 1 })
  expect display.pan(:forward) and shown(display) == "12_away_"
}

test "status cells can be on the right" {
  options = Options { status_cells: 2, status_side: :right }
  var display = Display.new(translated("far away"), 7, options)
  display.set_status(spelled("12"))
  expect shown(display) == "far__12"
  expect display.press(0) == :text(Span { start: 0, end: 1 })
  expect display.press(4) == :nothing
  expect display.press(5) == :status(0)
}

test "a status replaces all of the one before, and one that's too long is refused" {
  var display = Display.new(translated("up"), 5, Options { status_cells: 2 })
  display.set_status(spelled("12"))
  display.set_status(spelled("3"))
  expect display.set_status(spelled("456")) fails :status_too_long
  expect shown(display) == "3_up_"
}

test "the window follows the caret in both directions" {
  var display = Display.new(translated("Over the hills and far"), 8)
  display.set_caret(0)
  expect shown(display) == "[,]over_!_"
  display.set_caret(22)
  expect shown(display) == "and_far[_]"
  display.set_caret(each(5, 6, 7))
  expect shown(display) == ",over_[!]_"
  display.set_caret(none)
  expect shown(display) == ",over_!_"
}

test "tracking waits from when the reader pans until the caret is asked for" {
  var display = Display.new(translated("one two six ten"), 4)
  display.set_caret(4)
  expect display.pan(each(Direction.all))
  panned = shown(display)
  display.set_caret(13)
  expect shown(display) == panned and not display.is_tracking
  display.follow_caret()
  expect shown(display) == "t[e]n_"
  display.set_caret(5)
  expect shown(display) == "t[w]o_"
}

test "panning past the caret shows it, and doesn't start tracking" {
  var display = Display.new(translated("one two six"), 4)
  expect display.pan(:forward)
  display.set_caret(8)
  expect display.pan(:forward) and shown(display) == "[s]ix_"
  display.set_caret(0)
  expect shown(display) == "six_"
}

test "a pan that can't move doesn't stop tracking" {
  var display = Display.new(translated("one two"), 4)
  expect not display.pan(:back) and display.is_tracking
}

test "only a button over the text ends the panning, and it leaves the window where it is" {
  var display = Display.new(translated("one two six"), 6, Options { status_cells: 1 })
  display.set_caret(0)
  expect display.pan(:forward)
  expect display.press(0) == :status(0) and display.press(5) == :nothing
  expect not display.is_tracking
  expect display.press(2) == :text(Span { start: 5, end: 6 })
  expect shown(display) == "_two__" and display.is_tracking
}

test "a button on the second half of a split sign doesn't send the window back" {
  var display = Display.new(translated("eBay"), 2)
  expect shown(display) == "e," and display.pan(:forward)
  expect display.press(0) == :text(Span { start: 1, end: 2 })
  display.set_caret(1)
  expect shown(display) == "[b]a"
}

test "the caret stays on a repeat of its text that's in view, and otherwise goes to the first" {
  var display = Display.new(drawn("age/ann/bob/(age)[ ]41"), 8)
  display.pan_to_line(3)
  expect display.press(0) == :text(Span { start: 0, end: 1 })
  display.set_caret(0)
  expect shown(display) == "[a]ge_41__" and display.line() == 3
  display.set_caret(4)
  display.set_caret(0)
  expect in_window(display) == "age/" and display.line() == 0
}

test "a caret past the end of the text is refused" {
  var display = Display.new(translated("up"), 3)
  display.set_caret(1)
  expect display.set_caret(3) fails :outside_text(3)
  expect shown(display) == "u[p]_"
}

test "the caret can have another shape, and can blink" {
  var display = Display.new(translated("ab"), 2, Options { caret_dots: 0xff })
  display.set_caret(1)
  expect display.row() == [1, 0xff]
  expect display.row(with_caret: false) == [1, 2]
}

test "a cell is marked if any of its text is selected, and the caret shows within a selection" {
  var display = Display.new(translated("On the go"), 9)
  display.set_selection(Span.between(4, 0))
  expect shown(display) == "(,)(o)(n)(_)(!)_go_"
  display.set_selection(Span.between(5, 9))
  display.set_caret(7)
  expect shown(display) == ",on_(!)(_)[g](o)_"
  display.set_selection(each(none, some(Span.between(4, 4))))
  expect shown(display) == ",on_!_[g]o_"
}

test "the selection can have another shape, which adds to the caret's and outlasts its blink" {
  options = Options { caret_dots: 0x10, selection_dots: 0x21 }
  var display = Display.new(translated("abd"), 3, options)
  display.set_selection(Span.between(0, 2))
  expect display.row() == [0x21, 0x23, 4]
  display.set_caret(1)
  expect display.row() == [0x21, 0x33, 4]
  expect display.row(with_caret: false) == [0x21, 0x23, 4]
}

test "a selection stays marked in every window, and doesn't move the window" {
  var display = Display.new(translated("one two"), 4)
  display.set_selection(Span.between(5, 6))
  expect shown(display) == "one_"
  expect display.pan(:forward) and shown(display) == "t(w)o_"
}

test "a selection past the end of the text is refused" {
  var display = Display.new(translated("up"), 3)
  display.set_selection(Span.between(0, 1))
  expect display.set_selection(Span.between(0, 3)) fails :outside_text(3)
  expect shown(display) == "(u)p_"
}

test "panning to a position holds the window there, as any pan does" {
  var display = Display.new(translated("one two six"), 4)
  display.show_message(spelled("hi"))
  display.pan_to(11)
  display.set_caret(0)
  expect shown(display) == "six_"
  expect display.pan_to(12) fails :outside_text(12)
  display.pan_to(5)
  expect shown(display) == "two_"
}

test "position 0 shows a leading bullet, and other positions and the caret go to their text" {
  var display = Display.new(bulleted(["welcome"]), 8)
  expect display.pan(:forward) and shown(display) == "welcome_"
  display.pan_to(0)
  expect shown(display) == "0_______" and not display.pan(:back)
  if each(true, false) {
    display.pan_to(1)
    expect shown(display) == "welcome_"
  } else {
    display.set_caret(0)
    display.follow_caret()
    expect shown(display) == "[w]elcome_"
  }
}

test "position 0 shows the first window, though a later one has a cell for it too" {
  var display = Display.new(translated("Up"), 1)
  expect display.pan(:forward) and shown(display) == "u"
  display.pan_to(0)
  expect shown(display) == ","
}

test "each problem says what's wrong" {
  expect "{Problem.no_room_for_text}" == "the display has no cells for text"
  expect "{Problem.no_such_button(40)}" == "the display has no button 40"
  expect "{Problem.status_too_long}" == "the status is longer than Options.status_cells"
  expect "{Problem.outside_text(9)}" == "position 9 is past the end of the text"
  expect "{Problem.empty_message}" == "the message has no cells"
  expect "{Problem.no_such_line(3)}" == "the document has no line 3"
  expect "{Problem.bad_changes}"
    == "the changes overlap, are out of order, or don't fit the old and new text"
}
