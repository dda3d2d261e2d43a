import ./samples { shown, translated }

test "panning goes from word to word, and stops at each end" {
  var display = Display.new(translated("Over the hills"), 8)
  expect shown(display) == ",over_!_"
  expect not display.pan_back()
  expect display.pan_forward() and shown(display) == "hills___"
  expect not display.pan_forward() and shown(display) == "hills___"
  expect display.pan_back() and shown(display) == ",over_!_"
}

test "a button leads to all of the text that its cell stands for" {
  var display = Display.new(translated("Over the hills"), 8)
  expect display.press(each(0, 1)) == :text(Span { start: 0, end: 1 })
  expect display.press(6) == :text(Span { start: 5, end: 8 })
  expect display.press(7) == :text(Span { start: 8, end: 9 })
  expect display.pan_forward()
  expect display.press(0) == :text(Span { start: 9, end: 10 })
}

test "the button after the last word leads to the end of the text, and later ones to nothing" {
  var display = Display.new(translated("up"), 4)
  expect display.press(2) == :text(Span { start: 2, end: 2 })
  expect display.press(3) == :nothing
}

test "a button that isn't on the display is refused" {
  var display = Display.new(translated("Over the hills"), 4)
  button = each(-1, 4, Int.max_value())
  expect display.press(button) fails :no_such_button(button)
}

test "a display needs a cell for text" {
  expect Display.new(translated("up"), 0) fails :no_room_for_text
  expect Display.new(translated("up"), 4, Options {
    status_cells: each(4, 5),
  }) fails :no_room_for_text
}

test "status cells on the left push the text and its buttons along" {
  var display = Display.new(translated("far away"), 8, Options { status_cells: 3 })
  display.set_status("12")
  expect shown(display) == "12_far__"
  expect display.press(2) == :status(2)
  expect display.press(3) == :text(Span { start: 0, end: 1 })
  expect display.pan_forward() and shown(display) == "12_away_"
}

test "status cells can be on the right" {
  options = Options { status_cells: 2, status_side: :right }
  var display = Display.new(translated("far away"), 7, options)
  display.set_status("12")
  expect shown(display) == "far__12"
  expect display.press(0) == :text(Span { start: 0, end: 1 })
  expect display.press(4) == :nothing
  expect display.press(5) == :status(0)
}

test "a status replaces all of the one before, and one that's too long is refused" {
  var display = Display.new(translated("up"), 5, Options { status_cells: 2 })
  display.set_status("12")
  display.set_status("3")
  expect display.set_status("456") fails :status_too_long
  expect shown(display) == "3_up_"
}
