import ./samples { shown, translated }

test "panning goes from word to word, and stops at each end" {
  var display = Display.new(translated("Over the hills"), 8)
  expect shown(display) == ",over_!_"
  expect not display.pan_back()
  expect display.pan_forward() and shown(display) == "hills___"
  expect not display.pan_forward() and shown(display) == "hills___"
  expect display.pan_back() and shown(display) == ",over_!_"
}

test "a button leads to all of the text that its cell stands for" {
  var display = Display.new(translated("Over the hills"), 8)
  expect display.press(each(0, 1)) == :text(Span { start: 0, end: 1 })
  expect display.press(6) == :text(Span { start: 5, end: 8 })
  expect display.press(7) == :text(Span { start: 8, end: 9 })
  expect display.pan_forward()
  expect display.press(0) == :text(Span { start: 9, end: 10 })
}

test "the button after the last word leads to the end of the text, and later ones to nothing" {
  var display = Display.new(translated("up"), 4)
  expect display.press(2) == :text(Span { start: 2, end: 2 })
  expect display.press(3) == :nothing
}

test "a button that isn't on the display is refused" {
  var display = Display.new(translated("Over the hills"), 4)
  button = each(-1, 4, Int.max_value())
  expect display.press(button) fails :no_such_button(button)
}

test "a display needs a cell for text" {
  expect Display.new(translated("up"), 0) fails :no_room_for_text
}
