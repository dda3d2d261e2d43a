import ./braille { Display, Options, Span }
import ./samples { shown, spelled, translated }

// A display that's following the caret, in its second window.
fn in_second_window() -> Display {
  var display = Display.new(translated("one two six"), 5, Options { status_cells: 1 })
  display.set_status(spelled("9"))
  display.set_selection(Span.between(4, 6))
  display.set_caret(6)
  display
}

const earlier_row = "9(t)(w)[o]_"

test "a message covers the text and its marks, and leaves the status" {
  var display = in_second_window()
  expect shown(display) == earlier_row
  display.show_message(spelled("ok"))
  expect shown(display) == "9ok__" and display.has_message()
}

type Ending = dismissal | deadline | button | pan_forward | pan_back

test "the earlier window returns, however a message ends" {
  var display = in_second_window()
  if each(false, true) { expect display.pan(:forward) }
  before = copy display
  now = Clock.monotonic()
  display.show_message(spelled("ok"), now + 2s)
  match each(Ending.all) {
    :dismissal => display.dismiss_message()
    :deadline => display.tick(now + 2s)
    :button => expect display.press(each(1..5)) == :message
    :pan_forward => expect display.pan(:forward)
    :pan_back => expect display.pan(:back)
  }

  expect display == before
}

test "a long message pans by words, and stays for a reader who pans it" {
  var display = in_second_window()
  now = Clock.monotonic()
  display.show_message(spelled("no_such_folder"), now + 2s)
  expect shown(display) == "9no__"
  for row in ["9such", "9____", "9fold", "9er__"] {
    expect display.pan(:forward)
    display.tick(now + 1h)
    expect shown(display) == row
  }

  expect display.pan(:back) and shown(display) == "9fold"
}

test "a newer message replaces the older one and its deadline" {
  var display = in_second_window()
  now = Clock.monotonic()
  display.show_message(spelled("old"), now + 1s)
  display.show_message(spelled("new"), now + 3s)
  expect display.deadline() == now + 3s
  display.tick(now + 2999ms)
  expect shown(display) == "9new_"
  display.tick(now + 3s)
  expect shown(display) == earlier_row and display.deadline() is none
}

test "a caret that moves during a message isn't followed until it moves again" {
  var display = in_second_window()
  display.show_message(spelled("ok"))
  display.set_caret(0)
  expect shown(display) == "9ok__"
  display.dismiss_message()
  expect shown(display) == "9(t)(w)o_"
  display.set_caret(1)
  expect shown(display) == "9o[n]e_"
}

test "asking for the caret dismisses a message, and a status button doesn't" {
  var display = in_second_window()
  display.show_message(spelled("ok"))
  expect display.press(0) == :status(0) and display.has_message()
  display.follow_caret()
  expect shown(display) == earlier_row
}

test "an empty message is refused" {
  var display = in_second_window()
  expect display.show_message([]) fails :empty_message
  expect shown(display) == earlier_row
}
