// What an edit does to a held window, which is one that isn't following the caret, with or without
// a list of changes.

import ../braille { Display, Span }
import ../samples {
  change, in_window, opened, reading, revise, shown, spelled, translated, whereabouts,
}

// Breaks that come and go.

test "a held window keeps its cells when a line comes before it, and when it's joined to one" {
  var display = opened("one/two six/ten")
  expect display.pan_line(:forward)
  display.show_message(spelled("hi"))
  expect whereabouts(display) == "|two six/| in 1 of 3"
  revise(edit display, "new/one/two six/ten", none, [change(0, 0, 4)])
  display.dismiss_message()
  expect whereabouts(display) == "|two six/| in 2 of 4"
  revise(edit display, "new/one two six/ten", none, [change(7, 8, 1)])
  expect whereabouts(display) == "two six/| in 1 of 3"
  expect display.pan(:back) and in_window(display) == "one "
}

test "a break that comes inside a held window ends it" {
  var display = opened("one two six ten far off")
  expect display.pan(:forward)
  revise(
    edit display,
    "one two six/ten far off",
    none,
    if each(true, false) { [change(11, 12, 1)] } else { [] },
  )
  expect in_window(display) == "six/"
  expect display.pan(:forward) and in_window(display) == "ten far "
}

test "a held window keeps its cells when the break at either of its ends goes" {
  var display = opened("a/two/b")
  expect display.pan(:forward)
  (text, window) = each(("a two/b", "two/"), ("a/two b", "two "), ("a two b", "two "))
  revise(edit display, text, none, [])
  expect in_window(display) == window
}

test "a held window keeps its indent when its line is joined to the one before" {
  var display = opened("if x/  go/end")
  expect display.pan_line(:forward)
  revise(edit display, "if x  go/end", none, [change(4, 5, 0)])
  expect whereabouts(display) == "  go/| in 0 of 2"
}

test "a held window keeps its cells when a newline is put in before the space before it" {
  var display = opened("one two six ten far off")
  expect display.pan(:forward)
  revise(edit display, "one two/ six ten far off", none, [change(7, 7, 1)])
  expect in_window(display) == "six ten "
}

type Key = letter | space | newline
type Keys = List<Key> where it.size <= 16
type Width = Int where 1 <= it <= 4

table char_of(key: Key) -> Str {
  :letter  => "a"
  :space   => " "
  :newline => "/"
}

test "a newline that's typed or deleted outside a held window's words leaves it its cells" (
  keys: Keys,
  width: Width,
  position: Size,
  place: Size,
) {
  text = keys.map(key => char_of(key)).join("")
  var display = Display.new(translated(text), width)
  display.pan_to(position % (text.size + 1))
  before = display.window().map(cell => cell.dots)
  start = display.window()[0].source.start
  end = start + before.size
  at = place % (text.size + 1)
  (removed, typed) = if text.get(at) == '/' { each((1, ""), (0, "/")) } else { (0, "/") }
  is_before = at + removed <= start
    and (text[at + removed..start].bytes.any(char => char != 'a')
      or (removed == 1 and text.get(start) != 'a'))
  is_after = at >= end and text[end - 1..at].bytes.any(char => char != 'a')
  edited = text[..at] + typed + text[at + removed..]
  if not (is_before or is_after) { return }

  // With no list, an edit that could have been at the window's start is taken to be there.
  is_unclear = edited == text[..start] + typed + text[min(start + removed, text.size)..]
  if each(true, false) or is_unclear {
    display.set_document(translated(edited), none, [change(at, at + removed, typed.size)])
  } else {
    display.set_document(translated(edited), none)
  }

  expect display.window().map(cell => cell.dots) == before
  expect display.window()[0].source.start
    == if is_before { start + typed.size - removed } else { start }
}

test "a newline that's put in at a held window's start is shown" {
  var display = opened("one two six ten far off")
  expect display.pan(:forward)
  revise(edit display, "one two /six ten far off", none, [change(8, 8, 1)])
  expect in_window(display) == "/"
  expect display.pan(:forward) and in_window(display) == "six ten "
}

// Text that's cut off before the window.

test "if the text is cut off before a held window, its last words are shown" {
  var display = Display.new(translated("one two six ten far off"), 8)
  expect display.pan(:forward) and display.pan(:forward)
  display.set_document(translated("one two six"), 11)
  expect shown(display) == "six[_]____" and not display.is_tracking
  expect display.pan(:back) and shown(display) == "one_two_"
}

test "after a cut, the end of the text is left out if the last words fill their window" {
  var display = Display.new(translated("one two six ten far off"), 8)
  expect display.pan(:forward) and display.pan(:forward)
  display.set_document(translated("one two "), 8)
  expect shown(display) == "one_two_"
  expect display.pan(:forward) and shown(display) == "[_]_______"
}

test "a cut leaves a blank window if it was blank already, or there's no text" {
  var display = Display.new(translated("one two six ten "), 8)
  (position, text) = each((16, "one two "), (8, ""))
  display.pan_to(position)
  display.set_document(translated(text), none)
  expect shown(display) == "________" and display.window().size == 1
}

test "a cut leaves a held window on the last words, as it does with no list" {
  var display = reading("one two six ten far off", pans: 2)
  display.set_selection(Span.between(8, 10))
  if each(true, false) {
    display.set_document(translated("one two six"), 11, [change(11, 23, 0)])
    expect shown(display) == "six[_]____" and not display.is_tracking
    expect display.pan(:back) and shown(display) == "one_two_"
  } else {
    display.set_document(translated("one two "), 8, [change(8, 23, 0)])
    expect shown(display) == "one_two_" and not display.is_tracking
    expect display.pan(:forward) and shown(display) == "[_]_______"
  }
}

test "a cut leaves a held window on the last line that has any text" {
  var display = opened("a/b/c")
  display.pan_to(4)
  revise(edit display, "a/b/", none, [change(4, 5, 0)])
  expect in_window(display) == "b/"
}

test "a message stays through a cut, and then the last words are shown" {
  var display = Display.new(translated("one two six ten far off"), 8)
  display.set_caret(16)
  display.show_message(spelled("ok"))
  display.set_document(translated("one two six"), 0)
  expect shown(display) == "ok______"
  display.dismiss_message()
  expect shown(display) == "six_____" and display.is_tracking
}
