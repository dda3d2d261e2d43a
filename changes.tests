import ./braille { Display }
import ./samples { change, shown, translated }

// A display of 8 cells that has been panned forward.
fn reading(text: Str, pans: Int = 1) -> Display {
  var display = Display.new(translated(text), 8)
  for _ in 0..pans { expect display.pan(:forward) }
  display
}

test "changes that couldn't have made the new text are refused" {
  var display = reading("one two six ten far off")
  before = copy display
  lists: List<List<Change>> = [
    [],
    [change(0, 4, 0)],
    [change(0, 5, 0), change(4, 7, 0)],
    [change(4, 8, 0), change(0, 4, 0)],
    [change(16, 24, 0)],
    [change(0, 8, 0), change(4, 4, 0)],
    // These sizes would add up to the right one if their sum wrapped.
    [change(0, 8, 0)] + List.filled(256, change(8, 8, 1 << 56)),
  ]

  changes = lists[each(0..7)]
  expect display.set_document(translated("six ten far off"), none, changes) fails :bad_changes
  expect display == before
}

test "changes may touch" {
  var display = reading("one two six ten far off")
  display.set_document(translated("six ten far off"), none, [change(0, 4, 0), change(4, 8, 0)])
  expect shown(display) == "six_ten_"
}
