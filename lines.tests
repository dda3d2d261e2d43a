import ./braille { Cell, Change, Display, Document, Span, Word }
import ./samples { change, in_window, shown, spelled, translated }

fn opened(text: Str) -> Display { Display.new(translated(text), 8) }

// Pans to the end, and checks that panning back retraces the same windows.
fn windows_of(document: Document) -> List<Text> {
  var display = Display.new(document, 8), seen: List<Text> = [in_window(display)]
  while display.pan(:forward) { seen.push(in_window(display)) }
  for index, window in reverse seen {
    expect in_window(display) == window and display.pan(:back) == (index > 0)
  }

  seen
}

fn cells_of(text: Str, start: Size) -> List<Cell> {
  dots = spelled(text)
  List.filled_by(dots.size, i => Cell {
    dots: dots[i],
    source: Span { start: start + i, end: start + i + 1 },
  })
}

// Gives a new text with no caret, and tries it both with its list of changes and with none.
fn revise(edit display: Display, text: Str, changes: [Change]) {
  if each(true, false) {
    display.set_document(translated(text), none, changes)
  } else {
    display.set_document(translated(text), none)
  }
}

test "every line begins a window, and an empty one has its own" {
  expect windows_of(translated("if x/  go/end//run")) == ["if x/", "  go/", "end/", "/", "run$"]
}

test "a newline has a button, and the cells after it have none" {
  var display = opened("if x/  go/end//run")
  expect shown(display) == "if_x____"
  expect display.press(4) == :text(Span { start: 4, end: 5 })
  expect display.press(5) == :nothing
}

test "a newline that doesn't fit gets a window, as does the end of the text after a final break" {
  expect windows_of(translated("elephant/hi/")) == ["elephant", "/", "hi/", "$"]
}

test "a mark needs no space, and never makes a line that has no cell" {
  ab = Word { cells: cells_of("ab", 0), ends_line: true }
  cd = Word { cells: cells_of("cd", 2) }
  mark = Word { cells: [], ends_line: true }
  words: List<List<Word>> = [
    [ab, mark, cd],
    [mark, ab, cd],
    [Word { ..ab, ends_line: false }, mark, cd],
  ]
  document = Document.new(words[each(0..3)], 4)
  expect windows_of(document) == ["ab", "cd$"]
}

test "a break that comes inside a held window ends it" {
  var display = opened("one two six ten far off")
  expect display.pan(:forward)
  revise(
    edit display,
    "one two six/ten far off",
    if each(true, false) { [change(11, 12, 1)] } else { [] },
  )
  expect in_window(display) == "six/"
  expect display.pan(:forward) and in_window(display) == "ten far "
}

test "a held window keeps its cells when the break at either of its ends goes" {
  var display = opened("a/two/b")
  expect display.pan(:forward)
  (text, window) = each(("a two/b", "two/"), ("a/two b", "two "), ("a two b", "two "))
  revise(edit display, text, [])
  expect in_window(display) == window
}

test "a newline that's put in at a held window's start is shown" {
  var display = opened("one two six ten far off")
  expect display.pan(:forward)
  revise(edit display, "one two /six ten far off", [change(8, 8, 1)])
  expect in_window(display) == "/"
  expect display.pan(:forward) and in_window(display) == "six ten "
}

test "a cut leaves a held window on the last line that has any text" {
  var display = opened("a/b/c")
  display.pan_to(4)
  revise(edit display, "a/b/", [change(4, 5, 0)])
  expect in_window(display) == "b/"
}
