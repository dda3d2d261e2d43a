// When the caret deletes the text or the break just before its window, the reader feels what's
// left.

import ../braille { Display, Document, Word }
import ../samples {
  cells_of, change, drawn, in_window, opened, reading, revise, shown, spelled, translated, typing,
  whereabouts, windows_of,
}
import ../tests/unique_text { Editor, WordSizes }

test "deleting backward from the end shows the text that's left" {
  text = "one two six"
  var display = Display.new(translated(text), 8)
  display.set_caret(text.size)
  for row in ["si[_]_____", "s[_]______", "[_]_______", "one_two[_]", "one_tw[_]_", "one_t[_]__"] {
    left = display.document.text_size - 1
    display.set_document(translated(text[..left]), left)
    expect shown(display) == row
  }
}

test "deleting backward from the window's first cell shows the word that's being deleted" {
  var display = Display.new(translated("one twin far"), 8)
  display.set_caret(8)
  expect shown(display) == "[_]far____"
  display.set_document(translated("one twi far"), 7)
  expect shown(display) == "one_twi[_]"
}

test "a window that's following the caret shows typing and deleting, as it does with no list" {
  var display = reading("one twin far", pans: 0)
  display.set_caret(8)
  display.set_document(translated("one twi far"), 7, [change(7, 8, 0)])
  expect shown(display) == "one_twi[_]"
  display.set_document(translated("one twine far"), 9, [change(7, 7, 2)])
  expect shown(display) == "twine[_]__" and display.is_tracking
}

test "a backspace that undoes a contraction is felt" {
  (was, now, row) = each(
    ("we saw the/end", "we saw th/end", "th[_]_____"),
    ("we saw the cat", "we saw th cat", "th[_]cat__"),
  )
  var display = typing(was, 10)
  expect shown(display).starts_with("[_]")
  revise(edit display, now, 9, [change(9, 10, 0)])
  expect shown(display) == row
}

test "a window that the reader panned to keeps its start through that backspace" {
  var display = typing("we saw the cat", 0)
  expect display.pan(:forward)
  revise(edit display, "we saw th cat", 9, [change(9, 10, 0)])
  expect in_window(display) == " cat$"
}

test "a backspace is felt after a pan, if the caret is asked for first" {
  var display = typing("we saw the cat", 10)
  expect display.pan(:back) and display.pan(:forward)
  display.follow_caret()
  revise(edit display, "we saw th cat", 9, [change(9, 10, 0)])
  expect in_window(display) == "th cat$" and shown(display) == "th[_]cat__"
}

test "a backspace is felt during a message only if the caret is asked for first" {
  var display = typing("we saw the cat", 10)
  display.show_message(spelled("ok"))
  (asks_first, row) = each((true, "th[_]cat__"), (false, "[_]cat____"))
  if asks_first { display.follow_caret() }
  revise(edit display, "we saw th cat", 9, [change(9, 10, 0)])
  display.follow_caret()
  expect shown(display) == row
}

test "a backspace is felt though hidden markup lies between it and the window" {
  var display = Display.new(drawn("one twin<xxx> far"), 8)
  display.set_caret(8)
  expect shown(display) == "[_]far____"
  revise(edit display, "one twi<xxx> far", 7, [change(7, 8, 0)], drawn)
  expect in_window(display) == "one twi " and shown(display) == "one_twi[_]"
}

test "a backspace is felt though a count of characters changes with it" {
  var display = typing("9/one four/end", 10)
  display.set_document(translated("8/one fou/end"), 9, [change(0, 1, 1), change(9, 10, 0)])
  expect shown(display) == "one_fou[_]"
}

test "the window follows the caret onto a new line, and back when it deletes the break" {
  var display = opened("one two")
  display.set_caret(7)
  revise(edit display, "one two/", 8, [change(7, 7, 1)])
  expect shown(display) == "[_]_______" and whereabouts(display) == "|$| in 1 of 2"
  revise(edit display, "one two", 7, [change(7, 8, 0)])
  expect shown(display) == "one_two[_]" and whereabouts(display) == "|one two$| in 0 of 1"
}

test "the caret can split a line and join it again, wherever it is" {
  text = "a to b/c"
  (at, below, joined) = each(
    (2, "[t]o_b____", "a_[t]o_b__"),
    (3, "[o]_b_____", "a_t[o]_b__"),
    (4, "[_]b______", "a_to[_]b__"),
    (6, "[_]_______", "a_to_b[_]_"),
  )

  var display = opened(text)
  display.set_caret(at)
  revise(edit display, text[..at] + "/" + text[at..], at + 1, [change(at, at, 1)])
  expect shown(display) == below and display.line() == 1
  revise(edit display, text, at, [change(at, at + 1, 0)])
  expect shown(display) == joined and display.line() == 0
}

test "the line before is felt when the caret turns a break into a space" {
  var display = opened("one/two")
  display.set_caret(4)
  revise(edit display, "one two", each(3, 4), [change(3, 4, 1)])
  expect in_window(display) == "one two$"
}

test "the line before is felt when the caret deletes a newline that has no cell" {
  first = Word { cells: cells_of("ab", 0), spaces: cells_of("_", 2) }
  lines = Document.new([Word { ..first, ends_line: true }, Word { cells: cells_of("cd", 4) }], 6)
  var display = Display.new(lines, 8)
  display.set_caret(4)
  display.set_document(translated("ab cd"), 3, [change(3, 4, 0)])
  expect shown(display) == "ab_[c]d___"
}

test "the text before is felt when a label goes from just before the caret's window" {
  var display = Display.new(drawn("one[ item] far"), 8)
  display.set_caret(3)
  expect shown(display) == "[_]far____"
  revise(edit display, "one far", 3, [], drawn)
  expect shown(display) == "one[_]far_"
}

test "the caret keeps its own window if it deletes a break after a word that fills one" {
  var display = opened("elephant/")
  display.set_caret(9)
  revise(edit display, "elephant", 8, [change(8, 9, 0)])
  expect shown(display) == "[_]_______" and whereabouts(display) == "$| in 0 of 1"
}

test "the line before is felt when the caret deletes a newline and an indent" {
  (was, at, now, caret, edit_made, width, row) = each(
    ("one/  two", 6, "one two", 4, change(3, 6, 1), 8, "one_[t]wo_"),
    ("call /    next/end", 10, "call next/end", 5, change(5, 10, 0), 12, "call_[n]ext___"),
  )

  var display = typing(was, at, width)
  revise(edit display, now, caret, [edit_made])
  expect shown(display) == row
}

test "words that the caret replaces just before the window are felt" {
  var display = typing("one twin far", 8)
  revise(edit display, "a b far", 3, [change(0, 8, 3)])
  expect shown(display) == "a_b[_]far_"
}

test "a window keeps its start if the caret didn't delete the text just before it" {
  (text, caret, edit_made, row) = each(
    ("one win far", 7, change(4, 5, 0), "[_]far____"),
    ("ne twin far", 7, change(0, 1, 0), "[_]far____"),
    ("one twin fa", 8, change(11, 12, 0), "[_]fa_____"),
    ("one twin ar", 9, change(9, 10, 0), "_[a]r_____"),
    ("one twi far", 9, change(7, 8, 0), "_f[a]r____"),
  )

  var display = typing("one twin far", 8)
  revise(edit display, text, caret, [edit_made])
  expect shown(display) == row
}

test "a window that's following the caret keeps its start through a deletion elsewhere" {
  var display = Display.new(translated("a one twin far"), 10)
  display.set_caret(10)
  (text, caret, row) =
    each(("one twin far", 8, "[_]far______"), ("a one twi far", 10, "_[f]ar______"))
  display.set_document(translated(text), caret)
  expect shown(display) == row
}

test "a window that's following the caret keeps its start if a break goes away from the caret" {
  var display = opened("one/two")
  display.set_caret(6)
  revise(edit display, "one two", 6, [change(3, 4, 1)])
  expect shown(display) == "tw[o]_____"
}

test "a listed deletion of earlier text isn't mistaken for a backspace, though the dots allow it" {
  var display = typing("one aaaa far", 8)
  display.set_document(translated("one aaa far"), 7, [change(4, 5, 0)])
  expect shown(display) == "[_]far____"
}

test "with no list, edits on both sides of a window's start aren't mistaken for one deletion" {
  var display = typing("9/one twin far", 14)
  display.set_document(translated("8/one twin fa"), 13)
  expect shown(display) == "_fa[_]____"
}

test "with no list, a window keeps its start if the text was shortened somewhere else" {
  var display = typing("one twin far off up", 8)
  display.set_document(translated(each("ne twin far off u", "one win far off up")), 7)
  expect shown(display) == "[_]far_off"
}

test "with no list, a window that begins with a repeat keeps its start through a later deletion" {
  var display = Display.new(drawn("age/(age)[ ]41/last"), 8)
  display.pan_to_line(1)
  display.set_caret(0)
  display.follow_caret()
  display.set_document(drawn("age/(age)[ ]41/"), 0)
  expect in_window(display) == "age 41/" and display.line() == 1
}

test "with no list, a deletion that could have been at the caret is taken to be there" {
  (was, at, now, caret, row) = each(
    ("9/thththth", 7, "9/ththth", 5, "t[h]"),
    ("9/A/A/Ath%", 7, "9/A/Ath%", 5, "a[t]"),
    ("9//eetheee", 8, "9//eethee", 7, "[!]e"),
  )

  var display = typing(was, at, 1)
  display.set_layout(2, 0, :left)
  display.set_document(translated(now), caret)
  expect shown(display) == row
}

test "a backspace before a window's earliest text counts, though the window begins with a sign" {
  var display = typing("9/% a%%%", 4, 2)
  display.set_layout(3, 0, :left)
  revise(edit display, "9/%a%%%", 3, [change(3, 4, 0)])
  expect shown(display) == "%[a]_"
}

// "the" is contracted, a capital takes two cells, and a percent sign is written first in its word.
table Piece | text: Str {
  letter    | "a"
  start     | "th"
  ending    | "e"
  the       | "the"
  capital   | "A"
  percent   | "%"
  space     | " "
  newline   | "/"
}

type Pieces = List<Piece> where it.size <= 12
type Few = Int where 1 <= it <= 4
type Width = Int where 1 <= it <= 6

test "deleting just before a window that's following the caret divides the windows from the top" (
  pieces: Pieces,
  widths: (Width, Width),
  position: Size,
  deleted: Few,
  has_count: Bool,
) {
  text = "9/" + pieces.map(piece => piece.text).join("")

  // A change of layout leaves windows that dividing from the top wouldn't make.
  var display = typing(text, position % (text.size + 1), widths.0)
  display.set_layout(widths.1, 0, :left)
  end = display.window().map(cell => cell.source.start).min() else panic("it has a cell")
  display.set_caret(end)
  if end <= 2 or display.document.cells.count(cell => cell.source.has(end)) > 1 { return }
  start = max(end - deleted, 2)
  edited = text[..start] + text[end..]
  if has_count {
    display.set_document(translated("1" + edited), start + 1, [
      change(0, 1, 2),
      change(start, end, 0),
    ])
  } else {
    revise(edit display, edited, start, [change(start, end, 0)])
  }

  expect windows_of(display) == windows_of(Display.new(display.document, widths.1))
}

type TextCells = Int where 1 <= it <= 8
type WordIndex = Int where 0 <= it <= 40

// How many characters go along with the one just before the caret.
type ExtraCount = Int where 0 <= it <= 4

test "deleting backward brings the text before the caret into view, if there's room" (
  sizes: WordSizes,
  width: TextCells,
  word: WordIndex,
  deletions: List<ExtraCount>,
) {
  var editor = Editor.new(sizes)
  var display = Display.new(editor.document(), width)

  // The caret is on a space or at the end, so its cell needs no others beside it.
  var caret = editor.text.size
  if word < sizes.size { caret = sizes[..word + 1].sum(size => size + 1) - 1 }
  display.set_caret(caret)
  for count in deletions {
    was_first = display.window()[0].source.start == caret
    start = max(caret - count - 1, 0)
    editor.replace(start, caret, [])
    caret = start
    display.set_document(editor.document(), caret)
    var probe = copy display
    if was_first and display.window()[0].source.start == caret and probe.pan(:back) {
      expect probe.window().size == width
    }
  }
}
