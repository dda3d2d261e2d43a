// Edits a text whose cells can be told apart by their dots, and gives no list of changes.

import braille { Cell, Direction, Display, Document, Span, Word }
import ./model/drawing { DrawnWord, made_words, text_size }
import ./unique_text { Editor, WordSizes }

type Few = Int where 0 <= it <= 4
type Position = Int where 0 <= it <= 40
type Pans = Int where 0 <= it <= 7
type TextCells = Int where 1 <= it <= 8

// These limits keep the dots from running out.
type Typed = List<Bool> where it.size <= 6
type Edits = List<Edit> where it.size <= 4
type Steps = List<Step> where it.size <= 16

// In `typed`, true is a space and false is a letter.
data Edit { at: Position, removed: Few, typed: Typed }
type Step = pan(Direction) | resize(TextCells) | revise(Edit) | revise_under_message(Edit, Position)

// Makes the edit, and checks that it disturbed the reader no more than it had to.
fn check_edit(edit display: Display, edit editor: Editor, change: Edit, caret: Position?) {
  start = change.at % (editor.text.size + 1)
  end = min(start + change.removed, editor.text.size)
  window = copy display.window()
  first = window[0].source.start
  is_apart = editor.is_apart(start, end, window)
  unread = editor.text[first..].map(sign => sign.dots)
  editor.replace(start, end, change.typed)
  display.set_document(editor.document(), caret.map(at => Size(at % (editor.text.size + 1))))

  // Nothing that the reader has yet to read gets behind them.
  behind = editor.text[..display.window()[0].source.start]
  expect not behind.any(sign => unread.has(sign.dots))
  if start >= first { expect behind.size <= first }

  // Nor are they left with a blank display, if they had text and there's still some.
  if not (unread.is_empty() or editor.text.is_empty()) { expect behind.size < editor.text.size }
  if is_apart {
    expect display.window().map(cell => cell.dots) == window.map(cell => cell.dots)
  }
}

test "an edit apart from the window doesn't change it, and buttons lead to the new text" (
  sizes: WordSizes,
  width: TextCells,
  steps: Steps,
) {
  var editor = Editor.new(sizes)
  var display = Display.new(editor.document(), width)
  for step in steps {
    match step {
      :pan(direction) => _ = display.pan(direction)
      :resize(cells) => display.set_layout(cells, 0, :left)
      :revise(change) => check_edit(edit display, edit editor, change, none)
      :revise_under_message(change, caret) => {
        display.show_message([1])
        check_edit(edit display, edit editor, change, caret)
        expect display.press(0) == :message
      }
    }

    // A copy's buttons are pressed, since a press would end the reader's panning.
    var probe = copy display
    for button, dots in display.row(with_caret: false) {
      if probe.press(button) is :text(source) {
        expect dots == (editor.text.get(source.start)?.dots else braille.blank)
      } else {
        expect dots == braille.blank
      }
    }
  }
}

test "edits on both sides of the window, all in one version, leave the same cells in it" (
  sizes: WordSizes,
  width: TextCells,
  at: Position,
  changes: Edits,
) {
  var editor = Editor.new(sizes)
  var display = Display.new(editor.document(), width)
  display.pan_to(at % (editor.text.size + 1))
  before = copy display.window()
  var window = copy before
  for change in changes {
    start = change.at % (editor.text.size + 1)
    end = min(start + change.removed, editor.text.size)
    if not editor.is_apart(start, end, window) { continue }
    editor.replace(start, end, change.typed)
    window = editor.document().cells.filter(cell => before.any(was => was.dots == cell.dots))
  }

  display.set_document(editor.document(), none)
  expect display.window() == window
}

test "words that are put in earlier don't change the window" (
  added: List<DrawnWord>,
  drawn: List<DrawnWord>,
  width: TextCells,
  pans: Pans,
) {
  words = made_words(drawn)
  var display = Display.new(Document.new(words, text_size), width)
  for _ in 0..=pans { _ = display.pan(:forward) }
  if display.is_tracking { return }  // There's only one window, so nothing comes before it.

  // No other cell has these dots, so the new words can't be mistaken for old ones.
  marker = Word { cells: [Cell { dots: 0xff, source: Span { start: 0, end: 1 } }] }
  before = display.row()
  display.set_document(Document.new([marker] + made_words(added) + words, text_size), none)
  expect display.row() == before
}
