// Edits a text in which every cell has dots of its own, so the test can tell which cells the reader
// has under their fingers without working out any windows.

import braille { Cell, Direction, Display, Document, Dots, Span, Word }

type Few = Int where 0 <= it <= 4
type Position = Int where 0 <= it <= 40
type TextCells = Int where 1 <= it <= 8

// A word's size is drawn, and a space follows it. The limits keep the dots from running out.
type WordSize = Int where 0 <= it <= 9
type WordSizes = List<WordSize> where it.size <= 12
type Typed = List<Bool> where it.size <= 6
type Edits = List<Edit> where it.size <= 4
type Steps = List<Step> where it.size <= 16

// In `typed`, true is a space and false is a letter.
data Edit { at: Position, removed: Few, typed: Typed }
type Step = pan(Direction) | resize(TextCells) | revise(Edit) | revise_under_message(Edit, Position)

// There's one of these for each position in the text. The cell for the end of the text is blank.
data Sign { dots: Dots, is_space: Bool }
data Editor { text: List<Sign> = [], signs_made: Int = 0 }

fn Editor.replace(edit self, start: Int, end: Int, typed: [Bool]) {
  signs =
    List.filled_by(typed.size, i => Sign { dots: u8(@signs_made + i + 1), is_space: typed[i] })
  @signs_made += typed.size
  @text = @text[..start] + signs + @text[end..]
}

fn Editor.document(self) -> Document {
  var words = List<Word>(), cells = List<Cell>()
  for start, sign in @text {
    cell = Cell { dots: sign.dots, source: Span { start, end: start + 1 } }
    if sign.is_space {
      words.push(Word { cells: replace(edit cells, []), spaces: [cell] })
    } else {
      cells.push(cell)
    }
  }

  Document.new(words + [Word { cells }], @text.size)
}

// Whether replacing this part of the text leaves a space between it and the window's words.
fn Editor.is_apart(self, start: Int, end: Int, window: [Cell]) -> Bool {
  (first, last) = (window[0].source.start, window[window.size - 1].source.start)
  (end < first and @text[end..first].any(sign => sign.is_space))
    or (last < start and @text[last..start].any(sign => sign.is_space))
}

// Makes the edit, and checks that it disturbed the reader no more than it had to.
fn revise(edit display: Display, edit editor: Editor, change: Edit, caret: Position?) {
  start = change.at % (editor.text.size + 1)
  end = min(start + change.removed, editor.text.size)
  window = copy display.window()
  first = window[0].source.start
  is_apart = editor.is_apart(start, end, window)
  unread = editor.text[first..].map(sign => sign.dots)
  editor.replace(start, end, change.typed)
  display.set_document(editor.document(), caret.map(at => Size(at % (editor.text.size + 1))))

  // Nothing that the reader has yet to read gets behind them.
  behind = editor.text[..display.window()[0].source.start]
  expect not behind.any(sign => unread.has(sign.dots))
  if start >= first { expect behind.size <= first }

  // Nor are they left with a blank display, if they had text and there's still some.
  if not (unread.is_empty() or editor.text.is_empty()) { expect behind.size < editor.text.size }
  if is_apart {
    expect display.window().map(cell => cell.dots) == window.map(cell => cell.dots)
  }
}

test "an edit apart from the window doesn't change it, and buttons lead to the new text" (
  sizes: WordSizes,
  width: TextCells,
  steps: Steps,
) {
  var editor = Editor {}
  editor.replace(0, 0, sizes.flat_map(size => List.filled(size, false) + [true]))
  var display = Display.new(editor.document(), width)
  for step in steps {
    match step {
      :pan(direction) => _ = display.pan(direction)
      :resize(cells) => display.set_layout(cells, 0, :left)
      :revise(change) => revise(edit display, edit editor, change, none)
      :revise_under_message(change, caret) => {
        display.show_message([1])
        revise(edit display, edit editor, change, caret)
        expect display.press(0) == :message
      }
    }

    // A copy's buttons are pressed, since a press would end the reader's panning.
    var probe = copy display
    for button, dots in display.row(with_caret: false) {
      if probe.press(button) is :text(source) {
        expect dots == (editor.text.get(source.start)?.dots else braille.blank)
      } else {
        expect dots == braille.blank
      }
    }
  }
}

test "edits on both sides of the window, all in one version, leave the same cells in it" (
  sizes: WordSizes,
  width: TextCells,
  at: Position,
  changes: Edits,
) {
  var editor = Editor {}
  editor.replace(0, 0, sizes.flat_map(size => List.filled(size, false) + [true]))
  var display = Display.new(editor.document(), width)
  display.pan_to(at % (editor.text.size + 1))
  before = copy display.window()
  var window = copy before
  for change in changes {
    start = change.at % (editor.text.size + 1)
    end = min(start + change.removed, editor.text.size)
    if not editor.is_apart(start, end, window) { continue }
    editor.replace(start, end, change.typed)
    window = editor.document().cells.filter(cell => before.any(was => was.dots == cell.dots))
  }

  display.set_document(editor.document(), none)
  expect display.window() == window
}

test "deleting backward brings the text before the caret into view, if there's room" (
  sizes: WordSizes,
  width: TextCells,
  word: Position,
  deletions: List<Few>,
) {
  var editor = Editor {}
  editor.replace(0, 0, sizes.flat_map(size => List.filled(size, false) + [true]))
  var display = Display.new(editor.document(), width)

  // The caret is on a space or at the end, so its cell needs no others beside it.
  var caret = editor.text.size
  if word < sizes.size { caret = sizes[..word + 1].sum(size => size + 1) - 1 }
  display.set_caret(caret)
  for count in deletions {
    was_first = display.window()[0].source.start == caret
    start = max(caret - count - 1, 0)
    editor.replace(start, caret, [])
    caret = start
    display.set_document(editor.document(), caret)
    var probe = copy display
    if was_first and display.window()[0].source.start == caret and probe.pan(:back) {
      expect probe.window().size == width
    }
  }
}
