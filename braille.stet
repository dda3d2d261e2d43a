// Pans a row of braille cells across a document, follows the caret, and maps the buttons above the
// cells back to the text.

pub module

must only panic explicitly

part dots

import ./document as documents
import ./windows { Windows, divides }

pub type Span = documents.Span
pub type Cell = documents.Cell
pub type Word = documents.Word
pub type Document = documents.Document
pub type BadLink = documents.BadLink

// A call that fails with one of these changes nothing.
pub type Problem = no_room_for_text | no_such_button(Int)

Problem is Shown {
  fn text(self) -> Text {
    match self {
      :no_room_for_text => "the display has no cells for text"
      :no_such_button(button) => "the display has no button {button}"
    }
  }
}

// What was under a button when it was pressed.
pub type Press = text(Span) | nothing

pub type Display { pub readonly width: Size, pub readonly document: Document, windows: Windows }
  claim divides(@windows.edges, @document.joined, @width)

// Begins at the top of the document.
pub fn Display.new(take document: Document, width: Size) -> Display fails Problem {
  claim fails == (width < 1)
  claim if succeeds { result.width == width and result.document == old document }
  claim if succeeds { result.start() == 0 }

  if width < 1 { fail :no_room_for_text }
  windows = Windows.new(document.joined, width)
  Display { width, document, windows }
}

// The document's cells that are in the window. There's always at least one.
pub fn Display.window(self) -> [Cell] {
  claim result == @document.cells[@start()..@end()]
  claim 1 <= result.size <= @width

  @document.cells[@windows.start()..@windows.end()]
}

// Moves to the next window, or returns false at the end of the document.
pub fn Display.pan_forward(edit self) -> Bool {
  claim result == ((old self).end() < @document.cells.size)
  claim if result { @start() == (old self).end() } else { self == old self }
  claim self == Display { ..old self, windows: @windows }

  @windows.pan_forward()
}

// Moves to the previous window, or returns false at the top of the document.
pub fn Display.pan_back(edit self) -> Bool {
  claim result == ((old self).start() > 0)
  claim if result { @end() == (old self).start() } else { self == old self }
  claim self == Display { ..old self, windows: @windows }

  @windows.pan_back()
}

// The dots to raise, with one pattern for each of the display's cells.
pub fn Display.row(self) -> List<Dots> {
  claim result.size == @width
  claim every column, dots in result {
    dots == if @window().get(column) is some(cell) { cell.dots } else { blank }
  }

  List.filled_by(@width, column => @window().get(column)?.dots else blank)
}

// Handles the button above a cell, counting from 0 at the left.
pub fn Display.press(self, button: Int) -> Press fails Problem {
  claim fails == not (0 <= button < @width)
  claim if succeeds {
    result == if @window().get(button) is some(cell) { :text(cell.source) } else { :nothing }
  }

  if not (0 <= button < @width) { fail :no_such_button(button) }
  cell = @window().get(button) else return :nothing
  :text(cell.source)
}

// The window is the document's cells from `start` up to `end`.
pub spec fn Display.start(self) -> Int { @windows.start() }
pub spec fn Display.end(self) -> Int { @windows.end() }
