// Pans a row of braille cells across a document, follows the caret, and maps the buttons above the
// cells back to the text.

pub module

must only panic explicitly

part dots

import ./document as documents
import ./layout as layouts { Layout }
import ./windows { Windows, divides }

pub type Span = documents.Span
pub type Cell = documents.Cell
pub type Word = documents.Word
pub type Document = documents.Document
pub type BadLink = documents.BadLink
pub type Side = layouts.Side

pub data Options {
  // How many of the display's cells are kept for `set_status`, and at which end.
  status_cells: Size = 0,
  status_side: Side = :left,
}

// A call that fails with one of these changes nothing.
pub type Problem = no_room_for_text | no_such_button(Int) | status_too_long

Problem is Shown {
  fn text(self) -> Text {
    match self {
      :no_room_for_text => "the display has no cells for text"
      :no_such_button(button) => "the display has no button {button}"
      :status_too_long => "the status is longer than Options.status_cells"
    }
  }
}

// What was under a button when it was pressed.
pub type Press = text(Span) | status(Size) | nothing

pub type Display {
  pub readonly document: Document,
  layout: Layout,
  windows: Windows,
  status: List<Dots> = [],
}
  claim divides(@windows.edges, @document.joined, @layout.text_cells())
  claim @status.size <= @layout.status_cells

// Begins at the top of the document. The width counts all of the cells, including those for status.
pub fn Display.new(take document: Document, width: Size, options: Options = Options {}) -> Display
    fails Problem {
  claim fails == (width <= options.status_cells)
  claim if succeeds {
    result.document == old document
      and result.start() == 0
      and result.layout.width == width
      and result.layout.status_cells == options.status_cells
      and result.layout.status_side == options.status_side
  }

  if width <= options.status_cells { fail :no_room_for_text }
  layout = Layout { width, status_cells: options.status_cells, status_side: options.status_side }
  windows = Windows.new(document.joined, layout.text_cells())
  Display { document, layout, windows }
}

// The document's cells that are in the window. There's always at least one.
pub fn Display.window(self) -> [Cell] {
  claim result == @document.cells[@start()..@end()]
  claim 1 <= result.size <= @layout.text_cells()

  @document.cells[@windows.start()..@windows.end()]
}

// Moves to the next window, or returns false at the end of the document.
pub fn Display.pan_forward(edit self) -> Bool {
  claim result == ((old self).end() < @document.cells.size)
  claim if result { @start() == (old self).end() } else { self == old self }
  claim self == Display { ..old self, windows: @windows }

  @windows.pan_forward()
}

// Moves to the previous window, or returns false at the top of the document.
pub fn Display.pan_back(edit self) -> Bool {
  claim result == ((old self).start() > 0)
  claim if result { @end() == (old self).start() } else { self == old self }
  claim self == Display { ..old self, windows: @windows }

  @windows.pan_back()
}

// Fills the status cells from the left, and leaves the rest of them blank.
pub fn Display.set_status(edit self, status: [Dots]) fails Problem {
  claim fails == (status.size > @layout.status_cells)
  claim self == if succeeds { Display { ..old self, status } } else { old self }

  if status.size > @layout.status_cells { fail :status_too_long }
  @status = status
}

// The dots to raise, with one pattern for each of the display's cells.
pub fn Display.row(self) -> List<Dots> {
  claim result.size == @layout.width
  claim every index in 0..@layout.status_cells {
    result[@layout.first_status_column() + index] == (@status.get(index) else blank)
  }

  claim every index in 0..@layout.text_cells() {
    result[@layout.first_text_column() + index] == (@window().get(index)?.dots else blank)
  }

  List.filled_by(@layout.width, column => match @layout.slot(column) {
    :status(index) => @status.get(index) else blank
    :text(index) => @window().get(index)?.dots else blank
  })
}

// Handles the button above a cell, counting from 0 at the display's left end.
pub fn Display.press(self, button: Int) -> Press fails Problem {
  spec status_index = button - @layout.first_status_column()
  spec text_index = button - @layout.first_text_column()

  claim fails == not (0 <= button < @layout.width)
  claim if succeeds {
    if 0 <= status_index < @layout.status_cells {
      result is :status(index) and index == status_index
    } else if text_index < @window().size {
      result == :text(@window()[text_index].source)
    } else {
      result == :nothing
    }
  }

  if not (0 <= button < @layout.width) { fail :no_such_button(button) }
  match @layout.slot(button) {
    :status(index) => :status(index)
    :text(index) => if @window().get(index) is some(cell) { :text(cell.source) } else { :nothing }
  }
}

// The window is the document's cells from `start` up to `end`.
pub spec fn Display.start(self) -> Int { @windows.start() }
pub spec fn Display.end(self) -> Int { @windows.end() }
