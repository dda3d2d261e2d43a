// Pans a row of braille cells across a document, follows the caret, and maps the buttons above the
// cells back to the text.

pub module

must only panic explicitly

part dots

import ./document as documents
import ./layout as layouts { Layout }
import ./windows as windowing { Windows, divides }

pub type Span = documents.Span
pub type Cell = documents.Cell
pub type Word = documents.Word
pub type Document = documents.Document
pub type BadLink = documents.BadLink
pub type Side = layouts.Side
pub type Direction = windowing.Direction

pub data Options {
  // How many of the display's cells are kept for `set_status`, and at which end.
  status_cells: Size = 0,
  status_side: Side = :left,
  // These are raised on top of a cell's own dots.
  caret_dots: Dots = dot_7 | dot_8,
  selection_dots: Dots = dot_8,
}

// A call that fails with one of these changes nothing.
pub type Problem = no_room_for_text | no_such_button(Int) | status_too_long | outside_text(Size)

Problem is Shown {
  fn text(self) -> Text {
    match self {
      :no_room_for_text => "the display has no cells for text"
      :no_such_button(button) => "the display has no button {button}"
      :status_too_long => "the status is longer than Options.status_cells"
      :outside_text(position) => "position {position} is past the end of the text"
    }
  }
}

// What was under a button when it was pressed.
pub type Press = text(Span) | status(Size) | nothing

pub type Display {
  pub readonly document: Document,
  layout: Layout,
  windows: Windows,
  status: List<Dots> = [],
  caret_dots: Dots,
  selection_dots: Dots,
  // The index of the document's cell that has the caret.
  caret: Size? = none,
  selection: Span? = none,
  // False from when the reader pans until they press a button over the text, or `follow_caret`.
  pub readonly is_tracking: Bool = true,
}
  claim if @caret is some(cell) { cell < @document.cells.size }
  claim divides(@windows.edges, @document.joined, @layout.text_cells())
  claim @status.size <= @layout.status_cells

// Begins at the top of the document. The width counts all of the cells, including those for status.
pub fn Display.new(take document: Document, width: Size, options: Options = Options {}) -> Display
    fails Problem {
  claim fails == (width <= options.status_cells)
  claim if succeeds {
    result.document == old document
      and result.start() == 0
      and result.is_tracking
      and result.layout.width == width
      and result.layout.status_cells == options.status_cells
      and result.layout.status_side == options.status_side
  }

  if width <= options.status_cells { fail :no_room_for_text }
  layout = Layout { width, status_cells: options.status_cells, status_side: options.status_side }
  windows = Windows.new(document.joined, layout.text_cells())
  Options { caret_dots, selection_dots, .. } = options
  Display { document, layout, windows, caret_dots, selection_dots }
}

// The document's cells that are in the window. There's always at least one.
pub fn Display.window(self) -> [Cell] {
  claim result == @document.cells[@start()..@end()]
  claim 1 <= result.size <= @layout.text_cells()

  @document.cells[@windows.start()..@windows.end()]
}

// Moves to the next or the previous window, or returns false at that end of the document.
pub fn Display.pan(edit self, direction: Direction) -> Bool {
  claim match direction {
    :forward => result == ((old self).end() < @document.cells.size)
    :back => result == ((old self).start() > 0)
  }

  claim if result {
    self == Display { ..old self, windows: @windows, is_tracking: false } and match direction {
      :forward => @start() == (old self).end()
      :back => @end() == (old self).start()
    }
  } else {
    self == old self
  }

  if not @windows.pan(direction) { return false }
  @is_tracking = false
  true
}

// Says where the caret is now, or that there isn't one. The window follows unless the reader has
// panned.
pub fn Display.set_caret(edit self, position: Size?) fails Problem {
  claim fails == (position is some(at) and at > @document.text_size)
  claim if fails { self == old self }
  claim if succeeds { @has_caret_at(position) }
  claim self == Display { ..old self, caret: @caret, windows: @windows }
  claim if succeeds and @is_tracking and position is not none {
    @shows_caret()
  } else {
    @windows == old @windows
  }

  // The window doesn't move if it already has a cell for the caret's text.
  claim if position is some(at) and (old self).window().any(cell => cell.source.has(at)) {
    @windows == old @windows
  }

  if position is some(at) and at > @document.text_size { fail :outside_text(at) }
  @caret = position.map(at => @document.locate(at, @windows.start(), @windows.end()))
  if @is_tracking and @caret is some(cell) { @windows.show(cell) }
}

// Brings the window back to the caret, and has it follow again. Call this when the reader types,
// moves the caret from the keyboard or asks to go back to it.
pub fn Display.follow_caret(edit self) {
  claim self == Display { ..old self, windows: @windows, is_tracking: true }
  claim if @caret is none { @windows == old @windows } else { @shows_caret() }

  @is_tracking = true
  if @caret is some(cell) { @windows.show(cell) }
}

// Says what's selected now, or that nothing is. This doesn't move the window.
pub fn Display.set_selection(edit self, selection: Span?) fails Problem {
  claim fails == (selection is some(span) and span.end > @document.text_size)
  claim self == if succeeds { Display { ..old self, selection } } else { old self }

  if selection is some(span) and span.end > @document.text_size { fail :outside_text(span.end) }
  @selection = selection
}

// Fills the status cells from the left, and leaves the rest of them blank.
pub fn Display.set_status(edit self, status: [Dots]) fails Problem {
  claim fails == (status.size > @layout.status_cells)
  claim self == if succeeds { Display { ..old self, status } } else { old self }

  if status.size > @layout.status_cells { fail :status_too_long }
  @status = status
}

// The dots to raise, with one pattern for each of the display's cells. To make the caret blink,
// leave it out of every other row.
pub fn Display.row(self, with_caret: Bool = true) -> List<Dots> {
  claim result.size == @layout.width
  claim every index in 0..@layout.status_cells {
    result[@layout.first_status_column() + index] == (@status.get(index) else blank)
  }

  claim every index in 0..@layout.text_cells() {
    result[@layout.first_text_column() + index]
      == if index < @window().size {
        @window()[index].dots | @marks(@start() + index, with_caret)
      } else {
        blank
      }
  }

  List.filled_by(@layout.width, column => match @layout.slot(column) {
    :status(index) => @status.get(index) else blank
    :text(index) => if @window().get(index) is some(cell) {
      cell.dots | @marks(@windows.start() + index, with_caret)
    } else {
      blank
    }
  })
}

// The dots that are added to one of the document's cells.
fn Display.marks(self, cell: Size, with_caret: Bool) -> Dots {
  require cell < @document.cells.size

  caret = if with_caret and @caret == cell { @caret_dots } else { blank }
  span = @selection else return caret
  if @document.cells[cell].is_selected(span) { caret | @selection_dots } else { caret }
}

// Handles the button above a cell, counting from 0 at the display's left end. A button over
// the text ends the reader's panning, but the caret is yours to move, by `set_caret`.
pub fn Display.press(edit self, button: Int) -> Press fails Problem {
  spec status_index = button - (old @layout).first_status_column()
  spec text_index = button - (old @layout).first_text_column()

  claim fails == not (0 <= button < @layout.width)
  claim if succeeds {
    if 0 <= status_index < @layout.status_cells {
      result is :status(index) and index == status_index
    } else if text_index < @window().size {
      result == :text(@window()[text_index].source)
    } else {
      result == :nothing
    }
  }

  claim self
    == if succeeds and result is :text(_) {
      Display { ..old self, is_tracking: true }
    } else {
      old self
    }

  if not (0 <= button < @layout.width) { fail :no_such_button(button) }
  match @layout.slot(button) {
    :status(index) => :status(index)
    :text(index) => {
      cell = @window().get(index) else return :nothing
      @is_tracking = true
      :text(cell.source)
    }
  }
}

// The window is the document's cells from `start` up to `end`.
pub spec fn Display.start(self) -> Int { @windows.start() }
pub spec fn Display.end(self) -> Int { @windows.end() }

pub spec fn Display.has_caret_at(self, position: Size?) -> Bool {
  at = position else return @caret is none
  @caret is some(cell) and @document.is_cell_for(cell, at)
}

pub spec fn Display.shows_caret(self) -> Bool { @caret is some(cell) and @start() <= cell < @end() }
