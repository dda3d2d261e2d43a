// Pans a row of braille cells across a document, follows the caret, and maps the buttons above the
// cells back to the text.

pub module

must only panic explicitly

part dots, edits

import ./document as documents { cuts_are_kept, end_without_end_cell }
import ./edits/caret as carets { deletes_text_before, is_deleting }
import ./edits/changes as changing { Revision, are_possible, changes_to_follow }
import ./edits/listed as listing {
  follow_changes, has_own_words, has_same_words, is_place_after, window_is_whole,
}
import ./edits/progress { is_unread }
import ./layout as layouts { Layout }
import ./message as messages { Message }
import ./windows as windowing {
  Windows, are_full, are_full_except_before, cuts_are_regular, divides, has_full_cuts,
  is_cut_at_line, keeps_lines_apart, may_cut, splits, start_of_word,
}

pub type Span = documents.Span
pub type Cell = documents.Cell
pub type Word = documents.Word
pub type Document = documents.Document
pub type BadLink = documents.BadLink
pub type Change = changing.Change
pub type Side = layouts.Side
pub type Direction = windowing.Direction

pub data Options {
  // How many of the display's cells are kept for `set_status`, and at which end.
  status_cells: Size = 0,
  status_side: Side = :left,
  // These are raised on top of a cell's own dots.
  caret_dots: Dots = dot_7 | dot_8,
  selection_dots: Dots = dot_8,
}

// A call that fails with one of these changes nothing.
pub type Problem =
  | no_room_for_text
  | no_such_button(Int)
  | status_too_long
  | outside_text(Size)
  | empty_message
  | bad_changes
  | no_such_line(Int)

Problem is Shown {
  fn text(self) -> Text {
    match self {
      :no_room_for_text => "the display has no cells for text"
      :no_such_button(button) => "the display has no button {button}"
      :status_too_long => "the status is longer than Options.status_cells"
      :outside_text(position) => "position {position} is past the end of the text"
      :empty_message => "the message has no cells"
      :bad_changes => "the changes overlap, are out of order, or don't fit the old and new text"
      :no_such_line(line) => "the document has no line {line}"
    }
  }
}

// What was under a button when it was pressed.
pub type Press = text(Span) | status(Size) | message | nothing

pub type Display {
  pub readonly document: Document,
  layout: Layout,
  windows: Windows,
  status: List<Dots> = [],
  caret_dots: Dots,
  selection_dots: Dots,
  // The index of the document's cell that has the caret.
  caret: Size? = none,
  selection: Span? = none,
  message: Message? = none,
  // False from when the reader pans until they press a button over the text, or `follow_caret`.
  pub readonly is_tracking: Bool = true,
}
  claim if @caret is some(cell) { cell < @document.cells.size }
  claim divides(@windows.edges, @document.joined, @layout.text_cells())
  claim keeps_lines_apart(@windows.edges, @document.line_starts)
  claim if @message is some(message) { message.is_divided(@layout.text_cells()) }
  claim @status.size <= @layout.status_cells
  claim every pub method {
    @caret_dots == old @caret_dots and @selection_dots == old @selection_dots
  }
  claim every pub method except [set_layout] { @layout == old @layout }
  claim every pub method except [set_document] { @document == old @document }
  // During a message, and once the reader has panned, the window moves only if they ask it to.
  claim every pub method except [pan_to, pan_to_line, follow_caret, set_document, set_layout] {
    if (old self).has_message() { @windows == old @windows }
  }
  claim every pub method except [
    pan,
    pan_line,
    pan_paragraph,
    pan_to,
    pan_to_line,
    follow_caret,
    set_document,
    set_layout,
  ] {
    if not old @is_tracking { @windows == old @windows }
  }
  // Only the reader ends the wait after a pan.
  claim every pub method except [press, follow_caret] {
    if not old @is_tracking { not @is_tracking }
  }
  // However the reader moves about, they meet the same windows until the document or the layout
  // changes.
  claim every pub method except [set_document, set_layout] { @windows.edges == old @windows.edges }

// Begins at the top of the document. The width counts all of the cells, including those for status.
pub fn Display.new(take document: Document, width: Size, options: Options = Options {}) -> Display
    fails Problem {
  claim fails == (width <= options.status_cells)
  claim if succeeds {
    result.document == old document
      and result.start() == 0
      and result.is_tracking
      and not result.has_message()
      and result.layout.width == width
      and result.layout.status_cells == options.status_cells
      and result.layout.status_side == options.status_side
  }

  claim if succeeds {
    result.caret_dots == options.caret_dots
      and result.selection_dots == options.selection_dots
      and result.caret is none
      and result.selection is none
      and result.status.is_empty()
  }

  claim if succeeds {
    are_full(
      result.windows.edges,
      result.document.joined,
      result.document.line_starts,
      result.text_cells(),
    )
  }

  if width <= options.status_cells { fail :no_room_for_text }
  layout = Layout { width, status_cells: options.status_cells, status_side: options.status_side }
  windows = Windows.from_top(document.joined, document.line_starts, layout.text_cells())
  Options { caret_dots, selection_dots, .. } = options
  Display { document, layout, windows, caret_dots, selection_dots }
}

// Changes the width, and the number and side of the status cells, dismissing any message. The
// window keeps its first cell, and takes in what now fits. If that leaves out a caret that it was
// following, it goes to the caret. Any of the status that no longer fits is forgotten.
//
// A word that fits is never split, so a window that began partway through one goes back to its
// start.
pub fn Display.set_layout(edit self, width: Size, status_cells: Size, status_side: Side)
    fails Problem {
  claim fails == (width <= status_cells)
  claim if succeeds {
    @layout.width == width
      and @layout.status_cells == status_cells
      and @layout.status_side == status_side
      and @status == (old @status).first_items(status_cells)
      and self == Display {
        ..old self,
        layout: @layout,
        windows: @windows,
        status: @status,
        message: none,
      }
  } else {
    self == old self
  }

  spec was_at = (old self).start()
  spec follows_caret = old @is_tracking and (old self).shows_caret()
  spec first = if may_cut((old @document).joined, width - status_cells, was_at) {
    was_at
  } else {
    start_of_word((old @document).joined, was_at)
  }

  // A window begins at the reader's first cell, and only the one before it may be short.
  claim if @text_cells() == (old self).text_cells() {
    @windows == old @windows
  } else {
    @windows.edges.has(first)
      and are_full_except_before(
        @windows.edges,
        @document.joined,
        @document.line_starts,
        @text_cells(),
        first,
      )
      and if follows_caret { @shows_caret() } else { @start() == first }
  }

  // Nothing that the reader was waiting to read gets behind them, and they stay in their line.
  claim if not old @is_tracking { @start() <= was_at < @end() }
  claim @line() == (old self).line()

  if width <= status_cells { fail :no_room_for_text }
  layout = Layout { width, status_cells, status_side }
  if layout.text_cells() != @layout.text_cells() {
    (start, end) = (@windows.start(), @windows.end())
    @windows = Windows.around(
      @document.joined,
      @document.line_starts,
      layout.text_cells(),
      start,
      stop: none,
      cuts_at_place: true,
    )
    if @is_tracking and @caret is some(cell) and start <= cell < end { @windows.show(cell) }
  }

  @layout = layout
  @message = none
  @status.truncate(status_cells)
}

// How many cells are left for text or a message, after the status cells.
pub fn Display.text_cells(self) -> Size {
  claim result == @layout.width - @layout.status_cells

  @layout.text_cells()
}

// The document's cells that are in the window, even if a message is covering them. There's always
// at least one.
pub fn Display.window(self) -> [Cell] {
  claim result == @document.cells[@start()..@end()]
  claim 1 <= result.size <= @layout.text_cells()

  @document.cells[@windows.start()..@windows.end()]
}

// The number of the window's line, counting from 0. Like `window`, this and the two questions below
// are about the window under any message.
pub fn Display.line(self) -> Size {
  claim result < @line_count() and @document.line_starts[result] <= @start()
  claim @end() <= (@document.line_starts.get(result + 1) else @document.cells.size)

  @document.line_of(@windows.start())
}

// Whether the window has its line's first cell.
pub fn Display.begins_line(self) -> Bool {
  claim result == any cell in @document.line_starts { cell == @start() }

  @document.begins_line(@windows.start())
}

// Whether the window has its line's last cell.
pub fn Display.ends_line(self) -> Bool {
  claim result
    == (@end() == @document.cells.size or any cell in @document.line_starts { cell == @end() })

  @windows.end() == @document.line_end(@line())
}

// There's always at least one line, since the cell for the end of the text is in the last.
pub fn Display.line_count(self) -> Size {
  claim result == @document.line_starts.size

  @document.line_starts.size
}

// Moves to the next or the previous window, or returns false at that end of the document. During a
// message, this pans the message, and panning past either of its ends dismisses it.
pub fn Display.pan(edit self, direction: Direction) -> Bool {
  claim if (old self).has_message() {
    result and self == Display { ..old self, message: @message }
  } else if result {
    self == Display { ..old self, windows: @windows, is_tracking: false } and match direction {
      :forward => @start() == (old self).end()
      :back => @end() == (old self).start()
    }
  } else {
    self == old self and match direction {
      :forward => @end() == @document.cells.size
      :back => @start() == 0
    }
  }

  claim if old @message is some(earlier) {
    if earlier.has_more(direction) {
      @message is some(message) and message.is_pan_of(earlier, direction)
    } else {
      @message is none
    }
  }

  if edit @message is some(message) {
    if not message.pan(direction) { @message = none }
    return true
  }

  if not @windows.pan(direction) { return false }
  @is_tracking = false
  true
}

// Moves to the first window of the next or the previous line, or returns false if there's none.
// During a message, this only dismisses it.
pub fn Display.pan_line(edit self, direction: Direction) -> Bool {
  spec line = (old self).line() + if direction == :forward { 1 } else { -1 }

  claim if (old self).has_message() {
    result and self == Display { ..old self, message: none }
  } else if 0 <= line < @line_count() {
    result
      and self == Display { ..old self, windows: @windows, is_tracking: false }
      and @start() == @document.line_starts[line]
  } else {
    not result and self == old self
  }

  step = if direction == :forward { 1 } else { -1 }
  @jump(@document.line_starts.get(@line() + step))
}

// Moves to the nearest window, after or before this one, that begins a paragraph, or returns false
// if there's none. During a message, this only dismisses it.
pub fn Display.pan_paragraph(edit self, direction: Direction) -> Bool {
  spec from = (old self).start()

  claim if (old self).has_message() {
    result and self == Display { ..old self, message: none }
  } else if any cell in @document.paragraph_starts { is_beyond(cell, from, direction) } {
    result
      and self == Display { ..old self, windows: @windows, is_tracking: false }
      and is_beyond(@start(), from, direction)
      and (any cell in @document.paragraph_starts { cell == @start() })
      and every cell in @document.paragraph_starts {
        not (is_beyond(cell, from, direction) and is_beyond(@start(), cell, direction))
      }
  } else {
    not result and self == old self
  }

  @jump(@document.paragraph_from(@windows.start(), direction))
}

// Pans to the window that holds a cell, if there's a cell to go to and no message to dismiss.
fn Display.jump(edit self, target: Size?) -> Bool {
  require if target is some(cell) { cell < @document.cells.size }

  if @has_message() {
    @message = none
    return true
  }

  cell = target else return false
  @is_tracking = false
  @windows.show(cell)
  true
}

// Pans straight to the first window of a line, counting from 0, and dismisses any message.
pub fn Display.pan_to_line(edit self, line: Int) fails Problem {
  claim fails == not (0 <= line < @line_count())
  claim if succeeds {
    self == Display { ..old self, windows: @windows, is_tracking: false, message: none }
      and @start() == @document.line_starts[line]
  } else {
    self == old self
  }

  cell = @document.line_starts.get(line) else fail :no_such_line(line)
  @message = none
  @is_tracking = false
  @windows.show(cell)
}

// Pans straight to the text at a position, such as a bookmark, dismissing any message. Position 0
// is always the first window, even if that has only cells that stand for no text.
pub fn Display.pan_to(edit self, position: Size) fails Problem {
  claim fails == (position > @document.text_size)
  claim if succeeds {
    self == Display { ..old self, windows: @windows, is_tracking: false, message: none }
      and if position == 0 {
        @start() == 0
      } else {
        any cell in @start()..@end() { @document.is_cell_for(cell, position) }
      }
  } else {
    self == old self
  }

  if position > @document.text_size { fail :outside_text(position) }
  @message = none
  @is_tracking = false
  cell = if position == 0 {
    0
  } else {
    @document.locate(position, @windows.start(), @windows.end())
  }

  @windows.show(cell)
}

// Says where the caret is now, or that there isn't one. The window follows unless the reader has
// panned or a message is showing.
pub fn Display.set_caret(edit self, position: Size?) fails Problem {
  claim fails == (position is some(at) and at > @document.text_size)
  claim if fails { self == old self }
  claim if succeeds { @has_caret_at(position) }
  claim self == Display { ..old self, caret: @caret, windows: @windows }
  claim if succeeds and @follows(position) { @shows_caret() } else { @windows == old @windows }

  // The window doesn't move if it already has a cell for the caret's text.
  claim if position is some(at) and (old self).window().any(cell => cell.source.has(at)) {
    @windows == old @windows
  }

  if position is some(at) and at > @document.text_size { fail :outside_text(at) }
  @caret = position.map(at => @document.locate(at, @windows.start(), @windows.end()))
  if @is_tracking and not @has_message() and @caret is some(cell) { @windows.show(cell) }
}

// Brings the window back to the caret, dismissing any message, and has it follow again. Call this
// when the reader types, moves the caret from the keyboard or asks to go back to it. When they
// type, call it before `set_document`, which only makes a deletion felt if it's following the
// caret.
pub fn Display.follow_caret(edit self) {
  claim self == Display { ..old self, windows: @windows, is_tracking: true, message: none }
  claim if @caret is none { @windows == old @windows } else { @shows_caret() }

  @message = none
  @is_tracking = true
  if @caret is some(cell) { @windows.show(cell) }
}

// Says what's selected now, or that nothing is. This doesn't move the window.
pub fn Display.set_selection(edit self, selection: Span?) fails Problem {
  claim fails == (selection is some(span) and span.end > @document.text_size)
  claim self == if succeeds { Display { ..old self, selection } } else { old self }

  if selection is some(span) and span.end > @document.text_size { fail :outside_text(span.end) }
  @selection = selection
}

// Fills the status cells from the left, and leaves the rest of them blank.
pub fn Display.set_status(edit self, status: [Dots]) fails Problem {
  claim fails == (status.size > @layout.status_cells)
  claim self == if succeeds { Display { ..old self, status } } else { old self }

  if status.size > @layout.status_cells { fail :status_too_long }
  @status = status
}

// Covers the text with a message, in place of any earlier one. Blank cells separate its words. It
// stays until the reader dismisses it, or `tick` is called at or after the deadline.
pub fn Display.show_message(edit self, cells: [Dots], deadline: MonotonicTime? = none)
    fails Problem {
  claim fails == cells.is_empty()
  claim self == if succeeds { Display { ..old self, message: @message } } else { old self }
  claim if succeeds {
    @message is some(message)
      and message.cells == cells
      and message.deadline == deadline
      and message.windows.start() == 0
      and message.is_packed(@layout.text_cells())
  }

  // With nothing to read, the reader would take it for a blank part of the document.
  if cells.is_empty() { fail :empty_message }
  @message = Message.new(cells, @layout.text_cells(), deadline)
}

pub fn Display.has_message(self) -> Bool { @message is not none }

pub fn Display.dismiss_message(edit self) {
  claim self == Display { ..old self, message: none }

  @message = none
}

// When `tick` next needs to be called, if it does.
pub fn Display.deadline(self) -> MonotonicTime? {
  claim if @message is some(message) { result == message.deadline } else { result is none }

  (try @message).deadline
}

// Dismisses a message whose deadline has come.
pub fn Display.tick(edit self, now: MonotonicTime) {
  claim self
    == if (old self).deadline() is some(deadline) and deadline <= now {
      Display { ..old self, message: none }
    } else {
      old self
    }

  if @deadline() is some(deadline) and deadline <= now { @message = none }
}

// The dots to raise, with one pattern for each of the display's cells. To make the caret blink,
// leave it out of every other row.
pub fn Display.row(self, with_caret: Bool = true) -> List<Dots> {
  claim result.size == @layout.width
  claim every index in 0..@layout.status_cells {
    result[@layout.first_status_column() + index] == (@status.get(index) else blank)
  }

  claim every index in 0..@layout.text_cells() {
    result[@layout.first_text_column() + index]
      == if @message is some(message) {
        message.window().get(index) else blank
      } else if index < @window().size {
        @window()[index].dots | @marks(@start() + index, with_caret)
      } else {
        blank
      }
  }

  // A mark never takes away a dot.
  claim if @message is none {
    every index, cell in @window() {
      (result[@layout.first_text_column() + index] & cell.dots) == cell.dots
    }
  }

  List.filled_by(@layout.width, column => match @layout.slot(column) {
    :status(index) => @status.get(index) else blank
    :text(index) => @text_dots(index, with_caret)
  })
}

fn Display.text_dots(self, index: Size, with_caret: Bool) -> Dots {
  if @message is some(message) { return message.window().get(index) else blank }
  cell = @window().get(index) else return blank
  cell.dots | @marks(@windows.start() + index, with_caret)
}

// The dots that are added to one of the document's cells.
fn Display.marks(self, cell: Size, with_caret: Bool) -> Dots {
  require cell < @document.cells.size

  spec has_caret = with_caret and @caret == cell
  spec is_selected = @selection is some(span) and @document.cells[cell].is_selected(span)

  claim result == match (has_caret, is_selected) {
    (true, true) => @caret_dots | @selection_dots
    (true, false) => @caret_dots
    (false, true) => @selection_dots
    (false, false) => blank
  }

  caret = if with_caret and @caret == cell { @caret_dots } else { blank }
  span = @selection else return caret
  if @document.cells[cell].is_selected(span) { caret | @selection_dots } else { caret }
}

// Handles the button above a cell, counting from 0 at the display's left end. A button over the
// text ends the reader's panning, but the caret is yours to move, by `set_caret`. A button over a
// message just dismisses it.
pub fn Display.press(edit self, button: Int) -> Press fails Problem {
  spec status_index = button - (old @layout).first_status_column()
  spec text_index = button - (old @layout).first_text_column()

  claim fails == not (0 <= button < @layout.width)
  claim if succeeds {
    if 0 <= status_index < @layout.status_cells {
      result is :status(index) and index == status_index
    } else if (old self).has_message() {
      result == :message
    } else if text_index < @window().size {
      result == :text(@window()[text_index].source)
    } else {
      result == :nothing
    }
  }

  claim if fails { self == old self }
  claim if succeeds {
    match result {
      :text(_) => self == Display { ..old self, is_tracking: true }
      :message => self == Display { ..old self, message: none }
      :status(_) | :nothing => self == old self
    }
  }

  if not (0 <= button < @layout.width) { fail :no_such_button(button) }
  match @layout.slot(button) {
    :status(index) => :status(index)
    :text(_) if @has_message() => {
      @message = none
      :message
    }
    :text(index) => {
      cell = @window().get(index) else return :nothing
      @is_tracking = true
      :text(cell.source)
    }
  }
}

// The window is the document's cells from `start` up to `end`.
pub spec fn Display.start(self) -> Int { @windows.start() }
pub spec fn Display.end(self) -> Int { @windows.end() }

// Whether a reader would come to this cell by going that way from another.
pub spec fn is_beyond(cell: Int, from: Int, direction: Direction) -> Bool {
  if direction == :forward { cell > from } else { cell < from }
}

// Whether the window runs up to this cell, or up to the first break if that's sooner.
pub spec fn Display.ends_at(self, stop: Int) -> Bool {
  is_cut_at_line(@document.line_starts, @start(), stop, @end())
}

// The message that's showing, if there is one, is these cells from `message_start` up to
// `message_end`.
pub spec fn Display.message_cells(self) -> [Dots] {
  if @message is some(message) { message.cells } else { [] }
}

pub spec fn Display.message_start(self) -> Int {
  if @message is some(message) { message.start() } else { 0 }
}

pub spec fn Display.message_end(self) -> Int {
  if @message is some(message) { message.end() } else { 0 }
}

pub spec fn Display.is_same_under_message(self, other: Display) -> Bool {
  Display { ..self, message: none } == Display { ..other, message: none }
}

pub spec fn Display.has_caret_at(self, position: Size?) -> Bool {
  at = position else return @caret is none
  @caret is some(cell) and @document.is_first_cell_for(cell, at, @start(), @end())
}

// Whether the window should move to a caret that's just been set.
pub spec fn Display.follows(self, caret: Size?) -> Bool {
  caret is not none and @is_tracking and @message is none
}

pub spec fn Display.shows_caret(self) -> Bool { @caret is some(cell) and @start() <= cell < @end() }
