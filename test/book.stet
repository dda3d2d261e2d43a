// Reads a document of a million words, which is longer than most books, on a display of 40 cells.
// Then it reads one of a million lines, and edits a table of a million rows.

import braille { Cell, Change, Display, Document, Span, Word }

const word_count = 1_000_000
const line_count = 1_000_000
const width = 40

// The book's dots repeat, except in one word near its middle, which has these.
const landmark: u8 = 0xff

// There's a cell for each position in the text, and a few words are too long for the display.
fn book(take heading: List<Word> = [], ending: [Word] = []) -> Document {
  var words = heading, at = 0
  for index in 0..word_count {
    size = if index % 1000 == 0 { 100 } else { index % 9 + 1 }
    dots = if index == word_count / 2 + 5 { landmark } else { u8(index % 63 + 1) }
    cells = List.filled_by(size, i => cell_at(at + i, dots))
    words.push(Word { cells, spaces: [cell_at(at + size, braille.blank)] })
    at += size + 1
  }

  words.extend(ending)
  Document.new(words, at)
}

// Each line has one word, except that every tenth is empty. So there are 100,000 paragraphs.
fn listing(is_first_joined: Bool = false) -> Document {
  var words = List<Word>(), at = 0
  for line in 0..line_count {
    size = if line % 10 == 9 { 0 } else if line % 1000 == 0 { 100 } else { line % 9 + 1 }
    cells = List.filled_by(size, i => cell_at(at + i, u8(line % 63 + 1)))
    ends_line = line < line_count - 1 and not (is_first_joined and line == 0)
    words.push(Word { cells, spaces: [cell_at(at + size, braille.blank)], ends_line })
    at += size + 1
  }

  Document.new(words, at)
}

// Each row after the first repeats its one cell, and has one of its own unless `is_bare`. No line's
// end stands for any text.
fn table_of(row_count: Size, is_bare: Bool = false) -> Document {
  var words = List<Word>(), at = 0
  for row in 0..row_count {
    var cells: List<Cell> = if row == 0 { [] } else { [cell_at(0, 1)] }
    if row == 0 or not is_bare {
      cells.push(cell_at(at, 1))
      at += 1
    }

    end = Cell { dots: braille.blank, source: Span { start: at, end: at } }
    words.push(Word { cells, spaces: [end], ends_line: true })
  }

  Document.new(words, at)
}

fn cell_at(start: Size, dots: u8) -> Cell { Cell { dots, source: Span { start, end: start + 1 } } }

fn timed(task: Str, work: fn() fails braille.Problem) {
  began = Clock.monotonic()
  work()
  Console.print("{task}: {Clock.monotonic() - began}")
}

fn press_every_button(edit display: Display) {
  var position = 0
  loop {
    for button in 0..display.window().size {
      :text(source) = display.press(button) else panic("a button led to no text")
      if source.start != position { panic("a cell was skipped") }
      position += 1
    }

    if display.row().size != width { panic("a row has the wrong size") }
    if not display.pan(:forward) { break }
  }

  if position != display.document.text_size + 1 { panic("panning stopped early") }
}

fn jump_between_ends(edit display: Display) {
  display.follow_caret()
  for position in [0, display.document.text_size] {
    display.set_caret(position)
    if not display.window().any(cell => cell.source.start == position) { panic("lost the caret") }
  }
}

// Every word moves by a cell, so the whole document is compared and divided again.
fn edit_during_message(edit display: Display, position: Size, take edited: Document) {
  display.pan_to(position)
  before = copy display.window()
  display.show_message([1])
  display.set_document(edited, 0)
  display.dismiss_message()
  if display.window() != before { panic("a different window returned") }
  display.follow_caret()
}

// Gives the same text again, and says that these parts of it were replaced.
fn replace_parts(edit display: Display, spans: [Span], expected_start: Size) {
  changes = spans.map(span => Change { span, size: span.end - span.start })
  display.set_document(display.document, none, changes)
  if not display.window().any(cell => cell.source.start == expected_start) {
    panic("lost the reader's place")
  }
}

// Turns some status cells on and then off, so the whole document is divided again twice.
fn change_layout(edit display: Display, status_cells: Size) {
  before = copy display.window()
  line = display.line()
  display.set_layout(width, status_cells, :left)
  if display.window()[0] != before[0] or display.line() != line { panic("the window moved") }
  display.set_layout(width, 0, :left)
  if not display.window().starts_with(before) { panic("the window lost a cell") }
}

fn time_layouts(edit display: Display) {
  timed("turning 4 status cells on and off", () => change_layout(edit display, 4))
  timed("leaving one cell for text, and back", () => change_layout(edit display, width - 1))
}

// If any of these calls read through the document, this would take hours.
fn visit_every_line(edit display: Display) {
  for line in 0..line_count {
    if display.line() != line or display.line_count() != line_count { panic("it's the wrong line") }
    if not display.begins_line() { panic("it isn't the line's first window") }
    if display.ends_line() != (line % 1000 != 0) { panic("the line ends in the wrong window") }
    if display.pan_line(:forward) != (line < line_count - 1) {
      panic("it stopped at the wrong line")
    }
  }

  for line in reverse 0..line_count - 1 {
    if not display.pan_line(:back) or display.line() != line { panic("a line was skipped") }
  }
}

fn visit_every_paragraph(edit display: Display) {
  for line in 10..line_count by 10 {
    if not display.pan_paragraph(:forward) or display.line() != line {
      panic("a paragraph was skipped")
    }

    display.pan_to_line(line + 5)
    if not display.pan_paragraph(:back) or display.line() != line { panic("it went back too far") }
  }

  if display.pan_paragraph(:forward) { panic("a paragraph came after the last") }
}

fn read_listing() {
  var display = Display.new(listing(), width)
  timed("visiting every line, there and back", () => visit_every_line(edit display))
  timed("visiting every paragraph", () => visit_every_paragraph(edit display))
  joined = listing(is_first_joined: true)
  middle = joined.text_size / 2
  timed(
    "joining two lines during a message",
    () => edit_during_message(edit display, middle, joined),
  )
  if display.line_count() != line_count - 1 { panic("the lines weren't joined") }
  display.pan_to_line(line_count / 2)
  time_layouts(edit display)
}

// Takes out some of the text, and puts one character in its place.
fn edit_rows(edit display: Display, take edited: Document, start: Size, end: Size, line: Size) {
  display.set_document(edited, none, [Change { span: Span { start, end }, size: 1 }])
  if display.line() != line or not display.begins_line() { panic("lost the reader's row") }
}

// The caret deletes the last character of the line before its own.
fn delete_backward(edit display: Display, take edited: Document, caret: Size) {
  display.set_document(edited, caret)
  if not display.window().any(cell => cell.source.has(caret)) { panic("lost the caret") }
}

fn edit_table() {
  (middle, last) = (line_count / 2, line_count - 1)
  (whole, half, bare) = (table_of(line_count), table_of(middle), table_of(line_count, true))
  var display = Display.new(whole, width)
  display.pan_to_line(middle)
  timed("editing a row", () => edit_rows(edit display, whole, middle, middle + 1, middle))
  timed("replacing half of the rows", () => edit_rows(edit display, half, 1, middle + 2, 1))

  display = Display.new(bare, width)
  display.pan_to_line(last)
  timed(
    "editing the heading of rows that are all alike",
    () => edit_rows(edit display, bare, 0, 1, last),
  )

  display = Display.new(whole, width)
  display.set_caret(middle)
  shorter = table_of(last)
  timed("a backspace with no list", () => delete_backward(edit display, shorter, middle - 1))
}

fn read_book() {
  document = book()
  var display = Display.new(document, width)
  timed("pressing every button", () => press_every_button(edit display))
  timed("sending the caret to each end", () => jump_between_ends(edit display))

  space = Word { cells: [], spaces: [cell_at(0, braille.blank)] }
  edited = book([space])
  middle = document.text_size / 2
  timed(
    "editing its start during a message",
    () => edit_during_message(edit display, middle, edited),
  )

  scrolled = book([], [Word { cells: [cell_at(0, 1)] }])
  at_landmark =
    document.cells.find_where(cell => cell.dots == landmark) else panic("the book has it")
  timed("editing both of its ends", () => edit_during_message(edit display, at_landmark, scrolled))

  display.set_document(document, none)
  display.pan_to(middle)
  start = display.window()[0].source.start
  top = Span { start: 0, end: 1 }
  timed("listing a change to its start", () => replace_parts(edit display, [top], start))
  spaces = document.cells.filter(cell => cell.dots == braille.blank).map(cell => cell.source)
  own = Span { start, end: start + 1 }
  timed(
    "listing a change to the window's own text",
    () => replace_parts(edit display, [own], start),
  )
  timed("listing a change to every space", () => replace_parts(edit display, spaces, start))
  time_layouts(edit display)
  display.follow_caret()

  word = Word { cells: document.cells[..document.cells.size - 1] }
  one_word = Document.new([word], document.text_size)
  timed("replacing it with one word that's as long", () => display.set_document(one_word, 0))
  timed("pressing every button of that", () => press_every_button(edit display))
  display.pan_to(middle)
  timed("listing a change to that", () => replace_parts(edit display, [top], middle))
  time_layouts(edit display)
}

fn main() {
  read_book()
  read_listing()
  edit_table()
}
