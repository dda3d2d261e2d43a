// Edits a table, and tells the display what changed. Each row and each character has an id that the
// display never sees, so the test knows which row the reader is in, and which rows were left alone.

import braille { Cell, Change, Display, Document, Dots, Span, Word }

type Few = Int where 0 <= it <= 3
type Pans = Int where 0 <= it <= 12
type TextCells = Int where 1 <= it <= 8

// In typed text, true is a space and false is a letter.
type Typed = List<Bool> where it.size <= 3

// What's shown before or after a row's own text. A repeat is linked to the first row's text.
type Extra = nothing | repeat | label

data Shape { lead: Extra, typed: Typed, trail: Extra }
type Shapes = List<Shape> where it.size <= 6

// What happens to a row. A new one is put in before it.
type Edit = keep | delete | retype(Few, Few, Typed) | insert(Shape)
type Edits = List<Edit> where it.size <= 7

data Sign { id: Int, is_space: Bool }
data Row { id: Int, lead: Extra, text: List<Sign>, trail: Extra }

// The first row is the heading. If lines don't end in newlines, their ends stand for no text.
data Table { has_newlines: Bool, rows: List<Row> = [], ids_made: Int = 0 }

fn Table.signs(edit self, typed: [Bool]) -> List<Sign> {
  @ids_made += typed.size
  List.filled_by(typed.size, i => Sign { id: @ids_made - i, is_space: typed[i] })
}

fn Table.new_row(edit self, shape: Shape) -> Row {
  text = @signs(shape.typed)
  @ids_made += 1
  Row { id: @ids_made, lead: shape.lead, text, trail: shape.trail }
}

fn Table.new(shapes: [Shape], has_newlines: Bool) -> Table {
  var table = Table { has_newlines }
  for shape in [Shape { lead: :nothing, typed: [false, false], trail: :nothing }] + shapes {
    table.rows.push(table.new_row(shape))
  }

  table
}

fn Table.size_of(self, row: Row) -> Size {
  row.text.size + if @has_newlines { 1 } else { 0 }
}

// Where a row's text begins.
fn Table.position(self, line: Int) -> Size { @rows[..line].sum(row => @size_of(row)) }

// Makes the edits, and returns the changes to report. No row comes or goes unless it has text,
// since no list could say which one did.
fn Table.apply(edit self, edits: [Edit]) -> List<Change> {
  before = copy self
  var changes = List<Change>()
  @rows = []
  for line, row in before.rows {
    start = before.position(line)
    match edits.get(line) else :keep {
      :delete if line > 0 and @size_of(row) > 0 => {
        changes.push(Change { span: Span { start, end: start + @size_of(row) }, size: 0 })
      }
      :retype(at, removed, typed) => {
        (from, to) = (min(at, row.text.size), min(at + removed, row.text.size))
        changes.push(Change {
          span: Span { start: start + from, end: start + to },
          size: typed.size,
        })

        @rows.push(Row { ..row, text: row.text[..from] + @signs(typed) + row.text[to..] })
      }
      :insert(shape) if line > 0 and (@has_newlines or not shape.typed.is_empty()) => {
        added = @new_row(shape)
        changes.push(Change { span: Span { start, end: start }, size: @size_of(added) })
        @rows.extend([added, row])
      }
      else => @rows.push(row)
    }
  }

  changes
}

fn word_of(dots: Dots, start: Size, end: Size) -> Word {
  cells: List<Cell> = [Cell { dots, source: Span { start, end } }]
  if dots == braille.blank { Word { cells: [], spaces: cells } } else { Word { cells } }
}

fn row_words(text: [Sign], start: Size) -> List<Word> {
  var words = List<Word>(), cells = List<Cell>()
  for index, sign in text {
    source = Span { start: start + index, end: start + index + 1 }
    if sign.is_space {
      words.push(Word { cells: replace(edit cells, []), spaces: [Cell { dots: 0, source }] })
    } else {
      cells.push(Cell { dots: 1, source })
    }
  }

  words + [Word { cells }]
}

fn Table.extra(self, extra: Extra, dots: Dots, position: Size) -> List<Word> {
  match extra {
    :nothing => []
    :repeat => row_words(@rows[0].text, 0) + [word_of(braille.blank, position, position)]
    :label => [word_of(dots, position, position), word_of(braille.blank, position, position)]
  }
}

fn Table.document(self) -> Document {
  var words = List<Word>()
  for line, row in @rows {
    (start, end) = (@position(line), @position(line) + row.text.size)
    words.extend(
      @extra(row.lead, 2, start) + row_words(row.text, start) + @extra(row.trail, 3, end)
    )
    words.push(Word { ..word_of(braille.blank, end, @position(line + 1)), ends_line: true })
  }

  Document.new(words, @position(@rows.size))
}

// The ids of the characters whose first cell is among these. A newline has its row's.
fn Table.ids_in(self, cells: [Cell]) -> List<Int> {
  ids = @rows.flat_map(row => (row.text.map(sign => sign.id) + [row.id])[..@size_of(row)])
  cells.filter(cell => cell.source.start < cell.source.end).map(cell => ids[cell.source.start])
}

// Whether two lines can be told apart, by having text of their own or some with text between them.
fn Table.are_apart(self, a: Int, b: Int) -> Bool {
  @position(min(a, b)) < @position(min(max(a, b) + 1, @rows.size))
}

// Whether a line is just as it was, including any heading that it repeats.
fn Table.leaves_alone(self, was: Table, line: Int) -> Bool {
  row = @rows[line]
  was.rows.has(row) and (@rows[0] == was.rows[0] or not [row.lead, row.trail].has(:repeat))
}

// Whether text was inserted right beside some that was taken out.
fn has_pair(changes: [Change]) -> Bool {
  insertions = changes.filter(change => change.size > 0 and change.span.start == change.span.end)
  changes.any(change => {
    Span { start, end } = change.span
    start < end and insertions.any(other => [start, end].has(other.span.start))
  })
}

fn start_of(display: Display) -> Int {
  var probe = copy display, start = 0
  while probe.pan(:back) { start += probe.window().size }
  start
}

fn dots_of(cells: [Cell]) -> List<Dots> { cells.map(cell => cell.dots) }

// A table and a display of it, before and after some edits.
type Trial {
  was: Table,
  before: Display,
  edits: List<Edit>,
  changes: List<Change>,
  now: Table,
  after: Display,
}

fn Trial.new(take was: Table, width: Size, pans: Int, edits: [Edit]) -> Trial {
  var before = Display.new(was.document(), width)
  for _ in 0..pans { _ = before.pan(:forward) }
  var now = copy was, after = copy before
  changes = now.apply(edits)
  after.set_document(now.document(), none, changes)
  Trial { was, before, edits, changes, now, after }
}

// The line that the reader's row is now in, or else the one that took its place.
fn Trial.line(self) -> Int {
  passed = @was.rows[..@before.line()].map(row => row.id)
  (@now.rows.find_last_where(row => passed.has(row.id)) else -1) + 1
}

fn Trial.has_same_window(self) -> Bool { dots_of(@after.window()) == dots_of(@before.window()) }

fn Trial.has_same_heading(self) -> Bool { @now.rows[0] == @was.rows[0] }

fn Trial.skips_text(self) -> Bool {
  read = @was.ids_in(@before.document.cells[..start_of(@before)])
  unread = @was.ids_in(@before.document.cells).filter(id => not read.has(id))
  @now.ids_in(@after.document.cells[..start_of(@after)]).any(id => unread.has(id))
}

// Whether the reader has to be in that line or after it.
fn Trial.has_clear_line(self) -> Bool {
  is_cut_off = @line() == @now.rows.size and @before.line() < @was.rows.size

  // If lines end in no text, a pair doesn't say which of them the new text is in.
  not is_cut_off and (@was.has_newlines or not has_pair(@changes))
}

// Whether they have to be in just that line.
fn Trial.has_clear_row(self) -> Bool {
  line = @before.line()
  row = @was.rows.get(line) else return false
  own = Span { start: @was.position(line), end: @was.position(line + 1) }
  beside = @changes.filter(change => change.span.start <= own.end and own.start <= change.span.end)

  // Text that's put in beside the row may be taken for its own.
  typed = if @edits.get(line) is some(:retype(_, _, [_, ..])) { 1 } else { 0 }
  has_text_beside = beside.count(change => change.size > 0) > typed or has_pair(@changes)

  // If lines end in no text, a row that lost its own or its repeat's may be taken for another that
  // was deleted.
  is_emptied = @changes.has(Change { span: own, size: 0 }) and beside.size > 1
  loses_repeat = not @has_same_heading() and @changes[1..].any(change => change.size == 0)
  looks_deleted = not @was.has_newlines and (is_emptied or loses_repeat)

  // If the row went, the same cells in a later one can't be told from the window's own.
  is_on_twin =
    @now.rows.get(@line())?.id != row.id and @after.line() >= @line() and @has_same_window()
  @has_clear_line() and not (has_text_beside or looks_deleted or is_on_twin)
}

fn offset_in_line(display: Display) -> Int {
  start_of(display) - display.document.line_starts[display.line()]
}

test "an edit keeps the reader in their row, and never sends them back to one that it left alone" (
  shapes: Shapes,
  has_newlines: Bool,
  width: TextCells,
  pans: Pans,
  edits: Edits,
) {
  trial = Trial.new(Table.new(shapes, has_newlines), width, pans, edits)
  Trial { was, before, now, after, .. } = trial
  (line, shown_line) = (trial.line(), after.line())
  expect not trial.skips_text()
  if trial.has_clear_line() and shown_line < line {
    expect not (now.leaves_alone(was, shown_line) and now.are_apart(shown_line, line))
  }

  if trial.has_clear_row() {
    expect shown_line == line or not now.are_apart(shown_line, line)
  }

  // A row that took the place of theirs is shown from its start, and their own stays as it was.
  if trial.has_clear_row() and shown_line == line and trial.has_same_heading() {
    row = was.rows[before.line()]
    if now.rows[line].id != row.id { expect after.begins_line() }
    if now.rows[line] == row {
      expect trial.has_same_window() and offset_in_line(after) == offset_in_line(before)
    }
  }
}
