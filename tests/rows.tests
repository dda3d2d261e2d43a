// Edits a table, and tells the display what changed. Each row and each character has an id that the
// display never sees, so the test knows which row the reader is in, and which rows were left alone.

import braille { Cell, Change, Display, Document, Dots, Span, Word }

type Few = Int where 0 <= it <= 3
type Pans = Int where 0 <= it <= 12
type TextCells = Int where 1 <= it <= 8

// In typed text, true is a space and false is a letter.
type Typed = List<Bool> where it.size <= 3

// What's shown before or after a row's own text. A repeat is linked to the first row's text.
type Extra = nothing | repeat | label

data Shape { lead: Extra, typed: Typed, trail: Extra }
type Shapes = List<Shape> where it.size <= 6

// What happens to a row. A new one is put in before it.
type Edit = keep | delete | retype(Few, Few, Typed) | insert(Shape)
type Edits = List<Edit> where it.size <= 7

data Sign { id: Int, is_space: Bool }
data Row { id: Int, lead: Extra, text: List<Sign>, trail: Extra }

// The first row is the heading. If lines don't end in newlines, their ends stand for no text.
data Table { has_newlines: Bool, rows: List<Row> = [], ids_made: Int = 0 }

fn Table.signs(edit self, typed: [Bool]) -> List<Sign> {
  @ids_made += typed.size
  List.filled_by(typed.size, i => Sign { id: @ids_made - i, is_space: typed[i] })
}

fn Table.new_row(edit self, shape: Shape) -> Row {
  text = @signs(shape.typed)
  @ids_made += 1
  Row { id: @ids_made, lead: shape.lead, text, trail: shape.trail }
}

fn Table.new(shapes: [Shape], has_newlines: Bool) -> Table {
  var table = Table { has_newlines }
  for shape in [Shape { lead: :nothing, typed: [false, false], trail: :nothing }] + shapes {
    table.rows.push(table.new_row(shape))
  }

  table
}

fn Table.size_of(self, row: Row) -> Size {
  row.text.size + if @has_newlines { 1 } else { 0 }
}

// Where a row's text begins.
fn Table.position(self, line: Int) -> Size { @rows[..line].sum(row => @size_of(row)) }

// Makes the edits, and returns the changes to report. No row comes or goes unless it has text,
// since no list could say which one did.
fn Table.apply(edit self, edits: [Edit]) -> List<Change> {
  before = copy self
  var changes = List<Change>()
  @rows = []
  for line, row in before.rows {
    start = before.position(line)
    match edits.get(line) else :keep {
      :delete if line > 0 and @size_of(row) > 0 => {
        changes.push(Change { span: Span { start, end: start + @size_of(row) }, size: 0 })
      }
      :retype(at, removed, typed) => {
        (from, to) = (min(at, row.text.size), min(at + removed, row.text.size))
        changes.push(Change {
          span: Span { start: start + from, end: start + to },
          size: typed.size,
        })

        @rows.push(Row { ..row, text: row.text[..from] + @signs(typed) + row.text[to..] })
      }
      :insert(shape) if line > 0 and (@has_newlines or not shape.typed.is_empty()) => {
        added = @new_row(shape)
        changes.push(Change { span: Span { start, end: start }, size: @size_of(added) })
        @rows.extend([added, row])
      }
      else => @rows.push(row)
    }
  }

  changes
}

fn word_of(dots: Dots, start: Size, end: Size) -> Word {
  cells: List<Cell> = [Cell { dots, source: Span { start, end } }]
  if dots == braille.blank { Word { cells: [], spaces: cells } } else { Word { cells } }
}

fn words_of(text: [Sign], start: Size) -> List<Word> {
  var words = List<Word>(), cells = List<Cell>()
  for index, sign in text {
    source = Span { start: start + index, end: start + index + 1 }
    if sign.is_space {
      words.push(Word { cells: replace(edit cells, []), spaces: [Cell { dots: 0, source }] })
    } else {
      cells.push(Cell { dots: 1, source })
    }
  }

  words + [Word { cells }]
}

fn Table.extra(self, extra: Extra, dots: Dots, position: Size) -> List<Word> {
  match extra {
    :nothing => []
    :repeat => words_of(@rows[0].text, 0) + [word_of(braille.blank, position, position)]
    :label => [word_of(dots, position, position), word_of(braille.blank, position, position)]
  }
}

fn Table.document(self) -> Document {
  var words = List<Word>()
  for line, row in @rows {
    (start, end) = (@position(line), @position(line) + row.text.size)
    words.extend(@extra(row.lead, 2, start) + words_of(row.text, start) + @extra(row.trail, 3, end))
    words.push(Word { ..word_of(braille.blank, end, @position(line + 1)), ends_line: true })
  }

  Document.new(words, @position(@rows.size))
}

// The ids of the characters whose first cell is among these. A newline has its row's.
fn Table.ids_in(self, cells: [Cell]) -> List<Int> {
  ids = @rows.flat_map(row => (row.text.map(sign => sign.id) + [row.id])[..@size_of(row)])
  cells.filter(cell => cell.source.start < cell.source.end).map(cell => ids[cell.source.start])
}

// Whether two lines can be told apart, by having text of their own or some with text between them.
fn Table.are_apart(self, a: Int, b: Int) -> Bool {
  @position(min(a, b)) < @position(min(max(a, b) + 1, @rows.size))
}

// Whether a line is just as it was, including any heading that it repeats.
fn Table.leaves_alone(self, was: Table, line: Int) -> Bool {
  row = @rows[line]
  was.rows.has(row) and (@rows[0] == was.rows[0] or not [row.lead, row.trail].has(:repeat))
}

// Whether text was inserted right beside some that was taken out.
fn has_pair(changes: [Change]) -> Bool {
  insertions = changes.filter(change => change.size > 0 and change.span.start == change.span.end)
  changes.any(change => {
    Span { start, end } = change.span
    start < end and insertions.any(other => [start, end].has(other.span.start))
  })
}

fn start_of(display: Display) -> Int {
  var probe = copy display, start = 0
  while probe.pan(:back) { start += probe.window().size }
  start
}

fn dots_of(cells: [Cell]) -> List<Dots> { cells.map(cell => cell.dots) }

test "an edit keeps the reader in their row, and never sends them back to one that it left alone" (
  shapes: Shapes,
  has_newlines: Bool,
  width: TextCells,
  pans: Pans,
  edits: Edits,
) {
  was = Table.new(shapes, has_newlines)
  var before = Display.new(was.document(), width)
  for _ in 0..pans { _ = before.pan(:forward) }
  var now = copy was, after = copy before
  changes = now.apply(edits)
  after.set_document(now.document(), none, changes)

  read = was.ids_in(before.document.cells[..start_of(before)])
  unread = was.ids_in(before.document.cells).filter(id => not read.has(id))
  expect not now.ids_in(after.document.cells[..start_of(after)]).any(id => unread.has(id))

  // If lines end in no text, such a list doesn't say which of them the new text is in.
  if not has_newlines and has_pair(changes) { return }

  // This is the line that the reader's row is now in, or else the one that took its place.
  passed = was.rows[..before.line()].map(row => row.id)
  line = (now.rows.find_last_where(row => passed.has(row.id)) else -1) + 1
  if line == now.rows.size and before.line() < was.rows.size { return }  // It was cut off.
  expect not (after.line() < line
    and now.leaves_alone(was, after.line())
    and now.are_apart(after.line(), line))

  // The rest is about a row that had no text put in beside it.
  row = was.rows.get(before.line()) else return
  own = Span { start: was.position(before.line()), end: was.position(before.line() + 1) }
  typed = if edits.get(before.line()) is some(:retype(_, _, [_, ..])) { 1 } else { 0 }
  beside = changes.filter(change => change.span.start <= own.end and own.start <= change.span.end)
  if beside.count(change => change.size > 0) > typed or has_pair(changes) { return }

  // If lines end in no text, a row that lost its own or its repeat's may be taken for another that
  // was deleted.
  is_emptied = changes.has(Change { span: own, size: 0 }) and beside.size > 1
  loses_repeat = now.rows[0] != was.rows[0] and changes[1..].any(change => change.size == 0)
  if not has_newlines and (is_emptied or loses_repeat) { return }

  // If the row went, the same cells in a later one can't be told from the window's own.
  is_same = dots_of(after.window()) == dots_of(before.window())
  if now.rows.get(line)?.id != row.id and after.line() >= line and is_same { return }
  expect after.line() == line or not now.are_apart(after.line(), line)
  if after.line() != line or now.rows[0] != was.rows[0] { return }
  if now.rows[line].id != row.id {
    expect after.begins_line()
  } else if now.rows[line] == row {
    expect is_same
    expect start_of(after) - after.document.line_starts[line]
      == start_of(before) - before.document.line_starts[before.line()]
  }
}
