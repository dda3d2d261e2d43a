// Runs generated documents and events through a display and through a plain model of it, which
// keeps each window as a list of cells and uses none of the package's logic.

import braille { Cell, Direction, Display, Document, Dots, Options, Press, Side, Span, Word }

type Few = Int where 0 <= it <= 2
type Letters = Int where 0 <= it <= 7
type TextCells = Int where 1 <= it <= 6
type Position = Int where 0 <= it <= 30
type Button = Int where 0 <= it <= 7

// Sources are drawn freely, so they can be empty, overlap, leave gaps and come in any order.
data DrawnCell { start: Position, size: Few }
data DrawnWord { cells: List<DrawnCell>, spaces: Few, ends_line: Bool }

const text_size = 32

type Event =
  | pan(Direction)
  | pan_line(Direction)
  | pan_paragraph(Direction)
  | pan_to(Position)
  | pan_to_line(Letters)
  | caret(Position?)
  | select(Position, Position)
  | follow
  | press(Button)
  | message(List<Letters>, Few?)
  | dismiss
  | wait_a_second
  | layout(Button, Few, Side)
  | status(Few)
  | refresh
  | revise(Changes, Position?)
  | revise_as_listed(Listed, Changes, Position?)

// Each takes out a few words, or a few of one word's cells, and puts others in their place, or else
// marks or unmarks a word. With two of them in one version, the text can change on both sides of
// the window.
type Change =
  | words(Position, Few, List<DrawnWord>)
  | cells(Position, Letters, Few, DrawnWord)
  | mark(Position)

type Changes = List<Change> where it.size <= 2

// Two changes to the text. The second gives back what the first took, so the text keeps its size.
data Listed { start: Position, removed: Letters, gap: Letters, typed: Letters }

fn Listed.changes(self) -> List<braille.Change> {
  second = @start + @removed + @gap
  if second + @typed > text_size { return [] }
  [
    braille.Change { span: Span { start: @start, end: @start + @removed }, size: @typed },
    braille.Change { span: Span { start: second, end: second + @typed }, size: @removed },
  ]
}

// A plain deletion and a plain insertion that touch are one replacement.
fn as_edits(changes: [braille.Change]) -> List<braille.Change> {
  [a, b] = changes else return changes
  are_plain = changes.all(change => (change.span.start == change.span.end) != (change.size == 0))
  if not (are_plain and a.span.end == b.span.start and (a.size == 0) != (b.size == 0)) {
    return changes
  }

  [braille.Change { span: Span { ..a.span, end: b.span.end }, size: a.size + b.size }]
}

// Walks through the old text up to a position, and counts the new text that it passes.
fn relinked(position: Int, changes: [braille.Change]) -> Int {
  kept =
    List.filled_by(position, at => at).count(at => not changes.any(change => change.span.has(at)))
  kept + changes
    .filter(change => change.span.start < position and change.span.end <= position)
    .sum(change => change.size)
}

fn is_intact(span: Span, changes: [braille.Change], is_begun: Bool) -> Bool {
  changes.all(change => {
    Span { start, end } = change.span
    if start == end {
      change.size == 0 or not span.has(start) or (is_begun and start == span.start)
    } else {
      end <= span.start or span.end <= start
    }
  })
}

fn relinked_cells(cells: [Cell], changes: [braille.Change]) -> List<Cell> {
  cells.map(cell => Cell {
    ..cell,
    source: Span {
      start: relinked(cell.source.start, changes),
      end: relinked(cell.source.end, changes),
    },
  })
}

// Each cell gets other dots than its neighbors, so that a row shows which cells it has.
fn words_of(drawn: [DrawnWord]) -> List<Word> {
  var words = List<Word>(), count = 0
  for word in drawn {
    var cells = List<Cell>()
    for DrawnCell { start, size } in word.cells {
      cells.push(Cell { dots: u8(count % 63 + 1), source: Span { start, end: start + size } })
      count += 1
    }

    space = Cell { dots: 0, source: Span { start: count % 31, end: count % 31 + 1 } }
    words.push(Word { cells, spaces: List.filled(word.spaces, space), ends_line: word.ends_line })
  }

  words
}

fn spliced<T: Owned + Copy>(items: [T], at: Int, removed: Int, added: [T]) -> List<T> {
  start = at % (items.size + 1)
  items[..start] + added + items[min(start + removed, items.size)..]
}

// New cells repeat the old ones' dots, so some changes can be read in more than one way.
fn changed(words: [Word], change: Change) -> List<Word> {
  match change {
    :words(at, removed, added) => spliced(words, at, removed, words_of(added))
    :cells(index, at, removed, added) => {
      if words.is_empty() { return [] }
      word = words[index % words.size]
      cells = spliced(word.cells, at, removed, words_of([added])[0].cells)
      spliced(words, index % words.size, 1, [Word { ..word, cells }])
    }
    :mark(index) => {
      if words.is_empty() { return [] }
      word = words[index % words.size]
      spliced(words, index % words.size, 1, [Word { ..word, ends_line: not word.ends_line }])
    }
  }
}

// Fills each window with whole pieces, and cuts up a piece only if no window could hold it. A piece
// that begins at one of the breaks gets a new window, as does the rest of one that's being cut up.
fn packed<T: Owned + Copy>(pieces: [List<T>], width: Int, breaks: [Int] = []) -> List<List<T>> {
  var windows: List<List<T>> = [[]], count = 0
  for piece in pieces {
    used = windows[windows.size - 1].size
    if used > 0 and (used + piece.size > width or breaks.has(count)) { windows.push([]) }
    for index, item in piece {
      is_cut = index > 0 and piece.size > width and breaks.has(count)
      if is_cut or windows[windows.size - 1].size == width { windows.push([]) }
      windows[windows.size - 1].push(item)
      count += 1
    }
  }

  windows
}

fn start_of(lists: [List<Cell>], index: Int) -> Int { lists[..index].sum(list => list.size) }

fn cells_in(words: [Word]) -> List<Cell> { words.flat_map(word => word.cells + word.spaces) }

fn starts_of(lists: [List<Cell>]) -> List<Int> {
  List.filled_by(lists.size, index => start_of(lists, index))
}

fn index_holding(lists: [List<Cell>], cell: Int) -> Int {
  var index = 0
  while start_of(lists, index + 1) <= cell { index += 1 }
  index
}

fn dots_of(lists: [List<Cell>]) -> List<Dots> {
  lists.flat_map(list => list.map(cell => cell.dots))
}

fn places_of(run: [Dots], dots: [Dots]) -> List<Int> {
  List.filled_by(dots.size, at => Int(at)).filter(at => dots[at..].starts_with(run))
}

data ModelMessage { windows: List<List<Dots>>, at: Int = 0, seconds_left: Int? }

data Model {
  width: Int,
  pieces: List<List<Cell>>,
  lines: List<List<Cell>>,
  // The words that make up each line.
  line_words: List<List<Word>>,
  windows: List<List<Cell>>,
  at: Int = 0,
  // A window, and a cell within it.
  caret: (Int, Int)? = none,
  selected: List<Int> = [],
  is_waiting: Bool = false,
  message: ModelMessage? = none,
}

fn Model.new(words: [Word], width: Int) -> Model {
  var pieces = List<List<Cell>>(), line_words: List<List<Word>> = [[]]
  for word in words {
    if not word.cells.is_empty() { pieces.push(word.cells) }
    for space in word.spaces { pieces.push([space]) }
    line_words[line_words.size - 1].push(word)
    if word.ends_line { line_words.push([]) }
  }

  end = Cell { dots: 0, source: Span { start: text_size, end: text_size } }
  pieces.push([end])
  line_words[line_words.size - 1].push(Word { cells: [], spaces: [end] })
  line_words.retain(line => not cells_in(line).is_empty())
  lines = line_words.map(line => cells_in(line))
  Model { width, pieces, lines, line_words, windows: packed(pieces, width, starts_of(lines)) }
}

// A cell that has the position, and preferably one in view, or else the one for the next text.
fn Model.find(self, position: Int) -> (Int, Int) {
  var ranked = List<(Int, Int, Int)>()
  for at, window in @windows {
    for index, cell in window {
      Span { start, end } = cell.source
      if start <= position < end {
        ranked.push((if at == @at { -2 } else { -1 }, at, index))
      } else if start >= position {
        ranked.push((start, at, index))
      }
    }
  }

  // The cell for the end of the text comes before any other that's there.
  (rank, at, index) = ranked.sorted()[0]
  if rank == text_size {
    return (@windows.size - 1, @windows[@windows.size - 1].size - 1)
  }

  (at, index)
}

fn Model.set_caret(edit self, position: Int?) {
  @caret = position.map(at => @find(at))
  if @caret is some((at, _)) and not @is_waiting and @message is none { @at = at }
}

// The index in a newer version of the window's first cell.
fn Model.place_in(self, newer: Model) -> Int {
  (was, now, start) = (dots_of(@windows), dots_of(newer.windows), start_of(@windows, @at))
  breaks = [self, newer].map(model => starts_of(model.lines).filter(cell => cell <= start))
  shifted = start + now.size - was.size
  is_newline = breaks[0] != breaks[1]
    and now.ends_with(was[start..])
    and now[min(start, shifted)..].first_items((shifted - start).abs()).all(dots => dots == 0)
  if now.size > start and now.starts_with(was[..start]) and not is_newline { return start }
  if now.ends_with(was[start..]) { return now.size - (was.size - start) }
  window = was[start..min(start + @windows[@at].size, was.size - 1)]
  if places_of(window, was).size == 1 and places_of(window, now) is [only] { return only }
  (at, index) = Model { ..newer, at: -1 }.find(@windows[@at][0].source.start)
  var place = start_of(newer.windows, at) + index
  while place > 0 and was.ends_with(now[place - 1..]) { place -= 1 }
  place
}

fn Model.cells(self) -> List<Cell> { @pieces.flat_map(piece => piece) }

fn Model.piece_start(self, cell: Int) -> Int { start_of(@pieces, index_holding(@pieces, cell)) }

fn Model.begins_piece(self, cell: Int) -> Bool { @piece_start(cell) == cell }

// The first cell of each run of pieces that's the same as this one.
fn Model.copies(self, run: [List<Cell>], is_last: Bool) -> List<Int> {
  List
    .filled_by(@pieces.size, at => at)
    .filter(at => @pieces[at..].starts_with(run) and (at + run.size == @pieces.size) == is_last)
    .map(at => start_of(@pieces, at))
}

fn size_of(cell: Cell) -> Int { cell.source.end - cell.source.start }

fn text_of(spans: [Span]) -> List<Int> {
  spans.flat_map(span => List.filled_by(span.end - span.start, i => span.start + i))
}

fn sources(cells: [Cell]) -> List<Span> { cells.map(cell => cell.source) }

fn has_any(cell: Cell, text: [Int]) -> Bool { text_of([cell.source]).any(at => text.has(at)) }

fn does_nothing(change: braille.Change) -> Bool {
  change.size == 0 and change.span.start == change.span.end
}

// The window's first cell, or the first of those just before it that have the same text.
fn Model.first_unbegun(self) -> Int {
  cells = @cells()
  var first = start_of(@windows, @at)
  while size_of(cells[first]) > 0 and cells.get(first - 1)?.source == cells[first].source {
    first -= 1
  }

  first
}

fn Model.text_read(self) -> List<Int> { text_of(sources(@cells()[..@first_unbegun()])) }

fn Model.begins_with_repeat(self) -> Bool { @text_read().has(@windows[@at][0].source.start) }

// Whether the window's first cells are all labels and repeats, and begin like a cell that was
// passed.
fn Model.looks_passed(self, moved: [Cell], count: Int) -> Bool {
  (cells, start) = (@cells(), start_of(@windows, @at))
  looks = List.filled_by(cells.size, i => (cells[i].dots, size_of(cells[i]), moved[i].source.end))
  start < cells.size - 1
    and looks[..@first_unbegun()].has(looks[start])
    and @windows[@at].first_items(count)
      .all(cell => size_of(cell) == 0 or has_any(cell, @text_read()))
}

// A cell's line, and what it's known by in the new text.
data Known { line: Int, ends_line: Bool, end: Int, label: Dots?, is_gone: Bool }

fn Model.known(self, moved: [Cell], start: Int, end: Int) -> List<Known> {
  cells = @cells()
  List.filled_by(end - start, i => start + i).map(index => Known {
    line: index_holding(@lines, index),
    ends_line: starts_of(@lines).has(index + 1),
    end: moved[index].source.end,
    label: if size_of(cells[index]) == 0 { cells[index].dots } else { none },
    is_gone: size_of(cells[index]) > 0 and size_of(moved[index]) == 0,
  })
}

// How many of the newer cells it takes to find all that can be found of the earlier ones, in order.
fn used_up(earlier: [Known], newer: [Known], is_like: fn(Known, Known) -> Bool) -> Int {
  var count = 0
  for cell in earlier.filter(cell => not cell.is_gone) {
    count += (newer[count..].find_where(other => is_like(cell, other)) else -1) + 1
  }

  count
}

// The first of a newer version's cells that the reader hadn't passed.
fn Model.passed_in(self, newer: Model, changes: [braille.Change], put_in: Span) -> Int {
  (now, start, first) = (newer.cells(), start_of(@windows, @at), @first_unbegun())
  moved = relinked_cells(@cells(), changes)
  (behind, ahead) = (text_of(sources(moved[..start])), text_of(sources(moved[start..]) + [put_in]))
  unread = ahead.filter(at => not behind.has(at))
  at_end = Span { start: relinked(text_size, changes), end: text_size }
  added = text_of(if @begins_with_repeat() { [at_end] } else { [moved[start].source, put_in] })
  end = now.find_where(cell => has_any(cell, unread + added)) else now.size - 1

  // The last cell that was surely read has no text that's ahead, is new or is shown twice.
  shown = text_of(
    List
      .filled_by(end, i => i)
      .filter(i => now.get(i - 1)?.source != now[i].source)
      .map(i => now[i].source)
  )
  insertions = changes.filter(change => change.span.start == change.span.end)
  inserted = text_of(insertions.map(change => {
    at = relinked(change.span.start, changes)
    Span {
      start: at,
      end: at + insertions.filter(other => other.span == change.span).sum(other => other.size),
    }
  }))

  unsure = ahead + inserted + shown.filter(at => shown.count(other => other == at) > 1)
  last_read =
    now[..end].find_last_where(cell => has_any(cell, behind) and not has_any(cell, unsure))
  read_text = text_of(sources(last_read.map(at => now[at..at + 1]) else []))
  was_start = (moved[..first].find_where(cell => has_any(cell, read_text)) else -1) + 1
  was_end =
    start + (moved[start..].find_where(cell => has_any(cell, unread)) else moved.size - 1 - start)
  (passed, to_come) = (@known(moved, was_start, first), @known(moved, first, was_end))
  gap = newer.known(now, (last_read else -1) + 1, end)

  // First come the ends of the lines that were passed.
  (own, last_line) = (index_holding(@lines, first), index_holding(newer.lines, end))
  cut = (passed + to_come).filter(cell => cell.is_gone).map(cell => cell.line)
  ends = passed.filter(cell => cell.ends_line and not cell.is_gone)
  var line = gap.first()?.line else last_line, new_ends = gap.filter(cell => cell.ends_line)
  for cell in ends {
    found = new_ends.find_where(other => other.end >= cell.end) else break
    line = new_ends[found].line + 1
    new_ends.remove_range(0, found + 1)
  }

  if cut.any(other => other < own) and not has_any(now[end], inserted) {
    whole = to_come.count(cell => cell.ends_line and not cut.has(cell.line))
    line = min(
      line,
      max(last_line - whole, last_read.map(at => index_holding(newer.lines, at) + 1) else 0),
    )
  }

  // Then come the cells that were passed in the reader's own line.
  rest = gap.filter(cell => cell.line >= line)
  from_start = end
    - rest.size
    + used_up(
      passed.filter(cell => cell.line == own),
      rest.filter(cell => cell.line == line and not cell.ends_line),
      (a, b) => a.end == b.end and a.label == b.label,
    )

  if not cut.has(own) { return from_start }
  min(
    from_start,
    end - used_up(
      to_come.reversed(),
      rest.reversed(),
      (a, b) => a.end == b.end and (a.label is none) == (b.label is none),
    ),
  )
}

// For a reader who's waiting at the end, a replacement that ends there is text that's put in there.
fn Model.as_awaited(self, changes: [braille.Change]) -> List<braille.Change> {
  if start_of(@windows, @at) < @cells().size - 1 { return changes }
  end = Span { start: text_size, end: text_size }
  changes.flat_map(change => {
    if change.span.end < text_size { return [change] }
    [braille.Change { ..change, size: 0 }, braille.Change { ..change, span: end }]
  })
}

// The index in a newer version of the window's first cell, if the caller has listed the changes.
fn Model.listed_place_in(self, newer: Model, changes: [braille.Change]) -> Int {
  (was, now, start) = (@cells(), newer.cells(), start_of(@windows, @at))
  moved = relinked_cells(was, changes)
  ahead = max(was.size - 1 - start, 1)
  first = index_holding(@pieces, start)
  last = index_holding(@pieces, start + min(@windows[@at].size, ahead) - 1)
  (words, is_last) = (@pieces[first..last + 1], last == @pieces.size - 1)
  lead = start - start_of(@pieces, first)
  shifted = words.map(word => word.map(cell => {
    end = relinked(cell.source.end, changes)
    Cell { ..cell, source: Span { start: max(end - size_of(cell), 0), end } }
  }))

  copies = newer.copies(shifted, is_last)
  are_intact = every cell in start - lead..start_of(@pieces, last + 1) {
    is_begun = cell < start or was.get(start - 1)?.source == was[cell].source
    is_intact(was[cell].source, changes, is_begun)
  }

  was_copies = @copies(words, is_last)
  is_as_it_was = copies.size == was_copies.size and changes.all(does_nothing)
  if are_intact and not copies.is_empty() and (is_as_it_was or not @looks_passed(moved, ahead)) {
    rank = was_copies.count(at => at < start - lead)
    return copies[min(rank, copies.size - 1)] + lead
  }

  position = moved[start].source.start
  labels = List.filled_by(was.size, i => size_of(was[i]) == 0 and moved[i].source.start == position)
  kept =
    List.filled_by(text_size, at => at).filter(at => not changes.any(change => change.span.has(at)))
  next_kept =
    kept.map(at => relinked(at + 1, changes) - 1).filter(at => at >= position).min() else text_size
  is_new = next_kept > position
  unread = moved[start..].map(cell => cell.source) + [Span { start: position, end: next_kept }]
  shows_label = labels[start..start + ahead].has(true) or (is_new and labels.get(start - 1) != true)
  (at, index) = Model { ..newer, at: -1 }.find(position)
  passed = @passed_in(newer, changes, Span { start: position, end: next_kept })
  var place = if @begins_with_repeat() {
    passed
  } else {
    max(start_of(newer.windows, at) + index, passed)
  }

  for cell in reverse passed..place {
    Span { start: from, end: to } = now[cell].source
    is_unread = unread.any(span => max(from, span.start) < min(to, span.end))
    is_label = from == position == to and (newer.begins_piece(cell) or not @begins_piece(start))
    if is_unread or (shows_label and is_label) { place = cell }
  }

  // Cells for the same text as the window's first may have been read already.
  read = start - @first_unbegun()
  next = now.get(place + read) else return place
  is_same_text = next.source.has(position) and not is_new
  if is_same_text and now[place..].starts_with(moved[start - read..start]) {
    place + read
  } else {
    place
  }
}

// Whether the caret has deleted the text just before the window. The model's text keeps its size,
// so that takes a list.
fn Model.loses_text_before(self, changes: [braille.Change], caret: Int) -> Bool {
  first = @windows[@at].map(cell => cell.source.start).min()
  previous = @cells()[..start_of(@windows, @at)].filter(cell => size_of(cell) > 0).last()
  positions = List.filled_by(text_size, at => at)
  gone = positions.filter(at => changes.any(change => change.span.has(at)))
  gone.any(at => {
    next_kept = positions.first_where(later => later > at and not gone.has(later))
    (previous?.source.end == at + 1 or first == at + 1)
      and caret <= (next_kept.map(later => relinked(later + 1, changes) - 1) else text_size)
  })
}

// Whether a caret that isn't past the window's start has deleted the text or the break just before
// it, or else its cells, if no text is said to have gone.
fn Model.is_deleting(
  self,
  newer: Model,
  place: Int,
  caret: Int,
  changes: [braille.Change],
) -> Bool {
  cells = newer.cells()
  loses_cells = dots_of(@windows[..@at]).starts_with(dots_of([cells[..place]]))
    and place != start_of(@windows, @at)
    and changes.all(change => change.span.start == change.span.end)
  is_join = starts_of(@lines).has(start_of(@windows, @at)) and not starts_of(newer.lines).has(place)
  @loses_text_before(changes, caret)
    or ((loses_cells or is_join) and caret <= cells[place].source.start)
}

// Whether the window had more than the cell for the end of the text, and would now have only that.
fn Model.is_cut_off(self, newer: Model, place: Int) -> Bool {
  dots_of(@windows[@at..]).size > 1 and dots_of(newer.windows)[place..].size == 1
}

fn Model.set_document(edit self, words: [Word], caret: Int?, changes: [braille.Change]? = none) {
  newer = Model.new(words, @width)
  is_held = caret is none or @is_waiting or @message is not none
  var place = if changes is some(list) {
    @listed_place_in(newer, if is_held { @as_awaited(as_edits(list)) } else { as_edits(list) })
  } else {
    @place_in(newer)
  }

  var breaks = starts_of(newer.lines)
  if not is_held
      and caret is some(at)
      and @is_deleting(newer, place, at, as_edits(changes else [])) {
    place = 0
  } else if place == start_of(@windows, @at)
      and newer.pieces.map(piece => piece.size) == @pieces.map(piece => piece.size)
      and breaks == starts_of(@lines) {
    // No word or break has moved, so no window does.
    breaks = starts_of(@windows)
  } else if not is_held and place == newer.cells().size - 1 {
    place = 0
  } else if is_held and @is_cut_off(newer, place) {
    place = max(place - 1, 0)
  } else {
    (start, size) = (start_of(@windows, @at), @windows[@at].size)
    breaks.push(newer.piece_start(place))
    if place - newer.piece_start(place) == start - @piece_start(start) { breaks.push(place) }
    windows = packed(newer.pieces, @width, breaks)
    if is_held
        and @at < @windows.size - 1
        and start_of(windows, index_holding(windows, place)) == place
        and dots_of(windows)[place..].starts_with(dots_of([@windows[@at]]))
        and not breaks.any(cell => place < cell < place + size)
        and place + size < newer.cells().size
        and (newer.begins_piece(place + size)
          or (not @begins_piece(start + size) and newer.piece_start(place + size) <= place)) {
      breaks.push(place + size)
    }
  }

  @pieces = newer.pieces
  @lines = newer.lines
  @line_words = newer.line_words
  @windows = packed(newer.pieces, @width, breaks)
  @at = index_holding(@windows, place)
  @selected = []
  @set_caret(caret)
}

fn Model.set_width(edit self, width: Int) {
  @message = none
  if width == @width { return }
  start = start_of(@windows, @at)
  caret = @caret.map(((at, index)) => start_of(@windows, at) + index)
  follows_caret = not @is_waiting and @caret is some((at, _)) and at == @at
  @width = width
  @windows = packed(@pieces, width, starts_of(@lines) + [@piece_start(start), start])
  @at = index_holding(@windows, start)
  cell = caret else return
  at = index_holding(@windows, cell)
  @caret = (at, cell - start_of(@windows, at))
  if follows_caret { @at = at }
}

fn Model.pan(edit self, step: Int) -> Bool {
  if edit @message is some(message) {
    message.at += step
    message.seconds_left = none
    if message.windows.get(message.at) is none { @message = none }
    return true
  }

  if @windows.get(@at + step) is none { return false }
  @at += step
  @is_waiting = true
  true
}

fn Model.line(self) -> Int { index_holding(@lines, start_of(@windows, @at)) }

// The number of each window's line.
fn Model.window_lines(self) -> List<Int> {
  line_starts = starts_of(@lines)
  starts_of(@windows).map(cell => line_starts.count(start => start <= cell) - 1)
}

// The numbers of the windows that begin a paragraph.
fn Model.paragraph_windows(self) -> List<Int> {
  window_lines = @window_lines()
  are_blank = @line_words.map(line => line.all(word => word.cells.is_empty()))
  List
    .filled_by(@lines.size, line => line)
    .filter(line => not are_blank[line] and are_blank.get(line - 1) != false)
    .filter_map(line => window_lines.find(line).map(at => Int(at)))
}

// Goes to a window by its number, as a move by a line or a paragraph does.
fn Model.jump(edit self, window: Int?) -> Bool {
  if @message.take() is not none { return true }
  @at = window else return false
  @is_waiting = true
  true
}

fn Model.press(edit self, index: Int) -> Press {
  if @message.take() is not none { return :message }
  cell = @windows[@at].get(index) else return :nothing
  @is_waiting = false
  :text(cell.source)
}

fn Model.text_row(self, caret_dots: Dots, selection_dots: Dots) -> List<Dots> {
  var row = List<Dots>()
  if @message is some(message) {
    row = message.windows[message.at]
  } else {
    for index, cell in @windows[@at] {
      Span { start, end } = cell.source
      is_selected = @selected.any(at => at == start or start < at < end)
      var dots = cell.dots
      if @caret == (@at, index) { dots |= caret_dots }
      if is_selected { dots |= selection_dots }
      row.push(dots)
    }
  }

  row.grow_to(@width, 0)
  row
}

test "a display agrees with the model" (
  drawn: List<DrawnWord>,
  first_layout: (TextCells, Few, Side),
  marks: (Dots, Dots)?,
  events: List<Event>,
) {
  var words = words_of(drawn)
  var width: Size = first_layout.0, status_cells = first_layout.1, side = first_layout.2
  var options = Options { status_cells, status_side: side }
  (caret_dots, selection_dots) = marks else (u8(0xc0), u8(0x80))
  if marks is not none { options = Options { ..options, caret_dots, selection_dots } }
  var display = Display.new(Document.new(words, text_size), width + status_cells, options)
  var model = Model.new(words, width), now = Clock.monotonic()
  var status = List.filled(status_cells, u8(0xff))
  display.set_status(status)
  for event in events {
    match event {
      :pan(direction) => {
        expect display.pan(direction) == model.pan(if direction == :forward { 1 } else { -1 })
      }
      :pan_line(direction) => {
        line = model.line() + if direction == :forward { 1 } else { -1 }
        expect display.pan_line(direction) == model.jump(model.window_lines().find(line))
      }
      :pan_paragraph(direction) => {
        window = match direction {
          :forward => model.paragraph_windows().filter(at => at > model.at).min()
          :back => model.paragraph_windows().filter(at => at < model.at).max()
        }

        expect display.pan_paragraph(direction) == model.jump(window)
      }
      :pan_to_line(line) => {
        if model.window_lines().find(line) is some(at) {
          display.pan_to_line(line)
          model = Model { ..model, at, is_waiting: true, message: none }
        } else {
          expect display.pan_to_line(line) fails :no_such_line(line)
        }
      }
      :pan_to(position) => {
        display.pan_to(position)
        at = if position == 0 { 0 } else { model.find(position).0 }
        model = Model { ..model, at, is_waiting: true, message: none }
      }
      :caret(position) => {
        display.set_caret(position.map(at => Size(at)))
        model.set_caret(position.map(at => Int(at)))
      }
      :select(a, b) => {
        display.set_selection(Span.between(a, b))
        model.selected = List.filled_by((a - b).abs(), i => min(a, b) + i)
      }
      :follow => {
        display.follow_caret()
        model = Model { ..model, is_waiting: false, message: none }
        if model.caret is some((at, _)) { model.at = at }
      }
      :press(button) => {
        index = if side == :left { button - status_cells } else { button }
        if button >= width + status_cells {
          expect display.press(button) fails :no_such_button(button)
        } else if 0 <= index < width {
          expect display.press(button) == model.press(index)
        } else {
          expect display.press(button)
            == :status(if side == :left { button } else { button - width })
        }
      }
      :message(sizes, seconds) => {
        var pieces: List<List<Dots>> = [[9]]
        for size in sizes { pieces.extend([[0], List.filled(size, u8(size))]) }
        display.show_message(
          pieces.flat_map(piece => piece),
          seconds.map(count => now + 1s * count),
        )
        model.message = ModelMessage {
          windows: packed(pieces, width),
          seconds_left: seconds.map(count => Int(count)),
        }
      }
      :dismiss => {
        display.dismiss_message()
        model.message = none
      }
      :wait_a_second => {
        now += 1s
        display.tick(now)
        if edit model.message is some(message) and message.seconds_left is some(seconds) {
          message.seconds_left = seconds - 1
          if seconds <= 1 { model.message = none }
        }
      }
      :layout(cells, for_status, new_side) => {
        if cells <= for_status {
          expect display.set_layout(cells, for_status, new_side) fails :no_room_for_text
        } else {
          display.set_layout(cells, for_status, new_side)
          width = cells - for_status
          status_cells = for_status
          side = new_side
          status = List.filled_by(for_status, i => status.get(i) else 0)
          model.set_width(width)
        }
      }
      :status(size) => {
        cells = List.filled_by(size, i => u8(i + 1))
        if size > status_cells {
          expect display.set_status(cells) fails :status_too_long
        } else {
          display.set_status(cells)
          status = cells + List.filled(status_cells - size, u8(0))
        }
      }
      :refresh => {
        display.set_document(Document.new(words, text_size), none)
        model = Model { ..model, caret: none, selected: [] }
      }
      :revise(changes, caret) => {
        for change in changes { words = changed(words, change) }
        display.set_document(Document.new(words, text_size), caret.map(at => Size(at)))
        model.set_document(words, caret.map(at => Int(at)))
      }
      :revise_as_listed(listed, translations, caret) => {
        changes = listed.changes()
        words = words.map(word => Word {
          ..word,
          cells: relinked_cells(word.cells, changes),
          spaces: relinked_cells(word.spaces, changes),
        })

        for change in translations { words = changed(words, change) }
        display.set_document(Document.new(words, text_size), caret.map(at => Size(at)), changes)
        model.set_document(words, caret.map(at => Int(at)), changes)
      }
    }

    for with_caret in [true, false] {
      text = model.text_row(if with_caret { caret_dots } else { 0 }, selection_dots)
      expect display.row(with_caret) == if side == :left { status + text } else { text + status }
    }

    expect display.window() == model.windows[model.at]
    expect display.is_tracking == not model.is_waiting
    (line, window_lines) = (model.line(), model.window_lines())
    expect display.line() == line and display.line_count() == model.lines.size
    expect display.begins_line() == (window_lines.get(model.at - 1) != line)
    expect display.ends_line() == (window_lines.get(model.at + 1) != line)
  }
}

test "words that are put in earlier don't change the window" (
  added: List<DrawnWord>,
  drawn: List<DrawnWord>,
  width: TextCells,
  pans: Letters,
) {
  words = words_of(drawn)
  var display = Display.new(Document.new(words, text_size), width)
  for _ in 0..=pans { _ = display.pan(:forward) }
  if display.is_tracking { return }  // There's only one window, so nothing comes before it.

  // No other cell has these dots, so the new words can't be mistaken for old ones.
  marker = Word { cells: [Cell { dots: 0xff, source: Span { start: 0, end: 1 } }] }
  before = display.row()
  display.set_document(Document.new([marker] + words_of(added) + words, text_size), none)
  expect display.row() == before
}
