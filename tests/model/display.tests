// A plain model of a display, which keeps each window as a list of cells and uses none of the
// package's logic. Its edits are in tests/model/edits.tests.

import braille { Cell, Dots, Press, Span, Word }
import ./drawing { text_size }
import ./text { size_of, sources, text_of }

// Fills each window with whole pieces, and cuts up a piece only if no window could hold it. A piece
// that begins at one of the breaks gets a new window, as does the rest of one that's being cut up.
pub fn packed<T: Owned + Copy>(pieces: [List<T>], width: Int, breaks: [Int] = []) -> List<List<T>> {
  var windows: List<List<T>> = [[]], count = 0
  for piece in pieces {
    used = windows[windows.size - 1].size
    if used > 0 and (used + piece.size > width or breaks.has(count)) { windows.push([]) }
    for index, item in piece {
      is_cut = index > 0 and piece.size > width and breaks.has(count)
      if is_cut or windows[windows.size - 1].size == width { windows.push([]) }
      windows[windows.size - 1].push(item)
      count += 1
    }
  }

  windows
}

pub fn start_of(lists: [List<Cell>], index: Int) -> Int { lists[..index].sum(list => list.size) }

fn cells_in(words: [Word]) -> List<Cell> { words.flat_map(word => word.cells + word.spaces) }

pub fn starts_of(lists: [List<Cell>]) -> List<Int> {
  List.filled_by(lists.size, index => start_of(lists, index))
}

pub fn index_holding(lists: [List<Cell>], cell: Int) -> Int {
  var index = 0
  while start_of(lists, index + 1) <= cell { index += 1 }
  index
}

pub data ModelMessage { windows: List<List<Dots>>, at: Int = 0, seconds_left: Int? }

pub data Model {
  width: Int,
  pieces: List<List<Cell>>,
  lines: List<List<Cell>>,
  // The words that make up each line.
  line_words: List<List<Word>>,
  windows: List<List<Cell>>,
  at: Int = 0,
  // A window, and a cell within it.
  caret: (Int, Int)? = none,
  selected: List<Int> = [],
  is_waiting: Bool = false,
  message: ModelMessage? = none,
}

pub fn Model.new(words: [Word], width: Int) -> Model {
  var pieces = List<List<Cell>>(), line_words: List<List<Word>> = [[]]
  for word in words {
    if not word.cells.is_empty() { pieces.push(word.cells) }
    for space in word.spaces { pieces.push([space]) }
    line_words[line_words.size - 1].push(word)
    if word.ends_line { line_words.push([]) }
  }

  end = Cell { dots: 0, source: Span { start: text_size, end: text_size } }
  pieces.push([end])
  line_words[line_words.size - 1].push(Word { cells: [], spaces: [end] })
  line_words.retain(line => not cells_in(line).is_empty())
  lines = line_words.map(line => cells_in(line))
  Model { width, pieces, lines, line_words, windows: packed(pieces, width, starts_of(lines)) }
}

pub fn Model.cells(self) -> List<Cell> { @pieces.flat_map(piece => piece) }

pub fn Model.piece_start(self, cell: Int) -> Int { start_of(@pieces, index_holding(@pieces, cell)) }

pub fn Model.begins_piece(self, cell: Int) -> Bool { @piece_start(cell) == cell }

// The window's first cell, or the first of those just before it that have the same text.
pub fn Model.first_unbegun(self) -> Int {
  cells = @cells()
  var first = start_of(@windows, @at)
  while size_of(cells[first]) > 0 and cells.get(first - 1)?.source == cells[first].source {
    first -= 1
  }

  first
}

pub fn Model.text_read(self) -> List<Int> { text_of(sources(@cells()[..@first_unbegun()])) }

pub fn Model.begins_with_repeat(self) -> Bool { @text_read().has(@windows[@at][0].source.start) }

// A cell that has the position, and preferably one in view, or else the one for the next text.
pub fn Model.find(self, position: Int) -> (Int, Int) {
  var ranked = List<(Int, Int, Int)>()
  for at, window in @windows {
    for index, cell in window {
      Span { start, end } = cell.source
      if start <= position < end {
        ranked.push((if at == @at { -2 } else { -1 }, at, index))
      } else if start >= position {
        ranked.push((start, at, index))
      }
    }
  }

  // The cell for the end of the text comes before any other that's there.
  (rank, at, index) = ranked.sorted()[0]
  if rank == text_size {
    return (@windows.size - 1, @windows[@windows.size - 1].size - 1)
  }

  (at, index)
}

pub fn Model.set_caret(edit self, position: Int?) {
  @caret = position.map(at => @find(at))
  if @caret is some((at, _)) and not @is_waiting and @message is none { @at = at }
}

pub fn Model.set_width(edit self, width: Int) {
  @message = none
  if width == @width { return }
  start = start_of(@windows, @at)
  caret = @caret.map(((at, index)) => start_of(@windows, at) + index)
  follows_caret = not @is_waiting and @caret is some((at, _)) and at == @at
  @width = width
  @windows = packed(@pieces, width, starts_of(@lines) + [@piece_start(start), start])
  @at = index_holding(@windows, start)
  cell = caret else return
  at = index_holding(@windows, cell)
  @caret = (at, cell - start_of(@windows, at))
  if follows_caret { @at = at }
}

pub fn Model.pan(edit self, step: Int) -> Bool {
  if edit @message is some(message) {
    message.at += step
    message.seconds_left = none
    if message.windows.get(message.at) is none { @message = none }
    return true
  }

  if @windows.get(@at + step) is none { return false }
  @at += step
  @is_waiting = true
  true
}

pub fn Model.line(self) -> Int { index_holding(@lines, start_of(@windows, @at)) }

// The number of each window's line.
pub fn Model.window_lines(self) -> List<Int> {
  line_starts = starts_of(@lines)
  starts_of(@windows).map(cell => line_starts.count(start => start <= cell) - 1)
}

// The numbers of the windows that begin a paragraph.
pub fn Model.paragraph_windows(self) -> List<Int> {
  window_lines = @window_lines()
  are_blank = @line_words.map(line => line.all(word => word.cells.is_empty()))
  List
    .filled_by(@lines.size, line => line)
    .filter(line => not are_blank[line] and are_blank.get(line - 1) != false)
    .filter_map(line => window_lines.find(line).map(at => Int(at)))
}

// Goes to a window by its number, as a move by a line or a paragraph does.
pub fn Model.jump(edit self, window: Int?) -> Bool {
  if @message.take() is not none { return true }
  @at = window else return false
  @is_waiting = true
  true
}

pub fn Model.press(edit self, index: Int) -> Press {
  if @message.take() is not none { return :message }
  cell = @windows[@at].get(index) else return :nothing
  @is_waiting = false
  :text(cell.source)
}

pub fn Model.text_row(self, caret_dots: Dots, selection_dots: Dots) -> List<Dots> {
  var row = List<Dots>()
  if @message is some(message) {
    row = message.windows[message.at]
  } else {
    for index, cell in @windows[@at] {
      Span { start, end } = cell.source
      is_selected = @selected.any(at => at == start or start < at < end)
      var dots = cell.dots
      if @caret == (@at, index) { dots |= caret_dots }
      if is_selected { dots |= selection_dots }
      row.push(dots)
    }
  }

  row.grow_to(@width, 0)
  row
}
