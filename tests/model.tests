// Runs generated documents and events through a display and through a plain model of it, which
// keeps each window as a list of cells and uses none of the package's logic.

import braille { Cell, Direction, Display, Document, Dots, Options, Press, Side, Span, Word }

type Few = Int where 0 <= it <= 2
type Letters = Int where 0 <= it <= 7
type TextCells = Int where 1 <= it <= 6
type Position = Int where 0 <= it <= 30
type Button = Int where 0 <= it <= 7

// Sources are drawn freely, so they can be empty, overlap, leave gaps and come in any order.
data DrawnCell { start: Position, size: Few }
data DrawnWord { cells: List<DrawnCell>, spaces: Few }

const text_size = 32

type Event =
  | pan(Direction)
  | pan_to(Position)
  | caret(Position?)
  | select(Position, Position)
  | follow
  | press(Button)
  | message(List<Letters>, Few?)
  | dismiss
  | wait_a_second
  | refresh
  | revise(Changes, Position?)

// Each takes out a few words, or a few of one word's cells, and puts others in their place. With
// two of them in one version, the text can change on both sides of the window.
type Change = words(Position, Few, List<DrawnWord>) | cells(Position, Letters, Few, DrawnWord)
type Changes = List<Change> where it.size <= 2

// Each cell gets other dots than its neighbors, so that a row shows which cells it has.
fn words_of(drawn: [DrawnWord]) -> List<Word> {
  var words = List<Word>(), count = 0
  for word in drawn {
    var cells = List<Cell>()
    for DrawnCell { start, size } in word.cells {
      cells.push(Cell { dots: u8(count % 63 + 1), source: Span { start, end: start + size } })
      count += 1
    }

    space = Cell { dots: 0, source: Span { start: count % 31, end: count % 31 + 1 } }
    words.push(Word { cells, spaces: List.filled(word.spaces, space) })
  }

  words
}

fn spliced<T: Owned + Copy>(items: [T], at: Int, removed: Int, added: [T]) -> List<T> {
  start = at % (items.size + 1)
  items[..start] + added + items[min(start + removed, items.size)..]
}

// New cells repeat the old ones' dots, so some changes can be read in more than one way.
fn changed(words: [Word], change: Change) -> List<Word> {
  match change {
    :words(at, removed, added) => spliced(words, at, removed, words_of(added))
    :cells(index, at, removed, added) => {
      if words.is_empty() { return [] }
      word = words[index % words.size]
      cells = spliced(word.cells, at, removed, words_of([added])[0].cells)
      spliced(words, index % words.size, 1, [Word { ..word, cells }])
    }
  }
}

// Fills each window with whole pieces, and cuts up a piece only if no window could hold it. A piece
// that begins at one of the breaks gets a new window.
fn packed<T: Owned + Copy>(pieces: [List<T>], width: Int, breaks: [Int] = []) -> List<List<T>> {
  var windows: List<List<T>> = [[]], count = 0
  for piece in pieces {
    used = windows[windows.size - 1].size
    if used > 0 and (used + piece.size > width or breaks.has(count)) { windows.push([]) }
    count += piece.size
    for item in piece {
      if windows[windows.size - 1].size == width { windows.push([]) }
      windows[windows.size - 1].push(item)
    }
  }

  windows
}

fn start_of(lists: [List<Cell>], index: Int) -> Int { lists[..index].sum(list => list.size) }

fn index_holding(lists: [List<Cell>], cell: Int) -> Int {
  var index = 0
  while start_of(lists, index + 1) <= cell { index += 1 }
  index
}

fn dots_of(lists: [List<Cell>]) -> List<Dots> {
  lists.flat_map(list => list.map(cell => cell.dots))
}

fn places_of(run: [Dots], dots: [Dots]) -> List<Int> {
  List.filled_by(dots.size, at => Int(at)).filter(at => dots[at..].starts_with(run))
}

data ModelMessage { windows: List<List<Dots>>, at: Int = 0, seconds_left: Int? }

data Model {
  width: Int,
  pieces: List<List<Cell>>,
  windows: List<List<Cell>>,
  at: Int = 0,
  // A window, and a cell within it.
  caret: (Int, Int)? = none,
  selected: List<Int> = [],
  is_waiting: Bool = false,
  message: ModelMessage? = none,
}

fn Model.new(words: [Word], width: Int) -> Model {
  var pieces = List<List<Cell>>()
  for word in words {
    if not word.cells.is_empty() { pieces.push(word.cells) }
    for space in word.spaces { pieces.push([space]) }
  }

  pieces.push([Cell { dots: 0, source: Span { start: text_size, end: text_size } }])
  Model { width, pieces, windows: packed(pieces, width) }
}

// A cell that has the position, and preferably one in view, or else the one for the next text.
fn Model.find(self, position: Int) -> (Int, Int) {
  var ranked = List<(Int, Int, Int)>()
  for at, window in @windows {
    for index, cell in window {
      Span { start, end } = cell.source
      if start <= position < end {
        ranked.push((if at == @at { -2 } else { -1 }, at, index))
      } else if start >= position {
        ranked.push((start, at, index))
      }
    }
  }

  (_, at, index) = ranked.sorted()[0]
  (at, index)
}

fn Model.set_caret(edit self, position: Int?) {
  @caret = position.map(at => @find(at))
  if @caret is some((at, _)) and not @is_waiting and @message is none { @at = at }
}

// The index in a newer version of the window's first cell.
fn Model.place_in(self, newer: Model) -> Int {
  (was, now, start) = (dots_of(@windows), dots_of(newer.windows), start_of(@windows, @at))
  if now.size > start and now.starts_with(was[..start]) { return start }
  if now.ends_with(was[start..]) { return now.size - (was.size - start) }
  window = was[start..min(start + @windows[@at].size, was.size - 1)]
  if places_of(window, was).size == 1 and places_of(window, now) is [only] { return only }
  (at, index) = Model { ..newer, at: -1 }.find(@windows[@at][0].source.start)
  var place = start_of(newer.windows, at) + index
  while place > 0 and was.ends_with(now[place - 1..]) { place -= 1 }
  place
}

// Whether the newer version has no text from `place` on, or has lost the cells just before that one
// to a caret that isn't past it.
fn Model.gives_way(self, newer: Model, place: Int, caret: Int) -> Bool {
  cells = newer.windows.flat_map(window => window)
  is_deletion = dots_of(@windows[..@at]).starts_with(dots_of([cells[..place]]))
    and place != start_of(@windows, @at)
  place == cells.size - 1 or (is_deletion and caret <= cells[place].source.start)
}

// Whether the window had more than the cell for the end of the text, and would now have only that.
fn Model.is_cut_off(self, newer: Model, place: Int) -> Bool {
  dots_of(@windows[@at..]).size > 1 and dots_of(newer.windows)[place..].size == 1
}

fn Model.set_document(edit self, words: [Word], caret: Int?) {
  newer = Model.new(words, @width)
  is_held = caret is none or @is_waiting or @message is not none
  var place = @place_in(newer), breaks = List<Int>()
  if place == start_of(@windows, @at)
      and newer.pieces.map(piece => piece.size) == @pieces.map(piece => piece.size) {
    // No word has moved, so no window does.
    breaks = List.filled_by(@windows.size, at => start_of(@windows, at))
  } else if not is_held and caret is some(at) and @gives_way(newer, place, at) {
    place = 0
  } else if is_held and @is_cut_off(newer, place) {
    place = max(place - 1, 0)
  } else {
    breaks.push(start_of(newer.pieces, index_holding(newer.pieces, place)))
    windows = packed(newer.pieces, @width, breaks)
    if is_held
        and @at < @windows.size - 1
        and start_of(windows, index_holding(windows, place)) == place
        and dots_of(windows)[place..].starts_with(dots_of([@windows[@at]])) {
      breaks.push(place + @windows[@at].size)
    }
  }

  @pieces = newer.pieces
  @windows = packed(newer.pieces, @width, breaks)
  @at = index_holding(@windows, place)
  @selected = []
  @set_caret(caret)
}

fn Model.pan(edit self, step: Int) -> Bool {
  if edit @message is some(message) {
    message.at += step
    message.seconds_left = none
    if message.windows.get(message.at) is none { @message = none }
    return true
  }

  if @windows.get(@at + step) is none { return false }
  @at += step
  @is_waiting = true
  true
}

fn Model.press(edit self, index: Int) -> Press {
  if @message.take() is not none { return :message }
  cell = @windows[@at].get(index) else return :nothing
  @is_waiting = false
  :text(cell.source)
}

fn Model.text_row(self, caret_dots: Dots, selection_dots: Dots) -> List<Dots> {
  var row = List<Dots>()
  if @message is some(message) {
    row = message.windows[message.at]
  } else {
    for index, cell in @windows[@at] {
      Span { start, end } = cell.source
      is_selected = @selected.any(at => at == start or start < at < end)
      var dots = cell.dots
      if @caret == (@at, index) { dots |= caret_dots }
      if is_selected { dots |= selection_dots }
      row.push(dots)
    }
  }

  row.grow_to(@width, 0)
  row
}

test "a display agrees with the model" (
  drawn: List<DrawnWord>,
  width: TextCells,
  status_cells: Few,
  side: Side,
  marks: (Dots, Dots)?,
  events: List<Event>,
) {
  var words = words_of(drawn)
  var options = Options { status_cells, status_side: side }
  (caret_dots, selection_dots) = marks else (u8(0xc0), u8(0x80))
  if marks is not none { options = Options { ..options, caret_dots, selection_dots } }
  var display = Display.new(Document.new(words, text_size), width + status_cells, options)
  var model = Model.new(words, width), now = Clock.monotonic()
  status = List.filled(status_cells, u8(0xff))
  display.set_status(status)
  for event in events {
    match event {
      :pan(direction) => {
        expect display.pan(direction) == model.pan(if direction == :forward { 1 } else { -1 })
      }
      :pan_to(position) => {
        display.pan_to(position)
        at = if position == 0 { 0 } else { model.find(position).0 }
        model = Model { ..model, at, is_waiting: true, message: none }
      }
      :caret(position) => {
        display.set_caret(position.map(at => Size(at)))
        model.set_caret(position.map(at => Int(at)))
      }
      :select(a, b) => {
        display.set_selection(Span.between(a, b))
        model.selected = List.filled_by((a - b).abs(), i => min(a, b) + i)
      }
      :follow => {
        display.follow_caret()
        model = Model { ..model, is_waiting: false, message: none }
        if model.caret is some((at, _)) { model.at = at }
      }
      :press(button) => {
        index = if side == :left { button - status_cells } else { button }
        if button >= width + status_cells {
          expect display.press(button) fails :no_such_button(button)
        } else if 0 <= index < width {
          expect display.press(button) == model.press(index)
        } else {
          expect display.press(button)
            == :status(if side == :left { button } else { button - width })
        }
      }
      :message(sizes, seconds) => {
        var pieces: List<List<Dots>> = [[9]]
        for size in sizes { pieces.extend([[0], List.filled(size, u8(size))]) }
        display.show_message(
          pieces.flat_map(piece => piece),
          seconds.map(count => now + 1s * count),
        )
        model.message = ModelMessage {
          windows: packed(pieces, width),
          seconds_left: seconds.map(count => Int(count)),
        }
      }
      :dismiss => {
        display.dismiss_message()
        model.message = none
      }
      :wait_a_second => {
        now += 1s
        display.tick(now)
        if edit model.message is some(message) and message.seconds_left is some(seconds) {
          message.seconds_left = seconds - 1
          if seconds <= 1 { model.message = none }
        }
      }
      :refresh => {
        display.set_document(Document.new(words, text_size), none)
        model = Model { ..model, caret: none, selected: [] }
      }
      :revise(changes, caret) => {
        for change in changes { words = changed(words, change) }
        display.set_document(Document.new(words, text_size), caret.map(at => Size(at)))
        model.set_document(words, caret.map(at => Int(at)))
      }
    }

    for with_caret in [true, false] {
      text = model.text_row(if with_caret { caret_dots } else { 0 }, selection_dots)
      expect display.row(with_caret) == if side == :left { status + text } else { text + status }
    }

    expect display.window() == model.windows[model.at]
    expect display.is_tracking == not model.is_waiting
  }
}

test "words that are put in earlier don't change the window" (
  added: List<DrawnWord>,
  drawn: List<DrawnWord>,
  width: TextCells,
  pans: Letters,
) {
  words = words_of(drawn)
  var display = Display.new(Document.new(words, text_size), width)
  for _ in 0..=pans { _ = display.pan(:forward) }
  if display.is_tracking { return }  // There's only one window, so nothing comes before it.

  // No other cell has these dots, so the new words can't be mistaken for old ones.
  marker = Word { cells: [Cell { dots: 0xff, source: Span { start: 0, end: 1 } }] }
  before = display.row()
  display.set_document(Document.new([marker] + words_of(added) + words, text_size), none)
  expect display.row() == before
}
