// The model of `set_document`.

import braille { Cell, Change, Dots, Span, Word }
import ./display { Model, index_holding, packed, start_of, starts_of }
import ./drawing { text_size }
import ./progress { first_unpassed }
import ./text { as_edits, does_nothing, has_any, is_intact, relinked, relinked_cells, size_of }

fn dots_of(lists: [List<Cell>]) -> List<Dots> {
  lists.flat_map(list => list.map(cell => cell.dots))
}

fn places_of(run: [Dots], dots: [Dots]) -> List<Int> {
  List.filled_by(dots.size, at => Int(at)).filter(at => dots[at..].starts_with(run))
}

// The index in a newer version of the window's first cell.
fn Model.place_in(self, newer: Model) -> Int {
  (was, now, start) = (dots_of(@windows), dots_of(newer.windows), start_of(@windows, @at))
  breaks = [self, newer].map(model => starts_of(model.lines).filter(cell => cell <= start))
  shifted = start + now.size - was.size
  is_newline = breaks[0] != breaks[1]
    and now.ends_with(was[start..])
    and now[min(start, shifted)..].first_items((shifted - start).abs()).all(dots => dots == 0)
  if now.size > start and now.starts_with(was[..start]) and not is_newline { return start }
  if now.ends_with(was[start..]) { return now.size - (was.size - start) }
  window = was[start..min(start + @windows[@at].size, was.size - 1)]
  if places_of(window, was).size == 1 and places_of(window, now) is [only] { return only }
  (at, index) = Model { ..newer, at: -1 }.find(@windows[@at][0].source.start)
  var place = start_of(newer.windows, at) + index
  while place > 0 and was.ends_with(now[place - 1..]) { place -= 1 }
  place
}

// The first cell of each run of pieces that's the same as this one.
fn Model.copies(self, run: [List<Cell>], is_last: Bool) -> List<Int> {
  List
    .filled_by(@pieces.size, at => at)
    .filter(at => @pieces[at..].starts_with(run) and (at + run.size == @pieces.size) == is_last)
    .map(at => start_of(@pieces, at))
}

// Whether the window's first cells are all labels and repeats, and begin like a cell that was
// passed.
fn Model.looks_passed(self, moved: [Cell], count: Int) -> Bool {
  (cells, start) = (@cells(), start_of(@windows, @at))
  looks = List.filled_by(cells.size, i => (cells[i].dots, size_of(cells[i]), moved[i].source.end))
  start < cells.size - 1
    and looks[..@first_unbegun()].has(looks[start])
    and @windows[@at].first_items(count)
      .all(cell => size_of(cell) == 0 or has_any(cell, @text_read()))
}

// For a reader who's waiting at the end, a replacement that ends there is text that's put in there.
fn Model.as_awaited(self, changes: [Change]) -> List<Change> {
  if start_of(@windows, @at) < @cells().size - 1 { return changes }
  end = Span { start: text_size, end: text_size }
  changes.flat_map(change => {
    if change.span.end < text_size { return [change] }
    [Change { ..change, size: 0 }, Change { ..change, span: end }]
  })
}

// The index in a newer version of the window's first cell, if the caller has listed the changes.
fn Model.listed_place_in(self, newer: Model, changes: [Change]) -> Int {
  (was, now, start) = (@cells(), newer.cells(), start_of(@windows, @at))
  moved = relinked_cells(was, changes)
  ahead = max(was.size - 1 - start, 1)
  first = index_holding(@pieces, start)
  last = index_holding(@pieces, start + min(@windows[@at].size, ahead) - 1)
  (words, is_last) = (@pieces[first..last + 1], last == @pieces.size - 1)
  lead = start - start_of(@pieces, first)
  shifted = words.map(word => word.map(cell => {
    end = relinked(cell.source.end, changes)
    Cell { ..cell, source: Span { start: max(end - size_of(cell), 0), end } }
  }))

  copies = newer.copies(shifted, is_last)
  are_intact = every cell in start - lead..start_of(@pieces, last + 1) {
    is_begun = cell < start or was.get(start - 1)?.source == was[cell].source
    is_intact(was[cell].source, changes, is_begun)
  }

  was_copies = @copies(words, is_last)
  is_as_it_was = copies.size == was_copies.size and changes.all(does_nothing)
  if are_intact and not copies.is_empty() and (is_as_it_was or not @looks_passed(moved, ahead)) {
    rank = was_copies.count(at => at < start - lead)
    return copies[min(rank, copies.size - 1)] + lead
  }

  position = moved[start].source.start
  labels = List.filled_by(was.size, i => size_of(was[i]) == 0 and moved[i].source.start == position)
  kept =
    List.filled_by(text_size, at => at).filter(at => not changes.any(change => change.span.has(at)))
  next_kept =
    kept.map(at => relinked(at + 1, changes) - 1).filter(at => at >= position).min() else text_size
  is_new = next_kept > position
  unread = moved[start..].map(cell => cell.source) + [Span { start: position, end: next_kept }]
  shows_label = labels[start..start + ahead].has(true) or (is_new and labels.get(start - 1) != true)
  (at, index) = Model { ..newer, at: -1 }.find(position)
  passed = first_unpassed(self, newer, changes, Span { start: position, end: next_kept })
  var place = if @begins_with_repeat() {
    passed
  } else {
    max(start_of(newer.windows, at) + index, passed)
  }

  for cell in reverse passed..place {
    Span { start: from, end: to } = now[cell].source
    is_unread = unread.any(span => max(from, span.start) < min(to, span.end))
    is_label = from == position == to and (newer.begins_piece(cell) or not @begins_piece(start))
    if is_unread or (shows_label and is_label) { place = cell }
  }

  // Cells for the same text as the window's first may have been read already.
  read = start - @first_unbegun()
  next = now.get(place + read) else return place
  is_same_text = next.source.has(position) and not is_new
  if is_same_text and now[place..].starts_with(moved[start - read..start]) {
    place + read
  } else {
    place
  }
}

// Whether the caret has deleted the text just before the window. The model's text keeps its size,
// so that takes a list.
fn Model.loses_text_before(self, changes: [Change], caret: Int) -> Bool {
  first = @windows[@at].map(cell => cell.source.start).min()
  previous = @cells()[..start_of(@windows, @at)].filter(cell => size_of(cell) > 0).last()
  positions = List.filled_by(text_size, at => at)
  gone = positions.filter(at => changes.any(change => change.span.has(at)))
  gone.any(at => {
    next_kept = positions.first_where(later => later > at and not gone.has(later))
    (previous?.source.end == at + 1 or first == at + 1)
      and caret <= (next_kept.map(later => relinked(later + 1, changes) - 1) else text_size)
  })
}

// Whether a caret that isn't past the window's start has deleted the text or the break just before
// it, or else its cells, if no text is said to have gone.
fn Model.is_deleting(self, newer: Model, place: Int, caret: Int, changes: [Change]) -> Bool {
  cells = newer.cells()
  loses_cells = dots_of(@windows[..@at]).starts_with(dots_of([cells[..place]]))
    and place != start_of(@windows, @at)
    and changes.all(change => change.span.start == change.span.end)
  is_join = starts_of(@lines).has(start_of(@windows, @at)) and not starts_of(newer.lines).has(place)
  @loses_text_before(changes, caret)
    or ((loses_cells or is_join) and caret <= cells[place].source.start)
}

// Whether the window had more than the cell for the end of the text, and would now have only that.
fn Model.is_cut_off(self, newer: Model, place: Int) -> Bool {
  dots_of(@windows[@at..]).size > 1 and dots_of(newer.windows)[place..].size == 1
}

pub fn set_document(edit model: Model, words: [Word], caret: Int?, changes: [Change]? = none) {
  newer = Model.new(words, model.width)
  is_held = caret is none or model.is_waiting or model.message is not none
  var place = if changes is some(list) {
    model.listed_place_in(
      newer,
      if is_held { model.as_awaited(as_edits(list)) } else { as_edits(list) },
    )
  } else {
    model.place_in(newer)
  }

  var breaks = starts_of(newer.lines)
  if not is_held
      and caret is some(at)
      and model.is_deleting(newer, place, at, as_edits(changes else [])) {
    place = 0
  } else if place == start_of(model.windows, model.at)
      and newer.pieces.map(piece => piece.size) == model.pieces.map(piece => piece.size)
      and breaks == starts_of(model.lines) {
    // No word or break has moved, so no window does.
    breaks = starts_of(model.windows)
  } else if not is_held and place == newer.cells().size - 1 {
    place = 0
  } else if is_held and model.is_cut_off(newer, place) {
    place = max(place - 1, 0)
  } else {
    (start, size) = (start_of(model.windows, model.at), model.windows[model.at].size)
    breaks.push(newer.piece_start(place))
    if place - newer.piece_start(place) == start - model.piece_start(start) { breaks.push(place) }
    windows = packed(newer.pieces, model.width, breaks)
    if is_held
        and model.at < model.windows.size - 1
        and start_of(windows, index_holding(windows, place)) == place
        and dots_of(windows)[place..].starts_with(dots_of([model.windows[model.at]]))
        and not breaks.any(cell => place < cell < place + size)
        and place + size < newer.cells().size
        and (newer.begins_piece(place + size)
          or (not model.begins_piece(start + size) and newer.piece_start(place + size) <= place)) {
      breaks.push(place + size)
    }
  }

  model.pieces = newer.pieces
  model.lines = newer.lines
  model.line_words = newer.line_words
  model.windows = packed(newer.pieces, model.width, breaks)
  model.at = index_holding(model.windows, place)
  model.selected = []
  model.set_caret(caret)
}
