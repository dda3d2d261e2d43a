// Guesses the reader's place in a newer version of a document, when there's no list of changes.
// Only the two versions' dots and breaks are compared, since an edit shifts the links of all the
// cells after it.

part of document

// Returns the index in this version of the first cell of an earlier version's window. If the text
// changed on both sides of that cell, this looks for the window's dots. Failing that, it goes by
// the cell's position, but never past the last change.
internal fn Document.follow_edit(self, earlier: Document, start: Size, end: Size) -> Size {
  require start < end <= earlier.cells.size
  claim result < @cells.size
  claim if @cells == earlier.cells { result == start }
  claim @is_place_of(earlier, start, end, result)

  // No unread cell of the unchanged ending comes before the result.
  claim if not @begins_like(earlier, start) {
    every cell in 0..result {
      not @ends_like(earlier, cell) or cell + earlier.cells.size - @cells.size < start
    }
  }

  if start < @cells.size and have_same_dots(@cells[..start], earlier.cells[..start]) {
    return @follow_newline(earlier, start) else start
  }

  rest = earlier.cells.size - start
  unchanged = @dots().common_suffix(earlier.dots()).size
  if rest <= unchanged { return @cells.size - rest }

  // If the dots repeat in either version, what's found could be other text.
  text_end = end_without_end_cell(earlier, start, end)
  if earlier.find_once(earlier, start, text_end) is not none
      and @find_once(earlier, start, text_end) is some(place) {
    // A copy in the unchanged ending would have been in the earlier version too, as a second one.
    spec earlier_place = place + earlier.cells.size - @cells.size
    prove if place >= @cells.size - unchanged {
      earlier.has_dots_of(earlier, start, text_end, earlier_place)
    }

    return place
  }

  // If the text no longer reaches that far, its end is the nearest place.
  by_position = @locate(min(earlier.cells[start].source.start, @text_size), 0, 0)
  min(by_position, @cells.size - unchanged)
}

// A newline has the same dots as the spaces beside it, so one that came or went before a cell can
// look like an edit at that cell. Returns where the cell is now, if the breaks show that it wasn't.
fn Document.follow_newline(self, earlier: Document, start: Size) -> Size? {
  require start < earlier.cells.size and start < @cells.size
  claim if @begins_like(earlier, start) {
    (result is not none) == @has_newline_edit(earlier, start)
  }

  claim if result is some(place) { place == start + @cells.size - earlier.cells.size }

  shifted = try Size.of(start + @cells.size - earlier.cells.size)
  if @line_starts[..@line_of(start) + 1] == earlier.line_starts[..earlier.line_of(start) + 1] {
    return none
  }

  are_spaces = @cells[min(start, shifted)..max(start, shifted)].all(cell => cell.dots == blank)
  if are_spaces and have_same_dots(@cells[shifted..], earlier.cells[start..]) {
    shifted
  } else {
    none
  }
}

// Returns where the dots that an earlier version had from `start` up to `end` are in this one, if
// they're here exactly once.
fn Document.find_once(self, earlier: Document, start: Size, end: Size) -> Size? {
  require start < end <= earlier.cells.size
  claim if result is some(place) {
    @has_once(earlier, start, end, place)
  } else {
    every place in 0..@cells.size { not @has_once(earlier, start, end, place) }
  }

  dots = @dots()
  wanted = earlier.cells[start..end].map(cell => cell.dots)
  prove every at in 0..dots.size {
    appears_at(dots, wanted, at) == @has_dots_of(earlier, start, end, at)
  }

  first = try dots.find_bytes(wanted)
  if dots[first + 1..].find_bytes(wanted) is none { first } else { none }
}

// Whether `place` is where the first cell of an earlier version's window belongs now.
pub spec fn Document.is_place_of(
  self,
  earlier: Document,
  start: Int,
  end: Int,
  place: Int,
) -> Bool {
  shifted = start + @cells.size - earlier.cells.size
  if @begins_like(earlier, start) and not @has_newline_edit(earlier, start) {
    place == start
  } else if @ends_like(earlier, shifted) {
    place == shifted
  } else if any found in 0..@cells.size { @has_only_copy(earlier, start, end, found) } {
    @has_only_copy(earlier, start, end, place)
  } else {
    // It stops short of its old position only where the text that's unchanged begins.
    earlier.cells.get(start) is some(was)
      and not @ends_like(earlier, place - 1)
      and any by_position in place..@cells.size {
        @is_cell_for(by_position, min(was.source.start, @text_size))
          and (place == by_position or @ends_like(earlier, place))
      }
  }
}

// Whether there's still a cell at this index, and no dots have changed before it.
pub spec fn Document.begins_like(self, earlier: Document, cell: Int) -> Bool {
  cell < @cells.size and @has_dots_of(earlier, 0, cell, 0)
}

// Whether the breaks up to this index have changed, and the dots differ only by some blank cells
// that came or went there.
pub spec fn Document.has_newline_edit(self, earlier: Document, start: Int) -> Bool {
  shifted = start + @cells.size - earlier.cells.size
  @begins_like(earlier, start)
    and @ends_like(earlier, shifted)
    and (every cell in min(start, shifted)..max(start, shifted) { @cells[cell].dots == blank })
    and not @has_breaks_of(earlier, start)
}

// Whether lines begin at the same cells as in an earlier version, up to and including this one.
pub spec fn Document.has_breaks_of(self, earlier: Document, last: Int) -> Bool {
  every k in 0..max(@line_starts.size, earlier.line_starts.size) {
    (now, was) = (@line_starts.get(k) else last + 1, earlier.line_starts.get(k) else last + 1)
    now == was or min(now, was) > last
  }
}

// Whether the cells from this index on have the dots that an earlier version ended with.
pub spec fn Document.ends_like(self, earlier: Document, cell: Int) -> Bool {
  @has_dots_of(earlier, cell + earlier.cells.size - @cells.size, earlier.cells.size, cell)
}

// Whether each version has the dots of the earlier one's window just once, and this one has them at
// `place`. The cell for the end of the text is left out, since more text may have come.
pub spec fn Document.has_only_copy(
  self,
  earlier: Document,
  start: Int,
  end: Int,
  place: Int,
) -> Bool {
  text_end = min(end, earlier.cells.size - 1)
  earlier.has_once(earlier, start, text_end, start) and @has_once(earlier, start, text_end, place)
}

// Whether the dots that an earlier version had from `start` up to `end` are at `place` alone.
spec fn Document.has_once(self, earlier: Document, start: Int, end: Int, place: Int) -> Bool {
  @has_dots_of(earlier, start, end, place) and every other in 0..@cells.size {
    other == place or not @has_dots_of(earlier, start, end, other)
  }
}
